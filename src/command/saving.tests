// What --out replaces, and what it leaves alone.
import sim
import server/scenarios {
  CommandResult, check_all_or_nothing, check_concurrent, read_file, run_command, write_file,
}
import ./machine { header, in_empty_folder, refusal, tax_row, tax_summary, with_tax_lists }

test "--out replaces an empty file, or any earlier output" with scenarios {
  with_tax_lists(() => {
    write_file("g", "")
    for flags in ["--aligned", "--left-out", "", ""] {
      expect run_command("-f fi -t pt -o g {flags} a b") == CommandResult { stderr: tax_summary }
    }

    expect read_file("g") == header + tax_row
    expect run_command("-f fi -t pt -o new a b").exit_code == 0
    expect read_file("new") == header + tax_row
    expect run_command("-f fi -t pt -o missing/g a b").exit_code == 3
  })
}

test "--out never replaces a list, whether or not it's read" with scenarios {
  with_tax_lists(() => {
    write_file("c", "fi\tde\n")
    write_file("latin", [0xe4])
    write_file("sourced", "fi\tde\tstatus\tevidence\nvero\tSteuer\tchecked\tIATE\n")
    write_file("annotated", header.replace("\n", "\tnote\n"))
    write_file("comment", "# To do\n")
    for name in ["a", "c", "latin", "sourced", "annotated", "comment"] {
      before = scenarios.read_file_bytes(name)
      expect run_command("-f fi -t pt -o {name} a b")
        == refusal("--out names a file that isn't an earlier glossary, so it's left alone")
      expect scenarios.read_file_bytes(name) == before
    }
  })
}

test "--out leaves a glossary alone if it has notes in a column with no heading" with scenarios {
  with_tax_lists(() => {
    annotated = header + tax_row.replace("\n", "\task Anna\n")
    write_file("g", annotated)
    expect run_command("-f fi -t pt -o g a b").exit_code == 2
    expect read_file("g") == annotated
  })
}

test "--out leaves a list alone though it has some of a glossary's headings" with scenarios {
  in_empty_folder(() => {
    list = "fi\tpt\tstatus\tevidence\nvero\ttributo\tconfirmed\tIATE:750475\n"
    write_file("a.tsv", list)
    write_file(
      "g.tsv",
      "fi\tpt\tevidence\tmy notes\npankki\tmargem\tx.tsv:3 + y.tsv:3 via en: bank\task Aino\n",
    )

    refused = run_command("-f fi -t pt --out a.tsv a.tsv g.tsv")
    expect refused.exit_code == 2 and refused.stdout == ""
    expect refused.stderr.ends_with("so it's left alone\n") and read_file("a.tsv") == list

    result = run_command("-f fi -t pt a.tsv g.tsv")
    expect result.stdout == header + "vero\ttributo\tdirect\t\t1\ta.tsv:2\n"
    expect result.exit_code == 0 and result.stderr.contains("g.tsv: passed over")
  })
}

test "whatever fails, the saved glossary is the old one or the new one" with scenarios {
  with_tax_lists(() => {
    write_file("g", header)
    check_all_or_nothing("-f fi -t pt -o g a b")
  })
}

test "two runs that save one file act as if one ran after the other" with scenarios {
  with_tax_lists(() => check_concurrent("-f fi -t pt -o g a b", "-f pt -t fi -o g a b"))
}

test "a list that takes a free --out name during the run is kept" with scenarios {
  with_tax_lists(() => {
    last_operation = 30
    operation = each(1..=last_operation)
    (_, saved) = sim.pause_at_file_operation(
      operation,
      1m,
      () => run_command("-f fi -t pt -o g a b"),
      _ => write_file("g", "fi\tde\n"),
    )

    if operation == last_operation { expect saved is none }  // So none was left out.
    expect read_file("g") == if saved is none { header + tax_row } else { "fi\tde\n" }
  })
}
