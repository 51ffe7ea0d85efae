// The command's basics, on a simulated machine. Each other topic has a file in command/.
import server/scenarios { CommandResult, run_command, start_command, write_file }
import ./command/machine { header, in_empty_folder, refusal, tax_row, tax_summary, with_tax_lists }

test "it writes the glossary, however the lists and languages are named" with scenarios {
  with_tax_lists(() => {
    for arguments in ["--from fi --to pt a b", "b a b -f Finnish -t PT"] {
      expect run_command(arguments)
        == CommandResult { stdout: header + tax_row, stderr: tax_summary }
    }
  })
}

test "a file's name can't put a control character in the glossary" with scenarios {
  in_empty_folder(() => {
    write_file("c\u{1b}", "fi\tpt\nvero\timposto\n")
    result = run_command("-f fi -t pt c\u{1b}")
    expect result.exit_code == 0 and result.stdout.contains("\tdirect\t")
    expect not result.stdout.contains("\u{1b}")
  })
}

test "the same lists work in the other direction" with scenarios {
  with_tax_lists(() => {
    expect run_command("-f pt -t fi a b").stdout.lines() == [
      "pt\tfi\tstatus\tsubject\tconcept\tevidence",
      "imposto\tvero\ttentative\tfinance\t1\tb:2 + a:2 via en: tax",
    ]
  })
}

test "--left-out lists what the summary counts" with scenarios {
  with_tax_lists(() => {
    write_file("c", "fi\ten\nranta\tshore\n")
    expect run_command("-f fi -t pt --left-out a b c") == CommandResult {
      stdout: "fi\tpt\treason\tsubject\tevidence\nranta\t\tno translation\t\tc:2\n",
      stderr: tax_summary.replace("\n", "; 1 left out (see --left-out)\n"),
    }
  })
}

test "no cell of any file gets a control character printed" with scenarios {
  in_empty_folder(() => {
    var cells: List<Text> = [
      "fi", "pt", "subject", "aihe", "vero", "imposto", "tax", "x", "law", "tax",
    ]
    cells[each(0..cells.size)].add(each("\0", "\u{1b}c", "\u{7f}", "\u{9b}"))
    write_file("c", "{cells[..4].join("\t")}\n{cells[4..8].join("\t")}\n")
    write_file("s", cells[8..].join("\t"))

    result = run_command("-f fi -t pt -s s c")
    printed = (result.stdout + result.stderr).replace("\t", "").replace("\n", "")
    expect not printed.char_list().any(c => c.is_unsafe_to_print())
  })
}

test "a list or a column that isn't used gets a warning, and exit code 0" with scenarios {
  with_tax_lists(() => {
    write_file("c", "fi\tde\taihe\n")
    result = run_command("-f fi -t pt a b c")
    expect result.exit_code == 0 and result.stdout == header + tax_row
    expect result.stderr.lines()[..2] == [
      "glossary-bridge: c: not used, as no route from fi to pt has a step between fi and de",
      "glossary-bridge: c: the column \"aihe\" is ignored. If it has subjects, call it \"subject\"",
    ]
  })
}

test "nothing is written if the request or a list makes no sense" with scenarios {
  with_tax_lists(() => {
    write_file("latin", [0xe4])
    expect run_command("-f fi -t pt a x") == refusal("x: no such file or folder")
    expect run_command("-f fi -t pt a b latin") == refusal("latin: it isn't UTF-8 or UTF-16 text")
    expect run_command("-f fi -t pt -s latin a b")
      == refusal("latin: it isn't UTF-8 or UTF-16 text")
    expect run_command("-f fi -t suomi a") == refusal("--from and --to are the same language")
    expect run_command("-f fi -t Elvish a")
      == refusal("\"Elvish\" isn't a language. Use a code such as fi")
    expect run_command("-f fi -t pt a") == refusal(
      "a: not used, as no route from fi to pt has a step between fi and en\n"
        + "glossary-bridge: these lists don't link fi to pt"
    )
    expect run_command("-f fi -t pt").exit_code == 2
  })
}

test "--aligned lines the columns up" with scenarios {
  with_tax_lists(() => {
    expect run_command("-f fi -t pt --aligned a b").stdout.lines() == [
      "fi    pt       status     subject  concept  evidence",
      "vero  imposto  tentative  finance  1        a:2 + b:2 via en: tax",
    ]
  })
}

test "--aligned lines up the --left-out table too" with scenarios {
  in_empty_folder(() => {
    write_file("a.tsv", "fi\ten\nkurssi\tcourse [education]\nvero\ttax\n")
    write_file("b.tsv", "en\tpt\ncourse\trumo; rota [shipping]\ntax\timposto\n")
    write_file("c.tsv", "fi\tde\nkorko\tZins\n")

    result = run_command("-f fi -t pt --left-out --aligned a.tsv b.tsv c.tsv")
    expect result.stdout.lines() == [
      "fi      pt          reason                subject                evidence",
      "kurssi              no translation        education              a.tsv:2",
      "kurssi  rumo; rota  conflicting subjects  education vs shipping  a.tsv:2 + b.tsv:2 via en: course",
    ]
    expect result.exit_code == 0 and result.stderr.contains("c.tsv: not used")
  })
}

test "a reader that goes away ends the tool with 141" with scenarios {
  with_tax_lists(() => {
    process = start_command("-f fi -t pt a b")
    process.close_output()
    expect process.wait_for_exit(1m) == 141
  })
}
