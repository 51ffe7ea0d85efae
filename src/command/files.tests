// Which names are one file, and which files are passed over.
import server/scenarios { CommandResult, read_file, run_command, write_file }
import ./machine { header, in_empty_folder, tax_row, tax_summary, with_tax_lists }

const passed_over = "glossary-bridge: g: passed over, as it was written by this program, and its"
  + " inferred pairs would pass for direct ones\n"

// Runs a test's commands on a machine that has the lists a and b, an earlier glossary g and a
// subjects file s.
fn with_whole_folder(scene: fn()) {
  in_empty_folder(() => {
    write_file("a", "fi\ten\tsubject\nvero\ttax\trahoitus\n")
    write_file("b", "en\tpt\ntax\timposto [finance]\n")
    write_file("g", header + "pankki\tmargem\ttentative\t\t1\ta:3 + b:3 via en: bank\n")
    write_file("s", "finance\trahoitus\n")
    scene()
  })
}

fn each_dotted(name: Str) -> Text { each("./{name}", "././{name}", ".//{name}") }

test "the order of the lists makes no difference, and nor does naming one twice" with scenarios {
  with_tax_lists(() => {
    write_file("c", "fi\ten\nVero\ttax\nranta\tshore\n")
    for names in ["a b c", "c b a", "c a b a c"] {
      expect run_command("-f fi -t pt {names}") == CommandResult {
        stdout: header + tax_row.replace("\n", " | c:2 + b:2 via en: tax\n"),
        stderr: tax_summary.replace("\n", "; 1 left out (see --left-out)\n"),
      }
    }
  })
}

test "a list that's named with and without ./ is cited once" with scenarios {
  in_empty_folder(() => {
    write_file("a", "fi\tpt\nesittelijä\trelator\n")
    result = run_command("-f fi -t pt ./a a")
    expect result.stdout.lines()[1..] == ["esittelijä\trelator\tdirect\t\t1\ta:2"]
    expect result.exit_code == 0
  })
}

test "naming any file again with ./ before it changes nothing" with scenarios {
  with_whole_folder(() => {
    write_file("c", "fi\tpt\nvero\timposto\nkorko\n")
    plain = run_command("-f fi -t pt -s s a b c g")
    again = each_dotted(each("a", "b", "c", "g", "s"))
    expect run_command("-f fi -t pt -s s {again} a b c g") == plain
    expect run_command("-f fi -t pt -s ./s a b c g {again}") == plain
  })
}

test "names that differ by more than ./ are two files, each cited as named" with scenarios {
  in_empty_folder(() => {
    (name, other) = each(("./c", ".c"), ("./c", "d/c"), ("./d/c", "c"), (".//d/c", "/d/c"))
    write_file(name, "fi\tpt\nkorko\tjuro\n")
    write_file(other, "fi\tpt\nvero\timposto\n")
    expect run_command("-f fi -t pt {name} {other}").stdout.lines()[1..]
      == ["korko\tjuro\tdirect\t\t1\t{name}:2", "vero\timposto\tdirect\t\t2\t{other}:2"]
  })
}

test "a glossary isn't read as a list" with scenarios {
  with_tax_lists(() => {
    for columns in [header, "fi\tpt\tstatus\tevidence\tnote\n"] {
      write_file("g", columns + tax_row)
      expect run_command("-f fi -t pt a b g")
        == CommandResult { stdout: header + tax_row, stderr: passed_over + tax_summary }
    }
  })
}

test "the lists may include the glossary and the subjects file" with scenarios {
  with_whole_folder(() => {
    expect run_command("-f fi -t pt -s s -o g a b g s")
      == CommandResult { stderr: passed_over + tax_summary }
    expect read_file("g") == header + tax_row
  })
}

test "the subjects file is passed over though --subjects names it with ./" with scenarios {
  with_whole_folder(() => {
    expect run_command("-f fi -t pt -s ./s a b g s")
      == CommandResult { stdout: header + tax_row, stderr: passed_over + tax_summary }
  })
}

test "naming every file in the folder only adds a warning, however often it's run" with scenarios {
  with_whole_folder(() => {
    // The lists may have no pair, a direct one or a line that's skipped.
    write_file("c", each("fi\tpt\n", "fi\tpt\nkorko\tjuro\n", "fi\ten\nkorko\n"))
    options = "-f fi -t pt {each("", "--aligned", "--left-out", "--aligned --left-out")} -s s -o g"
    first = run_command("{options} a b c")
    saved = read_file("g")
    for _ in 0..2 {
      expect run_command("{options} a b c g s")
        == CommandResult { ..first, stderr: passed_over + first.stderr }
      expect read_file("g") == saved
    }
  })
}

test "what's passed over doesn't help to link the languages" with scenarios {
  with_whole_folder(() => {
    write_file("s", "fi\tpt\nvero\timposto\n")
    before = read_file("g")
    result = run_command("-f fi -t pt -s s -o g {each("g", "s", "a g s")}")
    expect result.exit_code == 2 and result.stderr.ends_with("these lists don't link fi to pt\n")
    expect read_file("g") == before
  })
}

test "--out doesn't replace a file just because it's passed over" with scenarios {
  with_whole_folder(() => {
    write_file("g", header + tax_row.replace("\n", "\task Anna\n"))
    name: Text = each("g", "s")
    before = read_file(name)
    expect run_command("-f fi -t pt -s s -o {name} a b g s") == CommandResult {
      exit_code: 2,
      stderr: passed_over
        + "glossary-bridge: --out names a file that isn't an earlier glossary, so it's left alone\n",
    }

    expect read_file(name) == before
  })
}

test "a list isn't taken for a glossary because of its headings" with scenarios {
  in_empty_folder(() => {
    write_file("c", "fi\tpt\tstatus\tevidence\nvero\ttributo\tconfirmed\tIATE:750475\n")
    expect run_command("-f fi -t pt c").stdout == header + "vero\ttributo\tdirect\t\t1\tc:2\n"
  })
}

test "a glossary isn't taken for a list because it has lost its marks" with scenarios {
  in_empty_folder(() => {
    write_file("g", header.replace("status\t", "") + tax_row.replace("tentative\t", ""))
    expect run_command("-f fi -t pt g").exit_code == 2
  })
}

test "a file with a verdict column is never a list, and is never replaced" with scenarios {
  with_tax_lists(() => {
    text: Text = each(
      "fi\tpt\tverdict\nvero\ttaxa\tno\n",
      "# Checked in May\n Verdict\tpt\tfi\nno\ttaxa\tvero\n",
      "fi\ten\tsubject\tVERDICT\nvero\ttax\n",
      header.replace("\n", "\tverdict\n") + tax_row,
      header.replace("pt\tstatus", "verdict\tstatus") + tax_row,
    )

    write_file("v", text)
    expect run_command("-f fi -t pt a b v") == CommandResult {
      stdout: header + tax_row,
      stderr: "glossary-bridge: v: passed over, as it has a verdict column, so it isn't a list."
        + " To use it, name it with --verdicts\n{tax_summary}",
    }

    expect run_command("-f fi -t pt -o v a b").exit_code == 2
    expect read_file("v") == text
  })
}
