// The command's basics, on a simulated machine. Each other topic has a file in command/.
import server/scenarios { CommandResult, run_command, start_command, write_file }
import ./command/machine { header, in_empty_folder, refusal, tax_row, tax_summary, with_tax_lists }

test "it writes the glossary, however the lists and languages are named" with scenarios {
  with_tax_lists(() => {
    for arguments in ["--from fi --to pt a b", "b a b -f Finnish -t PT"] {
      expect run_command(arguments)
        == CommandResult { stdout: header + tax_row, stderr: tax_summary }
    }
  })
}

test "a file's name can't put a control character in the glossary" with scenarios {
  in_empty_folder(() => {
    write_file("c\u{1b}", "fi\tpt\nvero\timposto\n")
    result = run_command("-f fi -t pt c\u{1b}")
    expect result.exit_code == 0 and result.stdout.contains("\tdirect\t")
    expect not result.stdout.contains("\u{1b}")
  })
}

test "the same lists work in the other direction" with scenarios {
  with_tax_lists(() => {
    expect run_command("-f pt -t fi a b").stdout.lines() == [
      "pt\tfi\tstatus\tsubject\tconcept\tevidence",
      "imposto\tvero\ttentative\tfinance\t1\tb:2 + a:2 via en: tax",
    ]
  })
}

test "--left-out lists what the summary counts" with scenarios {
  with_tax_lists(() => {
    write_file("c", "fi\ten\nranta\tshore\n")
    expect run_command("-f fi -t pt --left-out a b c") == CommandResult {
      stdout: "fi\tpt\treason\tsubject\tevidence\nranta\t\tno translation\t\tc:2\n",
      stderr: tax_summary.replace("\n", "; 1 left out (see --left-out)\n"),
    }
  })
}

test "--subjects joins entries whose labels are two names for one subject" with scenarios {
  in_empty_folder(() => {
    write_file("a", "fi\ten\tsubject\nvero\ttax\tfinance\n")
    write_file("b", "pt\ten\nimposto [finanças]\ttax\n")
    expect run_command("-f fi -t pt a b").stdout == header

    write_file("s", "finance\tfinanças\n")
    expect run_command("-f fi -t pt --subjects s a b").stdout == header + tax_row

    write_file("s", "finance\tfin\nFinland\tfin\n")
    expect run_command("-f fi -t pt --subjects s a b")
      == refusal("s:2: \"fin\" already names another subject")
  })
}

test "a subjects file can't merge two subjects whose names start alike" with scenarios {
  in_empty_folder(() => {
    write_file("a.tsv", "fi\ten\nsyyte\tcharge [rikosoikeus]\n")
    write_file("b.tsv", "en\tpt\ncharge\tónus [siviilioikeus]\n")
    write_file(
      "s.tsv",
      "finance\tfin.\trahoitus\nlaw (criminal)\trikosoikeus\nlaw (civil)\tsiviilioikeus\n",
    )

    expect run_command("-f fi -t pt --subjects s.tsv a.tsv b.tsv") == refusal(
      "s.tsv:2: \"law (criminal)\" would be several subjects in a list. Write one name in each"
        + " cell, with no brackets or separators, such as \"criminal law\". Put a tab between one"
        + " subject's names, and give each subject its own line"
    )
  })
}

test "an abbreviation that's borrowed from the other cell isn't a subject" with scenarios {
  in_empty_folder(() => {
    write_file(
      "a",
      "fi\ten\nMaailman kauppajärjestö (WTO)\tWorld Trade Organization (WTO)\n"
        + "Kansainvälinen valuuttarahasto (IMF)\tInternational Monetary Fund; IMF\n",
    )
    write_file(
      "b",
      "en\tpt\tsubject\nWorld Trade Organization\tOrganização Mundial do Comércio (OMC)\ttrade\n"
        + "International Monetary Fund\tFundo Monetário Internacional (FMI)\tfinance\n",
    )

    result = run_command("-f fi -t pt a b")
    expect result.exit_code == 0
      and result.stdout.lines()[1..] == [
        "Kansainvälinen valuuttarahasto (IMF)\tFundo Monetário Internacional (FMI)\ttentative"
          + "\tfinance\t1\ta:3 + b:3 via en: International Monetary Fund",
        "Maailman kauppajärjestö (WTO)\tOrganização Mundial do Comércio (OMC)\ttentative"
          + "\ttrade\t2\ta:2 + b:2 via en: World Trade Organization",
      ]
  })
}

test "an abbreviation after its term's label stays with that term" with scenarios {
  in_empty_folder(() => {
    write_file(
      "a.tsv",
      "fi\ten\nkomissio\tEuropean Commission [politics]; EC; commission [trade]\n",
    )
    write_file(
      "b.tsv",
      "en\tpt\nEC [trade]\tcomércio eletrónico\nEC [politics]\tComissão Europeia\n",
    )

    result = run_command("-f fi -t pt a.tsv b.tsv")
    expect result.exit_code == 0
    expect result.stdout.lines()[1..]
      == ["komissio\tComissão Europeia\ttentative\tpolitics\t1\ta.tsv:2 + b.tsv:3 via en: EC"]
  })
}

test "a comma in an abbreviation's own brackets doesn't start a subject" with scenarios {
  in_empty_folder(() => {
    write_file(
      "a.tsv",
      "fi\ten\nkomissio\tEuropean Commission [politics]; EC; commission [trade]\n"
        + "laki\tact (abbr. Art. 5(1,2))\nsääntö\trule (abbr. R 5(1,2), law)\n",
    )

    result = run_command("-f fi -t en a.tsv")
    expect result.exit_code == 0
    expect result.stdout.lines()[1..] == [
      "komissio\tcommission\tdirect\ttrade\t1\ta.tsv:2",
      "komissio\tEuropean Commission (EC)\tdirect\tpolitics\t2\ta.tsv:2",
      "laki\tact (Art. 5(1,2))\tdirect\t\t3\ta.tsv:3",
      "sääntö\trule (R 5(1,2))\tdirect\tlaw\t4\ta.tsv:4",
    ]
  })
}

test "a subject that both cells have is still a subject" with scenarios {
  in_empty_folder(() => {
    write_file(
      "a",
      "fi\ten\nrajapinta (IT)\tinterface (IT)\ntuottoaste (ECON)\trate of return (ECON)\n",
    )
    write_file(
      "b",
      "en\tpt\ninterface (chemistry)\tsuperfície de contacto\ninterface [IT]\tinterface\n"
        + "rate of return (LIBE)\ttaxa de regresso\nrate of return (ECON)\ttaxa de rendibilidade\n",
    )

    result = run_command("-f fi -t pt a b")
    expect result.exit_code == 0
      and result.stdout.lines()[1..] == [
        "rajapinta\tinterface\ttentative\tit\t1\ta:2 + b:3 via en: interface",
        "tuottoaste\ttaxa de rendibilidade\ttentative\tecon\t2\ta:3 + b:5 via en: rate of return",
      ]
  })
}

test "a subjects file can't put a control character in the glossary" with scenarios {
  with_tax_lists(() => {
    write_file("s", "money\u{1b}c\tfinance\n")
    expect run_command("-f fi -t pt -s s a b") == refusal("s:1: it has a control character")
  })
}

test "no cell of any file gets a control character printed" with scenarios {
  in_empty_folder(() => {
    var cells: List<Text> = [
      "fi", "pt", "subject", "aihe", "vero", "imposto", "tax", "x", "law", "tax",
    ]
    cells[each(0..cells.size)].add(each("\0", "\u{1b}c", "\u{7f}", "\u{9b}"))
    write_file("c", "{cells[..4].join("\t")}\n{cells[4..8].join("\t")}\n")
    write_file("s", cells[8..].join("\t"))

    result = run_command("-f fi -t pt -s s c")
    printed = (result.stdout + result.stderr).replace("\t", "").replace("\n", "")
    expect not printed.char_list().any(c => c.is_unsafe_to_print())
  })
}

test "so are a list and a column that aren't used" with scenarios {
  with_tax_lists(() => {
    write_file("c", "fi\tde\taihe\n")
    result = run_command("-f fi -t pt a b c")
    expect result.exit_code == 0 and result.stdout == header + tax_row
    expect result.stderr.lines()[..2] == [
      "glossary-bridge: c: not used, as no route from fi to pt has a step between fi and de",
      "glossary-bridge: c: the column \"aihe\" is ignored. If it has subjects, call it \"subject\"",
    ]
  })
}

test "nothing is written if the request or a list makes no sense" with scenarios {
  with_tax_lists(() => {
    write_file("latin", [0xe4])
    expect run_command("-f fi -t pt a x") == refusal("x: no such file or folder")
    expect run_command("-f fi -t pt a b latin") == refusal("latin: it isn't UTF-8 or UTF-16 text")
    expect run_command("-f fi -t pt -s latin a b")
      == refusal("latin: it isn't UTF-8 or UTF-16 text")
    expect run_command("-f fi -t suomi a") == refusal("--from and --to are the same language")
    expect run_command("-f fi -t Elvish a")
      == refusal("\"Elvish\" isn't a language. Use a code such as fi")
    expect run_command("-f fi -t pt a") == refusal(
      "a: not used, as no route from fi to pt has a step between fi and en\n"
        + "glossary-bridge: these lists don't link fi to pt"
    )
    expect run_command("-f fi -t pt").exit_code == 2
  })
}

test "a subjects file is refused if a name has a tab" with scenarios {
  with_tax_lists(() => {
    write_file("s", "finance\n\"law\toikeus\"\n")
    expect run_command("-f fi -t pt -s s a b")
      == refusal("s:2: it has a tab inside the quotes of a term or a subject")
  })
}

test "--aligned lines the columns up" with scenarios {
  with_tax_lists(() => {
    expect run_command("-f fi -t pt --aligned a b").stdout.lines() == [
      "fi    pt       status     subject  concept  evidence",
      "vero  imposto  tentative  finance  1        a:2 + b:2 via en: tax",
    ]
  })
}

test "a reader that goes away ends the tool with 141" with scenarios {
  with_tax_lists(() => {
    process = start_command("-f fi -t pt a b")
    process.close_output()
    expect process.wait_for_exit(1m) == 141
  })
}
