// The command's basics, on a simulated machine. Each other topic has a file in command/.
import server/scenarios { CommandResult, run_command, start_command, write_file }
import ./command/machine {
  header, in_empty_folder, refusal, run_on, skipped_in, tax_row, tax_summary, warnings_in,
  with_tax_lists,
}

test "it writes the glossary, however the lists and languages are named" with scenarios {
  with_tax_lists(() => {
    for arguments in ["--from fi --to pt a b", "b a b -f Finnish -t PT"] {
      expect run_command(arguments)
        == CommandResult { stdout: header + tax_row, stderr: tax_summary }
    }
  })
}

test "a file's name can't put a control character in the glossary" with scenarios {
  in_empty_folder(() => {
    write_file("c\u{1b}", "fi\tpt\nvero\timposto\n")
    result = run_command("-f fi -t pt c\u{1b}")
    expect result.exit_code == 0 and result.stdout.contains("\tdirect\t")
    expect not result.stdout.contains("\u{1b}")
  })
}

test "the same lists work in the other direction" with scenarios {
  with_tax_lists(() => {
    expect run_command("-f pt -t fi a b").stdout.lines() == [
      "pt\tfi\tstatus\tsubject\tconcept\tevidence",
      "imposto\tvero\ttentative\tfinance\t1\tb:2 + a:2 via en: tax",
    ]
  })
}

test "--left-out lists what the summary counts" with scenarios {
  with_tax_lists(() => {
    write_file("c", "fi\ten\nranta\tshore\n")
    expect run_command("-f fi -t pt --left-out a b c") == CommandResult {
      stdout: "fi\tpt\treason\tsubject\tevidence\nranta\t\tno translation\t\tc:2\n",
      stderr: tax_summary.replace("\n", "; 1 left out (see --left-out)\n"),
    }
  })
}

test "--subjects joins entries whose labels are two names for one subject" with scenarios {
  in_empty_folder(() => {
    write_file("a", "fi\ten\tsubject\nvero\ttax\tfinance\n")
    write_file("b", "pt\ten\nimposto [finanças]\ttax\n")
    expect run_command("-f fi -t pt a b").stdout == header

    write_file("s", "finance\tfinanças\n")
    expect run_command("-f fi -t pt --subjects s a b").stdout == header + tax_row

    write_file("s", "finance\tfin\nFinland\tfin\n")
    expect run_command("-f fi -t pt --subjects s a b")
      == refusal("s:2: \"fin\" already names another subject")
  })
}

test "a subjects file can't merge two subjects whose names start alike" with scenarios {
  in_empty_folder(() => {
    write_file("a.tsv", "fi\ten\nsyyte\tcharge [rikosoikeus]\n")
    write_file("b.tsv", "en\tpt\ncharge\tónus [siviilioikeus]\n")
    write_file(
      "s.tsv",
      "finance\tfin.\trahoitus\nlaw (criminal)\trikosoikeus\nlaw (civil)\tsiviilioikeus\n",
    )

    expect run_command("-f fi -t pt --subjects s.tsv a.tsv b.tsv") == refusal(
      "s.tsv:2: \"law (criminal)\" would be several subjects in a list. Write one name in each"
        + " cell, with no brackets or separators, such as \"criminal law\". Put a tab between one"
        + " subject's names, and give each subject its own line"
    )
  })
}

test "an abbreviation that's borrowed from the other cell isn't a subject" with scenarios {
  in_empty_folder(() => {
    write_file(
      "a",
      "fi\ten\nMaailman kauppajärjestö (WTO)\tWorld Trade Organization (WTO)\n"
        + "Kansainvälinen valuuttarahasto (IMF)\tInternational Monetary Fund; IMF\n",
    )
    write_file(
      "b",
      "en\tpt\tsubject\nWorld Trade Organization\tOrganização Mundial do Comércio (OMC)\ttrade\n"
        + "International Monetary Fund\tFundo Monetário Internacional (FMI)\tfinance\n",
    )

    result = run_command("-f fi -t pt a b")
    expect result.exit_code == 0
      and result.stdout.lines()[1..] == [
        "Kansainvälinen valuuttarahasto (IMF)\tFundo Monetário Internacional (FMI)\ttentative"
          + "\tfinance\t1\ta:3 + b:3 via en: International Monetary Fund",
        "Maailman kauppajärjestö (WTO)\tOrganização Mundial do Comércio (OMC)\ttentative"
          + "\ttrade\t2\ta:2 + b:2 via en: World Trade Organization",
      ]
  })
}

test "an abbreviation after its term's label stays with that term" with scenarios {
  in_empty_folder(() => {
    write_file(
      "a.tsv",
      "fi\ten\nkomissio\tEuropean Commission [politics]; EC; commission [trade]\n",
    )
    write_file(
      "b.tsv",
      "en\tpt\nEC [trade]\tcomércio eletrónico\nEC [politics]\tComissão Europeia\n",
    )

    result = run_command("-f fi -t pt a.tsv b.tsv")
    expect result.exit_code == 0
    expect result.stdout.lines()[1..]
      == ["komissio\tComissão Europeia\ttentative\tpolitics\t1\ta.tsv:2 + b.tsv:3 via en: EC"]
  })
}

test "a comma in an abbreviation's own brackets doesn't start a subject" with scenarios {
  in_empty_folder(() => {
    write_file(
      "a.tsv",
      "fi\ten\nkomissio\tEuropean Commission [politics]; EC; commission [trade]\n"
        + "laki\tact (abbr. Art. 5(1,2))\nsääntö\trule (abbr. R 5(1,2), law)\n",
    )

    result = run_command("-f fi -t en a.tsv")
    expect result.exit_code == 0
    expect result.stdout.lines()[1..] == [
      "komissio\tcommission\tdirect\ttrade\t1\ta.tsv:2",
      "komissio\tEuropean Commission (EC)\tdirect\tpolitics\t2\ta.tsv:2",
      "laki\tact (Art. 5(1,2))\tdirect\t\t3\ta.tsv:3",
      "sääntö\trule (R 5(1,2))\tdirect\tlaw\t4\ta.tsv:4",
    ]
  })
}

test "a subject that both cells have is still a subject" with scenarios {
  in_empty_folder(() => {
    write_file(
      "a",
      "fi\ten\nrajapinta (IT)\tinterface (IT)\ntuottoaste (ECON)\trate of return (ECON)\n",
    )
    write_file(
      "b",
      "en\tpt\ninterface (chemistry)\tsuperfície de contacto\ninterface [IT]\tinterface\n"
        + "rate of return (LIBE)\ttaxa de regresso\nrate of return (ECON)\ttaxa de rendibilidade\n",
    )

    result = run_command("-f fi -t pt a b")
    expect result.exit_code == 0
      and result.stdout.lines()[1..] == [
        "rajapinta\tinterface\ttentative\tit\t1\ta:2 + b:3 via en: interface",
        "tuottoaste\ttaxa de rendibilidade\ttentative\tecon\t2\ta:3 + b:5 via en: rate of return",
      ]
  })
}

test "a subjects file can't put a control character in the glossary" with scenarios {
  with_tax_lists(() => {
    write_file("s", "money\u{1b}c\tfinance\n")
    expect run_command("-f fi -t pt -s s a b") == refusal("s:1: it has a control character")
  })
}

test "no cell of any file gets a control character printed" with scenarios {
  in_empty_folder(() => {
    var cells: List<Text> = [
      "fi", "pt", "subject", "aihe", "vero", "imposto", "tax", "x", "law", "tax",
    ]
    cells[each(0..cells.size)].add(each("\0", "\u{1b}c", "\u{7f}", "\u{9b}"))
    write_file("c", "{cells[..4].join("\t")}\n{cells[4..8].join("\t")}\n")
    write_file("s", cells[8..].join("\t"))

    result = run_command("-f fi -t pt -s s c")
    printed = (result.stdout + result.stderr).replace("\t", "").replace("\n", "")
    expect not printed.char_list().any(c => c.is_unsafe_to_print())
  })
}

test "a line that can't be used is reported, and the rest is written" with scenarios {
  with_tax_lists(() => {
    write_file("c", "fi\tpt\npankki\n")
    expect run_command("-f fi -t pt a b c") == CommandResult {
      exit_code: 1,
      stdout: header + tax_row,
      stderr: "glossary-bridge: c:2: skipped, as it needs a term in each of the first two columns\n"
        + tax_summary,
    }
  })
}

const english_to_portuguese =
  "en\tpt\ntax\timposto\nbank\tmargem [geography]\nlender\tcredor\ninterest\tjuro\nshore\tcosta\n"

test "a line with a ditto mark for its subject is skipped, but not one for its note"
    with scenarios {
  in_empty_folder(() => {
    write_file("b", english_to_portuguese)
    write_file(
      "a",
      "fi\ten\tsubject\tnote\nvero\ttax\tfinance\tfrom Aino\npankki\tbank\t-\"-\n"
        + "korko\tinterest\t”\nranta\tshore\tgeography\t\"\n",
    )

    result = run_command("-f fi -t pt a b")
    expect result.stdout
      == header
        + "ranta\tcosta\ttentative\tgeography\t1\ta:5 + b:6 via en: shore\n"
        + "vero\timposto\ttentative\tfinance\t2\ta:2 + b:2 via en: tax\n"
    expect result.exit_code == 1 and skipped_in(result) == ["a:3", "a:4"]
  })
}

test "so is one with a ditto mark among its subjects, or a word processor's" with scenarios {
  in_empty_folder(() => {
    write_file(
      "a.tsv",
      "fi\ten\tsubject\nkorko\tinterest\tfinance\npankki\tbank [\"]\nluotto\tcredit\tlaw, \"\n"
        + "vero\ttax\t“\nranta\tbank\t-\n",
    )
    write_file(
      "b.tsv",
      "en\tpt\nbank\tmargem [geography]\ninterest\tjuro\ncredit\tcrédito\ntax\timposto\n",
    )

    result = run_command("-f fi -t pt a.tsv b.tsv")
    expect result.stdout.lines()[1..] == [
      "korko\tjuro\ttentative\tfinance\t1\ta.tsv:2 + b.tsv:3 via en: interest",
      "ranta\tmargem\ttentative\tgeography\t2\ta.tsv:6 + b.tsv:2 via en: bank",
    ]
    expect result.exit_code == 1 and skipped_in(result) == ["a.tsv:3", "a.tsv:4", "a.tsv:5"]
  })
}

test "two ditto marks don't run their lines together, as a quoted cell does" with scenarios {
  in_empty_folder(() => {
    write_file("b", english_to_portuguese)
    write_file(
      "a",
      "fi\ten\tsubject\tnote\nvero\ttax\tfinance\npankki\tbank\t\"\n\"\tlender\n"
        + "\"korko\nkorkotuotto\"\tinterest\tfinance\n",
    )

    result = run_command("-f fi -t pt a b")
    expect skipped_in(result) == ["a:3", "a:4"] and result.exit_code == 1
    expect result.stdout
      == header
        + "korko\tjuro\ttentative\tfinance\t1\ta:5 + b:5 via en: interest\n"
        + "korkotuotto\tjuro\ttentative\tfinance\t1\ta:5 + b:5 via en: interest\n"
        + "vero\timposto\ttentative\tfinance\t2\ta:2 + b:2 via en: tax\n"
  })
}

test "so are a list and a column that aren't used" with scenarios {
  with_tax_lists(() => {
    write_file("c", "fi\tde\taihe\n")
    result = run_command("-f fi -t pt a b c")
    expect result.exit_code == 0 and result.stdout == header + tax_row
    expect result.stderr.lines()[..2] == [
      "glossary-bridge: c: not used, as no route from fi to pt has a step between fi and de",
      "glossary-bridge: c: the column \"aihe\" is ignored. If it has subjects, call it \"subject\"",
    ]
  })
}

test "nothing is written if the request or a list makes no sense" with scenarios {
  with_tax_lists(() => {
    write_file("latin", [0xe4])
    expect run_command("-f fi -t pt a x") == refusal("x: no such file or folder")
    expect run_command("-f fi -t pt a b latin") == refusal("latin: it isn't UTF-8 or UTF-16 text")
    expect run_command("-f fi -t pt -s latin a b")
      == refusal("latin: it isn't UTF-8 or UTF-16 text")
    expect run_command("-f fi -t suomi a") == refusal("--from and --to are the same language")
    expect run_command("-f fi -t Elvish a")
      == refusal("\"Elvish\" isn't a language. Use a code such as fi")
    expect run_command("-f fi -t pt a") == refusal(
      "a: not used, as no route from fi to pt has a step between fi and en\n"
        + "glossary-bridge: these lists don't link fi to pt"
    )
    expect run_command("-f fi -t pt").exit_code == 2
  })
}

test "a forgotten semicolon doesn't make up a word" with scenarios {
  in_empty_folder(() => {
    write_file("a", "fi\ten\npankki\tbank [finance]\nranta\tbank [river]\n")
    write_file(
      "b",
      "en\tpt\nbank\tbanco [finance] margem [river]\nbank\t[finance] instituição de crédito [eu]\n",
    )

    result = run_command("-f fi -t pt a b")
    expect result.stdout.lines()[1..]
      == ["pankki\tinstituição de crédito\ttentative\teu, finance\t1\ta:2 + b:3 via en: bank"]
    expect result.exit_code == 1 and skipped_in(result) == ["b:2"]
  })
}

test "a note with a tab doesn't cost a line its subject" with scenarios {
  in_empty_folder(() => {
    write_file(
      "a.tsv",
      "fi\ten\tnote\tsubject\npankki\tbank\t\"See:\n1.\tAino\"\tfinance\n"
        + "vero\ttax\t\"1.\tEero\"\tfinance\nlaki\tact\t\"ask Aino\tlaw\nranta\tbank\t\tgeography\n",
    )
    write_file(
      "b.tsv",
      "en\tpt\nbank\tmargem [geography]\ntax\timposto\nact\tlei\nbank\tbanco [finance]\n",
    )

    result = run_command("-f fi -t pt a.tsv b.tsv")
    expect result.stdout.lines()[1..] == [
      "laki\tlei\ttentative\tlaw\t1\ta.tsv:5 + b.tsv:4 via en: act",
      "pankki\tbanco\ttentative\tfinance\t2\ta.tsv:2 + b.tsv:5 via en: bank",
      "ranta\tmargem\ttentative\tgeography\t3\ta.tsv:6 + b.tsv:2 via en: bank",
      "vero\timposto\ttentative\tfinance\t4\ta.tsv:4 + b.tsv:3 via en: tax",
    ]
    expect result.exit_code == 0 and warnings_in(result) == [run_on("a.tsv:2", 3)]
  })
}

test "a note with a tab makes up no pair, and loses no verdict" with scenarios {
  in_empty_folder(() => {
    write_file(
      "a.tsv",
      "fi\tpt\tnote\npankki\tbanco\t\"Two uses:\n1.\tinstitution\n2.\tbuilding\"\n"
        + "pankki\tmargem\t\"\nranta\tmargem\t\"\n",
    )
    write_file(
      "v.tsv",
      "fi\tpt\tnote\tverdict\npankki\tmargem\t\"Wrong:\n1.\tthat is \"\"ranta\"\"\"\tno\n",
    )

    result = run_command("-f fi -t pt --verdicts v.tsv a.tsv")
    expect result.stdout.lines()[1..]
      == ["pankki\tbanco\tdirect\t\t1\ta.tsv:2", "ranta\tmargem\tdirect\t\t2\ta.tsv:6"]
    expect result.exit_code == 0
    expect warnings_in(result) == [run_on("a.tsv:2", 4), run_on("v.tsv:2", 3)]
  })
}

test "a comment that runs on gets the warning, in each kind of file" with scenarios {
  with_tax_lists(() => {
    for name, start in Map.of_pairs([("c", "fi\tpt"), ("s", "law"), ("v", "fi\tpt\tverdict")]) {
      write_file(name, "{start}\n# ask\t\"Aino\nvero\timposto\tno\"\n")
    }

    result = run_command("-f fi -t pt -s s --verdicts v a b c")
    expect result.exit_code == 0 and result.stdout == header + tax_row
    expect warnings_in(result) == [run_on("s:2", 3), run_on("c:2", 3), run_on("v:2", 3)]
  })
}

test "a subjects file is refused if a name has a tab" with scenarios {
  with_tax_lists(() => {
    write_file("s", "finance\n\"law\toikeus\"\n")
    expect run_command("-f fi -t pt -s s a b")
      == refusal("s:2: it has a tab inside the quotes of a term or a subject")
  })
}

test "a placeholder neither links two lines nor confirms a pair" with scenarios {
  in_empty_folder(() => {
    write_file(
      "a.tsv",
      "fi\ten\npankki\t#N/A\ntulli\tn/a\nvero\ttax\nei sovelleta\tnot applicable; n/a\n",
    )
    write_file(
      "b.tsv",
      "en\tpt\n#N/A\tmargem\nN/A [law]\tcosta\ntax\timposto\nnot applicable\tnão aplicável\n",
    )
    write_file("c.tsv", "fi\tfr\npankki\t#N/A\nvero\timpôt\n")
    write_file("d.tsv", "pt\tfr\nmargem\t#N/D\nimposto\timpôt\n")
    write_file("e.tsv", "fi\tpt\nlaki\t#PUUTTUU!\nasetus\t#NAME?\nme too -liike\t#MeToo\n")

    result = run_command("-f fi -t pt a.tsv b.tsv c.tsv d.tsv e.tsv")
    expect result.stdout.lines()[1..] == [
      "ei sovelleta\tnão aplicável\ttentative\t\t1\ta.tsv:5 + b.tsv:5 via en: not applicable",
      "me too -liike\t#MeToo\tdirect\t\t2\te.tsv:4",
      "vero\timposto\tconfirmed\t\t3\t"
        + "a.tsv:4 + b.tsv:4 via en: tax | c.tsv:3 + d.tsv:3 via fr: impôt",
    ]
    expect result.exit_code == 1
    expect skipped_in(result).join(" ")
      == "a.tsv:2 a.tsv:3 b.tsv:2 b.tsv:3 c.tsv:2 d.tsv:2 e.tsv:2 e.tsv:3"
  })
}

test "a placeholder beside a synonym has a row, which takes a verdict" with scenarios {
  in_empty_folder(() => {
    write_file("c", "fi\tpt\nei sovelleta\tnão aplicável; n/a\n")
    write_file("v", "fi\tpt\tverdict\nei sovelleta\tn/a\tno\n")
    result = run_command("-f fi -t pt --verdicts v c")
    expect result.stdout == header + "ei sovelleta\tnão aplicável\tdirect\t\t1\tc:2\n"
    expect result.exit_code == 0 and warnings_in(result) == []
  })
}

test "--aligned lines the columns up" with scenarios {
  with_tax_lists(() => {
    expect run_command("-f fi -t pt --aligned a b").stdout.lines() == [
      "fi    pt       status     subject  concept  evidence",
      "vero  imposto  tentative  finance  1        a:2 + b:2 via en: tax",
    ]
  })
}

test "a reader that goes away ends the tool with 141" with scenarios {
  with_tax_lists(() => {
    process = start_command("-f fi -t pt a b")
    process.close_output()
    expect process.wait_for_exit(1m) == 141
  })
}
