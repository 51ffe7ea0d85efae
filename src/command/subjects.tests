// The subjects file, and how a cell's subjects are told from its abbreviations.
import server/scenarios { run_command, write_file }
import ./machine { header, in_empty_folder, refusal, tax_row, with_tax_lists }

test "--subjects joins entries whose labels are two names for one subject" with scenarios {
  in_empty_folder(() => {
    write_file("a", "fi\ten\tsubject\nvero\ttax\tfinance\n")
    write_file("b", "pt\ten\nimposto [finanças]\ttax\n")
    expect run_command("-f fi -t pt a b").stdout == header

    write_file("s", "finance\tfinanças\n")
    expect run_command("-f fi -t pt --subjects s a b").stdout == header + tax_row

    write_file("s", "finance\tfin\nFinland\tfin\n")
    expect run_command("-f fi -t pt --subjects s a b")
      == refusal("s:2: \"fin\" already names another subject")
  })
}

test "a subjects file can't merge two subjects whose names start alike" with scenarios {
  in_empty_folder(() => {
    write_file("a.tsv", "fi\ten\nsyyte\tcharge [rikosoikeus]\n")
    write_file("b.tsv", "en\tpt\ncharge\tónus [siviilioikeus]\n")
    write_file(
      "s.tsv",
      "finance\tfin.\trahoitus\nlaw (criminal)\trikosoikeus\nlaw (civil)\tsiviilioikeus\n",
    )

    expect run_command("-f fi -t pt --subjects s.tsv a.tsv b.tsv") == refusal(
      "s.tsv:2: \"law (criminal)\" would be several subjects in a list. Write one name in each"
        + " cell, with no brackets or separators, such as \"criminal law\". Put a tab between one"
        + " subject's names, and give each subject its own line"
    )
  })
}

test "a subjects file can't put a control character in the glossary" with scenarios {
  with_tax_lists(() => {
    write_file("s", "money\u{1b}c\tfinance\n")
    expect run_command("-f fi -t pt -s s a b") == refusal("s:1: it has a control character")
  })
}

test "a subjects file is refused if a name has a tab" with scenarios {
  with_tax_lists(() => {
    write_file("s", "finance\n\"law\toikeus\"\n")
    expect run_command("-f fi -t pt -s s a b")
      == refusal("s:2: it has a tab inside the quotes of a term or a subject")
  })
}

test "an abbreviation that's borrowed from the other cell isn't a subject" with scenarios {
  in_empty_folder(() => {
    write_file(
      "a",
      "fi\ten\nMaailman kauppajärjestö (WTO)\tWorld Trade Organization (WTO)\n"
        + "Kansainvälinen valuuttarahasto (IMF)\tInternational Monetary Fund; IMF\n",
    )
    write_file(
      "b",
      "en\tpt\tsubject\nWorld Trade Organization\tOrganização Mundial do Comércio (OMC)\ttrade\n"
        + "International Monetary Fund\tFundo Monetário Internacional (FMI)\tfinance\n",
    )

    result = run_command("-f fi -t pt a b")
    expect result.exit_code == 0
      and result.stdout.lines()[1..] == [
        "Kansainvälinen valuuttarahasto (IMF)\tFundo Monetário Internacional (FMI)\ttentative"
          + "\tfinance\t1\ta:3 + b:3 via en: International Monetary Fund",
        "Maailman kauppajärjestö (WTO)\tOrganização Mundial do Comércio (OMC)\ttentative"
          + "\ttrade\t2\ta:2 + b:2 via en: World Trade Organization",
      ]
  })
}

test "a subject that both cells have is still a subject" with scenarios {
  in_empty_folder(() => {
    write_file(
      "a",
      "fi\ten\nrajapinta (IT)\tinterface (IT)\ntuottoaste (ECON)\trate of return (ECON)\n",
    )
    write_file(
      "b",
      "en\tpt\ninterface (chemistry)\tsuperfície de contacto\ninterface [IT]\tinterface\n"
        + "rate of return (LIBE)\ttaxa de regresso\nrate of return (ECON)\ttaxa de rendibilidade\n",
    )

    result = run_command("-f fi -t pt a b")
    expect result.exit_code == 0
      and result.stdout.lines()[1..] == [
        "rajapinta\tinterface\ttentative\tit\t1\ta:2 + b:3 via en: interface",
        "tuottoaste\ttaxa de rendibilidade\ttentative\tecon\t2\ta:3 + b:5 via en: rate of return",
      ]
  })
}

test "an abbreviation after its term's label stays with that term" with scenarios {
  in_empty_folder(() => {
    write_file(
      "a.tsv",
      "fi\ten\nkomissio\tEuropean Commission [politics]; EC; commission [trade]\n",
    )
    write_file(
      "b.tsv",
      "en\tpt\nEC [trade]\tcomércio eletrónico\nEC [politics]\tComissão Europeia\n",
    )

    result = run_command("-f fi -t pt a.tsv b.tsv")
    expect result.exit_code == 0
    expect result.stdout.lines()[1..]
      == ["komissio\tComissão Europeia\ttentative\tpolitics\t1\ta.tsv:2 + b.tsv:3 via en: EC"]
  })
}

test "a comma in an abbreviation's own brackets doesn't start a subject" with scenarios {
  in_empty_folder(() => {
    write_file(
      "a.tsv",
      "fi\ten\nkomissio\tEuropean Commission [politics]; EC; commission [trade]\n"
        + "laki\tact (abbr. Art. 5(1,2))\nsääntö\trule (abbr. R 5(1,2), law)\n",
    )

    result = run_command("-f fi -t en a.tsv")
    expect result.exit_code == 0
    expect result.stdout.lines()[1..] == [
      "komissio\tcommission\tdirect\ttrade\t1\ta.tsv:2",
      "komissio\tEuropean Commission (EC)\tdirect\tpolitics\t2\ta.tsv:2",
      "laki\tact (Art. 5(1,2))\tdirect\t\t3\ta.tsv:3",
      "sääntö\trule (R 5(1,2))\tdirect\tlaw\t4\ta.tsv:4",
    ]
  })
}

test "a subjects file is refused at its line, counting its comments" with scenarios {
  in_empty_folder(() => {
    write_file("a.tsv", "fi\tpt\nvero\timposto\n")
    write_file("s.tsv", "# Subjects\nfinance\tfin.\nFinland\tFIN\n")
    expect run_command("-f fi -t pt --subjects s.tsv a.tsv")
      == refusal("s.tsv:3: \"FIN\" already names another subject")
  })
}

test "each synonym gets the subject that covers it, and keeps its own brackets" with scenarios {
  in_empty_folder(() => {
    write_file(
      "a.tsv",
      "fi\ten\nkanta\t[fish] stock; population; [politics] position; stance\n"
        + "keskuspankki\tEuropean Central Bank; the Bank; ECB\njäsen\tmember(s)\n"
        + "asetus\tRegulation (EU) 2016/679 (law)\n"
        + "tulli\tduty; tariff [tax]/customs [trade]; border post\n",
    )

    result = run_command("-f fi -t en a.tsv")
    expect result.exit_code == 0
    expect result.stdout.lines()[1..] == [
      "asetus\tRegulation (EU) 2016/679\tdirect\tlaw\t1\ta.tsv:5",
      "jäsen\tmember(s)\tdirect\t\t2\ta.tsv:4",
      "kanta\tpopulation\tdirect\tfish\t3\ta.tsv:2",
      "kanta\tposition\tdirect\tpolitics\t4\ta.tsv:2",
      "kanta\tstance\tdirect\tpolitics\t4\ta.tsv:2",
      "kanta\tstock\tdirect\tfish\t3\ta.tsv:2",
      "keskuspankki\tEuropean Central Bank (ECB)\tdirect\t\t5\ta.tsv:3",
      "keskuspankki\tthe Bank\tdirect\t\t5\ta.tsv:3",
      "tulli\tborder post\tdirect\ttrade\t6\ta.tsv:6",
      "tulli\tcustoms\tdirect\ttrade\t6\ta.tsv:6",
      "tulli\tduty\tdirect\ttax\t7\ta.tsv:6",
      "tulli\ttariff\tdirect\ttax\t7\ta.tsv:6",
    ]
  })
}
