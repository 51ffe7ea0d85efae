// What --verdicts does with the pairs that were checked by hand.
import server/scenarios { CommandResult, run_command, write_file }
import ./machine {
  header, in_empty_folder, refusal, skipped_in, tax_row, tax_summary, with_tax_lists,
}

const bills_in_finnish = "fi\ten\nlakiesitys\tbill\nlasku\tbill\n"
const bills_in_portuguese = "en\tpt\nbill\tproposta de lei\nbill\tfatura\n"

test "one file of verdicts serves both directions" with scenarios {
  with_tax_lists(() => {
    write_file("v", "fi\tpt\tverdict\nvero\timposto\tno\n")
    result = run_command("{each("-f fi -t pt", "-f pt -t fi")} --verdicts v a b")
    expect result.exit_code == 0 and result.stdout.lines().size == 1
  })
}

test "nothing is written if a file of verdicts can't be used" with scenarios {
  in_empty_folder(() => {
    write_file("a", bills_in_finnish)
    write_file("b", bills_in_portuguese)
    write_file("v", "fi\tes\tverdict\nlasku\tfactura\tyes\n")
    write_file("latin", [0xe4])
    expect run_command("-f fi -t pt --verdicts v a b") == refusal(
      "v: its first line has to name both languages and a verdict column, with tabs between them"
    )
    expect run_command("-f fi -t pt --verdicts latin a b")
      == refusal("latin: it isn't UTF-8 or UTF-16 text")
    expect run_command("-f fi -t pt --verdicts x a b") == refusal("x: no such file or folder")
  })
}

test "a verdict that can't be used is reported, and the rest apply" with scenarios {
  with_tax_lists(() => {
    write_file("v", "fi\tpt\tverdict\nvero\timposto\tmaybe\nvero\t\tno\nvero\timposto\tno\n")
    result = run_command("-f fi -t pt --verdicts v a b")
    expect result.exit_code == 1 and skipped_in(result) == ["v:2", "v:3"]
    expect result.stdout == header
  })
}

test "a term that no list could have skips its verdict, unless it's a row's" with scenarios {
  with_tax_lists(() => {
    write_file("c", "fi\tpt\nlaki (abbr. L 5(1,2))\tlei\n")
    write_file(
      "v",
      "fi\tpt\tverdict\nlaki (L 5(1)\tlei\tno\n[tax]\timposto\tno\nvero (alv\timposto\tno\n",
    )
    result = run_command("-f fi -t pt --verdicts v a b c")
    expect result.exit_code == 1 and result.stdout == header + tax_row
    expect result.stderr.lines()[..2] == [
      "glossary-bridge: v:3: skipped, as its verdict needs a term in each language",
      "glossary-bridge: v:4: skipped, as its brackets don't balance",
    ]
  })
}

test "the first verdict is cited, however the files are named and ordered" with scenarios {
  with_tax_lists(() => {
    write_file("v", "fi\tpt\tverdict\n\nvero\timposto\tno\nvero\timposto\tno\n")
    write_file("w", "fi\tpt\tverdict\nvero\timposto\tno\n")
    names: Text = each(
      "--verdicts v --verdicts w",
      "--verdicts ./w --verdicts v ./v w",
      "--verdicts ./v --verdicts w --verdicts v",
    )

    result = run_command("-f fi -t pt --left-out {names} a b")
    expect result.stdout.lines()[1..] == [
      "vero\t\tno translation\tfinance\ta:2",
      "vero\timposto\trejected\tfinance\ta:2 + b:2 via en: tax | rejected v:3",
    ]
    expect result.stderr.lines().size == 1 and result.stderr.contains("; 2 left out")
  })
}

test "a glossary with a verdict column checks and rejects its own rows" with scenarios {
  in_empty_folder(() => {
    write_file("a.tsv", bills_in_finnish)
    write_file("b.tsv", bills_in_portuguese)
    write_file(
      "v.tsv",
      "fi\tpt\tstatus\tsubject\tconcept\tevidence\tverdict\n"
        + "lakiesitys\tfatura\ttentative\t\t1\ta.tsv:2 + b.tsv:3 via en: bill\n"
        + "lakiesitys\tproposta de lei\ttentative\t\t2\ta.tsv:2 + b.tsv:2 via en: bill\tYes\n"
        + "lasku\tfatura\ttentative\t\t3\ta.tsv:3 + b.tsv:3 via en: bill\t\n"
        + "lasku\tproposta de lei\ttentative\t\t4\ta.tsv:3 + b.tsv:2 via en: bill\tno\n",
    )

    result = run_command("-f fi -t pt --verdicts v.tsv a.tsv b.tsv ./v.tsv")
    expect result.exit_code == 0
    expect result.stdout.lines()[1..] == [
      "lakiesitys\tproposta de lei\tchecked\t\t1\t"
        + "a.tsv:2 + b.tsv:2 via en: bill | checked v.tsv:3",
      "lakiesitys\tfatura\ttentative\t\t2\ta.tsv:2 + b.tsv:3 via en: bill",
      "lasku\tfatura\ttentative\t\t3\ta.tsv:3 + b.tsv:3 via en: bill",
    ]
    expect result.stderr
      == "glossary-bridge: 3 pairs: 0 direct, 1 checked, 0 confirmed, 2 tentative;"
        + " 1 left out (see --left-out)\n"
  })
}

test "checking two senses of a word leaves out the crossed pairs" with scenarios {
  in_empty_folder(() => {
    write_file("a.tsv", "fi\ten\nlakiesitys\tbill\nlasku\tbill\ntulli\tduty\n")
    write_file("b.tsv", "en\tpt\nbill\tproposta de lei\nbill\tfatura\nduty\tdever\n")
    write_file(
      "v.tsv",
      "verdict\tPortuguês\tFinnish\nyes\tproposta de lei\tlakiesitys\nyes\tfatura\tlasku\n"
        + "NO\tdever\ttulli\n",
    )

    result = run_command("-f fi -t pt --verdicts v.tsv --left-out a.tsv b.tsv")
    expect result.exit_code == 0
    expect result.stdout.lines()[1..] == [
      "tulli\t\tno translation\t\ta.tsv:4",
      "lakiesitys\tfatura\tanother meaning\t\ta.tsv:2 + b.tsv:3 via en: bill",
      "lasku\tproposta de lei\tanother meaning\t\ta.tsv:3 + b.tsv:2 via en: bill",
      "tulli\tdever\trejected\t\ta.tsv:4 + b.tsv:4 via en: duty | rejected v.tsv:4",
    ]
  })
}

test "a checked pair ranks between direct and confirmed ones" with scenarios {
  in_empty_folder(() => {
    write_file("a.tsv", "fi\ten\nlausunto\topinion; statement; testimony\n")
    write_file("b.tsv", "en\tpt\nopinion\topinião\nstatement\tdeclaração\ntestimony\ttestemunho\n")
    write_file("c.tsv", "fi\tfr\nlausunto\tavis\n")
    write_file("d.tsv", "fr\tpt\navis\topinião\n")
    write_file("e.tsv", "fi\tpt\nlausunto\tparecer\nlausunto\tsentença\n")
    write_file(
      "v.tsv",
      "fi\tpt\tverdict\nlausunto\tparecer\tyes\nlausunto\tsentença\tno\n"
        + "lausunto\ttestemunho\tyes\nlausunto\ttestemunho\tyes\n",
    )

    result = run_command("-f fi -t pt --verdicts v.tsv a.tsv b.tsv c.tsv d.tsv e.tsv")
    expect result.exit_code == 0
    expect result.stdout.lines()[1..] == [
      "lausunto\tparecer\tdirect\t\t1\te.tsv:2",
      "lausunto\ttestemunho\tchecked\t\t2\ta.tsv:2 + b.tsv:4 via en: testimony | checked v.tsv:4",
      "lausunto\topinião\tconfirmed\t\t3\t"
        + "a.tsv:2 + b.tsv:2 via en: opinion | c.tsv:2 + d.tsv:2 via fr: avis",
      "lausunto\tdeclaração\ttentative\t\t4\ta.tsv:2 + b.tsv:3 via en: statement",
    ]
  })
}

test "a term is matched as the glossary wrote it" with scenarios {
  in_empty_folder(() => {
    write_file(
      "a.tsv",
      "fi\ten\n-vapaa\tfree\narvonlisävero (abbr. alv)\tvalue added tax\n"
        + "Maailman kauppajärjestö (WTO)\tWorld Trade Organization (WTO)\npankki\tbank\n"
        + "vero\ttax\n",
    )
    write_file(
      "b.tsv",
      "en\tpt\tsubject\nfree\tisento\n"
        + "value added tax\timposto sobre o valor acrescentado (IVA)\ttax\n"
        + "World Trade Organization\tOrganização Mundial do Comércio (OMC)\ttrade\n"
        + "bank\tbanco (m)\ntax\timposto\n",
    )
    write_file(
      "v.tsv",
      "fi\tpt\tsubject\tverdict\n'-vapaa\tisento\t\tyes\n"
        + "arvonlisävero (alv)\timposto sobre o valor acrescentado\ttax\tyes\n"
        + "Maailman kauppajärjestö (WTO)\tOrganização Mundial do Comércio (OMC)\ttrade\tyes\n"
        + "Pankki\tbanco\t\tyes\nvero\timposto\t\tmaybe\n",
    )

    result = run_command("-f fi -t pt --verdicts v.tsv a.tsv b.tsv")
    expect result.exit_code == 1
    expect result.stdout.lines()[1..] == [
      "'-vapaa\tisento\tchecked\t\t1\ta.tsv:2 + b.tsv:2 via en: free | checked v.tsv:2",
      "arvonlisävero (alv)\timposto sobre o valor acrescentado (IVA)\tchecked\ttax\t2\t"
        + "a.tsv:3 + b.tsv:3 via en: value added tax | checked v.tsv:3",
      "Maailman kauppajärjestö (WTO)\tOrganização Mundial do Comércio (OMC)\tchecked\ttrade\t3\t"
        + "a.tsv:4 + b.tsv:4 via en: World Trade Organization | checked v.tsv:4",
      "pankki\tbanco (m)\tchecked\t\t4\ta.tsv:5 + b.tsv:5 via en: bank | checked v.tsv:5",
      "vero\timposto\ttentative\t\t5\ta.tsv:6 + b.tsv:6 via en: tax",
    ]
    expect skipped_in(result) == ["v.tsv:6"]
  })
}

test "a yes brings back a pair that was left out as another meaning" with scenarios {
  in_empty_folder(() => {
    write_file("a.tsv", "fi\ten\nmietintö\treport\nkertomus\treport\n")
    write_file("b.tsv", "en\tpt\nreport\trelatório\nreport\trelato\n")
    write_file("c.tsv", "fi\tfr\nmietintö\trapport\nkertomus\trécit\n")
    write_file("d.tsv", "fr\tpt\nrapport\trelatório\nrécit\trelato\n")
    write_file(
      "v.tsv",
      "fi\tpt\treason\tsubject\tevidence\tverdict\n"
        + "kertomus\trelatório\tanother meaning\t\ta.tsv:3 + b.tsv:2 via en: report\tyes\n",
    )

    result = run_command("-f fi -t pt --verdicts v.tsv a.tsv b.tsv c.tsv d.tsv")
    expect result.exit_code == 0
    expect result.stdout.lines()[1..] == [
      "kertomus\trelatório\tchecked\t\t1\ta.tsv:3 + b.tsv:2 via en: report | checked v.tsv:2",
      "kertomus\trelato\tconfirmed\t\t1\t"
        + "a.tsv:3 + b.tsv:3 via en: report | c.tsv:3 + d.tsv:3 via fr: récit",
      "mietintö\trelatório\tconfirmed\t\t1\t"
        + "a.tsv:2 + b.tsv:2 via en: report | c.tsv:2 + d.tsv:2 via fr: rapport",
      "mietintö\trelato\ttentative\t\t2\ta.tsv:2 + b.tsv:3 via en: report",
    ]
  })
}

test "the summary counts checked pairs whenever there's a file of verdicts" with scenarios {
  with_tax_lists(() => {
    write_file("v", "fi\tpt\tverdict\n")
    expect run_command("-f fi -t pt --verdicts v a b") == CommandResult {
      stdout: header + tax_row,
      stderr: tax_summary.replace("0 confirmed", "0 checked, 0 confirmed"),
    }
  })
}

test "a verdict makes no pair, and is named if it covers none" with scenarios {
  in_empty_folder(() => {
    write_file("a.tsv", "fi\ten\npankki\tbank [finance]\n")
    write_file("b.tsv", "en\tpt\nbank\tbanco [finance]\nbank\tmargem [geography]\n")
    write_file("v.tsv", "fi\tpt\tverdict\npankki\tmargem\tyes\nvero\timposto\tyes\n")
    write_file("old.tsv", "fi\tpt\tverdict\npankki\tcosta\tno\npankki\tbanco\tno\n")

    result = run_command("-f fi -t pt --verdicts v.tsv a.tsv b.tsv old.tsv")
    expect result.exit_code == 0
    expect result.stdout.lines()[1..]
      == ["pankki\tbanco\ttentative\tfinance\t1\ta.tsv:2 + b.tsv:2 via en: bank"]
    expect result.stderr.lines()[1..3] == [
      "glossary-bridge: v.tsv:2: its verdict covers no pair that the lists give",
      "glossary-bridge: v.tsv:3: its verdict covers no pair that the lists give",
    ]
  })
}

test "a no wins over a yes, but only in its own subject" with scenarios {
  in_empty_folder(() => {
    write_file(
      "a.tsv",
      "fi\ten\tsubject\nkanta\tstock\tfisheries\nkanta\tstock\ttrade\n"
        + "saalis\tcatch\tfisheries\n",
    )
    write_file("b.tsv", "en\tpt\nstock\tunidade populacional\ncatch\tfecho\n")
    write_file("s.tsv", "trade\tkauppa\n")
    write_file(
      "v.tsv",
      "fi\tpt\tsubject\tverdict\nkanta\tunidade populacional\tkauppa\tno\n"
        + "kanta\tunidade populacional\tfisheries\tyes\nsaalis\tfecho\tfisheries\tyes\n",
    )
    write_file("w.tsv", "fi\tpt\tverdict\nsaalis\tfecho\tno\n")

    result =
      run_command("-f fi -t pt --verdicts v.tsv --verdicts w.tsv --subjects s.tsv a.tsv b.tsv")
    expect result.exit_code == 0
    expect result.stdout.lines()[1..] == [
      "kanta\tunidade populacional\tchecked\tfisheries\t1\t"
        + "a.tsv:2 + b.tsv:2 via en: stock | checked v.tsv:3",
    ]
    expect result.stderr.lines()[..1]
      == ["glossary-bridge: v.tsv:4: its yes is overruled by the no at w.tsv:2"]
  })
}

test "a comment counts only if it's a verdict on a term that starts with its #" with scenarios {
  in_empty_folder(() => {
    write_file("a.tsv", "pt\ten\nnúmero de votos\t# of votes\ncontagem\t# of votes\nimposto\ttax\n")
    write_file(
      "v.tsv",
      "# Checked in May\nen\tpt\tverdict\n# of votes\tcontagem\tno\n# tax\timposto\tno\n",
    )

    expect run_command("-f en -t pt --verdicts v.tsv a.tsv") == CommandResult {
      stdout: "en\tpt\tstatus\tsubject\tconcept\tevidence\n"
        + "# of votes\tnúmero de votos\tdirect\t\t1\ta.tsv:2\ntax\timposto\tdirect\t\t2\ta.tsv:4\n",
      stderr: "glossary-bridge: 2 pairs: 2 direct, 0 checked, 0 confirmed, 0 tentative;"
        + " 1 left out (see --left-out)\n",
    }
  })
}

test "a verdict on a row that an older glossary cut short still counts" with scenarios {
  in_empty_folder(() => {
    write_file("a.tsv", "fi\tpt\nlaki (abbr. L 5(1,2))\tlei\nvero\timposto\n")
    write_file("v.tsv", "fi\tpt\tverdict\nlaki (L 5(1)\tlei\tno\nvero (alv\timposto\tno\n")

    result = run_command("-f fi -t pt --verdicts v.tsv a.tsv")
    expect result.stdout == header + "vero\timposto\tdirect\t\t1\ta.tsv:3\n"
    expect result.exit_code == 1 and skipped_in(result) == ["v.tsv:3"]
  })
}
