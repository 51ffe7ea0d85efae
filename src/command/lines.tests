// Lines that are skipped, and quotes that could run lines together.
import server/scenarios { CommandResult, run_command, write_file }
import ./machine {
  header, in_empty_folder, run_on, skipped_in, tax_row, tax_summary, warnings_in, with_tax_lists,
}

const english_to_portuguese =
  "en\tpt\ntax\timposto\nbank\tmargem [geography]\nlender\tcredor\ninterest\tjuro\nshore\tcosta\n"

test "a line that can't be used is reported, and the rest is written" with scenarios {
  with_tax_lists(() => {
    write_file("c", "fi\tpt\npankki\n")
    expect run_command("-f fi -t pt a b c") == CommandResult {
      exit_code: 1,
      stdout: header + tax_row,
      stderr: "glossary-bridge: c:2: skipped, as it needs a term in each of the first two columns\n"
        + tax_summary,
    }
  })
}

test "a forgotten semicolon doesn't make up a word" with scenarios {
  in_empty_folder(() => {
    write_file("a", "fi\ten\npankki\tbank [finance]\nranta\tbank [river]\n")
    write_file(
      "b",
      "en\tpt\nbank\tbanco [finance] margem [river]\nbank\t[finance] instituição de crédito [eu]\n",
    )

    result = run_command("-f fi -t pt a b")
    expect result.stdout.lines()[1..]
      == ["pankki\tinstituição de crédito\ttentative\teu, finance\t1\ta:2 + b:3 via en: bank"]
    expect result.exit_code == 1 and skipped_in(result) == ["b:2"]
  })
}

test "a line with a ditto mark for its subject is skipped, but not one for its note"
    with scenarios {
  in_empty_folder(() => {
    write_file("b", english_to_portuguese)
    write_file(
      "a",
      "fi\ten\tsubject\tnote\nvero\ttax\tfinance\tfrom Aino\npankki\tbank\t-\"-\n"
        + "korko\tinterest\t”\nranta\tshore\tgeography\t\"\n",
    )

    result = run_command("-f fi -t pt a b")
    expect result.stdout
      == header
        + "ranta\tcosta\ttentative\tgeography\t1\ta:5 + b:6 via en: shore\n"
        + "vero\timposto\ttentative\tfinance\t2\ta:2 + b:2 via en: tax\n"
    expect result.exit_code == 1 and skipped_in(result) == ["a:3", "a:4"]
  })
}

test "any kind of ditto mark skips a line, even as one of several subjects" with scenarios {
  in_empty_folder(() => {
    write_file(
      "a.tsv",
      "fi\ten\tsubject\nkorko\tinterest\tfinance\npankki\tbank [\"]\nluotto\tcredit\tlaw, \"\n"
        + "vero\ttax\t“\nranta\tbank\t-\n",
    )
    write_file(
      "b.tsv",
      "en\tpt\nbank\tmargem [geography]\ninterest\tjuro\ncredit\tcrédito\ntax\timposto\n",
    )

    result = run_command("-f fi -t pt a.tsv b.tsv")
    expect result.stdout.lines()[1..] == [
      "korko\tjuro\ttentative\tfinance\t1\ta.tsv:2 + b.tsv:3 via en: interest",
      "ranta\tmargem\ttentative\tgeography\t2\ta.tsv:6 + b.tsv:2 via en: bank",
    ]
    expect result.exit_code == 1 and skipped_in(result) == ["a.tsv:3", "a.tsv:4", "a.tsv:5"]
  })
}

test "two ditto marks don't run their lines together, as a quoted cell does" with scenarios {
  in_empty_folder(() => {
    write_file("b", english_to_portuguese)
    write_file(
      "a",
      "fi\ten\tsubject\tnote\nvero\ttax\tfinance\npankki\tbank\t\"\n\"\tlender\n"
        + "\"korko\nkorkotuotto\"\tinterest\tfinance\n",
    )

    result = run_command("-f fi -t pt a b")
    expect skipped_in(result) == ["a:3", "a:4"] and result.exit_code == 1
    expect result.stdout
      == header
        + "korko\tjuro\ttentative\tfinance\t1\ta:5 + b:5 via en: interest\n"
        + "korkotuotto\tjuro\ttentative\tfinance\t1\ta:5 + b:5 via en: interest\n"
        + "vero\timposto\ttentative\tfinance\t2\ta:2 + b:2 via en: tax\n"
  })
}

test "a placeholder neither links two lines nor confirms a pair" with scenarios {
  in_empty_folder(() => {
    write_file(
      "a.tsv",
      "fi\ten\npankki\t#N/A\ntulli\tn/a\nvero\ttax\nei sovelleta\tnot applicable; n/a\n",
    )
    write_file(
      "b.tsv",
      "en\tpt\n#N/A\tmargem\nN/A [law]\tcosta\ntax\timposto\nnot applicable\tnão aplicável\n",
    )
    write_file("c.tsv", "fi\tfr\npankki\t#N/A\nvero\timpôt\n")
    write_file("d.tsv", "pt\tfr\nmargem\t#N/D\nimposto\timpôt\n")
    write_file("e.tsv", "fi\tpt\nlaki\t#PUUTTUU!\nasetus\t#NAME?\nme too -liike\t#MeToo\n")

    result = run_command("-f fi -t pt a.tsv b.tsv c.tsv d.tsv e.tsv")
    expect result.stdout.lines()[1..] == [
      "ei sovelleta\tnão aplicável\ttentative\t\t1\ta.tsv:5 + b.tsv:5 via en: not applicable",
      "me too -liike\t#MeToo\tdirect\t\t2\te.tsv:4",
      "vero\timposto\tconfirmed\t\t3\t"
        + "a.tsv:4 + b.tsv:4 via en: tax | c.tsv:3 + d.tsv:3 via fr: impôt",
    ]
    expect result.exit_code == 1
    expect skipped_in(result).join(" ")
      == "a.tsv:2 a.tsv:3 b.tsv:2 b.tsv:3 c.tsv:2 d.tsv:2 e.tsv:2 e.tsv:3"
  })
}

test "a placeholder beside a synonym has a row, which takes a verdict" with scenarios {
  in_empty_folder(() => {
    write_file("c", "fi\tpt\nei sovelleta\tnão aplicável; n/a\n")
    write_file("v", "fi\tpt\tverdict\nei sovelleta\tn/a\tno\n")
    result = run_command("-f fi -t pt --verdicts v c")
    expect result.stdout == header + "ei sovelleta\tnão aplicável\tdirect\t\t1\tc:2\n"
    expect result.exit_code == 0 and warnings_in(result) == []
  })
}

test "a list's comments are told from its hashtags and its placeholders" with scenarios {
  in_empty_folder(() => {
    write_file(
      "a.tsv",
      "\u{feff}# From Aino\r\nfi\tpt\tsubject\r\n#MeToo\t#MeToo\r\n# vero\ttaxa\r\n"
        + "#¡REF!\tbanco\r\nvero\timposto\trahoitus\r\n",
    )
    write_file("s.tsv", "# law, tax\n\nfinance\trahoitus\n")

    result = run_command("-f fi -t pt --subjects s.tsv a.tsv")
    expect result.stdout.lines()[1..]
      == ["#MeToo\t#MeToo\tdirect\t\t1\ta.tsv:3", "vero\timposto\tdirect\tfinance\t2\ta.tsv:6"]
    expect result.exit_code == 1 and skipped_in(result) == ["a.tsv:5"]
  })
}

test "a note with a tab doesn't cost a line its subject" with scenarios {
  in_empty_folder(() => {
    write_file(
      "a.tsv",
      "fi\ten\tnote\tsubject\npankki\tbank\t\"See:\n1.\tAino\"\tfinance\n"
        + "vero\ttax\t\"1.\tEero\"\tfinance\nlaki\tact\t\"ask Aino\tlaw\nranta\tbank\t\tgeography\n",
    )
    write_file(
      "b.tsv",
      "en\tpt\nbank\tmargem [geography]\ntax\timposto\nact\tlei\nbank\tbanco [finance]\n",
    )

    result = run_command("-f fi -t pt a.tsv b.tsv")
    expect result.stdout.lines()[1..] == [
      "laki\tlei\ttentative\tlaw\t1\ta.tsv:5 + b.tsv:4 via en: act",
      "pankki\tbanco\ttentative\tfinance\t2\ta.tsv:2 + b.tsv:5 via en: bank",
      "ranta\tmargem\ttentative\tgeography\t3\ta.tsv:6 + b.tsv:2 via en: bank",
      "vero\timposto\ttentative\tfinance\t4\ta.tsv:4 + b.tsv:3 via en: tax",
    ]
    expect result.exit_code == 0 and warnings_in(result) == [run_on("a.tsv:2", 3)]
  })
}

test "a note with a tab makes up no pair, and loses no verdict" with scenarios {
  in_empty_folder(() => {
    write_file(
      "a.tsv",
      "fi\tpt\tnote\npankki\tbanco\t\"Two uses:\n1.\tinstitution\n2.\tbuilding\"\n"
        + "pankki\tmargem\t\"\nranta\tmargem\t\"\n",
    )
    write_file(
      "v.tsv",
      "fi\tpt\tnote\tverdict\npankki\tmargem\t\"Wrong:\n1.\tthat is \"\"ranta\"\"\"\tno\n",
    )

    result = run_command("-f fi -t pt --verdicts v.tsv a.tsv")
    expect result.stdout.lines()[1..]
      == ["pankki\tbanco\tdirect\t\t1\ta.tsv:2", "ranta\tmargem\tdirect\t\t2\ta.tsv:6"]
    expect result.exit_code == 0
    expect warnings_in(result) == [run_on("a.tsv:2", 4), run_on("v.tsv:2", 3)]
  })
}

test "a comment that runs on gets a warning, in each kind of file" with scenarios {
  with_tax_lists(() => {
    for name, start in Map.of_pairs([("c", "fi\tpt"), ("s", "law"), ("v", "fi\tpt\tverdict")]) {
      write_file(name, "{start}\n# ask\t\"Aino\nvero\timposto\tno\"\n")
    }

    result = run_command("-f fi -t pt -s s --verdicts v a b c")
    expect result.exit_code == 0 and result.stdout == header + tax_row
    expect warnings_in(result) == [run_on("s:2", 3), run_on("c:2", 3), run_on("v:2", 3)]
  })
}
