// What --meeting does to the order of the rows.
import server/scenarios { CommandResult, read_file, run_command, write_file }
import ./machine { header, in_empty_folder, refusal, tax_row, tax_summary, with_tax_lists }

test "--meeting puts its subject first, and the concepts are numbered in that order"
    with scenarios {
  in_empty_folder(() => {
    write_file(
      "a.tsv",
      "fi\ten\tsubject\nkanta\tposition\tpolitics\nkanta\tstock\tfisheries\n"
        + "asetus\tregulation\tlaw\nsaalis\tcatch\tfisheries\n",
    )
    write_file(
      "b.tsv",
      "en\tpt\nposition\tposição\nstock\tunidade populacional\nregulation\tregulamento\n"
        + "catch\tcaptura\n",
    )
    write_file("c.tsv", "fi\tfr\nkanta\tposition\n")
    write_file("d.tsv", "fr\tpt\nposition\tposição\n")

    result = run_command("-f fi -t pt --meeting fisheries a.tsv b.tsv c.tsv d.tsv")
    expect result.exit_code == 0
    expect result.stdout.lines()[1..] == [
      "asetus\tregulamento\ttentative\tlaw\t1\ta.tsv:4 + b.tsv:4 via en: regulation",
      "kanta\tunidade populacional\ttentative\tfisheries\t2\ta.tsv:3 + b.tsv:3 via en: stock",
      "kanta\tposição\tconfirmed\tpolitics\t3\t"
        + "a.tsv:2 + b.tsv:2 via en: position | c.tsv:2 + d.tsv:2 via fr: position",
      "saalis\tcaptura\ttentative\tfisheries\t4\ta.tsv:5 + b.tsv:5 via en: catch",
    ]
    expect result.stderr.contains("4 pairs: 0 direct, 1 confirmed, 3 tentative")
  })
}

test "rows with no subject follow the meeting's, and each group keeps its order" with scenarios {
  in_empty_folder(() => {
    write_file("a.tsv", "fi\ten\nkanta\tstock\nkanta\tbase\n")
    write_file(
      "b.tsv",
      "en\tpt\nstock\tação [finance]\nstock\tunidade populacional; manancial [fisheries]\n"
        + "base\tbase\nstock\texistências [trade]\n",
    )
    write_file("c.tsv", "fi\tfr\nkanta\tstock\n")
    write_file(
      "d.tsv",
      "fr\tpt\nstock\tunidade populacional [fisheries]\nstock\texistências [trade]\n",
    )

    result = run_command("-f fi -t pt --meeting Fisheries. a.tsv b.tsv c.tsv d.tsv")
    expect result.exit_code == 0
    expect result.stdout.lines()[1..] == [
      "kanta\tunidade populacional\tconfirmed\tfisheries\t1\t"
        + "a.tsv:2 + b.tsv:3 via en: stock | c.tsv:2 + d.tsv:2 via fr: stock",
      "kanta\tmanancial\ttentative\tfisheries\t1\ta.tsv:2 + b.tsv:3 via en: stock",
      "kanta\tbase\ttentative\t\t2\ta.tsv:3 + b.tsv:4 via en: base",
      "kanta\texistências\tconfirmed\ttrade\t3\t"
        + "a.tsv:2 + b.tsv:5 via en: stock | c.tsv:2 + d.tsv:3 via fr: stock",
      "kanta\tação\ttentative\tfinance\t4\ta.tsv:2 + b.tsv:2 via en: stock",
    ]
  })
}

test "a meeting's subject may be one of a row's several, and go by another name" with scenarios {
  in_empty_folder(() => {
    write_file("s.tsv", "fisheries\tkalastus\tpesca\n")
    write_file("a.tsv", "fi\ten\nlupa\tlicence\n")
    write_file(
      "b.tsv",
      "en\tpt\tsubject\nlicence\talvará\tlaw\nlicence\tautorização\n"
        + "licence\tlicença de pesca\tpesca, law\n",
    )

    result = run_command("-f fi -t pt --subjects s.tsv --meeting kalastus a.tsv b.tsv")
    expect result.exit_code == 0
    expect result.stdout.lines()[1..] == [
      "lupa\tlicença de pesca\ttentative\tfisheries, law\t1\ta.tsv:2 + b.tsv:4 via en: licence",
      "lupa\tautorização\ttentative\t\t2\ta.tsv:2 + b.tsv:3 via en: licence",
      "lupa\talvará\ttentative\tlaw\t3\ta.tsv:2 + b.tsv:2 via en: licence",
    ]
  })
}

test "the subjects of a joint meeting count alike" with scenarios {
  in_empty_folder(() => {
    write_file(
      "a.tsv",
      "fi\tpt\tsubject\nkanta\tbase\tchemistry\nkanta\tposição\n"
        + "kanta\tunidade populacional\tfisheries\nkanta\texistências\ttrade\n"
        + "kanta\tcarteira\tfinance\n",
    )

    result = run_command("-f fi -t pt --meeting 'trade, finance' --meeting fisheries a.tsv")
    expect result.exit_code == 0
    expect result.stdout.lines()[1..] == [
      "kanta\tcarteira\tdirect\tfinance\t1\ta.tsv:6",
      "kanta\texistências\tdirect\ttrade\t2\ta.tsv:5",
      "kanta\tunidade populacional\tdirect\tfisheries\t3\ta.tsv:4",
      "kanta\tposição\tdirect\t\t4\ta.tsv:3",
      "kanta\tbase\tdirect\tchemistry\t5\ta.tsv:2",
    ]
  })
}

test "a checked row is only first in its own group" with scenarios {
  in_empty_folder(() => {
    write_file("a.tsv", "fi\ten\nkanta\tstock\n")
    write_file(
      "b.tsv",
      "en\tpt\tsubject\nstock\texistências\ttrade\nstock\tcardume\tfisheries\n"
        + "stock\tmanancial\tfisheries\nstock\tunidade populacional\tfisheries\n"
        + "stock\tação\tfinance\n",
    )
    write_file(
      "v.tsv",
      "fi\tpt\tverdict\nkanta\texistências\tyes\nkanta\tcardume\tno\n"
        + "kanta\tunidade populacional\tyes\n",
    )

    result = run_command("-f fi -t pt --meeting fisheries --verdicts v.tsv a.tsv b.tsv")
    expect result.exit_code == 0
    expect result.stdout.lines()[1..] == [
      "kanta\tunidade populacional\tchecked\tfisheries\t1\t"
        + "a.tsv:2 + b.tsv:5 via en: stock | checked v.tsv:4",
      "kanta\tmanancial\ttentative\tfisheries\t2\ta.tsv:2 + b.tsv:4 via en: stock",
      "kanta\texistências\tchecked\ttrade\t3\ta.tsv:2 + b.tsv:2 via en: stock | checked v.tsv:2",
      "kanta\tação\ttentative\tfinance\t4\ta.tsv:2 + b.tsv:6 via en: stock",
    ]
    expect result.stderr.contains("4 pairs: 0 direct, 2 checked, 0 confirmed, 2 tentative")
  })
}

test "--meeting makes no difference to --left-out" with scenarios {
  in_empty_folder(() => {
    write_file("a.tsv", "fi\ten\nkanta\tstock\n")
    write_file(
      "b.tsv",
      "en\tpt\tsubject\nstock\tação\tfinance\nstock\tcardume\tfisheries\n"
        + "stock\tunidade populacional\tfisheries\n",
    )
    write_file("v.tsv", "fi\tpt\tverdict\nkanta\tcardume\tno\nkanta\tação\tno\n")

    result = run_command("-f fi -t pt --meeting fisheries --left-out --verdicts v.tsv a.tsv b.tsv")
    expect result.exit_code == 0
    expect result.stdout.lines()[1..] == [
      "kanta\tação\trejected\tfinance\ta.tsv:2 + b.tsv:2 via en: stock | rejected v.tsv:3",
      "kanta\tcardume\trejected\tfisheries\ta.tsv:2 + b.tsv:3 via en: stock | rejected v.tsv:2",
    ]
  })
}

test "a meeting never lifts an inferred row above a direct one" with scenarios {
  in_empty_folder(() => {
    write_file("a", "fi\ten\nkanta\tstock\n")
    write_file("b", "en\tpt\nstock\tação [finance]; cardume [fish]\nstock\treserva\n")
    write_file("c", "fi\tpt\nkanta\tbase [chemistry]\nkanta\tposição\n")
    write_file("v", "fi\tpt\tverdict\nkanta\tcardume\t{each("", "yes")}\n")

    rows = run_command("-f fi -t pt --meeting fish --verdicts v a b c").stdout.lines()[1..]
    expect rows.map(row => row.split('\t').get(1) else "")
      == ["posição", "base", "cardume", "reserva", "ação"]
  })
}

test "a direct row stays above the only row in the meeting's subject" with scenarios {
  in_empty_folder(() => {
    write_file("a.tsv", "fi\tpt\tsubject\nkanta\tposição\tpolitics\n")
    write_file("b.tsv", "fi\ten\tsubject\nkanta\tstock\tfisheries\n")
    write_file("c.tsv", "en\tpt\nstock\tunidade populacional\n")

    result = run_command("-f fi -t pt --meeting fisheries a.tsv b.tsv c.tsv")
    expect result.exit_code == 0
    expect result.stdout.lines()[1..] == [
      "kanta\tposição\tdirect\tpolitics\t1\ta.tsv:2",
      "kanta\tunidade populacional\ttentative\tfisheries\t2\tb.tsv:2 + c.tsv:2 via en: stock",
    ]
  })
}

test "--meeting works with --aligned and --out" with scenarios {
  in_empty_folder(() => {
    write_file("c", "fi\tpt\nkanta\tação [finance]; cardume [fish]\n")
    write_file("g", header)
    expect run_command("-f fi -t pt --meeting fish --aligned -o g c").exit_code == 0
    expect read_file("g")
      == "fi     pt       status  subject  concept  evidence\n"
        + "kanta  cardume  direct  fish     1        c:2\n"
        + "kanta  ação     direct  finance  2        c:2\n"
  })
}

test "a misspelled subject gets a warning, and the groups still apply" with scenarios {
  in_empty_folder(() => {
    write_file("a.tsv", "fi\ten\nkanta\tstock\n")
    write_file(
      "b.tsv",
      "en\tpt\tsubject\nstock\tunidade populacional\tfisheries\nstock\tação\tfinance\n"
        + "stock\treserva\n",
    )

    result = run_command("-f fi -t pt --meeting fishries a.tsv b.tsv")
    expect result.exit_code == 0
    expect result.stdout.lines()[1..] == [
      "kanta\treserva\ttentative\t\t1\ta.tsv:2 + b.tsv:4 via en: stock",
      "kanta\tação\ttentative\tfinance\t2\ta.tsv:2 + b.tsv:3 via en: stock",
      "kanta\tunidade populacional\ttentative\tfisheries\t3\ta.tsv:2 + b.tsv:2 via en: stock",
    ]
    expect result.stderr.lines() == [
      "glossary-bridge: --meeting: no row has the subject \"fishries\"",
      "glossary-bridge: 3 pairs: 0 direct, 0 confirmed, 3 tentative",
    ]
  })
}

test "each name that no row has gets one warning, as it was typed" with scenarios {
  with_tax_lists(() => {
    write_file("s", "finance\trahoitus\nfisheries\tkalastus\n")
    meeting: Text = each(
      "--meeting 'Trade, rahoitus; Kalastus'",
      "--meeting Kalastus --meeting Trade --meeting FINANCE --meeting Trade",
    )

    expect run_command("-f fi -t pt -s s {meeting} a b") == CommandResult {
      stdout: header + tax_row,
      stderr: "glossary-bridge: --meeting: no row has the subject \"Kalastus\"\n"
        + "glossary-bridge: --meeting: no row has the subject \"Trade\"\n{tax_summary}",
    }
  })
}

test "a meeting's subject gets a warning if it's only in a pair that's left out" with scenarios {
  with_tax_lists(() => {
    write_file("v", "fi\tpt\tverdict\nvero\timposto\tno\n")
    command = "-f fi -t pt {each("", "--left-out")} --verdicts v a b"
    plain = run_command(command)
    expect run_command("{command} --meeting finance") == CommandResult {
      ..plain,
      stderr: "glossary-bridge: --meeting: no row has the subject \"finance\"\n{plain.stderr}",
    }
  })
}

test "a meeting's name can't get a control character printed" with scenarios {
  with_tax_lists(() => {
    result = run_command("-f fi -t pt --meeting 'law\u{1b}c' a b")
    expect result.stderr.contains("no row has") and not result.stderr.contains("\u{1b}")
  })
}

test "nothing is written if a --meeting has no name" with scenarios {
  with_tax_lists(() => {
    nameless: Text = each("", " ", " , ", "[]", "-", "\"")
    other: Text = each("", "--meeting finance")
    expect run_command("-f fi -t pt {other} --meeting '{nameless}' a b")
      == refusal("--meeting needs the name of a subject")
  })
}
