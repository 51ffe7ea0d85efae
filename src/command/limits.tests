// The limits that README.md gives. If one of these is lifted, take it out there too.
import server/scenarios { run_command, write_file }
import ./machine { in_empty_folder }

// Returns each row's two terms, mark and subjects.
fn rows_of(arguments: Str) -> List<Text> {
  run_command("-f fi -t pt {arguments}").stdout
    .lines()[1..]
    .map(row => { row.split('\t').list()[..4].join(" ").trim() })
}

test "a cell that README.md warns of is misread, and what it advises isn't" with scenarios {
  in_empty_folder(() => {
    (cell, rows) = each(
      ("banco (finance).", "x banco (finance). direct"),
      ("banco (finance)", "x banco direct finance"),
      ("banco (finance) margem (river)", "x banco (finance) margem direct river"),
      ("banco (finance); margem (river)", "x banco direct finance | x margem direct river"),
      ("bank (law, \")", "x bank direct law"),
      ("1. banco; 2. margem", "x 1. banco direct | x 2. margem direct"),
      ("\"Banco\nCentral\"", "x Banco direct | x Central direct"),
    )

    write_file("a", "fi\tpt\nx\t{cell}\n")
    expect rows_of("a").join(" | ") == rows
  })
}

test "1.5°C meets 15°C unless it has a space, and ş doesn't meet ș" with scenarios {
  in_empty_folder(() => {
    write_file("a", "fi\ten\naa\t1.5°C\nbb\t1.5 °C\ncc\tştiinţă\n")
    write_file("b", "en\tpt\n15°C\txx\n15 °C\tyy\nștiință\tzz\n")
    expect rows_of("a b") == ["aa xx tentative"]
  })
}

test "sv and SE are two languages" with scenarios {
  in_empty_folder(() => {
    for code in ["sv", "SE"] {
      write_file("fi-{code}", "fi\t{code}\nvero\tskatt\n")
      write_file("{code}-pt", "{code}\tpt\nskatt\timposto\n")
    }

    expect rows_of("fi-sv sv-pt fi-SE SE-pt") == ["vero imposto confirmed"]
  })
}

test "two lists in one file are read as one" with scenarios {
  in_empty_folder(() => {
    write_file("a", "fi\tpt\nvero\timposto\nfi\ten\npankki\tbank\n")
    expect rows_of("a") == ["fi en direct", "pankki bank direct", "vero imposto direct"]
  })
}

test "only the last --subjects counts" with scenarios {
  in_empty_folder(() => {
    write_file("a", "fi\tpt\nvero\timposto [rahoitus]\n")
    write_file("b", "fi\tpt\nlaki\tlei [oikeus]\n")
    write_file("s", "finance\trahoitus\n")
    write_file("t", "law\toikeus\n")
    expect rows_of("-s s -s t a b") == ["laki lei direct law", "vero imposto direct rahoitus"]
  })
}

test "a plain list that follows --subjects is taken for the subjects file" with scenarios {
  in_empty_folder(() => {
    write_file("a", "fi\tpt\nvero\timposto\n")
    write_file("b", "fi\tpt\nlaki\tlei\n")
    expect rows_of("-s a b") == ["laki lei direct"]
  })
}

test "a verdict on korko (%) covers korko, but one on korko % doesn't" with scenarios {
  in_empty_folder(() => {
    (term, left) = each(("korko (%)", ""), ("korko %", "korko juro direct"))
    write_file("a", "fi\tpt\nkorko\tjuro\n{term}\tjuro\n")
    write_file("v", "fi\tpt\tverdict\n{term}\tjuro\tno\n")
    expect rows_of("--verdicts v a").join(" | ") == left
  })
}

test "a no beside a refused join rejects that pair's row with no subject" with scenarios {
  in_empty_folder(() => {
    write_file("a", "fi\ten\nkanta\tstock [fisheries]\n")
    write_file("b", "en\tpt\nstock\treserva [finance]\n")
    write_file("c", "fi\tpt\nkanta\treserva\n")
    write_file("v", "fi\tpt\tsubject\tverdict\nkanta\treserva\tfisheries vs finance\tno\n")
    expect rows_of("a b c") == ["kanta reserva direct"]
    expect rows_of("--verdicts v a b c") == []
  })
}
