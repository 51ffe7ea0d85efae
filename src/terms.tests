fn key(written: Str) -> Text { Spelling.of(written).key }

test key {
  "  Central\u{a0} Bank " => "central bank"
  "de\u{301}ficit"        => "déficit"
  "keskus\u{ad}pankki"    => "keskuspankki"
  "droit d’asile"         => "droit d'asile"
  "EU\u{2011}maa"         => "eu-maa"
  "E.C.B."                => "ECB"
  "CAP"                   => "CAP"
  "Cap"                   => "cap"
  "PARLAMENTTI"           => "parlamentti"
}

test is_in_capitals {
  "ECB"     => true
  "MiFID"   => true
  "G20"     => true
  "ΕΚΤ"     => true
  "A"       => false
  "2030"    => false
  "EU-tuki" => false
  "EU ETS"  => false
  ""        => false
}

fn term(name: Str, abbreviation: Str? = none) -> Term {
  var made = Term { name: Spelling.of(name) }
  if abbreviation is some(short) { made.add_abbreviation(Spelling.of(short)) }
  made
}

test "an abbreviation by itself is the same word as the term that it stands for" {
  full = term("European Central Bank", "ECB")
  expect shared_spelling(full, term("ECB"))?.key == "ECB"
  expect shared_spelling(term("E.C.B."), full)?.key == "ECB"
  expect full.text() == "European Central Bank (ECB)"
}

test "two terms aren't the same word for having one abbreviation" {
  expect shared_spelling(term("European Commission", "EC"), term("European Community", "EC"))
    is none
  expect shared_spelling(term("common agricultural policy", "CAP"), term("cap")) is none
}
