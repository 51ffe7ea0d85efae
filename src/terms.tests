fn key(written: Str) -> Text { Spelling.of(written).key }

test key {
  "  Central\u{a0} Bank " => "central bank"
  "de\u{301}ficit"        => "déficit"
  "keskus\u{ad}pankki"    => "keskuspankki"
  "droit d’asile"         => "droit d'asile"
  "EU\u{2011}maa"         => "eu-maa"
  "E.C.B."                => "ECB"
  "CAP"                   => "CAP"
  "Cap"                   => "cap"
  "ﬁnance"                => "finance"
  "PARLAMENTTI"           => "parlamentti"
}

// A ligature such as ﬁ is only a way to print its letters, and ς is how σ ends a word.
test "each small Latin, Greek or Cyrillic letter keeps its identity in a key" {
  for (first, last) in [(0x61, 0x24f), (0x3ac, 0x3ce), (0x430, 0x4ff), (0xfb00, 0xfb06)] {
    for code in first..=last {
      letter = Char.of(u32(code)) else panic("these are all characters")
      if not unicode.is_lower(letter) or letter == 'ς' { continue }
      expect unicode.nfkd(key("{letter} a")) == unicode.nfkd("{letter} a")
    }
  }
}

test is_in_capitals {
  "ECB"     => true
  "MiFID"   => true
  "G20"     => true
  "ΕΚΤ"     => true
  "A"       => false
  "2030"    => false
  "EU-tuki" => false
  "EU ETS"  => false
  ""        => false
}

fn term(name: Str, abbreviation: Str? = none) -> Term {
  var made = Term { name: Spelling.of(name) }
  if abbreviation is some(short) { made.add_abbreviation(Spelling.of(short)) }
  made
}

test "an abbreviation by itself is the same word as the term that it stands for" {
  full = term("European Central Bank", "ECB")
  expect shared_spelling(full, term("ECB"))?.key == "ECB"
  expect shared_spelling(term("E.C.B."), full)?.key == "ECB"
  expect full.text() == "European Central Bank (ECB)"
}

test "two terms aren't the same word for having one abbreviation" {
  expect shared_spelling(term("European Commission", "EC"), term("European Community", "EC"))
    is none
  expect shared_spelling(term("common agricultural policy", "CAP"), term("cap")) is none
}
