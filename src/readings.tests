import ./subjects { Subjects }

fn unpacked(cell: Str) -> List<Meaning> {
  cells.unpack_beside(cell, "", Subjects.new()) catch _ { [] }
}

// Says whether a verdict's cell means the term that a list has in this cell.
fn means(cell: Str, listed: Str) -> Bool {
  of(cell, unpacked(cell)).any(reading => reading.fits(unpacked(listed)[0].terms[0]))
}

// As a glossary writes it, though the lists may have changed
test means {
  "arvonlisävero (alv)", "arvonlisävero (abbr. alv)" => true
  "arvonlisävero (alv)", "arvonlisävero"             => true
  "arvonlisävero", "arvonlisävero (ALV)"             => true
  "kauppajärjestö (WTO)", "kauppajärjestö; MKJ"      => true
  "banco (m) (BC, bco)", "banco (f)"                 => true
  "euro (€)", "euro"                                 => true
  "hätänumero (112)", "hätänumero (abbr. 112); HN"   => true
  "EC (EEC)", "EC"                                   => true
  "EC (EEC, EU)", "EC"                               => true
  "Article 5 (2) (m)", "Article 5 (2)"               => true
}

// As a person writes it
test means {
  " Pankki\u{200b}", "pankki"                            => true
  "(to) lend [finance]", "lend"                          => true
  "ECB (European Central Bank)", "European Central Bank" => true
  "European Central Bank; ECB", "European Central Bank"  => true
}

// Other terms
test means {
  "ECB", "European Central Bank (ECB)"     => false
  "European Central Bank (ECB)", "ECB"     => false
  "ECB (European Central Bank)", "ECB"     => false
  "EC (EEC)", "EEC"                        => false
  "CAP", "cap"                             => false
  "Article 5 (2)", "Article 5"             => false
  "Article 5 (2) (A5)", "Article 5; A5"    => false
  "Article 5", "Article 5 (2)"             => false
  "act (5(1))", "act (abbr. 5(1,2))"       => false
  "member(s)", "member"                    => false
  "Regulation (EU) 2016/679", "Regulation" => false
  "banco; margem", "banco"                 => false
}

fn each_note() -> Text {
  each(
    "",
    " (m)",
    " (pl) (abbr. alv)",
    " (abbr. EEC)",
    " (abbr. 112, abbr. §)",
    " (abbr. §, abbr. 112)",
    " (abbr. European Community)",
    " (abbr. Art. 5(1,2))",
    " (abbr. 5(1;2, 3), abbr. 6)",
    " (m) (abbr. ec., abbr. Eur. Com.)",
  )
}

test "a term as a glossary writes it means that term, whatever notes the lists add to it" {
  name: Text = each("vero", "EC", "G20", "member(s)", "Article 5 (2)", "(re)insurance", "a, b/c")
  listed = name + each_note()
  expect means(unpacked(listed)[0].terms[0].text(), listed + each_note())
}
