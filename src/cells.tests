import ./tsv

// Shows each meaning as its terms' keys, with an = before each abbreviation, and then its labels.
fn unpacked(cell: Str) -> Text {
  unpack(cell, Subjects.new())
    .map(meaning => {
      keys = meaning.terms.map(term => {
        term.name.key + term.abbreviations.map(short => "={short.key}").join("")
      })

      keys.join(" + ") + meaning.labels.map(label => " #{label}").join("")
    })
    .join(" || ")
}

// Synonyms
test unpacked {
  "bank; lender | credit institution" => "bank + lender + credit institution"
  "bank / lender"                     => "bank + lender"
  "bank\nlender;;"                    => "bank + lender"
  "health, safety and/or hygiene"     => "health, safety and/or hygiene"
  ""                                  => ""
  " - "                               => ""
  "[finance]"                         => ""
}

// Subject notes
test unpacked {
  "bank [Finance]"            => "bank #finance"
  "bank (fin.)"               => "bank #fin"
  "bank(finance)"             => "bank #finance"
  "(law) bill"                => "bill #law"
  "bill (LAW)"                => "bill #law"
  "financing (FIN)"           => "financing #fin"
  "duty [tax; law] (customs)" => "duty #customs #law #tax"
  "bank; lender [finance]"    => "bank + lender #finance"
  "bank [finance]; lender"    => "bank + lender #finance"
  "bank, [finance]"           => "bank #finance"
  "bank; [finance]"           => "bank #finance"
}

// Several meanings
test unpacked {
  "banco [finance]/margem [river]"               => "banco #finance || margem #river"
  "[finance] banco, [river] margem"              => "banco #finance || margem #river"
  "banco [finance], margem [river]"              => "banco #finance || margem #river"
  "banco; caixa [finance]; margem; orla [river]" => "banco + caixa #finance || margem + orla #river"
  "[finance] banco; caixa; [river] margem; orla" => "banco + caixa #finance || margem + orla #river"
}

// Notes that only look like abbreviations or grammar marks
test unpacked {
  "rate of return (ECON)"                => "rate of return #econ"
  "Supreme Court [PL]"                   => "supreme court #pl"
  "ECB (European Central Bank; finance)" => "european central bank=ECB #finance"
  "MP (m, pl)"                           => "MP"
}

test "a name in the subjects file is never a full form or a grammar mark" {
  known = Subjects.of(tsv.read("advertising\tadv\nagriculture"))
  expect unpack("spot [adv.]", known)[0].labels == ["advertising"]
  expect unpack("AI (agriculture, food)", known)[0].labels == ["agriculture", "food"]
}

// Abbreviations
test unpacked {
  "European Central Bank (ECB) [finance]" => "european central bank=ECB #finance"
  "ECB (European Central Bank)"           => "european central bank=ECB"
  "ECB; European Central Bank; the Bank"  => "european central bank=ECB + the bank"
  "arvonlisävero (ALV)"                   => "arvonlisävero=ALV"
  "arvonlisävero (abbr. alv)"             => "arvonlisävero=alv"
  "Pohjois-Atlantin liitto (NATO)"        => "pohjois-atlantin liitto=NATO"
  "CAP (agriculture)"                     => "CAP #agriculture"
  "EKP; ECB"                              => "EKP + ECB"
}

// Brackets that aren't notes
test unpacked {
  "Regulation (EU) 2016/679" => "regulation (eu) 2016/679"
  "Article 5 (2)"            => "article 5 (2)"
  "member(s)"                => "member(s)"
  "(re)insurance"            => "(re)insurance"
}

test "a grammar mark is shown, but is neither compared nor a subject" {
  expect unpack("banco (m)", Subjects.new()) == [
    Meaning { labels: [], terms: [Term { name: Spelling { text: "banco (m)", key: "banco" } }] },
  ]
}

test "capitals that name a known subject aren't an abbreviation" {
  cell = "rate of interest (FIN)"
  expect unpack(cell, Subjects.new())[0].labels == []
  expect unpack(cell, Subjects.of(tsv.read("finance\tfin")))[0].labels == ["finance"]
}

test "brackets have to balance" {
  expect unpack(
    each("bank [finance", "bank)", "bank (finance]", "a ([b)]"),
    Subjects.new(),
  ) fails UnbalancedBrackets {}
}

table Piece    | text: Str {
  word         | "bänk"
  capitals     | "BK"
  space        | " "
  semicolon    | ";"
  comma        | ","
  open_round   | "("
  close_round  | ")"
  open_square  | "["
  close_square | "]"
  round_note   | " (law)"
  square_note  | "[tax]"
}

test "any cell is refused or gives meanings that have terms" (pieces: List<Piece>) {
  meanings = unpack(pieces.map(piece => piece.text).join(""), Subjects.new()) catch _ { [] }
  expect meanings.all(meaning => meaning.terms.size > 0)
}
