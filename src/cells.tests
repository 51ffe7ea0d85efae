import ./samples { read_subjects }
import ./terms { Spelling }

// Shows each meaning as its terms' keys, with an = before each abbreviation, and then its labels.
fn unpacked(cell: Str) -> Text {
  unpack(cell, Subjects.new())
    .map(meaning => {
      keys = meaning.terms.map(term => {
        term.name.key + term.abbreviations.map(short => "={short.key}").join("")
      })

      keys.join(" + ") + meaning.labels.map(label => " #{label}").join("")
    })
    .join(" || ")
}

// Synonyms
test unpacked {
  "bank; lender | credit institution" => "bank + lender + credit institution"
  "bank / lender"                     => "bank + lender"
  "bank\nlender;;"                    => "bank + lender"
  "health, safety and/or hygiene"     => "health, safety and/or hygiene"
  ""                                  => ""
  " - "                               => ""
  "[finance]"                         => ""
}

// Subject notes
test unpacked {
  "bank [Finance]"            => "bank #finance"
  "bank (fin.)"               => "bank #fin"
  "bank(finance)"             => "bank #finance"
  "(law) bill"                => "bill #law"
  "bill (LAW)"                => "bill #law"
  "financing (FIN)"           => "financing #fin"
  "duty [tax; law] (customs)" => "duty #customs #law #tax"
  "bank; lender [finance]"    => "bank + lender #finance"
  "bank [finance]; lender"    => "bank + lender #finance"
  "bank, [finance]"           => "bank #finance"
  "bank; [finance]"           => "bank #finance"
}

// Several meanings
test unpacked {
  "banco [finance]/margem [river]"               => "banco #finance || margem #river"
  "[finance] banco, [river] margem"              => "banco #finance || margem #river"
  "(finance) banco, (river) margem"              => "banco #finance || margem #river"
  "banco [finance], margem [river]"              => "banco #finance || margem #river"
  "banco; caixa [finance]; margem; orla [river]" => "banco + caixa #finance || margem + orla #river"
  "[finance] banco; caixa; [river] margem; orla" => "banco + caixa #finance || margem + orla #river"
}

test "a cell that starts with a grammar mark doesn't have its labels first" {
  expect unpacked("(to) pass [law]; overtake; go by [road]")
    == "pass #law || overtake + go by #road"
}

test "what was pasted from a word processor is read as it looks" {
  expect unpacked("banque\u{a0}/\u{a0}prêteur") == "banque + prêteur"
  expect unpacked("bank (finance)\u{200e}") == "bank #finance"
}

// Notes that only look like abbreviations or grammar marks
test unpacked {
  "rate of return (ECON)"                => "rate of return #econ"
  "Supreme Court [PL]"                   => "supreme court #pl"
  "ECB (European Central Bank; finance)" => "european central bank=ECB #finance"
  "MP (m, pl)"                           => "MP"
}

test "a name in the subjects file is never a full form or a grammar mark" {
  known = read_subjects("advertising\tadv\nagriculture")
  expect unpack("spot [adv.]", known)[0].labels == ["advertising"]
  expect unpack("AI (agriculture, food)", known)[0].labels == ["agriculture", "food"]
}

// Abbreviations
test unpacked {
  "European Central Bank (ECB) [finance]" => "european central bank=ECB #finance"
  "ECB (European Central Bank)"           => "european central bank=ECB"
  "ECB; European Central Bank; the Bank"  => "european central bank=ECB + the bank"
  "arvonlisävero (ALV)"                   => "arvonlisävero=ALV"
  "arvonlisävero (abbr. alv)"             => "arvonlisävero=alv"
  "Pohjois-Atlantin liitto (NATO)"        => "pohjois-atlantin liitto #nato"
  "Pohjois-Atlantin liitto; NATO"         => "pohjois-atlantin liitto=NATO"
  "CAP (agriculture)"                     => "CAP #agriculture"
  "European Central Bank; the Bank; ECB"  => "european central bank=ECB + the bank"
  "European Central Bank\n(ECB)"          => "european central bank=ECB"
  "kilometres per hour (abbr. km/h)"      => "kilometres per hour=km/h"
  "ALV (abbr. alv)"                       => "ALV=alv"
  "EKP; ECB"                              => "EKP + ECB"
}

// The limits that README.md gives, and what it says to write instead
test unpacked {
  "interface (IT)"            => "interface=IT"
  "interface [IT]"            => "interface #it"
  "AI (agriculture)"          => "agriculture=AI"
  "AI [agriculture]"          => "AI #agriculture"
  "Nações Unidas (ONU)"       => "nações unidas #onu"
  "Nações Unidas (abbr. ONU)" => "nações unidas=ONU"
  "Nações Unidas; ONU"        => "nações unidas=ONU"
  "arvonlisävero (alv)"       => "arvonlisävero #alv"
}

// Brackets that aren't notes
test unpacked {
  "Regulation (EU) 2016/679" => "regulation (eu) 2016/679"
  "Article 5 (2)"            => "article 5 (2)"
  "Rule 5(2), first indent"  => "rule 5(2), first indent"
  "member(s)"                => "member(s)"
  "(re)insurance"            => "(re)insurance"
}

test "a grammar mark is shown, but is neither compared nor a subject" {
  expect unpack("banco (m)", Subjects.new()) == [
    Meaning { labels: [], terms: [Term { name: Spelling { text: "banco (m)", key: "banco" } }] },
  ]
}

test "capitals that name a known subject aren't an abbreviation" {
  cell = "freedom of information (FIN)"
  expect unpack(cell, Subjects.new())[0].labels == []
  expect unpack(cell, read_subjects("finance\tfin"))[0].labels == ["finance"]
}

// Returns the labels that a term gets from a note, which is written in each way that lists do.
fn labels_from(term: Str, name: Str, known: Subjects) -> Labels {
  note: Text = each("[{name}]", "({name})", "({name}, law)", "(law; {name})", "(m) ({name})")
  cell = each("{term} {note}", "{note} {term}")
  [meaning] = unpack(cell, known) else panic("one term has one meaning")
  meaning.labels.filter(label => label != "law")
}

test "a name in the subjects file is a label on any term" {
  term: Text =
    each("bank", "interface", "freedom of information", "AI", "IT (information technology)")
  name: Text = each("agriculture", "internet", "IT", "FIN", "ECON", "adv.", "se", "PL")
  known = read_subjects("topic\t{name}")
  expect labels_from(term, name, known) == ["topic"]
}

test "with no subjects file, a name is a label unless it and the term spell each other" {
  term: Text = each("bank", "rate of return", "the right of way", "BK", "BK (bank)", "bank (BK)")
  name: Text = each("finance", "Fin.", "IT", "ECON", "PL", "SE", "ADV")
  expect labels_from(term, name, Subjects.new()) == [subjects.key(name)]
}

test "a subject may share its brackets with an abbreviation or a full form" {
  (term, other) = each(("ECB", "European Central Bank"), ("European Central Bank", "ECB"))
  note: Text =
    each("{other}; finance", "finance; {other}", "{other} | finance", "{other} [finance]")
  expect unpacked("{term} ({note})") == "european central bank=ECB #finance"
}

// Returns a term as it may be written, and as `unpacked` shows it.
fn each_term() -> (Str, Str) {
  each(
    ("bank", "bank"),
    ("(to) bank", "bank"),
    ("(re)bank", "(re)bank"),
    ("(1) bank", "(1) bank"),
    ("(BK) bank", "bank=BK"),
    ("bank (BK)", "bank=BK"),
    ("bank (m)", "bank"),
    ("bank(s)", "bank(s)"),
  )
}

fn each_note(name: Str) -> Text { each("[{name}]", "({name})") }

test "only the place of the labels decides which synonyms they cover" {
  (term, shown) = each_term()
  (law, road) = (each_note("law"), each_note("road"))
  expect unpacked("{term} {law}; aa; bb {road}") == "{shown} #law || aa + bb #road"
  expect unpacked("{law} {term}; aa; {road} bb") == "{shown} + aa #law || bb #road"
  expect unpacked("(v) {law} {term}; aa; {road} bb") == "{shown} + aa #law || bb #road"
}

fn each_weak_separator() -> Str { each(", ", ",", "/", " , ") }

test "beside a note, a comma or a slash is as good as a semicolon" {
  (term, _) = each_term()
  (law, road) = (each_note("law"), each_note("road"))
  cell: Text = each(
    "{term} {law};aa {road}",
    "{law} {term};{road} aa",
    "{term};{law}",
    "aa;(m);{term}",
    "aa (m);{term}",
  )

  expect unpacked(cell.replace(";", each_weak_separator())) == unpacked(cell)
}

test "with no note beside it, a comma or a slash is part of the term" {
  before: Text = each("aa", "aa(s)", "aa 5(2)", "aa (2)", "aa 5(2)(b)")
  after: Text = each("bb", "(re)bb", "(3) bb")
  term = before + each_weak_separator() + after
  expect unpacked(term) == term
}

test "two cells that look the same are read the same" {
  cell: Text = each(
    "[law] pöytä (m), aa(s) / (re)bb; (road) cc (abbr. c)",
    "(to) aa / bb (law), ECB (European Central Bank) [tax]",
  )

  expect unpacked(cell.replace(" ", each("\u{a0}", "\u{202f}", "\u{2009} "))) == unpacked(cell)

  chars = cell.char_list().map(c => "{c}")
  for mark in ["\u{ad}", "\u{200b}", "\u{200e}\u{200f}", "\u{feff}"] {
    for at in 0..=chars.size {
      expect unpacked(chars[..at].join("") + mark + chars[at..].join("")) == unpacked(cell)
    }
  }
}

test "a marked abbreviation is kept whole, with the term before it" {
  (term, shown) = each(("speed", "speed"), ("BK", "BK"), ("AB", "AB"), ("aa; bb", "aa + bb"))
  short: Text = each("bk", "km/h", "p.a.", "art. 5", "m/s/s")
  gap: Text = each(" ", ", ", "; ", "\n")
  expect unpacked("{term}{gap}(abbr. {short}); cc") == "{shown}={short} + cc"
}

test "a marked abbreviation keeps what its own brackets hold, whichever notes are beside it" {
  sign: Text = each(",", ", ", ";", " | ", "/")
  short: Text = each("art. 5(1{sign}2)", "5(1(a{sign}b){sign}2)(c{sign}d)", "r (1{sign}[a])")
  (notes, shown) = each(
    ("abbr. %", "%"),
    ("abbr. %, law", "% #law"),
    ("law, abbr. %; tax", "% #law #tax"),
    ("law (eu{sign}tax) | abbr. %", "% #eu #law #tax"),
    ("abbr. % [law]", "% #law"),
    ("abbr. %, abbr. a%", "%=a%"),
  )

  expect unpacked("act ({notes})".replace("%", short)) == "act={shown}".replace("%", short)
}

test "capitals go with the synonym that they spell, wherever they stand" {
  var synonyms: List<Text> = ["the lender", "Frankfurt"]
  synonyms.insert(each(0..=2), "European Central Bank")
  shown = synonyms.join(" + ").lower_ascii().replace("bank", "bank=ECB")
  synonyms.insert(each(0..=3), "ECB")
  expect unpacked(synonyms.join("; ")) == shown
}

test "capitals that spell the term before them mean the same on either side of its label" {
  term: Text =
    each("European Commission", "aa; European Commission (m)", "European Commission; KOM")
  label: Text = each(" [law]", " (law)", ", [law]")
  short: Text = each("EC", "E.C.", "EC; COM", "KOM; EC")
  rest: Text = each("", "; bb [road]", "; bb; cc (road)", "; e-commerce [road]; ECM; dd [tax]")
  (start, separator) = (each("", "ee [sea]; "), each("; ", " / ", "\n"))
  expect unpacked("{start}{term}{label}; {short}{rest}".replace("; ", separator))
    == unpacked("{start}{term}; {short}{label}{rest}")
}

// Capitals that have their own label, or don't spell the term just before them
test unpacked {
  "euro coin [law]; EC [tax]; bb [road]"  => "euro coin #law || EC #tax || bb #road"
  "euro coin [law]; EC, [tax]; bb [road]" => "euro coin #law || EC #tax || bb #road"
  "[law] euro coin; [tax]; EC"            => "euro coin #law || EC #tax"
  "euro coin [law]; WTO; bb [road]"       => "euro coin #law || bb=WTO #road"
  "euro coin [law]; aa; EC; bb [road]"    => "euro coin #law || aa=EC + bb #road"
}

// Capitals that spell the term before them take its latest label, wherever that stands
test unpacked {
  "euro coin; EC [law]; ECN; bb [road]"      => "euro coin=EC=ECN #law || bb #road"
  "euro coin; EC; [law]; ECN; bb [road]"     => "euro coin=EC=ECN #law || bb #road"
  "euro coin [law]; ECN [tax]; EN; bb [sea]" => "euro coin #law || ECN + EN #tax || bb #sea"
  "euro coin [law]; WTO [tax]; EC; bb [sea]" => "euro coin #law || WTO #tax || bb=EC #sea"
  "ECN [law]; EN; bb [road]"                 => "ECN + EN #law || bb #road"
}

test "brackets have to balance" {
  expect unpack(
    each("bank [finance", "bank)", "bank (finance]", "a ([b)]"),
    Subjects.new(),
  ) fails LineProblem.unbalanced_brackets
}

table Piece    | text: Str {
  word         | "bänk"
  capitals     | "BK"
  space        | " "
  semicolon    | ";"
  comma        | ","
  open_round   | "("
  close_round  | ")"
  open_square  | "["
  close_square | "]"
  round_note   | " (law)"
  square_note  | "[tax]"
}

test "any cell is refused or gives meanings that have terms" (pieces: List<Piece>) {
  meanings = unpack(pieces.map(piece => piece.text).join(""), Subjects.new()) catch _ { [] }
  expect meanings.all(meaning => meaning.terms.size > 0)
}

// Each slot holds a term, a note or both, and each note names a subject of its own.
test "a cell that's used keeps every one of its labels" {
  slots: List<Text> = ["aa", "aa [%]", "(%) aa", "[%]", "(%)", "? [%]"]
  parts = List.filled_by(3, at => slots[each(0..slots.size)].replace("%", "s{at}"))
  cell = parts.join(each("; ", ", "))
  meanings = unpack(cell, Subjects.new()) catch _ {
    // Only a note that has no term beside it can be in doubt.
    expect parts.any(part => not part.contains("aa"))
    []
  }

  for name in ["s0", "s1", "s2"] {
    is_kept = meanings.any(meaning => meaning.labels.has(name))
    expect meanings.is_empty() or is_kept == cell.contains(name)
  }
}
