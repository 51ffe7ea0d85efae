import random { Rng }
import ./glossary
import ./report
import ./samples { banks_in_finnish, banks_in_portuguese, fi_to_pt, lists_of, verdicts_of }

// Shows the terms, mark and subjects of each row, and then of all that's left out.
fn judged(texts: [Str], lines: Str) -> List<Text> {
  built = glossary.build(lists_of(texts), fi_to_pt(), verdicts_of(lines))
  rows = report.glossary_table(built)[1..] + report.left_out_table(built)[1..]
  rows.map(cells => cells[..4].filter(cell => not cell.is_empty()).join(" "))
}

test "a rejected pair settles no meaning, so the pairs that it kept out come back" {
  texts: List<Str> = [banks_in_finnish, banks_in_portuguese, "fi=pt, pankki=margem, ranta=banco"]
  expect judged(texts, "ranta=banco=no") == [
    "pankki margem direct",
    "pankki banco tentative",
    "ranta margem tentative",
    "ranta banco rejected",
  ]
}

test "a pair that's left out as another meaning can be rejected" {
  texts: List<Str> = [banks_in_finnish, banks_in_portuguese, "fi=pt, pankki=banco, ranta=margem"]
  expect judged(texts, "pankki=margem=no")[2..]
    == ["ranta banco another meaning", "pankki margem rejected"]
}

test "a verdict covers the rows whose subjects don't conflict with its own" {
  texts: List<Str> = ["fi=pt, maksu=taxa [law], maksu=taxa [law; tax], maksu=taxa [fish]"]
  (subject, rejected) = each(("", 2), ("law", 1), ("tax", 1), ("eu; law; tax", 1), ("eu; law", 0))
  expect judged(texts, "maksu=taxa=no={subject}").count(row => row.contains("rejected")) == rejected
}

test "a term that has no row left in its subject is a gap" {
  texts: List<Str> = ["fi=en, kanta=stock [fish], kanta=stock [trade]", "en=pt, stock=unidade"]
  expect judged(texts, "kanta=unidade=no=trade") == [
    "kanta unidade tentative fish",
    "kanta no translation trade",
    "kanta unidade rejected trade",
  ]
}

test "a full form and its bare abbreviation each need their own verdict" {
  texts: List<Str> = ["fi=pt, Euroopan keskuspankki (EKP)=BCE, EKP=BCE"]
  expect judged(texts, "Euroopan keskuspankki (EKP)=BCE=no")[0] == "EKP BCE direct"
  expect judged(texts, "EKP=BCE=no")[0] == "Euroopan keskuspankki (EKP) BCE direct"
}

test "rejected pairs are in order of source and then target, whatever their marks" {
  texts: List<Str> = [
    "fi=pt, vero=tributo, ääni=voto, EKP=BCE",
    "fi=en, vero=tax",
    "en=pt, tax=taxa",
  ]
  expect judged(texts, "vero=tributo=no, vero=taxa=no, EKP=BCE=no, ääni=voto=no")[4..]
    == ["ääni voto rejected", "EKP BCE rejected", "vero taxa rejected", "vero tributo rejected"]
}

test "a yes doesn't give its subject to a row, or join two subjects in a concept" {
  texts: List<Str> = [
    "fi=en, hiiri=mouse",
    "en=pt, mouse=rato [it], mouse=camundongo [zoo]; ratinho [zoo], mouse=mouse",
  ]
  built = glossary.build(
    lists_of(texts),
    fi_to_pt(),
    verdicts_of("hiiri=rato=yes, hiiri=camundongo=yes, hiiri=mouse=yes=it"),
  )

  expect report.glossary_table(built)[1..].map(cells => cells[1..5].join(" ")) == [
    "camundongo checked zoo 1",
    "mouse checked  2",
    "rato checked it 2",
    "ratinho tentative zoo 1",
  ]
}

fn warned(texts: [Str], lines: Str) -> List<Text> {
  glossary.build(lists_of(texts), fi_to_pt(), verdicts_of(lines)).warnings
    .map(warning => warning.message())
}

test "a yes on a direct row changes nothing, but does cover it" {
  expect judged(["fi=pt, vero=imposto"], "vero=imposto=yes") == ["vero imposto direct"]
  expect warned(["fi=pt, vero=imposto"], "vero=imposto=yes").is_empty()
}

test "a verdict in another subject, or on several synonyms, covers nothing" {
  line: Str = each("vero=imposto=no=fish", "vero=imposto [fish]=no", "vero=imposto; taxa=no")
  expect warned(["fi=pt, vero=imposto; taxa [law]"], line)
    == ["v:2: its verdict covers no pair that the lists give"]
}

test "a yes and a no get one warning, however many rows they share" {
  texts: List<Str> = ["fi=pt, virus=vírus [health], virus=vírus [it]"]
  expect warned(texts, "virus=vírus=no, virus=vírus=yes, virus=vírus=no")
    == ["v:3: its yes is overruled by the no at v:2"]
  expect warned(texts, "virus=vírus=yes=health, virus=vírus=no=it").is_empty()
}

test "a verdict that's commented out covers nothing, and gets no warning" {
  line = each("# ", "#; ", "# [old] ", "#=") + "vero=imposto=no"
  expect judged(["fi=pt, vero=imposto"], line) == ["vero imposto direct"]
  expect warned(["fi=pt, vero=imposto"], line).is_empty()
}

// Saves the glossary of one line with a no on each row, and says whether that rejects them all.
fn rejects_own_rows(cell: Str, subject: Str) -> Bool {
  list = samples.read_list("a", "pt\tfi\tsubject\ntermo\t{cell}\t{subject}") catch _ {
    panic("it has a header")
  }

  var table = report.glossary_table(glossary.build([list], fi_to_pt()))
  for at, edit row in table {
    row.push(if at == 0 { "verdict" } else { "no" })
  }

  saved = report.tab_separated(table)
  file = samples.read_verdicts(saved) catch _ { panic("it has a header") }
  built = glossary.build([list], fi_to_pt(), file.verdicts)
  built.rows.is_empty() and built.warnings.is_empty() and file.warnings.is_empty()
}

test rejects_own_rows {
  "# of votes", ""              => true
  "act (abbr. Art. 5(1,2))", "" => true
  "AB (alpha beta (x; y))", ""  => true
  "AB ((alpha beta))", ""       => true
  "#-EC (abbr. the EC)", ""     => true
  "#MeToo", ""                  => true
  "\"green\" deal", ""          => true
  "=1+1 rule", "+law"           => true
  "'-vapaa", "'@home"           => true
  "vero", "etc..., Fin."        => true
}

const pieces: List<Str> = [
  "alpha", "beta", "AB", "EC", "EEC", "A.B.", "m", "5", "€", "ß", " ", " ", ";", ", ", "/", ".",
  "-", "’", "#", "\"",
]

// Strings pieces together, with brackets up to this depth.
fn jumble(edit rng: Rng, depth: Int) -> Text {
  var text = ""
  for _ in 0..=rng.below(4) {
    if depth > 0 and rng.chance(0.35) {
      (open, close) = [("(", ")"), (" (", ")"), (" (abbr. ", ")"), ("[", "]")][rng.below(4)]
      text.add("{open}{jumble(edit rng, depth - 1)}{close}")
    } else {
      text.add(pieces[rng.below(pieces.size)])
    }
  }

  text
}

test "each line of a glossary matches its own row, whatever its terms and subjects" (seed: u32) {
  var rng = random.new(seed)
  for _ in 0..100 {
    cell = jumble(edit rng, 2)
    subject = jumble(edit rng, 0)
    expect rejects_own_rows(cell, subject)
  }
}
