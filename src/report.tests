import ./lists
import ./samples { fi_to_pt, lists_of, read_list }

fn written(texts: [Str]) -> Text {
  tab_separated(glossary_table(glossary.build(lists_of(texts), fi_to_pt())))
}

test "each pair has its mark, its subjects and its lines" {
  expect written([
    "fi=en, vero=tax [finance], arvonlisävero (ALV)=VAT",
    "en=pt, value added tax (VAT)=IVA, tax=imposto (m)",
    "fi=pt, vero=imposto (m)",
  ]).lines()
    == [
      "fi\tpt\tstatus\tsubject\tconcept\tevidence",
      "arvonlisävero (ALV)\tIVA\ttentative\t\t1\tfi-en:3 + en-pt:2 via en: VAT",
      "vero\timposto (m)\tdirect\tfinance\t2\tfi-pt:2 | fi-en:2 + en-pt:3 via en: tax",
    ]
}

test "a line that repeats a term is cited once" {
  expect written(["fi=pt, vero; Vero=imposto"]).lines()[1..]
    == ["vero\timposto\tdirect\t\t1\tfi-pt:2"]
}

test "each omission has its reason and its lines" {
  term_lists = lists_of([
    "fi=en, kurssi=rate [finance], kurssi=course [education], pankki=bank, ranta=bank",
    "en=pt, rate=taxa, course=rumo; rota [shipping], bank=banco, bank=margem",
    "fi=pt, pankki=banco, ranta=margem",
    "fi=de, vero=Steuer",
  ])

  expect left_out_table(glossary.build(term_lists, fi_to_pt())).map(row => row.join("|")) == [
    "fi|pt|reason|subject|evidence",
    "kurssi||no translation|education|fi-en:3",
    "kurssi|rumo; rota|conflicting subjects|education vs shipping|fi-en:3 + en-pt:3 via en: course",
    "pankki|margem|another meaning||fi-en:4 + en-pt:5 via en: bank",
    "ranta|banco|another meaning||fi-en:5 + en-pt:4 via en: bank",
  ]
}

test "each of our tables may be replaced, until a column is added anywhere in it" {
  built =
    glossary.build(lists_of(["fi=pt, vero=imposto", "fi=en, ranta=bank", "en=pt"]), fi_to_pt())
  var table = each(glossary_table(built), left_out_table(built))
  expect own_output.has_just_our_columns(tab_separated(table))
    and own_output.has_just_our_columns(aligned(table))

  at = each(0..=table[0].size)
  table[1].insert(at, "ask Anna")
  heading: Text? = each("note", "my notes", "", " ", none)
  if heading is some(text) { table[0].insert(at, text) }
  expect not own_output.has_just_our_columns(tab_separated(table))
}

// Keeps the two languages, and then these columns in this order.
fn with_columns(table: Table, columns: [Int]) -> Text {
  tab_separated(table.map(row => row[..2] + columns.map(at => row[at])))
}

type Column = Int where 2 <= it <= 5

test "a glossary is refused as a list just while it has its evidence" (columns: List<Column>) {
  built = glossary.build(lists_of(["fi=en, vero=tax", "en=pt, tax=imposto"]), fi_to_pt())
  text = with_columns(glossary_table(built), columns.map(at => Int(at)))
  if columns.has(5) {
    expect read_list("g", text) fails lists.ListProblem.own_output
  } else {
    expect read_list("g", text).entries.size == 1
  }
}

test "a colleague's evidence is no reason to refuse a list" (columns: List<Column>) {
  evidence: Text = each("", "IATE:750475", "OJ L 347 + annex", "checked via IATE: yes")
  table: Table = [
    ["fi", "pt", "status", "subject", "reason", "evidence"],
    ["vero", "imposto", "confirmed", "tax", "usage", evidence],
  ]

  // The note column keeps the header from being exactly ours.
  text = with_columns(table, columns.map(at => Int(at))).replace("\n", "\tnote\n")
  expect read_list("a", text).entries.size == 1
}

test "a spreadsheet reads each term back, and runs none" {
  table: Table = [["=1+1", "\"green\" deal", "health, safety"]]
  expect csv.rows(tab_separated(table), '\t') == [["'=1+1", "\"green\" deal", "health, safety"]]
}

test "every sign that starts a formula is marked" {
  cell: Text = each("=1", "+1", "-1", "@A1")
  expect tab_separated([[cell]]) == "'{cell}\n"
}

test "the summary counts each kind of pair" {
  lists = lists_of(["fi=en, vero=tax", "en=pt, tax=imposto; taxa", "fi=pt, vero=tributo"])
  expect summary(glossary.build(lists, fi_to_pt())) == "3 pairs: 1 direct, 0 confirmed, 2 tentative"
}
