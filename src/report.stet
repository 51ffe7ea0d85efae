// Writes a glossary out for people.
import csv
import unicode
import ./glossary { Glossary }
import ./judgments { Rejection }
import ./links { Direction, Link }
import ./lists { Side, TermList }
import ./omissions { Omission }
import ./own_output
import ./pairs { Pair, Status }
import ./subjects { Subjects }
import ./tsv
import ./verdicts { VerdictFile }
import ./warnings { Warning }

// The first row is the header.
pub type Table = List<List<Text>>

pub fn glossary_table(glossary: Glossary) -> Table {
  // What's proved of the rows' order, marks and numbers still holds of the table.
  claim result.size == glossary.rows.size + 1
  claim every at, row in glossary.rows {
    result[at + 1] is [_, _, mark, _, number, _]
      and mark == row.pair.status().name
      and number == "{row.concept}"
  }

  var table: Table = [header(glossary.direction, own_output.glossary_headings)]
  for row in glossary.rows {
    table.push([
      row.pair.source_term().text(),
      row.pair.target_term().text(),
      row.pair.status().name,
      row.pair.agreement.all().join(", "),
      "{row.concept}",
      evidence(row.pair),
    ])
  }

  table
}

pub fn left_out_table(glossary: Glossary) -> Table {
  [header(glossary.direction, own_output.left_out_headings)]
    + glossary.left_out.map(omission => left_out_row(omission))
}

fn header(direction: Direction, headings: [Text]) -> List<Text> {
  ["{direction.from}", "{direction.to}"] + headings
}

fn left_out_row(omission: Omission) -> List<Text> {
  match omission {
    :no_translation(term, entry) => [
      term.text(),
      "",
      "no translation",
      entry.labels.join(", "),
      "{entry.citation}",
    ]
    :conflicting_subjects(route) => [
      synonyms(route.first.from),
      synonyms(route.second.to),
      "conflicting subjects",
      "{route.first.labels.join(", ")} vs {route.second.labels.join(", ")}",
      cite(:route(route)),
    ]
    :another_meaning(pair) => left_out_pair(pair, "another meaning", evidence(pair))
    :rejected(Rejection { pair, rejected_by }) =>
      left_out_pair(pair, "rejected", "{evidence(pair)} | rejected {rejected_by}")
  }
}

fn left_out_pair(pair: Pair, reason: Str, cited: Str) -> List<Text> {
  [
    pair.source_term().text(),
    pair.target_term().text(),
    reason,
    pair.agreement.all().join(", "),
    cited,
  ]
}

fn synonyms(side: Side) -> Text { side.terms.map(term => term.text()).join("; ") }

// Cites each link's lines, the direct ones first, and then any verdict that checked the pair.
fn evidence(pair: Pair) -> Text {
  var cited = pair.links.sorted_by(link => link is :route(_)).map(link => cite(link))
  if pair.checked_by is some(yes) { cited.push("checked {yes}") }
  cited.join(" | ")
}

fn cite(link: Link) -> Text {
  match link {
    :direct(entry) => "{entry.citation}"
    :route(route) => {
      words = route.via.map(word => word.text).join(" / ")
      "{route.first.citation} + {route.second.citation} via {route.first.to.language}: {words}"
    }
  }
}

// csv.Writer.for_people would put most cells in quotes, which is hard to read in a terminal.
pub fn tab_separated(table: Table) -> Text {
  var text = ""
  for row in table {
    csv.add_exact_row(edit text, row.map(cell => as_plain_text(cell)), '\t', :lf)
  }

  text
}

pub fn aligned(table: Table) -> Text { unicode.format_table(table, []) }

// The terms are other people's text, so one that a spreadsheet would run as a formula is marked.
fn as_plain_text(cell: Str) -> Text {
  if tsv.is_formula(cell) { "'{cell}" } else { copy cell }
}

pub fn summary(glossary: Glossary, has_verdicts: Bool = false) -> Text {
  counts = Status.all.filter(status => has_verdicts or status != :checked).map(status => {
    "{glossary.rows.count(row => row.pair.status() == status).with_commas()} {status.name}"
  })

  kept = "{glossary.rows.size.with_noun("pair", "pairs")}: {counts.join(", ")}"
  if glossary.left_out.is_empty() { return kept }
  "{kept}; {glossary.left_out.size.with_commas()} left out (see --left-out)"
}

// Returns the warnings that come from reading the lists and the verdicts.
pub fn input_warnings(
  term_lists: [TermList],
  verdict_files: [VerdictFile],
  direction: Direction,
) -> List<Warning> {
  // The skipped verdicts of all the files come last, together.
  var about_verdicts = verdict_files.flat_map(file => file.warnings)
  about_verdicts.sort_by(warning => warning is :skipped(_))
  warnings.about_lists(term_lists, direction) + about_verdicts
}

// Returns the warnings that come from building the glossary. Each of the meeting's subjects that no
// row shows gets one, by the name that it was given.
pub fn glossary_warnings(
  glossary: Glossary,
  meeting_names: [Text],
  known: Subjects,
) -> List<Warning> {
  if meeting_names.is_empty() { return glossary.warnings }

  shown = Set.of(glossary.rows.flat_map(row => row.pair.agreement.all()))
  missing = Set.of(meeting_names.filter(name => not shown.has(known.label(name))))
  glossary.warnings + missing.keys().sorted().map(name => Warning.no_row_in(name))
}
