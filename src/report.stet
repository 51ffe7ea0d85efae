// Writes a glossary out for people.
import csv
import ./glossary { Glossary }
import ./links { Link }
import ./pairs { Status }

// The first row is the header.
pub type Table = List<List<Text>>

pub fn glossary_table(glossary: Glossary) -> Table {
  var table: Table = [
    ["{glossary.direction.from}", "{glossary.direction.to}", "status", "subject", "evidence"],
  ]

  for row in glossary.rows {
    table.push([
      row.pair.source_term().text(),
      row.pair.target_term().text(),
      row.pair.status().name,
      row.pair.agreement.all().join(", "),
      evidence(row.pair.links),
    ])
  }

  table
}

// Cites each link's lines, the direct ones first.
fn evidence(cited: [Link]) -> Text {
  cited.sorted_by(link => link is :route(_)).map(link => cite(link)).join(" | ")
}

fn cite(link: Link) -> Text {
  match link {
    :direct(entry) => "{entry.citation}"
    :route(route) => {
      words = route.via.map(word => word.text).join(" / ")
      "{route.first.citation} + {route.second.citation} via {route.first.to.language}: {words}"
    }
  }
}

// csv.Writer.for_people would put most cells in quotes, which is hard to read in a terminal.
pub fn tab_separated(table: Table) -> Text {
  var text = ""
  for row in table {
    csv.add_exact_row(edit text, row.map(cell => as_plain_text(cell)), '\t', :lf)
  }

  text
}

// The terms are other people's text, so one that a spreadsheet would run as a formula is marked.
fn as_plain_text(cell: Str) -> Text {
  if cell.get(0) is some('=' | '+' | '-' | '@') { "'{cell}" } else { copy cell }
}

pub fn summary(glossary: Glossary) -> Text {
  counts = Status.all.map(status => {
    "{glossary.rows.count(row => row.pair.status() == status)} {status.name}"
  })

  "{glossary.rows.size.with_noun("pair", "pairs")}: {counts.join(", ")}"
}
