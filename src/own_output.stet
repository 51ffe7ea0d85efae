// The headings that this program writes, and how it knows its own output when it meets it again.
import unicode
import ./headings
import ./tsv { Row }

// Each table has these after its two languages.
pub const glossary_headings: List<Text> = ["status", "subject", "concept", "evidence"]
pub const left_out_headings: List<Text> = ["reason", "subject", "evidence"]

// Says whether a file is a glossary, or a table of what one left out. Such a file may be replaced,
// so it has to have exactly our columns, in every row.
pub fn has_just_our_columns(bytes: [u8]) -> Bool {
  sheet = tsv.read("", bytes) catch _ { return false }
  rows = sheet.without_comments(except: _ => false).rows
  header = rows.first() else return false
  is_our_header(header)
    and not headings.has_verdict_column(header)
    and rows.all(row => row.cells.size <= header.cells.size)
}

// Says whether a file came from one of our tables, even if it has been edited since.
pub fn was_written_by_us(header: Row, rows: [Row]) -> Bool {
  is_our_header(header) or has_inferred_pairs(header, rows)
}

fn is_our_header(header: Row) -> Bool {
  // An aligned table has no tabs.
  found = if header.cells is [line] {
    unicode.words(line).map(word => copy word)
  } else {
    header.cells
  }

  found.size > 2 and (found[2..] == glossary_headings or found[2..] == left_out_headings)
}

// A glossary still has them after its columns have been moved, deleted or added to.
fn has_inferred_pairs(header: Row, rows: [Row]) -> Bool {
  header.cells.any(heading => unicode.name_key(heading) == "evidence")
    and rows.any(row => row.cells.any(cell => cites_a_route(cell)))
}

// Recognizes "fi-en.tsv:4 + pt-en.tsv:3 via en: bank".
fn cites_a_route(cell: Str) -> Bool {
  cell.contains(" via ") and cell.split_text(" via ").any(part => {
    part.contains(" + ") and part.cut_last(':').1?.to_u64() is not none
  })
}
