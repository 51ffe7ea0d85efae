// What the headings of a list or a file of verdicts mean.
import unicode
import ./tsv { Row }

const subject_headings: List<Text> = ["subject", "subjects", "domain", "field", "topic", "label"]
const note_headings: List<Text> = ["note", "notes", "comment", "comments", "definition", "source"]

// What a list has in a column after its two languages.
pub type Column = subject | note | unknown | unnamed

pub fn column_for(heading: Str) -> Column {
  key = unicode.name_key(heading)
  if key.is_empty() { return :unnamed }
  if subject_headings.has(key) {
    :subject
  } else if note_headings.has(key) {
    :note
  } else {
    :unknown
  }
}

pub fn is_subject(heading: Str) -> Bool { column_for(heading) == :subject }
pub fn is_verdict(heading: Str) -> Bool { unicode.name_key(heading) == "verdict" }

pub fn has_verdict_column(header: Row) -> Bool { header.cells.any(heading => is_verdict(heading)) }
