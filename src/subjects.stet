// The names that different colleagues have for one subject.
import unicode
import ./labels { Labels }
import ./lines { LineProblem }
import ./terms
import ./tsv { Row, Sheet }

pub type Subjects { label_by_name: Map<Text, Text> }

// Why a file of subjects can't be used.
pub data Refusal { line: Int, problem: Problem }

pub type Problem =
  | unusable_cell(LineProblem)
  | several_subjects(cell: Text)
  | name_in_two_subjects(name: Text)

pub fn Problem.message(self) -> Text {
  match self {
    :unusable_cell(problem) => problem.message
    :several_subjects(cell) =>
      "\"{cell}\" would be several subjects in a list. Write one name in each cell, with no"
        + " brackets or separators, such as \"criminal law\". Put a tab between one subject's"
        + " names, and give each subject its own line"
    :name_in_two_subjects(name) => "\"{name}\" already names another subject"
  }
}

// With no file of subjects, each name is a subject of its own.
pub fn Subjects.new() -> Subjects { Subjects { label_by_name: Map() } }

// Each row has the names of one subject, of which the first is the one to show.
pub fn read(take sheet: Sheet) -> Subjects {
  rows = sheet.without_comments(except: _ => false).rows
  check_rows(rows)

  var subjects = Subjects.new()
  for row in rows {
    names = row.cells.flat_map(cell => names_in(cell))
    label = key(names.first() else continue)
    for name in names {
      if subjects.label_by_name.get_or_insert(key(name), label) != label {
        fail Refusal { line: row.line, problem: :name_in_two_subjects(name) }
      }
    }
  }

  subjects
}

fn check_rows(rows: [Row]) {
  for row in rows {
    for cell in row.cells {
      lines.check_characters(cell) catch problem {
        fail Refusal { line: row.line, problem: :unusable_cell(problem) }
      }
    }
  }

  // A list would read "law (civil)" as two subjects, so it can't be a name for one.
  for row in rows {
    if row.cells.first_where(cell => has_several_subjects(cell)) is some(cell) {
      fail Refusal { line: row.line, problem: :several_subjects(terms.tidy(cell)) }
    }
  }
}

fn has_several_subjects(cell: Str) -> Bool { Subjects.new().labels(names_in(cell)).size > 1 }

pub fn Subjects.has(self, name: Str) -> Bool { @label_by_name.has(key(name)) }

pub fn Subjects.label(self, name: Str) -> Text { @label_by_name.get(key(name)) else key(name) }

pub fn Subjects.labels(self, names: [Text]) -> Labels { labels.of(names.map(name => @label(name))) }

// Splits a note such as "law, tax".
pub fn names_in(note: Str) -> List<Text> {
  parts_of(note).filter(name => terms.has_letter_or_digit(name)).map(name => terms.tidy(name))
}

// Fails if a cell in a subject column can't be used.
pub fn check_cell(cell: Str) {
  lines.check_characters(cell)
  if has_ditto_mark(cell) { fail LineProblem.ditto_mark }
}

// Says whether one of the note's subjects is a ditto mark, which `names_in` would pass over.
pub fn has_ditto_mark(note: Str) -> Bool { parts_of(note).any(part => tsv.is_ditto_mark(part)) }

fn parts_of(note: Str) -> List<Str> {
  unicode.split_where(note, c => c is ',' | ';' | '/' | '|' | '\n' | '[' | ']' | '(' | ')')
}

// "Fin." and "FIN" are one name.
pub fn key(name: Str) -> Text { unicode.name_key(terms.normalize(name).trim_suffix(".")) }
