// Reads a file of pairs that the interpreter has checked by hand.
import unicode
import ./cells
import ./headings
import ./labels { Labels }
import ./languages { Language }
import ./lines { Citation, LineProblem, SkippedLine }
import ./links { Direction }
import ./readings { Reading }
import ./subjects { Subjects }
import ./terms
import ./tsv { Row, Sheet }
import ./warnings { Warning }

pub type Answer = yes | no

// What becomes of a verdict that covers no pair. A glossary can write a row that a list would take
// for a comment or would skip, so such a line only gets that treatment if it matches no row.
pub type Fallback = warn | ignore | skip(LineProblem)

// A cell can't always be read in just one way, so its terms and subjects have each reading.
pub data Verdict {
  citation: Citation,
  answer: Answer,
  source: List<Reading>,
  target: List<Reading>,
  subjects: List<Labels>,
  fallback: Fallback,
}

pub data VerdictFile { verdicts: List<Verdict> = [], warnings: List<Warning> }

pub data NoHeader {}

pub NoHeader is Shown {
  fn text(self) -> Text {
    "its first line has to name both languages and a verdict column, with tabs between them"
  }
}

// The positions of the columns that are read.
type Columns { source: Int, target: Int, answers: List<Int>, subjects: List<Int> }

// Fails if the file has no verdicts for these languages. A line that can't be used is only skipped.
pub fn read(take whole: Sheet, direction: Direction, known: Subjects) -> VerdictFile {
  header = whole.rows.first() else fail NoHeader {}
  columns = Columns.of(header.cells, direction) else fail NoHeader {}

  // A glossary's row looks like a comment if it starts with a term such as "# of votes".
  starts_with_term = columns.source == 0 or columns.target == 0
  Sheet { file, rows, run_ons } = whole.without_comments(except: _ => starts_with_term)

  var found = VerdictFile { warnings: warnings.about_run_ons(file, run_ons) }
  for row in rows[1..] {
    citation = Citation { file, line: row.line }
    if row.is_comment() {
      found.verdicts.append(columns.read_comment(row, citation, known))
      continue
    }

    verdicts = columns.read_row(row, citation, known) catch problem {
      found.warnings.push(:skipped(SkippedLine { citation, problem }))
      continue
    }

    found.verdicts.append(verdicts)
  }

  found
}

fn Columns.of(header: [Text], direction: Direction) -> Columns? {
  all = List.filled_by(header.size, at => at)
  columns = Columns {
    source: try column_in(direction.from, header),
    target: try column_in(direction.to, header),
    answers: all.filter(at => headings.is_verdict(header[at])),
    subjects: all.filter(at => headings.is_subject(header[at])),
  }

  if columns.answers.is_empty() { none } else { columns }
}

fn column_in(language: Language, header: [Text]) -> Int? {
  header.find_where(heading => languages.parse(heading) == language)
}

// A row may leave off its blank cells at the end.
fn cell_at(row: Row, at: Int) -> Str {
  if at < row.cells.size { row.cells[at] } else { "" }
}

fn Columns.read_row(self, row: Row, citation: Citation, known: Subjects) -> List<Verdict> {
  source_cell = cell_at(row, @source)
  target_cell = cell_at(row, @target)
  subject_cells = @subjects.map(at => cell_at(row, at))

  // Even if the row seems to have no verdict, since stray quotes may have taken it into that cell.
  if source_cell.has('\t') or target_cell.has('\t') or subject_cells.any(cell => cell.has('\t')) {
    fail LineProblem.quoted_tab
  }

  answers = @answers.filter_map(at => read_answer(cell_at(row, at)))
  if answers.is_empty() { return [] }

  var fallback = Fallback.warn
  source = read_term(source_cell, known, edit fallback)
  target = read_term(target_cell, known, edit fallback)

  for cell in subject_cells { subjects.check_cell(cell) }
  notes = cells.square_notes(source_cell, known) + cells.square_notes(target_cell, known)
  subjects = read_subjects(subject_cells.join(", "), notes, known)

  answers.map(answer => Verdict { citation, answer, source, target, subjects, fallback })
}

// Reads the row as a verdict on a term that starts with its #. So a verdict that was commented out
// covers nothing.
fn Columns.read_comment(self, row: Row, citation: Citation, known: Subjects) -> List<Verdict> {
  var verdicts = @read_row(row, citation, known) catch _ { return [] }
  for edit verdict in verdicts {
    verdict.fallback = :ignore
    edit first_term = if @source == 0 { verdict.source } else { verdict.target }
    first_term.retain(reading => reading.key.starts_with("#"))
  }

  verdicts
}

// Returns none for a blank cell.
fn read_answer(cell: Str) -> Answer? {
  word = unicode.name_key(terms.normalize(cell))
  if word.is_empty() { return none }
  Answer.from_name(word) else fail LineProblem.unknown_verdict
}

fn read_term(cell: Str, known: Subjects, edit fallback: Fallback) -> List<Reading> {
  cells.check(cell)
  if not terms.has_letter_or_digit(cell) { fail LineProblem.verdict_without_term }

  unmarked(cell).flat_map(text => {
    as_listed = cells.read(text, "", known) catch problem {
      fallback = :skip(if problem == :missing_term { :verdict_without_term } else { problem })
      return readings.of_garbled(text)
    }

    readings.of(text, as_listed)
  })
}

// The labels that a glossary wrote are also taken as they stand, since a list's "etc..." is "etc.."
// there, and would lose another dot.
fn read_subjects(cell: Str, notes: [Text], known: Subjects) -> List<Labels> {
  noted = known.labels(notes.flat_map(note => subjects.names_in(note)))
  var found = List<Labels>()
  for text in unmarked(cell) {
    as_written = text.split_text(", ").filter(name => terms.has_letter_or_digit(name))
    found.push_unique(labels.of(noted + known.labels(subjects.names_in(text))))
    found.push_unique(labels.of(noted + as_written.map(name => copy name)))
  }

  found
}

// Returns the cell, and also what follows its first ' if a glossary may have put that there.
fn unmarked(cell: Str) -> List<Str> {
  if cell.strip_prefix("'") is some(rest) and tsv.is_formula(rest) { [cell, rest] } else { [cell] }
}
