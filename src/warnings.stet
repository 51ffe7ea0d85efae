// What the interpreter is told about a run that still goes on.
import ./languages { Language }
import ./lines { Citation, SkippedLine }
import ./links { Direction }
import ./lists { ListProblem, TermList }
import ./tsv { RunOn }

pub type Warning =
  | passed_over(file: Text, problem: ListProblem)
  | unused_list(file: Text, from: Language, to: Language, direction: Direction)
  | unknown_column(file: Text, heading: Text)
  | run_on(start: Citation, last_line: Int)
  | skipped(SkippedLine)  // a line of a list or of a file of verdicts
  | covers_nothing(verdict: Citation)
  | overruled(yes: Citation, no: Citation)
  | no_row_in(meeting_subject: Text)

pub fn Warning.message(self) -> Text {
  match self {
    :passed_over(file, problem) => "{file}: passed over, as {problem.message}"
    :unused_list(file, from, to, direction) =>
      "{file}: not used, as no route from {direction.from} to {direction.to} has a step"
        + " between {from} and {to}"
    :unknown_column(file, heading) =>
      "{file}: the column \"{heading}\" is ignored. If it has subjects, call it \"subject\""
    :run_on(start, last_line) =>
      "{start}: a quoted cell that has a tab runs on to line {last_line}."
        + " Check that stray quotes haven't run lines together"
    :skipped(line) => "{line.citation}: skipped, as {line.problem.message}"
    :covers_nothing(verdict) => "{verdict}: its verdict covers no pair that the lists give"
    :overruled(yes, no) => "{yes}: its yes is overruled by the no at {no}"
    :no_row_in(subject) => "--meeting: no row has the subject \"{subject}\""
  }
}

pub fn about_run_ons(file: Str, run_ons: [RunOn]) -> List<Warning> {
  run_ons.map(cell => Warning.run_on(Citation { file, line: cell.line }, cell.last_line))
}

// Returns a warning for each list, column and line that the glossary doesn't use, or may not.
pub fn about_lists(term_lists: [TermList], direction: Direction) -> List<Warning> {
  var found = List<Warning>()
  for list in term_lists {
    if not links.is_usable(list, term_lists, direction) {
      found.push(:unused_list(list.file, list.from, list.to, direction))
    }

    for heading in list.unknown_columns { found.push(:unknown_column(list.file, heading)) }
    found.append(about_run_ons(list.file, list.run_ons))
    for line in list.skipped { found.push(:skipped(line)) }
  }

  found
}
