// How a line of any file is cited, and why it may have to be skipped.
import ./terms

pub data Citation { file: Text, line: Int }

pub Citation is Shown {
  fn text(self) -> Text { "{@file}:{@line}" }
}

pub data SkippedLine { citation: Citation, problem: LineProblem }

pub table LineProblem  | message: Str {
  // In a list or a file of verdicts
  control_character    | "it has a control character"
  quoted_tab           | "it has a tab inside the quotes of a term or a subject"
  ditto_mark           | "it has a ditto mark in place of a term or a subject"
  unbalanced_brackets  | "its brackets don't balance"
  label_without_term   | "one of its subject notes has no term"
  missing_separator    | "two of its meanings seem to have no semicolon between them"

  // Only in a list
  missing_term         | "it needs a term in each of the first two columns"
  placeholder          | "it has a placeholder such as #N/A in place of a term"
  extra_cell           | "it has a cell in a column with no heading"
  unmatched_meaning    | "one of its meanings has no counterpart with the same subject"

  // Only in a file of verdicts
  unknown_verdict      | "its verdict isn't yes or no"
  verdict_without_term | "its verdict needs a term in each language"
}

// Fails if the cell has a character that no term or subject may have.
pub fn check_characters(cell: Str) {
  if terms.has_control_character(cell) { fail LineProblem.control_character }
  if cell.has('\t') { fail LineProblem.quoted_tab }
}
