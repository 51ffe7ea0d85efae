// Reads a colleague's term list into entries.
import ./cells { Meaning }
import ./headings { Column }
import ./labels { Labels }
import ./languages { Language }
import ./lines { Citation, LineProblem, SkippedLine }
import ./own_output
import ./subjects { Subjects }
import ./terms { Term }
import ./tsv { Row, RunOn, Sheet }

// An entry's synonyms in one of its languages.
pub data Side { language: Language, terms: List<Term> }

// One meaning on one line of a list.
pub data Entry { citation: Citation, labels: Labels, from: Side, to: Side }

pub type TermList {
  pub readonly file: Text,
  pub readonly from: Language,
  pub readonly to: Language,
  pub readonly entries: List<Entry> = [],
  pub readonly skipped: List<SkippedLine> = [],
  pub readonly unknown_columns: List<Text> = [],
  pub readonly run_ons: List<RunOn> = [],
}
  claim @from != @to
  claim every entry in @entries {
    entry.citation.file == @file and entry.from.language == @from and entry.to.language == @to
  }
  claim every line in @skipped { line.citation.file == @file }

pub table ListProblem | message: Str {
  no_header           | "its first line has to name two languages with a tab between them, such as fi and en"
  own_output          | "it was written by this program, and its inferred pairs would pass for direct ones"
  has_verdicts        | "it has a verdict column, so it isn't a list. To use it, name it with --verdicts"
  one_language        | "its first two columns are in the same language"
}

// The entry's terms are those of one meaning in each of the row's first two cells.
spec fn is_read_from(entry: Entry, row: Row, known: Subjects) -> Bool {
  entry.citation.line == row.line
    and row.cells.size >= 2
    and is_in_cell(entry.from, row.cells[0], row.cells[1], known)
    and is_in_cell(entry.to, row.cells[1], row.cells[0], known)
}

spec fn is_in_cell(side: Side, cell: Str, other_cell: Str, known: Subjects) -> Bool {
  opaque
  cells.unpack_beside(cell, other_cell, known) returns meanings
    and any meaning in meanings { meaning.terms == side.terms }
}

spec fn accounts_for(list: TermList, row: Row, known: Subjects) -> Bool {
  has_every_meaning(list.entries, row, known)
    or (any line in list.skipped { line.citation.line == row.line })
}

// Each meaning in the row's first two cells is a side of an entry that cites the row.
spec fn has_every_meaning(entries: [Entry], row: Row, known: Subjects) -> Bool {
  (any entry in entries { entry.citation.line == row.line })
    and row.cells.size >= 2
    and (every meaning in cells.meanings_in(row.cells[0], row.cells[1], known) {
      any entry in entries {
        entry.citation.line == row.line and entry.from.terms == meaning.terms
      }
    })
    and every meaning in cells.meanings_in(row.cells[1], row.cells[0], known) {
      any entry in entries {
        entry.citation.line == row.line and entry.to.terms == meaning.terms
      }
    }
}

// Fails if the file isn't a term list. A line that can't be used is only skipped.
pub fn read(take whole: Sheet, known: Subjects) -> TermList {
  claim if succeeds { result.file == (old whole).file }

  // Each entry cites the row that it came from.
  claim if succeeds {
    rows = without_comments(old whole, known).rows
    every entry in result.entries {
      any at in 1..rows.size { is_read_from(entry, rows[at], known) }
    }
  }

  // No row below the header is dropped in silence, and nor is one of its meanings.
  claim if succeeds {
    rows = without_comments(old whole, known).rows
    every at in 1..rows.size { accounts_for(result, rows[at], known) }
  }

  Sheet { file, rows, run_ons } = without_comments(whole, known)
  header = rows.first() else fail ListProblem.no_header

  // If a file of verdicts were read as a list, its rejected pairs would turn direct.
  if headings.has_verdict_column(header) { fail ListProblem.has_verdicts }
  if own_output.was_written_by_us(header, rows[1..]) { fail ListProblem.own_output }
  [first, second, ..] = header.cells else fail ListProblem.no_header
  from = languages.parse(first) else fail ListProblem.no_header
  to = languages.parse(second) else fail ListProblem.no_header
  if from == to { fail ListProblem.one_language }

  var list = TermList { file, from, to, run_ons }
  others = header.cells[2..]
  columns = others.map(heading => headings.column_for(heading))
  list.unknown_columns = others.filter(heading => headings.column_for(heading) == :unknown)

  for done, row in rows[1..] {
    // Each entry so far cites the row that it came from.
    invariant every entry in list.entries {
      any at in 1..rows.size { is_read_from(entry, rows[at], known) }
    }

    invariant every at in 1..done + 1 { accounts_for(list, rows[at], known) }

    citation = Citation { file, line: row.line }
    entries = list.read_row(row, columns, citation, known) catch problem {
      list.skipped.push(SkippedLine { citation, problem })
      continue
    }

    list.entries.append(entries)
  }

  list
}

// A placeholder such as #¡REF! starts like a comment, but its row is kept, so that it's named as
// skipped.
fn without_comments(take sheet: Sheet, known: Subjects) -> Sheet {
  sheet.without_comments(
    except: row => row.cells.size > 1 and cells.has_only_placeholder(row.cells[0], known)
  )
}

fn TermList.read_row(
  self,
  row: Row,
  columns: [Column],
  citation: Citation,
  known: Subjects,
) -> List<Entry> {
  proved require citation.line == row.line
  claim if succeeds {
    result.size > 0 and every entry in result {
      entry.citation == citation and entry.from.language == @from and entry.to.language == @to
    }
  }

  claim if succeeds {
    every entry in result { is_read_from(entry, row, known) }
  }

  claim if succeeds { has_every_meaning(result, row, known) }

  [from_cell, to_cell, ..] = row.cells else fail LineProblem.missing_term
  if cells.has_only_placeholder(from_cell, known) or cells.has_only_placeholder(to_cell, known) {
    fail LineProblem.placeholder
  }

  from_meanings = cells.read(from_cell, to_cell, known)
  to_meanings = cells.read(to_cell, from_cell, known)
  row_labels = known.labels(subject_names(row.cells[2..], columns))

  match_meanings(from_meanings, to_meanings).map(((from, to)) => {
    var own = from.labels + to.labels
    own.extend(row_labels)
    own.retain(name => {
      not marks_a_rival(name, from, from_meanings) and not marks_a_rival(name, to, to_meanings)
    })

    Entry {
      citation,
      labels: labels.of(own),
      from: Side { language: @from, terms: from.terms },
      to: Side { language: @to, terms: to.terms },
    }
  })
}

// Says whether a label is what sets another meaning in the cell apart from this one. The rest of
// the line may name the subjects of both, and they would be joined if each took them all.
fn marks_a_rival(name: Text, meaning: Meaning, cell: [Meaning]) -> Bool {
  not meaning.labels.has(name)
    and cell.any(other => other.labels.has(name) and labels.conflict(meaning.labels, other.labels))
}

fn subject_names(row_cells: [Text], columns: [Column]) -> List<Text> {
  var found = List<Text>()
  for at, cell in row_cells {
    match columns.get(at) {
      some(:subject) => {
        subjects.check_cell(cell)
        found.append(subjects.names_in(cell))
      }
      some(:note | :unknown) => {}
      // It may be a subject, and the entry could join the wrong meaning without it.
      some(:unnamed) | none => if not cell.is_blank() { fail LineProblem.extra_cell }
    }
  }

  found
}

// Two cells that each have one meaning translate each other, whatever their labels. Where a cell
// has several, the labels say which goes with which.
fn match_meanings(from: [Meaning], to: [Meaning]) -> List<(Meaning, Meaning)> {
  claim if succeeds and from.size > 0 { result.size > 0 }
  claim if succeeds {
    every (a, b) in result { from.has(a) and to.has(b) }
  }

  claim if succeeds {
    (every a in from {
      any pair in result { pair.0 == a }
    })
      and every b in to {
        any pair in result { pair.1 == b }
      }
  }

  if from.size == 1 and to.size == 1 { return [(from[0], to[0])] }
  if not all_have_counterparts(from, to) or not all_have_counterparts(to, from) {
    fail LineProblem.unmatched_meaning
  }

  agreeing(from, to)
}

fn agreeing(from: [Meaning], to: [Meaning]) -> List<(Meaning, Meaning)> {
  claim every (a, b) in result { from.has(a) and to.has(b) }
  claim every a in from {
    every b in to { labels.conflict(a.labels, b.labels) or result.has((a, b)) }
  }

  from.flat_map(a => to.filter(b => not labels.conflict(a.labels, b.labels)).map(b => (a, b)))
}

fn all_have_counterparts(meanings: [Meaning], others: [Meaning]) -> Bool {
  meanings.all(a => others.any(b => not labels.conflict(a.labels, b.labels)))
}
