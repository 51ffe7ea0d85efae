// Reads a term cell into its meanings. `unpack` has the steps, and each of those is a module.
import unicode
import ./abbreviations
import ./brackets
import ./label_scope
import ./labels { Labels }
import ./lines { LineProblem }
import ./separators
import ./subjects { Subjects }
import ./synonyms
import ./terms { Term }
import ./tsv

// The synonyms in a cell that have the same labels.
pub data Meaning { labels: Labels, terms: List<Term> }

pub spec fn meanings_in(cell: Str, other_cell: Str, known: Subjects) -> List<Meaning> {
  opaque
  if unpack_beside(cell, other_cell, known) returns meanings { meanings } else { [] }
}

// Returns the cell's meanings, or fails with the reason to skip its line.
pub fn read(cell: Str, other_cell: Str, known: Subjects) -> List<Meaning> {
  claim if succeeds {
    result.size > 0
      and unpack_beside(cell, other_cell, known) returns meanings
      and meanings == result
  }

  claim if succeeds { result == meanings_in(cell, other_cell, known) }

  check(cell)
  meanings = unpack_beside(cell, other_cell, known)
  if meanings.is_empty() { fail LineProblem.missing_term }
  meanings
}

// Fails if the cell can't be used, however it's unpacked.
pub fn check(cell: Str) {
  lines.check_characters(cell)
  if tsv.is_ditto_mark(cell) or has_ditto_subject(cell) { fail LineProblem.ditto_mark }
}

// Unpacks one of a line's two cells, which may borrow an abbreviation from the other, as
// "Maailman kauppajärjestö (WTO)" does from "World Trade Organization (WTO)".
pub fn unpack_beside(cell: Str, other_cell: Str, known: Subjects) -> List<Meaning> {
  // Most cells can't borrow, and it would double the work to look.
  may_borrow = cell.cut('(').1 is some(rest) and rest.char_list().any(c => unicode.is_upper(c))
  unpack(cell, known, if may_borrow { abbreviations_to_lend(other_cell, known) } else { [] })
}

// Returns what the cell has in square brackets.
pub fn square_notes(cell: Str, known: Subjects) -> List<Text> {
  if not cell.has('[') { return [] }

  // A fault in the cell is reported when it's unpacked.
  split = separators.split(separators.as_it_looks(cell), known) catch _ { return [] }
  split.flat_map(parts => parts.square_notes.map(note => note.text))
}

// Says whether a subject in square brackets is a ditto mark, even if those are inside round ones.
fn has_ditto_subject(cell: Str) -> Bool {
  var rest = cell
  while rest.find('[') is some(open) and brackets.closing(rest, open) is some(close) {
    if subjects.has_ditto_mark(rest[open + 1..close]) { return true }
    rest = rest[close + 1..]
  }

  false
}

// Says whether the cell has a placeholder, and no other term.
pub fn has_only_placeholder(cell: Str, known: Subjects) -> Bool {
  // Most cells can't have one, and it would double the work to look.
  if not cell.has('#') and not cell.has('/') { return false }
  if terms.is_placeholder(cell) { return true }

  // A fault in the cell is reported when it's unpacked.
  split = separators.split(separators.as_it_looks(cell), known) catch _ { return false }
  split.any(parts => parts.is_placeholder(known))
    and split.all(parts => parts.is_placeholder(known) or not separators.has_words(parts.words))
}

fn abbreviations_to_lend(cell: Str, known: Subjects) -> List<Text> {
  // A fault in this cell is reported when its own turn comes.
  meanings = unpack(cell, known) catch _ { return [] }
  abbreviations.keys_to_lend(meanings.flat_map(meaning => meaning.terms))
}

// Returns the cell's meanings, which are none if it has no term.
fn unpack(written: Str, known: Subjects, borrowed: [Text] = []) -> List<Meaning> {
  cell = separators.as_it_looks(written)
  var found = synonyms.of(separators.split(cell, known), known, borrowed)
  label_scope.spread(edit found, cell, known)

  var by_labels = Map<Labels, List<Term>>()
  for synonym in found {
    term = synonym.term else continue
    by_labels.get_or_insert(synonym.labels, []).push(term)
  }

  // In "banco [finance]; [river]", the last label may be banco's, or that of a missing translation.
  for synonym in found {
    if synonym.term is none and by_labels.size > 0 and not by_labels.has(synonym.labels) {
      fail LineProblem.label_without_term
    }
  }

  by_labels.map((labels, terms) => Meaning { labels, terms: abbreviations.attach(terms) })
}
