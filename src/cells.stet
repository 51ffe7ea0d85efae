// Takes a cell apart into its synonyms, their abbreviations and their subject notes.
import unicode
import ./abbreviations
import ./brackets
import ./labels { Labels }
import ./lines { LineProblem }
import ./notes
import ./separators { Parts }
import ./subjects { Subjects }
import ./terms { Spelling, Term }
import ./tsv

// The synonyms in a cell that have the same labels.
pub data Meaning { labels: Labels, terms: List<Term> }

// What stands between two separators. It has no term if it's only a note, as in "bank; [finance]".
type Synonym { term: Term?, labels: Labels }

pub spec fn meanings_in(cell: Str, other_cell: Str, known: Subjects) -> List<Meaning> {
  opaque
  if unpack_beside(cell, other_cell, known) returns meanings { meanings } else { [] }
}

// Returns the cell's meanings, or fails with the reason to skip its line.
pub fn read(cell: Str, other_cell: Str, known: Subjects) -> List<Meaning> {
  claim if succeeds {
    result.size > 0
      and unpack_beside(cell, other_cell, known) returns meanings
      and meanings == result
  }

  claim if succeeds { result == meanings_in(cell, other_cell, known) }

  check(cell)
  meanings = unpack_beside(cell, other_cell, known)
  if meanings.is_empty() { fail LineProblem.missing_term }
  meanings
}

// Fails if the cell can't be used, however it's unpacked.
pub fn check(cell: Str) {
  lines.check_characters(cell)
  if tsv.is_ditto_mark(cell) or has_ditto_subject(cell) { fail LineProblem.ditto_mark }
}

// Unpacks one of a line's two cells, which may borrow an abbreviation from the other, as
// "Maailman kauppajärjestö (WTO)" does from "World Trade Organization (WTO)".
pub fn unpack_beside(cell: Str, other_cell: Str, known: Subjects) -> List<Meaning> {
  // Most cells can't borrow, and it would double the work to look.
  may_borrow = cell.cut('(').1 is some(rest) and rest.char_list().any(c => unicode.is_upper(c))
  unpack(cell, known, if may_borrow { abbreviations_to_lend(other_cell, known) } else { [] })
}

// Returns what the cell has in square brackets.
pub fn square_notes(cell: Str, known: Subjects) -> List<Text> {
  if not cell.has('[') { return [] }

  // A fault in the cell is reported when it's unpacked.
  synonyms = separators.split(separators.as_it_looks(cell), known) catch _ { return [] }
  synonyms.flat_map(parts => parts.square_notes.map(note => note.text))
}

// Says whether a subject in square brackets is a ditto mark, even if those are inside round ones.
fn has_ditto_subject(cell: Str) -> Bool {
  var rest = cell
  while rest.find('[') is some(open) and brackets.closing(rest, open) is some(close) {
    if subjects.has_ditto_mark(rest[open + 1..close]) { return true }
    rest = rest[close + 1..]
  }

  false
}

// Says whether the cell has a placeholder, and no other term.
pub fn has_only_placeholder(cell: Str, known: Subjects) -> Bool {
  // Most cells can't have one, and it would double the work to look.
  if not cell.has('#') and not cell.has('/') { return false }
  if terms.is_placeholder(cell) { return true }

  // A fault in the cell is reported when it's unpacked.
  synonyms = separators.split(separators.as_it_looks(cell), known) catch _ { return false }
  synonyms.any(parts => parts.is_placeholder(known))
    and synonyms.all(parts => parts.is_placeholder(known) or not separators.has_words(parts.words))
}

fn abbreviations_to_lend(cell: Str, known: Subjects) -> List<Text> {
  // A fault in this cell is reported when its own turn comes.
  meanings = unpack(cell, known) catch _ { return [] }
  abbreviations.keys_to_lend(meanings.flat_map(meaning => meaning.terms))
}

// Returns the cell's meanings, which are none if it has no term. `borrowed` has the keys of
// capitals that are an abbreviation here even if they don't spell their term.
fn unpack(written: Str, known: Subjects, borrowed: [Text] = []) -> List<Meaning> {
  cell = separators.as_it_looks(written)
  var synonyms = rejoin_notes(separators.split(cell, known), known, borrowed)
    .map(parts => interpret(parts, known, borrowed))

  label_abbreviations(edit synonyms)

  // A label covers the unlabeled synonyms before it, or after it if this cell puts labels first.
  if starts_with_label(cell, synonyms[0].labels, known) { carry_labels(edit synonyms) }
  synonyms.reverse()
  carry_labels(edit synonyms)
  synonyms.reverse()
  carry_labels(edit synonyms)

  var by_labels = Map<Labels, List<Term>>()
  for synonym in synonyms {
    term = synonym.term else continue
    by_labels.get_or_insert(synonym.labels, []).push(term)
  }

  // In "banco [finance]; [river]", the last label may be banco's, or that of a missing translation.
  for synonym in synonyms {
    if synonym.term is none and by_labels.size > 0 and not by_labels.has(synonym.labels) {
      fail LineProblem.label_without_term
    }
  }

  by_labels.map((labels, terms) => Meaning { labels, terms: abbreviations.attach(terms) })
}

// Says whether one of the first synonym's labels comes before its words.
fn starts_with_label(cell: Str, first_labels: Labels, known: Subjects) -> Bool {
  var rest = cell.trim()
  while rest.get(0) is some('(' | '[') and brackets.closing(rest, 0) is some(close) {
    names = subjects.names_in(rest[..close])
    if known.labels(names).any(label => first_labels.has(label)) { return true }
    rest = rest[close + 1..].trim()
  }

  false
}

// An abbreviation or a grammar mark that stands by itself belongs to the synonym before it.
fn rejoin_notes(synonyms: [Parts], known: Subjects, borrowed: [Text]) -> List<Parts> {
  var joined = List<Parts>()
  for parts in synonyms {
    if parts.words.is_empty()
        and joined.last() is some(before)
        and not has_subject_for(parts, before.words, known, borrowed) {
      joined[joined.size - 1].round_notes.extend(parts.round_notes)
    } else {
      joined.push(parts)
    }
  }

  joined
}

fn has_subject_for(lone_notes: Parts, words: Str, known: Subjects, borrowed: [Text]) -> Bool {
  interpret(Parts { ..lone_notes, words }, known, borrowed).labels.size > 0
}

// Decides what each note is. One that could be a subject is taken for one, since a wrong label only
// keeps entries apart, where a missed one could join two meanings.
fn interpret(parts: Parts, known: Subjects, borrowed: [Text]) -> Synonym {
  var name = parts.words, shorts = List<Text>(), others = List<Text>()
  for note in parts.round_notes.flat_map(text => notes.separate(text)) {
    if notes.is_full_form_of(note, name, known) {
      shorts.push(replace(edit name, note))
      continue
    }

    for item in notes.items_in(note) {
      if notes.marked_abbreviation(item) is some(short) {
        shorts.push(short)
      } else if (abbreviations.stands_for(item, name) or abbreviations.is_borrowed(item, borrowed))
          and not known.has(item) {
        shorts.push(item)
      } else {
        others.push(item)
      }
    }
  }

  for note in parts.square_notes { others.append(subjects.names_in(note.text)) }
  var spelling = Spelling.of(name), subject_names = List<Text>()
  for item in others {
    if notes.is_grammar_mark(item, known) {
      spelling.text.add(" ({item})")
    } else {
      subject_names.push(item)
    }
  }

  if not terms.has_letter_or_digit(spelling.key) {
    return Synonym { term: none, labels: known.labels(subject_names) }
  }

  var term = Term { name: spelling }
  for short in shorts { term.add_abbreviation(Spelling.of(short)) }
  Synonym { term, labels: known.labels(subject_names) }
}

// In "European Commission [politics]; EC", gives EC the labels of the term that it spells, so that
// a later label can't take it away. Other abbreviations may stand between the two.
fn label_abbreviations(edit synonyms: [Synonym]) {
  var name_before = "", labels_before: Labels = []
  for at in 0..synonyms.size {
    has_label_next = synonyms.get(at + 1) is some(next) and next.term is none and next.labels != []
    edit synonym = synonyms[at]
    if synonym.term is some(term) {
      is_short = abbreviations.is_bare(term) and not name_before.is_empty()
      if is_short and synonym.labels.is_empty() {
        if not has_label_next and abbreviations.spells(term.name.key, name_before) {
          synonym.labels = labels_before
        }
      } else if not is_short or labels_before.size > 0 {
        name_before = term.name.key
        labels_before = []
      }
    }

    // A term's label may come later, as in "bank; [finance]" or "bank; BK [finance]".
    if synonym.labels.size > 0 { labels_before = synonym.labels }
  }
}

// Gives each unlabeled synonym the labels of the one before it.
fn carry_labels(edit synonyms: [Synonym]) {
  for at in 1..synonyms.size {
    if synonyms[at].labels.is_empty() { synonyms[at].labels = synonyms[at - 1].labels }
  }
}
