// Splits a cell into its synonyms, and takes the notes out of each one's words.
import unicode
import ./brackets
import ./lines { LineProblem }
import ./notes
import ./subjects { Subjects }
import ./terms

// A synonym's words, and the notes that have been taken out of them.
pub data Parts {
  words: Text = "",
  square_notes: List<SquareNote> = [],
  round_notes: List<Text> = [],
}

// `at` is where it stood in the words, before the round notes were taken off them.
pub data SquareNote { text: Text, at: Int }

// Makes each space a plain one, and drops the invisible marks that could hide a note or a
// separator. Those that follow a character outside ASCII stay, since they may change how it's
// drawn.
pub fn as_it_looks(cell: Str) -> Text {
  var plain = ""
  for c in cell.chars {
    if c.is_space() and c != '\n' {
      plain.push(' ')
    } else if not unicode.is_default_ignorable(c) or not plain.bytes.last_items(1).is_ascii() {
      plain.push_char(c)
    }
  }

  plain
}

// Splits the cell at each separator that's outside brackets.
pub fn split(cell: Str, known: Subjects) -> List<Parts> {
  var synonyms = List<Parts>(), current = Parts {}, start = 0, at = 0
  while at < cell.size {
    if cell[at] is ')' | ']' { fail LineProblem.unbalanced_brackets }
    if cell[at] is '(' | '[' {
      end = brackets.closing(cell, at) else fail LineProblem.unbalanced_brackets
      if cell[at] == '[' {
        current.words.add("{cell[start..at]} ")
        current.square_notes.push(SquareNote { text: cell[at + 1..end], at: current.words.size })
        start = end + 1
      }

      at = end
    } else if is_separator(cell, at) {
      current.words.add(cell[start..at])
      synonyms.push(replace(edit current, Parts {}))
      start = at + 1
    }

    at += 1
  }

  current.words.add(cell[start..])
  synonyms.push(current)
  if synonyms.any(parts => parts.lacks_a_separator(known)) { fail LineProblem.missing_separator }
  for edit parts in synonyms { parts.take_round_notes() }
  synonyms
}

// Commas and slashes are common inside terms, so they only separate where that's plain.
fn is_separator(cell: Str, at: Int) -> Bool {
  match cell[at] {
    ';' | '|' | '\n' => true
    '/' => is_beside_note(cell, at) or (cell.get(at - 1) == ' ' and cell.get(at + 1) == ' ')
    ',' => is_beside_note(cell, at)
    else => false
  }
}

fn is_beside_note(cell: Str, at: Int) -> Bool {
  before = cell[..at].trim_end()
  after = cell[at + 1..].trim_start()
  before.ends_with("]")
    or after.starts_with("[")
    or brackets.last_round_note(before) is not none
    or brackets.first_round_note(after) is not none
}

// Says whether there are several subject notes in square brackets, and one has words on both sides.
// "banco [finance] margem [river]" is two meanings, and not the term "banco margem".
fn Parts.lacks_a_separator(self, known: Subjects) -> Bool {
  if @square_notes.size < 2 { return false }

  var stretches = List<Str>(), start = 0
  for note in @square_notes {
    if subjects.names_in(note.text).all(name => notes.is_grammar_mark(name, known)) { continue }
    stretches.push(@words[start..note.at])
    start = note.at
  }

  if stretches.size < 2 { return false }
  stretches.push(@words[start..])
  stretches.count(stretch => has_words(stretch)) >= 2
}

// Neither a note in round brackets nor punctuation is a word.
pub fn has_words(text: Str) -> Bool {
  var parts = Parts { words: text }
  parts.take_round_notes()
  terms.has_letter_or_digit(parts.words)
}

// Takes the notes in round brackets off both ends of the words. Those in the middle stay, as in
// "Regulation (EU) 2016/679", and so do those of "Article 5 (2)" and "(re)insurance".
fn Parts.take_round_notes(edit self) {
  tidied = terms.tidy(@words)
  var rest = tidied[..]
  while brackets.last_round_note(rest) is some(open) {
    @round_notes.push(rest[open + 1..rest.size - 1])
    rest = rest[..open].trim()
  }

  @round_notes.reverse()
  while brackets.first_round_note(rest) is some(close) {
    @round_notes.push(rest[1..close])
    rest = rest[close + 1..].trim()
  }

  @words = rest
}

// "N/A (not applicable)" is a term with its abbreviation, but a spreadsheet's error never is.
pub fn Parts.is_placeholder(self, known: Subjects) -> Bool {
  if not terms.is_placeholder(@words) { return false }
  own_notes = @round_notes.flat_map(note => notes.separate(note))
  @words.starts_with("#") or not own_notes.any(note => notes.is_full_form_of(note, @words, known))
}
