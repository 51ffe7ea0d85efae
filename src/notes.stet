// Takes apart what a pair of round brackets holds, and says what kind of note each item is.
import ./abbreviations
import ./brackets
import ./subjects { Subjects }
import ./terms

// Notes that say how a word is used in a sentence, and not what it's about.
const grammar_marks: List<Text> = [
  "m", "f", "n", "nt", "mf", "sg", "pl", "mpl", "fpl", "v", "vt", "vi", "adj", "adv", "noun",
  "verb", "to", "the", "se",
]

const abbreviation_mark = "abbr. "

// What parts the things in one pair of round brackets.
pub const item_breaks = ascii_set(",;|[]")

// Returns the notes that one pair of brackets holds. A comma doesn't part them here, as a full form
// may have one.
pub fn separate(text: Str) -> List<Text> {
  split_note(text, c => c != ',').map(note => terms.tidy(note))
}

// A slash parts two subjects, but not "abbr. km/h".
pub fn items_in(note: Str) -> List<Text> {
  split_note(note, c => c == ',').flat_map(item => {
    if item.trim().starts_with(abbreviation_mark) {
      [terms.tidy(item)]
    } else {
      subjects.names_in(item)
    }
  })
}

// Splits at the chosen kinds of `item_breaks`, but never in the brackets of "abbr. Art. 5(1,2)".
fn split_note(text: Str, splits_at: fn(u8) -> Bool) -> List<Str> {
  var parts = List<Str>(), part_start = 0, item_start = 0, at = 0
  while at < text.size {
    if item_breaks.has(text[at]) {
      item_start = at + 1
      if splits_at(text[at]) { parts.push(text[replace(edit part_start, item_start)..at]) }
    } else if text[at] == '('
        and text[item_start..at].trim_start().starts_with(abbreviation_mark)
        and brackets.closing(text, at) is some(close) {
      at = close
    }

    at += 1
  }

  parts.push(text[part_start..])
  parts
}

// Returns the "alv" of "abbr. alv".
pub fn marked_abbreviation(item: Str) -> Str? { item.strip_prefix(abbreviation_mark) }

// In capitals, "PL" and "SE" are more likely to be countries.
pub fn is_grammar_mark(note: Str, known: Subjects) -> Bool {
  grammar_marks.has(subjects.key(note)) and not terms.is_in_capitals(note) and not known.has(note)
}

pub fn is_full_form_of(note: Str, name: Str, known: Subjects) -> Bool {
  abbreviations.stands_for(name, note) and not items_in(note).any(item => {
    known.has(item) or is_grammar_mark(item, known) or item.starts_with(abbreviation_mark)
  })
}
