// Makes a term and its labels of each synonym's words and notes.
import ./abbreviations
import ./labels { Labels }
import ./notes
import ./separators { Parts }
import ./subjects { Subjects }
import ./terms { Spelling, Term }

// What stands between two separators. It has no term if it's only a note, as in "bank; [finance]".
pub data Synonym { term: Term?, labels: Labels }

pub fn Synonym.is_labeled(self) -> Bool { @labels.size > 0 }

// `borrowed` has the keys of capitals that are an abbreviation here even if they don't spell their
// term.
pub fn of(split: [Parts], known: Subjects, borrowed: [Text]) -> List<Synonym> {
  rejoin_notes(split, known, borrowed).map(parts => interpret(parts, known, borrowed))
}

// An abbreviation or a grammar mark that stands by itself belongs to the synonym before it.
fn rejoin_notes(synonyms: [Parts], known: Subjects, borrowed: [Text]) -> List<Parts> {
  var joined = List<Parts>()
  for parts in synonyms {
    if parts.words.is_empty()
        and joined.last() is some(before)
        and not has_subject_for(parts, before.words, known, borrowed) {
      joined[joined.size - 1].round_notes.extend(parts.round_notes)
    } else {
      joined.push(parts)
    }
  }

  joined
}

fn has_subject_for(lone_notes: Parts, words: Str, known: Subjects, borrowed: [Text]) -> Bool {
  interpret(Parts { ..lone_notes, words }, known, borrowed).labels.size > 0
}

// Decides what each note is. One that could be a subject is taken for one, since a wrong label only
// keeps entries apart, where a missed one could join two meanings.
fn interpret(parts: Parts, known: Subjects, borrowed: [Text]) -> Synonym {
  var name = parts.words, shorts = List<Text>(), others = List<Text>()
  for note in parts.round_notes.flat_map(text => notes.separate(text)) {
    if notes.is_full_form_of(note, name, known) {
      shorts.push(replace(edit name, note))
      continue
    }

    for item in notes.items_in(note) {
      if notes.marked_abbreviation(item) is some(short) {
        shorts.push(short)
      } else if (abbreviations.stands_for(item, name) or abbreviations.is_borrowed(item, borrowed))
          and not known.has(item) {
        shorts.push(item)
      } else {
        others.push(item)
      }
    }
  }

  for note in parts.square_notes { others.append(subjects.names_in(note.text)) }
  var spelling = Spelling.of(name), subject_names = List<Text>()
  for item in others {
    if notes.is_grammar_mark(item, known) {
      spelling.text.add(" ({item})")
    } else {
      subject_names.push(item)
    }
  }

  if not terms.has_letter_or_digit(spelling.key) {
    return Synonym { term: none, labels: known.labels(subject_names) }
  }

  var term = Term { name: spelling }
  for short in shorts { term.add_abbreviation(Spelling.of(short)) }
  Synonym { term, labels: known.labels(subject_names) }
}
