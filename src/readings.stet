// Works out which term a verdict's cell means.
//
// A list's reader can't do that alone. A glossary writes "alv" in the same round brackets that a
// list has for a subject, and the brackets of "Article 5 (2)" may be part of the term.
import ./brackets
import ./cells { Meaning }
import ./notes
import ./terms { Spelling, Term }

// The term that has this key. If there's an `abbreviation`, the term also has to go by that key.
pub data Reading { key: Text, abbreviation: Text? = none }

pub fn Reading.fits(self, term: Term) -> Bool {
  claim result == (term.name.key == @key and has_abbreviation_of(self, term))

  if @abbreviation is some(key) and not term.abbreviations.any(short => is_key_for(key, short)) {
    return false
  }

  term.name.key == @key
}

// The term has the reading's abbreviation, if the reading asks for one.
pub spec fn has_abbreviation_of(reading: Reading, term: Term) -> Bool {
  opaque
  if reading.abbreviation is some(key) {
    any short in term.abbreviations { is_key_for(key, short) }
  }
}

// The key may stop at a separator in the abbreviation's own brackets. `first_key` stops at one, and
// so did older glossaries, whose verdicts still count.
fn is_key_for(key: Str, short: Spelling) -> Bool {
  for at, c in short.text.bytes {
    if notes.item_breaks.has(c) and Spelling.of(short.text[..at]).key == key { return true }
  }

  short.key == key
}

// Returns each term that the cell may mean. `as_listed` is what it would mean in a list. This
// doesn't depend on the lists, so adding one can't turn a verdict away from its row.
pub fn of(cell: Str, as_listed: [Meaning]) -> List<Reading> {
  plain = terms.normalize(cell)
  var found = as_written(plain)
  [meaning] = as_listed else return found
  [term] = meaning.terms else return found

  // "ECB (European Central Bank)" means the full form, but "EC (EEC)" is how a glossary writes EC.
  edit bare = found[found.size - 1]
  if term.has_abbreviation(bare.key) and cut_brackets(plain) is some((_, note)) {
    if terms.is_in_capitals(first_key(note)) { return found }
    bare.abbreviation = first_key(note)
  }

  found.push_unique(Reading { key: term.name.key })
  found
}

// Returns each term that a glossary may have written in a cell that no list could have. Brackets
// inside brackets can lead to one, and older glossaries have "act (Art. 5(1)" for "Art. 5(1,2)".
pub fn of_garbled(cell: Str) -> List<Reading> {
  plain = terms.normalize(cell)
  var found = as_written(plain)
  inside = plain.strip_suffix(")") else return found
  for at in 0..inside.size {
    note = inside.bytes[at..].strip_prefix(" (") else continue
    abbreviation = first_key(inside[inside.size - note.size..])
    found.append(as_written(inside[..at]).map(name => Reading { ..name, abbreviation }))
  }

  found
}

// Reads the whole text as a term, and then what's left as each pair of brackets comes off its end.
fn as_written(text: Str) -> List<Reading> {
  var found = List<Reading>(), rest = text, abbreviation: Text? = none
  loop {
    found.push(Reading { key: Spelling.of(rest).key, abbreviation })
    (before, note) = cut_brackets(rest) else return found
    if is_number(note) { abbreviation = first_key(note) }
    rest = before
  }
}

// Splits "banco (m)" into "banco" and "m". A glossary puts a space before any brackets that it
// adds.
fn cut_brackets(text: Str) -> (Str, Str)? {
  open = try brackets.opening(text)
  (try text[..open].strip_suffix(" "), text[open + 1..text.size - 1])
}

fn is_number(note: Str) -> Bool {
  terms.has_letter_or_digit(note) and not terms.has_letter(note)
}

// A glossary puts a comma between a term's abbreviations.
fn first_key(note: Str) -> Text { Spelling.of(note.cut_text(", ").0).key }
