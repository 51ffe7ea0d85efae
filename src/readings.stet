// Works out which term a verdict's cell means.
//
// A list's reader can't do that alone. A glossary writes "alv" in the same round brackets that a
// list has for a subject, and the brackets of "Article 5 (2)" may be part of the term.
import ./abbreviation_starts { AbbreviationStart }
import ./brackets
import ./cells { Meaning }
import ./terms { Spelling, Term }

// The term that has this key. If there's an `abbreviation`, the term also has to have one that
// fits.
pub data Reading { key: Text, abbreviation: AbbreviationStart? = none }

pub fn Reading.fits(self, term: Term) -> Bool {
  claim result == (term.name.key == @key and has_abbreviation_of(self, term))

  if @abbreviation is some(start) and not term.abbreviations.any(short => start.fits(short)) {
    return false
  }

  term.name.key == @key
}

// The term has the reading's abbreviation, if the reading asks for one.
pub spec fn has_abbreviation_of(reading: Reading, term: Term) -> Bool {
  opaque
  if reading.abbreviation is some(start) {
    any short in term.abbreviations { start.fits(short) }
  }
}

// Returns each term that the cell may mean. `as_listed` is what it would mean in a list. This
// doesn't depend on the lists, so adding one can't turn a verdict away from its row.
pub fn of(cell: Str, as_listed: [Meaning]) -> List<Reading> {
  plain = terms.normalize(cell)
  var found = as_written(plain)
  [meaning] = as_listed else return found
  [term] = meaning.terms else return found

  // "ECB (European Central Bank)" means the full form, but "EC (EEC)" is how a glossary writes EC.
  edit bare = found[found.size - 1]
  if term.has_abbreviation(bare.key) and cut_brackets(plain) is some((_, note)) {
    if terms.is_in_capitals(AbbreviationStart.of(note).key) { return found }
    bare.abbreviation = AbbreviationStart.of(note)
  }

  found.push_unique(Reading { key: term.name.key })
  found
}

// Returns each term that a glossary may have written in a cell that no list could have. Brackets
// inside brackets can lead to one.
pub fn of_garbled(cell: Str) -> List<Reading> {
  plain = terms.normalize(cell)
  var found = as_written(plain)
  for (name, abbreviation) in abbreviation_starts.partings(plain) {
    found.append(as_written(name).map(reading => Reading { ..reading, abbreviation }))
  }

  found
}

// Reads the whole text as a term, and then what's left as each pair of brackets comes off its end.
fn as_written(text: Str) -> List<Reading> {
  var found = List<Reading>(), rest = text, abbreviation: AbbreviationStart? = none
  loop {
    found.push(Reading { key: Spelling.of(rest).key, abbreviation })
    (before, note) = cut_brackets(rest) else return found
    if is_number(note) { abbreviation = AbbreviationStart.of(note) }
    rest = before
  }
}

// Splits "banco (m)" into "banco" and "m". A glossary puts a space before any brackets that it
// adds.
fn cut_brackets(text: Str) -> (Str, Str)? {
  open = try brackets.opening(text)
  (try text[..open].strip_suffix(" "), text[open + 1..text.size - 1])
}

fn is_number(note: Str) -> Bool {
  terms.has_letter_or_digit(note) and not terms.has_letter(note)
}
