// A verdict names an abbreviation by its start, since its cell may not show where that ends.
//
// A comma may be in the abbreviation's own brackets, or between it and the next. And older
// glossaries cut an abbreviation short at a separator, so they have "act (Art. 5(1)" for
// "act (Art. 5(1,2))". A verdict on such a row still has to count, or a rejected pair would return.
import ./notes
import ./terms { Spelling }

// The key of a whole abbreviation, or of what comes before a separator in it.
pub data AbbreviationStart { key: Text }

// Reads the first abbreviation in a pair of brackets. A glossary puts a comma between them.
pub fn AbbreviationStart.of(note: Str) -> AbbreviationStart {
  AbbreviationStart { key: Spelling.of(note.cut_text(", ").0).key }
}

pub fn AbbreviationStart.fits(self, short: Spelling) -> Bool {
  for at, c in short.text.bytes {
    if notes.item_breaks.has(c) and Spelling.of(short.text[..at]).key == @key { return true }
  }

  short.key == @key
}

// Returns each way to part the text into a name and an abbreviation in brackets at its end. Every
// " (" is tried, since the brackets of one that was cut short don't balance.
pub fn partings(text: Str) -> List<(Str, AbbreviationStart)> {
  inside = text.strip_suffix(")") else return []
  var found = List<(Str, AbbreviationStart)>()
  for at in 0..inside.size {
    note = inside.bytes[at..].strip_prefix(" (") else continue
    found.push((inside[..at], AbbreviationStart.of(inside[inside.size - note.size..])))
  }

  found
}
