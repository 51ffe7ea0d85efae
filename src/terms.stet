// Terms, their abbreviations, and when two of them are the same word.
import unicode

// A longer run of capitals is taken for an ordinary word.
const max_abbreviation_letters = 8

// `text` is what a list wrote, and `key` is what's compared.
pub data Spelling { text: Text, key: Text }

// A term that's only known by its abbreviation has that as its name.
pub data Term { name: Spelling, abbreviations: List<Spelling> = [] }

// Trims the text, and makes each run of whitespace one space.
pub fn tidy(text: Str) -> Text { unicode.words(text).join(" ") }

// Removes the differences that a reader can't see, or wouldn't notice. Case is left alone.
pub fn normalize(text: Str) -> Text {
  var plain = ""
  for c in text.chars {
    match c {
      '’' | '‘' | 'ʼ' => plain.push('\'')
      '\u{2010}' | '\u{2011}' => plain.push('-')
      else => if not unicode.is_default_ignorable(c) { plain.push_char(c) }
    }
  }

  unicode.nfc(tidy(plain))
}

// Says whether this is one short word that's mostly capitals, such as ECB, MiFID or G20.
pub fn is_in_capitals(text: Str) -> Bool {
  chars = text.char_list()
  upper = chars.count(c => unicode.is_upper(c))
  lower = chars.count(c => unicode.is_lower(c))
  digits = chars.count(c => c.is_digit())

  not chars.any(c => c.is_space())
    and upper >= max(lower, 1)
    and upper + digits >= 2
    and upper + lower <= max_abbreviation_letters
}

// An abbreviation keeps its case, since the CAP isn't a cap, and AIDS isn't state aids.
pub fn Spelling.of(written: Str) -> Spelling {
  plain = normalize(written)
  key = if is_in_capitals(plain) { plain.replace(".", "") } else { without_case(plain) }
  Spelling { text: tidy(written), key }
}

// unicode.name_key would turn ß into ss, and so Buße (a fine) into Busse (buses).
fn without_case(text: Str) -> Text {
  parts =
    unicode.fold_simple(text).split_text("ß").map(part => unicode.fold_full(unicode.nfd(part)))
  unicode.nfc(parts.join("ß"))
}

// Says whether this stands for a missing term, as n/a or a spreadsheet's error such as #REF! does.
pub fn is_placeholder(written: Str) -> Bool {
  key = Spelling.of(written).key.lower_ascii()
  key is "n/a" | "#n/a" | "#n/d"
    or (key.starts_with("#") and (key.ends_with("!") or key.ends_with("?")) and not key.has(' '))
}

// Two terms are the same word if they have one name, or if one is just the other's abbreviation.
// A shared abbreviation isn't enough, since EC is both the Commission and the Community.
pub spec fn is_same_word(a: Term, b: Term) -> Bool {
  a.name.key == b.name.key
    or (any short in a.abbreviations { short.key == b.name.key })
    or (any short in b.abbreviations { short.key == a.name.key })
}

// The word is one term's name, and the other has it as its name or as an abbreviation.
pub spec fn is_shared(word: Spelling, a: Term, b: Term) -> Bool {
  (word == a.name and goes_by(b, word.key)) or (word == b.name and goes_by(a, word.key))
}

pub spec fn goes_by(term: Term, key: Str) -> Bool {
  term.name.key == key or any short in term.abbreviations { short.key == key }
}

// Returns the spelling that makes the two terms the same word.
pub fn shared_spelling(a: Term, b: Term) -> Spelling? {
  claim (result is not none) == is_same_word(a, b)
  claim if result is some(word) { is_shared(word, a, b) }

  if a.name.key == b.name.key or b.has_abbreviation(a.name.key) { return a.name }
  if a.has_abbreviation(b.name.key) { b.name } else { none }
}

pub fn Term.has_abbreviation(self, key: Str) -> Bool {
  @abbreviations.any(short => short.key == key)
}

pub fn Term.add_abbreviation(edit self, short: Spelling) {
  claim @name == old @name
  claim goes_by(self, short.key)

  if short.key != @name.key and not @has_abbreviation(short.key) { @abbreviations.push(short) }
}

pub fn Term.text(self) -> Text {
  if @abbreviations.is_empty() { return @name.text }
  "{@name.text} ({@abbreviations.map(short => short.text).join(", ")})"
}

pub fn is_letter_or_digit(c: Char) -> Bool { unicode.is_letter(c) or unicode.is_digit(c) }
pub fn has_letter(text: Str) -> Bool { text.char_list().any(c => unicode.is_letter(c)) }
pub fn has_letter_or_digit(text: Str) -> Bool { text.char_list().any(c => is_letter_or_digit(c)) }

// Whitespace becomes a space and invisible marks are harmless, but the rest could upset a terminal.
pub fn has_control_character(text: Str) -> Bool {
  for c in text.chars {
    if c is '\0'..='\u{1f}' | '\u{7f}'..='\u{9f}' and not c.is_space() { return true }
  }

  false
}
