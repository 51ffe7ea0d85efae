// Which capitals are an abbreviation, and which term each belongs to.
import text_search
import unicode
import ./terms { Spelling, Term }

// A subject may well spell a shorter term by chance, as IT does "interface".
const min_words_to_lend = 3

// Says whether the term is only an abbreviation, with no full form.
pub fn is_bare(term: Term) -> Bool {
  term.abbreviations.is_empty() and terms.is_in_capitals(term.name.key)
}

// Capitals have to spell the term, so that "rate of return (ECON)" has a subject.
pub fn stands_for(short: Str, name: Str) -> Bool {
  terms.is_in_capitals(short) and spells(short, name)
}

// Says whether the short form's letters come in order in the name, from the start of a word. The
// start of a single word doesn't count, since subjects are clipped that way, as in "financing
// (FIN)".
pub fn spells(short: Str, name: Str) -> Bool {
  letters = words_of(short).join("")
  words = words_of(name)
  if words.size == 1 and words[0].starts_with(letters) { return false }

  wanted = letters.char_list()
  var found = 0
  for word in words {
    for at, c in word.char_list() {
      if wanted.get(found) == c and (found > 0 or at == 0) { found += 1 }
    }
  }

  found == wanted.size
}

// Returns the runs of letters and digits, in lower case and without accents.
fn words_of(text: Str) -> List<Text> {
  folded = text_search.fold(terms.normalize(text))
  unicode
    .split_where(folded, c => not terms.is_letter_or_digit(c))
    .filter(word => not word.is_empty())
    .map(word => copy word)
}

// Reads "European Commission; EC" as "European Commission (EC)". An abbreviation goes with the
// synonym before it, unless it only spells another.
pub fn attach(synonyms: [Term]) -> List<Term> {
  var full = synonyms.filter(term => not is_bare(term)), passed = 0
  if full.is_empty() { return copy synonyms }

  for term in synonyms {
    if not is_bare(term) {
      passed += 1
      continue
    }

    var owner = max(passed - 1, 0)
    if not spells(term.name.key, full[owner].name.key) {
      owner = full.find_where(other => spells(term.name.key, other.name.key)) else owner
    }

    full[owner].add_abbreviation(term.name)
  }

  full
}

// Returns the keys of the abbreviations that spell a term with enough words. The line's other cell
// may borrow those.
pub fn keys_to_lend(lenders: [Term]) -> List<Text> {
  var keys = List<Text>()
  for term in lenders {
    if word_count(term.name.key) < min_words_to_lend { continue }
    for short in term.abbreviations {
      if stands_for(short.key, term.name.key) { keys.push(short.key) }
    }
  }

  keys
}

// A hyphen parts two words, but an apostrophe doesn't.
fn word_count(key: Str) -> Int {
  unicode.split_where(key, c => c is ' ' | '-').count(word => terms.has_letter_or_digit(word))
}

pub fn is_borrowed(short: Str, borrowed: [Text]) -> Bool {
  borrowed.size > 0 and borrowed.has(Spelling.of(short).key)
}
