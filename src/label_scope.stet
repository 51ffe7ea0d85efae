// Decides which of a cell's synonyms each label covers.
import ./abbreviations
import ./brackets
import ./labels { Labels }
import ./subjects { Subjects }
import ./synonyms { Synonym }

// Gives labels to the synonyms that have none, if the cell has any.
pub fn spread(edit found: [Synonym], cell: Str, known: Subjects) {
  // In "European Commission [politics]; EC; commission [trade]", politics reaches EC before trade
  // can.
  var start = 0
  while start < found.size {
    end = start + phrase_size(found[start..])
    cover_abbreviations(edit found[start..end])
    start = end
  }

  // A label covers the synonyms before it, unless this cell puts its labels first.
  if not starts_with_label(cell, found[0].labels, known) { carry_backward(edit found) }

  // It covers any that are still unlabeled after it.
  carry_forward(edit found)
}

// Returns the size of the first phrase, which is a term with the bare abbreviations and the lone
// labels that follow it. An abbreviation's own label may be the term's, as in "bank; BK [finance]".
// But if the phrase already has a label, such an abbreviation is another meaning, and starts the
// next phrase.
fn phrase_size(found: [Synonym]) -> Int {
  if found[0].term is none { return 1 }

  for at in 1..found.size {
    term = found[at].term else continue
    if not abbreviations.is_bare(term) { return at }
    if found[at].is_labeled() and found[..at].any(before => before.is_labeled()) { return at }
  }

  found.size
}

// Lets each label in a phrase cover the later abbreviations that spell the phrase's term. That only
// puts them in a meaning. It's `abbreviations.attach` that then gives each to one of its terms.
fn cover_abbreviations(edit phrase: [Synonym]) {
  var latest_label = 0
  for at in 1..phrase.size {
    if phrase[at].is_labeled() {
      latest_label = at
    } else if not has_lone_label_next(phrase, at) and spells(phrase[at], phrase[0]) {
      phrase[at].labels = phrase[latest_label].labels
    }
  }
}

// In "EC, [tax]", the label is EC's own.
fn has_lone_label_next(phrase: [Synonym], at: Int) -> Bool {
  phrase.get(at + 1) is some(next) and next.term is none and next.is_labeled()
}

fn spells(short: Synonym, full: Synonym) -> Bool {
  short.term is some(capitals)
    and full.term is some(term)
    and abbreviations.spells(capitals.name.key, term.name.key)
}

// Says whether one of the first synonym's labels comes before its words.
fn starts_with_label(cell: Str, first_labels: Labels, known: Subjects) -> Bool {
  var rest = cell.trim()
  while rest.get(0) is some('(' | '[') and brackets.closing(rest, 0) is some(close) {
    names = subjects.names_in(rest[..close])
    if known.labels(names).any(label => first_labels.has(label)) { return true }
    rest = rest[close + 1..].trim()
  }

  false
}

// Gives each unlabeled synonym the labels of the one after it.
fn carry_backward(edit found: [Synonym]) {
  for at in reverse 1..found.size {
    if not found[at - 1].is_labeled() { found[at - 1].labels = found[at].labels }
  }
}

// Gives each unlabeled synonym the labels of the one before it.
fn carry_forward(edit found: [Synonym]) {
  for at in 1..found.size {
    if not found[at].is_labeled() { found[at].labels = found[at - 1].labels }
  }
}
