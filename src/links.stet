// The ways to get from the source language to the target: by one line, or by two that share a word.
import ./labels
import ./languages { Language }
import ./lists { Entry, Side, TermList }
import ./terms { Spelling, Term }

// The languages of the glossary that was asked for.
pub data Direction { from: Language, to: Language }

// Two entries, of which the first ends in a word that the second starts with. `via` has each such
// word. Their labels may still conflict.
pub type Route {
  pub readonly first: Frozen<Entry>,
  pub readonly second: Frozen<Entry>,
  pub readonly via: List<Spelling>,
}
  claim share_a_word(@first.to, @second.from)
  claim @via.size > 0
  claim every word in @via { is_in_both(word, @first.to, @second.from) }

pub type Link = direct(Frozen<Entry>) | route(Route)

pub spec fn share_a_word(a: Side, b: Side) -> Bool {
  a.language == b.language and any x in a.terms {
    any y in b.terms { terms.is_same_word(x, y) }
  }
}

spec fn is_in_both(word: Spelling, a: Side, b: Side) -> Bool {
  any x in a.terms {
    any y in b.terms { terms.is_shared(word, x, y) }
  }
}

pub fn join(first: Frozen<Entry>, second: Frozen<Entry>) -> Route? {
  claim (result is not none) == share_a_word(first.to, second.from)
  claim if result is some(route) { route.first == first and route.second == second }

  if first.to.language != second.from.language { return none }

  var via = List<Spelling>()
  for x in first.to.terms {
    for y in second.from.terms {
      if terms.shared_spelling(x, y) is some(word) { via.push_unique(word) }
    }
  }

  if via.is_empty() { none } else { Route { first, second, via } }
}

// The entry that has the source terms.
pub fn Link.first(self) -> read Entry {
  match self {
    :direct(entry) => entry.value
    :route(route) => route.first.value
  }
}

// The entry that has the target terms.
pub fn Link.last(self) -> read Entry {
  match self {
    :direct(entry) => entry.value
    :route(route) => route.second.value
  }
}

// The language that the link passes through.
pub fn Link.pivot(self) -> Language? {
  if self is :route(route) { route.first.to.language } else { none }
}

pub fn Link.has_conflict(self) -> Bool { labels.conflict(@first().labels, @last().labels) }

// Returns a list's entries, turned so that they start in `language`.
pub fn entries_from(list: TermList, language: Language) -> List<Entry> {
  if list.from == language { return list.entries }
  if list.to == language { list.entries.map(entry => turned(entry)) } else { [] }
}

fn turned(entry: Entry) -> Entry { Entry { ..entry, from: entry.to, to: entry.from } }

// Returns every link from the source language to the target, the direct ones first.
pub fn find(term_lists: [TermList], direction: Direction) -> List<Link> {
  starts = term_lists.flat_map(list => entries_from(list, direction.from))
  ends = term_lists
    .flat_map(list => entries_from(list, direction.to))
    .map(entry => Frozen.of(turned(entry)))

  var ends_by_word = Map<(Language, Text), List<Int>>()
  for at, end in ends {
    for key in spelling_keys(end.from) {
      ends_by_word.get_or_insert((end.from.language, key), []).push(at)
    }
  }

  var direct = List<Link>(), routes = List<Link>()
  for entry in take starts {
    start = Frozen.of(entry)
    if start.to.language == direction.to {
      direct.push(:direct(start))
      continue
    }

    var candidates = Set<Int>()
    for key in spelling_keys(start.to) {
      if ends_by_word.get((start.to.language, key)) is some(found) { candidates.extend(found) }
    }

    for at in candidates {
      if join(start, ends[at]) is some(route) { routes.push(:route(route)) }
    }
  }

  direct + routes
}

fn spelling_keys(side: Side) -> List<Text> {
  side.terms.flat_map(term => [term.name.key] + term.abbreviations.map(short => short.key))
}

// Says whether a list's languages let it be part of a link, given the other lists.
pub fn is_usable(list: TermList, term_lists: [TermList], direction: Direction) -> Bool {
  if is_between(list, direction.from, direction.to) { return true }

  [list.from, list.to].any(pivot => {
    (is_between(list, direction.from, pivot) or is_between(list, pivot, direction.to))
      and term_lists.any(other => is_between(other, direction.from, pivot))
      and term_lists.any(other => is_between(other, pivot, direction.to))
  })
}

fn is_between(list: TermList, a: Language, b: Language) -> Bool {
  (list.from == a and list.to == b) or (list.from == b and list.to == a)
}
