// The ways to get from the source language to the target: by one line, or by two that share a word.
import ./labels
import ./languages { Language }
import ./lists { Entry, Side, TermList }
import ./terms { Spelling, Term }

// The languages of the glossary that was asked for.
pub data Direction { from: Language, to: Language }

// Two entries, of which the first ends in a word that the second starts with. `via` has each such
// word. Their labels may still conflict.
pub type Route {
  pub readonly first: Frozen<Entry>,
  pub readonly second: Frozen<Entry>,
  pub readonly via: List<Spelling>,
}
  claim share_a_word(@first.to, @second.from)
  claim @via.size > 0
  claim every word in @via { is_in_both(word, @first.to, @second.from) }

pub type Link = direct(Frozen<Entry>) | route(Route)

pub spec fn share_a_word(a: Side, b: Side) -> Bool {
  a.language == b.language and any x in a.terms {
    any y in b.terms { terms.is_same_word(x, y) }
  }
}

spec fn is_in_both(word: Spelling, a: Side, b: Side) -> Bool {
  any x in a.terms {
    any y in b.terms { terms.is_shared(word, x, y) }
  }
}

pub fn join(first: Frozen<Entry>, second: Frozen<Entry>) -> Route? {
  claim (result is not none) == share_a_word(first.to, second.from)
  claim if result is some(route) { route.first == first and route.second == second }

  if first.to.language != second.from.language { return none }

  var via = List<Spelling>()
  for x in first.to.terms {
    for y in second.from.terms {
      if terms.shared_spelling(x, y) is some(word) { via.push_unique(word) }
    }
  }

  if via.is_empty() { none } else { Route { first, second, via } }
}

// The entry that has the source terms.
pub fn Link.first(self) -> read Entry {
  match self {
    :direct(entry) => entry.value
    :route(route) => route.first.value
  }
}

// The entry that has the target terms.
pub fn Link.last(self) -> read Entry {
  match self {
    :direct(entry) => entry.value
    :route(route) => route.second.value
  }
}

// The language that the link passes through.
pub fn Link.pivot(self) -> Language? {
  if self is :route(route) { route.first.to.language } else { none }
}

pub fn Link.has_conflict(self) -> Bool { labels.conflict(@first().labels, @last().labels) }

// One of the lists has this entry, with this file and line, though perhaps the other way round.
pub spec fn is_listed(entry: Entry, term_lists: [TermList]) -> Bool {
  any list in term_lists { is_in_list(entry, list) }
}

pub spec fn is_in_list(entry: Entry, list: TermList) -> Bool {
  any own in list.entries {
    own.citation == entry.citation
      and own.labels == entry.labels
      and ((own.from == entry.from and own.to == entry.to)
        or (own.from == entry.to and own.to == entry.from))
  }
}

// Both entries are the lists' own, and they start and end in the languages that were asked for.
pub spec fn is_offered(
  first: Entry,
  last: Entry,
  term_lists: [TermList],
  direction: Direction,
) -> Bool {
  is_listed(first, term_lists)
    and is_listed(last, term_lists)
    and first.from.language == direction.from
    and last.to.language == direction.to
}

// Returns a list's entries, turned so that they start in `language`.
pub fn entries_from(list: TermList, language: Language) -> List<Entry> {
  claim every entry: Entry {
    result.has(entry) == (is_in_list(entry, list) and entry.from.language == language)
  }

  if list.from == language { return list.entries }
  if list.to == language { list.entries.map(entry => turned(entry)) } else { [] }
}

fn turned(entry: Entry) -> Entry { Entry { ..entry, from: entry.to, to: entry.from } }

fn starting_in(term_lists: [TermList], language: Language) -> List<Entry> {
  claim every entry: Entry {
    result.has(entry) == (is_listed(entry, term_lists) and entry.from.language == language)
  }

  term_lists.flat_map(list => entries_from(list, language))
}

fn ending_in(term_lists: [TermList], language: Language) -> List<Frozen<Entry>> {
  claim every end in result {
    is_listed(end.value, term_lists) and end.to.language == language
  }

  claim every entry: Entry {
    if is_listed(entry, term_lists) and entry.to.language == language {
      any end in result { end.value == entry }
    }
  }

  starting_in(term_lists, language).map(entry => Frozen.of(turned(entry)))
}

// The two are one entry, or the first ends in a word that the last starts with.
pub spec fn connect(first: Entry, last: Entry) -> Bool {
  first == last or share_a_word(first.to, last.from)
}

pub spec fn has_link(found: [Link], first: Entry, last: Entry) -> Bool {
  any link in found { link.first() == first and link.last() == last }
}

// Each link is one that the lists offer, and none of those is missing.
pub spec fn are_all_links(found: [Link], term_lists: [TermList], direction: Direction) -> Bool {
  (every link in found { is_offered(link.first(), link.last(), term_lists, direction) })
    and every first: Entry {
      every last: Entry {
        if is_offered(first, last, term_lists, direction) and connect(first, last) {
          has_link(found, first, last)
        }
      }
    }
}

// Returns every link from the source language to the target, the direct ones first.
pub fn find(term_lists: [TermList], direction: Direction) -> List<Link> {
  claim are_all_links(result, term_lists, direction)

  starts = starting_in(term_lists, direction.from)
  ends = ending_in(term_lists, direction.to)
  index = index_by_word(ends)

  var direct = List<Link>(), routes = List<Link>()
  spec all_starts = starts
  for at, entry in take starts {
    invariant every link in direct { is_offered(link.first(), link.last(), term_lists, direction) }
    invariant every link in routes { is_offered(link.first(), link.last(), term_lists, direction) }
    invariant every first in all_starts[..at] {
      if first.to.language == direction.to {
        has_link(direct, first, first)
      } else {
        every end in ends {
          if share_a_word(first.to, end.from) { has_link(routes, first, end.value) }
        }
      }
    }

    start = Frozen.of(entry)
    if start.to.language == direction.to {
      direct.push(:direct(start))
    } else {
      routes.append(routes_from(start, ends, index))
    }
  }

  direct + routes
}

// The positions of the entries that start with each word.
type WordIndex = Map<(Language, Text), List<Int>>

spec fn has_key(side: Side, key: Text) -> Bool {
  any term in side.terms { terms.goes_by(term, key) }
}

spec fn is_indexed(index: WordIndex, language: Language, key: Text, at: Int) -> Bool {
  index.get((language, key)) is some(found) and found.has(at)
}

spec fn indexes(index: WordIndex, ends: [Frozen<Entry>]) -> Bool {
  every at, end in ends {
    every key: Text {
      if has_key(end.from, key) { is_indexed(index, end.from.language, key, at) }
    }
  }
}

fn index_by_word(ends: [Frozen<Entry>]) -> WordIndex {
  claim indexes(result, ends)

  var index = WordIndex()
  for at, end in ends {
    invariant indexes(index, ends[..at])

    keys = spelling_keys(end.from)
    for done, key in keys {
      invariant indexes(index, ends[..at])
      invariant every earlier in keys[..done] { is_indexed(index, end.from.language, earlier, at) }

      index.get_or_insert((end.from.language, key), []).push(at)
    }
  }

  index
}

fn routes_from(start: Frozen<Entry>, ends: [Frozen<Entry>], index: WordIndex) -> List<Link> {
  proved require indexes(index, ends)
  claim every link in result {
    link.first() == start.value and any end in ends { link.last() == end.value }
  }

  claim every end in ends {
    if share_a_word(start.to, end.from) { has_link(result, start.value, end.value) }
  }

  var candidates = Set<Int>()
  keys = spelling_keys(start.to)
  for done, key in keys {
    invariant every earlier in keys[..done] {
      every at in 0..ends.size {
        if is_indexed(index, start.to.language, earlier, at) { candidates.has(at) }
      }
    }

    if index.get((start.to.language, key)) is some(found) { candidates.extend(found) }
  }

  prove every at, end in ends {
    if share_a_word(start.to, end.from) { candidates.has(at) }
  }

  var routes = List<Link>()
  for at in candidates {
    invariant every tried, end in ends {
      if share_a_word(start.to, end.from) and not _rest.has(tried) {
        has_link(routes, start.value, end.value)
      }
    }

    if join(start, ends[at]) is some(route) { routes.push(:route(route)) }
  }

  routes
}

fn spelling_keys(side: Side) -> List<Text> {
  claim every key: Text {
    if has_key(side, key) { result.has(key) }
  }

  side.terms.flat_map(term => [term.name.key] + term.abbreviations.map(short => short.key))
}

// Says whether a list's languages let it be part of a link, given the other lists.
pub fn is_usable(list: TermList, term_lists: [TermList], direction: Direction) -> Bool {
  if is_between(list, direction.from, direction.to) { return true }

  [list.from, list.to].any(pivot => {
    (is_between(list, direction.from, pivot) or is_between(list, pivot, direction.to))
      and term_lists.any(other => is_between(other, direction.from, pivot))
      and term_lists.any(other => is_between(other, pivot, direction.to))
  })
}

fn is_between(list: TermList, a: Language, b: Language) -> Bool {
  (list.from == a and list.to == b) or (list.from == b and list.to == a)
}
