// What the lists offer, described without any search. Only claims use this module.
import ./glossary { Glossary }
import ./labels
import ./links { Direction, Link }
import ./lists { Entry, TermList }
import ./pairs { Pair }

// A way to get from a source term to a target term. A direct line is both `first` and `last`.
pub spec data Way { source: Text, target: Text, first: Entry, last: Entry }

pub spec fn Way.is_in(self, term_lists: [TermList], direction: Direction) -> Bool {
  links.is_offered(@first, @last, term_lists, direction)
    and links.connect(@first, @last)
    and pairs.has_term(@first.from, @source)
    and pairs.has_term(@last.to, @target)
}

pub spec fn Way.is_direct(self) -> Bool { @first == @last }

pub spec fn Way.has_conflict(self) -> Bool { labels.conflict(@first.labels, @last.labels) }

pub spec fn Way.agrees_with(self, other: Way) -> Bool {
  @source == other.source
    and @target == other.target
    and labels.never_conflict([@first.labels, @last.labels, other.first.labels, other.last.labels])
}

// The two agree, and their first lines lead into different languages.
pub spec fn Way.is_confirmed_by(self, other: Way) -> Bool {
  @agrees_with(other) and @first.to.language != other.first.to.language
}

pub spec fn Way.is_cited_by(self, pair: Pair) -> Bool {
  pair.source == @source and pair.target == @target and links.has_link(pair.links, @first, @last)
}

pub spec fn Way.is_accounted_for(self, glossary: Glossary) -> Bool {
  if @has_conflict() {
    any omission in glossary.left_out {
      omission is :conflicting_subjects(route)
        and route.first.value == @first
        and route.second.value == @last
    }
  } else {
    @is_rejected(glossary)
      or (any row in glossary.rows { @is_cited_by(row.pair) })
      or any omission in glossary.left_out {
        omission is :another_meaning(pair) and @is_cited_by(pair)
      }
  }
}

pub spec fn Way.is_rejected(self, glossary: Glossary) -> Bool {
  any omission in glossary.left_out {
    omission is :rejected(rejection) and @is_cited_by(rejection.pair)
  }
}

// One of the pairs cites the way, and is as sure as it and the other way allow.
pub spec fn Way.has_pair(self, other: Way, all_pairs: [Pair]) -> Bool {
  any pair in all_pairs {
    @is_cited_by(pair)
      and (not @is_direct() or pair.status() == :direct)
      and (not @is_confirmed_by(other) or pair.status() != :tentative)
  }
}

// Each way is some link's, and each link is in a pair.
pub proof fn all_have_pairs(
  term_lists: [TermList],
  direction: Direction,
  all_links: [Link],
  all_pairs: [Pair],
) {
  require links.are_all_links(all_links, term_lists, direction)
  require every source: Text {
    every target: Text { pairs.are_all_cited(all_pairs, source, target, all_links) }
  }

  claim every way: Way {
    every other: Way {
      if way.is_in(term_lists, direction)
          and other.is_in(term_lists, direction)
          and way.agrees_with(other) {
        way.has_pair(other, all_pairs)
      }
    }
  } by {
    prove links.has_link(all_links, way.first, way.last)
    prove links.has_link(all_links, other.first, other.last)
    prove pairs.are_all_cited(all_pairs, way.source, way.target, all_links)
    if all_links.first_where(link => link.first() == way.first and link.last() == way.last)
          is some(a)
        and all_links.first_where(link => link.first() == other.first and link.last() == other.last)
          is some(b) {
      prove pairs.translates(a, way.source, way.target)
        and pairs.translates(b, way.source, way.target)
      prove pairs.are_compatible(a, b)
      prove way.first.from.language != way.first.to.language
      prove if way.first == way.last { a is :direct(_) }
    }
  }

  claim every way: Way {
    if way.is_in(term_lists, direction) and not way.has_conflict() { way.has_pair(way, all_pairs) }
  }
}

// The pair is a row, though perhaps a checked one, or is left out for a reason that suits it.
pub spec fn has_place(pair: Pair, glossary: Glossary) -> Bool {
  (any row in glossary.rows {
    pairs.differ_only_in_check(row.pair, pair) and Int(row.pair.status()) <= Int(pair.status())
  })
    or (any omission in glossary.left_out { omission is :rejected(one) and one.pair == pair })
    or (pair.status() == :tentative and any omission in glossary.left_out {
      omission is :another_meaning(other) and pairs.differ_only_in_check(other, pair)
    })
}

// A way goes where its pair does.
pub proof fn all_have_places(all_pairs: [Pair], glossary: Glossary) {
  require every pair in all_pairs { has_place(pair, glossary) }
  claim every way: Way {
    if not way.has_conflict() and way.has_pair(way, all_pairs) { way.is_accounted_for(glossary) }
  }

  claim every way: Way {
    if way.is_direct() and way.has_pair(way, all_pairs) {
      way.is_rejected(glossary)
        or any row in glossary.rows { way.is_cited_by(row.pair) and row.pair.status() == :direct }
    }
  }

  claim every way: Way {
    every other: Way {
      if way.is_confirmed_by(other) and way.has_pair(other, all_pairs) {
        way.is_rejected(glossary) or any row in glossary.rows {
          way.is_cited_by(row.pair) and row.pair.status() != :tentative
        }
      }
    }
  }
}
