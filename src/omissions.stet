// What the lists seem to offer, but the glossary doesn't have.
import ./concepts { Grouping }
import ./judgments { Rejection }
import ./labels { Agreement }
import ./links { Direction, Link, Route }
import ./lists { Entry, TermList }
import ./pairs { Pair }
import ./terms { Term }

pub type Omission =
  | no_translation(Term, Entry)
  | conflicting_subjects(Route)
  | another_meaning(Pair)
  | rejected(Rejection)

// The gaps come first, since they're what an interpreter has to fill before the meeting.
pub fn find(
  term_lists: [TermList],
  direction: Direction,
  all_links: [Link],
  grouping: Grouping,
  rejected: [Rejection],
) -> List<Omission> {
  claim every link in all_links {
    if link is :route(route) and link.has_conflict() { result.has(:conflicting_subjects(route)) }
  }

  claim every pair: Pair {
    result.has(:another_meaning(pair)) == grouping.crossed.has(pair)
  }

  claim every one: Rejection { result.has(:rejected(one)) == rejected.has(one) }

  claim every list in term_lists {
    if links.is_usable(list, term_lists, direction) {
      has_gaps_of(result, list, direction, grouping)
    }
  }

  var found = gaps(term_lists, direction, grouping)
  for link in all_links {
    if link is :route(route) and link.has_conflict() { found.push(:conflicting_subjects(route)) }
  }

  for pair in grouping.crossed { found.push(:another_meaning(pair)) }
  for rejection in rejected { found.push(:rejected(rejection)) }
  found
}

// Each of the list's source terms has a pair that fits its line's subjects, or is given as a gap.
spec fn has_gaps_of(
  found: [Omission],
  list: TermList,
  direction: Direction,
  grouping: Grouping,
) -> Bool {
  every entry: Entry {
    if links.is_in_list(entry, list) and entry.from.language == direction.from {
      every term in entry.from.terms { is_translated_or_gap(term, entry, grouping, found) }
    }
  }
}

spec fn is_translated_or_gap(
  term: Term,
  entry: Entry,
  grouping: Grouping,
  found: [Omission],
) -> Bool {
  found.has(:no_translation(term, entry)) or any pair: Pair {
    concepts.has_pair(grouping.concepts, pair)
      and pair.source == term.name.key
      and pair.agreement.admits(entry.labels)
  }
}

// A term that's only translated in some other subject is a gap too.
fn gaps(term_lists: [TermList], direction: Direction, grouping: Grouping) -> List<Omission> {
  claim every gap in result { gap is :no_translation(_, _) }
  claim every list in term_lists {
    if links.is_usable(list, term_lists, direction) {
      has_gaps_of(result, list, direction, grouping)
    }
  }

  translated = subjects_by_source(grouping)
  var found = List<Omission>()
  for at, list in term_lists {
    invariant every done in term_lists[..at] {
      if links.is_usable(done, term_lists, direction) {
        has_gaps_of(found, done, direction, grouping)
      }
    }

    if links.is_usable(list, term_lists, direction) {
      found.append(untranslated(links.entries_from(list, direction.from), translated))
    }
  }

  found
}

// The subjects in which each source term is translated.
type SubjectsBySource = Map<Text, List<Agreement>>

fn subjects_by_source(grouping: Grouping) -> SubjectsBySource {
  claim every source, agreements in result {
    every agreement in agreements {
      any pair: Pair {
        concepts.has_pair(grouping.concepts, pair)
          and pair.source == source
          and pair.agreement == agreement
      }
    }
  }

  var translated = SubjectsBySource()
  for concept in grouping.concepts {
    for pair in concept.pairs {
      translated.get_or_insert(pair.source, []).push(pair.agreement)
    }
  }

  translated
}

fn untranslated(entries: [Entry], translated: SubjectsBySource) -> List<Omission> {
  claim every gap in result { gap is :no_translation(_, _) }
  claim every entry in entries {
    every term in entry.from.terms {
      is_translated(term, entry, translated) or result.has(:no_translation(term, entry))
    }
  }

  var found = List<Omission>()
  for entry in entries {
    for term in entry.from.terms {
      if not is_translated(term, entry, translated) { found.push(:no_translation(term, entry)) }
    }
  }

  found
}

fn is_translated(term: Term, entry: Entry, translated: SubjectsBySource) -> Bool {
  translated.get(term.name.key) is some(agreements)
    and agreements.any(agreement => agreement.admits(entry.labels))
}
