// What the lists seem to offer, but the glossary doesn't have.
import ./concepts { Grouping }
import ./labels { Agreement }
import ./links { Direction, Link, Route }
import ./lists { Entry, TermList }
import ./pairs { Pair }
import ./terms { Term }

pub type Omission =
  | no_translation(Term, Entry)
  | conflicting_subjects(Route)
  | another_meaning(Pair)

// The gaps come first, since they're what an interpreter has to fill before the meeting.
pub fn find(
  term_lists: [TermList],
  direction: Direction,
  all_links: [Link],
  grouping: Grouping,
) -> List<Omission> {
  claim every link in all_links {
    if link is :route(route) and link.has_conflict() { result.has(:conflicting_subjects(route)) }
  }

  claim every pair: Pair {
    result.has(:another_meaning(pair)) == grouping.crossed.has(pair)
  }

  var found = gaps(term_lists, direction, grouping)
  for link in all_links {
    if link is :route(route) and link.has_conflict() { found.push(:conflicting_subjects(route)) }
  }

  for pair in grouping.crossed { found.push(:another_meaning(pair)) }
  found
}

// A term that's only translated in some other subject is a gap too.
fn gaps(term_lists: [TermList], direction: Direction, grouping: Grouping) -> List<Omission> {
  claim every gap in result { gap is :no_translation(_, _) }

  var translated = Map<Text, List<Agreement>>()
  for concept in grouping.concepts {
    for pair in concept.pairs {
      translated.get_or_insert(pair.source, []).push(pair.agreement)
    }
  }

  var found = List<Omission>()
  for list in term_lists {
    if not links.is_usable(list, term_lists, direction) { continue }
    for entry in links.entries_from(list, direction.from) {
      for term in entry.from.terms {
        is_translated = translated.get(term.name.key) is some(meanings)
          and meanings.any(meaning => meaning.admits(entry.labels))
        if not is_translated { found.push(:no_translation(term, entry)) }
      }
    }
  }

  found
}
