// Builds the glossary from the lists, and puts it in order.
import text_search
import ./concepts { Concept }
import ./judgments { Rejection }
import ./links { Direction }
import ./lists { Entry, TermList }
import ./meetings { Meeting }
import ./omissions { Omission }
import ./pairs { Pair }
import ./verdicts { Verdict }
import ./warnings { Warning }
import ./ways { Way }

// Concepts are numbered from 1, in the order of their first rows.
pub data Row { pair: Pair, concept: Int }

pub data Glossary {
  direction: Direction,
  rows: List<Row>,
  left_out: List<Omission>,
  warnings: List<Warning>,  // about the verdicts
}

pub spec fn is_ranked(rows: [Row], meeting: Meeting) -> Bool {
  every later in 0..rows.size {
    every earlier in 0..later {
      if rows[earlier].pair.source == rows[later].pair.source {
        may_precede(rows[earlier].pair, rows[later].pair, meeting)
      }
    }
  }
}

// Direct goes before inferred, then the more relevant goes first, and then the surer.
spec fn may_precede(a: Pair, b: Pair, meeting: Meeting) -> Bool {
  if is_direct(a) != is_direct(b) { return is_direct(a) }
  if meetings.relevance(a, meeting) != meetings.relevance(b, meeting) {
    return Int(meetings.relevance(a, meeting)) < Int(meetings.relevance(b, meeting))
  }

  Int(a.status()) <= Int(b.status())
}

spec fn is_direct(pair: Pair) -> Bool {
  any link in pair.links { link is :direct(_) }
}

// No two of the lines that are cited under one concept number have conflicting labels.
spec fn keeps_subjects_apart(rows: [Row]) -> Bool {
  every a in rows {
    every b in rows {
      if a.concept == b.concept { cite_no_conflict(a.pair, b.pair) }
    }
  }
}

spec fn cite_no_conflict(a: Pair, b: Pair) -> Bool {
  every x in a.links {
    every y in b.links { pairs.are_compatible(x, y) }
  }
}

pub fn build(
  term_lists: [TermList],
  direction: Direction,
  given: [Verdict] = [],
  meeting: Meeting = Set(),
) -> Glossary {
  claim result.direction == direction

  // Whatever a row cites is in the lists, and leads from the one language to the other.
  claim every row in result.rows {
    every link in row.pair.links {
      links.is_offered(link.first(), link.last(), term_lists, direction)
    }
  }

  // Whatever the lists offer has a row, or is left out with a reason.
  claim every way: Way {
    if way.is_in(term_lists, direction) { way.is_accounted_for(result) }
  }

  // What a colleague wrote down has a row unless it's rejected, and so does what two routes agree
  // on.
  claim every way: Way {
    if way.is_in(term_lists, direction) and way.is_direct() {
      way.is_rejected(result)
        or any row in result.rows { way.is_cited_by(row.pair) and row.pair.status() == :direct }
    }
  }

  claim every way: Way {
    every other: Way {
      if way.is_in(term_lists, direction)
          and other.is_in(term_lists, direction)
          and way.is_confirmed_by(other) {
        way.is_rejected(result) or any row in result.rows {
          way.is_cited_by(row.pair) and row.pair.status() != :tentative
        }
      }
    }
  }

  // A pair that's left out as another meaning is tentative, and was never the only translation of
  // either term.
  claim every omission in result.left_out {
    if omission is :another_meaning(pair) {
      pair.status() == :tentative
        and (any row in result.rows { row.pair.source == pair.source })
        and any row in result.rows { row.pair.target == pair.target }
    }
  }

  // A pair that a no covers has no row. One that a yes covers isn't left out unless it's rejected.
  claim every row in result.rows { judgments.obeys(row.pair, given) }
  claim every omission in result.left_out {
    if omission is :another_meaning(pair) {
      not judgments.has_answer(pair, :yes, given) and not judgments.has_answer(pair, :no, given)
    }
  }

  // Nothing is rejected without a no, so with no verdicts the claims above have no exception.
  claim every omission in result.left_out {
    if omission is :rejected(one) {
      judgments.has_answer_at(one.rejected_by, one.pair, :no, given)
    }
  }

  // Each source term of a usable list has a row, or is given as a gap.
  claim every list in term_lists {
    every entry: Entry {
      if links.is_usable(list, term_lists, direction)
          and links.is_in_list(entry, list)
          and entry.from.language == direction.from {
        every term in entry.from.terms {
          result.left_out.has(:no_translation(term, entry)) or any row in result.rows {
            row.pair.source == term.name.key and row.pair.agreement.admits(entry.labels)
          }
        }
      }
    }
  }

  // The rows and their concepts are those that were found, without regard to the meeting.
  claim shows_just(
    result.rows,
    concepts.group(
      judgments.judge(pairs.gather(links.find(term_lists, direction)), given).kept
    ).concepts,
  )

  claim keeps_subjects_apart(result.rows)
  claim is_ranked(result.rows, meeting)

  // A guess never stands above a translation that a colleague wrote down.
  claim every later in 0..result.rows.size {
    every earlier in 0..later {
      if result.rows[earlier].pair.source == result.rows[later].pair.source
          and is_direct(result.rows[later].pair) {
        is_direct(result.rows[earlier].pair)
      }
    }
  }

  all_links = links.find(term_lists, direction)
  all_pairs = pairs.gather(all_links)
  spec gathered = all_pairs
  var judgment = judgments.judge(all_pairs, given)
  grouping = concepts.group(judgment.kept)
  sort_rejected(edit judgment.rejected)
  left_out = omissions.find(term_lists, direction, all_links, grouping, judgment.rejected)

  var rows = rows_of(grouping.concepts)
  rank(edit rows, meeting)
  prove shows_just(rows, grouping.concepts)
  renumber_concepts(edit rows)

  prove every pair: Pair {
    has_row(rows, pair) == concepts.has_pair(grouping.concepts, pair)
  }

  prove every pair in judgment.kept {
    has_row(rows, pair) or (pair.status() == :tentative and left_out.has(:another_meaning(pair)))
  }

  built = Glossary { direction, rows, left_out, warnings: judgment.warnings }
  prove every pair in gathered { ways.has_place(pair, built) }
  proof ways.all_have_pairs(term_lists, direction, all_links, gathered)
  proof ways.all_have_places(gathered, built)

  built
}

// A meeting loses no row and changes none, and neither parts two rows of a concept nor joins any.
pub proof fn meeting_only_reorders(
  term_lists: [TermList],
  direction: Direction,
  given: [Verdict],
  meeting: Meeting,
) {
  claim if build(term_lists, direction, given, meeting) returns moved
      and build(term_lists, direction, given) returns plain {
    differ_only_in_order(moved, plain)
  }
}

spec fn differ_only_in_order(a: Glossary, b: Glossary) -> Bool {
  a.direction == b.direction
    and a.left_out == b.left_out
    and a.warnings == b.warnings
    and a.rows.size == b.rows.size
    and (every pair: Pair { has_row(a.rows, pair) == has_row(b.rows, pair) })
    and every x: Pair {
      every y: Pair {
        share_a_concept(a.rows, x, y) == share_a_concept(b.rows, x, y)
      }
    }
}

spec fn share_a_concept(rows: [Row], x: Pair, y: Pair) -> Bool {
  any a in rows {
    any b in rows { a.pair == x and b.pair == y and a.concept == b.concept }
  }
}

spec fn shows_just(rows: [Row], found: [Concept]) -> Bool {
  every x: Pair {
    every y: Pair {
      share_a_concept(rows, x, y)
        == any concept in found { concept.pairs.has(x) and concept.pairs.has(y) }
    }
  }
}

spec fn has_row(rows: [Row], pair: Pair) -> Bool {
  any row in rows { row.pair == pair }
}

fn rows_of(found: [Concept]) -> List<Row> {
  claim keeps_subjects_apart(result)
  claim shows_just(result, found)
  claim every pair: Pair { has_row(result, pair) == concepts.has_pair(found, pair) }

  var rows = List<Row>()
  for at, concept in found {
    for pair in concept.pairs { rows.push(Row { pair, concept: at }) }
  }

  prove every at, concept in found {
    every pair in concept.pairs {
      any row in rows { row.pair == pair and row.concept == at }
    }
  }

  prove every row in rows {
    0 <= row.concept < found.size and found[row.concept].pairs.has(row.pair)
  }

  rows
}

fn renumber_concepts(edit rows: [Row]) {
  claim every at in 0..rows.size { rows[at].pair == (old rows)[at].pair }

  // Two rows share a number afterward exactly if they did before.
  claim every a in 0..rows.size {
    every b in 0..rows.size {
      (rows[a].concept == rows[b].concept) == ((old rows)[a].concept == (old rows)[b].concept)
    }
  }

  var numbers = Map<Int, Int>()
  for at, edit row in rows {
    invariant every _, number in numbers { number <= numbers.size }
    invariant every a, x in numbers {
      every b, y in numbers {
        if x == y { a == b }
      }
    }

    invariant every done in 0..at { numbers.get((old rows)[done].concept) == rows[done].concept }

    row.concept = numbers.get_or_insert(row.concept, numbers.size + 1)
  }
}

// Sorts by source term, whatever its case and accents, and then puts the best translation first.
// A meeting's subject never lifts an inferred translation above a direct one.
fn rank(edit rows: [Row], meeting: Meeting) {
  claim is_ranked(rows, meeting)
  claim is_permutation(rows, old rows)

  rows.sort_by(
    row => (
      text_search.fold(row.pair.source),
      row.pair.source,
      row.pair.status() != :direct,
      Int(meetings.relevance(row.pair, meeting)),
      Int(row.pair.status()),
      row.pair.target,
    )
  )
}

fn sort_rejected(edit rejected: [Rejection]) {
  claim is_permutation(rejected, old rejected)

  rejected.sort_by(one => (text_search.fold(one.pair.source), one.pair.source, one.pair.target))
}
