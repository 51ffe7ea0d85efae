// Builds the glossary from the lists, and puts it in order.
import text_search
import ./concepts
import ./links { Direction }
import ./lists { TermList }
import ./omissions { Omission }
import ./pairs { Pair }

// Concepts are numbered from 1, in the order of their first rows.
pub data Row { pair: Pair, concept: Int }

pub data Glossary { direction: Direction, rows: List<Row>, left_out: List<Omission> }

pub spec fn is_ranked(rows: [Row]) -> Bool {
  every later in 0..rows.size {
    every earlier in 0..later {
      if rows[earlier].pair.source == rows[later].pair.source {
        Int(rows[earlier].pair.status()) <= Int(rows[later].pair.status())
      }
    }
  }
}

spec fn is_direct(pair: Pair) -> Bool {
  any link in pair.links { link is :direct(_) }
}

pub fn build(term_lists: [TermList], direction: Direction) -> Glossary {
  claim is_ranked(result.rows)

  // A guess never stands above a translation that a colleague wrote down.
  claim every later in 0..result.rows.size {
    every earlier in 0..later {
      if result.rows[earlier].pair.source == result.rows[later].pair.source
          and is_direct(result.rows[later].pair) {
        is_direct(result.rows[earlier].pair)
      }
    }
  }

  all_links = links.find(term_lists, direction)
  grouping = concepts.group(pairs.gather(all_links))
  left_out = omissions.find(term_lists, direction, all_links, grouping)

  var rows = List<Row>()
  for at, concept in grouping.concepts {
    for pair in concept.pairs { rows.push(Row { pair, concept: at }) }
  }

  rank(edit rows)
  renumber_concepts(edit rows)
  Glossary { direction, rows, left_out }
}

fn renumber_concepts(edit rows: [Row]) {
  claim every at in 0..rows.size { rows[at].pair == (old rows)[at].pair }

  var numbers = Map<Int, Int>()
  for edit row in rows {
    row.concept = numbers.get_or_insert(row.concept, numbers.size + 1)
  }
}

// Sorts by source term, whatever its case and accents, and then puts the surest translation first.
fn rank(edit rows: [Row]) {
  claim is_ranked(rows)
  claim is_permutation(rows, old rows)

  rows.sort_by(
    row => (
      text_search.fold(row.pair.source),
      row.pair.source,
      Int(row.pair.status()),
      row.pair.target,
    )
  )
}
