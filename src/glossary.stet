// Builds the glossary from the lists, and puts it in order.
import text_search
import ./links { Direction }
import ./lists { TermList }
import ./pairs { Pair }

pub data Row { pair: Pair }

pub data Glossary { direction: Direction, rows: List<Row> }

pub spec fn is_ranked(rows: [Row]) -> Bool {
  every later in 0..rows.size {
    every earlier in 0..later {
      if rows[earlier].pair.source == rows[later].pair.source {
        Int(rows[earlier].pair.status()) <= Int(rows[later].pair.status())
      }
    }
  }
}

pub fn build(term_lists: [TermList], direction: Direction) -> Glossary {
  claim is_ranked(result.rows)

  var rows = pairs.gather(links.find(term_lists, direction)).map(pair => Row { pair })
  rank(edit rows)
  Glossary { direction, rows }
}

// Sorts by source term, whatever its case and accents, and then puts the surest translation first.
fn rank(edit rows: [Row]) {
  claim is_ranked(rows)
  claim is_permutation(rows, old rows)

  rows.sort_by(
    row => (
      text_search.fold(row.pair.source),
      row.pair.source,
      Int(row.pair.status()),
      row.pair.target,
    )
  )
}
