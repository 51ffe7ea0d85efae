// Applies the interpreter's verdicts to the pairs that the lists give.
import ./labels
import ./lines { Citation, SkippedLine }
import ./lists { Side }
import ./pairs { Pair }
import ./readings { Reading }
import ./verdicts { Answer, Verdict }
import ./warnings { Warning }

pub data Rejection { pair: Pair, rejected_by: Citation }

pub data Judgment {
  kept: List<Pair> = [],
  rejected: List<Rejection> = [],
  warnings: List<Warning> = [],
}

// The verdict names the pair's two terms, and its subjects don't conflict with the pair's.
pub spec fn covers(verdict: Verdict, pair: Pair) -> Bool {
  (any reading in verdict.source {
    reading.key == pair.source
      and any link in pair.links { names_a_term(reading, link.first().from) }
  })
    and (any reading in verdict.target {
      reading.key == pair.target
        and any link in pair.links { names_a_term(reading, link.last().to) }
    })
    and any own in verdict.subjects {
      (every name in own {
        any member in pair.agreement.members { member.has(name) }
      })
        or every member in pair.agreement.members {
          every name in member { own.has(name) }
        }
    }
}

spec fn names_a_term(reading: Reading, side: Side) -> Bool {
  any term in side.terms {
    term.name.key == reading.key and readings.has_abbreviation_of(reading, term)
  }
}

pub spec fn has_answer(pair: Pair, answer: Answer, given: [Verdict]) -> Bool {
  any verdict in given { verdict.answer == answer and covers(verdict, pair) }
}

// The cited line has a verdict that gives the pair this answer.
pub spec fn has_answer_at(line: Citation, pair: Pair, answer: Answer, given: [Verdict]) -> Bool {
  any verdict in given {
    verdict.citation == line and verdict.answer == answer and covers(verdict, pair)
  }
}

// The pair isn't covered by a `no`. It's checked exactly if it's inferred and is covered by a
// `yes`, which it then cites.
pub spec fn obeys(pair: Pair, given: [Verdict]) -> Bool {
  not has_answer(pair, :no, given) and match pair.checked_by {
    some(line) => pair.status() == :checked and has_answer_at(line, pair, :yes, given)
    none => pair.status() == :direct or not has_answer(pair, :yes, given)
  }
}

// Where several verdicts agree, the one that's cited is the first in `given`.
pub fn judge(take all_pairs: List<Pair>, given: [Verdict]) -> Judgment {
  proved require every pair in all_pairs { pair.checked_by is none }
  claim every pair in result.kept { obeys(pair, given) }
  claim every one in result.rejected { has_answer_at(one.rejected_by, one.pair, :no, given) }

  // No pair is lost or made up.
  claim has_all(result, old all_pairs) and keeps_only(result, old all_pairs)

  if given.is_empty() { return Judgment { kept: all_pairs } }

  index = index_by_terms(all_pairs)
  covered = given.map(verdict => covered_by(verdict, all_pairs, index))
  noes = first_with(:no, given, covered)
  yeses = first_with(:yes, given, covered)

  var judgment = Judgment { warnings: find_warnings(given, covered, yeses, noes) }
  for at, pair in take all_pairs {
    invariant every one in judgment.kept { obeys(one, given) }

    // Each pair so far has been kept, or has been rejected by a `no` that covers it.
    invariant every one in judgment.rejected {
      has_answer_at(one.rejected_by, one.pair, :no, given)
    }

    // None of them has been lost, and none made up.
    invariant has_all(judgment, (old all_pairs)[..at]) and keeps_only(judgment, old all_pairs)

    if noes.get(at) is some(no) {
      judgment.rejected.push(Rejection { pair, rejected_by: no })
    } else {
      judgment.kept.push(if yeses.get(at) is some(yes) { pair.checked(yes) } else { pair })
    }
  }

  judgment
}

spec fn has_all(judgment: Judgment, all_pairs: [Pair]) -> Bool {
  every pair in all_pairs {
    (any kept in judgment.kept { pairs.differ_only_in_check(kept, pair) })
      or any one in judgment.rejected { one.pair == pair }
  }
}

spec fn keeps_only(judgment: Judgment, all_pairs: [Pair]) -> Bool {
  every kept in judgment.kept {
    any pair in all_pairs { pairs.differ_only_in_check(kept, pair) }
  }
}

// The positions of the pairs that have each source term and target term.
type PairIndex = Map<(Text, Text), List<Int>>

spec fn indexes(index: PairIndex, all_pairs: [Pair]) -> Bool {
  every at, pair in all_pairs {
    index.get((pair.source, pair.target)) is some(found) and found.has(at)
  }
}

fn index_by_terms(all_pairs: [Pair]) -> PairIndex {
  claim indexes(result, all_pairs)

  var index = PairIndex()
  for at, pair in all_pairs {
    invariant indexes(index, all_pairs[..at])

    index.get_or_insert((pair.source, pair.target), []).push(at)
  }

  index
}

// Returns the positions of the pairs that the verdict covers.
fn covered_by(verdict: Verdict, all_pairs: [Pair], index: PairIndex) -> List<Int> {
  proved require indexes(index, all_pairs)
  claim every at, pair in all_pairs { result.has(at) == covers(verdict, pair) }

  candidates(verdict, index).filter(at => is_covered(all_pairs[at], verdict))
}

// Returns the positions of the pairs that have the keys of any of the verdict's readings.
fn candidates(verdict: Verdict, index: PairIndex) -> List<Int> {
  claim every source in verdict.source {
    every target in verdict.target {
      if index.get((source.key, target.key)) is some(found) {
        every at in found { result.has(at) }
      }
    }
  }

  verdict.source.flat_map(source => {
    verdict.target.flat_map(target => positions(index, source.key, target.key))
  })
}

fn positions(index: PairIndex, source: Text, target: Text) -> List<Int> {
  index.get((source, target)) else []
}

fn is_covered(pair: Pair, verdict: Verdict) -> Bool {
  claim result == covers(verdict, pair)

  row_subjects = pair.agreement.all()
  pair.links.any(link => is_meant(pair.source, link.first().from, verdict.source))
    and pair.links.any(link => is_meant(pair.target, link.last().to, verdict.target))
    and verdict.subjects.any(own => not labels.conflict(own, row_subjects))
}

fn is_meant(key: Str, side: Side, cell: [Reading]) -> Bool {
  cell.any(reading => reading.key == key and side.terms.any(term => reading.fits(term)))
}

// For the position of each pair that has some answer, cites the first verdict that gives it.
type FirstVerdicts = Map<Int, Citation>

fn first_with(answer: Answer, given: [Verdict], covered: [List<Int>]) -> FirstVerdicts {
  proved require covered.size == given.size
  claim every number, verdict in given {
    if verdict.answer == answer {
      every at in covered[number] { result.has(at) }
    }
  }

  claim every at, line in result {
    any number in 0..given.size {
      given[number].citation == line and given[number].answer == answer and covered[number].has(at)
    }
  }

  var first = FirstVerdicts()
  for number, verdict in given {
    if verdict.answer != answer { continue }
    for at in covered[number] {
      if not first.has(at) { first[at] = verdict.citation }
    }
  }

  first
}

// Returns a warning for each verdict that doesn't do what the interpreter may expect.
fn find_warnings(
  given: [Verdict],
  covered: [List<Int>],
  yeses: FirstVerdicts,
  noes: FirstVerdicts,
) -> List<Warning> {
  var found = Set<Warning>()
  for number, verdict in given {
    if covered[number].size > 0 { continue }
    match verdict.fallback {
      :warn => found.add(:covers_nothing(verdict.citation))
      :ignore => {}
      :skip(problem) => found.add(:skipped(SkippedLine { citation: verdict.citation, problem }))
    }
  }

  for at, yes in yeses {
    if noes.get(at) is some(no) { found.add(:overruled(yes, no)) }
  }

  found.keys()
}
