// Applies the interpreter's verdicts to the pairs that the lists give.
import ./labels
import ./lists { Citation, SkippedLine }
import ./pairs { Pair }
import ./readings { Reading }
import ./terms { Term }
import ./verdicts { Answer, Verdict }

pub data Rejection { pair: Pair, rejected_by: Citation }

// A verdict that doesn't do what the interpreter may expect.
pub type Doubt =
  | covers_nothing(Citation)
  | skipped(SkippedLine)
  | overruled(yes: Citation, no: Citation)

pub data Judgment {
  kept: List<Pair> = [],
  rejected: List<Rejection> = [],
  doubts: List<Doubt> = [],
}

// Where several verdicts agree, the one that's cited is the first in `given`.
pub fn judge(take all_pairs: List<Pair>, given: [Verdict]) -> Judgment {
  if given.is_empty() { return Judgment { kept: all_pairs } }

  index = index_by_terms(all_pairs)
  covered = given.map(verdict => covered_by(verdict, all_pairs, index))
  noes = first_with(:no, given, covered)
  yeses = first_with(:yes, given, covered)

  var judgment = Judgment { doubts: find_doubts(given, covered, yeses, noes) }
  for at, pair in take all_pairs {
    if noes.get(at) is some(no) {
      judgment.rejected.push(Rejection { pair, rejected_by: no })
    } else {
      judgment.kept.push(if yeses.get(at) is some(yes) { pair.checked(yes) } else { pair })
    }
  }

  judgment
}

// The positions of the pairs that have each source term and target term.
type PairIndex = Map<(Text, Text), List<Int>>

fn index_by_terms(all_pairs: [Pair]) -> PairIndex {
  var index = PairIndex()
  for at, pair in all_pairs { index.get_or_insert((pair.source, pair.target), []).push(at) }
  index
}

// Returns the positions of the pairs that the verdict covers.
fn covered_by(verdict: Verdict, all_pairs: [Pair], index: PairIndex) -> List<Int> {
  var candidates = List<Int>()
  for source in verdict.source {
    for target in verdict.target {
      if index.get((source.key, target.key)) is some(found) { candidates.extend(found) }
    }
  }

  candidates.filter(at => is_covered(all_pairs[at], verdict))
}

fn is_covered(pair: Pair, verdict: Verdict) -> Bool {
  row_subjects = pair.agreement.all()
  is_meant(pair.source_term(), verdict.source)
    and is_meant(pair.target_term(), verdict.target)
    and verdict.subjects.any(own => not labels.conflict(own, row_subjects))
}

fn is_meant(term: Term, cell: [Reading]) -> Bool { cell.any(reading => reading.fits(term)) }

// For the position of each pair that has some answer, cites the first verdict that gives it.
type FirstVerdicts = Map<Int, Citation>

fn first_with(answer: Answer, given: [Verdict], covered: [List<Int>]) -> FirstVerdicts {
  var first = FirstVerdicts()
  for number, verdict in given {
    if verdict.answer != answer { continue }
    for at in covered[number] {
      if not first.has(at) { first[at] = verdict.citation }
    }
  }

  first
}

fn find_doubts(
  given: [Verdict],
  covered: [List<Int>],
  yeses: FirstVerdicts,
  noes: FirstVerdicts,
) -> List<Doubt> {
  var doubts = Set<Doubt>()
  for number, verdict in given {
    if covered[number].size > 0 { continue }
    match verdict.fallback {
      :warn => doubts.add(:covers_nothing(verdict.citation))
      :ignore => {}
      :skip(problem) => doubts.add(:skipped(SkippedLine { citation: verdict.citation, problem }))
    }
  }

  for at, yes in yeses {
    if noes.get(at) is some(no) { doubts.add(:overruled(yes, no)) }
  }

  doubts.keys()
}
