// Links pairs into concepts, and uses those to tell a shared word's meanings apart.
//
// Direct, checked and confirmed pairs are settled. They form the concepts, and show which meaning a
// shared word has on each of their lines. A tentative pair may join a concept, but never merges
// two.
import ./labels { Agreement, Labels }
import ./lines { Citation }
import ./links { Route }
import ./lists { Entry }
import ./pairs { Pair }
import ./terms { Spelling }

pub type Concept { pub readonly pairs: List<Pair>, pub readonly agreement: Agreement }
  claim every pair in @pairs {
    every member in pair.agreement.members { @agreement.members.has(member) }
  }

// `crossed` has the tentative pairs that lead from one meaning of a shared word to another.
pub data Grouping { concepts: List<Concept> = [], crossed: List<Pair> = [] }

fn Concept.new(pair: Pair) -> Concept { Concept { pairs: [pair], agreement: pair.agreement } }

fn Concept.admits(self, pair: Pair) -> Bool { @agreement.admits_all(pair.agreement) }

fn Concept.add(edit self, pair: Pair) {
  proved require @admits(pair)
  claim @pairs == old @pairs + [pair]

  @agreement.add_all(pair.agreement)
  @pairs.push(pair)
}

// The meanings on one line differ in their labels.
type EntryId { citation: Citation, labels: Labels }

// Something that two pairs of one concept can have in common.
type Tie =
  | same_entries(EntryId, EntryId)
  | source_step(EntryId, term: Text, word: Text)  // from a source term to a shared word
  | target_step(EntryId, term: Text, word: Text)  // from a shared word to a target term

fn id(entry: Entry) -> EntryId { EntryId { citation: entry.citation, labels: entry.labels } }

// A step's term is one that some settled pair has.
spec fn is_backed(tie: Tie, settled: [Pair]) -> Bool {
  match tie {
    :same_entries(_, _) => true
    :source_step(_, term, _) => any pair in settled { pair.source == term }
    :target_step(_, term, _) => any pair in settled { pair.target == term }
  }
}

spec fn has_settled_terms(pair: Pair, settled: [Pair]) -> Bool {
  (any other in settled { other.source == pair.source })
    and any other in settled { other.target == pair.target }
}

fn entry_ties(pair: Pair) -> List<Tie> {
  claim every tie in result { tie is :same_entries(_, _) }

  pair.links.map(link => Tie.same_entries(id(link.first()), id(link.last())))
}

fn steps(pair: Pair, route: Route, word: Spelling) -> (Tie, Tie) {
  (
    :source_step(id(route.first.value), pair.source, word.key),
    :target_step(id(route.second.value), pair.target, word.key),
  )
}

fn settled_ties(pair: Pair) -> List<Tie> {
  claim every tie in result { is_backed(tie, [pair]) }

  var ties = entry_ties(pair)
  for link in pair.links {
    :route(route) = link else continue
    for word in route.via {
      (into, out_of) = steps(pair, route, word)
      ties.extend([into, out_of])
    }
  }

  ties
}

// `concepts_at` has the positions of the concepts that have each tie.
type Builder { grouping: Grouping = Grouping {}, concepts_at: Map<Tie, List<Int>> = Map() }

spec fn Builder.has_steps_only_of(self, settled: [Pair]) -> Bool {
  every tie, _ in @concepts_at { is_backed(tie, settled) }
}

pub spec fn has_pair(found: [Concept], pair: Pair) -> Bool {
  any concept in found { concept.pairs.has(pair) }
}

pub fn group(all_pairs: [Pair]) -> Grouping {
  // No pair is lost or made up, and only a tentative one is left out.
  claim every pair: Pair {
    all_pairs.has(pair) == (has_pair(result.concepts, pair) or result.crossed.has(pair))
  }

  claim every pair in result.crossed { pair.status() == :tentative }

  // That never costs either of its terms its only translation.
  claim every pair in result.crossed {
    (any other in all_pairs { other.source == pair.source and other.status() != :tentative })
      and any other in all_pairs { other.target == pair.target and other.status() != :tentative }
  }

  var builder = Builder {}
  settled = all_pairs.filter(pair => pair.status() != :tentative)
  builder.add_settled(settled)
  for at, pair in all_pairs {
    invariant every other: Pair {
      (has_pair(builder.grouping.concepts, other) or builder.grouping.crossed.has(other))
        == (all_pairs[..at].has(other) or (all_pairs.has(other) and other.status() != :tentative))
    }

    if pair.status() == :tentative { builder.add_tentative(pair, proof_only(settled)) }
  }

  builder.grouping
}

// The pairs in the concepts so far, and in the one that's growing, are just those marked as placed.
spec fn holds_placed(done: [Concept], growing: [Pair], settled: [Pair], is_placed: [Bool]) -> Bool {
  is_placed.size == settled.size and every pair: Pair {
    (has_pair(done, pair) or growing.has(pair))
      == any at in 0..settled.size { is_placed[at] and settled[at] == pair }
  }
}

// Grows each concept from one pair, along its ties, as far as the labels allow.
fn Builder.add_settled(edit self, settled: [Pair]) {
  proved require @grouping.concepts.is_empty(), @concepts_at.is_empty()
  claim @has_steps_only_of(settled)
  claim @grouping.crossed == old @grouping.crossed
  claim every pair: Pair { has_pair(@grouping.concepts, pair) == settled.has(pair) }

  var pairs_at = Map<Tie, List<Int>>()
  for at, pair in settled {
    for tie in settled_ties(pair) { pairs_at.get_or_insert(tie, []).push(at) }
  }

  var is_placed = List.filled(settled.size, false)
  for start, seed in settled {
    invariant @has_steps_only_of(settled)
    invariant holds_placed(@grouping.concepts, [], settled, is_placed)
    invariant every at in 0..start { is_placed[at] }

    if replace(edit is_placed[start], true) { continue }

    var concept = Concept.new(seed), waiting = settled_ties(seed)
    while waiting.pop() is some(tie) {
      invariant @has_steps_only_of(settled) and every other in waiting { is_backed(other, settled) }
      invariant holds_placed(@grouping.concepts, concept.pairs, settled, is_placed)
      invariant every done in 0..=start { is_placed[done] }

      if not @record(tie, @grouping.concepts.size) { continue }
      for at in pairs_at.get(tie) else panic("every tie of a settled pair is listed") {
        invariant every other in waiting { is_backed(other, settled) }
        invariant holds_placed(@grouping.concepts, concept.pairs, settled, is_placed)
        invariant every done in 0..=start { is_placed[done] }

        if is_placed[at] or not concept.admits(settled[at]) { continue }
        is_placed[at] = true
        concept.add(settled[at])
        waiting.append(settled_ties(settled[at]))
      }
    }

    @grouping.concepts.push(concept)
  }
}

fn Builder.add_tentative(edit self, pair: Pair, settled: ProofOnly<List<Pair>>) {
  proved require @has_steps_only_of(settled)
  claim @has_steps_only_of(settled)
  claim every other: Pair {
    (has_pair(@grouping.concepts, other) or @grouping.crossed.has(other))
      == (has_pair(old @grouping.concepts, other)
        or (old @grouping.crossed).has(other)
        or other == pair)
  }

  claim every other in @grouping.crossed {
    (other == pair and has_settled_terms(pair, settled)) or (old @grouping.crossed).has(other)
  }

  if pair.links.all(link => link is :route(route) and @is_crossed(pair, route)) {
    @grouping.crossed.push(pair)
    return
  }

  ties = entry_ties(pair)
  for tie in ties {
    for at in @concepts_with(tie) {
      if @grouping.concepts[at].admits(pair) {
        @grouping.concepts[at].add(pair)
        return
      }
    }
  }

  for tie in ties { _ = @record(tie, @grouping.concepts.size) }
  @grouping.concepts.push(Concept.new(pair))
}

// Says whether each shared word is settled on both of the route's lines, and in different concepts.
fn Builder.is_crossed(self, pair: Pair, route: Route) -> Bool {
  route.via.all(word => {
    (into, out_of) = steps(pair, route, word)
    before = @concepts_with(into)
    after = @concepts_with(out_of)
    before.size > 0 and after.size > 0 and not before.any(concept => after.has(concept))
  })
}

fn Builder.concepts_with(self, tie: Tie) -> List<Int> { @concepts_at.get(tie) else [] }

// Notes that a concept has a tie. Returns false if that was known.
fn Builder.record(edit self, tie: Tie, concept: Int) -> Bool {
  edit known = @concepts_at.get_or_insert(tie, [])
  if known.has(concept) { return false }
  known.push(concept)
  true
}
