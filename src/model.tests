// Compares the written tables with a slow model that tries every line against every other. The
// model works from the lines before they're written to files, and shares no code with the program.
import random
import ./glossary
import ./random_lists { File, Item, Ruling, Sample, Word }
import ./report
import ./samples
import ./warnings

// A direct line is both `first` and `last`, and has no `via`.
data Way { first: Item, last: Item, via: List<Word> = [] }

fn all_ways(items: [Item]) -> List<Way> {
  var ways = List<Way>()
  for first in items.filter(item => item.file.from == "fi") {
    if first.file.to == "pt" { ways.push(Way { first, last: first }) }
    for last in items.filter(item => item.file.from == first.file.to and item.file.to == "pt") {
      via = first.to.flat_map(a => last.from.filter_map(b => shared_word(a, b)))
      if via.size > 0 { ways.push(Way { first, last, via }) }
    }
  }

  ways
}

fn shared_word(a: Word, b: Word) -> Word? {
  if a.name == b.name or b.short == a.name { a } else if a.short == b.name { b } else { none }
}

fn Item.citation(self) -> Text { "{@file.name}:{@line}" }

fn Way.is_direct(self) -> Bool { @first.file == :fi_pt }

fn Way.evidence(self) -> Text {
  if @is_direct() { return @first.citation() }
  words = @via.map(word => word.written).join(" / ")
  "{@first.citation()} + {@last.citation()} via {@first.file.to}: {words}"
}

fn Way.gives(self, source: Str, target: Str) -> Bool {
  @first.from.any(word => word.name == source) and @last.to.any(word => word.name == target)
}

fn label_sets(ways: [Way]) -> List<List<Text>> {
  ways.flat_map(way => [way.first.labels, way.last.labels])
}

fn agree(ways: [Way]) -> Bool { random_lists.labels_agree(label_sets(ways)) }

// Returns 0 for direct, 1 for confirmed and 2 for tentative, before any verdict.
fn best_rank(ways: [Way]) -> Int {
  if ways.any(way => way.is_direct()) { return 0 }
  if ways.any(a => ways.any(b => a.first.file.to != b.first.file.to)) { 1 } else { 2 }
}

const statuses: List<Text> = ["direct", "checked", "confirmed", "tentative"]

// Spells a term as the first of the cells does, with the abbreviations that any of them gives it.
fn term_text(name: Str, cells: [List<Word>]) -> Text {
  words = cells.flat_map(cell => cell.filter(word => word.name == name))
  shorts = Set.of(words.filter_map(word => word.short)).keys()
  if shorts.is_empty() { words[0].written } else { "{words[0].written} ({shorts.join(", ")})" }
}

fn name_in(cell: Str) -> Text {
  written = cell.cut(' ').0
  if written == written.upper_ascii() { copy written } else { written.lower_ascii() }
}

// `verdict` is what the evidence has after its ways, such as "checked v:2".
data Written { source: Text, target: Text, cells: List<Text>, cited: List<Way>, verdict: Text? }

fn Written.mark(self) -> Str { @cells[2] }
fn Written.concept(self) -> Str { @cells[4] }

// Reads a pair from either table. It panics at evidence that doesn't connect the pair's terms.
fn read_back(cells: [Text], ways: [Way]) -> Written {
  source = name_in(cells[0])
  target = name_in(cells[1])
  giving = ways.filter(way => way.gives(source, target))
  var parts = cells[cells.size - 1].split_text(" | ").map(part => copy part)
  verdict = if parts[parts.size - 1].contains(" v:") { parts.pop() } else { none }
  cited = parts.map(evidence => {
    giving.first_where(way => way.evidence() == evidence) else panic("no such way: {evidence}")
  })

  Written { source, target, cells, cited, verdict }
}

// What the program makes of a sample, beside the ways that the model finds in it.
data Outcome {
  sample: Sample,
  ways: List<Way>,
  rows: List<Written>,
  crossed: List<Written>,
  rejected: List<Written>,
  left_out: List<List<Text>>,
  warnings: List<Text>,
  verdict_warnings: List<Text>,
}

fn run(seed: u32, has_verdicts: Bool, meeting: [Text] = []) -> Outcome {
  sample = random_lists.sample(seed, has_verdicts)
  ways = all_ways(sample.items)
  term_lists = File.all.map(file => samples.read_list(file.name, sample.texts[Int(file)]))
  given = samples.read_verdicts(sample.verdict_text)
  built = glossary.build(term_lists, samples.fi_to_pt(), given.verdicts, Set.of(meeting))
  left_out = report.left_out_table(built).split_off(1)
  crossed = left_out.filter(cells => cells[2] == "another meaning")
  rejected = left_out.filter(cells => cells[2] == "rejected")

  Outcome {
    sample,
    ways,
    rows: report.glossary_table(built)[1..].map(cells => read_back(cells, ways)),
    crossed: crossed.map(cells => read_back(cells, ways)),
    rejected: rejected.map(cells => read_back(cells, ways)),
    left_out,
    warnings: warnings.about_lists(term_lists, samples.fi_to_pt()).map(one => one.message()),
    verdict_warnings: built.warnings.map(one => one.message()),
  }
}

fn Outcome.all_pairs(self) -> List<Written> { @rows + @crossed + @rejected }

fn Ruling.covers(self, pair: Written) -> Bool {
  subjects = Set.of(label_sets(pair.cited).flat_map(labels => copy labels)).keys()
  @source == pair.source
    and @target == pair.target
    and random_lists.labels_agree([@labels, subjects])
}

fn Outcome.first_line(self, pair: Written, is_yes: Bool) -> Int? {
  @sample.rulings
    .filter(one => one.is_yes == is_yes and one.covers(pair))
    .map(one => one.line)
    .min()
}

// Returns the position of the row's mark in `statuses`.
fn Outcome.rank(self, row: Written) -> Int {
  if best_rank(row.cited) == 0 { return 0 }
  if @first_line(row, is_yes: true) is none { best_rank(row.cited) + 1 } else { 1 }
}

// A no rejects just what it covers, and a yes checks the rest of what it covers unless that's
// direct.
fn Outcome.check_verdicts(self) {
  var verdict_warnings = Set<Text>()
  for pair in @all_pairs() {
    yes = @first_line(pair, is_yes: true)
    if @first_line(pair, is_yes: false) is some(no) {
      expect pair.mark() == "rejected" and pair.verdict == "rejected v:{no}"
      if yes is some(line) {
        verdict_warnings.add("v:{line}: its yes is overruled by the no at v:{no}")
      }
    } else if yes is some(line) and best_rank(pair.cited) > 0 {
      expect pair.mark() == "checked" and pair.verdict == "checked v:{line}"
    } else {
      expect pair.mark() is not "checked" | "rejected" and pair.verdict is none
    }
  }

  for ruling in @sample.rulings.filter(one => not @all_pairs().any(pair => one.covers(pair))) {
    verdict_warnings.add("v:{ruling.line}: its verdict covers no pair that the lists give")
  }

  expect @verdict_warnings.sorted() == verdict_warnings.keys().sorted()
  expect @left_out.last_items(@rejected.size) == @rejected.map(pair => pair.cells)
  expect @rejected.map(pair => (pair.source.lower_ascii(), pair.target)).is_sorted()
}

// Each pair cites every way that fits it, once, and says what those ways say.
fn Outcome.check_pairs(self) {
  for pair in @all_pairs() {
    fitting = @ways.filter(way => way.gives(pair.source, pair.target) and agree(pair.cited + [way]))
    expect pair.cited.map(way => way.evidence()).sorted()
      == fitting.map(way => way.evidence()).sorted()
    expect pair.cited.map(way => best_rank([way])).is_sorted()

    expect pair.cells[0] == term_text(pair.source, pair.cited.map(way => way.first.from))
    expect pair.cells[1] == term_text(pair.target, pair.cited.map(way => way.last.to))
    subjects = Set.of(label_sets(pair.cited).flat_map(labels => copy labels)).keys()
    expect pair.cells[3] == subjects.sorted().join(", ")
  }
}

// Each mark is true, and the surest rows come first.
fn Outcome.check_rows(self) {
  for at, row in @rows {
    expect row.mark() == statuses[@rank(row)]
    for earlier in @rows[..at].filter(other => other.source == row.source) {
      expect (@rank(earlier), earlier.target) <= (@rank(row), row.target)
    }
  }

  expect @rows.map(row => row.source.lower_ascii()).is_sorted()
}

// Each way is cited, in a row that has the best mark of any that it could be in. Two terms have
// several rows only if those conflict.
fn Outcome.check_complete(self) {
  written = @all_pairs()
  for way in @ways {
    for source in way.first.from.map(word => word.name) {
      for target in way.last.to.map(word => word.name) {
        found = written.filter(row => row.source == source and row.target == target)
        expect found.all(a => found.count(b => agree(a.cited + b.cited)) == 1)
        for other in @ways.filter(other => other.gives(source, target) and agree([way, other])) {
          expect found.any(row => {
            row.cited.has(way) and best_rank(row.cited) <= best_rank([way, other])
          })
        }
      }
    }
  }
}

fn Written.is_settled(self) -> Bool { @mark() is "direct" | "checked" | "confirmed" }

// Meanings on one line are told apart by their labels.
fn Item.is_same_entry(self, other: Item) -> Bool {
  @file == other.file and @line == other.line and @labels == other.labels
}

fn Written.shares_entries(self, other: Written) -> Bool {
  @cited.any(a => {
    other.cited.any(b => a.first.is_same_entry(b.first) and a.last.is_same_entry(b.last))
  })
}

fn Way.passes(self, word: Word) -> Bool { @via.any(other => other.name == word.name) }

// Says whether the row goes from this source term to the shared word, on the way's first line.
fn Written.enters(self, source: Str, way: Way, word: Word) -> Bool {
  @source == source and @cited.any(own => own.first.is_same_entry(way.first) and own.passes(word))
}

// Says whether it goes from the shared word to this target term, on the way's last line.
fn Written.leaves(self, target: Str, way: Way, word: Word) -> Bool {
  @target == target and @cited.any(own => own.last.is_same_entry(way.last) and own.passes(word))
}

fn Written.is_tied_to(self, other: Written) -> Bool {
  @shares_entries(other) or other.cited.any(way => {
    way.via.any(word => @enters(other.source, way, word) or @leaves(other.target, way, word))
  })
}

fn Outcome.concept_of(self, row: Written) -> List<Written> {
  @rows.filter(other => other.concept() == row.concept())
}

fn ways_in(rows: [Written]) -> List<Way> { rows.flat_map(row => row.cited) }

// Returns the rows that a chain of ties leads to from the first.
fn reached(rows: [Written], is_tied: fn(Written, Written) -> Bool) -> List<Written> {
  var found = copy rows.first_items(1)
  for _ in rows {
    found = rows.filter(row => found.any(other => is_tied(row, other)))
  }

  found
}

// Each concept is about one subject and hangs together, and only a conflict parts tied rows.
fn Outcome.check_concepts(self) {
  numbers = Set.of(@rows.map(row => copy row.concept())).keys()
  expect numbers == List.filled_by(numbers.size, at => "{at + 1}")

  for number in numbers {
    concept = @rows.filter(row => row.concept() == number)
    settled = concept.filter(row => row.is_settled())
    expect agree(ways_in(concept))
    expect reached(settled, (a, b) => a.is_tied_to(b)) == settled
    if settled.is_empty() {
      expect reached(concept, (a, b) => a.shares_entries(b)) == concept
    } else {
      expect concept.all(row => settled.any(other => row.shares_entries(other)))
    }

    for other in @rows.filter(row => row.concept() != number and row.is_settled()) {
      if settled.any(row => row.is_tied_to(other)) {
        expect not agree(ways_in(settled + @concept_of(other).filter(row => row.is_settled())))
      }
    }
  }
}

// A tentative row only starts a concept if no concept that rests on its lines can take it.
fn Outcome.check_tentative_concepts(self) {
  for row in @rows {
    concept = @concept_of(row)
    if concept.any(own => own.is_settled()) { continue }

    // The tables don't say which row started a concept, so each that could have is tried.
    for other in @rows.filter(other => other.concept() != row.concept()) {
      others = @concept_of(other)
      anchors = others.filter(anchor => anchor == other or not other.is_settled())
      if concept.all(own => anchors.all(anchor => own.shares_entries(anchor))) {
        expect not agree(ways_in(concept + others))
      }
    }
  }
}

// Says whether every route leads from one settled concept into another, at each shared word.
fn Outcome.changes_meaning(self, pair: Written) -> Bool {
  settled = @rows.filter(row => row.is_settled())
  pair.cited.all(way => way.via.all(word => {
    before = settled.filter(row => row.enters(pair.source, way, word))
    after = settled.filter(row => row.leaves(pair.target, way, word))
    before.size > 0
      and after.size > 0
      and before.all(a => after.all(b => a.concept() != b.concept()))
  }))
}

fn Outcome.check_crossed(self) {
  for row in @rows.filter(row => not row.is_settled()) { expect not @changes_meaning(row) }

  settled = @rows.filter(row => row.is_settled())
  for pair in @crossed {
    expect @changes_meaning(pair)

    // Leaving a pair out never costs a sure pair, or either term's only translation.
    expect best_rank(pair.cited) == 2
    expect settled.any(row => row.source == pair.source)
    expect settled.any(row => row.target == pair.target)
  }
}

fn Outcome.left_out_as(self, reason: Str) -> List<List<Text>> {
  @left_out.filter(cells => cells[2] == reason)
}

fn synonyms_text(words: [Word]) -> Text {
  words.map(word => term_text(word.name, [[word]])).join("; ")
}

fn Outcome.check_conflicts(self) {
  expected: List<List<Text>> = @ways.filter(way => not agree([way])).map(way => [
    synonyms_text(way.first.from),
    synonyms_text(way.last.to),
    "conflicting subjects",
    "{way.first.labels.join(", ")} vs {way.last.labels.join(", ")}",
    way.evidence(),
  ])

  expect @left_out_as("conflicting subjects").sorted() == expected.sorted()
}

// A term is a gap unless it has a row whose subjects fit its line.
fn Outcome.check_gaps(self) {
  var expected = List<List<Text>>()
  for item in @sample.items.filter(item => item.file.from == "fi" and item.file != :fi_de) {
    for word in item.from {
      is_translated = @rows.any(row => {
        row.source == word.name and random_lists.labels_agree(label_sets(row.cited) + [item.labels])
      })

      if is_translated { continue }
      subject = item.labels.join(", ")
      expected.push([synonyms_text([word]), "", "no translation", subject, item.citation()])
    }
  }

  expect @left_out_as("no translation").sorted() == expected.sorted()
}

fn Outcome.warned_of(self, marker: Str) -> List<Text> {
  @warnings.filter(text => text.contains(marker)).map(text => copy text.cut_text(marker).0)
}

fn Outcome.check_warnings(self) {
  expect @warned_of(": skipped") == @sample.skipped
  expect @warned_of(": not used") == ["en_fr", "fi_de", "sv_pt"]
}

fn Outcome.check(self) {
  @check_pairs()
  @check_rows()
  @check_complete()
  @check_concepts()
  @check_tentative_concepts()
  @check_crossed()
  @check_conflicts()
  @check_gaps()
  @check_warnings()
  @check_verdicts()
}

fn Written.group(self, meeting: [Text]) -> Int {
  if @cells[3].split_text(", ").any(subject => meeting.has(subject)) { return 0 }
  if @cells[3].is_empty() { 1 } else { 2 }
}

// Returns the table that a meeting makes of these rows, by dealing each term's into their groups.
fn Outcome.rows_for(self, meeting: [Text]) -> List<List<Text>> {
  var dealt = List<Written>()
  for source in Set.of(@rows.map(row => row.source)) {
    for is_direct in [true, false] {
      part = @rows.filter(row => row.source == source and (row.mark() == "direct") == is_direct)
      for group in 0..3 {
        dealt.append(part.filter(row => row.group(meeting) == group))
      }
    }
  }

  numbers = Set.of(dealt.map(row => copy row.concept())).keys()
  dealt.map(row => {
    var cells = row.cells
    cells[4] = "{1 + (numbers.find(row.concept()) else panic("every concept is listed"))}"
    cells
  })
}

// Some slips only show in one sample of several hundred.
const samples_per_run = 30

test "the glossary agrees with the model" (seed: u32) {
  var rng = random.new(seed)
  for _ in 0..samples_per_run { run(u32.wrap(rng.next()), has_verdicts: false).check() }
}

test "a glossary with verdicts agrees with the model" (seed: u32) {
  var rng = random.new(seed)
  for _ in 0..samples_per_run { run(u32.wrap(rng.next()), has_verdicts: true).check() }
}

// No list has a row in trade.
const meeting_subjects: List<Text> = ["fish", "law", "tax", "trade"]

test "a meeting only moves each term's rows into their groups" (seed: u32, has_verdicts: Bool) {
  var rng = random.new(seed)
  for _ in 0..samples_per_run {
    sample_seed = u32.wrap(rng.next())
    count = 1 + rng.below(3)
    meeting = rng.sample(meeting_subjects, count)
    plain = run(sample_seed, has_verdicts)
    moved = run(sample_seed, has_verdicts, meeting)
    expect moved.rows.map(row => row.cells) == plain.rows_for(meeting)
    expect moved.left_out == plain.left_out and moved.verdict_warnings == plain.verdict_warnings
  }
}

// Without this, a change to the samples could leave the model with nothing to check.
test "the samples reach every kind of row" {
  outcomes = List.filled_by(150, seed => run(u32(seed), has_verdicts: true))
  rows = outcomes.flat_map(outcome => outcome.rows)
  for status in statuses { expect rows.any(row => row.mark() == status) }
  for reason in ["no translation", "conflicting subjects", "another meaning", "rejected"] {
    expect outcomes.any(outcome => outcome.left_out_as(reason).size > 0)
  }

  expect outcomes.any(outcome => outcome.rows.any(row => outcome.concept_of(row).size > 2))

  cited = ways_in(rows)
  expect cited.any(way => way.via.size > 1)
  expect cited.any(way => way.via.any(word => word.name == "XY"))
  expect cited.any(a => cited.any(b => {
    a.first.citation() == b.first.citation() and a.first.labels != b.first.labels
  }))

  expect outcomes.any(outcome => outcome.sample.skipped.size > 0)
  expect outcomes.any(outcome => outcome.verdict_warnings.any(text => text.contains("overruled")))

  // A meeting moves some rows, and would lift some above a direct one if it could.
  expect outcomes.any(outcome => outcome.rows_for(["law"]) != outcome.rows.map(row => row.cells))
  expect outcomes.any(outcome => outcome.rows.any(a => outcome.rows.any(b => {
    a.source == b.source
      and a.mark() == "direct"
      and b.mark() != "direct"
      and b.group(["law"]) < a.group(["law"])
  })))

  // These are a ditto mark for a subject, a forgotten semicolon and a borrowed abbreviation.
  texts = outcomes.flat_map(outcome => outcome.sample.texts)
  for written in ["\t\"\n", "aa [law] bb", "a (XY)"] {
    expect texts.any(text => text.contains(written))
  }
}
