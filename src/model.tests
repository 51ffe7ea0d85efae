// Compares the written tables with a slow model that tries every line against every other. The
// model works from the lines before they're written to files, and shares no code with the program.
import ./glossary
import ./lists
import ./random_lists { File, Item, Sample, Word }
import ./report
import ./samples

// A direct line is both `first` and `last`, and has no `via`.
data Way { first: Item, last: Item, via: List<Word> = [] }

fn all_ways(items: [Item]) -> List<Way> {
  var ways = List<Way>()
  for first in items.filter(item => item.file.from == "fi") {
    if first.file.to == "pt" { ways.push(Way { first, last: first }) }
    for last in items.filter(item => item.file.from == first.file.to and item.file.to == "pt") {
      via = first.to.flat_map(a => last.from.filter_map(b => shared_word(a, b)))
      if via.size > 0 { ways.push(Way { first, last, via }) }
    }
  }

  ways
}

fn shared_word(a: Word, b: Word) -> Word? {
  if a.name == b.name or b.short == a.name { a } else if a.short == b.name { b } else { none }
}

fn Item.citation(self) -> Text { "{@file.name}:{@line}" }

fn Way.is_direct(self) -> Bool { @first.file == :fi_pt }

fn Way.evidence(self) -> Text {
  if @is_direct() { return @first.citation() }
  words = @via.map(word => word.written).join(" / ")
  "{@first.citation()} + {@last.citation()} via {@first.file.to}: {words}"
}

fn Way.gives(self, source: Str, target: Str) -> Bool {
  @first.from.any(word => word.name == source) and @last.to.any(word => word.name == target)
}

fn label_sets(ways: [Way]) -> List<List<Text>> {
  ways.flat_map(way => [way.first.labels, way.last.labels])
}

fn agree(ways: [Way]) -> Bool { random_lists.labels_agree(label_sets(ways)) }

// Returns 0 for direct, 1 for confirmed and 2 for tentative.
fn best_rank(ways: [Way]) -> Int {
  if ways.any(way => way.is_direct()) { return 0 }
  if ways.any(a => ways.any(b => a.first.file.to != b.first.file.to)) { 1 } else { 2 }
}

const statuses: List<Text> = ["direct", "confirmed", "tentative"]

// Spells a term as the first of the cells does, with the abbreviations that any of them gives it.
fn term_text(name: Str, cells: [List<Word>]) -> Text {
  words = cells.flat_map(cell => cell.filter(word => word.name == name))
  shorts = Set.of(words.filter_map(word => word.short)).keys()
  if shorts.is_empty() { words[0].written } else { "{words[0].written} ({shorts.join(", ")})" }
}

fn name_in(cell: Str) -> Text {
  written = cell.cut(' ').0
  if written == written.upper_ascii() { copy written } else { written.lower_ascii() }
}

data Written { source: Text, target: Text, cells: List<Text>, cited: List<Way> }

fn Written.mark(self) -> Str { @cells[2] }
fn Written.concept(self) -> Str { @cells[4] }

// Reads a pair from either table. It panics at evidence that doesn't connect the pair's terms.
fn read_back(cells: [Text], ways: [Way]) -> Written {
  source = name_in(cells[0])
  target = name_in(cells[1])
  giving = ways.filter(way => way.gives(source, target))
  cited = cells[cells.size - 1].split_text(" | ").map(evidence => {
    giving.first_where(way => way.evidence() == evidence) else panic("no such way: {evidence}")
  })

  Written { source, target, cells, cited }
}

// What the program makes of a sample, beside the ways that the model finds in it.
data Outcome {
  sample: Sample,
  ways: List<Way>,
  rows: List<Written>,
  crossed: List<Written>,
  left_out: List<List<Text>>,
  warnings: List<Text>,
}

fn run(seed: u32) -> Outcome {
  sample = random_lists.sample(seed)
  ways = all_ways(sample.items)
  term_lists = File.all.map(file => lists.read(file.name, sample.texts[Int(file)]))
  built = glossary.build(term_lists, samples.fi_to_pt())
  left_out = report.left_out_table(built).split_off(1)
  crossed = left_out.filter(cells => cells[2] == "another meaning")

  Outcome {
    sample,
    ways,
    rows: report.glossary_table(built)[1..].map(cells => read_back(cells, ways)),
    crossed: crossed.map(cells => read_back(cells, ways)),
    left_out,
    warnings: report.warnings(term_lists, samples.fi_to_pt()),
  }
}

// Each pair cites every way that fits it, once, and says what those ways say.
fn Outcome.check_pairs(self) {
  for pair in @rows + @crossed {
    fitting = @ways.filter(way => way.gives(pair.source, pair.target) and agree(pair.cited + [way]))
    expect pair.cited.map(way => way.evidence()).sorted()
      == fitting.map(way => way.evidence()).sorted()
    expect pair.cited.map(way => best_rank([way])).is_sorted()

    expect pair.cells[0] == term_text(pair.source, pair.cited.map(way => way.first.from))
    expect pair.cells[1] == term_text(pair.target, pair.cited.map(way => way.last.to))
    subjects = Set.of(label_sets(pair.cited).flat_map(labels => copy labels)).keys()
    expect pair.cells[3] == subjects.sorted().join(", ")
  }
}

// Each mark is true, the surest rows come first, and each concept is about one subject.
fn Outcome.check_rows(self) {
  for at, row in @rows {
    expect row.mark() == statuses[best_rank(row.cited)]
    fellows = @rows.filter(other => other.concept() == row.concept())
    expect agree(fellows.flat_map(other => other.cited))
    for earlier in @rows[..at].filter(other => other.source == row.source) {
      expect best_rank(earlier.cited) <= best_rank(row.cited)
    }
  }

  expect @rows.map(row => row.source.lower_ascii()).is_sorted()
}

// Each way is cited, in a row that has the best mark of any that it could be in. Two terms have
// several rows only if those conflict.
fn Outcome.check_complete(self) {
  written = @rows + @crossed
  for way in @ways {
    for source in way.first.from.map(word => word.name) {
      for target in way.last.to.map(word => word.name) {
        found = written.filter(row => row.source == source and row.target == target)
        expect found.all(a => found.count(b => agree(a.cited + b.cited)) == 1)
        for other in @ways.filter(other => other.gives(source, target) and agree([way, other])) {
          expect found.any(row => {
            row.cited.has(way) and best_rank(row.cited) <= best_rank([way, other])
          })
        }
      }
    }
  }
}

// Leaving a pair out never costs a sure pair, or either term's only translation.
fn Outcome.check_crossed(self) {
  settled = @rows.filter(row => row.mark() != "tentative")
  for pair in @crossed {
    expect best_rank(pair.cited) == 2
    expect settled.any(row => row.source == pair.source)
    expect settled.any(row => row.target == pair.target)
  }
}

fn Outcome.left_out_as(self, reason: Str) -> List<List<Text>> {
  @left_out.filter(cells => cells[2] == reason)
}

fn synonyms_text(words: [Word]) -> Text {
  words.map(word => term_text(word.name, [[word]])).join("; ")
}

fn Outcome.check_conflicts(self) {
  expected: List<List<Text>> = @ways.filter(way => not agree([way])).map(way => [
    synonyms_text(way.first.from),
    synonyms_text(way.last.to),
    "conflicting subjects",
    "{way.first.labels.join(", ")} vs {way.last.labels.join(", ")}",
    way.evidence(),
  ])

  expect @left_out_as("conflicting subjects").sorted() == expected.sorted()
}

// A term is a gap unless it has a row whose subjects fit its line.
fn Outcome.check_gaps(self) {
  var expected = List<List<Text>>()
  for item in @sample.items.filter(item => item.file.from == "fi" and item.file != :fi_de) {
    for word in item.from {
      is_translated = @rows.any(row => {
        row.source == word.name and random_lists.labels_agree(label_sets(row.cited) + [item.labels])
      })

      if is_translated { continue }
      subject = item.labels.join(", ")
      expected.push([synonyms_text([word]), "", "no translation", subject, item.citation()])
    }
  }

  expect @left_out_as("no translation").sorted() == expected.sorted()
}

fn Outcome.warned_of(self, marker: Str) -> List<Text> {
  @warnings.filter(text => text.contains(marker)).map(text => copy text.cut_text(marker).0)
}

fn Outcome.check_warnings(self) {
  expect @warned_of(": skipped") == @sample.skipped
  expect @warned_of(": not used") == ["en_fr", "fi_de"]
}

test "the glossary agrees with the model" (seed: u32) {
  outcome = run(seed)
  outcome.check_pairs()
  outcome.check_rows()
  outcome.check_complete()
  outcome.check_crossed()
  outcome.check_conflicts()
  outcome.check_gaps()
  outcome.check_warnings()
}

// Without this, a change to the samples could leave the model with nothing to check.
test "the samples reach every kind of row" {
  outcomes = List.filled_by(40, seed => run(u32(seed)))
  rows = outcomes.flat_map(outcome => outcome.rows)
  for status in statuses { expect rows.any(row => row.mark() == status) }
  for reason in ["no translation", "conflicting subjects", "another meaning"] {
    expect outcomes.any(outcome => outcome.left_out_as(reason).size > 0)
  }

  cited = rows.flat_map(row => row.cited)
  expect cited.any(way => way.via.size > 1)
  expect cited.any(way => way.via.any(word => word.name == "XY"))
  expect cited.any(a => cited.any(b => {
    a.first.citation() == b.first.citation() and a.first.labels != b.first.labels
  }))

  expect outcomes.any(outcome => outcome.sample.skipped.size > 0)
}
