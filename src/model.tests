// Compares the written tables with a slow model that tries every line against every other. The
// model works from the lines before they're written to files, and shares no code with the program.
import random
import ./glossary
import ./lists
import ./report
import ./samples

table File | from: Str | to: Str {
  fi_pt    | "fi"      | "pt"
  fi_en    | "fi"      | "en"
  en_pt    | "en"      | "pt"
  fi_fr    | "fi"      | "fr"
  fr_pt    | "fr"      | "pt"
}

// Every language has the same few words, so that they often meet.
const words: List<Text> = ["aa", "bb", "cc", "dd"]
const subject_names: List<Text> = ["fish", "law", "tax"]

data Line { file: File, number: Int, from: List<Text>, to: List<Text>, labels: List<Text> }

// A direct line is both `first` and `last`.
data Way { first: Line, last: Line }

fn random_cell(edit rng: random.Rng) -> List<Text> {
  at = rng.below(words.size)
  if rng.below(4) == 0 { [words[at], words[(at + 1) % words.size]] } else { [words[at]] }
}

// Any set of the subjects can come up, and the empty one most often.
fn random_labels(edit rng: random.Rng) -> List<Text> {
  if rng.below(4) == 0 { [] } else { subject_names.filter(_ => rng.below(2) == 0) }
}

fn random_lines(seed: u32) -> List<Line> {
  var rng = random.new(seed), lines = List<Line>()
  for file in File.all {
    for at in 0..rng.below(7) {
      from = random_cell(edit rng)
      to = random_cell(edit rng)
      labels = random_labels(edit rng)
      lines.push(Line { file, number: at + 2, from, to, labels })
    }
  }

  lines
}

// The lists that end in Portuguese are written the other way round.
fn file_text(file: File, lines: [Line]) -> Text {
  is_turned = file.to == "pt"
  var text = if is_turned { "{file.to}\t{file.from}\n" } else { "{file.from}\t{file.to}\n" }
  for line in lines.filter(line => line.file == file) {
    from = "{line.from.join("; ")} [{line.labels.join(", ")}]"
    to = line.to.join(" / ").upper_ascii()[..1] + line.to.join(" / ")[1..]
    text.add(if is_turned { "{to}\t{from}\n" } else { "{from}\t{to}\n" })
  }

  text
}

fn all_ways(lines: [Line]) -> List<Way> {
  var ways = List<Way>()
  for first in lines.filter(line => line.file.from == "fi") {
    if first.file.to == "pt" { ways.push(Way { first, last: first }) }
    for last in lines {
      if last.file.from == first.file.to and first.to.any(word => last.from.has(word)) {
        ways.push(Way { first, last })
      }
    }
  }

  ways
}

fn Way.is_direct(self) -> Bool { @first.file == :fi_pt }

fn Way.citation(self) -> Text {
  start = "{@first.file.name}:{@first.number}"
  if @is_direct() { start } else { "{start} + {@last.file.name}:{@last.number}" }
}

fn Way.gives(self, source: Str, target: Str) -> Bool {
  @first.from.has(source) and @last.to.has(target)
}

// Labels agree if each set is contained in every set that's at least as large.
fn agree(ways: [Way]) -> Bool {
  sets = ways.flat_map(way => [way.first.labels, way.last.labels])
  sets.all(a => sets.all(b => a.size > b.size or a.all(name => b.has(name))))
}

// Returns 0 for direct, 1 for confirmed and 2 for tentative.
fn best_rank(ways: [Way]) -> Int {
  if ways.any(way => way.is_direct()) { return 0 }
  if ways.any(a => ways.any(b => a.first.file != b.first.file and agree([a, b]))) { 1 } else { 2 }
}

const statuses: List<Text> = ["direct", "confirmed", "tentative"]

data Written { source: Text, target: Text, mark: Text, concept: Text, cited: List<Way> }

// Reads a row of either table. It panics at a citation of lines that don't connect.
fn read_back(cells: [Text], ways: [Way]) -> Written {
  cited = cells[cells.size - 1].split_text(" | ").map(evidence => {
    citation = evidence.cut_text(" via ").0
    ways.first_where(way => way.citation() == citation) else panic("no such way: {citation}")
  })

  Written {
    source: cells[0],
    target: cells[1].lower_ascii(),
    mark: cells[2],
    concept: cells[4],
    cited,
  }
}

// Each row is true, and each concept is about one subject.
fn check_sound(rows: [Written]) {
  for at, row in rows {
    expect row.cited.all(way => way.gives(row.source, row.target))
    expect row.mark == statuses[best_rank(row.cited)]
    expect agree(rows.filter(other => other.concept == row.concept).flat_map(other => other.cited))
    for earlier in rows[..at].filter(other => other.source == row.source) {
      expect best_rank(earlier.cited) <= best_rank(row.cited)
    }
  }
}

// Each way is cited, in a row that has the best mark of any that it could be in.
fn check_complete(written: [Written], ways: [Way]) {
  for source in words {
    for target in words {
      possible = ways.filter(way => way.gives(source, target))
      found = written.filter(row => row.source == source and row.target == target)
      for way in possible {
        for other in possible.filter(other => agree([way, other])) {
          expect found.any(row => {
            row.cited.has(way) and best_rank(row.cited) <= best_rank([way, other])
          })
        }
      }
    }
  }
}

// Leaving a pair out never costs a sure pair, or either term's only translation.
fn check_crossed(crossed: [Written], rows: [Written]) {
  settled = rows.filter(row => row.mark != "tentative")
  for pair in crossed {
    expect best_rank(pair.cited) == 2
    expect settled.any(row => row.source == pair.source)
    expect settled.any(row => row.target == pair.target)
  }
}

test "the glossary agrees with the model" (seed: u32) {
  lines = random_lines(seed)
  ways = all_ways(lines)
  term_lists = File.all.map(file => lists.read(file.name, file_text(file, lines)))
  built = glossary.build(term_lists, samples.fi_to_pt())
  rows = report.glossary_table(built)[1..].map(cells => read_back(cells, ways))
  left_out = report.left_out_table(built)[1..]
  crossed =
    left_out.filter(cells => cells[2] == "another meaning").map(cells => read_back(cells, ways))

  check_sound(rows)
  check_complete(rows + crossed, ways)
  check_crossed(crossed, rows)

  conflicts = left_out.filter(cells => cells[2] == "conflicting subjects")
  expect conflicts.map(cells => read_back(cells, ways).cited[0].citation()).sorted()
    == ways.filter(way => not agree([way])).map(way => way.citation()).sorted()

  for source in lines.filter(line => line.file.from == "fi").flat_map(line => line.from) {
    expect rows.any(row => row.source == source)
      or left_out.any(cells => cells[0] == source and cells[2] == "no translation")
  }
}
