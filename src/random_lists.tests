// Makes up term lists for model.tests. It decides what each line means first, and then writes it
// down in one of the ways that a colleague might, so it never has to parse anything.
import random { Rng }

// Two lists lead from Finnish to English, and no route from fi to pt can use the last three.
pub table File | from: Str | to: Str {
  fi_pt        | "fi"      | "pt"
  fi_en        | "fi"      | "en"
  fi_en_more   | "fi"      | "en"
  en_pt        | "en"      | "pt"
  fi_fr        | "fi"      | "fr"
  fr_pt        | "fr"      | "pt"
  en_fr        | "en"      | "fr"
  fi_de        | "fi"      | "de"
  sv_pt        | "sv"      | "pt"
}

// This term has three words, and XY spells it. No other abbreviation spells its term.
const long_name = "xe-ye-ze"

// Every language has the same few words, so that they often meet.
const names: List<Text> = ["aa", "bb", "cc", "dd", long_name]
const abbreviations: List<Text> = ["XY", "ZW"]
const subject_names: List<Text> = ["fish", "law", "tax"]

// `written` is the name, perhaps with a capital letter.
pub data Word { name: Text, written: Text, short: Text? = none }

// One meaning on one line, turned the way that its File says.
pub data Item { file: File, line: Int, labels: List<Text>, from: List<Word>, to: List<Word> }

// One verdict. `source` and `target` are the names of its terms.
pub data Ruling { line: Int, is_yes: Bool, source: Text, target: Text, labels: List<Text> }

// `texts` has a text for each File, and `skipped` cites the lines that can't be used.
pub data Sample {
  texts: List<Text> = [],
  items: List<Item> = [],
  skipped: List<Text> = [],
  verdict_text: Text = "",
  rulings: List<Ruling> = [],
}

// A cell is a list of these.
data Sense { labels: List<Text>, words: List<Word> }

// Some samples have no labels at all, since routes then cross most often.
type Author { rng: Rng, label_chance: F64, sample: Sample = Sample {} }

pub fn sample(seed: u32, has_verdicts: Bool) -> Sample {
  var rng = random.new(seed)
  label_chance = [0.0, 0.1, 0.4][rng.below(3)]
  var author = Author { rng, label_chance }
  for file in File.all { author.write_list(file) }
  author.write_verdicts(if has_verdicts { 1 + author.rng.below(16) } else { 0 })
  author.sample
}

// Sets of labels agree if each is contained in every one that's at least as large.
pub fn labels_agree(sets: [List<Text>]) -> Bool {
  sets.all(a => sets.all(b => a.size > b.size or a.all(name => b.has(name))))
}

fn Author.pick(edit self, choices: [Text]) -> Text { choices[@rng.below(choices.size)] }

fn Author.write_list(edit self, file: File) {
  is_turned = @rng.chance(0.5)
  var text = @filler()
  text.add(if is_turned { "{file.to}\t{file.from}" } else { "{file.from}\t{file.to}" })
  text.add("\tnote\tsubject\n")

  for _ in 0..@rng.below(7) {
    text.add(@filler())
    line = text.count("\n") + 1
    from = @cell()
    to = if @rng.chance(0.05) { [] } else { @cell() }
    column = if @rng.chance(0.3) { @perhaps_labels() } else { [] }
    var cells: List<Text> = [@cell_text(from, to), @cell_text(to, from)]
    if is_turned { cells.reverse() }
    cells.push(column.join(", "))
    is_spoiled = @rng.chance(0.1)
    if is_spoiled { @spoil(edit cells) }
    cells.insert(2, @note())
    text.add("{cells.join("\t")}\n")

    items = if is_spoiled { [] } else { items_on(file, line, from, to, column) }
    if items.is_empty() { @sample.skipped.push("{file.name}:{line}") }
    @sample.items.append(items)
  }

  @sample.texts.push(text.replace("\n", @pick(["\n", "\r\n", "\r"])))
}

// A term may have any notes, whatever the lists give it.
fn Author.write_verdicts(edit self, count: Int) {
  order = @rng.sample([0, 1, 2, 3, 4], 5)
  var rows: List<List<Text>> = [["fi", "pt", "subject", "verdict", "note"]]
  for _ in 0..count {
    line = 1 + rows.sum(row => 1 + row.join("").count("\n"))
    source = @pick(names + abbreviations)
    target = @pick(names + abbreviations)
    labels = @perhaps_labels()
    answer = @pick(["yes", "yes", "Yes", "no", "NO", ""])
    notes = List.filled_by(2, _ => @pick(["", "", " (m)", " (XY)", " (f) (ZW, tax)"]))
    rows.push([source + notes[0], target + notes[1], labels.join(", "), answer, @note()])
    if answer.is_empty() { continue }
    @sample.rulings.push(Ruling { line, is_yes: answer is "yes" | "Yes", source, target, labels })
  }

  @sample.verdict_text = rows.map(row => order.map(at => row[at]).join("\t")).join("\n")
}

// Puts in a ditto mark or a placeholder, or forgets a semicolon.
fn Author.spoil(edit self, edit cells: [Text]) {
  if @rng.chance(0.3) {
    cells[@rng.below(2)] = @pick(["n/a", "#N/A", "#N/A [law]", "#REF!", "#¡REF!"])
  } else if @rng.chance(0.8) {
    cells[@rng.below(3)] = @pick(["\"", "\"", "\"", "”", "\u{3003}", "-\"-", "„", "aa [\"]"])
  } else {
    cells[@rng.below(2)] = @pick(["aa [law] bb [tax]", "[law] aa [tax] bb"])
  }
}

// A spreadsheet's note says nothing, though its parts look like cells and rows.
fn Author.note(edit self) -> Text {
  @pick(["", "", "a:2", "\"1.\tlaw\"", "\"See:\naa\tbb\"", "\"1.\t\"\"no\"\"\naa\tbb\t\n\""])
}

// Lines that say nothing, but count.
fn Author.filler(edit self) -> Text { @pick(["", "", "", "\n", " \t\n", "# aa; bb\n\n"]) }

fn Author.labels(edit self) -> List<Text> {
  count = [1, 1, 2, 2, 3][@rng.below(5)]
  @rng.sample(subject_names, count).sorted()
}

fn Author.perhaps_labels(edit self) -> List<Text> {
  if @rng.chance(@label_chance) { @labels() } else { [] }
}

// No spelling comes twice in a cell, so a term says which of the line's meanings is meant.
fn Author.cell(edit self) -> List<Sense> {
  var full = @rng.sample(names, names.size), short = @rng.sample(abbreviations, abbreviations.size)
  var label_sets = [@perhaps_labels()].map(labels => copy labels)
  if label_sets[0].size > 0 and @rng.chance(0.4) { label_sets.push_unique(@labels()) }

  label_sets.map(labels => Sense { labels, words: @synonyms(edit full, edit short) })
}

fn Author.synonyms(edit self, edit full: List<Text>, edit short: List<Text>) -> List<Word> {
  if @rng.chance(0.1) and short.pop() is some(bare) { return [Word { name: bare, written: bare }] }

  List.filled_by(if @rng.chance(0.25) { 2 } else { 1 }, _ => {
    name = full.pop() else panic("there are names for two senses")
    written = @pick([name, name[..1].upper_ascii() + name[1..]])
    Word { name, written, short: if @rng.chance(0.2) { short.pop() } else { none } }
  })
}

fn Author.cell_text(edit self, senses: [Sense], other_cell: [Sense]) -> Text {
  separator = @pick(["; ", " / ", " | ", "\n"])
  has_labels_first = @rng.chance(0.3)
  may_borrow =
    other_cell.any(sense => sense.words.any(word => word.name == long_name and word.short == "XY"))
  text = senses
    .map(sense => {
      words = sense.words.map(word => @word_text(word, sense, may_borrow)).join(separator)
      note = @pick(["[{sense.labels.join(", ")}]", "({sense.labels.join("; ")})"])
      if sense.labels.is_empty() { return words }
      if has_labels_first { return "{note} {words}" }

      // The label may also come between a term and the abbreviation that spells it.
      if words.strip_suffix("-ze; XY") is some(start) and @rng.chance(0.5) {
        return "{start}-ze {note}; XY"
      }

      "{words} {note}"
    })
    .join(separator)

  if separator == "\n" { "\"{text}\"" } else { text }
}

fn Author.word_text(edit self, word: Word, sense: Sense, may_borrow: Bool) -> Text {
  short = word.short else return word.written
  if short == "XY" and (word.name == long_name or may_borrow) and @rng.chance(0.7) {
    return "{word.written} (XY)"
  }

  // As a synonym, XY would go with the term that it spells.
  would_stray =
    short == "XY" and word.name != long_name and sense.words.any(other => other.name == long_name)
  marked = "{word.written} (abbr. {short})"
  if would_stray { marked } else { @pick([marked, "{word.written}; {short}"]) }
}

// Returns what a line says, which is nothing if it has to be skipped.
fn items_on(file: File, line: Int, from: [Sense], to: [Sense], column: [Text]) -> List<Item> {
  var items = List<Item>(), matched_from = Set<Int>(), matched_to = Set<Int>()
  for from_at, a in from {
    for to_at, b in to {
      if from.size + to.size > 2 and not labels_agree([a.labels, b.labels]) { continue }

      taken = rival_labels(a, from) + rival_labels(b, to)
      labels = subject_names.filter(name => {
        (a.labels.has(name) or b.labels.has(name) or column.has(name)) and not taken.has(name)
      })

      items.push(Item { file, line, labels, from: a.words, to: b.words })
      matched_from.add(from_at)
      matched_to.add(to_at)
    }
  }

  if matched_from.size == from.size and matched_to.size == to.size { items } else { [] }
}

fn rival_labels(sense: Sense, cell: [Sense]) -> List<Text> {
  cell
    .filter(other => not labels_agree([sense.labels, other.labels]))
    .flat_map(other => other.labels.filter(name => not sense.labels.has(name)))
}
