import ./samples { read_list, read_subjects }

fn shown(side: Side) -> Text { side.terms.map(term => term.text()).join("; ") }

// Reads these lines under a header with every kind of column.
fn entries(lines: Str) -> Text {
  read_list("a.tsv", "en\tpt\tSubject\tnote\n{lines}").entries
    .map(
      entry => "{entry.citation} {shown(entry.from)} = {shown(entry.to)} {entry.labels.join("+")}"
    )
    .join(" | ")
}

test "an entry has its line, and the labels of both cells and of the subject column" {
  expect entries("\nduty [tax]\tdireito (customs)\tLaw\tsee [finance")
    == "a.tsv:3 duty = direito customs+law+tax"
}

test "a line that packs two meanings is two entries" {
  expect entries("bank\tbanco [finance]; margem [river]")
    == "a.tsv:2 bank = banco finance | a.tsv:2 bank = margem river"
  expect entries("shore [river]; lender [finance]\tbanco [finance]; margem [river]")
    == "a.tsv:2 shore = margem river | a.tsv:2 lender = banco finance"
}

test "two meanings stay apart when the rest of the line names both of their subjects" {
  line = each(
    "bank\tbanco [finance]; margem [river]\tfinance, river",
    "bank [finance, river]\tbanco [finance]; margem [river]",
  )

  expect entries(line) == "a.tsv:2 bank = banco finance | a.tsv:2 bank = margem river"
  expect entries("lender [finance]; shore [river]\tbanco\teu, finance, river")
    == "a.tsv:2 lender = banco eu+finance | a.tsv:2 shore = banco eu+river"
}

test "meanings that don't conflict both take the line's subjects" {
  expect entries("duty\tdireito [law]; taxa [law, tax]\ttax")
    == "a.tsv:2 duty = direito law+tax | a.tsv:2 duty = taxa law+tax"
}

// Reads a line that has these cells in either order. Returns the Finnish terms and the labels.
fn read_beside(finnish: Str, english: Str, known: Subjects = Subjects.new()) -> (Text, Labels) {
  text: Text = each("fi\ten\n{finnish}\t{english}", "en\tfi\n{english}\t{finnish}")
  list = read_list("a.tsv", text, known) catch _ { panic("the header is valid") }
  [entry] = list.entries else panic("the line has one meaning")
  (shown(if text.starts_with("fi") { entry.from } else { entry.to }), entry.labels)
}

// Returns a cell in which WTO is this term's abbreviation, provided that it spells the term.
fn each_abbreviated(term: Str) -> Text {
  each(
    "{term} (WTO)",
    "WTO ({term})",
    "{term} (m); W.T.O.",
    "WTO; the other long name; {term}",
    "{term} (abbr. WTO)",
  )
}

fn each_borrower() -> Text { each("järjestö (WTO)", "(WTO) järjestö", "järjestö; (WTO)") }

test "capitals are borrowed from a term of three words or more that they spell" {
  term: Text = each(
    "World Trade Organization",
    "World-Trade Organization",
    "world\u{2011}trade\u{a0}organization",
    "the World Trade and Tariff Organization",
  )

  expect read_beside(each_borrower(), each_abbreviated(term)) == ("järjestö (WTO)", [])
}

test "capitals are a subject beside a term that's too short, or that they don't spell" {
  term: Text = each(
    "Worldtradeorganization",
    "Worldtrade Organization",
    "Worldtrade - Organization",
    "World's Tradeorganization",
    "Worldtrade & Organization",
    "International Monetary Fund",
  )

  (finnish, found) = read_beside(each_borrower(), each_abbreviated(term))
  expect finnish == "järjestö" and found.has("wto")
}

test "capitals are a subject unless the long term beside them has them as its abbreviation" {
  english: Text = each(
    "World Trade Organization",
    "World Trade Organization (WO)",
    "World Trade Organization [WTO]",
    "World Trade Organization (abbr. wto)",
    "World Trade Organization; Worldtrade Organization (WTO)",
  )

  expect read_beside(each_borrower(), english) == ("järjestö", ["wto"])
}

test "capitals in square brackets, or in the subjects file, are never borrowed" {
  english = each_abbreviated("World Trade Organization")
  expect read_beside("järjestö [WTO]", english) == ("järjestö", ["wto"])

  (finnish, found) = read_beside(each_borrower(), english, read_subjects("trade\tWTO"))
  expect finnish == "järjestö" and found.has("trade")
}

test "a borrowed abbreviation takes no subject with it" {
  finnish: Text = each("järjestö (WTO, EU)", "järjestö (EU) (WTO)", "järjestö [EU]; (WTO)")
  expect read_beside(finnish, "World Trade Organization (WTO)") == ("järjestö (WTO)", ["eu"])
}

fn problem(line: Str) -> LineProblem? {
  list = read_list("a.tsv", "en\tpt\n{line}\ntax\timposto\t\n") catch _ {
    panic("the header is valid")
  }

  expect list.entries.size + list.skipped.size == 2
  list.skipped.first()?.problem
}

test problem {
  "bank\tbanco"          => none
  "bank"                 => :missing_term
  "bank\t[finance]"      => :missing_term
  "bank\tbanco\tfinance" => :extra_cell
  "bank\tbanco\t\""      => :extra_cell
  "-\"-\tbanco"          => :ditto_mark
  "bank\t”"              => :ditto_mark
  "bank [finance\tbanco" => :unbalanced_brackets
  "bank\u{1b}c\tbanco"   => :control_character
  "\"ba\tnk\"\tbanco"    => :quoted_tab
  "bank\t\"banco\t\""    => :quoted_tab
  "bank [finance]\tbanco [finance]; margem [river]" => :unmatched_meaning
}

test problem {
  "bank\tbanco [finance] margem [river]" => :missing_separator
  "bank\t[finance]banco[river]margem"    => :missing_separator
  "bank\tbanco [finance] central"        => none
  "bank\tbanco [finance] central […]"    => none
  "bank\tbanco [finance] - [eu]."        => none
}

test "a line isn't used with one of its labels missing" {
  expect problem("bank [eu]; [finance]\tbanco") == :label_without_term
}

// Returns a list in which this cell stands beside a real term, in either column.
fn list_with(cell: Str) -> TermList {
  line: Text = each("{cell}\tbanco", "bank\t{cell}")
  read_list("a.tsv", "en\tpt\n{line}") catch _ { panic("the header is valid") }
}

fn each_labeled(term: Str) -> Text {
  each("{term}", " {term}\u{a0}", "{term} [law]", "(law) {term}", "{term}(law)", "{term}; [law]")
}

test "a line whose term is only a placeholder is named, and gives no entry" {
  placeholder: Text = each(
    "n/a",
    "N/A",
    "N/a",
    "#N/A",
    "#n/a",
    "#N/D",
    "#n/D",
    "#REF!",
    "#DIV/0!",
    "#NAME?",
    "#PUUTTUU!",
    "#ЗНАЧ!",
    "#¡VALOR!",
    "#¿NOMBRE?",
    "#?",
    "n/\u{200b}a",
    "n/a; #N/A",
  )

  list = list_with(each_labeled(placeholder))
  expect list.entries == [] and list.skipped.map(line => line.citation.line) == [2]
}

test "a cell that only resembles a placeholder, or has one beside a term, gives an entry" {
  term: Text = each(
    "TBD",
    "n/d",
    "NA",
    "n/a value",
    "#MeToo",
    "#N/A/B",
    "#Me too!",
    "REF!",
    "why?",
    "not applicable; n/a",
    "N/A; not applicable",
    "n/a; EKP",
    "#REF!; bank",
  )

  list = list_with(each_labeled(term))
  expect list.entries.size == 1 and list.skipped == []
}

test "only a placeholder that could be an abbreviation has a full form" {
  expect entries("N/A (not applicable)\tnão aplicável")
    == "a.tsv:2 not applicable (N/A) = não aplicável "
  expect problem("#N/A (natural resources)\tbanco") == :placeholder
}

test "a placeholder is named even if the rest of its row is blank" {
  expect problem("#REF!\t\t\t") == :placeholder
}

test "a comment that looks like a placeholder is one if it has no tab, or is above the header" {
  list = read_list("a.tsv", "#?\task Aino\nen\tpt\n#TODO!\n# why?\tbanco\nbank\tbanco")
  expect list.entries.size == 1 and list.skipped == []
}

table Piece | text: Str {
  word      | "banco"
  subject   | "[finance]"
  mixed     | "[m, river]"
  grammar   | "[f]"
  round     | "(eu)"
}

// Tries every synonym of up to five pieces.
test "a line is skipped just if one of a synonym's several subject notes is among its words" {
  pieces = List.filled_by(each(1..=5), _ => each(Piece.all))
  if not pieces.has(:word) { return }

  notes = List.filled_by(pieces.size, at => at).filter(at => pieces[at] is :subject | :mixed)
  lacks_separator =
    notes.size >= 2 and notes.any(at => pieces[..at].has(:word) and pieces[at..].has(:word))

  synonym = pieces.map(piece => piece.text).join(" ")
  list = read_list("a.tsv", "en\tpt\nbank\t{synonym}\naa [law]; {synonym}; bb [tax]\tbanco")
  expect list.skipped.size == if lacks_separator { 2 } else { 0 }
}

test "a line that has been commented out isn't an entry" {
  expect entries("# bank\tmargem\nbank\tbanco") == "a.tsv:3 bank = banco "
}

test "a subject column has several names" {
  heading = each("subject", "Subjects", "DOMAIN", "field", "topic", "label")
  expect read_list("a.tsv", "fi\ten\t{heading}\nvero\ttax\tlaw").entries[0].labels == ["law"]
}

test "a line is skipped if its subject has a control character, or no heading" {
  list = read_list("a.tsv", "fi\ten\t\tsubject\nvero\ttax\t\tlaw\u{1b}c\nvero\ttax\tlaw")
  expect list.skipped.map(line => line.problem) == [:control_character, :extra_cell]
}

test "a line is skipped if its subject has a tab" {
  list = read_list("a.tsv", "fi\ten\tsubject\nvero\ttax\t\"law\tfinance\"")
  expect list.skipped.map(line => line.problem) == [:quoted_tab]
}

test "a ditto mark skips its line wherever a subject could stand" {
  list =
    read_list("a.tsv", "fi\tpt\tsubject\n" + samples.each_with_subject(samples.each_ditto_mark()))
  expect list.entries == [] and list.skipped.map(line => line.problem) == [:ditto_mark]
}

test "a sign that isn't a ditto mark doesn't skip its line" {
  list =
    read_list("a.tsv", "fi\tpt\tsubject\n" + samples.each_with_subject(samples.each_other_sign()))
  expect list.entries.size > 0 and list.skipped == []
}

test "a column that isn't understood is reported" {
  expect read_list("a.tsv", "fi\ten\taihe\tnote\t\n").unknown_columns == ["aihe"]
}

test "a file that isn't a term list is refused" {
  expect read_list(
    "a.tsv",
    each("", "fi,en\n", "pankki\tbank\n", "työ\twork\n", "EU\tEuropean Union\n"),
  ) fails ListProblem.no_header
  expect read_list("a.tsv", "pt-PT\tpt-BR\n") fails ListProblem.one_language
  expect read_list("a.tsv", [0xe4]) fails tsv.UnknownEncoding {}
}

// What a cell holds as it's typed, or as a spreadsheet saves it.
table Cell      | text: Str    | is_ditto: Bool {
  word          | "aa"         | false
  two_lines     | "\"aa\nbb\"" | false
  break_first   | "\"\naa\""   | false
  break_last    | "\"aa\n\""   | false
  quote         | "\""         | true
  spaced_quote  | "\" "        | true
  saved_quote   | "\"\"\"\""   | true
  curly         | "”"          | true
  sign          | "\u{3003}"   | true
  hyphens       | "-\"-"       | true
  long_hyphens  | "-- ” --"    | true
  saved_hyphens | "\"-\"\"-\"" | true
}

type Cells = List<Cell> where 2 <= it.size <= 4
type Line = blank | comment | row(Cells)

// A ditto mark only does no harm in the last of the four columns.
fn expect_every_line_accounted_for(lines: [Line]) {
  var text = "fi\ten\tsubject\tnote\n", used = List<Int>(), skipped = List<Int>()
  for line in lines {
    number = text.count("\n") + 1
    match line {
      :blank => {}
      :comment => text.add("# aa")
      :row(row) => {
        if row.first_items(3).any(cell => cell.is_ditto) {
          skipped.push(number)
        } else {
          used.push(number)
        }

        text.add(row.map(cell => cell.text).join("\t"))
      }
    }

    text.add("\n")
  }

  list = read_list("a.tsv", text)
  expect list.skipped.map(line => line.citation.line) == skipped
  expect list.entries.map(entry => entry.citation.line) == used
}

test "every line is used, or is skipped for a ditto mark where it matters" (lines: List<Line>) {
  expect_every_line_accounted_for(lines)
}

test "whatever one line ends with and the next starts with, they stay two lines" {
  gaps: List<List<Line>> = [[], [:blank], [:comment, :blank]]
  for last in Cell.all {
    for first in Cell.all {
      for words in 1..=3 {
        for between in gaps {
          above: List<Line> = [:row(List.filled(words, Cell.word) + [last])]
          expect_every_line_accounted_for(above + between + [:row([first, :word])])
        }
      }
    }
  }
}

type Stray = neither | opens | closes
type StrayRow { is_comment: Bool, cells: [Stray; 4] }

test "whatever stray quotes do, each line is used, skipped or warned of" (rows: List<StrayRow>) {
  var text = "fi\ten\tsubject\tnote\tsource\n"
  for row in rows {
    written = row.cells.map(stray => ["aa", "\"aa", "aa\""][Int(stray)])
    text.add("{if row.is_comment { "# " } else { "" }}{written.join("\t")}\taa\n")
  }

  list = read_list("a.tsv", text)
  for at, row in rows {
    line = at + 2
    expect row.is_comment
      or list.entries.any(entry => entry.citation.line == line)
      or list.skipped.any(skipped => skipped.citation.line == line)
      or list.run_ons.any(cell => cell.line < line <= cell.last_line)
  }
}
