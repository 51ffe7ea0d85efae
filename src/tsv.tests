import csv

fn rows_in(bytes: [u8]) -> List<Row> { read("a", bytes).without_comments(except: _ => false).rows }

fn shown(bytes: [u8]) -> Text {
  rows_in(bytes).map(row => "{row.line}:{row.cells.join("|")}").join(" ")
}

test "blank lines and comments are left out, but counted" {
  expect shown("# Anna's list\t\na\tb\n\n \t\n#c\td") == "2:a|b 5:#c|d"
  expect shown("") == ""
}

test "a reader may keep comments, but not those above the first row" {
  sheet = read("a", "# above\na\tb\n\n# kept\n# dropped\nc")
  kept = sheet.without_comments(except: row => row.cells[0] != "# dropped")
  expect kept.rows.map(row => row.line) == [2, 4, 6]
}

test "any kind of line ending counts as one" {
  ending = each("\n", "\r\n", "\r")
  expect shown("\u{feff}a\tb{ending}{ending}c\t{ending}") == "1:a|b 3:c|"
}

test "a spreadsheet's quotes are removed, and its line breaks are counted" {
  expect shown("\"a \"\"b\"\"\"\t\"c\r\nd\"\ne\tf") == "1:a \"b\"|c\nd 3:e|f"
}

test "quotes that don't enclose a whole cell are text, and never take the next row" {
  expect shown("\"green\" deal\tb\nc\t\"d\ne\tf") == "1:\"green\" deal|b 2:c|\"d 3:e|f"
  expect shown("c\t\"d\n\"e\"\tf") == "1:c|\"d 2:e|f"
}

test "a ditto mark never opens a cell that has a tab" {
  mark: Text = each("\"", "\" ", "\"-", "\" \u{2013}")
  expect shown("a\t{mark}\tb\"") == "1:a|{mark}|b\""
  expect shown("a\t{mark}\nb\tc\"") == "1:a|{mark} 2:b|c\""
}

// README.md gives this as a limit.
test "a quote that opens a line's last cell is closed by one that ends the next line's first" {
  opening: Text = each("", "ask Aino")
  text = "a\t\"{opening}\n„Fit für 55\"\tb"
  expect shown(text) == "1:a|{opening}\n„Fit für 55|b"
  expect read("a", text).run_ons == []
}

test "a cell that holds both a tab and a line break runs on, and no other does" {
  expect read("a", "\"a\tb\"\t\"c\nd\"").run_ons == []
  expect read("a", "c\t\"d\ne\tf\"").run_ons == [RunOn { line: 1, last_line: 2 }]
  expect read("a", "\n\"a\nb\"\t\"c\td\n\ne\"\t\"f\ng\"").run_ons
    == [RunOn { line: 2, last_line: 5 }]
}

test "words between two lone quotes are a cell, unless both quotes have cells beside them" {
  expect shown("\"\nb\n\"\tc") == "1:\nb\n|c"
  expect shown("a\t\"\nb\n\"") == "1:a|\nb\n"
  expect shown("a\t\"\nb\n\"\tc") == "1:a|\" 2:b 3:\"|c"
}

test "ditto marks that are alone on their lines aren't a blank row" {
  expect shown("\"\n\"\n\"\n# a\n\"") == "1:\" 2:\" 3:\" 5:\""
}

test is_ditto_mark {
  "\u{2013} \" \u{2013}" => true
  "\u{a0}\"\u{200e}"     => true
  ""                     => false
  "-"                    => false
  "\"\""                 => false
  "12\""                 => false
}

test "UTF-16 is read in both byte orders" {
  expect shown([0xff, 0xfe, 0xe4, 0, '\t', 0, 'b', 0]) == "1:ä|b"
  expect shown([0xfe, 0xff, 0, 0xe4, 0, '\t', 0, 'b']) == "1:ä|b"
}

test "a file that isn't UTF-8 or UTF-16 is refused, and its encoding isn't guessed" {
  expect rows_in([0xe4, '\t', 'b']) fails UnknownEncoding {}
  expect rows_in([0xff, 0xfe, 'a']) fails UnknownEncoding {}
  expect rows_in([0xff, 0xfe, 0, 0xd8]) fails UnknownEncoding {}
}

table Piece  | text: Str {
  letter     | "ä"
  quote      | "\""
  line_break | "\n"
}

// With no words between them, a cell's quotes are ditto marks, and each line is read by itself. Its
// doubled quotes then pass for a quoted cell that has one fewer.
fn as_ditto_marks(cell: Str, line: Int) -> List<Row> {
  var rows: List<Row> = [Row { line, cells: ["\""] }]
  for at, quotes in cell.lines() {
    if quotes.size > 1 { rows.push(Row { line: line + at, cells: [quotes[1..]] }) }
  }

  rows + [Row { line: line + cell.count("\n"), cells: ["\"", "x"] }]
}

test "rows that lib/csv writes are read back, each with its line" (generated: List<List<Piece>>) {
  var text = "", expected = List<Row>()
  for pieces in generated {
    cells: List<Text> = [pieces.map(piece => piece.text).join(""), "x"]
    line = text.count("\n") + 1
    if cells[0].starts_with("\n") and cells[0].ends_with("\n") and not pieces.has(:letter) {
      expected.append(as_ditto_marks(cells[0], line))
    } else {
      expected.push(Row { line, cells })
    }

    csv.add_exact_row(edit text, cells, '\t')
  }

  expect rows_in(text) == expected
}

table NotePiece | text: Str {
  letter        | "ä"
  quote         | "\""
  hyphen        | "-"
  space         | " "
  tab           | "\t"
  line_break    | "\n"
}

// README.md's limit: the note's opening quote can't be told from a ditto mark.
fn starts_like_a_ditto_mark(note: [NotePiece]) -> Bool {
  note.first_where(piece => piece is not :hyphen | :space) is some(:tab | :line_break)
}

test "a note that lib/csv writes is one cell, in any column" (notes: List<List<NotePiece>>) {
  column = each(0..=2)
  var text = "", expected = List<Row>()
  for note in notes.filter(note => not starts_like_a_ditto_mark(note)) {
    var cells: List<Text> = ["x", "y"]
    cells.insert(column, note.map(piece => piece.text).join(""))
    expected.push(Row { line: text.count("\n") + 1, cells })
    csv.add_exact_row(edit text, cells, '\t')
  }

  expect rows_in(text) == expected
}

test "any line can be commented out, and the next keeps its number" (cells: List<Text>) {
  mark = each("# ", "#\t", "## ", "#\u{a0}", "#- ")
  line = cells.map(cell => cell.replace("\n", "").replace("\r", "")).join("\t")
  expect shown("{mark}{line}\na\tb") == "2:a|b"
}
