import csv

fn shown(bytes: [u8]) -> Text {
  read(bytes).map(row => "{row.line}:{row.cells.join("|")}").join(" ")
}

test "blank lines and comments are left out, but counted" {
  expect shown("# Anna's list\t\na\tb\n\n \t\n#c\td") == "2:a|b 5:#c|d"
  expect shown("") == ""
}

test "any kind of line ending counts as one" {
  ending = each("\n", "\r\n", "\r")
  expect shown("\u{feff}a\tb{ending}{ending}c\t{ending}") == "1:a|b 3:c|"
}

test "a spreadsheet's quotes are removed, and its line breaks are counted" {
  expect shown("\"a \"\"b\"\"\"\t\"c\r\nd\"\ne\tf") == "1:a \"b\"|c\nd 3:e|f"
}

test "other quotes are text, and never take the next row" {
  expect shown("\"green\" deal\tb\nc\t\"d\ne\tf\"") == "1:\"green\" deal|b 2:c|\"d 3:e|f\""
}

test "UTF-16 is read in both byte orders" {
  expect shown([0xff, 0xfe, 0xe4, 0, '\t', 0, 'b', 0]) == "1:ä|b"
  expect shown([0xfe, 0xff, 0, 0xe4, 0, '\t', 0, 'b']) == "1:ä|b"
}

test "other encodings are refused, and not guessed" {
  expect read([0xe4, '\t', 'b']) fails UnknownEncoding {}
  expect read([0xff, 0xfe, 'a']) fails UnknownEncoding {}
  expect read([0xff, 0xfe, 0, 0xd8]) fails UnknownEncoding {}
}

table Piece  | text: Str {
  letter     | "ä"
  quote      | "\""
  line_break | "\n"
}

test "rows that lib/csv writes are read back, each with its line" (generated: List<List<Piece>>) {
  var text = "", expected = List<Row>()
  for pieces in generated {
    cells: List<Text> = [pieces.map(piece => piece.text).join(""), "x"]
    expected.push(Row { line: text.count("\n") + 1, cells })
    csv.add_exact_row(edit text, cells, '\t')
  }

  expect read(text) == expected
}

test "any line can be commented out, and the next keeps its number" (cells: List<Text>) {
  mark = each("# ", "#\t", "## ", "#\u{a0}", "#- ")
  line = cells.map(cell => cell.replace("\n", "").replace("\r", "")).join("\t")
  expect shown("{mark}{line}\na\tb") == "2:a|b"
}
