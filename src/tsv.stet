// Reads tab-separated files, as people type them and as spreadsheets save them.
//
// lib/csv isn't used, because there a quote that's never closed takes the rows after it, and lists
// that were typed by hand have such quotes.
import unicode
import ./terms

pub data UnknownEncoding {}

// `line` is where the row starts, counting from 1 as an editor does.
pub data Row { line: Int, cells: List<Text> }

// A quoted cell that holds both a tab and a line break, as two stray quotes would make of the lines
// between them. `line` is where its row starts, and `last_line` is where the cell ends.
pub data RunOn { line: Int, last_line: Int }

// A file as each of its readers gets it. It has no blank rows, and no comments above its first row,
// which is the header if it has one. `file` is the name by which it's cited.
pub data Sheet { file: Text, rows: List<Row>, run_ons: List<RunOn> }

pub fn read(file: Str, bytes: [u8]) -> Sheet {
  var rows = read_all(bytes)
  found = run_ons(rows)
  rows.retain(row => not row.is_blank())
  rows.remove_range(0, rows.find_where(row => not row.is_comment()) else rows.size)
  Sheet { file, rows, run_ons: found }
}

// A row may only look like a comment. Each kind of file says by `except` which those are, and
// that's the only way in which their rows are chosen differently.
pub fn Sheet.without_comments(take self, except: fn(Row) -> Bool) -> Sheet {
  @rows.retain(row => not row.is_comment() or except(row))
  self
}

fn read_all(bytes: [u8]) -> List<Row> {
  decoded = decode(bytes) else fail UnknownEncoding {}
  text = decoded.trim_prefix("\u{feff}").replace("\r\n", "\n").replace("\r", "\n")

  var rows = List<Row>(), row = Row { line: 1, cells: [] }, line = 1, at = 0
  while at <= text.size {
    (cell, size) = first_cell(text[at..], starts_row: row.cells.is_empty())
    line += cell.count("\n")
    row.cells.push(cell)
    at += size
    if text.get(at) != '\t' {
      line += 1
      rows.push(replace(edit row, Row { line, cells: [] }))
    }

    at += 1
  }

  rows
}

// A comment can run on too, so this needs all of a file's rows.
fn run_ons(all_rows: [Row]) -> List<RunOn> {
  var found = List<RunOn>()
  for row in all_rows {
    var last_line = row.line
    for cell in row.cells {
      last_line += cell.count("\n")
      if cell.has('\t') and cell.has('\n') { found.push(RunOn { line: row.line, last_line }) }
    }
  }

  found
}

// Excel saves "Unicode Text" as UTF-16 with a byte-order mark.
fn decode(bytes: [u8]) -> Text? {
  mark = bytes.be16(0)
  if mark != 0xfffe and mark != 0xfeff { return copy try bytes.utf8() }

  var units = List<u16>()
  for at in 0..bytes.size by 2 {
    units.push(try if mark == 0xfffe { bytes.le16(at) } else { bytes.be16(at) })
  }

  // Half of a surrogate pair comes out as U+FFFD.
  text = Text.from_utf16(units)
  if text.count("\u{fffd}") == units.count(unit => unit == 0xfffd) { text } else { none }
}

// Returns the cell that the text starts with, and how many bytes it takes there.
fn first_cell(text: Str, starts_row: Bool) -> (Text, Int) {
  unquoted = text[..text.bytes.find_where(c => c is '\t' | '\n') else text.size]
  if closing_quote(text, unquoted) is some(end) {
    is_mid_row = not starts_row and text.get(end + 1) == '\t'
    if not is_two_ditto_marks(text[..end + 1], is_mid_row) {
      return (text[1..end].replace("\"\"", "\""), end + 1)
    }
  }

  (copy unquoted, unquoted.size)
}

// Returns none unless a whole cell is in quotes. Those may hold line breaks, and also tabs unless
// the text up to the first of either, `unquoted`, is a ditto mark.
fn closing_quote(text: Str, unquoted: Str) -> Int? {
  if not text.starts_with("\"") { return none }

  may_hold_tabs = not is_ditto_mark(unquoted)
  var at = 1
  while at < text.size and (may_hold_tabs or text[at] != '\t') {
    if text[at] == '"' {
      next = text.get(at + 1)
      if next != '"' {
        return if next is none | some('\t' | '\n') { at } else { none }
      }

      at += 1
    }

    at += 1
  }

  none
}

// A ditto mark that ends one line and one that starts a later line look like a cell's quotes. They
// are only taken for that if there are words between them, and one has no other cell on its line.
fn is_two_ditto_marks(quoted: Str, is_mid_row: Bool) -> Bool {
  lines = quoted.lines()
  last = lines.size - 1
  if last < 1 or not is_ditto_mark(lines[0]) or not is_ditto_mark(lines[last]) { return false }
  is_mid_row or lines.all(line => line.starts_with("#") or not terms.has_letter_or_digit(line))
}

// Says whether a cell holds only a mark for "the same as above", such as -"-.
pub fn is_ditto_mark(cell: Str) -> Bool {
  var marks = 0
  for c in cell.chars {
    match c {
      '"' | '”' | '“' | '„' | '«' | '»' | '\u{3003}' => marks += 1
      '-' | '\u{2010}'..='\u{2014}' => {}  // A word processor turns hyphens into dashes.
      else => if not c.is_space() and not unicode.is_default_ignorable(c) { return false }
    }
  }

  marks == 1
}

// Says whether a spreadsheet would run the cell.
pub fn is_formula(cell: Str) -> Bool { cell.get(0) is some('=' | '+' | '-' | '@') }

fn Row.is_blank(self) -> Bool { @cells.all(cell => cell.is_blank()) }

// A row such as "#MeToo<tab>#MeToo" is an entry, so a comment that starts like it has only one
// cell.
pub fn Row.is_comment(self) -> Bool {
  comment = @cells[0].strip_prefix("#") else return false
  @cells[1..].all(cell => cell.is_blank())
    or not (comment.char_list().first() is some(c) and terms.is_letter_or_digit(c))
}
