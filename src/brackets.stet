// Matches brackets, and tells a note in round ones from those that are part of a term.
import ./terms

// The "(s)" of "member(s)" is part of the word.
const max_ending_size = 2
const word_breaks = ascii_set(" \n;|,/[]")

// Returns the position of the bracket that closes the one at `open_at`.
pub fn closing(text: Str, open_at: Int) -> Int? {
  var awaited = List<u8>()
  for at in open_at..text.size {
    match text[at] {
      '(' => awaited.push(')')
      '[' => awaited.push(']')
      ')' | ']' => if awaited.pop() != text[at] { return none }
      else => {}
    }

    if awaited.is_empty() { return at }
  }

  none
}

// Returns the position of the "(" that the text's last byte closes.
pub fn opening(text: Str) -> Int? {
  var depth = 0
  for at in reverse 0..text.size {
    if text[at] == ')' { depth += 1 } else if text[at] == '(' { depth -= 1 }
    if depth == 0 {
      return if text[at] == '(' { at } else { none }
    }
  }

  none
}

// If the text ends with a note in round brackets, returns the position of its "(".
pub fn last_round_note(text: Str) -> Int? {
  open = try opening(text)
  note = text[open + 1..text.size - 1]
  is_ending = is_word_at(text, open - 1) and note.size <= max_ending_size
  if is_ending or not terms.has_letter(note) { none } else { open }
}

// If the text starts with a note in round brackets, returns the position of its ")".
pub fn first_round_note(text: Str) -> Int? {
  if not text.starts_with("(") { return none }
  close = try closing(text, 0)
  if is_word_at(text, close + 1) or not terms.has_letter(text[1..close]) { none } else { close }
}

fn is_word_at(text: Str, at: Int) -> Bool { text.get(at) is some(c) and not word_breaks.has(c) }
