// Reads a Markdown link's id, address and title, as CommonMark does. But
// double brackets come first, so a double-bracket link can't be in an address or run out of a
// title.

import ./addresses { punctuation }
import ./byte_sets { blank }
import ./inlines { link_size }
import ./quote_marks { margin }
import ./span { Span }

const max_id_chars = 999  // This is CommonMark's limit.

// The places in one text from which an address is known to have a parenthesis that's never closed.
// With those, a text that's full of them doesn't take quadratic time.
pub type DeadEnds = Set<Size>

// Reads the `(address "title")` at `start`, and returns the address and where the whole ends.
pub fn in_parentheses(text: [u8], start: Size, edit dead_ends: DeadEnds) -> (Span, Size)? {
  claim if result is some((address, end)) {
    start < address.start and address.end < end <= text.size
  }

  if text.get(start) != '(' { return none }
  (address, after) = try address_at(text, skip_space(text, start + 1), edit dead_ends)
  end = skip_space(text, title_end(text, after) else after)
  if text.get(end) == ')' { (address, end + 1) } else { none }
}

// Reads the `: address "title"` at `start`, which has to end its line. Returns the address and
// where the whole ends.
pub fn after_id(text: [u8], start: Size) -> (Span, Size)? {
  claim if result is some((address, end)) {
    start < address.start and address.end <= end <= text.size
  }

  if text.get(start) != ':' { return none }
  var dead_ends = DeadEnds()
  first = skip_space(text, start + 1)
  (address, after) = try address_at(text, first, edit dead_ends)
  if after == first { return none }
  if title_end(text, after) is some(end) and ends_line(text, end) { return (address, end) }
  if ends_line(text, after) { (address, after) } else { none }
}

fn ends_line(text: [u8], at: Size) -> Bool {
  require at <= text.size

  text.get(text.skip(at, blank)) is none | some('\r' | '\n')
}

// Returns what's between the brackets of the `[id]` at `start`.
pub fn id_at(text: [u8], start: Size) -> Span? {
  claim if result is some(id) { id.start == start + 1 and id.end < text.size }

  if text.get(start) != '[' { return none }
  var at = start + 1
  while at < text.size and text[at] is not '[' | ']' { at += step(text[at..]) }
  if text.get(at) != ']' { return none }

  id = Span { start: start + 1, end: at }
  if id.text_in(text).char_count() <= max_id_chars { id } else { none }
}

// Passes over blanks, and at most one line break.
pub fn skip_space(text: [u8], start: Size) -> Size {
  require start <= text.size
  claim start <= result <= text.size

  at = text.skip(start, blank)
  match text[at..] {
    ['\r', '\n', ..] => text.skip(at + 2, margin)
    ['\r' | '\n', ..] => text.skip(at + 1, margin)
    else => at
  }
}

// Returns the address at `start`, without any angle brackets, and where it ends with them.
fn address_at(text: [u8], start: Size, edit dead_ends: DeadEnds) -> (Span, Size)? {
  require start <= text.size
  claim if result is some((address, end)) {
    start <= address.start and address.end <= end <= text.size
  }

  if text.get(start) == '<' {
    close = try closing_angle(text, start + 1)
    return (Span { start: start + 1, end: close }, close + 1)
  }

  end = try bare_address_end(text, start, edit dead_ends)
  (Span { start, end }, end)
}

fn closing_angle(text: [u8], start: Size) -> Size? {
  claim if result is some(close) { start <= close < text.size }

  var at = start
  while at < text.size {
    match text[at..] {
      ['>', ..] => return at
      ['<' | '\r' | '\n', ..] => return none
      ['[', ..] if link_size(text[at..]) is not none => return none
      else => at += step(text[at..])
    }
  }

  none
}

fn bare_address_end(text: [u8], start: Size, edit dead_ends: DeadEnds) -> Size? {
  require start <= text.size
  claim if result is some(end) { start <= end <= text.size }

  if dead_ends.has(start) { return none }
  var at = start, opened = List<Size>()
  while at < text.size {
    match text[at] {
      0..=' ' | 0x7f => break
      '[' if link_size(text[at..]) is not none => break
      '(' => opened.push(at + 1)
      ')' => if opened.pop() is none { break }
      else => {}
    }

    at += step(text[at..])
  }

  // An address that starts after the last of these would be balanced.
  if opened.pop() is none { return at }
  dead_ends.extend(opened)
  none
}

// Returns the end of the title, if some space and then a title follow the address that ends at
// `start`.
fn title_end(text: [u8], start: Size) -> Size? {
  require start <= text.size
  claim if result is some(end) { start < end <= text.size }

  first = skip_space(text, start)
  opening = try text.get(first)
  if first == start or opening is not '"' | '\'' | '(' { return none }

  closing: u8 = if opening == '(' { ')' } else { opening }
  var at = first + 1, link_end = 0
  while at < text.size {
    if text[at] == closing {
      return if link_end <= at { at + 1 } else { none }
    }

    if text[at] == opening { return none }
    if link_size(text[at..]) is some(size) { link_end = at + size }
    at += step(text[at..])
  }

  none
}

// Returns the size of the escape or the byte that `text` starts with.
pub fn step(text: [u8]) -> Size {
  claim if not text.is_empty() { 1 <= result <= text.size }

  if text is ['\\', next, ..] and punctuation.has(next) { 2 } else { 1 }
}
