// Finds the strings in a piece of YAML. People type it by hand, so nothing is refused.

import ./byte_sets { blank, line_break, white_space }
import ./inlines { link_size }
import ./quoting { Quoting }
import ./span { Span }
import ./yaml_numbers

// The span leaves out a string's quotes, and a block's `|` or `>`.
pub data Scalar {
  quoting: Quoting,
  span: Span,
  is_bracketed: Bool = false,
  is_at_margin: Bool = false,  // It starts where a top-level key would.
  joins_links: Bool = false,   // It's several links that YAML takes for one string.
}

const tag_end = ascii_set(" \t\r\n[")  // No tag or anchor takes in a link, as in `![[a]]`.
const block_option = ascii_set("+-123456789")

// Returns the scalar's string, or none if it's null.
pub fn Scalar.string(self, note: [u8]) -> Text? {
  require @span.end <= note.size

  written = @span.of(note)
  match @quoting {
    :single | :double => @quoting.read(written)
    :plain if written.trim().utf8() is some("null" | "Null" | "NULL" | "~") => none
    else => @quoting.read(written.trim())
  }
}

// Where only a list of strings can be, a colon or a brace is just part of one.
pub type Shape = strings | anything

type Reader {
  shape: Shape,
  found: List<Scalar> = [],
  open_brackets: Size = 0,
  line_start: Size,
  scalar_column: Int = 0,

  // The column of the last dash or key. A string goes on over the lines that start after it.
  parent: Int = 0,
}

fn Reader.can_nest(self) -> Bool { @shape is :anything }
fn Reader.is_bracketed(self) -> Bool { @open_brackets > 0 }

pub spec fn are_in_order(all: [Scalar], start: Int, end: Int) -> Bool {
  (every scalar in all { start <= scalar.span.start and scalar.span.end <= end })
    and every i in 1..all.size { all[i - 1].span.end <= all[i].span.start }
}

// The strings in a piece of YAML, including any keys, and how many brackets it leaves open.
pub data Piece { scalars: List<Scalar>, open_brackets: Size }

// Reads a piece that starts at a key or after its colon. That key has `margin` bytes of indent, and
// may be inside brackets that were opened earlier.
pub fn read(
  note: [u8],
  value: Span,
  shape: Shape = :anything,
  margin: Size = 0,
  open_brackets: Size = 0,
) -> Piece {
  require margin <= value.start and open_brackets <= value.start and value.end <= note.size
  claim are_in_order(result.scalars, value.start, value.end) and result.open_brackets <= value.end

  var reader = Reader { shape, open_brackets, line_start: value.start - margin, parent: margin }
  var at = value.start
  while at < value.end {
    invariant value.start <= at <= value.end
    decreases value.end - at

    rest = Span { start: at, end: value.end }
    if reader.take_mark(note, rest) is some(size) {
      at += size
    } else {
      (scalar, size) = reader.scalar_at(note, rest)
      reader.scalar_column = at - reader.line_start
      is_at_margin = reader.scalar_column == margin
      reader.found.push(Scalar { ..scalar, is_bracketed: reader.is_bracketed(), is_at_margin })
      at += size
    }
  }

  Piece { scalars: reader.found, open_brackets: reader.open_brackets }
}

// Given the rest of a line after its key's colon, returns the one string that's there. A tag or an
// anchor can come before it, and a comment after it. A number such as `9.99` is no string.
pub fn lone_scalar(note: [u8], value: Span) -> Scalar? {
  require value.end <= note.size
  claim if result is some(scalar) {
    value.start <= scalar.span.start and scalar.span.end <= value.end
  }

  if not is_space_at(note, value.start) { return none }
  var reader = Reader { shape: :anything, line_start: value.start }, rest = value
  var can_be_number = true
  loop {
    decreases rest.size()

    first = try rest.of(note).first()
    size = reader.take_mark(note, rest) else break
    if first is not ' ' | '\t' | '&' | '!' { return none }
    if first == '!' { can_be_number = rest.of(note).starts_with("!!float") }
    rest = rest.part(size, rest.size())
  }

  text = rest.of(note)
  (scalar, size) = reader.scalar_at(note, rest)
  if text[size..].trim().first() is not none | some('#') { return none }

  match scalar.quoting {
    :plain if scalar.joins_links or text[0] == '*' => none
    :plain if can_be_number and yaml_numbers.is_float(scalar.span.of(note).trim()) => none
    :plain => Scalar { ..scalar, span: scalar.span.trim(note) }
    :single | :double if scalar.span.end < rest.start + size => scalar
    else => none
  }
}

// Returns the size of the blank, comment, tag or mark that `rest` starts with, if there's one.
fn Reader.take_mark(edit self, note: [u8], rest: Span) -> Size? {
  require @open_brackets <= rest.start < rest.end <= note.size
  claim if result is some(size) { 1 <= size <= rest.size() }
  claim @found == old @found and @open_brackets <= old @open_brackets + Int(result is not none)

  text = rest.of(note)
  match text[0] {
    ' ' | '\t' => {}
    '\r' | '\n' => @line_start = rest.start + 1
    '#' => return end_of_line(text, 1)
    '&' => return 1 + text[1..].find_in_or_end(tag_end)
    '!' if @can_nest() => return 1 + text[1..].find_in_or_end(tag_end)
    '[' if link_size(text) is not none => return none
    '[' if @found.is_empty() and not @is_bracketed() => @open_brackets = 1
    '[' | '{' if @can_nest() => @open_brackets += 1
    ']' | '}' if @is_bracketed() and (text[0] == ']' or @can_nest()) => @open_brackets -= 1
    ',' if @is_bracketed() => {}
    ':' | '?' if @can_nest() and @is_bracketed() => {}
    ':' if @can_nest() and is_space_at(text, 1) => @parent = @scalar_column
    '?' if @can_nest() and is_space_at(text, 1) => @parent = rest.start - @line_start
    '-' if is_space_at(text, 1) and not @is_bracketed() => @parent = rest.start - @line_start
    else => return none
  }

  1
}

// Returns the scalar that `rest` starts with, and its size with any quotes.
fn Reader.scalar_at(self, note: [u8], rest: Span) -> (Scalar, Size) {
  require rest.start < rest.end <= note.size
  claim 1 <= result.1 <= rest.size()
  claim rest.start <= result.0.span.start and result.0.span.end <= rest.start + result.1

  text = rest.of(note)
  if text[0] is '"' | '\'' {
    end = closing_quote(text)
    quoting: Quoting = if text[0] == '"' { :double } else { :single }
    return (Scalar { quoting, span: rest.part(1, end) }, min(end + 1, text.size))
  }

  if block_start(text) is some(start) {
    end = @block_end(text, start)
    return (Scalar { quoting: :block, span: rest.part(start, end) }, end)
  }

  if @can_nest() and joined_links_end(text) is some(end) {
    return (Scalar { quoting: :plain, span: rest.part(0, end), joins_links: true }, end)
  }

  end = @plain_end(text)
  (Scalar { quoting: :plain, span: rest.part(0, end) }, end)
}

// Returns the end of some links that YAML takes for one string, as it does `[['a]], [[b']]`.
fn joined_links_end(text: [u8]) -> Size? {
  claim if result is some(end) { 1 <= end <= text.size }

  ['[', '[', '"' | '\'', ..] = text else return none
  close = 2 + closing_quote(text[2..])
  last_link = try text[..close].find_last_bytes("[[")
  end = last_link + try link_size(text[last_link..])
  if last_link == 0 or end <= close { return none }
  if text.get(text.skip(close + 1, blank)) is some(']' | ',' | ':') { end } else { none }
}

fn closing_quote(text: [u8]) -> Size {
  require not text.is_empty()
  claim 1 <= result <= text.size

  var at = 1
  while at < text.size {
    is_escape = match text[at..] {
      ['\\', _, ..] => text[0] == '"'
      ['\'', '\'', ..] => text[0] == '\''
      else => false
    }

    if text[at] == text[0] and not is_escape { return at }
    at += if is_escape { 2 } else { 1 }
  }

  text.size
}

// Returns the end of the first line, if that opens a block, as `>-` does.
fn block_start(text: [u8]) -> Size? {
  claim if result is some(start) { 1 <= start <= text.size }

  if text.first() is not some('|' | '>') { return none }
  next = text.skip(text.skip(1, block_option), blank)
  if text.get(next) is none | some('#' | '\r' | '\n') { end_of_line(text, next) } else { none }
}

fn Reader.block_end(self, text: [u8], start: Size) -> Size {
  require start <= text.size
  claim start <= result <= text.size

  var end = start
  while @next_line(text, end) is some(next) {
    decreases text.size - end

    end = end_of_line(text, next)
  }

  end
}

// A link is kept whole, as its writer means it to be, though to YAML `[[a]]` is a list in a list.
fn Reader.plain_end(self, text: [u8]) -> Size {
  require not text.is_empty()
  claim 1 <= result <= text.size

  var at = link_size(text) else 1
  while at < text.size {
    decreases text.size - at

    match text[at] {
      '\r' | '\n' => at = @next_line(text, at) else return at
      '#' if white_space.has(text[at - 1]) => return at
      '[' if link_size(text[at..]) is some(size) => at += size
      ',' | ']' if @is_bracketed() => return at
      '}' if @can_nest() and @is_bracketed() => return at
      ':' if @can_nest() and is_space_at(text, at + 1) => return at
      else => at += 1
    }
  }

  text.size
}

// Given the end of a line, returns where the text of the next starts, if it's more of one string.
fn Reader.next_line(self, text: [u8], end: Size) -> Size? {
  require end <= text.size
  claim if result is some(next) { end < next < text.size }

  next = text.skip(end, white_space)
  last_break = try text[end..next].find_last_where(byte => line_break.has(byte))
  if next < text.size and next - (end + last_break + 1) > @parent { next } else { none }
}

fn end_of_line(text: [u8], from: Size) -> Size {
  require from <= text.size

  from + text[from..].find_in_or_end(line_break)
}

pub fn is_space_at(text: [u8], at: Int) -> Bool { white_space.has(text.get(at) else return true) }
