// Reads the marks that give one line of Markdown its structure.

import ./byte_sets { blank, digit }

const hash = ascii_set("#")
const bracket = ascii_set("[]")
const divider_mark = ascii_set("|-: \t")

// A line that's indented this far is code, or more of the paragraph above.
pub const code_indent = 4

// A line, less the marks of the quotes, list items and footnotes that have been read from its
// front.
pub type Line {
  text: [u8],
  pub readonly at: Size = 0,  // The first byte that's left and isn't blank.
  column: Int = 0,            // Where that byte is on screen, with a tab stop every four columns.
  margin: Int = 0,            // The column at which the innermost of those containers begins.
} where at <= text.size and 0 <= margin <= column <= 4 * at

// The row of backticks or tildes that opens a block of code.
pub data Fence { mark: u8, size: Size }

pub fn Line.new(text: [u8]) -> Line {
  var line = Line { text }
  line.advance(0)
  line
}

pub fn Line.size(self) -> Size { @text.size }
pub fn Line.rest(self) -> [u8] { @text[@at..] }
pub fn Line.is_blank(self) -> Bool { @at == @text.size }
pub fn Line.indent(self) -> Int { @column - @margin }

// Passes over a mark of `size` bytes and the blanks after it.
fn Line.advance(edit self, size: Size) {
  require size <= @text.size - @at
  claim @column >= old @column + size and @margin == old @margin and @at >= old @at + size

  var at = @at + size, column = @column + size
  while at < @text.size and blank.has(@text[at]) {
    column += if @text[at] == '\t' { 4 - column % 4 } else { 1 }
    at += 1
  }

  (@at, @column) = (at, column)
}

// Reads the indentation that keeps a line inside a list item or a footnote, if the line has it.
pub fn Line.take_indent(edit self, width: Int) -> Bool {
  if not 0 <= width <= @indent() { return false }
  @margin += width
  true
}

// Reads a `>`, if that's next.
pub fn Line.take_quote_mark(edit self) -> Bool {
  if @indent() >= code_indent or @text.get(@at) != '>' { return false }
  mark_end = @column + 1
  @advance(1)
  @margin = min(mark_end + 1, @column)
  true
}

// Reads a footnote's `[^label]:`, if that's next. However far its text is from that, it isn't code.
pub fn Line.take_footnote_mark(edit self) -> Bool {
  label = @rest().strip_prefix("[^") else return false
  size = label.find_in_or_end(bracket)
  if @indent() >= code_indent or size == 0 or not label[size..].starts_with("]:") { return false }
  @advance("[^".size + size + "]:".size)
  @margin = @column
  true
}

// Reads a bullet or a number, if that's next, and returns how far the item's lines are indented.
// Only an item that has text, and no number but 1, can interrupt a paragraph.
pub fn Line.take_list_mark(edit self, is_in_paragraph: Bool) -> Int? {
  if @indent() >= code_indent { return none }
  rest = @rest()
  size = try list_mark_size(rest)
  is_empty = rest.skip(size, blank) == rest.size
  if is_in_paragraph and (is_empty or size > 1 and rest[..size - 1] != "1") { return none }

  (outer_margin, mark_end) = (@margin, @column + size)
  @advance(size)
  is_text = not is_empty and @column - mark_end <= code_indent
  margin = if is_text { @column } else { mark_end + 1 }
  @margin = min(margin, @column)
  margin - outer_margin
}

fn list_mark_size(text: [u8]) -> Size? {
  claim if result is some(size) { 1 <= size <= text.size }

  digits = text.skip(0, digit)
  mark = try text.get(digits)
  is_mark = if digits == 0 { mark is '-' | '+' | '*' } else { digits <= 9 and mark is '.' | ')' }
  if not is_mark or text.get(digits + 1) is some(next) and not blank.has(next) { return none }
  digits + 1
}

// Returns how many times `mark` is repeated at the start of `text`.
pub fn run_size(text: [u8], mark: u8) -> Size {
  claim result <= text.size
  claim if text.first() == mark { result > 0 }

  text.find_where(byte => byte != mark) else text.size
}

pub fn Line.opening_fence(self) -> Fence? {
  rest = @rest()
  mark = try rest.first()
  if mark is not '`' | '~' or @indent() >= code_indent { return none }

  size = run_size(rest, mark)
  if size < 3 or mark == '`' and rest[size..].has('`') { return none }
  Fence { mark, size }
}

pub fn Line.closes(self, fence: Fence) -> Bool {
  size = run_size(@rest(), fence.mark)
  @indent() < code_indent and size >= fence.size and @rest()[size..].trim().is_empty()
}

// Returns true for a horizontal rule, such as `***` or `- - -`.
pub fn Line.is_rule(self) -> Bool {
  mark = @rest().first() else return false
  mark is '-' | '*' | '_'
    and @indent() < code_indent
    and @rest().all(byte => byte == mark or blank.has(byte))
    and @rest().count(byte => byte == mark) >= 3
}

// Returns true for the line under a table's top row, such as `|---|:-:|`.
pub fn Line.is_table_divider(self) -> Bool {
  rest = @rest()
  @indent() < code_indent
    and rest.skip(0, divider_mark) == rest.size
    and rest.has('|')
    and rest.has('-')
}

// Returns the level of the heading that this line would make of a paragraph above it.
pub fn Line.underline_level(self) -> u8? {
  mark = try @rest().first()
  if mark is not '=' | '-' or not @closes(Fence { mark, size: 1 }) { return none }
  if mark == '=' { 1 } else { 2 }
}

// Returns the level of a heading such as `## Title ##`, and where its title is in the line.
pub fn Line.heading(self) -> (u8, Size, Size)? {
  claim if result is some((_, start, end)) { start <= end <= @text.size }

  marks_end = @text.skip(@at, hash)
  level = marks_end - @at
  start = @text.skip(marks_end, blank)
  if not 1 <= level <= 6 or @indent() >= code_indent { return none }
  if start == marks_end and start < @text.size { return none }

  title = @text[start..].trim_end()
  unmarked = title.trim_end_chars(hash)
  has_closing_marks = unmarked.is_empty() or unmarked.trim_end().size < unmarked.size
  (u8(level), start, start + if has_closing_marks { unmarked.trim_end().size } else { title.size })
}
