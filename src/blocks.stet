// Splits Markdown into paragraphs and headings, and leaves out its blocks of code. It follows
// quotes, lists and footnotes, since they decide what an indented line is and where a fence ends.

import ./html
import ./inlines { Cursor }
import ./line { Fence, Line, code_indent }
import ./quote_marks { QuoteMarks }
import ./span { Span, line_at }

pub type Kind = paragraph | heading(u8)

// A definition can't be in a table's row, or in a heading that's marked by hashes.
pub data Block { kind: Kind, span: Span, can_define: Bool = false }

// A paragraph that wraps in a quote has the marks of that quote in its span.
pub data Body { blocks: List<Block>, quote_marks: QuoteMarks }

// The lines before `end` are indented by `width`, which is no part of their Markdown.
pub data Margin { width: Int = 0, end: Size = 0 }

// A list item holds how far its lines are indented.
type Container = quote | item(Int) | footnote

const footnote_indent = 4

// If a paragraph's last line has a bar, it may turn out to be the top row of a table.
type Paragraph { above: Span? = none, last_line: Span, has_bar: Bool }
  where (above?.end else 0) <= last_line.start

fn Paragraph.span(self) -> Span {
  if @above is some(above) { above.through(@last_line) } else { @last_line }
}

type Reader {
  blocks: List<Block> = [],
  quote_marks: List<Span> = [],
  containers: List<Container> = [],  // The outermost is first.
  quotes: List<Size> = [],           // The positions of the quotes among the containers.
  fence: Fence? = none,
  paragraph: Paragraph? = none,
  is_in_table: Bool = false,
  is_after_bare_bullet: Bool = false,

  // The HTML that hasn't ended, with how many containers it's in. What's in it is read as Markdown.
  open_html: List<(html.Raw, Size)> = [],
}

// Returns true if all that has been read ends by `end`.
spec fn Reader.is_before(self, end: Int) -> Bool {
  (every block in @blocks { block.span.end <= end })
    and (every mark in @quote_marks { mark.end <= end })
    and (@paragraph?.last_line.end else 0) <= end
}

// Returns the blocks of `text[start..]`, in order.
pub fn read(text: [u8], start: Size, margin: Margin = Margin {}) -> Body {
  claim every block in result.blocks { block.span.end <= text.size }
  claim result.quote_marks.are_in(text)

  pres = html.Elements(:pre, text, start)
  var reader = Reader {}, at = start, cursor = Cursor(text, Span { start: 0, end: 0 })
  var previous = start
  while at < text.size {
    invariant reader.is_before(min(at, text.size)) and cursor.paragraph.end <= text.size
    decreases text.size - at

    is_after_html = reader.end_html(text[previous..at])
    (span, next) = line_at(text, at)
    (previous, at) = (at, next)
    var line = line_within(text, span, margin)
    depth = reader.take_marks(edit line, span) else continue

    // A definition can't interrupt a paragraph, so one that's under HTML gets a block of its own.
    if is_after_html and could_define(line) { reader.close_to(depth) }
    reader.start_html(line, depth)

    tag = span.start + line.at
    if pres.inside(text, tag) is not none
        and not reader.is_in_code(line, span, text, margin, edit cursor)
        and pres.end(text, tag) is some(end) {
      reader.close_to(depth)
      at = reader.resume(text, end)
    } else {
      reader.add_text(line, span, depth)
    }
  }

  reader.end_paragraph()
  Body { blocks: reader.blocks, quote_marks: QuoteMarks { spans: reader.quote_marks } }
}

fn line_within(text: [u8], span: Span, margin: Margin) -> Line {
  require span.end <= text.size
  claim result.size() == span.size()

  var line = Line(span.of(text))
  if span.start < margin.end { _ = line.take_indent(margin.width) }
  line
}

fn Reader.start_html(edit self, line: Line, depth: Size) {
  raw = html.raw_at(line.rest()) else return
  if line.indent() >= code_indent and @paragraph is none and not @is_in_table { return }
  @open_html.retain(open => open.1 <= depth)
  if not @open_html.any(open => open.0 == raw) { @open_html.push((raw, depth)) }
}

// Returns true if some HTML ends in these lines. So does any that it has in it.
fn Reader.end_html(edit self, lines: [u8]) -> Bool {
  @open_html.truncate(@open_html.find_where(open => open.0.ends_in(lines)) else return false)
  true
}

// A definition's id can wrap, so its `]:` may be on a later line.
fn could_define(line: Line) -> Bool {
  line.rest().starts_with("[")
    and line.indent() < code_indent
    and (line.rest().contains("]:") or not line.rest().has(']'))
}

// Reads the marks of a line's containers, and returns how many it's in. Returns none if nothing is
// left to read, as the line is in a fence or underlines a heading.
fn Reader.take_marks(edit self, edit line: Line, span: Span) -> Size? {
  require line.size() == span.size()
  proved require @is_before(span.start)
  claim @is_before(span.start + line.at) and (@paragraph?.last_line.end else 0) <= span.start
  claim line.size() == span.size()

  var depth = @continued_depth(edit line)

  // A list item that's still empty ends at a blank line.
  if @is_after_bare_bullet and line.is_blank() and depth == @containers.size > 0 { depth -= 1 }
  @is_after_bare_bullet = false

  if @fence is some(fence) and depth == @containers.size {
    if line.closes(fence) { @fence = none }
    return none
  }

  @fence = none
  if depth == @containers.size and @paragraph is some(title) and line.underline_level() is some(n) {
    @blocks.push(Block { kind: :heading(n), span: title.span(), can_define: true })
    @paragraph = none
    return none
  }

  @open_containers(edit line, span, depth)
}

// Reads what's left of a line that's in `depth` containers.
fn Reader.add_text(edit self, line: Line, span: Span, depth: Size) {
  require line.size() == span.size()
  proved require @is_before(span.end) and (@paragraph?.last_line.end else 0) <= span.start
  claim @is_before(span.end)

  rest = span.part(line.at, span.size())
  if depth == @containers.size and continues_paragraph(line) and @add_table_row(line, rest) {
    return
  }

  if @paragraph is some(open) and continues_paragraph(line) {
    if @quotes.first() is some(outermost) and outermost < depth {
      @quote_marks.push(span.part(0, line.at))
    }

    @paragraph = Paragraph { above: open.span(), last_line: rest, has_bar: line.rest().has('|') }
    return
  }

  @close_to(depth)
  if line.is_blank() or line.indent() >= code_indent or line.is_rule() { return }
  if line.opening_fence() is some(fence) {
    @fence = fence
  } else if line.heading() is some((level, start, end)) {
    @blocks.push(Block { kind: :heading(level), span: span.part(start, end) })
  } else {
    @paragraph = Paragraph { last_line: rest, has_bar: line.rest().has('|') }
  }
}

// Returns true if what's left of a line is indented code, or is in code that opened on an earlier
// line of its paragraph. The cursor is kept between calls, so that no paragraph is read many times.
fn Reader.is_in_code(
  self,
  line: Line,
  span: Span,
  text: [u8],
  margin: Margin,
  edit cursor: Cursor,
) -> Bool {
  require line.size() == span.size() and span.end <= text.size and cursor.paragraph.end <= text.size
  proved require (@paragraph?.last_line.end else 0) <= span.start
  claim cursor.paragraph.end <= text.size

  open = @paragraph else return line.indent() >= code_indent and not @is_in_table
  if cursor.paragraph.end <= span.start {
    cursor = Cursor(text, @whole_paragraph(text, span.start, margin) else return false)
  }

  cursor.is_in_code(text, open.span().start, span.start + line.at)
}

// Reads ahead from `start`, to see how far the open paragraph would go if it had no `<pre>`.
fn Reader.whole_paragraph(self, text: [u8], start: Size, margin: Margin) -> Span? {
  proved require (@paragraph?.last_line.end else 0) <= min(start, text.size)
  claim if result is some(span) { span.end <= text.size }

  var ahead = Reader { containers: @containers, quotes: @quotes, paragraph: @paragraph }, at = start
  while at < text.size and ahead.blocks.is_empty() {
    invariant ahead.is_before(min(at, text.size))

    (span, next) = line_at(text, at)
    var line = line_within(text, span, margin)
    if ahead.take_marks(edit line, span) is some(depth) { ahead.add_text(line, span, depth) }
    at = next
  }

  ahead.end_paragraph()
  ahead.blocks.first()?.span
}

// Starts a paragraph with any text that's after a `</pre>`, and returns where the next line starts.
fn Reader.resume(edit self, text: [u8], end: Size) -> Size {
  require end <= text.size
  proved require @is_before(end)
  claim end <= result <= text.size and @is_before(result)

  if end == text.size { return end }
  (rest, next) = line_at(text, end)
  if not Line(rest.of(text)).is_blank() {
    @paragraph = Paragraph { last_line: rest, has_bar: rest.of(text).has('|') }
  }

  next
}

fn continues_paragraph(line: Line) -> Bool {
  not line.is_blank()
    and not line.is_rule()
    and line.opening_fence() is none
    and line.heading() is none
}

// Each row of a table stands alone, so that stray backticks in two rows don't quote what's between.
// Returns false if the line neither is in a table nor makes one of the line above.
fn Reader.add_table_row(edit self, line: Line, row: Span) -> Bool {
  if line.is_table_divider() and @paragraph is some(open) and open.has_bar {
    if open.above is some(span) {
      @blocks.push(Block { kind: :paragraph, span, can_define: true })
    }

    @blocks.push(Block { kind: :paragraph, span: open.last_line })
    (@paragraph, @is_in_table) = (none, true)
  }

  if @is_in_table { @blocks.push(Block { kind: :paragraph, span: row }) }
  @is_in_table
}

// Reads the marks by which a line stays in the open containers, and returns how many it stays in.
fn Reader.continued_depth(self, edit line: Line) -> Size {
  for depth, container in @containers {
    // A blank line stays in each container up to the next quote. Looking that quote up keeps many
    // blank lines under a deep list from taking quadratic time.
    if line.is_blank() {
      return @quotes.get(@quotes.partition_point(quote => quote < depth)) else @containers.size
    }

    stays = match container {
      :quote => line.take_quote_mark()
      :item(width) => line.take_indent(width)
      :footnote => line.take_indent(footnote_indent)
    }

    if not stays { return depth }
  }

  @containers.size
}

// Opens the containers that a line starts, and returns how many it's now in.
fn Reader.open_containers(edit self, edit line: Line, span: Span, continued: Size) -> Size {
  require line.size() == span.size()

  var depth = continued, previous_mark: u8? = none
  loop {
    // If `- - x` isn't a rule then nor is `- x`, so a long row of bullets is only searched once.
    mark = line.rest().first()
    if mark != previous_mark and line.is_rule() { return depth }
    previous_mark = mark

    is_in_paragraph = @paragraph is not none and depth == @containers.size
    start = line.at
    container = take_container(edit line, is_in_paragraph) else return depth
    @close_to(depth)

    // A footnote's label is prose, which can have a mention.
    if container is :footnote {
      @blocks.push(Block { kind: :paragraph, span: span.part(start, line.at) })
    }

    if container is :quote { @quotes.push(depth) }
    @is_after_bare_bullet = container is :item(_) and line.is_blank()
    @containers.push(container)
    depth = @containers.size
  }
}

// Reads the mark that opens a container, if one is next.
fn take_container(edit line: Line, is_in_paragraph: Bool) -> Container? {
  if line.take_quote_mark() { return :quote }
  if line.take_footnote_mark() { return :footnote }
  :item(try line.take_list_mark(is_in_paragraph))
}

// Ends the open paragraph or table, and all but the outermost `depth` containers, with their HTML.
fn Reader.close_to(edit self, depth: Size) {
  @end_paragraph()
  @is_in_table = false
  @containers.truncate(depth)
  @open_html.retain(open => open.1 <= depth)
  @quotes.truncate(@quotes.partition_point(quote => quote < depth))
}

fn Reader.end_paragraph(edit self) {
  if @paragraph.take() is some(open) {
    @blocks.push(Block { kind: :paragraph, span: open.span(), can_define: true })
  }
}
