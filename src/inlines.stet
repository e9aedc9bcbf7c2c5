// Finds the double-bracket links in a paragraph, and passes over the code that's quoted in it.

import ./html
import ./line { run_size }
import ./link { Link, has_no_marks }
import ./span { Span }

// What has been found in a note so far. Its prose is the text that's neither a link nor code.
pub data Found { links: List<Link> = [], prose: List<Span> = [] }

pub spec fn Found.is_in(self, note: [u8]) -> Bool {
  (every link in @links { link.is_in(note) }) and every span in @prose { span.end <= note.size }
}

const special = ascii_set("[`<\\")
const link_stop = ascii_set("[]\r\n")
const name_end = ascii_set("#|")
const not_in_name = ascii_set("[]`#|\r\n")

// A backslash at the end would escape the bar before a label.
pub spec fn is_plain_name(name: [u8]) -> Bool {
  has_no_marks(name) and name.last() is some(last) and last != '\\'
}

// Returns true if a link that had this for its name would be read back as it was written.
pub fn can_be_name(name: [u8]) -> Bool {
  claim if result { is_plain_name(name) }

  not name.is_empty()
    and name.trim() == name
    and name.find_in(not_in_name) is none
    and not name.ends_with("\\")
    and not html.could_close(name)
}

// Adds the double-bracket links in `block`, and returns the text between them that isn't code. It
// reads from left to right, so a link or a piece of code hides whatever starts inside it.
pub fn Found.scan(edit self, note: [u8], block: Span) -> List<Span> {
  require block.end <= note.size
  claim if (old self).is_in(note) { @is_in(note) }
  claim every piece in result { piece.end <= note.size }

  text = block.of(note)
  closers = Closers(text)
  var at = 0, prose = List<Span>(), prose_start = 0
  while at < text.size {
    at += text[at..].find_in_or_end(special)
    if at == text.size { break }

    var end: Int? = none
    if text[at] is '`' | '<' {
      end = closers.code_end(text, at)
    } else if link_at(note, block.part(at, text.size)) is some(link) {
      @links.push(link)
      end = at + link.span.size()
    }

    if end is some(after) {
      prose.push(block.part(prose_start, at))
      (at, prose_start) = (after, after)
    } else {
      at += literal_size(text[at..])
    }
  }

  prose.push(block.part(prose_start, text.size))
  prose
}

// Returns the size of an escape, a row of backticks or another mark that turned out to be plain
// text.
pub fn literal_size(text: [u8]) -> Size {
  claim if not text.is_empty() { 1 <= result <= text.size }

  match text {
    ['\\', escaped, ..] if special.has(escaped) => 2
    ['`', ..] => run_size(text, '`')
    else => 1
  }
}

// What there is in one paragraph to close a piece of code.
pub type Closers { last_runs: Map<Size, Size>, elements: html.Elements }

pub fn Closers.new(text: [u8]) -> Closers {
  Closers { last_runs: last_backtick_runs(text), elements: html.Elements(:code, text, 0) }
}

// Returns the end of the code that opens at `start`, if any does.
pub fn Closers.code_end(self, text: [u8], start: Size) -> Size? {
  require start < text.size
  claim if result is some(end) { start < end <= text.size }

  if text[start] == '`' {
    backticks_end(text, start, @last_runs)
  } else {
    @elements.end(text, start)
  }
}

// Returns where the last row of backticks of each size starts. With that, a row that's never closed
// costs no search, so a paragraph that's full of them doesn't take quadratic time.
fn last_backtick_runs(text: [u8]) -> Map<Size, Size> {
  var runs = Map<Size, Size>(), at = text.find_or_end('`')
  while at < text.size {
    size = run_size(text[at..], '`')
    runs[size] = at
    at += size
    at += text[at..].find_or_end('`')
  }

  runs
}

// Returns the end of the code that opens at `start`, which is closed by as many backticks.
fn backticks_end(text: [u8], start: Size, last_runs: Map<Size, Size>) -> Size? {
  require start < text.size and text[start] == '`'
  claim if result is some(end) { start < end <= text.size }

  opening = run_size(text[start..], '`')
  if (try last_runs.get(opening)) <= start { return none }

  var at = start + opening
  while at < text.size {
    at += text[at..].find_or_end('`')
    size = run_size(text[at..], '`')
    at += size
    if size == opening { return at }
  }

  none
}

// Goes through a paragraph as `scan` does, to say which places in it are code.
pub type Cursor { pub readonly paragraph: Span, closers: Closers, at: Size }

pub fn Cursor.new(note: [u8], paragraph: Span) -> Cursor {
  require paragraph.end <= note.size

  Cursor { paragraph, closers: Closers(paragraph.of(note)), at: 0 }
}

// Returns true if code that opens from `start` on runs past `place`. Later calls ask about later
// places, so nothing is read twice.
pub fn Cursor.is_in_code(edit self, note: [u8], start: Size, place: Size) -> Bool {
  require @paragraph.end <= note.size
  claim @paragraph == old @paragraph

  text = @paragraph.of(note)
  wanted = place - @paragraph.start
  if wanted >= text.size { return false }

  var at = max(@at, start - @paragraph.start)
  while at < wanted {
    decreases wanted - at

    rest = text[at..]
    at = @closers.code_end(text, at) else (at + (link_size(rest) else literal_size(rest)))
  }

  @at = at
  at > wanted
}

// Returns the size of the link that `text` starts with, if there's one.
pub fn link_size(text: [u8]) -> Size? {
  claim if result is some(size) { 1 <= size <= text.size }

  link_at(text, Span { start: 0, end: text.size }).map(link => link.span.size())
}

// Reads the link at the start of `within`, if there's one.
fn link_at(note: [u8], within: Span) -> Link? {
  require within.end <= note.size
  claim if result is some(link) { link.span.size() <= within.size() and link.is_in(note) }

  text = within.of(note)
  close = try closing_brackets(text)
  inside = within.part(2, close)
  name_size = inside.of(note).find_in_or_end(name_end)
  if inside.of(note)[..name_size].find_in(not_in_name) is not none { return none }

  (target, label) = inside.cut(note, '|')

  // In a table the bar is written `\|`, so that it doesn't end the cell.
  is_escaped = label is not none and target.of(note).ends_with("\\")
  (name, heading) = target.part(0, target.size() - Int(is_escaped)).cut(note, '#')
  if name.trim(note).size() == 0 and heading is none { return none }

  Link {
    kind: :double_bracket,
    span: within.part(0, close + 2),
    name: name.trim(note),
    heading: heading.map(span => span.trim(note)),
    label: label.map(span => span.trim(note)),
  }
}

// Returns where the `]]` is, if `text` starts with `[[` and no other `[[` or line break comes
// first.
fn closing_brackets(text: [u8]) -> Size? {
  claim if result is some(close) {
    2 <= close <= text.size - 2
      and text[0] == '['
      and text[1] == '['
      and text[close] == ']'
      and text[close + 1] == ']'
  }

  if not text.starts_with("[[") { return none }
  var at = 2
  while at < text.size {
    at += text[at..].find_in_or_end(link_stop)
    match text[at..] {
      [']', ']', ..] => return at
      ['[', '[', ..] => return none
      ['[' | ']', ..] => at += 1
      else => return none
    }
  }

  none
}
