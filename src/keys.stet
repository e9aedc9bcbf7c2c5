// Finds the keys of front matter. The top-level ones split it into entries, from which its aliases,
// covers and links are all read.

import ./byte_sets { line_break }
import ./line { Line }
import ./span { Span }
import ./yaml { Scalar, is_space_at }

const around_key = ascii_set(" \t'\"")

// Returns where the colon is, if the first line of `text` has a key. That colon has a blank or the
// line's end after it, so there's no key in `10:30`. JSON needs no blank, as in `{"a":1}`.
pub fn key_end(text: [u8]) -> Size? {
  claim if result is some(colon) { colon < text.size }

  is_braced = text.trim_start().starts_with("\{")
  for at, byte in text {
    if line_break.has(byte) { break }
    if byte != ':' { continue }
    if is_space_at(text, at + 1) or is_braced and text.get(at - 1) == '"' { return at }
  }

  none
}

// Asks the same of a scalar, where one line isn't enough to go by: under a lone `{`, or where a
// colon may be inside a link. Between brackets, a key can wrap and needs no blank after its colon.
pub fn is_key(scalar: Scalar, note: [u8]) -> Bool {
  require scalar.span.end <= note.size

  after = note[scalar.span.end..].trim_start_chars(around_key)
  after.starts_with(":")
    and (scalar.is_bracketed
      or is_space_at(after, 1) and scalar.span.of(note).find_in(line_break) is none)
}

// Returns false for a blank line or a comment.
pub fn is_filled(line: [u8]) -> Bool { Line(line).rest().first() is not none | some('#') }

// Returns how far the top-level keys are indented. Another line may be left of them, as the bracket
// that closes a list often is.
pub fn top_level_margin(note: [u8], lines: [Span]) -> Int {
  require every span in lines { span.end <= note.size }

  first = lines.first_where(span => is_filled(span.of(note))) else return 0
  var margin = Line(first.of(note)).indent()
  for span in lines {
    if margin == 0 { break }
    line = span.of(note)
    if is_filled(line) and key_end(line) is not none { margin = min(margin, Line(line).indent()) }
  }

  margin
}

// The first line or one that starts at the margin, with the lines under it.
pub data Entry {
  first_line: Span,
  span: Span,  // This leaves out the first line's margin.
  key: Span?,  // All that's before the colon, with any quotes.
}
  where first_line.start <= span.start
    and first_line.end <= span.end
    and (key is not some(name) or name.start == span.start and name.end < first_line.end)

pub fn Entry.indent(self) -> Size { @span.start - @first_line.start }

// The lines of front matter, and the entries that they make.
pub data Mapping { lines: [Span], margin: Int, entries: List<Entry> }

pub spec fn Mapping.is_in(self, note: [u8]) -> Bool {
  (every line in @lines { line.end <= note.size })
    and (every entry in @entries { entry.span.end <= note.size })
    and every i in 1..@entries.size { @entries[i - 1].span.end <= @entries[i].span.start }
}

pub spec fn are_in_order(lines: [Span], end: Int) -> Bool {
  (every line in lines { line.end <= end })
    and every i in 1..lines.size { lines[i - 1].end <= lines[i].start }
}

pub fn Mapping.new(note: [u8], lines: [Span], margin: Int) -> Mapping {
  from lines
  require every line in lines { line.end <= note.size }
  proved require are_in_order(lines, note.size) and margin >= 0
  claim result.is_in(note)

  var entries = List<Entry>()
  for i, line in lines {
    invariant every entry in entries {
      entry.span.end <= if i == 0 { 0 } else { lines[i - 1].end }
    }

    if not starts_entry(Line(line.of(note)), margin) and not entries.is_empty() {
      edit above = entries[entries.size - 1]
      above.span = above.span.through(line)
    } else {
      indent = Line(line.of(note)[..min(margin, line.size())]).at
      span = line.part(indent, line.size())
      key = key_end(span.of(note)).map(colon => span.part(0, colon))
      entries.push(Entry { first_line: line, span, key })
    }
  }

  Mapping { lines, margin, entries }
}

fn starts_entry(line: Line, margin: Int) -> Bool {
  line.indent() <= margin and line.rest().first() is not none | some('-' | '#' | ']')
}

// Returns the key without its blanks or its pair of quotes. That's what a cover goes by, since a
// rename mustn't edit what other programs don't take for one.
pub fn Entry.exact_key(self, note: [u8]) -> Span? {
  require @span.end <= note.size

  key = (try @key).trim(note)
  is_quoted = key.of(note) is ['"', .., '"'] | ['\'', .., '\'']
  if is_quoted { key.part(1, key.size() - 1) } else { key }
}

// Returns the key without any blanks or quotes at its ends, even stray ones. That's what aliases go
// by, since they're only read.
pub fn Entry.loose_key(self, note: [u8]) -> [u8]? {
  require @span.end <= note.size

  (try @key).of(note).trim_chars(around_key)
}

// Returns all that's after the key's colon.
pub fn Entry.value(self) -> Span? { Span { start: (try @key).end + 1, end: @span.end } }

// Returns true if the entry's key is right at the margin, and its value doesn't go on below.
pub fn Mapping.is_one_line(self, entry: Entry, note: [u8]) -> Bool {
  proved require @is_in(note) and entry.span.end <= note.size

  below = @lines[@lines.partition_point(line => line.start <= entry.first_line.start)..]
  next = below.first_where(line => is_filled(line.of(note)))
  goes_on = next is some(line) and is_more_of_value(Line(line.of(note)), @margin)
  Line(entry.first_line.of(note)).indent() == @margin and not goes_on
}

// This isn't just a line that starts no entry. A `-` or a `]` at the margin adds nothing to a
// string above it, and a `}` shows that the string was between braces.
fn is_more_of_value(line: Line, margin: Int) -> Bool {
  line.indent() > margin or line.rest().starts_with("}")
}

// Returns true if the lines open with a bracket. Then the margin doesn't say which keys are
// top-level.
pub fn Mapping.is_bracketed(self, note: [u8]) -> Bool {
  proved require @is_in(note)

  first = @lines.first_where(span => is_filled(span.of(note))) else return false
  first.of(note).trim_start().first() is some('{' | '[')
}
