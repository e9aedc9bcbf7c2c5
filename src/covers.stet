// Reads and writes the picture that a note names in its front matter, as in `cover: img/cat.png`.

import ./addresses
import ./inlines { Found }
import ./line { Line }
import ./link { Link }
import ./names
import ./quoting { Quoting, is_one_line }
import ./span { Span }
import ./yaml

const keys: List<Text> = ["cover", "image"]

// Returns the covers in these lines of front matter, in order.
pub fn find(note: [u8], lines: [Span]) -> List<Link> {
  require every span in lines { span.end <= note.size }
  claim every cover in result { cover.is_in(note) }

  // Most notes have neither key, and needn't have their lines measured.
  front = note[..lines.last()?.end else 0]
  if not keys.any(key => front.contains(key)) { return [] }

  filled = lines.filter(span => yaml.is_filled(span.of(note)))
  margin = yaml.margin_of(note, filled)

  // Between brackets, the margin doesn't say which keys are top-level.
  if (filled.first() else return []).of(note).trim_start().first() is some('{' | '[') { return [] }

  var covers = List<Link>()
  for i, span in filled {
    cover = cover_on(note, span) else continue
    goes_on = filled.get(i + 1) is some(next) and is_more(Line(next.of(note)), margin)
    if Line(span.of(note)).indent() == margin and not goes_on { covers.push(cover) }
  }

  covers
}

// Returns true if the line is more of a value that started above it.
fn is_more(line: Line, margin: Int) -> Bool {
  line.indent() > margin or line.rest().starts_with("}")
}

fn cover_on(note: [u8], line: Span) -> Link? {
  require line.end <= note.size
  claim if result is some(cover) { cover.is_in(note) }

  (before, after) = line.cut(note, ':')
  key = without_quotes(note, before.trim(note))
  if not keys.any(it => it.bytes == key.of(note)) { return none }

  value = try yaml.lone_scalar(note, try after)
  path = try value.string(note)
  if not names_a_file(path) or is_link_or_code(note, line, value.span) { return none }
  Link {
    kind: :cover,
    span: value.span,
    name: value.span,
    heading: none,
    label: key,
    quoting: value.quoting,
  }
}

fn without_quotes(note: [u8], key: Span) -> Span {
  require key.end <= note.size

  is_quoted = key.of(note) is ['"', .., '"'] | ['\'', .., '\'']
  if is_quoted { key.part(1, key.size() - 1) } else { key }
}

fn names_a_file(path: Str) -> Bool {
  names.file_name(path).has('.')
    and addresses.scheme_size(path) is none
    and not path.starts_with("//")
}

// Returns true if a double-bracket link starts in the value, or if all of it is code.
fn is_link_or_code(note: [u8], line: Span, value: Span) -> Bool {
  require line.end <= note.size

  var found = Found {}
  prose = found.scan(note, line)
  found.links.any(link => link.span.start < value.end)
    or not prose.any(piece => max(piece.start, value.start) < min(piece.end, value.end))
}

// Returns what to write for a cover's path, or none if no cover that's quoted so can say it. A `./`
// keeps its start from being taken for anything else.
pub fn write(path: Str, quoting: Quoting) -> Text? {
  claim if result is some(written) { is_one_line(written) }

  write_as_it_is(path, quoting) else write_as_it_is("./{path}", quoting)
}

fn write_as_it_is(path: Str, quoting: Quoting) -> Text? {
  claim if result is some(written) { is_one_line(written) }

  written = try quoting.write_value(path)
  whole = Span { start: 0, end: written.size }
  if names_a_file(path) and not is_link_or_code(written, whole, whole) { written } else { none }
}
