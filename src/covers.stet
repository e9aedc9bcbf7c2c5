// Reads and writes the picture that a note names in its front matter, as in `cover: img/cat.png`.

import ./addresses
import ./inlines { Found }
import ./keys { Entry, Mapping }
import ./link { Link }
import ./names
import ./quoting { Quoting, is_one_line }
import ./span { Span }
import ./yaml

// Returns the covers in front matter, in order.
// allow(slow-guard): one pass over the lines is little beside reading them, and tests need the check.
pub fn find(note: [u8], mapping: Mapping) -> List<Link> {
  require every line in mapping.lines { line.end <= note.size }
  proved require mapping.is_in(note)
  claim every cover in result { cover.is_in(note) }

  var covers = List<Link>()
  for entry in mapping.entries {
    if cover_of(note, mapping, entry) is some(cover) { covers.push(cover) }
  }

  if covers.is_empty() or mapping.is_bracketed(note) { [] } else { covers }
}

fn cover_of(note: [u8], mapping: Mapping, entry: Entry) -> Link? {
  proved require mapping.is_in(note) and entry.span.end <= note.size
  claim if result is some(cover) { cover.is_in(note) }

  key = try entry.exact_key(note)
  if key.of(note) != "cover".bytes and key.of(note) != "image".bytes { return none }
  if not mapping.is_one_line(entry, note) { return none }

  line = entry.first_line
  value = try yaml.lone_scalar(note, Span { start: (try entry.value()).start, end: line.end })
  path = try value.string(note)
  if not names_a_file(path) or is_link_or_code(note, line, value.span) { return none }
  Link {
    kind: :cover,
    span: value.span,
    name: value.span,
    heading: none,
    label: key,
    quoting: value.quoting,
  }
}

fn names_a_file(path: Str) -> Bool {
  names.file_name(path).has('.')
    and addresses.scheme_size(path) is none
    and not path.starts_with("//")
}

// Returns true if a double-bracket link starts in the value, or if all of it is code.
fn is_link_or_code(note: [u8], line: Span, value: Span) -> Bool {
  require line.end <= note.size

  var found = Found {}
  prose = found.scan(note, line)
  found.links.any(link => link.span.start < value.end)
    or not prose.any(piece => max(piece.start, value.start) < min(piece.end, value.end))
}

// Returns what to write for a cover's path, or none if no cover that's quoted so can say it. A `./`
// keeps its start from being taken for anything else.
pub fn write(path: Str, quoting: Quoting) -> Text? {
  claim if result is some(written) { is_one_line(written) }

  write_as_it_is(path, quoting) else write_as_it_is("./{path}", quoting)
}

fn write_as_it_is(path: Str, quoting: Quoting) -> Text? {
  claim if result is some(written) { is_one_line(written) }

  written = try quoting.write_value(path)
  whole = Span { start: 0, end: written.size }
  if names_a_file(path) and not is_link_or_code(written, whole, whole) { written } else { none }
}
