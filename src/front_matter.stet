// Reads the YAML between `---` lines at the top of a note, just far enough to find its aliases, its
// covers and the text that may have links.

import ./blocks { Margin }
import ./byte_sets { blank, line_break }
import ./covers
import ./html
import ./keys { Mapping }
import ./line { Line }
import ./link { Link }
import ./span { Span, line_at }
import ./tangles
import ./yaml { Scalar }

pub data FrontMatter {
  aliases: List<Text> = [],
  covers: List<Link> = [],
  passages: List<Span> = [],   // These may have links, as in `parent: "[[Home]]"`.
  scalars: List<Scalar> = [],  // Those that links may be in, in order.
  body_start: Size,
  margin: Margin = Margin {},  // That of any lines that are read as Markdown too.
}

pub spec fn FrontMatter.is_in(self, text: [u8]) -> Bool {
  (every passage in @passages { passage.end <= text.size })
    and (every scalar in @scalars { scalar.span.end <= text.size })
    and every cover in @covers { cover.is_in(text) }
}

// Gives each link that's in YAML the quoting of the text around it, and says if it's tangled there.
pub fn FrontMatter.mark_links(self, edit links: List<Link>, text: [u8]) {
  proved require @is_in(text) and every link in links { link.is_in(text) }
  claim every link in links { link.is_in(text) }

  var finder = tangles.Finder()
  for edit link in links {
    span = link.span
    at = @scalars.partition_point(scalar => scalar.span.end <= span.start)
    if @scalars.get(at) is some(around) and around.span.start < span.end {
      is_inside = around.span.start <= span.start and span.end <= around.span.end
      link.quoting = if is_inside { around.quoting } else { :plain }
      link.is_tangled = is_inside and finder.is_tangled(link, around, text)
    } else if span.start < @body_start {
      link.quoting = :block  // YAML that's in no scalar is in a comment.
    }
  }
}

const byte_order_mark = "\u{feff}"

// Returns the front matter, which is empty if the note has none.
pub fn read(text: [u8]) -> FrontMatter {
  claim result.is_in(text)

  start = if text.starts_with(byte_order_mark) { byte_order_mark.size } else { 0 }
  read_from(text, start) else FrontMatter { body_start: start }
}

fn read_from(text: [u8], start: Size) -> FrontMatter? {
  claim if result is some(front) { front.is_in(text) }

  (lines, body_start) = try fenced_lines(text, start)
  margin = keys.top_level_margin(text, lines)
  if lines.any(line => is_only_markdown(line.of(text), margin)) { return none }

  first = try lines.first_where(line => keys.is_filled(line.of(text)))
  if has_simple_key(first.of(text)) {
    return read_entries(text, Mapping(text, lines, margin), body_start)
  }

  FrontMatter {
    scalars: try scalars_of_markdown(text, lines),
    body_start: start,
    margin: Margin { width: margin, end: body_start },
  }
}

fn read_entries(text: [u8], mapping: Mapping, body_start: Size) -> FrontMatter {
  proved require mapping.is_in(text)
  claim result.is_in(text)

  var front = FrontMatter { covers: covers.find(text, mapping), body_start }

  // A bracket can stay open from one entry to the next, since a list's items may be at the margin.
  var open_brackets: Size = 0
  for entry in mapping.entries {
    if is_aliases(entry.loose_key(text) else "") and entry.value() is some(value) {
      piece = yaml.read(text, value, :strings, entry.indent())
      front.aliases.append(strings_of(text, piece.scalars))
      open_brackets = piece.open_brackets
    } else {
      piece = yaml.read(text, entry.span, :anything, entry.indent(), open_brackets)
      front.passages.append(passages_in(text, entry.span, piece.scalars))
      front.scalars.extend(piece.scalars)
      open_brackets = piece.open_brackets
    }
  }

  front
}

fn is_aliases(key: [u8]) -> Bool { key == "aliases".bytes or key == "alias".bytes }

// A note can also open with a horizontal rule. Then a line has marks that only Markdown could have
// at the margin, or no key comes first.
fn is_only_markdown(text: [u8], margin: Int) -> Bool {
  line = Line(text.trim_start_chars(blank))
  has_marks = line.opening_fence() is not none
    or line.rest().starts_with(">")
    or html.starts_with_tag(line.rest(), :pre)
  has_marks and Line(text).indent() <= margin
}

fn has_simple_key(line: [u8]) -> Bool {
  keys.key_end(line) is some(colon) and not line[..colon].contains("[[")
}

// Lines that start with a `{`, or with a key that has a link in it, are read here as Markdown. But
// other programs find properties there, so this returns the scalars that a rename has to keep
// valid.
fn scalars_of_markdown(text: [u8], lines: [Span]) -> List<Scalar>? {
  proved require every line in lines { line.end <= text.size }

  end = (try lines.last()).end
  scalars = yaml.read(text, Span { start: min(lines[0].start, end), end }).scalars
  if scalars.first() is some(key) and keys.is_key(key, text) { scalars } else { none }
}

fn strings_of(text: [u8], scalars: [Scalar]) -> List<Text> {
  proved require every scalar in scalars { scalar.span.end <= text.size }

  scalars.filter_map(scalar => scalar.string(text)).filter(string => not string.is_blank())
}

// Each line is a passage, so that stray backticks in two items don't quote what's between. But a
// string that's wrapped is one passage, and a block is read as Markdown, which leaves out its code.
fn passages_in(text: [u8], entry: Span, scalars: [Scalar]) -> List<Span> {
  require entry.end <= text.size
  proved require yaml.are_in_order(scalars, entry.start, entry.end)
  claim every passage in result { passage.end <= text.size }

  var passages = List<Span>(), at = entry.start
  for scalar in scalars {
    span = scalar.span
    if span.of(text).find_in(line_break) is none { continue }

    passages.append(Span { start: at, end: span.start }.lines(text))
    if scalar.quoting is :block {
      margin = Margin { width: least_indent(span.of(text)), end: span.end }
      markdown = blocks.read(text[..span.end], span.start, margin).blocks
      passages.append(markdown.map(block => block.span))
    } else {
      passages.push(span)
    }

    at = span.end
  }

  passages + Span { start: at, end: entry.end }.lines(text)
}

fn least_indent(block: [u8]) -> Int {
  lines = block.split_in(line_break).map(line => Line(line))
  lines.filter(line => not line.is_blank()).map(line => line.indent()).min() else 0
}

// Returns the lines between the fences, and where the text after them starts.
fn fenced_lines(text: [u8], start: Size) -> (List<Span>, Size)? {
  claim if result is some((lines, _)) { keys.are_in_order(lines, text.size) }

  var lines = List<Span>(), at = start
  while at < text.size {
    invariant keys.are_in_order(lines, at)

    (span, next) = line_at(text, at)
    line = span.of(text).trim_end()
    if at == start {
      if line != "---" { return none }
    } else if line == "---" or line == "..." {
      return (lines, next)
    } else {
      lines.push(span)
    }

    at = next
  }

  none
}
