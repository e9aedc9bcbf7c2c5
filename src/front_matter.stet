// Reads the YAML between `---` lines at the top of a note, just far enough to find its aliases.

import ./span { Span, line_at }
import ./yaml

pub data FrontMatter {
  aliases: List<Text> = [],
  other_lines: List<Span> = [],  // These may have links, as in `parent: "[[Home]]"`.
  body_start: Size,
}

const byte_order_mark = "\u{feff}"
const around_key = ascii_set(" \t'\"")

pub fn read(text: [u8]) -> FrontMatter {
  claim every line in result.other_lines { line.end <= text.size }

  start = if text.starts_with(byte_order_mark) { byte_order_mark.size } else { 0 }
  (lines, body_start) = fenced_lines(text, start) else return FrontMatter { body_start: start }

  var front = FrontMatter { body_start }
  for entry in entries(text, lines) {
    (key, value) = entry.cut(text, ':')
    if key.of(text).trim_chars(around_key).utf8() is some("aliases" | "alias") {
      front.aliases.append(strings_in(text, value else continue))
    } else {
      front.other_lines.append(entry.lines(text))
    }
  }

  front
}

// An entry is a line that starts with a key, and those under it.
fn entries(text: [u8], lines: [Span]) -> List<Span> {
  proved require every line in lines { line.end <= text.size }
  claim every entry in result { entry.end <= text.size }

  var all = List<Span>()
  for line in lines {
    starts_entry =
      line.of(text).first() is some(first) and first is not ' ' | '\t' | '-' | '#' | ']'
    above = if starts_entry { none } else { all.pop() }
    all.push(Span { start: min(above?.start else line.start, line.start), end: line.end })
  }

  all
}

fn strings_in(text: [u8], value: Span) -> List<Text> {
  require value.end <= text.size

  yaml.scalars(text, value).filter_map(it => it.string(text)).filter(it => not it.is_blank())
}

// Returns the lines between the fences, and where the text after them starts.
fn fenced_lines(text: [u8], start: Size) -> (List<Span>, Size)? {
  claim if result is some((lines, _)) {
    every line in lines { line.end <= text.size }
  }

  var lines = List<Span>(), at = start
  while at < text.size {
    (span, next) = line_at(text, at)
    line = span.of(text).trim_end()
    if at == start {
      if line != "---" { return none }
    } else if line == "---" or line == "..." {
      return (lines, next)
    } else {
      lines.push(span)
    }

    at = next
  }

  none
}
