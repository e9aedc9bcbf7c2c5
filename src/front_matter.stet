// Reads the YAML between `---` lines at the top of a note, just far enough to find its aliases.

import ./span { Span, line_at }

pub data FrontMatter {
  aliases: List<Text> = [],
  other_lines: List<Span> = [],  // These may have links, as in `parent: "[[Home]]"`.
  body_start: Size,
}

const byte_order_mark = "\u{feff}"
const line_break = ascii_set("\r\n")
const item_end = ascii_set(",]\r\n")
const white_space = ascii_set(" \t\r\n")

pub fn read(text: [u8]) -> FrontMatter {
  claim every line in result.other_lines { line.end <= text.size }

  start = if text.starts_with(byte_order_mark) { byte_order_mark.size } else { 0 }
  (lines, body_start) = fenced_lines(text, start) else return FrontMatter { body_start: start }

  var front = FrontMatter { body_start }, is_in_aliases = false, value = List<u8>()
  for span in lines {
    line = span.of(text)
    (key, rest) = line.cut(':')
    starts_entry = line.first() is some(first) and first is not ' ' | '\t' | '-' | '#' | ']'
    if starts_entry {
      is_in_aliases = key.trim() == "aliases" or key.trim() == "alias"
    }

    if is_in_aliases {
      value.extend(if starts_entry { rest else "" } else { line })
      value.push('\n')
    } else {
      front.other_lines.push(span)
    }
  }

  front.aliases = strings_in(value).filter(alias => not alias.is_blank())
  front
}

// Returns the lines between the fences, and where the text after them starts.
fn fenced_lines(text: [u8], start: Size) -> (List<Span>, Size)? {
  claim if result is some((lines, _)) {
    every line in lines { line.end <= text.size }
  }

  var lines = List<Span>(), at = start
  while at < text.size {
    (span, next) = line_at(text, at)
    line = span.of(text).trim_end()
    if at == start {
      if line != "---" { return none }
    } else if line == "---" or line == "..." {
      return (lines, next)
    } else {
      lines.push(span)
    }

    at = next
  }

  none
}

// Reads `[a, b]`, lines of `- a`, or one string.
fn strings_in(value: [u8]) -> List<Text> {
  var strings = List<Text>(), is_bracketed = false, at = value.skip(0, white_space)
  while at < value.size {
    decreases value.size - at

    match value[at..] {
      ['#', ..] => at += value[at..].find_in_or_end(line_break)
      ['[', ..] if strings.is_empty() and not is_bracketed => (is_bracketed, at) = (true, at + 1)
      [']', ..] if is_bracketed => break
      [',', ..] if is_bracketed => at += 1
      ['-', ' ' | '\t' | '\n', ..] if not is_bracketed => at += 1
      else => {
        (string, size) = string_at(value[at..], if is_bracketed { item_end } else { line_break })
        strings.push(string)
        at += size
      }
    }

    at = value.skip(at, white_space)
  }

  strings
}

// Returns the string at the start of `text` and how many bytes it takes. One that has no quotes
// runs up to a comment or a byte of `ends`.
fn string_at(text: [u8], ends: AsciiSet) -> (Text, Size) {
  claim result.1 <= text.size
  claim if text.first() is some(first) and first != ' ' and not ends.has(first) { result.1 > 0 }

  if text.first() is some(quote) and quote is '"' | '\'' { return quoted_string(text, quote) }
  string = text[..text.find_in_or_end(ends)].cut_bytes(" #").0
  (string.trim().utf8_lossy(), string.size)
}

fn quoted_string(text: [u8], quote: u8) -> (Text, Size) {
  claim min(1, text.size) <= result.1 <= text.size

  var string = List<u8>(), at = 1
  while at < text.size {
    match text[at..] {
      ['\\', escaped, ..] if quote == '"' and escaped is '"' | '\\' => {
        string.push(escaped)
        at += 2
      }
      ['\'', '\'', ..] if quote == '\'' => {
        string.push(quote)
        at += 2
      }
      else => {
        if text[at] == quote { return (string.utf8_lossy(), at + 1) }
        string.push(text[at])
        at += 1
      }
    }
  }

  (string.utf8_lossy(), text.size)
}
