// Reads and writes the address of a Markdown link, as in `../my%20plan.md?raw=1#goals`.

import ./span { Span }

// What a backslash can escape.
pub const punctuation = ascii_set_where(c => c is '!'..='/' | ':'..='@' | '['..='`' | '{'..='~')

const path_end = ascii_set("?#")
const in_scheme = ascii_set_where(c => c.is_letter() or c.is_digit() or c is '+' | '-' | '.')

const kept_between_angles =
  ascii_set_where(c => c.is_letter() or c.is_digit() or c is '-' | '.' | '_' | '~' | '/' | ' ')

// Returns an address's path and its heading, or none if it doesn't name a file among the notes.
pub fn split(note: [u8], address: Span) -> (Span, Span?)? {
  require address.end <= note.size
  claim if result is some((path, heading)) {
    path.start == address.start
      and path.end <= address.end
      and (heading?.end else 0) <= address.end
      and every i in path.start..path.end { note[i] is not '?' | '#' }
  }

  text = address.of(note)
  if text.is_empty() { return none }

  // In `a\#b` the backslash belongs to the `#`, which still starts a heading.
  mark = text.find_in_or_end(path_end)
  backslashes = mark - text[..mark].trim_end_chars("\\").size
  path = address.part(0, if mark < text.size { mark - backslashes % 2 } else { mark })

  plain = unescaped(path.of(note))
  if scheme_size(plain) is not none or plain.starts_with("//") or plain.ends_with("/") {
    return none
  }

  (path, address.cut(note, '#').1)
}

// Returns the size of the scheme that `text` starts with, such as `https`, if a colon follows it.
pub fn scheme_size(text: [u8]) -> Size? {
  size = text.skip(0, in_scheme)
  if text.get(size) == ':' and text[0].is_letter() { size } else { none }
}

// Returns what's meant by a path or a heading.
pub fn decode(written: [u8]) -> Text {
  text = unescaped(written)
  var decoded = List<u8>(), at = 0
  while at < text.size {
    if text[at] == '%' and text.slice(at + 1, at + 3)?.parse_digits(16) is some(number) {
      decoded.push(u8(number))
      at += 3
    } else {
      decoded.push(text[at])
      at += 1
    }
  }

  decoded.into_text_lossy()
}

fn unescaped(written: [u8]) -> List<u8> {
  var text = List<u8>(), at = 0
  while at < written.size {
    if written[at..] is ['\\', next, ..] and punctuation.has(next) { at += 1 }
    text.push(written[at])
    at += 1
  }

  text
}

// None of these bytes could end an address or a line, or start a query, a heading or an escape
// other than `%XX`.
pub spec fn is_plain_path(path: [u8]) -> Bool {
  every byte in path {
    byte is 'a'..='z' | 'A'..='Z' | '0'..='9' | '-' | '.' | '_' | '~' | '/' | '%' | ' '
      | 0x80..=0xff
  }
}

// Returns what to write for a path, so that no program takes any of it for a mark.
pub fn encode(path: Str, is_between_angles: Bool) -> Text {
  claim is_plain_path(result)

  var written = ""
  for c in path.chars {
    invariant is_plain_path(written)

    if Int(c) >= 0x80 or kept_between_angles.has(u8(Int(c))) and (is_between_angles or c != ' ') {
      written.push_char(c)
    } else {
      written.push('%')
      written.push(hex_digit(Int(c) / 16))
      written.push(hex_digit(Int(c) % 16))
    }
  }

  written
}

fn hex_digit(value: Int) -> u8 {
  require 0 <= value < 16

  if value < 10 { '0' + u8(value) } else { 'A' + u8(value - 10) }
}
