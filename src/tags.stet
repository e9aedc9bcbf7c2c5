// Finds the HTML tags and `<scheme:address>` links whose brackets CommonMark doesn't read.
//
// This takes a start tag of any name, but only if it keeps to CommonMark's grammar, since other
// programs do find a link in `<a [b](c)>`. html.stet reads the tags that quote code, more loosely.

import ./addresses
import ./link_parts { skip_space }

const autolink_end = ascii_set_where(c => c is 0..=' ' | 0x7f | '<' | '>')
const in_tag_name = ascii_set_where(c => c.is_letter() or c.is_digit() or c == '-')

const in_attribute_name =
  ascii_set_where(c => c.is_letter() or c.is_digit() or c is '_' | ':' | '.' | '-')

const value_end = ascii_set(" \t\r\n\"'=<>`")

// Returns the size of the one that `text` starts with, if there's one.
pub fn size(text: [u8]) -> Size? {
  ['<', first, ..] = text else return none
  if not first.is_letter() { return none }

  if addresses.scheme_size(text[1..]) is some(2..=32) {
    end = 1 + text[1..].find_in_or_end(autolink_end)
    return if text.get(end) == '>' { end + 1 } else { none }
  }

  var at = text.skip(1, in_tag_name)
  while attribute_end(text, at) is some(end) {
    decreases text.size - at

    at = end
  }

  at = skip_space(text, at)
  match text[at..] {
    ['>', ..] => at + 1
    ['/', '>', ..] => at + 2
    else => none
  }
}

// Reads some space and then a `name` or a `name=value`.
fn attribute_end(text: [u8], start: Size) -> Size? {
  require start <= text.size
  claim if result is some(end) { start < end <= text.size }

  name = skip_space(text, start)
  first = try text.get(name)
  if name == start or not (first.is_letter() or first is '_' | ':') { return none }

  name_end = text.skip(name, in_attribute_name)
  equals = skip_space(text, name_end)
  if text.get(equals) != '=' { return name_end }

  value = skip_space(text, equals + 1)
  quote = try text.get(value)
  if quote is '"' | '\'' { return value + 2 + try text[value + 1..].find(quote) }
  end = value + text[value..].find_in_or_end(value_end)
  if end > value { end } else { none }
}
