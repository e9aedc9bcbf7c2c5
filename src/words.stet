// Splits prose into tokens, so that a title only matches whole words. A token is a word, a run of
// blanks, or any other character.

import unicode
import ./byte_sets { white_space }

const ascii_word = ascii_set_where(c => c.is_letter() or c.is_digit())

type Class = joins | mark | alone

fn class_of(c: Char) -> Class {
  match unicode.category(c) {
    :nonspacing_mark | :spacing_mark | :enclosing_mark => :mark
    :uppercase_letter | :lowercase_letter | :titlecase_letter | :decimal_number => :joins

    // These scripts put no spaces between words, so a word may start at any letter.
    :other_letter
      if unicode.script(c) is :han | :hiragana | :katakana | :thai | :lao | :khmer | :myanmar =>
        :alone
    :other_letter => :joins
    else => :alone
  }
}

// Returns the token that starts at `start`.
pub fn token_at(text: [u8], start: Size) -> [u8] {
  require start < text.size
  claim 1 <= result.size <= text.size - start

  if white_space.has(text[start]) { return text[start..text.skip(start + 1, white_space)] }
  (first, first_size) = text.decode_char(start) else return text[start..start + 1]
  is_word = if first_size == 1 { ascii_word.has(text[start]) } else { class_of(first) is :joins }

  var at = start + first_size
  loop {
    if is_word { at = text.skip(at, ascii_word) }
    (c, size) = text.decode_char(at) else break
    if size == 1 { break }

    class = class_of(c)
    if class is :alone or class is :joins and not is_word { break }
    at += size
  }

  text[start..at]
}

// Tokens have the same key if they differ only in case or in how an accent is encoded, or are
// blank.
pub fn key(token: [u8]) -> Text {
  text = token.utf8_lossy()
  if token.is_ascii() { text.trim().lower_ascii() } else { unicode.name_key(text) }
}
