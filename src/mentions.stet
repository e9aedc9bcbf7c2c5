// Finds where a note's titles appear in prose without being linked.

import unicode
import ./link_lookalikes
import ./span { Span }
import ./words

// Each title is the keys of its tokens. They're sorted, so those that start alike are together.
pub type Titles {
  keys: List<List<Text>>,
  initials: [Bool; 256],  // Which bytes start a title. That spares making a key for most words.
}

pub fn Titles.new(titles: [Text]) -> Titles {
  keys = titles.map(title => token_keys(unicode.trim(title)))
  var initials = [false; 256]
  for title in keys {
    if title.first() is some(key) and key.get(0) is some(byte) { initials[byte] = true }
  }

  Titles { keys: keys.filter(title => not title.is_empty()).sorted(), initials }
}

fn token_keys(text: [u8]) -> List<Text> {
  var keys = List<Text>(), at = 0
  while at < text.size {
    token = words.token_at(text, at)
    keys.push(words.key(token))
    at += token.size
  }

  keys
}

// Returns the mentions in one piece of a note's prose, in order. They don't overlap.
pub fn Titles.find(self, note: [u8], prose: Span) -> List<Span> {
  require prose.end <= note.size

  text = prose.of(note)
  var found = List<Span>(), at = 0
  while at < text.size {
    decreases text.size - at

    rest = text[at..]
    token = words.token_at(rest, 0)
    if link_lookalikes.web_address_size(rest, token) is some(size) {
      at += size
    } else if @match_size(rest, token) is some(size) {
      found.push(prose.part(at, at + size))
      at += size
    } else {
      at += token.size
    }
  }

  found
}

// Returns the size of the longest title that `text` starts with, given its first token.
fn Titles.match_size(self, text: [u8], first: [u8]) -> Size? {
  require 1 <= first.size <= text.size
  claim if result is some(size) { 1 <= size <= text.size }

  if not @initials[first[0].lower_ascii()] and first.is_ascii() { return none }

  var titles = going_on_with(@keys, 0, first), count = 1, at = first.size, longest: Size? = none
  while titles.first() is some(shortest) {
    decreases text.size - at

    if shortest.size == count { longest = at }
    if at == text.size { break }

    token = words.token_at(text, at)
    titles = going_on_with(titles, count, token)
    (count, at) = (count + 1, at + token.size)
  }

  longest
}

// Given titles whose first `count` tokens are the same, returns those whose next is this one.
fn going_on_with(titles: [List<Text>], count: Size, token: [u8]) -> [List<Text>] {
  key = words.key(token)
  rest = titles[titles.partition_point(title => title.size <= count or title[count] < key)..]
  rest[..rest.partition_point(title => title.get(count) == key)]
}
