// Finds where a note's titles appear in prose without being linked.

import unicode
import ./span { Span }
import ./web_links
import ./words

// Each title is the keys of its tokens. The longest is first, so that it wins where two match.
pub type Titles { keys: List<List<Text>> }

pub fn Titles.new(titles: [Text]) -> Titles {
  var keys =
    titles.map(title => token_keys(unicode.trim(title))).filter(title => not title.is_empty())
  keys.sort_by(title => -title.size)
  Titles { keys }
}

fn token_keys(text: [u8]) -> List<Text> {
  var keys = List<Text>(), at = 0
  while at < text.size {
    token = words.token_at(text, at)
    keys.push(words.key(token))
    at += token.size
  }

  keys
}

// Returns the mentions in one piece of a note's prose, in order. They don't overlap.
pub fn Titles.find(self, note: [u8], prose: Span) -> List<Span> {
  require prose.end <= note.size

  text = prose.of(note)
  var found = List<Span>(), at = 0
  while at < text.size {
    decreases text.size - at

    rest = text[at..]
    token = words.token_at(rest, 0)
    if web_links.address_size(rest, token) is some(size) {
      at += size
    } else if @match_size(rest, token) is some(size) {
      found.push(prose.part(at, at + size))
      at += size
    } else {
      at += token.size
    }
  }

  found
}

// Returns the size of the title that `text` starts with, given its first token.
fn Titles.match_size(self, text: [u8], first: [u8]) -> Size? {
  claim if result is some(size) { 1 <= size <= text.size }

  for title in @keys {
    if title.first() is some(key)
        and words.has_key(first, key)
        and size_of(title, text) is some(size) {
      return size
    }
  }

  none
}

fn size_of(title: [Text], text: [u8]) -> Size? {
  claim if result is some(size) { title.size <= size <= text.size }

  var at = 0
  for key in title {
    if at >= text.size { return none }
    token = words.token_at(text, at)
    if not words.has_key(token, key) { return none }
    at += token.size
  }

  at
}
