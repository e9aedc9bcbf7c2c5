// Decides which links in front matter can't be renamed. With no quotes around a link, YAML reads
// the marks in its name. A link is tangled if the YAML around it needs those marks, so that taking
// the name out would spoil it. Which new names YAML can hold is another question, for quoting.stet.

import ./keys { key_end }
import ./link { Link }
import ./span { Span }
import ./yaml { Scalar }

const opener = ascii_set("\{'\"")
const list_mark = ascii_set("[]\{},:?\t")

// Remembers whether the last scalar that it searched lacks a key, so that one with very many links
// doesn't take quadratic time.
pub type Finder { searched: Span? = none, lacks_key: Bool = false }

pub fn Finder.new() -> Finder { Finder {} }

// Returns true if a link that's inside this scalar is tangled.
pub fn Finder.is_tangled(edit self, link: Link, scalar: Scalar, note: [u8]) -> Bool {
  proved require link.is_in(note) and scalar.span.end <= note.size

  if link.kind is not :double_bracket or scalar.quoting is not :plain { return false }

  // In `[['a]], [[b']]`, each name has one of a string's quotes.
  if scalar.joins_links { return true }

  // In `[[{a|b}]]`, which YAML takes for a list, the label closes what the name opens.
  if scalar.is_bracketed or scalar.span.of(note).starts_with("[[") {
    return is_closed_after_name(link, note)
  }

  // In `See [[Dune: Two]]`, the name's colon is all that makes a key of the line.
  scalar.is_at_margin
    and key_end(note[link.name.start..link.name.end + 1]) is not none
    and @has_no_colon_after(scalar.span, note)
}

// A ` #` in a link makes a comment of any colon that's after it.
fn Finder.has_no_colon_after(edit self, scalar: Span, note: [u8]) -> Bool {
  require scalar.end <= note.size

  if @searched != scalar {
    @searched = scalar
    @lacks_key = note.get(scalar.end) != ':' or scalar.of(note).contains(" #")
  }

  @lacks_key
}

// Returns true if the heading or the label closes what the name opens, and can't do without that.
fn is_closed_after_name(link: Link, note: [u8]) -> Bool {
  proved require link.kind is :double_bracket and link.is_in(note)

  inside = Span { start: link.name.start, end: link.span.end - 2 }
  rest = note[link.name.end..inside.end]
  (rest.find_in(list_mark) is not none or rest.contains(" #"))
    and leaves_open(note, link.name)
    and not leaves_open(note, inside)
}

// Returns true if this text, after a `[[`, opens a brace or a string and doesn't close it.
fn leaves_open(note: [u8], part: Span) -> Bool {
  require 2 <= part.start and part.end <= note.size

  if part.of(note).find_in(opener) is none { return false }
  piece = yaml.read(note, part, open_brackets: 2)
  piece.open_brackets > 2
    or piece.scalars.last() is some(last)
      and last.quoting is :single | :double
      and last.span.end == part.end
}
