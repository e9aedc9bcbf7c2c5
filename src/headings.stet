// Finds one of a note's headings, by its title or by its web form.

import ./link { LinkKind }
import ./names
import ./outline { Title }
import ./quote_marks { QuoteMarks }
import ./span { Span }

// Each key has the first title that gives it.
pub type Headings {
  pub readonly titles: List<Title>,
  by_key: Map<Text, Span>,
  by_web_key: Map<Text, Span>?,  // This is only kept if there are more than a few titles.
}

// Keeping every note's web forms would make a short note a fifth slower to save, and most are never
// asked for. So up to this many are worked out when a link asks. With more, a note that has many
// headings and links to them would take quadratic time.
const few = 16

pub fn Headings.new(take titles: List<Title>, marks: QuoteMarks, note: [u8]) -> Headings {
  require every title in titles { title.span.end <= note.size }
  claim result.titles == old titles

  var by_key = Map<Text, Span>()
  var by_web_key: Map<Text, Span>? = if titles.size > few { Map<Text, Span>() } else { none }
  for title in titles {
    _ = by_key.get_or_insert(names.heading_key(marks.left_out_of(title.span, note)), title.span)
    if edit by_web_key is some(kept) {
      for key in web_keys(title, marks, note) { _ = kept.get_or_insert(key, title.span) }
    }
  }

  Headings { titles, by_key, by_web_key }
}

// Returns where the title is that a link of this kind reaches. One that's written so beats a web
// form, and a double-bracket link doesn't use those.
pub fn Headings.find(self, wanted: Str, kind: LinkKind, marks: QuoteMarks, note: [u8]) -> Span? {
  proved require every title in @titles { title.span.end <= note.size }

  key = names.heading_key(wanted)
  if @by_key.get(key) is some(span) { return span }
  if kind is :double_bracket { return none }
  if @by_web_key is some(kept) { return kept.get(key) }
  @titles.first_where(title => web_keys(title, marks, note).has(key))?.span
}

// Programs differ on whether a line break becomes a `-`. In a quote, the space after each `>` gives
// the title a second web form, in which it does.
fn web_keys(title: Title, marks: QuoteMarks, note: [u8]) -> List<Text> {
  require title.span.end <= note.size

  unquoted = marks.left_out_of(title.span, note)
  if unquoted.size == title.span.size() { return [names.web_key(unquoted)] }
  [names.web_key(unquoted), names.web_key(title.span.text_in(note))]
}
