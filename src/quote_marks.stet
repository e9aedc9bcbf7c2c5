// Takes a quote's marks out of text that wraps in it. A paragraph's span keeps the `>` of its later
// lines, and each of the three things that are read from one needs that gone in its own way:
// - A heading's title is shown and compared, so the marks are left out.
// - A mention is given by its position, so they're made spaces, and no byte moves.
// - A link's label or id also loses its indent, and with that even a `>` that's no quote's.

import ./span { Span }

// All that's before the text, on each line by which a paragraph goes on in a quote. They're in
// order.
pub data QuoteMarks { spans: List<Span> }

pub spec fn QuoteMarks.are_in(self, note: [u8]) -> Bool {
  every mark in @spans { mark.end <= note.size }
}

// Returns a title's text, less the marks that are inside it.
pub fn QuoteMarks.left_out_of(self, title: Span, note: [u8]) -> Text {
  require title.end <= note.size

  var kept = List<u8>(), at = title.start
  for mark in @spans[@spans.partition_point(mark => mark.start < title.start)..] {
    if mark.start < at or mark.end > title.end { break }
    kept.extend(note[at..mark.start])
    at = mark.end
  }

  kept.extend(note[at..title.end])
  kept.into_text_lossy()
}

// Returns the whole note, with spaces for the marks.
pub fn QuoteMarks.blanked_in(self, note: [u8]) -> List<u8> {
  proved require @are_in(note)
  claim result.size == note.size

  var text = copy note
  for mark in @spans { text[mark.start..mark.end].fill(' ') }
  text
}

// What a later line of a link can start with. Links go by this, and not by the list of marks.
pub const margin = ascii_set(" \t>")

// Returns a label's text, less the margins of its later lines.
pub fn without_margins(label: [u8]) -> Text {
  var text = List<u8>(), at = 0
  while at < label.size {
    text.push(label[at])
    at = if label[at] is '\r' | '\n' { label.skip(at + 1, margin) } else { at + 1 }
  }

  text.into_text_lossy()
}
