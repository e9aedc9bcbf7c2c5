// Changes to the text of one note.

import xxh
import ./problem { Problem }
import ./span { Span }

// Replaces the bytes of `span`, which are `old_text`, with `new_text`.
pub data Edit { span: Span, old_text: List<u8>, new_text: Text }

// Tells the text that some edits were made for from any other, short of a forgery.
pub fn checksum_of(text: [u8]) -> u64 { xxh.xxh64(text) }

// Returns true if the edits are in order, don't overlap, and find the bytes that they expect.
pub spec fn fit(edits: [Edit], text: [u8]) -> Bool {
  every i in 0..edits.size {
    fits(edits[i], text) and end_of(edits[..i]) <= edits[i].span.start
  }
}

spec fn fits(change: Edit, text: [u8]) -> Bool {
  change.span.end <= text.size and text[change.span.start..change.span.end] == change.old_text
}

spec fn end_of(edits: [Edit]) -> Int {
  if edits.last() is some(last) { last.span.end } else { 0 }
}

// The edited text up to the end of the last edit: what's between the edits, and their new texts.
spec fn edited_part(text: [u8], edits: [Edit]) -> [u8] {
  last = edits.last() else return []
  before = edits[..edits.size - 1]
  edited_part(text, before)
    + (text.slice(end_of(before), last.span.start) else [])
    + last.new_text.bytes
}

pub spec fn edited_text(text: [u8], edits: [Edit]) -> [u8] {
  opaque
  edited_part(text, edits) + (text.slice(end_of(edits), text.size) else [])
}

// Returns the text with the edits made, or fails if they don't fit it.
pub fn apply(text: [u8], edits: [Edit]) -> List<u8> fails Problem {
  claim succeeds == fit(edits, text)
  claim if succeeds { result == edited_text(text, edits) }

  var edited = List<u8>(), at = 0
  for i, change in edits {
    invariant at == end_of(edits[..i]) and at <= text.size and fit(edits[..i], text)

    // All that's been written is the edits so far, and the untouched bytes between them.
    invariant edited == edited_part(text, edits[..i])

    Span { start, end } = change.span
    if start < at or end > text.size or text[start..end] != change.old_text { fail :stale_edits }
    edited.extend(text[at..start])
    edited.extend(change.new_text)
    at = end
  }

  edited.extend(text[at..])
  edited
}
