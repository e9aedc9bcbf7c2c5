// The three kinds of link, as they're written in a note. inlines.stet finds the double-bracket
// ones, markdown_links.stet finds Markdown's own, and covers.stet finds the covers.

import ./addresses
import ./quote_marks
import ./quoting { Quoting }
import ./span { Span }

pub type LinkKind = double_bracket | markdown | cover

// A link such as `[[name#heading|label]]`, whose parts leave out the blanks around them, or
// `[label](name#heading)`. The name is empty in a link to a heading of the same note. A link is
// bare outside front matter. A cover is just its path, and its label is the key before that.
pub data Link {
  kind: LinkKind,
  span: Span,
  name: Span,
  heading: Span?,
  label: Span?,
  quoting: Quoting = :bare,
  is_tangled: Bool = false,  // The YAML around it needs its name, as tangles.stet explains.
}
  where span.start + (if kind is :cover { 0 } else { 2 }) <= name.start
    and name.end <= span.end
    and (heading?.end else 0) <= span.end
    and (label?.end else 0) <= span.end

// Returns the link's name or heading as text.
pub fn Link.read(self, part: Span, note: [u8]) -> Text {
  require part.end <= note.size

  if @kind is :markdown { return addresses.decode(part.of(note)) }
  if @quoting is :bare { part.text_in(note) } else { @quoting.read(part.of(note)) }
}

pub fn Link.read_label(self, note: [u8]) -> Text? {
  require @span.end <= note.size

  label = try @label
  if @kind is :markdown { quote_marks.without_margins(label.of(note)) } else { @read(label, note) }
}

// None of these bytes could open or close a link or code, start a heading or a label, or end a
// line.
pub spec fn has_no_marks(name: [u8]) -> Bool {
  every byte in name { byte is not '[' | ']' | '`' | '#' | '|' | '\r' | '\n' }
}

// A double-bracket link is between its brackets in `note`, with only blanks before its name. A
// Markdown link's path comes after its label, and stops before any query or heading. A cover's
// comes after its key.
pub spec fn Link.is_in(self, note: [u8]) -> Bool {
  @span.end <= note.size and match @kind {
    :double_bracket => @name.end <= @span.end - 2
      and note[@span.start] == '['
      and note[@span.start + 1] == '['
      and note[@span.end - 2] == ']'
      and note[@span.end - 1] == ']'
      and (every i in @span.start + 2..@name.start { note[i].is_space() })
      and has_no_marks(note[@name.start..@name.end])
    :markdown => (@label?.end else 0) < @name.start
      and every i in @name.start..@name.end { note[i] is not '?' | '#' }
    :cover => @name == @span and @label is some(key) and key.end < @name.start
  }
}
