// Finds Markdown's own links and pictures in a paragraph, as CommonMark does.

import ./inlines { Closers, link_size, literal_size }
import ./link_parts { DeadEnds }
import ./span { Span }

// A link as it's written, whether or not its address is among the notes. Its depth is how many
// pictures are open around it.
pub data Written { span: Span, label: Span, address: Span, depth: Size }
  where span.start < label.start and label.end < address.start and address.end <= span.end

// A `[` that hasn't been closed.
type Opener { at: Size, is_picture: Bool, depth: Size }

const special = ascii_set("![]`<\\")

// Returns the links in the order in which they end, so a picture comes before the link that it's
// in.
pub fn find(note: [u8], block: Span) -> List<Written> {
  require block.end <= note.size

  text = block.of(note)
  if not text.contains("](") { return [] }

  closers = Closers(text)
  var links = List<Written>(), openers = List<Opener>(), dead_ends = DeadEnds()
  var at = 0, last_link_end = 0, picture_start: Int? = none
  while at < text.size {
    at += text[at..].find_in_or_end(special)
    if at == text.size { break }

    rest = text[at..]
    match text[at] {
      '\\' => at += link_parts.step(rest)
      '`' | '<' => at = closers.code_end(text, at) else (at + literal_size(rest))
      '!' => (at, picture_start) = (at + 1, at + 1)
      '[' if link_size(rest) is some(size) => at += size
      '[' => {
        depth = if openers.last() is some(outer) { outer.depth + Int(outer.is_picture) } else { 0 }
        openers.push(Opener { at, is_picture: picture_start == at, depth })
        at += 1
      }
      else => {
        close = at
        at += 1
        opener = openers.pop() else continue

        // Only a picture can have a link in it.
        if not opener.is_picture and opener.at < last_link_end { continue }
        (address, end) = link_parts.in_parentheses(text, at, edit dead_ends) else continue
        links.push(Written {
          span: block.part(opener.at, end),
          label: block.part(opener.at + 1, close),
          address: block.part(address.start, address.end),
          depth: opener.depth,
        })

        at = end
        if not opener.is_picture { last_link_end = end }
      }
    }
  }

  links
}
