// Finds Markdown's own links and pictures in a paragraph, as CommonMark does.

import ./addresses
import ./inlines { Closers, Found, Link, link_size, literal_size }
import ./link_parts { DeadEnds }
import ./span { Span }
import ./web_links

// A link as it's written, whether or not its address is among the notes. Its depth is how many
// pictures are open around it.
pub data Written { span: Span, label: Span, address: Span, depth: Size }
  where span.start < label.start and label.end < address.start and address.end <= span.end

// A `[` that hasn't been closed.
type Opener { at: Size, is_picture: Bool, depth: Size }

// Each picture's label has all those inside it, so a deep nest's labels could fill the memory.
const max_labeled_depth = 32

// Adds a block's prose, and its links of both kinds, given its Markdown links as `find` lists them.
pub fn add_block(edit found: Found, note: [u8], block: Span, links: [Written]) {
  require block.end <= note.size

  var prose = List<Span>(), at = block.start
  for link in links {
    // What follows a label is read by itself, so that no code runs out of an address or a title.
    prose.append(found.scan(note, Span { start: at, end: link.label.end }))
    _ = found.scan(note, Span { start: link.label.end, end: link.span.end })
    web_links.cut_back(edit prose, link.span.start)
    at = link.span.end

    (name, heading) = addresses.split(note, link.address) else continue
    label: Span? = if link.depth <= max_labeled_depth { link.label } else { none }
    found.links.push(Link { kind: :markdown, span: link.span, name, heading, label })
  }

  prose.append(found.scan(note, Span { start: at, end: block.end }))
  found.prose.append(web_links.without_labeled_links(note, prose))
}

const special = ascii_set("![]`<\\")

// Returns the links in the order in which they end, so a picture comes before the link that it's
// in.
pub fn find(note: [u8], block: Span) -> List<Written> {
  require block.end <= note.size

  text = block.of(note)
  if not text.contains("](") { return [] }

  closers = Closers(text)
  var links = List<Written>(), openers = List<Opener>(), dead_ends = DeadEnds()
  var at = 0, last_link_end = 0, picture_start: Int? = none
  while at < text.size {
    at += text[at..].find_in_or_end(special)
    if at == text.size { break }

    rest = text[at..]
    match text[at] {
      '\\' => at += link_parts.step(rest)
      '`' | '<' => at = closers.code_end(text, at) else (at + literal_size(rest))
      '!' => (at, picture_start) = (at + 1, at + 1)
      '[' if link_size(rest) is some(size) => at += size
      '[' => {
        depth = if openers.last() is some(outer) { outer.depth + Int(outer.is_picture) } else { 0 }
        openers.push(Opener { at, is_picture: picture_start == at, depth })
        at += 1
      }
      else => {
        close = at
        at += 1
        opener = openers.pop() else continue

        // Only a picture can have a link in it.
        if not opener.is_picture and opener.at < last_link_end { continue }
        (address, end) = link_parts.in_parentheses(text, at, edit dead_ends) else continue
        links.push(Written {
          span: block.part(opener.at, end),
          label: block.part(opener.at + 1, close),
          address: block.part(address.start, address.end),
          depth: opener.depth,
        })

        at = end
        if not opener.is_picture { last_link_end = end }
      }
    }
  }

  links
}
