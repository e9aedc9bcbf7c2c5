// Finds Markdown's own links, pictures and definitions in a paragraph, as CommonMark does.

import ./addresses
import ./blocks { Block }
import ./byte_sets { line_break }
import ./inlines { Closers, Found, link_size, literal_size }
import ./link { Link }
import ./link_lookalikes
import ./link_parts { DeadEnds }
import ./names
import ./quote_marks
import ./span { Span, cut_back, line_at }
import ./tags

// A link as it's written, whether or not its address is among the notes. Its depth is how many
// pictures are open around it.
data Written { span: Span, label: Span, address: Span, depth: Size }
  where span.start < label.start and label.end < address.start and address.end <= span.end

// A `[` that hasn't been closed.
type Opener { at: Size, is_picture: Bool, depth: Size }

// The links are inside the block, and what follows each one's label comes after the link before it.
spec fn are_in_order(links: [Written], block: Span) -> Bool {
  (every link in links {
    block.start <= link.span.start and link.span.end <= block.end
  })
    and every j in 0..links.size {
      every i in 0..j { links[i].span.end <= links[j].label.end }
    }
}

// Each picture's label has all those inside it, so a deep nest's labels could fill the memory.
const max_labeled_depth = 32

// Adds the prose of a note's blocks, and their double-bracket and Markdown links.
pub fn add_blocks(edit found: Found, note: [u8], all: [Block]) {
  proved require every block in all { block.span.end <= note.size }
  claim if (old found).is_in(note) { found.is_in(note) }

  // Many notes have no Markdown links, and needn't have each block searched for them.
  if not note.contains("](") and not note.contains("]:") {
    for block in all { add_block(edit found, note, block.span, []) }
    return
  }

  var ids = Ids()
  for block in all { ids.extend(ids_in(note, block)) }
  for block in all {
    add_block(edit found, note, block.span, find(note, block, ids))
  }
}

// Does that for one block, given its Markdown links as `find` lists them.
fn add_block(edit found: Found, note: [u8], block: Span, links: [Written]) {
  require block.end <= note.size
  proved require are_in_order(links, block)
  claim if (old found).is_in(note) { found.is_in(note) }

  var prose = List<Span>(), at = block.start
  for link in links {
    invariant if (old found).is_in(note) { found.is_in(note) }

    // What follows a label is read by itself, so that no code runs out of an address or a title.
    prose.append(found.scan(note, Span { start: at, end: link.label.end }))
    _ = found.scan(note, Span { start: link.label.end, end: link.span.end })
    cut_back(edit prose, link.span.start)
    at = link.span.end

    (name, heading) = addresses.split(note, link.address) else continue
    label: Span? = if link.depth <= max_labeled_depth { link.label } else { none }
    found.links.push(Link { kind: :markdown, span: link.span, name, heading, label })
  }

  rest = found.scan(note, Span { start: at, end: block.end })
  found.prose.append(
    link_lookalikes.without_labeled_links(note, if prose.is_empty() { rest } else { prose + rest })
  )
}

const special = ascii_set("![]`<\\")

// The keys of the ids that a note defines. They're compared as headings are.
type Ids = Set<Text>

fn ids_in(note: [u8], block: Block) -> List<Text> {
  require block.span.end <= note.size

  definitions(note, block).map(definition => id_key(note, definition.label))
}

fn id_key(text: [u8], id: Span) -> Text {
  require id.end <= text.size

  names.heading_key(quote_marks.without_margins(id.of(text)))
}

// Returns a block's links in the order in which they end, so a picture comes before the link that
// it's in.
fn find(note: [u8], block: Block, ids: Ids) -> List<Written> {
  require block.span.end <= note.size
  claim are_in_order(result, block.span)

  var links = List<Written>(), at = block.span.start
  all = definitions(note, block)
  for i, definition in all {
    invariant at == if i == 0 { block.span.start } else { all[i - 1].span.end }
    invariant are_in_order(links, Span { start: block.span.start, end: at })

    links.append(inline_links(note, Span { start: at, end: definition.span.start }, ids))
    at = definition.span.end

    is_wrapped =
      note[definition.span.start..definition.address.start].find_in(line_break) is not none
    if not is_wrapped { links.push(definition) }
  }

  links + inline_links(note, Span { start: at, end: block.span.end }, ids)
}

// Returns a block's definitions, in order. One can't interrupt a paragraph, so each starts the
// block, or follows another.
fn definitions(note: [u8], block: Block) -> List<Written> {
  require block.span.end <= note.size
  claim every one in result {
    block.span.start <= one.span.start and one.span.end <= block.span.end
  }

  claim every i in 1..result.size { result[i - 1].span.end <= result[i].span.start }

  if not block.can_define or not block.span.of(note).contains("]:") { return [] }

  text = note[..block.span.end]
  var found = List<Written>(), at = block.span.start
  while at < text.size {
    invariant every one in found {
      block.span.start <= one.span.start and one.span.end <= min(at, text.size)
    }

    definition = definition_at(text, at) else break
    found.push(definition)
    if definition.span.end == text.size { break }
    at = text.skip(line_at(text, definition.span.end).1, quote_marks.margin)
  }

  found
}

fn definition_at(text: [u8], start: Size) -> Written? {
  claim if result is some(one) { one.span.start == start and one.span.end <= text.size }

  id = try link_parts.id_at(text, start)
  is_footnote = id.of(text) is ['^', _, ..]
  if is_footnote or id.of(text).trim().is_empty() { return none }

  (address, end) = try link_parts.after_id(text, id.end + 1)
  Written { span: Span { start, end }, label: id, address, depth: 0 }
}

// Returns the title of a heading, or none if it's only definitions that have a rule under them.
pub fn title_of(note: [u8], heading: Block) -> Span? {
  require heading.span.end <= note.size
  claim if result is some(title) { title.end <= note.size }

  found = definitions(note, heading)
  last = found.last() else return heading.span
  rest = Span { start: last.span.end, end: heading.span.end }.trim(note)
  if rest.size() == 0 { return none }
  Span { start: note[..rest.end].skip(rest.start, quote_marks.margin), end: rest.end }
}

fn inline_links(note: [u8], block: Span, ids: Ids) -> List<Written> {
  require block.end <= note.size
  claim are_in_order(result, block)

  text = block.of(note)
  if not text.contains("](") { return [] }

  closers = Closers(text)
  var links = List<Written>(), openers = List<Opener>(), dead_ends = DeadEnds()
  var at = 0, last_link_end = 0, tag_end = 0, picture_start: Int? = none
  while at < text.size {
    invariant are_in_order(links, block)
      and every link in links { link.span.end <= block.start + at }
    invariant every opener in openers { opener.depth <= opener.at < at }

    at += text[at..].find_in_or_end(special)
    if at == text.size { break }

    rest = text[at..]
    match text[at] {
      '[' if link_size(rest) is some(size) => at += size
      _ if at < tag_end => at += 1
      '\\' => at += link_parts.step(rest)
      '`' | '<' if closers.code_end(text, at) is some(end) => at = end
      '`' => at += literal_size(rest)
      '<' => {
        if tags.size(rest) is some(size) { tag_end = at + size }
        at += 1
      }
      '!' => (at, picture_start) = (at + 1, at + 1)
      '[' => {
        depth = if openers.last() is some(outer) { outer.depth + Int(outer.is_picture) } else { 0 }
        openers.push(Opener { at, is_picture: picture_start == at, depth })
        at += 1
      }
      else => {
        close = at
        at += 1
        opener = openers.pop() else continue

        // Only a picture can have a link in it.
        if not opener.is_picture and opener.at < last_link_end { continue }
        if link_parts.in_parentheses(text, at, edit dead_ends) is some((address, end)) {
          links.push(Written {
            span: block.part(opener.at, end),
            label: block.part(opener.at + 1, close),
            address: block.part(address.start, address.end),
            depth: opener.depth,
          })

          at = end
        } else {
          at = use_end(text, opener.at, at, ids) else continue
        }

        if not opener.is_picture { last_link_end = at }
      }
    }
  }

  links
}

// Returns the end of a `[label][id]`, `[id][]` or `[id]` whose first brackets run from `start` to
// `end`, if its id is defined. Such a use isn't listed, but its brackets are no other link's.
fn use_end(text: [u8], start: Size, end: Size, ids: Ids) -> Size? {
  require end <= text.size
  claim if result is some(after) { end <= after <= text.size }

  if ids.is_empty() { return none }
  second = link_parts.id_at(text, end)
  id = if second is some(span) and span.size() > 0 {
    span
  } else {
    try link_parts.id_at(text[..end], start)
  }

  if not ids.has(id_key(text, id)) { return none }
  if second is some(span) { span.end + 1 } else { end }
}
