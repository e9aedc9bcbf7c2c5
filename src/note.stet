// One note, and what was read from it.

import ./blocks
import ./catalog { Location, answers_to }
import ./front_matter
import ./inlines
import ./link { Link, LinkKind }
import ./markdown_links
import ./names { LinkKey }
import ./quote_marks { QuoteMarks }
import ./span { Span, line_at }

// A piece of a note. Its first line is counted from 1.
pub data Place { path: Text, line: Size, span: Span }

// A heading's level is from 1 to 6, and its place leaves out its marks.
pub data Heading { level: u8, title: Text, place: Place }

// The key is that of the link's name. A link such as `[[#heading]]` has none. A Markdown link or a
// cover also spells a path, which is the one that other programs open.
pub data KeyedLink { parts: Link, key: LinkKey?, spelled: Text? = none }

pub type Note {
  pub readonly location: Location,
  pub readonly text: List<u8>,
  pub readonly aliases: List<Text>,
  pub readonly links: List<KeyedLink>,
  pub readonly prose: List<Span>,
  pub readonly quote_marks: QuoteMarks,
  titles: List<(u8, Span)>,
  first_titles: Map<Text, Span>,  // By heading key.
  web_titles: Map<Text, Span>,    // By web key, if there are more than a few.
  line_starts: List<Size>,
}
  // All that was found is inside the text.
  claim every link in @links { link.parts.is_in(@text) }
  claim every span in @prose { span.end <= @text.size }
  claim @quote_marks.are_in(@text)
  claim every title in @titles { title.1.end <= @text.size }

  // The aliases and links are those that the text and the path give.
  claim known_outline(@text) is some(outline)
    and outline.aliases == @aliases
    and outline.found.links.size == @links.size
    and every i, link in @links { link.parts == outline.found.links[i] }
  claim every link in @links { known_link(link.parts, @text, @location.path) == link }

// Up to this many headings are searched for a web form, so that saving a note needn't work them
// out.
const few = 16

// What a note's text says, wherever the note is.
type Outline {
  aliases: List<Text>,
  found: inlines.Found,
  titles: List<(u8, Span)>,
  quote_marks: QuoteMarks,
}

fn Outline.new(text: [u8]) -> Outline {
  claim result.found.is_in(text) and every title in result.titles { title.1.end <= text.size }
  claim result.quote_marks.are_in(text)

  front = front_matter.read(text)
  var found = inlines.Found {}, titles = List<(u8, Span)>()
  for passage in front.passages { _ = found.scan(text, passage) }

  body = blocks.read(text, front.body_start, front.margin)
  has_markdown = markdown_links.could_be_in(text)
  var ids = markdown_links.Ids()
  if has_markdown {
    for block in body.blocks { ids.extend(markdown_links.ids_in(text, block)) }
  }

  for block in body.blocks {
    invariant found.is_in(text) and every title in titles { title.1.end <= text.size }

    links = if has_markdown { markdown_links.find(text, block, ids) } else { [] }
    markdown_links.add_block(edit found, text, block.span, links)
    if block.kind is :heading(level) and markdown_links.title_of(text, block) is some(title) {
      titles.push((level, title))
    }
  }

  front.mark_links(edit found.links, text)
  if has_markdown {
    found.links.retain(link => link.kind is :double_bracket or link.quoting is :bare)
  }

  if has_markdown or not front.covers.is_empty() {
    found.links.extend(front.covers)
    found.links.sort_by(link => link.span.start)
  }

  Outline { aliases: front.aliases, found, titles, quote_marks: body.quote_marks }
}

// Any bytes are a note, since one that was left out would keep its old links through a rename.
pub fn Note.new(path: Str, take text: List<u8>) -> Note {
  claim result.location.path == path and result.text == old text

  Outline { aliases, found, titles, quote_marks } = Outline(text)
  var first_titles = Map<Text, Span>(), web_titles = Map<Text, Span>()
  for (_, span) in titles {
    _ = first_titles.get_or_insert(names.heading_key(quote_marks.left_out_of(span, text)), span)
    if titles.size <= few { continue }
    for key in web_keys(span, quote_marks, text) { _ = web_titles.get_or_insert(key, span) }
  }

  Note {
    location: Location(path),
    aliases,
    links: found.links.map(parts => KeyedLink(parts, text, path)),
    prose: found.prose,
    quote_marks,
    titles,
    first_titles,
    web_titles,
    line_starts: line_starts(text),
    text,
  }
}

// Programs differ on whether a line break becomes a `-`. In a quote, the space after each `>` gives
// the title a second web form, in which it does.
fn web_keys(title: Span, quote_marks: QuoteMarks, text: [u8]) -> List<Text> {
  require title.end <= text.size

  unquoted = quote_marks.left_out_of(title, text)
  if unquoted.size == title.size() { return [names.web_key(unquoted)] }
  [names.web_key(unquoted), names.web_key(title.text_in(text))]
}

pub fn KeyedLink.new(parts: Link, text: [u8], path: Str) -> KeyedLink {
  require parts.span.end <= text.size
  claim result.parts == parts

  name = parts.read(parts.name, text)
  if parts.kind is :double_bracket or name.is_empty() {
    return KeyedLink { parts, key: names.key_of(name, path) }
  }

  spelled = names.spelled_path(names.folder_of(path), name)
  KeyedLink { parts, key: names.address_key(name, path), spelled }
}

// To a proof these are none if memory runs out, so a claim that calls them always has a value.
fn known_outline(text: [u8]) -> Outline? { Outline(text) }

pub fn known_link(parts: Link, text: [u8], path: Str) -> KeyedLink? {
  if parts.span.end <= text.size { KeyedLink(parts, text, path) } else { none }
}

pub spec fn Note.answers_to(self, key: Str) -> Bool { answers_to(@location.path, @aliases, key) }

// Two notes with one text have the same aliases and links, wherever they are.
pub proof fn read_alike(a: Note, b: Note) {
  require a.text == b.text
  claim a.aliases == b.aliases and a.links.size == b.links.size
  claim every i, link in a.links {
    known_link(link.parts, a.text, b.location.path) == b.links[i]
  }
}

fn line_starts(text: [u8]) -> List<Size> {
  var starts = List<Size>(), at = 0
  while at < text.size {
    starts.push(at)
    at = line_at(text, at).1
  }

  starts
}

pub fn Note.place(self, span: Span) -> Place {
  line = @line_starts.partition_point(start => start <= span.start)
  Place { path: @location.path, line, span }
}

pub fn Note.headings(self) -> List<Heading> {
  @titles.map(((level, span)) => Heading {
    level,
    title: @quote_marks.left_out_of(span, @text),
    place: @place(span),
  })
}

pub fn Note.find_heading(self, title: Str, kind: LinkKind) -> Place? {
  claim if result is some(place) { place.path == @location.path }

  key = names.heading_key(title)
  if @first_titles.get(key) is some(span) { return @place(span) }
  if kind is :double_bracket { return none }
  if @titles.size > few { return @place(try @web_titles.get(key)) }
  @place((try @titles.first_where(((_, span)) => web_keys(span, @quote_marks, @text).has(key))).1)
}
