// One note, and what was read from it.

import ./catalog { Location, answers_to }
import ./headings { Headings }
import ./link { Link, LinkKind }
import ./names { LinkKey }
import ./outline { Outline }
import ./quote_marks { QuoteMarks }
import ./span { Span, line_at }

// A piece of a note. Its first line is counted from 1.
pub data Place { path: Text, line: Size, span: Span }

// A heading's level is from 1 to 6, and its place leaves out its marks.
pub data Heading { level: u8, title: Text, place: Place }

// The key is that of the link's name. A link such as `[[#heading]]` has none. A Markdown link or a
// cover also spells a path, which is the one that other programs open.
pub data KeyedLink { parts: Link, key: LinkKey?, spelled: Text? = none }

pub type Note {
  pub readonly location: Location,
  pub readonly text: List<u8>,
  pub readonly aliases: List<Text>,
  pub readonly links: List<KeyedLink>,
  pub readonly prose: List<Span>,
  pub readonly quote_marks: QuoteMarks,
  headings: Headings,
  line_starts: List<Size>,
}
  // All that was found is inside the text.
  claim every link in @links { link.parts.is_in(@text) }
  claim every span in @prose { span.end <= @text.size }
  claim @quote_marks.are_in(@text)
  claim every title in @headings.titles { title.span.end <= @text.size }

  // The aliases and links are those that the text and the path give.
  claim known_outline(@text) is some(outline)
    and outline.aliases == @aliases
    and outline.links.size == @links.size
    and every i, link in @links { link.parts == outline.links[i] }
  claim every link in @links { known_link(link.parts, @text, @location.path) == link }

// Any bytes are a note, since one that was left out would keep its old links through a rename.
pub fn Note.new(path: Str, take text: List<u8>) -> Note {
  claim result.location.path == path and result.text == old text

  Outline { aliases, links, prose, titles, quote_marks } = Outline(text)
  Note {
    location: Location(path),
    aliases,
    links: links.map(parts => KeyedLink(parts, text, path)),
    prose,
    headings: Headings(titles, quote_marks, text),
    quote_marks,
    line_starts: line_starts(text),
    text,
  }
}

pub fn KeyedLink.new(parts: Link, text: [u8], path: Str) -> KeyedLink {
  require parts.span.end <= text.size
  claim result.parts == parts

  name = parts.read(parts.name, text)
  if parts.kind is :double_bracket or name.is_empty() {
    return KeyedLink { parts, key: names.key_of(name, path) }
  }

  spelled = names.spelled_path(names.folder_of(path), name)
  KeyedLink { parts, key: names.address_key(name, path), spelled }
}

// To a proof these are none if memory runs out, so a claim that calls them always has a value.
fn known_outline(text: [u8]) -> Outline? { Outline(text) }

pub fn known_link(parts: Link, text: [u8], path: Str) -> KeyedLink? {
  if parts.span.end <= text.size { KeyedLink(parts, text, path) } else { none }
}

pub spec fn Note.answers_to(self, key: Str) -> Bool { answers_to(@location.path, @aliases, key) }

// Two notes with one text have the same aliases and links, wherever they are.
pub proof fn read_alike(a: Note, b: Note) {
  require a.text == b.text
  claim a.aliases == b.aliases and a.links.size == b.links.size
  claim every i, link in a.links {
    known_link(link.parts, a.text, b.location.path) == b.links[i]
  }
}

fn line_starts(text: [u8]) -> List<Size> {
  var starts = List<Size>(), at = 0
  while at < text.size {
    starts.push(at)
    at = line_at(text, at).1
  }

  starts
}

pub fn Note.place(self, span: Span) -> Place {
  line = @line_starts.partition_point(start => start <= span.start)
  Place { path: @location.path, line, span }
}

pub fn Note.list_headings(self) -> List<Heading> {
  @headings.titles.map(title => Heading {
    level: title.level,
    title: @quote_marks.left_out_of(title.span, @text),
    place: @place(title.span),
  })
}

pub fn Note.find_heading(self, title: Str, kind: LinkKind) -> Place? {
  claim if result is some(place) { place.path == @location.path }

  @place(try @headings.find(title, kind, @quote_marks, @text))
}
