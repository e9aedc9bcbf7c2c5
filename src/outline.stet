// Reads what a note's text says, wherever the note is.

import ./blocks { Block }
import ./front_matter
import ./inlines { Found }
import ./link { Link }
import ./markdown_links
import ./quote_marks { QuoteMarks }
import ./span { Span }

// A heading's level, and where its text is.
pub data Title { level: u8, span: Span }

// The links and the titles are in order of where they start.
pub data Outline {
  aliases: List<Text>,
  links: List<Link>,
  prose: List<Span>,
  titles: List<Title>,
  quote_marks: QuoteMarks,
}

pub fn Outline.new(text: [u8]) -> Outline {
  claim every link in result.links { link.is_in(text) }
  claim every span in result.prose { span.end <= text.size }
  claim every title in result.titles { title.span.end <= text.size }
  claim result.quote_marks.are_in(text)

  front = front_matter.read(text)
  body = blocks.read(text, front.body_start, front.margin)

  // Front matter has links, but no prose.
  var found = Found {}
  for passage in front.passages { _ = found.scan(text, passage) }
  markdown_links.add_blocks(edit found, text, body.blocks)

  // Some front matter is read as Markdown too. Other programs take it for YAML, so they see none of
  // Markdown's own links there.
  front.mark_links(edit found.links, text)
  found.links.retain(link => link.kind is not :markdown or link.quoting is :bare)

  // The covers were found apart, and a Markdown link is found after the links in its label.
  found.links.extend(front.covers)
  found.links.sort_by(link => link.span.start)

  Outline {
    aliases: front.aliases,
    links: found.links,
    prose: found.prose,
    titles: titles_in(text, body.blocks),
    quote_marks: body.quote_marks,
  }
}

fn titles_in(text: [u8], all: [Block]) -> List<Title> {
  proved require every block in all { block.span.end <= text.size }
  claim every title in result { title.span.end <= text.size }

  all.filter_map(block => {
    :heading(level) = block.kind else return none
    Title { level, span: try markdown_links.title_of(text, block) }
  })
}
