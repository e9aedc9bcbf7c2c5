// Finds the two kinds of HTML element that quote code, and the HTML that a definition can follow.
// All other HTML is plain text.
//
// A `<code>` or a `<pre>` is read loosely, so that sloppy attributes don't turn code into links.
// That's why this doesn't use tags.stet, which keeps to CommonMark's grammar.

pub type Kind = code | pre

// The elements of one kind in a text. With the place of the last end tag, one that's never closed
// costs no search, so a text that's full of them doesn't take quadratic time.
pub type Elements { kind: Kind, last_end_tag: Size }

// Only the elements from `start` on will be asked about.
pub fn Elements.new(kind: Kind, text: [u8], start: Size) -> Elements {
  var at = start, last_end_tag: Size = 0
  while end_tag_after(kind, text, at) is some((tag_start, _)) {
    decreases text.size - at

    (at, last_end_tag) = (tag_start + 1, tag_start)
  }

  Elements { kind, last_end_tag }
}

// Returns the end of the start tag that's at `at`, if there's one and it's closed later.
pub fn Elements.inside(self, text: [u8], at: Size) -> Size? {
  require at <= text.size

  inside = at + try code_tag_size(text[at..], "<", @kind)
  if inside <= @last_end_tag { inside } else { none }
}

// Returns the end of the element that opens at `at`, if one does.
pub fn Elements.end(self, text: [u8], at: Size) -> Size? {
  require at <= text.size
  claim if result is some(end) { at < end <= text.size }

  (try end_tag_after(@kind, text, try @inside(text, at))).1
}

pub fn starts_with_tag(text: [u8], kind: Kind) -> Bool {
  code_tag_size(text, "<", kind) is not none
}

// Returns true if this text, put among others, could close an element that was left open.
pub fn could_close(text: [u8]) -> Bool {
  text.contains("</") and Kind.all.any(kind => text.lower_ascii().contains("</{kind.name}"))
}

// HTML that runs from the start of a line to its own end, even over blank lines.
pub table Raw | start: Str | end: Str {
  comment     | "<!--"     | "-->"
  script      | "<script"  | "</script>"
  style       | "<style"   | "</style>"
}

// Returns the kind that `line` starts with, in any case.
pub fn raw_at(line: [u8]) -> Raw? {
  if line.first() != '<' { return none }
  Raw.all.first_where(
    raw => line.starts_with_no_case_ascii(raw.start)
      and (raw is :comment or line.get(raw.start.size) is none | some(' ' | '\t' | '>'))
  )
}

pub fn Raw.ends_in(self, text: [u8]) -> Bool { text.has('>') and text.lower_ascii().contains(@end) }

// Returns where the first end tag from `start` on starts and ends.
fn end_tag_after(kind: Kind, text: [u8], start: Size) -> (Size, Size)? {
  claim if result is some((at, end)) { start <= at < end <= text.size }

  var at = start
  while at < text.size {
    at += text[at..].find_or_end('<')
    if code_tag_size(text[at..], "</", kind) is some(size) { return (at, at + size) }
    at += 1
  }

  none
}

// Returns the size of the tag that `text` starts with, in any case and with any attributes.
fn code_tag_size(text: [u8], opening: Str, kind: Kind) -> Size? {
  claim if result is some(size) { 1 <= size <= text.size }

  if not (try text.strip_prefix(opening)).starts_with_no_case_ascii(kind.name) { return none }
  var at = opening.size + kind.name.size
  if text.get(at) is some(next) and next != '>' and not next.is_space() { return none }

  // A tag that's never finished stops at the next tag or link.
  while at < text.size {
    match text[at] {
      '>' => return at + 1
      '<' | '[' => return none
      '"' | '\'' => at += 2 + try text[at + 1..].find(text[at])
      else => at += 1
    }
  }

  none
}
