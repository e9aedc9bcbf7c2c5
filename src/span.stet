import ./byte_sets { line_break }

// A range of a note's bytes, from `start` up to but not including `end`.
pub data Span { start: Size, end: Size } where start <= end

pub fn Span.size(self) -> Size { @end - @start }

// Returns the part of this span between two positions that count from its start.
pub fn Span.part(self, start: Size, end: Size) -> Span {
  require start <= end <= @size()

  Span { start: @start + start, end: @start + end }
}

// Returns the span from the start of this one to the end of a later one.
pub fn Span.through(self, later: Span) -> Span {
  require @start <= later.end

  Span { start: @start, end: later.end }
}

pub fn Span.of(self, text: [u8]) -> [u8] {
  require @end <= text.size

  text[@start..@end]
}

// Returns the span's bytes as text, with U+FFFD for any that aren't UTF-8.
pub fn Span.text_in(self, text: [u8]) -> Text {
  require @end <= text.size

  @of(text).utf8_lossy()
}

// Returns what's before the first `mark`, and what's after it if there is one.
pub fn Span.cut(self, text: [u8], mark: u8) -> (Span, Span?) {
  require @end <= text.size

  at = @of(text).find(mark) else return (self, none)
  (@part(0, at), @part(at + 1, @size()))
}

// Returns the span without the blanks at its ends.
pub fn Span.trim(self, text: [u8]) -> Span {
  require @end <= text.size
  claim @start <= result.start and result.end <= @end
  claim every i in @start..result.start { text[i].is_space() }

  kept = @of(text).trim_end()
  @part(kept.size - kept.trim_start().size, kept.size)
}

// Returns the line that begins at `start`, without its LF, CR or CR LF, and where the next begins.
pub fn line_at(text: [u8], start: Size) -> (Span, Size) {
  require start < text.size
  claim result.0.start == start and result.0.end <= result.1 and start < result.1 <= text.size

  end = start + text[start..].find_in_or_end(line_break)
  if end == text.size { return (Span { start, end }, end) }

  is_pair = text[end] == '\r' and text.get(end + 1) == '\n'
  (Span { start, end }, if is_pair { end + 2 } else { end + 1 })
}

pub fn Span.lines(self, text: [u8]) -> List<Span> {
  require @end <= text.size
  claim every line in result { line.end <= @end }

  var lines = List<Span>(), at = @start
  while at < @end {
    (line, next) = line_at(text[..@end], at)
    lines.push(line)
    at = next
  }

  lines
}

// Drops all of the spans from `end` on.
pub fn cut_back(edit spans: List<Span>, end: Size) {
  claim every span in spans {
    any before in old spans { span.end <= before.end }
  }

  spans.truncate(spans.partition_point(span => span.start < end))
  if spans.pop() is some(last) { spans.push(last.part(0, min(last.size(), end - last.start))) }
}
