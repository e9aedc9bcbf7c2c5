// Finds the text that looks like a link, though it may not be indexed as one. A title in it isn't a
// mention, since making a link of that would spoil what its writer meant. So this is looser than
// markdown_links.stet, and takes in `[a](my plan.md)` and bare web addresses.

import ./span { Span, cut_back }

const mark = ascii_set("[]()\\")

// An address holds where its link starts.
type Parenthesis = plain | address(Size)

// Takes all that looks like a `[label](address)` out of the prose of one block, even with a space
// in its address. It can span several pieces of prose, since its label can have code in it.
pub fn without_labeled_links(note: [u8], prose: [Span]) -> List<Span> {
  require every piece in prose { piece.end <= note.size }
  claim every piece in result { piece.end <= note.size }

  var kept = List<Span>(), brackets = List<Size>(), parentheses = List<Parenthesis>()
  for piece in prose {
    var start = piece.start, at = piece.start
    while at < piece.end {
      invariant start <= min(at, piece.end) and every done in kept { done.end <= note.size }

      at += note[at..piece.end].find_in_or_end(mark)
      match note[at..piece.end] {
        ['\\', ..] => at += 1
        ['[', ..] => brackets.push(at)
        ['(', ..] => parentheses.push(:plain)
        [']', ..] => if brackets.pop() is some(open)
            and at + 1 < piece.end
            and note[at + 1] == '(' {
          parentheses.push(:address(open))
          at += 1
        }
        [')', ..] => if parentheses.pop() is some(:address(open)) {
          kept.push(Span { start, end: at })
          cut_back(edit kept, open)
          start = at + 1
        }
        else => {}
      }

      at += 1
    }

    kept.push(Span { start, end: piece.end })
  }

  kept.filter(piece => piece.size() > 0)
}

// Returns the size of the `scheme://address` or `www.address` that `text` starts with, given its
// first word.
pub fn web_address_size(text: [u8], word: [u8]) -> Size? {
  require 1 <= word.size <= text.size
  claim if result is some(size) { 1 <= size <= text.size }

  is_address = match text[word.size..] {
    [':', '/', '/', ..] => word[0].is_letter()
    ['.', next, ..] => word.equals_no_case_ascii("www") and (next.is_letter() or next.is_digit())
    else => false
  }

  if not is_address { return none }

  var at = word.size
  while text.decode_char(at) is some((c, size)) and not ends_address(c) { at += size }
  at
}

// Chinese and Japanese put no space around their punctuation.
fn ends_address(c: Char) -> Bool {
  c.is_space() or c is '<' | '>' | '|' | '、' | '。' | '，' | '（' | '）' | '「' | '」'
}
