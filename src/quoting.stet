// Reads and writes the strings that a link's name can be in.

import ./byte_sets { line_break, white_space }
import ./yaml_numbers { could_be_number_or_time, is_false_date }

// How a string is written, which decides what it can hold and what its quotes and backslashes mean.
pub type Quoting =
  | bare   // Outside YAML.
  | plain  // In YAML, with no quotes.
  | block  // In YAML, under a `|` or a `>`, or in a comment.
  | single
  | double

const never_plain = ascii_set(":?\{}\t")
const never_first = ascii_set("!\"%&'*-<=>@")
const indicator = ascii_set(" !\"#%&'*,>@[]`\{|}")

// Returns what to write for a string that's on one line, or none if YAML can't hold it this way.
pub fn Quoting.write(self, string: Str) -> Text? {
  match self {
    :bare => string
    :double => escaped(string)
    _ if string.chars.any(c => needs_escape(c)) => none
    :single => string.replace("'", "''")
    :block => string
    :plain => if can_be_plain(string) { string } else { none }
  }
}

// Does the same for a path with a `.` in it that's all of a key's value.
pub fn Quoting.write_value(self, path: Str) -> Text? {
  claim if result is some(written) { is_one_line(written) }

  written = match self {
    :double => escaped(path).replace("\r", `\u000d`).replace("\n", `\n`)
    :plain if can_be_plain_value(path) => try Quoting.block.write(path)
    :plain => return none
    else => try @write(path)
  }

  if written.find_in(line_break) is none { written } else { none }
}

pub spec fn is_one_line(text: [u8]) -> Bool {
  every byte in text { byte is not '\r' | '\n' }
}

fn escaped(string: Str) -> Text {
  var written = ""
  for c in string.chars {
    if c is '\\' | '"' { written.push('\\') }
    if needs_escape(c) { written.add("\\u{Int(c).hex(4)}") } else { written.push_char(c) }
  }

  written
}

// Readers of YAML refuse these characters, or take them for line breaks.
fn needs_escape(c: Char) -> Bool {
  c is '\u{0}'..='\u{1f}' and c is not '\t' | '\r' | '\n'
    or c is '\u{7f}'..='\u{9f}' | '\u{2028}' | '\u{2029}' | '\u{feff}' | '\u{fffe}' | '\u{ffff}'
}

// To YAML, `[[a, b]]` is a list in a list, so each piece between commas has to be a value by
// itself. What's safe there is also safe in the middle of a sentence.
fn can_be_plain(name: Str) -> Bool {
  name.find_in(never_plain) is none and name.split(',').all(piece => {
    value = piece.trim()
    value.get(0) is some(first) and not never_first.has(first) and not is_false_date(value)
  })
}

fn can_be_plain_value(path: Str) -> Bool {
  first = path.get(0) else return false
  not indicator.has(first)
    and not (first is '-' | '?' and path.get(1) == ' ')
    and path.bytes.last() is not some(' ' | ':')
    and not (path.contains(": ") or path.contains(" #") or path.has('\t'))
    and not could_be_number_or_time(path)
}

// Returns what's meant by the bytes between the quotes. Lines are joined with a space.
pub fn Quoting.read(self, written: [u8]) -> Text {
  var string = List<u8>(), at = 0
  while at < written.size {
    decreases written.size - at

    match written[at..] {
      ['\r' | '\n', ..] => {
        string.truncate(string.trim_end().size)
        string.push(' ')
        at = written.skip(at + 1, white_space)
      }
      ['\'', '\'', ..] if self is :single => {
        string.push('\'')
        at += 2
      }
      ['\\', '\r' | '\n', ..] if self is :double => at = written.skip(at + 1, white_space)
      ['\\', ..] if self is :double and escape_at(written[at..]) is some((c, size)) => {
        string.extend("{c}")
        at += size
      }
      else => {
        string.push(written[at])
        at += 1
      }
    }
  }

  string.into_text_lossy()
}

// Returns the character of the escape that `text` starts with, and the escape's size. Those for the
// rarer control characters are left as they're written.
fn escape_at(text: [u8]) -> (Char, Size)? {
  claim if result is some((_, size)) { 2 <= size <= text.size }

  letter = try text.get(1)
  size = match letter {
    '"' | '\\' | '/' | ' ' => return (Char(letter), 2)
    't' => return ('\t', 2)
    'n' => return ('\n', 2)
    '_' => return ('\u{a0}', 2)
    'x' => 4
    'u' => 6
    'U' => 10
    else => return none
  }

  number = try (try text.slice(2, size)).parse_digits(16)
  (try Char.of(try u32.of(number)), size)
}
