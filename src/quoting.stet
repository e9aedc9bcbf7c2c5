// How a string is written in YAML, which decides what its quotes and backslashes mean.
pub type Quoting = bare | single | double

const white_space = ascii_set(" \t\r\n")

// Returns what to put between the quotes, for a string that's on one line.
pub fn Quoting.write(self, string: Str) -> Text {
  match self {
    :bare => string
    :single => string.replace("'", "''")
    :double => string.replace(`\`, `\\`).replace(`"`, `\"`)
  }
}

// Returns what's meant by the bytes between the quotes. Lines are joined with a space.
pub fn Quoting.read(self, written: [u8]) -> Text {
  var string = List<u8>(), at = 0
  while at < written.size {
    decreases written.size - at

    match written[at..] {
      ['\r' | '\n', ..] => {
        string.truncate(string.trim_end().size)
        string.push(' ')
        at = written.skip(at + 1, white_space)
      }
      ['\'', '\'', ..] if self is :single => {
        string.push('\'')
        at += 2
      }
      ['\\', '\r' | '\n', ..] if self is :double => at = written.skip(at + 1, white_space)
      ['\\', ..] if self is :double and escape_at(written[at..]) is some((c, size)) => {
        string.extend("{c}")
        at += size
      }
      else => {
        string.push(written[at])
        at += 1
      }
    }
  }

  string.into_text_lossy()
}

// Returns the character of the escape that `text` starts with, and the escape's size. Those for the
// rarer control characters are left as they're written.
fn escape_at(text: [u8]) -> (Char, Size)? {
  claim if result is some((_, size)) { 2 <= size <= text.size }

  letter = try text.get(1)
  size = match letter {
    '"' | '\\' | '/' | ' ' => return (Char(letter), 2)
    't' => return ('\t', 2)
    'n' => return ('\n', 2)
    '_' => return ('\u{a0}', 2)
    'x' => 4
    'u' => 6
    'U' => 10
    else => return none
  }

  number = try (try text.slice(2, size)).parse_digits(16)
  (try Char.of(try u32.of(number)), size)
}
