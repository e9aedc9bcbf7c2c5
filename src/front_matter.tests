fn aliases(yaml: Str) -> Text { read("---\n{yaml}\n---\nbody").aliases.join(";") }

test aliases {
  "aliases: [a, b c]"                            => "a;b c"
  "aliases: [\n  a,  # one, two\n  b\n]\nx: y"   => "a;b"
  "aliases: [\n  a  # one, two\n]"               => "a"
  "aliases:  # others\n  [a, b]"                 => "a;b"
  "aliases:\n  - a\n\n  # no\n  -\n- b # no\nx:" => "a;b"
  "tags:\n  - no\nalias: Smith, J."              => "Smith, J."
  `aliases: ["a, \"b\"", 'it''s', C#]`           => `a, "b";it's;C#`
  "aliases:\r\n  - a\r\n  - b\r"                 => "a;b"
  "aliases: []"                                  => ""
  "aliases:"                                     => ""
  "aliases"                                      => ""
  "x:\n  aliases: [no]"                          => ""
}

test "front matter has to be first, and closed" {
  expect read("\n---\naliases: a\n---") == FrontMatter { body_start: 0 }
  expect read("---\naliases: a\n") == FrontMatter { body_start: 0 }
  expect read("---\naliases: a\n...\nb") == FrontMatter { aliases: ["a"], body_start: 19 }
}

test "a byte order mark is passed over" {
  expect read("\u{feff}# a").body_start == 3
  expect read("\u{feff}---\nalias: a\n---").aliases == ["a"]
}

test "the lines of other entries are kept" {
  text = "---\nup: x\naliases:\n  - a\nsee:\n  - y\n---\n"
  expect read(text).other_lines.map(line => line.text_in(text)) == ["up: x", "see:", "  - y"]
}

test "any bytes can be the aliases" (value: List<u8>, is_list: Bool) {
  text = concat(["---\naliases: ", if is_list { "[" } else { "" }, value, "\n---"])
  expect read(text).body_start <= text.size
}
