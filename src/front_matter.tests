fn aliases(yaml: Str) -> Text { read("---\n{yaml}\n---\nbody").aliases.join(";") }

test aliases {
  "aliases: [a, b c]"                            => "a;b c"
  "aliases: [\n  a,  # one, two\n  b\n]\nx: y"   => "a;b"
  "aliases: [\n  a  # one, two\n]"               => "a"
  "aliases:  # others\n  [a, b]"                 => "a;b"
  "aliases:\n  - a\n\n  # no\n  -\n- b # no\nx:" => "a;b"
  "tags:\n  - no\nalias: Smith, J."              => "Smith, J."
  `aliases: ["a, \"b\"", 'it''s', C#]`           => `a, "b";it's;C#`
  "aliases:\r\n  - a\r\n  - b\r"                 => "a;b"
  "aliases: []"                                  => ""
  "aliases:"                                     => ""
  "aliases"                                      => ""
  "x:\n  aliases: [no]"                          => ""
}

test "an alias can be wrapped or escaped, as a program that writes YAML would do" {
  expect aliases("aliases:\n- a long\n  title\n- b") == "a long title;b"
  expect aliases("aliases:\n  - >-\n    a long\n    title") == "a long title"
  expect aliases(`aliases: ["Caf\xE9", "\U0001F331"]`) == "Café;🌱"
}

test "null is no alias, unless it's quoted" {
  expect aliases(each("aliases: null", "aliases: ~", "aliases:\n  - null")) == ""
  expect aliases("aliases: 'null'") == "null"
}

test "a note can have both keys, and a key can be quoted" {
  expect aliases("aliases: [a]\nalias: b") == "a;b"
  expect aliases("alias: a\naliases: [b, c]") == "a;b;c"
  expect aliases(`"aliases": [a]`) == "a"
}

test "front matter has to be first, and closed" {
  expect read("\n---\naliases: a\n---") == FrontMatter { body_start: 0 }
  expect read("---\naliases: a\n") == FrontMatter { body_start: 0 }
  expect read("---\naliases: a\n...\nb") == FrontMatter { aliases: ["a"], body_start: 19 }
}

test "what can only be Markdown isn't front matter" {
  text = each("text", "# Title", "See [[a: b]]", "a: b\n```", "a: b\n> c", "a: b\n<pre>")
  expect read("---\n{text}\n---\n") == FrontMatter { body_start: 0 }
  expect aliases("# comment\n\nalias: a\nstray text") == "a"
}

test "JSON's keys need no space" { expect read("---\n\{\"a\":1}\n---\n").body_start == 16 }

test "a byte order mark is passed over" {
  expect read("\u{feff}# a").body_start == 3
  expect read("\u{feff}---\nalias: a\n---").aliases == ["a"]
}

test "each line of an entry is searched for links, unless it's among the aliases" {
  text = "---\nup: x\naliases:\n  - a\nsee:\n  - y\n---\n"
  expect read(text).passages.map(line => line.text_in(text)) == ["up: x", "see:", "  - y"]
}

test "any bytes can be the aliases" (value: List<u8>, is_list: Bool) {
  text = concat(["---\naliases: ", if is_list { "[" } else { "" }, value, "\n---"])
  expect read(text).body_start <= text.size
}
