import ./keys { top_level_margin }

fn paths(text: Str) -> Text {
  lines = Span { start: 0, end: text.size }.lines(text)
  mapping = Mapping(text, lines, top_level_margin(text, lines))
  find(text, mapping).map(cover => cover.read(cover.name, text)).join(";")
}

test paths {
  "cover: a.png\r\nimage : b.png\r\ncover: c.png"   => "a.png;b.png;c.png"
  "\"cover\": 'Bob''s.png'\n'image': \"\\xE9.png\"" => "Bob's.png;é.png"
  "cover: a%20b.png?c#d # e.png"                    => "a%20b.png?c#d"
  "cover: a.png # [[b]]\n\n  # c\n-d: e"            => "a.png"
  "cover: ./a:b.png\nimage: a`b`.png"               => "./a:b.png;a`b`.png"
  "# a\n  b:\n    cover: c.png\n  image: d.png"     => "d.png"
}

test "only the keys cover and image give covers, in lower case and at the top level" {
  key = each("Cover", "covers", "my image", "'cover\"", "# cover", "a:\n- image", "a: |\n  cover")
  expect paths("{key}: a.png") == ""
  expect paths(each("\{a: b,\ncover: a.png,\nc: d}", "a: \{\ncover: a.png\n}")) == ""
}

test "a value that's wrapped, or isn't on its key's line, is no cover" {
  value = each(" a.png\n  b.png", " a.png\n\n\tb", " \"a.png\n  b\"", "\n  a.png", " >\n  a.png")
  expect paths("cover:{value}") == ""
}

test "a value is no cover if it names no file here, has a link in it, or is code" {
  value = each("a.b/c", "a.b/", "''", "data:a.png", "//a/b.png", "a [[b]].png", "'`a.png`'")
  expect paths("cover: {value}") == ""
}

test "a path gets a ./ if its start would be misread" {
  path = each("@a.png", "#1.png", " a.png", "[a]/b.png", "2027.10")
  expect write(path, :plain) == "./{path}" and write(path, :single) == path

  anywhere = each("a:b.png", "`a.png`")
  expect write(anywhere, each(Quoting.plain, :single, :double)) == "./{anywhere}"
}
