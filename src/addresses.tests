// Shows an address's path and heading, or "-" if it isn't indexed.
fn parts(text: Str) -> Text {
  (path, heading) = split(text, Span { start: 0, end: text.size }) else return "-"
  "{decode(path.of(text))};{heading.map(span => decode(span.of(text))) else "-"}"
}

test parts {
  "../my%20plan.md?raw=1#a%20b" => "../my plan.md;a b"
  "a#b?c#d/"                    => "a;b?c#d/"
  "#b"                          => ";b"
  "?b"                          => ";-"

  // Backslashes are read before the split, and `%XX` after it, just once.
  `a\(b\).md\#c\_d`             => "a(b).md;c_d"
  `a\\#b`                       => `a\;b`
  `a\b\`                        => `a\b\;-`
  "C%23%3f%2520"                => "C#?%20;-"
  "100%.md%2%+1%"               => "100%.md%2%+1%;-"
  "caf%C3%A9%FF"                => "café\u{fffd};-"
  "a+b&amp;c"                   => "a+b&amp;c;-"

  // These only look as if they had a scheme.
  "a%3Ab.md"                    => "a:b.md;-"
  "./a:b.md"                    => "./a:b.md;-"
  "10:30.md"                    => "10:30.md;-"
  "a#b:c"                       => "a;b:c"
}

test "an address that's empty, is elsewhere or names a folder isn't indexed" {
  expect parts(each("", "https://a.org/b.md", "mailto:b.md", `X-y+1.z\:b`, "//b.md")) == "-"
  expect parts(each("/", "work/", "work/#a", "work/?a")) == "-"
}

test encode {
  "../a-b_c~/Café (v2).md", false => "../a-b_c~/Café%20%28v2%29.md"
  "Café (v2).md", true            => "Café %28v2%29.md"
  "C#:100%?<\\>\t\u{7f}", true    => "C%23%3A100%25%3F%3C%5C%3E%09%7F"
}

test "any path that's written is read back" (name: Text, is_between_angles: Bool) {
  path = "a{name}z"
  expect parts(encode(path, is_between_angles)) == "{path};-"
}
