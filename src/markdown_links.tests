// Shows each link's label and address.
fn found(text: Str) -> Text {
  links = find(text, Span { start: 0, end: text.size })
  links.map(link => "{link.label.text_in(text)}>{link.address.text_in(text)}").join(";")
}

test found {
  `[a](b "c") ![](<d e>)`  => "a>b;>d e"
  "[a\nb [c] d](e)"        => "a\nb [c] d>e"
  "[a [b](c) ] d](e)"      => "b>c"
  "[a] (b) [c](d e) f](g)" => ""

  // A label can have a picture, but only a picture's can have a link.
  "[![a](b)](c)"           => "a>b;![a](b)>c"
  "[[a](b)](c) [d](e)"     => "a>b;d>e"
  "![a [b](c)](d)"         => "b>c;a [b](c)>d"

  // A backslash escapes a bracket or a picture's mark.
  `\[a](b) [c\](d)`        => ""
  `[a\]\\](b)`             => `a\]\\>b`
  `[\![a](b)](c)`          => "a>b"

  // Code hides what starts in it, and so does an address or a title.
  "[`]` a](b) `[c](d)`"    => "`]` a>b"
  "[a`](b)`"               => ""
  "<code>[a](b)</code>"    => ""
  "[a](b`) [c](d '`')"     => "a>b`;c>d"
  "[a](b '[c](d)')"        => "a>b"

  // Double brackets come first.
  "[[1]](a) ![[b]](c)"     => ""
  "[see [[a]]](b)"         => "see [[a]]>b"
  "[[a|[b](c) ]]"          => ""
}

test "a link's depth counts the pictures around it, and not other brackets" {
  text = "![ [ ![ [a](b) ](c) ] ](d) [e](f)"
  expect find(text, Span { start: 0, end: text.size }).map(link => link.depth) == [2, 1, 0, 0]
}
