fn find_all(text: Str) -> List<Written> {
  block = Block { kind: :paragraph, span: Span { start: 0, end: text.size }, can_define: true }
  find(text, block, Set.of(ids_in(text, block)))
}

// Shows each link's label and address.
fn found(text: Str) -> Text {
  find_all(text).map(link => "{link.label.text_in(text)}>{link.address.text_in(text)}").join(";")
}

test found {
  `[a](b "c") ![](<d e>)`  => "a>b;>d e"
  "[a\nb [c] d](e)"        => "a\nb [c] d>e"
  "[a [b](c) ] d](e)"      => "b>c"
  "[a] (b) [c](d e) f](g)" => ""

  // A label can have a picture, but only a picture's can have a link.
  "[![a](b)](c)"           => "a>b;![a](b)>c"
  "[[a](b)](c) [d](e)"     => "a>b;d>e"
  "![a [b](c)](d)"         => "b>c;a [b](c)>d"

  // A backslash escapes a bracket or a picture's mark.
  `\[a](b) [c\](d)`        => ""
  `[a\]\\](b)`             => `a\]\\>b`
  `[\![a](b)](c)`          => "a>b"

  // Code hides what starts in it, and so does an address or a title.
  "[`]` a](b) `[c](d)`"    => "`]` a>b"
  "[a`](b)`"               => ""
  "<code>[a](b)</code>"    => ""
  "[a](b`) [c](d '`')"     => "a>b`;c>d"
  "[a](b '[c](d)')"        => "a>b"

  // A tag hides just the marks that are inside it.
  "<a b='`'> [c](d) `"     => "c>d"
  "[a <b c='](d)'>"        => ""
  "<ab:[c](d)> <e [f](g)>" => "f>g"
  "[<b c=']'>d</b>](e)"    => "<b c=']'>d</b>>e"

  // Double brackets come first.
  "[[1]](a) ![[b]](c)"     => ""
  "[see [[a]]](b)"         => "see [[a]]>b"
  "[[a|[b](c) ]]"          => ""
}

test "a link's depth counts the pictures around it, and not other brackets" {
  text = "![ [ ![ [a](b) ](c) ] ](d) [e](f)"
  expect find_all(text).map(link => link.depth) == [2, 1, 0, 0]
}

test "definitions start a paragraph, and each has its line to itself" {
  expect found("[a]:b\n> [c\\]]: <d e> 'f' \r\n[g]: h\n'[no](no)'\n[i](j)")
    == "a>b;c\\]>d e;g>h;i>j"
  expect found("[a]: b\n'[c](d)' e\n[no]: no") == "a>b;c>d"
  expect found(each("a\n[b]: c", "[a]: b c", "[a]: b 'c' d", "[a]:", "[ ]: a", "[a] : b")) == ""
  expect found(each("[^1]: a", "[[a]]: b", "[a]: [[b]]", "[{"é".repeat(1000)}]: a")) == ""
  expect find_all("[{"é".repeat(999)}]: a").size == 1
}

test "a definition that's wrapped isn't a link, but others can follow it" {
  expect found(each("[a]:\n[b](c)", "[a\nb]: c") + "\n[d]: e") == "d>e"
}

test "a definition's use takes its brackets, and can't be in a link" {
  use = each("[b][A](c)", "[b [a] c](d)", "[[b][a] ](c)", "[b [a][] ](c)", "[a][](b)")
  expect found("[a]: z\n{use}") == "a>z"
  expect found("[a]: z\n[a](b) [a][c](d) [![e][a] ](f) [g [h] ](i)")
    == "a>z;a>b;c>d;![e][a] >f;g [h] >i"
}
