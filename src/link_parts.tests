// Shows the address and then what's left of the text, or "-" if it doesn't start with one.
fn address_and_rest(text: Str) -> Text {
  var dead_ends = DeadEnds()
  (address, end) = in_parentheses(text, 0, edit dead_ends) else return "-"
  "{address.text_in(text)};{text[end..]}"
}

test address_and_rest {
  "(a.md) b)"            => "a.md; b)"
  "()"                   => ";"
  "( <> )"               => ";"
  "(<a (b.md>)"          => "a (b.md;"
  `(<a\>b>)`             => `a\>b;`
  "(a(b(c))d))"          => "a(b(c))d;)"
  `(a\(b\\)`             => `a\(b\\;`
  `("a")`                => `"a";`
  `(a "b) \" 'c'")`      => "a;"
  "(a\t'b\nc' )"         => "a;"
  `(a (b\)))`            => "a;"
  "(\r\n>  a\n> 'b'\r)"  => "a;"
  "(a\u{a0}'b')"         => "a\u{a0}'b';"
  `(a[1] "see [[b]]") c` => "a[1]; c"
}

test "an address has no blank or stray mark, and nothing but a title follows it" {
  expect address_and_rest(each(" (a)", "(a", "(a b)", `(a\ b)`, "(a\u{1}b)", "(a(b)")) == "-"
  expect address_and_rest(each("(<a)", "(<a\nb>)", "(<a<b>)", "(<a>b)", `(<a\>)`)) == "-"
  expect address_and_rest(each(`(<a>"b")`, `(a "b"c")`, "(a (b(c)))", "(a 'b)", "(a 'b' 'c')"))
    == "-"
}

test "a double-bracket link can't be in an address, or run out of a title" {
  expect address_and_rest(each("([[a]])", "(<[[a]]>)", "(a#[[b)]]", `(a "[[b")]]`)) == "-"
}

type Piece = open | close | backslash | word | space | link
const spellings = ["(", ")", "\\", "a", " ", "[[a]]"]

test "what's remembered of dead ends changes no answer" (pieces: List<Piece>) {
  text = pieces.map(piece => spellings[Int(piece)]).join("")
  var known = DeadEnds()
  for start in 0..text.size {
    var fresh = DeadEnds()
    expect in_parentheses(text, start, edit known) == in_parentheses(text, start, edit fresh)
  }
}
