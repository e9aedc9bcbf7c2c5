fn scan_all(text: [u8]) -> Found {
  var found = Found {}
  found.prose = found.scan(text, Span { start: 0, end: text.size }).filter(it => it.size() > 0)
  found
}

fn shown(span: Span?, text: Str) -> Text { span.map(it => it.text_in(text)) else "-" }
fn names(text: Str) -> List<Text> { scan_all(text).links.map(link => shown(link.name, text)) }

// Shows the first link's name, heading and label.
fn parts(text: Str) -> Text {
  link = scan_all(text).links[0]
  [shown(link.name, text), shown(link.heading, text), shown(link.label, text)].join(";")
}

test parts {
  "[[a]]"                => "a;-;-"
  "![[ a b # c | d ]]"   => "a b;c;d"
  "[[#c]]"               => ";c;-"
  "[[a|b#c|d]]"          => "a;-;b#c|d"
  "[[a#C# tips]]"        => "a;C# tips;-"
  "[[a\\|b]]"            => "a;-;b"
  "[[a#b\\|c]]"          => "a;b;c"
  "[[a#`f()`|see [1] ]]" => "a;`f()`;see [1]"
}

test "brackets that name nothing, or don't close on their line, aren't a link" {
  expect names("[[]] [[ ]] [[|a]] [a] [[a] [[a\nb]] [[a[0] b]] [[a") == []
}

test "the innermost brackets make the link" {
  expect names("[[[a]]] [[no [[b]] ]] [[no|[[c]]]]") == ["a", "b", "c"]
}

test "a backslash escapes a bracket, a backtick or a backslash" {
  expect names("\\[[no]] \\\\[[a]] \\`[[b]]`") == ["a", "b"]
}

test "code ends at a row of as many backticks, even on a later line" {
  expect names("`[[no]]` [[a]] ``x ` [[no]]\n[[no]]`` [[b]]") == ["a", "b"]
  expect names("`no\\` [[a]] `") == ["a"]
  expect names("[[no `]]` [[a]]") == ["a"]
}

test "backticks that are never closed quote nothing" {
  expect names("`` [[a]] ` [[b]] ```") == ["a", "b"]
}

test "a tag that's never finished opens no code" {
  expect names(each("<code [[a]] </code>", "<code </code> [[a]] </code>", "<code '> [[a]] </code>"))
    == ["a"]
}

test "a name can't close code that was left open before its link" {
  expect not can_be_name(each("a</code>", "a</PRE >")) and can_be_name(each("<code>", "a</b>"))
}

test "prose is what's left between links and code" {
  text = "a [[b]] c `d`[[e]] [f]"
  expect scan_all(text).prose.map(span => shown(span, text)) == ["a ", " c ", " [f]"]
}

test "a name that can be written is read back" (name: List<u8>, has_label: Bool) {
  if not can_be_name(name) { return }
  text = concat(["[[", name, if has_label { "|x]]" } else { "]]" }])
  expect scan_all(text).links.map(link => link.name) == [Span { start: 2, end: 2 + name.size }]
}

type Piece = open | close | bracket | backtick | backslash | bar | hash | word | space | newline
const spellings = ["[[", "]]", "[", "`", "\\", "|", "#", "a", " ", "\n"]

test "links never overlap, and each name is inside its brackets" (pieces: List<Piece>) {
  text = pieces.map(piece => spellings[Int(piece)]).join("")
  var end = 0
  for link in scan_all(text).links {
    expect end <= link.span.start
    expect link.span.of(text).starts_with("[[") and link.span.of(text).ends_with("]]")
    expect link.span.start + 2 <= link.name.start and link.name.end <= link.span.end - 2
    end = link.span.end
  }
}
