// Shows a paragraph as its text, and a heading with its level in front.
fn outline(text: Str) -> List<Text> {
  read(text, 0).blocks.map(block => match block.kind {
    :paragraph => block.span.text_in(text)
    :heading(level) => "h{level} {block.span.text_in(text)}"
  })
}

test "blank lines and rules end a paragraph, with any kind of line break" {
  expect outline("a\nb\n\nc\n***\nd") == ["a\nb", "c", "d"]
  expect outline("a\r\nb\r\n\r\nc\r\rd") == ["a\r\nb", "c", "d"]
  expect outline("- - -\n* * *") == []
}

test "headings are marked by hashes or underlined" {
  expect outline("# One\n### Three ##\n## C#\n#") == ["h1 One", "h3 Three", "h2 C#", "h1 "]
  expect outline("One\n===\nTwo\n-") == ["h1 One", "h2 Two"]
  expect outline("> # Quoted\n- ## Listed") == ["h1 Quoted", "h2 Listed"]
  expect outline("#tag\n\n####### seven") == ["#tag", "####### seven"]
  expect outline("- item\n---") == ["item"]
}

test "a fence hides its lines until one that's at least as long" {
  expect outline("a\n```js\n# no\n```\nb") == ["a", "b"]
  expect outline("````\n```\nno\n~~~~\n```` no\n    ````\n`````\nb") == ["b"]
  expect outline("~~~\nnever closed") == []
  expect outline("```a``` b") == ["```a``` b"]
}

test "a fence is only closed by its own kind of mark" {
  expect outline("```\n~~~\nno\n```\na") == ["a"]
  expect outline("~~~\n```\nno\n~~~\na") == ["a"]
}

test "a fence ends with the quote or the list item that it's in" {
  expect outline("> ```\n> no\nyes") == ["yes"]
  expect outline("> ```\n\n> yes") == ["yes"]
  expect outline("- ```\n  no\n\n  no\n- yes") == ["yes"]
  expect outline("1. a\n\t- b\n\t  ```\n\t  no\n\t  ```\n\t  c") == ["a", "b", "c"]
  expect outline("```\n> ```\nno") == []
}

test "an indented line is code unless a list or a paragraph explains it" {
  expect outline("a\n\n    no\n\tno\nb") == ["a", "b"]
  expect outline("a\n    b") == ["a\n    b"]
  expect outline("- a\n\t- b\n\t\t- c\n\n    d") == ["a", "b", "c", "d"]
  expect outline("- a\n\n      no") == ["a"]
  expect outline("-     no\n\n>     no") == []
}

test "an empty list item only takes in the very next line" {
  expect outline("-\n    a") == ["a"]
  expect outline("-\n\n    no") == []
}

test "a paragraph goes on without its quote's mark, and past a number that isn't 1" {
  expect outline("> a\nb") == ["a\nb"]
  expect outline("in\n1984. it\n1. one\n2. two") == ["in\n1984. it", "one", "two"]
}

test "a footnote has the lines that are indented under it, and those that go on its paragraph" {
  expect outline("[^1]: a\nb\n\n\n\tc\n\n\t\tno\n\n   d\n\n    no") == ["[^1]: ", "a\nb", "c", "d"]
  expect outline("[^1]:\n\n    a\n[^2]:      b") == ["[^1]:", "a", "[^2]:      ", "b"]
  expect outline("> [^1]: a\n>\n>     b\n\n    no") == ["[^1]: ", "a", "b"]
}

test "only a whole label that starts a line, outside code, opens a footnote" {
  start = each("[^]:", "[^1]", "[^1] :", "[1]:", "[^[[a]]]:", "a [^1]:", "\\[^1]:")
  expect outline("{start} a\n\n    no") == ["{start} a"]
  expect outline(each("    [^1]: no", "```\n[^1]: no\n```") + "\n\n    no") == []
}

test "a <pre> hides all up to its end, and what's after that on the line is a paragraph" {
  expect outline("a\n<pre>\n```\n\n</pre> # b\nc") == ["a", " # b\nc"]
  expect outline("<div>\n    <pre>no</pre>\n\n    <pre>\n\nb</pre>") == ["<div>", "b</pre>"]
  expect outline("- <pre>\nno\n</pre>\n\n    a") == ["a"]
}

test "a backtick only hides a <pre> if it's closed in the same paragraph" {
  expect outline("`a\n<pre>`\n\nb</pre>") == ["`a\n<pre>`", "b</pre>"]
  expect outline("`a\n<pre>\n{each("", "-", "# ")}\n`</pre>") == ["`a"]
}

test "each row of a table is a block" {
  expect outline("| a |\n|---|\n| b |") == ["| a |", "|---|", "| b |"]
  expect outline("a\nb\nc | d\n:-|--\ne | f\ng") == ["a\nb", "c | d", ":-|--", "e | f", "g"]
  expect outline("a\n|-|\nb") == ["a\n|-|\nb"]
  expect outline("| a |\n|-|\n    | b |\n\n    no") == ["| a |", "|-|", "| b |"]
  expect outline("> | a |\n> |-|\nb\nc") == ["| a |", "|-|", "b\nc"]
}

test "a bar makes no table without a divider, so code can go on to a line that starts with one" {
  expect outline("`cat x\n| grep [[y]]`") == ["`cat x\n| grep [[y]]`"]
}

test "blocks are in order and inside any text" (text: List<u8>) {
  var end = 0
  for block in read(text, 0).blocks {
    expect end <= block.span.start and block.span.end <= text.size
    end = block.span.end
  }
}
