fn swap_in(start: Size, old_text: Str, new_text: Str) -> Edit {
  Edit { span: Span { start, end: start + old_text.size }, old_text: copy old_text.bytes, new_text }
}

test "each edit's position is in the original text" {
  expect apply("[[a]] é [[bb]]", [swap_in(2, "a", "long"), swap_in(11, "bb", "c")])
    == "[[long]] é [[c]]".bytes
  expect apply("same", []) == "same".bytes
}

test "edits are refused if the text has moved or shrunk, or they're out of order" {
  expect apply(each(" [[a]]", "[["), [swap_in(2, "a", "b")]) fails :stale_edits
  expect apply("ab", [swap_in(1, "b", "x"), swap_in(0, "a", "y")]) fails :stale_edits
}
