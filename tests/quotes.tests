// A quote's `>` is no part of a title that wraps in it.

import linkednotes { Index, Place, Span }
import ./helpers { files_of, index_of }

fn index_with(text: Str) -> Index { index_of(files_of([("Big plan.md", ""), ("a.md", text)])) }

test "a mention can wrap in a quote, but not over a blank line" {
  expect index_with("> the big\n> plan\n").unlinked_mentions("Big plan.md")
    == [Place { path: "a.md", line: 1, span: Span { start: 6, end: 16 } }]
  expect index_with("> the big\n>\n> plan\n").unlinked_mentions("Big plan.md") == []
}

test "so can an underlined heading" {
  expect index_with("> Big\n> plan\n> ===\n").resolve("b.md", "a#Big plan")
    is :heading(Place { line: 1, .. })
}
