// A quote's `>` is no part of a title that wraps in it.

import linkednotes { Index, Place, Span }
import random
import ./helpers { index_with }
import ./samples { pick }

test "a mention can wrap in a quote, but not over a blank line" {
  expect index_with("> the big\n> plan\n", ["Big plan.md"]).unlinked_mentions("Big plan.md")
    == [Place { path: "a.md", line: 1, span: Span { start: 6, end: 16 } }]
  expect index_with("> the big\n>\n> plan\n", ["Big plan.md"]).unlinked_mentions("Big plan.md")
    == []
}

test "an underlined heading can wrap in a quote" {
  expect index_with("> Big\n> plan\n> ===\n").resolve("b.md", "a#Big plan")
    is :heading(Place { line: 1, .. })
}

// A `>` that's indented by four spaces, or isn't at the start of its line, is text.
const lines = [
  "Big", "big", "plan", "plan big", "big >", "    > plan", "===", "---", "", "`big", "# Big",
]

// Gives each mention's lines, and each heading's line and title.
fn titles_in(text: Str) -> List<Text> {
  index = index_with(text, ["Big plan.md"])
  mentions = index.unlinked_mentions("Big plan.md").map(place => {
    "{place.line} to {place.line + text[place.span.start..place.span.end].count("\n")}"
  })

  mentions + index.headings("a.md").map(heading => {
    reached = index.resolve("a.md", "#{heading.title}")
    "{heading.place.line}: {heading.title.words().list().join(" ")} {reached is :heading(_)}"
  })
}

test "a note has the same mentions and headings in a quote as outside it" (seed: u32) {
  var rng = random.new(seed)
  (start, margin) = [
    ("> ", "> "),
    (">> ", "> > "),
    ("- > ", "  > "),
    ("> 1. ", ">    "),
    ("[^1]: > ", "\t> "),
  ][rng.below(5)]
  line_break = pick(edit rng, ["\n", "\r\n"])
  body: List<Text> = ["a"] + List.filled_by(rng.below(12), _ => pick(edit rng, lines))
  expect titles_in(start + body.join(line_break + margin)) == titles_in(body.join(line_break))
}

test "a heading that wraps in a quote has the title and the web form that it has outside" {
  index = index_with("> Big\n> plan\n> ===\n\n[](#bigplan) [](#big-plan)")
  expect index.headings("a.md").map(heading => heading.title) == ["Big\nplan"]

  // The second is the web form of its text as it's written.
  expect index.broken_links() == []
}
