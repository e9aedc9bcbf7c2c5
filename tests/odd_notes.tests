// Odd notes, on which two parts of the library that look alike have to differ, or have to agree.

import linkednotes { Span }
import ./helpers { index_of, index_with, links_of, renamed }

test "a cover's key is all that's before the first colon with a blank after it" {
  text = "---\ncover:x: cat.png\ncover:cat.png\nimage:\tcat.png\n---\n"
  files = [("cat.png", ""), ("a.md", text)]
  expect index_of(files).links("a.md").map(link => (link.kind, link.place.line)) == [(:cover, 4)]
  expect renamed(files, "cat.png", "dog.png").get("a.md")
    == "---\ncover:x: cat.png\ncover:cat.png\nimage:\tdog.png\n---\n"
}

test "a bracket that's never closed hides no later link, alias or cover" {
  text = "---\ntags: [draft\nup: \"[[Old]]\"\naliases: [Voyage]\ncover: cat.png\n---\n"
  files = [("cat.png", ""), ("Old.md", ""), ("a.md", text)]
  index = index_of(files)
  expect index.aliases("a.md") == ["Voyage"]
  expect index.links("a.md").map(link => (link.kind, link.place.line))
    == [(:double_bracket, 3), (:cover, 5)]
  expect renamed(files, "Old.md", `A "b".md`).get("a.md") == text.replace("[[Old]]", `[[A \"b\"]]`)
}

test "front matter can have a byte order mark, lone CRs, an indent and a key in quotes" {
  text = "\u{feff}---\r  \"image\" : 'cat.png' # [[Old]]\r  alias: Voyage\r...\r# Top\r"
  files = [("cat.png", ""), ("Old.md", ""), ("a.md", text)]
  index = index_of(files)
  expect index.aliases("a.md") == ["Voyage"]
  expect index.headings("a.md").map(it => (it.title, it.place.line)) == [("Top", 5)]
  expect index.links("a.md").map(link => (link.kind, link.place.line, link.label, link.destination))
    == [(:cover, 2, "image", :note("cat.png")), (:double_bracket, 2, none, :note("Old.md"))]
  expect renamed(files, "cat.png", "Bob's.png").get("a.md")
    == text.replace("'cat.png'", "'Bob''s.png'")
}

test "a path that only looks like a number is read as a cover, but is written with a ./" {
  files = [("1.2.3", ""), ("a.md", "---\ncover: 1.2.3\n---\n")]
  expect index_of(files).links("a.md").map(link => (link.kind, link.destination))
    == [(:cover, :note("1.2.3"))]
  expect renamed(files, "1.2.3", "4.5.6").get("a.md") == "---\ncover: ./4.5.6\n---\n"
}

test "a heading that wraps in a quote has both web forms, among few headings or many" {
  more = "# H\n".repeat(each(0, 15, 16))
  links = links_of("> Next\n> steps\n> ---\n\n[a](#nextsteps) [b](#next-steps)\n{more}")
  expect links.map(link => link.destination is :heading(place) and place.line == 1) == [true, true]
}

test "a > that's indented too far for a quote is dropped from a label, but splits a mention" {
  index = index_with("[big\n    > plan](cat.png) big\n    > plan\n", ["cat.png", "Big plan.md"])
  expect index.links("a.md").map(link => link.label) == ["big\nplan"]
  expect index.unlinked_mentions("Big plan.md") == []
}

test "a definition's use can hold a mention, but a link with a space in its address can't" {
  index = index_with("[the plan](my Plan.md) [Plan][p]\n\n[p]: Plan.md\n", ["Plan.md"])
  expect index.links("a.md").map(link => (link.label, link.place.line)) == [("p", 3)]
  expect index.unlinked_mentions("Plan.md").map(place => place.span)
    == [Span { start: 24, end: 28 }]
}

test "stray quotes or blanks can be around the aliases' key, but not a cover's" {
  (before, after) = each(("'", "\""), ("\" ", "\""), ("''", "''"))
  text = "---\n{before}alias{after}: Voyage\n{before}cover{after}: cat.png\n---\n"
  expect index_with(text).aliases("a.md") == ["Voyage"] and links_of(text) == []
}

test "a first key that's right of the margin can have aliases, but no cover" {
  expect index_with("---\n  alias: Voyage\na: b\n---\n").aliases("a.md") == ["Voyage"]
  expect links_of("---\n  cover: cat.png\na: b\n---\n") == []
}
