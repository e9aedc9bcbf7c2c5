// Definitions such as `[id]: address`, and the lines on which they count.

import random
import ./helpers { index_of, index_with, link_names, links_of, renamed }
import ./samples { pick }

test "a definition is one link, and each address keeps its style through a rename" {
  text = "[x](Plan.md#goals \"T\") [y](<./Plan.md>) [z](/plan) [[Plan]]\n\n[p]: Plan.md\n"
  files = [("Plan.md", "# Goals"), ("a.md", text)]
  index = index_of(files)
  expect index.backlinks("Plan.md").map(link => link.label) == ["x", "y", "z", none, "p"]
  expect index.unlinked_mentions("Plan.md") == []
  expect renamed(files, "Plan.md", "work/Café (v2).md").get("a.md")
    == "[x](work/Café%20%28v2%29.md#goals \"T\") [y](<./work/Café %28v2%29.md>) "
      + "[z](/work/Café%20%28v2%29.md) [[Café (v2)]]\n\n[p]: work/Café%20%28v2%29.md\n"
}

test "a definition can be in any container, but not in a table or a heading's line" {
  start = each("", "> ", "- ", "[^1]: ", "# H\n")
  expect link_names("{start}[a]: b\n\n[a] [c][a]") == ["b"]
  expect links_of(each("# ", "|a|\n|-|\n", "    ") + "[a]: b") == []
}

test "a definition is no part of the heading under it" {
  index = index_with("[a]: b\n---\n> [c]: d\n> Title\n> ===")
  expect index.links("a.md").map(link => link.name) == ["b", "d"]
  expect index.headings("a.md").map(heading => heading.title) == ["Title"]
}

test "a definition counts straight under a comment, a <style> or a <script>" {
  html = each("<!-- One.\n\nTwo. -->", "<style>p\{}</style>", `<script src="x.js"></script>`)
  files = [("cat.png", ""), ("a.md", "![][c]\n\n{html}\n[c]: cat.png\n"[..])]
  expect index_of(files).links("a.md").size == 1
  expect renamed(files, "cat.png", "dog.png").get("a.md") == "![][c]\n\n{html}\n[c]: dog.png\n"
  expect links_of("Words\n[c]: cat.png\n") == []
}

test "a definition can follow an HTML comment" {
  above = each("<!-- a -->", "a\n<!--\nb -->", "<!--\n\na\n-->", "<!-- a -->\n[a\nb]: c")
  expect link_names("{above}\n[c]: d") == ["d"]
  expect link_names(each("a <!-- b -->", "a --> b", "<!-- a", "<!-- a -->\nb") + "\n[c]: d") == []
}

// In the notes that are built below, the definitions are the lines that say `yes`, and not `no`.
const html_pairs = [
  ("<!--", "-->"),
  ("<style>", "</style>"),
  ("<STYLE media=\"a[b]\">", "</Style>"),
  ("<script\nsrc='x.js'>", "</script>"),
]

// Outside HTML, these would be Markdown.
const insides = [
  "", " a ", "\n", "\n\n", "\n\nb ", "\n# c", "\n- d", "\n> e", "\n\n    f", "\n| g |\n|-|\n| h ",
  "\n===\n", "\n~~~\ni\n~~~\n", "\n<!-- j -->", "\n<script>",
]

fn any_html(edit rng: random.Rng) -> Text {
  (start, end) = html_pairs[rng.below(html_pairs.size)]
  inside = List.filled_by(rng.below(4), _ => pick(edit rng, insides)).join("").replace(end, "")
  "{pick(edit rng, ["", "Words\n"])}{start}{inside}{end}{pick(edit rng, ["", " k"])}"
}

// The last line of each of these is in a paragraph, which a definition can't interrupt.
const paragraphs = [
  "Words",
  "Words -->",
  "Words\n-->",
  "Words <!-- a -->",
  "Words <style>a</style>",
  "<styles>a</style>",
  "~~~\n<!--\n~~~\nWords -->",
  "Code\n\n    <script>\n\nWords </script>",
  "> <!-- a\n\nWords -->",
]

fn any_block(edit rng: random.Rng) -> Text {
  match rng.below(5) {
    0 => "{pick(edit rng, paragraphs)}\n[a]: no"
    1 => "{any_html(edit rng)}\nWords\n[a]: no"
    else => "{any_html(edit rng)}\n[a]: yes{pick(edit rng, ["", "\n[b]: yes", "\nWords\n[b]: no"])}"
  }
}

test "a definition counts on the line after some HTML ends, and not in a paragraph" (seed: u32) {
  var rng = random.new(seed)
  (start, margin) = [("", ""), ("> ", "> "), ("- ", "  "), ("[^1]: ", "    ")][rng.below(4)]
  body = List.filled_by(1 + rng.below(3), _ => any_block(edit rng)).join("\n\n")
  text = start + body.replace("\n", pick(edit rng, ["\n", "\r\n"]) + margin)
  expect link_names(text) == List.filled(text.count("yes"), "yes")
}

test "what's indented under some HTML is code, and no definition" {
  (start, end) = html_pairs[each(0..4)]
  expect link_names("{start}{end}\n    [a]: no") == []
}
