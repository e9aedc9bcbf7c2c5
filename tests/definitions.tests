// Builds notes in which it's known which lines are definitions: those that say `yes`, and not `no`.

import random
import ./helpers { link_names }
import ./samples { pick }

const html = [
  ("<!--", "-->"),
  ("<style>", "</style>"),
  ("<STYLE media=\"a[b]\">", "</Style>"),
  ("<script\nsrc='x.js'>", "</script>"),
]

// Outside HTML, these would be Markdown.
const insides = [
  "", " a ", "\n", "\n\n", "\n\nb ", "\n# c", "\n- d", "\n> e", "\n\n    f", "\n| g |\n|-|\n| h ",
  "\n===\n", "\n~~~\ni\n~~~\n", "\n<!-- j -->", "\n<script>",
]

fn any_html(edit rng: random.Rng) -> Text {
  (start, end) = html[rng.below(html.size)]
  inside = List.filled_by(rng.below(4), _ => pick(edit rng, insides)).join("").replace(end, "")
  "{pick(edit rng, ["", "Words\n"])}{start}{inside}{end}{pick(edit rng, ["", " k"])}"
}

// The last line of each of these is in a paragraph, which a definition can't interrupt.
const paragraphs = [
  "Words",
  "Words -->",
  "Words\n-->",
  "Words <!-- a -->",
  "Words <style>a</style>",
  "<styles>a</style>",
  "~~~\n<!--\n~~~\nWords -->",
  "Code\n\n    <script>\n\nWords </script>",
  "> <!-- a\n\nWords -->",
]

fn any_block(edit rng: random.Rng) -> Text {
  match rng.below(5) {
    0 => "{pick(edit rng, paragraphs)}\n[a]: no"
    1 => "{any_html(edit rng)}\nWords\n[a]: no"
    else => "{any_html(edit rng)}\n[a]: yes{pick(edit rng, ["", "\n[b]: yes", "\nWords\n[b]: no"])}"
  }
}

test "a definition counts on the line after some HTML ends, and not in a paragraph" (seed: u32) {
  var rng = random.new(seed)
  (start, margin) = [("", ""), ("> ", "> "), ("- ", "  "), ("[^1]: ", "    ")][rng.below(4)]
  body = List.filled_by(1 + rng.below(3), _ => any_block(edit rng)).join("\n\n")
  text = start + body.replace("\n", pick(edit rng, ["\n", "\r\n"]) + margin)
  expect link_names(text) == List.filled(text.count("yes"), "yes")
}

test "what's indented under some HTML is code, and no definition" {
  (start, end) = html[each(0..4)]
  expect link_names("{start}{end}\n    [a]: no") == []
}

test "a definition can follow an HTML comment" {
  above = each("<!-- a -->", "a\n<!--\nb -->", "<!--\n\na\n-->", "<!-- a -->\n[a\nb]: c")
  expect link_names("{above}\n[c]: d") == ["d"]
  expect link_names(each("a <!-- b -->", "a --> b", "<!-- a", "<!-- a -->\nb") + "\n[c]: d") == []
}
