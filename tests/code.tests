// Builds notes in which it's known what is code, wherever that depends on more than backticks.

import random
import ./helpers { index_with }
import ./samples { pick }

// The lines that have each link and each mention of Old.md, and the headings' titles.
data Reading { links: List<Size>, mentions: List<Size>, headings: List<Text> }

fn reading(text: Str) -> Reading {
  index = index_with(text, ["Old.md"])
  Reading {
    links: index.backlinks("Old.md").map(link => link.place.line),
    mentions: index.unlinked_mentions("Old.md").map(place => place.line),
    headings: index.headings("a.md").map(heading => heading.title.words().list().join(" ")),
  }
}

const margins = ["", "", "", " ", "  ", "    ", "\t", "> ", "- ", "1. ", "[^2]: "]
const line_texts = ["", "", "[[Old]] Old", "`[[Old]]", "# [[Old]]", "```", "~~~", "===", "|-|"]

fn any_lines(edit rng: random.Rng) -> List<Text> {
  List.filled_by(rng.below(10), _ => pick(edit rng, margins) + pick(edit rng, line_texts))
}

test "a footnote's lines are read as they would be without their indent" (seed: u32) {
  var rng = random.new(seed)
  (opening, margin) = [("", ""), ("   ", ""), ("1.  ", "    ")][rng.below(3)]
  above = pick(edit rng, ["", "Text", "[^0]: Another"])
  first = pick(edit rng, ["", "[[Old]] Old", "# Old", "```"])
  lines = any_lines(edit rng)
  indented = lines.map(line => "\n{margin}{pick(edit rng, ["    ", "\t"])}{line}")
  label = pick(edit rng, ["1", "a-note", "a note", "注"])

  // A line at the margin ends the footnote, so what's indented after that is code again.
  text = "{above}\n{opening}[^{label}]: {first}{indented.join("")}\n\nEnd\n\n    [[Old]]"
  expect reading(text) == reading("\n{first}\n{lines.join("\n")}")
}

test "a title in a footnote's label is a mention, as in any other brackets" {
  expect reading("Text[^old]\n\n[^old]: More").mentions == [1, 3]
}

// In the notes below, `[[real]]` is a link, and all that says `Old` is code.
const attributes = ["", "", " ", " class=\"x\"", " a=b c='<[[Old]]>'", "\tid=\"it's\""]
const in_code = ["[[Old]]", "Old", "`", "<code>", "</pre>", "</codes>", "\\", "[[Old|"]
const in_pre = ["", "", "[[Old]]", "# Old", "```", "    Old", "- Old", "===", "<pre>", "</code>"]

const not_code = [
  "[[real]]",
  "`<code>` [[real]] `</code>`",
  "<codex>[[real]]</code>",
  "<b>[[real]]</b>",
  "\\<code>[[real]]</code>",
  "[[real|<code>]] [[real]] </code>",
  "a <pre>[[real]]</pre>",
]

const over_lines = [
  "<code\nid=a>Old\n[[Old]]</code>",
  "`Old\n<pre>\n[[Old]]` [[real]]",
  "<code>\n<pre>[[Old]]\n</code> [[real]]",
]

fn element(edit rng: random.Rng, name: Str, inside: Str) -> Text {
  cases = [name, name.upper_ascii()[..]]
  start = "<{pick(edit rng, cases)}{pick(edit rng, attributes)}>"
  "{start}{inside}</{pick(edit rng, cases)}{pick(edit rng, ["", " "])}>"
}

fn any_inlines(edit rng: random.Rng) -> Text {
  pieces = List.filled_by(1 + rng.below(3), _ => {
    inside = List.filled_by(rng.below(4), _ => pick(edit rng, in_code)).join(" ")
    if rng.chance(0.5) { element(edit rng, "code", inside) } else { pick(edit rng, not_code) }
  })

  pieces.join(" ")
}

fn any_pre(edit rng: random.Rng) -> Text {
  inside = List.filled_by(rng.below(6), _ => pick(edit rng, in_pre)).join("\n")
  element(edit rng, "pre", inside) + pick(edit rng, ["", " [[real]]"])
}

// A `<code>` that's left open at the end of a block doesn't reach the next.
fn any_block(edit rng: random.Rng) -> Text {
  text = any_inlines(edit rng)
  match rng.below(7) {
    0 => "{text} <code> [[real]]"
    1 => "# {text} <code>\n[[real]] </code>"
    2 => "| {text} <code> |\n|-|\n| [[real]] </code> |"
    3 => pick(edit rng, ["```\n<pre>\n```", "Text\n\n    <pre>", "<pres>"]) + "\n{text}"
    4 => any_pre(edit rng)
    else => {
      lines = List.filled_by(3, _ => {
        if rng.chance(0.5) { any_pre(edit rng) } else { pick(edit rng, over_lines) }
      })

      "{text}\n{lines.join("\n")}"
    }
  }
}

test "just what's between a <code> or a <pre> and its end is code" (seed: u32) {
  var rng = random.new(seed)
  (start, margin) = [("", ""), ("> ", "> "), ("- ", "  "), ("[^1]: ", "    ")][rng.below(4)]
  blocks = List.filled_by(1 + rng.below(4), _ => any_block(edit rng))
  body = "{blocks.join("\n\n")}\n\n<pre>\n[[real]]"
  text = start + body.replace("\n", pick(edit rng, ["\n", "\r\n"]) + margin)

  index = index_with(text, ["Old.md"])
  expect index.links("a.md").map(link => link.place.span.start) == text.find_all_bytes("[[real")
  expect index.headings("a.md").size == blocks.count(block => block.starts_with("#"))
  expect index.unlinked_mentions("Old.md") == []
}
