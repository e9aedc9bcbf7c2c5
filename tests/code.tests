// Builds notes in which it's known what is code, wherever that depends on more than backticks.

import random
import ./helpers { files_of, index_of }
import ./samples { pick }

// The lines that have each link and each mention of Old.md, and the headings' titles.
data Reading { links: List<Size>, mentions: List<Size>, headings: List<Text> }

fn reading(text: Str) -> Reading {
  index = index_of(files_of([("a.md", text), ("Old.md", "")]))
  Reading {
    links: index.backlinks("Old.md").map(link => link.place.line),
    mentions: index.unlinked_mentions("Old.md").map(place => place.line),
    headings: index.headings("a.md").map(heading => heading.title.words().list().join(" ")),
  }
}

const margins = ["", "", "", " ", "  ", "    ", "\t", "> ", "- ", "1. ", "[^2]: "]
const line_texts = ["", "", "[[Old]] Old", "`[[Old]]", "# [[Old]]", "```", "~~~", "===", "|-|"]

fn any_lines(edit rng: random.Rng) -> List<Text> {
  List.filled_by(rng.below(10), _ => pick(edit rng, margins) + pick(edit rng, line_texts))
}

test "a footnote's lines are read as they would be without their indent" (seed: u32) {
  var rng = random.new(seed)
  (opening, margin) = [("", ""), ("   ", ""), ("1.  ", "    ")][rng.below(3)]
  above = pick(edit rng, ["", "Text", "[^0]: Another"])
  first = pick(edit rng, ["", "[[Old]] Old", "# Old", "```"])
  lines = any_lines(edit rng)
  indented = lines.map(line => "\n{margin}{pick(edit rng, ["    ", "\t"])}{line}")
  label = pick(edit rng, ["1", "a-note", "a note", "注"])

  // A line at the margin ends the footnote, so what's indented after that is code again.
  text = "{above}\n{opening}[^{label}]: {first}{indented.join("")}\n\nEnd\n\n    [[Old]]"
  expect reading(text) == reading("\n{first}\n{lines.join("\n")}")
}

test "a title in a footnote's label is a mention, as in any other brackets" {
  expect reading("Text[^old]\n\n[^old]: More").mentions == [1, 3]
}
