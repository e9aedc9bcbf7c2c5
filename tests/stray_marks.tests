// Renames a note whose links are in a jumble of marks, to a name that's a jumble too.

import random
import ./helpers { Files, carry_out, index_of_files, note_of }
import ./samples { pick }

const marks = [
  "[[n]]",
  "[[n",
  "[[",
  "]]",
  "[",
  "]",
  "`",
  "```",
  "\\",
  "|",
  "#",
  "# ",
  "> ",
  "- ",
  "    ",
  " ",
  "\n",
  "\r",
  "---\n",
  "aliases: ",
  "n",
  "m",
  ":",
  "/",
  "é",
  "\u{a0}",
  ".md",
  "<code>",
  "</code>",
  "<pre>",
  "</pre>",
  "[^1]:",
]

fn jumble(edit rng: random.Rng, size: Int) -> Text {
  List.filled_by(size, _ => pick(edit rng, marks)).join("")
}

test "a rename is safe among stray marks, in the text and in the new name" (seed: u32) {
  var rng = random.new(seed), files = Files()
  files["n.md"] = ""
  files["a/x.md"] = jumble(edit rng, 60)
  to = "{jumble(edit rng, 1 + rng.below(3))}z.md"

  var index = index_of_files(files)
  before = index.links("a/x.md")
  plan = index.plan_rename("n.md", to) catch e {
    expect e is :bad_path | :unlinkable(_)
      or e is :needs_quotes(_) and files["a/x.md"].starts_with("---\n")
    return
  }

  carry_out(plan, edit files, edit index)
  after = index.links("a/x.md")
  expect after.map(link => (link.heading, link.label))
    == before.map(link => (link.heading, link.label))
  for i, link in before {
    if note_of(link.destination) == "n.md" { expect note_of(after[i].destination) == to }
  }
}
