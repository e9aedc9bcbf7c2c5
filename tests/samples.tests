// Draws notes at random. There are few names and folders, so that they often clash, and some differ
// only in case, in how an accent is encoded, or in a final `.md`.

import random
import ./helpers { Files }

pub const folders = ["", "a/", "é/", "É/", "a/é/", "a/E\u{301}/", "a/c/", "é/a/", "a/é/a/"]
const stems = ["n", "n", "N", "m", "m", "Я", "я"]
const starts = ["", "", "", "", "/", "./", "../", "../../"]
const aliases = ["", "", "m", "я", "É/n"]
const titles = ["Été", "e\u{301}tÉ", "a b", "A  B"]

pub fn pick(edit rng: random.Rng, choices: [Str]) -> Text { choices[rng.below(choices.size)] }

pub fn any_path(edit rng: random.Rng) -> Text {
  "{pick(edit rng, folders)}{pick(edit rng, stems)}{pick(edit rng, [".md", ".md", ".MD", ""])}"
}

fn any_name(edit rng: random.Rng) -> Text {
  folder = if rng.below(3) == 0 { pick(edit rng, folders) } else { "" }
  "{pick(edit rng, starts)}{folder}{pick(edit rng, stems)}{pick(edit rng, ["", "", ".md"])}"
}

fn any_link(edit rng: random.Rng) -> Text {
  heading = pick(edit rng, ["", "", "#", "#^id", "#{pick(edit rng, titles)}", "#ÉTÉ"])
  name = if not heading.is_empty() and rng.below(8) == 0 { "" } else { any_name(edit rng) }
  blank = pick(edit rng, ["", "", " "])
  label = pick(edit rng, ["", "", "|é", "\\|n#m"])
  "{pick(edit rng, ["", "!"])}[[{blank}{name}{blank}{heading}{label}]]"
}

// A note has an alias, and perhaps a link in its front matter. Each later line is a heading, or has
// a link and then one that's quoted as code.
pub fn any_text(edit rng: random.Rng) -> Text {
  var lines: List<Text> = ["---", "alias: {pick(edit rng, aliases)}"]
  if rng.below(3) == 0 { lines.push("up: \"{any_link(edit rng)}\"") }
  lines.push("---")

  for _ in 0..rng.below(7) {
    start = pick(edit rng, ["", "", "> ", "- ", "| ", "## ", "# ", "# ", "# "])
    lines.push(
      if start == "# " {
        start + pick(edit rng, titles)
      } else {
        "{start}{pick(edit rng, stems)} {any_link(edit rng)} `{any_link(edit rng)}`"
      }
    )
  }

  lines.join(pick(edit rng, ["\n", "\r\n"]))
}

pub fn any_files(edit rng: random.Rng) -> Files {
  var files = Files()
  for _ in 0..8 { files[any_path(edit rng)] = any_text(edit rng) }
  files
}
