// Draws notes at random. There are few names and folders, so that they often clash, and some differ
// only in case, in how an accent is encoded, or in a final `.md`.

import random
import ./helpers { Files }

pub const folders = ["", "a/", "é/", "É/", "a/é/", "a/E\u{301}/", "a/c (%)/", "é/a/", "a/é/a/"]
const stems = ["n", "n", "N", "m", "m", "Я", "я"]
const starts = ["", "", "", "", "/", "./", "../", "../../"]
const aliases = ["", "", "m", "я", "É/n"]
const titles = ["Été", "e\u{301}tÉ", "a b", "A  B"]

pub fn pick(edit rng: random.Rng, choices: [Str]) -> Text { choices[rng.below(choices.size)] }

pub fn any_path(edit rng: random.Rng) -> Text {
  "{pick(edit rng, folders)}{pick(edit rng, stems)}{pick(edit rng, [".md", ".md", ".MD", ""])}"
}

fn any_name(edit rng: random.Rng) -> Text {
  folder = if rng.below(3) == 0 { pick(edit rng, folders) } else { "" }
  "{pick(edit rng, starts)}{folder}{pick(edit rng, stems)}{pick(edit rng, ["", "", ".md"])}"
}

fn any_link(edit rng: random.Rng) -> Text {
  heading = pick(edit rng, ["", "", "#", "#^id", "#{pick(edit rng, titles)}", "#ÉTÉ"])
  name = if not heading.is_empty() and rng.below(8) == 0 { "" } else { any_name(edit rng) }
  blank = pick(edit rng, ["", "", " "])
  label = pick(edit rng, ["", "", "|é", "\\|n#m"])
  "{pick(edit rng, ["", "!"])}[[{blank}{name}{blank}{heading}{label}]]"
}

// Returns a paragraph with a Markdown link to `path`, which may have more escapes than it needs.
fn any_markdown_link(edit rng: random.Rng, path: Str) -> Text {
  escaped = path
    .replace("é", pick(edit rng, ["é", "%c3%A9"]))
    .replace("(%)", pick(edit rng, ["(%)", "%28%25%29"]))
  end = pick(edit rng, ["", "?a=/"])
    + pick(edit rng, ["", "", "#", "#ÉTÉ", "#a%20b", "#a-b", "#a--b"])
  address = if rng.below(3) == 0 { "<{escaped}{end}>" } else { escaped.replace(" ", "%20") + end }
  title = pick(edit rng, ["", " 'n'"])
  pick(edit rng, ["[n]({address}{title})", "> ![]({address}{title})", "[n]: {address}{title}"])
}

// Returns a line that gives `path` as a cover. It's now and then encoded, as a cover mustn't be.
fn any_cover(edit rng: random.Rng, path: Str) -> Text {
  quote = pick(edit rng, ["", "", "'", "\""])
  value = quote + path.replace(" ", pick(edit rng, [" ", " ", "%20"])) + quote
  "{pick(edit rng, ["cover", "image"])}: {value}{pick(edit rng, ["", " # n.md"])}"
}

// A note has an alias, and perhaps a link and a cover in its front matter. Each later line is a
// heading, or has a link and then one that's quoted as code. Markdown links come last.
pub fn any_text(edit rng: random.Rng) -> Text {
  var lines: List<Text> = ["---", "alias: {pick(edit rng, aliases)}"]
  if rng.below(3) == 0 { lines.push("up: \"{any_link(edit rng)}\"") }
  if rng.below(3) == 0 {
    name = any_name(edit rng)
    lines.push(any_cover(edit rng, name))
  }

  lines.push("---")

  for _ in 0..rng.below(7) {
    start = pick(edit rng, ["", "", "> ", "- ", "| ", "## ", "# ", "# ", "# "])
    lines.push(
      if start == "# " {
        start + pick(edit rng, titles)
      } else {
        "{start}{pick(edit rng, stems)} {any_link(edit rng)} `{any_link(edit rng)}`"
      }
    )
  }

  for _ in 0..rng.below(3) {
    name = any_name(edit rng)
    lines.append(["", any_markdown_link(edit rng, name)])
  }

  lines.join(pick(edit rng, ["\n", "\r\n"]))
}

pub fn any_files(edit rng: random.Rng) -> Files {
  var files = Files()
  for _ in 0..8 { files[any_path(edit rng)] = any_text(edit rng) }

  // Few of those addresses reach a file, so each note gets one that spells another's path. Some
  // get it as a cover too.
  paths = files.keys()
  for from in paths {
    to = paths[rng.below(paths.size)]
    folder = from.trim_suffix(from.cut_last('/').1 else from)
    path = match to.strip_prefix(folder) {
      some(rest) if rng.below(4) > 0 => pick(edit rng, ["", "./"]) + rest
      else => pick(edit rng, ["/", "../".repeat(from.count("/"))]) + to
    }

    files[from] += "\n\n{any_markdown_link(edit rng, path)}"
    if rng.below(2) == 0 {
      files[from] = files[from].replace("\n---", "\n{any_cover(edit rng, path)}\n---")
    }
  }

  files
}
