// Runs the index beside a slow model that's written from the rules, and shares none of its code.
// There are few names and folders, so that they often clash.

import linkednotes { Destination, Index, Plan }
import random
import ./helpers { Files, carry_out, index_of }

const folders = ["", "a/", "b/", "a/b/", "a/c/", "b/a/", "a/b/a/"]
const stems = ["n", "N", "m", "k"]
const starts = ["", "", "", "", "/", "./", "../", "../../"]

fn pick(edit rng: random.Rng, choices: [Str]) -> Text { choices[rng.below(choices.size)] }
fn any_path(edit rng: random.Rng) -> Text { "{pick(edit rng, folders)}{pick(edit rng, stems)}.md" }

fn any_name(edit rng: random.Rng) -> Text {
  folder = if rng.below(3) == 0 { pick(edit rng, folders) } else { "" }
  "{pick(edit rng, starts)}{folder}{pick(edit rng, stems)}{pick(edit rng, ["", "", ".md"])}"
}

// A note has an alias, and then lines that each have a link, and the same link as code.
fn any_text(edit rng: random.Rng) -> Text {
  var text = "---\nalias: {pick(edit rng, ["", "", "m", "k", "b/n"])}\n---"
  for _ in 0..rng.below(5) {
    name = any_name(edit rng)
    text.add("\n> {name} [[{name}|é]] `[[{name}]]`")
  }

  text
}

fn between(text: Str, open: Str, close: Str) -> Str {
  (text.cut_text(open).1 else panic("each generated note has this")).cut_text(close).0
}

fn names_in(text: Str) -> List<Text> {
  text.lines()[3..].map(line => copy between(line, "[[", "|"))
}

fn without_names(text: Str) -> List<Text> {
  text.lines().map(line => if line.has('|') {
    line.replace("[[{between(line, "[[", "|")}|", "")
  } else {
    line
  })
}

fn parts_of(path: Str) -> List<Text> {
  path.lower_ascii().trim_suffix(".md").split('/').map(part => copy part)
}

fn folders_of(path: Str) -> List<Text> {
  var parts = parts_of(path)
  _ = parts.pop()
  parts
}

// Walks up from whichever folder is deeper until the two meet.
fn distance(from: Str, to: Str) -> Int {
  var a = folders_of(from), b = folders_of(to), steps = 0
  while a != b {
    _ = if a.size > b.size { a.pop() } else { b.pop() }
    steps += 1
  }

  steps
}

fn answers_to(path: Str, text: Str, name: Str, from: Str) -> Bool {
  wanted = parts_of(name)
  if wanted[0] is not "" | "." | ".." {
    alias = between(text, "alias: ", "\n")
    return parts_of(path).last_items(wanted.size) == wanted or parts_of(alias) == wanted
  }

  var place = if wanted[0] == "" { List<Text>() } else { folders_of(from) }
  for part in wanted {
    if part == ".." and place.pop() is none { return false }
    if part is not "" | "." | ".." { place.push(part) }
  }

  place == parts_of(path)
}

fn leads_to(files: Files, from: Str, name: Str) -> Destination {
  all = files.filter((path, text) => answers_to(path, text, name, from)).keys()
  nearest = all.filter(path => all.all(other => distance(from, path) <= distance(from, other)))
  match nearest {
    [] => :missing_note
    [only] => :note(only)
    else => :ambiguous(nearest.sorted())
  }
}

// Returns each link's note, line and destination, in order.
fn all_links(files: Files) -> List<(Text, Size, Destination)> {
  var links = List<(Text, Size, Destination)>()
  for path in files.keys().sorted() {
    for i, name in names_in(files.get(path) else panic("it's a key")) {
      links.push((path, i + 4, leads_to(files, path, name)))
    }
  }

  links
}

fn expect_same_answers(index: Index, files: Files) {
  links = all_links(files)
  expect index.broken_links().map(link => (link.place.path, link.place.line, link.destination))
    == links.filter(link => link.2 is not :note(_))

  for path, _ in files {
    expect index.links(path).map(link => link.destination)
      == links.filter(link => link.0 == path).map(link => link.2)
    expect index.backlinks(path).map(link => (link.place.path, link.place.line, link.destination))
      == links.filter(link => link.0 != path and link.2 == :note(path))
  }
}

fn moved(plan: Plan, path: Str) -> Text {
  plan.moves.first_where(move => move.from == path)?.to else path
}

fn expect_safe(plan: Plan, before: Files, after: Files) {
  var newly_working = List<(Text, Size)>()
  for path in before.keys().sorted() {
    old_text = before.get(path) else panic("it's a key")
    new_text = after.get(moved(plan, path)) else panic("a note was lost")
    expect without_names(new_text) == without_names(old_text)

    for i, name in names_in(old_text) {
      new_name = names_in(new_text)[i]
      unedited = leads_to(after, moved(plan, path), name)
      if leads_to(before, path, name) is :note(target) {
        expect leads_to(after, moved(plan, path), new_name) == :note(moved(plan, target))
        expect (new_name == name) == (unedited == :note(moved(plan, target)))
      } else {
        expect new_name == name
        if unedited is :note(_) { newly_working.push((path, i + 4)) }
      }
    }
  }

  expect plan.newly_working.map(place => (place.path, place.line)) == newly_working
}

fn twins(files: Files, path: Str) -> List<Text> {
  files.keys().filter(other => parts_of(other) == parts_of(path))
}

// Renames a note or a folder, and expects that to be safe, or to be refused for a true reason.
fn try_rename(edit files: Files, edit index: Index, from: Str, to: Str, is_folder: Bool) {
  var new_paths = Map<Text, Text>()
  for path, _ in files {
    if path.strip_prefix(if is_folder { "{from}/" } else { from }) is some(rest) and from != to {
      new_paths[path] = if is_folder { "{to}/{rest}" } else { to }
    }
  }

  is_taken = new_paths.any((path, new_path) => twins(files, new_path).any(twin => twin != path))
  plan = (if is_folder {
    index.plan_folder_rename(from, to)
  } else {
    index.plan_rename(from, to)
  }) catch e {
    expect match e {
      :taken(_) => is_taken
      :no_such_note => new_paths.is_empty()
      :unlinkable(path) => {
        old_path = new_paths.keys().first_where(it => new_paths.get(it) == path) else path
        twins(files, old_path).size > 1
      }
      else => false
    }

    return
  }

  expect not is_taken and Map.of(plan.moves, move => (move.from, move.to)) == new_paths
  before = copy files
  carry_out(plan, edit files, edit index)
  expect_safe(plan, before, files)
}

type Step = put | remove | rename | rename_folder
type Steps = List<Step> where it.size <= 12

test "the index agrees with the model, and each rename is safe" (seed: u32, steps: Steps) {
  set_time_limit(120s)
  var rng = random.new(seed), files = Files()
  for _ in 0..8 { files[any_path(edit rng)] = any_text(edit rng) }

  var index = index_of(files)
  for step in steps + [:rename] {
    paths = files.keys()
    existing = rng.choice(paths) else return
    match step {
      :put => {
        (path, text) = (any_path(edit rng), any_text(edit rng))
        files[path] = text
        index.put(path, text)
      }
      :remove => expect index.remove(existing) and files.swap_remove(existing) is not none
      :rename => try_rename(edit files, edit index, existing, any_path(edit rng), is_folder: false)
      :rename_folder => {
        from = pick(edit rng, folders[1..])
        to = pick(edit rng, folders[1..])
        try_rename(edit files, edit index, from.trim_suffix("/"), to.trim_suffix("/"), true)
      }
    }

    expect_same_answers(index, files)
  }
}

const marks = [
  "[[n]]",
  "[[n",
  "[[",
  "]]",
  "[",
  "]",
  "`",
  "```",
  "\\",
  "|",
  "#",
  "# ",
  "> ",
  "- ",
  "    ",
  " ",
  "\n",
  "\r",
  "---\n",
  "aliases: ",
  "n",
  "m",
  ":",
  "/",
  "é",
  "\u{a0}",
  ".md",
]

fn jumble(edit rng: random.Rng, size: Int) -> Text {
  List.filled_by(size, _ => pick(edit rng, marks)).join("")
}

test "a rename is safe among stray marks, in the text and in the new name" (seed: u32) {
  var rng = random.new(seed), files = Files()
  files["n.md"] = ""
  files["a/x.md"] = jumble(edit rng, 60)
  to = "{jumble(edit rng, 1 + rng.below(3))}z.md"

  var index = index_of(files)
  before = index.links("a/x.md")
  plan = index.plan_rename("n.md", to) catch e {
    expect e is :bad_path | :unlinkable(_)
    return
  }

  carry_out(plan, edit files, edit index)
  after = index.links("a/x.md")
  expect after.map(link => (link.heading, link.label))
    == before.map(link => (link.heading, link.label))
  for i, link in before {
    if link.destination == :note("n.md") { expect after[i].destination == :note(to) }
  }
}
