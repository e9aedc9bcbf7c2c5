// Runs the index beside a slow model that's written from the rules, and shares none of its code.

import linkednotes { Destination, Index, Place, Plan, Span, Tie }
import random
import ./helpers { Files, carry_out, index_of_files, note_of }
import ./samples { any_files, any_path, any_text, folders, pick }

type Style = double_bracket | address | address_in_angles | cover

// A link as it's written. Its name starts `column` bytes into its line.
data Written { style: Style, line: Size, column: Size, name: Text, heading: Text }

const name_end = ascii_set("#|\\]")
const heading_end = ascii_set("|\\]")

// In a sample, only the first brackets on a line are a link.
fn links_in(text: Str) -> List<Written> {
  var links = List<Written>()
  for i, line in text.lines() {
    if address_in(line, i + 1) is some(link) { links.push(link) }
    if cover_in(line, i + 1) is some(link) { links.push(link) }
    inside = line.cut_text("[[").1 else continue
    rest = inside.trim_start()
    links.push(Written {
      style: :double_bracket,
      line: i + 1,
      column: line.size - rest.size,
      name: rest[..rest.find_in_or_end(name_end)].trim_end(),
      heading: inside[..inside.find_in_or_end(heading_end)].cut('#').1 else "",
    })
  }

  links
}

fn address_in(line: Str, number: Size) -> Written? {
  rest = try (line.strip_prefix("[n]: ") else line.cut_text("](").1?.strip_suffix(")"))
  address = rest.trim_suffix(" 'n'").trim_prefix("<").trim_suffix(">")
  Written {
    style: if rest.starts_with("<") { :address_in_angles } else { :address },
    line: number,
    column: line.size - rest.size - Int(not line.starts_with("[n]: ")) + Int(rest.starts_with("<")),
    name: address.cut('#').0.cut('?').0,
    heading: decoded(address.cut('#').1 else ""),
  }
}

// In a sample, these keys are only in front matter.
fn cover_in(line: Str, number: Size) -> Written? {
  value = try (line.strip_prefix("cover: ") else line.strip_prefix("image: "))
  rest = value.trim_prefix("'").trim_prefix("\"")
  name = rest.trim_suffix(" # n.md").trim_suffix("'").trim_suffix("\"")
  if not has_dot(name) { return none }
  Written { style: :cover, line: number, column: line.size - rest.size, name, heading: "" }
}

fn has_dot(path: Str) -> Bool { path.split('/').last() is some(part) and part.has('.') }

// This knows just the escapes that the samples have, and those that a rename should write.
fn decoded(text: Str) -> Text {
  text.replace("%c3%A9", "é").replace("%20", " ").replace("%28%25%29", "(%)")
}

fn Written.path(self) -> Text {
  if @style is :cover { @name } else { decoded(@name) }
}

// Returns the name between double brackets that's matched as this link is.
fn Written.wanted(self) -> Text {
  if @style is :double_bracket { return @name }
  if @name.starts_with("/") { @path() } else { "./{@path()}" }
}

// Returns true if another program would open `target` by this address, on a disk where case
// matters.
fn Written.opens(self, from: Str, target: Str) -> Bool {
  if @style is :double_bracket { return false }
  var place = if @name.starts_with("/") { List<Text>() } else { from.split('/').map(it => copy it) }
  _ = place.pop()
  for part in @path().split('/') {
    if part == ".." and place.pop() is none { return false }
    if part is not "" | "." | ".." { place.push(part) }
  }

  place.join("/") == target
}

// Tries each way up and then down, shortest first.
fn Written.new_path(self, from: Str, target: Str) -> Text {
  parts = target.split('/').list()
  var paths = List<Text>()
  for ups in 0..=from.count("/") {
    start = if ups == 0 and @name.starts_with("./") { "./" } else { "../".repeat(ups) }
    for size in 1..=parts.size { paths.push(start + parts.last_items(size).join("/")) }
  }

  if @name.starts_with("/") { paths = ["/{target}"] }
  path =
    paths.first_where(name => Written { ..self, name }.opens(from, target)) else panic("one does")
  if @style is :cover { return path }
  escaped = path.replace("(%)", "%28%25%29")
  if @style is :address_in_angles { escaped } else { escaped.replace(" ", "%20") }
}

fn without_names(text: Str) -> Text {
  var lines = text.split('\n').map(line => copy line)
  for link in links_in(text) {
    line = lines[link.line - 1]
    lines[link.line - 1] = line[..link.column] + line[link.column + link.name.size..]
  }

  lines.join("\n")
}

// This knows just the letters that the samples have.
fn folded(text: Str) -> Text {
  text.lower_ascii().replace("É", "é").replace("e\u{301}", "é").replace("Я", "я")
}

fn parts_of(path: Str) -> List<Text> {
  folded(path).trim_suffix(".md").split('/').map(part => copy part)
}

fn has_md(name: Str) -> Bool { folded(name).ends_with(".md") }

fn folders_of(path: Str) -> List<Text> {
  var parts = parts_of(path)
  _ = parts.pop()
  parts
}

// Walks up from whichever folder is deeper until the two meet.
fn distance(from: Str, to: Str) -> Int {
  var a = folders_of(from), b = folders_of(to), steps = 0
  while a != b {
    _ = if a.size > b.size { a.pop() } else { b.pop() }
    steps += 1
  }

  steps
}

fn answers_to(path: Str, text: Str, name: Str, from: Str) -> Bool {
  wanted = parts_of(name)
  if wanted[0] is not "" | "." | ".." {
    alias = text.lines()[1].trim_prefix("alias: ")
    return parts_of(path).last_items(wanted.size) == wanted or parts_of(alias) == wanted
  }

  var place = if wanted[0] == "" { List<Text>() } else { folders_of(from) }
  for part in wanted {
    if part == ".." and place.pop() is none { return false }
    if part is not "" | "." | ".." { place.push(part) }
  }

  place == parts_of(path)
}

// Where one folder has both X and X.md, a name whose last part is one of them isn't the other's.
fn means_its_neighbor(path: Str, name: Str, all: [Text]) -> Bool {
  parts_of(path).last() == parts_of(name).last()
    and has_md(path) != has_md(name)
    and all.any(other => parts_of(other) == parts_of(path) and has_md(other) == has_md(name))
}

fn nearest_notes(files: Files, from: Str, name: Str) -> List<Text> {
  if name.is_empty() { return [from] }
  named = files.filter((path, text) => answers_to(path, text, name, from)).keys()
  all = named.filter(path => not means_its_neighbor(path, name, named))
  least = all.map(path => distance(from, path)).min()
  all.filter(path => distance(from, path) == least).sorted()
}

fn find_heading(path: Str, text: Str, is_wanted: fn(Text) -> Bool) -> Place? {
  var at = 0
  for i, line in text.split('\n').list() {
    if line.trim_end().strip_prefix("# ") is some(title) and is_wanted(folded(title)) {
      return Place { path, line: i + 1, span: Span { start: at + 2, end: at + 2 + title.size } }
    }

    at += line.size + 1
  }

  none
}

fn leads_to(files: Files, from: Str, link: Written) -> Destination {
  nearest = nearest_notes(files, from, link.wanted())
  if nearest.size > 1 {
    return :ambiguous(Tie { count: nearest.size, paths: nearest })
  }

  path = nearest.first() else return :missing_note
  if link.heading is "" | "^id" { return :note(path) }

  text = files.get(path) else panic("it's a key")
  wanted = folded(link.heading)
  if find_heading(path, text, title => title.words().list() == wanted.words().list())
      is some(place) {
    return :heading(place)
  }

  if link.style is :double_bracket { return :missing_heading(path) }
  place = find_heading(path, text, title => title.replace(" ", "-") == wanted)
  :heading(place else return :missing_heading(path))
}

// A list of links has only the first ten notes of a tie.
fn listed(destination: Destination) -> Destination {
  :ambiguous(tie) = destination else return destination
  :ambiguous(Tie { count: tie.count, paths: tie.paths.first_items(10) })
}

// Returns each link's note, line and destination, in order.
fn all_links(files: Files) -> List<(Text, Size, Destination)> {
  var links = List<(Text, Size, Destination)>()
  for path in files.keys().sorted() {
    for link in links_in(files.get(path) else panic("it's a key")) {
      links.push((path, link.line, listed(leads_to(files, path, link))))
    }
  }

  links
}

fn expect_same_answers(index: Index, files: Files) {
  links = all_links(files)
  expect index.broken_links().map(link => (link.place.path, link.place.line, link.destination))
    == links.filter(link => link.2 is not :note(_) | :heading(_))

  for path, text in files {
    destinations = links.filter(link => link.0 == path).map(link => link.2)
    expect index.links(path).map(link => link.destination) == destinations
    named = links_in(text).filter(link => link.style is :double_bracket)
    expect named.map(link => index.resolve(path, "{link.name}#{link.heading}"))
      == named.map(link => leads_to(files, path, link))
    expect index.backlinks(path).map(link => (link.place.path, link.place.line, link.destination))
      == links.filter(link => link.0 != path and note_of(link.2) == path)
  }
}

fn moved(plan: Plan, path: Str) -> Text {
  plan.moves.first_where(move => move.from == path)?.to else path
}

fn expect_safe(plan: Plan, before: Files, after: Files) {
  var newly_working = List<(Text, Size)>()
  for path in before.keys().sorted() {
    old_text = before.get(path) else panic("it's a key")
    new_text = after.get(moved(plan, path)) else panic("a note was lost")
    expect without_names(new_text) == without_names(old_text)

    for i, link in links_in(old_text) {
      (new_link, from) = (links_in(new_text)[i], moved(plan, path))
      unedited = nearest_notes(after, from, link.wanted())
      if nearest_notes(before, path, link.wanted()) is [target] {
        new_target = moved(plan, target)
        expect nearest_notes(after, from, new_link.wanted()) == [new_target]

        is_edited = new_link.name != link.name
        is_lost_elsewhere = link.opens(path, target) and not link.opens(from, new_target)
        expect is_edited == (unedited != [new_target] or is_lost_elsewhere)
        if is_edited and link.style is not :double_bracket {
          expect new_link.name == link.new_path(from, new_target)
        }
      } else {
        expect new_link.name == link.name
        if unedited.size == 1 { newly_working.push((path, link.line)) }
      }
    }
  }

  expect plan.newly_working.map(place => (place.path, place.line)) == newly_working
}

fn twins(files: Files, path: Str) -> List<Text> {
  files.keys().filter(other => folded(other) == folded(path))
}

// Returns true if a cover would have to be given the new path of the file that it reaches.
fn is_cover_edited(files: Files, new_paths: Map<Text, Text>, target: Str) -> Bool {
  var after = Files()
  for path, text in files { after[new_paths.get(path) else path] = text }
  new_target = new_paths.get(target) else target
  files.any((path, text) => links_in(text).any(link => {
    from = new_paths.get(path) else path
    link.style is :cover
      and nearest_notes(files, path, link.wanted()) == [target]
      and (nearest_notes(after, from, link.wanted()) != [new_target]
        or link.opens(path, target) and not link.opens(from, new_target))
  }))
}

// Renames a note or a folder, and expects that to be safe, or to be refused for a true reason.
fn try_rename(edit files: Files, edit index: Index, from: Str, to: Str, is_folder: Bool) {
  var new_paths = Map<Text, Text>()
  for path, _ in files {
    if from == to { break }
    if is_folder and path.strip_prefix("{from}/") is some(rest) { new_paths[path] = "{to}/{rest}" }
    if not is_folder and path == from { new_paths[path] = to }
  }

  is_taken = new_paths.any((path, new_path) => twins(files, new_path).any(twin => twin != path))
  plan = (if is_folder {
    index.plan_folder_rename(from, to)
  } else {
    index.plan_rename(from, to)
  }) catch e {
    expect match e {
      :taken(_) => is_taken
      :no_such_note => new_paths.is_empty()
      :unlinkable(path) => {
        old_path = new_paths.keys().first_where(it => new_paths.get(it) == path) else path
        twins(files, old_path).size > 1
          or not has_dot(path) and is_cover_edited(files, new_paths, old_path)
      }
      else => false
    }

    return
  }

  expect not is_taken and Map.of(plan.moves, move => (move.from, move.to)) == new_paths
  before = copy files
  carry_out(plan, edit files, edit index)
  expect_safe(plan, before, files)
}

type Step = put | remove | rename | rename_folder
type Steps = List<Step> where it.size <= 12

test "the index agrees with the model, and each rename is safe" (seed: u32, steps: Steps) {
  set_time_limit(120s)
  var rng = random.new(seed), files = any_files(edit rng), index = index_of_files(files)
  for step in steps + [:rename] {
    paths = files.keys()
    existing = rng.choice(paths) else return
    match step {
      :put => {
        (path, text) = (any_path(edit rng), any_text(edit rng))
        files[path] = text
        index.put(path, text)
      }
      :remove => expect index.remove(existing) and files.swap_remove(existing) is not none
      :rename => try_rename(edit files, edit index, existing, any_path(edit rng), is_folder: false)
      :rename_folder => {
        from = pick(edit rng, folders[1..])
        to = pick(edit rng, folders[1..])
        try_rename(edit files, edit index, from.trim_suffix("/"), to.trim_suffix("/"), true)
      }
    }

    expect_same_answers(index, files)
  }
}

test "the index agrees with the model where a crowd of notes have one name" (seed: u32) {
  set_time_limit(120s)
  var rng = random.new(seed), files = any_files(edit rng)
  while files.count((path, _) => path.ends_with("n.md")) < 24 {
    folder = pick(edit rng, folders) + pick(edit rng, folders[1..])
    files[folder + pick(edit rng, ["n.md", "n.md", "n"])] = "---\nalias: \n---"
  }

  // These make a tie of about ten notes, on either side of what a list of links gives.
  files["t/links.md"] = "---\nalias: \n---\n[[tie]]"
  for i in 0..8 + rng.below(6) { files["t/{i}/tie.md"] = "---\nalias: \n---" }

  var index = index_of_files(files)
  expect_same_answers(index, files)
  try_rename(edit files, edit index, files.keys()[0], any_path(edit rng), is_folder: false)
  expect_same_answers(index, files)
}
