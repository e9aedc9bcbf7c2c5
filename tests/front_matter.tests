// Writes known strings as front matter, in each of YAML's styles, and expects them to be read back.

import linkednotes { explain }
import random
import ./helpers { carry_out, files_of, index_of, index_of_files, index_with, link_names, renamed }
import ./samples { pick }

type Style = plain | single | double | folded

// Split at spaces, these are plain words and ones that look like YAML's own marks.
const words = `a b Café 東京 🌱 Bob's 'q' "q" a\b C# #tag x: 1,2 [1] {x} - > | null ~ &c`
const indicator = ascii_set("'\"#[\{->|&")
const in_brackets = ascii_set(",[]\{}")

fn any_string(edit rng: random.Rng) -> Text {
  choices = words.words().list()
  List.filled_by(1 + rng.below(4), _ => pick(edit rng, choices)).join(" ")
}

fn any_style(edit rng: random.Rng, string: Str, is_bracketed: Bool) -> Style {
  style = Style.all[rng.below(if is_bracketed { 3 } else { 4 })]
  needs_quotes = indicator.has(string[0])
    or string is "null" | "~"
    or string.contains("x:")
    or string.contains(" #")
    or is_bracketed and string.find_in(in_brackets) is not none
  if style is :plain and needs_quotes { :single } else { style }
}

fn escaped(string: Str, style: Style) -> Text {
  match style {
    :plain | :folded => string
    :single => string.replace("'", "''")
    :double => string.replace(`\`, `\\`).replace(`"`, `\"`)
  }
}

fn in_ascii(string: Str) -> Text {
  string.replace("é", `\xE9`).replace("東", `\u6771`).replace("🌱", `\U0001F331`)
}

// Some of the string's spaces become line breaks, and the lines after the first start with
// `margin`.
fn written(edit rng: random.Rng, string: Str, style: Style, margin: Str) -> Text {
  var text = ""
  for i, word in escaped(string, style).words().list() {
    wrap = if style is :double and rng.chance(0.5) { "\\\n{margin}\\ " } else { "\n{margin}" }
    if i > 0 {
      text.add(if rng.below(3) == 0 { wrap } else { " " })
    }

    text.add(if style is :double and rng.chance(0.5) { in_ascii(word) } else { word })
  }

  match style {
    :plain => text
    :single => "'{text}'"
    :double => "\"{text}\""
    :folded => ">-\n{margin}{text}"
  }
}

fn any_scalar(edit rng: random.Rng, string: Str, margin: Str, is_bracketed: Bool = false) -> Text {
  style = any_style(edit rng, string, is_bracketed)
  written(edit rng, string, style, margin)
}

fn any_value(edit rng: random.Rng, strings: [Text]) -> Text {
  if strings.is_empty() { return pick(edit rng, ["", " null", " ~", " []", " # none"]) }
  if strings is [only] and rng.chance(0.5) { return " {any_scalar(edit rng, only, " ")}" }
  if rng.chance(0.5) {
    items = strings.map(string => any_scalar(edit rng, string, "  ", is_bracketed: true))
    return " [{items.join(pick(edit rng, [", ", ",", ", # it's\n  "]))}]"
  }

  margin = pick(edit rng, ["", "  ", "    "])
  items = strings.map(string => "\n{margin}- {any_scalar(edit rng, string, "{margin}  ")}")
  pick(edit rng, ["", " # it's", " &id1"]) + items.join("")
}

fn front_matter(edit rng: random.Rng, entries: [Text]) -> Text {
  "---\n{entries.join("\n")}\n---\n".replace("\n", pick(edit rng, ["\n", "\r\n"]))
}

test "a note's aliases are just the strings under its alias keys" (seed: u32) {
  var rng = random.new(seed), entries = List<Text>(), aliases = List<Text>()
  for key in rng.sample(["alias", "aliases", "tags", "title"], 3) {
    strings = List.filled_by(rng.below(4), _ => any_string(edit rng))
    quote = pick(edit rng, ["", "", "'", "\""])
    entries.push("{quote}{key}{quote}:{any_value(edit rng, strings)}")
    if key.starts_with("alias") { aliases.extend(strings) }
  }

  text = front_matter(edit rng, entries)
  expect index_with(text).aliases("a.md") == aliases
}

// Each has a link that's real, a link that's quoted as code, or neither.
const markdown_blocks = [
  "Some text.",
  "See [[real]].",
  "# About [[real]]",
  "> [[real]]",
  "Run `a\n[[code]]` and [[real]]",
  "```sh\n[[code]]\n\n[[code]]\n```",
  "~~~\n---\nup: [[code]]\n~~~",
  "> ~~~\n> [[code]]\n> ~~~",
  "Try\n\n    [[code]]",
  "<pre>\n[[code]]\n\n[[code]]</pre> [[real]] <code>[[code]]</code>",
  "- [[real]]\n  ~~~\n  [[code]]\n  ~~~\n\nEnd",
]

fn any_markdown(edit rng: random.Rng) -> Text {
  List.filled_by(1 + rng.below(4), _ => pick(edit rng, markdown_blocks)).join("\n\n")
}

fn expect_only_real_links(text: Str) {
  expect link_names(text) == List.filled(text.count("[[real]]"), "real")
}

test "Markdown after a horizontal rule is read as it is after a blank line" (seed: u32) {
  var rng = random.new(seed)
  rest = "{any_markdown(edit rng)}\n\n---\n{any_markdown(edit rng)}"
  expect_only_real_links("---\n{rest}")

  index = index_of([("a.md", "---\n{rest}"), ("b.md", "   \n{rest}")])
  expect index.headings("a.md").map(it => it.place.span)
    == index.headings("b.md").map(it => it.place.span)
}

test "a time or a web address under a horizontal rule is no key" {
  first = each("Call at 10:30", "https://example.org/talk")
  text = "---\n{first}\n\n# Agenda\n\n![](cat.png)\n\n    [[Old]]\n\n---\nMore\n"
  files = [("cat.png", ""), ("Old.md", ""), ("a.md", text[..])]
  index = index_of(files)
  expect index.links("a.md").map(link => link.name) == ["cat.png"]
  expect index.headings("a.md").map(it => (it.title, it.place.line)) == [("Agenda", 4)]
  expect renamed(files, "cat.png", "dog.png").get("a.md") == text.replace("cat.png", "dog.png")
  expect index.plan_rename("Old.md", "New.md").notes == []
}

// No colon in these has a blank after it, so a line that's made of them has no key.
const keyless = ["Call", "10:30", "https://a.b/c", "a::b", ":x", `"Tea":3`, "aliases:x", "![](a:b)"]

fn any_keyless(edit rng: random.Rng) -> Text {
  List.filled_by(1 + rng.below(3), _ => pick(edit rng, keyless)).join(" ")
}

test "under a rule, a line with no key starts Markdown, whatever colons it has" (seed: u32) {
  var rng = random.new(seed)
  first = pick(edit rng, ["", "\n", "# Title\n", " "]) + any_keyless(edit rng)
  next = pick(edit rng, ["", "\nRoom: 4", "\n  Room: 4", "\nalias: x\ncover: a.png"])
  rest = "{first}{next}\n\n# Plan\n\n![](a.png)\n\n{any_markdown(edit rng)}\n\n---\n"
  index = index_of([("a.md", "---\n{rest}"), ("b.md", "   \n{rest}")])
  expect index.aliases("a.md") == []
  expect index.links("a.md").map(it => it.place.span)
    == index.links("b.md").map(it => it.place.span)
  expect index.headings("a.md").map(it => it.title) == index.headings("b.md").map(it => it.title)
}

test "a key ends at the first colon that has a blank or the line's end after it" (seed: u32) {
  var rng = random.new(seed)
  key = pick(edit rng, ["a", "og:image", "Call at 10:30", "https://a.b/c", "aliases:old", "'a:b'"])
  after = pick(edit rng, [" ", "\t", "\n  ", " 10:30 "])
  var entries: List<Text> = ["{key}:{after}[[real]]", "alias: Trip"]
  rng.shuffle(edit entries)
  text = front_matter(edit rng, entries)
  expect index_with(text).aliases("a.md") == ["Trip"]
  expect_only_real_links(text)
}

test "code is skipped in any string of the front matter" (seed: u32) {
  var rng = random.new(seed)
  (above, margin) =
    [("a: |", " "), ("a:\n- |+", "  "), ("a:\n  - b: |- # c", "      ")][rng.below(3)]
  block = "\n{any_markdown(edit rng)}".replace("\n", "\n{margin}")
  string = "{any_string(edit rng)} `x [[code]] y` [[real]] {any_string(edit rng)}"
  entries = [above + block, "b: {any_scalar(edit rng, string, "  ")}", "c: [[real]]"]
  expect_only_real_links(front_matter(edit rng, entries))
}

test "front matter can have all of its keys indented" {
  text = "---\n  aliases:\n    - Voyage\n  up: \"[[Old]]\"\n  cover: cat.png\n"
    + "  tags:\n    - travel\n---\n"
  files = [("cat.png", ""), ("Old.md", ""), ("a.md", text[..])]
  index = index_of(files)
  expect index.aliases("a.md") == ["Voyage"] and index.links("a.md").size == 2
  expect renamed(files, "Old.md", "New.md").get("a.md") == text.replace("[[Old]]", "[[New]]")
  expect renamed(files, "cat.png", "dog.png").get("a.md") == text.replace("cat.png", "dog.png")
}

test "indented aliases needn't come first, and can't be nested" {
  text = "---\n  title: Trip\n  aliases: [Voyage]\n  book:\n    aliases: [Tour]\n---\n"
  expect index_with(text).aliases("a.md") == ["Voyage"]
}

const note_names = ["Old", "Bob's", "it''s", "'Tis", `"Big" one`, `a\t`, `a\\b`, "Café 🌱"]

// Each has what comes before a string, the margin of its later lines, and what comes after it.
const places = [
  (" ", " ", ""),
  (" &id1 ", " ", " # it's"),
  ("\n- it's\n- ", "  ", ""),
  ("\n  - 'b': \"c\"\n    d: ", "     ", "\n    e: ''"),
  ("\n  b: |\n    'Tis\n  c:\n    - ", "      ", ""),
  (" [[[b]], 'c', ", " ", "]"),
  (" \{b: [c], \"d\": ", " ", "}"),
  (" [\nb,\n'c: d', ", " ", "\n]"),
  (" \{\nb: [\nc], d: ", " ", "\n}"),
  (" [\n", " ", "]"),
]

// The strings have a mark in place of each link's name, which says what style it's in. The
// body has no escapes or limits, like a folded block.
fn any_linking_note(edit rng: random.Rng) -> Text {
  entries = List.filled_by(3, i => {
    (before, margin, after) = places[rng.below(places.size)]
    string = "{any_string(edit rng)} [[<name>#<name>|<name>]] {any_string(edit rng)}"
    style = any_style(edit rng, string, is_bracketed: after.bytes.last() is some(']' | '}'))
    scalar = written(edit rng, string, style, margin).replace("<name>", "<{style.name}>")
    "key{i}:{before}{scalar}{if style is :folded and after.has('#') { "" } else { after }}"
  })

  front_matter(edit rng, entries) + "'[[<folded>#<folded>|<folded>]]'"
}

fn filled_in(note: Str, name: Str, others: Str) -> Text {
  var text = copy note
  for style in Style.all {
    text = text.replace("[[<{style.name}>", "[[{escaped(name, style)}")
    text = text.replace("<{style.name}>", escaped(others, style))
  }

  text
}

test "a link in any string is read as YAML has it, and a rename writes it so" (seed: u32) {
  var rng = random.new(seed)
  [from, to] = rng.sample(note_names, 2) else panic("there are enough")
  note = any_linking_note(edit rng)
  var files = files_of([("a.md", filled_in(note, from, from)), ("{from}.md", "# {from}")])
  var index = index_of_files(files)

  links = index.backlinks("{from}.md")
  expect links.size == 4 and links.all(link => link.destination is :heading(_))
  expect links.all(link => link.name == from and link.heading == from and link.label == from)

  carry_out(index.plan_rename("{from}.md", "{to}.md"), edit files, edit index)

  // With no quotes around it, a name can't start with one.
  plain = if to[0] is '\'' | '"' { "/{to}" } else { to }
  expect files.get("a.md") == filled_in(note.replace("[[<plain>", "[[{plain}"), to, from)
}

// Not all of these are valid YAML, and some make Markdown of the lines if they come first.
const typed_entries = [
  "cover: Old.md",
  "image: 'Old.md' # [[Old]]",
  "book:\n  cover: Old.md\n  aliases: [Tour]",
  "alias: >-\n  A trip\n# it's",
  "aliases: [\n  Voyage\n]",
  "alias: A trip\n- Tour",
  "\n# [[Old]]\na: b",
  "a: b\nStray `\n- [[Old]] `",
  "'[[Old]]':\n\n  - [[Old]]",
  "\{\n  \"up\": \"[[Old]]\"\n}",
]

fn any_entry(edit rng: random.Rng) -> Text {
  match rng.below(5) {
    0 => {
      strings = List.filled_by(rng.below(3), _ => any_string(edit rng))
      "{pick(edit rng, ["aliases", "tags"])}:{any_value(edit rng, strings)}"
    }
    1 => "up: {any_scalar(edit rng, "{any_string(edit rng)} [[Old]]", "  ")}"
    2 => "text: |" + "\n{any_markdown(edit rng)}".replace("real", "Old").replace("\n", "\n  ")
    else => pick(edit rng, typed_entries)
  }
}

// Says what's read from these lines of front matter, and what a rename does to them.
fn reading_of(lines: Str, margin: Str, new_path: Str) -> List<Text> {
  var files = files_of([("Old.md", "")])
  files["a.md"] = "---" + "\n{lines}".replace("\n", "\n{margin}") + "\n---\n\n    [[Old]]"
  var index = index_of_files(files)
  found = index.aliases("a.md")
    + index.links("a.md").map(link => "{link.kind} to {link.name} on line {link.place.line}")

  plan = index.plan_rename("Old.md", new_path) catch e { return found + [explain(e)] }
  carry_out(plan, edit files, edit index)
  found + [files["a.md"].cut_text("\n---\n").0.replace("\n{margin}", "\n")]
}

test "front matter is read and renamed in the same way however far it's indented" (seed: u32) {
  var rng = random.new(seed)
  lines = List.filled_by(1 + rng.below(4), _ => any_entry(edit rng)).join("\n")
  margin = " ".repeat(1 + rng.below(5))
  new_path = pick(edit rng, ["New.md", "Bob's.md", `"Big" one.md`, "Dune: Two.md"])
  expect reading_of(lines, margin, new_path) == reading_of(lines, "", new_path)
}

test "a fence at the margin of indented keys makes Markdown of them" {
  expect_only_real_links("---\n  Note: [[real]]\n  ~~~\n  [[code]]\n  ~~~\n---\n")
}

test "a bracket that closes left of the keys doesn't move their margin" {
  text = "---\n  aliases: [\n    Voyage\n]\n  up: '[[Old]]'\n  cover: cat.png\n---\n"
  index = index_with(text)
  expect index.aliases("a.md") == ["Voyage"]
  expect index.links("a.md").map(link => link.name) == ["Old", "cat.png"]
}

test "a list in brackets can have its items at the keys' margin" {
  lines = "related: [\n'[[x]]', '[[Old]]'\n]"
  expect reading_of(lines, each("", "  "), "Bob's.md").last()
    == "---\n{lines.replace("Old", "Bob''s")}"
}
