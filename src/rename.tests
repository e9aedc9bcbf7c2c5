// Few plans fail the check that reads a note back, so these tests give it bad edits.

import ./span { Span }

const text = "---\nalias: x\ncover: ./c.png\nimage: C.PNG\n---\n[[old]] [[other]] [[gone]] [a](./other.md) [b](OTHER)"

// Says whether these replacements in a.md pass, when old.md is renamed to new.md.
fn passes(replacements: [(Str, Str)]) -> Bool {
  var notes = Map<Text, Note>(), before = Catalog()
  for path in ["a.md", "old.md", "other.md", "b/new.md", "c.png"] {
    notes[path] = Note(path, if path == "a.md" { text.bytes } else { "".bytes })
    before.add(path, notes[path].aliases)
  }

  changes = replacements.map(((old_text, new_text)) => {
    start = text.find_bytes(old_text) else panic("it's in the text")
    Edit { span: Span { start, end: start + old_text.size }, old_text: old_text.bytes, new_text }
  })

  change = Change(notes, before, [Move { from: "old.md", to: "new.md" }])
  change.reads_back(notes["a.md"], changes)
}

test "edits pass if each link that worked reaches the same note" {
  expect passes([("old", each("new", "/new.md"))])
  expect passes([("old", "new"), ("other", "./other"), ("gone", "lost")])
}

test "edits don't pass if a link is left behind, or is sent to another note" {
  expect not passes([])
  expect not passes([("old", each("old", "other", "b/new", "#new"))])
  expect not passes([("old", "new"), ("other", each("new", "gone"))])
}

test "edits don't pass if they make or hide a link, or change an alias" {
  expect not passes([("old", "new"), ("gone", each("a]] [[b", "`a`"))])
  expect not passes([("x", "y"), ("old", "new")])
}

test "edits don't pass if an address that was exact, or is new, doesn't spell its file's path" {
  expect passes([("old", "new"), ("./other.md", "/other.md"), ("OTHER", "other.md")])
  expect not passes([("old", "new"), (each("./other.md", "OTHER"), each("Other.md", "other"))])
}

test "edits don't pass if a cover doesn't spell its file's path, or is no longer a cover" {
  expect passes([("./c.png", "/c.png"), ("C.PNG", "c.png"), ("old", "new")])
  expect not passes([(each("./c.png", "C.PNG"), each("C.png", "c.png.md", "c")), ("old", "new")])
}
