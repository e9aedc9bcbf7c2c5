import linkednotes { Edit, Move, NoteEdits, Place, Plan, Span, apply_edits }
import xxh
import ./helpers { carry_out, files_of, index_of, index_of_files, index_with, renamed }

test "a plan says which bytes to replace, under the paths from before the move" {
  index = index_of([("old.md", "é [[old]]"), ("a.md", "[[a]]")])
  change = Edit { span: Span { start: 5, end: 8 }, old_text: "old".bytes, new_text: "new" }
  expect index.plan_rename("old.md", "new.md") == Plan {
    moves: [Move { from: "old.md", to: "new.md" }],
    notes: [NoteEdits { path: "old.md", checksum: xxh.xxh64("é [[old]]"), edits: [change] }],
    newly_working: [],
  }
}

test "a plan's edits are refused on any text but the one that they were made for" {
  index = index_with("See [[Plan]].", ["Plan.md"])
  note = index.plan_rename("Plan.md", "Plan B.md").notes[0]
  expect apply_edits("See [[Plan]].", note) == "See [[Plan B]].".bytes

  other = each("See [[Plan B]].", "See [[Planet]].", "See a Plan here.", "See [[Plan]]. More")
  expect apply_edits(other, note) fails :stale_edits
}

test "only the name in a link changes, and not its heading, its label, code or prose" {
  before = "Old: ![[ old #Old| Old ]] `[[Old]]`\r\n| [[Old.md\\|x]] |\n```\n[[Old]]\n```"
  after = "Old: ![[ New #Old| Old ]] `[[Old]]`\r\n| [[New.md\\|x]] |\n```\n[[Old]]\n```"
  expect renamed([("a.md", before), ("Old.md", "# Old")], "Old.md", "New.md")
    == files_of([("a.md", after), ("New.md", "# Old")])
}

test "a link that the new name would capture, or tie with, keeps its note" {
  to = each("work/Plan.md", "work/sub/Plan.md")
  files = [("Plan.md", ""), ("work/log.md", "[[Plan]] [[Draft]]"), ("work/Draft.md", "")]
  draft = if to == "work/Plan.md" { "Plan" } else { "sub/Plan" }
  expect renamed(files, "work/Draft.md", to).get("work/log.md") == "[[/Plan]] [[{draft}]]"
}

test "a link by an alias is left alone, unless the new name would capture it" {
  files = [("code/JavaScript.md", "---\nalias: JS\n---"), ("a.md", "[[JS]]"), ("b.md", "")]
  expect renamed(files, "code/JavaScript.md", "code/ES.md").get("a.md") == "[[JS]]"
  expect renamed(files, "b.md", "JS.md").get("a.md") == "[[JavaScript]]"
}

test "the aliases of a moved note don't capture links either" {
  files = [("x/y/Jane.md", "---\nalias: JS\n---"), ("code/JS.md", ""), ("a.md", "[[JS]]")]
  expect renamed(files, "x/y/Jane.md", "Jane.md").get("a.md") == "[[code/JS]]"
}

test "a moved note's own links keep their notes" {
  files = [
    ("a/x.md", "[[n]] [[./n]] [[m]] [[#H]] [[x]]"),
    ("a/n.md", ""),
    ("b/n.md", ""),
    ("m.md", ""),
  ]
  expect renamed(files, "a/x.md", "b/x.md").get("b/x.md") == "[[a/n]] [[../a/n]] [[m]] [[#H]] [[x]]"
}

test "a link in front matter is edited" {
  files = [("a.md", "---\nup: \"[[b]]\"\n---"), ("b.md", "")]
  expect renamed(files, "b.md", "c.md").get("a.md") == "---\nup: \"[[c]]\"\n---"
}

test "a name in front matter is escaped for the quotes around it" {
  (plain, escaped) = ("---\nup: '[[b]]'\n---", "---\nup: '[[Bob''s]]'\n---")
  expect renamed([("a.md", plain), ("b.md", "")], "b.md", "Bob's.md").get("a.md") == escaped
  expect renamed([("a.md", escaped), ("Bob's.md", "")], "Bob's.md", "b.md").get("a.md") == plain
}

test "a link with no quotes in front matter gets a name that YAML can hold" {
  files = [("a.md", "---\nup: [[Old]]\nto: \"[[Old]]\"\n---\n[[Old]]\n"), ("people/Old.md", "")]
  expect renamed(files, "people/Old.md", "people/@smith.md").get("a.md")
    == "---\nup: [[people/@smith]]\nto: \"[[@smith]]\"\n---\n[[@smith]]\n"
}

test "a rename is refused if a link with no quotes has no new name that YAML can hold" {
  files = [("a.md", "---\nsee: the [[Old]] page\n---\n"), ("Old.md", "")]
  expect index_of(files).plan_rename("Old.md", "Dune: Two.md") fails :needs_quotes(Place {
    path: "a.md",
    line: 2,
    span: Span { start: 13, end: 20 },
  })

  name = each("Smith, John", "Bob's plan")
  expect renamed(files, "Old.md", "{name}.md").get("a.md") == "---\nsee: the [[{name}]] page\n---\n"
}

test "a rename is refused if the old name opens a brace that its label closes" {
  files = [("a.md", "---\nup: [[\{a|b}]]\n---\n"), ("\{a.md", "")]
  expect index_of(files).plan_rename("\{a.md", "c.md") fails :needs_quotes(Place {
    path: "a.md",
    line: 2,
    ..,
  })
}

test "a rename is refused if the old name is in a string that runs from one link to another" {
  (first, second) = each(("'a", "b'"), ("'a", "b', c"), (`"a`, `b" : c`))
  text = "---\nup: [[[{first}]], [[{second}]]]\n---\n"
  index = index_with(text, ["{second}.md"[..]])
  expect index.plan_rename("{second}.md", "d.md") fails :needs_quotes(_)
}

test "a block, a comment or quotes after a tag can hold a name that a bare link can't" {
  entry =
    each("a: |\n  [[@]]", "a: b # [[@]]", "# [[@]]\na: b", "a: !!str '[[@]]'", "a: b\n? '[[@]]'")
  text = "---\n{entry}\n---"
  expect renamed([("a.md", text.replace("@", "b")), ("b.md", "")], "b.md", "c: d.md").get("a.md")
    == text.replace("@", "c: d")
}

test "code isn't edited for being between two lines of dashes" {
  text = each(
    "---\n# Slide\n```sh\necho [[b]]\n```\n---\n[[b|real]]",
    "---\nA sample:\n```yaml\n---\nup: [[b]]\n```\n[[b|real]]",
    "---\nusage: |\n  ```\n  [[b]]\n  ```\n---\n[[b|real]]",
  )

  expect renamed([("a.md", text), ("b.md", "")], "b.md", "c.md").get("a.md")
    == text.replace("b|real", "c|real")
}

test "the links in a footnote's later paragraphs are edited, and its code isn't" {
  text =
    "Text[^1]\n\n[^1]: See [[@]].\n\n    Also [[@]].\n\n        [[Old]]\n\nEnd\n\n    [[Old]]\n"
  files = [("a.md", text.replace("@", "Old")[..]), ("Old.md", "")]
  expect index_of(files).backlinks("Old.md").map(link => link.place.line) == [3, 5]
  expect renamed(files, "Old.md", "New.md").get("a.md") == text.replace("@", "New")
}

test "code that's quoted in HTML isn't edited" {
  text =
    "Type <CODE class=\"x\">[[Old]] Old</CODE> for [[@]].\n\n<pre>\n# Old\n\n[[Old]]\n</pre>\n\n"
      + "A lone <code> and [[@]].\n"
  files = [("a.md", text.replace("@", "Old")[..]), ("Old.md", "")]
  expect renamed(files, "Old.md", "New.md").get("a.md") == text.replace("@", "New")

  index = index_of(files)
  expect index.links("a.md").map(link => link.place.line) == [1, 9]
  expect index.headings("a.md") == [] and index.unlinked_mentions("Old.md") == []
}

test "missing and ambiguous links aren't edited, and are listed if they start to work" {
  index = index_of([("x.md", "[[n]]\n[[new]]\n[[gone]]"), ("a/n.md", ""), ("b/n.md", "")])
  plan = index.plan_rename("a/n.md", "a/new.md")
  expect plan.notes == [] and plan.newly_working.map(place => place.line) == [1, 2]
}

test "a change of case needs no edits, and no change needs no move" {
  index = index_with("[[b]]", ["b.md"])
  expect index.plan_rename("b.md", "B.md").notes == []
  expect index.plan_rename("b.md", "b.md") == Plan { moves: [], notes: [], newly_working: [] }
}

test "a rename is refused if it would overwrite a note or strand a link" {
  index = index_with("[[b]]", ["b.md"])
  expect index.plan_rename("b.md", each("a.md", "A.md", "a.MD")) fails :taken("a.md")
  expect index.plan_rename("b.md", "a") succeeds
  expect index.plan_rename("b.md", "../b.md") fails :bad_path
  expect index.plan_rename("c.md", "d.md") fails :no_such_note

  // Such a name is fine for a note that nothing links to.
  to = each("C#.md", "x|y.md", "x]].md", "`x.md", "x\ny.md")
  expect index.plan_rename("b.md", to) fails :unlinkable(to)
  expect index.plan_rename("a.md", to) succeeds
}

test "a file and the note that's named after it each have their own links" {
  files = [("paper.pdf", ""), ("paper.pdf.md", "![[paper.pdf]]"), ("a.md", "[[paper.pdf.md]]")]
  index = index_of(files)
  expect index.broken_links() == []
  expect index.backlinks("paper.pdf").map(link => link.place.path) == ["paper.pdf.md"]
  expect index.backlinks("paper.pdf.md").map(link => link.place.path) == ["a.md"]

  expect index.plan_rename("paper.pdf", "b.pdf").notes.map(note => note.edits.size) == [1]
  expect renamed(files, "paper.pdf", "b.pdf").get("paper.pdf.md") == "![[b.pdf]]"
}

test "a note can be named after a file that's beside it" {
  files = [("paper.pdf", ""), ("Notes.md", ""), ("a.md", "[[Notes]] ![[paper.pdf]]")]
  expect renamed(files, "Notes.md", "paper.pdf.md").get("a.md") == "[[paper.pdf.md]] ![[paper.pdf]]"
}

test "a folder's notes move together, so the links among them mostly stay as they are" {
  var files = files_of([
    ("a/x.md", "[[n]] [[./sub/y]] [[/a/n]] [[../n]]"),
    ("a/n.md", ""),
    ("a/sub/y.md", ""),
    ("ab/z.md", "[[a/n]] [[y]]"),
    ("n.md", ""),
  ])

  var index = index_of_files(files)
  carry_out(index.plan_folder_rename("a", "old/b"), edit files, edit index)
  expect files == files_of([
    ("old/b/x.md", "[[n]] [[./sub/y]] [[/old/b/n]] [[../../n]]"),
    ("old/b/n.md", ""),
    ("old/b/sub/y.md", ""),
    ("ab/z.md", "[[b/n]] [[y]]"),
    ("n.md", ""),
  ])
}

test "folders can be merged, unless a note would land on another, even one that's moving too" {
  index = index_of([("a/n.md", ""), ("a/b/n.md", ""), ("c/m.md", "")])
  expect index.plan_folder_rename("a", "c").moves.map(move => move.to) == ["c/b/n.md", "c/n.md"]
  expect index.plan_folder_rename("a/b", "a") fails :taken("a/n.md")
  expect index.plan_folder_rename("a", "a/b") fails :taken("a/b/n.md")
  expect index.plan_folder_rename(each("d", "a/n.md"), "e") fails :no_such_note
  expect index.plan_folder_rename("a/", "e") fails :bad_path
}
