// The pictures that front matter names as `cover` or `image`, in lists and through renames.

import linkednotes { Link, Place, Plan, Span }
import ./helpers { index_of, index_of_files, index_with, renamed }

fn edit_count(plan: Plan) -> Int { plan.notes.sum(note => note.edits.size) }

const trip = [
  ("b.md", ""),
  ("trip/img/cat.png", ""),
  ("trip/a.md", "---\ntitle: Trip\ncover: img/cat.png # summer\n---\n[[b]]"),
]

test "a cover is listed among a note's links, and is its picture's backlink" {
  index = index_of(trip)
  links = index.links("trip/a.md")
  expect links.size == 2 and links[1].kind is :double_bracket and links[1].name == "b"
  expect links[0] == Link {
    kind: :cover,
    place: Place { path: "trip/a.md", line: 3, span: Span { start: 23, end: 34 } },
    name: "img/cat.png",
    heading: none,
    label: "cover",
    destination: :note("trip/img/cat.png"),
  }

  expect index.backlinks("trip/img/cat.png") == [links[0]]
}

test "a cover follows its picture, and needs no edit if they move together" {
  expect renamed(trip, "trip/img/cat.png", "pics/my cat.png").get("trip/a.md")
    == "---\ntitle: Trip\ncover: ../pics/my cat.png # summer\n---\n[[b]]"
  expect index_of(trip).plan_folder_rename("trip", "2027/trip").notes == []
}

test "moving a note edits its covers as it does its addresses" {
  files = [
    ("cat.png", ""),
    ("a.md", "---\ncover: \"./cat.png\"\nimage: /cat.png\n---\n![](cat.png)"),
  ]
  expect edit_count(index_of(files).plan_rename("a.md", "old/a.md")) == 2
  expect renamed(files, "a.md", "old/a.md").get("old/a.md")
    == "---\ncover: \"../cat.png\"\nimage: /cat.png\n---\n![](../cat.png)"
}

test "a cover is read and written letter for letter" {
  files = [("my cat.png", ""), ("a.md", "---\ncover: my%20cat.png\nimage: my cat.png\n---\n")]
  index = index_of(files)
  expect index.broken_links().map(link => link.place.line) == [2]

  plan = index.plan_rename("my cat.png", "my%20cat.png")
  expect edit_count(plan) == 1 and plan.newly_working == [index.broken_links()[0].place]
  expect renamed(files, "my cat.png", "my%20cat.png").get("a.md")
    == "---\ncover: my%20cat.png\nimage: my%20cat.png\n---\n"
}

test "a cover starts from its own folder, and stays exact" {
  files = [("cat.png", ""), ("work/a.md", "---\ncover: cat.png\nimage: ../cat.png\n---\n")]
  index = index_of(files)
  expect index.links("work/a.md").map(link => link.destination) == [:missing_note, :note("cat.png")]
  expect edit_count(index.plan_rename("cat.png", "Cat.png")) == 1
  expect renamed(files, "cat.png", "Cat.png").get("work/a.md")
    == "---\ncover: cat.png\nimage: ../Cat.png\n---\n"
}

test "a word, a web address, another key or a nested one is no cover" {
  text = "---\ncover: hardback\nimage: https://example.org/cat.png\nbanner: cat.png\n"
    + "book:\n  cover: cat.png\n---\ncover: cat.png"
  index = index_with(text, ["cat.png"])
  expect index.links("a.md") == [] and index.plan_rename("cat.png", "dog.png").notes == []
}

test "there's no cover between braces, or under a first key that has a link in it" {
  lines = each(
    `{"cover": "cat.png"}`,
    `{"cover":"cat.png"}`,
    "\{\ncover: cat.png\n}",
    "[[Ann]]: hello\ncover: cat.png",
    "At 10:30 with [[Ann]]: tea\ncover: cat.png",
  )

  text = "---" + "\n{lines}".replace("\n", each("\n", "\n  ")) + "\n---\n"
  index = index_with(text, ["cat.png"])
  expect index.backlinks("cat.png") == [] and index.plan_rename("cat.png", "dog.png").notes == []
}

test "a number with no quotes is no cover" {
  text = "---\nup: [[\{a|b}]]\ncover: 9.99\nimage: \"9.99\"\n---\n"
  broken = index_with(text, ["\{a.md"]).broken_links()
  expect broken.map(link => (link.kind, link.place.line)) == [(:cover, 4)]
}

test "a double-bracket link is read as in any other key, and a list isn't read" {
  files = [
    ("img/cat.png", ""),
    ("a.md", "---\ncover: \"[[cat.png]]\"\nimage: [img/cat.png]\n---\n"),
  ]
  index = index_of(files)
  expect index.links("a.md").map(link => link.kind) == [:double_bracket]
  expect edit_count(index.plan_rename("img/cat.png", "img/dog.png")) == 1
  expect renamed(files, "img/cat.png", "img/dog.png").get("a.md")
    == "---\ncover: \"[[dog.png]]\"\nimage: [img/cat.png]\n---\n"
}

fn with_cover(value: Str) -> Text { "---\ncover: {value}\n---\n" }

test "a rename writes a path with the escapes of its quotes" {
  (before, after) =
    each(("a.png", `a's "b".png`), ("'a.png'", `'a''s "b".png'`), (`"a.png"`, `"a's \"b\".png"`))
  files = renamed([("a.png", ""), ("n.md", with_cover(before)[..])], "a.png", `a's "b".png`)
  expect files.get("n.md") == with_cover(after)
}

test "a rename that would spoil the YAML is refused, until the cover is in double quotes" {
  to = each("a #1.png", "Dune: Two/a.png", "a\n.png")
  index = index_of([("a.png", ""), ("n.md", with_cover("/a.png")[..])])
  expect index.plan_rename("a.png", to) fails :needs_quotes(Place { path: "n.md", line: 2, .. })

  files = renamed([("a.png", ""), ("n.md", with_cover(`"/a.png"`)[..])], "a.png", to)
  expect index_of_files(files).links("n.md").map(link => link.name) == ["/{to}"]
}

test "a rename is refused if the new path would be no cover" {
  to = each("cat", "v1.2/cat", "[[b]].png")
  index = index_of([("a.png", ""), ("n.md", with_cover(each("a.png", `"a.png"`))[..])])
  expect index.plan_rename("a.png", to) fails :unlinkable(_)
}

test "a link in a cover's comment is renamed too, and isn't hidden by the new path" {
  files = [("a.png", ""), ("n.md", with_cover("a.png # [[/a.png]] `")[..])]
  expect renamed(files, "a.png", "b.png").get("n.md") == with_cover("b.png # [[/b.png]] `")

  index = index_of([("a.png", ""), ("n.md", with_cover("a.png # [[n]] `")[..])])
  expect index.plan_rename("a.png", "b`.png") fails :failed_check("n.md")
}
