import ./tests/helpers { index_of }

fn place(path: Str, line: Size, start: Size, end: Size) -> Place {
  Place { path, line, span: Span { start, end } }
}

const sample = """
  ---
  aliases: [Start]
  up: "[[Top]]"
  ---
  # Home
  See [[Plan#Next steps|the plan]], not `[[Code]]`.
  ```
  # [[Fenced]]
  ```
  More
  ----
  """

test "a note's links, headings and aliases are read, and its code isn't" {
  var index = index_of([("work/Plan.md", "text\n## Next  Steps")])
  index.put("Home.md", sample)
  expect index.aliases("Home.md") == ["Start"]
  expect index.headings("Home.md") == [
    Heading { level: 1, title: "Home", place: place("Home.md", 5, 41, 45) },
    Heading { level: 2, title: "More", place: place("Home.md", 10, 117, 121) },
  ]

  links = index.links("Home.md")
  expect links.map(link => link.name) == ["Top", "Plan"]
  expect links[1] == Link {
    kind: :double_bracket,
    place: place("Home.md", 6, 50, 78),
    name: "Plan",
    heading: "Next steps",
    label: "the plan",
    destination: :heading(place("work/Plan.md", 2, 8, 19)),
  }
}

test "a name leads to a note, a heading, several notes or nothing" {
  index = index_of([("a/n.md", "# H\n# h"), ("b/n.md", "")])
  expect index.resolve("a/new.md", " N ") == :note("a/n.md")
  expect index.resolve("a/new.md", "n#h") == :heading(place("a/n.md", 1, 2, 3))
  expect index.resolve("a/n.md", "#h") == :heading(place("a/n.md", 1, 2, 3))
  expect index.resolve("b/new.md", "n#h") == :missing_heading("b/n.md")
  expect index.resolve("b/new.md", each("n#", "n#^id")) == :note("b/n.md")
  expect index.resolve("new.md", "n#h") == :ambiguous(Tie { count: 2, paths: ["a/n.md", "b/n.md"] })
  expect index.resolve("new.md", each("m", "#h", "")) == :missing_note
}

test "a note that's replaced or removed takes its names with it" {
  var index = index_of([("a.md", "---\nalias: x\n---")])
  index.put("a.md", "---\nalias: y\n---")
  expect index.resolve("n.md", "x") == :missing_note and index.resolve("n.md", "y") == :note("a.md")
  expect index.remove("a.md") and not index.remove("a.md")
  expect index.resolve("n.md", each("a", "y")) == :missing_note
}

test "bad paths and unknown notes are refused" {
  var index = Index()
  expect index.put(each("", "/a.md", "a/../b.md"), "") fails :bad_path
  expect index.put([0xff], "") fails :bad_path
  expect index.links("a.md") fails :no_such_note
  expect explain(:no_such_note) == "there's no such note"
}

test "a note that isn't UTF-8 still has its links" {
  var index = Index()
  index.put("a.md", concat(["caf", [0xe9], " [[a]]"]))
  expect index.links("a.md").map(link => link.place) == [place("a.md", 1, 5, 10)]
}

fn listed(links: [Link]) -> List<Text> { links.map(link => "{link.place.path}: {link.name}") }

test "backlinks are the links that reach a note, by any of its names" {
  index = index_of([
    ("z.md", "[[Plan]] [[work/Plan]] [[Goals#gone]]"),
    ("home/Plan.md", "[[Plan]] [[../work/Plan]]"),
    ("work/Plan.md", "---\nalias: Goals\n---\n[[Plan]] [[#Top]]"),
    ("work/log.md", "[[plan.md]] `[[Plan]]`"),
  ])

  expect listed(index.backlinks("work/Plan.md"))
    == ["home/Plan.md: ../work/Plan", "work/log.md: plan.md", "z.md: work/Plan", "z.md: Goals"]
  expect index.backlinks("home/Plan.md") == []
}

test "a nearer note takes a backlink, and gives it back when it goes" {
  var index = index_of([("a/x.md", "[[n]] [[n]]"), ("n.md", ""), ("a/n.md", "")])
  expect index.backlinks("n.md") == [] and index.backlinks("a/n.md").size == 2
  _ = index.remove("a/n.md")
  expect index.backlinks("n.md").size == 2
  index.put("a/x.md", "")
  expect index.backlinks("n.md") == [] and index.linkers.is_empty()
}

test "a link is broken if its note or heading is missing, or it's ambiguous" {
  index = index_of([
    ("z.md", "[[n]] [[a/n#H]] [[a/n#I]] [[#H]] ![[cat.png]]"),
    ("b/n.md", "[[n]] [[m]]"),
    ("a/n.md", "# H"),
    ("cat.png", ""),
  ])

  expect listed(index.broken_links()) == ["b/n.md: m", "z.md: n", "z.md: a/n", "z.md: "]
  expect index.broken_links().map(link => link.destination) == [
    :missing_note,
    :ambiguous(Tie { count: 2, paths: ["a/n.md", "b/n.md"] }),
    :missing_heading("a/n.md"),
    :missing_heading("z.md"),
  ]
}

test "a list of links gives only the first ten notes of a tie, and resolve gives them all" {
  paths = List.filled_by(2000, i => "p{i.zero_pad(4)}/index.md")
  var index = index_of([("a.md", "[[index]]\n[[index]]")])
  for path in paths { index.put(path, "") }

  expect index.broken_links().map(link => link.destination)
    == List.filled(2, Destination.ambiguous(Tie { count: 2000, paths: paths[..10] }))
  expect index.resolve("a.md", "index") == :ambiguous(Tie { count: 2000, paths })
}

test "a new link is given the shortest name that works" {
  index = index_of([("a/n.md", ""), ("b/n.md", ""), ("C#.md", "")])
  expect index.name_for("a/x.md", "a/n.md") == "n" and index.name_for("a/x.md", "b/n.md") == "b/n"
  expect index.name_for("a/x.md", "C#.md") fails :unlinkable("C#.md")
}

test "a mention is a name or an alias in the prose or headings of another note" {
  index = index_of([
    ("z.md", "---\ntopic: plan\n---\n# Goals\n[[Plan]] [[x|plan]] `plan` plan\n\n    plan"),
    ("work/Plan.md", "---\nalias: Goals\n---\nThis plan"),
    ("a.md", "A plan."),
  ])

  expect index.unlinked_mentions("work/Plan.md")
    == [place("a.md", 1, 2, 6), place("z.md", 4, 22, 27), place("z.md", 5, 55, 59)]
}

test "a title in a Markdown link or a web address isn't a mention, whatever else is in it" {
  text = each(
    "[`run`](docs/plan.md)",
    "[the `x` plan](a.md)",
    "[![badge](b.png)](plan.md)",
    "[a](wiki/Map_(b)_plan)",
    "www.example.org/plan",
  )

  expect index_of([("plan.md", ""), ("a.md", text)]).unlinked_mentions("plan.md") == []
}

test "a mention after a web address is found with no ASCII space between them" {
  text = each("|https://example.org|計画|", "https://example.org、計画")
  expect index_of([("計画.md", ""), ("a.md", text)]).unlinked_mentions("計画.md").size == 1
}
