fn catalog_of(paths: [Str]) -> Catalog {
  var catalog = Catalog()
  for path in paths { catalog.add(path, []) }
  catalog
}

fn Catalog.find(self, from: Str, name: Str) -> Reach {
  @reach(Address(from), names.key_in(names.folder_of(from), name))
}

test "a short name goes to the nearest note" {
  catalog = catalog_of(["Plan.md", "work/Plan.md", "home/garden/Plan.md"])
  expect catalog.find("x.md", "plan") == :one("Plan.md")
  expect catalog.find("work/x.md", "plan") == :one("work/Plan.md")
  expect catalog.find("work/old/x.md", "plan") == :one("work/Plan.md")
  expect catalog.find("trips/x.md", "plan") == :one("Plan.md")
  expect catalog.find("x.md", "pla") == :nothing
}

test "equally near notes are a tie, which leaves out the farther ones" {
  catalog = catalog_of(["home/garden/Plan.md", "work/Plan.md", "Plan.md"])
  expect catalog.find("home/x.md", "Plan") == :tied(["Plan.md", "home/garden/Plan.md"])
}

test "notes whose paths differ only in case are a tie" {
  expect catalog_of(["A/b.md", "a/B.md"]).find("a/x.md", "/a/B") == :tied(["A/b.md", "a/B.md"])
}

test "folders in a name narrow it down" {
  catalog = catalog_of(["a/n.md", "x/a/n.md", "x/ba/n.md"])
  expect catalog.find("x/ba/y.md", "a/n") == :one("x/a/n.md")
  expect catalog.find("x/ba/y.md", "/a/n") == :one("a/n.md")
  expect catalog.find("x/ba/y.md", "../../a/n") == :one("a/n.md")
  expect catalog.find("x/ba/y.md", "/n") == :nothing
}

test "an alias is a name like any other" {
  var catalog = catalog_of(["JS.md"])
  catalog.add("code/JavaScript.md", ["js", "JS", "javascript", "ES/6", "/JS"])
  catalog.add("Jane.md", ["JS"])
  expect catalog.find("code/x.md", "JS") == :one("code/JavaScript.md")
  expect catalog.find("x.md", "JavaScript") == :one("code/JavaScript.md")
  expect catalog.find("x.md", "es/6") == :one("code/JavaScript.md")
  expect catalog.find("x.md", "JS") == :tied(["JS.md", "Jane.md"])
  expect catalog.find("code/x.md", "/JS") == :one("JS.md")
}

test "a note that's removed leaves nothing behind" {
  var catalog = catalog_of(["a/n.md"])
  catalog.add("b/n.md", ["m"])
  catalog.remove("b/n.md", ["m"])
  expect catalog == catalog_of(["a/n.md"])
}
