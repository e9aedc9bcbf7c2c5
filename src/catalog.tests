import random

fn catalog_of(paths: [Str]) -> Catalog {
  var catalog = Catalog()
  for path in paths { catalog.add(path, []) }
  catalog
}

fn key_at(from: Str, name: Str) -> LinkKey {
  LinkKey {
    name: names.key_in(names.folder_of(from), name),
    has_extension: names.has_extension(name),
  }
}

fn Catalog.find(self, from: Str, name: Str) -> Reach { @reach(Location(from), key_at(from, name)) }

fn Catalog.tie(self, from: Str, name: Str) -> List<Text> {
  expect @find(from, name) == :tied
  @meant_paths(Location(from), key_at(from, name))
}

test "a short name goes to the nearest note" {
  catalog = catalog_of(["Plan.md", "work/Plan.md", "home/garden/Plan.md"])
  expect catalog.find("x.md", "plan") == :one("Plan.md")
  expect catalog.find("work/x.md", "plan") == :one("work/Plan.md")
  expect catalog.find("work/old/x.md", "plan") == :one("work/Plan.md")
  expect catalog.find("trips/x.md", "plan") == :one("Plan.md")
  expect catalog.find("x.md", "pla") == :nothing
}

test "equally near notes are a tie, which leaves out the farther ones" {
  catalog = catalog_of(["home/garden/Plan.md", "work/Plan.md", "Plan.md"])
  expect catalog.tie("home/x.md", "Plan") == ["Plan.md", "home/garden/Plan.md"]
}

test "notes whose paths differ only in case are a tie" {
  expect catalog_of(["A/b.md", "a/B.md"]).tie("a/x.md", "/a/B") == ["A/b.md", "a/B.md"]
}

test "where a folder has X and X.md, each name means the one that it spells" {
  catalog = catalog_of(["a/p.pdf", "a/P.pdf.md", "p.pdf.md"])
  expect catalog.find("a/x.md", each("p.pdf", "a/P.PDF", "/a/p.pdf", "./p.pdf")) == :one("a/p.pdf")
  expect catalog.find("a/x.md", each("p.pdf.md", "a/p.pdf.MD", "./p.pdf.md")) == :one("a/P.pdf.md")
  expect catalog.find("x.md", "p.pdf") == :one("p.pdf.md")
}

test "spelling out X or X.md settles no tie with another folder, or with an alias" {
  var catalog = catalog_of(["a/p.pdf", "b/p.pdf.md"])
  expect catalog.tie("x.md", each("p.pdf", "p.pdf.md")) == ["a/p.pdf", "b/p.pdf.md"]

  catalog.add("a/p.pdf.md", ["p.pdf", "Paper"])
  catalog.add("a/p.pdf", ["Paper"])
  expect catalog.tie("x.md", "p.pdf") == ["a/p.pdf", "b/p.pdf.md"]
  expect catalog.find("a/x.md", "p.pdf") == :one("a/p.pdf")
  expect catalog.tie("a/x.md", "Paper") == ["a/p.pdf", "a/p.pdf.md"]

  catalog.add("a/q.md", ["p.pdf"])
  expect catalog.tie("a/x.md", "p.pdf") == ["a/p.pdf", "a/q.md"]
}

test "folders in a name narrow it down" {
  catalog = catalog_of(["a/n.md", "x/a/n.md", "x/ba/n.md"])
  expect catalog.find("x/ba/y.md", "a/n") == :one("x/a/n.md")
  expect catalog.find("x/ba/y.md", "/a/n") == :one("a/n.md")
  expect catalog.find("x/ba/y.md", "../../a/n") == :one("a/n.md")
  expect catalog.find("x/ba/y.md", "/n") == :nothing
}

test "an alias is a name like any other" {
  var catalog = catalog_of(["JS.md"])
  catalog.add("code/JavaScript.md", ["js", "JS", "javascript", "ES/6", "/JS"])
  catalog.add("Jane.md", ["JS"])
  expect catalog.find("code/x.md", "JS") == :one("code/JavaScript.md")
  expect catalog.find("x.md", "JavaScript") == :one("code/JavaScript.md")
  expect catalog.find("x.md", "es/6") == :one("code/JavaScript.md")
  expect catalog.tie("x.md", "JS") == ["JS.md", "Jane.md"]
  expect catalog.find("code/x.md", "/JS") == :one("JS.md")
}

test "a note that's removed leaves nothing behind" {
  var catalog = catalog_of(["a/n.md"])
  catalog.add("b/n.md", ["m"])
  catalog.remove("b/n.md", ["m"])
  expect catalog == catalog_of(["a/n.md"])
}

// Some of these start with others, and a space sorts before a slash while a letter sorts after it.
const folders = ["a/", "A/", "a b/", "ab/", "b/"]

fn any_path(edit rng: random.Rng) -> Text {
  List.filled_by(rng.below(6), _ => copy folders[rng.below(folders.size)]).join("") + "n.md"
}

test "among many notes with one name, the shortlist gives the same answer as all" (seed: u32) {
  var rng = random.new(seed), catalog = Catalog(), paths = Set<Text>()
  while paths.size <= 2 * few {
    path = any_path(edit rng)
    if paths.add(path) {
      catalog.add(path, [])
    } else {
      paths.swap_remove(path)
      catalog.remove(path, [])
    }
  }

  all = paths.map(path => Location(path))
  for _ in 0..30 {
    from = Location(any_path(edit rng))
    best = all.filter(one => all.all(other => from.steps_to(one) <= from.steps_to(other)))
    expect catalog.nearest_paths(from, "n") == best.map(one => one.path).sorted()
    expect catalog.find(from.path, "n") == if best is [only] { :one(only.path) } else { :tied }
  }
}
