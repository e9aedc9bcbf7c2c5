const paths = ["n.md", "a/n.md", "a/b/n.md", "x/b/n.md", "a/b/m.md", "C#/n.md", "C#/d/n.md"]

// Returns the name that a link in `from` would be given, or "-" if there's none.
fn respelled(from: Str, target: Str, written: Str) -> Text {
  var catalog = Catalog()
  for path in paths { catalog.add(path, []) }
  if not paths.has(target) { catalog.add(target, []) }
  name_for(catalog, Location(from), target, written, :bare) else "-"
}

test respelled {
  // A name has only as many folders as it needs.
  "a/f.md", "a/n.md", "old"      => "n"
  "a/f.md", "a/b/n.md", "old"    => "b/n"
  "a/f.md", "x/b/n.md", "old"    => "x/b/n"
  "a/f.md", "n.md", "old"        => "/n"

  // It keeps its style.
  "f.md", "a/b/m.md", "old.md"   => "m.md"
  "f.md", "a/b/m.md", "y/old"    => "b/m"
  "f.md", "a/b/m.md", "/old"     => "/a/b/m"
  "a/f.md", "a/b/m.md", "../old" => "./b/m"
  "ab/f.md", "a/b/m.md", "./old" => "../a/b/m"

  // It gives up that style, or goes around a folder, if it has to.
  "f.md", "C#/new.md", "/old"    => "new"
  "C#/d/f.md", "C#/n.md", "old"  => "../n"
  "f.md", "m.md.md", "old"       => "m.md.md"

  "f.md", "C#/n.md", "old"       => "-"
  "f.md", "a|b.md", "old"        => "-"
  "f.md", "N.md", "old"          => "-"
}

test path_for {
  "a/f.md", "a/b/n.md", "old"    => "b/n.md"
  "a/f.md", "a/f.md", "../old"   => "f.md"
  "a/b/f.md", "a/bc/n", "old.md" => "../bc/n"
  "a/f.md", "A/n.md", "old"      => "../A/n.md"
  "é/f.md", "è/n.md", "old"      => "../è/n.md"

  // It keeps its start, unless that's `./` and it has to go up.
  "a/f.md", "a/n.md", "/old"     => "/a/n.md"
  "a/f.md", "a/n.md", "./old"    => "./n.md"
  "a/f.md", "n.md", "./old"      => "../n.md"
}
