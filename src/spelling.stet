// Chooses the name that a link should have, to reach a given note.

import ./catalog { Catalog, Location }
import ./inlines
import ./names { key_of }
import ./quoting { Quoting }
import ./reach { reach }

// Returns the shortest name that leads from one note to another, and is in the style of `written`
// if it can be. It's escaped for the link's quotes. Returns none if no link that's quoted so can
// say the target's path, or another path differs only in case.
pub fn name_for(
  catalog: Catalog,
  from: Location,
  target: Str,
  written: Str,
  quoting: Quoting,
) -> Text? {
  claim if result is some(name) {
    inlines.can_be_name(name)
      and reach(catalog, from, key_of(quoting.read(name), from.path)) == :one(target)
  }

  for candidate in candidates(from.path, target, written) {
    name = quoting.write(candidate) else continue
    if inlines.can_be_name(name)
        and reach(catalog, from, key_of(quoting.read(name), from.path)) == :one(target) {
      return name
    }
  }

  none
}

fn candidates(from: Str, target: Str, written: Str) -> List<Text> {
  full = names.spellings(target) + [relative_name(from, target)]
  var all = full.map(name => copy names.without_extension(name)) + full
  all.sort_by(
    name => (
      names.form_of(name) != names.form_of(written),
      names.has_extension(name) != names.has_extension(written),
      name.count("/") < written.count("/"),
    )
  )

  all
}

// Returns the path that an address in the note at `from` should have, before it's encoded. It
// spells the target exactly, and starts as `written` does if it can.
pub fn path_for(from: Str, target: Str, written: Str) -> Text {
  if written.starts_with("/") { return names.from_top(target) }
  path = relative_name(from, target)
  if written.starts_with("./") { path } else { path.trim_prefix("./") }
}

// Returns a name such as `./b.md` or `../a/b.md`.
fn relative_name(from: Str, target: Str) -> Text {
  shared = names.folder_of(from.common_prefix(target))
  ups = from.trim_prefix(shared).count("/")
  "{if ups == 0 { "./" } else { "../".repeat(ups) }}{target.trim_prefix(shared)}"
}
