// Says which paths are allowed, how a path can be written in a link, and which names are the same.

part proofs/names

import unicode

const extension = ".md"

// A path leads from the top folder to a file or a folder, and can only be written one way.
pub fn is_path(path: Str) -> Bool {
  path.split('/').all(part => part != "" and part != "." and part != "..")
}

// The paths are sorted, and none is there twice.
pub spec fn are_in_order(paths: [Text]) -> Bool {
  every j in 0..paths.size {
    every i in 0..j { paths[i] < paths[j] }
  }
}

// Returns a path's folder with its last slash, which is empty for the top folder.
pub fn folder_of(path: Str) -> Str { path.trim_suffix(file_name(path)) }

pub fn file_name(path: Str) -> Str { path.cut_last('/').1 else path }

pub fn without_extension(name: Str) -> Str {
  if not name.last_bytes(extension.size).equals_no_case_ascii(extension) { return name }
  stem = name.first_bytes(name.size - extension.size)
  if stem.is_blank() or stem.ends_with("/") { name } else { stem }
}

pub fn has_extension(name: Str) -> Bool {
  trimmed = unicode.trim(name)
  without_extension(trimmed).size < trimmed.size
}

// Two names are the same if they differ only in case, in how an accent is encoded, in blanks at
// their ends, or in a final `.md`.
pub fn key(name: Str) -> Text { unicode.name_key(without_extension(unicode.trim(name))) }

// The key of a link's name, with whether the name had a final `.md`. That only matters where one
// folder has both X and X.md.
pub data LinkKey { name: Text, has_extension: Bool }

// Two headings are the same if they differ only in case, in how an accent is encoded, or in blanks.
pub fn heading_key(title: Str) -> Text { unicode.name_key(title.words().list().join(" ")) }

// Returns the key of a heading's web form, such as `next-steps` for `Next steps?`. An accent or a
// vowel sign is part of the letter that it's on.
pub fn web_key(title: Str) -> Text {
  var form = "", is_on_letter = false
  for c in title.chars {
    is_mark = unicode.category(c) is :nonspacing_mark | :spacing_mark
    if not is_mark { is_on_letter = unicode.is_letter(c) }
    if is_on_letter or unicode.is_digit(c) or c is '-' | '_' { form.push_char(c) }
    if c == ' ' { form.push('-') }
  }

  unicode.name_key(form)
}

// A short name is looked for in every folder, and the others say which folder they start from.
pub type Form = short | from_top | relative

pub fn form_of(name: Str) -> Form {
  trimmed = unicode.trim(name)
  if trimmed.starts_with("/") { return :from_top }
  if trimmed.starts_with("./") or trimmed.starts_with("../") { :relative } else { :short }
}

// Returns the key of a name that's written in a note in `folder`. If the name leads out of the top
// folder, the key is one that no note has.
pub fn key_in(folder: Str, name: Str) -> Text {
  if form_of(name) is not :relative { return key(name) }
  key("/" + (spelled_path(folder, unicode.trim(name)) else return "../"))
}

// Returns the key of a name that's written in the note at `path`.
pub fn key_of(name: Str, path: Str) -> LinkKey? {
  if name.is_empty() { return none }
  LinkKey { name: key_in(folder_of(path), name), has_extension: has_extension(name) }
}

// The path in an address is matched as `[[./path]]` or `[[/path]]` is.
pub fn address_key(name: Str, path: Str) -> LinkKey? {
  if name.starts_with("/") { key_of(name, path) } else { key_of("./{name}", path) }
}

// Returns the path, to the letter, that an address leads to from a note in `folder`. Returns none
// if it leads out of the top folder.
pub fn spelled_path(folder: Str, address: Str) -> Text? {
  if address.strip_prefix("/") is some(path) { return path }

  var parts = folder.split('/').filter(part => part != "")
  for part in address.split('/') {
    if part == ".." { _ = try parts.pop() } else if part != "." { parts.push(part) }
  }

  parts.join("/")
}

// Returns the ways to name a path from any folder, shortest first: `c.md`, `b/c.md`, `/b/c.md`.
pub fn spellings(path: Str) -> List<Text> {
  claim result.has(from_top(path))

  var all = List<Text>(), ending = ""
  for part in reverse path.split('/').list() {
    ending = if ending.is_empty() { part } else { "{part}/{ending}" }
    if form_of(ending) is :short { all.push(ending) }
  }

  all.push(from_top(path))
  all
}

pub fn from_top(path: Str) -> Text { "/{path}" }

// How many folders lead down to this one, counting itself.
pub spec fn depth(folder: [u8]) -> Int { folder.count(byte => byte == '/') }

// How many of the folders that lead down to `from` also lead down to `to`.
pub spec fn shared_depth(from: [u8], to: [u8]) -> Int {
  opaque
  range_list(0, from.size).count(i => is_shared_slash(from, to, i))
}

spec fn is_shared_slash(from: [u8], to: [u8], at: Int) -> Bool {
  0 <= at < from.size and from[at] == '/' and start_alike(from, to, at + 1)
}

spec fn start_alike(a: [u8], b: [u8], size: Int) -> Bool {
  size <= a.size and size <= b.size and every i in 0..size { a[i] == b[i] }
}

// The steps up to the deepest folder that holds both, and then down.
pub spec fn distance(from: [u8], to: [u8]) -> Int {
  depth(from) + depth(to) - 2 * shared_depth(from, to)
}

// Returns how many folders one passes, going up and then down, to get from one folder to another.
// Each has its last slash.
pub fn steps(from: [u8], to: [u8]) -> Size {
  claim result == distance(from, to)

  shared = from.common_prefix(to).size
  proof slashes_in_common(from, to, shared, from.size)
  from[shared..].count(byte => byte == '/') + to[shared..].count(byte => byte == '/')
}
