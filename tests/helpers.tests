import linkednotes { Destination, Index, Link, Plan, apply_edits }

// The caller's own files: each note's text, by its path.
pub type Files = Map<Text, Text>

pub fn files_of(pairs: [(Str, Str)]) -> Files {
  var files = Files()
  for (path, text) in pairs { files[path] = text }
  files
}

pub fn index_of_files(files: Files) -> Index {
  var index = Index()
  for path, text in files { index.put(path, text) }
  index
}

pub fn index_of(pairs: [(Str, Str)]) -> Index { index_of_files(files_of(pairs)) }

// Returns an index in which a.md has this text, and the other files are empty.
pub fn index_with(text: Str, others: [Str] = []) -> Index {
  var index = Index()
  for path in others { index.put(path, "") }
  index.put("a.md", text)
  index
}

pub fn links_of(text: Str) -> List<Link> { index_with(text).links("a.md") }
pub fn link_names(text: Str) -> List<Text> { links_of(text).map(link => link.name) }

pub fn note_of(destination: Destination) -> Text? {
  match destination {
    :note(path) | :missing_heading(path) => path
    :heading(place) => place.path
    :missing_note | :ambiguous(_) => none
  }
}

// Does what a caller does with a plan, to both its files and the index.
pub fn carry_out(plan: Plan, edit files: Files, edit index: Index) {
  for note in plan.notes {
    text = files.get(note.path) else panic("the plan edits a note that isn't there")
    edited = apply_edits(text, note).into_text() else panic("an edit split a character")
    index.put(note.path, edited)
    files[note.path] = edited
  }

  for move in plan.moves {
    text = files.swap_remove(move.from) else panic("the plan moves a note that isn't there")
    if files.has(move.to) { panic("the plan overwrites a note") }
    _ = index.remove(move.from)
    index.put(move.to, text)
    files[move.to] = text
  }
}

pub fn renamed(pairs: [(Str, Str)], from: Str, to: Str) -> Files {
  var files = files_of(pairs), index = index_of_files(files)
  carry_out(index.plan_rename(from, to), edit files, edit index)
  files
}
