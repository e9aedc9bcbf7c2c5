// An index of the links among a folder's notes. The caller keeps the files, and passes in each note
// that changes.
//
// Paths lead from the top folder, as in `work/Plan.md`, and positions count bytes. All that comes
// in is taken as bytes, since a Str that wasn't UTF-8 would abort a program in C.

pub module

part src/right_answers

// A panic would take the caller's editor down with it.
must not panic

// So would a call that never came back.
must terminate

import ./src/catalog { Catalog, Location, Reach, keys_of }
import ./src/edits
import ./src/link
import ./src/mentions { Titles }
import ./src/names { LinkKey }
import ./src/note { KeyedLink, Note }
import ./src/problem
import ./src/reach { is_catalog_of, is_meant_note, leads_to, picks_by_notes, reach, tied_notes }
import ./src/rename
import ./src/span
import ./src/spelling

pub type Span = span.Span
pub type Place = note.Place
pub type Heading = note.Heading
pub type LinkKind = link.LinkKind
pub type Edit = edits.Edit
pub type Move = rename.Move
pub type NoteEdits = rename.NoteEdits
pub type Plan = rename.Plan
pub type Problem = problem.Problem

// How many notes are equally near, and their paths in order. A `Link` has only the first ten, since
// many links may share one large tie.
pub data Tie { count: Size, paths: List<Text> }

const paths_per_link = 10

// Where a link leads. The texts are the paths of notes.
pub type Destination =
  | note(Text)
  | heading(Place)
  | missing_heading(Text)
  | missing_note
  | ambiguous(Tie)

fn Destination.is_broken(self) -> Bool {
  match self {
    :note(_) | :heading(_) => false
    :missing_heading(_) | :missing_note | :ambiguous(_) => true
  }
}

// A link such as `[[name#heading|label]]` or `[label](name#heading)`. Its place includes its
// brackets, but not a `!` before them. A Markdown link's name is its path, which is decoded, as its
// heading is. A cover such as `cover: img/cat.png` has its key for a label, and its path for a name
// and a place.
pub data Link {
  kind: LinkKind,
  place: Place,
  name: Text,
  heading: Text?,
  label: Text?,
  destination: Destination,
}

pub type Index {
  notes: Map<Text, Note> = Map(),
  catalog: Catalog = Catalog(),

  // The notes that have a link with each key. Where a link leads isn't kept, since any note that
  // comes or goes could change that.
  linkers: Map<Text, Set<Text>> = Map(),
}
  claim is_catalog_of(@catalog, @notes)
  claim every key: Text, path: Text {
    is_linker(@linkers, key, path) == (@notes.get(path) is some(note) and has_link(note.links, key))
  }

export fn Index.new() -> Index { Index {} }

// Adds a note, or replaces the one at that path. For a file that isn't a note, such as a picture,
// pass no text, and links can then reach it.
export fn Index.put(edit self, path: [u8], text: [u8]) fails Problem {
  claim terminates
  claim if fails { identical(self, old self) }
  claim succeeds == (path.utf8() is some(it) and names.is_path(it))
  claim every other: Text {
    if succeeds and other.bytes == path {
      @notes.get(other) is some(note) and note.text == text
    } else {
      identical(@notes.get(other), (old @notes).get(other))
    }
  }

  note = Note(checked_path(path), text)
  _ = @remove(path)
  @catalog.add(note.location.path, note.aliases)
  add_linker(edit @linkers, note.location.path, note.links)
  @notes[note.location.path] = note
}

// Forgets a note, and returns false if it wasn't there.
export fn Index.remove(edit self, path: [u8]) -> Bool {
  claim every other: Text {
    identical(@notes.get(other), if other.bytes == path { none } else { (old @notes).get(other) })
  }

  note = @notes.swap_remove(path.utf8() else return false) else return false
  @catalog.remove(note.location.path, note.aliases)
  remove_linker(edit @linkers, note.location.path, note.links)
  true
}

fn add_linker(edit linkers: Map<Text, Set<Text>>, path: Str, links: [KeyedLink]) {
  claim every key: Text, other: Text {
    is_linker(linkers, key, other)
      == (is_linker(old linkers, key, other) or other == path and has_link(links, key))
  }

  for i, link in links {
    invariant every key: Text, other: Text {
      is_linker(linkers, key, other)
        == (is_linker(old linkers, key, other) or other == path and has_link(links[..i], key))
    }

    if link.key is some(key) { linkers.get_or_insert(key.name, Set()).add(path) }
  }
}

fn remove_linker(edit linkers: Map<Text, Set<Text>>, path: Str, links: [KeyedLink]) {
  claim every key: Text, other: Text {
    is_linker(linkers, key, other)
      == (is_linker(old linkers, key, other) and not (other == path and has_link(links, key)))
  }

  for i, link in links {
    invariant every key: Text, other: Text {
      is_linker(linkers, key, other)
        == (is_linker(old linkers, key, other)
          and not (other == path and has_link(links[..i], key)))
    }

    // An earlier link with the same key may have emptied its entry.
    key = link.key else continue
    edit paths = linkers.get(key.name) else continue
    paths.swap_remove(path)
    if paths.is_empty() { linkers.swap_remove(key.name) }
  }
}

// Returns a note's links in order, with where each leads now.
export fn Index.links(self, path: [u8]) -> List<Link> fails Problem {
  claim if @note(path) returns note {
    succeeds
      and result.size == note.links.size
      and every i, link in result { @describes(link, note, note.links[i]) }
  }

  note = @note(path)
  note.links.map(link => @describe(note, link, @follow(note, link)))
}

export fn Index.headings(self, path: [u8]) -> List<Heading> fails Problem {
  @note(path).list_headings()
}

export fn Index.aliases(self, path: [u8]) -> List<Text> fails Problem { @note(path).aliases }

// Returns where `name` or `name#heading` would lead from the note at `from`, which needn't be in
// the index yet. A tie has all of its paths.
export fn Index.resolve(self, from: [u8], target: [u8]) -> Destination fails Problem {
  spec name_part = target.cut('#').0
  claim if checked_path(from) returns path
      and names.key_of(name_part.trim().utf8_lossy(), path) is some(key) {
    succeeds and @is_right(result, Location(path), key, limit: none)
  }

  path = checked_path(from)
  (name, heading) = target.cut('#')
  key = names.key_of(name.trim().utf8_lossy(), path)
  if key is none and not @notes.has(path) { return :missing_note }
  title = heading.map(it => it.trim().utf8_lossy())
  @destination(Location(path), key, title, :double_bracket, limit: none)
}

// Returns the shortest name by which a new link in `from` would reach the note at `to`.
export fn Index.name_for(self, from: [u8], to: [u8]) -> Text fails Problem {
  target = @note(to).location.path
  spelling.name_for(@catalog, Location(checked_path(from)), target, "", :bare)
    else fail Problem.unlinkable(target)
}

// Returns the links in other notes that reach this one, by path and then position. That includes a
// link whose heading is missing, but not one that's ambiguous.
export fn Index.backlinks(self, path: [u8]) -> List<Link> fails Problem {
  claim if @note(path) returns target {
    succeeds
      and (every link in result { @is_backlink(link, target.location.path) })
      and every _, note in @notes {
        @has_backlinks(result, note, note.links, target.location.path)
      }
  }

  target = @note(path)
  proof picks_by_notes(@catalog, @notes)
  keys = keys_of(target.location.path, target.aliases)
  paths = @linkers_of(target, keys)
  var found = List<Link>()
  for i, source in paths {
    note = @notes[source]
    for j, link in note.links {
      invariant every each_link in found { @is_backlink(each_link, target.location.path) }
      invariant every done in paths[..i] {
        @has_backlinks(found, @notes[done], @notes[done].links, target.location.path)
      }

      invariant @has_backlinks(found, note, note.links[..j], target.location.path)

      key = link.key else continue
      if keys.has(key.name)
          and reach(@catalog, note.location, link.key) == :one(target.location.path) {
        found.push(@describe(note, link, @follow(note, link)))
      }
    }
  }

  found
}

// Returns the other notes that have a link with one of the target's keys, in order.
fn Index.linkers_of(self, target: Note, keys: Set<Text>) -> List<Text> {
  proved require identical(@notes.get(target.location.path), target)
  proved require every key: Text { keys.has(key) == target.answers_to(key) }
  claim every source in result { @notes.has(source) and source != target.location.path }
  claim every source, note in @notes {
    result.has(source) or @has_backlinks([], note, note.links, target.location.path)
  }

  var sources = Set<Text>()
  for key in keys {
    invariant every source in sources { @notes.has(source) }
    invariant every other: Text, source: Text {
      if keys.has(other) and not _rest.has(other) and is_linker(@linkers, other, source) {
        sources.has(source)
      }
    }

    if @linkers.get(key) is some(paths) { sources.add_all(paths) }
  }

  prove every source, note in @notes {
    every link in note.links {
      if link.key is some(key) and keys.has(key.name) { sources.has(source) }
    }
  }

  prove every from: Location, link_key: LinkKey? {
    if leads_to(@notes, from, link_key, :one(target.location.path)) {
      if link_key is some(key) { keys.has(key.name) } else { from.path == target.location.path }
    }
  }

  sources.swap_remove(target.location.path)
  prove every source, note in @notes {
    sources.has(source) or @has_backlinks([], note, note.links, target.location.path)
  }

  sources.into_list().sorted()
}

// Returns the links that are ambiguous, or whose note or heading is missing, by path and then
// position.
export fn Index.broken_links(self) -> List<Link> {
  claim every link in result { link.destination.is_broken() and @is_found(link) }
  claim every _, note in @notes { @has_strays(result, note, note.links) }

  var found = List<Link>()
  for _, note in @notes {
    // Nothing is listed but the notes' own broken links.
    invariant every link in found { link.destination.is_broken() and @is_found(link) }

    // The notes that are done have had their strays listed.
    invariant every path, done in @notes { _rest.has(path) or @has_strays(found, done, done.links) }

    spec earlier = found
    for i, link in note.links {
      invariant earlier.is_prefix_of(found) and @has_strays(found, note, note.links[..i])

      destination = @follow(note, link)
      if destination.is_broken() { found.push(@describe(note, link, destination)) }
    }
  }

  found.sort_by(link => link.place.path[..])
  found
}

// Returns where this note's name or one of its aliases appears in other notes, as whole words in
// any case, outside links, code and front matter. They're in order of path and then position.
export fn Index.unlinked_mentions(self, path: [u8]) -> List<Place> fails Problem {
  claim terminates

  target = @note(path)
  name: Text = names.without_extension(names.file_name(target.location.path))
  titles = Titles(target.aliases + [name])

  var found = List<Place>()
  for source, note in @notes {
    if source == target.location.path or note.prose.is_empty() { continue }
    text = note.quote_marks.blanked_in(note.text)
    for prose in note.prose {
      for mention in titles.find(text, prose) { found.push(note.place(mention)) }
    }
  }

  found.sort_by(place => place.path[..])
  found
}

// Returns what has to be done to rename or move a note, so that every link that works now reaches
// the same note afterward. The index doesn't change: make the edits and the move in your own files,
// then remove the old path and put the notes that changed.
export fn Index.plan_rename(self, from: [u8], to: [u8]) -> Plan fails Problem {
  claim if succeeds { rename.is_safe(result, @notes) }
  claim if succeeds {
    every move: Move {
      result.moves.has(move) == (move.from.bytes == from and move.to.bytes == to and from != to)
    }
  }

  rename.plan(@notes, @catalog, [Move { from: @note(from).location.path, to: checked_path(to) }])
}

// Does the same for all the notes in a folder and its subfolders. Neither path ends in a slash.
export fn Index.plan_folder_rename(self, from: [u8], to: [u8]) -> Plan fails Problem {
  claim if succeeds { rename.is_safe(result, @notes) }
  claim if succeeds {
    every move: Move {
      result.moves.has(move)
        == (@notes.has(move.from) and is_in_step(move, from, to) and move.from != move.to)
    }
  }

  (old_folder, new_folder) = ("{checked_path(from)}/", "{checked_path(to)}/")
  var moves = List<Move>()
  for path, _ in @notes {
    invariant rename.are_apart(moves)
    invariant every move: Move {
      moves.has(move)
        == (@notes.has(move.from) and not _rest.has(move.from) and is_in_step(move, from, to))
    }

    if path.strip_prefix(old_folder) is some(rest) {
      moves.push(Move { from: path, to: new_folder + rest })
    }
  }

  if moves.is_empty() { fail :no_such_note }
  rename.plan(@notes, @catalog, moves)
}

// Returns a note's text with its edits made. It fails on any text but the one that they were made
// for, as when the file has changed since it was put in the index, or has been edited already.
export fn apply_edits(text: [u8], note: NoteEdits) -> List<u8> fails Problem {
  claim succeeds == (edits.checksum_of(text) == note.checksum and edits.fit(note.edits, text))
  claim if succeeds { result == edits.edited_text(text, note.edits) }

  if edits.checksum_of(text) != note.checksum { fail :stale_edits }
  edits.apply(text, note.edits)
}

// Returns a sentence that says what went wrong.
export fn explain(refusal: Problem) -> Text { "{refusal}" }

fn checked_path(bytes: [u8]) -> Str {
  path = bytes.utf8() else fail Problem.bad_path
  if not names.is_path(path) { fail Problem.bad_path }
  path
}

fn Index.note(self, path: [u8]) -> read Note {
  @notes.get(checked_path(path)) else fail Problem.no_such_note
}

fn Index.describe(self, note: Note, link: KeyedLink, take destination: Destination) -> Link {
  require link.parts.span.end <= note.text.size
  proved require @is_right(destination, note.location, link.key, paths_per_link)
  claim @describes(result, note, link) and result.destination == old destination

  Link {
    kind: link.parts.kind,
    place: note.place(link.parts.span),
    name: link.parts.read(link.parts.name, note.text),
    heading: link.parts.heading.map(it => link.parts.read(it, note.text)),
    label: link.parts.read_label(note.text),
    destination,
  }
}

fn Index.follow(self, note: Note, link: KeyedLink) -> Destination {
  require link.parts.span.end <= note.text.size
  proved require @notes.has(note.location.path)
  claim @is_right(result, note.location, link.key, paths_per_link)
  claim reach_of(result) == reach(@catalog, note.location, link.key)

  heading = link.parts.heading.map(it => link.parts.read(it, note.text))
  @destination(note.location, link.key, heading, link.parts.kind, paths_per_link)
}

fn Index.destination(
  self,
  from: Location,
  key: LinkKey?,
  heading: Text?,
  kind: LinkKind,
  limit: Size?,
) -> Destination {
  proved require key is not none or @notes.has(from.path)
  claim reach_of(result) == reach(@catalog, from, key)
  claim @is_right(result, from, key, limit)

  path = match reach(@catalog, from, key) {
    :nothing => return :missing_note
    :tied => {
      wanted = key else never
      paths = @catalog.meant_paths(from, wanted)
      proof tied_notes(@catalog, @notes, from, wanted, paths)

      // A copy, unlike a list that's cut short, keeps no room for the rest.
      return :ambiguous(Tie {
        count: paths.size,
        paths: copy paths.first_items(limit else paths.size),
      })
    }
    :one(only) => only
  }

  // `#^id` names a paragraph in other programs. Those aren't indexed, so the link is left at that.
  title = heading else return :note(path)
  if title.is_empty() or title.starts_with("^") { return :note(path) }

  :heading(@notes[path].find_heading(title, kind) else return :missing_heading(path))
}
