// Works out the edits that keep every working link on its note when notes are renamed or moved.

part safe_plan, proofs/rename

import ./addresses
import ./catalog { Catalog, Location, answers_to, path_key }
import ./covers
import ./edits { Edit }
import ./inlines
import ./link { Link, LinkKind }
import ./names { LinkKey, address_key, key_of }
import ./note { KeyedLink, Note, Place, known_link, read_alike }
import ./problem { Problem }
import ./quoting { is_one_line }
import ./reach { is_catalog_of, leads_to, picks, picks_by_notes, reach }
import ./spelling

pub data Move { from: Text, to: Text }

// The edits to the note that's at `path` before anything is moved, in order of position. The
// checksum is that of the whole text that they were made for.
pub data NoteEdits { path: Text, checksum: u64, edits: List<Edit> }

// What the caller has to do for a rename. Each list is in order of path. No move lands on a note
// that exists, so they can be made in any order.
pub data Plan {
  moves: List<Move>,
  notes: List<NoteEdits>,

  // Links that are missing or ambiguous now, and will reach a note afterward without being edited.
  newly_working: List<Place>,
}

// Which notes answer to each name before and after the moves.
type Change { before: read Catalog, after: Catalog, new_paths: Map<Text, Text> }

// Plans the moves of some of `notes`.
pub fn plan(notes: Map<Text, Note>, before: Catalog, take moves: List<Move>) -> Plan fails Problem {
  proved require is_catalog_of(before, notes) and are_apart(moves)
  claim if succeeds { is_safe(result, notes) }
  claim if succeeds {
    every move: Move {
      result.moves.has(move) == ((old moves).has(move) and move.from != move.to)
    }
  }

  moves.retain(move => move.from != move.to)
  moves.sort_by(move => move.from[..])
  change = Change(notes, before, moves)

  // The map's order is that of saving, which mustn't decide the plan's order or a refusal's reason.
  var edited = List<NoteEdits>(), newly_working = List<Place>()
  paths = notes.keys().sorted()
  prove every path in paths { notes.has(path) }
  prove every j in 0..paths.size {
    every i in 0..j { paths[i] < paths[j] }
  }

  for i, path in paths {
    invariant only_edits_links(edited, notes)
    invariant every one in edited { paths[..i].has(one.path) }
    invariant every one in edited { change.is_enough(notes[one.path], one.edits) }
    invariant every done in paths[..i] {
      change.is_enough(notes[done], []) or any one in edited { one.path == done }
    }

    note_edits = change.edits_for(notes[path], edit newly_working)
    if note_edits.is_empty() { continue }
    checksum = edits.checksum_of(notes[path].text)
    edited.push(NoteEdits { path, checksum, edits: note_edits })
  }

  prove change.is_enough_for_all(notes, edited)
  finished = Plan { moves, notes: edited, newly_working }
  prove every later: Map<Text, Note> {
    if is_carried_out(finished, notes, later) { keeps_links(finished.moves, notes, later) }
  } by {
    links_are_kept(change, notes, finished, later)
  }

  finished
}

fn Change.new(notes: Map<Text, Note>, before: Catalog, moves: [Move]) -> Change fails Problem {
  from before
  proved require is_catalog_of(before, notes) and are_apart(moves)
  proved require every move in moves { move.from != move.to }
  claim if succeeds { result.is_for(notes, moves) }

  var after = copy before
  for i, move in moves {
    invariant are_free(moves[..i], notes) and is_catalog_after(after, notes, moves[..i])

    note = notes.get(move.from) else fail :no_such_note
    if occupant(before, move) is some(path) { fail :taken(path) }
    prove not before.lists(path_key(move.to), Location(move.to))
    prove not notes.has(move.to)
    after.remove(move.from, note.aliases)
    after.add(move.to, note.aliases)
  }

  Change { before, after, new_paths: Map.of(moves, move => (move.from, move.to)) }
}

// Returns another note that a move would land on. Case is ignored, as many disks ignore it.
fn occupant(before: Catalog, move: Move) -> Text? {
  claim if move.from != move.to and before.lists(path_key(move.to), Location(move.to)) {
    result is not none
  }

  paths = before.nearest_paths(Location(move.to), path_key(move.to))
  copy paths.first_where(
    path => path != move.from and names.has_extension(path) == names.has_extension(move.to)
  )
}

fn Change.new_path(self, path: Str) -> Str { @new_paths.get(path) else path }

fn Change.edits_for(self, note: Note, edit newly_working: List<Place>) -> List<Edit> fails Problem {
  claim if succeeds { are_in_links(result, note) and @is_enough(note, result) }

  is_moved = @new_paths.has(note.location.path)
  location = if is_moved { Location(@new_path(note.location.path)) } else { note.location }
  var found = List<Edit>()
  for i, link in note.links {
    invariant every change in found { is_in_link(change, note) }
    invariant if found.is_empty() {
      every done in note.links[..i] { @needs_no_edit(note, done, location) }
    }

    // A name such as `../a` gets another key when its own note moves.
    span = link.parts.name
    unedited = if is_moved { KeyedLink(link.parts, note.text, location.path) } else { link }
    prove known_link(link.parts, note.text, location.path) == unedited
    if reach(@before, note.location, link.key) is :one(target) {
      new_target = @new_path(target)
      repaired = match link.parts.kind {
        :double_bracket => repair(@after, location, unedited.key, new_target, link.parts, note)
        :markdown | :cover =>
          repair_path(@after, location, unedited, new_target, link.spelled == target, note)
      }

      new_text = repaired else continue
      found.push(Edit { span, old_text: span.of(note.text), new_text })
    } else if reach(@after, location, unedited.key) is :one(_) {
      newly_working.push(note.place(link.parts.span))
    }
  }

  if found.is_empty() {
    proof no_edits_are_enough(self, note, location)
  }

  // A link's path comes after those of the links in its label.
  found.sort_by(change => change.span.start)
  if not found.is_empty() and not @reads_back(note, found) {
    fail :failed_check(note.location.path)
  }

  found
}

// Returns the name that a link needs to reach `target` after the moves, or none if it still does.
fn repair(
  after: Catalog,
  from: Location,
  key: LinkKey?,
  target: Str,
  link: Link,
  note: Note,
) -> Text? fails Problem {
  require link.name.end <= note.text.size
  claim if reach(after, from, key) == :one(target) { succeeds and result is none }
  claim if succeeds and result is some(name) { inlines.is_plain_name(name) }
  claim if succeeds and result is none { picks(after, from, key, target) }
  claim if succeeds {
    new_key = if result is some(name) { key_of(link.quoting.read(name), from.path) } else { key }
    reach(after, from, new_key) == :one(target)
  }

  if reach(after, from, key) == :one(target) { return none }
  written = link.read(link.name, note.text)
  if not link.is_tangled
      and spelling.name_for(after, from, target, written, link.quoting) is some(name) {
    return name
  }

  if spelling.name_for(after, from, target, written, :double) is none { fail :unlinkable(target) }
  fail :needs_quotes(note.place(link.span))
}

// Does the same for a Markdown link's path, or a cover. Other programs only open a path that's
// exact, so one that was has to stay so.
fn repair_path(
  after: Catalog,
  from: Location,
  link: KeyedLink,
  target: Str,
  was_exact: Bool,
  note: Note,
) -> Text? fails Problem {
  require link.parts.span.end <= note.text.size and link.parts.kind is not :double_bracket
  claim (succeeds and result is none)
    == (reach(after, from, link.key) == :one(target) and (link.spelled == target or not was_exact))
  claim if succeeds and result is some(path) { is_plain(path, link.parts.kind) }
  claim if succeeds and result is none { picks(after, from, link.key, target) }

  if reach(after, from, link.key) == :one(target) and (link.spelled == target or not was_exact) {
    return none
  }

  path = spelling.path_for(from.path, target, link.parts.read(link.parts.name, note.text))
  if reach(after, from, address_key(path, from.path)) != :one(target) { fail :unlinkable(target) }
  if link.parts.kind is :markdown {
    return addresses.encode(path, is_between_angles: note.text[link.parts.name.start - 1] == '<')
  }

  if covers.write(path, link.parts.quoting) is some(written) { return written }
  if covers.write(path, :double) is none { fail :unlinkable(target) }
  fail :needs_quotes(note.place(link.parts.span))
}

// Makes the edits and reads the note again, to see that a new name hasn't changed how the text
// around it is read, and that each link that worked leads to the same note, by its exact path if it
// has to.
fn Change.reads_back(self, note: Note, changes: [Edit]) -> Bool fails Problem {
  claim if succeeds { edits.fit(changes, note.text) }
  claim if succeeds and result { @is_enough(note, changes) }

  edited = Note(@new_path(note.location.path), edits.apply(note.text, changes))
  if edited.aliases != note.aliases or edited.links.size != note.links.size { return false }

  for i, link in note.links {
    invariant every j in 0..i {
      @keeps_link(note, note.links[j], edited.location, edited.text, edited.links[j])
    }

    :one(target) = reach(@before, note.location, link.key) else continue
    (new_link, new_target) = (edited.links[i], @new_path(target))
    if reach(@after, edited.location, new_link.key) != :one(new_target) { return false }
    if new_link.spelled == new_target { continue }

    is_new_path = link.parts.kind is not :double_bracket
      and new_link.parts.name.of(edited.text) != link.parts.name.of(note.text)
    if is_new_path or link.spelled == target { return false }
  }

  true
}
