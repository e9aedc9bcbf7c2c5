// Works out the edits that keep every working link on its note when notes are renamed or moved.

import ./catalog { Address, Catalog }
import ./edits { Edit }
import ./names
import ./note { Note, Place, key_of, reach }
import ./problem { Problem }
import ./spelling

pub data Move { from: Text, to: Text }

// The edits to the note that's at `path` before anything is moved, in order of position.
pub data NoteEdits { path: Text, edits: List<Edit> }

// What the caller has to do for a rename. Each list is in order of path. No move lands on a note
// that exists, so they can be made in any order.
pub data Plan {
  moves: List<Move>,
  notes: List<NoteEdits>,

  // Links that are missing or ambiguous now, and will reach a note afterward without being edited.
  newly_working: List<Place>,
}

// Which notes answer to each name before and after the moves.
type Change { before: read Catalog, after: Catalog, new_paths: Map<Text, Text> }

spec fn are_in_links(changes: [Edit], note: Note) -> Bool {
  every change in changes {
    any link in note.links { change.span == link.parts.name }
  }
}

// Each edit replaces the name in one of its note's links, which is always inside the brackets.
pub spec fn only_edits_links(edited: [NoteEdits], notes: Map<Text, Note>) -> Bool {
  every one in edited {
    notes.get(one.path) is some(note) and are_in_links(one.edits, note)
  }
}

// Plans the moves of some of `notes`, which are the ones that `before` lists.
pub fn plan(notes: Map<Text, Note>, before: Catalog, take moves: List<Move>) -> Plan fails Problem {
  claim if succeeds { only_edits_links(result.notes, notes) }

  moves.retain(move => move.from != move.to)
  moves.sort_by(move => move.from[..])
  change = Change(notes, before, moves)

  // The map's order is that of saving, which mustn't decide the plan's order or a refusal's reason.
  var edited = List<NoteEdits>(), newly_working = List<Place>()
  for path in notes.keys().sorted() {
    invariant only_edits_links(edited, notes)

    note_edits = change.edits_for(notes[path], edit newly_working)
    if not note_edits.is_empty() { edited.push(NoteEdits { path, edits: note_edits }) }
  }

  Plan { moves, notes: edited, newly_working }
}

fn Change.new(notes: Map<Text, Note>, before: Catalog, moves: [Move]) -> Change fails Problem {
  var after = copy before
  for move in moves {
    note = notes.get(move.from) else fail :no_such_note
    if occupant(before, move) is some(path) { fail :taken(path) }
    after.remove(move.from, note.aliases)
    after.add(move.to, note.aliases)
  }

  Change { before, after, new_paths: Map.of(moves, move => (move.from, move.to)) }
}

// Returns another note that a move would land on. Case is ignored, as many disks ignore it.
fn occupant(before: Catalog, move: Move) -> Text? {
  paths = before.nearest_paths(Address(move.to), names.key("/{move.to}"))
  copy paths.first_where(path => path != move.from)
}

fn Change.new_path(self, path: Str) -> Str { @new_paths.get(path) else path }

fn Change.edits_for(self, note: Note, edit newly_working: List<Place>) -> List<Edit> fails Problem {
  claim if succeeds { are_in_links(result, note) }

  is_moved = @new_paths.has(note.address.path)
  address = if is_moved { Address(@new_path(note.address.path)) } else { note.address }
  var found = List<Edit>()
  for link in note.links {
    // A name such as `../a` gets another key when its own note moves.
    span = link.parts.name
    key = if is_moved { key_of(span.text_in(note.text), address.path) } else { link.key }
    if reach(@before, note.address, link.key) is :one(target) {
      new_text = repair(@after, address, key, @new_path(target), span.of(note.text)) else continue
      found.push(Edit { span, old_text: span.of(note.text), new_text })
    } else if reach(@after, address, key) is :one(_) {
      newly_working.push(note.place(link.parts.span))
    }
  }

  if not found.is_empty() and not @reads_back(note, found) { fail :failed_check }
  found
}

// Returns the name that a link needs to reach `target` after the moves, or none if it still does.
fn repair(after: Catalog, from: Address, key: Text?, target: Str, written: [u8]) -> Text?
    fails Problem {
  claim if reach(after, from, key) == :one(target) { succeeds and result is none }
  claim if succeeds {
    new_key = if result is some(name) { key_of(name, from.path) } else { key }
    reach(after, from, new_key) == :one(target)
  }

  if reach(after, from, key) == :one(target) { return none }
  spelling.name_for(after, from, target, written.utf8_lossy()) else fail :unlinkable(target)
}

// Makes the edits and reads the note again, to see that a new name hasn't changed how the text
// around it is read, and that each link that worked leads to the same note.
fn Change.reads_back(self, note: Note, changes: [Edit]) -> Bool fails Problem {
  edited = Note(@new_path(note.address.path), edits.apply(note.text, changes))
  if edited.aliases != note.aliases or edited.links.size != note.links.size { return false }

  for i, link in note.links {
    :one(target) = reach(@before, note.address, link.key) else continue
    if reach(@after, edited.address, edited.links[i].key) != :one(@new_path(target)) {
      return false
    }
  }

  true
}
