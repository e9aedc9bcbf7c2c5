// Works out the edits that keep every working link on its note when notes are renamed or moved.

import ./catalog { Address, Catalog, answers_to, path_key }
import ./edits { Edit }
import ./inlines
import ./note { Note, Place, is_catalog_of, key_of, reach }
import ./problem { Problem }
import ./spelling

pub data Move { from: Text, to: Text }

// The edits to the note that's at `path` before anything is moved, in order of position.
pub data NoteEdits { path: Text, edits: List<Edit> }

// What the caller has to do for a rename. Each list is in order of path. No move lands on a note
// that exists, so they can be made in any order.
pub data Plan {
  moves: List<Move>,
  notes: List<NoteEdits>,

  // Links that are missing or ambiguous now, and will reach a note afterward without being edited.
  newly_working: List<Place>,
}

// Which notes answer to each name before and after the moves.
type Change { before: read Catalog, after: Catalog, new_paths: Map<Text, Text> }

// The edits can be made, and each puts a plain name in place of the name in one of the note's
// links.
spec fn are_in_links(changes: [Edit], note: Note) -> Bool {
  edits.fit(changes, note.text) and every change in changes { is_in_link(change, note) }
}

spec fn is_in_link(change: Edit, note: Note) -> Bool {
  inlines.is_plain_name(change.new_text)
    and any link in note.links { change.span == link.parts.name }
}

// Each note is listed at most once, in order of path, and only the names in its links are edited.
pub spec fn only_edits_links(edited: [NoteEdits], notes: Map<Text, Note>) -> Bool {
  (every j in 0..edited.size {
    every i in 0..j { edited[i].path < edited[j].path }
  })
    and every one in edited {
      notes.get(one.path) is some(note) and are_in_links(one.edits, note)
    }
}

// No note is moved twice, and no two land on one path.
pub spec fn are_apart(moves: [Move]) -> Bool {
  every i in 0..moves.size {
    every j in 0..moves.size {
      i == j or moves[i].from != moves[j].from and moves[i].to != moves[j].to
    }
  }
}

// Each move takes a note to a path where there's none.
spec fn are_free(moves: [Move], notes: Map<Text, Note>) -> Bool {
  every move in moves { notes.has(move.from) and not notes.has(move.to) }
}

// `after` lists the notes as they will be, with the same aliases, once the moves are made.
spec fn is_catalog_after(after: Catalog, notes: Map<Text, Note>, moves: [Move]) -> Bool {
  every key: Text, holder: Address {
    after.lists(key, holder)
      == if notes.get(holder.path) is some(note) {
        note.answers_to(key) and every move in moves { move.from != holder.path }
      } else {
        any move in moves {
          move.to == holder.path
            and notes.get(move.from) is some(note)
            and answers_to(move.to, note.aliases, key)
        }
      }
  }
}

// Plans the moves of some of `notes`.
pub fn plan(notes: Map<Text, Note>, before: Catalog, take moves: List<Move>) -> Plan fails Problem {
  proved require is_catalog_of(before, notes) and are_apart(moves)
  claim if succeeds { only_edits_links(result.notes, notes) }

  moves.retain(move => move.from != move.to)
  moves.sort_by(move => move.from[..])
  change = Change(notes, before, moves)

  // The map's order is that of saving, which mustn't decide the plan's order or a refusal's reason.
  var edited = List<NoteEdits>(), newly_working = List<Place>()
  paths = notes.keys().sorted()
  prove every path in paths { notes.has(path) }
  prove every j in 0..paths.size {
    every i in 0..j { paths[i] < paths[j] }
  }

  for i, path in paths {
    invariant only_edits_links(edited, notes)
    invariant every one in edited { paths[..i].has(one.path) }

    note_edits = change.edits_for(notes[path], edit newly_working)
    if not note_edits.is_empty() { edited.push(NoteEdits { path, edits: note_edits }) }
  }

  Plan { moves, notes: edited, newly_working }
}

fn Change.new(notes: Map<Text, Note>, before: Catalog, moves: [Move]) -> Change fails Problem {
  proved require is_catalog_of(before, notes) and are_apart(moves)
  proved require every move in moves { move.from != move.to }
  claim if succeeds {
    are_free(moves, notes) and is_catalog_after(result.after, notes, moves)
  }

  var after = copy before
  for i, move in moves {
    invariant are_free(moves[..i], notes) and is_catalog_after(after, notes, moves[..i])

    note = notes.get(move.from) else fail :no_such_note
    if occupant(before, move) is some(path) { fail :taken(path) }
    prove not before.lists(path_key(move.to), Address(move.to))
    prove not notes.has(move.to)
    after.remove(move.from, note.aliases)
    after.add(move.to, note.aliases)
  }

  Change { before, after, new_paths: Map.of(moves, move => (move.from, move.to)) }
}

// Returns another note that a move would land on. Case is ignored, as many disks ignore it.
fn occupant(before: Catalog, move: Move) -> Text? {
  claim if move.from != move.to and before.lists(path_key(move.to), Address(move.to)) {
    result is not none
  }

  paths = before.nearest_paths(Address(move.to), path_key(move.to))
  copy paths.first_where(path => path != move.from)
}

fn Change.new_path(self, path: Str) -> Str { @new_paths.get(path) else path }

fn Change.edits_for(self, note: Note, edit newly_working: List<Place>) -> List<Edit> fails Problem {
  claim if succeeds { are_in_links(result, note) }

  is_moved = @new_paths.has(note.address.path)
  address = if is_moved { Address(@new_path(note.address.path)) } else { note.address }
  var found = List<Edit>()
  for link in note.links {
    invariant every change in found { is_in_link(change, note) }

    // A name such as `../a` gets another key when its own note moves.
    span = link.parts.name
    key = if is_moved { key_of(span.text_in(note.text), address.path) } else { link.key }
    if reach(@before, note.address, link.key) is :one(target) {
      new_text = repair(@after, address, key, @new_path(target), span.of(note.text)) else continue
      found.push(Edit { span, old_text: span.of(note.text), new_text })
    } else if reach(@after, address, key) is :one(_) {
      newly_working.push(note.place(link.parts.span))
    }
  }

  if not found.is_empty() and not @reads_back(note, found) { fail :failed_check }
  found
}

// Returns the name that a link needs to reach `target` after the moves, or none if it still does.
fn repair(after: Catalog, from: Address, key: Text?, target: Str, written: [u8]) -> Text?
    fails Problem {
  claim if reach(after, from, key) == :one(target) { succeeds and result is none }
  claim if succeeds and result is some(name) { inlines.is_plain_name(name) }
  claim if succeeds {
    new_key = if result is some(name) { key_of(name, from.path) } else { key }
    reach(after, from, new_key) == :one(target)
  }

  if reach(after, from, key) == :one(target) { return none }
  spelling.name_for(after, from, target, written.utf8_lossy()) else fail :unlinkable(target)
}

// Makes the edits and reads the note again, to see that a new name hasn't changed how the text
// around it is read, and that each link that worked leads to the same note.
fn Change.reads_back(self, note: Note, changes: [Edit]) -> Bool fails Problem {
  claim if succeeds { edits.fit(changes, note.text) }

  edited = Note(@new_path(note.address.path), edits.apply(note.text, changes))
  if edited.aliases != note.aliases or edited.links.size != note.links.size { return false }

  for i, link in note.links {
    :one(target) = reach(@before, note.address, link.key) else continue
    if reach(@after, edited.address, edited.links[i].key) != :one(@new_path(target)) {
      return false
    }
  }

  true
}
