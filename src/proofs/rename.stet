// Why a plan is safe, given what was checked of each note against the two catalogs.

part of rename

// `after` lists the notes as they will be, with the same aliases, once the moves are made.
spec fn is_catalog_after(after: Catalog, notes: Map<Text, Note>, moves: [Move]) -> Bool {
  every key: Text, holder: Location {
    after.lists(key, holder)
      == if notes.get(holder.path) is some(note) {
        note.answers_to(key) and every move in moves { move.from != holder.path }
      } else {
        any move in moves {
          move.to == holder.path
            and notes.get(move.from) is some(note)
            and answers_to(move.to, note.aliases, key)
        }
      }
  }
}

// `Change.new` made this from the notes and the moves.
spec fn Change.is_for(self, notes: Map<Text, Note>, moves: [Move]) -> Bool {
  is_catalog_of(@before, notes)
    and is_catalog_after(@after, notes, moves)
    and are_apart(moves)
    and are_free(moves, notes)
    and every path: Text { @new_path(path) == moved(moves, path) }
}

// A link in `note` that worked goes to the same note from `edited`.
spec fn Change.keeps_link(
  self,
  note: Note,
  link: KeyedLink,
  edited: Location,
  new_text: [u8],
  new_link: KeyedLink,
) -> Bool {
  every target: Text {
    if picks(@before, note.location, link.key, target) {
      picks(@after, edited, new_link.key, @new_path(target))
        and if has_to_spell(link, note.text, new_link, new_text, target) {
          new_link.spelled == @new_path(target)
        }
    }
  }
}

spec fn Change.keeps(self, note: Note, edited: Note) -> Bool {
  edited.aliases == note.aliases
    and edited.links.size == note.links.size
    and every i, link in note.links {
      @keeps_link(note, link, edited.location, edited.text, edited.links[i])
    }
}

// The note keeps its links once it's moved and given these edits.
spec fn Change.is_enough(self, note: Note, changes: [Edit]) -> Bool {
  opaque
  every edited: Note {
    if edited.location.path == @new_path(note.location.path)
        and edited.text == edits.edited_text(note.text, changes) {
      @keeps(note, edited)
    }
  }
}

spec fn Change.needs_no_edit(self, note: Note, link: KeyedLink, location: Location) -> Bool {
  known_link(link.parts, note.text, location.path) is some(new_link)
    and @keeps_link(note, link, location, note.text, new_link)
}

proof fn no_edits_are_enough(change: Change, note: Note, location: Location) {
  require location.path == change.new_path(note.location.path)
  require every link in note.links { change.needs_no_edit(note, link, location) }
  claim change.is_enough(note, [])

  // With no edits the text is the same, so it's read the same at the new path.
  prove edits.edited_text(note.text, []) == note.text

  // So any note with that path and text keeps this one's links.
  prove every other: Note {
    if other.location.path == location.path and other.text == note.text {
      change.keeps(note, other)
    }
  } by {
    // That's because a note's aliases and links depend only on its text and its path.
    read_alike(note, other)
  }
}

spec fn Change.is_enough_for_all(self, notes: Map<Text, Note>, edited: [NoteEdits]) -> Bool {
  every path, note in notes { @is_enough(note, edits_at(edited, path)) }
}

spec fn Change.keeps_all(
  self,
  notes: Map<Text, Note>,
  moves: [Move],
  later: Map<Text, Note>,
) -> Bool {
  every path, note in notes {
    later.get(moved(moves, path)) is some(new_note) and @keeps(note, new_note)
  }
}

proof fn after_lists_later(
  change: Change,
  notes: Map<Text, Note>,
  plan: Plan,
  later: Map<Text, Note>,
) {
  require change.is_for(notes, plan.moves), is_carried_out(plan, notes, later)
  require change.keeps_all(notes, plan.moves, later)
  claim is_catalog_of(change.after, later)

  prove every key: Text, holder: Location {
    if change.after.lists(key, holder) {
      later.get(holder.path) is some(note) and note.answers_to(key)
    }
  } by {
    prove if notes.has(holder.path) { moved(plan.moves, holder.path) == holder.path }
    prove every move in plan.moves { moved(plan.moves, move.from) == move.to }
  }

  prove every key: Text, holder: Location {
    if later.get(holder.path) is some(note) and note.answers_to(key) {
      change.after.lists(key, holder)
    }
  }
}

proof fn links_are_kept(
  change: Change,
  notes: Map<Text, Note>,
  plan: Plan,
  later: Map<Text, Note>,
) {
  require change.is_for(notes, plan.moves),
    change.is_enough_for_all(notes, plan.notes),
    is_carried_out(plan, notes, later)
  claim keeps_links(plan.moves, notes, later)

  after_lists_later(change, notes, plan, later)
  picks_by_notes(change.before, notes)
  picks_by_notes(change.after, later)
}
