// What the claims mean by a safe plan. This is about the notes alone, and not how a plan is made.

part of rename

// The edits can be made, and each puts a plain name or path in place of the one in one of the
// note's links.
spec fn are_in_links(changes: [Edit], note: Note) -> Bool {
  edits.fit(changes, note.text) and every change in changes { is_in_link(change, note) }
}

spec fn is_in_link(change: Edit, note: Note) -> Bool {
  any link in note.links {
    change.span == link.parts.name and is_plain(change.new_text, link.parts.kind)
  }
}

spec fn is_plain(written: [u8], kind: LinkKind) -> Bool {
  match kind {
    :double_bracket => inlines.is_plain_name(written)
    :markdown => addresses.is_plain_path(written)
    :cover => is_one_line(written)
  }
}

// Each note is listed at most once, in order of path, and only the names in its links are edited.
// Its edits carry the checksum of its text.
pub spec fn only_edits_links(edited: [NoteEdits], notes: Map<Text, Note>) -> Bool {
  (every j in 0..edited.size {
    every i in 0..j { edited[i].path < edited[j].path }
  })
    and every one in edited {
      notes.get(one.path) is some(note)
        and are_in_links(one.edits, note)
        and one.checksum == edits.checksum_of(note.text)
    }
}

// No note is moved twice, and no two land on one path.
pub spec fn are_apart(moves: [Move]) -> Bool {
  every i in 0..moves.size {
    every j in 0..moves.size {
      i == j or moves[i].from != moves[j].from and moves[i].to != moves[j].to
    }
  }
}

// Each move takes a note to a path where there's none.
spec fn are_free(moves: [Move], notes: Map<Text, Note>) -> Bool {
  every move in moves { notes.has(move.from) and not notes.has(move.to) }
}

pub spec fn is_safe(plan: Plan, notes: Map<Text, Note>) -> Bool {
  only_edits_links(plan.notes, notes)
    and are_apart(plan.moves)
    and are_free(plan.moves, notes)
    and every later: Map<Text, Note> {
      if is_carried_out(plan, notes, later) { keeps_links(plan.moves, notes, later) }
    }
}

spec fn moved(moves: [Move], path: Text) -> Text {
  opaque

  claim every move in moves {
    if are_apart(moves) and move.from == path { result == move.to }
  }

  claim (any move in moves { move.from == path and move.to == result })
    or result == path and every move in moves { move.from != path }

  if moves.first_where(move => move.from == path) is some(move) { move.to } else { path }
}

spec fn edits_at(edited: [NoteEdits], path: Text) -> [Edit] {
  opaque

  claim (any one in edited { one.path == path and identical(one.edits, result) })
    or result.size == 0 and every one in edited { one.path != path }

  if edited.first_where(one => one.path == path) is some(one) { one.edits } else { [] }
}

// `later` has each of the notes at its new path, with its edits made, and has no others.
spec fn is_carried_out(plan: Plan, notes: Map<Text, Note>, later: Map<Text, Note>) -> Bool {
  (every path, note in notes {
    later.get(moved(plan.moves, path)) is some(new_note)
      and new_note.text == edits.edited_text(note.text, edits_at(plan.notes, path))
  })
    and every new_path, new_note in later {
      new_note.location.path == new_path
        and any path, _ in notes { moved(plan.moves, path) == new_path }
    }
}

// A Markdown link or a cover has to spell its file's path if it did, or if its own path has been
// changed.
spec fn has_to_spell(
  link: KeyedLink,
  text: [u8],
  new_link: KeyedLink,
  new_text: [u8],
  target: Text,
) -> Bool {
  (name, new_name) = (link.parts.name, new_link.parts.name)
  is_changed = text.slice(name.start, name.end) != new_text.slice(new_name.start, new_name.end)
  link.parts.kind is not :double_bracket and (link.spelled == target or is_changed)
}

// Each note has as many links as it had, and each one that reached a note reaches the same note,
// and spells its new path if it has to.
spec fn keeps_links(moves: [Move], notes: Map<Text, Note>, later: Map<Text, Note>) -> Bool {
  every path, note in notes {
    later.get(moved(moves, path)) is some(new_note)
      and new_note.links.size == note.links.size
      and every i, link in note.links {
        every target: Text {
          if leads_to(notes, note.location, link.key, :one(target)) {
            leads_to(later, new_note.location, new_note.links[i].key, :one(moved(moves, target)))
              and if has_to_spell(link, note.text, new_note.links[i], new_note.text, target) {
                new_note.links[i].spelled == moved(moves, target)
              }
          }
        }
      }
  }
}
