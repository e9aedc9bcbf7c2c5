// Says where a link leads among all the notes. The claims speak of the notes themselves, and not of
// the catalog that finds them.

part proofs/reach

import ./catalog { Catalog, Location, Reach, are_meant, gives_way, is_meant, is_nearest, is_right }
import ./names { LinkKey }
import ./note { Note }

// The catalog lists each of the notes under the keys of its names, and lists nothing else.
pub spec fn is_catalog_of(listing: Catalog, notes: Map<Text, Note>) -> Bool {
  (every path, note in notes { note.location.path == path }) and every key: Text, holder: Location {
    listing.lists(key, holder) == (notes.get(holder.path) is some(note) and note.answers_to(key))
  }
}

// The note at `path` has the name, and no note that has it is nearer.
pub spec fn is_nearest_note(notes: Map<Text, Note>, from: Location, key: Str, path: Str) -> Bool {
  notes.get(path) is some(note) and note.answers_to(key) and every _, other in notes {
    if other.answers_to(key) {
      from.distance_to(note.location) <= from.distance_to(other.location)
    }
  }
}

// The note at `path` is among the nearest that have the name, and gives way to none of them.
pub spec fn is_meant_note(notes: Map<Text, Note>, from: Location, key: LinkKey, path: Str) -> Bool {
  opaque
  is_nearest_note(notes, from, key.name, path) and every other, _ in notes {
    not (is_nearest_note(notes, from, key.name, other) and gives_way(path, other, key))
  }
}

// A name goes to the one note that it means, and is a tie if there are two. A link that has no name
// goes to its own note.
pub spec fn leads_to(
  notes: Map<Text, Note>,
  from: Location,
  link_key: LinkKey?,
  reach: Reach,
) -> Bool {
  opaque
  key = link_key else return reach == :one(from.path)
  match reach {
    :nothing => every _, note in notes { not note.answers_to(key.name) }
    :one(path) => notes.get(path) is some(note)
      and note.answers_to(key.name)
      and every other, _ in notes { is_meant_note(notes, from, key, other) == (other == path) }
    :tied => any a, _ in notes {
      any b, _ in notes {
        a != b and is_meant_note(notes, from, key, a) and is_meant_note(notes, from, key, b)
      }
    }
  }
}

// The same as `leads_to` one note, but by what the catalog lists.
pub spec fn picks(listing: Catalog, from: Location, link_key: LinkKey?, target: Str) -> Bool {
  opaque
  if link_key is some(key) {
    is_right(:one(target), listing.holders_of(key.name), from, key)
  } else {
    target == from.path
  }
}

// Returns where a link leads from the note at `from`.
pub fn reach(catalog: Catalog, from: Location, link_key: LinkKey?) -> Reach {
  claim every notes: Map<Text, Note> {
    if is_catalog_of(catalog, notes) { leads_to(notes, from, link_key, result) }
  } by {
    if link_key is some(key) { holders_decide(catalog, notes, from, key, result) }
  }

  claim every target: Text {
    picks(catalog, from, link_key, target) == (result == :one(target))
  }

  if link_key is some(key) { catalog.reach(from, key) } else { :one(from.path) }
}
