// What the catalog says of its lists is also true of the notes that it lists.

part of reach

// The holders are the locations of the notes that answer to the key.
spec fn are_holders(holders: [Location], notes: Map<Text, Note>, key: Str) -> Bool {
  (every path, note in notes {
    note.location.path == path and holders.has(note.location) == note.answers_to(key)
  })
    and every holder in holders {
      notes.get(holder.path) is some(note) and note.location == holder
    }
}

proof fn holders_are_listed(listing: Catalog, notes: Map<Text, Note>, key: Text) {
  require is_catalog_of(listing, notes)
  claim are_holders(listing.holders_of(key), notes, key)
}

proof fn nearest_holders(holders: [Location], notes: Map<Text, Note>, from: Location, key: Text) {
  require are_holders(holders, notes, key)
  claim every holder in holders {
    is_nearest(holder, holders, from) == is_nearest_note(notes, from, key, holder.path)
  }
}

proof fn meant_holders(holders: [Location], notes: Map<Text, Note>, from: Location, key: LinkKey) {
  require are_holders(holders, notes, key.name)
  claim every holder in holders {
    is_meant(holder, holders, from, key) == is_meant_note(notes, from, key, holder.path)
  }

  claim every path: Text {
    if is_meant_note(notes, from, key, path) {
      any holder in holders { holder.path == path }
    }
  }

  nearest_holders(holders, notes, from, key.name)
}

proof fn holders_decide(
  listing: Catalog,
  notes: Map<Text, Note>,
  from: Location,
  key: LinkKey,
  reach: Reach,
) {
  claim if is_catalog_of(listing, notes)
      and is_right(reach, listing.holders_of(key.name), from, key) {
    leads_to(notes, from, key, reach)
  }

  if is_catalog_of(listing, notes) {
    holders_are_listed(listing, notes, key.name)
    meant_holders(listing.holders_of(key.name), notes, from, key)
  }
}

pub proof fn tied_notes(
  listing: Catalog,
  notes: Map<Text, Note>,
  from: Location,
  key: LinkKey,
  paths: [Text],
) {
  require is_catalog_of(listing, notes), are_meant(paths, listing.holders_of(key.name), from, key)
  claim every path: Text { paths.has(path) == is_meant_note(notes, from, key, path) }

  holders_are_listed(listing, notes, key.name)
  meant_holders(listing.holders_of(key.name), notes, from, key)
}

proof fn notes_decide(
  holders: [Location],
  notes: Map<Text, Note>,
  from: Location,
  key: LinkKey,
  target: Text,
) {
  require are_holders(holders, notes, key.name)
  claim is_right(:one(target), holders, from, key) == leads_to(notes, from, key, :one(target))

  meant_holders(holders, notes, from, key)
}

pub proof fn picks_by_notes(listing: Catalog, notes: Map<Text, Note>) {
  require is_catalog_of(listing, notes)
  claim every from: Location, link_key: LinkKey?, target: Text {
    picks(listing, from, link_key, target) == leads_to(notes, from, link_key, :one(target))
  } by {
    if link_key is some(key) {
      notes_decide(listing.holders_of(key.name), notes, from, key, target)
    }
  }
}
