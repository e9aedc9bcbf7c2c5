// What the claims mean by a right answer.

part of linkednotes

spec fn is_linker(linkers: Map<Text, Set<Text>>, key: Text, path: Text) -> Bool {
  linkers.get(key) is some(paths) and paths.has(path)
}

spec fn has_link(links: [KeyedLink], key: Text) -> Bool {
  any link in links { link.key?.name == key }
}

spec fn reach_of(destination: Destination) -> Reach {
  match destination {
    :note(path) | :missing_heading(path) => :one(path)
    :heading(place) => :one(place.path)
    :missing_note => :nothing
    :ambiguous(_) => :tied
  }
}

// These are all the notes that the name means, in order.
spec fn Index.are_tied(self, paths: [Text], from: Location, key: LinkKey) -> Bool {
  opaque
  names.are_in_order(paths)
    and every path: Text { paths.has(path) == is_meant_note(@notes, from, key, path) }
}

// The destination is in the note that the name means, or else counts all that tie, and lists them
// up to the limit.
spec fn Index.is_right(
  self,
  destination: Destination,
  from: Location,
  link_key: LinkKey?,
  limit: Size?,
) -> Bool {
  opaque
  leads_to(@notes, from, link_key, reach_of(destination))
    and if destination is :ambiguous(tie) {
      link_key is some(key) and any all: List<Text> {
        @are_tied(all, from, key)
          and tie.count == all.size
          and tie.paths == all[..min(limit else all.size, all.size)]
      }
    } else {
      true
    }
}

// A link's size doesn't grow with the number of notes.
spec fn is_brief(link: Link) -> Bool {
  if link.destination is :ambiguous(tie) { tie.paths.size <= 10 } else { true }
}

spec fn Index.describes(self, link: Link, note: Note, found: KeyedLink) -> Bool {
  is_brief(link)
    and link.place.path == note.location.path
    and link.place.span == found.parts.span
    and @is_right(link.destination, note.location, found.key, paths_per_link)
}

spec fn Index.is_found(self, link: Link) -> Bool {
  opaque
  @notes.get(link.place.path) is some(note)
    and any found in note.links { @describes(link, note, found) }
}

spec fn Index.is_backlink(self, link: Link, target: Text) -> Bool {
  link.place.path != target and reach_of(link.destination) == :one(target) and @is_found(link)
}

// Each of these links of the note that reaches the target from elsewhere is listed.
spec fn Index.has_backlinks(
  self,
  listed: [Link],
  note: Note,
  links: [KeyedLink],
  target: Text,
) -> Bool {
  every found in links {
    if note.location.path != target and leads_to(@notes, note.location, found.key, :one(target)) {
      any link in listed { @describes(link, note, found) }
    }
  }
}

// The move takes a path in the folder `from` to the same place in the folder `to`.
spec fn is_in_step(move: Move, from: [u8], to: [u8]) -> Bool {
  (from + ['/']).is_prefix_of(move.from.bytes)
    and move.to.bytes == to + move.from.bytes[from.size..]
}

// Each of these links of the note reaches some note, or else is listed.
spec fn Index.has_strays(self, listed: [Link], note: Note, links: [KeyedLink]) -> Bool {
  every found in links {
    @reaches_a_note(note, found) or any link in listed { @describes(link, note, found) }
  }
}

spec fn Index.reaches_a_note(self, note: Note, link: KeyedLink) -> Bool {
  opaque
  any target: Text { leads_to(@notes, note.location, link.key, :one(target)) }
}
