// Why a search of a few of the holders gives the answer for all of them.

part of catalog

// The holders get no farther from `start` to `cut`, and no nearer from there to `end`.
spec fn is_valley(holders: [Address], start: Int, cut: Int, end: Int, from: Address) -> Bool {
  0 <= start <= cut <= end <= holders.size
    and (every j in start..cut {
      every i in start..j { from.distance_to(holders[j]) <= from.distance_to(holders[i]) }
    })
    and every j in cut..end {
      every i in cut..j { from.distance_to(holders[i]) <= from.distance_to(holders[j]) }
    }
}

// A note can be left out of a search if two others are at least as near.
spec fn stands_in(found: [Address], holder: Address, from: Address) -> Bool {
  opaque
  found.has(holder) or any a in found {
    any b in found {
      a != b and max(from.distance_to(a), from.distance_to(b)) <= from.distance_to(holder)
    }
  }
}

spec fn is_shortlist(found: [Address], holders: [Address], from: Address) -> Bool {
  (every holder in found { holders.has(holder) })
    and every holder in holders { stands_in(found, holder, from) }
}

proof fn nearest_in_shortlist(found: [Address], holders: [Address], from: Address) {
  require is_shortlist(found, holders, from)
  claim every one in found {
    if is_nearest(one, found, from) { is_nearest(one, holders, from) }
  }
}

proof fn shortlist_decides(reach: Reach, found: [Address], holders: [Address], from: Address) {
  require is_shortlist(found, holders, from), is_right(reach, found, from)
  claim is_right(reach, holders, from) by { cases reach }

  nearest_in_shortlist(found, holders, from)
}

spec fn are_at(paths: [Text], holders: [Address], from: Address, steps: Int) -> Bool {
  (every holder in holders {
    if from.distance_to(holder) == steps { paths.has(holder.path) }
  })
    and every path in paths {
      any holder in holders { holder.path == path and from.distance_to(holder) == steps }
    }
}
