// Why a search of a few of the holders gives the answer for all of them.

part of catalog

// The holders get no farther from `start` to `cut`, and no nearer from there to `end`.
spec fn is_valley(holders: [Address], start: Int, cut: Int, end: Int, from: Address) -> Bool {
  0 <= start <= cut <= end <= holders.size
    and (every j in start..cut {
      every i in start..j { from.distance_to(holders[j]) <= from.distance_to(holders[i]) }
    })
    and every j in cut..end {
      every i in cut..j { from.distance_to(holders[i]) <= from.distance_to(holders[j]) }
    }
}

// A note can be left out of a search if two others are at least as near.
spec fn stands_in(found: [Address], holder: Address, from: Address) -> Bool {
  opaque
  found.has(holder) or any a in found {
    any b in found {
      a != b and max(from.distance_to(a), from.distance_to(b)) <= from.distance_to(holder)
    }
  }
}

spec fn is_shortlist(found: [Address], holders: [Address], from: Address) -> Bool {
  (every holder in found { holders.has(holder) })
    and every holder in holders { stands_in(found, holder, from) }
}

proof fn nearest_in_shortlist(found: [Address], holders: [Address], from: Address) {
  require is_shortlist(found, holders, from)
  claim every one in found {
    if is_nearest(one, found, from) { is_nearest(one, holders, from) }
  }
}

proof fn shortlist_decides(reach: Reach, found: [Address], holders: [Address], from: Address) {
  require is_shortlist(found, holders, from), is_right(reach, found, from)
  claim is_right(reach, holders, from)

  nearest_in_shortlist(found, holders, from)
}

spec fn are_at(paths: [Text], holders: [Address], from: Address, steps: Int) -> Bool {
  (every holder in holders {
    if from.distance_to(holder) == steps { paths.has(holder.path) }
  })
    and every path in paths {
      any holder in holders { holder.path == path and from.distance_to(holder) == steps }
    }
}

// The two holders on each side of the cut stand in for the rest of that side.
proof fn cut_stands_in(
  found: [Address],
  holders: [Address],
  start: Int,
  cut: Int,
  end: Int,
  at: Int,
  from: Address,
) {
  require is_ascending(holders), is_valley(holders, start, cut, end, from), start <= at < end
  require every i in max(start, cut - 2)..min(cut + 2, end) { found.has(holders[i]) }
  claim stands_in(found, holders[at], from)

  if at < cut - 2 {
    two_stand_in(found, holders[cut - 2], holders[cut - 1], holders[at], from)
  } else if at >= cut + 2 {
    two_stand_in(found, holders[cut], holders[cut + 1], holders[at], from)
  }
}

proof fn two_stand_in(found: [Address], a: Address, b: Address, holder: Address, from: Address) {
  require found.has(a), found.has(b), a < b
  require max(from.distance_to(a), from.distance_to(b)) <= from.distance_to(holder)
  claim stands_in(found, holder, from)
}

proof fn level_is_at(
  paths: [Text],
  holders: [Address],
  start: Int,
  first: Int,
  last: Int,
  end: Int,
  from: Address,
  least: Int,
) {
  require 0 <= start <= first <= last <= end <= holders.size,
    are_at(paths, holders[..start], from, least)
  require every i in start..end {
    (first <= i < last) == (from.distance_to(holders[i]) == least)
  }

  claim are_at(paths + holders[first..last].map(holder => holder.path), holders[..end], from, least)
}
