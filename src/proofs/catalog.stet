// Why a search of a few of the holders gives the answer for all of them, and why a name
// means the ones that are left when some have given way.

part of catalog

// The holders get no farther from `start` to `cut`, and no nearer from there to `end`.
spec fn is_valley(holders: [Location], start: Int, cut: Int, end: Int, from: Location) -> Bool {
  0 <= start <= cut <= end <= holders.size
    and (every j in start..cut {
      every i in start..j { from.distance_to(holders[j]) <= from.distance_to(holders[i]) }
    })
    and every j in cut..end {
      every i in cut..j { from.distance_to(holders[i]) <= from.distance_to(holders[j]) }
    }
}

// A note can be left out of a search if two others are at least as near.
spec fn stands_in(found: [Location], holder: Location, from: Location) -> Bool {
  opaque
  found.has(holder) or any a in found {
    any b in found {
      a != b and max(from.distance_to(a), from.distance_to(b)) <= from.distance_to(holder)
    }
  }
}

spec fn is_shortlist(found: [Location], holders: [Location], from: Location) -> Bool {
  (every holder in found { holders.has(holder) })
    and every holder in holders { stands_in(found, holder, from) }
}

proof fn nearest_in_shortlist(found: [Location], holders: [Location], from: Location) {
  require is_shortlist(found, holders, from)
  claim every one in found {
    if is_nearest(one, found, from) { is_nearest(one, holders, from) }
  }
}

proof fn shortlist_decides(
  answer: Nearest,
  found: [Location],
  holders: [Location],
  from: Location,
) {
  require is_shortlist(found, holders, from), is_by_distance(answer, found, from)
  claim is_by_distance(answer, holders, from)

  nearest_in_shortlist(found, holders, from)
}

spec fn are_at(paths: [Text], holders: [Location], from: Location, steps: Int) -> Bool {
  (every holder in holders {
    if from.distance_to(holder) == steps { paths.has(holder.path) }
  })
    and every path in paths {
      any holder in holders { holder.path == path and from.distance_to(holder) == steps }
    }
}

// The two holders on each side of the cut stand in for the rest of that side.
proof fn cut_stands_in(
  found: [Location],
  holders: [Location],
  start: Int,
  cut: Int,
  end: Int,
  at: Int,
  from: Location,
) {
  require is_ascending(holders), is_valley(holders, start, cut, end, from), start <= at < end
  require every i in max(start, cut - 2)..min(cut + 2, end) { found.has(holders[i]) }
  claim stands_in(found, holders[at], from)

  if at < cut - 2 {
    two_stand_in(found, holders[cut - 2], holders[cut - 1], holders[at], from)
  } else if at >= cut + 2 {
    two_stand_in(found, holders[cut], holders[cut + 1], holders[at], from)
  }
}

proof fn two_stand_in(
  found: [Location],
  a: Location,
  b: Location,
  holder: Location,
  from: Location,
) {
  require found.has(a), found.has(b), a < b
  require max(from.distance_to(a), from.distance_to(b)) <= from.distance_to(holder)
  claim stands_in(found, holder, from)
}

proof fn level_is_at(
  paths: [Text],
  holders: [Location],
  start: Int,
  first: Int,
  last: Int,
  end: Int,
  from: Location,
  least: Int,
) {
  require 0 <= start <= first <= last <= end <= holders.size,
    are_at(paths, holders[..start], from, least)
  require every i in start..end {
    (first <= i < last) == (from.distance_to(holders[i]) == least)
  }

  claim are_at(paths + holders[first..last].map(holder => holder.path), holders[..end], from, least)
}

proof fn level_is_new(
  paths: [Text],
  holders: [Location],
  start: Int,
  first: Int,
  last: Int,
  from: Location,
  least: Int,
) {
  require 0 <= start <= first <= last <= holders.size, is_ascending(holders)
  require are_at(paths, holders[..start], from, least), paths.all_distinct(path => path)
  claim (paths + holders[first..last].map(holder => holder.path)).all_distinct(path => path)
}

proof fn only_nearest_is_meant(path: Text, holders: [Location], from: Location, key: LinkKey) {
  require is_by_distance(:one(path), holders, from)
  claim is_right(:one(path), holders, from, key)
}

// The note at `path` is this one, or gives way to it.
spec fn stands_for(holder: Location, path: Text, key: LinkKey) -> Bool {
  holder.path == path or gives_way(path, holder.path, key)
}

// A note that another gives way to never gives way itself.
proof fn one_stands_for_each(path: Text, holders: [Location], from: Location, key: LinkKey) {
  require has_nearest(path, holders, from)
  claim any holder in holders {
    is_meant(holder, holders, from, key) and stands_for(holder, path, key)
  }
}

proof fn strangers_tie(a: Text, b: Text, holders: [Location], from: Location, key: LinkKey) {
  require has_nearest(a, holders, from), has_nearest(b, holders, from)
  require known_path_key(a) != known_path_key(b)
  claim is_right(:tied, holders, from, key)

  one_stands_for_each(a, holders, from, key)
  one_stands_for_each(b, holders, from, key)
}

proof fn kept_are_meant(
  kept: [Text],
  all: [Text],
  holders: [Location],
  from: Location,
  key: LinkKey,
) {
  require are_nearest(all, holders, from)
  require every path: Text {
    kept.has(path) == (all.has(path) and every other in all { not gives_way(path, other, key) })
  }

  claim are_meant(kept, holders, from, key)
}

proof fn meant_decide(paths: [Text], holders: [Location], from: Location, key: LinkKey) {
  require names.are_in_order(paths), are_meant(paths, holders, from, key)
  require any holder in holders { is_meant(holder, holders, from, key) }
  claim is_right(if paths.size == 1 { :one(paths[0]) } else { :tied }, holders, from, key)

  if paths.size > 1 { prove paths.has(paths[1]) and paths[0] != paths[1] }
}
