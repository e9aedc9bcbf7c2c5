// Knows which notes answer to each name, and picks the nearest.

part proofs/catalog

import unicode
import ./names { LinkKey }

// Where a name leads: to no note, to the one at a path, or to several that are equally near.
pub type Reach = nothing | one(Text) | tied

// The nearest notes with a name: none, one, or at least these two.
type Nearest = nothing | one(Text) | several(Text, Text)

// Where a note is: its path, and its folder in the form that distances are measured in.
pub type Location { depth: Int, folder_key: Text, pub readonly path: Text }
  claim known_folder_key(@path) == @folder_key and @depth == names.depth(@folder_key)

// `level_at` relies on the order of the fields.
Location is Ordered

pub fn Location.new(path: Str) -> Location {
  claim result.path == path

  folder_key = folder_key_of(path)
  Location { depth: folder_key.bytes.count(byte => byte == '/'), folder_key, path }
}

fn folder_key_of(path: Str) -> Text { unicode.name_key("/{names.folder_of(path)}") }

// To a proof these are none if memory runs out, so a claim that calls them always has a value.
fn known_folder_key(path: Str) -> Text? { folder_key_of(path) }
fn known_path_key(path: Str) -> Text? { path_key(path) }

pub spec fn Location.distance_to(self, other: Location) -> Int {
  opaque
  names.distance(@folder_key, other.folder_key)
}

fn Location.steps_to(self, other: Location) -> Size {
  claim result == @distance_to(other)

  names.steps(@folder_key, other.folder_key)
}

spec fn is_ascending(holders: [Location]) -> Bool {
  every j in 0..holders.size {
    every i in 0..j { holders[i] < holders[j] }
  }
}

pub spec fn is_nearest(holder: Location, holders: [Location], from: Location) -> Bool {
  every other in holders { from.distance_to(holder) <= from.distance_to(other) }
}

// Where one folder has both X and X.md, a name whose last part is one of them isn't the other's.
pub spec fn gives_way(path: Str, other: Str, key: LinkKey) -> Bool {
  opaque
  known_path_key(path) is some(full_key)
    and known_path_key(other) == full_key
    and has_last_part(full_key, key.name)
    and names.has_extension(path) != key.has_extension
    and names.has_extension(other) == key.has_extension
}

fn has_last_part(full_key: Str, key: Str) -> Bool {
  unicode.trim(names.file_name(full_key)) == unicode.trim(names.file_name(key))
}

// A name means each of the nearest notes that doesn't give way to another.
pub spec fn is_meant(holder: Location, holders: [Location], from: Location, key: LinkKey) -> Bool {
  opaque
  is_nearest(holder, holders, from) and every other in holders {
    not (is_nearest(other, holders, from) and gives_way(holder.path, other.path, key))
  }
}

// A note is only picked if no other is meant, and a tie is only reported if two notes are.
pub spec fn is_right(reach: Reach, holders: [Location], from: Location, key: LinkKey) -> Bool {
  match reach {
    :nothing => holders.is_empty()
    :one(path) => any holder in holders {
      holder.path == path
        and every other in holders { is_meant(other, holders, from, key) == (other == holder) }
    }
    :tied => any a in holders {
      any b in holders {
        a != b and is_meant(a, holders, from, key) and is_meant(b, holders, from, key)
      }
    }
  }
}

spec fn is_by_distance(found: Nearest, holders: [Location], from: Location) -> Bool {
  match found {
    :nothing => holders.is_empty()
    :one(path) => any holder in holders {
      holder.path == path and every other in holders {
        other == holder or from.distance_to(holder) < from.distance_to(other)
      }
    }
    :several(first, second) =>
      has_nearest(first, holders, from) and has_nearest(second, holders, from)
  }
}

spec fn has_nearest(path: Text, holders: [Location], from: Location) -> Bool {
  any holder in holders { holder.path == path and is_nearest(holder, holders, from) }
}

// A note is listed under each way to write its path, so that any name takes one lookup.
pub type Catalog { holders: Map<Text, List<Location>> = Map() }
  claim every _, holders in @holders { is_ascending(holders) }

pub spec fn Catalog.holders_of(self, key: Str) -> [Location] { @holders.get(key) else [] }

pub spec fn Catalog.lists(self, key: Str, holder: Location) -> Bool {
  claim result == @holders_of(key).has(holder)

  @holders.get(key) is some(all) and all.has(holder)
}

pub fn Catalog.new() -> Catalog {
  claim every key: Text, holder: Location { not result.lists(key, holder) }

  Catalog {}
}

pub fn path_key(path: Str) -> Text { names.key(names.from_top(path)) }

// A note answers to its full path, the other ways to write that, and its aliases. An alias can't
// pose as a full path.
pub spec fn answers_to(path: Str, aliases: [Text], key: Str) -> Bool {
  opaque
  key == path_key(path)
    or (any name in names.spellings(path) { names.key(name) == key })
    or any alias in aliases { names.form_of(alias) is :short and names.key(alias) == key }
}

// Returns the keys of all the names that a note answers to.
pub fn keys_of(path: Str, aliases: [Text]) -> Set<Text> {
  claim every key: Text { result.has(key) == answers_to(path, aliases, key) }

  var keys = Set.of(names.spellings(path).map(name => names.key(name)))
  for alias in aliases {
    if names.form_of(alias) is :short { keys.put(names.key(alias)) }
  }

  keys
}

// Adds a note, under each of its keys that doesn't list it yet.
pub fn Catalog.add(edit self, path: Str, aliases: [Text]) {
  claim every key: Text, holder: Location {
    @lists(key, holder)
      == ((old self).lists(key, holder) or holder.path == path and answers_to(path, aliases, key))
  }

  location = Location(path)
  keys = keys_of(path, aliases)
  for key in keys {
    invariant every _, holders in @holders { is_ascending(holders) }
    invariant every other: Text, holder: Location {
      @lists(other, holder)
        == ((old self).lists(other, holder)
          or holder == location and keys.has(other) and not _rest.has(other))
    }

    insert(edit @holders.get_or_insert(key, []), location)
  }
}

fn insert(edit holders: List<Location>, location: Location) {
  proved require is_ascending(holders)
  claim is_ascending(holders)
  claim every other: Location {
    holders.has(other) == (other == location or (old holders).has(other))
  }

  at = holders.partition_point(holder => holder < location)
  if at == holders.size or holders[at] != location { holders.insert(at, location) }
}

// Takes a note off the lists of its keys, given the aliases that it was added with.
pub fn Catalog.remove(edit self, path: Str, aliases: [Text]) {
  claim every key: Text, holder: Location {
    @lists(key, holder)
      == ((old self).lists(key, holder)
        and not (holder.path == path and answers_to(path, aliases, key)))
  }

  location = Location(path)
  keys = keys_of(path, aliases)
  for key in keys {
    invariant every _, holders in @holders { is_ascending(holders) }
    invariant every other: Text, holder: Location {
      @lists(other, holder)
        == ((old self).lists(other, holder)
          and not (holder == location and keys.has(other) and not _rest.has(other)))
    }

    edit holders = @holders.get(key) else continue
    delete(edit holders, location)
    if holders.is_empty() { @holders.swap_remove(key) }
  }
}

fn delete(edit holders: List<Location>, location: Location) {
  proved require is_ascending(holders)
  claim is_ascending(holders)
  claim every other: Location {
    holders.has(other) == (other != location and (old holders).has(other))
  }

  at = holders.partition_point(holder => holder < location)
  if at < holders.size and holders[at] == location { _ = holders.remove(at) }
}

// Up to this many notes with one name are all measured.
const few = 16

// Returns where a name leads when it's written in the note at `from`, given the name's key.
pub fn Catalog.reach(self, from: Location, key: LinkKey) -> Reach {
  claim is_right(result, @holders_of(key.name), from, key)

  holders = @holders.get(key.name) else return :nothing
  match nearest_of_many(holders, from) {
    :nothing => :nothing
    :one(path) => {
      proof only_nearest_is_meant(path, holders, from, key)
      :one(path)
    }
    :several(a, b) => {
      // Unless one could give way to the other, a large tie needn't be listed.
      if path_key(a) != path_key(b) {
        proof strangers_tie(a, b, holders, from, key)
        return :tied
      }

      paths = @meant_paths(from, key)
      proof one_stands_for_each(a, holders, from, key)
      proof meant_decide(paths, holders, from, key)
      if paths.size == 1 { :one(paths[0]) } else { :tied }
    }
  }
}

fn nearest_of_many(holders: [Location], from: Location) -> Nearest {
  proved require is_ascending(holders)
  claim is_by_distance(result, holders, from)

  if holders.size <= few { return nearest(holders, from) }

  found = shortlist(holders, from)
  answer = nearest(found, from)
  proof shortlist_decides(answer, found, holders, from)
  answer
}

// Returns the paths of all the notes that a name means, in order.
pub fn Catalog.meant_paths(self, from: Location, key: LinkKey) -> List<Text> {
  claim names.are_in_order(result) and are_meant(result, @holders_of(key.name), from, key)

  var paths = @nearest_paths(from, key.name)
  spec all = paths
  drop_those_giving_way(edit paths, key)
  proof kept_are_meant(paths, all, @holders_of(key.name), from, key)
  paths
}

pub spec fn are_meant(paths: [Text], holders: [Location], from: Location, key: LinkKey) -> Bool {
  (every holder in holders {
    paths.has(holder.path) == is_meant(holder, holders, from, key)
  })
    and every path in paths {
      any holder in holders { holder.path == path }
    }
}

fn drop_those_giving_way(edit paths: List<Text>, key: LinkKey) {
  claim if names.are_in_order(old paths) { names.are_in_order(paths) }
  claim every path: Text {
    paths.has(path)
      == ((old paths).has(path) and every other in old paths { not gives_way(path, other, key) })
  }

  exact = paths.count(path => names.has_extension(path) == key.has_extension)
  if exact == 0 or exact == paths.size { return }

  winners = Set.of(paths.filter_map(path => {
    if names.has_extension(path) == key.has_extension { path_key(path) } else { none }
  }))

  prove every full_key in winners {
    any other in paths {
      known_path_key(other) == full_key and names.has_extension(other) == key.has_extension
    }
  }

  paths.retain(path => {
    if names.has_extension(path) == key.has_extension { return true }
    full_key = path_key(path)
    not (winners.has(full_key) and has_last_part(full_key, key.name))
  })
}

// Returns the paths of all the nearest notes with a name, in order.
pub fn Catalog.nearest_paths(self, from: Location, key: Str) -> List<Text> {
  claim names.are_in_order(result)
  claim if @lists(key, from) { result.has(from.path) } by {
    prove every other: Location { from.distance_to(from) <= from.distance_to(other) } by {
      names.none_is_nearer_than_itself(from.folder_key, other.folder_key)
    }
  }

  claim are_nearest(result, @holders_of(key), from)

  holders = @holders.get(key) else return []
  least = least_steps(holders, from) else return []
  var paths = List<Text>(), start = 0
  while start < holders.size {
    invariant 0 <= start <= holders.size
    invariant are_at(paths, holders[..start], from, least) and paths.all_distinct(path => path)

    (cut, end) = level_at(holders, start, from)
    first = start + holders[start..cut].partition_point(holder => from.steps_to(holder) > least)
    last = cut + holders[cut..end].partition_point(holder => from.steps_to(holder) <= least)
    prove every i in start..end {
      (first <= i < last) == (from.distance_to(holders[i]) == least)
    }

    proof level_is_at(paths, holders, start, first, last, end, from, least)
    proof level_is_new(paths, holders, start, first, last, from, least)
    paths.append(holders[first..last].map(holder => holder.path))
    start = end
  }

  spec unsorted = paths
  paths.sort()
  proof permutation_distinct(unsorted, paths, path => path)
  paths
}

fn least_steps(holders: [Location], from: Location) -> Size? {
  proved require is_ascending(holders)
  claim if result is some(least) {
    (any holder in holders { from.distance_to(holder) == least })
      and every holder in holders { least <= from.distance_to(holder) }
  } else {
    holders.is_empty()
  }

  found = shortlist(holders, from)
  closest = try found.min_by(holder => from.steps_to(holder))
  proof nearest_in_shortlist(found, holders, from)
  from.steps_to(closest)
}

pub spec fn are_nearest(paths: [Text], holders: [Location], from: Location) -> Bool {
  (every holder in holders {
    if is_nearest(holder, holders, from) { paths.has(holder.path) }
  }) and every path in paths { has_nearest(path, holders, from) }
}

// Returns a few of the holders that have the same nearest note as all of them, or a tie too.
fn shortlist(holders: [Location], from: Location) -> List<Location> {
  proved require is_ascending(holders)
  claim is_ascending(result) and is_shortlist(result, holders, from)

  var found = List<Location>(), start = 0
  while start < holders.size {
    invariant is_ascending(found) and every holder in found { holders[..start].has(holder) }

    // Each holder so far is on the list, or two that are on it are at least as near.
    invariant every i in 0..start { stands_in(found, holders[i], from) }

    (cut, end) = level_at(holders, start, from)

    // Two on each side would do, but a third shows a tie at once where those are X and X.md.
    found.extend(holders[max(start, cut - 3)..min(cut + 3, end)])

    prove every i in start..end { stands_in(found, holders[i], from) } by {
      cut_stands_in(found, holders, start, cut, end, i, from)
    }

    start = end
  }

  found
}

// Returns where the folder of `from` would be among the holders that are as deep as the one at
// `start`, and where those end. At one depth, a folder is nearer the more it shares with that one,
// so the nearest are beside the cut.
fn level_at(holders: [Location], start: Size, from: Location) -> (Size, Size) {
  require start < holders.size
  proved require is_ascending(holders)
  claim start <= result.0 <= result.1 <= holders.size and start < result.1
  claim is_valley(holders, start, result.0, result.1, from)

  rest = holders[start..]
  level = rest[..rest.partition_point(holder => holder.depth <= rest[0].depth)]
  cut = start + level.partition_point(holder => holder.folder_key < from.folder_key)
  end = start + level.size
  prove every i in start..end { holders[i].depth == holders[start].depth }
  prove every i in start..cut { holders[i].folder_key < from.folder_key }

  // Before the cut, each holder is at least as near as those before it.
  prove every j in start..cut {
    every i in start..j { from.distance_to(holders[j]) <= from.distance_to(holders[i]) }
  } by {
    names.nearer_in_order(from.folder_key, holders[j].folder_key, holders[i].folder_key)
  }

  // After the cut, it's the other way around.
  prove every j in cut..end {
    every i in cut..j { from.distance_to(holders[i]) <= from.distance_to(holders[j]) }
  } by {
    // Of two folders that sort after the link's own, the earlier shares at least as much with it.
    names.nearer_in_order(from.folder_key, holders[i].folder_key, holders[j].folder_key)
  }

  (cut, end)
}

fn nearest(holders: [Location], from: Location) -> Nearest {
  claim if is_ascending(holders) { is_by_distance(result, holders, from) }

  if holders.is_empty() { return :nothing }

  var best = 0, least = from.steps_to(holders[0]), rival: Int? = none
  for i in 1..holders.size {
    invariant 0 <= best < i and least == from.distance_to(holders[best])
    invariant every j in 0..i { least <= from.distance_to(holders[j]) }
    invariant if rival is some(other) {
      best < other < i and from.distance_to(holders[other]) == least
    } else {
      every j in 0..i { j == best or least < from.distance_to(holders[j]) }
    }

    steps = from.steps_to(holders[i])
    if steps < least {
      (best, least, rival) = (i, steps, none)
    } else if steps == least {
      rival = i
    }
  }

  if rival is some(other) {
    :several(holders[best].path, holders[other].path)
  } else {
    :one(holders[best].path)
  }
}
