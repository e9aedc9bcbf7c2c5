// Knows which notes answer to each name, and picks the nearest.

part proofs/catalog

import unicode
import ./names

// Where a name leads: to no note, to the one at a path, or to several that are equally near.
pub type Reach = nothing | one(Text) | tied

// A note's path, with its folder in the form that distances are measured in.
pub type Address { depth: Int, folder_key: Text, pub readonly path: Text }
  claim known_folder_key(@path) == @folder_key and @depth == names.depth(@folder_key)

// `level_at` relies on the order of the fields.
Address is Ordered

pub fn Address.new(path: Str) -> Address {
  claim result.path == path

  folder_key = folder_key_of(path)
  Address { depth: folder_key.bytes.count(byte => byte == '/'), folder_key, path }
}

fn folder_key_of(path: Str) -> Text { unicode.name_key("/{names.folder_of(path)}") }

// To a proof this is none if memory runs out, so a claim that calls it always has a value.
fn known_folder_key(path: Str) -> Text? { folder_key_of(path) }

pub spec fn Address.distance_to(self, other: Address) -> Int {
  opaque
  names.distance(@folder_key, other.folder_key)
}

fn Address.steps_to(self, other: Address) -> Size {
  claim result == @distance_to(other)

  names.steps(@folder_key, other.folder_key)
}

spec fn is_ascending(holders: [Address]) -> Bool {
  every j in 0..holders.size {
    every i in 0..j { holders[i] < holders[j] }
  }
}

pub spec fn is_nearest(holder: Address, holders: [Address], from: Address) -> Bool {
  every other in holders { from.distance_to(holder) <= from.distance_to(other) }
}

// A note is only picked if every other one is farther away, and a tie is only reported if two notes
// are the nearest.
pub spec fn is_right(reach: Reach, holders: [Address], from: Address) -> Bool {
  match reach {
    :nothing => holders.is_empty()
    :one(path) => any holder in holders {
      holder.path == path and every other in holders {
        other == holder or from.distance_to(holder) < from.distance_to(other)
      }
    }
    :tied => any a in holders {
      any b in holders {
        a != b and is_nearest(a, holders, from) and is_nearest(b, holders, from)
      }
    }
  }
}

// A note is listed under each way to write its path, so that any name takes one lookup.
pub type Catalog { holders: Map<Text, List<Address>> = Map() }
  claim every _, holders in @holders { is_ascending(holders) }

pub spec fn Catalog.holders_of(self, key: Str) -> [Address] { @holders.get(key) else [] }

pub spec fn Catalog.lists(self, key: Str, holder: Address) -> Bool {
  claim result == @holders_of(key).has(holder)

  @holders.get(key) is some(all) and all.has(holder)
}

pub fn Catalog.new() -> Catalog {
  claim every key: Text, holder: Address { not result.lists(key, holder) }

  Catalog {}
}

pub fn path_key(path: Str) -> Text { names.key(names.from_top(path)) }

// A note answers to its full path, the other ways to write that, and its aliases. An alias can't
// pose as a full path.
pub spec fn answers_to(path: Str, aliases: [Text], key: Str) -> Bool {
  opaque
  key == path_key(path)
    or (any name in names.spellings(path) { names.key(name) == key })
    or any alias in aliases { names.form_of(alias) is :short and names.key(alias) == key }
}

// Returns the keys of all the names that a note answers to.
pub fn keys_of(path: Str, aliases: [Text]) -> Set<Text> {
  claim every key: Text { result.has(key) == answers_to(path, aliases, key) }

  var keys = Set.of(names.spellings(path).map(name => names.key(name)))
  for alias in aliases {
    if names.form_of(alias) is :short { keys.put(names.key(alias)) }
  }

  keys
}

// Adds a note, under each of its keys that doesn't list it yet.
pub fn Catalog.add(edit self, path: Str, aliases: [Text]) {
  claim every key: Text, holder: Address {
    @lists(key, holder)
      == ((old self).lists(key, holder) or holder.path == path and answers_to(path, aliases, key))
  }

  address = Address(path)
  keys = keys_of(path, aliases)
  for key in keys {
    invariant every _, holders in @holders { is_ascending(holders) }
    invariant every other: Text, holder: Address {
      @lists(other, holder)
        == ((old self).lists(other, holder)
          or holder == address and keys.has(other) and not _rest.has(other))
    }

    insert(edit @holders.get_or_insert(key, []), address)
  }
}

fn insert(edit holders: List<Address>, address: Address) {
  proved require is_ascending(holders)
  claim is_ascending(holders)
  claim every other: Address {
    holders.has(other) == (other == address or (old holders).has(other))
  }

  at = holders.partition_point(holder => holder < address)
  if at == holders.size or holders[at] != address { holders.insert(at, address) }
}

// Takes a note off the lists of its keys, given the aliases that it was added with.
pub fn Catalog.remove(edit self, path: Str, aliases: [Text]) {
  claim every key: Text, holder: Address {
    @lists(key, holder)
      == ((old self).lists(key, holder)
        and not (holder.path == path and answers_to(path, aliases, key)))
  }

  address = Address(path)
  keys = keys_of(path, aliases)
  for key in keys {
    invariant every _, holders in @holders { is_ascending(holders) }
    invariant every other: Text, holder: Address {
      @lists(other, holder)
        == ((old self).lists(other, holder)
          and not (holder == address and keys.has(other) and not _rest.has(other)))
    }

    edit holders = @holders.get(key) else continue
    delete(edit holders, address)
    if holders.is_empty() { @holders.swap_remove(key) }
  }
}

fn delete(edit holders: List<Address>, address: Address) {
  proved require is_ascending(holders)
  claim is_ascending(holders)
  claim every other: Address {
    holders.has(other) == (other != address and (old holders).has(other))
  }

  at = holders.partition_point(holder => holder < address)
  if at < holders.size and holders[at] == address { _ = holders.remove(at) }
}

// Up to this many notes with one name are all measured.
const few = 16

// Returns where a name leads when it's written in the note at `from`, given the name's key.
pub fn Catalog.reach(self, from: Address, key: Str) -> Reach {
  claim is_right(result, @holders_of(key), from)

  holders = @holders.get(key) else return :nothing
  if holders.size <= few { return nearest(holders, from) }

  found = shortlist(holders, from)
  reach = nearest(found, from)
  proof shortlist_decides(reach, found, holders, from)
  reach
}

// Returns the paths of all the nearest notes with a name, in order.
pub fn Catalog.nearest_paths(self, from: Address, key: Str) -> List<Text> {
  claim result.is_sorted()
  claim if @lists(key, from) { result.has(from.path) } by {
    prove every other: Address { from.distance_to(from) <= from.distance_to(other) } by {
      names.none_is_nearer_than_itself(from.folder_key, other.folder_key)
    }
  }

  claim are_nearest(result, @holders_of(key), from)

  holders = @holders.get(key) else return []
  least = least_steps(holders, from) else return []
  var paths = List<Text>(), start = 0
  while start < holders.size {
    invariant 0 <= start <= holders.size
    invariant are_at(paths, holders[..start], from, least)

    (cut, end) = level_at(holders, start, from)
    first = start + holders[start..cut].partition_point(holder => from.steps_to(holder) > least)
    last = cut + holders[cut..end].partition_point(holder => from.steps_to(holder) <= least)
    prove every i in start..end {
      (first <= i < last) == (from.distance_to(holders[i]) == least)
    }

    proof level_is_at(paths, holders, start, first, last, end, from, least)
    paths.append(holders[first..last].map(holder => holder.path))
    start = end
  }

  paths.sorted()
}

fn least_steps(holders: [Address], from: Address) -> Size? {
  proved require is_ascending(holders)
  claim if result is some(least) {
    (any holder in holders { from.distance_to(holder) == least })
      and every holder in holders { least <= from.distance_to(holder) }
  } else {
    holders.is_empty()
  }

  found = shortlist(holders, from)
  closest = try found.min_by(holder => from.steps_to(holder))
  proof nearest_in_shortlist(found, holders, from)
  from.steps_to(closest)
}

pub spec fn are_nearest(paths: [Text], holders: [Address], from: Address) -> Bool {
  (every holder in holders {
    if is_nearest(holder, holders, from) { paths.has(holder.path) }
  })
    and every path in paths {
      any holder in holders { holder.path == path and is_nearest(holder, holders, from) }
    }
}

// Returns a few of the holders that have the same nearest note as all of them, or a tie too.
fn shortlist(holders: [Address], from: Address) -> List<Address> {
  proved require is_ascending(holders)
  claim is_ascending(result) and is_shortlist(result, holders, from)

  var found = List<Address>(), start = 0
  while start < holders.size {
    invariant is_ascending(found) and every holder in found { holders[..start].has(holder) }

    // Each holder so far is on the list, or two that are on it are at least as near.
    invariant every i in 0..start { stands_in(found, holders[i], from) }

    (cut, end) = level_at(holders, start, from)
    found.extend(holders[max(start, cut - 2)..min(cut + 2, end)])

    prove every i in start..end { stands_in(found, holders[i], from) } by {
      cut_stands_in(found, holders, start, cut, end, i, from)
    }

    start = end
  }

  found
}

// Returns where the folder of `from` would be among the holders that are as deep as the one at
// `start`, and where those end. At one depth, a folder is nearer the more it shares with that one,
// so the nearest are beside the cut.
fn level_at(holders: [Address], start: Size, from: Address) -> (Size, Size) {
  require start < holders.size
  proved require is_ascending(holders)
  claim start <= result.0 <= result.1 <= holders.size and start < result.1
  claim is_valley(holders, start, result.0, result.1, from)

  rest = holders[start..]
  level = rest[..rest.partition_point(holder => holder.depth <= rest[0].depth)]
  cut = start + level.partition_point(holder => holder.folder_key < from.folder_key)
  end = start + level.size
  prove every i in start..end { holders[i].depth == holders[start].depth }
  prove every i in start..cut { holders[i].folder_key < from.folder_key }

  // Before the cut, each holder is at least as near as those before it.
  prove every j in start..cut {
    every i in start..j { from.distance_to(holders[j]) <= from.distance_to(holders[i]) }
  } by {
    names.nearer_in_order(from.folder_key, holders[j].folder_key, holders[i].folder_key)
  }

  // After the cut, it's the other way around.
  prove every j in cut..end {
    every i in cut..j { from.distance_to(holders[i]) <= from.distance_to(holders[j]) }
  } by {
    names.nearer_in_order(from.folder_key, holders[i].folder_key, holders[j].folder_key)
  }

  (cut, end)
}

fn nearest(holders: [Address], from: Address) -> Reach {
  claim if is_ascending(holders) { is_right(result, holders, from) }

  if holders.is_empty() { return :nothing }

  var best = 0, least = from.steps_to(holders[0]), rival: Int? = none
  for i in 1..holders.size {
    invariant 0 <= best < i and least == from.distance_to(holders[best])
    invariant every j in 0..i { least <= from.distance_to(holders[j]) }
    invariant if rival is some(other) {
      best < other < i and from.distance_to(holders[other]) == least
    } else {
      every j in 0..i { j == best or least < from.distance_to(holders[j]) }
    }

    steps = from.steps_to(holders[i])
    if steps < least {
      (best, least, rival) = (i, steps, none)
    } else if steps == least {
      rival = i
    }
  }

  if rival is none { :one(holders[best].path) } else { :tied }
}
