// Knows which notes answer to each name, and picks the nearest.

import unicode
import ./names

// Where a name leads: to no note, to the one at a path, or to several that are equally near.
pub type Reach = nothing | one(Text) | tied

// A note's path, with its folder in the form that distances are measured in.
pub type Address { depth: Int, folder_key: Text, pub readonly path: Text }

// `levels` relies on the order of the fields.
Address is Ordered

pub fn Address.new(path: Str) -> Address {
  claim result.path == path

  Address { depth: path.count("/"), folder_key: unicode.name_key("/{names.folder_of(path)}"), path }
}

fn Address.steps_to(self, other: Address) -> Size { names.steps(@folder_key, other.folder_key) }

// A note is listed under each way to write its path, so that any name takes one lookup. Each
// list is sorted.
pub type Catalog { holders: Map<Text, List<Address>> = Map() }

pub fn Catalog.new() -> Catalog { Catalog {} }

// Returns the keys of all the names that a note answers to. An alias can't pose as a full path.
pub fn keys_of(path: Str, aliases: [Text]) -> Set<Text> {
  var keys = Set.of(names.spellings(path).map(name => names.key(name)))
  for alias in aliases {
    if names.form_of(alias) is :short { keys.put(names.key(alias)) }
  }

  keys
}

// Adds a note that isn't there.
pub fn Catalog.add(edit self, path: Str, aliases: [Text]) {
  address = Address(path)
  for key in keys_of(path, aliases) {
    edit holders = @holders.get_or_insert(key, [])
    holders.insert(holders.partition_point(holder => holder < address), address)
  }
}

// Removes a note, given the aliases that it was added with.
pub fn Catalog.remove(edit self, path: Str, aliases: [Text]) {
  address = Address(path)
  for key in keys_of(path, aliases) {
    edit holders = @holders.get(key) else panic("a note is removed as it was added")
    at = holders.partition_point(holder => holder < address)
    if at == holders.size or holders[at] != address { panic("a note is removed as it was added") }
    _ = holders.remove(at)
    if holders.is_empty() { @holders.swap_remove(key) }
  }
}

// Up to this many notes with one name are all measured.
const few = 16

// Returns where a name leads when it's written in the note at `from`, given the name's key.
pub fn Catalog.reach(self, from: Address, key: Str) -> Reach {
  claim if not @holders.has(key) { result is :nothing }
  claim if @holders.get(key) is some(all) and all.size <= few { result == nearest(all, from) }

  holders = @holders.get(key) else return :nothing
  if holders.size <= few { nearest(holders, from) } else { nearest(shortlist(holders, from), from) }
}

// Returns the paths of all the nearest notes with a name, in order.
pub fn Catalog.nearest_paths(self, from: Address, key: Str) -> List<Text> {
  holders = @holders.get(key) else return []
  least = shortlist(holders, from).map(holder => from.steps_to(holder)).min() else return []
  var paths = List<Text>()
  for (before, after) in levels(holders, from) {
    start = before.partition_point(holder => from.steps_to(holder) > least)
    end = after.partition_point(holder => from.steps_to(holder) <= least)
    for holder in before[start..] { paths.push(holder.path) }
    for holder in after[..end] { paths.push(holder.path) }
  }

  paths.sorted()
}

// Returns a few of the sorted holders that have the same nearest note as all of them, or a tie too.
fn shortlist(holders: [Address], from: Address) -> List<Address> {
  var found = List<Address>()
  for (before, after) in levels(holders, from) {
    found.extend(before.last_items(2))
    found.extend(after.first_items(2))
  }

  found
}

// Groups sorted holders by depth, and cuts each group where the folder of `from` would be. At one
// depth, a folder is nearer the more it shares with that one, so the nearest are beside the cut.
fn levels(holders: [Address], from: Address) -> List<([Address], [Address])> {
  var found = List<([Address], [Address])>(), rest = holders
  while rest.first() is some(first) {
    level = rest[..rest.partition_point(holder => holder.depth <= first.depth)]
    cut = level.partition_point(holder => holder.folder_key < from.folder_key)
    found.push((level[..cut], level[cut..]))
    rest = rest[level.size..]
  }

  found
}

spec fn is_nearest(holder: Address, holders: [Address], from: Address) -> Bool {
  every other in holders { from.steps_to(holder) <= from.steps_to(other) }
}

fn nearest(holders: [Address], from: Address) -> Reach {
  claim (result is :nothing) == holders.is_empty()

  // A note is only picked if every other one is farther away.
  claim if result is :one(path) {
    any i in 0..holders.size {
      holders[i].path == path and every j in 0..holders.size {
        j == i or from.steps_to(holders[i]) < from.steps_to(holders[j])
      }
    }
  }

  // A tie is only reported if two notes are the nearest.
  claim if result is :tied {
    any i in 0..holders.size {
      any j in 0..i {
        is_nearest(holders[i], holders, from) and is_nearest(holders[j], holders, from)
      }
    }
  }

  if holders.is_empty() { return :nothing }

  var best = 0, least = from.steps_to(holders[0]), rival: Int? = none
  for i in 1..holders.size {
    invariant 0 <= best < i and least == from.steps_to(holders[best])
    invariant every j in 0..i { least <= from.steps_to(holders[j]) }
    invariant if rival is some(other) {
      best < other < i and from.steps_to(holders[other]) == least
    } else {
      every j in 0..i { j == best or least < from.steps_to(holders[j]) }
    }

    steps = from.steps_to(holders[i])
    if steps < least {
      (best, least, rival) = (i, steps, none)
    } else if steps == least {
      rival = i
    }
  }

  if rival is none { :one(holders[best].path) } else { :tied }
}
