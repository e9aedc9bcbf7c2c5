// Knows which notes answer to each name, and picks the nearest.

import unicode
import ./names

// The notes that a name leads to.
pub type Reach = nothing | one(Text) | tied(List<Text>)

// A note's path, with its folder in the form that distances are measured in.
pub type Address { pub readonly path: Text, folder_key: Text }

pub fn Address.new(path: Str) -> Address {
  claim result.path == path

  Address { path, folder_key: unicode.name_key("/{names.folder_of(path)}") }
}

fn Address.steps_to(self, other: Address) -> Size { names.steps(@folder_key, other.folder_key) }

// A note is listed under each way to write its path, so that any name takes one lookup.
pub type Catalog { holders: Map<Text, List<Address>> = Map() }

pub fn Catalog.new() -> Catalog { Catalog {} }

// Returns the keys of all the names that a note answers to. An alias can't pose as a full path.
pub fn keys_of(path: Str, aliases: [Text]) -> Set<Text> {
  var keys = Set.of(names.spellings(path).map(name => names.key(name)))
  for alias in aliases {
    if names.form_of(alias) is :short { keys.put(names.key(alias)) }
  }

  keys
}

// Adds a note that isn't there.
pub fn Catalog.add(edit self, path: Str, aliases: [Text]) {
  address = Address(path)
  for key in keys_of(path, aliases) { @holders.get_or_insert(key, []).push(address) }
}

// Removes a note, given the aliases that it was added with.
pub fn Catalog.remove(edit self, path: Str, aliases: [Text]) {
  for key in keys_of(path, aliases) {
    edit holders = @holders.get(key) else panic("a note is removed as it was added")
    holders.retain(holder => holder.path != path)
    if holders.is_empty() { @holders.swap_remove(key) }
  }
}

// Returns where a name leads when it's written in the note at `from`, given the name's key.
pub fn Catalog.reach(self, from: Address, key: Str) -> Reach {
  claim result == if @holders.get(key) is some(holders) { nearest(holders, from) } else { :nothing }

  nearest(@holders.get(key) else return :nothing, from)
}

spec fn is_nearest(holder: Address, holders: [Address], from: Address) -> Bool {
  every other in holders { from.steps_to(holder) <= from.steps_to(other) }
}

fn nearest(holders: [Address], from: Address) -> Reach {
  claim (result is :nothing) == holders.is_empty()

  // A note is only picked if every other one is farther away.
  claim if result is :one(path) {
    any i in 0..holders.size {
      holders[i].path == path and every j in 0..holders.size {
        j == i or from.steps_to(holders[i]) < from.steps_to(holders[j])
      }
    }
  }

  // A tie is only reported if two notes are the nearest.
  claim if result is :tied(_) {
    any i in 0..holders.size {
      any j in 0..i {
        is_nearest(holders[i], holders, from) and is_nearest(holders[j], holders, from)
      }
    }
  }

  if holders.is_empty() { return :nothing }

  var best = 0, least = from.steps_to(holders[0]), rival: Int? = none
  for i in 1..holders.size {
    invariant 0 <= best < i and least == from.steps_to(holders[best])
    invariant every j in 0..i { least <= from.steps_to(holders[j]) }
    invariant if rival is some(other) {
      best < other < i and from.steps_to(holders[other]) == least
    } else {
      every j in 0..i { j == best or least < from.steps_to(holders[j]) }
    }

    steps = from.steps_to(holders[i])
    if steps < least {
      (best, least, rival) = (i, steps, none)
    } else if steps == least {
      rival = i
    }
  }

  if rival is none { return :one(holders[best].path) }
  :tied(paths_at(holders, from, least))
}

fn paths_at(holders: [Address], from: Address, steps: Size) -> List<Text> {
  holders.filter(holder => from.steps_to(holder) == steps).map(holder => holder.path).sorted()
}
