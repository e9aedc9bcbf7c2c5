// Sends arbitrary bytes through every export. Nothing may panic, and a rename still has to be safe.

import linkednotes { Edit, Index, Link, NoteEdits, Plan, Problem, Span, apply_edits, explain }
import random
import xxh
import ./helpers { note_of }

type Contents = Map<List<u8>, List<u8>>

// Split at semicolons, these are what the readers look for, and characters that are folded oddly.
const marks =
  "[[;]];[;];`;```;~~~;\\;|;#;#^;# ;> ;- ;1. ;    ; ;\t;\n;\r;\n---\n;===;aliases: ;';\";,;://;]("
    + ";<code>;</code>;<pre>;</pre>;[^1]:;!;?;\{;(;);<;>;%;]: ;![;<!--;-->"

const name_parts =
  "n;N;m;/;/;./;../;.;.md;.MD; ;\u{a0};\u{b};\u{0};\u{301};\u{338};ß;ss;İ;\u{fffd};\u{feff};東"

fn pieces(edit rng: random.Rng, choices: Str, count: Int) -> List<u8> {
  all = choices.split(';').list()
  var bytes = List<u8>()
  for _ in 0..count {
    if rng.below(20) == 0 {
      bytes.push(u8(rng.below(256)))
    } else {
      bytes.extend(all[rng.below(all.size)])
    }
  }

  bytes
}

fn odd_path(edit rng: random.Rng) -> List<u8> {
  pieces(edit rng, name_parts, rng.below(5)) + pieces(edit rng, marks, rng.below(8) / 7)
}

// Returns all or the end of a path that's in use, or else a new one.
fn odd_name(edit rng: random.Rng, contents: Contents) -> List<u8> {
  paths = contents.keys()
  path = rng.choice(paths) else return odd_path(edit rng)
  match rng.below(4) {
    0 => odd_path(edit rng)
    1 => copy (path.cut('/').1 else path)
    else => path
  }
}

fn odd_text(edit rng: random.Rng, contents: Contents) -> List<u8> {
  var text = copy ["", "---\n", "\u{feff}---\naliases: "][rng.below(3)].bytes
  if rng.below(3) == 0 {
    quote = ["", "'", "\""][rng.below(3)]
    name = odd_name(edit rng, contents)
    text = concat(["---\ncover: ", quote, "/", name, quote, "\n---\n"])
  }

  for _ in 0..rng.below(8) {
    name = odd_name(edit rng, contents)
    text.extend(if rng.below(3) == 0 { name } else { concat(["[[", name, "]]"]) })
    text.extend(pieces(edit rng, marks, rng.below(4)))
  }

  for _ in 0..rng.below(4) {
    (start, end) = [("[a](/", ")"), ("![](<", "> 'b')"), ("\n\n[a]: ", "\n")][rng.below(3)]
    name = odd_name(edit rng, contents)
    text.extend(concat([
      start,
      if rng.below(2) == 0 { name } else { copy name.percent_encode("/").bytes },
      end,
    ]))
    text.extend(pieces(edit rng, marks, rng.below(4)))
  }

  text
}

fn expect_inside(span: Span, path: Str, contents: Contents) {
  expect contents.get(path.bytes) is some(text) and span.end <= text.size
}

fn ask_all(index: Index, contents: Contents, path: [u8], other: [u8]) {
  for link in index.broken_links() { expect_inside(link.place.span, link.place.path, contents) }
  _ = index.resolve(other, path) catch e { expect e is :bad_path }

  {
    _ = index.aliases(path)
    for place in index.links(path).map(link => link.place)
        + index.headings(path).map(heading => heading.place)
        + index.backlinks(path).map(link => link.place)
        + index.unlinked_mentions(path) {
      expect_inside(place.span, place.path, contents)
    }
  } catch e {
    expect e is :bad_path | :no_such_note and not contents.has(path)
  }

  name = index.name_for(other, path) catch e {
    expect not explain(e).is_empty()
    return
  }

  expect note_of(index.resolve(other, name)) is some(reached) and reached.bytes == path
}

fn outside(links: [Link], text: [u8]) -> List<List<u8>> {
  var parts = List<List<u8>>(), at = 0
  for link in links {
    // This one is in another's label or title.
    if link.place.span.start < at { continue }
    parts.push(text[at..link.place.span.start])
    at = link.place.span.end
  }

  parts.push(text[at..])
  parts
}

fn expect_safe(plan: Plan, edit index: Index, edit contents: Contents) {
  (old_index, old_contents) = (copy index, copy contents)
  for note in plan.notes {
    contents[note.path.bytes] = apply_edits(contents[note.path.bytes], note)
    index.put(note.path, contents[note.path.bytes])
  }

  for move in plan.moves {
    expect index.remove(move.from) and not contents.has(move.to.bytes)
    contents[move.to.bytes] = contents.swap_remove(move.from.bytes) else panic("it was indexed")
    index.put(move.to, contents[move.to.bytes])
  }

  new_paths = Map.of(plan.moves, move => (copy move.from.bytes, copy move.to.bytes))
  for path, old_text in old_contents {
    new_path = new_paths.get(path) else path
    (before, after) = (old_index.links(path), index.links(new_path))
    expect outside(after, contents[new_path]) == outside(before, old_text)
    for i, link in before {
      expect (after[i].kind, after[i].heading) == (link.kind, link.heading)
      has_links = before.get(i + 1) is some(next) and next.place.span.start < link.place.span.end
      expect after[i].label == link.label or has_links
      target = note_of(link.destination) else continue
      expect note_of(after[i].destination) is some(reached)
        and reached.bytes == (new_paths.get(target.bytes) else target.bytes)
    }
  }
}

fn rename(edit index: Index, edit contents: Contents, from: [u8], to: [u8], is_folder: Bool) {
  plan = (if is_folder {
    index.plan_folder_rename(from.cut('/').0, to)
  } else {
    index.plan_rename(from, to)
  }) catch e {
    expect e is not :failed_check(_) | :stale_edits
    return
  }

  expect_safe(plan, edit index, edit contents)
}

fn put(edit index: Index, edit contents: Contents, path: [u8], text: [u8]) {
  index.put(path, text) catch e {
    expect e is :bad_path
    return
  }

  contents[path] = text
}

test "odd paths and stray marks go through every call" (seed: u32) {
  set_time_limit(120s)
  var rng = random.new(seed), index = Index(), contents = Contents()
  for _ in 0..30 {
    (path, other) = (odd_name(edit rng, contents), odd_path(edit rng))
    match rng.below(8) {
      0 => expect index.remove(path) == (contents.swap_remove(path) is not none)
      1 | 2 => rename(edit index, edit contents, path, other, is_folder: rng.below(2) == 0)
      else => {
        text = odd_text(edit rng, contents)
        put(edit index, edit contents, if rng.below(3) == 0 { path } else { other }, text)
      }
    }

    ask_all(index, contents, path, other)
  }
}

test "any bytes go through every call" (path: List<u8>, other: List<u8>, text: List<u8>) {
  var index = Index(), contents = Contents()
  put(edit index, edit contents, path, text)
  put(edit index, edit contents, "a.md", concat([
    "---\nalias: ",
    other,
    "\nimage: ",
    path,
    "\n---\n[[",
    path,
    "]] [a](<",
    path,
    ">)",
    text,
  ]))
  ask_all(index, contents, path, other)
  ask_all(index, contents, "a.md", path)
  rename(edit index, edit contents, path, other, is_folder: each(false, true))
  expect index.remove(other) == contents.has(other)
}

test "a plan's edits are only made to the very text that was put" (seed: u32) {
  var rng = random.new(seed), index = Index()
  text = concat(["[[n]]\n\n", pieces(edit rng, marks, rng.below(60))])
  index.put("n.md", "")
  index.put("a.md", text)
  note = index.plan_rename("n.md", "n2.md").notes[0]
  edited = apply_edits(text, note)
  expect apply_edits(edited, note) fails :stale_edits

  // At each place, a byte is typed, deleted or replaced, or the rest is cut off.
  for at in 0..=text.size {
    (front, back, typed) = (text[..at], text[min(at + 1, text.size)..], [u8(rng.below(256))])
    others = [
      concat([front, typed, text[at..]]),
      front + back,
      concat([front, typed, back]),
      copy front,
    ]
    for other in others {
      if other != text { expect apply_edits(other, note) fails :stale_edits }
    }
  }
}

test "any edits are made or refused" (text: List<u8>, changes: List<Edit>) {
  note = NoteEdits { path: "a.md", checksum: xxh.xxh64(text), edits: changes }
  edited = apply_edits(text, note) catch e {
    expect e is :stale_edits and not changes.is_empty()
    return
  }

  expect edited.size == text.size + changes.sum(it => it.new_text.size - it.old_text.size)
}
