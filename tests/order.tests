// The answers depend on the notes as they are now, and not on how the index came to hold them.

import linkednotes { Heading, Index, Link, Place, Plan, Problem }
import random
import ./helpers { Files, index_of, index_of_files }
import ./samples { any_files, any_path, any_text, folders, pick }

// Saves the notes in a random order, among drafts of them and other notes that are later removed.
fn index_with_a_past(files: Files, edit rng: random.Rng) -> Index {
  var index = Index(), paths = files.keys()
  for _ in 0..6 { paths.push(any_path(edit rng)) }
  rng.shuffle(edit paths)
  for path in paths { index.put(path, any_text(edit rng)) }

  rng.shuffle(edit paths)
  for path in paths {
    if files.get(path) is some(text) { index.put(path, text) } else { _ = index.remove(path) }
  }

  index
}

type Outcome = planned(Plan) | refused(Problem)

fn note_rename(index: Index, from: Str, to: Str) -> Outcome {
  :planned(index.plan_rename(from, to) catch e { return :refused(e) })
}

fn folder_rename(index: Index, from: Str, to: Str) -> Outcome {
  :planned(index.plan_folder_rename(from, to) catch e { return :refused(e) })
}

fn new_name(index: Index, from: Str, to: Str) -> Text {
  index.name_for(from, to) catch e { "{e}" }
}

test "the order of saving changes no answer, no plan and no refusal" (seed: u32) {
  set_time_limit(120s)
  var rng = random.new(seed)
  files = any_files(edit rng)
  (fresh, used) = (index_of_files(files), index_with_a_past(files, edit rng))

  expect used.broken_links() == fresh.broken_links()
  for path, _ in files {
    expect used.links(path) == fresh.links(path) and used.headings(path) == fresh.headings(path)
    expect used.backlinks(path) == fresh.backlinks(path)
    expect used.unlinked_mentions(path) == fresh.unlinked_mentions(path)

    other = any_path(edit rng)
    expect new_name(used, other, path) == new_name(fresh, other, path)
    expect note_rename(used, path, other) == note_rename(fresh, path, other)
  }

  // No link can spell the last folder, so several links may each be a reason to refuse.
  for from in ["a", "é"] {
    for to in ["É", "x/y", "C#"] {
      expect folder_rename(used, from, to) == folder_rename(fresh, from, to)
    }
  }
}

test "where several links would be stranded, the refusal is about the first by path" {
  var pairs = [("x.md", "[[a/n]]"), ("y.md", "[[a/m]]"), ("a/n.md", ""), ("a/m.md", "")]
  if each(false, true) { pairs.reverse() }

  // These are nearer, so that the short names won't do.
  index = index_of(pairs + [("n.md", ""), ("m.md", "")])
  expect index.plan_folder_rename("a", "C#") fails :unlinkable("C#/n.md")
}
