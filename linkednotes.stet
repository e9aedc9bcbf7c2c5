// An index of the links among a folder's notes. The caller keeps the files, and passes in each note
// that changes.
//
// Paths lead from the top folder, as in `work/Plan.md`, and positions count bytes. All that comes
// in is taken as bytes, since a Str that wasn't UTF-8 would abort a program in C.

pub module

import ./src/catalog { Address, Catalog, Reach }
import ./src/names
import ./src/note as notes { KeyedLink, Note }
import ./src/problem
import ./src/span

pub type Span = span.Span
pub type Place = notes.Place
pub type Heading = notes.Heading
pub type Problem = problem.Problem

// Where a link leads. The texts are the paths of notes.
pub type Destination =
  | note(Text)
  | heading(Place)
  | missing_heading(Text)
  | missing_note
  | ambiguous(List<Text>)

// A link such as `[[name#heading|label]]`. Its place includes its brackets.
pub data Link { place: Place, name: Text, heading: Text?, label: Text?, destination: Destination }

pub type Index { notes: Map<Text, Note> = Map(), catalog: Catalog = Catalog() }

export fn Index.new() -> Index { Index {} }

// Adds a note, or replaces the one at that path. For a file that isn't a note, such as a picture,
// pass no text, and links can then reach it.
export fn Index.put(edit self, path: [u8], text: [u8]) fails Problem {
  claim if fails { identical(self, old self) }

  note = Note(checked_path(path), text)
  _ = @remove(path)
  @catalog.add(note.address.path, note.aliases)
  @notes[note.address.path] = note
}

// Forgets a note, and returns false if it wasn't there.
export fn Index.remove(edit self, path: [u8]) -> Bool {
  note = @notes.swap_remove(path.utf8() else return false) else return false
  @catalog.remove(note.address.path, note.aliases)
  true
}

// Returns a note's links in order, with where each leads now.
export fn Index.links(self, path: [u8]) -> List<Link> fails Problem {
  note = @note(path)
  note.links.map(link => @describe(note, link))
}

export fn Index.headings(self, path: [u8]) -> List<Heading> fails Problem { @note(path).headings() }
export fn Index.aliases(self, path: [u8]) -> List<Text> fails Problem { @note(path).aliases }

// Returns where `name` or `name#heading` would lead from the note at `from`, which needn't be in
// the index yet.
export fn Index.resolve(self, from: [u8], target: [u8]) -> Destination fails Problem {
  path = checked_path(from)
  (name, heading) = target.cut('#')
  key = notes.key_of(name.trim().utf8_lossy(), path)
  if key is none and not @notes.has(path) { return :missing_note }
  @destination(notes.reach(@catalog, Address(path), key), heading.map(it => it.trim().utf8_lossy()))
}

// Returns a sentence that says what went wrong.
export fn explain(refusal: Problem) -> Text { "{refusal}" }

fn checked_path(bytes: [u8]) -> Str {
  path = bytes.utf8() else fail Problem.bad_path
  if not names.is_path(path) { fail Problem.bad_path }
  path
}

fn Index.note(self, path: [u8]) -> read Note {
  @notes.get(checked_path(path)) else fail Problem.no_such_note
}

fn Index.describe(self, note: Note, link: KeyedLink) -> Link {
  heading = link.parts.heading.map(it => it.text_in(note.text))
  Link {
    place: note.place(link.parts.span),
    name: link.parts.name.text_in(note.text),
    label: link.parts.label.map(it => it.text_in(note.text)),
    destination: @destination(notes.reach(@catalog, note.address, link.key), heading),
    heading,
  }
}

fn Index.destination(self, take reach: Reach, heading: Text?) -> Destination {
  claim (result is :ambiguous(_)) == (reach is :tied(_))
  claim (result is :missing_note) == (reach is :nothing)

  path = match reach {
    :nothing => return :missing_note
    :tied(paths) => return :ambiguous(paths)
    :one(only) => only
  }

  // `#^id` names a paragraph in other programs. Those aren't indexed, so the link is left at that.
  title = heading else return :note(path)
  if title.is_empty() or title.starts_with("^") { return :note(path) }

  note = @notes.get(path) else panic("the catalog only lists notes that are in the index")
  if note.find_heading(title) is some(place) { :heading(place) } else { :missing_heading(path) }
}
