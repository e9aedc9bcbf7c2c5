// Compares what the library takes for code, headings and Markdown links with what another reader of
// Markdown does, on random notes. That reader is the one in rustdoc, and without it this script is
// skipped.

import exec
import io
import linkednotes { Index }
import random

const note_count = 20_000
const max_lines = 8

// rustdoc reads a tab and then `>` as a quote, where CommonMark has code, so no line has that.
const margins = [
  "> ", ">", "- ", "* ", "-", "1. ", "2) ", "10. ", " ", "  ", "   ", "    ", "\t", "-\t",
]

const whole_lines = ["", "", "", "```", "````", "``` ", "~~~", "~~~~", "---", "===", "***", "- - -"]

const line_starts = ["", "", "", "", "# ", "###### ", "####### ", "#", "```", "~~~", "| "]
const separators = [" ", " ", " ", " `", "` ", " `` ", " ``` ", " \\`", " \\\\` ", " # "]

// Whether a fence is open or not, this is neither prose nor a heading, and ends all that's open.
const note_end = "\n\n<!--\n````````\n<!--\n~~~~~~~~\n<!--\n-->\n\n"

// Each word is `w` and a number, and is in a note only once.
data Reading { words: List<Text> = [], headings: List<(Int, List<Text>)> = [] }

fn pick(edit rng: random.Rng, choices: [Str]) -> Text { choices[rng.below(choices.size)] }

fn any_margin(edit rng: random.Rng) -> Text {
  margin = List.filled_by(max(rng.below(5) - 1, 0), _ => pick(edit rng, margins)).join("")
  if margin.cut('\t').1 is some(rest) and rest.has('>') { "" } else { margin }
}

fn link(edit rng: random.Rng, number: Int) -> Text {
  "[[w{2 * number}]]{pick(edit rng, separators)}"
}

fn word(edit rng: random.Rng, number: Int) -> Text {
  "w{2 * number + 1}{pick(edit rng, separators)}"
}

// A table is always whole, with a blank line after it, since readers differ on ragged ones.
fn any_table(edit rng: random.Rng, number: Int) -> Text {
  rows = ["| {link(edit rng, number)} |", "|-|", "| {word(edit rng, number)} |"]
  margin = pick(edit rng, ["", "> ", "  "])
  rows.map(row => "{margin}{row}\n").join("")
}

fn any_line(edit rng: random.Rng, number: Int) -> Text {
  if rng.below(20) == 0 { return any_table(edit rng, number) }
  margin = any_margin(edit rng)
  if rng.below(2) == 0 { return margin + pick(edit rng, whole_lines) }
  margin + pick(edit rng, line_starts) + link(edit rng, number) + word(edit rng, number)
}

// The first line is blank, so that a rule can't start front matter.
fn any_note(edit rng: random.Rng) -> Text {
  "\n" + List.filled_by(1 + rng.below(max_lines), i => any_line(edit rng, i)).join("\n")
}

const digit = ascii_set("0123456789")

fn words_in(text: Str) -> List<Text> {
  text.split('w').list()[1..].map(rest => "w{rest[..rest.skip(0, digit)]}")
}

// A word is outside code if it's a link, or a mention of the note that has each word as an alias.
fn library_reading(note: Str) -> Reading {
  var index = Index()
  aliases = List.filled_by(2 * max_lines, i => "w{i}")
  index.put("words.md", "---\naliases: [{aliases.join(", ")}]\n---")
  index.put("note.md", note)

  var places = index.links("note.md").map(link => link.place) + index.unlinked_mentions("words.md")
  places.sort_by(place => place.span.start)
  Reading {
    words: places.flat_map(place => words_in(note[place.span.start..place.span.end])),
    headings: index.headings("note.md").map(it => (Int(it.level), words_in(it.title))),
  }
}

fn rustdoc_reading(html: Str) -> Reading {
  var reading = Reading {}, is_in_code = false, is_in_heading = false
  for piece in html.split('<') {
    (tag, text) = piece.cut('>')
    match tag.cut(' ').0.bytes {
      ['c', 'o', 'd', 'e'] => is_in_code = true
      ['/', 'c', 'o', 'd', 'e'] => is_in_code = false
      ['h', level] if level.is_digit() => {
        is_in_heading = true
        reading.headings.push((Int(level - '0'), []))
      }
      ['/', 'h', _] => is_in_heading = false
      else => {}
    }

    words = words_in(text else "")
    if is_in_heading { reading.headings[reading.headings.size - 1].1.extend(words) }
    if not is_in_code { reading.words.extend(words) }
  }

  reading
}

// An `@` becomes a word that's only there, and an `&` one that's only in that note. No
// picture has a link in it, since rustdoc would only show that link's label.
const link_marks = [
  "[", "[", "[", "]", "](", "](@", "](@", "](@)", "](<", "(", ")", ")", ")", "<", ">", ">)", "\"",
  "'", " \"@\"", " '", " (", " ", " ", "\n@", "\n[", "\\", "\\", "`", "%41", "@", "@", "![@](@)",
  " \\![", "[&]", "[]", "<b c='", "'>",
]

const definitions = [
  "",
  "",
  "[&]: @",
  "[&]: @",
  "[&]:<@",
  "[&]: @\n",
  "[&]: @ '",
  "<!-- a -->\n[&]: @",
  "<!-- a\n\nb -->\n[&]: @",
  "<style>a</style>\n[&]: @",
  "<script>\n\na</script>\n[&]: @",
  "a\n-->\n[&]: @",
]

// Its last paragraph uses its definition, since rustdoc shows nothing else of one.
fn any_links(edit rng: random.Rng, number: Int) -> Text {
  marks = List.filled_by(rng.below(16), _ => pick(edit rng, link_marks)).join("")
  (start, margin) = [("", ""), ("", "   "), ("> ", "> "), ("- ", "  ")][rng.below(4)]
  body = "{pick(edit rng, definitions)}{pick(edit rng, ["\n@", " ", "("])}{marks}"

  var note = "\n{start}", count = 0
  for c in body.replace("[[", "[ [").replace("[[", "[ [").chars {
    count += 1
    note.add(match c {
      '@' => "w{count}"
      '&' => "id{number}"
      '\n' => "\n{margin}"
      else => "{c}"
    })
  }

  "{note}\n\n[id{number}]"
}

fn library_addresses(note: Str) -> Set<Text> {
  var index = Index()
  index.put("note.md", note)
  Set.of(index.links("note.md").map(link => link.name))
}

fn rustdoc_addresses(html: Str) -> Set<Text> {
  var addresses = Set<Text>()
  for tag in html.cut_text("<!--\n").0.split('<') {
    rest = tag.strip_prefix("a href=\"") else tag.strip_prefix("img src=\"") else continue
    address = rest.cut('"').0.replace("&#x27;", "'").percent_decode() else panic("it's encoded")
    if not address.is_empty() { addresses.add(address) }
  }

  addresses
}

// Returns each note's HTML. They're rendered as one page, since starting rustdoc is slow.
fn render(notes: [Text]) -> List<Text> {
  io.make_folders("tmp/commonmark")
  page = notes.map(note => "<!--note-->\n{note}{note_end}").join("")
  io.save("tmp/commonmark/notes.md", "% Notes\n\n{page}")
  _ = exec.output("rustdoc --markdown-no-toc tmp/commonmark/notes.md -o tmp/commonmark")
  html = io.read("tmp/commonmark/notes.html").utf8_lossy()
  html.split_text("<!--note-->").list()[1..].map(part => copy part)
}

fn main() -> u8 {
  exec.check_exists("rustdoc") catch _ {
    skip_file = Env.get("SKIP_FILE") else panic("`stet test` sets it")
    io.save("{skip_file}", "rustdoc isn't installed")
    return 0
  }

  var rng = random.new(1), differences = 0
  notes = List.filled_by(note_count, _ => any_note(edit rng))
  pages = render(notes)
  for i, note in notes {
    (ours, theirs) = (library_reading(note), rustdoc_reading(pages[i]))
    if ours == theirs { continue }
    differences += 1
    Console.print("{note}\nThe library has {ours}\nand rustdoc has {theirs}")
  }

  linked = List.filled_by(note_count, i => any_links(edit rng, i))
  for i, page in render(linked) {
    (ours, theirs) = (library_addresses(linked[i]), rustdoc_addresses(page))
    if ours == theirs { continue }
    differences += 1
    Console.print("{linked[i]}\nThe library has {ours.keys()}\nand rustdoc has {theirs.keys()}")
  }

  Console.print("{differences} of {2 * note_count} notes were read differently.")
  if differences == 0 { 0 } else { 1 }
}
