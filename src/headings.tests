import ./outline { Outline }

type Piece = plain | capital | marked | hyphenated | wrapped | quoted
const spellings = ["# a b", "# A b", "# a b?", "# a-b", "a\nb\n=", "> a\n> b\n> ="]

test "keeping the web forms changes no answer" (pieces: List<Piece>) {
  note = pieces.map(piece => spellings[Int(piece)]).join("\n\n") + "\n\n# z".repeat(few + 1)
  Outline { titles, quote_marks, .. } = Outline(note)
  kept = Headings(titles, quote_marks, note)
  expect kept.by_web_key is not none

  searched = Headings { ..kept, by_web_key: none }
  for wanted in ["a b", "a-b", "ab", "a-b?", "b"] {
    expect kept.find(wanted, :markdown, quote_marks, note)
      == searched.find(wanted, :markdown, quote_marks, note)
  }
}
