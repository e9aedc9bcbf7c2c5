# Reviews

## 2027-01-07, of e0d74be
I built the library for C, and tried it through the small caller and a caller of my own.
- About 7,000 renames of pictures and notes to odd names, in front matter that PyYAML wrote in many styles
  and read back. No cover or link was lost, and no other value changed.
- About 4,400 moves of notes, pictures and folders, with the addresses checked by Python's own path rules.
  None went astray.
- Notes of 1 to 8 MB that are made to be slow, and collections of up to 100,000 files.
- By hand: text that resembles front matter, links or code, and most of the gaps that README.md and NOTES.md name.

I didn't try a disk that ignores case, or a kill during `--write`.

### Bugs, worst first
`\n` is a line break. Files whose text isn't given are empty.

1. **A time or a web address under an opening `---` hides a note's pictures and headings.**
   There are cat.png, Old.md and a.md, which is
   `---\nCall at 10:30\n\n# Agenda\n\n![](cat.png)\n\n    [[Old]]\n\n---\nMore\n`.
   - Right: `Call at 10:30` is no key, and PyYAML finds no properties there. So by NOTES.md the `---` is a
     horizontal rule, the picture is a link, Agenda is a heading, and `[[Old]]` is code. With `Call at ten`,
     the program says just that.
   - Seen: renaming cat.png to dog.png edits nothing, and the dead picture isn't listed as broken (rule 1).
     Renaming Old.md edits the code (rule 4). `[[a#Agenda]]` has no such heading.
     `https://example.org/talk` on that line does the same.
2. **Front matter whose keys are all indented loses links, and has the wrong aliases.** NOTES.md names only
   a refusal that comes of this. There are Old.md and a.md, which is
   `---\n  aliases:\n    - Voyage\n  up: "[[Old]]"\n  tags:\n    - travel\n---\n`.
   - Right: that's valid YAML with one alias and one link, which a rename of Old.md has to edit (rule 1).
   - Seen: a.md has no links, so the rename edits nothing and gives no warning. `[[travel]]` reaches a.md.
   - If `aliases` isn't first, as in `---\n  title: Trip\n  aliases: [Voyage]\n---\n`, the alias is missed.
     `[[Voyage]]` beside it has no note, or reaches far/y/Voyage.md if there's one (rule 3).
3. **A rename can spoil a list whose items are at the margin.** There are Old.md and a.md, which is
   `---\nrelated: [\n'[[x]]', '[[Old]]'\n]\n---\n`, and Old.md is renamed to `Bob's.md`.
   - Right: `'[[Bob''s]]'`, or a refusal (rule 8). Strict YAML wants those lines indented, but PyYAML and
     libyaml both read them, and the exception in NOTES.md is only for a string that goes on at the margin.
   - Seen: `'[[Bob's]]'`, after which neither can read any of the note's properties.
   - Likewise `aliases: [\nVoyage,\nTour\n]` gives a note neither alias.
4. **A title that's linked by reference is reported as unlinked.** There are Plan.md and a.md, which is
   `See [the Plan][p].\n\n[p]: Plan.md\n`.
   - Right: no mentions, since SPEC.md asks where a title appears unlinked, and this one links to Plan.md.
   - Seen: a mention at bytes 9 to 13. `[Plan]` and `[Plan][]` are mentions too where `[Plan]` is defined.
5. **A mention that wraps in a quote is missed.** There are `Big plan.md` and a.md, which is `> the big\n> plan\n`.
   - Right: one mention, as there is when the title wraps in a paragraph or a list item.
   - Seen: none.

### For the owner to decide
These follow the rules as they're written. I saw each one, and each could hurt.

A rename leaves these behind, without a word:
- A nested cover, as in `cover:\n  image: cat.png`, one in front matter that's between braces, a `banner`,
  `cover: *c` with its anchor under another key, and `<img src="cat.png">`.
- The picture in `---\n[[Ann]]: hello\n\n![](cat.png)\n\n---\n`, since the first line is taken for a key.
- The paper in a citation such as `[[1]](p.pdf)`.
- A `[[link]]` with a space in it that PyYAML has wrapped, or one after a lone fence in an HTML comment.
- A link between two stray backticks in different cells of a table's row.
- Any link in a note that's saved as UTF-16.
- `![](cat.png)` when its note moves, if there's a Cat.png too. Maße.md and Masse.md tie in the same way.
- With the small caller, `![](.assets/p.png)` when its folder is renamed, since the picture stays behind.

A rename changes these:
- Code in a `<pre>` that doesn't start its line, as in `<div><pre>`, and indented code straight under an
  HTML comment.
- `[here](.)` in w/a.md, which other programs take for the folder. If there's a w.md and it's renamed to z.md,
  that becomes `[here](../z.md)`.
- TOML front matter, between `+++` lines. `up = "[[b]]"` becomes `up = "[[A "big" one]]"`, which is no TOML.
- The heading `# See [[b]]`, so that `[x](#see-b)` stops reaching it.

And the rest:
- `![[p.pdf#page=3]]`, `#a-1` for a second heading A, and `#docs` for `# [Docs](b.md)` are listed as broken,
  though other programs open them.
- One file whose name isn't UTF-8 stops the small caller for the whole folder.
- Time grows quadratically with the notes that share a name. With 50,000 folders that each have an index.md and
  a cover.png, the plan to move their parent takes 19 s. Listing 20,000 links to 20,000 notes that tie takes 50 s.
