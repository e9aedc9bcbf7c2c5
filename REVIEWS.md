# Reviews

## 2027-01-07, of e0d74be
I built the library for C, and tried it through the small caller and a caller of my own.
- About 7,000 renames of pictures and notes to odd names, in front matter that PyYAML wrote in many styles
  and read back. No cover or link was lost, and no other value changed.
- About 4,400 moves of notes, pictures and folders, with the addresses checked by Python's own path rules.
  None went astray.
- Notes of 1 to 8 MB that are made to be slow, and collections of up to 100,000 files.
- By hand: text that resembles front matter, links or code, and most of the gaps that README.md and NOTES.md name.

I didn't try a disk that ignores case, or a kill during `--write`.

### Bugs, worst first
`\n` is a line break. Files whose text isn't given are empty.

1. **A time or a web address under an opening `---` hides a note's pictures and headings.**
   There are cat.png, Old.md and a.md, which is
   `---\nCall at 10:30\n\n# Agenda\n\n![](cat.png)\n\n    [[Old]]\n\n---\nMore\n`.
   - Right: `Call at 10:30` is no key, and PyYAML finds no properties there. So by NOTES.md the `---` is a
     horizontal rule, the picture is a link, Agenda is a heading, and `[[Old]]` is code. With `Call at ten`,
     the program says just that.
   - Seen: renaming cat.png to dog.png edits nothing, and the dead picture isn't listed as broken (rule 1).
     Renaming Old.md edits the code (rule 4). `[[a#Agenda]]` has no such heading.
     `https://example.org/talk` on that line does the same.
2. **Front matter whose keys are all indented loses links, and has the wrong aliases.** NOTES.md names only
   a refusal that comes of this. There are Old.md and a.md, which is
   `---\n  aliases:\n    - Voyage\n  up: "[[Old]]"\n  tags:\n    - travel\n---\n`.
   - Right: that's valid YAML with one alias and one link, which a rename of Old.md has to edit (rule 1).
   - Seen: a.md has no links, so the rename edits nothing and gives no warning. `[[travel]]` reaches a.md.
   - If `aliases` isn't first, as in `---\n  title: Trip\n  aliases: [Voyage]\n---\n`, the alias is missed.
     `[[Voyage]]` beside it has no note, or reaches far/y/Voyage.md if there's one (rule 3).
3. **A rename can spoil a list whose items are at the margin.** There are Old.md and a.md, which is
   `---\nrelated: [\n'[[x]]', '[[Old]]'\n]\n---\n`, and Old.md is renamed to `Bob's.md`.
   - Right: `'[[Bob''s]]'`, or a refusal (rule 8). Strict YAML wants those lines indented, but PyYAML and
     libyaml both read them, and the exception in NOTES.md is only for a string that goes on at the margin.
   - Seen: `'[[Bob's]]'`, after which neither can read any of the note's properties.
   - Likewise `aliases: [\nVoyage,\nTour\n]` gives a note neither alias.
4. **A title that's linked by reference is reported as unlinked.** There are Plan.md and a.md, which is
   `See [the Plan][p].\n\n[p]: Plan.md\n`.
   - Right: no mentions, since SPEC.md asks where a title appears unlinked, and this one links to Plan.md.
   - Seen: a mention at bytes 9 to 13. `[Plan]` and `[Plan][]` are mentions too where `[Plan]` is defined.
5. **A mention that wraps in a quote is missed.** There are `Big plan.md` and a.md, which is `> the big\n> plan\n`.
   - Right: one mention, as there is when the title wraps in a paragraph or a list item.
   - Seen: none.

### For the owner to decide
These follow the rules as they're written. I saw each one, and each could hurt.

A rename leaves these behind, without a word:
- A nested cover, as in `cover:\n  image: cat.png`, one in front matter that's between braces, a `banner`,
  `cover: *c` with its anchor under another key, and `<img src="cat.png">`.
- The picture in `---\n[[Ann]]: hello\n\n![](cat.png)\n\n---\n`, since the first line is taken for a key.
- The paper in a citation such as `[[1]](p.pdf)`.
- A `[[link]]` with a space in it that PyYAML has wrapped, or one after a lone fence in an HTML comment.
- A link between two stray backticks in different cells of a table's row.
- Any link in a note that's saved as UTF-16.
- `![](cat.png)` when its note moves, if there's a Cat.png too. Maße.md and Masse.md tie in the same way.
- With the small caller, `![](.assets/p.png)` when its folder is renamed, since the picture stays behind.

A rename changes these:
- Code in a `<pre>` that doesn't start its line, as in `<div><pre>`, and indented code straight under an
  HTML comment.
- `[here](.)` in w/a.md, which other programs take for the folder. If there's a w.md and it's renamed to z.md,
  that becomes `[here](../z.md)`.
- TOML front matter, between `+++` lines. `up = "[[b]]"` becomes `up = "[[A "big" one]]"`, which is no TOML.
- The heading `# See [[b]]`, so that `[x](#see-b)` stops reaching it.

And the rest:
- `![[p.pdf#page=3]]`, `#a-1` for a second heading A, and `#docs` for `# [Docs](b.md)` are listed as broken,
  though other programs open them.
- One file whose name isn't UTF-8 stops the small caller for the whole folder.
- Time grows quadratically with the notes that share a name. With 50,000 folders that each have an index.md and
  a cover.png, the plan to move their parent takes 19 s. Listing 20,000 links to 20,000 notes that tie takes 50 s.

## 2027-01-07, a second review, of 6f6e52a
The code is the same as above, so that review's findings stand, and aren't repeated. I looked where it didn't.
- The small caller's `--write`, with read-only folders, a save during the run, Ctrl-C, and a kill at each step.
- 240 real Markdown files and 80,000 random notes, half of which could have HTML, against a second reader
  of CommonMark (rsc.io/markdown). They differed around HTML, and otherwise only where the two read
  front matter, a link in a picture's label, or a rare lazy or indented line in different ways.
- 30,000 random notes, read and renamed with LF, CR LF, CR and a byte order mark. All gave the same answers.
- 600,000 puts and removals in one index. Memory stayed level.
- By hand: mentions in several scripts, headings' web forms, `resolve`, `name_for`, and hand-typed YAML.

I didn't try a disk that ignores case, or a move between two disks.

### Bugs, worst first
`\n` is a line break. Files whose text isn't given are empty. The first two are in the small caller.

1. **`--write` destroys a save that's made while it runs.** There are Old.md, and n0000.md to n1999.md, which
   are each `[[Old]]\n`. Run `rename Old.md New.md --write`, and once two `.notes-*` files exist, add a
   paragraph to n0000.md.
   - Right: the paragraph is kept, or the rename is refused as `stale_edits`, since the plan was made for
     another text (rule 7).
   - Seen: it exits with 0, and n0000.md is `[[New]]\n`. The paragraph is gone, in three runs of three. The run
     went on for 0.6 to 0.9 s after the save.
2. **A read-only folder leaves a rename half made.** There are Old.md, a folder archive with mode 555, and a.md,
   which is `[[Old]] [x](Old.md)`. Run `rename Old.md archive/New.md --write`, without root's right to
   ignore modes.
   - Right: a refusal that changes nothing. README.md says that the small caller "keeps links or changes
     nothing", and that it checks each move before the first edit.
   - Seen: `Permission denied`, but a.md is already `[[New]] [x](archive/New.md)`. Both links are broken.
   - A link can also end up on the wrong note. There are Old.md and far/New.md, and a.md and archive/b.md are
     each `[[Old]]`. Renaming Old.md to New.md stops at archive/b.md. Then a.md reaches far/New.md, and
     `broken` lists nothing. Mending the mode and running it again pins that, as `[[far/New]]`.
3. **A definition is missed under some HTML, so a rename leaves its picture behind.** There are cat.png and a.md,
   which is `![][c]\n\n<!-- One.\n\nTwo. -->\n[c]: cat.png\n`.
   - Right: one link, which a rename of cat.png edits (rule 1). rustdoc and rsc.io/markdown both show the
     picture, and the program finds it if the comment has no blank line.
   - Seen: no links and no edit, and nothing is listed as broken afterward. It's the same with
     `<style>p{}</style>` or `<script src="x.js"></script>` in the comment's place.
4. **Stray backticks in two strings of a YAML list hide the link between them.** There are Old.md and a.md,
   which is ``---\nsee: ["Bob`s", "[[Old]]", "Ann`s"]\n---\n``.
   - Right: one link, since each string stands alone and none quotes code (rule 1). The program finds it if the
     list wraps after its first item.
   - Seen: no links, so a rename of Old.md edits nothing and gives no warning.
5. **An underlined heading takes in what isn't its title.** a.md is `<!-- toc -->\nTitle\n=====\n`.
   - Right: the heading is `Title`, as both of those readers have it.
   - Seen: it's `<!-- toc -->\nTitle`, so `[[a#Title]]` is listed as broken.
   - In `> Big\n> plan\n> ===\n` it's `Big\n> plan`, so `[[a#Big plan]]` is broken. Outside a quote it works.
6. **An alias with a YAML tag or `*name` is misread.** a.md is
   `---\ntitle: &t Voyage\naliases: [*t, !!str 1984]\n---\n`.
   - Right: `Voyage` and `1984`, since NOTES.md says that aliases are read as YAML's strings.
   - Seen: `*t` and `!!str 1984`, so `[[Voyage]]` and `[[1984]]` have no note.

### For the owner to decide
These follow the rules as they're written. I saw each one, and each could hurt.

The small caller's `--write`:
- A kill does what NOTES.md warns of. With Old.md, far/New.md, and two notes that are each `[[Old]]`, I killed
  the rename to New.md between the two notes. A second run succeeded, and left the first as `[[far/New]]`.
- Ctrl-C leaves its hidden drafts, which are whole copies of notes, in the top folder. One run left 505.
- It replaces a note that's read-only. An edited note loses its extended attributes, and its hard links keep
  the old text.

A rename leaves these behind, without a word:
- The picture in ``<!-- it`s a draft -->\n![](cat.png) and `x` ``, which CommonMark shows.
- The link in `aliases: [Voyage]\n# was part of [[Old]]`. Under any other key, that comment's link is edited.
- A picture with a size, as in `![](cat.png =100x)`, and the link in an admonition, as in
  `!!! note\n\n    See [[Old]]`.

And the rest:
- With C.md and C#.md, `[[C#]]` reaches C.md and isn't listed as broken. Renaming C.md to Lang.md makes
  it `[[Lang#]]`.
- A rename edits code in a `<script>`, as in `var a=[[Old]];`.
- A link to `<a name="n">` or to `# A {#id}` is listed as broken.
- Mentions miss `Bob’s plan` for `Bob's plan`, `big **plan**` for `Big plan`, and a Korean title with a particle
  after it, as in `서울에`. They find `Can` in `can't`.
- If a long paragraph has `---` straight under it, each link to a later heading's web form is slow. With 500 KB
  of Russian and 2,000 links such as `[x](Log.md#next-steps)`, listing the broken links takes 11 s. With a
  blank line above the `---` it takes 1 ms.
