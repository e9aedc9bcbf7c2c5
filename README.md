# Linked Notes Index

This is a library for a notes program in C. It keeps track of the links among a folder's notes, so that a note
can be renamed or moved without breaking them.

Your program keeps its own files and editor, and passes in each note that changes. The library reads its
`[[links]]`, `[Markdown](links.md)`, pictures, headings and aliases. It also reads its cover, which is a picture
that's named in the YAML front matter at its top. It can then work out the edits for a rename, and say which notes
link here, which links are broken and where a title appears unlinked. It reads and writes no files.

## Rename a note from C
This is hosts/c/example.c. It renames Old.md to New.md, and mends the link to it in Log.md.

```c
#include <stdio.h>
#include <string.h>

#include "linkednotes.h"

static linkednotes_Bytes bytes(const char *string) {
  return (linkednotes_Bytes){(const uint8_t *)string, strlen(string)};
}

int main(void) {
  // Put each note in the index. This only fails for a bad path.
  const char *log = "See [[Old#Goals|the goals]].";
  linkednotes_Index index;
  linkednotes_Index_new(&index);
  linkednotes_Index_put(&index, bytes("Old.md"), bytes("# Goals"));
  linkednotes_Index_put(&index, bytes("Log.md"), bytes(log));

  // Ask for a plan, which lists the notes to edit and the files to move.
  linkednotes_PlanOrProblem plan = linkednotes_Index_plan_rename(&index, bytes("Old.md"), bytes("New.md"));
  if (plan.kind != linkednotes_PlanOrProblem_ok) return 1;

  // Here it edits just Log.md. A notes program would save this text, and then make the move.
  linkednotes_U8ListOrProblem text = linkednotes_apply_edits(bytes(log), &plan.ok.notes.data[0]);
  if (text.kind != linkednotes_U8ListOrProblem_ok) return 1;
  printf("%.*s\n", (int)text.ok.size, text.ok.data);

  const linkednotes_Move *move = &plan.ok.moves.data[0];
  printf("Move %.*s to %.*s\n", (int)move->from.size, move->from.data, (int)move->to.size, move->to.data);

  linkednotes_drop_U8List(&text.ok);
  linkednotes_drop_Plan(&plan.ok);
  linkednotes_drop_Index(&index);
}
```

Build it and run it from this folder. The first command needs Stet, the language that the library is written in.
It proves and tests the library, which can take a few minutes, and then writes it and its header to dist/c.

```console
$ stet release --lib c linkednotes.stet -o dist/c
$ cc -O2 -iquote dist/c hosts/c/example.c dist/c/liblinkednotes.a -pthread -o dist/example
$ dist/example
See [[New#Goals|the goals]].
Move Old.md to New.md
```

## Try it on a folder
The small caller, hosts/c/notes.c, is a longer example that works on a folder of notes.

```console
$ cc -O2 -iquote dist/c hosts/c/notes.c dist/c/liblinkednotes.a -pthread -o dist/notes
$ dist/notes hosts/c/sample broken
Inbox.md:1: [[Draft]] is ambiguous: home/Draft.md or work/Draft.md
Plan.md:7: [[Garden]] has no note
$ dist/notes hosts/c/sample rename work/Draft.md work/Plan.md
edit Plan.md at byte 57: work/Draft -> work/Plan
edit work/Log.md at byte 6: Plan -> /Plan
edit work/Log.md at byte 55: Draft -> Plan
move work/Draft.md -> work/Plan.md
Inbox.md:1: a link that was broken will reach a note
```

The second edit keeps a link to the top folder's Plan from being captured by the new name. The other commands are
`links`, `backlinks` and `mentions`, which each take a note's path.

Add `--write` to carry the plan out. Short of the [limits](#limits) below, that makes the whole rename or changes
nothing. If an edit or a move can't be made, it undoes the others, names the path and exits with 1. It does the same
if a file turns up where one is going, or if a note that it edits has changed since it was read, which is refused
as `stale_edits`.

## What's proved
Stet's compiler proves these rules for every input. They're about the links that were found. **Reading a note is
only tested,** so a link that's missed can be left behind, and code that's taken for a link can be edited.

- **A rename keeps every working link on its note.** Once a plan is carried out, each note has as many
  links as before, and each one that reached a note reaches the same note. A Markdown link or a cover
  spells that note's path exactly, if it did before or if it was edited. For a note that's edited, all this
  is **checked on every call**: the note is read again with its edits, and the rename is refused if a link
  has strayed. What's proved there is that the check is enough.
- **A plan has just the moves that were asked for.** None lands on a note's exact path, or on another
  move's. That a path in another case is refused too is only tested.
- **A rename only changes the names and paths in links.** Each edit replaces one link's name or path, and
  `apply_edits` keeps every other byte. No edit writes a line break. A new name has no square bracket,
  backtick, `#` or `|`, and a new address has no ASCII but letters, digits, spaces and `-._~/%`.
- **A plan's edits are refused on a text with another checksum** than the one that they were made for,
  and are always accepted on their own text. That a changed text has another checksum (XXH64) is only tested.
- **A name goes to the nearest note,** however many have it. Of X and X.md in one folder, only the one
  that it spells out counts. The name is ambiguous exactly when two or more notes are left, and then their
  count is right. `resolve` lists them all, in order, and a list of links has at most the first ten.
- **Backlinks** are all the links in other notes that reach the note, and no others.
- **The broken links** include each one that's ambiguous or has no note.
- **The order of saving** doesn't change which note a link reaches. A plan's edited notes are in order of path.
- **No call panics, and every call ends,** whatever is in a note or a path. How soon is only measured.

The proofs assume that memory doesn't run out, which would abort the program. They also assume that
C keeps to the header: a `NoteEdits` or a `Problem` that it makes up aborts the call if a span is
backward or a text isn't UTF-8. The exact terms are in linkednotes.stet, src/safe_plan.stet, src/right_answers.stet
and src/reach.stet.

## What's only tested
All the rest is only tested. Each of these is tested by examples, and most in another way too.

- **Finding links and headings, and skipping code,** is compared with rustdoc on 20,000 random notes, and finding
  Markdown's links and definitions on 20,000 random paragraphs (test/commonmark.stet, which is skipped if there's no
  rustdoc). The notes have no HTML, footnotes, front matter, labels or ragged tables. The paragraphs have no double
  brackets, and no link inside a picture.
- **`<code>`, `<pre>`, definitions under HTML, and mentions** are looked for in notes that are built around known
  ones. Random notes have to read the same in a footnote as outside it, and so do their titles in a quote.
- **Aliases, links and code in front matter** are read back from known strings in each of YAML's styles. Random front
  matter has to read the same however far it's indented.
- **What a name means** is compared with a slow model, over random puts, removals and renames (tests/model.tests).
  That covers which names a note has, which names count as the same, which path an address or a cover spells, and
  which heading is found, and so whether one is missing.
- **That a rename isn't refused without cause,** edits no more than it has to, gives the right new path and lists the
  links that start to work is compared with that model too.
- **That a rename writes valid Markdown and YAML** is only tested. PyYAML reads the front matter after renames to and
  from odd names, and says which covers are numbers (hosts/c/yaml_test.py, which is skipped if there's no PyYAML).
- **That the order of saving changes no list, mention, plan or refusal** is tested on a fresh index and one with a past.
- **Odd paths and bytes that aren't UTF-8** are sent through every call. Several threads ask questions at once, under
  Helgrind if Valgrind is installed.
- **The small caller** is given moves to each kind of path, a full disk, read-only folders, and a failure or a save
  at each step. It hasn't been tried on a disk that ignores case, or with a move between two disks.
- **The line, name and label that a link is listed with,** the order of a list of links and the style of a new name
  are mostly left to examples.

To check it all, run `stet prove --thorough` and then `stet test --thorough --scripts`.

## The calls
The header, dist/c/linkednotes.h, describes each call, and hosts/c/test.c makes them all.

| To | Call `linkednotes_Index_` and then |
|-|-|
| Keep the index up to date | `put`, `remove` |
| See what's in a note | `links`, `headings`, `aliases` |
| Follow a name, or write one | `resolve`, `name_for` |
| Ask about all the notes | `backlinks`, `broken_links`, `unlinked_mentions` |
| Rename or move | `plan_rename`, `plan_folder_rename` |

- Paths are UTF-8 and lead from the top folder, as in `work/Plan.md`. A note can be any bytes.
  Positions count bytes from 0, and lines count from 1.
- A link's `kind` is `double_bracket`, `markdown` or `cover`. A Markdown link's `name` is its path, which
  is decoded, as its `heading` is. A cover's `label` is its key, and its `name` and `place` are its path,
  without any quotes. `resolve` and `name_for` are for double-bracket names.
- A plan doesn't change the index. Make its edits, which are listed under the old paths, and then its
  moves. Then `remove` each old path, and `put` each note that was edited or moved.
- The library doesn't know your disk. So before the first edit, check that each move can be made, and
  that you'll still read the file at its new path. Be ready to undo them all, as hosts/c/carry_out.h is.
- An edit's position is in the text that you last put, so put any unsaved text before you plan.
  `apply_edits` refuses any other text as `stale_edits`, by a 64-bit checksum. To make the edits in
  your own editor, first see that `apply_edits` accepts its text, and then go from last to first.
- Free each result, or its failure, with its `linkednotes_drop_` function. Several threads may ask
  questions at once, but not during a `put` or a `remove`.

## Links
| Written | Reaches |
|-|-|
| `[[Plan]]`, `[[plan.md]]` | The note with that name or alias that's the fewest folders away |
| `[[work/Plan]]` | The nearest Plan that's in a folder called work |
| `[[/Plan]]`, `[[./Plan]]`, `[[../Plan]]` | The note at that path, from the top folder or the note's own |
| `[[paper.pdf]]`, `[[paper.pdf.md]]` | Where one folder has both, the file that's spelled out |
| `[[Plan#Goals]]`, `[[#Goals]]` | A heading, in that note or this one |
| `[[Plan\|label]]`, `![[Plan]]` | The same as `[[Plan]]` |
| `[label](../Plan.md)`, `![](my%20cat.png)`, `[id]: /Plan.md` | The file at that path, from the note's own folder or the top |
| `[label](Plan.md#Next%20steps)`, `[label](#next-steps)` | A heading, as it's written or in its web form |
| `cover: img/my cat.png` or `image: "/cat.png"`, in front matter | The file at that path, which has no `%XX`, query or heading |

A name with two equally near notes is ambiguous, and reaches neither. A list of links says how many
notes tie and gives the first ten, by path, and `resolve` gives them all. Aliases are listed in front
matter, as in `aliases: [Roadmap]`. Fenced, indented and inline code is skipped, as is what's in
`<code>` or `<pre>`. A footnote's indented paragraphs aren't code. NOTES.md has the finer rules.

**A `---` on the first line opens front matter if a key follows it,** and is otherwise a horizontal rule. A key's
colon has a space, a tab or the line's end after it, so `Call at 10:30` and a web address are no keys. But a line
such as `Note: call Bob` is one. Then all up to the next `---` is front matter, where pictures and headings
aren't read, and indented code can be edited.

## What a rename writes
**A rename keeps YAML front matter valid, with one exception:** a quoted string that goes on at the keys' margin,
which is among the [limits](#limits). It never adds quotes. YAML takes `up: [[a, b]]` for a list in a list, so a
`[[link]]` there that isn't in quotes, a `|` or `>` block or a comment is only given a name that:
- has no `:`, `?`, `{`, `}` or tab, and
- has no piece, between its commas and its ends, that's blank, starts with one of `!"%&'*-<=>@`, or
  is a date that doesn't exist, such as `2027-31-01`.

So `Smith, John` and `Bob's plan` are written as they are, and `@smith` as `people/@smith` or `/@smith`.
If no spelling will do, the rename is refused as `needs_quotes`, with the link's note and line. A
control character, or another that YAML can't print, needs double quotes, where it's escaped. A rename is
also refused so if YAML needs a mark in the old name, as in `up: [[{a|b}]]`, where the label closes its brace.

**A rename gives a Markdown link the file's exact path,** as in `work/Café%20%28v2%29.md`, so that other programs
open it too. It only edits one that would go astray, or that was exact and no longer would be.

**A cover is edited whenever an address would be,** and gets the same path in plain characters, as in
`cover: ../pics/my cat.png`. It gets a `./` if its start would be misread, as in `./@cat.png` or `./a:b.png`.
If only double quotes could hold the path, as with `cat #2.png`, the rename is refused as `needs_quotes`.
If the path would be no cover, since its last part has no `.` or it has a `[[link]]`, it's `unlinkable`.

## Limits
These are the known bugs and gaps.

**A rename can spoil text that isn't a link:**
- If a quoted string in front matter goes on at the keys' margin, a link on that later line is taken to have no
  quotes. So a new name's quote or backslash isn't escaped. Strict YAML wants such a line indented, but PyYAML reads it.
- TOML front matter, between `+++` lines, is read as Markdown, so a new name's quote isn't escaped there either.
- Code is edited if it's in a `<script>` or in a `<pre>` that doesn't start its line, or is indented straight under
  an HTML comment.

**A rename can leave links behind,** without a word, where they aren't read:
- A path under any key but a top-level `cover` or `image`, such as `banner`, `Cover` or a nested `image`.
- A cover that's in a list, is wrapped over two lines, isn't on its key's line, or is a YAML `*name`.
- A cover in front matter that's all between braces, or whose first key has a link in it.
- A link between two stray backticks, even if they're in two strings of a one-line YAML list or in two cells of a
  table's row, or if the first is in an HTML comment on the line above.
- A `[[link]]` that's wrapped over two lines, as a program that writes YAML may do, or is in a comment under
  the aliases.
- A Markdown link in front matter, even in text that only passes for that, as `[[Ann]]: hello` under a `---` does.
- A Markdown link between double brackets, or the address in a citation such as `[[1]](p.pdf)`.
- HTML's `src` and `href`, as in `<img src="cat.png">`.
- An address that names a folder, as `work/` does, or has a scheme, even `file:`.
- An address with a space in it and no angle brackets, as in `![](cat.png =100x)`, which CommonMark doesn't
  read either.
- A definition whose address is on the line after its `[id]:`.
- A definition that's straight under any HTML but a comment, a `<style>`, a `<script>` or a `<pre>`.
- A link in an indented admonition, under `!!! note` and a blank line, since that's taken for code.
- The links after a lone fence in an HTML comment or a `<script>`, since that fence is taken to open code.
- Any link in a note that's saved as UTF-16.

**Some links don't lead where other programs take them:**
- These addresses are listed as broken, so a rename leaves them: one to a file that you haven't put, one with `&amp;`
  for `&`, one such as `/a/../b.md`, and one to either of two paths that differ only in case, as Maße and Masse do.
- These have no heading: `![[p.pdf#page=3]]`, `#a-1` for a second heading A, `#docs` for `# [Docs](b.md)`, and a link
  to `<a name="n">` or to `# A {#id}`.
- An underlined heading takes in an HTML comment that's straight above it, so a link to its title is broken.
- If a rename edits a link in a heading, the links to that heading still reach the note, but not the heading.
- `[[C#]]` reaches C.md and not C#.md, and `[here](.)` in the folder w reaches w.md. A rename of that note edits them.

**Some aliases and mentions are wrong:**
- An alias with a YAML tag or a `*name`, such as `!!str 1984`, is taken letter for letter.
- A list in brackets whose items are at the keys' margin gives no aliases.
- The label in `[the Plan][p]` is reported as a mention, though it's linked. So are `[Plan]` and `[Plan][]`.
- Mentions miss `Bob’s plan` for `Bob's plan`, `big **plan**` for `Big plan`, and a Korean title with a particle after
  it. They find `Can` in `can't`.

**Two things are slow:**
- Thousands of notes with one name can take quadratic time. Moving 50,000 folders that each have an index.md and a
  cover.png takes about 15 s to plan, and listing 20,000 links to 20,000 notes that tie takes about 20 s.
- A long paragraph with `---` straight under it is a heading, and slows each link to a later heading's web form. With
  500 KB of Russian, listing 2,000 such links takes about 6 s.

**The small caller** stops for the whole folder if one file's name isn't UTF-8. Its `--write` has these limits:
- No check can cover the last instant before a note is replaced or a file is moved, so a save in that instant
  can be lost. So can what an editor writes later to a note that it had opened by then.
- If you save a note that it has already edited, and the rename is then undone, that note stays as you saved
  it and is named. Its links may have the new name.
- A link that you add during the run, to a note that it doesn't edit or has already edited, isn't renamed.
- A kill, Ctrl-C or a power cut can leave a rename half made, with hidden `.notes-*` copies of notes in the top folder.
  Running it again can then pin a link that it had edited to another note that has the new name.
- If the disk won't let a file be put back either, it names that file and says where the original is.
- It replaces a note even if that's read-only. The note keeps its mode but loses its extended attributes, and its hard
  links keep the old text.
- A folder's hidden files stay behind when it's renamed, so a link such as `![](.assets/p.png)` breaks.

## Speed
hosts/c/scale.c uses 55,000 notes, with 100 MB of text and 500,000 links. On one core, putting them
all takes about 1 s, an ordinary note's backlinks under 1 ms, all the broken links 0.7 s, and a
rename's plan 0.5 to 1.1 s. Mentions search all the prose, in 0.6 s for English and 2 s for Russian,
and a note's aliases add little to that. Memory peaks at about 500 MB, which includes a copy of each
note. Listing 10,000 links to 2,000 notes that tie takes 1.2 s and 14 MB. With Markdown links in
place of those 500,000, putting the notes takes about 2 s, and so does the plan for a rename
that edits them all. Putting 50,000 notes with 100,000 covers takes 0.4 s, and the plan to move all their
pictures 0.9 s.
