# Notes

## Rules that must always hold
1. After a rename's edits are applied, every link that worked still reaches the same file, even a cover, or
   one that the new name would have captured, is in a footnote, or is to a file beside one of nearly
   the same name. If no edits can do that, the rename is refused.
2. A rename changes nothing but the names and paths in my links.
3. A name goes to the nearest note that has it. If two are equally near I'm told so, and neither is
   picked for me.
4. What I quote as code is never taken for a link, a heading or a mention.
5. The answers depend only on my notes as they are now, and not on the order in which I saved them.
6. Nothing that's in a note, or in a file's name, crashes my editor.
7. A plan's edits are never applied to a text that they weren't made for.
8. A rename never makes valid front matter unreadable to other programs.
9. An address or a cover that worked here and spelled its file's path exactly still does after a rename, and
   so does any that a rename writes. So other programs open that file too, even on a disk where case matters.
10. Short of the limits in README.md, the small caller's `--write` makes the whole rename or changes nothing,
    and never destroys what I saved.

## Other rules
These are the ones that neither SPEC.md nor README.md gives.

### Names
- The nearest note is the fewest steps up and down the folder tree from the linking note's folder. So
  a parent folder and a subfolder are equally near.
- A file's name doesn't beat an alias. The nearer one wins, and a tie is ambiguous.
- Names, folders and headings are compared without regard to case or to how an accent is encoded. So a link of
  any kind to one of two paths that differ only in case is ambiguous, even if it spells one exactly.
- Where one folder has both X and X.md, a name whose last part is one of them never means the other,
  even by an alias, and a tie with further notes leaves the other out. Across folders, they still tie.

### Double-bracket links
- A name has no `[`, `]`, `#`, `|` or backtick. A note can have those in its path, but a rename is refused as
  `unlinkable` if such a link would have to spell them. The same goes for `</code` and `</pre`.
- `\[[` isn't a link. In a table, `[[name\|label]]` is one.
- `[[name#^id]]` reaches the note, and the id isn't checked.
- A line is read from left to right, and double brackets come first. So a backtick between them opens no code, and
  `[a]([[b]])` has no address. A double-bracket link in the title of a Markdown link counts too.

### Markdown's own links
- Outside code and front matter, `[label](address)` and `![label](address)` are read as CommonMark reads
  them, but they also count in an HTML comment or block. A label may wrap, and may hold code, a picture or
  a double-bracket link.
- A definition, `[id]: address`, is one link whose label is the id, if the id and the address are on one
  line. Its uses aren't listed, it's no part of a heading that's under it, and a footnote isn't one.
- A definition can't go on a paragraph. But it counts on the line after the end of a comment, a `<style>` or a
  `<script>` that starts its line, unless it's indented as code. That HTML can have blank lines in it, and ends
  with any quote, list item or footnote that it's in.
- A backtick or a `<code>` in an address or a title opens no code beyond it. A bracket in an HTML tag or
  a `<scheme:address>` is no part of a Markdown link.
- An address is a path, then perhaps a `?query`, which is ignored, and a `#heading`. Backslash escapes are
  read before that split, and `%XX` after it. Any other `%` is itself.
- An address isn't indexed if it's empty or starts with `//`. One with just a query or a heading means its own note.
- The path of an address or a cover is matched just as `[[./path]]` is, or `[[/path]]` if it has a leading `/`.
  So it never reaches an alias, or a namesake in another folder.
- A label is given as it's written, less the blanks and any `>` that start its later lines. A link that's inside
  more than 32 pictures is listed with none, since such labels could fill the memory.

### Lists of links
- Links of all kinds are listed in order of where they start. A picture's place leaves out its `!`.
- A link whose heading is missing is listed as broken, but is still a backlink, and a rename keeps it.

### Headings
- A heading is matched as it's written, with any marks in it. Of two with one title, the first wins.
- Failing that, a Markdown link reaches the first heading with that web form: in lower case, with each space made
  a `-`, and only letters, digits, `-` and `_` kept. A letter keeps its accents and vowel signs.
- Where a heading or a mention wraps in a quote, the quote's `>` is no part of it, but a `>` that's indented too
  far to be the quote's is text. Such a heading also has the web form of its text with the quote's marks, so
  `#big-plan` reaches `> Big` over `> plan`, as `#bigplan` does.

### Mentions
- A note's titles are its file's name without `.md`, and its aliases. Its first heading isn't one, and its own
  text has no mentions of it. A mention is reported even where a nearer note has the same name.
- A mention isn't in a `[label](address)`, even with a space in its address, nor in a definition or a web address.
  That starts with `scheme://` or `www.`, and ends at a space, `<`, `>`, `|` or a mark such as `。`.
- A title in an e-mail address, a `#tag` or an HTML tag is a mention.
- In scripts that have no spaces, such as Japanese, a mention can start at any letter.

### Tables, footnotes and HTML
- A table starts where a line with a `|` has a divider such as `|---|` under it. Each row is read by
  itself, even an indented one, so code can't run from one row into the next. It can hold a `|`.
- A line that starts with `[^label]:` opens a footnote, even in a quote or a list. The label can have
  anything but a bracket. The rest of that line, and the lines under it that are indented by four spaces
  or a tab, are read as Markdown. A line with less indent ends it, unless it goes on a paragraph.
- Text from `<code>` to the next `</code>` in its paragraph, heading or table row is code. So is text
  from a `<pre>` that starts a line to the next `</pre>`, however far that is, and even in a quote, a
  list or a footnote. The tags can be in any case, and have attributes. Other HTML is plain text.
- A tag that's never closed, is after a backslash, or is in code or a link opens nothing. That includes
  a `<pre>` between backticks that are on other lines of its paragraph.

### Front matter
- Even with a key under it, a `---` on the first line is only a horizontal rule if a fence, a `>` or a `<pre>` is
  at the margin before the next `---`.
- A key ends at the first colon that can end one, so `og:image: x` has the key `og:image`. After a `{`, as in
  `{"a":1}`, JSON's keys need no space.
- The margin is the least indent of the keys and the first line, leaving out comments. A key is top-level if it's
  at the margin. Front matter is read and renamed in the same way wherever that margin is.
- A block under `|` or `>` is read as Markdown. So are all the lines if the first key has a link in it, or is under
  a `{`, but their links are still read and renamed as front matter's are, since other programs take them for YAML.
- Double-bracket links count, except among the aliases. Between YAML's quotes, a link or a cover is read and written
  with their escapes, as in `'[[Bob''s]]'`.
- A list in brackets can go on at the margin, and its strings keep their quotes there.
- Aliases are under `aliases:` or `alias:`, and are read as YAML's strings, so `null` is none, and a wrapped one is
  joined with spaces. One that has a `: ` or a `{` needs no quotes. One that starts with `/`, `./` or `../` names
  nothing.

### Covers
- A cover's key can be in quotes, and can come twice. A comment, a tag or an anchor is no part of its path.
- A number with no quotes is no cover, unless a tag such as `!!str` makes it a string. A number is what YAML 1.1 or
  1.2 takes for one, so `9.99`, `1.5e3` and `1:30.5` are no covers, and `1.2.3` is.
- Nor is a value that has a scheme, starts with `//` or is all quoted as code.

### Renames
- A heading can't be renamed, since that would change text outside links.
- A rename never edits a broken or ambiguous link, since that would be a guess. If it makes one reach
  a note, the plan lists it, so that the user can be told.
- A rename only edits a double-bracket link that would go astray. The new name is the shortest spelling of the
  note's path that works, and never one of its aliases. It keeps the old one's `.md`, its leading `/` or `./`, and
  as many folders, where it can.
- The new path of an address or a cover is the shortest from the note's folder, or is from the top if the old one
  was. It keeps a leading `./` unless it has to go up.
- In an address's new path, each ASCII character other than letters, digits and `-._~/` is written as `%XX`, in
  capitals, except for a space between angle brackets. Other characters are written as they are.
- The `./` that keeps a cover from being misread goes before what could pass for a scheme or code, or, with no
  quotes, for one of YAML's marks, a number or a time. That includes `4.5.6`, though it's no number.
- A link with no quotes in front matter is refused any new name, as `needs_quotes`, in three cases. In what YAML
  takes for a list, its name opens a brace or a quote that its heading or label closes, and that part has one
  of `[]{},:?`, a tab or a ` #`. Or it's in a string that runs from link to link, as in `[['a]], [[b']]`. Or its
  name has the colon that makes a top-level key of its line, as in `See [[Dune: Two]]`.
- A rename is refused as `failed_check`, with the note's path, if an edit would make or spoil another link. A name
  with a `"` would in `[a](b.md "see [[Old]]")`, and a cover's new path can in the comment after it.
- A rename is refused as `taken` if a note would land on another's path, whatever its case, even if
  that one is moving too. A rename into an existing folder merges the two.
- If several links stand in a rename's way, the refusal is about the first, by path and then position.

### The small caller
- It skips hidden files and symbolic links, and only reads `.md` files. So it refuses a rename to a hidden path or
  through a symbolic link, and one that adds or drops `.md`. A folder's rename leaves the old folders in place,
  with any symbolic links.
- Its `--write` keeps a hidden draft and the original of each edited note in the top folder, so that folder
  has to be writable.
