# Notes

## Open questions
SPEC.md is silent on these. Each has the answer that the library gives today.
- **What is "nearest"?** The fewest steps up and down the folder tree, from the linking note's
  folder. So a parent folder and a subfolder are equally near.
- **What is an alias?** Another name for a note, listed under `aliases:` in its front matter. The
  label in `[[name|label]]` is read too, but names nothing.
- **Does a file's name beat an alias?** No. The nearer one wins, and a tie is ambiguous.
- **What is a note's title?** Its file's name without `.md`. Its aliases count as titles too, and its
  first heading doesn't.
- **Can a heading be renamed?** No, since that would change text outside links. Notes and folders can.
- **What does a rename do to a broken or ambiguous link?** It never edits one, since that would be a
  guess. If the rename makes one reach a note, the plan lists it, so that the user can be told.

## Rules that must always hold
1. After a rename's edits are applied, every link that worked still reaches the same note, even one
   that the new name would have captured. If no edits can do that, the rename is refused.
2. A rename changes none of my text outside links.
3. A name goes to the nearest note that has it. If two are equally near I'm told so, and neither is
   picked for me.
4. What I quote as code is never taken for a link, a heading or a mention.
5. The answers depend only on my notes as they are now, and not on the order in which I saved them.
6. Nothing that's in a note, or in a file's name, crashes my editor.
