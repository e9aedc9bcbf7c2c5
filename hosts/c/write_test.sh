#!/bin/sh
# Has things go wrong for the small caller's --write. The argument is the path of a build that has faults.c.
set -eu

notes=$1
work=$(mktemp -d)
trap 'chmod -R u+w "$work"; rm -r "$work"' EXIT
export STEPS="$work/steps" NO_LINKS=

# Root ignores modes, unless it gives up that right.
obeying_modes=
if [ "$(id -u)" = 0 ]; then obeying_modes="setpriv --inh-caps=-dac_override --bounding-set=-dac_override"; fi

fail() {
  echo "$*"
  cat "$work/printed"
  exit 1
}

# Empties the folder, and then puts each text that's given at the path before it.
start_with() {
  chmod -R u+w "$work"
  rm -rf "$work/notes"
  while [ $# -gt 0 ]; do
    mkdir -p "$(dirname "$work/notes/$1")"
    printf -- "$2" >"$work/notes/$1"
    shift 2
  done
}

# Lists all that's in a folder, hidden or not, with each file's checksum.
contents() { (cd "$1" && find . -type f -exec cksum {} + -o -print | sort); }

# Expects a rename to exit with 1, print what's given, and change nothing.
check_read_only() {
  contents "$work/notes" >"$work/wanted"
  code=0
  $obeying_modes "$notes" "$work/notes" rename "$1" "$2" --write >"$work/printed" 2>&1 || code=$?
  contents "$work/notes" | diff -u "$work/wanted" - || fail "rename $1 $2 was half made"
  echo "notes: $3: Permission denied" | diff -u - "$work/printed"
  [ "$code" = 1 ]
}

if $obeying_modes true; then
  start_with Old.md '' a.md '[[Old]] [x](Old.md)'
  mkdir -m 555 "$work/notes/archive"
  check_read_only Old.md archive/New.md 'Old.md -> archive/New.md'

  start_with Old.md '' far/New.md '' a.md '[[Old]]' archive/b.md '[[Old]]'
  chmod 555 "$work/notes/archive"
  check_read_only Old.md New.md archive/b.md
  check_read_only archive/b.md new/c.md 'archive/b.md -> new/c.md'
else
  echo "Read-only folders weren't tried, since root's right to ignore modes can't be given up."
fi

# An edited note keeps its mode, and no hidden file is left, whether or not the disk has hard links.
for NO_LINKS in yes ''; do
  start_with Old.md '' a.md '[[Old]]'
  chmod 640 "$work/notes/a.md"
  "$notes" "$work/notes" rename Old.md New.md --write >"$work/printed" 2>&1 || fail "the rename exited with $?"
  printf '[[New]]' | cmp - "$work/notes/a.md"
  [ -n "$(find "$work/notes/a.md" -perm 640)" ] || fail "a.md lost its mode"
  [ "$(LC_ALL=C ls -A "$work/notes" | tr '\n' ' ')" = 'New.md a.md ' ] || fail "the rename left the wrong files"
done

stale="the text isn't the one that these edits were made for"

# A large rename is refused if its first note or its last is saved just before it would replace any.
start_with Old.md ''
for number in $(seq -w 0 1999); do echo '[[Old]]' >"$work/notes/n$number.md"; done
cp -R "$work/notes" "$work/large"
rm -f "$STEPS"
"$notes" "$work/large" rename Old.md New.md --write >/dev/null
drafting=$(grep -vc '^rename ' "$STEPS")
rm -r "$work/large"
cp -R "$work/notes" "$work/large"
for note in n0000.md n1999.md; do
  echo More. >>"$work/large/$note"
  code=0
  SAVE_AFTER=$drafting SAVE="echo More. >>$note" "$notes" "$work/notes" rename Old.md New.md --write \
    >"$work/printed" 2>&1 || code=$?
  [ "$code" = 1 ] || { echo "$note was saved, and the rename exited with $code"; exit 1; }
  diff -r "$work/large" "$work/notes"
  echo "notes: $note: $stale" | diff -u - "$work/printed"
done

# This rename edits three notes, makes two folders, and moves two files, one of which it has edited.
start_with a.md '[[job/Log]]\n' job/Log.md '[](../a.md)\n' job/cat.png '' z.md '![](job/cat.png)\n'
mv "$work/notes" "$work/start"
start_with a.md '[[work/Log]]\n' old/work/Log.md '[](../../a.md)\n' old/work/cat.png '' z.md '![](old/work/cat.png)\n'
mkdir "$work/notes/job"
mv "$work/notes" "$work/done"

# Makes that rename in a fresh folder, with the settings that are given.
try_rename() {
  rm -rf "$work/notes" "$STEPS"
  cp -R "$work/start" "$work/notes"
  code=0
  env "$@" "$notes" "$work/notes" rename job old/work --write >"$work/printed" 2>&1 || code=$?
  tried="NO_LINKS=$NO_LINKS $*"
}

# Expects the last rename to have exited with this code, and to have left the same as this folder has.
check_left() {
  contents "$work/$2" >"$work/wanted"
  contents "$work/notes" | diff -u "$work/wanted" - || fail "$tried left the wrong files"
  [ "$code" = "$1" ] || fail "$tried exited with $code"
}

# Returns true if a file took this path's place by the given step of a rename that goes well.
is_replaced_by() { head -n "$2" "$work/all_steps" | grep -qx "rename $1"; }

# Makes a copy of a folder, called saved, and runs the command there.
save_in() {
  rm -rf "$work/saved"
  cp -R "$work/$1" "$work/saved"
  (cd "$work/saved" && sh -c "$2")
}

# Whenever a file is saved, the save is kept. If it's in the rename's way, nothing else changes.
check_save() {
  try_rename SAVE_AFTER="$step" SAVE="$2"
  if is_replaced_by "$1" "$step"; then
    save_in done "$2"
    check_left 0 saved
  else
    save_in start "$2"
    check_left 1 saved
    echo "notes: $1: $3" | diff -u - "$work/printed"
  fi
}

for NO_LINKS in '' yes; do
  try_rename
  check_left 0 done
  cp "$STEPS" "$work/all_steps"

  # Whichever step fails, nothing changes, unless it's a hard link, which some disks never make.
  for step in $(seq "$(wc -l <"$work/all_steps")"); do
    try_rename FAIL_AT="$step"
    if sed -n "${step}p" "$work/all_steps" | grep -q '^link '; then
      check_left 0 done
    else
      check_left 1 start
      grep -Eqx 'notes: (a.md|z.md|job/.*|old.*): Input/output error' "$work/printed" || fail "$tried named no path"
    fi
  done

  # Editors add to a note, write over it or replace it. A new file can also turn up where one is going.
  for step in $(seq "$(wc -l <"$work/all_steps")"); do
    check_save a.md 'echo More. >>a.md' "$stale"
    check_save z.md 'echo "![](job/dog.png)" >z.md' "$stale"
    check_save a.md 'echo More. >.new && mv .new a.md' "$stale"
    check_save job/Log.md 'for note in job/Log.md old/work/Log.md; do [ ! -e $note ] || echo More. >>$note; done' "$stale"
    check_save old/work/cat.png 'mkdir -p old/work && echo Mine. >old/work/cat.png' 'File exists'
  done

  # Nor does undoing a rename destroy a save. Here its last step fails, once the rest are made.
  last=$(wc -l <"$work/all_steps")
  for save in 'echo More. >a.md' 'echo More. >.new && mv .new a.md'; do
    try_rename SAVE_AFTER=$((last - 1)) SAVE="$save" FAIL_AT="$last"
    save_in start "$save"
    check_left 1 saved
    grep -q '^notes: a.md: ' "$work/printed" || fail "$tried didn't name the note"
  done

  try_rename SAVE_AFTER=$((last - 1)) SAVE='echo More. >job/Log.md' FAIL_AT="$last"
  save_in start 'echo More. >job/Log.md && mkdir -p old/work && echo "[](../../a.md)" >old/work/Log.md'
  check_left 1 saved
  grep -q '^notes: job/Log.md: .* old/work/Log.md' "$work/printed" || fail "$tried didn't name the note"
done

# With hard links, it also sees what's written to a replaced note by an editor that had opened it before.
NO_LINKS=
try_rename
try_rename SAVE_AFTER="$(wc -l <"$STEPS")" SAVE='echo More. >>../open' sh -c 'ln "$1/a.md" "$1/../open" && exec "$0" "$@"'
save_in start 'echo More. >>a.md'
check_left 1 saved

echo "The small caller's --write passed."
