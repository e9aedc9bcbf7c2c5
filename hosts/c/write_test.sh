#!/bin/sh
# Has things go wrong for the small caller's --write. The caller's path is the argument.
set -eu

notes=$1
work=$(mktemp -d)
trap 'chmod -R u+w "$work"; rm -r "$work"' EXIT

# Root ignores modes, unless it gives up that right.
obeying_modes=
if [ "$(id -u)" = 0 ]; then obeying_modes="setpriv --inh-caps=-dac_override --bounding-set=-dac_override"; fi

fail() {
  echo "$*"
  cat "$work/printed"
  exit 1
}

# Empties the folder, and then puts each text that's given at the path before it.
start_with() {
  chmod -R u+w "$work"
  rm -rf "$work/notes"
  while [ $# -gt 0 ]; do
    mkdir -p "$(dirname "$work/notes/$1")"
    printf -- "$2" >"$work/notes/$1"
    shift 2
  done
}

# Lists all that's in a folder, hidden or not, with each file's checksum.
contents() { (cd "$1" && find . -type f -exec cksum {} + -o -print | sort); }

# Expects a rename to exit with 1, print what's given, and change nothing.
check_read_only() {
  contents "$work/notes" >"$work/wanted"
  code=0
  $obeying_modes "$notes" "$work/notes" rename "$1" "$2" --write >"$work/printed" 2>&1 || code=$?
  contents "$work/notes" | diff -u "$work/wanted" - || fail "rename $1 $2 was half made"
  echo "notes: $3: Permission denied" | diff -u - "$work/printed"
  [ "$code" = 1 ]
}

if $obeying_modes true; then
  start_with Old.md '' a.md '[[Old]] [x](Old.md)'
  mkdir -m 555 "$work/notes/archive"
  check_read_only Old.md archive/New.md 'Old.md -> archive/New.md'

  start_with Old.md '' far/New.md '' a.md '[[Old]]' archive/b.md '[[Old]]'
  chmod 555 "$work/notes/archive"
  check_read_only Old.md New.md archive/b.md
  check_read_only archive/b.md new/c.md 'archive/b.md -> new/c.md'
else
  echo "Read-only folders weren't tried, since root's right to ignore modes can't be given up."
fi

echo "The small caller's --write passed."
