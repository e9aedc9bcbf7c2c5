#!/bin/sh
# Runs README.md's commands, and expects what it shows. The argument is a folder that has the library,
# which stands in for the one command that's left out: a release, which would run the tests again.
set -eu

work=$(mktemp -d)
trap 'rm -r "$work"' EXIT
mkdir "$work/dist"
cp -R "$1" "$work/dist/c"
cp -R hosts "$work/hosts"

sed -n '/^```c$/,/^```$/p' README.md | grep -v '^```' | diff -u hosts/c/example.c -

sed -n '/^```console$/,/^```$/p' README.md | grep -v -e '^```' -e '^\$ stet release ' >"$work/shown"
grep -qx '\$ dist/example' "$work/shown"
sed -n 's/^\$ //p' "$work/shown" | while read -r command; do
  echo "\$ $command"
  (cd "$work" && sh -c "$command" 2>&1) || echo "That exited with $?."
done | diff -u "$work/shown" -

echo "README.md's commands did as it shows."
