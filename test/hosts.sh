#!/bin/sh
# Builds the library for C, and runs the programs that test it. It runs in the package's folder.
set -eu

stet build --lib c linkednotes.stet -o dist/c

compile() {
  cc -O2 -Wall -Wextra -Werror -iquote dist/c "hosts/c/$1.c" dist/c/liblinkednotes.a -pthread -o "dist/$1"
}

compile test
dist/test

# Helgrind reports a race even in a run whose answers it didn't spoil.
compile threads
dist/threads
if command -v valgrind >/dev/null; then valgrind -q --tool=helgrind --error-exitcode=1 dist/threads; fi

# This takes about 20 seconds, and would take many minutes if a step became quadratic.
compile scale
timeout 300 dist/scale
