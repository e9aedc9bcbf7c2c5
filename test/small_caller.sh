#!/bin/sh
# Builds the small caller, and runs it on folders of notes. It runs in the package's folder.
set -eu

stet build --lib c linkednotes.stet -o dist/caller

compile() { cc -O2 -Wall -Wextra -Werror -iquote dist/caller "$@" dist/caller/liblinkednotes.a -pthread; }

compile -o dist/notes hosts/c/notes.c
sh hosts/c/notes_test.sh dist/notes
if python3 -c 'import yaml' 2>/dev/null; then python3 hosts/c/yaml_test.py dist/notes; fi

compile -o dist/faulty_notes hosts/c/notes.c hosts/c/faults.c
sh hosts/c/write_test.sh dist/faulty_notes

sh hosts/c/readme_test.sh dist/caller
