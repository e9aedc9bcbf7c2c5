#!/bin/sh
# Runs the small caller, whose path is the argument, on a copy of the sample notes.
set -eu

notes=$1
sample=$(dirname "$0")/sample
work=$(mktemp -d)
trap 'rm -r "$work"' EXIT
cp -R "$sample" "$work/notes"

# Runs a command, and compares its exit code and all that it prints with standard input.
check() {
  wanted=$1
  shift
  code=0
  "$notes" "$work/notes" "$@" >"$work/printed" 2>&1 || code=$?
  diff -u - "$work/printed"
  [ "$code" = "$wanted" ]
}

check 0 links work/Log.md <<END
work/Log.md:1: [[Plan#Goals]] -> Plan.md:6
work/Log.md:1: [[Draft]] -> work/Draft.md
END

check 0 backlinks Plan.md <<END
work/Draft.md:1: [[Roadmap]] -> Plan.md
work/Log.md:1: [[Plan#Goals]] -> Plan.md:6
END

check 0 broken <<END
Inbox.md:1: [[Draft]] is ambiguous: home/Draft.md or work/Draft.md
Plan.md:7: [[Garden]] has no note
END

check 0 mentions Plan.md <<END
work/Log.md:1: bytes 36 to 43
END

cat >"$work/plan" <<END
edit Plan.md at byte 57: work/Draft -> work/Plan
edit work/Log.md at byte 6: Plan -> /Plan
edit work/Log.md at byte 55: Draft -> Plan
move work/Draft.md -> work/Plan.md
Inbox.md:1: a link that was broken will reach a note
END

# Neither a preview nor a refusal changes a file.
check 0 rename work/Draft.md work/Plan.md <"$work/plan"
check 1 rename work/Draft.md work/log.md --write <<END
notes: work/Draft.md: work/Log.md is already there
END
mkdir "$work/notes/home.md"
check 1 rename work/Draft.md home.md --write <<END
notes: home.md: File exists
END
rmdir "$work/notes/home.md"
check 1 rename Plan.md Aims --write <<END
notes: Aims: a rename can't add or drop .md, since only those files are read
END
diff -r "$sample" "$work/notes"

check 0 rename work/Draft.md work/Plan.md --write <"$work/plan"
sed 's/\[\[Plan#/[[\/Plan#/; s/the \[\[Draft/the [[Plan/' "$sample/work/Log.md" | cmp - "$work/notes/work/Log.md"

check 0 rename work old/job --write <<END
edit Plan.md at byte 57: work/Plan -> job/Plan
move work/Log.md -> old/job/Log.md
move work/Plan.md -> old/job/Plan.md
END

check 0 links old/job/Log.md <<END
old/job/Log.md:1: [[/Plan#Goals]] -> Plan.md:6
old/job/Log.md:1: [[Plan]] -> old/job/Plan.md
END

# Each link is shown in its own kind's brackets, and a picture's move edits its address.
printf '[the\nplan](Plan.md#goals) [[Plan]]\n![](my%%20cat.png)\n\n[id]: Log.md\n' >"$work/notes/Trip.md"
: >"$work/notes/my cat.png"
check 0 links Trip.md <<END
Trip.md:1: [the plan](Plan.md#goals) -> Plan.md:6
Trip.md:2: [[Plan]] -> Plan.md
Trip.md:3: [](my cat.png) -> my cat.png
Trip.md:5: [id](Log.md) has no note
END

check 0 rename 'my cat.png' 'img/cat (1).png' --write <<END
edit Trip.md at byte 39: my%20cat.png -> img/cat%20%281%29.png
move my cat.png -> img/cat (1).png
END

check 0 backlinks 'img/cat (1).png' <<END
Trip.md:3: [](img/cat (1).png) -> img/cat (1).png
END

# A cover is shown with its own key, and without its quotes.
printf -- '---\ncover: "img/cat (1).png"\nimage: cat.png # gone\n---\n' >"$work/notes/Trip.md"
check 0 links Trip.md <<END
Trip.md:2: cover: img/cat (1).png -> img/cat (1).png
Trip.md:3: image: cat.png has no note
END

check 0 rename 'img/cat (1).png' cat.png --write <<END
edit Trip.md at byte 12: img/cat (1).png -> cat.png
move img/cat (1).png -> cat.png
Trip.md:3: a link that was broken will reach a note
END

check 1 rename cat.png 'cat #2.png' --write <<END
notes: cat.png: Trip.md:3: put this link in double quotes, or its new name would break the YAML
END

# A tie gives its first ten notes, and says how many more there are.
echo '[[n]]' >"$work/notes/Tie.md"
for folder in 0 1 2 3 4 5 6 7 8 9 x y; do mkdir "$work/notes/$folder" && : >"$work/notes/$folder/n.md"; done
check 0 links Tie.md <<END
Tie.md:1: [[n]] is ambiguous: $(printf '%s/n.md or ' 0 1 2 3 4 5 6 7 8 9)2 more
END

# Pads a note until there's no room to write it, and expects the rename to fail and change nothing.
check_full_disk() {
  rm -rf "$work/notes" "$work/before"
  cp -R "$sample" "$work/notes"
  printf '%9000s\n' . >>"$work/notes/$1"
  cp -R "$work/notes" "$work/before"
  code=0
  (trap '' XFSZ; ulimit -f 4; "$notes" "$work/notes" rename "$2" "$3" --write) >"$work/printed" 2>&1 || code=$?
  diff -r "$work/before" "$work/notes"
  echo "notes: $1: File too large" | diff -u - "$work/printed"
  [ "$code" = 1 ]
}

# That holds whichever of a plan's notes it is, and even if the move needs a new folder.
for to in work/Plan.md new/er/Aims.md; do
  edited=$("$notes" "$sample" rename work/Draft.md "$to" | sed -n 's/^edit \(.*\) at byte.*/\1/p' | uniq)
  [ "$(echo $edited | wc -w)" -ge 2 ]
  for note in $edited; do check_full_disk "$note" work/Draft.md "$to"; done
done

# Wherever a file is sent, either the rename is refused and changes nothing, or each link still
# reaches the same file.
mkdir -p "$work/start/a" "$work/start/b" "$work/start/.old" "$work/outside"
ln -s "$work/outside" "$work/start/out"
ln -s b "$work/start/in"
printf '[[Note#Top]]\n[[Alias]]\n[[text.txt]]\n[[Far]]\n' >"$work/start/Links.md"
printf -- '---\nalias: Alias\n---\n# Top\n' >"$work/start/a/Note.md"
printf -- '---\nalias: Far\n---\n' >"$work/start/a/text.txt"
: >"$work/start/b/Far.md"

reached() { "$notes" "$1" links Links.md | sed 's/.*\]\] //'; }

for from in a/Note.md a/text.txt a; do
  for folder in "" b/ new/er/ .old/ b/.new/ in/ out/ out/new/ Links.md/; do
    for name in New.md New.MD New New.txt .New.md; do
      to=$folder$name
      case "$from $to" in
        *" ."* | */.* | *" in/"* | *" out/"* | *" Links.md/"*) wanted=1 ;;
        "a "* | *.md" "*.md | *.md" "*.MD | *.txt" "*New | *.txt" "*.txt) wanted=0 ;;
        *) wanted=1 ;;
      esac

      rm -r "$work/notes"
      cp -RP "$work/start" "$work/notes"
      code=0
      "$notes" "$work/notes" rename "$from" "$to" --write >/dev/null 2>&1 || code=$?
      if [ "$code" = 0 ]; then
        reached "$work/start" | sed "s|-> $from|-> $to|" >"$work/wanted"
        reached "$work/notes" | diff -u --label "rename $from $to" "$work/wanted" -
      else
        diff -r "$work/start" "$work/notes"
      fi
      [ "$code" = "$wanted" ] || { echo "rename $from $to exited with $code"; exit 1; }
    done
  done
done

echo "The small caller passed."
