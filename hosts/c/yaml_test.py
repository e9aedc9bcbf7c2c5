"""Has the small caller, whose path is the argument, give a note odd names, and has PyYAML read the
front matter that links to it."""

import pathlib
import random
import subprocess
import sys
import tempfile

import yaml

# YAML takes these links for lists in lists, or for part of a string that has no quotes.
UNQUOTED = [
    "up: LINK",
    "up:\n- x\n- LINK",
    "up: [LINK, x]",
    "up: {a: LINK, b: 'c'}",
    "up: &id LINK # it's",
    "up:\n  a: |\n    'Tis\n  b: LINK",
    "see: the LINK page",
    "see: it's the\n  LINK page",
    "the LINK page: x",
]

# These can hold any name that can be printed.
SHELTERED = [
    "up: 'LINK'",
    "up: [x, 'LINK']",
    "up: !!str 'LINK'",
    "? 'LINK'\n: x",
    "up: |\n  LINK\n  b: c",
    "up:\n- !!str >-\n  'a' LINK",
    "up: x # LINK",
    "# LINK",
]

DOUBLE_QUOTED = ['up: "LINK"', 'up: {"a":"LINK"}', 'up: !!str "LINK"']
LINKS = ["[[Old]]", "[[ Old ]]", "[[Old#a]]", "[[Old|a]]", "[[Old |a]]", "[[./Old]]", "[[Old.md]]"]

ORDINARY = ["Smith, John", "Bob's plan", "Q&A (draft) - 50%", "2028-02-29", 'A "big" one!', "東京 🌱"]
MARKS = list("!\"$%&'()*+,-.:;<=>?@\\^_{}~\t") + [", ", ": ", "- ", "<<", "2027-31-01", "2027-02-29"]
UNPRINTABLE = list("\x01\x1b\x7f\x85\x9f\u2028\u2029\ufffe")
LOADERS = [yaml.SafeLoader, getattr(yaml, "CSafeLoader", yaml.SafeLoader)]


def try_rename(entry, link, name, around="a: b\nENTRY\nz: y\n"):
    """Returns the front matter after the rename, or none if that was refused for want of quotes."""
    before = around.replace("ENTRY", entry).replace("LINK", link)
    with tempfile.TemporaryDirectory() as folder:
        note = pathlib.Path(folder, "a.md")
        note.write_bytes(f"---\n{before}---\n".encode())
        pathlib.Path(folder, "Old.md").write_text("# a")
        command = [sys.argv[1], folder, "rename", "Old.md", f"{name}.md", "--write"]
        run = subprocess.run(command, capture_output=True)
        after = note.read_bytes().decode()[4:-4]
        broken = subprocess.run([sys.argv[1], folder, "broken"], capture_output=True, check=True)
        assert not broken.stdout, broken.stdout

    if run.returncode:
        line = 2 + before[: before.index(link)].count("\n")
        assert f" a.md:{line}: ".encode() in run.stderr and after == before, (name, run.stderr)
        return None

    for loader in LOADERS:
        yaml.load(before, loader)
        try:
            yaml.load(after, loader)
        except (yaml.YAMLError, ValueError):
            sys.exit(f"{loader.__name__} can't read {after!r}")
    return after


for entry in UNQUOTED:
    for name in ORDINARY:
        assert f"[[{name}]]" in try_rename(entry, "[[Old]]", name), (entry, name)

# These are properties to YAML, though they don't start with a simple key.
for entry in ["the LINK page: x", "'LINK': x", '"LINK" : x', "{\n up: LINK\n}", '{\n"up": "LINK"\n}']:
    for name in ["@smith", "Dune: Two", *ORDINARY]:
        try_rename(entry, "[[Old]]", name, around="ENTRY\n")

rng = random.Random(1)
for mark in MARKS + UNPRINTABLE:
    other = rng.choice(MARKS)
    shapes = [f"{mark}x", f"x{mark}y", f"x {mark} y", f"x, {mark}", f"{mark}, x", f"x{mark}{other}y"]

    # The small caller refuses to hide a note, as a dot at the start would.
    for name in (shape for shape in shapes if not shape.startswith(".")):
        for entry in ["up: LINK", *(rng.choice(kind) for kind in [UNQUOTED, SHELTERED, DOUBLE_QUOTED])]:
            is_refused = try_rename(entry, rng.choice(LINKS), name) is None
            may_refuse = entry in UNQUOTED or entry in SHELTERED and mark in UNPRINTABLE
            assert may_refuse or not is_refused, (entry, name)

print("PyYAML read the front matter after each rename.")
