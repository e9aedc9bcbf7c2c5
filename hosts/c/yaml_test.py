"""Has the small caller, whose path is the argument, give a note odd names, and has PyYAML read the
front matter that links to it, or has it as a cover."""

import contextlib
import itertools
import pathlib
import random
import re
import subprocess
import sys
import tempfile

import yaml

# YAML takes these links for lists in lists, or for part of a string that has no quotes.
UNQUOTED = [
    "up: LINK",
    "up:\n- x\n- LINK",
    "up: [LINK, x]",
    "up: {a: LINK, b: 'c'}",
    "up: &id LINK # it's",
    "up:\n  a: |\n    'Tis\n  b: LINK",
    "see: the LINK page",
    "see: it's the\n  LINK page",
    "the LINK page: x",
]

# These can hold any name that can be printed.
SHELTERED = [
    "up: 'LINK'",
    "up: [x, 'LINK']",
    "up: !!str 'LINK'",
    "? 'LINK'\n: x",
    "up: |\n  LINK\n  b: c",
    "up:\n- !!str >-\n  'a' LINK",
    "up: x # LINK",
    "# LINK",
]

DOUBLE_QUOTED = ['up: "LINK"', 'up: {"a":"LINK"}', 'up: !!str "LINK"']
LINKS = ["[[Old]]", "[[ Old ]]", "[[Old#a]]", "[[Old|a]]", "[[Old |a]]", "[[./Old]]", "[[Old.md]]"]

ORDINARY = ["Smith, John", "Bob's plan", "Q&A (draft) - 50%", "2028-02-29", 'A "big" one!', "東京 🌱"]
MARKS = list("!\"$%&'()*+,-.:;<=>?@\\^_{}~\t") + [", ", ": ", "- ", "<<", "2027-31-01", "2027-02-29"]
UNPRINTABLE = list("\x01\x1b\x7f\x85\x9f\u2028\u2029\ufffe")
LOADERS = [yaml.SafeLoader, getattr(yaml, "CSafeLoader", yaml.SafeLoader)]


@contextlib.contextmanager
def folder_with(lines, files):
    """Makes a folder with these files, and an a.md that has these lines as its front matter."""
    with tempfile.TemporaryDirectory() as folder:
        for path, text in {"a.md": f"---\n{lines}---\n", **files}.items():
            pathlib.Path(folder, path).write_bytes(text.encode())
        yield folder


def run_caller(folder, *words, check=False):
    return subprocess.run([sys.argv[1], folder, *words], capture_output=True, check=check)


def rename(lines, old_path, new_path, text="", leaves_none_broken=False):
    """Renames a file that has this text. Returns the run, and what has become of the front matter."""
    with folder_with(lines, {old_path: text}) as folder:
        run = run_caller(folder, "rename", old_path, new_path, "--write")
        if leaves_none_broken:
            broken = run_caller(folder, "broken", check=True).stdout
            assert not broken, broken
        return run, pathlib.Path(folder, "a.md").read_bytes().decode()[4:-4]


def try_rename(entry, link, name, around="a: b\nENTRY\nz: y\n"):
    """Returns the front matter after the rename, or none if that was refused for want of quotes."""
    before = around.replace("ENTRY", entry).replace("LINK", link)
    run, after = rename(before, "Old.md", f"{name}.md", text="# a", leaves_none_broken=True)
    if run.returncode:
        line = 2 + before[: before.index(link)].count("\n")
        assert f" a.md:{line}: ".encode() in run.stderr and after == before, (name, run.stderr)
        return None

    for loader in LOADERS:
        yaml.load(before, loader)
        try:
            yaml.load(after, loader)
        except (yaml.YAMLError, ValueError):
            sys.exit(f"{loader.__name__} can't read {after!r}")
    return after


for entry in UNQUOTED:
    for name in ORDINARY:
        assert f"[[{name}]]" in try_rename(entry, "[[Old]]", name), (entry, name)

# These are properties to YAML, though they don't start with a simple key.
for entry in ["the LINK page: x", "'LINK': x", '"LINK" : x', "{\n up: LINK\n}", '{\n"up": "LINK"\n}']:
    for name in ["@smith", "Dune: Two", *ORDINARY]:
        try_rename(entry, "[[Old]]", name, around="ENTRY\n")

rng = random.Random(1)
for mark in MARKS + UNPRINTABLE:
    other = rng.choice(MARKS)
    shapes = [f"{mark}x", f"x{mark}y", f"x {mark} y", f"x, {mark}", f"{mark}, x", f"x{mark}{other}y"]

    # The small caller refuses to hide a note, as a dot at the start would.
    for name in (shape for shape in shapes if not shape.startswith(".")):
        for entry in ["up: LINK", *(rng.choice(kind) for kind in [UNQUOTED, SHELTERED, DOUBLE_QUOTED])]:
            is_refused = try_rename(entry, rng.choice(LINKS), name) is None
            may_refuse = entry in UNQUOTED or entry in SHELTERED and mark in UNPRINTABLE
            assert may_refuse or not is_refused, (entry, name)


def is_valid(lines):
    """Returns true if one of the readers can read these lines."""
    for loader in LOADERS:
        try:
            yaml.load(lines, loader)
            return True
        except (yaml.YAMLError, ValueError):
            pass
    return False


def try_old_name(entry, name, rest):
    """Takes an odd name out of a link, and returns true if that was refused for want of quotes."""
    before = f"a: b\n{entry}\nz: y\n".replace("LINK", f"[[{name}{rest}]]")
    run, after = rename(before, f"{name}.md", "c.md")
    if run.returncode:
        assert b"put this link in double quotes" in run.stderr and after == before, (before, run.stderr)
    else:
        assert f"[[c{rest}]]" in after, (before, after)
        assert is_valid(after) or not is_valid(before), f"{before!r} became {after!r}"
    return run.returncode != 0


# The marks in an old name can pair with those after it, or with those in another link.
OLD_NAMES = ["{b", "{b}", "{b: c", "b, {c", "{b: {c}", "?{b", "b: c"]
OLD_NAMES += ['"b', '"b"', "'b", "b: 'c", "b, &d 'c", "Bob's", "b'"]
RESTS = ["", "|d", "|d}", "#d}", "|d: [e]}", '|d"', '|{d"', '|d?"', ' #d"', '|d]e"', "|d'", "|d, @e'", "|d, e"]
for entry in [*UNQUOTED, "See LINK", "up: [[['Tis]], LINK]", "up: [\nLINK\n]"]:
    for name in OLD_NAMES:
        for rest in RESTS:
            is_refused = try_old_name(entry, name, rest)

            # Nothing pairs in a sentence, nor if a mark is closed in the name or isn't closed at all.
            is_loose = entry.startswith("see:") or name in ["{b}", '"b"', "Bob's"] or rest in ["|d", "|d, e"]
            assert not (is_refused and is_loose and entry in UNQUOTED), (entry, name, rest)


def reads_as(entry, path):
    """Returns true if each reader finds just this string under the entry's key."""
    try:
        return all(yaml.load(entry, loader) == {"cover": path} for loader in LOADERS)
    except (yaml.YAMLError, ValueError):
        return False


def try_cover(quote, path):
    """Expects the cover to be the picture's new path to PyYAML, unless its quotes can't hold that."""
    around = f"cover: {quote}PATH{quote} # it's\n"
    before = around.replace("PATH", "old.png")
    run, after = rename(before, "old.png", path)

    def fits(spelling):
        written = spelling.replace("'", "''") if quote else spelling
        is_printable = not set(spelling) & set(UNPRINTABLE)
        return quote == '"' or is_printable and reads_as(around.replace("PATH", written), spelling)

    has_scheme = re.match("[a-zA-Z][a-zA-Z0-9+.-]*:", path)
    wanted = path if fits(path) and not has_scheme else f"./{path}"
    if fits(wanted):
        assert not run.returncode and reads_as(after, wanted), (path, after, run.stderr)
    else:
        assert b" a.md:2: " in run.stderr and after == before, (path, after, run.stderr)


paths = [f"{name}.png" for name in ORDINARY] + ["2027.10", "-1.5e+3", "1:30.5", "2027-13-07 10:00:00.5"]
for mark in MARKS + UNPRINTABLE + list("#[]`| \r\n") + [" #", "? ", "%20"]:
    paths += [f"{mark}x.png", f"{mark} x/y.png", f"x{mark}y.png", f"x {mark} y.png", f"x.png{mark}"]
for path in paths:
    for quote in ["", "'", '"']:
        if not path.startswith("."):
            try_cover(quote, path)


def is_number(value):
    """PyYAML has the numbers of YAML 1.1, and this pattern has those of 1.2."""
    is_newer = re.fullmatch(r"[-+]?(\.[0-9]+|[0-9]+\.[0-9]*)([eE][-+]?[0-9]+)?", value)
    return is_newer or yaml.compose(f"a: {value}").value[0][1].tag.endswith(":float")


# Of all the short values that look something like a number, just the strings are covers.
values = ["".join(marks) for size in range(1, 6) for marks in itertools.product("07._-+e:", repeat=size)]
values = [value for value in values if "." in value and not re.match(r"e[^:_]*:|.*:$", value)]
values += [".inf", "-.Inf", "+.INF", ".iNf", ".nan", ".NaN", "-.nan", "1.5E+10", "1_0.5e-3", "1:30:59.5", "1:60.5"]
lines = [(f"cover: {value}", not is_number(value)) for value in values]
for value in ["9.99", "-.5", ".inf"]:
    lines += [(f"image: {form}".replace("@", value), True) for form in ["'@'", '"@"', "!!str @", "&a !!str @", "./@"]]
    lines += [(f"image: {form}".replace("@", value), False) for form in ["&a @", "!!float @", "@ # !!str"]]
with folder_with("".join(f"{line}\n" for line, _ in lines), {}) as folder:
    listed = run_caller(folder, "links", "a.md", check=True).stdout
numbers = {int(link.split(b":")[1]) for link in listed.splitlines()}
for number, (line, is_cover) in enumerate(lines, 2):
    assert (number in numbers) == is_cover, line

print("PyYAML read the front matter after each rename.")
