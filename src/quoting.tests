test "what's written is read back" (string: Text, quoting: Quoting) {
  line = string.replace("\r", "").replace("\n", "")
  if quoting.write(line) is some(written) {
    expect quoting.read(written) == line
  } else {
    expect quoting is :plain or quoting is :block | :single and line.chars.any(c => needs_escape(c))
  }
}

test can_be_plain {
  "Smith, John" => true
  "Bob's plan"  => true
  "a/@b"        => true
  "2028-02-29"  => true
  "2027-02-29"  => false
  "@b"          => false
  "a, 'b"       => false
  "a,"          => false
  "a: b"        => false
  "Why?"        => false
  "a \{b}"      => false
}

expect Quoting.double.write("a\u{1}\t") == "a\\u0001\t" and Quoting.single.write("a\u{1}") is none

test "an escape that names no character is left as it's written" {
  written = each(`a\|b`, `\ud83d`, `\xZZ`, `\u12`, `\UFFFFFFFF`, `a\`)
  expect Quoting.double.read(written) == written
}

test "a value is read back, and double quotes can hold any" (path: Text, quoting: Quoting) {
  if quoting.write_value(path) is some(written) {
    expect quoting.read(written) == path
  } else {
    expect quoting is not :double
  }
}

test "a path needs no quotes for a mark that YAML only reads elsewhere" {
  path = each("a, [b] \{c}?.png", "C#:1.png", "Bob's.png", "-a.png", "?.png", "01.t", "./1.5")
  expect Quoting.plain.write_value(path) == path
}

test "without quotes, a path can't have a mark that YAML would read" {
  path = each("@a.png", "'a.png", " a.png", "- a.png", "a: b.png", "a #1.png", "a.b:", "a.b ")
  expect Quoting.plain.write_value(path) is none
}

test "without quotes, a path can't pass for a number or a time" {
  path = each("2027.10", "-.5", "1.0e+3", "1:30.5", "-.Inf", ".nan", "2027-13-07 10:00:00.5Z")
  expect Quoting.plain.write_value(path) is none
}

test "only double quotes can hold a line break" {
  expect Quoting.double.write_value("a\r\n.png") == `a\u000d\n.png`
  expect each(Quoting.plain, Quoting.single).write_value(each("a\n.png", "a\r.png")) is none
}
