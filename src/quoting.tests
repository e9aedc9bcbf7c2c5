test "what's written is read back" (string: Text, quoting: Quoting) {
  line = string.replace("\r", "").replace("\n", "")
  if quoting.write(line) is some(written) {
    expect quoting.read(written) == line
  } else {
    expect quoting is :plain or quoting is :block | :single and line.chars.any(c => needs_escape(c))
  }
}

test can_be_plain {
  "Smith, John" => true
  "Bob's plan"  => true
  "a/@b"        => true
  "2028-02-29"  => true
  "2027-02-29"  => false
  "@b"          => false
  "a, 'b"       => false
  "a,"          => false
  "a: b"        => false
  "Why?"        => false
  "a \{b}"      => false
}

expect Quoting.double.write("a\u{1}\t") == "a\\u0001\t" and Quoting.single.write("a\u{1}") is none

test "an escape that names no character is left as it's written" {
  written = each(`a\|b`, `\ud83d`, `\xZZ`, `\u12`, `\UFFFFFFFF`, `a\`)
  expect Quoting.double.read(written) == written
}
