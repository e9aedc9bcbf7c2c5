test "what's written is read back" (string: Text, quoting: Quoting) {
  line = string.replace("\r", "").replace("\n", "")
  expect quoting.read(quoting.write(line)) == line
}

test "an escape that names no character is left as it's written" {
  written = each(`a\|b`, `\ud83d`, `\xZZ`, `\u12`, `\UFFFFFFFF`, `a\`)
  expect Quoting.double.read(written) == written
}
