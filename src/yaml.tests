fn lone_string(value: Str) -> Text? {
  (try lone_scalar(value, Span { start: 0, end: value.size })).span.text_in(value)
}

test lone_string {
  " a b.png"            => "a b.png"
  "\ta.png \t# it's: b" => "a.png"
  " a#b, [c]:d"         => "a#b, [c]:d"
  " -a"                 => "-a"
  ` " a # b " # "c"`    => " a # b "
  " 'it''s'"            => "it''s"
  " &id !!str a"        => "a"
}

test "a list, a mapping, a block or an alias isn't a lone string" {
  value = each(" [a]", " \{a}", " - a", " ? a", " a: b", " a:", " |", " >- # a", " *a", " ![](a)")
  expect lone_string(value) is none
}

test "an empty value, half a string or two strings aren't a lone string" {
  expect lone_string(each("", " ", "a", " # a", " &a", " 'a", ` "a\"`, " 'a''", " 'a' b")) is none
}
