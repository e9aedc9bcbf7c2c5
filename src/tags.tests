test "a tag or a link in angle brackets ends at its own >" {
  text = each("<a>", "<a-1/>", "<a b c=[d e = '>]' f=\"'\"\n> g />", "<https://a.org/[b](c)>")
  expect size("{text}>") == text.size
}

test "text in angle brackets that breaks CommonMark's rules is neither a tag nor a link" {
  expect size(each("<", "<1>", "< a>", "<a [b](c)>", "<a b='c>", "<a b=>", "<a b='c'd>")) is none
  expect size(each("<a:[b]>", "<https://a b>", "<https://a<b>", "<https://a")) is none
}
