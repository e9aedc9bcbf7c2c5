// Puts angle brackets around each mention of the titles, which have semicolons between them.
fn marked(titles: Str, text: Str) -> Text {
  var shown = copy text
  wanted = Titles(titles.split(';').map(title => copy title))
  prose = link_lookalikes.without_labeled_links(text, [Span { start: 0, end: text.size }])
  for span in reverse prose.flat_map(piece => wanted.find(text, piece)) {
    shown.insert(span.end, ">")
    shown.insert(span.start, "<")
  }

  shown
}

test marked {
  "Plan", "plan, PLAN's _plan_"           => "<plan>, <PLAN>'s _<plan>_"
  "Plan", "plans airplan plan2 planète"   => "plans airplan plan2 planète"
  "Big plan", "big \n plan, big-plan big" => "<big \n plan>, big-plan big"
  "New;New York", "new york, new yorker"  => "<new york>, <new> yorker"
  "a a", "a a a"                          => "<a a> a"
  "C++", "c++ c+"                         => "<c++> c+"
  "Café", "CAFÉ cafe\u{301} cafe"         => "<CAFÉ> <cafe\u{301}> cafe"
  "Cafe", "cafe\u{301} “cafe”"            => "cafe\u{301} “<cafe>”"
  "План", "план планы"                    => "<план> планы"
  "東京;Git", "明日は東京でgitを"         => "明日は<東京>で<git>を"
  "a\u{b}b", "a\u{b}b"                    => "<a\u{b}b>"
  "; ;\u{a0}", "a b"                      => "a b"
}

test "a title in a web link isn't a mention" {
  expect marked("plan", "https://x.org/plan plan") == "https://x.org/plan <plan>"
  expect marked("plan", "[a plan](plan.md) [plan] (plan)") == "[a plan](plan.md) [<plan>] (<plan>)"
  expect marked("www", "www.x.org is on the WWW.") == "www.x.org is on the <WWW>."
  expect marked("www.a", "www.a .") == "www.a ."
  expect marked("plan", "a ://plan") == "a ://<plan>"
  expect marked("plan", "[plan](plan") == "[<plan>](<plan>"
}

test "a title is found in itself, whatever follows" (title: Text, after: List<u8>) {
  trimmed = unicode.trim(title)
  if trimmed.is_empty() or title.has('[') or title.contains("://") { return }
  if trimmed.bytes.starts_with_no_case_ascii("www.") { return }
  text = concat([trimmed, " .", after])
  found = Titles([title]).find(text, Span { start: 0, end: text.size })
  expect found.first() == Span { start: 0, end: trimmed.size }
}
