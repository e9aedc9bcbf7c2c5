// Markdown's own links and pictures, in lists and through renames.

import linkednotes { Destination, Link, Move, Place, Plan, Span }
import ./helpers {
  carry_out, files_of, index_of, index_of_files, index_with, link_names, links_of, renamed,
}

test "Markdown links are listed among the others, and start from their own folder" {
  text = "[the plan](../Plan.md \"Goals\") ![](img/my%20cat.png) [[Plan]] `[no](../Plan.md)` [near](Plan.md)"
  index = index_of([("Plan.md", ""), ("work/img/my cat.png", ""), ("work/a.md", text)])
  links = index.links("work/a.md")
  expect links.map(link => (link.kind, link.label, link.name, link.destination)) == [
    (:markdown, "the plan", "../Plan.md", :note("Plan.md")),
    (:markdown, "", "img/my cat.png", :note("work/img/my cat.png")),
    (:double_bracket, none, "Plan", :note("Plan.md")),
    (:markdown, "near", "Plan.md", :missing_note),
  ]

  expect links[1].place.span == Span { start: 32, end: 52 }
  expect index.broken_links() == [links[3]]
  expect index.backlinks("Plan.md") == [links[0], links[2]]
  expect index.backlinks("work/img/my cat.png") == [links[1]]
}

test "a label is given without its margins, and comes before the links in it" {
  expect links_of("> [a%20\n>  ![b](c) [[d]]](e '[[f]]')").map(link => (link.name, link.label))
    == [("e", "a%20\n![b](c) [[d]]"), ("c", "b"), ("d", none), ("f", none)]
}

test "moving a note edits its own addresses, and lists those that start to work" {
  text = "[![cat](img/cat.png)](./b.md) [top](/b.md) [me](#t) [gone](c.md)\n\n# T\n"
  files = [("img/cat.png", ""), ("b.md", ""), ("old/c.md", ""), ("a.md", text)]
  plan = index_of(files).plan_rename("a.md", "old/a.md")
  expect plan.notes.map(note => note.edits.size) == [2]
  expect plan.newly_working == [Place { path: "a.md", line: 1, span: Span { start: 52, end: 64 } }]
  expect renamed(files, "a.md", "old/a.md").get("old/a.md")
    == "[![cat](../img/cat.png)](../b.md) [top](/b.md) [me](#t) [gone](c.md)\n\n# T\n"
}

test "a folder's rename edits the addresses that go into it or out of it" {
  var files = files_of([
    ("trip/a.md", "![](img/m.png?raw=1) [h](../Home.md)"),
    ("Home.md", "[my\ntrip](trip/a.md) ![](trip/img/m.png?raw=1)"),
    ("trip/img/m.png", ""),
  ])

  var index = index_of_files(files)
  carry_out(index.plan_folder_rename("trip", "2027/trip"), edit files, edit index)
  expect files == files_of([
    ("2027/trip/a.md", "![](img/m.png?raw=1) [h](../../Home.md)"),
    ("Home.md", "[my\ntrip](2027/trip/a.md) ![](2027/trip/img/m.png?raw=1)"),
    ("2027/trip/img/m.png", ""),
  ])
}

test "a change of case edits just the addresses that were exact" {
  files = [("a.md", "[x](plan.md) [y](PLAN.md) [[plan]]"), ("plan.md", "")]
  expect index_of(files).plan_rename("plan.md", "Plan.md").notes[0].edits.size == 1
  expect renamed(files, "plan.md", "Plan.md").get("a.md") == "[x](Plan.md) [y](PLAN.md) [[plan]]"
}

test "an address can spell a name that double brackets can't" {
  files = renamed([("a.md", "[x](b.md)"), ("b.md", "")], "b.md", "C# 100%.md")
  expect files.get("a.md") == "[x](C%23%20100%25.md)"
  expect index_of_files(files).links("a.md")[0].destination == :note("C# 100%.md")
  expect index_with("[x](b.md) [[b]]", ["b.md"])
    .plan_rename("b.md", "C# 100%.md") fails :unlinkable("C# 100%.md")
}

test "what only looks like a Markdown link isn't listed or edited" {
  text =
    "---\nsee: \"[x](b.md)\"\n---\n\\[x](b.md) [x](my b.md) [x](mailto:b.md) [x](//b.md) [x]() "
      + "[x](work/) <code>[x](b.md)</code> [[1]](b.md)\n\n[^1]: b.md\n"
  expect links_of(text).map(link => (link.kind, link.name)) == [(:double_bracket, "1")]
  expect index_with(text, ["b.md"]).plan_rename("b.md", "c.md").notes == []
}

test "a Markdown link's heading can be written as it is, or in its web form" {
  text = "[1](b.md#next-steps-part-2) [2](b.md#Next%20steps,%20part%202) [3](b.md#next) [[b#next-steps-part-2]]"
  index = index_of([("a.md", text), ("b.md", "## Next steps, part 2\n")])
  (reached, missing) =
    (Destination.heading(index.headings("b.md")[0].place), Destination.missing_heading("b.md"))
  links = index.links("a.md")
  expect links.map(link => link.destination) == [reached, reached, missing, missing]
  expect links[1].heading == "Next steps, part 2"
  expect index.broken_links() == links[2..] and index.backlinks("b.md") == links
}

test "a heading that matches as it's written beats an earlier one that matches by its web form" {
  more = "\n# C d!".repeat(each(0, 12, 13))
  links = links_of("# A b\n# a-b\n# C d?\n# C d\n[](#a-b) [](#C-D) [](#c-d?) [](#) [](#^id){more}")
  expect links.map(link => if link.destination is :heading(place) { place.line } else { 0 })
    == [2, 3, 0, 0, 0]
  expect links[2..].map(link => link.destination)
    == [:missing_heading("a.md"), :note("a.md"), :note("a.md")]
}

test "no link holds a mention, even if its address isn't indexed" {
  text = each("[plan]: https://a.org 'plan'", "[plan](<) plan> 'a) plan')") + "\nPlan"
  index = index_with(text, ["Plan.md"])
  expect index.unlinked_mentions("Plan.md").map(place => place.line) == [2]
}

test "a double-bracket link in a title is renamed, unless its new name would end the title" {
  files = [("a.md", `[a](b.md "see [[Old]]")`), ("b.md", ""), ("Old.md", "")]
  expect renamed(files, "Old.md", "Bob's.md").get("a.md") == `[a](b.md "see [[Bob's]]")`
  expect index_of(files).plan_rename("Old.md", `5" disk.md`) fails :failed_check("a.md")
}

test "no code runs out of an address, whatever a rename puts in it or takes out" {
  text = "[a](<@>) [[c]] <code>[[no]]</code> `[[no]]`"
  files = [("a.md", text.replace("@", "b`.md")[..]), ("b`.md", ""), ("c.md", "")]
  expect link_names(files[0].1) == ["b`.md", "c"]
  expect renamed(files, "b`.md", "code review.md").get("a.md")
    == text.replace("@", "code review.md")
}

test "a link that's inside more than 32 pictures is listed with no label" {
  links = links_of("![".repeat(34) + "](b)".repeat(34))
  expect links.size == 34 and links.find_where(link => link.label is none) == 33
}

test "between lines of dashes, a Markdown link counts unless other programs take it for YAML" {
  above = each("", "![](https)", "Intro\nNote:", "[[Home]] |", "# Slide\n\n-")
  expect links_of("---\n{above} [a](b.md)\n---").last()?.name == "b.md"

  mapping = each("\{see: '[a](b.md)'}", "'[[Home]]': '[a](b.md)'", "see: |\n  [a](b.md)")
  expect not links_of("---\n{mapping}\n---").any(link => link.kind is :markdown)
}

test "a Markdown link in an HTML comment or block counts" {
  text = each("<!-- [a](b.md) -->", "<!--\n[a](b.md)\n-->", "<div>\n[a](b.md)\n</div>")
  expect renamed([("a.md", text), ("b.md", "")], "b.md", "c.md").get("a.md")
    == text.replace("b.md", "c.md")
}

test "an address to one of two paths that differ only in case is ambiguous, and never edited" {
  index = index_with("[a](Plan.md)", ["Plan.md", "plan.md"])
  expect index.links("a.md")[0].destination is :ambiguous(_)
  expect index.plan_rename(each("a.md", "Plan.md", "plan.md"), "old/b.md").notes == []
}
