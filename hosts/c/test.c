// Calls each export from C, as an editor would, and frees all that it's given.
#undef NDEBUG
#include <assert.h>
#include <stdio.h>

#include "text.h"

#define IS(text, string) ((text).size == strlen(string) && !memcmp((text).data, string, (text).size))

static const char log_text[] = "[[Plan#Goals|why]] caf\xe9 [[Draft]] `[[Draft]]`\nA draft. [[Gone]]";

static void put(linkednotes_Index *index, const char *path, const char *text) {
  assert(linkednotes_Index_put(index, bytes(path), bytes(text)).kind == linkednotes_NothingOrProblem_ok);
}

static void test_what_is_read(const linkednotes_Index *index) {
  linkednotes_LinkListOrProblem links = linkednotes_Index_links(index, bytes("work/log.md"));
  assert(links.kind == linkednotes_LinkListOrProblem_ok && links.ok.size == 3);
  const linkednotes_Link *first = &links.ok.data[0];
  assert(first->kind == linkednotes_LinkKind_double_bracket);
  assert(IS(first->name, "Plan") && first->label.is_some && IS(first->label.value, "why"));
  assert(first->destination.kind == linkednotes_Destination_heading);
  assert(IS(first->destination.heading.path, "Plan.md") && first->destination.heading.line == 4);
  linkednotes_drop_LinkList(&links.ok);

  linkednotes_HeadingListOrProblem headings = linkednotes_Index_headings(index, bytes("Plan.md"));
  assert(headings.kind == linkednotes_HeadingListOrProblem_ok && headings.ok.size == 1);
  assert(headings.ok.data[0].level == 2 && IS(headings.ok.data[0].title, "Goals"));
  linkednotes_drop_HeadingList(&headings.ok);

  linkednotes_TextListOrProblem aliases = linkednotes_Index_aliases(index, bytes("Plan.md"));
  assert(aliases.kind == linkednotes_TextListOrProblem_ok && aliases.ok.size == 1);
  assert(IS(aliases.ok.data[0], "Roadmap"));
  linkednotes_drop_TextList(&aliases.ok);
}

static void test_questions(const linkednotes_Index *index) {
  linkednotes_LinkListOrProblem backlinks = linkednotes_Index_backlinks(index, bytes("work/Draft.md"));
  assert(backlinks.kind == linkednotes_LinkListOrProblem_ok && backlinks.ok.size == 1);
  assert(backlinks.ok.data[0].place.span.start == 24 && backlinks.ok.data[0].place.span.end == 33);
  linkednotes_drop_LinkList(&backlinks.ok);

  linkednotes_LinkList broken = linkednotes_Index_broken_links(index);
  assert(broken.size == 1 && IS(broken.data[0].name, "Gone"));
  linkednotes_drop_LinkList(&broken);

  linkednotes_PlaceListOrProblem mentions = linkednotes_Index_unlinked_mentions(index, bytes("work/Draft.md"));
  assert(mentions.kind == linkednotes_PlaceListOrProblem_ok && mentions.ok.size == 1);
  assert(mentions.ok.data[0].line == 2);
  linkednotes_drop_PlaceList(&mentions.ok);

  linkednotes_DestinationOrProblem tie = linkednotes_Index_resolve(index, bytes("new.md"), bytes("draft"));
  assert(tie.kind == linkednotes_DestinationOrProblem_ok);
  assert(tie.ok.kind == linkednotes_Destination_ambiguous && tie.ok.ambiguous.count == 2);
  assert(tie.ok.ambiguous.paths.size == 2 && IS(tie.ok.ambiguous.paths.data[0], "home/Draft.md"));
  linkednotes_drop_Destination(&tie.ok);

  linkednotes_TextOrProblem name = linkednotes_Index_name_for(index, bytes("new.md"), bytes("home/Draft.md"));
  assert(name.kind == linkednotes_TextOrProblem_ok && IS(name.ok, "home/Draft"));
  linkednotes_drop_Text(&name.ok);
}

static void test_refusals(linkednotes_Index *index) {
  linkednotes_NothingOrProblem latin1 = linkednotes_Index_put(index, bytes("caf\xe9.md"), bytes(""));
  assert(latin1.kind == linkednotes_NothingOrProblem_failed);
  assert(latin1.failed.kind == linkednotes_Problem_bad_path);

  linkednotes_PlanOrProblem plan = linkednotes_Index_plan_folder_rename(index, bytes("home"), bytes("work"));
  assert(plan.kind == linkednotes_PlanOrProblem_failed && plan.failed.kind == linkednotes_Problem_taken);
  linkednotes_Text why = linkednotes_explain(&plan.failed);
  assert(IS(why, "work/Draft.md is already there"));
  linkednotes_drop_Text(&why);
  linkednotes_drop_Problem(&plan.failed);
}

static void test_rename(linkednotes_Index *index) {
  linkednotes_PlanOrProblem plan = linkednotes_Index_plan_rename(index, bytes("work/Draft.md"), bytes("work/Plan.md"));
  assert(plan.kind == linkednotes_PlanOrProblem_ok && plan.ok.notes.size == 1);
  const linkednotes_NoteEdits *note = &plan.ok.notes.data[0];

  linkednotes_U8ListOrProblem stale = linkednotes_apply_edits(bytes("typed since"), note);
  assert(stale.kind == linkednotes_U8ListOrProblem_failed);
  assert(stale.failed.kind == linkednotes_Problem_stale_edits);

  linkednotes_U8ListOrProblem text = linkednotes_apply_edits(bytes(log_text), note);
  assert(text.kind == linkednotes_U8ListOrProblem_ok);
  assert(IS(text.ok, "[[/Plan#Goals|why]] caf\xe9 [[Plan]] `[[Draft]]`\nA draft. [[Gone]]"));

  linkednotes_Bytes edited = {text.ok.data, text.ok.size};
  assert(linkednotes_apply_edits(edited, note).kind == linkednotes_U8ListOrProblem_failed);
  assert(linkednotes_Index_put(index, bytes_of(note->path), edited).kind == linkednotes_NothingOrProblem_ok);
  assert(linkednotes_Index_remove(index, bytes("work/Draft.md")));
  put(index, "work/Plan.md", "");
  linkednotes_drop_U8List(&text.ok);
  linkednotes_drop_Plan(&plan.ok);

  linkednotes_LinkList broken = linkednotes_Index_broken_links(index);
  assert(broken.size == 1 && IS(broken.data[0].name, "Gone"));
  linkednotes_drop_LinkList(&broken);
}

int main(void) {
  linkednotes_Index index;
  linkednotes_Index_new(&index);
  put(&index, "Plan.md", "---\naliases: [Roadmap]\n---\n## Goals");
  put(&index, "work/log.md", log_text);
  put(&index, "work/Draft.md", "");
  put(&index, "home/Draft.md", "");

  test_what_is_read(&index);
  test_questions(&index);
  test_refusals(&index);
  test_rename(&index);

  linkednotes_drop_Index(&index);
  puts("The library's calls passed.");
}
