// Runs the library on a large collection and on notes that are made to be slow, checks the answers,
// and prints how long each took.
#undef NDEBUG
#include <assert.h>
#include <stdio.h>
#include <stdlib.h>
#include <time.h>

#include "text.h"

enum { folder_count = 5000, notes_per_folder = 10, note_count = folder_count * notes_per_folder };
enum { hostile_size = 2 << 20, tie_count = 2000, link_count = 10000 };

static void lap(const char *what) {
  static clock_t last;
  printf("%8.1f ms  %s\n", (clock() - last) * 1000.0 / CLOCKS_PER_SEC, what);
  last = clock();
}

static void put(linkednotes_Index *index, const char *path, const char *text) {
  assert(linkednotes_Index_put(index, bytes(path), bytes(text)).kind == linkednotes_NothingOrProblem_ok);
}

// Each note is about 2 KB. It links to Home, to its own folder's Index, and to eight other notes.
static void fill(linkednotes_Index *index, const char *sentence) {
  char path[100], text[8000];
  put(index, "Home.md", "");
  for (int n = 0; n < note_count; n++) {
    int folder = n / notes_per_folder, size = sprintf(text, "# Top\n[[Home]] [[Index]] home\n");
    for (int link = 1; link <= 8; link++) {
      size += sprintf(text + size, "\n- %s `code` %s [[Note %d#Top]] %s\n", sentence, sentence,
                      (n + link * 997) % note_count, sentence);
    }
    sprintf(path, "area %d/project %d/Note %d.md", folder % 50, folder, n);
    put(index, path, text);
    sprintf(path, "area %d/project %d/Index.md", folder % 50, folder);
    if (n % notes_per_folder == 0) put(index, path, "");
  }
}

static void expect_backlinks(const linkednotes_Index *index, const char *path, size_t count) {
  linkednotes_LinkListOrProblem links = linkednotes_Index_backlinks(index, bytes(path));
  assert(links.kind == linkednotes_LinkListOrProblem_ok && links.ok.size == count);
  linkednotes_drop_LinkList(&links.ok);
}

static void expect_mentions(const linkednotes_Index *index, const char *path, size_t count) {
  linkednotes_PlaceListOrProblem places = linkednotes_Index_unlinked_mentions(index, bytes(path));
  assert(places.kind == linkednotes_PlaceListOrProblem_ok && places.ok.size == count);
  linkednotes_drop_PlaceList(&places.ok);
}

// Gives Home some aliases that appear nowhere, and returns how long its mentions then take.
static clock_t time_mentions(linkednotes_Index *index, const char *alias, int aliases, size_t count) {
  char *text = malloc(100 + aliases * (strlen(alias) + 20)), *end = stpcpy(text, "---\naliases:\n");
  for (int i = 0; i < aliases; i++) end += sprintf(end, "- %s%d\n", alias, i);
  strcpy(end, "---");
  put(index, "Home.md", text);
  free(text);

  clock_t start = clock();
  expect_mentions(index, "Home.md", count);
  return clock() - start;
}

static void expect_plan(linkednotes_PlanOrProblem plan, size_t moves, size_t edited_notes) {
  assert(plan.kind == linkednotes_PlanOrProblem_ok);
  assert(plan.ok.moves.size == moves && plan.ok.notes.size == edited_notes);
  linkednotes_drop_Plan(&plan.ok);
}

static void try_collection(const char *sentence) {
  const char *note = "area 0/project 0/Note 0.md";
  linkednotes_Index index;
  linkednotes_Index_new(&index);
  fill(&index, sentence);
  lap("put 55,000 notes, with 500,000 links");

  expect_backlinks(&index, note, 8);
  lap("backlinks of a note");
  expect_backlinks(&index, "area 0/project 0/Index.md", notes_per_folder);
  lap("backlinks of one of 5,000 notes called Index");
  expect_mentions(&index, note, 0);
  lap("mentions of a note");
  clock_t with_no_alias = time_mentions(&index, "", 0, note_count);
  lap("mentions of a note that all the others mention");
  clock_t with_aliases = time_mentions(&index, "дом", 50, note_count);
  lap("the same with 50 aliases");
  assert(with_aliases < 5 * with_no_alias);

  linkednotes_LinkList broken = linkednotes_Index_broken_links(&index);
  assert(broken.size == 0);
  linkednotes_drop_LinkList(&broken);
  lap("broken links");

  expect_plan(linkednotes_Index_plan_rename(&index, bytes(note), bytes("New.md")), 1, 9);
  lap("rename a note");
  expect_plan(linkednotes_Index_plan_rename(&index, bytes("Home.md"), bytes("Start.md")), 1, note_count);
  lap("rename a note that all the others link to");
  expect_plan(linkednotes_Index_plan_folder_rename(&index, bytes("area 1"), bytes("old/area")), 1100, 0);
  lap("rename a folder of 1,100 notes");
  linkednotes_drop_Index(&index);
  lap("free the index");
}

// The same notes, with Markdown's links to the web forms of headings.
static void try_markdown_collection(const char *sentence) {
  char path[100], text[8000];
  linkednotes_Index index;
  linkednotes_Index_new(&index);
  put(&index, "Home.md", "");
  for (int n = 0; n < note_count; n++) {
    int size = sprintf(text, "# The top\n[home](../../Home.md) [top][]\n\n[top]: #the-top\n");
    for (int link = 1; link <= 8; link++) {
      int other = (n + link * 997) % note_count, folder = other / notes_per_folder;
      size += sprintf(text + size, "\n- %s `code` [%s](../../area%%20%d/project%%20%d/Note%%20%d.md#the-top) %s\n",
                      sentence, sentence, folder % 50, folder, other, sentence);
    }
    sprintf(path, "area %d/project %d/Note %d.md", n / notes_per_folder % 50, n / notes_per_folder, n);
    put(&index, path, text);
  }
  lap("put 50,000 notes, with 500,000 links");

  expect_backlinks(&index, "area 0/project 0/Note 0.md", 8);
  lap("backlinks of a note");
  linkednotes_LinkList broken = linkednotes_Index_broken_links(&index);
  assert(broken.size == 0);
  linkednotes_drop_LinkList(&broken);
  lap("broken links");
  expect_plan(linkednotes_Index_plan_rename(&index, bytes("Home.md"), bytes("Start.md")), 1, note_count);
  lap("rename a note that all the others link to");
  linkednotes_drop_Index(&index);
  lap("free the index");
}

// Each note has a picture of its own, and one that they all share.
static void try_covers(void) {
  char path[100], text[200];
  linkednotes_Index index;
  linkednotes_Index_new(&index);
  put(&index, "logo.png", "");
  for (int n = 0; n < note_count; n++) {
    sprintf(path, "img/%d.png", n);
    put(&index, path, "");
    sprintf(text, "---\ntitle: Post %d\ncover: ../img/%d.png\nimage: '/logo.png'\n---\n", n, n);
    sprintf(path, "posts/%d.md", n);
    put(&index, path, text);
  }
  lap("put 50,000 notes and their pictures, with 100,000 covers");

  expect_backlinks(&index, "logo.png", note_count);
  lap("backlinks of the picture that they share");
  expect_plan(linkednotes_Index_plan_folder_rename(&index, bytes("img"), bytes("pics")), note_count, note_count);
  lap("rename the folder of pictures");
  linkednotes_drop_Index(&index);
  lap("free the index");
}

// A note that's a start, then a megabyte of one piece, then a megabyte of another, then a link.
static const char *hostile[][3] = {
    {"", "[", "]"},         {"", "[[a|", "]"},    {"", "[[x]]", "[[#x]]"}, {"", "\\`` ", "a"},
    {"", "> ", "\n"},       {"", "- ", "x\n\n"},  {"> ", "1. ", "\n>"},    {"", "+ ", "x\n"},
    {"", "# a\n", "a\n=\n"}, {"", "[a](", "a://"}, {"a", "\xcc\x81\xcc\xa3", "\xff"},
    {"---\naliases: [", "a,", "b #\n"},           {"---\naliases: [", "'a'", "\"b\""},
    {"---\na: ", "[", "'[[x]]',"},                {"---\na: |\n", " - x\n", "\n"},
    {"---\n", "a: b\n", " [[x \n"},               {"", "[a](`b`", ")"},
    {"", "[^a]: ", "x\n\n"},                      {"", "[^a]: b\n", "\t[^"},
    {"", "<code>", "\n<pre>"},                    {"", "<code '\"", "</code \""},
    {"", "<code>\n<pre></pre>", "`\n<pre>`</pre>"}, {"", "`\n<pre>`", "</pre>"},
    {"", "> ", "a\n<pre></pre>"},
    {"", "![", "](y)"},                           {"", "[a](", "(b)"},
    {"", "[a](b \"", "[a](<"},                    {"", "[a](b (", "[[c|[a]("},
    {"", "[a]: b\n", "[a][](b)"},                 {"[a]: b\n\n", "[ ", "] ]("},
    {"", "<a b='\"", "<a b=\"]("},                {"", "[a](`)", "[a](<code>)"},
    {"", "<!---->\n[a]: b (", "\n[a]:"},          {"", "# a b.\n", "[](#a-b)"},
    {"[a](", "\\", "%)"},                         {"[a](b)", "[a](`[[x|`", "]]"},
    {"---\n", "cover: x.md\n", "image: 'a.b'\n"}, {"---\ncover: ", "&a ", "[`<code>./"},
    {"---\n", "cover: a.b\n", "\n# c\n"},
    {"---\n", "  a: [\n", "  'b', c\n"},          {"---\na: [", "[['x]], ", "[[{x|y}]], "},
    {"---\na: b\nc", " [[x: y]]", " "},           {"---\na: [", "[[\"x]], ", "\\\""},
    {"", "> <!--\n\n", "<script>\n[a]\n"},        {"<style>", "\n\n<b>", "\n<!---->\n[a]: b"},
    {"", "> a\n> b\n> =\n", "> c\n"},
};

static void try_hostile_note(const char *const pieces[3]) {
  char *text = malloc(hostile_size + 100), *end = stpcpy(text, pieces[0]);
  while (end < text + hostile_size / 2) end = stpcpy(end, pieces[1]);
  while (end < text + hostile_size) end = stpcpy(end, pieces[2]);
  strcpy(end, "\n---\n\n[[Home]] home");

  linkednotes_Index index;
  linkednotes_Index_new(&index);
  put(&index, "Home.md", "");
  put(&index, "x.md", text);
  expect_backlinks(&index, "Home.md", 1);
  expect_mentions(&index, "Home.md", 1);
  expect_mentions(&index, "x.md", 0);

  // Labels can be inside one another, which mustn't make a list grow as the square of its note.
  size_t label_bytes = 0;
  linkednotes_LinkList broken = linkednotes_Index_broken_links(&index);
  for (size_t i = 0; i < broken.size; i++) {
    if (broken.data[i].label.is_some) label_bytes += broken.data[i].label.value.size;
  }
  assert(label_bytes < 40 * (size_t)hostile_size);
  linkednotes_drop_LinkList(&broken);

  expect_plan(linkednotes_Index_plan_rename(&index, bytes("Home.md"), bytes("Start.md")), 1, 1);
  linkednotes_drop_Index(&index);
  free(text);
}

// A thousand aliases cost little more than one, even where the prose keeps starting on them.
static void try_aliases(const char *word, const char *alias) {
  char *text = malloc(hostile_size + 100), *end = text;
  while (end < text + hostile_size) end = stpcpy(end, word);

  linkednotes_Index index;
  linkednotes_Index_new(&index);
  put(&index, "x.md", text);
  clock_t with_one = time_mentions(&index, alias, 1, 0);
  assert(time_mentions(&index, alias, 1000, 0) < 20 * with_one);
  linkednotes_drop_Index(&index);
  free(text);
}

// A list holds ten paths for each link, with no spare room for the rest of its tie.
static void expect_brief(linkednotes_LinkList links) {
  assert(links.size == link_count);
  for (size_t i = 0; i < links.size; i++) {
    const linkednotes_Destination *to = &links.data[i].destination;
    assert(to->kind == linkednotes_Destination_ambiguous);
    assert(to->ambiguous.count == tie_count && to->ambiguous.paths.size == 10 && to->ambiguous.paths.capacity < 20);
  }
  linkednotes_drop_LinkList(&links);
}

static void try_large_tie(void) {
  char path[30], *text = malloc(link_count * sizeof "[[index]]\n"), *end = text;
  for (int i = 0; i < link_count; i++) end = stpcpy(end, "[[index]]\n");

  linkednotes_Index index;
  linkednotes_Index_new(&index);
  put(&index, "a.md", text);
  for (int i = 0; i < tie_count; i++) {
    sprintf(path, "p%04d/index.md", i);
    put(&index, path, "");
  }

  expect_brief(linkednotes_Index_broken_links(&index));
  lap("broken links, of which 10,000 are to 2,000 notes that tie");
  linkednotes_LinkListOrProblem links = linkednotes_Index_links(&index, bytes("a.md"));
  assert(links.kind == linkednotes_LinkListOrProblem_ok);
  expect_brief(links.ok);
  lap("the links of the note that has them");
  linkednotes_drop_Index(&index);
  free(text);
}

int main(void) {
  setvbuf(stdout, NULL, _IOLBF, 0);
  const char *words[] = {"plan ", "план ", "計"}, *aliases[] = {"x", "я", "plan plan ", "план план ", "計計"};
  for (size_t i = 0; i < sizeof words / sizeof *words; i++) {
    for (size_t j = 0; j < sizeof aliases / sizeof *aliases; j++) try_aliases(words[i], aliases[j]);
  }
  lap("mentions with 1 and 1,000 aliases, in 15 kinds of note");

  try_large_tie();

  puts("In English:");
  try_collection("Nothing much happened here today, but the quick brown fox is back again.");
  puts("In Russian:");
  try_collection("Ничего не случилось, но лиса снова здесь.");
  puts("With Markdown's links:");
  try_markdown_collection("Nothing much happened here today, but the quick brown fox is back again.");

  puts("With covers:");
  try_covers();

  puts("Notes of 2 MB:");
  for (size_t i = 0; i < sizeof hostile / sizeof *hostile; i++) {
    char name[30];
    try_hostile_note(hostile[i]);
    sprintf(name, "hostile note %zu", i + 1);
    lap(name);
  }
}
