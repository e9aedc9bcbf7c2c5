// Asks one index every kind of question from several threads at once, between saves, and expects
// each thread to get the answers that one thread gets alone.
#undef NDEBUG
#include <assert.h>
#include <pthread.h>
#include <stdio.h>

#include "text.h"

// More notes share each name than the catalog measures one by one.
enum { thread_count = 4, folder_count = 20, round_count = 3 };

static linkednotes_Index notes;
static pthread_barrier_t start;

static void mix(uint64_t *digest, uint64_t number) { *digest = (*digest ^ number) * 0x100000001b3; }

static void mix_text(uint64_t *digest, linkednotes_Text text) {
  for (size_t i = 0; i < text.size; i++) mix(digest, text.data[i]);
}

static void mix_place(uint64_t *digest, const linkednotes_Place *place) {
  mix_text(digest, place->path);
  mix(digest, place->span.start);
}

static void mix_destination(uint64_t *digest, const linkednotes_Destination *to) {
  mix(digest, to->kind);
  if (to->kind == linkednotes_Destination_note) mix_text(digest, to->note);
  if (to->kind == linkednotes_Destination_heading) mix_place(digest, &to->heading);
  if (to->kind == linkednotes_Destination_ambiguous) mix(digest, to->ambiguous.count);
}

static void mix_links(uint64_t *digest, linkednotes_LinkList links) {
  assert(links.size > 0);
  for (size_t i = 0; i < links.size; i++) {
    mix_place(digest, &links.data[i].place);
    mix_destination(digest, &links.data[i].destination);
  }
  linkednotes_drop_LinkList(&links);
}

static void mix_plan(uint64_t *digest, linkednotes_Plan plan) {
  assert(plan.notes.size > 0);
  for (const linkednotes_NoteEdits *note = plan.notes.data; note != plan.notes.data + plan.notes.size; note++) {
    mix_text(digest, note->path);
    for (size_t i = 0; i < note->edits.size; i++) mix_text(digest, note->edits.data[i].new_text);
  }
  linkednotes_drop_Plan(&plan);
}

// The result of a call that has to succeed.
#define OK(Type, call) ({ linkednotes_##Type##OrProblem result = call; assert(result.kind == linkednotes_##Type##OrProblem_ok); result.ok; })

static void ask_about(uint64_t *digest, const char *folder) {
  char name[40];
  sprintf(name, "%s/Été.md", folder);
  linkednotes_Bytes path = bytes(name);

  mix_links(digest, OK(LinkList, linkednotes_Index_links(&notes, path)));
  mix_links(digest, OK(LinkList, linkednotes_Index_backlinks(&notes, path)));
  mix_links(digest, linkednotes_Index_broken_links(&notes));
  mix_plan(digest, OK(Plan, linkednotes_Index_plan_rename(&notes, path, bytes("New.md"))));
  mix_plan(digest, OK(Plan, linkednotes_Index_plan_folder_rename(&notes, bytes(folder), bytes("old"))));

  linkednotes_HeadingList headings = OK(HeadingList, linkednotes_Index_headings(&notes, path));
  mix_text(digest, headings.data[0].title);
  linkednotes_drop_HeadingList(&headings);

  linkednotes_TextList aliases = OK(TextList, linkednotes_Index_aliases(&notes, path));
  mix_text(digest, aliases.data[0]);
  linkednotes_drop_TextList(&aliases);

  linkednotes_PlaceList mentions = OK(PlaceList, linkednotes_Index_unlinked_mentions(&notes, path));
  for (size_t i = 0; i < mentions.size; i++) mix_place(digest, &mentions.data[i]);
  linkednotes_drop_PlaceList(&mentions);

  linkednotes_Destination to = OK(Destination, linkednotes_Index_resolve(&notes, path, bytes("лето#top")));
  mix_destination(digest, &to);
  linkednotes_drop_Destination(&to);

  linkednotes_Text spelled = OK(Text, linkednotes_Index_name_for(&notes, bytes("x.md"), path));
  mix_text(digest, spelled);
  linkednotes_drop_Text(&spelled);
}

static uint64_t ask_all(void) {
  uint64_t digest = 0;
  for (int folder = 0; folder < folder_count; folder++) {
    char name[20];
    sprintf(name, "f%d", folder);
    ask_about(&digest, name);
  }
  return digest;
}

static void *ask_with_others(void *digest) {
  pthread_barrier_wait(&start);
  *(uint64_t *)digest = ask_all();
  return NULL;
}

static void save_all(int round) {
  for (int folder = 0; folder < folder_count; folder++) {
    char path[40], text[200];
    sprintf(path, "f%d/Été.md", folder);
    sprintf(text, "---\nalias: Лето\n---\n# Top\n[[f%d/été#top]] [[Лето]] [[Gone]] `[[Été]]` ÉTÉ",
            (folder + 1 + round) % folder_count);
    assert(linkednotes_Index_put(&notes, bytes(path), bytes(text)).kind == linkednotes_NothingOrProblem_ok);
  }
}

int main(void) {
  linkednotes_Index_new(&notes);
  assert(!pthread_barrier_init(&start, NULL, thread_count));

  for (int round = 0; round < round_count; round++) {
    save_all(round);

    // The threads ask first, so that they'd be the ones to fill any cache.
    pthread_t threads[thread_count];
    uint64_t digests[thread_count];
    for (int i = 0; i < thread_count; i++) assert(!pthread_create(&threads[i], NULL, ask_with_others, &digests[i]));
    for (int i = 0; i < thread_count; i++) assert(!pthread_join(threads[i], NULL));

    uint64_t alone = ask_all();
    for (int i = 0; i < thread_count; i++) assert(digests[i] == alone);
  }

  linkednotes_drop_Index(&notes);
  puts("Several threads got the same answers as one.");
}
