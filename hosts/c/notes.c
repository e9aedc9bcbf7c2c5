// A small caller, which keeps the files as a notes program would, and asks the library about them.
// `load` puts the notes in the index, `run` asks the questions, and `rename_notes` plans a rename.
#define _XOPEN_SOURCE 700
#include <ftw.h>
#include <stdio.h>
#include <stdlib.h>
#include <strings.h>
#include <sys/stat.h>
#include <unistd.h>

#include "carry_out.h"
#include "or_exit.h"
#include "text.h"

static const char usage[] =
    "usage: notes FOLDER links|backlinks|mentions NOTE\n"
    "       notes FOLDER broken\n"
    "       notes FOLDER rename FROM TO [--write]\n";

static linkednotes_Index notes;

static bool is_hidden(const char *path) { return path[0] == '.' || strstr(path, "/."); }

static bool is_note(const char *path) {
  const char *extension = strrchr(path, '.');
  return extension && !strcasecmp(extension, ".md");
}

// Puts one file in the index, unless it's hidden. Only a .md file is read for links.
static int load(const char *found, const struct stat *info, int kind, struct FTW *where) {
  const char *path = where->level ? found + strlen("./") : "";
  if (is_hidden(path)) return 0;
  if (kind == FTW_DNR || kind == FTW_NS) die(found);
  if (!S_ISREG(info->st_mode)) return 0;

  linkednotes_Bytes text = {NULL, 0};
  if (is_note(path)) text = read_file(path);
  linkednotes_NothingOrProblem put = linkednotes_Index_put(&notes, bytes(path), text);
  if (put.kind == linkednotes_NothingOrProblem_failed) refuse(path, &put.failed);
  free((void *)text.data);
  return 0;
}

static void print_place(const linkednotes_Place *place) {
  printf("%.*s:%lld: ", SHOW(place->path), (long long)place->line);
}

static void print_tie(const linkednotes_Tie *tie) {
  for (size_t i = 0; i < tie->paths.size; i++) {
    printf("%s %.*s", i ? " or" : "is ambiguous:", SHOW(tie->paths.data[i]));
  }
  long long more = tie->count - tie->paths.size;
  if (more) printf(" or %lld more", more);
}

static void print_destination(const linkednotes_Destination *to) {
  switch (to->kind) {
    case linkednotes_Destination_note:
      printf("-> %.*s", SHOW(to->note));
      break;
    case linkednotes_Destination_heading:
      printf("-> %.*s:%lld", SHOW(to->heading.path), (long long)to->heading.line);
      break;
    case linkednotes_Destination_missing_heading:
      printf("has no such heading in %.*s", SHOW(to->missing_heading));
      break;
    case linkednotes_Destination_missing_note:
      printf("has no note");
      break;
    case linkednotes_Destination_ambiguous:
      print_tie(&to->ambiguous);
  }
}

// A label may wrap, and a decoded path or heading can have anything in it, but each link gets one line.
static void print_on_one_line(linkednotes_Text text) {
  for (size_t i = 0; i < text.size; i++) putchar(text.data[i] == '\n' || text.data[i] == '\r' ? ' ' : text.data[i]);
}

static void print_link(const linkednotes_Link *link) {
  if (link->kind == linkednotes_LinkKind_cover) {
    printf("%.*s: ", SHOW(link->label.value));
    print_on_one_line(link->name);
    putchar(' ');
    return;
  }

  bool is_markdown = link->kind == linkednotes_LinkKind_markdown;
  putchar('[');
  if (is_markdown && link->label.is_some) print_on_one_line(link->label.value);
  fputs(is_markdown ? "](" : "[", stdout);
  print_on_one_line(link->name);
  if (link->heading.is_some) {
    putchar('#');
    print_on_one_line(link->heading.value);
  }
  fputs(is_markdown ? ") " : "]] ", stdout);
}

static void print_links(linkednotes_LinkList links) {
  for (const linkednotes_Link *link = links.data; link != links.data + links.size; link++) {
    print_place(&link->place);
    print_link(link);
    print_destination(&link->destination);
    putchar('\n');
  }
  linkednotes_drop_LinkList(&links);
}

static void print_links_of(const char *path, linkednotes_LinkListOrProblem links) {
  if (links.kind == linkednotes_LinkListOrProblem_failed) refuse(path, &links.failed);
  print_links(links.ok);
}

static void print_mentions(const char *path) {
  linkednotes_PlaceListOrProblem found = linkednotes_Index_unlinked_mentions(&notes, bytes(path));
  if (found.kind == linkednotes_PlaceListOrProblem_failed) refuse(path, &found.failed);
  for (const linkednotes_Place *place = found.ok.data; place != found.ok.data + found.ok.size; place++) {
    print_place(place);
    printf("bytes %lld to %lld\n", (long long)place->span.start, (long long)place->span.end);
  }
  linkednotes_drop_PlaceList(&found.ok);
}

static void print_plan(const linkednotes_Plan *plan) {
  for (const linkednotes_NoteEdits *note = plan->notes.data; note != plan->notes.data + plan->notes.size; note++) {
    for (const linkednotes_Edit *edit = note->edits.data; edit != note->edits.data + note->edits.size; edit++) {
      printf("edit %.*s at byte %lld: %.*s -> %.*s\n", SHOW(note->path), (long long)edit->span.start,
             SHOW(edit->old_text), SHOW(edit->new_text));
    }
  }
  for (size_t i = 0; i < plan->moves.size; i++) {
    printf("move %.*s -> %.*s\n", SHOW(plan->moves.data[i].from), SHOW(plan->moves.data[i].to));
  }
  for (size_t i = 0; i < plan->newly_working.size; i++) {
    print_place(&plan->newly_working.data[i]);
    puts("a link that was broken will reach a note");
  }
}

// A plan only keeps links if `load` reads each file at its new path as it did at the old one.
static void check_move(const linkednotes_Move *move) {
  char *from = string_of(move->from), *to = string_of(move->to);
  if (is_hidden(to)) stop(to, "links can't reach a hidden file");
  if (is_note(to) != is_note(from)) stop(to, "a rename can't add or drop .md, since only those files are read");
  for (char *slash = strchr(to, '/'); slash; slash = strchr(slash + 1, '/')) {
    struct stat info;
    *slash = 0;
    if (!lstat(to, &info) && S_ISLNK(info.st_mode)) stop(to, "links can't reach through a symbolic link");
    *slash = '/';
  }
  free(from);
  free(to);
}

static void rename_notes(const char *from, const char *to, bool is_for_real) {
  struct stat info;
  linkednotes_PlanOrProblem plan = !stat(from, &info) && S_ISDIR(info.st_mode)
      ? linkednotes_Index_plan_folder_rename(&notes, bytes(from), bytes(to))
      : linkednotes_Index_plan_rename(&notes, bytes(from), bytes(to));
  if (plan.kind == linkednotes_PlanOrProblem_failed) refuse(from, &plan.failed);
  for (size_t i = 0; i < plan.ok.moves.size; i++) check_move(&plan.ok.moves.data[i]);

  // The files come first, so that a closed pipe can't stop the program between two of them.
  if (is_for_real) carry_out(&plan.ok);
  print_plan(&plan.ok);
  linkednotes_drop_Plan(&plan.ok);
}

// Returns false if the words aren't a command.
static bool run(int count, char **words) {
  const char *command = words[0], *path = words[1];
  bool has_write = count == 4 && !strcmp(words[3], "--write");
  if (count == 1 && !strcmp(command, "broken")) {
    print_links(linkednotes_Index_broken_links(&notes));
  } else if (count == 2 && !strcmp(command, "links")) {
    print_links_of(path, linkednotes_Index_links(&notes, bytes(path)));
  } else if (count == 2 && !strcmp(command, "backlinks")) {
    print_links_of(path, linkednotes_Index_backlinks(&notes, bytes(path)));
  } else if (count == 2 && !strcmp(command, "mentions")) {
    print_mentions(path);
  } else if ((count == 3 || has_write) && !strcmp(command, "rename")) {
    rename_notes(path, words[2], has_write);
  } else {
    return false;
  }
  return true;
}

int main(int count, char **words) {
  if (count < 3) return fputs(usage, stderr), 2;

  linkednotes_Index_new(&notes);
  if (chdir(words[1]) || nftw(".", load, 32, FTW_PHYS)) die(words[1]);
  bool is_known = run(count - 2, words + 2);
  linkednotes_drop_Index(&notes);
  if (!is_known) return fputs(usage, stderr), 2;
  if (fflush(stdout)) die("output");
}
