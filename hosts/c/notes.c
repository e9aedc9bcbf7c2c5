// A small caller, which keeps the files as a notes program would, and asks the library about them.
#define _XOPEN_SOURCE 700
#include <errno.h>
#include <ftw.h>
#include <libgen.h>
#include <signal.h>
#include <stdio.h>
#include <stdlib.h>
#include <strings.h>
#include <sys/stat.h>
#include <unistd.h>

#include "text.h"

static const char usage[] =
    "usage: notes FOLDER links|backlinks|mentions NOTE\n"
    "       notes FOLDER broken\n"
    "       notes FOLDER rename FROM TO [--write]\n";

static linkednotes_Index notes;

static _Noreturn void stop(const char *what, const char *why) {
  fprintf(stderr, "notes: %s: %s\n", what, why);
  exit(1);
}

static _Noreturn void die(const char *what) { stop(what, strerror(errno)); }

static _Noreturn void refuse(const char *what, const linkednotes_Problem *problem) {
  linkednotes_Text why = linkednotes_explain(problem);
  fprintf(stderr, "notes: %s: %.*s\n", what, SHOW(why));
  exit(1);
}

static void *need(void *memory) {
  if (!memory) die("memory");
  return memory;
}

static char *string_of(linkednotes_Text text) { return need(strndup(text.data, text.size)); }

static linkednotes_Bytes read_file(const char *path) {
  struct stat info;
  FILE *file = fopen(path, "rb");
  if (!file || fstat(fileno(file), &info)) die(path);
  uint8_t *data = need(malloc(info.st_size + 1));
  size_t size = fread(data, 1, info.st_size, file);
  if (ferror(file) || fclose(file)) die(path);
  return (linkednotes_Bytes){data, size};
}

static bool is_hidden(const char *path) { return path[0] == '.' || strstr(path, "/."); }

static bool is_note(const char *path) {
  const char *extension = strrchr(path, '.');
  return extension && !strcasecmp(extension, ".md");
}

// Puts one file in the index, unless it's hidden. Only a .md file is read for links.
static int load(const char *found, const struct stat *info, int kind, struct FTW *where) {
  const char *path = where->level ? found + strlen("./") : "";
  if (is_hidden(path)) return 0;
  if (kind == FTW_DNR || kind == FTW_NS) die(found);
  if (!S_ISREG(info->st_mode)) return 0;

  linkednotes_Bytes text = {NULL, 0};
  if (is_note(path)) text = read_file(path);
  linkednotes_NothingOrProblem put = linkednotes_Index_put(&notes, bytes(path), text);
  if (put.kind == linkednotes_NothingOrProblem_failed) refuse(path, &put.failed);
  free((void *)text.data);
  return 0;
}

static void print_place(const linkednotes_Place *place) {
  printf("%.*s:%lld: ", SHOW(place->path), (long long)place->line);
}

static void print_tie(const linkednotes_Tie *tie) {
  for (size_t i = 0; i < tie->paths.size; i++) {
    printf("%s %.*s", i ? " or" : "is ambiguous:", SHOW(tie->paths.data[i]));
  }
  long long more = tie->count - tie->paths.size;
  if (more) printf(" or %lld more", more);
}

static void print_destination(const linkednotes_Destination *to) {
  switch (to->kind) {
    case linkednotes_Destination_note:
      printf("-> %.*s", SHOW(to->note));
      break;
    case linkednotes_Destination_heading:
      printf("-> %.*s:%lld", SHOW(to->heading.path), (long long)to->heading.line);
      break;
    case linkednotes_Destination_missing_heading:
      printf("has no such heading in %.*s", SHOW(to->missing_heading));
      break;
    case linkednotes_Destination_missing_note:
      printf("has no note");
      break;
    case linkednotes_Destination_ambiguous:
      print_tie(&to->ambiguous);
  }
}

// A label may wrap, and a decoded path or heading can have anything in it, but each link gets one line.
static void print_on_one_line(linkednotes_Text text) {
  for (size_t i = 0; i < text.size; i++) putchar(text.data[i] == '\n' || text.data[i] == '\r' ? ' ' : text.data[i]);
}

static void print_link(const linkednotes_Link *link) {
  if (link->kind == linkednotes_LinkKind_cover) {
    printf("%.*s: ", SHOW(link->label.value));
    print_on_one_line(link->name);
    putchar(' ');
    return;
  }

  bool is_markdown = link->kind == linkednotes_LinkKind_markdown;
  putchar('[');
  if (is_markdown && link->label.is_some) print_on_one_line(link->label.value);
  fputs(is_markdown ? "](" : "[", stdout);
  print_on_one_line(link->name);
  if (link->heading.is_some) {
    putchar('#');
    print_on_one_line(link->heading.value);
  }
  fputs(is_markdown ? ") " : "]] ", stdout);
}

static void print_links(linkednotes_LinkList links) {
  for (const linkednotes_Link *link = links.data; link != links.data + links.size; link++) {
    print_place(&link->place);
    print_link(link);
    print_destination(&link->destination);
    putchar('\n');
  }
  linkednotes_drop_LinkList(&links);
}

static void print_links_of(const char *path, linkednotes_LinkListOrProblem links) {
  if (links.kind == linkednotes_LinkListOrProblem_failed) refuse(path, &links.failed);
  print_links(links.ok);
}

static void print_mentions(const char *path) {
  linkednotes_PlaceListOrProblem found = linkednotes_Index_unlinked_mentions(&notes, bytes(path));
  if (found.kind == linkednotes_PlaceListOrProblem_failed) refuse(path, &found.failed);
  for (const linkednotes_Place *place = found.ok.data; place != found.ok.data + found.ok.size; place++) {
    print_place(place);
    printf("bytes %lld to %lld\n", (long long)place->span.start, (long long)place->span.end);
  }
  linkednotes_drop_PlaceList(&found.ok);
}

static void print_plan(const linkednotes_Plan *plan) {
  for (const linkednotes_NoteEdits *note = plan->notes.data; note != plan->notes.data + plan->notes.size; note++) {
    for (const linkednotes_Edit *edit = note->edits.data; edit != note->edits.data + note->edits.size; edit++) {
      printf("edit %.*s at byte %lld: %.*s -> %.*s\n", SHOW(note->path), (long long)edit->span.start,
             SHOW(edit->old_text), SHOW(edit->new_text));
    }
  }
  for (size_t i = 0; i < plan->moves.size; i++) {
    printf("move %.*s -> %.*s\n", SHOW(plan->moves.data[i].from), SHOW(plan->moves.data[i].to));
  }
  for (size_t i = 0; i < plan->newly_working.size; i++) {
    print_place(&plan->newly_working.data[i]);
    puts("a link that was broken will reach a note");
  }
}

// A plan only keeps links if `load` reads each file at its new path as it did at the old one.
static void check_move(const linkednotes_Move *move) {
  char *from = string_of(move->from), *to = string_of(move->to);
  if (is_hidden(to)) stop(to, "links can't reach a hidden file");
  if (is_note(to) != is_note(from)) stop(to, "a rename can't add or drop .md, since only those files are read");
  for (char *slash = strchr(to, '/'); slash; slash = strchr(slash + 1, '/')) {
    struct stat info;
    *slash = 0;
    if (!lstat(to, &info) && S_ISLNK(info.st_mode)) stop(to, "links can't reach through a symbolic link");
    *slash = '/';
  }
  free(from);
  free(to);
}

// An edited note has two hidden files: a draft to take its place, and its original to put back.
typedef struct {
  char *path, *draft, *original;
  linkednotes_U8List edited;
} Replacement;

typedef struct {
  char *from, *to;
} Move;

// How far a plan has been carried out, so that it can be undone if the program stops.
static struct {
  Replacement *replacements;
  Move *moves;
  char **new_folders;
  size_t drafted, replaced, moved, new_folder_count;
} progress;

static _Noreturn void die_moving(const Move *move) {
  fprintf(stderr, "notes: %s -> %s: %s\n", move->from, move->to, strerror(errno));
  exit(1);
}

static bool can_change_folder_of(const char *path) {
  char *copy = need(strdup(path));
  bool can = !access(dirname(copy), W_OK | X_OK);
  free(copy);
  return can;
}

// Returns true if a move from one path to the other would overwrite nothing, and otherwise sets errno.
static bool is_free(const char *from, const char *to) {
  struct stat source, other;
  if (lstat(to, &other)) return errno == ENOENT;

  // On a disk that ignores case, what's there may be the note itself.
  bool is_itself = !lstat(from, &source) && other.st_ino == source.st_ino;
  errno = EEXIST;
  return is_itself;
}

// Makes the folders that a note is going to, and stops if something's in its way.
static void make_room(const Move *move) {
  char *from = move->from, *to = move->to;
  for (char *slash = strchr(to, '/'); slash; slash = strchr(slash + 1, '/')) {
    char *folder = need(strndup(to, slash - to));
    progress.new_folders = need(realloc(progress.new_folders, (progress.new_folder_count + 1) * sizeof folder));
    if (!mkdir(folder, 0777)) {
      progress.new_folders[progress.new_folder_count++] = folder;
    } else {
      if (errno != EEXIST) die(folder);
      free(folder);
    }
  }

  if (!is_free(from, to)) die(to);
  if (!can_change_folder_of(from) || !can_change_folder_of(to)) die_moving(move);
}

// Writes a new hidden file for the note at `path`. Its name is set as soon as there's a file to remove.
static void write_hidden(char **name, const char *path, mode_t mode, linkednotes_Bytes text) {
  char *pattern = need(strdup(".notes-XXXXXX"));
  int handle = mkstemp(pattern);
  if (handle < 0) die(path);
  *name = pattern;

  FILE *file = fdopen(handle, "wb");
  if (!file || fchmod(handle, mode) || fwrite(text.data, 1, text.size, file) != text.size || fflush(file) ||
      fsync(handle) || fclose(file)) {
    die(path);
  }
}

// Returns a note's text with its edits, or stops if it isn't the text that they were made for.
static linkednotes_U8List edit_or_refuse(linkednotes_Bytes text, const linkednotes_NoteEdits *note) {
  linkednotes_U8ListOrProblem edited = linkednotes_apply_edits(text, note);
  if (edited.kind == linkednotes_U8ListOrProblem_failed) refuse(string_of(note->path), &edited.failed);
  return edited.ok;
}

static void check_unchanged(const char *file, const linkednotes_NoteEdits *note) {
  linkednotes_Bytes text = read_file(file);
  linkednotes_U8List edited = edit_or_refuse(text, note);
  linkednotes_drop_U8List(&edited);
  free((void *)text.data);
}

static void write_draft(Replacement *replacement, const linkednotes_NoteEdits *note) {
  char *path = replacement->path = string_of(note->path);
  linkednotes_Bytes text = read_file(path);
  linkednotes_U8List edited = replacement->edited = edit_or_refuse(text, note);

  struct stat info;
  if (!can_change_folder_of(path) || stat(path, &info)) die(path);
  write_hidden(&replacement->draft, path, info.st_mode, (linkednotes_Bytes){edited.data, edited.size});

  // A hard link keeps the very file, with its times. But not every disk has those, and one to another
  // user's file may be impossible to remove.
  char name[sizeof ".notes-XXXXXX.old"];
  snprintf(name, sizeof name, "%s.old", replacement->draft);
  if (info.st_uid == geteuid() && !link(path, name)) {
    replacement->original = need(strdup(name));
  } else {
    write_hidden(&replacement->original, path, info.st_mode, text);
  }
  free((void *)text.data);
}

// Unlike read_file, this never exits, so it can be used at exit.
static bool has_text(const char *path, linkednotes_U8List text) {
  FILE *file = fopen(path, "rb");
  if (!file) return false;
  size_t size = 0;
  while (size < text.size && getc(file) == text.data[size]) size++;
  bool is_same = size == text.size && getc(file) == EOF;
  fclose(file);
  return is_same;
}

static void put_back(Replacement *note) {
  if (!has_text(note->path, note->edited)) {
    fprintf(stderr, "notes: %s: changed after it was edited, so check its links\n", note->path);
    return;
  }

  if (rename(note->original, note->path)) {
    fprintf(stderr, "notes: %s: couldn't be put back from %s: %s\n", note->path, note->original, strerror(errno));
  }
  free(note->original);
  note->original = NULL;
}

// Undoes whatever part of a plan has been made, and removes the hidden files. This runs at exit.
static void clean_up(void) {
  while (progress.moved) {
    const Move *move = &progress.moves[--progress.moved];
    if (!is_free(move->to, move->from) || rename(move->to, move->from)) {
      fprintf(stderr, "notes: %s: couldn't be put back from %s: %s\n", move->from, move->to, strerror(errno));
    }
  }
  while (progress.replaced) put_back(&progress.replacements[--progress.replaced]);
  while (progress.new_folder_count) rmdir(progress.new_folders[--progress.new_folder_count]);
  while (progress.drafted) {
    Replacement *note = &progress.replacements[--progress.drafted];
    if (note->edited.data) linkednotes_drop_U8List(&note->edited);
    if (note->draft) unlink(note->draft);
    if (note->original) unlink(note->original);
  }
}

// Makes all of a plan or none. One that's half made can't be made again, since a link that has its new
// name may reach another note until the move. So what can be checked is checked before any note is touched.
static void carry_out(const linkednotes_Plan *plan) {
  progress.replacements = need(calloc(plan->notes.size + 1, sizeof *progress.replacements));
  progress.moves = need(calloc(plan->moves.size + 1, sizeof *progress.moves));
  atexit(clean_up);

  // Saying what went wrong to a closed pipe mustn't stop it from being undone.
  void (*on_closed_pipe)(int) = signal(SIGPIPE, SIG_IGN);

  for (size_t i = 0; i < plan->notes.size; i++) {
    write_draft(&progress.replacements[progress.drafted++], &plan->notes.data[i]);
  }
  for (size_t i = 0; i < plan->moves.size; i++) {
    progress.moves[i] = (Move){string_of(plan->moves.data[i].from), string_of(plan->moves.data[i].to)};
    make_room(&progress.moves[i]);
  }
  for (size_t i = 0; i < plan->notes.size; i++) check_unchanged(progress.replacements[i].path, &plan->notes.data[i]);

  // The user may save at any time, so each path is checked again just before a file takes its place.
  for (; progress.replaced < plan->notes.size; progress.replaced++) {
    Replacement *note = &progress.replacements[progress.replaced];
    check_unchanged(note->path, &plan->notes.data[progress.replaced]);
    if (rename(note->draft, note->path)) die(note->path);
    free(note->draft);
    note->draft = NULL;
  }
  for (; progress.moved < plan->moves.size; progress.moved++) {
    const Move *move = &progress.moves[progress.moved];
    if (!is_free(move->from, move->to)) die(move->to);
    if (rename(move->from, move->to)) die_moving(move);
  }

  // An editor that had a note open when it was replaced writes to the original.
  for (size_t i = 0; i < plan->notes.size; i++) {
    check_unchanged(progress.replacements[i].original, &plan->notes.data[i]);
  }

  // The rename is whole, so there's nothing to undo.
  progress.replaced = progress.moved = progress.new_folder_count = 0;
  clean_up();
  signal(SIGPIPE, on_closed_pipe);
}

static void rename_notes(const char *from, const char *to, bool is_for_real) {
  struct stat info;
  linkednotes_PlanOrProblem plan = !stat(from, &info) && S_ISDIR(info.st_mode)
      ? linkednotes_Index_plan_folder_rename(&notes, bytes(from), bytes(to))
      : linkednotes_Index_plan_rename(&notes, bytes(from), bytes(to));
  if (plan.kind == linkednotes_PlanOrProblem_failed) refuse(from, &plan.failed);
  for (size_t i = 0; i < plan.ok.moves.size; i++) check_move(&plan.ok.moves.data[i]);

  // The files come first, so that a closed pipe can't stop the program between two of them.
  if (is_for_real) carry_out(&plan.ok);
  print_plan(&plan.ok);
  linkednotes_drop_Plan(&plan.ok);
}

// Returns false if the words aren't a command.
static bool run(int count, char **words) {
  const char *command = words[0], *path = words[1];
  bool has_write = count == 4 && !strcmp(words[3], "--write");
  if (count == 1 && !strcmp(command, "broken")) {
    print_links(linkednotes_Index_broken_links(&notes));
  } else if (count == 2 && !strcmp(command, "links")) {
    print_links_of(path, linkednotes_Index_links(&notes, bytes(path)));
  } else if (count == 2 && !strcmp(command, "backlinks")) {
    print_links_of(path, linkednotes_Index_backlinks(&notes, bytes(path)));
  } else if (count == 2 && !strcmp(command, "mentions")) {
    print_mentions(path);
  } else if ((count == 3 || has_write) && !strcmp(command, "rename")) {
    rename_notes(path, words[2], has_write);
  } else {
    return false;
  }
  return true;
}

int main(int count, char **words) {
  if (count < 3) return fputs(usage, stderr), 2;

  linkednotes_Index_new(&notes);
  if (chdir(words[1]) || nftw(".", load, 32, FTW_PHYS)) die(words[1]);
  bool is_known = run(count - 2, words + 2);
  linkednotes_drop_Index(&notes);
  if (!is_known) return fputs(usage, stderr), 2;
  if (fflush(stdout)) die("output");
}
