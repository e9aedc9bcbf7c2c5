// The small caller's --write, which makes all of a plan on the disk, or none of it. This is about
// files and not the library, whose only call here is linkednotes_apply_edits.
#pragma once

#include <libgen.h>
#include <signal.h>
#include <unistd.h>

#include "or_exit.h"

// An edited note has two hidden files: a draft to take its place, and its original to put back. Their
// names are null while there are no such files.
typedef struct {
  const linkednotes_NoteEdits *edits;
  char *path, *draft, *original;
  linkednotes_U8List edited;
  bool is_made;
} Replacement;

typedef struct {
  char *from, *to;
  bool is_made;
} Move;

// The steps of a plan, each of which knows whether it's been made.
typedef struct {
  Replacement *replacements;
  Move *moves;
  char **new_folders;
  size_t replacement_count, move_count, new_folder_count;
} Rename;

static _Noreturn void die_moving(const Move *move) {
  fprintf(stderr, "notes: %s -> %s: %s\n", move->from, move->to, strerror(errno));
  exit(1);
}

static bool can_change_folder_of(const char *path) {
  char *copy = need(strdup(path));
  bool can = !access(dirname(copy), W_OK | X_OK);
  free(copy);
  return can;
}

// Returns true if a move from one path to the other would overwrite nothing, and otherwise sets errno.
static bool is_free(const char *from, const char *to) {
  struct stat source, other;
  if (lstat(to, &other)) return errno == ENOENT;

  // On a disk that ignores case, what's there may be the note itself.
  bool is_itself = !lstat(from, &source) && other.st_ino == source.st_ino;
  errno = EEXIST;
  return is_itself;
}

// Makes the folders that a note is going to, and stops if something's in its way.
static void make_room(Rename *job, const Move *move) {
  char *from = move->from, *to = move->to;
  for (char *slash = strchr(to, '/'); slash; slash = strchr(slash + 1, '/')) {
    char *folder = need(strndup(to, slash - to));
    job->new_folders = need(realloc(job->new_folders, (job->new_folder_count + 1) * sizeof folder));
    if (!mkdir(folder, 0777)) {
      job->new_folders[job->new_folder_count++] = folder;
    } else {
      if (errno != EEXIST) die(folder);
      free(folder);
    }
  }

  if (!is_free(from, to)) die(to);
  if (!can_change_folder_of(from) || !can_change_folder_of(to)) die_moving(move);
}

// Writes a new hidden file for the note at `path`. Its name is set as soon as there's a file to remove.
static void write_hidden(char **name, const char *path, mode_t mode, linkednotes_Bytes text) {
  char *pattern = need(strdup(".notes-XXXXXX"));
  int handle = mkstemp(pattern);
  if (handle < 0) die(path);
  *name = pattern;

  FILE *file = fdopen(handle, "wb");
  if (!file || fchmod(handle, mode) || fwrite(text.data, 1, text.size, file) != text.size || fflush(file) ||
      fsync(handle) || fclose(file)) {
    die(path);
  }
}

// Returns a note's text with its edits, or stops if it isn't the text that they were made for.
static linkednotes_U8List edit_or_refuse(linkednotes_Bytes text, const linkednotes_NoteEdits *note) {
  linkednotes_U8ListOrProblem edited = linkednotes_apply_edits(text, note);
  if (edited.kind == linkednotes_U8ListOrProblem_failed) refuse(string_of(note->path), &edited.failed);
  return edited.ok;
}

static void check_unchanged(const char *file, const Replacement *note) {
  linkednotes_Bytes text = read_file(file);
  linkednotes_U8List edited = edit_or_refuse(text, note->edits);
  linkednotes_drop_U8List(&edited);
  free((void *)text.data);
}

static void write_draft(Replacement *replacement, const linkednotes_NoteEdits *note) {
  replacement->edits = note;
  char *path = replacement->path = string_of(note->path);
  linkednotes_Bytes text = read_file(path);
  linkednotes_U8List edited = replacement->edited = edit_or_refuse(text, note);

  struct stat info;
  if (!can_change_folder_of(path) || stat(path, &info)) die(path);
  write_hidden(&replacement->draft, path, info.st_mode, (linkednotes_Bytes){edited.data, edited.size});

  // A hard link keeps the very file, with its times. But not every disk has those, and one to another
  // user's file may be impossible to remove.
  char name[sizeof ".notes-XXXXXX.old"];
  snprintf(name, sizeof name, "%s.old", replacement->draft);
  if (info.st_uid == geteuid() && !link(path, name)) {
    replacement->original = need(strdup(name));
  } else {
    write_hidden(&replacement->original, path, info.st_mode, text);
  }
  free((void *)text.data);
}

// Does all that can be done and checked before any note is touched.
static void prepare(Rename *job, const linkednotes_Plan *plan) {
  for (size_t i = 0; i < job->replacement_count; i++) write_draft(&job->replacements[i], &plan->notes.data[i]);
  for (size_t i = 0; i < job->move_count; i++) {
    job->moves[i] = (Move){.from = string_of(plan->moves.data[i].from), .to = string_of(plan->moves.data[i].to)};
    make_room(job, &job->moves[i]);
  }
  for (size_t i = 0; i < job->replacement_count; i++) check_unchanged(job->replacements[i].path, &job->replacements[i]);
}

// The user may save at any time, so each path is checked again just before a file takes its place.
static void replace_note(Replacement *note) {
  check_unchanged(note->path, note);
  if (rename(note->draft, note->path)) die(note->path);
  note->is_made = true;
  free(note->draft);
  note->draft = NULL;
}

static void make_move(Move *move) {
  if (!is_free(move->from, move->to)) die(move->to);
  if (rename(move->from, move->to)) die_moving(move);
  move->is_made = true;
}

// Unlike read_file, this never exits, so it can be used at exit.
static bool has_text(const char *path, linkednotes_U8List text) {
  FILE *file = fopen(path, "rb");
  if (!file) return false;
  size_t size = 0;
  while (size < text.size && getc(file) == text.data[size]) size++;
  bool is_same = size == text.size && getc(file) == EOF;
  fclose(file);
  return is_same;
}

static void put_back(Replacement *note) {
  if (!has_text(note->path, note->edited)) {
    fprintf(stderr, "notes: %s: changed after it was edited, so check its links\n", note->path);
    return;
  }

  if (rename(note->original, note->path)) {
    fprintf(stderr, "notes: %s: couldn't be put back from %s: %s\n", note->path, note->original, strerror(errno));
  }
  free(note->original);
  note->original = NULL;
}

static void move_back(const Move *move) {
  if (!is_free(move->to, move->from) || rename(move->to, move->from)) {
    fprintf(stderr, "notes: %s: couldn't be put back from %s: %s\n", move->from, move->to, strerror(errno));
  }
}

// Undoes the steps that have been made, from last to first.
static void undo(Rename *job) {
  for (size_t i = job->move_count; i--;) {
    if (job->moves[i].is_made) move_back(&job->moves[i]);
  }
  for (size_t i = job->replacement_count; i--;) {
    if (job->replacements[i].is_made) put_back(&job->replacements[i]);
  }
  for (size_t i = job->new_folder_count; i--;) rmdir(job->new_folders[i]);
}

static void remove_hidden_files(Rename *job) {
  for (size_t i = job->replacement_count; i--;) {
    Replacement *note = &job->replacements[i];
    if (note->edited.data) linkednotes_drop_U8List(&note->edited);
    if (note->draft) unlink(note->draft);
    if (note->original) unlink(note->original);
  }
}

// Whatever goes wrong ends the program, so that's when a rename that's under way is undone.
static Rename *under_way;

static void undo_at_exit(void) {
  if (!under_way) return;
  undo(under_way);
  remove_hidden_files(under_way);
}

// Makes all of a plan or none. One that's half made can't be made again, since a link that has its new
// name may reach another note until the move.
static void carry_out(const linkednotes_Plan *plan) {
  static Rename job;
  job = (Rename){
      .replacements = need(calloc(plan->notes.size + 1, sizeof(Replacement))),
      .replacement_count = plan->notes.size,
      .moves = need(calloc(plan->moves.size + 1, sizeof(Move))),
      .move_count = plan->moves.size,
  };
  under_way = &job;
  atexit(undo_at_exit);

  // Saying what went wrong to a closed pipe mustn't stop it from being undone.
  void (*on_closed_pipe)(int) = signal(SIGPIPE, SIG_IGN);

  prepare(&job, plan);
  for (size_t i = 0; i < job.replacement_count; i++) replace_note(&job.replacements[i]);
  for (size_t i = 0; i < job.move_count; i++) make_move(&job.moves[i]);

  // An editor that had a note open when it was replaced writes to the original.
  for (size_t i = 0; i < job.replacement_count; i++) {
    check_unchanged(job.replacements[i].original, &job.replacements[i]);
  }

  under_way = NULL;
  remove_hidden_files(&job);
  signal(SIGPIPE, on_closed_pipe);
}
