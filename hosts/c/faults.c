// Linked into the small caller, this takes the place of the calls by which it changes the disk. Each
// call is a step, counted from 1, and the environment says what happens to them:
//
//   STEPS       A file in which each step gets a line, with its call and its path.
//   FAIL_AT     The step that fails.
//   SAVE_AFTER  The step after which the command in SAVE is run, as the user would save a note.
//   NO_LINKS    If it isn't empty, the disk has no hard links.
#include <errno.h>
#include <fcntl.h>
#include <stdbool.h>
#include <stdio.h>
#include <stdlib.h>
#include <sys/stat.h>
#include <unistd.h>

static int step;

static const char *setting(const char *name) { return getenv(name) ? getenv(name) : ""; }

// Returns false if this is the step that fails.
static bool begin(const char *call, const char *path) {
  FILE *steps = fopen(setting("STEPS"), "a");
  if (!steps || fprintf(steps, "%s %s\n", call, path) < 0 || fclose(steps)) abort();
  errno = EIO;
  return ++step != atoi(setting("FAIL_AT"));
}

static int finish(int result) {
  int reason = errno;
  if (step == atoi(setting("SAVE_AFTER")) && system(setting("SAVE"))) abort();
  errno = reason;
  return result;
}

int mkstemp(char *path) { return finish(begin("mkstemp", path) ? mkstemps(path, 0) : -1); }

// No test cuts the power, so this needn't wait for the disk.
int fsync(int handle) {
  (void)handle;
  return finish(begin("fsync", "") ? 0 : -1);
}

int mkdir(const char *path, mode_t mode) {
  return finish(begin("mkdir", path) ? mkdirat(AT_FDCWD, path, mode) : -1);
}

int rename(const char *from, const char *to) {
  return finish(begin("rename", to) ? renameat(AT_FDCWD, from, AT_FDCWD, to) : -1);
}

int link(const char *from, const char *to) {
  errno = EPERM;
  if (*setting("NO_LINKS")) return -1;
  return finish(begin("link", from) ? linkat(AT_FDCWD, from, AT_FDCWD, to, 0) : -1);
}
