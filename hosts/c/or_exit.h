// The small caller's helpers for what can go wrong. Each says what did, and exits with 1.
#pragma once

#include <errno.h>
#include <stdio.h>
#include <stdlib.h>
#include <sys/stat.h>

#include "text.h"

static _Noreturn void stop(const char *what, const char *why) {
  fprintf(stderr, "notes: %s: %s\n", what, why);
  exit(1);
}

static _Noreturn void die(const char *what) { stop(what, strerror(errno)); }

static _Noreturn void refuse(const char *what, const linkednotes_Problem *problem) {
  linkednotes_Text why = linkednotes_explain(problem);
  fprintf(stderr, "notes: %s: %.*s\n", what, SHOW(why));
  exit(1);
}

static void *need(void *memory) {
  if (!memory) die("memory");
  return memory;
}

static char *string_of(linkednotes_Text text) { return need(strndup(text.data, text.size)); }

static linkednotes_Bytes read_file(const char *path) {
  struct stat info;
  FILE *file = fopen(path, "rb");
  if (!file || fstat(fileno(file), &info)) die(path);
  uint8_t *data = need(malloc(info.st_size + 1));
  size_t size = fread(data, 1, info.st_size, file);
  if (ferror(file) || fclose(file)) die(path);
  return (linkednotes_Bytes){data, size};
}
