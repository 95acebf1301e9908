// Opens and closes files, and ends the job if that fails.
#pragma once
#include <errno.h>
#include <string.h>

#include "quit.h"

static FILE *open_file(const char *path, const char *mode) {
  FILE *file = fopen(path, mode);
  if (!file) quit("%s: %s", path, strerror(errno));
  return file;
}

// Skips the UTF-8 byte order mark that spreadsheets and editors put at the start, and refuses
// UTF-16's. If a file only begins like a mark, its first byte is put back, which is enough to have
// its header refused.
static FILE *open_input(const char *path) {
  FILE *file = open_file(path, "r");
  int first = getc(file);
  if ((first == 0xFF && getc(file) == 0xFE) || (first == 0xFE && getc(file) == 0xFF)) {
    bool may_be_utf32 = first == 0xFF && getc(file) == 0 && getc(file) == 0;
    quit("%s: it's UTF-16%s, and has to be saved as UTF-8", path, may_be_utf32 ? " or UTF-32" : "");
  }

  if (first != 0xEF || getc(file) != 0xBB || getc(file) != 0xBF) ungetc(first, file);
  return file;
}

static void close_output(FILE *file, const char *name) {
  if (ferror(file) || fclose(file) != 0) quit("%s: %s", name, strerror(errno));
}
