// Ends the job with a reason, and allocates memory or ends it.
#pragma once
#include <stdarg.h>
#include <stdio.h>
#include <stdlib.h>

#include "homerange.h"

__attribute__((noreturn, format(printf, 1, 2))) static void quit(const char *format, ...) {
  va_list arguments;
  va_start(arguments, format);
  fputs("map_elk: ", stderr);
  vfprintf(stderr, format, arguments);
  fputc('\n', stderr);
  va_end(arguments);
  exit(1);
}

static void quit_with(const homerange_Problem *problem) {
  homerange_Text message = homerange_describe(problem);
  quit("%.*s", (int)message.size, message.data);
}

// An empty array gets one byte, since realloc may give NULL for none.
static void *resize(void *items, size_t count, size_t item_size) {
  size_t bytes;
  if (__builtin_mul_overflow(count, item_size, &bytes) || !(items = realloc(items, bytes ? bytes : 1))) quit("out of memory");
  return items;
}

static void *allocate(size_t count, size_t item_size) { return resize(NULL, count, item_size); }

static homerange_MutableBytes allocate_bytes(size_t count) { return (homerange_MutableBytes){allocate(count, 1), count}; }
