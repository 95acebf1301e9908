// Reads one animal's fixes from a CSV file.
#pragma once
#include <ctype.h>
#include <math.h>

#include "files.h"

// A file's fixes, and the line that each is on, counted from 1.
typedef struct {
  homerange_FixSlice fixes;
  size_t *lines;
} Record;

static size_t step_count(homerange_FixSlice fixes) { return fixes.size ? fixes.size - 1 : 0; }

// Reads a line as getline does, but without its end, which is a line feed, a carriage return or both.
static ssize_t read_line(char **line, size_t *capacity, FILE *file) {
  for (size_t length = 0;; length++) {
    if (length == *capacity) *line = resize(*line, *capacity = 2 * *capacity + 128, 1);
    int byte = getc_unlocked(file);
    if (byte == EOF && length == 0) return -1;
    if (byte == EOF || byte == '\n' || byte == '\r') {
      if (byte == '\r' && (byte = getc(file)) != '\n') ungetc(byte, file);
      (*line)[length] = '\0';
      return (ssize_t)length;
    }

    (*line)[length] = (char)byte;
  }
}

// Goes by the line's length, since a damaged file may have zero bytes in it.
static bool is_blank_from(const char *line, ssize_t length, size_t start) {
  return start + strspn(line + start, " \t") == (size_t)length;
}

// Whether the decimal number from `start` to `end` is whole. It goes by the digits, since a float
// would round a small fraction away.
static bool is_whole(const char *start, const char *end) {
  const char *point = start + strspn(start, "+-0123456789"), *last_nonzero = NULL, *at;
  for (at = start; at < end && tolower(*at) != 'e'; at++)
    if (*at >= '1' && *at <= '9') last_nonzero = at;
  if (!last_nonzero) return true;

  // The exponent has to move the point past that digit. That takes 2 places in 1.25, and -2 in 300.
  long exponent = at < end ? strtol(at + 1, NULL, 10) : 0;
  long places = last_nonzero > point ? last_nonzero - point : last_nonzero + 1 - point;
  return exponent >= places;
}

static homerange_Fix parse_fix(const char *line, ssize_t length, const char *path, size_t number) {
  homerange_Fix fix;
  const char *start = line;
  while (isspace((unsigned char)*start)) start++;
  char *end;
  double time = strtod(start, &end);
  bool is_decimal = end > start && end <= start + strspn(start, "+-.0123456789eE");
  int rest;
  if (!is_decimal || sscanf(end, " ,%lf ,%lf ,%lf%n", &fix.x, &fix.y, &fix.accuracy, &rest) != 3 ||
      !is_blank_from(line, length, (size_t)(end - line + rest)))
    quit("%s: line %zu isn't four numbers", path, number);
  if (!is_whole(start, end)) quit("%s: line %zu's time isn't a whole number of seconds", path, number);

  // A float holds every time that the library accepts. One that's too large to convert stays too large.
  fix.time = fabs(time) < 0x1p63 ? (int64_t)time : INT64_MAX;
  return fix;
}

static Record read_record(const char *path) {
  static const char header[] = "time,x,y,accuracy";
  FILE *file = open_input(path);
  char *line = NULL;
  size_t line_capacity = 0, count = 0, capacity = 0;
  ssize_t length = read_line(&line, &line_capacity, file);
  if (length < 0 || strncmp(line, header, strlen(header)) != 0 || !is_blank_from(line, length, strlen(header)))
    quit("%s: the first line has to be %s", path, header);

  homerange_Fix *fixes = NULL;
  size_t *lines = NULL;
  for (size_t number = 2; (length = read_line(&line, &line_capacity, file)) >= 0; number++) {
    if (is_blank_from(line, length, 0)) continue;
    if (count == capacity) {
      capacity = 2 * capacity + 1024;
      fixes = resize(fixes, capacity, sizeof *fixes);
      lines = resize(lines, capacity, sizeof *lines);
    }

    lines[count] = number;
    fixes[count++] = parse_fix(line, length, path, number);
  }

  if (ferror(file)) quit("%s: %s", path, strerror(errno));
  free(line);
  fclose(file);
  return (Record){{fixes, count}, lines};
}

static void free_record(Record record) {
  free((void *)record.fixes.data);
  free(record.lines);
}
