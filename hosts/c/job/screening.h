// Keeps wild fixes and leaps out of the map, by skipping the fixes or by ending the job.
#pragma once
#include "options.h"
#include "record.h"

enum { LEAP_KM_AN_HOUR = 50 };

// A file's fixes, parted into those to be mapped and those that --skip-wild left out. Both keep
// their order and their lines.
typedef struct {
  Record kept, skipped;
} Screened;

static bool has_skipped_any(const Screened *screened) { return screened->skipped.fixes.size > 0; }

// Fills in a mark for each fix, and returns how many are wild.
static size_t mark_wild(homerange_FixSlice fixes, double distance, homerange_MutableBytes marks) {
  homerange_IntOrProblem wild = homerange_mark_wild_fixes(fixes, distance, marks);
  if (wild.kind == homerange_IntOrProblem_failed) quit_with(&wild.failed);
  return (size_t)wild.ok;
}

// Moves the wild fixes out of a record, and returns them.
static Record take_wild(Record *record, double distance) {
  homerange_MutableBytes marks = allocate_bytes(record->fixes.size);
  size_t count = mark_wild(record->fixes, distance, marks), kept = 0, taken = 0;
  homerange_Fix *fixes = (homerange_Fix *)record->fixes.data, *wild = allocate(count, sizeof *wild);
  size_t *wild_lines = allocate(count, sizeof *wild_lines);
  for (size_t at = 0; at < marks.size; at++) {
    if (marks.data[at]) {
      wild_lines[taken] = record->lines[at];
      wild[taken++] = fixes[at];
    } else {
      record->lines[kept] = record->lines[at];
      fixes[kept++] = fixes[at];
    }
  }

  free(marks.data);
  record->fixes.size = kept;
  return (Record){{wild, taken}, wild_lines};
}

static void quit_if_wild(const Screened *screened, const Options *options) {
  Record record = screened->kept;
  homerange_MutableBytes marks = allocate_bytes(record.fixes.size);
  size_t wild = mark_wild(record.fixes, options->wild_distance, marks);
  const char *among = has_skipped_any(screened) ? " among those that --skip-wild leaves" : "";
  for (size_t at = 0; at < marks.size; at++)
    if (marks.data[at]) fprintf(stderr, "map_elk: %s: line %zu is a wild fix%s\n", options->fixes_path, record.lines[at], among);
  if (wild > 0)
    quit("a fix is wild if it's further than %.15g m from the middle of the five around it; "
         "the fifth argument changes that distance%s", options->wild_distance, not_counting_options(options));
  free(marks.data);
}

static void quit_if_leaping(const Screened *screened, const Options *options) {
  Record record = screened->kept;
  homerange_MutableBytes marks = allocate_bytes(step_count(record.fixes));
  homerange_IntOrProblem leaps = homerange_mark_leaps(record.fixes, options->wild_distance, 1000.0 * LEAP_KM_AN_HOUR, marks);
  if (leaps.kind == homerange_IntOrProblem_failed) quit_with(&leaps.failed);
  const char *among = has_skipped_any(screened) ? " among the fixes that --skip-wild leaves" : "";
  for (size_t at = 0; at < marks.size; at++)
    if (marks.data[at])
      fprintf(stderr, "map_elk: %s: lines %zu and %zu are a leap%s\n", options->fixes_path, record.lines[at],
              record.lines[at + 1], among);
  if (leaps.ok > 0)
    quit("two fixes in a row are a leap if the straight line between them is both longer than %.15g m and "
         "faster than %d km an hour", options->wild_distance, LEAP_KM_AN_HOUR);
  free(marks.data);
}

// Takes over the record's memory. The caller frees both parts.
static Screened screen(Record record, const Options *options) {
  Screened screened = {.kept = record};
  if (options->skips_wild) screened.skipped = take_wild(&screened.kept, options->wild_distance);

  // The fixes that are left are screened too, since one wild fix can hide behind others.
  quit_if_wild(&screened, options);
  quit_if_leaping(&screened, options);
  return screened;
}
