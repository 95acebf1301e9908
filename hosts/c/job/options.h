// Reads the command line.
#pragma once
#include <inttypes.h>
#include <string.h>

#include "quit.h"

enum { DEFAULT_WILD_METRES = 3000 };

typedef struct {
  const char *fixes_path, *terrain_path, *prefix;
  int64_t max_gap;
  double wild_distance;
  bool skips_wild;
  // The pace and the margin are only set with --travel.
  bool has_travel;
  double pace;
  int64_t margin;
} Options;

// The arguments that haven't been read yet.
typedef struct {
  char **next, **end;
} Arguments;

__attribute__((noreturn)) static void quit_with_usage(void) {
  quit("usage: map_elk [--skip-wild] [--travel METRES_AN_HOUR MARGIN_SECONDS] "
       "FIXES.csv TERRAIN.asc MAX_GAP_SECONDS OUTPUT_PREFIX [WILD_DISTANCE_METRES]");
}

static bool has_more(const Arguments *rest) { return rest->next < rest->end; }

static const char *take_text(Arguments *rest) {
  if (!has_more(rest)) quit_with_usage();
  return *rest->next++;
}

static double take_number(Arguments *rest) {
  const char *text = take_text(rest);
  char *end;
  double number = strtod(text, &end);
  if (end == text || *end != '\0') quit_with_usage();
  return number;
}

static int64_t take_seconds(Arguments *rest) {
  int64_t seconds;
  char extra;
  if (sscanf(take_text(rest), "%" SCNd64 "%c", &seconds, &extra) != 1) quit_with_usage();
  return seconds;
}

// Takes the next argument if it's the named option, which may only be given once.
static bool take_option(Arguments *rest, const char *name, bool *is_given) {
  if (!has_more(rest) || strcmp(*rest->next, name) != 0) return false;
  if (*is_given) quit_with_usage();
  *is_given = true;
  rest->next++;
  return true;
}

static Options read_options(int count, char **arguments) {
  Arguments rest = {arguments + 1, arguments + count};
  Options options = {0};
  for (;;) {
    if (take_option(&rest, "--skip-wild", &options.skips_wild)) continue;
    if (!take_option(&rest, "--travel", &options.has_travel)) break;
    options.pace = take_number(&rest);
    options.margin = take_seconds(&rest);
  }

  options.fixes_path = take_text(&rest);
  options.terrain_path = take_text(&rest);
  options.max_gap = take_seconds(&rest);
  options.prefix = take_text(&rest);
  options.wild_distance = has_more(&rest) ? take_number(&rest) : DEFAULT_WILD_METRES;
  if (has_more(&rest)) quit_with_usage();
  return options;
}

// Ends a sentence that names an argument by its position, which the options have shifted.
static const char *not_counting_options(const Options *options) {
  if (options->skips_wild) return ", not counting the options";
  return options->has_travel ? ", not counting --travel and its numbers" : "";
}
