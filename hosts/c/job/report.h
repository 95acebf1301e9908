// Prints the lines of the report, and the warning that may follow it.
#pragma once
#include <inttypes.h>
#include <math.h>

#include "map.h"
#include "record.h"
#include "terrain.h"

static void print_skipped(Record skipped) {
  for (size_t at = 0; at < skipped.fixes.size; at++)
    printf("skipped: line %zu, time %" PRId64 "\n", skipped.lines[at], skipped.fixes.data[at].time);
}

static void print_variance(const Layer *layer) {
  printf("%s variance: %.2f m2/s, ", layer->name, layer->estimate.motion.variance);
  if (layer->estimate.is_borrowed) puts("borrowed from the whole record");
  else printf("from %" PRId64 " withheld fixes\n", layer->estimate.motion.withheld_fixes);
}

static void print_ledger(homerange_Ledger ledger) {
  printf("seconds: %" PRId64 " recorded, %" PRId64 " used, %" PRId64 " omitted", ledger.record_seconds,
         ledger.used_seconds, ledger.omitted_seconds);
  printf(" (%" PRId64 " in gaps, %" PRId64 " off the grid, %" PRId64 " blocked)\n", ledger.gap_seconds,
         ledger.off_grid_seconds, ledger.blocked_seconds);
}

static void print_journeys(homerange_FixSlice fixes, homerange_Bytes marks) {
  for (size_t at = 0; at < marks.size; at++) {
    if (marks.data[at] != homerange_travelling) continue;
    homerange_Fix first = fixes.data[at];
    while (at + 1 < marks.size && marks.data[at + 1] == homerange_travelling) at++;
    homerange_Fix last = fixes.data[at + 1];
    printf("journey: %" PRId64 " to %" PRId64 ", %.1f hours, %.2f km\n", first.time, last.time,
           (double)(last.time - first.time) / 3600, hypot(last.x - first.x, last.y - first.y) / 1000);
  }
}

static void print_travel(const Map *map) {
  printf("used: %" PRId64 " staying, %" PRId64 " travelling\n", map->layers[homerange_staying].ledger.used_seconds,
         map->layers[homerange_travelling].ledger.used_seconds);
  print_journeys(map->fixes, map->marks);
}

static void print_coverage(const char *name, homerange_Coverage coverage, const homerange_Grid *grid) {
  printf("%s: %.2f km2, %.1f hours\n", name, (double)coverage.cells * grid->cell_size * grid->cell_size / 1e6,
         (double)coverage.microseconds / homerange_microseconds_per_second / 3600);
}

static void warn_of_impassable_cells(Record record, const homerange_Grid *grid) {
  size_t count = 0, first_line = 0;
  for (size_t at = 0; at < record.fixes.size; at++)
    if (is_on_impassable_cell(record.fixes.data[at], grid) && count++ == 0) first_line = record.lines[at];
  if (count > 0)
    fprintf(stderr, "map_elk: warning: fixes on impassable cells: %zu of %zu, first on line %zu\n", count,
            record.fixes.size, first_line);
}
