// Has the library map a record, either whole or by kind of step, without reporting or writing it.
#pragma once
#include "options.h"
#include "record.h"

enum { CORE_PERCENT = 50, HOME_PERCENT = 95, OUTER_PERCENT = 99 };

typedef struct {
  homerange_Motion motion;
  // A kind of step with no fix to withhold borrows the whole record's motion.
  bool is_borrowed;
} Estimate;

// The steps that are mapped with one variance: all of them, or those of one kind.
typedef struct {
  // The report's name for that variance.
  const char *name;
  Estimate estimate;
  // These are set by fill_layer.
  homerange_IntSlice times;
  homerange_Ledger ledger;
} Layer;

typedef struct {
  homerange_FixSlice fixes;
  int64_t max_gap;
  const homerange_Grid *grid;
  // A map by kind has a mark for each step, and a layer at each kind's number. Any other has no
  // marks, and one layer, at WHOLE.
  bool is_by_kind;
  homerange_Bytes marks;
  Layer layers[2];
} Map;

enum { WHOLE = 0 };

static int layer_count(const Map *map) { return map->is_by_kind ? 2 : 1; }

static homerange_Bytes mark_steps(const Map *map, double pace, int64_t margin) {
  homerange_MutableBytes marks = allocate_bytes(step_count(map->fixes));
  homerange_TallyOrProblem tally = homerange_mark_steps(map->fixes, map->max_gap, pace, margin, marks);
  if (tally.kind == homerange_TallyOrProblem_failed) quit_with(&tally.failed);
  return (homerange_Bytes){marks.data, marks.size};
}

static homerange_Motion whole_motion(const Map *map) {
  homerange_MotionOrProblem motion = homerange_estimate_motion(map->fixes, map->max_gap);
  if (motion.kind == homerange_MotionOrProblem_failed) quit_with(&motion.failed);
  return motion.ok;
}

static Estimate estimate_kind(const Map *map, int kind) {
  homerange_MotionOrProblem motion = homerange_estimate_motion_of_kind(map->fixes, map->max_gap, map->marks, kind);
  if (motion.kind == homerange_MotionOrProblem_ok) return (Estimate){.motion = motion.ok};
  if (motion.failed.kind != homerange_Problem_too_few_of_kind) quit_with(&motion.failed);
  return (Estimate){.motion = whole_motion(map), .is_borrowed = true};
}

// Begins a map, whose layers have their variances but are still to be filled.
static Map estimate_map(homerange_FixSlice fixes, const homerange_Grid *grid, const Options *options) {
  Map map = {.fixes = fixes, .max_gap = options->max_gap, .grid = grid, .is_by_kind = options->has_travel};
  if (map.is_by_kind) {
    map.marks = mark_steps(&map, options->pace, options->margin);
    map.layers[homerange_staying] = (Layer){.name = "staying", .estimate = estimate_kind(&map, homerange_staying)};
    map.layers[homerange_travelling] = (Layer){.name = "travelling", .estimate = estimate_kind(&map, homerange_travelling)};
  } else {
    map.layers[WHOLE] = (Layer){.name = "motion", .estimate = {.motion = whole_motion(&map)}};
  }

  return map;
}

static void fill_layer(Map *map, int layer) {
  size_t cells = map->grid->impassable.size;
  homerange_MutableIntSlice times = {allocate(cells, sizeof(int64_t)), cells};
  double variance = map->layers[layer].estimate.motion.variance;
  homerange_LedgerOrProblem filled =
      map->is_by_kind ? homerange_fill_time_grid_of_kind(map->fixes, map->max_gap, map->marks, layer, variance, map->grid, times)
                      : homerange_fill_time_grid(map->fixes, map->max_gap, variance, map->grid, times);
  if (filled.kind == homerange_LedgerOrProblem_failed) quit_with(&filled.failed);
  map->layers[layer].times = (homerange_IntSlice){times.data, cells};
  map->layers[layer].ledger = filled.ok;
}

static void free_map(Map *map) {
  for (int layer = 0; layer < layer_count(map); layer++) free((void *)map->layers[layer].times.data);
  free((void *)map->marks.data);
}

static homerange_Ledger total_ledger(const Map *map) {
  if (!map->is_by_kind) return map->layers[WHOLE].ledger;

  // Each kind's ledger has all of the gaps, and omits the other kind's time.
  homerange_Ledger staying = map->layers[homerange_staying].ledger, travelling = map->layers[homerange_travelling].ledger;
  int64_t used = staying.used_seconds + travelling.used_seconds;
  return (homerange_Ledger){.record_seconds = staying.record_seconds,
                            .used_seconds = used,
                            .omitted_seconds = staying.record_seconds - used,
                            .gap_seconds = staying.gap_seconds,
                            .off_grid_seconds = staying.off_grid_seconds + travelling.off_grid_seconds,
                            .blocked_seconds = staying.blocked_seconds + travelling.blocked_seconds};
}

// Adds up the two layers of a map by kind, in a new grid that the caller frees.
static int64_t *times_of_both_kinds(const Map *map) {
  homerange_IntSlice staying = map->layers[homerange_staying].times, travelling = map->layers[homerange_travelling].times;
  int64_t *both = allocate(staying.size, sizeof *both);
  for (size_t cell = 0; cell < staying.size; cell++) both[cell] = staying.data[cell] + travelling.data[cell];
  return both;
}

static homerange_Coverage coverage_or_quit(homerange_CoverageOrProblem marked) {
  if (marked.kind == homerange_CoverageOrProblem_failed) quit_with(&marked.failed);
  return marked.ok;
}

// The time that the core and the home range are drawn from.
static homerange_IntSlice range_times(const Map *map) { return map->layers[map->is_by_kind ? homerange_staying : WHOLE].times; }

static homerange_Coverage mark_core(const Map *map, homerange_MutableBytes mask) {
  return coverage_or_quit(homerange_fill_range_mask(range_times(map), CORE_PERCENT, mask));
}

static homerange_Coverage mark_home(const Map *map, homerange_MutableBytes mask) {
  return coverage_or_quit(homerange_fill_range_mask(range_times(map), HOME_PERCENT, mask));
}

static homerange_Coverage mark_corridors(const Map *map, homerange_MutableBytes mask) {
  return coverage_or_quit(map->is_by_kind
                              ? homerange_fill_range_mask(map->layers[homerange_travelling].times, OUTER_PERCENT, mask)
                              : homerange_fill_corridor_mask(map->layers[WHOLE].times, CORE_PERCENT, OUTER_PERCENT, mask));
}
