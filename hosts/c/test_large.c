// Maps ten years of fixes, three hours apart, on a 90 km square of 30 m cells, and prints the time
// that each call takes. Then marks the steps and the leaps of a million fixes.
#include <math.h>
#include <time.h>

#include "expect.h"
#include "homerange.h"

enum { FIXES = 10 * 365 * 8, INTERVAL = 3 * 3600, SIDE = 3000, CELLS = SIDE * SIDE };
static const double VARIANCE = 10, ACCURACY = 10;

// Ten years of an animal's fixes, and the terrain that it walked on.
typedef struct {
  homerange_FixSlice record;
  int64_t seconds, gap_seconds;
  homerange_Grid grid;
} Walk;

// The tests that fill a time grid each overwrite this one.
static int64_t cells[CELLS];

static double normal(void) { return sqrt(-2 * log(1 - drand48())) * cos(2 * M_PI * drand48()); }

static void report(const char *call) {
  static clock_t last;
  printf("%s: %.2f s\n", call, (double)(clock() - last) / CLOCKS_PER_SEC);
  last = clock();
}

// The walk is drawn gently back to the middle, and misses a day of fixes now and then.
static Walk make_walk(void) {
  static homerange_Fix fixes[FIXES];
  srand48(1);
  double x = 0, y = 0, step = sqrt(VARIANCE * INTERVAL);
  int64_t time = 0, gap_seconds = 0;
  for (int at = 0; at < FIXES; at++) {
    bool is_gap = at % 500 == 499;
    time += is_gap ? 86400 : INTERVAL;
    gap_seconds += is_gap ? 86400 : 0;
    x = 0.9998 * x + step * normal();
    y = 0.9998 * y + step * normal();
    fixes[at] = (homerange_Fix){.time = time, .x = x + ACCURACY * normal(), .y = y + ACCURACY * normal(), .accuracy = ACCURACY};
  }

  static uint8_t impassable[CELLS];
  for (int cell = 0; cell < CELLS; cell++) impassable[cell] = cell / SIDE % 100 < 20 && cell % SIDE % 100 < 20;
  homerange_Grid grid = {
      .west = -45000, .north = 45000, .cell_size = 30, .columns = SIDE, .rows = SIDE, .impassable = {impassable, CELLS}};
  report("setting up");
  return (Walk){.record = {fixes, FIXES}, .seconds = time - fixes[0].time, .gap_seconds = gap_seconds, .grid = grid};
}

static void test_just_the_failed_fixes_are_wild(const Walk *walk) {
  static homerange_Fix download[FIXES];
  static uint8_t marks[FIXES];
  for (int at = 0; at < FIXES; at++) download[at] = walk->record.data[at];
  for (int at = 0; at < FIXES; at += 1000) download[at].y = -4830000;
  homerange_IntOrProblem wild =
      homerange_mark_wild_fixes((homerange_FixSlice){download, FIXES}, 3000, (homerange_MutableBytes){marks, FIXES});
  report("mark_wild_fixes");
  EXPECT(wild.kind == homerange_IntOrProblem_ok && wild.ok == 30);
  for (int at = 0; at < FIXES; at++) EXPECT(marks[at] == (at % 1000 == 0));
}

// `total` is the time that the grid should hold, in microseconds.
static void expect_nested_ranges(homerange_IntSlice times, int64_t total, homerange_Bytes impassable) {
  static uint8_t inner[CELLS], outer[CELLS];
  homerange_CoverageOrProblem core = homerange_fill_range_mask(times, 50, (homerange_MutableBytes){inner, CELLS});
  homerange_CoverageOrProblem home = homerange_fill_range_mask(times, 95, (homerange_MutableBytes){outer, CELLS});
  report("fill_range_mask, twice");
  EXPECT(core.kind == homerange_CoverageOrProblem_ok && home.kind == homerange_CoverageOrProblem_ok);
  EXPECT(fabs((double)home.ok.microseconds / (double)total - 0.95) < 1e-5);
  for (int cell = 0; cell < CELLS; cell++) {
    EXPECT(inner[cell] <= outer[cell]);
    EXPECT(!impassable.data[cell] || outer[cell] == 0);
  }
}

static void test_the_whole_walk_is_mapped(const Walk *walk) {
  homerange_MotionOrProblem motion = homerange_estimate_motion(walk->record, INTERVAL);
  report("estimate_motion");
  EXPECT(motion.kind == homerange_MotionOrProblem_ok && fabs(motion.ok.variance / VARIANCE - 1) < 0.03);

  homerange_LedgerOrProblem filled =
      homerange_fill_time_grid(walk->record, INTERVAL, motion.ok.variance, &walk->grid, (homerange_MutableIntSlice){cells, CELLS});
  report("fill_time_grid");
  EXPECT(filled.kind == homerange_LedgerOrProblem_ok && filled.ok.gap_seconds == walk->gap_seconds);
  EXPECT(filled.ok.used_seconds + filled.ok.omitted_seconds == walk->seconds);
  EXPECT(filled.ok.used_seconds > 0.9 * filled.ok.record_seconds);

  int64_t total = 0;
  for (int cell = 0; cell < CELLS; cell++) {
    total += cells[cell];
    EXPECT(!walk->grid.impassable.data[cell] || cells[cell] == 0);
  }

  EXPECT(total == filled.ok.used_seconds * homerange_microseconds_per_second);
  expect_nested_ranges((homerange_IntSlice){cells, CELLS}, total, walk->grid.impassable);
}

// The faster part of the walk is taken for travel.
static void test_each_kind_is_mapped_by_itself(const Walk *walk) {
  static uint8_t marks[FIXES - 1];
  homerange_TallyOrProblem tally = homerange_mark_steps(walk->record, INTERVAL, 150, 0, (homerange_MutableBytes){marks, FIXES - 1});
  EXPECT(tally.kind == homerange_TallyOrProblem_ok && tally.ok.journeys > 1000 && tally.ok.gap_seconds == walk->gap_seconds);
  for (int kind = homerange_staying; kind <= homerange_travelling; kind++) {
    homerange_Bytes kinds = {marks, FIXES - 1};
    homerange_MotionOrProblem motion = homerange_estimate_motion_of_kind(walk->record, INTERVAL, kinds, kind);
    EXPECT(motion.kind == homerange_MotionOrProblem_ok && (motion.ok.variance > VARIANCE) == (kind == homerange_travelling));
    homerange_LedgerOrProblem filled = homerange_fill_time_grid_of_kind(
        walk->record, INTERVAL, kinds, kind, motion.ok.variance, &walk->grid, (homerange_MutableIntSlice){cells, CELLS});
    report(kind == homerange_staying ? "the staying variance and grid" : "the travelling variance and grid");
    EXPECT(filled.kind == homerange_LedgerOrProblem_ok && filled.ok.used_seconds + filled.ok.omitted_seconds == walk->seconds);
    EXPECT(filled.ok.other_kind_seconds == (kind == homerange_staying ? tally.ok.travelling_seconds : tally.ok.staying_seconds));
  }
}

// The fixes go east at exactly 1000 m an hour, so at that pace every step needs exact arithmetic.
static void test_a_million_fixes_are_marked(void) {
  enum { STEPS = 999999 };
  static homerange_Fix walk[STEPS + 1];
  static uint8_t kinds[STEPS];
  for (int at = 0; at <= STEPS; at++) walk[at] = (homerange_Fix){.time = 3600LL * at, .x = 1000.0 * at, .y = 0, .accuracy = 10};
  for (int pace = 999; pace <= 1000; pace++) {
    clock_t start = clock();
    homerange_TallyOrProblem tally = homerange_mark_steps((homerange_FixSlice){walk, STEPS + 1}, 3600, pace, INT64_MAX,
                                                          (homerange_MutableBytes){kinds, STEPS});
    EXPECT(clock() - start < 10 * CLOCKS_PER_SEC);
    report(pace == 1000 ? "mark_steps, at exactly the pace" : "mark_steps");
    EXPECT(tally.kind == homerange_TallyOrProblem_ok && tally.ok.journeys == (pace < 1000));
    for (int at = 0; at < STEPS; at++) EXPECT(kinds[at] == (pace < 1000 ? homerange_travelling : homerange_staying));

    homerange_IntOrProblem leaps =
        homerange_mark_leaps((homerange_FixSlice){walk, STEPS + 1}, 999, pace, (homerange_MutableBytes){kinds, STEPS});
    report(pace == 1000 ? "mark_leaps, at exactly the pace" : "mark_leaps");
    EXPECT(leaps.kind == homerange_IntOrProblem_ok && leaps.ok == (pace < 1000 ? STEPS : 0));
  }
}

int main(void) {
  Walk walk = make_walk();
  test_just_the_failed_fixes_are_wild(&walk);
  test_the_whole_walk_is_mapped(&walk);
  test_each_kind_is_mapped_by_itself(&walk);
  test_a_million_fixes_are_marked();
}
