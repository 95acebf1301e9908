// Tests the library through its header, as the mapping job sees it.
#include <math.h>
#include <stdio.h>
#include <stdlib.h>
#include <string.h>

#include "expect.h"
#include "homerange.h"

#define COUNT(array) (sizeof(array) / sizeof((array)[0]))

static void test_a_bad_fix_is_named(void) {
  homerange_Fix fixes[] = {
      {.time = 0, .x = 0, .y = 0, .accuracy = 10},
      {.time = 3600, .x = NAN, .y = 0, .accuracy = 10},
  };
  homerange_NothingOrProblem checked = homerange_check_fixes((homerange_FixSlice){fixes, COUNT(fixes)});
  EXPECT(checked.kind == homerange_NothingOrProblem_failed);
  EXPECT(checked.failed.kind == homerange_Problem_bad_position && checked.failed.bad_position == 1);

  const char *expected = "the position of fix 1 isn't within 1e9 metres of 0 on each axis";
  homerange_Text message = homerange_describe(&checked.failed);
  EXPECT(message.size == strlen(expected) && memcmp(message.data, expected, message.size) == 0);
  homerange_drop_Text(&message);
}

static void test_a_wild_fix_is_marked(void) {
  homerange_Fix fixes[5];
  for (int at = 0; at < 5; at++) fixes[at] = (homerange_Fix){.time = at, .x = at == 3 ? 5000 : 0, .y = 0, .accuracy = 10};
  homerange_FixSlice record = {fixes, COUNT(fixes)};
  uint8_t marks[5] = {9, 9, 9, 9, 9};
  homerange_IntOrProblem wild = homerange_mark_wild_fixes(record, 3000, (homerange_MutableBytes){marks, 4});
  EXPECT(wild.kind == homerange_IntOrProblem_failed && wild.failed.kind == homerange_Problem_wrong_mark_count);
  EXPECT(memcmp(marks, "\11\11\11\11\11", 5) == 0);

  wild = homerange_mark_wild_fixes(record, 3000, (homerange_MutableBytes){marks, 5});
  EXPECT(wild.kind == homerange_IntOrProblem_ok && wild.ok == 1 && memcmp(marks, "\0\0\0\1\0", 5) == 0);
}

static void test_motion_is_estimated(void) {
  homerange_Fix fixes[] = {
      {.time = 0, .x = 0, .y = 0, .accuracy = 10},
      {.time = 200, .x = 100, .y = 50, .accuracy = 10},
      {.time = 400, .x = 200, .y = 0, .accuracy = 10},
  };
  homerange_FixSlice record = {fixes, COUNT(fixes)};
  homerange_MotionOrProblem motion = homerange_estimate_motion(record, 200);
  EXPECT(motion.kind == homerange_MotionOrProblem_ok);
  EXPECT(fabs(motion.ok.variance - 11) < 1e-9 && motion.ok.withheld_fixes == 1);

  motion = homerange_estimate_motion(record, -1);
  EXPECT(motion.kind == homerange_MotionOrProblem_failed && motion.failed.kind == homerange_Problem_negative_gap);
}

static void test_the_time_grid_is_filled(void) {
  // An hour on the corner that four cells share, and then a day with no fix.
  homerange_Fix fixes[] = {
      {.time = 0, .x = 100, .y = 100, .accuracy = 5},
      {.time = 3600, .x = 100, .y = 100, .accuracy = 5},
      {.time = 90000, .x = 250, .y = 150, .accuracy = 5},
  };
  homerange_FixSlice record = {fixes, COUNT(fixes)};
  uint8_t impassable[6] = {0, 1, 0, 0, 0, 0};
  homerange_Grid grid = {
      .west = 0, .north = 200, .cell_size = 100, .columns = 3, .rows = 2, .impassable = {impassable, 6}};
  int64_t cells[6] = {-1, -1, -1, -1, -1, -1};

  homerange_LedgerOrProblem filled = homerange_fill_time_grid(record, 7200, 0.1, &grid, (homerange_MutableIntSlice){cells, 5});
  EXPECT(filled.kind == homerange_LedgerOrProblem_failed && filled.failed.kind == homerange_Problem_wrong_size);
  EXPECT(cells[0] == -1);

  filled = homerange_fill_time_grid(record, 7200, 0.1, &grid, (homerange_MutableIntSlice){cells, 6});
  EXPECT(filled.kind == homerange_LedgerOrProblem_ok);
  EXPECT(filled.ok.used_seconds == 3600 && filled.ok.omitted_seconds == 86400 && filled.ok.record_seconds == 90000);
  EXPECT(cells[1] == 0 && cells[2] == 0 && cells[5] == 0);
  EXPECT(cells[0] + cells[3] + cells[4] == 3600LL * homerange_microseconds_per_second);
  EXPECT(llabs(cells[0] - cells[3]) <= 2 && llabs(cells[0] - cells[4]) <= 2);
}

static void test_each_kind_of_step_is_mapped(void) {
  homerange_Fix fixes[6];
  for (int at = 0; at < 6; at++)
    fixes[at] = (homerange_Fix){.time = 3600 * at + (at >= 3), .x = 1000 * at, .y = 0, .accuracy = 10};
  homerange_FixSlice record = {fixes, COUNT(fixes)};
  uint8_t marks[5], impassable[1] = {0};
  homerange_TallyOrProblem tally = homerange_mark_steps(record, 3600, 500, 86400, (homerange_MutableBytes){marks, 5});
  EXPECT(tally.kind == homerange_TallyOrProblem_ok && memcmp(marks, "\1\1\2\1\1", 5) == 0);
  EXPECT(tally.ok.journeys == 2 && tally.ok.travelling_seconds == 14400 && tally.ok.gap_seconds == 3601);

  marks[0] = homerange_staying;
  homerange_Bytes changed = {marks, 5};
  homerange_MotionOrProblem motion = homerange_estimate_motion_of_kind(record, 3600, changed, homerange_travelling);
  EXPECT(motion.kind == homerange_MotionOrProblem_ok && motion.ok.withheld_fixes == 1);

  homerange_Grid grid = {
      .west = -1e5, .north = 1e5, .cell_size = 205000, .columns = 1, .rows = 1, .impassable = {impassable, 1}};
  int64_t cell = -1;
  homerange_MutableIntSlice cells = {&cell, 1};
  homerange_LedgerOrProblem filled = homerange_fill_time_grid_of_kind(record, 3600, changed, homerange_gap, 1, &grid, cells);
  EXPECT(filled.kind == homerange_LedgerOrProblem_failed && filled.failed.kind == homerange_Problem_bad_kind && cell == -1);

  filled = homerange_fill_time_grid_of_kind(record, 3600, changed, homerange_travelling, 1, &grid, cells);
  EXPECT(filled.kind == homerange_LedgerOrProblem_ok && cell == 10800LL * homerange_microseconds_per_second);
  EXPECT(filled.ok.omitted_seconds == 7201 && filled.ok.other_kind_seconds == 3600);

  marks[3] = 3;
  motion = homerange_estimate_motion_of_kind(record, 3600, changed, homerange_travelling);
  EXPECT(motion.kind == homerange_MotionOrProblem_failed);
  EXPECT(motion.failed.kind == homerange_Problem_bad_mark && motion.failed.bad_mark == 3);
}

static void test_ranges_are_nested(void) {
  int64_t cells[5] = {30, 0, 50, 4, 16};
  homerange_IntSlice times = {cells, 5};
  uint8_t core[5], home[5];
  homerange_CoverageOrProblem marked = homerange_fill_range_mask(times, 50, (homerange_MutableBytes){core, 5});
  EXPECT(marked.kind == homerange_CoverageOrProblem_ok && memcmp(core, "\0\0\1\0\0", 5) == 0);

  marked = homerange_fill_range_mask(times, 95, (homerange_MutableBytes){home, 5});
  EXPECT(marked.kind == homerange_CoverageOrProblem_ok && memcmp(home, "\1\0\1\0\1", 5) == 0);
  EXPECT(marked.ok.cells == 3 && marked.ok.microseconds == 96);
}

static void test_a_corridor_is_measured(void) {
  int64_t cells[5] = {30, 0, 50, 4, 16};
  uint8_t corridor[5];
  homerange_CoverageOrProblem marked =
      homerange_fill_corridor_mask((homerange_IntSlice){cells, 5}, 50, 95, (homerange_MutableBytes){corridor, 5});
  EXPECT(marked.kind == homerange_CoverageOrProblem_ok && memcmp(corridor, "\1\0\0\0\1", 5) == 0);
  EXPECT(marked.ok.cells == 2 && marked.ok.microseconds == 46);
}

int main(void) {
  test_a_bad_fix_is_named();
  test_a_wild_fix_is_marked();
  test_motion_is_estimated();
  test_the_time_grid_is_filled();
  test_each_kind_of_step_is_mapped();
  test_ranges_are_nested();
  test_a_corridor_is_measured();
  puts("The C tests passed.");
}
