// Tests the library through its header, as the mapping job sees it.
#include <math.h>
#include <stdio.h>
#include <stdlib.h>
#include <string.h>

#include "homerange.h"

#define COUNT(array) (sizeof(array) / sizeof((array)[0]))
#define EXPECT(condition)                                                \
  do {                                                                   \
    if (!(condition)) {                                                  \
      fprintf(stderr, "%s:%d: not %s\n", __FILE__, __LINE__, #condition); \
      exit(1);                                                           \
    }                                                                    \
  } while (0)

static void test_a_bad_fix_is_named(void) {
  homerange_Fix fixes[] = {
      {.time = 0, .x = 0, .y = 0, .accuracy = 10},
      {.time = 3600, .x = NAN, .y = 0, .accuracy = 10},
  };
  homerange_NothingOrProblem checked = homerange_check_fixes((homerange_FixSlice){fixes, COUNT(fixes)});
  EXPECT(checked.kind == homerange_NothingOrProblem_failed);
  EXPECT(checked.failed.kind == homerange_Problem_bad_position && checked.failed.bad_position == 1);

  const char *expected = "the position of fix 1 isn't within 1e9 metres of 0 on each axis";
  homerange_Text message = homerange_describe(&checked.failed);
  EXPECT(message.size == strlen(expected) && memcmp(message.data, expected, message.size) == 0);
  homerange_drop_Text(&message);
}

static void test_motion_is_estimated(void) {
  homerange_Fix fixes[] = {
      {.time = 0, .x = 0, .y = 0, .accuracy = 10},
      {.time = 200, .x = 100, .y = 50, .accuracy = 10},
      {.time = 400, .x = 200, .y = 0, .accuracy = 10},
  };
  homerange_FixSlice record = {fixes, COUNT(fixes)};
  homerange_MotionOrProblem motion = homerange_estimate_motion(record, 200);
  EXPECT(motion.kind == homerange_MotionOrProblem_ok);
  EXPECT(fabs(motion.ok.variance - 11) < 1e-9 && motion.ok.withheld_fixes == 1);

  motion = homerange_estimate_motion(record, -1);
  EXPECT(motion.kind == homerange_MotionOrProblem_failed && motion.failed.kind == homerange_Problem_negative_gap);
}

int main(void) {
  test_a_bad_fix_is_named();
  test_motion_is_estimated();
  puts("The C tests passed.");
}
