# homerange

A library for C that spreads an animal's time between collar fixes over a grid with Brownian bridges, and then outlines its core range, home range and travel corridors. It's written in Stet. NOTES.md has the open questions and the finer rules.

## Try it
hosts/c/map_elk.c is a small mapping job. The sample is a made-up elk that walks round a lake.

```sh
stet build --lib c homerange.stet -o dist/c
cc -O2 -iquote dist/c hosts/c/map_elk.c dist/c/homerange_rt.c dist/c/libhomerange.a -pthread -lm -o dist/map_elk
dist/map_elk sample/elk.csv sample/terrain.asc 28800 dist/elk
```
```text
motion variance: 2.89 m2/s, from 70 withheld fixes
seconds: 864000 recorded, 788400 used, 75600 omitted (75600 in gaps, 0 off the grid, 0 blocked)
core: 0.41 km2, 110.5 hours
home: 1.99 km2, 208.1 hours
corridors: 2.60 km2, 106.4 hours
```
28800 is the allowed gap in seconds. The job writes four ESRI ASCII rasters: dist/elk-seconds.asc, and the masks elk-core.asc (50%), elk-home.asc (95%) and elk-corridors.asc (99% without the core). To ship the library, write `release` in place of `build`.

## Call it
dist/c/homerange.h describes each function and field. Every name begins with `homerange_`.

| Function | What it does |
|-|-|
| `estimate_motion` | Estimates the motion variance, by predicting withheld fixes from their neighbours |
| `fill_time_grid` | Fills your grid with microseconds in each cell, and returns the used and omitted seconds |
| `fill_range_mask` | Marks the busiest cells that hold a whole percentage of the time |
| `fill_corridor_mask` | Marks the cells that are in an outer range but not in the core |
| `check_fixes` | Checks a record, without mapping it |
| `describe` | Turns a refusal into a sentence, which you free with `drop_Text` |

```c
#include <stdio.h>
#include "homerange.h"

int main(void) {
  homerange_Fix fixes[] = {
      {.time = 0, .x = 150, .y = 250, .accuracy = 10},
      {.time = 7200, .x = 260, .y = 290, .accuracy = 10},
      {.time = 14400, .x = 350, .y = 220, .accuracy = 25},
  };
  homerange_FixSlice record = {fixes, 3};
  uint8_t impassable[25] = {[6] = 1}, core[25];
  int64_t microseconds[25];
  homerange_Grid grid = {
      .west = 0, .north = 500, .cell_size = 100, .columns = 5, .rows = 5, .impassable = {impassable, 25}};

  homerange_MotionOrProblem motion = homerange_estimate_motion(record, 10800);
  if (motion.kind != homerange_MotionOrProblem_ok) return 1;

  homerange_LedgerOrProblem ledger = homerange_fill_time_grid(
      record, 10800, motion.ok.variance, &grid, (homerange_MutableIntSlice){microseconds, 25});
  if (ledger.kind != homerange_LedgerOrProblem_ok) return 1;

  homerange_CoverageOrProblem range =
      homerange_fill_range_mask((homerange_IntSlice){microseconds, 25}, 50, (homerange_MutableBytes){core, 25});
  if (range.kind != homerange_CoverageOrProblem_ok) return 1;

  printf("%lld seconds used, %lld core cells\n", (long long)ledger.ok.used_seconds, (long long)range.ok.cells);
}
```
- Times are whole seconds, in strictly rising order, and within 1e12 of 0. Positions are projected metres, not degrees, and within 1e9 of 0.
- A fix's accuracy is the standard deviation of its error along each axis. It and the cell size are from 0.001 to 1e9 metres.
- Cells go row by row from the north-west corner. You own every array, and they mustn't overlap. The library keeps nothing between calls.
- **Screen out wild fixes first.** The library believes each fix's accuracy, so a single failed one at (0, 0) can raise the variance a millionfold. Every bridge then covers the whole grid, which is wrong and slow. Look at the variance before you pass it on.

Ten years of three-hourly fixes on 3,000 × 3,000 cells of 30 m take about 3 seconds on one core. `fill_time_grid` borrows 8 bytes a cell while it runs. Running out of memory aborts the process, unless you make the call inside `homerange_TRY`.

## How sure it is
**Proved, for every input:**
- The time grid never bridges two fixes that are further apart than the allowed gap, and all the time between them is reported as omitted.
- An impassable cell gets exactly zero, and a cell with no time is in no range or corridor.
- Used and omitted seconds add up to the record's length, and the cells add up to exactly the used time.
- Every cell in a smaller percentage range of a grid is in each larger one.
- A range holds at least its percentage of the grid's time, and has a cell exactly when the busier cells aren't enough. A corridor is exactly the outer range without the core.
- The three `fill_` functions refuse just the input that's invalid, and then write nothing. The limits on times, lengths and variances that decide this are only tested.
- No index in the library's own code is out of range, and none of its integers overflows.

**Checked on every call:** the time that was spread matches the time that was bridged, to one part in a million, before it's rounded. A mismatch would be a bug, and aborts the process.

**Only tested:** the motion estimate, against a case worked by hand and simulated walks. Which passable cells the time goes to, and how much is off the grid or blocked, against worked cases, simulated walkers and a plain version, from which a bridge differs by less than 0.3% of its time in those tests. That every call ends. The C header and the mapping job, by test/hosts.sh, which needs cc and python3.
