# homerange

A tracking collar reports an animal's position only every few hours. This library works out where the animal probably spent the time in between, and outlines the ground that it relies on. It's written in Stet and called from C. It comes with a small mapping job, `map_elk`, which turns a file of positions into maps.

## How it works
Each position that the collar reports is a **fix**, and one animal's fixes are its **record**. You also give a grid of square cells, and mark those where the animal can't be, such as a lake's, as **impassable**.

1. The library measures how erratically the animal moves. It hides one fix at a time, predicts that **withheld** fix from its two neighbours, and sees how far it missed. The result is the **motion variance**, which is larger for an animal that wanders more.
2. It **bridges** each two fixes in a row, by spreading the time between them over the paths that the animal might have taken. That model is called a Brownian bridge. The result is a **time grid**, which has the time spent in each cell.
3. It outlines a **range**, which is the busiest cells that hold some percentage of that time. The outline is a **mask**, with 1 for each cell inside it and 0 for the others.

You choose the **allowed gap**, which is the longest time between two fixes that may be bridged. Time that's in the grid is **used**, and the rest is **omitted**. Time is omitted if it's in a longer gap, if it's off the grid, or if it's **blocked**, which means that every cell in the animal's reach was impassable.

## Map the sample
The sample is a made-up elk that walks round a lake. Run these commands from this folder, with `stet` and a C compiler installed. They build the library and the job, and then map the sample.

```sh
stet build --lib c homerange.stet -o dist/c
cc -O2 -iquote dist/c hosts/c/map_elk.c dist/c/homerange_rt.c dist/c/libhomerange.a -pthread -lm -o dist/map_elk
dist/map_elk sample/elk.csv sample/terrain.asc 28800 dist/elk
```
```text
motion variance: 2.89 m2/s, from 70 withheld fixes
seconds: 864000 recorded, 788400 used, 75600 omitted (75600 in gaps, 0 off the grid, 0 blocked)
core: 0.41 km2, 110.5 hours
home: 1.99 km2, 208.1 hours
corridors: 2.60 km2, 106.4 hours
```

The job's arguments are a CSV file of fixes, a terrain, the allowed gap in seconds, and a prefix for the files that it writes. The fixes have the columns `time,x,y,accuracy`, in seconds and metres. The terrain is an ESRI ASCII raster, which is a grid of numbers in a text file, and any value but 0 is impassable.

The report gives the motion variance, what became of the record's seconds, and each outline's area and time. The job also writes four rasters in the terrain's format:

| File | What it holds |
|-|-|
| dist/elk-seconds.asc | The seconds spent in each cell |
| dist/elk-core.asc | The core, which is the 50% range |
| dist/elk-home.asc | The home range, which is the 95% range |
| dist/elk-corridors.asc | The corridors, which are the 99% range without the core |

If any raster that a run would write is either input file, under any name or link, the job names it and exits with 1, with no report and no raster written. NOTES.md has the finer rules, including those for the job's files.

## Bad fixes
A collar sometimes fails, and reports a place such as (0, 0). One such fix would spoil the whole map, so the job first looks for wild fixes, and then for leaps if there are none. If it finds either, it names their lines on standard error and exits with 1, with no report and no raster written. Mend or remove those lines. Both rules use a distance of 3000 m, and if the fixes are real, you can give a larger one as a fifth argument.

### Wild fixes
A record can't prove that a fix is false, so this is one simple rule, with a distance that you choose. Each fix is judged among five in a row: itself, the two before and the two after. The first two fixes use the record's first five, and the last two use its last five. The middle of the five is their median x and their median y, and the fix is wild if it's further than the distance from there, in a straight line. Exactly the distance isn't wild. Times, gaps and accuracies play no part, and a record of fewer than five fixes has no wild fix.

The rule has limits:
- It can miss an error that's smaller than the distance, or three bad fixes in a row. So look for leaps too.
- It can name a real foray, or the end of a record that's cut in mid-journey. In fast travel, a bad fix shifts the middle, so good ones beside it can be named too.

### Leaps
A leap is two fixes in a row whose straight line is both longer than the distance and faster than 50 km an hour. Exactly either limit isn't a leap, and the allowed gap plays no part.

**A slower error still passes,** and so does a shorter one. Between three-hourly fixes, that's a run of bad ones up to 150 km out. So still look at the variance before you pass it on.

**A fix that isn't wild can still be false.** Where three of five fixes have failed, the rule for wild fixes can name the good ones and pass the failed ones. Unless they make a leap, the job can then give a false map and exit with 0.

### Skipping wild fixes
To have the job leave wild fixes out and map the rest, put `--skip-wild` before the other arguments. Here the fix on line 12 has failed:
```sh
sed '12s/521438,4831665/0,0/' sample/elk.csv > dist/failed.csv
dist/map_elk --skip-wild dist/failed.csv sample/terrain.asc 28800 dist/elk
```
```text
skipped: line 12, time 1780380000
motion variance: 2.93 m2/s, from 69 withheld fixes
seconds: 864000 recorded, 788400 used, 75600 omitted (75600 in gaps, 0 off the grid, 0 blocked)
core: 0.42 km2, 110.8 hours
home: 2.01 km2, 208.2 hours
corridors: 2.63 km2, 106.0 hours
```
The map is the one you'd get by deleting those lines, and your file isn't changed. Skipping has limits:
- **A real foray can be skipped too, so the list is worth reading.**
- **Skipping can open a gap and split a journey in two.** The fixes on either side of a skipped one are joined directly, unless they're further apart than the allowed gap. Then the time between them is omitted, and the report doesn't say that skipping was the cause.
- Skipping can leave another fix wild, as with three failed fixes among five, or a record that ends in a fast journey. The job then names that fix and stops as above. It also stops if the fixes that are left have a leap.

## Staying and travelling
The corridors above are just the quieter ground around the core. To draw them from the time spent travelling, put `--travel PACE MARGIN` before the other arguments, on either side of `--skip-wild` if you give both. The **pace** is the speed above which the animal is travelling, in metres an hour. The **margin** is how many seconds before and after are looked at to judge that speed. **For migrating elk, try 200 metres an hour and 43200 seconds.**
```sh
dist/map_elk --travel 150 10800 sample/elk.csv sample/terrain.asc 28800 dist/elk
```
```text
staying variance: 2.48 m2/s, from 63 withheld fixes
travelling variance: 3.37 m2/s, from 5 withheld fixes
seconds: 864000 recorded, 788400 used, 75600 omitted (75600 in gaps, 0 off the grid, 0 blocked)
used: 723600 staying, 64800 travelling
journey: 1780704000 to 1780768800, 18.0 hours, 4.51 km
core: 0.35 km2, 101.5 hours
home: 1.21 km2, 191.2 hours
corridors: 2.30 km2, 17.8 hours
```
A **step** is two fixes in a row, and staying and travelling are the two **kinds** of step. Each step is marked by this rule:
- A step that's longer than the allowed gap is a gap.
- Any other step is widened: back to the earliest fix that's at most the margin before its start, and on to the latest that's at most the margin after its end, but never across a gap.
- The step is travelling if the straight line between those two fixes, over the time between them, is faster than the pace. Otherwise it's staying, as it is at exactly the pace.
- A **journey** is a whole unbroken run of travelling steps. Its line in the report has its first and last fix's times, its hours, and the straight distance between those fixes.

Each kind of step is mapped with its own variance, or borrows the whole record's if it has no fix to withhold. The job also writes elk-staying.asc and elk-travelling.asc, in seconds, and elk-seconds.asc is their sum. The core and home range are then 50% and 95% of the staying grid, and the corridors are 99% of the travelling grid, even where that overlaps the core.

The rule for steps has limits:
- It can pad a journey by the margin, miss a slow or looping one, and mistake the hours around a quick foray for travel.
- The margin stops at a gap, so a few fixes of grazing between two gaps can make a journey too.
- One bad fix that isn't wild can make the report list small journeys beside it. Moving the sample's line 12 by 2000 m adds two, of 0.11 and 0.40 km.

## Impassable cells
**Impassable cells don't block a route, so a fence doesn't hold an animal in.** The animal is never in such a cell, but its path isn't led around one, and time can land on the far side. That's 17% of it for an elk that rests 50 m from a fence.

If any of the fixes that the job maps are on impassable cells, which include the terrain's cells with no data, it still exits with 0, but ends with a line like this on standard error:
```text
map_elk: warning: fixes on impassable cells: 21 of 74, first on line 45
```
**Such fixes bend the map.** Their time piles up on the nearest passable cells, such as those along a boundary where the terrain was clipped, or is omitted as blocked if none is in reach. With no data in the sample's last 17 columns, the core halves, from 0.41 to 0.21 km2. They're slow too, and can make the job take [many times as long](#speed-and-memory). So check the terrain, or use one that covers the whole record. Skipped fixes count toward neither of the warning's numbers. A fix on a cell's edge is in the cell east or south of it, and one off the grid is on no cell.

## Call the library
The first command above writes the library to dist/c, where homerange.h describes each function and field. To ship it, write `release` in place of `build`. Every name begins with `homerange_`.

| Function | What it does |
|-|-|
| `mark_wild_fixes` | Marks each fix that's far from those around it, and returns how many there are |
| `mark_leaps` | Marks each step that's both longer than a distance and faster than a pace, and returns how many there are |
| `estimate_motion` | Estimates the motion variance, by predicting withheld fixes from their neighbours |
| `fill_time_grid` | Fills your grid with microseconds in each cell, and returns the used and omitted seconds |
| `mark_steps` | Marks each step as staying, travelling or a gap, and returns the seconds of each and the number of journeys |
| `estimate_motion_of_kind` | Estimates the variance of staying or of travelling, from the fixes whose two steps are both of that kind |
| `fill_time_grid_of_kind` | Fills your grid from just the steps of one kind, and omits the other's time as `other_kind_seconds` |
| `fill_range_mask` | Marks the busiest cells that hold a whole percentage of the time |
| `fill_corridor_mask` | Marks the cells that are in an outer range but not in the core |
| `check_fixes` | Checks a record, without mapping it |
| `describe` | Turns a refusal into a sentence, which you free with `drop_Text` |

This program maps three fixes on a small grid, and prints `14400 seconds used, 2 core cells`. It's compiled in the same way as the job.
```c
#include <stdio.h>
#include "homerange.h"

int main(void) {
  homerange_Fix fixes[] = {
      {.time = 0, .x = 150, .y = 250, .accuracy = 10},
      {.time = 7200, .x = 260, .y = 290, .accuracy = 10},
      {.time = 14400, .x = 350, .y = 220, .accuracy = 25},
  };
  homerange_FixSlice record = {fixes, 3};
  uint8_t impassable[25] = {[6] = 1}, core[25];
  int64_t microseconds[25];
  homerange_Grid grid = {
      .west = 0, .north = 500, .cell_size = 100, .columns = 5, .rows = 5, .impassable = {impassable, 25}};

  homerange_MotionOrProblem motion = homerange_estimate_motion(record, 10800);
  if (motion.kind != homerange_MotionOrProblem_ok) return 1;

  homerange_LedgerOrProblem ledger = homerange_fill_time_grid(
      record, 10800, motion.ok.variance, &grid, (homerange_MutableIntSlice){microseconds, 25});
  if (ledger.kind != homerange_LedgerOrProblem_ok) return 1;

  homerange_CoverageOrProblem range =
      homerange_fill_range_mask((homerange_IntSlice){microseconds, 25}, 50, (homerange_MutableBytes){core, 25});
  if (range.kind != homerange_CoverageOrProblem_ok) return 1;

  printf("%lld seconds used, %lld core cells\n", (long long)ledger.ok.used_seconds, (long long)range.ok.cells);
}
```
- **Call `mark_wild_fixes` first, and then `mark_leaps`.** The other calls believe every fix, so a single failed one at (0, 0) can raise the variance a millionfold. Every bridge then covers the whole grid, which is wrong and slow.
- `mark_leaps` takes its speed as a pace, so pass 50000 to match the job.
- `mark_leaps` and `mark_steps` give a mark for each step. A record has one step fewer than it has fixes, and an empty one has none.
- `mark_steps` gives 0 for staying, 1 for travelling and 2 for a gap. A kind is `homerange_staying` or `homerange_travelling`.
- You may change any of those marks between 0 and 1 before you pass them on, with the same allowed gap. Any other value, or a mark that disagrees with that gap about which steps are gaps, is refused by the index of the first such step.
- Cells go row by row from the north-west corner. You own every array. They mustn't overlap, or the call aborts. The library keeps nothing between calls.

### Limits on input
- Times are whole seconds, in strictly rising order, and within 1e12 of 0. Positions are projected metres, not degrees, and within 1e9 of 0.
- A fix's accuracy is the standard deviation of its error along each axis. It and the cell size are from 0.001 to 1e9 metres.
- The allowed gap is 0 seconds or more, the motion variance is from 0 to 1e20 square metres per second, a percentage is from 1 to 100, and the distance for a wild fix or a leap is from 1 to 1e10 metres. A pace is from 1 to 1e9 metres an hour, and a margin is 0 seconds or more.

### Speed and memory
Ten years of three-hourly fixes on 3,000 × 3,000 cells of 30 m take about 3 seconds on one core. That can become 15 seconds to a minute if many fixes are on impassable cells near a passable one, as with half of the range in no data, a wide lake in the middle of it, or just specks of land. `mark_steps` marks a million fixes in under a second, whatever the margin.

A call borrows 8 bytes a cell while it fills a time grid, and up to about 24 while it fills a mask. Running out of memory aborts the process, unless you make the call inside `homerange_TRY`.

## What's proved and what's only tested
`stet prove --thorough` checks the proofs. `stet test --thorough --scripts` runs the tests, which need cc and python3.

### Proved of the library, for every input
A **close call** is a line whose length is within a part in a billion of the distance, or whose speed is that near the pace. The proofs leave those out.
- **Wild fixes.** Each fix is marked by [the rule](#wild-fixes), apart from close calls, and the count is the number marked. A fix with two others on each side is never wild if the animal doesn't turn back along either axis during those five. A record's first two and last two fixes can be wild even in steady travel.
- **Leaps.** Each step is marked by [the rule](#leaps), apart from close calls, and the count is the number marked. At 3000 m and 50 km an hour, a step that goes at least 1,300 km north or south within a day is always a leap.
- **Steps.** Each step is marked by [the rule](#staying-and-travelling), apart from close calls. The reported seconds and number of journeys match the marks, and the seconds add up to the record's length. An animal that's in the same place at every fix never travels.
- **Gaps.** A time grid never bridges two fixes that are further apart than the allowed gap, and reports all the time between them as omitted. `fill_time_grid` bridges each of the remaining steps once, with the fixes, the variance and the grid that you gave it. That includes a step of exactly the allowed gap.
- **Estimates.** `estimate_motion` withholds just the fixes that are within the allowed gap of both neighbours, predicts each once from those two, and reports how many there were. The neighbours may be up to twice the gap from each other. Every estimate is a variance that the time grids accept.
- **Kinds.** A kind's estimate withholds just the fixes that have a step of that kind on each side, and its grid bridges just that kind's steps, once each. The staying time, the travelling time and the gaps count every second once between them. When no step is travelling, the staying variance, grid and seconds are exactly the whole record's.
- **Seconds.** Used and omitted seconds add up to the record's length, and the cells add up to exactly the used time.
- **Impassable cells** get exactly zero time, and a cell with no time is never in a range or a corridor.
- **Ranges.** Every cell in a smaller percentage range of a grid is in each larger one. A range takes the busiest cells until it holds its percentage, and then only those that tie with the last. That percentage is of the time in the grid, so omitted time doesn't count. `fill_corridor_mask` gives exactly the outer range without the core. The reported cells and time match the mask.
- **Refusals.** A refused call writes nothing and gives a true reason, and any fix or step that it names is the first bad one. The marks from `mark_steps` are never refused with the same record and allowed gap, and a filled time grid is never refused by the masks. A call refuses these, and nothing else:
  - input that breaks [the limits](#limits-on-input), a bad mark or kind, or an array of the wrong length
  - an estimate with no fix to withhold
  - a grid with no cells, or with its north-west corner out of range
  - a core percentage above the outer one
  - a time grid of your own with a negative cell, or a total beyond 64 bits
- **Every call ends,** no index in the library's own code is out of range, and none of its integers overflows.

The proofs don't cover how long a call takes, running out of memory, or a caller whose arrays overlap or are shorter than it says.

### Checked on every call that fills a time grid
The time that was spread has to match the time that was bridged, to one part in a million, before it's rounded. A mismatch would be a bug, and aborts the process. That it never happens is only tested, on records at the ends of every range.

### Only tested
- **The whole mapping job.** Nothing about it is proved. Its tests run the built program, and cover:
  - how it reads its files, the reasons that it gives for refusing them, and its refusal to write over them
  - its stop at a wild fix or a leap, and how `--skip-wild` skips and lists fixes
  - its report and rasters, with their percentages, borrowed variances, sums of the two kinds and journeys
  - its warning of impassable cells
- **The variance's value.** The proofs don't say that it's the best fit. It's compared with cases worked by hand, simulated walks, and a slow, plain version of the likelihood.
- **Where the time goes.** The proofs don't say that time lands in the right passable cells, or how much of it is off the grid or blocked. That's compared with worked cases, the formula for a bridge's width, simulated walkers and a plain version. Single bridges and whole records differ from the plain version by less than 0.3% of their time in those tests, which put single bridges on terrain from open to wholly impassable.
- **A kind's variance and cells.** They're compared with those of a record that has gaps in place of the other kind.
- **Close calls,** including exactly the distance and exactly the pace. They're tried on worked cases and nudges of every size, and compared with a plain version in whole numbers.
- **The rest.** That's the sentences that `describe` returns, the C header, and this page's reports and C program.
