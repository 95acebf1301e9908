# Reviews

## 2027-01-09, at 4be7e06
One small bug, in the job's reading of fixes, and none in the library. The first question below matters more than the bug.

Unless it says otherwise, an example is the sample with its terrain and a gap of 28800. A line that has "failed" has its x and y set to 0. The sample's own home range is 1.99 km2.

### Bug
1. **A time with a decimal point is refused for an untrue reason.** A script that keeps its times as floats writes them this way.
   - Input: the sample with line 2 as `1780272000.0,521299,4831379,12`. A time of `1.780272e+09` does the same, and so does a space before a comma.
   - Right answer: the sample's map, or a refusal that says what's wrong. The line is four numbers, and its time is a whole number of seconds. NOTES.md refuses only a line that's "neither blank nor four numbers", and rule 6 asks for a true reason.
   - What it did: it printed `line 2 isn't four numbers`, and exited with 1.

### For the owner to decide
Each of these follows the ticket or a gap that README.md or NOTES.md names, and each could hurt a user. The worst is first.

1. **Should `--skip-wild` map a record after it has skipped the good fixes and kept the failed ones?** Fail lines 10, 12, 13, 15 and 16, which is never three in a row. Without the option, the job refuses. With it, the job skips lines 10, 11, 14 and 16, of which 11 and 14 are good. The three failed fixes that are left are now in a row, so they pass the second screening. It exits with 0, with a variance of 7119001.10 and a home range of 30.60 km2. In 100 simulated years of three-hourly fixes with 5% failed at random, 14 were mapped with a failed fix left in, and 66 were refused. With 1% failed, none was mapped that way, and 4 were refused.
2. **Should the job stop at a variance that no elk could have?** Three failed fixes in a row (lines 10 to 12) aren't named, with the option or without it. The job exits with 0, with a variance of 31239761.65, 247 seconds used and a home range of 30.62 km2. It's slow too: with question 1's failed lines, a year on a million cells takes 100 s in place of 0.4 s. A smaller error is harder to notice. Line 12 moved 2900 m east gives 4.93 km2.
3. **Should `--skip-wild` refuse a record in which every fix is good?** Take the sample's first 35 lines, and add four three-hourly fixes that each go 2000 m further east. The last is skipped, which makes line 38 wild, so the job exits with 1, where the ticket says 0. That stopped 2 of 100 simulated years with migrations and no failed fix. It's the other side of the open question in NOTES.md.
4. **Should the report say when a skipped fix opens a gap?** With lines 38 and 39 failed and `--skip-wild --travel 150 10800`, the one journey becomes two, and the corridors go from 2.30 to 1.19 km2. The report has 9 more hours in gaps, but doesn't tie them to the skipping. With a gap of 14400, one skipped fix is enough to lose 6 hours.
5. **Should the job refuse to write over its own input?** With the prefix `p`, a terrain named p-home.asc or a file of fixes named p-core.asc is replaced by that raster, and the job exits with 0. The names are unlikely, but the ticket says that the file of fixes is never changed.
6. **Should the job warn when none of the time is on the grid?** With the terrain's `xllcorner` 500 km out, as with the wrong projection, it writes empty rasters and exits with 0. The report does show 0 seconds used.
7. **Should a run without `--travel` leave the last run's staying and travelling rasters?** They stay beside the new four, though they may be from another collar or another gap.

The limits of impassable cells are as NOTES.md has settled them. An elk that kept to one side of a fence had 7% of its time, and 74 of its home range's 522 cells, on the other. A lone islet beside a three-hour lake crossing got an hour, and was in the core.

### Tried, with nothing found
- 12,000 random bridges on terrain from open to wholly impassable, against a separate model in C. At most 0.19% of a bridge's time was misplaced.
- 100,000 random estimates, against a search of the likelihood. None was beaten.
- 236,000 records and grids at the ends of every range, many with fixes on cell edges. None aborted, and the slowest took 0.03 s.
- 400 simulated years through `--skip-wild --travel 200 43200`. The refusals and the skipped lines all matched a separate model of the rule.
- Eight threads calling the library at once, nine million tied cells, and ten years on nine million cells (3.6 s). A million steps at exactly the pace take 1.3 s, a little over README.md's "under a second".
- Files that are cut short, doubled, piped in or have no fixes, failed fixes at each end of the record, and a folder for the rasters that doesn't exist.
