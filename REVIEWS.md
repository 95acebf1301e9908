# Reviews

Nothing below is still open. Both bugs are fixed, and the job now stops at a leap, warns of fixes on impassable cells and won't write over an input. The owner settled the other questions as built, and README.md and NOTES.md have those rules.

## 2027-01-09, at 4be7e06
One small bug, in the job's reading of fixes, and none in the library. The first question below matters more than the bug.

Unless it says otherwise, an example is the sample with its terrain and a gap of 28800. A line that has "failed" has its x and y set to 0. The sample's own home range is 1.99 km2.

### Bug
1. **A time with a decimal point is refused for an untrue reason.** A script that keeps its times as floats writes them this way.
   - Input: the sample with line 2 as `1780272000.0,521299,4831379,12`. A time of `1.780272e+09` does the same, and so does a space before a comma.
   - Right answer: the sample's map, or a refusal that says what's wrong. The line is four numbers, and its time is a whole number of seconds. NOTES.md refuses only a line that's "neither blank nor four numbers", and rule 6 asks for a true reason.
   - What it did: it printed `line 2 isn't four numbers`, and exited with 1.

### For the owner to decide
Each of these follows the ticket or a gap that README.md or NOTES.md names, and each could hurt a user. The worst is first.

1. **Should `--skip-wild` map a record after it has skipped the good fixes and kept the failed ones?** Fail lines 10, 12, 13, 15 and 16, which is never three in a row. Without the option, the job refuses. With it, the job skips lines 10, 11, 14 and 16, of which 11 and 14 are good. The three failed fixes that are left are now in a row, so they pass the second screening. It exits with 0, with a variance of 7119001.10 and a home range of 30.60 km2. In 100 simulated years of three-hourly fixes with 5% failed at random, 14 were mapped with a failed fix left in, and 66 were refused. With 1% failed, none was mapped that way, and 4 were refused.
2. **Should the job stop at a variance that no elk could have?** Three failed fixes in a row (lines 10 to 12) aren't named, with the option or without it. The job exits with 0, with a variance of 31239761.65, 247 seconds used and a home range of 30.62 km2. It's slow too: with question 1's failed lines, a year on a million cells takes 100 s in place of 0.4 s. A smaller error is harder to notice. Line 12 moved 2900 m east gives 4.93 km2.
3. **Should `--skip-wild` refuse a record in which every fix is good?** Take the sample's first 35 lines, and add four three-hourly fixes that each go 2000 m further east. The last is skipped, which makes line 38 wild, so the job exits with 1, where the ticket says 0. That stopped 2 of 100 simulated years with migrations and no failed fix. It's the other side of the open question in NOTES.md.
4. **Should the report say when a skipped fix opens a gap?** With lines 38 and 39 failed and `--skip-wild --travel 150 10800`, the one journey becomes two, and the corridors go from 2.30 to 1.19 km2. The report has 9 more hours in gaps, but doesn't tie them to the skipping. With a gap of 14400, one skipped fix is enough to lose 6 hours.
5. **Should the job refuse to write over its own input?** With the prefix `p`, a terrain named p-home.asc or a file of fixes named p-core.asc is replaced by that raster, and the job exits with 0. The names are unlikely, but the ticket says that the file of fixes is never changed.
6. **Should the job warn when none of the time is on the grid?** With the terrain's `xllcorner` 500 km out, as with the wrong projection, it writes empty rasters and exits with 0. The report does show 0 seconds used.
7. **Should a run without `--travel` leave the last run's staying and travelling rasters?** They stay beside the new four, though they may be from another collar or another gap.

The limits of impassable cells are as NOTES.md has settled them. An elk that kept to one side of a fence had 7% of its time, and 74 of its home range's 522 cells, on the other. A lone islet beside a three-hour lake crossing got an hour, and was in the core.

### Tried, with nothing found
- 12,000 random bridges on terrain from open to wholly impassable, against a separate model in C. At most 0.19% of a bridge's time was misplaced.
- 100,000 random estimates, against a search of the likelihood. None was beaten.
- 236,000 records and grids at the ends of every range, many with fixes on cell edges. None aborted, and the slowest took 0.03 s.
- 400 simulated years through `--skip-wild --travel 200 43200`. The refusals and the skipped lines all matched a separate model of the rule.
- Eight threads calling the library at once, nine million tied cells, and ten years on nine million cells (3.6 s). A million steps at exactly the pace take 1.3 s, a little over README.md's "under a second".
- Files that are cut short, doubled, piped in or have no fixes, failed fixes at each end of the record, and a folder for the rasters that doesn't exist.

## 2027-01-09, again, at 6e3b9d1
This review looked where the one above didn't, and its examples are set up in the same way. It found one more small bug in the job's reading of fixes, and none in the library. The first two questions below matter more than the bug. The code hasn't changed since the review above, so that one's bug and questions still stand.

### Bug
1. **A file with the right header is told that its header is wrong,** if its lines end in a carriage return alone, or it's in UTF-16. Those are a spreadsheet's "CSV (Macintosh)", and what Windows PowerShell's `>` writes.
   - Input: `tr '\n' '\r' < sample/elk.csv`, or `iconv -t UTF-16 sample/elk.csv`, as the file of fixes.
   - Right answer: the sample's map, or a refusal that names the line ends or the encoding. Rule 6 asks for a true reason, and the ticket at 6841ed8 called this same refusal a fault for a byte order mark. A terrain with such line ends is read.
   - What it did: it printed `the first line has to be time,x,y,accuracy`, which it is, and exited with 1.

### For the owner to decide
Each of these follows a ticket or a rule as it's written, and each could hurt a user. The worst is first.

1. **Should the job warn when fixes lie on impassable or no-data cells?** Set the terrain's last 17 columns to no data, as when a raster is clipped at a boundary. That covers 21 of the 74 fixes. Their time piles up along the boundary, where the last open column gets 58 hours in place of 12, and the core halves, from 0.41 to 0.21 km2. The job exits with 0, and its only hint is 15 hours blocked. It's slow too. Ten years on nine million cells took 4 s on open land, 30 s with half of the range in no data, and 64 s with one lake 4 km wide in the middle of it. README.md warns of a minute only where nearly every cell is impassable.
2. **Should a few fixes between two gaps be able to make a journey?** The margin stops at a gap, so ordinary grazing there can beat the pace. Take fixes at times 0, 3600, 7200, 18000, 21600, 32400, 36000 and 39600, all at (521300, 4831400) but for the last four, which are 250 m east. With README.md's `--travel 200 43200` and a gap of 7200, that's a journey of 0.25 km, with a corridor. A simulated elk that never migrates had no journey in 20 years of hourly fixes. With 20% of them missed, it had 12 a year, and 4.7 km2 of corridors. With three-hourly fixes, a gap of 28800 and 20% missed, 13 of 20 years had one or more. README.md's limits of the rule don't include this.
3. **Should one failed fix in a fast journey cost two good ones?** Take the sample's first 35 lines, and add twelve three-hourly fixes: eight that each go 4000 m further east, and four that stay there. Fail line 39. `--skip-wild --travel 150 10800` skips lines 37, 38 and 39, which opens a 12-hour gap, and exits with 0. It reports two journeys of 3.97 and 12.00 km. Deleting just line 39 gives the true one, of 31.96 km.
4. **Should a journey's line be printed for steps that hardly moved?** Move line 12 2000 m east, which isn't wild. `--travel 150 10800` then lists two more journeys, of 0.11 and 0.40 km, on either side of it. The two 2 km steps themselves count as staying, so that variance goes from 2.48 to 8.19, and the home range from 1.21 to 1.99 km2.
5. **Should the job refuse a terrain whose rows aren't `ncols` long?** With the sample's `ncols` and `nrows` swapped, it maps on the scrambled terrain, with a home range of 0.99 km2, and exits with 0. The format does allow rows to be wrapped anywhere.
6. **Should `--skip-wild` skip a failed fix whose accuracy is 0 too?** With line 12 as `1780380000,0,0,0`, the job refuses, as the ticket says. A collar that logs its failures that way gets no use from the option. The refusal says "fix 10", and not line 12.
7. **Should a run that can't write one raster leave the earlier run's set whole?** When the home raster can't be opened, the job exits with 1, but the seconds and the core are the new run's, and the corridors are the old one's.

### Tried, with nothing found
- 30 simulated walks with a known path and a variance of 3. The estimates averaged 3.04, and the 50%, 95% and 99% ranges held 50.6%, 95.3% and 99.1% of the true time.
- 1,500 records on random terrain, each reversed in time, moved, mirrored, cut into single bridges, and mapped on a finer and a wider grid. The grids agreed to within a second a fix.
- 100,000 close calls for wild fixes and for the pace, against exact fractions. They differed only for a wild fix with a coordinate within 1e-300 of 0, which no collar gives.
- A caller with another rounding mode, flush-to-zero, floating-point traps or a 32 KB stack, and the job built from `stet release` or with `-Ofast`. The answers were the same. Null empty arrays and overlapping ones do as README.md says, and the header compiles as C++.
- Running out of memory at each allocation, inside `homerange_TRY`. Nothing leaked, and no grid or mask was half written. `mark_steps` can leave its marks half written then.
- 3,000 damaged files through the job under the address and undefined-behaviour sanitizers. None crashed, and no refusal wrote a raster.
- A million fixes a second apart (4.5 s), a year on 5 m cells (2.8 s), and masks of nine million cells in six orders (at most 0.5 s and about 16 bytes a cell).
