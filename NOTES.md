# Notes

## Open questions about the spec
None.

## Rules that must always hold
1. Fixes that are further apart than the allowed gap are never bridged, and the motion estimate never predicts one of them from the other.
2. An impassable cell gets exactly zero time, and is in no range.
3. Every cell in a smaller percentage range is in each larger one.
4. Used and omitted seconds add up to the record's length, and the grid holds exactly the used time.
5. A range holds at least its percentage of the time, and has no more cells than that takes, apart from ties. The cells and the time that are reported for a range or a corridor are those of its mask.
6. Bad input is refused with a true reason. It never stops the mapping job, and never leaves a grid half written.
7. Every call ends, and what one call returns is accepted by the next: the marks of the steps by the calls that take them, an estimate by the time grids, and a time grid by the masks.
8. A fix is marked wild exactly when README.md's rule says so, and the count is that of the marks.
9. The mapping job never maps a record that has a wild fix. With `--skip-wild`, the record that it maps is the fixes that are left. Screening changes nothing in the report or the rasters of a record with no wild fix and no leap, with that option or without it.
10. A step is marked exactly as README.md's rule says.
11. Every second of the record counts exactly once: as staying, travelling or a gap. Neither kind's grid gets time from the other kind's steps.
12. When no step is travelling, the staying variance and grid are exactly those of the whole record.
13. A skipped fix plays no part in any variance, journey or raster.
14. The report names every fix that was left out, and no other.
15. The mapping job never maps a record that has a leap. With `--skip-wild`, that's judged on the fixes that are left.
16. The mapping job never changes either file that it reads.

## Other rules
- A fix's distance from the middle of its five is judged without rounding, on the floats that were passed. A decimal such as 0.1 has already been rounded by then, which can tip a fix that's at exactly the distance on paper.
- A step's speed is compared with the pace in the same way, without rounding, and so are a leap's length and speed.
- Two fixes that are exactly the allowed gap apart are bridged.
- A fix is withheld when each of its two neighbours is within the allowed gap of it, though they may be further than that from each other.
- A fix between a staying step and a travelling one counts toward neither kind's variance.
- Every fix that can be withheld is, and not just every second one. Its own error counts toward its miss, so the estimate is a little lower than in tools that leave that out.
- The motion variance is 0 if the fixes' errors explain the misses best.
- At each moment, the animal is taken to be within five standard deviations of its likeliest position along each axis.
- The probability that falls on impassable cells at a moment is shared in proportion by the other places within that reach, including any beyond the grid. So a path across a wide lake puts time on its shores while they're in reach, and is blocked time once they aren't.
- Land in reach gets all of a moment's time, however faint or far. So a lone islet beside a lake crossing can be in the core.
- Land beyond the grid is passable, even behind a border of impassable or no-data cells, and time there is omitted.
- Impassable cells don't block a route.
- A record with fewer than two fixes has a length of 0, and gives an empty grid.
- Used, off-grid and blocked time are each rounded by less than a second, so that they add up. The grid is then scaled to the used seconds, and each cell is rounded by less than a microsecond.
- Each kind's grid is rounded by itself, and the job's report with `--travel` adds the two up.
- A range's percentage is of the time that's in the grid, and not of the record's length. Cells that tie at its edge are all in it, and a cell with no time never is. A tie is to the microsecond, so the grid's rounding can part two cells that mirror each other.
- `fill_corridor_mask`, which the job uses without `--travel`, gives the outer range without the core. Speed plays no part, so even an animal that never travels has one.
- The 100% range is every cell with at least a microsecond, so its faint edge is speckled by that rounding.
- No fix is sorted or merged, and only the job's `--skip-wild` drops one. One that's out of range or out of order has the whole record refused, by the index of the first such fix, even if it's also wild.
- The mapping job takes any terrain value but 0 as impassable, including the one for no data. The terrain has to be an ESRI ASCII raster that's placed, along each axis, by its south-west corner or by the centre of the cell there. The job's own rasters are always placed by their corner.
- The terrain's cells are read in order, wherever its lines break, so swapped `ncols` and `nrows` go unnoticed.
- The mapping job gives no warning for fixes that are off the grid, even if all of them are.
- The mapping job's fixes are a CSV file with just the header `time,x,y,accuracy`. A line ends in a line feed, a carriage return or both. Any other line that's neither blank nor four numbers has the file refused, and spaces and tabs around the numbers are ignored.
- A fix's time may have a decimal point or an exponent, but has the file refused unless it's exactly whole as it's written.
- The mapping job names a wild fix or a leap by its lines in the file, counting the header and blank lines. Rasters from an earlier run are then left as they were.
- The mapping job finds a fix's cell in floats, as the time grid does. So a corner or a cell size such as 0.1 can tip a fix that's on an edge on paper. A run that exits with 1 has no warning of impassable cells.
- `--skip-wild` skips once. If that makes another fix wild, the job names it and stops, even if every fix is good. The report doesn't say which gaps the skipping opened.
- Skipping the first or the last fix shortens the record, so the seconds up to its neighbour are neither recorded nor omitted.
- If the fixes that are left after skipping have none to withhold, the job refuses with no report, so the skipped ones aren't listed.
- The mapping job lists a journey even if it's off the grid or blocked, so the journeys' hours can be more than the travelling time that's used.
- The mapping job also refuses if its standard output is an input file, as with `>>`. It looks for its inputs among its outputs once, before it maps, and doesn't look at where standard error goes.
- If a raster can't be written, the mapping job stops there, so the ones before it are new and the rest are an earlier run's.
- Without `--travel`, the mapping job leaves an earlier run's staying and travelling rasters as they were.
- The mapping job ignores one UTF-8 byte order mark at the very start of either file. It refuses a file that begins with UTF-16's, and says that it has to be saved as UTF-8.
