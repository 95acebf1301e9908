# Notes

## Open questions about the spec
None.

## Rules that must always hold
### Time
1. Fixes that are further apart than the allowed gap are never bridged, and the motion estimate never predicts one of them from the other.
2. Every second of a record counts exactly once: as used or omitted, and as staying, travelling or a gap. A grid holds exactly its used time, and neither kind's grid gets time from the other kind's steps.
3. When no step is travelling, the staying variance and grid are exactly those of the whole record.

### Cells and ranges
4. An impassable cell gets exactly zero time, and is in no range.
5. Every cell in a smaller percentage range is in each larger one.
6. A range holds at least its percentage of the time, and has no more cells than that takes, apart from ties. The cells and the time that are reported for a range or a corridor are those of its mask.

### Calls
7. Wild fixes and steps are marked exactly as README.md's rules say, and the count of wild fixes is that of their marks.
8. Bad input is refused with a true reason. It never aborts the caller's process, and never leaves a grid half written.
9. Every call ends, and what one call returns is accepted by the next: the marks of the steps by the calls that take them, an estimate by the time grids, and a time grid by the masks.

### The mapping job
10. It never maps a record that has a wild fix or a leap. With `--skip-wild`, the record that it judges and maps is the fixes that are left.
11. A skipped fix plays no part in any variance, journey or raster. The report names every such fix, and no other.
12. It never changes either file that it reads.

## Other rules
### Records
- No fix is sorted or merged, and only the job's `--skip-wild` drops one. One that's out of range or out of order has the whole record refused, even if it's also wild.
- A record with fewer than two fixes has a length of 0, and gives an empty grid.
- A straight line is compared with a distance or a pace without rounding, on the floats that were passed. A decimal such as 0.1 has already been rounded by then, which can tip a line that's at exactly the limit on paper.

### The motion variance
- A withheld fix's own error counts toward its miss, so the estimate is a little lower than in tools that leave that out.
- The variance is 0 if the fixes' errors explain the misses best.

### Where the time goes
- At each moment, the animal is taken to be within five standard deviations of its likeliest position along each axis.
- The probability that falls on impassable cells at a moment is shared in proportion by the other places within that reach, however faint or far they are. So a path across a wide lake puts time on its shores while they're in reach, and is blocked time once they aren't, and a lone islet beside it can be in the core.
- Land beyond the grid is passable, even behind a border of impassable or no-data cells. It takes its share, and that time is omitted.
- Used, off-grid and blocked time are each rounded by less than a second, so that they add up. The grid is then scaled to the used seconds, and each cell is rounded by less than a microsecond.
- Each kind's grid is rounded by itself, and the job's report with `--travel` adds the two up.

### Ranges and corridors
- A tie is to the microsecond, so the grid's rounding can part two cells that mirror each other.
- The 100% range is every cell with at least a microsecond, so its faint edge is speckled by that rounding.
- Speed plays no part in `fill_corridor_mask`, which the job uses without `--travel`, so even an animal that never travels has a corridor.

### What the job reads
- The fixes are a CSV file with just the header `time,x,y,accuracy`. A line ends in a line feed, a carriage return or both. Any other line that's neither blank nor four numbers has the file refused, and spaces and tabs around the numbers are ignored.
- A fix's time may have a decimal point or an exponent, but has the file refused unless it's exactly whole as it's written.
- The terrain has to be placed, along each axis, by its south-west corner or by the centre of the cell there.
- The terrain's cells are read in order, wherever its lines break, so swapped `ncols` and `nrows` go unnoticed.
- One UTF-8 byte order mark at the very start of either file is ignored. A file that begins with UTF-16's is refused, and the job says that it has to be saved as UTF-8.

### Skipping wild fixes
- `--skip-wild` skips once, so it can stop at a fix that skipping made wild even if every fix is good.
- Skipping the first or the last fix shortens the record, so the seconds up to its neighbour are neither recorded nor omitted.
- If the fixes that are left have none to withhold, the job refuses with no report, so the skipped ones aren't listed.

### What the job prints
- A line's number counts the header and blank lines.
- A journey is listed even if it's off the grid or blocked, so the journeys' hours can be more than the travelling time that's used.
- There's no warning for fixes that are off the grid, even if all of them are. A run that exits with 1 has no warning of impassable cells.
- For that warning, a fix's cell is found in floats, as the time grid does. So a corner or a cell size such as 0.1 can tip a fix that's on an edge on paper.

### What the job writes
- Its rasters are always placed by their corner.
- An earlier run's raster stays as it was unless this run writes it. So all of them outlast a stop at a wild fix or a leap, and the staying and travelling rasters outlast a run without `--travel`.
- If a raster can't be written, the job stops there, so the ones before it are new and the rest are an earlier run's.
- The job refuses if its standard output is an input file, as with `>>`. It looks for its inputs among its outputs once, before it maps, and doesn't look at where standard error goes.
