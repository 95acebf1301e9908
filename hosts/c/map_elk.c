// A small mapping job. It reads one animal's fixes and a terrain raster, and writes rasters of its
// time, ranges and corridors, in the ESRI ASCII format.
#include <sys/stat.h>

#include "job/options.h"
#include "job/record.h"
#include "job/screening.h"
#include "job/terrain.h"

enum { CORE_PERCENT = 50, HOME_PERCENT = 95, OUTER_PERCENT = 99 };

// The time-spent grid of one kind of step.
typedef struct {
  homerange_IntSlice times;
  homerange_Ledger ledger;
} Layer;

static void print_seconds(FILE *file, const void *cells, size_t cell) {
  int64_t time = ((const int64_t *)cells)[cell], second = homerange_microseconds_per_second;
  if (time == 0) fputc('0', file);
  else fprintf(file, "%" PRId64 ".%06" PRId64, time / second, time % second);
}

static void print_mark(FILE *file, const void *cells, size_t cell) { fputc('0' + ((const uint8_t *)cells)[cell], file); }

// The caller frees it.
static char *raster_path(const char *prefix, const char *name) {
  char *path = allocate(strlen(prefix) + strlen(name) + sizeof "-.asc", 1);
  sprintf(path, "%s-%s.asc", prefix, name);
  return path;
}

static bool is_same_file(const struct stat *a, const struct stat *b) { return a->st_dev == b->st_dev && a->st_ino == b->st_ino; }

// Goes by the files themselves, since one file can have many names.
static void quit_if_output(const char *input_path, const char *prefix, bool has_travel) {
  static const struct {
    const char *name;
    bool needs_travel;
  } rasters[] = {{"seconds", false}, {"staying", true}, {"travelling", true},
                 {"core", false},    {"home", false},   {"corridors", false}};
  struct stat input, output;
  if (stat(input_path, &input) != 0) quit("%s: %s", input_path, strerror(errno));
  for (size_t at = 0; at < sizeof rasters / sizeof *rasters; at++) {
    if (rasters[at].needs_travel && !has_travel) continue;
    char *path = raster_path(prefix, rasters[at].name);
    if (stat(path, &output) == 0 && is_same_file(&input, &output))
      quit("the raster %s would be written over the input %s; give another prefix", path, input_path);
    free(path);
  }

  // A terminal can be both read and written with no harm.
  if (S_ISREG(input.st_mode) && fstat(fileno(stdout), &output) == 0 && is_same_file(&input, &output))
    quit("standard output is the input %s, so the report would change it", input_path);
}

static void write_raster(const char *prefix, const char *name, const homerange_Grid *grid, const void *cells,
                         void (*print)(FILE *, const void *, size_t)) {
  char *path = raster_path(prefix, name);
  FILE *file = open_file(path, "w");
  fprintf(file, "ncols %" PRId64 "\nnrows %" PRId64 "\nxllcorner %.15g\nyllcorner %.15g\ncellsize %.15g\n",
          grid->columns, grid->rows, grid->west, grid->north - (double)grid->rows * grid->cell_size, grid->cell_size);
  for (size_t cell = 0; cell < grid->impassable.size; cell++) {
    print(file, cells, cell);
    fputc((cell + 1) % (size_t)grid->columns ? ' ' : '\n', file);
  }

  close_output(file, path);
  free(path);
}

static void write_mask(const char *prefix, const char *name, const homerange_Grid *grid, const uint8_t *mask,
                       homerange_CoverageOrProblem marked) {
  if (marked.kind == homerange_CoverageOrProblem_failed) quit_with(&marked.failed);
  write_raster(prefix, name, grid, mask, print_mark);
  printf("%s: %.2f km2, %.1f hours\n", name, (double)marked.ok.cells * grid->cell_size * grid->cell_size / 1e6,
         (double)marked.ok.microseconds / homerange_microseconds_per_second / 3600);
}

// This begins the report, so it waits for the estimates, whose refusal leaves no report.
static void print_skipped(Record skipped) {
  for (size_t at = 0; at < skipped.fixes.size; at++)
    printf("skipped: line %zu, time %" PRId64 "\n", skipped.lines[at], skipped.fixes.data[at].time);
}

static void print_variance(const char *name, homerange_Motion motion) {
  printf("%s variance: %.2f m2/s, ", name, motion.variance);
  if (motion.withheld_fixes == 0) puts("borrowed from the whole record");
  else printf("from %" PRId64 " withheld fixes\n", motion.withheld_fixes);
}

static void print_ledger(homerange_Ledger ledger) {
  printf("seconds: %" PRId64 " recorded, %" PRId64 " used, %" PRId64 " omitted", ledger.record_seconds,
         ledger.used_seconds, ledger.omitted_seconds);
  printf(" (%" PRId64 " in gaps, %" PRId64 " off the grid, %" PRId64 " blocked)\n", ledger.gap_seconds,
         ledger.off_grid_seconds, ledger.blocked_seconds);
}

static homerange_Motion estimate_whole(homerange_FixSlice fixes, int64_t max_gap) {
  homerange_MotionOrProblem motion = homerange_estimate_motion(fixes, max_gap);
  if (motion.kind == homerange_MotionOrProblem_failed) quit_with(&motion.failed);
  return motion.ok;
}

static void map_whole(homerange_FixSlice fixes, Record skipped, int64_t max_gap, const homerange_Grid *grid,
                      const char *prefix) {
  size_t cells = grid->impassable.size;
  homerange_Motion motion = estimate_whole(fixes, max_gap);
  print_skipped(skipped);
  print_variance("motion", motion);

  homerange_MutableIntSlice spent = {allocate(cells, sizeof(int64_t)), cells};
  homerange_LedgerOrProblem filled = homerange_fill_time_grid(fixes, max_gap, motion.variance, grid, spent);
  if (filled.kind == homerange_LedgerOrProblem_failed) quit_with(&filled.failed);
  print_ledger(filled.ok);
  write_raster(prefix, "seconds", grid, spent.data, print_seconds);

  homerange_IntSlice times = {spent.data, cells};
  homerange_MutableBytes mask = allocate_bytes(cells);
  write_mask(prefix, "core", grid, mask.data, homerange_fill_range_mask(times, CORE_PERCENT, mask));
  write_mask(prefix, "home", grid, mask.data, homerange_fill_range_mask(times, HOME_PERCENT, mask));
  write_mask(prefix, "corridors", grid, mask.data,
             homerange_fill_corridor_mask(times, CORE_PERCENT, OUTER_PERCENT, mask));
  free(mask.data);
  free(spent.data);
}

// A kind of step with no fix to withhold borrows the whole record's variance.
static homerange_Motion estimate_kind(homerange_FixSlice fixes, int64_t max_gap, homerange_Bytes marks, int kind) {
  homerange_MotionOrProblem motion = homerange_estimate_motion_of_kind(fixes, max_gap, marks, kind);
  if (motion.kind == homerange_MotionOrProblem_ok) return motion.ok;
  if (motion.failed.kind != homerange_Problem_too_few_of_kind) quit_with(&motion.failed);
  return (homerange_Motion){.variance = estimate_whole(fixes, max_gap).variance, .withheld_fixes = 0};
}

// Prints the variance of one kind of step, and maps that kind on a new grid that the caller frees.
static Layer map_kind(homerange_FixSlice fixes, int64_t max_gap, homerange_Bytes marks, int kind,
                      homerange_Motion motion, const homerange_Grid *grid) {
  print_variance(kind == homerange_staying ? "staying" : "travelling", motion);
  homerange_MutableIntSlice spent = {allocate(grid->impassable.size, sizeof(int64_t)), grid->impassable.size};
  homerange_LedgerOrProblem filled =
      homerange_fill_time_grid_of_kind(fixes, max_gap, marks, kind, motion.variance, grid, spent);
  if (filled.kind == homerange_LedgerOrProblem_failed) quit_with(&filled.failed);
  return (Layer){{spent.data, spent.size}, filled.ok};
}

// Each kind's ledger has all of the gaps, and omits the other kind's time.
static homerange_Ledger together(homerange_Ledger staying, homerange_Ledger travelling) {
  int64_t used = staying.used_seconds + travelling.used_seconds;
  return (homerange_Ledger){.record_seconds = staying.record_seconds,
                            .used_seconds = used,
                            .omitted_seconds = staying.record_seconds - used,
                            .gap_seconds = staying.gap_seconds,
                            .off_grid_seconds = staying.off_grid_seconds + travelling.off_grid_seconds,
                            .blocked_seconds = staying.blocked_seconds + travelling.blocked_seconds};
}

static void print_journeys(homerange_FixSlice fixes, homerange_Bytes marks) {
  for (size_t at = 0; at < marks.size; at++) {
    if (marks.data[at] != homerange_travelling) continue;
    homerange_Fix first = fixes.data[at];
    while (at + 1 < marks.size && marks.data[at + 1] == homerange_travelling) at++;
    homerange_Fix last = fixes.data[at + 1];
    printf("journey: %" PRId64 " to %" PRId64 ", %.1f hours, %.2f km\n", first.time, last.time,
           (double)(last.time - first.time) / 3600, hypot(last.x - first.x, last.y - first.y) / 1000);
  }
}

static void map_by_kind(homerange_FixSlice fixes, Record skipped, int64_t max_gap, double pace, int64_t margin,
                        const homerange_Grid *grid, const char *prefix) {
  size_t cells = grid->impassable.size, steps = step_count(fixes);
  uint8_t *kinds = allocate(steps, 1);
  homerange_TallyOrProblem tally = homerange_mark_steps(fixes, max_gap, pace, margin, (homerange_MutableBytes){kinds, steps});
  if (tally.kind == homerange_TallyOrProblem_failed) quit_with(&tally.failed);

  homerange_Bytes marks = {kinds, steps};
  homerange_Motion staying_motion = estimate_kind(fixes, max_gap, marks, homerange_staying);
  homerange_Motion travelling_motion = estimate_kind(fixes, max_gap, marks, homerange_travelling);
  print_skipped(skipped);
  Layer staying = map_kind(fixes, max_gap, marks, homerange_staying, staying_motion, grid);
  Layer travelling = map_kind(fixes, max_gap, marks, homerange_travelling, travelling_motion, grid);
  print_ledger(together(staying.ledger, travelling.ledger));
  printf("used: %" PRId64 " staying, %" PRId64 " travelling\n", staying.ledger.used_seconds, travelling.ledger.used_seconds);
  print_journeys(fixes, marks);

  int64_t *both = allocate(cells, sizeof *both);
  for (size_t cell = 0; cell < cells; cell++) both[cell] = staying.times.data[cell] + travelling.times.data[cell];
  write_raster(prefix, "seconds", grid, both, print_seconds);
  write_raster(prefix, "staying", grid, staying.times.data, print_seconds);
  write_raster(prefix, "travelling", grid, travelling.times.data, print_seconds);
  free(both);

  homerange_MutableBytes mask = allocate_bytes(cells);
  write_mask(prefix, "core", grid, mask.data, homerange_fill_range_mask(staying.times, CORE_PERCENT, mask));
  write_mask(prefix, "home", grid, mask.data, homerange_fill_range_mask(staying.times, HOME_PERCENT, mask));
  write_mask(prefix, "corridors", grid, mask.data, homerange_fill_range_mask(travelling.times, OUTER_PERCENT, mask));
  free(mask.data);
  free((void *)travelling.times.data);
  free((void *)staying.times.data);
  free(kinds);
}

// A fix on a cell's edge is in the cell east or south of it, and one off the grid is on no cell.
static bool is_on_impassable_cell(homerange_Fix fix, const homerange_Grid *grid) {
  if (fix.x < grid->west || fix.y > grid->north) return false;
  double column = (fix.x - grid->west) / grid->cell_size, row = (grid->north - fix.y) / grid->cell_size;
  return column < (double)grid->columns && row < (double)grid->rows &&
         grid->impassable.data[(int64_t)row * grid->columns + (int64_t)column];
}

static void warn_of_impassable_cells(Record record, const homerange_Grid *grid) {
  size_t count = 0, first_line = 0;
  for (size_t at = 0; at < record.fixes.size; at++)
    if (is_on_impassable_cell(record.fixes.data[at], grid) && count++ == 0) first_line = record.lines[at];
  if (count > 0)
    fprintf(stderr, "map_elk: warning: fixes on impassable cells: %zu of %zu, first on line %zu\n", count,
            record.fixes.size, first_line);
}

int main(int count, char **arguments) {
  Options options = read_options(count, arguments);
  Record record = read_record(options.fixes_path);
  homerange_Grid grid = read_terrain(options.terrain_path);
  quit_if_output(options.fixes_path, options.prefix, options.has_travel);
  quit_if_output(options.terrain_path, options.prefix, options.has_travel);
  Screened screened = screen(record, &options);

  homerange_FixSlice fixes = screened.kept.fixes;
  if (options.has_travel) map_by_kind(fixes, screened.skipped, options.max_gap, options.pace, options.margin, &grid, options.prefix);
  else map_whole(fixes, screened.skipped, options.max_gap, &grid, options.prefix);
  close_output(stdout, "standard output");
  warn_of_impassable_cells(screened.kept, &grid);

  free((void *)grid.impassable.data);
  free_record(screened.skipped);
  free_record(screened.kept);
}
