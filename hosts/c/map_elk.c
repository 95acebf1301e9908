// A small mapping job. It reads one animal's fixes and a terrain raster, and writes rasters of its
// time, ranges and corridors, in the ESRI ASCII format.
#include <ctype.h>
#include <errno.h>
#include <inttypes.h>
#include <math.h>
#include <stdarg.h>
#include <stdio.h>
#include <stdlib.h>
#include <string.h>
#include <strings.h>
#include <sys/stat.h>

#include "homerange.h"

enum { CORE_PERCENT = 50, HOME_PERCENT = 95, OUTER_PERCENT = 99, DEFAULT_WILD_METRES = 3000, LEAP_KM_AN_HOUR = 50 };

// A file's fixes, and the line that each is on, counted from 1.
typedef struct {
  homerange_FixSlice fixes;
  size_t *lines;
} Record;

// The time-spent grid of one kind of step.
typedef struct {
  homerange_IntSlice times;
  homerange_Ledger ledger;
} Layer;

__attribute__((noreturn, format(printf, 1, 2))) static void quit(const char *format, ...) {
  va_list arguments;
  va_start(arguments, format);
  fputs("map_elk: ", stderr);
  vfprintf(stderr, format, arguments);
  fputc('\n', stderr);
  va_end(arguments);
  exit(1);
}

static void quit_with(const homerange_Problem *problem) {
  homerange_Text message = homerange_describe(problem);
  quit("%.*s", (int)message.size, message.data);
}

static void *resize(void *items, size_t count, size_t item_size) {
  size_t bytes;
  if (__builtin_mul_overflow(count, item_size, &bytes) || !(items = realloc(items, bytes))) quit("out of memory");
  return items;
}

static FILE *open_file(const char *path, const char *mode) {
  FILE *file = fopen(path, mode);
  if (!file) quit("%s: %s", path, strerror(errno));
  return file;
}

// Skips the UTF-8 byte order mark that spreadsheets and editors put at the start, and refuses
// UTF-16's. If a file only begins like a mark, its first byte is put back, which is enough to have
// its header refused.
static FILE *open_input(const char *path) {
  FILE *file = open_file(path, "r");
  int first = getc(file);
  if ((first == 0xFF && getc(file) == 0xFE) || (first == 0xFE && getc(file) == 0xFF)) {
    bool may_be_utf32 = first == 0xFF && getc(file) == 0 && getc(file) == 0;
    quit("%s: it's UTF-16%s, and has to be saved as UTF-8", path, may_be_utf32 ? " or UTF-32" : "");
  }

  if (first != 0xEF || getc(file) != 0xBB || getc(file) != 0xBF) ungetc(first, file);
  return file;
}

static void close_output(FILE *file, const char *name) {
  if (ferror(file) || fclose(file) != 0) quit("%s: %s", name, strerror(errno));
}

// Reads a line as getline does, but without its end, which is a line feed, a carriage return or both.
static ssize_t read_line(char **line, size_t *capacity, FILE *file) {
  for (size_t length = 0;; length++) {
    if (length == *capacity) *line = resize(*line, *capacity = 2 * *capacity + 128, 1);
    int byte = getc_unlocked(file);
    if (byte == EOF && length == 0) return -1;
    if (byte == EOF || byte == '\n' || byte == '\r') {
      if (byte == '\r' && (byte = getc(file)) != '\n') ungetc(byte, file);
      (*line)[length] = '\0';
      return (ssize_t)length;
    }

    (*line)[length] = (char)byte;
  }
}

// Goes by the line's length, since a damaged file may have zero bytes in it.
static bool is_blank_from(const char *line, ssize_t length, size_t start) {
  return start + strspn(line + start, " \t") == (size_t)length;
}

// Whether the decimal number from `start` to `end` is whole. It goes by the digits, since a float
// would round a small fraction away.
static bool is_whole(const char *start, const char *end) {
  const char *point = start + strspn(start, "+-0123456789"), *last = NULL, *at;
  for (at = start; at < end && tolower(*at) != 'e'; at++)
    if (*at >= '1' && *at <= '9') last = at;
  long exponent = at < end ? strtol(at + 1, NULL, 10) : 0;
  return !last || exponent >= (last > point ? last - point : last + 1 - point);
}

static homerange_Fix parse_fix(const char *line, ssize_t length, const char *path, size_t number) {
  homerange_Fix fix;
  const char *start = line;
  while (isspace((unsigned char)*start)) start++;
  char *end;
  double time = strtod(start, &end);
  bool is_decimal = end > start && end <= start + strspn(start, "+-.0123456789eE");
  int rest;
  if (!is_decimal || sscanf(end, " ,%lf ,%lf ,%lf%n", &fix.x, &fix.y, &fix.accuracy, &rest) != 3 ||
      !is_blank_from(line, length, (size_t)(end - line + rest)))
    quit("%s: line %zu isn't four numbers", path, number);
  if (!is_whole(start, end)) quit("%s: line %zu's time isn't a whole number of seconds", path, number);

  // A float holds every time that the library accepts. One that's too large to convert stays too large.
  fix.time = fabs(time) < 0x1p63 ? (int64_t)time : INT64_MAX;
  return fix;
}

static Record read_record(const char *path) {
  static const char header[] = "time,x,y,accuracy";
  FILE *file = open_input(path);
  char *line = NULL;
  size_t line_capacity = 0, count = 0, capacity = 0;
  ssize_t length = read_line(&line, &line_capacity, file);
  if (length < 0 || strncmp(line, header, strlen(header)) != 0 || !is_blank_from(line, length, strlen(header)))
    quit("%s: the first line has to be %s", path, header);

  homerange_Fix *fixes = NULL;
  size_t *lines = NULL;
  for (size_t number = 2; (length = read_line(&line, &line_capacity, file)) >= 0; number++) {
    if (is_blank_from(line, length, 0)) continue;
    if (count == capacity) {
      capacity = 2 * capacity + 1024;
      fixes = resize(fixes, capacity, sizeof *fixes);
      lines = resize(lines, capacity, sizeof *lines);
    }

    lines[count] = number;
    fixes[count++] = parse_fix(line, length, path, number);
  }

  if (ferror(file)) quit("%s: %s", path, strerror(errno));
  free(line);
  fclose(file);
  return (Record){{fixes, count}, lines};
}

static void free_record(Record record) {
  free((void *)record.fixes.data);
  free(record.lines);
}

// Marks the wild fixes in a new array that the caller frees, and returns how many there are.
static size_t mark_wild(homerange_FixSlice fixes, double distance, uint8_t **marks) {
  // The spare byte is for an empty record, since realloc may give NULL for no bytes.
  *marks = resize(NULL, fixes.size + 1, 1);
  homerange_IntOrProblem wild = homerange_mark_wild_fixes(fixes, distance, (homerange_MutableBytes){*marks, fixes.size});
  if (wild.kind == homerange_IntOrProblem_failed) quit_with(&wild.failed);
  return (size_t)wild.ok;
}

// Moves the wild fixes out of a record, and returns them. Both keep their order and their lines.
static Record take_wild(Record *record, double distance) {
  uint8_t *marks;
  size_t room = mark_wild(record->fixes, distance, &marks) + 1, kept = 0, taken = 0;
  homerange_Fix *fixes = (homerange_Fix *)record->fixes.data, *wild = resize(NULL, room, sizeof *wild);
  size_t *wild_lines = resize(NULL, room, sizeof *wild_lines);
  for (size_t at = 0; at < record->fixes.size; at++) {
    if (marks[at]) {
      wild_lines[taken] = record->lines[at];
      wild[taken++] = fixes[at];
    } else {
      record->lines[kept] = record->lines[at];
      fixes[kept++] = fixes[at];
    }
  }

  free(marks);
  record->fixes.size = kept;
  return (Record){{wild, taken}, wild_lines};
}

static void quit_if_wild(const char *path, Record record, double distance, bool has_travel, bool has_skip) {
  uint8_t *marks;
  size_t wild = mark_wild(record.fixes, distance, &marks);
  const char *among = has_skip ? " among those that --skip-wild leaves" : "";
  const char *uncounted = has_skip ? ", not counting the options" : has_travel ? ", not counting --travel and its numbers" : "";
  for (size_t at = 0; at < record.fixes.size; at++)
    if (marks[at]) fprintf(stderr, "map_elk: %s: line %zu is a wild fix%s\n", path, record.lines[at], among);
  if (wild > 0)
    quit("a fix is wild if it's further than %.15g m from the middle of the five around it; "
         "the fifth argument changes that distance%s", distance, uncounted);
  free(marks);
}

static void quit_if_leaping(const char *path, Record record, double distance, bool has_skipped_any) {
  size_t steps = record.fixes.size ? record.fixes.size - 1 : 0;
  uint8_t *marks = resize(NULL, steps + 1, 1);  // The spare byte is for a record with no steps.
  homerange_IntOrProblem leaps =
      homerange_mark_leaps(record.fixes, distance, 1000.0 * LEAP_KM_AN_HOUR, (homerange_MutableBytes){marks, steps});
  if (leaps.kind == homerange_IntOrProblem_failed) quit_with(&leaps.failed);
  const char *among = has_skipped_any ? " among the fixes that --skip-wild leaves" : "";
  for (size_t at = 0; at < steps; at++)
    if (marks[at])
      fprintf(stderr, "map_elk: %s: lines %zu and %zu are a leap%s\n", path, record.lines[at], record.lines[at + 1], among);
  if (leaps.ok > 0)
    quit("two fixes in a row are a leap if the straight line between them is both longer than %.15g m and "
         "faster than %d km an hour", distance, LEAP_KM_AN_HOUR);
  free(marks);
}

// A raster's keywords may be in either case.
static bool read_keyword(FILE *file, const char *keyword) {
  char word[16];
  return fscanf(file, " %15[A-Za-z_]", word) == 1 && strcasecmp(word, keyword) == 0;
}

// Reads where the raster lies along the axis 'x' or 'y', which is given by either its south-west
// corner or the centre of the cell there.
static bool read_origin(FILE *file, char axis, double *origin, bool *is_centre) {
  char word[16];
  if (fscanf(file, " %15[A-Za-z_]", word) != 1 || tolower(word[0]) != axis) return false;
  *is_centre = strcasecmp(word + 1, "llcenter") == 0;
  return (*is_centre || strcasecmp(word + 1, "llcorner") == 0) && fscanf(file, "%lf", origin) == 1;
}

// Any value but 0 marks a cell as impassable, and that includes a value that stands for no data.
static homerange_Grid read_terrain(const char *path) {
  FILE *file = open_input(path);
  homerange_Grid grid = {0};
  double south, value;
  size_t count;
  bool is_x_centre, is_y_centre;
  bool has_header = read_keyword(file, "ncols") && fscanf(file, "%" SCNd64, &grid.columns) == 1 &&
                    read_keyword(file, "nrows") && fscanf(file, "%" SCNd64, &grid.rows) == 1 &&
                    read_origin(file, 'x', &grid.west, &is_x_centre) &&
                    read_origin(file, 'y', &south, &is_y_centre) &&
                    read_keyword(file, "cellsize") && fscanf(file, "%lf", &grid.cell_size) == 1;
  if (!has_header || grid.columns < 1 || grid.rows < 1 || __builtin_mul_overflow(grid.columns, grid.rows, &count))
    quit("%s: expected ncols, nrows, xllcorner or xllcenter, yllcorner or yllcenter, and cellsize", path);
  if (is_x_centre) grid.west -= grid.cell_size / 2;
  if (is_y_centre) south -= grid.cell_size / 2;
  grid.north = south + (double)grid.rows * grid.cell_size;

  // A word here is either the one optional keyword, or a first cell such as NaN.
  uint8_t *impassable = resize(NULL, count, 1);
  size_t cell = 0;
  char word[16], extra;
  if (fscanf(file, " %15[A-Za-z_]", word) == 1) {
    if (sscanf(word, "%lf%c", &value, &extra) == 1) impassable[cell++] = value != 0;
    else if (strcasecmp(word, "NODATA_value") != 0 || fscanf(file, "%lf", &value) != 1)
      quit("%s: expected NODATA_value and a number, or else the first cell", path);
    else if (value == 0) quit("%s: 0 can't stand for no data", path);
  }

  for (; cell < count; cell++) {
    if (fscanf(file, "%lf", &value) != 1) quit("%s: cell %zu is missing or isn't a number", path, cell);
    impassable[cell] = value != 0;
  }

  if (fscanf(file, " %*c") != EOF || !feof(file)) quit("%s: there's more after the last cell", path);
  fclose(file);
  grid.impassable = (homerange_Bytes){impassable, count};
  return grid;
}

static void print_seconds(FILE *file, const void *cells, size_t cell) {
  int64_t time = ((const int64_t *)cells)[cell], second = homerange_microseconds_per_second;
  if (time == 0) fputc('0', file);
  else fprintf(file, "%" PRId64 ".%06" PRId64, time / second, time % second);
}

static void print_mark(FILE *file, const void *cells, size_t cell) { fputc('0' + ((const uint8_t *)cells)[cell], file); }

// The caller frees it.
static char *raster_path(const char *prefix, const char *name) {
  char *path = resize(NULL, strlen(prefix) + strlen(name) + sizeof "-.asc", 1);
  sprintf(path, "%s-%s.asc", prefix, name);
  return path;
}

static bool is_same_file(const struct stat *a, const struct stat *b) { return a->st_dev == b->st_dev && a->st_ino == b->st_ino; }

// Goes by the files themselves, since one file can have many names.
static void quit_if_output(const char *input_path, const char *prefix, bool has_travel) {
  static const struct {
    const char *name;
    bool needs_travel;
  } rasters[] = {{"seconds", false}, {"staying", true}, {"travelling", true},
                 {"core", false},    {"home", false},   {"corridors", false}};
  struct stat input, output;
  if (stat(input_path, &input) != 0) quit("%s: %s", input_path, strerror(errno));
  for (size_t at = 0; at < sizeof rasters / sizeof *rasters; at++) {
    if (rasters[at].needs_travel && !has_travel) continue;
    char *path = raster_path(prefix, rasters[at].name);
    if (stat(path, &output) == 0 && is_same_file(&input, &output))
      quit("the raster %s would be written over the input %s; give another prefix", path, input_path);
    free(path);
  }

  // A terminal can be both read and written with no harm.
  if (S_ISREG(input.st_mode) && fstat(fileno(stdout), &output) == 0 && is_same_file(&input, &output))
    quit("standard output is the input %s, so the report would change it", input_path);
}

static void write_raster(const char *prefix, const char *name, const homerange_Grid *grid, const void *cells,
                         void (*print)(FILE *, const void *, size_t)) {
  char *path = raster_path(prefix, name);
  FILE *file = open_file(path, "w");
  fprintf(file, "ncols %" PRId64 "\nnrows %" PRId64 "\nxllcorner %.15g\nyllcorner %.15g\ncellsize %.15g\n",
          grid->columns, grid->rows, grid->west, grid->north - (double)grid->rows * grid->cell_size, grid->cell_size);
  for (size_t cell = 0; cell < grid->impassable.size; cell++) {
    print(file, cells, cell);
    fputc((cell + 1) % (size_t)grid->columns ? ' ' : '\n', file);
  }

  close_output(file, path);
  free(path);
}

static void write_mask(const char *prefix, const char *name, const homerange_Grid *grid, const uint8_t *mask,
                       homerange_CoverageOrProblem marked) {
  if (marked.kind == homerange_CoverageOrProblem_failed) quit_with(&marked.failed);
  write_raster(prefix, name, grid, mask, print_mark);
  printf("%s: %.2f km2, %.1f hours\n", name, (double)marked.ok.cells * grid->cell_size * grid->cell_size / 1e6,
         (double)marked.ok.microseconds / homerange_microseconds_per_second / 3600);
}

// This begins the report, so it waits for the estimates, whose refusal leaves no report.
static void print_skipped(Record skipped) {
  for (size_t at = 0; at < skipped.fixes.size; at++)
    printf("skipped: line %zu, time %" PRId64 "\n", skipped.lines[at], skipped.fixes.data[at].time);
}

static void print_variance(const char *name, homerange_Motion motion) {
  printf("%s variance: %.2f m2/s, ", name, motion.variance);
  if (motion.withheld_fixes == 0) puts("borrowed from the whole record");
  else printf("from %" PRId64 " withheld fixes\n", motion.withheld_fixes);
}

static void print_ledger(homerange_Ledger ledger) {
  printf("seconds: %" PRId64 " recorded, %" PRId64 " used, %" PRId64 " omitted", ledger.record_seconds,
         ledger.used_seconds, ledger.omitted_seconds);
  printf(" (%" PRId64 " in gaps, %" PRId64 " off the grid, %" PRId64 " blocked)\n", ledger.gap_seconds,
         ledger.off_grid_seconds, ledger.blocked_seconds);
}

static homerange_Motion estimate_whole(homerange_FixSlice fixes, int64_t max_gap) {
  homerange_MotionOrProblem motion = homerange_estimate_motion(fixes, max_gap);
  if (motion.kind == homerange_MotionOrProblem_failed) quit_with(&motion.failed);
  return motion.ok;
}

static void map_whole(homerange_FixSlice fixes, Record skipped, int64_t max_gap, const homerange_Grid *grid,
                      const char *prefix) {
  size_t cells = grid->impassable.size;
  homerange_Motion motion = estimate_whole(fixes, max_gap);
  print_skipped(skipped);
  print_variance("motion", motion);

  homerange_MutableIntSlice spent = {resize(NULL, cells, sizeof(int64_t)), cells};
  homerange_LedgerOrProblem filled = homerange_fill_time_grid(fixes, max_gap, motion.variance, grid, spent);
  if (filled.kind == homerange_LedgerOrProblem_failed) quit_with(&filled.failed);
  print_ledger(filled.ok);
  write_raster(prefix, "seconds", grid, spent.data, print_seconds);

  homerange_IntSlice times = {spent.data, cells};
  homerange_MutableBytes mask = {resize(NULL, cells, 1), cells};
  write_mask(prefix, "core", grid, mask.data, homerange_fill_range_mask(times, CORE_PERCENT, mask));
  write_mask(prefix, "home", grid, mask.data, homerange_fill_range_mask(times, HOME_PERCENT, mask));
  write_mask(prefix, "corridors", grid, mask.data,
             homerange_fill_corridor_mask(times, CORE_PERCENT, OUTER_PERCENT, mask));
  free(mask.data);
  free(spent.data);
}

// A kind of step with no fix to withhold borrows the whole record's variance.
static homerange_Motion estimate_kind(homerange_FixSlice fixes, int64_t max_gap, homerange_Bytes marks, int kind) {
  homerange_MotionOrProblem motion = homerange_estimate_motion_of_kind(fixes, max_gap, marks, kind);
  if (motion.kind == homerange_MotionOrProblem_ok) return motion.ok;
  if (motion.failed.kind != homerange_Problem_too_few_of_kind) quit_with(&motion.failed);
  return (homerange_Motion){.variance = estimate_whole(fixes, max_gap).variance, .withheld_fixes = 0};
}

// Prints the variance of one kind of step, and maps that kind on a new grid that the caller frees.
static Layer map_kind(homerange_FixSlice fixes, int64_t max_gap, homerange_Bytes marks, int kind,
                      homerange_Motion motion, const homerange_Grid *grid) {
  print_variance(kind == homerange_staying ? "staying" : "travelling", motion);
  homerange_MutableIntSlice spent = {resize(NULL, grid->impassable.size, sizeof(int64_t)), grid->impassable.size};
  homerange_LedgerOrProblem filled =
      homerange_fill_time_grid_of_kind(fixes, max_gap, marks, kind, motion.variance, grid, spent);
  if (filled.kind == homerange_LedgerOrProblem_failed) quit_with(&filled.failed);
  return (Layer){{spent.data, spent.size}, filled.ok};
}

// Each kind's ledger has all of the gaps, and omits the other kind's time.
static homerange_Ledger together(homerange_Ledger staying, homerange_Ledger travelling) {
  int64_t used = staying.used_seconds + travelling.used_seconds;
  return (homerange_Ledger){.record_seconds = staying.record_seconds,
                            .used_seconds = used,
                            .omitted_seconds = staying.record_seconds - used,
                            .gap_seconds = staying.gap_seconds,
                            .off_grid_seconds = staying.off_grid_seconds + travelling.off_grid_seconds,
                            .blocked_seconds = staying.blocked_seconds + travelling.blocked_seconds};
}

static void print_journeys(homerange_FixSlice fixes, homerange_Bytes marks) {
  for (size_t at = 0; at < marks.size; at++) {
    if (marks.data[at] != homerange_travelling) continue;
    homerange_Fix first = fixes.data[at];
    while (at + 1 < marks.size && marks.data[at + 1] == homerange_travelling) at++;
    homerange_Fix last = fixes.data[at + 1];
    printf("journey: %" PRId64 " to %" PRId64 ", %.1f hours, %.2f km\n", first.time, last.time,
           (double)(last.time - first.time) / 3600, hypot(last.x - first.x, last.y - first.y) / 1000);
  }
}

static void map_by_kind(homerange_FixSlice fixes, Record skipped, int64_t max_gap, double pace, int64_t margin,
                        const homerange_Grid *grid, const char *prefix) {
  size_t cells = grid->impassable.size, steps = fixes.size ? fixes.size - 1 : 0;
  uint8_t *kinds = resize(NULL, steps + 1, 1);  // The spare byte is for a record with no steps.
  homerange_TallyOrProblem tally = homerange_mark_steps(fixes, max_gap, pace, margin, (homerange_MutableBytes){kinds, steps});
  if (tally.kind == homerange_TallyOrProblem_failed) quit_with(&tally.failed);

  homerange_Bytes marks = {kinds, steps};
  homerange_Motion staying_motion = estimate_kind(fixes, max_gap, marks, homerange_staying);
  homerange_Motion travelling_motion = estimate_kind(fixes, max_gap, marks, homerange_travelling);
  print_skipped(skipped);
  Layer staying = map_kind(fixes, max_gap, marks, homerange_staying, staying_motion, grid);
  Layer travelling = map_kind(fixes, max_gap, marks, homerange_travelling, travelling_motion, grid);
  print_ledger(together(staying.ledger, travelling.ledger));
  printf("used: %" PRId64 " staying, %" PRId64 " travelling\n", staying.ledger.used_seconds, travelling.ledger.used_seconds);
  print_journeys(fixes, marks);

  int64_t *both = resize(NULL, cells, sizeof *both);
  for (size_t cell = 0; cell < cells; cell++) both[cell] = staying.times.data[cell] + travelling.times.data[cell];
  write_raster(prefix, "seconds", grid, both, print_seconds);
  write_raster(prefix, "staying", grid, staying.times.data, print_seconds);
  write_raster(prefix, "travelling", grid, travelling.times.data, print_seconds);
  free(both);

  homerange_MutableBytes mask = {resize(NULL, cells, 1), cells};
  write_mask(prefix, "core", grid, mask.data, homerange_fill_range_mask(staying.times, CORE_PERCENT, mask));
  write_mask(prefix, "home", grid, mask.data, homerange_fill_range_mask(staying.times, HOME_PERCENT, mask));
  write_mask(prefix, "corridors", grid, mask.data, homerange_fill_range_mask(travelling.times, OUTER_PERCENT, mask));
  free(mask.data);
  free((void *)travelling.times.data);
  free((void *)staying.times.data);
  free(kinds);
}

// A fix on a cell's edge is in the cell east or south of it, and one off the grid is on no cell.
static bool is_on_impassable_cell(homerange_Fix fix, const homerange_Grid *grid) {
  if (fix.x < grid->west || fix.y > grid->north) return false;
  double column = (fix.x - grid->west) / grid->cell_size, row = (grid->north - fix.y) / grid->cell_size;
  return column < (double)grid->columns && row < (double)grid->rows &&
         grid->impassable.data[(int64_t)row * grid->columns + (int64_t)column];
}

static void warn_of_impassable_cells(Record record, const homerange_Grid *grid) {
  size_t count = 0, first_line = 0;
  for (size_t at = 0; at < record.fixes.size; at++)
    if (is_on_impassable_cell(record.fixes.data[at], grid) && count++ == 0) first_line = record.lines[at];
  if (count > 0)
    fprintf(stderr, "map_elk: warning: fixes on impassable cells: %zu of %zu, first on line %zu\n", count,
            record.fixes.size, first_line);
}

static bool parse_number(const char *text, double *number) {
  char *end;
  *number = strtod(text, &end);
  return end != text && *end == '\0';
}

static bool parse_seconds(const char *text, int64_t *seconds) {
  char extra;
  return sscanf(text, "%" SCNd64 "%c", seconds, &extra) == 1;
}

int main(int count, char **arguments) {
  static const char usage[] = "usage: map_elk [--skip-wild] [--travel METRES_AN_HOUR MARGIN_SECONDS] "
                              "FIXES.csv TERRAIN.asc MAX_GAP_SECONDS OUTPUT_PREFIX [WILD_DISTANCE_METRES]";
  int64_t max_gap, margin = 0;
  double wild_distance = DEFAULT_WILD_METRES, pace = 0;
  bool has_travel = false, has_skip = false;
  for (; count > 1; count--, arguments++) {
    if (strcmp(arguments[1], "--skip-wild") == 0) {
      if (has_skip) quit("%s", usage);
      has_skip = true;
    } else if (strcmp(arguments[1], "--travel") == 0) {
      if (has_travel || count < 4 || !parse_number(arguments[2], &pace) || !parse_seconds(arguments[3], &margin))
        quit("%s", usage);
      has_travel = true;
      count -= 2;
      arguments += 2;
    } else {
      break;
    }
  }

  if (count < 5 || count > 6 || !parse_seconds(arguments[3], &max_gap) ||
      (count == 6 && !parse_number(arguments[5], &wild_distance)))
    quit("%s", usage);
  Record record = read_record(arguments[1]);
  homerange_Grid grid = read_terrain(arguments[2]);
  const char *prefix = arguments[4];
  quit_if_output(arguments[1], prefix, has_travel);
  quit_if_output(arguments[2], prefix, has_travel);

  // The fixes that are left are screened too, since one wild fix can hide behind others.
  Record skipped = has_skip ? take_wild(&record, wild_distance) : (Record){0};
  quit_if_wild(arguments[1], record, wild_distance, has_travel, has_skip);
  quit_if_leaping(arguments[1], record, wild_distance, skipped.fixes.size > 0);
  if (has_travel) map_by_kind(record.fixes, skipped, max_gap, pace, margin, &grid, prefix);
  else map_whole(record.fixes, skipped, max_gap, &grid, prefix);
  close_output(stdout, "standard output");
  warn_of_impassable_cells(record, &grid);

  free((void *)grid.impassable.data);
  free_record(skipped);
  free_record(record);
}
