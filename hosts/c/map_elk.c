// A small mapping job. It reads one animal's fixes and a terrain raster, and writes rasters of its
// time, ranges and corridors, in the ESRI ASCII format.
#include <ctype.h>
#include <errno.h>
#include <inttypes.h>
#include <stdarg.h>
#include <stdio.h>
#include <stdlib.h>
#include <string.h>
#include <strings.h>

#include "homerange.h"

enum { CORE_PERCENT = 50, HOME_PERCENT = 95, OUTER_PERCENT = 99, DEFAULT_WILD_METRES = 3000 };

// A file's fixes, and the line that each is on, counted from 1.
typedef struct {
  homerange_FixSlice fixes;
  size_t *lines;
} Record;

__attribute__((noreturn, format(printf, 1, 2))) static void quit(const char *format, ...) {
  va_list arguments;
  va_start(arguments, format);
  fputs("map_elk: ", stderr);
  vfprintf(stderr, format, arguments);
  fputc('\n', stderr);
  va_end(arguments);
  exit(1);
}

static void quit_with(const homerange_Problem *problem) {
  homerange_Text message = homerange_describe(problem);
  quit("%.*s", (int)message.size, message.data);
}

static void *resize(void *items, size_t count, size_t item_size) {
  size_t bytes;
  if (__builtin_mul_overflow(count, item_size, &bytes) || !(items = realloc(items, bytes))) quit("out of memory");
  return items;
}

static FILE *open_file(const char *path, const char *mode) {
  FILE *file = fopen(path, mode);
  if (!file) quit("%s: %s", path, strerror(errno));
  return file;
}

// Skips the UTF-8 byte order mark that spreadsheets and editors put at the start. If a file only
// begins like one, its first byte is put back, which is enough to have its header refused.
static FILE *open_input(const char *path) {
  FILE *file = open_file(path, "r");
  int first = getc(file);
  if (first != 0xEF || getc(file) != 0xBB || getc(file) != 0xBF) ungetc(first, file);
  return file;
}

static void close_output(FILE *file, const char *name) {
  if (ferror(file) || fclose(file) != 0) quit("%s: %s", name, strerror(errno));
}

// Goes by the line's length, since a damaged file may have zero bytes in it.
static bool is_blank_from(const char *line, ssize_t length, size_t start) {
  return start + strspn(line + start, " \t\r\n") == (size_t)length;
}

static Record read_record(const char *path) {
  static const char header[] = "time,x,y,accuracy";
  FILE *file = open_input(path);
  char *line = NULL;
  size_t line_capacity = 0, count = 0, capacity = 0;
  ssize_t length = getline(&line, &line_capacity, file);
  if (length < 0 || strncmp(line, header, strlen(header)) != 0 || !is_blank_from(line, length, strlen(header)))
    quit("%s: the first line has to be %s", path, header);

  homerange_Fix *fixes = NULL, fix;
  size_t *lines = NULL;
  for (size_t number = 2; (length = getline(&line, &line_capacity, file)) >= 0; number++) {
    if (is_blank_from(line, length, 0)) continue;
    int end;
    if (sscanf(line, "%" SCNd64 ",%lf,%lf,%lf%n", &fix.time, &fix.x, &fix.y, &fix.accuracy, &end) != 4 ||
        !is_blank_from(line, length, (size_t)end))
      quit("%s: line %zu isn't four numbers", path, number);
    if (count == capacity) {
      capacity = 2 * capacity + 1024;
      fixes = resize(fixes, capacity, sizeof *fixes);
      lines = resize(lines, capacity, sizeof *lines);
    }

    lines[count] = number;
    fixes[count++] = fix;
  }

  if (ferror(file)) quit("%s: %s", path, strerror(errno));
  free(line);
  fclose(file);
  return (Record){{fixes, count}, lines};
}

static void quit_if_wild(const char *path, Record record, double distance) {
  // The spare byte is for an empty record, since realloc may give NULL for no bytes.
  homerange_MutableBytes marks = {resize(NULL, record.fixes.size + 1, 1), record.fixes.size};
  homerange_IntOrProblem wild = homerange_mark_wild_fixes(record.fixes, distance, marks);
  if (wild.kind == homerange_IntOrProblem_failed) quit_with(&wild.failed);
  for (size_t at = 0; at < marks.size; at++)
    if (marks.data[at]) fprintf(stderr, "map_elk: %s: line %zu is a wild fix\n", path, record.lines[at]);
  if (wild.ok > 0)
    quit("a fix is wild if it's further than %.15g m from the middle of the five around it; "
         "the fifth argument changes that distance", distance);
  free(marks.data);
}

// A raster's keywords may be in either case.
static bool read_keyword(FILE *file, const char *keyword) {
  char word[16];
  return fscanf(file, " %15[A-Za-z_]", word) == 1 && strcasecmp(word, keyword) == 0;
}

// Reads where the raster lies along the axis 'x' or 'y', which is given by either its south-west
// corner or the centre of the cell there.
static bool read_origin(FILE *file, char axis, double *origin, bool *is_centre) {
  char word[16];
  if (fscanf(file, " %15[A-Za-z_]", word) != 1 || tolower(word[0]) != axis) return false;
  *is_centre = strcasecmp(word + 1, "llcenter") == 0;
  return (*is_centre || strcasecmp(word + 1, "llcorner") == 0) && fscanf(file, "%lf", origin) == 1;
}

// Any value but 0 marks a cell as impassable, and that includes a value that stands for no data.
static homerange_Grid read_terrain(const char *path) {
  FILE *file = open_input(path);
  homerange_Grid grid = {0};
  double south, value;
  size_t count;
  bool is_x_centre, is_y_centre;
  bool has_header = read_keyword(file, "ncols") && fscanf(file, "%" SCNd64, &grid.columns) == 1 &&
                    read_keyword(file, "nrows") && fscanf(file, "%" SCNd64, &grid.rows) == 1 &&
                    read_origin(file, 'x', &grid.west, &is_x_centre) &&
                    read_origin(file, 'y', &south, &is_y_centre) &&
                    read_keyword(file, "cellsize") && fscanf(file, "%lf", &grid.cell_size) == 1;
  if (!has_header || grid.columns < 1 || grid.rows < 1 || __builtin_mul_overflow(grid.columns, grid.rows, &count))
    quit("%s: expected ncols, nrows, xllcorner or xllcenter, yllcorner or yllcenter, and cellsize", path);
  if (is_x_centre) grid.west -= grid.cell_size / 2;
  if (is_y_centre) south -= grid.cell_size / 2;
  grid.north = south + (double)grid.rows * grid.cell_size;

  // A word here is either the one optional keyword, or a first cell such as NaN.
  uint8_t *impassable = resize(NULL, count, 1);
  size_t cell = 0;
  char word[16], extra;
  if (fscanf(file, " %15[A-Za-z_]", word) == 1) {
    if (sscanf(word, "%lf%c", &value, &extra) == 1) impassable[cell++] = value != 0;
    else if (strcasecmp(word, "NODATA_value") != 0 || fscanf(file, "%lf", &value) != 1)
      quit("%s: expected NODATA_value and a number, or else the first cell", path);
    else if (value == 0) quit("%s: 0 can't stand for no data", path);
  }

  for (; cell < count; cell++) {
    if (fscanf(file, "%lf", &value) != 1) quit("%s: cell %zu is missing or isn't a number", path, cell);
    impassable[cell] = value != 0;
  }

  if (fscanf(file, " %*c") != EOF || !feof(file)) quit("%s: there's more after the last cell", path);
  fclose(file);
  grid.impassable = (homerange_Bytes){impassable, count};
  return grid;
}

static void print_seconds(FILE *file, const void *cells, size_t cell) {
  int64_t time = ((const int64_t *)cells)[cell], second = homerange_microseconds_per_second;
  if (time == 0) fputc('0', file);
  else fprintf(file, "%" PRId64 ".%06" PRId64, time / second, time % second);
}

static void print_mark(FILE *file, const void *cells, size_t cell) { fputc('0' + ((const uint8_t *)cells)[cell], file); }

static void write_raster(const char *prefix, const char *name, const homerange_Grid *grid, const void *cells,
                         void (*print)(FILE *, const void *, size_t)) {
  char *path = resize(NULL, strlen(prefix) + strlen(name) + sizeof "-.asc", 1);
  sprintf(path, "%s-%s.asc", prefix, name);
  FILE *file = open_file(path, "w");
  fprintf(file, "ncols %" PRId64 "\nnrows %" PRId64 "\nxllcorner %.15g\nyllcorner %.15g\ncellsize %.15g\n",
          grid->columns, grid->rows, grid->west, grid->north - (double)grid->rows * grid->cell_size, grid->cell_size);
  for (size_t cell = 0; cell < grid->impassable.size; cell++) {
    print(file, cells, cell);
    fputc((cell + 1) % (size_t)grid->columns ? ' ' : '\n', file);
  }

  close_output(file, path);
  free(path);
}

static void write_mask(const char *prefix, const char *name, const homerange_Grid *grid, const uint8_t *mask,
                       homerange_CoverageOrProblem marked) {
  if (marked.kind == homerange_CoverageOrProblem_failed) quit_with(&marked.failed);
  write_raster(prefix, name, grid, mask, print_mark);
  printf("%s: %.2f km2, %.1f hours\n", name, (double)marked.ok.cells * grid->cell_size * grid->cell_size / 1e6,
         (double)marked.ok.microseconds / homerange_microseconds_per_second / 3600);
}

static bool parse_number(const char *text, double *number) {
  char *end;
  *number = strtod(text, &end);
  return end != text && *end == '\0';
}

int main(int count, char **arguments) {
  int64_t max_gap;
  double wild_distance = DEFAULT_WILD_METRES;
  char extra;
  if (count < 5 || count > 6 || sscanf(arguments[3], "%" SCNd64 "%c", &max_gap, &extra) != 1 ||
      (count == 6 && !parse_number(arguments[5], &wild_distance)))
    quit("usage: map_elk FIXES.csv TERRAIN.asc MAX_GAP_SECONDS OUTPUT_PREFIX [WILD_DISTANCE_METRES]");
  Record record = read_record(arguments[1]);
  homerange_FixSlice fixes = record.fixes;
  homerange_Grid grid = read_terrain(arguments[2]);
  const char *prefix = arguments[4];
  size_t cells = grid.impassable.size;

  quit_if_wild(arguments[1], record, wild_distance);
  homerange_MotionOrProblem motion = homerange_estimate_motion(fixes, max_gap);
  if (motion.kind == homerange_MotionOrProblem_failed) quit_with(&motion.failed);
  printf("motion variance: %.2f m2/s, from %" PRId64 " withheld fixes\n", motion.ok.variance, motion.ok.withheld_fixes);

  homerange_MutableIntSlice spent = {resize(NULL, cells, sizeof(int64_t)), cells};
  homerange_LedgerOrProblem filled = homerange_fill_time_grid(fixes, max_gap, motion.ok.variance, &grid, spent);
  if (filled.kind == homerange_LedgerOrProblem_failed) quit_with(&filled.failed);
  homerange_Ledger ledger = filled.ok;
  printf("seconds: %" PRId64 " recorded, %" PRId64 " used, %" PRId64 " omitted", ledger.record_seconds,
         ledger.used_seconds, ledger.omitted_seconds);
  printf(" (%" PRId64 " in gaps, %" PRId64 " off the grid, %" PRId64 " blocked)\n", ledger.gap_seconds,
         ledger.off_grid_seconds, ledger.blocked_seconds);
  write_raster(prefix, "seconds", &grid, spent.data, print_seconds);

  homerange_IntSlice times = {spent.data, cells};
  homerange_MutableBytes mask = {resize(NULL, cells, 1), cells};
  write_mask(prefix, "core", &grid, mask.data, homerange_fill_range_mask(times, CORE_PERCENT, mask));
  write_mask(prefix, "home", &grid, mask.data, homerange_fill_range_mask(times, HOME_PERCENT, mask));
  write_mask(prefix, "corridors", &grid, mask.data,
             homerange_fill_corridor_mask(times, CORE_PERCENT, OUTER_PERCENT, mask));
  close_output(stdout, "standard output");

  free(mask.data);
  free(spent.data);
  free((void *)grid.impassable.data);
  free((void *)fixes.data);
  free(record.lines);
}
