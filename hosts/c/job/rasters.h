// Writes the job's rasters, and keeps them from replacing its inputs.
#pragma once
#include <inttypes.h>
#include <sys/stat.h>

#include "files.h"
#include "options.h"

typedef enum { SECONDS, STAYING, TRAVELLING, CORE, HOME, CORRIDORS, RASTER_COUNT } Raster;

static const struct {
  const char *name;
  bool needs_travel;
} RASTERS[RASTER_COUNT] = {
    [SECONDS] = {.name = "seconds"},
    [STAYING] = {.name = "staying", .needs_travel = true},
    [TRAVELLING] = {.name = "travelling", .needs_travel = true},
    [CORE] = {.name = "core"},
    [HOME] = {.name = "home"},
    [CORRIDORS] = {.name = "corridors"},
};

// The caller frees it.
static char *raster_path(const char *prefix, Raster raster) {
  char *path = allocate(strlen(prefix) + strlen(RASTERS[raster].name) + sizeof "-.asc", 1);
  sprintf(path, "%s-%s.asc", prefix, RASTERS[raster].name);
  return path;
}

static bool is_same_file(const struct stat *a, const struct stat *b) { return a->st_dev == b->st_dev && a->st_ino == b->st_ino; }

// Goes by the files themselves, since one file can have many names.
static void quit_if_output(const char *input_path, const Options *options) {
  struct stat input, output;
  if (stat(input_path, &input) != 0) quit("%s: %s", input_path, strerror(errno));
  for (Raster raster = 0; raster < RASTER_COUNT; raster++) {
    if (RASTERS[raster].needs_travel && !options->has_travel) continue;
    char *path = raster_path(options->prefix, raster);
    if (stat(path, &output) == 0 && is_same_file(&input, &output))
      quit("the raster %s would be written over the input %s; give another prefix", path, input_path);
    free(path);
  }

  // A terminal can be both read and written with no harm.
  if (S_ISREG(input.st_mode) && fstat(fileno(stdout), &output) == 0 && is_same_file(&input, &output))
    quit("standard output is the input %s, so the report would change it", input_path);
}

static void print_seconds(FILE *file, const void *cells, size_t cell) {
  int64_t time = ((const int64_t *)cells)[cell], second = homerange_microseconds_per_second;
  if (time == 0) fputc('0', file);
  else fprintf(file, "%" PRId64 ".%06" PRId64, time / second, time % second);
}

static void print_mark(FILE *file, const void *cells, size_t cell) { fputc('0' + ((const uint8_t *)cells)[cell], file); }

static void write_raster(const char *prefix, Raster raster, const homerange_Grid *grid, const void *cells,
                         void (*print)(FILE *, const void *, size_t)) {
  char *path = raster_path(prefix, raster);
  FILE *file = open_file(path, "w");
  fprintf(file, "ncols %" PRId64 "\nnrows %" PRId64 "\nxllcorner %.15g\nyllcorner %.15g\ncellsize %.15g\n",
          grid->columns, grid->rows, grid->west, grid->north - (double)grid->rows * grid->cell_size, grid->cell_size);
  for (size_t cell = 0; cell < grid->impassable.size; cell++) {
    print(file, cells, cell);
    fputc((cell + 1) % (size_t)grid->columns ? ' ' : '\n', file);
  }

  close_output(file, path);
  free(path);
}

static void write_times(const char *prefix, Raster raster, const homerange_Grid *grid, const int64_t *microseconds) {
  write_raster(prefix, raster, grid, microseconds, print_seconds);
}

static void write_mask(const char *prefix, Raster raster, const homerange_Grid *grid, const uint8_t *mask) {
  write_raster(prefix, raster, grid, mask, print_mark);
}
