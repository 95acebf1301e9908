// A small mapping job. It reads one animal's fixes and a terrain raster, and writes rasters of its
// time, ranges and corridors, in the ESRI ASCII format.
//
// Its parts are in job/. They're headers, so that this is the only file to compile.
#include "job/map.h"
#include "job/options.h"
#include "job/rasters.h"
#include "job/record.h"
#include "job/report.h"
#include "job/screening.h"
#include "job/terrain.h"

static void write_time_grids(const Map *map, const char *prefix) {
  if (!map->is_by_kind) {
    write_times(prefix, SECONDS, map->grid, map->layers[WHOLE].times.data);
    return;
  }

  int64_t *both = times_of_both_kinds(map);
  write_times(prefix, SECONDS, map->grid, both);
  write_times(prefix, STAYING, map->grid, map->layers[homerange_staying].times.data);
  write_times(prefix, TRAVELLING, map->grid, map->layers[homerange_travelling].times.data);
  free(both);
}

// Each outline is reported once its raster is written.
static void write_outlines(const Map *map, const char *prefix) {
  static const struct {
    Raster raster;
    homerange_Coverage (*mark)(const Map *, homerange_MutableBytes);
  } outlines[] = {{CORE, mark_core}, {HOME, mark_home}, {CORRIDORS, mark_corridors}};
  homerange_MutableBytes mask = allocate_bytes(map->grid->impassable.size);
  for (size_t at = 0; at < sizeof outlines / sizeof *outlines; at++) {
    homerange_Coverage coverage = outlines[at].mark(map, mask);
    write_mask(prefix, outlines[at].raster, map->grid, mask.data);
    print_coverage(RASTERS[outlines[at].raster].name, coverage, map->grid);
  }

  free(mask.data);
}

int main(int count, char **arguments) {
  Options options = read_options(count, arguments);
  Record record = read_record(options.fixes_path);
  homerange_Grid grid = read_terrain(options.terrain_path);
  quit_if_output(options.fixes_path, &options);
  quit_if_output(options.terrain_path, &options);
  Screened screened = screen(record, &options);

  // The report waits for the estimates, so that their refusal leaves none of it.
  Map map = estimate_map(screened.kept.fixes, &grid, &options);
  print_skipped(screened.skipped);
  for (int layer = 0; layer < layer_count(&map); layer++) {
    print_variance(&map.layers[layer]);
    fill_layer(&map, layer);
  }

  print_ledger(total_ledger(&map));
  if (map.is_by_kind) print_travel(&map);
  write_time_grids(&map, options.prefix);
  write_outlines(&map, options.prefix);
  close_output(stdout, "standard output");
  warn_of_impassable_cells(screened.kept, &grid);

  free_map(&map);
  free((void *)grid.impassable.data);
  free_record(screened.skipped);
  free_record(screened.kept);
}
