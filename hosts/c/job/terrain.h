// Reads the terrain from an ESRI ASCII raster.
#pragma once
#include <ctype.h>
#include <inttypes.h>
#include <strings.h>

#include "files.h"

// A raster's keywords may be in either case.
static bool read_keyword(FILE *file, const char *keyword) {
  char word[16];
  return fscanf(file, " %15[A-Za-z_]", word) == 1 && strcasecmp(word, keyword) == 0;
}

// Reads where the raster lies along the axis 'x' or 'y', which is given by either its south-west
// corner or the centre of the cell there.
static bool read_origin(FILE *file, char axis, double *origin, bool *is_centre) {
  char word[16];
  if (fscanf(file, " %15[A-Za-z_]", word) != 1 || tolower(word[0]) != axis) return false;
  *is_centre = strcasecmp(word + 1, "llcenter") == 0;
  return (*is_centre || strcasecmp(word + 1, "llcorner") == 0) && fscanf(file, "%lf", origin) == 1;
}

// Any value but 0 marks a cell as impassable, and that includes a value that stands for no data.
static homerange_Grid read_terrain(const char *path) {
  FILE *file = open_input(path);
  homerange_Grid grid = {0};
  double south, value;
  size_t count;
  bool is_x_centre, is_y_centre;
  bool has_header = read_keyword(file, "ncols") && fscanf(file, "%" SCNd64, &grid.columns) == 1 &&
                    read_keyword(file, "nrows") && fscanf(file, "%" SCNd64, &grid.rows) == 1 &&
                    read_origin(file, 'x', &grid.west, &is_x_centre) &&
                    read_origin(file, 'y', &south, &is_y_centre) &&
                    read_keyword(file, "cellsize") && fscanf(file, "%lf", &grid.cell_size) == 1;
  if (!has_header || grid.columns < 1 || grid.rows < 1 || __builtin_mul_overflow(grid.columns, grid.rows, &count))
    quit("%s: expected ncols, nrows, xllcorner or xllcenter, yllcorner or yllcenter, and cellsize", path);
  if (is_x_centre) grid.west -= grid.cell_size / 2;
  if (is_y_centre) south -= grid.cell_size / 2;
  grid.north = south + (double)grid.rows * grid.cell_size;

  // A word here is either the one optional keyword, or a first cell such as NaN.
  uint8_t *impassable = allocate(count, 1);
  size_t cell = 0;
  char word[16], extra;
  if (fscanf(file, " %15[A-Za-z_]", word) == 1) {
    if (sscanf(word, "%lf%c", &value, &extra) == 1) impassable[cell++] = value != 0;
    else if (strcasecmp(word, "NODATA_value") != 0 || fscanf(file, "%lf", &value) != 1)
      quit("%s: expected NODATA_value and a number, or else the first cell", path);
    else if (value == 0) quit("%s: 0 can't stand for no data", path);
  }

  for (; cell < count; cell++) {
    if (fscanf(file, "%lf", &value) != 1) quit("%s: cell %zu is missing or isn't a number", path, cell);
    impassable[cell] = value != 0;
  }

  if (fscanf(file, " %*c") != EOF || !feof(file)) quit("%s: there's more after the last cell", path);
  fclose(file);
  grid.impassable = (homerange_Bytes){impassable, count};
  return grid;
}

// A fix on a cell's edge is in the cell east or south of it, and one off the grid is on no cell.
static bool is_on_impassable_cell(homerange_Fix fix, const homerange_Grid *grid) {
  if (fix.x < grid->west || fix.y > grid->north) return false;
  double column = (fix.x - grid->west) / grid->cell_size, row = (grid->north - fix.y) / grid->cell_size;
  return column < (double)grid->columns && row < (double)grid->rows &&
         grid->impassable.data[(int64_t)row * grid->columns + (int64_t)column];
}
