import ./problem { Problem }
import ./units { is_coordinate, is_length }

// A raster of square cells. Every array of cells goes row by row from the north-west corner, so a
// cell's index is `row * columns + column`.
pub data Grid {
  // The x of the western edge, in the fixes' projection.
  west: F64,
  // The y of the northern edge.
  north: F64,
  // The side of a cell, in metres.
  cell_size: F64,
  columns: Int,
  rows: Int,
  // A byte for each cell, which is 0 where the animal can be, and anything else where it can't.
  impassable: [u8],
}

pub spec fn Grid.is_valid(self) -> Bool {
  @has_valid_shape() and @impassable.size == @columns * @rows
}

pub spec fn Grid.has_valid_shape(self) -> Bool {
  is_coordinate(@west)
    and is_coordinate(@north)
    and is_length(@cell_size)
    and @columns >= 1
    and @rows >= 1
}

pub fn Grid.check(self) fails Problem {
  claim succeeds == @is_valid()
  claim if fails problem {
    problem == if @has_valid_shape() { :wrong_size } else { :bad_grid }
  }

  is_placed = is_coordinate(@west) and is_coordinate(@north) and is_length(@cell_size)
  if not is_placed or @columns < 1 or @rows < 1 { fail :bad_grid }
  if @columns.checked_mul(@rows) != @impassable.size { fail :wrong_size }
}
