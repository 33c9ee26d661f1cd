// Divides the rectangle around a field into square cells, numbered row by row from the south-west.
// A cell belongs to the field if its center does.

import ./boundary { Boundary, Place }
import ./plane { Plane, Point, distance_to_segment, point }

// Why a field can't be divided into cells. `too_many_cells` has the number that it would need.
pub type BadGrid = too_many_cells(Int) | no_cells

BadGrid is Shown {
  fn text(self) -> Text {
    match self {
      :too_many_cells(needed) => "the field needs {needed} cells: raise max_cells or cell_m"
      :no_cells => "the field is too small to hold a cell: lower cell_m"
    }
  }
}

pub type Grid {
  pub readonly boundary: Boundary,
  pub readonly plane: Plane,
  pub readonly cell_m: F64,
  pub readonly columns: Size,
  pub readonly rows: Size,
  pub readonly in_field: List<Bool>,
} where columns > 0

pub fn Grid.new(take boundary: Boundary, cell_m: F64, max_cells: Size) -> Grid fails BadGrid {
  (south_west, north_east) = extremes(boundary)
  plane = Plane.new(south_west, north_east)
  extent = plane.point_of(north_east)
  (columns, rows) = ((extent.x / cell_m).ceil(), (extent.y / cell_m).ceil())
  needed = (columns * rows).to_int_clamped()
  if needed > max_cells { fail :too_many_cells(needed) }

  var grid = Grid {
    boundary,
    plane,
    cell_m,
    columns: columns.to_int_clamped(1, max(max_cells, 1)),
    rows: rows.to_int_clamped(0, max_cells),
    in_field: List.filled(needed, false),
  }

  for row in 0..grid.rows { grid.fill_row(row) }
  if not grid.in_field.has(true) { fail :no_cells }
  grid
}

// The south-west and north-east corners of the rectangle around the field.
fn extremes(boundary: Boundary) -> (Place, Place) {
  var low = boundary.edges[0].from, high = boundary.edges[0].from
  for edge in boundary.edges {
    low.latitude_e7 = min(low.latitude_e7, edge.from.latitude_e7)
    low.longitude_e7 = min(low.longitude_e7, edge.from.longitude_e7)
    high.latitude_e7 = max(high.latitude_e7, edge.from.latitude_e7)
    high.longitude_e7 = max(high.longitude_e7, edge.from.longitude_e7)
  }

  (low, high)
}

fn Grid.fill_row(edit self, row: Size) {
  y = (F64(row) + 0.5) * @cell_m
  var crossings = List<F64>()
  for edge in @boundary.edges {
    (a, b) = (@plane.point_of(edge.from), @plane.point_of(edge.to))
    if (a.y <= y) != (b.y <= y) { crossings.push(a.mix(b, (y - a.y) / (b.y - a.y)).x) }
  }

  crossings.sort_by(x => x)
  for i in 1..crossings.size by 2 {
    for column in @column_from(crossings[i - 1])..@column_from(crossings[i]) {
      @in_field[row * @columns + column] = true
    }
  }
}

// The first column whose center is at or east of x, or `columns` if there's none.
fn Grid.column_from(self, x: F64) -> Size { (x / @cell_m - 0.5).ceil().to_int_clamped(0, @columns) }

fn Grid.row_from(self, y: F64) -> Size { (y / @cell_m - 0.5).ceil().to_int_clamped(0, @rows) }

// The square meters in this many cells.
pub fn Grid.area(self, cell_count: Int) -> F64 { F64(cell_count) * @cell_m * @cell_m }

// How far apart to space parallel lines, for each to have one cell in each row or column that it
// crosses. `across` is a unit vector that's square to them.
pub fn Grid.line_spacing(self, across: Point) -> F64 { @cell_m * across.max_abs_component() }

pub fn Grid.center(self, cell: Size) -> Point {
  point(F64(cell % @columns) + 0.5, F64(cell / @columns) + 0.5).scale(@cell_m)
}

// Returns none for a cell that's outside the field.
pub fn Grid.field_cell(self, column: Int, row: Int) -> Size? {
  if not (0 <= column < @columns and 0 <= row < @rows) { return none }
  cell = row * @columns + column
  if @in_field[cell] { cell } else { none }
}

pub fn Grid.field_cell_beside(self, cell: Size, east: Int, north: Int) -> Size? {
  @field_cell(cell % @columns + east, cell / @columns + north)
}

pub fn Grid.field_cell_at(self, at: Point) -> Size? {
  @field_cell(try (at.x / @cell_m).floor().to_int(), try (at.y / @cell_m).floor().to_int())
}

// The field's cells that have any part within `radius` of a segment, and a few that nearly do.
pub fn Grid.field_cells_near(self, from: Point, to: Point, radius: F64) -> List<Size> {
  reach = radius + point(@cell_m, @cell_m).length() / 2.0
  (low, high) = (from.min(to) - point(reach, reach), from.max(to) + point(reach, reach))
  var cells = List<Size>()
  for row in @row_from(low.y)..@row_from(high.y) {
    for column in @column_from(low.x)..@column_from(high.x) {
      cell = @field_cell(column, row) else continue
      if distance_to_segment(@center(cell), from, to) <= reach { cells.push(cell) }
    }
  }

  cells
}

// The field's cells that share a side or a corner with this one.
pub fn Grid.field_neighbors(self, cell: Size) -> List<Size> {
  (column, row) = (cell % @columns, cell / @columns)
  [(-1, -1), (0, -1), (1, -1), (-1, 0), (1, 0), (-1, 1), (0, 1), (1, 1)].filter_map(
    ((east, north)) => @field_cell(column + east, row + north)
  )
}
