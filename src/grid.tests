import ./boundary { Edge }
import ./samples { grid_of, horseshoe, outline, rectangle }

test "a field's cells add up to its area" {
  grid = grid_of(horseshoe(), each(0.5, 1.0, 2.0))
  expect grid.area(grid.in_field.count(is_in => is_in)) == 2800.0
}

test "a cell is in the field when the exact boundary holds its center" {
  grid = grid_of(outline([(0.0, 7.3), (31.0, 0.0), (17.2, 12.1), (25.0, 29.0)]), 1.0)
  for cell, is_in in grid.in_field {
    center = grid.plane.place_of(grid.center(cell))
    expect is_in == grid.boundary.holds(Edge { from: center, to: center })
    expect grid.field_cell_at(grid.center(cell)) == if is_in { cell } else { none }
  }
}

test "a point beyond the grid has no cell" {
  grid = grid_of(rectangle(10.0, 10.0), 1.0)
  expect grid.field_cell_at(each(point(-0.1, 5.0), point(15.0, 5.0), point(5.0, 1e30))) is none
}

test "a field that doesn't suit the cell size is refused" {
  expect Grid.new(Boundary.new(rectangle(9.5, 9.5)), 1.0, 99) fails :too_many_cells(100)
  expect Grid.new(Boundary.new(rectangle(9.5, 9.5)), 1.0, 100) succeeds
  expect Grid.new(Boundary.new(rectangle(0.4, 9.5)), 1.0, 100) fails :no_cells
}
