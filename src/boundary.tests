fn at(east: Int, north: Int) -> Place { Place { latitude_e7: north, longitude_e7: east } }

fn line(x1: Int, y1: Int, x2: Int, y2: Int) -> Edge { Edge { from: at(x1, y1), to: at(x2, y2) } }

// A square of side 12, with a notch from x = 4 to 8 that's cut down from the top to y = 4.
fn notched() -> List<Place> {
  [at(0, 0), at(12, 0), at(12, 12), at(8, 12), at(8, 4), at(4, 4), at(4, 12), at(0, 12)]
}

test "a line is held only if all of it is in the field" {
  field = Boundary.new(each(notched(), notched().reversed()))
  expect field.holds(line(1, 2, 11, 2))
  expect field.holds(line(2, 4, 2, 4))
  expect not field.holds(line(2, 8, 10, 8))  // Both ends are in the field.
  expect not field.holds(line(5, 8, 7, 8))
  expect not field.holds(line(2, 6, 6, 2))  // It touches a corner of the notch.
  expect not field.holds(line(1, 0, 11, 0))
}

type Coordinate = Int where -1 <= it <= 13

test "holding a line agrees with walking along it" (
  x1: Coordinate,
  y1: Coordinate,
  x2: Coordinate,
  y2: Coordinate,
) {
  // The steps are fine enough to land on each whole x and y that the line crosses.
  steps = max((x2 - x1).abs(), 1) * max((y2 - y1).abs(), 1)
  is_inside = (steps + 1).all_below(step => {
    (x, y) = (x1 * steps + (x2 - x1) * step, y1 * steps + (y2 - y1) * step)
    0 < x < 12 * steps
      and 0 < y < 12 * steps
      and not (4 * steps <= x <= 8 * steps and y >= 4 * steps)
  })

  expect Boundary.new(notched()).holds(line(x1, y1, x2, y2)) == is_inside
}

test "repeated corners, and corners along a straight edge, are accepted" {
  corners = [at(0, 0), at(2, 0), at(2, 0), at(4, 0), at(6, 0), at(0, 6), at(0, 0)]
  expect Boundary.new(corners).edges.size == 5
}

test "an outline that doesn't enclose one field is refused" {
  expect Boundary.new([]) fails :too_few_corners
  expect Boundary.new([at(0, 0), at(5, 5), at(0, 0)]) fails :too_few_corners
  expect Boundary.new([at(0, 0), at(5, 5), at(9, 9)]) fails :crosses_itself(_)
  expect Boundary.new([at(0, 0), at(9, 9), at(9, 0), at(0, 9)]) fails :crosses_itself(_)
  expect Boundary.new([at(0, 0), at(8, 0), at(8, 8), at(4, 0), at(0, 8)]) fails :crosses_itself(_)
}
