import ./samples { grid_of, rectangle }

fn pose(x: F64, y: F64, heading: F64, width: F64) -> Pose {
  Pose { at: point(x, y), heading, width }
}

// The fraction of the liquid that each cell gets. The last item is what falls outside the field.
fn fractions(grid: Grid, from: Pose, to: Pose) -> List<F64> {
  found = shares(grid, from, to)
  whole = F64(found.sum(share => share.weight))
  var result = List.filled(grid.in_field.size + 1, 0.0)
  for share in found {
    result[share.cell else grid.in_field.size] += F64(share.weight) / whole
  }

  result
}

// Follows a great many single drops, and expects each cell to get those that fall well within it,
// and no more than those that fall within 2 cm of it.
fn expect_same_as_drops(from: Pose, to: Pose, turn: F64) {
  grid = field()
  var least = List.filled(101, 0.0), most = List.filled(101, 0.0)
  drops = 10_000
  for drop in 0..drops {
    time = (F64(drop) + 0.5) / F64(drops)
    width = from.width * (1.0 - time) + to.width * time
    offset = ((F64(drop) * 0.618_033_988_75).floor_mod(1.0) - 0.5) * width
    angle = (from.heading + turn * time).to_radians()
    x = from.at.x * (1.0 - time) + to.at.x * time + offset * angle.cos()
    y = from.at.y * (1.0 - time) + to.at.y * time - offset * angle.sin()

    var near = List<Size>()
    for (east, north) in [(-0.02, -0.02), (-0.02, 0.02), (0.02, -0.02), (0.02, 0.02)] {
      near.push_unique(grid.field_cell_at(point(x + east, y + north)) else 100)
    }

    if near.size == 1 { least[near[0]] += 1.0 / F64(drops) }
    for cell in near { most[cell] += 1.0 / F64(drops) }
  }

  for cell, fraction in fractions(grid, from, to) {
    expect least[cell] - 0.002 <= fraction <= most[cell] + 0.002
  }
}

fn field() -> Grid { grid_of(rectangle(9.9, 9.9), 1.0) }

test "straight flight wets each cell by how much of it is under the spray" {
  found = fractions(field(), pose(5.0, 2.0, 0.0, 3.0), pose(5.0, 4.0, 0.0, 3.0))
  for cell, fraction in found {
    covered = match cell {
      24 | 25 | 34 | 35 => 1.0
      23 | 26 | 33 | 36 => 0.5
      else => 0.0
    }

    expect fraction.is_near(covered / 6.0, 1e-6)
  }
}

test "hovering puts it all on one line, even one that's on a cell's edge" {
  hover = pose(5.0, each(2.0, 2.5), 0.0, 2.0)
  found = fractions(field(), hover, hover)
  expect (found[14] + found[24]).is_near(0.5, 1e-6) and (found[15] + found[25]).is_near(0.5, 1e-6)
}

test "spray over the boundary falls outside" {
  found = fractions(field(), pose(1.0, 2.0, 0.0, 4.0), pose(1.0, 4.0, 0.0, 4.0))
  expect found[100].is_near(0.25, 1e-6)
}

type Decimeters = Int where 0 <= it <= 100
type Heading = Int where 0 <= it < 360
type Turn = Int where -179 <= it <= 179
data End { x: Decimeters, y: Decimeters, width: Decimeters }

fn End.facing(self, heading: Int) -> Pose {
  pose(F64(@x) / 10.0, F64(@y) / 10.0, F64(heading.floor_mod(360)), F64(@width) / 10.0)
}

test "any sweep agrees with single drops" (from: End, to: End, heading: Heading, turn: Turn) {
  expect_same_as_drops(from.facing(heading), to.facing(heading + turn), F64(turn))
}

test "a spray that widens, pivots or closes on the spot agrees with single drops" {
  expect_same_as_drops(pose(0.05, 0.05, 0.0, 0.0), pose(0.05, 0.05, 0.0, 0.2), 0.0)
  expect_same_as_drops(pose(0.05, 0.05, 0.0, 1.4), pose(0.05, 0.05, 6.0, 1.6), 6.0)
  expect_same_as_drops(pose(0.05, 0.05, 2.0, 4.1), pose(0.05, 0.05, 3.0, 0.0), 1.0)
}
