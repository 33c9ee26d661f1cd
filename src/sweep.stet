// Works out how the spray between two moments is shared among the cells.
//
// The spray is a line across the drone's heading, and gives out liquid evenly along its length and
// over time. So the liquid is a rectangle of width by time, which the flight bends onto the ground.
// That rectangle is cut into triangles, and the triangles along the cells' edges. A piece weighs
// what its area was in the rectangle, and not on the ground. This gives the inside of a turn its
// heavier dose, and needs no special case for hovering or flying sideways, which sweep no area.

import ./grid { Grid }
import ./ledger { Share }
import ./plane { Point, direction_of, point }

// `heading` is in degrees clockwise from north, and `width` is the spray's on the ground.
pub data Pose { at: Point, heading: F64, width: F64 }

// The degrees from one heading to another, the short way around.
pub fn turn_between(from: F64, to: F64) -> F64 { (to - from + 180.0).floor_mod(360.0) - 180.0 }

fn Pose.toward(self, other: Pose, fraction: F64) -> Pose {
  Pose {
    at: @at.mix(other.at, fraction),
    heading: @heading + turn_between(@heading, other.heading) * fraction,
    width: @width + (other.width - @width) * fraction,
  }
}

// The line of spray, measured in cells.
data Line { start: Point, span: Point }

fn Pose.line(self, cell_m: F64) -> Line {
  span = direction_of(@heading + 90.0).scale(@width / cell_m)
  Line { start: @at.scale(1.0 / cell_m) - span.scale(0.5), span }
}

// A piece's corner, with where it is on the ground (in cells) and in the rectangle of liquid.
data Corner { ground: Point, liquid: Point }

// The line's ends move on curves, which are followed in straight steps. They curve more if the
// spray widens as it turns.
fn steps_between(from: Pose, to: Pose, cell_m: F64) -> Int {
  turn = turn_between(from.heading, to.heading).abs()
  widening = (to.width - from.width).abs() / cell_m
  max(turn / 5.0, (20.0 * widening * turn.to_radians()).sqrt()).ceil().to_int_clamped(1)
}

// Triangles follow a line that turns or widens only roughly, so such a line is cut into strips. A
// drop is then off by at most a quarter of a strip's twist: 1/160 of a cell, or 1/320 of the width.
fn strips_between(from: Line, to: Line) -> Int {
  twist = (to.span - from.span).length()
  if twist == 0.0 { return 1 }
  width = max(from.span.length(), to.span.length())
  max(40.0 * twist, 80.0 * twist / width).ceil().to_int_clamped(1)
}

const weight_of_strip = 1e9

// A cell may have several of the shares.
pub fn shares(grid: Grid, from: Pose, to: Pose) -> List<Share> {
  steps = steps_between(from, to, grid.cell_m)
  lines = List.filled_by(steps + 1, i => from.toward(to, F64(i) / F64(steps)).line(grid.cell_m))
  strips = max(strips_between(lines[0], lines[1]), strips_between(lines[steps - 1], lines[steps]))

  var found = List<Share>()
  for step in 0..steps {
    for strip in 0..strips {
      corner = [(0, 0), (1, 0), (1, 1), (0, 1)].map(((across, later)) => {
        line = lines[step + later]
        Corner {
          ground: line.start + line.span.scale(F64(strip + across) / F64(strips)),
          liquid: point(F64(across), F64(later)),
        }
      })

      add_shares(edit found, grid, [corner[0], corner[1], corner[2]])
      add_shares(edit found, grid, [corner[0], corner[2], corner[3]])
    }
  }

  found
}

fn add_shares(edit found: List<Share>, grid: Grid, take triangle: List<Corner>) {
  cut_into_bands(triangle, 1, (row, band) => {
    cut_into_bands(band, 0, (column, piece) => {
      weight = (liquid_area(piece) * weight_of_strip).round().to_int() else panic("it's finite")
      if weight > 0 {
        found.push(Share { cell: grid.field_cell(column, row), weight })
      }
    })
  })
}

// Cuts a convex polygon at each whole number on an axis, and visits each band with its lower bound.
fn cut_into_bands(take polygon: List<Corner>, axis: Int, visit: fn(Int, [Corner])) {
  lowest = polygon.min_by(corner => corner.ground.component(axis)) else return
  var band = lowest.ground.component(axis).floor().to_int() else panic("a pose is on the globe")
  var rest = polygon
  while rest.any(corner => corner.ground.component(axis) >= F64(band + 1)) {
    (below, above) = cut(rest, axis, F64(band + 1))
    visit(band, below)
    rest = above
    band += 1
  }

  visit(band, rest)
}

// Returns the part of a convex polygon that's below the limit, and the part at or above it.
fn cut(polygon: [Corner], axis: Int, limit: F64) -> (List<Corner>, List<Corner>) {
  var below = List<Corner>(), above = List<Corner>()
  for i, from in polygon {
    to = next_corner(polygon, i)
    (start, end) = (from.ground.component(axis), to.ground.component(axis))
    if start < limit { below.push(from) } else { above.push(from) }
    if (start < limit) != (end < limit) {
      fraction = (limit - start) / (end - start)
      crossing = Corner {
        ground: from.ground.mix(to.ground, fraction),
        liquid: from.liquid.mix(to.liquid, fraction),
      }

      below.push(crossing)
      above.push(crossing)
    }
  }

  (below, above)
}

fn liquid_area(polygon: [Corner]) -> F64 {
  var twice = 0.0
  for i, corner in polygon { twice += corner.liquid.cross(next_corner(polygon, i).liquid) }
  twice.abs() / 2.0
}

fn next_corner(polygon: [Corner], i: Size) -> Corner {
  polygon[if i + 1 == polygon.size { 0 } else { i + 1 }]
}
