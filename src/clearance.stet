// Finds the parts of a straight line that keep clear of the field's boundary. A part is a pair of
// distances along the line.

import ./grid { Grid }
import ./plane { Point }

// Runs keep this far from the boundary, which is more than rounding their ends can move them, even
// if a run is then cut and its pieces' ends are rounded again.
pub const clearance_m = 0.02

pub fn edges_of(grid: Grid) -> List<(Point, Point)> {
  grid.boundary.edges.map(edge => (grid.plane.point_of(edge.from), grid.plane.point_of(edge.to)))
}

// The parts that are too near an edge. Each part between those is all inside the field or all
// outside.
pub fn blocked_parts(edges: [(Point, Point)], origin: Point, along: Point) -> List<(F64, F64)> {
  edges.filter_map(((from, to)) => blocked_part(from - origin, to - origin, along))
}

// What's left of a line between two distances, without the parts that are blocked.
pub fn clear_parts(blocked: [(F64, F64)], start: F64, end: F64) -> List<(F64, F64)> {
  var parts = List<(F64, F64)>(), from = start
  for (low, high) in blocked.sorted_by(((low, _)) => low) {
    if from < min(low, end) { parts.push((from, min(low, end))) }
    from = max(from, high)
  }

  if from < end { parts.push((from, end)) }
  parts
}

// The distances along a line from the origin between which an edge comes too near it.
fn blocked_part(from: Point, to: Point, along: Point) -> (F64, F64)? {
  (a, b) = (along.cross(from), along.cross(to))
  if min(a, b) > clearance_m or max(a, b) < -clearance_m { return none }

  // Each end that's too far to the side is drawn in along the edge.
  ends = [(from, a), (to, b)].map(((at, side)) => {
    near = side.clamp(-clearance_m, clearance_m)
    along.dot(if near == side { at } else { from.mix(to, (near - a) / (b - a)) })
  })

  (min(ends[0], ends[1]) - clearance_m, max(ends[0], ends[1]) + clearance_m)
}
