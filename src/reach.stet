// Works out the ground that a drone could have sprayed in a positioning outage.

import ./grid { Grid }
import ./plane { Point, point }

// Where the drone was at some time.
pub data Fix { time: Int, at: Point }

// A fix may be off by this many meters without making the drone seem faster than it is.
const jitter_m = 0.1

// The least speed that would take the drone through all these fixes on time.
pub fn speed_through(fixes: [Fix]) -> F64 {
  var speed = 0.0
  for i in 1..fixes.size {
    meters = (fixes[i].at - fixes[i - 1].at).length() - jitter_m
    speed = max(speed, meters * 1000.0 / F64(fixes[i].time - fixes[i - 1].time))
  }

  speed
}

// The first and last moments at which liquid may have flowed, and the spray's greatest width.
pub data Flow { first: Int, last: Int, width: F64 }

// An outage in which liquid may have flowed. The flight may have no fix on one side of it.
pub data Reach { before: Fix?, after: Fix?, flow: Flow, top_speed: F64 }

// Whether it allows for liquid that landed in the millisecond from this time.
pub spec fn Reach.allows_for(self, time: Int) -> Bool { @flow.first <= time < @flow.last }

// The field's cells under the straight line between the fixes, even if it's too long for the top
// speed. With only one fix, they're those under the spray there.
pub fn Reach.line(self, grid: Grid) -> List<Size> {
  from = @before else @after else return []
  grid.field_cells_near(from.at, (@after else from).at, @flow.width / 2.0)
}

// The field's cells that have any part in reach, and a few that nearly do, in ascending order.
pub fn Reach.cells(self, grid: Grid) -> List<Size> {
  claim every cell in result { @touches(grid, cell) }

  fix = [@before, @after].filter_map(side => side).min_by(side => @radius(side)) else return []
  var cells = grid.field_cells_near(fix.at, fix.at, @radius(fix))
  cells.retain(cell => @touches(grid, cell))
  cells
}

// Whether the drone had time to bring its spray to the cell from the fix before, to get from there
// to the fix after, and to do both. With no fix at all, nothing is known.
pub fn Reach.touches(self, grid: Grid, cell: Size) -> Bool {
  var total = 0.0, total_slope = point(0.0, 0.0)
  for side in [@before, @after] {
    fix = side else continue
    offset = grid.center(cell) - fix.at
    (distance, slope) = (offset.length(), offset.normalize_or_zero())
    if least_in_cell(distance, slope, grid.cell_m) > @radius(fix) { return false }
    total += distance
    total_slope += slope
  }

  before = @before else return @after is not none
  after = @after else return true
  least_in_cell(total, total_slope, grid.cell_m) <= @flight(after.time - before.time) + @flow.width
}

// How far from a fix the spray can have fallen.
fn Reach.radius(self, fix: Fix) -> F64 {
  @flight(max(@flow.last - fix.time, fix.time - @flow.first)) + @flow.width / 2.0
}

fn Reach.flight(self, ms: Int) -> F64 { @top_speed * F64(ms) / 1000.0 }

// A lower bound for a distance, or a sum of them, that has this value and slope at a cell's center.
// It's safe because distances are convex, so they never fall below their tangent.
fn least_in_cell(value: F64, slope: Point, cell_m: F64) -> F64 {
  value - (slope.x.abs() + slope.y.abs()) * cell_m / 2.0
}
