// Follows one pass: a stretch of spraying in much the same direction.

import ./grid { Grid }
import ./ground { Doubt }
import ./ledger { Volumes }
import ./plane { Point }
import ./regions { Axis }
import ./timeline { Slice }

pub type Pass {
  // The spray's usual width.
  width: F64,
  pub readonly started_ms: Int,
  pub readonly ended_ms: Int,
  pub readonly volumes: Volumes = Volumes {},
  // The first and last known positions with the pump on, in this pass and the one before.
  pub readonly ends: (Point, Point)? = none,
  previous_ends: (Point, Point)?,
  // The course is measured from one waypoint to the next. The heading won't do, since a multirotor
  // can fly back without turning its nose.
  waypoint: Point? = none,
  pub readonly course: Axis = Axis.new(),
  // The field's cells that it has flown over.
  pub readonly cells: Set<Size> = Set(),
  // The cells that were in reach of its outages, some of them more than once.
  pub readonly in_reach: List<Size> = [],
}
  // **No liquid is lost or invented.**
  claim @volumes.add_up()
  claim every method {
    every cell: Size { @cells.has(cell) or not (old @cells).has(cell) }
  }

pub fn Pass.new(started_ms: Int, width: F64, previous_ends: (Point, Point)?) -> Pass {
  Pass { width, started_ms, ended_ms: started_ms, previous_ends }
}

// Waypoints are this many meters apart, so that a receiver's jitter isn't taken for a turn.
const stride_m = 3.0

// Whether the drone has gone more than 45 degrees off its course by the time of this slice. A pass
// under two widths long has no course yet, so the step between lanes isn't a pass of its own.
pub fn Pass.has_turned(self, slice: Slice) -> Bool {
  (at, _) = slice.path else return false
  (start, _) = @ends else return false
  waypoint = @waypoint else return false
  (course, stride) = (waypoint - start, at - waypoint)
  course.length() >= 2.0 * @width
    and stride.length() >= stride_m
    and course.cross(stride).abs() > course.dot(stride)
}

// Adds a slice, which put `field_ul` in the field and affected these cells.
pub fn Pass.add(edit self, grid: Grid, slice: Slice, field_ul: Int, cells: [Size]) {
  claim every cell in cells { @cells.has(cell) }

  @cells.extend(cells)
  if not slice.is_wet { return }

  @ended_ms = slice.to
  @volumes.metered_ul += slice.amount
  if slice.spray is none {
    @volumes.unknown_ul += slice.amount
  } else {
    @volumes.field_ul += field_ul
    @volumes.outside_ul += slice.amount - field_ul
  }

  if slice.path is some((from, to)) { @advance(grid, from, to) }
}

pub fn Pass.add_outage(edit self, grid: Grid, doubt: Doubt) {
  claim every cell in old @in_reach + doubt.in_reach { @in_reach.has(cell) }

  @cells.extend(doubt.crossed)
  @in_reach.extend(doubt.in_reach)

  // Each of many outages may reach the whole field.
  if @in_reach.size > 2 * grid.in_field.size { regions.put_in_order(edit @in_reach) }
}

fn Pass.advance(edit self, grid: Grid, from: Point, to: Point) {
  // If the spray has picked up again further along its lane, the ground in between was skipped.
  if (@ends else @previous_ends) is some((start, end)) and is_further_on(start, end, from, @width) {
    @cells.extend(skipped_cells(grid, end, from, (end - start).normalize_or_zero(), @width))
  }

  @ends = (@ends?.0 else from, to)
  stride = from - (@waypoint else from)
  if @waypoint is none or stride.length() >= stride_m {
    @course.add(stride.normalize_or_zero())
    @waypoint = from
  }
}

// A lane's cells from where its spray stopped to where it picked up again. The ends are square,
// since the ground behind is another pass's, and that ahead hasn't been reached.
fn skipped_cells(grid: Grid, from: Point, to: Point, ahead: Point, width: F64) -> List<Size> {
  var cells = grid.field_cells_near(from, to, width / 2.0 - grid.cell_m / 2.0)
  (first, last) = (from.dot(ahead) - grid.cell_m / 2.0, to.dot(ahead))
  cells.retain(cell => first <= grid.center(cell).dot(ahead) <= last)
  cells
}

// Whether `at` is in line with the lane from `start` to `end`, and beyond it.
fn is_further_on(start: Point, end: Point, at: Point, width: F64) -> Bool {
  ahead = (end - start).normalize() else return false
  ahead.dot(at - end) > 0.01 and ahead.cross(at - end).abs() < width / 3.0
}
