// Follows one pass: a stretch of spraying in much the same direction.

import ./grid { Grid }
import ./ground { Doubt }
import ./ledger { Volumes }
import ./plane { Point, direction_of, distance_to_segment }
import ./regions { Axis }
import ./sweep { Pose }
import ./timeline { Slice }

// How a pass ended, which is all that the next needs to know of it.
pub data PassEnd {
  // The line that it ended on.
  lane: (Point, Point),
  // The way that its last leg went, of those that are long enough to be a lane.
  way: Point?,
}

pub type Pass {
  // The spray's usual width.
  pub readonly width: F64,
  pub readonly started_ms: Int,
  pub readonly ended_ms: Int,
  pub readonly volumes: Volumes = Volumes {},
  // The first and last known positions with the pump on.
  pub readonly ends: (Point, Point)? = none,
  // It's none if there was no pass before, or that one had no known position.
  pub readonly previous_end: PassEnd?,
  // The spray at each end. It's none if the pass has ground beyond it, skipped or in doubt.
  first_spray: Pose? = none,
  last_spray: Pose? = none,
  // The course is measured from one waypoint to the next. The heading won't do, since a multirotor
  // can fly back without turning its nose.
  pub readonly waypoints: List<Point> = [],
  pub readonly course: Axis = Axis.new(),
  // The field's cells that it has flown over.
  pub readonly cells: Set<Size> = Set(),
  // The cells that were in reach of its outages, some of them more than once.
  pub readonly in_reach: List<Size> = [],
}
  // **No liquid is lost or invented.**
  claim @volumes.add_up()
  claim every method {
    every cell: Size { @cells.has(cell) or not (old @cells).has(cell) }
  }

pub fn Pass.new(started_ms: Int, width: F64, previous_end: PassEnd?) -> Pass {
  Pass { width, started_ms, ended_ms: started_ms, previous_end }
}

// Waypoints are this many meters apart, so that a receiver's jitter isn't taken for a turn.
const stride_m = 3.0

// A pass has turned at 45 degrees off its course, and has bent at about 10. These are tangents.
const turn_tan = 1.0
const bend_tan = 0.18

// A leg keeps its direction to within about 5 degrees.
const leg_cos = 0.996

// Whether the drone has turned by the time of this slice. A pass under two widths long has no
// course yet, so the step between lanes isn't a pass of its own.
pub fn Pass.has_turned(self, slice: Slice) -> Bool {
  (at, _) = slice.path else return false
  (start, _) = @ends else return false
  waypoint = @waypoints.last() else return false
  (course, stride) = (waypoint - start, at - waypoint)
  course.length() >= 2.0 * @width
    and stride.length() >= stride_m
    and course.cross(stride).abs() > turn_tan * course.dot(stride)
}

// A unit vector for the way that it mostly lies. With less than a stride, that goes by its ends.
pub fn Pass.direction(self) -> Point {
  if @waypoints.size == 1 and @ends is some((start, end)) and start != end {
    (end - start).normalize_or_zero()
  } else {
    @course.direction()
  }
}

// Whether two lines are a bend apart, whichever way each of them points.
pub fn is_bent(a: Point, b: Point) -> Bool { a.cross(b).abs() > bend_tan * a.dot(b).abs() }

// The line that the pass has ended on so far. That's the whole of it, unless it has bent.
fn Pass.lane(self) -> (Point, Point)? {
  (start, end) = try @ends
  recent = @waypoints.get(@waypoints.size - 2) else start
  (if is_bent(end - start, end - recent) { recent } else { start }, end)
}

// The line that the pass before ended on, if this one carries straight on from it.
pub fn Pass.joined_lane(self) -> (Point, Point)? {
  lane = (try @previous_end).lane
  if lane.1 == @ends?.0 { lane } else { none }
}

// A unit vector from a waypoint to the next, or to the pass's end.
pub fn Pass.way_from(self, i: Size) -> Point {
  to = @waypoints.get(i + 1) else @ends?.1 else panic("a pass with a waypoint has ends")
  (to - @waypoints[i]).normalize_or_zero()
}

pub fn Pass.is_straight(self) -> Bool {
  along = @direction()
  for i in 0..@waypoints.size {
    if is_bent(@way_from(i), along) { return false }
  }

  true
}

// A straight part of a pass, from one waypoint to a later one.
pub type Leg { from: Point, to: Point }

fn Leg.length(self) -> F64 { (@to - @from).length() }

pub fn Leg.direction(self) -> Point { (@to - @from).normalize_or_zero() }

// Whether a place is level with it, and at most this far to one side. Waypoints cut corners, so it
// may really go on for a stride at each end.
pub fn Leg.is_beside(self, at: Point, distance: F64) -> Bool {
  (along, offset) = (@direction(), at - @from)
  -stride_m <= along.dot(offset) <= @length() + stride_m and along.cross(offset).abs() <= distance
}

// Its parts that keep their direction for two strides or more.
pub fn Pass.legs(self) -> List<Leg> {
  var legs = List<Leg>(), first = 0
  for i in 1..@waypoints.size {
    leg = Leg { from: @waypoints[first], to: @waypoints[i] }
    if i + 1 < @waypoints.size and leg.direction().dot(@way_from(i)) > leg_cos { continue }
    if i - first >= 2 { legs.push(leg) }
    first = i
  }

  legs
}

pub fn Pass.end(self) -> PassEnd? {
  last_long_leg = @legs().last_where(leg => leg.length() >= 2.0 * @width)
  PassEnd { lane: try @lane(), way: last_long_leg.map(leg => leg.direction()) }
}

// Adds a slice, which put `field_ul` in the field and affected these cells.
pub fn Pass.add(edit self, grid: Grid, slice: Slice, field_ul: Int, cells: [Size]) {
  claim every cell in cells { @cells.has(cell) }

  @cells.extend(cells)
  if not slice.is_wet { return }

  if slice.from == @started_ms { @first_spray = slice.spray?.0 }
  @last_spray = slice.spray?.1
  @ended_ms = slice.to
  @volumes.metered_ul += slice.amount
  if slice.spray is none {
    @volumes.unknown_ul += slice.amount
  } else {
    @volumes.field_ul += field_ul
    @volumes.outside_ul += slice.amount - field_ul
  }

  if slice.path is some((from, to)) { @advance(grid, from, to) }
}

pub fn Pass.add_outage(edit self, grid: Grid, doubt: Doubt) {
  claim every cell in old @in_reach + doubt.in_reach { @in_reach.has(cell) }

  @cells.extend(doubt.crossed)
  @in_reach.extend(doubt.in_reach)

  // Each of many outages may reach the whole field.
  if @in_reach.size > 2 * grid.in_field.size { regions.put_in_order(edit @in_reach) }
}

fn Pass.advance(edit self, grid: Grid, from: Point, to: Point) {
  // If the spray has picked up again further along its lane, the ground in between was skipped.
  if (@lane() else @previous_end?.lane) is some((start, end))
      and is_further_on(start, end, from, @width) {
    @cells.extend(skipped_cells(grid, end, from, (end - start).normalize_or_zero(), @width))
    if @ends is none { @first_spray = none }
  }

  @ends = (@ends?.0 else from, to)
  stride = from - (@waypoints.last() else from)
  if @waypoints.is_empty() or stride.length() >= stride_m {
    @course.add(stride.normalize_or_zero())
    @waypoints.push(from)
  }
}

// Whether a cell is under the spray at one of the pass's ends, and `at` is beyond that end. In a
// curve, or with the nose off course, the spray there isn't square to the pass as a whole.
pub fn Pass.faces_end(self, grid: Grid, at: Point, cell: Size) -> Bool {
  (start, end) = @ends else return false
  first_spray = if @joined_lane() is none { @first_spray } else { none }
  [(first_spray, start - end), (@last_spray, end - start)].any(((spray, outward)) => {
    pose = spray else return false
    nose = direction_of(pose.heading)
    nose.dot(at - pose.at) * nose.dot(outward) > 0.0 and is_under(pose, grid, cell)
  })
}

// Whether a cell is the pass's own, or is under the spray where it took over from the one before.
pub fn Pass.takes_in(self, grid: Grid, cell: Size) -> Bool {
  @cells.has(cell)
    or (@joined_lane() is not none and @first_spray is some(pose) and is_under(pose, grid, cell))
}

fn is_under(spray: Pose, grid: Grid, cell: Size) -> Bool {
  half = direction_of(spray.heading + 90.0).scale(spray.width / 2.0)
  distance_to_segment(grid.center(cell), spray.at - half, spray.at + half) <= grid.cell_m
}

// A lane's cells from where its spray stopped to where it picked up again. The ends are square,
// since the ground behind is another pass's, and that ahead hasn't been reached.
fn skipped_cells(grid: Grid, from: Point, to: Point, ahead: Point, width: F64) -> List<Size> {
  var cells = grid.field_cells_near(from, to, width / 2.0 - grid.cell_m / 2.0)
  (first, last) = (from.dot(ahead) - grid.cell_m / 2.0, to.dot(ahead))
  cells.retain(cell => first <= grid.center(cell).dot(ahead) <= last)
  cells
}

// Whether `at` is in line with the lane from `start` to `end`, and beyond it.
fn is_further_on(start: Point, end: Point, at: Point, width: F64) -> Bool {
  ahead = (end - start).normalize() else return false
  ahead.dot(at - end) > 0.01 and ahead.cross(at - end).abs() < width / 3.0
}
