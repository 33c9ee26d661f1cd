// Follows one pass: a stretch of spraying in much the same direction.

import ./ledger { Volumes }
import ./plane { Point }
import ./timeline { Slice }

pub type Pass {
  pub readonly started_ms: Int,
  pub readonly ended_ms: Int,
  pub readonly volumes: Volumes = Volumes {},
  // The first and last known positions with the pump on.
  pub readonly from: Point? = none,
  pub readonly to: Point? = none,
  // The course is measured from one waypoint to the next. The heading won't do, since a multirotor
  // can fly back without turning its nose.
  waypoint: Point? = none,
  pub readonly has_turned: Bool = false,
}

pub fn Pass.new(started_ms: Int) -> Pass { Pass { started_ms, ended_ms: started_ms } }

// Waypoints are this many meters apart, so that a receiver's jitter isn't taken for a turn.
const stride_m = 3.0

// Adds a slice, of which `field_ul` fell in the field. `width` is the spray's usual width.
pub fn Pass.add(edit self, slice: Slice, field_ul: Int, width: F64) {
  if not slice.is_wet { return }

  @ended_ms = slice.to
  @volumes.metered_ul += slice.amount
  if slice.spray is none {
    @volumes.unknown_ul += slice.amount
  } else {
    @volumes.field_ul += field_ul
    @volumes.outside_ul += slice.amount - field_ul
  }

  (from, to) = slice.path else return
  start = @from else from
  waypoint = @waypoint else from
  (@from, @to, @waypoint) = (start, to, waypoint)
  if (to - waypoint).length() < stride_m { return }

  @has_turned = is_turn(waypoint - start, to - waypoint, width)
  @waypoint = to
}

// Whether a stride is more than 45 degrees off the course so far. A pass under two widths long has
// no course yet, so the step from one lane to the next doesn't become a pass of its own.
fn is_turn(course: Point, stride: Point, width: F64) -> Bool {
  course.length() >= 2.0 * width and course.cross(stride).abs() > course.dot(stride)
}
