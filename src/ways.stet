// Decides which ways a gap beside a finished pass may lie. A gap is measured across each of them,
// and is missed if it's closed in across any.

import ./passes { Leg, Pass, is_bent }
import ./plane { Point }

pub type Ways {
  pass: read Pass,
  // The way that the pass lies as a whole.
  overall: Point,
  // Its straight parts. There are none if it's all straight, since `overall` does for them.
  legs: List<Leg>,
  // How far to one side of a leg a gap may be.
  beside_m: F64,
}

pub fn Ways.new(pass: Pass, beside_m: F64) -> Ways {
  legs = if pass.is_straight() { List<Leg>() } else { pass.legs() }
  Ways { pass, overall: pass.direction(), legs, beside_m }
}

// Unit vectors for the ways that a gap at this place may lie. There's always one at least.
//
// Ground usually lies along the pass as a whole. But where the pass bends, it lies along the parts
// that are near it. And in a turn, the strip between the two lanes lies along the lane before.
pub fn Ways.at(self, at: Point) -> List<Point> {
  near = @legs_beside(at) + listed(@bend_near(at))
  (if near.is_empty() { [@overall] } else { near }) + listed(@lane_before_turn(at))
}

fn listed(way: Point?) -> List<Point> {
  if way is some(known) { [known] } else { [] }
}

fn Ways.legs_beside(self, at: Point) -> List<Point> {
  @legs.filter(leg => leg.is_beside(at, @beside_m)).map(leg => leg.direction())
}

// A part that's over 60 degrees off the course is a step between lanes.
const step_cos = 0.5

// The way of the nearest part of the pass, if that's off its course as a whole.
fn Ways.bend_near(self, at: Point) -> Point? {
  waypoints = @pass.waypoints
  (_, end) = try @pass.ends
  i = try waypoints.find_min_by(waypoint => (waypoint - at).length_squared())
  (from, to) = match @pass.joined_lane() {
    // The two passes look the same way where they join, so no ground falls between them.
    some(lane) if i == 0 => lane
    else => (waypoints[max(i - 1, 0)], waypoints.get(i + 1) else end)
  }

  along = try (to - from).normalize()
  if is_bent(along, @overall) and along.dot(@overall).abs() >= step_cos { along } else { none }
}

// A turn to the next lane, even around one that's skipped, is within this many spray widths.
const longest_turn = 4.0

// A pass turns back from the one before if it goes over 120 degrees from that one's way.
const turn_back_cos = -0.5

// The way that the pass before went, if a place is near its end, and this one turns back there.
fn Ways.lane_before_turn(self, at: Point) -> Point? {
  previous = try @pass.previous_end
  (way, (_, corner), (start, _)) = (try previous.way, previous.lane, try @pass.ends)
  radius = longest_turn * @pass.width
  if (at - corner).length() > radius { return none }

  for i, waypoint in @pass.waypoints {
    if (waypoint - corner).length() > radius { break }

    // It has no part in the turn if that was over before the pump came on again.
    if @pass.way_from(i).dot(way) < turn_back_cos {
      return if i > 0 or start == corner { way } else { none }
    }
  }

  none
}
