// What a pass reports when its lane is curved, or the nose is off course.

import ../src/patches { Patch }
import ../src/plane { Point, direction_of, distance_to_segment, point }
import ../src/samples { place, point_of, rectangle }
import ./drone { Drone, full_flow }

type Radius = Int where 24 <= it <= 36
type Sweep = Int where 30 <= it <= 300
type Crab = Int where -25 <= it <= 25
type GapWidth = Int where 0 <= it <= 4

// Sprays clockwise around the middle of a field of 100 by 100, between two bearings from there. The
// nose points `crab` degrees to the right of the course.
fn Drone.spray_arc(edit self, radius: F64, from: F64, to: F64, crab: F64 = 0.0) {
  ticks = (radius * (to - from).to_radians() / 0.5).round().to_int_clamped(1)
  for tick in 0..=ticks {
    bearing = from + (to - from) * F64(tick) / F64(ticks)
    @at = on_circle(radius, bearing)
    @heading = (bearing + 90.0 + crab).floor_mod(360.0)
    @tick(if tick == 0 { 0 } else { full_flow })
  }

  @end_flight()
}

fn on_circle(radius: F64, bearing: F64) -> Point {
  point(50.0, 50.0) + direction_of(bearing).scale(radius)
}

fn is_among(found: [Patch], at: Point) -> Bool {
  spot = place(at.x, at.y)
  found.flat_map(patch => patch.rows).any(row => {
    row.south_west.latitude_e7 <= spot.latitude_e7 <= row.north_east.latitude_e7
      and row.south_west.longitude_e7 <= spot.longitude_e7 <= row.north_east.longitude_e7
  })
}

test "on curved lanes, the ground that's just ahead isn't called missed" {
  var drone = Drone.new(rectangle(100.0, 100.0))
  for radius in [36.0, 42.0] { drone.spray_arc(radius, 0.0, 360.0) }
  expect drone.findings() == List.filled(8, [])
}

test "a lane that starts off to the side of a curve's end hasn't skipped the ground between" {
  var drone = Drone.new(rectangle(100.0, 100.0))
  drone.spray_arc(28.0, 0.0, 360.0)
  drone.spray_arc(34.0, 7.0, 37.0)
  expect drone.findings().last() == []
}

test "a strip on the outside of a curve is reported all the way around" {
  var drone = Drone.new(rectangle(100.0, 100.0))
  for radius in [36.0, 24.0] { drone.spray_arc(radius, 0.0, 360.0) }
  missed = drone.reports.flat_map(report => report.patches)
  for bearing in 0..360 { expect is_among(missed, on_circle(32.0, F64(bearing))) }
}

test "a curved or crabbed lane reports the strip beside it, and no other ground" (
  radius: Radius,
  is_inside: Bool,
  gap: GapWidth,
  from: u8,
  sweep: Sweep,
  crab: Crab,
) {
  var drone = Drone.new(rectangle(100.0, 100.0))
  drone.spray_arc(F64(radius), 0.0, 360.0)
  drone.reports = []

  // A crabbed spray is narrower.
  (outward, half_width) = (if is_inside { -1.0 } else { 1.0 }, 3.0 * F64(crab).to_radians().cos())
  strip = F64(radius) + outward * (3.0 + F64(gap) / 2.0)
  lane = strip + outward * (F64(gap) / 2.0 + half_width)

  // Spray that picks up again straight ahead of where it stopped has skipped the ground between.
  way = on_circle(lane, F64(from)) - on_circle(F64(radius), 0.0)
  if way.y.abs() < 0.4 * way.x { return }
  drone.spray_arc(lane, F64(from), F64(from) + F64(sweep), F64(crab))

  // The cells along a pass's edges and ends are only partly sprayed, so they may count as missed.
  // At a pass's corner, that takes in the edge's cell that's next to the end's.
  ends = drone.reports.flat_map(report => [report.from, report.to].filter_map(end => end))
  end_lines = ends.map(end => {
    (at, offset) = (point_of(end), point_of(end) - point(50.0, 50.0))
    half = direction_of(offset.x.atan2(offset.y).to_degrees() + F64(crab)).scale(3.0)
    (at - half, at + half)
  })

  missed =
    drone.reports.flat_map(report => report.patches).filter(patch => patch.coverage == :too_little)
  for row in missed.flat_map(patch => patch.rows) {
    for corner in [point_of(row.south_west), point_of(row.north_east)] {
      expect ((corner - point(50.0, 50.0)).length() - strip).abs() <= F64(gap) / 2.0 + 1.5
        or end_lines.any(((a, b)) => distance_to_segment(corner, a, b) <= 1.25)
    }
  }

  // The middle of a strip that's 2 m wide is in dry cells. Where two passes join, a stray cell may
  // be in neither report, and that's under 2 degrees.
  for bearing in Int(from) + 10..Int(from) + sweep - 10 {
    expect gap < 2 or [0, 2].any(step => is_among(missed, on_circle(strip, F64(bearing + step))))
  }
}
