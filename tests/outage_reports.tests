// Which pass reports an outage, and the flaws that other passes make on its ground.

import ../coverage { ground_of }
import ../src/boundary { Place }
import ../src/plane { Point, distance_to_segment, point }
import ../src/samples { rectangle, sprayer }
import ../src/settings { Settings }
import ./draws { LegSpeed }
import ./drone {
  Drone, Outage, drone_after_blind_turn, drone_over, full_flow, outlines, with_top_speed,
}

type East = Int where 0 <= it <= 30
type North = Int where 10 <= it <= 90
type StripWidth = Int where 1 <= it <= 8

// Sprays whole lanes of 100 m, each from the end that the drone is at.
fn Drone.spray_lanes(edit self, lanes: [F64]) {
  for x in lanes {
    @fly_to(x, @at.y, 0)
    @fly_to(x, 100.0 - @at.y)
  }
}

fn Drone.east_of(self, at: Place) -> F64 { ground_of(@recorder).grid.plane.point_of(at).x }

// A field of 30 by 100, after a flight that's all one outage. Its line has had no liquid.
fn drone_after_outage(from: Point, to: Point, settings: Settings = sprayer()) -> Drone {
  var drone = drone_over(rectangle(30.0, 100.0), from.x, from.y, settings)
  drone.tick(0)
  drone.fly_in(:no_fix, to.x, to.y)
  for _ in 0..2 { drone.tick(0) }
  drone.end_flight()
  drone.at = point(0.0, 0.0)
  drone.tick(0)
  drone
}

test "a pass reports its outage, even if the pump stopped before the fix came back" {
  var drone = drone_over(rectangle(30.0, 60.0), 10.0, 0.0)
  drone.fly_to(10.0, 20.0)
  drone.fly_in(:no_fix, 10.0, 30.0)
  drone.fly_in(:no_fix, 10.0, 55.0, 0)
  drone.rest()
  [[(coverage, area, _, _)]] = drone.findings() else panic("there's one patch")
  expect coverage == :unverified and area > 6.0 * 35.0
}

test "an outage over a turn is reported by the pass that had it" {
  drone = drone_after_blind_turn()
  expect drone.reports.map(report => report.patches.map(patch => patch.coverage))
    == [[:unverified], []]
  expect drone.reports[0].patches[0].area_m2 == drone.recorder.survey().unverified_m2
}

test "an outage isn't reported again by the next lane" {
  var drone = drone_over(rectangle(30.0, 60.0), 3.0, 0.0)
  drone.fly_to(3.0, 20.0)
  drone.fly_in(:no_fix, 3.0, 40.0)
  drone.fly_to(3.0, 60.0)
  drone.fly_to(9.0, 60.0, 0)
  drone.fly_to(9.0, 0.0)
  drone.end_flight()
  expect drone.reports.map(report => report.patches.size) == [1, 0]
}

test "a doubled patch is shown and reported, even on ground that's in doubt" {
  var drone = drone_over(rectangle(6.0, 60.0), 3.0, 0.0)
  drone.fly_to(3.0, 20.0, 0)
  drone.fly_in(each(Outage.all), 3.0, 40.0)
  drone.fly_to(3.0, 60.0, 0)
  drone.end_flight()
  drone.tick(0)
  drone.fly_to(3.0, 0.0, 2 * full_flow)
  drone.end_flight()
  expect drone.spot(3.2, 30.2).coverage == :too_much
  expect drone.findings().last() == [(:too_much, 360.0, 60.0, 100.0)]
  expect drone.recorder.survey().too_much_m2 == 360.0
}

test "later passes report their own flaws in an outage's reach, and nothing else" {
  var drone = drone_over(rectangle(30.0, 100.0), 3.0, 0.0)
  drone.spray_blind_lane(3.0)
  drone.spray_lanes([9.0, 17.0, 21.0])
  drone.end_flight()
  [first, second, third, fourth] = drone.reports else panic("there are four passes")
  expect first.patches.map(patch => patch.coverage) == [:unverified]
  expect first.runs.all(run => max(drone.east_of(run.from), drone.east_of(run.to)) < 6.0)
  expect second.runs.is_empty() and second.patches.is_empty()

  [run] = third.runs else panic("the strip has one run")
  expect run.gap_m2 == 200.0 and 80.0 <= run.unverified_m2 <= 90.0
  expect drone.east_of(run.from).is_near(13.0, 0.05) and run.width_m.is_near(2.0, 0.05)

  expect outlines(fourth.patches) == [(:too_much, 200.0, 100.0, 100.0)]
  expect [9.2, 19.2, 28.0].map(x => drone.spot(x, 50.0).coverage)
    == [:unverified, :too_much, :too_little]
}

test "a strip that's missed beside a blind stretch gets a whole run, and the stretch no second one" {
  (lane, gaps) = each((15.0, List<F64>()), (17.0, [200.0]))
  var drone = drone_over(rectangle(30.0, 100.0), 3.0, 100.0)
  drone.spray_lanes([3.0])
  drone.spray_blind_lane(9.0)
  drone.spray_lanes([lane])
  drone.end_flight()
  expect drone.last_gaps() == gaps
}

test "a strip that's missed across an outage's line gets a whole run" {
  var drone = drone_after_outage(point(3.0, 50.0), point(27.0, 50.0))
  drone.spray_lanes([9.0, 17.0])
  drone.end_flight()
  expect drone.last_gaps() == [200.0]
}

test "a narrow strip gets its run even if it's all under an outage's line" {
  var drone = drone_after_outage(point(13.0, 0.0), point(13.0, 100.0))
  drone.spray_lanes([9.0, 17.0])
  drone.end_flight()
  expect drone.last_gaps() == [200.0]
}

test "a whole lane that's sprayed blind gets no second run from the next" {
  var drone = drone_after_outage(point(9.0, 0.0), point(9.0, 100.0))
  drone.spray_lanes([3.0, 15.0])
  drone.end_flight()
  expect drone.reports.map(report => report.runs.is_empty()) == [false, true, true]
}

test "a stretch where the pump cuts out gets a run, even on an outage's line" {
  var drone = drone_after_outage(point(3.0, 50.0), point(27.0, 50.0))
  drone.fly_to(15.0, 0.0, 0)
  drone.fly_to(15.0, 48.0)
  drone.fly_to(15.0, 52.0, 0)
  drone.fly_to(15.0, 100.0)
  drone.end_flight()
  [gap] = drone.last_gaps() else panic("there's one run")
  expect 20.0 <= gap <= 24.0
}

test "a missed strip's runs cover it all, wherever there has been an outage" (
  ends: [(East, North); 2],
  top_speed: LegSpeed,
  width: StripWidth,
) {
  [from, to] = ends.map(((x, y)) => point(F64(x), F64(y))) else panic("there are two")
  settings = Settings { ..with_top_speed(max(F64(top_speed), 0.1)), cell_m: 1.0 }
  var drone = drone_after_outage(from, to, settings)
  drone.spray_lanes([9.0, 15.0 + F64(width)])
  drone.end_flight()

  plane = ground_of(drone.recorder).grid.plane
  runs = (drone.reports.last() else panic("there are passes")).runs
  for x in 12..12 + width {
    for y in 0..100 {
      at = point(F64(x) + 0.5, F64(y) + 0.5)
      expect runs.any(run => {
        distance_to_segment(at, plane.point_of(run.from), plane.point_of(run.to))
          <= run.width_m / 2.0
      })
    }
  }
}
