// Fixes that put the drone where it isn't.

import ../src/boundary { Place }
import ../src/plane { Point, direction_of, point }
import ../src/samples { place, rectangle, sprayer }
import ../src/settings { Settings }
import ./draws { FlyingHeight, Leg, Meter, Radio }
import ./drone { Drone, drone_over }

type FalseFixes = Int where 1 <= it <= 20

// No outage of three legs is long enough for this many meters not to be a jump.
type Jump = Int where 200 <= it <= 5000

const null_island = Place { latitude_e7: 0, longitude_e7: 0 }

// Two legs don't take the drone, or give it the time to get, within reach of a place this far off.
type FarOff = Int where 80 <= it <= 400

// Hovers with the pump off, while the receiver puts the drone this far from where it is.
fn Drone.hover_misplaced(edit self, error: Point, ticks: Int) {
  @at += error
  _ = @hover(ticks)
  @at -= error
}

// Sprays a lane of 100 m. From 40 to 60, the receiver gives this place, or with none, has no fix.
fn drone_after_false_place(at: Place?) -> Drone {
  var drone = drone_over(rectangle(240.0, 100.0), 3.0, 0.0)
  drone.fly_to(3.0, 40.0)
  (drone.false_place, drone.outage) = (at, if at is none { :no_fix } else { none })
  drone.fly_to(3.0, 60.0)
  (drone.false_place, drone.outage) = (none, none)
  drone.fly_to(3.0, 100.0)
  drone.end_flight()
  drone
}

test "a false place in mid-lane counts as no fix" {
  var drone = drone_after_false_place(each(null_island, place(153.0, 50.0)))
  volumes = drone.recorder.volumes()
  expect volumes.unknown_ul == 615_000 and volumes.outside_ul < 1000 and drone.reports.size == 1
  expect drone.agrees_with(drone_after_false_place(none))
  expect drone.spot(3.2, 50.0).coverage == :unverified and drone.spot(153.2, 50.0).l_per_ha == 0.0

  drone.spray_again(3.0, 40.0, 60.0)
  expect drone.spot(3.2, 50.0).coverage == :unverified
}

test "a false place at a flight's start doesn't discredit the true ones" {
  var drone = Drone.new(rectangle(240.0, 100.0), 3.0, 0.0)

  // An earlier flight's path in the field counts for nothing.
  if each(false, true) {
    drone.rest()
    drone.end_flight()
  }

  drone.false_place = null_island
  _ = drone.hover(20)
  drone.false_place = none
  _ = drone.hover(20)
  drone.fly_to(3.0, 100.0)
  drone.end_flight()
  survey = drone.recorder.survey()
  expect (survey.covered_m2, survey.unverified_m2) == (600.0, 0.0)
}

test "an outage is marked even if its fix comes back in the wrong place, twice" {
  var drone = drone_over(rectangle(6.0, 100.0), 3.0, 0.0)
  drone.fly_to(3.0, 40.0, 0)
  drone.fly_in(:no_fix, 3.0, 60.0)
  drone.hover_misplaced(point(500.0, 0.0), 2)
  drone.fly_to(3.0, 100.0, 0)
  drone.end_flight()
  expect drone.coverages(3.2, [50.0, 60.0, 85.0]) == [:unverified, :unverified, :too_little]
}

test "a job with false places that are out of reach comes out as if they had been no fix" (
  legs: [(Leg, Jump, u8); 3],
  height: FlyingHeight,
  are_heights_lost: Bool,
  meter: Meter,
  does_fix_return: Bool,
  radio: Radio,
) {
  settings = Settings { ..sprayer(), cell_m: 2.0 }
  var drones = List.filled(2, drone_over(rectangle(300.0, 60.0), 30.0, 30.0, settings))
  for i, edit drone in drones {
    (drone.height, drone.delays) = (F64(height), radio.delays())
    _ = drone.hover(2)
    drone.outage = if i == 0 { :no_fix } else { none }
    drone.are_headings_and_heights_silent = are_heights_lost
    for j, (leg, meters, bearing) in legs {
      at = point(30.0, 30.0) + direction_of(F64(bearing) * 360.0 / 256.0).scale(F64(meters))
      (drone.false_place, drone.is_meter_silent) = (place(at.x, at.y), meter.is_silent(j))
      _ = drone.fly_leg(leg)
    }

    (drone.false_place, drone.outage) = (none, if does_fix_return { none } else { :no_fix })
    _ = drone.hover(45)
  }

  expect drones[0].agrees_with(drones[1])
  for edit drone in drones { drone.end_flight() }
  expect drones[0].agrees_with(drones[1])
}

test "ground that's sprayed blind is never shown as covered, if the fixes on one side are false" (
  legs: [Leg; 3],
  is_false_before: Bool,
  count: FalseFixes,
  meters: Jump,
  bearing: u8,
) {
  var drone = drone_over(rectangle(60.0, 60.0), 30.0, 30.0, Settings { ..sprayer(), cell_m: 1.0 })
  error = direction_of(F64(bearing) * 360.0 / 256.0).scale(F64(meters))
  drone.tick(0)
  if is_false_before { drone.hover_misplaced(error, count) }

  drone.outage = :no_fix
  var sprayed = List<Point>()
  for leg in legs { sprayed.append(drone.fly_leg(leg)) }
  drone.outage = none

  if not is_false_before { drone.hover_misplaced(error, count) }
  _ = drone.hover(2)
  drone.end_flight()
  drone.cover_field()
  expect sprayed.first_where(at => drone.shows_as_covered(at)) is none
}

test "ground that's sprayed before or after a false place is believed is never shown as covered" (
  first: Leg,
  second: Leg,
  meters: FarOff,
  bearing: u8,
  does_land_at_once: Bool,
) {
  var drone = drone_over(rectangle(60.0, 60.0), 30.0, 30.0, Settings { ..sprayer(), cell_m: 1.0 })
  drone.tick(0)
  at = drone.at + direction_of(F64(bearing) * 360.0 / 256.0).scale(F64(meters))
  drone.false_place = place(at.x, at.y)
  var sprayed = drone.fly_leg(first)
  _ = drone.hover(meters / 3 + 5)

  drone.false_place = none
  sprayed.append(drone.fly_leg(second))
  if not does_land_at_once { _ = drone.hover(meters / 3 + 15) }
  drone.end_flight()
  drone.cover_field()
  expect sprayed.first_where(each => drone.shows_as_covered(each)) is none
}
