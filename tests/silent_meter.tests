// Positioning outages that come while the meter is silent, so the pump may have been on.

import ../src/ground { Coverage }
import ../src/samples { rectangle, sprayer }
import ../src/settings { Settings }
import ./drone { Drone, Outage, drone_over, full_flow }

// Sprays 20 m of a lane blind, and flies on dry. The meter only reports again after the spraying.
fn Drone.spray_unmetered(edit self, is_zeroed: Bool) {
  @is_meter_silent = true
  @fly_to(3.0, 40.0, 0)
  @fly_in(:no_fix, 3.0, 60.0)
  if is_zeroed {
    @recorder.restart_meter(0)
    @meter = 0
  }

  @is_meter_silent = false
  @fly_to(3.0, 100.0, 0)
  @end_flight()
}

test "an outage is shown while the meter is silent, until it shows whether the pump was on" {
  (flow, expected) = each((full_flow, Coverage.unverified), (0, :covered))
  var drone = drone_over(rectangle(6.0, 100.0), 3.0, 0.0)
  drone.fly_to(3.0, 100.0)
  drone.is_meter_silent = true
  drone.fly_in(:no_fix, 3.0, 80.0, flow)
  _ = drone.hover(600)
  expect drone.coverages(3.2, [85.0, 58.0, 55.0]) == [:unverified, :unverified, :covered]
  expect drone.recorder.survey().unverified_m2.is_near(6.0 * 44.0, 3.0)

  drone.is_meter_silent = false
  drone.rest()
  expect drone.spot(3.2, 85.0).coverage == expected
}

test "an earlier flight with a silent meter doesn't hide an outage in the next" {
  var drone = drone_over(rectangle(6.0, 400.0), 3.0, 0.0)
  drone.fly_to(3.0, 400.0)
  drone.end_flight()
  drone.is_meter_silent = true
  drone.fly_to(3.0, 0.0, 0)
  drone.end_flight()
  expect drone.spot(3.2, 50.0).coverage == :covered

  drone.time = 0
  drone.spray_blind_lane(3.0)
  expect drone.spot(3.2, 50.0).coverage == :unverified
}

test "an outage before the meter's first reading is marked, if the meter has gained" {
  (flow, expected) = each((full_flow, Coverage.unverified), (0, :too_little))
  var drone = drone_over(rectangle(6.0, 100.0), 3.0, 0.0)
  drone.end_flight()
  drone.fly_in(:no_flow, 3.0, 40.0, 0)
  drone.is_meter_silent = true
  drone.fly_in(:no_fix, 3.0, 60.0, flow)
  drone.is_meter_silent = false
  drone.fly_to(3.0, 100.0, 0)
  drone.end_flight()
  expect drone.coverages(3.2, [20.0, 50.0]) == [:too_little, expected]
}

test "an outage before the meter's first reading is marked, even if no position has come yet" {
  var drone = drone_over(rectangle(6.0, 100.0), 3.0, 0.0)
  drone.end_flight()
  drone.is_meter_silent = true
  drone.fly_in(:no_positions, 3.0, 20.0)
  drone.is_meter_silent = false
  drone.fly_in(:no_positions, 3.0, 50.0, 0)
  drone.fly_to(3.0, 100.0, 0)
  drone.end_flight()
  expect drone.spot(3.2, 10.0).coverage == :unverified
}

test "the meter's silence at take-off is measured without the spray delay" {
  (ticks, expected) = each((10, Coverage.too_little), (11, :unverified))
  var drone =
    drone_over(rectangle(6.0, 100.0), 3.0, 0.0, Settings { ..sprayer(), spray_delay_ms: 500 })
  drone.end_flight()
  drone.is_meter_silent = true
  drone.fly_in(:no_fix, 3.0, F64(ticks) / 2.0)
  drone.is_meter_silent = false
  drone.fly_to(3.0, 100.0, 0)
  drone.end_flight()
  expect drone.spot(3.2, 0.2).coverage == expected
}

test "an outage is marked if the meter's first reading in the flight comes after a restart" {
  var drone = drone_over(rectangle(6.0, 100.0), 3.0, 0.0)
  drone.end_flight()
  drone.spray_unmetered(is_zeroed: true)
  expect drone.coverages(3.2, [20.0, 50.0]) == [:too_little, :unverified]
}

test "an outage before the job's first total is marked" {
  var drone = Drone.new(rectangle(6.0, 100.0), 3.0, 0.0)
  drone.spray_unmetered(is_zeroed: false)
  expect drone.coverages(3.2, [20.0, 50.0]) == [:too_little, :unverified]
}

test "a job's first total casts no doubt if it's prompt, or if it's nothing" {
  (meter, silent_ticks) = each((7_000_000, 10), (0, 45))
  var drone = Drone.new(rectangle(6.0, 100.0), 3.0, 0.0)
  (drone.meter, drone.outage, drone.is_meter_silent) = (meter, :no_fix, true)
  _ = drone.hover(silent_ticks)
  drone.is_meter_silent = false
  drone.rest()
  drone.outage = none
  drone.tick(0)
  drone.fly_to(3.0, 100.0)
  drone.end_flight()
  expect drone.recorder.survey().covered_m2 == 600.0
}

test "an outage is marked even if the meter never reports again" {
  var drone = drone_over(rectangle(30.0, 60.0), 10.0, 0.0)
  drone.fly_to(10.0, 20.0)
  drone.fly_in(:no_fix, 10.0, 40.0)
  drone.fly_in(:no_flow, 10.0, 45.0)
  drone.end_flight()
  expect drone.spot(10.2, 30.2).coverage == :unverified
}

test "an outage is marked if the meter is silent from before it until the landing" {
  (flow, beyond_reach) = each((0, Coverage.too_little), (full_flow, :unverified))
  var drone = drone_over(rectangle(6.0, 100.0), 3.0, 0.0)
  drone.fly_to(3.0, 40.0, flow)
  drone.is_meter_silent = true
  drone.fly_in(:no_fix, 3.0, 60.0)
  drone.fly_to(3.0, 100.0)
  drone.end_flight()
  expect drone.coverages(3.2, [50.0, 73.0, 75.0]) == [:unverified, :unverified, beyond_reach]
}

test "a spray delay doesn't hide the meter's silence before the landing" {
  var drone =
    drone_over(rectangle(6.0, 100.0), 3.0, 0.0, Settings { ..sprayer(), spray_delay_ms: 800 })
  drone.fly_to(3.0, 40.0, 0)
  drone.is_meter_silent = true
  drone.fly_in(:no_fix, 3.0, 48.0)
  drone.end_flight()
  expect drone.spot(3.2, 46.0).coverage == :unverified
}

test "a short outage just before the landing is marked only if the pump was on" {
  (flow, expected) = each((full_flow, Coverage.unverified), (0, :too_little))
  var drone = drone_over(rectangle(6.0, 100.0), 3.0, 0.0)
  drone.fly_to(3.0, 40.0, flow)
  drone.is_meter_silent = true
  drone.fly_in(:no_fix, 3.0, 44.0, flow)
  drone.end_flight()
  expect drone.spot(3.2, 43.2).coverage == expected
}

test "an outage is marked if the meter is silent in it, and comes back zeroed" {
  var drone = drone_over(rectangle(6.0, 100.0), 3.0, 0.0)
  (flow, outage) = each((full_flow, Outage.no_radio), (full_flow, :no_fix), (0, :no_fix))
  drone.fly_to(3.0, 40.0, flow)
  drone.is_meter_silent = true
  drone.fly_in(outage, 3.0, 60.0)
  drone.recorder.restart_meter(0)
  (drone.meter, drone.is_meter_silent) = (0, false)
  drone.fly_to(3.0, 100.0, 0)
  drone.end_flight()
  expect drone.coverages(3.2, [50.0, 90.0]) == [:unverified, :too_little]
}

test "an outage is marked if the meter comes back zeroed, long after the radio did" {
  var drone = drone_over(rectangle(6.0, 100.0), 3.0, 0.0)
  drone.fly_to(3.0, 10.0, 0)
  drone.fly_in(:no_radio, 3.0, 20.0, 0)
  drone.spray_unmetered(is_zeroed: true)
  expect drone.coverages(3.2, [20.0, 50.0]) == [:too_little, :unverified]
}

test "a restart of the meter casts no doubt on a later outage that it shows was dry" {
  var drone = drone_over(rectangle(6.0, 100.0), 3.0, 0.0)
  drone.recorder.restart_meter(0)
  drone.fly_to(3.0, 100.0)
  drone.is_meter_silent = true
  drone.fly_in(:no_fix, 3.0, 80.0, 0)
  drone.is_meter_silent = false
  drone.rest()
  drone.end_flight()
  expect drone.recorder.survey().covered_m2 == 600.0
}

test "a change of battery casts no doubt, even if the flight wasn't ended" {
  var drone = drone_over(rectangle(6.0, 100.0), 3.0, 0.0)
  drone.fly_to(3.0, 100.0)
  drone.rest()
  for _ in 0..600 { drone.fly_in(:no_radio, 3.0, 100.0, 0) }
  drone.recorder.restart_meter(0)
  drone.meter = 0
  drone.rest()
  drone.end_flight()
  expect drone.recorder.survey().covered_m2 == 600.0
}

test "a meter that's slow to start casts no doubt, if it was restarted before the drone was heard" {
  var drone = drone_over(rectangle(6.0, 100.0), 3.0, 0.0)
  drone.fly_to(3.0, 100.0)
  drone.rest()
  if each(false, true) { drone.end_flight() }
  for _ in 0..600 { drone.fly_in(:no_radio, 3.0, 100.0, 0) }
  drone.recorder.restart_meter(0)
  (drone.meter, drone.is_meter_silent, drone.outage) = (0, true, :no_fix)
  drone.rest()
  (drone.is_meter_silent, drone.outage) = (false, none)
  drone.rest()
  drone.end_flight()
  expect drone.recorder.survey().covered_m2 == 600.0
}
