// Readings whose times are late, out of order or wild, and clocks that restart or jump.

import ../coverage { Recorder, Survey, meter_of }
import ../src/ground { Coverage }
import ../src/samples { place, rectangle, sprayer }
import ../src/settings { Settings }
import ../src/track { Millis }
import ./draws { Leg, Meter }
import ./drone { Drone, Outage, Reading, drone_over, full_flow, push, with_top_speed }

const flow_alone = [false, false, false, true]
const all_four = [true; 4]
const hour_ms = 3_600_000

// No flight of three legs lasts a minute, so this is over 30 minutes from all of its readings.
type WildShift = Int where 1_860_000 <= it <= 1_000_000_000

// A wild packet comes before the first or second reading, before one of three legs, or last of all.
type Slot = Int where 0 <= it <= 5

// Pushes those of the drone's position, heading, height and total that are chosen, with this time.
fn Drone.push_stamped(edit self, time: Millis, sensors: [Bool; 4]) {
  readings: List<Reading> = [
    :position(place(@at.x, @at.y)),
    :heading(@heading),
    :height(@height),
    :total(@meter),
  ]
  for i, reading in readings {
    if sensors[i] {
      push(edit @recorder, time, reading) catch :too_late {}
    }

    @reports.append(@recorder.poll())
  }
}

// A total isn't sent with a wild time if it would bring the gain of a silence with it.
fn no_flow(sensors: [Bool; 4]) -> [Bool; 4] { [sensors[0], sensors[1], sensors[2], false] }

test "a reading is refused once its part of the flight is recorded, until the next flight" {
  var drone = drone_over(rectangle(30.0, 40.0), 10.0, 0.0)
  drone.fly_to(10.0, 40.0)
  expect drone.recorder.push_position(100, none) fails :too_late
  expect drone.recorder.push_heading(100, 0.0) fails :too_late
  expect drone.recorder.push_height(100, 3.0) fails :too_late
  drone.end_flight()
  expect drone.recorder.push_position(100, none) succeeds
}

test "if the drone is heard after its landing, the flight is ended again before its clock restarts" {
  var drone = drone_over(rectangle(6.0, 40.0), 3.0, 0.0)
  drone.time = 600_000
  drone.end_flight()
  drone.rest()
  expect drone.recorder.push_position(100, none) fails :too_late

  drone.end_flight()
  drone.time = 0
  drone.spray_again(3.0, 0.0, 40.0)
  expect drone.recorder.survey().covered_m2 == 240.0
}

test "a dead meter's path is marked even if its first reading after a restart has a bad time" {
  var drone = drone_over(rectangle(6.0, 100.0), 3.0, 0.0)
  drone.fly_to(3.0, 30.0)
  drone.fly_in(:no_flow, 3.0, 50.0)
  drone.recorder.restart_meter(drone.meter)
  drone.push_stamped(drone.time + each(-5000, 60_000, hour_ms), flow_alone)
  drone.fly_to(3.0, 100.0, 0)
  drone.end_flight()
  expect drone.coverages(3.2, [20.0, 40.0, 60.0]) == [:covered, :unverified, :too_little]
}

test "a flow reading that's stamped too late doesn't hide the spraying that follows it" {
  var drone = drone_over(rectangle(6.0, 100.0), 3.0, 0.0, with_top_speed(5.0))
  drone.fly_to(3.0, 40.0, 0)
  drone.recorder.push_flow(drone.time + 2500, drone.meter)
  drone.outage = each(none, Outage.no_fix)
  drone.fly_to(3.0, 45.0)
  drone.outage = none
  drone.fly_to(3.0, 100.0, 0)
  drone.end_flight()
  expect drone.coverages(3.2, [30.0, 42.0, 60.0]) == [:too_little, :unverified, :too_little]
}

test "an outage is marked if the flight's last liquid came with a bad time" {
  var drone = drone_over(rectangle(6.0, 100.0), 3.0, 0.0)
  drone.fly_to(3.0, 40.0, 0)
  drone.is_meter_silent = true
  drone.fly_in(:no_fix, 3.0, 44.0)
  drone.recorder.push_flow(5, drone.meter)
  drone.end_flight()
  expect drone.spot(3.2, 42.0).coverage == :unverified
}

test "a position with a wild time isn't taken for a silent meter" {
  var drone = drone_over(rectangle(6.0, 100.0), 3.0, 0.0)
  drone.end_flight()
  (drone.time, drone.meter) = (1_000_000, 500)
  drone.recorder.push_position(each(5, 9_000_000), place(3.0, 50.0))
  drone.tick(0)
  drone.fly_to(3.0, 100.0)
  drone.recorder.push_position(9_500_000, none)
  drone.end_flight()
  expect drone.recorder.survey().covered_m2 == 600.0
}

test "a last packet that's stamped an hour late marks nothing" {
  var drone = drone_over(rectangle(240.0, 100.0), 3.0, 0.0)
  drone.fly_to(3.0, 100.0)
  drone.meter += full_flow
  drone.push_stamped(drone.time + hour_ms, each(flow_alone, all_four))
  drone.end_flight()
  survey = drone.recorder.survey()
  expect (survey.covered_m2, survey.unverified_m2) == (600.0, 0.0)
  expect (survey.volumes.metered_ul, survey.volumes.unknown_ul) == (3_015_000, 15_000)
}

test "a last total that comes 10 s late is a loss of the radio" {
  var drone = drone_over(rectangle(240.0, 100.0), 3.0, 0.0)
  drone.fly_to(3.0, 50.0)
  drone.fly_in(:no_radio, 3.0, 100.0)
  drone.push_stamped(drone.time, flow_alone)
  drone.end_flight()
  expect drone.spot(3.2, 75.0).coverage == :unverified
}

test "a silence is a loss of the radio if it's up to 30 minutes, or has two times on either side" {
  (silence, count, expected) = each(
    (1_800_000, 1, Coverage.unverified),
    (1_800_001, 1, :too_little),
    (hour_ms, 2, :unverified),
  )

  // The lone packets are the flight's first or its last.
  var drone = drone_over(rectangle(240.0, 100.0), 3.0, 0.0)
  drone.end_flight()
  for ticks in each([count, 50], [50, count]) {
    drone.meter += full_flow
    drone.time += silence - 100
    _ = drone.hover(ticks)
  }

  drone.end_flight()
  expect drone.spot(200.0, 50.0).coverage == expected
}

test "a flight that carries on after an hour's rest loses none of its readings" {
  var drone = drone_over(rectangle(12.0, 100.0), 3.0, 0.0)
  drone.fly_to(3.0, 100.0)
  drone.time += hour_ms
  if each(false, true) {
    drone.tick(0)
    drone.recorder.restart_meter(0)
    drone.meter = 0
  }

  drone.spray_again(9.0, 100.0, 0.0)
  survey = drone.recorder.survey()
  expect (survey.covered_m2, survey.volumes.unknown_ul) == (1200.0, 0)
}

test "a gain with a wild time still counts for the outage that it came in" {
  var drone = drone_over(rectangle(6.0, 100.0), 3.0, 0.0)
  drone.time = 2 * hour_ms
  drone.fly_to(3.0, 40.0, 0)
  drone.is_meter_silent = true
  drone.fly_in(:no_fix, 3.0, 44.0)
  drone.push_stamped(drone.time + each(-hour_ms, hour_ms), flow_alone)
  drone.is_meter_silent = false
  _ = drone.hover(each(0, 10))
  drone.end_flight()
  expect drone.coverages(3.2, [42.0, 60.0]) == [:unverified, :too_little]
}

test "a total that was held back marks its outage, whichever sensor's reading ends the wait" {
  var recorder = Recorder.new(rectangle(30.0, 40.0), sprayer())
  start = each(100, 31 * 60_000)
  if start > 100 {
    for time in [0, 100] { recorder.push_flow(time, 0) }
  }

  recorder.push_flow(start, 0)
  push(
    edit recorder,
    start + 100,
    each(Reading.position(none), :heading(0.0), :height(3.0), :total(0)),
  )
  recorder.push_flow(start + 200, full_flow)
  for time in [start + 200, start + 300] { recorder.push_position(time, place(10.0, 20.0)) }
  _ = recorder.end_flight()
  expect recorder.spot(place(10.2, 20.2))?.coverage == :unverified
}

test "a flight with a packet whose time is wild comes out as if that had never come" (
  legs: [(Leg, Outage?); 3],
  meter: Meter,
  slot: Slot,
  sensors: [Bool; 4],
  shift: WildShift,
  is_early: Bool,
  has_gain: Bool,
) {
  // In mid-flight, or with the meter silent, a gain rightly casts doubt on the path.
  gain = if has_gain and sensors[3] and slot is 0 | 5 and meter == :works { full_flow } else { 0 }
  start = 2_000_000_000
  wild = if is_early { start - shift } else { start + shift }
  settings = Settings { ..sprayer(), cell_m: 2.0 }
  var drones = List.filled(2, drone_over(rectangle(60.0, 60.0), 30.0, 30.0, settings))
  for i, edit drone in drones {
    drone.end_flight()
    drone.time = start
    for part in 0..=5 {
      if i == 1 and part == slot {
        drone.meter += gain
        drone.push_stamped(
          wild,
          if meter_of(drone.recorder) == drone.meter - gain { sensors } else { no_flow(sensors) },
        )
      }

      drone.is_meter_silent = meter.is_silent(part - 2)
      if part == 0 {
        drone.tick(0)
      } else if part == 1 {
        _ = drone.hover(35)
      } else if legs.get(part - 2) is some((leg, outage)) {
        drone.outage = outage
        _ = drone.fly_leg(leg)
        drone.outage = none
        if part == 4 { drone.tick(0) }
      }
    }
  }

  if gain == 0 { expect drones[0].agrees_with(drones[1]) }
  for edit drone in drones { drone.end_flight() }
  (plain, garbled) = (drones[0].recorder.survey(), drones[1].recorder.survey())
  expect Survey { ..garbled, volumes: plain.volumes } == plain
  expect garbled.volumes.unknown_ul == plain.volumes.unknown_ul + gain
  expect drones[0].reports == drones[1].reports
}
