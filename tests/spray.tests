// Where the liquid falls in simple flights, and how much is enough.

import ../coverage { Recorder, ground_of }
import ../src/ground { Coverage }
import ../src/plane { point }
import ../src/samples { place, rectangle, sprayer }
import ../src/settings { Settings }
import ../src/track { Millis }
import ./draws { RadioDelay }
import ./drone { drone_over, full_flow }

// Flies a curve on which each sensor has its own period, and delays each reading by one of
// `delays`.
fn flight_with_delays(delays: [Int]) -> Recorder {
  var readings = List<(Int, Int, Millis)>()
  for sensor, period in [200, 70, 330, 250] {
    for time in 0..8000 by period {
      // The meter's totals stay in order, since one that goes back is refused.
      delay = delays[if sensor == 3 { 0 } else { readings.size % delays.size }]
      readings.push((time + delay, sensor, time))
    }
  }

  var recorder = Recorder.new(rectangle(30.0, 30.0), Settings { ..sprayer(), cell_m: 2.0 })
  for (_, sensor, time) in readings.sorted() {
    seconds = F64(time) / 1000.0
    match sensor {
      0 => recorder.push_position(time, place(seconds * seconds / 2.0, seconds * 4.0))
      1 => recorder.push_heading(time, seconds * 8.0)
      2 => recorder.push_height(time, 3.0 + seconds.sin())
      else => recorder.push_flow(time, time * time / 50)
    }

    _ = recorder.poll()
  }

  _ = recorder.end_flight()
  recorder
}

test "a straight pass puts the target rate under the spray, and nothing beside it" {
  var drone = drone_over(rectangle(30.0, 40.0), 10.0, 0.0)
  drone.fly_to(10.0, 40.0)
  drone.end_flight()
  expect drone.rate_from(each(7.7, 10.2, 12.2), 10.2).is_near(50.0, 0.1)
  expect drone.rate_from(each(6.2, 13.7), 10.2) == 0.0
  expect drone.recorder.spot(place(31.0, 10.0)) is none
}

test "flying higher spreads the same liquid wider" {
  var drone = drone_over(rectangle(30.0, 40.0), 10.0, 0.0)
  drone.height = 7.0
  drone.fly_to(10.0, 40.0)
  drone.end_flight()
  expect drone.rate_from(each(5.7, 14.2), 10.2).is_near(30.0, 0.1)
}

test "a pass along the boundary puts half its liquid outside" {
  var drone = drone_over(rectangle(30.0, 40.0), 0.0, 5.0)
  drone.fly_to(0.0, 35.0)
  drone.end_flight()
  volumes = drone.recorder.volumes()
  expect volumes.metered_ul == 900_000 and volumes.unknown_ul == 0
  expect (volumes.outside_ul - 450_000).abs() <= 60
}

test "the inside of a turn gets more than the outside, in proportion to its radius" {
  var drone = drone_over(rectangle(30.0, 30.0), 10.0, 15.0)
  for step in 1..=30 {
    drone.heading = F64(step) * 6.0
    angle = drone.heading.to_radians()
    drone.at = point(15.0 - 5.0 * angle.cos(), 15.0 + 5.0 * angle.sin())
    drone.tick(full_flow)
  }

  drone.end_flight()
  radius = each(2.75, 4.75, 7.25)
  expected = 450_000.0 / 100.0 / (6.0 * 3.1416 * radius)
  expect drone.spot(15.2, 15.0 + radius).l_per_ha.is_near(expected, expected * 0.03)
}

test "coverage goes by the percentages of the target" {
  (percent, expected) =
    each((68, Coverage.too_little), (72, :covered), (147, :covered), (153, :too_much))
  var drone = drone_over(rectangle(30.0, 40.0), 10.0, 0.0)
  drone.fly_to(10.0, 40.0, full_flow * percent / 100)
  drone.end_flight()
  expect drone.spot(10.2, 20.2).coverage == expected
}

test "delays within the limit don't change any cell" (first: RadioDelay, rest: List<RadioDelay>) {
  prompt = flight_with_delays([0])
  expect prompt.volumes().field_ul > 500_000
  expect ground_of(flight_with_delays([first] + rest)).ledger == ground_of(prompt).ledger
}
