// A meter that falls silent while the drone's path is known.

import ../src/ground { Coverage }
import ../src/plane { Point }
import ../src/samples { place, rectangle, sprayer }
import ../src/settings { Settings }
import ./draws { DelayTicks, Leg, RadioDelay, SilentTicks }
import ./drone { drone_over, full_flow }

// How a meter's silence ends. One that's restarted gains nothing, and is next heard this much
// later.
type Ending = landing | restart_and_landing | restart(SilentTicks)

test "the ground after a meter dies is unverified, if the pump was on" {
  (was_pump_on, expected) = each((true, Coverage.unverified), (false, Coverage.too_little))
  var drone = drone_over(rectangle(6.0, 100.0), 3.0, 0.0)
  drone.fly_to(3.0, 50.0)
  if not was_pump_on { drone.rest() }
  drone.fly_in(:no_flow, 3.0, 100.0)
  drone.end_flight()
  expect drone.coverages(3.2, [25.0, 75.0]) == [:covered, expected]
  expect drone.recorder.volumes().metered_ul == 1_500_000 and drone.reports.size == 1

  [run] = drone.recorder.survey().runs else panic("there's one run")
  expect run.unverified_m2 == if was_pump_on { run.gap_m2 } else { 0.0 }
}

test "a meter that's silent at take-off, or with the pump off, casts no doubt while there's a fix" {
  var drone = drone_over(rectangle(6.0, 100.0), 3.0, 0.0)
  drone.end_flight()
  drone.recorder.push_heading(drone.time + 10, 0.0)
  drone.recorder.push_height(drone.time + 20, 3.0)
  drone.fly_in(:no_flow, 3.0, 40.0)
  drone.fly_to(3.0, 60.0)
  drone.tick(0)
  drone.fly_in(:no_flow, 3.0, 100.0)
  drone.recorder.push_heading(drone.time + 50, 0.0)
  drone.recorder.push_height(drone.time + 70, 3.0)
  drone.end_flight()
  expect drone.recorder.survey().unverified_m2 == 0.0
}

test "a restarted meter vouches for the path from its restart on" {
  var drone = drone_over(rectangle(6.0, 100.0), 3.0, 0.0)
  drone.fly_to(3.0, 30.0)
  drone.fly_in(:no_flow, 3.0, 50.0)
  drone.recorder.restart_meter(drone.meter)
  drone.fly_in(:no_flow, 3.0, 70.0, 0)
  drone.fly_to(3.0, 100.0, 0)
  drone.end_flight()
  expect drone.coverages(3.2, [20.0, 40.0, 52.7, 54.2])
    == [:covered, :unverified, :unverified, :too_little]
}

test "the path of a meter's last silence is unverified just if it's long and the pump was on" (
  legs: [Leg; 3],
  was_pump_on: Bool,
  ending: Ending,
  spray_delay: DelayTicks,
  lag: RadioDelay,
) {
  settings = Settings { ..sprayer(), cell_m: 1.0, spray_delay_ms: 100 * spray_delay }
  var drone = drone_over(rectangle(60.0, 60.0), 30.0, 30.0, settings)
  drone.tick(if was_pump_on { full_flow } else { 0 })

  // That liquid was metered, so where it lands is known.
  drone.landings = Set()
  (drone.is_meter_silent, drone.delays) = (true, [lag])
  var sprayed = List<Point>(), silent_ticks = 0
  for leg in legs {
    sprayed.append(drone.fly_leg(Leg { ..leg, is_wet: true }))
    silent_ticks += leg.ticks
  }

  if ending != :landing { drone.recorder.restart_meter(drone.meter) }
  if ending is :restart(ticks) {
    // The meter's totals overtake the other sensors' readings.
    for tick in 0..=ticks + 40 {
      sprayed.append(drone.hover(1))
      if tick >= ticks { drone.recorder.push_flow(drone.time, drone.meter) }
    }
  }

  drone.end_flight()

  if not was_pump_on or silent_ticks <= 10 {
    // Liquid that lands after the last position is in a positioning outage.
    is_in_the_air = was_pump_on and spray_delay > silent_ticks and ending is not :restart(_)

    // If the radio has been quiet since before a restart, that may have been at any time until the
    // next reading.
    seems_long =
      was_pump_on and ending is :restart(ticks) and lag > 1000 and silent_ticks + ticks >= 10
    expect (drone.recorder.survey().unverified_m2 > 0.0) == (is_in_the_air or seems_long)
  } else {
    for at in sprayed.filter(each => drone.recorder.spot(place(each.x, each.y)) is not none) {
      expect drone.spot(at.x, at.y).coverage == :unverified
    }
  }
}
