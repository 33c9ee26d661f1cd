// The answers at the edges of what the library does well, as the owner gave them. README.md has
// most of them among its limits.

import ../src/ledger { Microliters }
import ../src/plane { point }
import ../src/samples { rectangle, sprayer }
import ../src/settings { Settings }
import ./drone { Drone, drone_over }

const lane_starts = [10_000, 55_000, 100_000]
const job_ms = 125_000

// A field that's three sprays wide and 100 m long. The drone is heard on its pad at time 0.
fn drone_for_three_lanes(spray_width_m: F64 = 6.0) -> Drone {
  settings = Settings { ..sprayer(), spray_width_m, parked_height_m: 0.3 }
  var drone = Drone.new(rectangle(3.0 * spray_width_m, 100.0), 9.0, -10.0, settings)
  (drone.height, drone.tick_ms) = (0.0, 0)
  drone.tick(0)
  (drone.height, drone.tick_ms) = (3.0, 100)
  drone
}

// Flies the job for a tick. Each lane is sprayed north in 20 s, and the drone goes to the next in
// the time between.
fn Drone.step(edit self) {
  (time, width) = (@time + 100, @settings.spray_width_m)
  var flow = 0
  if lane_starts.find_where(start => time <= start + 20_000) is some(lane) {
    (start, x) = (lane_starts[lane], (F64(lane) + 0.5) * width)
    if time > start {
      @at = point(x, F64(time - start) / 200.0)
      flow = (2500.0 * width).round().to_int_clamped(0, 99_999)
    } else {
      @at = @at.mix(point(x, 0.0), 100.0 / F64(start - @time))
    }
  }

  @tick(flow)
}

fn Drone.step_until(edit self, time: Int) {
  while @time < time { @step() }
}

// Flies the job with the meter's totals changed on their way. Returns how many were refused.
fn Drone.fly_with_totals(edit self, change: fn(Int, Microliters) -> Microliters) -> Int {
  var refused = 0
  @is_meter_silent = true
  while @time < job_ms {
    @step()
    @recorder.push_flow(@time, change(@time, @meter)) catch :meter_went_back { refused += 1 }
  }

  @end_flight()
  refused
}

fn Drone.metered_and_unknown(self) -> (Int, Int) {
  volumes = @recorder.volumes()
  (volumes.metered_ul, volumes.unknown_ul)
}

fn Drone.expect_perfect(self) {
  expect @metered_and_unknown() == (9_000_000, 0) and @areas() == [1800.0, 0.0, 0.0, 0.0]
}

test "a time is too late once the record has got to it, 3 s behind, until the flight is ended" {
  times = [0, 17_000, 17_001]
  recorder = Drone.new(rectangle(18.0, 100.0)).recorder
  expect times.map(time => recorder.is_too_late(time)) == [false, false, false]

  var drone = drone_for_three_lanes()
  drone.step_until(20_000)
  expect times.map(time => drone.recorder.is_too_late(time)) == [true, true, false]
  drone.end_flight()
  expect times.map(time => drone.recorder.is_too_late(time)) == [false, false, false]
}

test "heights may be just the longest gap apart, and a millisecond more leaves all unverified" {
  period = each(1000, 1001)
  var drone = drone_for_three_lanes()
  drone.outage = :no_heights
  for time in period..job_ms by period {
    drone.step_until(time)
    drone.recorder.push_height(time, 3.0)
  }

  drone.end_flight()
  if period == 1000 {
    drone.expect_perfect()
  } else {
    expect drone.metered_and_unknown() == (9_000_000, 9_000_000)
    expect drone.areas() == [0.0, 0.0, 0.0, 1800.0]
  }
}

test "a meter that counts in steps of 10 mL stripes the map" {
  var drone = drone_for_three_lanes()
  expect drone.fly_with_totals((_, total) => total / 10_000 * 10_000) == 0
  expect drone.metered_and_unknown() == (9_000_000, 0)
  expect drone.areas() == [900.0, 900.0, 0.0, 0.0]
}

test "a meter that reads 0 for 4 s between lanes is refused for that long, and costs nothing" {
  var drone = drone_for_three_lanes()
  expect drone.fly_with_totals((time, total) => if 35_000 <= time < 39_000 { 0 } else { total })
    == 40
  drone.expect_perfect()
}

test "a field's edge shows a false strip if it cuts a row of cells just beyond their centers" {
  (width, covered, too_little, runs) = each((6.1, 1800.0, 50.0, 1), (6.12, 1850.0, 0.0, 0))
  var drone = drone_for_three_lanes(width)
  drone.step_until(job_ms)
  drone.end_flight()
  expect drone.areas() == [covered, too_little, 0.0, 0.0]
  expect drone.recorder.survey().runs.size == runs
}

test "the strips beyond the lanes' ends are reported by the headlands, only if those come last" {
  are_last = each(false, true)
  headlands = [3.0, 97.0].map(y => (point(0.0, y), point(60.0, y)))
  lanes = List.filled_by(10, i => F64(6 * i + 3)).map(x => (point(x, 10.0), point(x, 90.0)))
  settings = Settings { ..sprayer(), parked_height_m: 0.3 }
  var drone = drone_over(rectangle(60.0, 100.0), 9.0, -10.0, settings)
  for (from, to) in if are_last { lanes + headlands } else { headlands + lanes } {
    drone.fly_to(from.x, from.y, 0)
    drone.heading = if from.y == to.y { 90.0 } else { 0.0 }
    drone.rest()
    drone.fly_to(to.x, to.y)
  }

  drone.end_flight()
  expect drone.areas() == [5520.0, 480.0, 0.0, 0.0]
  expect drone.reports.size == 12
  for i, report in drone.reports {
    found = report.patches.map(patch => (patch.coverage, patch.area_m2))
    expect found == if are_last and i >= 10 { [(:too_little, 240.0)] } else { [] }
  }
}
