// Real sensors are never stamped alike, and each starts and stops in its own time.

import ../coverage { Recorder }
import ../src/samples { place, rectangle, sprayer }
import ../src/settings { Settings }
import ./draws { RadioDelay }

type Offset = Int where 0 <= it <= 1500
type Period = Int where 50 <= it <= 400
type SprayDelay = Int where 0 <= it <= 1500

// When a sensor is first and last read, from the ends of 10 s, and how late the radio brings it.
data Sensor { starts_after: Offset, stops_before: Offset, period: Period, delay: RadioDelay }

fn Sensor.times(self) -> List<Int> {
  var times = List<Int>()
  for time in @starts_after..10_000 - @stops_before by @period { times.push(time) }
  times + [10_000 - @stops_before]
}

// The pump runs all through a flight that only has a fix in its middle. The sensors are those for
// the position, the heading, the height and the flow.
fn unverified_after_pumping(sensors: [Sensor; 4], height: F64, spray_delay_ms: Int) -> F64 {
  settings = Settings { ..sprayer(), cell_m: 2.0, parked_height_m: 0.3, spray_delay_ms }
  var recorder = Recorder.new(rectangle(20.0, 20.0), settings)
  var readings = List<(Int, Int, Int)>()
  for i, sensor in sensors {
    for time in sensor.times() { readings.push((time + sensor.delay, i, time)) }
  }

  for (_, i, time) in readings.sorted() {
    match i {
      0 => recorder.push_position(time, if 4000 <= time <= 6000 { place(1.0, 1.0) } else { none })
      1 => recorder.push_heading(time, 0.0)
      2 => recorder.push_height(time, height)
      else => recorder.push_flow(time, 5_000_000 + 40 * time)
    }

    _ = recorder.poll()
  }

  _ = recorder.end_flight()
  recorder.survey().unverified_m2
}

test "pumping on the pad casts no doubt, unless the heights start or stop over a gap from the rest" (
  sensors: [Sensor; 4],
  spray_delay: SprayDelay,
) {
  [_, _, height, meter] = sensors
  late_by = height.starts_after - (sensors.map(sensor => sensor.starts_after).min() else 0)
  early_by = height.stops_before - (sensors.map(sensor => sensor.stops_before).min() else 0)
  unverified = unverified_after_pumping(sensors, 0.3, spray_delay)
  if late_by <= 1000 and early_by <= 1000 { expect unverified == 0.0 }

  // Liquid landed while the heights were missing for longer, so the drone may have been flying.
  if late_by > 1000 and meter.starts_after + spray_delay < height.starts_after {
    expect unverified > 0.0
  }

  if early_by > 1000 and meter.stops_before < height.stops_before + spray_delay {
    expect unverified > 0.0
  }

  expect unverified_after_pumping(sensors, 0.31, spray_delay) > 0.0
}
