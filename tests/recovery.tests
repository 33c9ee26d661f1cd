// **A bad reading never costs me the job's record.** A flight with garbled readings is compared
// with the same flight without them. It has to come out the same, except near where they were.

import ../coverage { Degrees, Height, Recorder, timeline_of }
import ../src/boundary { Place }
import ../src/ledger { Microliters, Volumes, max_microliters }
import ../src/plane { point }
import ../src/samples { horseshoe, place, rectangle, sprayer }
import ../src/settings { Settings }
import ../src/track { Millis }
import ./drone { Drone, Outage, drone_over, full_flow }

type Sensor = position | heading | height | flow
type Slip = Int where -5000 <= it <= 5000

type Garble =
  | wild_time(Sensor, Millis)
  | wrong_time(Sensor, Slip)
  | position(Place?)
  | heading(Degrees)
  | height(Height)
  | total(Microliters)

// The drone sprays one lane of 400 m, and moves a meter in each tick.
const last_tick = 400

const start_ms = 3_000_000
type Tick = Int where 0 <= it <= 400

data BadReading { tick: Tick, garble: Garble }

// One tick's readings, each with its own time.
data Readings {
  times: [Millis; 4],
  at: Place?,
  heading: Degrees,
  height: Height,
  total: Microliters,
}

fn true_readings(tick: Int) -> Readings {
  Readings {
    times: [start_ms + 200 * tick; 4],
    at: place(3.0, F64(tick)),
    heading: 0.0,
    height: 3.0,
    total: 7_000_000 + 30_000 * tick,
  }
}

fn Readings.garble(edit self, garble: Garble) {
  match garble {
    :wild_time(sensor, time) => @times[Int(sensor)] = time
    :wrong_time(sensor, slip) => @times[Int(sensor)] += slip
    :position(at) => @at = at
    :heading(degrees) => @heading = degrees
    :height(meters) => @height = meters
    :total(total) => @total = total
  }
}

fn Readings.push_to(self, edit recorder: Recorder, sensor: Sensor) {
  time = @times[Int(sensor)]
  match sensor {
    :position => recorder.push_position(time, @at)
    :heading => recorder.push_heading(time, @heading)
    :height => recorder.push_height(time, @height)
    :flow => recorder.push_flow(time, @total)
  }
}

fn Garble.sensor(self) -> Sensor {
  match self {
    :wild_time(sensor, _) | :wrong_time(sensor, _) => sensor
    :position(_) => :position
    :heading(_) => :heading
    :height(_) => :height
    :total(_) => :flow
  }
}

// `refused` has the tick of each true reading that was refused.
data Outcome { recorder: Recorder, refused: List<Int> }

// A station that's watchful restarts the meter once it has been refused for a second.
fn fly(bad: BadReading?, is_watchful: Bool = true) -> Outcome {
  settings = Settings { ..sprayer(), cell_m: 2.0, top_speed_m_per_s: 5.0 }
  var recorder = Recorder.new(rectangle(6.0, 400.0), settings), refused = List<Int>()
  for tick in 0..=last_tick {
    for sensor in Sensor.all {
      var readings = true_readings(tick)
      if bad is some(BadReading { tick: at, garble }) and at == tick and garble.sensor() == sensor {
        readings.garble(garble)
        readings.push_to(edit recorder, sensor) catch _ {}
      } else {
        readings.push_to(edit recorder, sensor) catch _ {
          refused.push(tick)
          if is_watchful and refused.size == 5 { recorder.restart_meter(readings.total) }
        }
      }

      _ = recorder.poll()
    }
  }

  _ = recorder.end_flight()
  Outcome { recorder, refused }
}

// Expects the lane to be covered between these distances north, just as if no reading was bad.
fn Outcome.expect_unharmed(self, from: Int, to: Int) {
  clean = fly(none)
  for y in max(from, 0)..to {
    for at in [1.0, 3.0, 5.0].map(x => place(x, F64(y) + 0.5)) {
      expect clean.recorder.spot(at)?.coverage == :covered
      expect @recorder.spot(at) == clean.recorder.spot(at)
    }
  }
}

fn expect_recovery(bad: BadReading) {
  found = fly(bad)
  if bad.garble is :total(_) and bad.tick == 0 {
    expect found.refused.size <= 5
  } else {
    expect found.refused.is_empty()
    expect bad.tick == last_tick or found.recorder.volumes().metered_ul == last_tick * 30_000
  }

  // Within 30 minutes of the flight, this can't be told from a loss of the radio.
  if bad.garble is :wild_time(:flow, time) and bad.tick is 0 | 400 {
    if start_ms - 1_800_000 <= time <= start_ms + 200 * last_tick + 1_800_000 { return }
  }

  // A time that's 5 s out is 25 m out, and an outage that long reaches as far again.
  found.expect_unharmed(0, bad.tick - 55)
  found.expect_unharmed(bad.tick + 55, 400)
}

// How a station might garble one tick's readings.
type Mishap =
  | time(Millis)
  | position(Place?)
  | heading(Degrees)
  | height(Height)
  | total(Microliters)
  | outage(Outage?)
  | swerve(i8, i8)
  | restart
  | land

type Mishaps = List<Mishap> where it.size <= 12

test "the map recovers from any one bad reading" (bad: BadReading) { expect_recovery(bad) }

test "the map recovers from a bad time, even before anything has been placed" {
  (tick, sensor) = (each(0, 1, 10, 200, 399, 400), each(Sensor.all))
  garbles: List<Garble> = [
    :wild_time(sensor, 0),
    :wild_time(sensor, 2_000_000),
    :wild_time(sensor, 4_000_000),
    :wild_time(sensor, 9_000_000),
    :wrong_time(sensor, -4000),
    :wrong_time(sensor, 2500),
  ]

  expect_recovery(BadReading { tick, garble: each(garbles) })
}

test "the map recovers from a bad total, and from a bad first one if the meter is restarted" {
  total = each(0, 7_000_000 + 30_000 * 203, 400_000_000, 0xffff_ffff)
  expect_recovery(BadReading { tick: each(0, 1, 200, 400), garble: :total(total) })
}

test "a believable total that's too high needs no restart" {
  bad = BadReading { tick: 100, garble: :total(true_readings(200).total) }
  found = fly(bad, is_watchful: false)
  expect found.refused.is_empty() and found.recorder.volumes() == fly(none).recorder.volumes()
  found.expect_unharmed(0, 98)
  found.expect_unharmed(102, 400)
}

test "no run of bad readings loses the record or any liquid" (mishaps: Mishaps) {
  var drone = drone_over(horseshoe(), 10.0, 0.0, Settings { ..sprayer(), cell_m: 2.0 })
  var meter = 0, metered = 0

  // The last total's time and gain, and whether its time was the flight's latest.
  var last: (Int, Int, Bool)? = none, latest = copy drone.time
  for mishap in mishaps {
    match mishap {
      :time(time) => drone.time = min(time, 999_999_999_000_000)
      :position(at) => drone.recorder.push_position(drone.time, at) catch :too_late {}
      :heading(degrees) => drone.heading = degrees
      :height(meters) => drone.height = meters
      :total(total) => drone.meter = min(total, max_microliters - 1_000_000)
      :outage(outage) => drone.outage = outage
      :swerve(east, north) => drone.at += point(F64(east), F64(north)).scale(0.1)
      :restart => {
        drone.recorder.restart_meter(0)
        (drone.meter, meter, last) = (0, 0, none)
      }
      :land => {
        drone.end_flight()
        (last, latest) = (none, -1)
      }
    }

    for _ in 0..5 {
      drone.at.y += 0.5
      drone.time += 400
      drone.meter += full_flow
      drone.push_motion() catch :too_late {}
      var gain = drone.meter - meter
      if gain < 0 and last is some((time, dropped, was_in_order)) and time < drone.time {
        // It takes the last total's place, unless that one's time has been recorded. One that was
        // out of order may be waiting even so.
        timeline = timeline_of(drone.recorder)
        is_waiting =
          not timeline.is_past(time) or (not was_in_order and timeline.is_last_flow_waiting())
        if is_waiting { gain += dropped }
      }

      is_refused = gain < 0 or gain > 500_000_000
      if drone.outage != :no_flow and is_refused {
        expect drone.recorder.push_flow(drone.time, drone.meter) fails _
      } else if drone.outage != :no_flow {
        drone.recorder.push_flow(drone.time, drone.meter)
        (meter, metered) = (drone.meter, metered + drone.meter - meter)
        (last, latest) = ((drone.time, gain, drone.time > latest), max(latest, drone.time))
      }

      drone.reports.append(drone.recorder.poll())
    }
  }

  drone.end_flight()
  volumes = drone.recorder.survey().volumes
  expect volumes.metered_ul == metered
  expect volumes.field_ul + volumes.outside_ul + volumes.unknown_ul == metered
  expect drone.reports.sum(report => report.volumes.field_ul) == volumes.field_ul
  expect drone.reports.sum(report => report.volumes.outside_ul) == volumes.outside_ul
  expect drone.reports.sum(report => report.volumes.unknown_ul) <= volumes.unknown_ul

  // Whatever went before, the next flight is recorded in full.
  before = drone.rate_from(51.0, 25.0)
  drone.recorder.restart_meter(0)
  drone = Drone { recorder: drone.recorder, settings: drone.settings, at: point(51.0, 10.0) }
  drone.spray_again(51.0, 10.0, 50.0)
  expect drone.reports.map(report => report.volumes)
    == [Volumes { metered_ul: 1_200_000, field_ul: 1_200_000 }]
  expect drone.rate_from(51.0, 25.0).is_near(before + 50.0, 0.5)
}
