import ./src/plane { point }
import ./src/samples { horseshoe, place, rectangle, sprayer }
import ./tests/draws { DelayTicks, Leg, Meter, SilentTicks }
import ./tests/drone { Drone, Outage, Reading, drone_over, full_flow, push, with_top_speed }

// These let the tests in tests/ see what the library's calls don't show.

pub fn ground_of(recorder: Recorder) -> read Ground { recorder.ground }

pub fn timeline_of(recorder: Recorder) -> read Timeline { recorder.timeline }

pub fn meter_of(recorder: Recorder) -> Microliters? { recorder.meter }

test "the meter is followed across restarts and flights" {
  var recorder = Recorder.new(rectangle(10.0, 10.0), sprayer())
  recorder.push_flow(1000, 500)
  recorder.push_flow(1100, 600)
  expect recorder.push_flow(1200, 499) fails :meter_went_back
  _ = recorder.end_flight()
  recorder.push_flow(0, 620)
  recorder.restart_meter(0)
  recorder.push_flow(100, 3)
  recorder.restart_meter(9000)
  recorder.push_flow(200, 9004)
  _ = recorder.end_flight()
  expect recorder.volumes() == Volumes { metered_ul: 127, unknown_ul: 127 }
}

test "a garbled total is refused, and the true ones carry on" {
  var drone = drone_over(rectangle(30.0, 40.0), 10.0, 0.0)
  drone.fly_to(10.0, 20.0)
  expect drone.recorder.push_flow(drone.time + 50, 0xffff_ffff) fails :meter_jumped
  drone.fly_to(10.0, 40.0)
  drone.end_flight()
  expect drone.recorder.volumes().metered_ul == 80 * full_flow
}

test "a total that the ledger couldn't hold is refused" {
  settings = Settings { ..sprayer(), max_meter_step_ul: max_microliters }
  var recorder = Recorder.new(rectangle(10.0, 10.0), settings)
  recorder.restart_meter(0)
  recorder.push_flow(100, max_microliters)
  recorder.restart_meter(0)
  expect recorder.push_flow(200, 1) fails :meter_overflow
}

test "a reading is refused once its part of the flight is recorded, until the next flight" {
  var drone = drone_over(rectangle(30.0, 40.0), 10.0, 0.0)
  drone.fly_to(10.0, 40.0)
  expect drone.recorder.push_position(100, none) fails :too_late
  expect drone.recorder.push_heading(100, 0.0) fails :too_late
  expect drone.recorder.push_height(100, 3.0) fails :too_late
  drone.end_flight()
  expect drone.recorder.push_position(100, none) succeeds
}

test "if the drone is heard after its landing, the flight is ended again before its clock restarts" {
  var drone = drone_over(rectangle(6.0, 40.0), 3.0, 0.0)
  drone.time = 600_000
  drone.end_flight()
  drone.rest()
  expect drone.recorder.push_position(100, none) fails :too_late

  drone.end_flight()
  drone.time = 0
  drone.spray_again(3.0, 0.0, 40.0)
  expect drone.recorder.survey().covered_m2 == 240.0
}

// How a station might garble one tick's readings.
type Mishap =
  | time(Millis)
  | position(Place?)
  | heading(Degrees)
  | height(Height)
  | total(Microliters)
  | outage(Outage?)
  | swerve(i8, i8)
  | restart
  | land

type Mishaps = List<Mishap> where it.size <= 12

test "no run of bad readings loses the record or any liquid" (mishaps: Mishaps) {
  var drone = drone_over(horseshoe(), 10.0, 0.0, Settings { ..sprayer(), cell_m: 2.0 })
  var meter = 0, metered = 0

  // The last total's time and gain, and whether its time was the flight's latest.
  var last: (Int, Int, Bool)? = none, latest = copy drone.time
  for mishap in mishaps {
    match mishap {
      :time(time) => drone.time = min(time, 999_999_999_000_000)
      :position(at) => drone.recorder.push_position(drone.time, at) catch :too_late {}
      :heading(degrees) => drone.heading = degrees
      :height(meters) => drone.height = meters
      :total(total) => drone.meter = min(total, max_microliters - 1_000_000)
      :outage(outage) => drone.outage = outage
      :swerve(east, north) => drone.at += point(F64(east), F64(north)).scale(0.1)
      :restart => {
        drone.recorder.restart_meter(0)
        (drone.meter, meter, last) = (0, 0, none)
      }
      :land => {
        drone.end_flight()
        (last, latest) = (none, -1)
      }
    }

    for _ in 0..5 {
      drone.at.y += 0.5
      drone.time += 400
      drone.meter += full_flow
      drone.push_motion() catch :too_late {}
      var gain = drone.meter - meter
      if gain < 0 and last is some((time, dropped, was_in_order)) and time < drone.time {
        // It takes the last total's place, unless that one's time has been recorded. One that was
        // out of order may be waiting even so.
        timeline = timeline_of(drone.recorder)
        is_waiting =
          not timeline.is_past(time) or (not was_in_order and timeline.is_last_flow_waiting())
        if is_waiting { gain += dropped }
      }

      is_refused = gain < 0 or gain > 500_000_000
      if drone.outage != :no_flow and is_refused {
        expect drone.recorder.push_flow(drone.time, drone.meter) fails _
      } else if drone.outage != :no_flow {
        drone.recorder.push_flow(drone.time, drone.meter)
        (meter, metered) = (drone.meter, metered + drone.meter - meter)
        (last, latest) = ((drone.time, gain, drone.time > latest), max(latest, drone.time))
      }

      drone.reports.append(drone.recorder.poll())
    }
  }

  drone.end_flight()
  volumes = drone.recorder.survey().volumes
  expect volumes.metered_ul == metered
  expect volumes.field_ul + volumes.outside_ul + volumes.unknown_ul == metered
  expect drone.reports.sum(report => report.volumes.field_ul) == volumes.field_ul
  expect drone.reports.sum(report => report.volumes.outside_ul) == volumes.outside_ul
  expect drone.reports.sum(report => report.volumes.unknown_ul) <= volumes.unknown_ul

  // Whatever went before, the next flight is recorded in full.
  before = drone.rate_from(51.0, 25.0)
  drone.recorder.restart_meter(0)
  drone = Drone { recorder: drone.recorder, settings: drone.settings, at: point(51.0, 10.0) }
  drone.spray_again(51.0, 10.0, 50.0)
  expect drone.reports.map(report => report.volumes)
    == [Volumes { metered_ul: 1_200_000, field_ul: 1_200_000 }]
  expect drone.rate_from(51.0, 25.0).is_near(before + 50.0, 0.5)
}

test "a flow reading that's stamped too late doesn't hide the spraying that follows it" {
  var drone = drone_over(rectangle(6.0, 100.0), 3.0, 0.0, with_top_speed(5.0))
  drone.fly_to(3.0, 40.0, 0)
  drone.recorder.push_flow(drone.time + 2500, drone.meter)
  drone.outage = each(none, Outage.no_fix)
  drone.fly_to(3.0, 45.0)
  drone.outage = none
  drone.fly_to(3.0, 100.0, 0)
  drone.end_flight()
  expect drone.coverages(3.2, [30.0, 42.0, 60.0]) == [:too_little, :unverified, :too_little]
}

test "an outage is marked if the flight's last liquid came with a bad time" {
  var drone = drone_over(rectangle(6.0, 100.0), 3.0, 0.0)
  drone.fly_to(3.0, 40.0, 0)
  drone.is_meter_silent = true
  drone.fly_in(:no_fix, 3.0, 44.0)
  drone.recorder.push_flow(5, drone.meter)
  drone.end_flight()
  expect drone.spot(3.2, 42.0).coverage == :unverified
}

test "a position with a wild time isn't taken for a silent meter" {
  var drone = drone_over(rectangle(6.0, 100.0), 3.0, 0.0)
  drone.end_flight()
  (drone.time, drone.meter) = (1_000_000, 500)
  drone.recorder.push_position(each(5, 9_000_000), place(3.0, 50.0))
  drone.tick(0)
  drone.fly_to(3.0, 100.0)
  drone.recorder.push_position(9_500_000, none)
  drone.end_flight()
  expect drone.recorder.survey().covered_m2 == 600.0
}

test "one total that's too high is dropped when the next true one comes" {
  excess = each(16_777_216, 1_048_576, 268_435_456)
  var drone = drone_over(rectangle(6.0, 400.0), 3.0, 0.0)
  drone.fly_to(3.0, 50.0)
  drone.recorder.push_flow(drone.time + 50, drone.meter + excess)
  drone.reports.append(drone.recorder.poll())
  expect drone.fly_to(3.0, 400.0) succeeds
  drone.end_flight()
  survey = drone.recorder.survey()
  expect (drone.reports.size, survey.volumes.metered_ul, survey.covered_m2)
    == (1, 12_000_000, 2400.0)
}

test "a meter that's zeroed and not restarted is refused" {
  var drone = drone_over(rectangle(6.0, 100.0), 3.0, 0.0)
  drone.fly_to(3.0, 50.0)
  expect drone.recorder.push_flow(drone.time + 100, 15_000) fails :meter_went_back
  expect drone.recorder.volumes().metered_ul == 1_500_000
}

// What comes just before a total that's too high.
type Upset = nothing | restart | new_flight | late_total | early_total | silence(SilentTicks)

// It's more than the meter gains in a tick, and no more than it may gain in one reading.
type Excess = Int where 15_001 <= it <= 400_000_000

// How long before the next true total a garbled one is stamped.
type Lead = Int where 1 <= it <= 5000

test "a job with totals that are too high comes out as if they had never come" (
  parts: [(Upset, Excess, Lead, Leg, Bool); 3],
  spray_delay: DelayTicks,
) {
  settings = Settings { ..sprayer(), cell_m: 2.0, spray_delay_ms: 100 * spray_delay }
  var drones = List.filled(2, drone_over(rectangle(60.0, 60.0), 30.0, 30.0, settings))
  for i, edit drone in drones {
    _ = drone.hover(50)
    for (upset, excess, lead, leg, has_fix) in parts {
      drone.outage = if has_fix { none } else { :no_fix }
      drone.suffer(upset)
      if i == 1 {
        drone.recorder.push_flow(drone.time + 100 - lead, drone.meter + excess)

        // A poll may place one that's stamped 3 s ago, and then it stands.
        if lead < 3100 { drone.reports.append(drone.recorder.poll()) }
      }

      _ = drone.fly_leg(leg)
    }

    drone.end_flight()
  }

  expect drones[0].agrees_with(drones[1])
}

fn Drone.suffer(edit self, upset: Upset) {
  match upset {
    :nothing => {}
    :restart => {
      @recorder.restart_meter(0)
      @meter = 0
    }
    :new_flight => @end_flight()
    :late_total | :early_total => {
      @meter += full_flow
      @recorder.push_flow(@time + if upset == :late_total { 2000 } else { -2000 }, @meter)
    }
    :silence(ticks) => {
      @is_meter_silent = true
      _ = @hover(ticks)
      @is_meter_silent = false
    }
  }
}

test "a total may go back only as far as the one before the last, and only with a later time" {
  (delay, fall, is_accepted) =
    each((1, 1, true), (1, full_flow, true), (1, full_flow + 1, false), (0, 1, false))
  var drone = drone_over(rectangle(6.0, 100.0), 3.0, 0.0)
  drone.fly_to(3.0, 50.0)
  if is_accepted {
    drone.recorder.push_flow(drone.time + delay, drone.meter - fall)
  } else {
    expect drone.recorder.push_flow(drone.time + delay, drone.meter - fall) fails :meter_went_back
  }

  expect drone.recorder.volumes().metered_ul == 1_500_000 - if is_accepted { fall } else { 0 }
}

test "a total stands once it's placed, its flight is ended or the meter is restarted" {
  var drone = drone_over(rectangle(6.0, 100.0), 3.0, 0.0)
  drone.fly_to(3.0, 50.0)
  match each(0..3) {
    0 => drone.fly_in(:no_flow, 3.0, 65.0)
    1 => drone.end_flight()
    else => drone.recorder.restart_meter(drone.meter)
  }

  expect drone.recorder.push_flow(drone.time + 100, 1_499_999) fails :meter_went_back
  expect drone.recorder.volumes().metered_ul == 1_500_000
}

// Pushes those of the drone's position, heading, height and total that are chosen, with this time.
fn Drone.push_stamped(edit self, time: Millis, sensors: [Bool; 4]) {
  readings: List<Reading> = [
    :position(place(@at.x, @at.y)),
    :heading(@heading),
    :height(@height),
    :total(@meter),
  ]
  for i, reading in readings {
    if sensors[i] {
      push(edit @recorder, time, reading) catch :too_late {}
    }

    @reports.append(@recorder.poll())
  }
}

const flow_alone = [false, false, false, true]
const all_four = [true; 4]
const hour_ms = 3_600_000

test "a last packet that's stamped an hour late marks nothing" {
  var drone = drone_over(rectangle(240.0, 100.0), 3.0, 0.0)
  drone.fly_to(3.0, 100.0)
  drone.meter += full_flow
  drone.push_stamped(drone.time + hour_ms, each(flow_alone, all_four))
  drone.end_flight()
  survey = drone.recorder.survey()
  expect (survey.covered_m2, survey.unverified_m2) == (600.0, 0.0)
  expect (survey.volumes.metered_ul, survey.volumes.unknown_ul) == (3_015_000, 15_000)
}

test "a last total that comes 10 s late is a loss of the radio" {
  var drone = drone_over(rectangle(240.0, 100.0), 3.0, 0.0)
  drone.fly_to(3.0, 50.0)
  drone.fly_in(:no_radio, 3.0, 100.0)
  drone.push_stamped(drone.time, flow_alone)
  drone.end_flight()
  expect drone.spot(3.2, 75.0).coverage == :unverified
}

// No flight of three legs lasts a minute, so this is over 30 minutes from all of its readings.
type WildShift = Int where 1_860_000 <= it <= 1_000_000_000

// A wild packet comes before the first or second reading, before one of three legs, or last of all.
type Slot = Int where 0 <= it <= 5

test "a flight with a packet whose time is wild comes out as if that had never come" (
  legs: [(Leg, Outage?); 3],
  meter: Meter,
  slot: Slot,
  sensors: [Bool; 4],
  shift: WildShift,
  is_early: Bool,
  has_gain: Bool,
) {
  // In mid-flight, or with the meter silent, a gain rightly casts doubt on the path.
  gain = if has_gain and sensors[3] and slot is 0 | 5 and meter == :works { full_flow } else { 0 }
  start = 2_000_000_000
  wild = if is_early { start - shift } else { start + shift }
  settings = Settings { ..sprayer(), cell_m: 2.0 }
  var drones = List.filled(2, drone_over(rectangle(60.0, 60.0), 30.0, 30.0, settings))
  for i, edit drone in drones {
    drone.end_flight()
    drone.time = start
    for part in 0..=5 {
      if i == 1 and part == slot {
        drone.meter += gain
        drone.push_stamped(
          wild,
          if meter_of(drone.recorder) == drone.meter - gain { sensors } else { no_flow(sensors) },
        )
      }

      drone.is_meter_silent = meter.is_silent(part - 2)
      if part == 0 {
        drone.tick(0)
      } else if part == 1 {
        _ = drone.hover(35)
      } else if legs.get(part - 2) is some((leg, outage)) {
        drone.outage = outage
        _ = drone.fly_leg(leg)
        drone.outage = none
        if part == 4 { drone.tick(0) }
      }
    }
  }

  if gain == 0 { expect drones[0].agrees_with(drones[1]) }
  for edit drone in drones { drone.end_flight() }
  (plain, garbled) = (drones[0].recorder.survey(), drones[1].recorder.survey())
  expect Survey { ..garbled, volumes: plain.volumes } == plain
  expect garbled.volumes.unknown_ul == plain.volumes.unknown_ul + gain
  expect drones[0].reports == drones[1].reports
}

// A total isn't sent with a wild time if it would bring the gain of a silence with it.
fn no_flow(sensors: [Bool; 4]) -> [Bool; 4] { [sensors[0], sensors[1], sensors[2], false] }

test "a silence is a loss of the radio if it's up to 30 minutes, or has two times on either side" {
  (silence, count, expected) = each(
    (1_800_000, 1, Coverage.unverified),
    (1_800_001, 1, :too_little),
    (hour_ms, 2, :unverified),
  )

  // The lone packets are the flight's first or its last.
  var drone = drone_over(rectangle(240.0, 100.0), 3.0, 0.0)
  drone.end_flight()
  for ticks in each([count, 50], [50, count]) {
    drone.meter += full_flow
    drone.time += silence - 100
    _ = drone.hover(ticks)
  }

  drone.end_flight()
  expect drone.spot(200.0, 50.0).coverage == expected
}

test "a flight that carries on after an hour's rest loses none of its readings" {
  var drone = drone_over(rectangle(12.0, 100.0), 3.0, 0.0)
  drone.fly_to(3.0, 100.0)
  drone.time += hour_ms
  if each(false, true) {
    drone.tick(0)
    drone.recorder.restart_meter(0)
    drone.meter = 0
  }

  drone.spray_again(9.0, 100.0, 0.0)
  survey = drone.recorder.survey()
  expect (survey.covered_m2, survey.volumes.unknown_ul) == (1200.0, 0)
}

test "a gain with a wild time still counts for the outage that it came in" {
  var drone = drone_over(rectangle(6.0, 100.0), 3.0, 0.0)
  drone.time = 2 * hour_ms
  drone.fly_to(3.0, 40.0, 0)
  drone.is_meter_silent = true
  drone.fly_in(:no_fix, 3.0, 44.0)
  drone.push_stamped(drone.time + each(-hour_ms, hour_ms), flow_alone)
  drone.is_meter_silent = false
  _ = drone.hover(each(0, 10))
  drone.end_flight()
  expect drone.coverages(3.2, [42.0, 60.0]) == [:unverified, :too_little]
}

test "a dead meter's path is marked even if its first reading after a restart has a bad time" {
  var drone = drone_over(rectangle(6.0, 100.0), 3.0, 0.0)
  drone.fly_to(3.0, 30.0)
  drone.fly_in(:no_flow, 3.0, 50.0)
  drone.recorder.restart_meter(drone.meter)
  drone.push_stamped(drone.time + each(-5000, 60_000, hour_ms), flow_alone)
  drone.fly_to(3.0, 100.0, 0)
  drone.end_flight()
  expect drone.coverages(3.2, [20.0, 40.0, 60.0]) == [:covered, :unverified, :too_little]
}

test "a total that was held back marks its outage, whichever sensor's reading ends the wait" {
  var recorder = Recorder.new(rectangle(30.0, 40.0), sprayer())
  start = each(100, 31 * 60_000)
  if start > 100 {
    for time in [0, 100] { recorder.push_flow(time, 0) }
  }

  recorder.push_flow(start, 0)
  push(
    edit recorder,
    start + 100,
    each(Reading.position(none), :heading(0.0), :height(3.0), :total(0)),
  )
  recorder.push_flow(start + 200, full_flow)
  for time in [start + 200, start + 300] { recorder.push_position(time, place(10.0, 20.0)) }
  _ = recorder.end_flight()
  expect recorder.spot(place(10.2, 20.2))?.coverage == :unverified
}
