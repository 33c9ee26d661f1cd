import ./plane { point }
import ./samples { sprayer }

// One second of flight, 4 m north, that turns through north and climbs from 3 m to 5 m.
fn one_second(settings: Settings = sprayer()) -> Timeline {
  var timeline = Timeline.new(settings)
  timeline.add_position(1000, point(0.0, 0.0))
  timeline.add_position(2000, point(0.0, 4.0))
  timeline.add_heading(1000, 350.0)
  timeline.add_heading(2000, 10.0)
  timeline.add_height(1000, 3.0)
  timeline.add_height(2000, 5.0)
  timeline
}

// Each slice's amount, and whether it can be placed.
fn Timeline.outcome(edit self, flows: [(Millis, Microliters)]) -> List<(Int, Bool)> {
  for (time, amount) in flows { @add_flow(time, amount) }
  @take_slices(10_000).map(slice => (slice.amount, slice.spray is not none))
}

test "each sensor is interpolated to the time when the liquid landed" {
  var timeline = one_second(Settings { ..sprayer(), spray_delay_ms: 250 })
  timeline.add_flow(1000, 0)
  timeline.add_flow(1500, 900)
  wet = timeline.take_slices(2000).filter(slice => slice.is_wet)
  expect wet.map(slice => slice.spray else panic("it's placed")) == [
    (
      Pose { at: point(0.0, 1.0), heading: 355.0, width: 6.5 },
      Pose { at: point(0.0, 3.0), heading: 365.0, width: 7.5 },
    ),
  ]
}

test "a dose is divided by time at the other sensors' readings" {
  var timeline = one_second()
  timeline.add_height(1100, 3.0)
  timeline.add_heading(1400, 0.0)
  expect timeline.outcome([(1000, 0), (2000, 1000)]) == [(100, true), (300, true), (600, true)]
}

test "a lost fix, a jump or too much height leaves the liquid unplaced on both sides" {
  var timeline = one_second()
  match each(0..3) {
    0 => timeline.add_position(1500, none)
    1 => timeline.add_position(1500, point(16.0, 2.0))
    else => timeline.add_height(1500, 10.5)
  }

  expect timeline.outcome([(1000, 0), (2000, 10)]) == [(5, false), (5, false)]
}

test "liquid is unplaced if the meter was silent for too long" {
  var timeline = one_second()
  expect timeline.outcome([(999, 0), (2000, 1001)]) == [(1, false), (1000, false)]
}

test "a flow reading with a wild time spoils only its own dose" {
  var timeline = one_second()
  expect timeline.outcome([(1000, 0), (1200, 1)]) == [(1, true)]
  expect timeline.outcome([(each(5, 9_000_000), 2), (1600, 3), (1800, 4)])
    == [(5, false), (4, true)]
}

test "a repeated flow reading changes nothing" {
  var timeline = one_second()
  expect timeline.outcome([(1000, 0), (1200, 1), (1200, 0), (1400, 2)]) == [(1, true), (2, true)]
}

test "time moves on only when two sensors say so" {
  var timeline = one_second()
  timeline.add_heading(9_000_000, 0.0)
  expect timeline.settled_until() == 2000 - 3000
  timeline.add_flow(8000, 0)
  expect timeline.settled_until() == 8000 - 3000
}

test "a dose isn't placed if a later reading has liquid from before its end" {
  var timeline = one_second()
  expect timeline.outcome([(1000, 0), (1700, 1), (1400, 2), (1800, 3), (2000, 4)])
    == [(1, false), (5, false), (4, true)]
}

test "the spray delay doesn't hurry the time" {
  var timeline = one_second(Settings { ..sprayer(), spray_delay_ms: 5000 })
  timeline.add_heading(9_000_000, 0.0)
  timeline.add_flow(2000, 0)
  expect timeline.settled_until() == 2000 - 3000
}

test "a restarted meter's silence is measured without the spray delay" {
  var timeline = one_second(Settings { ..sprayer(), spray_delay_ms: 800 })
  timeline.add_flow(500, 0)
  timeline.restart_meter()
  timeline.add_flow(3000, 0)
  expect timeline.take_slices(10_000).any(slice => slice.is_unmetered)
}

test "liquid is unplaced on the way to or from too great a height" {
  var timeline = one_second()
  timeline.add_height(each(1000, 2000), 10.5)
  expect timeline.outcome([(1000, 0), (2000, 10)]) == [(10, false)]
}

test "in mid-flight, the drone is parked only between two low heights with no outage between them" {
  var timeline = Timeline.new(Settings { ..sprayer(), parked_height_m: 0.3 })
  heights = [(100, 0.0), (200, 0.3), (300, 0.31), (400, 0.0), (1400, 0.0), (2401, 0.0), (2500, 0.0)]
  for (time, meters) in heights { timeline.add_height(time, meters) }
  timeline.add_flow(0, 0)
  timeline.add_flow(2600, 2600)
  expect timeline.take_slices(10_000).map(slice => (slice.amount, slice.is_wet)) == [
    (100, false),
    (100, false),
    (100, true),
    (100, true),
    (1000, false),
    (1001, true),
    (99, false),
    (100, true),
  ]
}

test "a low first or last height stands for up to the longest gap beyond it, or for none of it" {
  (before, after) = (each(1000, 1001), each(1000, 1001))
  var timeline = Timeline.new(Settings { ..sprayer(), parked_height_m: 0.3 })
  for time in [5000, 5100] { timeline.add_height(time, 0.0) }

  // A height with a bad time isn't the flight's last.
  if each(false, true) { timeline.add_height(600_000, 3.0) }
  timeline.add_flow(5000 - before, 0)
  timeline.add_flow(5100 + after, 1000)
  timeline.end_flight()
  expect timeline.take_slices(10_000).map(slice => slice.is_wet)
    == [before > 1000, false, after > 1000]
}
