import ./plane { point }
import ./samples { sprayer }

// One second of flight, 4 m north, that turns through north and climbs from 3 m to 5 m.
fn one_second(settings: Settings = sprayer()) -> Timeline {
  var timeline = Timeline.new(settings)
  timeline.add(1000, :position(point(0.0, 0.0)))
  timeline.add(2000, :position(point(0.0, 4.0)))
  timeline.add(1000, :heading(350.0))
  timeline.add(2000, :heading(10.0))
  timeline.add(1000, :height(3.0))
  timeline.add(2000, :height(5.0))
  timeline
}

// Each slice's amount, and whether it can be placed.
fn Timeline.outcome(edit self, flows: [(Millis, Microliters)]) -> List<(Int, Bool)> {
  for (time, amount) in flows { @add(time, :flow(amount)) }
  @take_slices(10_000).map(slice => (slice.amount, slice.spray is not none))
}

test "each sensor is interpolated to the time when the liquid landed" {
  var timeline = one_second(Settings { ..sprayer(), spray_delay_ms: 250 })
  timeline.add(1000, :flow(0))
  timeline.add(1500, :flow(900))
  wet = timeline.take_slices(2000).filter(slice => slice.is_wet)
  expect wet.map(slice => slice.spray else panic("it's placed")) == [
    (
      Pose { at: point(0.0, 1.0), heading: 355.0, width: 6.5 },
      Pose { at: point(0.0, 3.0), heading: 365.0, width: 7.5 },
    ),
  ]
}

test "a dose is divided by time at the other sensors' readings" {
  var timeline = one_second()
  timeline.add(1100, :height(3.0))
  timeline.add(1400, :heading(0.0))
  expect timeline.outcome([(1000, 0), (2000, 1000)]) == [(100, true), (300, true), (600, true)]
}

test "a lost fix, a jump or too much height leaves the liquid unplaced on both sides" {
  var timeline = one_second()
  match each(0..3) {
    0 => timeline.add(1500, :position(none))
    1 => timeline.add(1500, :position(point(16.0, 2.0)))
    else => timeline.add(1500, :height(10.5))
  }

  expect timeline.outcome([(1000, 0), (2000, 10)]) == [(5, false), (5, false)]
}

test "liquid is unplaced if the meter was silent for too long" {
  var timeline = one_second()
  expect timeline.outcome([(999, 0), (2000, 1001)]) == [(1, false), (1000, false)]
}

test "liquid is unplaced on the way to or from too great a height" {
  var timeline = one_second()
  timeline.add(each(1000, 2000), :height(10.5))
  expect timeline.outcome([(1000, 0), (2000, 10)]) == [(10, false)]
}
