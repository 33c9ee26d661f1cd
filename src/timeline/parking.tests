import ../samples { sprayer }

test "in mid-flight, the drone is parked only between two low heights with no outage between them" {
  var timeline = Timeline.new(Settings { ..sprayer(), parked_height_m: 0.3 })
  heights = [(100, 0.0), (200, 0.3), (300, 0.31), (400, 0.0), (1400, 0.0), (2401, 0.0), (2500, 0.0)]
  for (time, meters) in heights { timeline.add(time, :height(meters)) }
  timeline.add(0, :flow(0))
  timeline.add(2600, :flow(2600))
  expect timeline.take_slices(10_000).map(slice => (slice.amount, slice.is_wet)) == [
    (100, false),
    (100, false),
    (100, true),
    (100, true),
    (1000, false),
    (1001, true),
    (99, false),
    (100, true),
  ]
}

test "a low first or last height stands for up to the longest gap beyond it, or for none of it" {
  (before, after) = (each(1000, 1001), each(1000, 1001))
  var timeline = Timeline.new(Settings { ..sprayer(), parked_height_m: 0.3 })
  for time in [5000, 5100] { timeline.add(time, :height(0.0)) }

  // A height with a bad time isn't the flight's last.
  if each(false, true) { timeline.add(600_000, :height(3.0)) }
  timeline.add(5000 - before, :flow(0))
  timeline.add(5100 + after, :flow(1000))
  timeline.end_flight()
  expect timeline.take_slices(10_000).map(slice => slice.is_wet)
    == [before > 1000, false, after > 1000]
}
