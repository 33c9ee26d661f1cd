import ../samples { sprayer }

test "time moves on only when two sensors say so" {
  var timeline = one_second()
  timeline.add(9_000_000, :heading(0.0))
  expect timeline.settled_until() == 2000 - 3000
  timeline.add(8000, :flow(0))
  expect timeline.settled_until() == 8000 - 3000
}

test "the spray delay doesn't hurry the time" {
  var timeline = one_second(Settings { ..sprayer(), spray_delay_ms: 5000 })
  timeline.add(9_000_000, :heading(0.0))
  timeline.add(2000, :flow(0))
  expect timeline.settled_until() == 2000 - 3000
}
