import ../samples { sprayer }

test "a flow reading with a wild time spoils only its own dose" {
  var timeline = one_second()
  expect timeline.outcome([(1000, 0), (1200, 1)]) == [(1, true)]
  expect timeline.outcome([(each(5, 9_000_000), 2), (1600, 3), (1800, 4)])
    == [(5, false), (4, true)]
}

test "a repeated flow reading changes nothing" {
  var timeline = one_second()
  expect timeline.outcome([(1000, 0), (1200, 1), (1200, 0), (1400, 2)]) == [(1, true), (2, true)]
}

test "a dose isn't placed if a later reading has liquid from before its end" {
  var timeline = one_second()
  expect timeline.outcome([(1000, 0), (1700, 1), (1400, 2), (1800, 3), (2000, 4)])
    == [(1, false), (5, false), (4, true)]
}

test "a restarted meter's silence is measured without the spray delay" {
  var timeline = one_second(Settings { ..sprayer(), spray_delay_ms: 800 })
  timeline.add(500, :flow(0))
  timeline.restart_meter()
  timeline.add(3000, :flow(0))
  expect timeline.take_slices(10_000).any(slice => slice.is_unmetered)
}
