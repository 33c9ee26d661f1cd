fn track_of(times: [Millis]) -> Track<Int> {
  var track = Track<Int>.new()
  for i, time in times { track.add(time, i) }
  track
}

fn Track.times_around(self, from: Int, to: Int) -> (Int, Int)? {
  interval = try @around(from, to, 100)
  (interval.first.time, interval.second.time)
}

test "readings are put in order, and a repeat replaces the first" {
  expect track_of([30, 10, 20, 10]).samples.map(sample => (sample.time, sample.value))
    == [(10, 3), (20, 2), (30, 0)]
}

test "a span has readings around it only if they're close enough together" {
  track = track_of([100, 200, 301])
  expect track.times_around(100, 200) == (100, 200) and track.times_around(120, 130) == (100, 200)
  expect track.times_around(200, 210) is none
  expect track.times_around(150, 250) is none
  expect track.times_around(90, 100) is none and track.times_around(301, 310) is none
}

test "forgetting keeps what later spans need" (times: List<u8>, now: u8, later: u8) {
  whole = track_of(times.map(time => Int(time)))
  var trimmed = copy whole
  trimmed.forget_before(now)
  from = Int(now) + later
  expect trimmed.times_around(from, from + 1) == whole.times_around(from, from + 1)
  expect trimmed.samples.count(sample => sample.time <= now) <= 1
}

test "a track is steady until its latest reading that isn't wild, whichever arrived last" {
  expect track_of([100, 200, 400, 300]).steady_until(100, 200) == 400
  expect track_of([100, 200, 9000]).steady_until(100, 200) == 200
  expect track_of([100, 9000, 9100, 200]).steady_until(100, 200) == 200
  expect track_of([100, 201]).steady_until(100, 200) is none
}
