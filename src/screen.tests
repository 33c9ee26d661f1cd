import ./samples { sprayer }

// The liquid in the slices of a flight with flow readings at these minutes. Each gains a power of
// ten, and only the first that reaches the timeline has no slice.
fn sliced(minutes: [Int]) -> List<Int> {
  var screen = Screen.new(), timeline = Timeline.new(sprayer())
  for i, minute in minutes {
    screen.push(edit timeline, minute * 60_000, :flow(10.pow(i)))
  }

  screen.end_flight(edit timeline)
  timeline.take_slices(Int.max_value()).map(slice => slice.amount)
}

test sliced {
  [100, 130, 160]           => [10, 100]
  [100, 101, 132]           => [10]
  [100, 101, 132, 133]      => [10, 100, 1000]
  [100, 101, 132, 102]      => [10, 1100]
  [69, 100, 101]            => [100]
  [100, 200, 300, 101]      => [1110]
  // A sensor that's stuck at an old time can't keep the flight from moving on.
  [100, 101, 200, 101, 201] => [10, 11_100]
}
