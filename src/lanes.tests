import ./ground { Ground }
import ./plane { point }
import ./samples { grid_of, horseshoe, spray, sprayer }

// The lanes that go north over the field's cells from one x to another.
fn lanes_between(draft: Draft, west: F64, east: F64, lowest_m: F64) -> List<Lane> {
  around =
    List.filled_by(draft.needs.size, cell => Size(cell)).filter(cell => draft.is_still_wanted(cell))
  over(
    draft,
    Strip { along: point(0.0, 1.0), low: -east, high: -west, length: 60.0, around },
    lowest_m,
  )
}

fn empty_field() -> Ground { Ground.new(grid_of(horseshoe(), 0.5), sprayer()) }

// The x and the height of each lane over a strip that's this wide.
fn layout(breadth: F64, lowest_m: F64) -> List<(F64, F64)> {
  ground = empty_field()
  lanes = lanes_between(Draft.new(ground, sprayer(), false), 1.0, 1.0 + breadth, lowest_m)
  lanes.reversed().map(lane => (lane.origin.x.round_to(2), lane.height_m.round_to(2)))
}

expect layout(2.0, 0.0) == [(2.0, 0.0)]
expect layout(4.0, 0.0) == [(3.0, 1.0)]
expect layout(4.0, 1.5) == [(3.0, 1.5)]
expect layout(6.2, 1.5) == [(4.1, 3.0)]
expect layout(7.0, 0.0) == [(2.75, 0.5), (6.25, 0.5)]
expect layout(7.0, 1.5) == [(2.25, 1.5), (6.75, 1.5)]
expect layout(6.5, 3.0) == [(4.25, 3.0)]
expect layout(15.0, 1.5) == [(3.5, 2.0), (8.5, 2.0), (13.5, 2.0)]

test paying_parts {
  [-1.0, 0.0], 2.0                      => []
  [-1.0, 3.0, -2.0, 3.0, 0.0], 2.0      => [(1, 3)]
  [5.0, -2.0, -1.0, 9.0], 2.0           => [(0, 0), (3, 3)]
  [1.0, -1.5, 3.0, 3.0, -1.0, 0.5], 2.0 => [(0, 0), (2, 3)]
}

fn stretches_at(ground: Ground, x: F64) -> List<(F64, F64)> {
  draft = Draft.new(ground, sprayer(), false)
  [lane] = lanes_between(draft, x - 3.0, x + 3.0, 1.5) else panic("it's a spray wide")
  stretches = lane.stretches(draft, clearance.edges_of(ground.grid))
  stretches.map(((start, end)) => (start.round_to(1), end.round_to(1)))
}

test "a stretch stops at the boundary, and at unverified ground however little of it there is" {
  var ground = empty_field()
  expect stretches_at(ground, 30.0) == [(0.0, 20.0)]
  spray(edit ground, point(10.25, 30.25), point(10.25, 30.25), 0.1, 50.0, is_placed: false)
  expect stretches_at(ground, 10.2) == [(0.0, 30.0), (30.5, 60.0)]
}

test "a stretch goes over a little covered ground, but not over a lane's worth" {
  var ground = empty_field()
  spray(edit ground, point(0.0, 20.0), point(20.0, 20.0), 1.0, 50.0)
  spray(edit ground, point(0.0, 40.0), point(20.0, 40.0), 6.0, 50.0)
  expect stretches_at(ground, 10.0) == [(0.0, 37.0), (43.0, 60.0)]
}

test "a short stretch is made a spray width long, within the field" {
  var ground = empty_field()
  spray(edit ground, point(10.0, 4.0), point(10.0, 30.0), 20.0, 50.0)
  spray(edit ground, point(10.0, 34.0), point(10.0, 60.0), 20.0, 50.0)
  expect stretches_at(ground, 10.0) == [(0.0, 6.0), (29.0, 35.0)]
}
