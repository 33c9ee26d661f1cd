import ./samples { grid_of, rectangle }

// The rule, for one point and a spray of this width. The drone could be there from `earliest` until
// `latest`, and some of that time has to be between the first flow and the last.
fn is_in_reach(reach: Reach, at: Point, width: F64) -> Bool {
  var earliest = F64(reach.flow.first), latest = F64(reach.flow.last)
  if reach.before is some(fix) {
    ms = ((at - fix.at).length() - width / 2.0) / reach.top_speed * 1000.0
    earliest = max(earliest, F64(fix.time) + ms)
  }

  if reach.after is some(fix) {
    ms = ((at - fix.at).length() - width / 2.0) / reach.top_speed * 1000.0
    latest = min(latest, F64(fix.time) - ms)
  }

  earliest <= latest
}

type Decimeters = Int where -100 <= it <= 400
type Span = Int where 0 <= it <= 3000
type Whole = Int where 1 <= it <= 12

test "a cell is in reach if any part of it is, and not if it's well clear" (
  places: [(Decimeters, Decimeters); 2],
  spans: [Span; 3],
  speed: Whole,
  width: Whole,
) {
  [from, to] = places.map(((x, y)) => point(F64(x), F64(y)).scale(0.1)) else panic("there are two")
  (has_before, has_after) = each((true, true), (true, false), (false, true))
  reach = Reach {
    before: if has_before { Fix { time: 0, at: from } } else { none },
    after: if has_after { Fix { time: spans[0] + spans[1] + spans[2], at: to } } else { none },
    flow: Flow { first: spans[0], last: spans[0] + spans[1], width: F64(width) },
    top_speed: F64(speed),
  }

  grid = grid_of(rectangle(30.0, 30.0), 1.0)
  cells = Set.of(reach.cells(grid))
  for cell, is_in in grid.in_field {
    // The cells that are marked afterward are those that were in doubt at the time.
    expect cells.has(cell) == (is_in and reach.touches(grid, cell))
    if cells.has(cell) {
      // No part of a cell is over 0.71 m from its center.
      expect is_in and is_in_reach(reach, grid.center(cell), F64(width) + 2.0 * 0.71)
    } else if is_in {
      for x in [-0.499, 0.0, 0.499] {
        for y in [-0.499, 0.0, 0.499] {
          expect not is_in_reach(reach, grid.center(cell) + point(x, y), F64(width))
        }
      }
    }
  }
}

test "a long, straight outage at top speed reaches no wider than the rule says" {
  // This is an ellipse with a half width of sqrt(103² - 100²), which is 24.7 m.
  reach = Reach {
    before: Fix { time: 0, at: point(0.0, 0.0) },
    after: Fix { time: 20_000, at: point(0.0, 200.0) },
    flow: Flow { first: 0, last: 20_000, width: 6.0 },
    top_speed: 10.0,
  }

  grid = grid_of(rectangle(40.0, 200.0), 1.0)
  expect reach.cells(grid).map(cell => cell % grid.columns).max() == 24
}

test "nothing is known of a flight with no fix" {
  flow = Flow { first: 0, last: 1000, width: 6.0 }
  reach = Reach { before: none, after: none, flow, top_speed: 10.0 }
  grid = grid_of(rectangle(10.0, 10.0), 1.0)
  expect reach.cells(grid).is_empty() and not reach.touches(grid, 0)
}
