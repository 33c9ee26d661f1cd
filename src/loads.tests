import ./samples { grid_of, place, point_of, rectangle }

// A run that's 6 m wide at 50 L/ha, which takes 30 ml for each meter.
fn run_between(from: (F64, F64), to: (F64, F64)) -> PlannedRun {
  length_m = (to.0 - from.0).hypot(to.1 - from.1)
  PlannedRun {
    from: place(from.0, from.1),
    to: place(to.0, to.1),
    length_m,
    height_m: 3.0,
    width_m: 6.0,
    l_per_ha: 50.0,
    volume_ul: volume_of(length_m, 6.0, 50.0),
  }
}

fn loads_of(runs: [PlannedRun], refill: (F64, F64), tank_ul: Size) -> List<Load> {
  fill(grid_of(rectangle(60.0, 60.0), 10.0), runs, place(refill.0, refill.1), tank_ul)
}

fn starts(loads: [Load]) -> List<List<(F64, F64)>> {
  loads.map(
    load => load.runs.map(run => (point_of(run.from).x.round(), point_of(run.from).y.round()))
  )
}

expect volume_of(10.0, 6.0, 50.0) == 300_000 and volume_of(10.000_001, 6.0, 50.0) == 300_001

test "a run is cut into the fewest equal pieces that fit" {
  (tank_ul, count) = each((1_500_000, 1), (1_499_999, 2), (750_000, 2), (749_999, 3), (360_000, 5))
  loads = loads_of([run_between((5.0, 5.0), (5.0, 55.0))], (5.0, 0.0), tank_ul)
  expect loads.size == count
  for i, load in loads {
    [run] = load.runs else panic("one piece fills the load")
    expect (run.volume_ul - 1_500_000 / count).abs() <= 1 and run.length_m == 50.0 / F64(count)
    expect point_of(run.from).y.is_near(5.0 + F64(i) * run.length_m, 0.02)
    expect point_of(run.to).y.is_near(5.0 + F64(i + 1) * run.length_m, 0.02)
  }
}

test "a run that doesn't fit is passed over for a farther one that does" {
  runs = [(5.0, 25.0), (15.0, 55.0), (25.0, 15.0)].map(((x, y)) => run_between((x, 5.0), (x, y)))
  loads = loads_of(runs, (5.0, 0.0), 1_500_000)
  expect starts(loads) == [[(5.0, 5.0), (25.0, 15.0)], [(15.0, 5.0)]]
  expect loads[0].distance_m.is_near(5.0 + 20.0 + 22.36 + 10.0 + 20.62, 0.03)
}

test "a tie goes to the end that's farther south, and then west" {
  x = each(29.0, 30.003, 31.007)
  var runs = [(-6.0, 38.0), (10.0, 30.0), (-10.0, 30.0), (6.0, 22.0)].map(
    ((east, y)) => run_between((x + 2.0 * east, y), (x + east, y))
  )
  if each(false, true) { runs.reverse() }
  firsts = starts(loads_of(runs, (x, 30.0), 300_000)).flatten()
  expect firsts.map(((_, y)) => y) == [22.0, 30.0, 30.0, 38.0] and firsts[1].0 < firsts[2].0
}

type Meters = Int where 1 <= it <= 59
type Tank = Int where 360_000 <= it <= 3_000_000

test "every piece is flown once, from the nearest end that fits" (
  lines: List<[Meters; 4]>,
  tank_ul: Tank,
) {
  runs = lines
    .map(([a, b, c, d]) => run_between((F64(a), F64(b)), (F64(c), F64(d))))
    .filter(run => run.length_m >= 6.0)
  loads = loads_of(runs, (-5.0, 20.0), tank_ul)
  var rest = loads.flat_map(load => load.runs)
  expect rest.sum(run => run.length_m).is_near(runs.sum(run => run.length_m), 0.001)
  for load in loads {
    var at = point_of(place(-5.0, 20.0)), left = tank_ul
    for run in load.runs {
      hop = (point_of(run.from) - at).length()
      for other in rest.filter(other => other.volume_ul <= left) {
        expect [other.from, other.to].all(end => (point_of(end) - at).length() > hop - 0.021)
      }

      expect run.length_m >= 6.0
      (at, left) = (point_of(rest.remove(0).to), left - run.volume_ul)
    }

    expect left >= 0 and rest.all(run => run.volume_ul > left)
  }
}
