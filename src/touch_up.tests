import ./plane { point }
import ./samples { grid_of, horseshoe, place, point_of, rectangle, spray, sprayer }

// A field of 60 m by 60 m, in which each block (west, south, east, north) has been sprayed.
fn ground_with(blocks: [(F64, F64, F64, F64)]) -> Ground {
  var ground = Ground.new(grid_of(rectangle(60.0, 60.0), 0.5), sprayer())
  for (west, south, east, north) in blocks {
    x = (west + east) / 2.0
    spray(edit ground, point(x, south), point(x, north), east - west, 50.0)
  }

  ground
}

fn plan_of(ground: Ground, settings: Settings = sprayer(), lowest_height_m: F64 = 1.5) -> TouchUp {
  refill = place(0.0, -10.0)
  plan(ground, settings, TouchUpRequest {
    refill,
    tank_ul: 40_000_000,
    lowest_height_m,
    sprays_unverified: false,
  })
}

// Each run's length and width, longest first.
fn sizes(planned: TouchUp) -> List<(F64, F64)> {
  runs = planned.loads.flat_map(load => load.runs)
  runs
    .map(run => (run.length_m.round(), run.width_m.round_to(1)))
    .sorted_by(((length, _)) => -length)
}

test "strips that cross aren't sprayed twice where they meet" {
  corners = [0.0, 33.0].flat_map(x => [0.0, 33.0].map(y => (x, y, x + 27.0, y + 27.0)))
  planned = plan_of(ground_with(corners))
  expect sizes(planned) == [(60.0, 6.0), (27.0, 6.0), (27.0, 6.0)]
  expect planned.forecast.covered_m2 == 3600.0
}

test "a missed margin gets one run along each side" {
  planned = plan_of(ground_with([(5.0, 5.0, 55.0, 55.0)]))
  expect sizes(planned) == [(60.0, 5.0), (60.0, 5.0), (50.0, 5.0), (50.0, 5.0)]
}

test "a hole gets a run of its own size, though a seam that can't be mended runs past it" {
  planned = plan_of(ground_with([
    (0.0, 0.0, 20.0, 60.0),
    (21.0, 0.0, 60.0, 20.0),
    (21.0, 32.0, 60.0, 60.0),
    (26.0, 20.0, 60.0, 32.0),
  ]))
  expect sizes(planned) == [(12.0, 6.0)] and planned.forecast.too_much_m2 == 0.0
}

test "an unsprayed field gets lanes side by side, which go around its notch" {
  planned = plan_of(Ground.new(grid_of(horseshoe(), 0.5), sprayer()))
  expect planned.forecast.covered_m2 > 0.97 * 2800.0 and planned.forecast.too_much_m2 < 28.0
  expect sizes(planned).size <= 17
}

test "a spray that doesn't widen as it falls is flown at the job's height" {
  ground = ground_with([(0.0, 0.0, 20.0, 60.0), (24.0, 0.0, 60.0, 60.0)])
  planned = plan_of(ground, Settings { ..sprayer(), boom_width_m: 6.0 })
  expect sizes(planned) == [(60.0, 6.0)] and planned.loads[0].runs[0].height_m == 3.0
}

type Halves = Int where 1 <= it <= 24
type Percent = Int where 0 <= it <= 99
type Meters = Int where 0 <= it <= 60

test "any sprayer, limits and cells give runs that keep their bounds" (
  cell: Halves,
  width: Halves,
  percents: [Percent; 4],
  lines: [[Meters; 5]; 3],
) {
  [boom, lowest, under, over] = percents
  settings = Settings {
    ..sprayer(),
    spray_width_m: F64(width) / 2.0,
    boom_width_m: F64(width * boom) / 200.0,
    low_percent: 100 - under,
    high_percent: 100 + over,
    min_patch_m2: 0.0,
    cell_m: F64(cell) / 2.0,
  }

  var ground = Ground.new(grid_of(horseshoe(), settings.cell_m), settings)
  for [a, b, c, d, rate] in lines {
    spray(edit ground, point(F64(a), F64(b)), point(F64(c), F64(d)), 9.0, F64(rate), rate > 5)
  }

  for run in plan_of(ground, settings, F64(lowest) * 0.03).loads.flat_map(load => load.runs) {
    expect run.length_m >= settings.spray_width_m and 0.0 < run.l_per_ha <= 50.0
    expect F64(lowest) * 0.03 <= run.height_m <= 3.0 and run.volume_ul > 0
    for step in 0..=100 {
      at = point_of(run.from).mix(point_of(run.to), F64(step) / 100.0)
      expect ground.grid.field_cell_at(at).map(found => ground.coverage(found)) != :unverified
    }
  }
}
