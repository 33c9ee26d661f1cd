import ./grid { Grid }
import ./plane { direction_of, point }
import ./samples { grid_of, horseshoe, outline, rectangle, sprayer }

fn cells_where(grid: Grid, is_gap: fn(Point) -> Bool) -> List<Size> {
  List
    .filled_by(grid.in_field.size, cell => Size(cell))
    .filter(cell => grid.in_field[cell] and is_gap(grid.center(cell)))
}

// The runs over part of an unsprayed field, in a job that's flown north and south.
fn runs_over(corners: [Place], is_gap: fn(Point) -> Bool) -> List<Run> {
  ground = Ground.new(grid_of(corners, 0.5), sprayer())
  suggest(ground, cells_where(ground.grid, is_gap), point(0.0, 1.0), sprayer())
}

fn sizes(runs: [Run]) -> List<(F64, F64)> {
  runs.map(run => (run.length_m.round(), run.width_m.round()))
}

test "a strip gets one run, as narrow as it is" {
  runs = runs_over(rectangle(30.0, 40.0), at => 6.0 < at.x < 8.0)
  expect sizes(runs) == [(40.0, 2.0)] and runs[0].l_per_ha == 50.0 and runs[0].gap_m2 == 80.0
}

test "a block gets lanes side by side" {
  expect sizes(runs_over(rectangle(30.0, 40.0), at => at.x < 18.0)) == List.filled(3, (40.0, 6.0))
}

test "a slanted strip gets a slanted run" {
  runs = runs_over(
    rectangle(50.0, 50.0),
    at => distance_to_segment(at, point(10.0, 10.0), point(40.0, 30.0)) < 1.0,
  )
  expect sizes(runs) == [(38.0, 2.0)]
}

test "a missed margin gets one run along each side" {
  runs = runs_over(rectangle(50.0, 40.0), at => not (1.0 < at.x < 49.0 and 1.0 < at.y < 39.0))
  expect sizes(runs).sorted_by(((length, _)) => length)
    == [(38.0, 1.0), (38.0, 1.0), (50.0, 1.0), (50.0, 1.0)]
}

test "no run crosses a notch in the field, even a narrow one" {
  slit = outline([
    (0.0, 0.0),
    (60.0, 0.0),
    (60.0, 60.0),
    (30.1, 60.0),
    (30.0, 20.0),
    (29.9, 60.0),
    (0.0, 60.0),
  ])
  expect sizes(runs_over(horseshoe(), at => 40.0 < at.y < 42.0)) == [(20.0, 2.0), (20.0, 2.0)]
  expect sizes(runs_over(slit, at => 40.0 < at.y < 42.0)) == [(30.0, 2.0), (30.0, 2.0)]
}

// Whether a point is inside a polygon, by the angle that the edges wind around it.
fn winds_around(corners: [Point], at: Point) -> Bool {
  var angle = 0.0
  for i, corner in corners {
    (a, b) = (corner - at, corners[(i + 1) % corners.size] - at)
    angle += a.cross(b).atan2(a.dot(b))
  }

  angle.abs() > 3.0
}

type Radius = Int where 3 <= it <= 25

test "runs stay within any star-shaped field, and cover all its gaps" (
  radii: [Radius; 9],
  bearing: u8,
  stripe: Radius,
) {
  corners = outline(List.filled_by(9, i => {
    at = direction_of(F64(i) * 40.0).scale(F64(radii[i]))
    (at.x, at.y)
  }))

  settings = Settings { ..sprayer(), min_patch_m2: 0.0 }
  ground = Ground.new(grid_of(corners, 1.0), settings)
  grid = ground.grid
  gaps = cells_where(grid, at => (at.x + at.y * at.y / 30.0).floor_mod(24.0) < F64(stripe))
  var uncovered = copy gaps
  for run in suggest(ground, gaps, direction_of(F64(bearing)), settings) {
    (from, to) = (grid.plane.point_of(run.from), grid.plane.point_of(run.to))
    for step in 0..=40 {
      expect winds_around(
        corners.map(corner => grid.plane.point_of(corner)),
        from.mix(to, F64(step) / 40.0),
      )
    }

    expect run.width_m <= 6.0
    uncovered.retain(
      cell => distance_to_segment(grid.center(cell), from, to) > run.width_m / 2.0 + 0.01
    )
  }

  // No run can reach a center that's nearer to the boundary than runs may go.
  for cell in uncovered {
    expect grid.boundary.edges.any(edge => {
      distance_to_segment(
        grid.center(cell),
        grid.plane.point_of(edge.from),
        grid.plane.point_of(edge.to),
      ) < 0.03
    })
  }
}

test "a gap is covered even if the middle of its lane is outside the field" {
  slit = outline([
    (0.0, 0.0),
    (10.0, 0.0),
    (10.0, 20.0),
    (5.1, 20.0),
    (5.1, 1.0),
    (4.9, 1.0),
    (4.9, 20.0),
    (0.0, 20.0),
  ])
  runs = runs_over(slit, at => 3.0 < at.x < 7.0 and 4.0 < at.y < 16.0)
  expect runs.sum(run => (run.gap_m2 * 4.0).to_int_clamped()) == 4 * 48
}
