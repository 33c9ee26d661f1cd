// Divides a touch-up's runs among tank loads, in the order that they're flown.

import ./boundary { Boundary, Edge, Place }
import ./grid { Grid }
import ./ground { microliters_per_m2 }
import ./plane { Point }

// A straight line to fly from `from` to `to`, with the pump on.
pub data PlannedRun {
  from: Place,
  to: Place,
  length_m: F64,
  height_m: F64,
  // The spray's width at that height.
  width_m: F64,
  // The rate to spray at. It brings the wanted ground under the spray to the target, on average.
  l_per_ha: F64,
  // Its length times its width times its rate, rounded up.
  volume_ul: Int,
}

// One trip from the refill place and back. The hops between its runs are straight, with the pump
// off, and may leave the field.
pub data Load {
  // In the order that they're flown.
  runs: List<PlannedRun>,
  volume_ul: Int,
  // The runs and the hops, with the way out and the way back.
  distance_m: F64,
}

pub spec fn Load.fits_in(self, tank_ul: Int) -> Bool {
  @volume_ul == @runs.sum(run => run.volume_ul) and @volume_ul <= tank_ul
}

pub spec fn Load.stays_within(self, boundary: Boundary) -> Bool {
  every run in @runs { run.stays_within(boundary) }
}

// It may be flown either way.
fn PlannedRun.stays_within(self, boundary: Boundary) -> Bool {
  boundary.holds(Edge { from: @from, to: @to }) and boundary.holds(Edge { from: @to, to: @from })
}

pub fn volume_of(length_m: F64, width_m: F64, l_per_ha: F64) -> Int {
  (length_m * width_m * l_per_ha * microliters_per_m2).ceil().to_int()
    else panic("the settings' ranges bound it")
}

// The runs have to keep clear of the boundary, since the places that they're cut at get rounded.
pub fn fill(grid: Grid, runs: [PlannedRun], refill: Place, tank_ul: Size) -> List<Load> {
  // **No load needs more than the tank holds, and no run leaves the field.**
  claim every load in result { load.fits_in(tank_ul) and load.stays_within(grid.boundary) }

  var waiting = List<Waiting>()
  for run in runs.flat_map(run => pieces(grid, run, tank_ul)) {
    if not run.stays_within(grid.boundary) { panic("a run keeps clear of the boundary") }
    waiting.push(Waiting {
      run,
      ends: [grid.plane.point_of(run.from), grid.plane.point_of(run.to)],
    })
  }

  var loads = List<Load>()
  while not waiting.is_empty() { loads.push(next_load(grid, edit waiting, refill, tank_ul)) }
  loads
}

fn next_load(grid: Grid, edit waiting: List<Waiting>, refill: Place, tank_ul: Size) -> Load {
  proved require every each in waiting { each.run.stays_within(grid.boundary) }
  claim every each in waiting { each.run.stays_within(grid.boundary) }
  claim result.fits_in(tank_ul) and result.stays_within(grid.boundary)

  home = grid.plane.point_of(refill)
  var runs = List<PlannedRun>(), volume_ul = 0, distance_m = 0.0, at = home
  while nearest_end(waiting, at, tank_ul - volume_ul) is some((i, side)) {
    Waiting { run, ends } = waiting.swap_remove(i)
    runs.push(if side == 0 { run } else { PlannedRun { ..run, from: run.to, to: run.from } })
    volume_ul += run.volume_ul
    distance_m += (ends[side] - at).length() + run.length_m
    at = ends[1 - side]
  }

  if runs.is_empty() { panic("each piece fits in a full tank") }
  Load { runs, volume_ul, distance_m: distance_m + (home - at).length() }
}

// The fewest equal pieces of a run that each fit in the tank.
fn pieces(grid: Grid, run: PlannedRun, tank_ul: Size) -> List<PlannedRun> {
  var count = max(run.volume_ul / tank_ul, 1)
  while volume_of(run.length_m / F64(count), run.width_m, run.l_per_ha) > tank_ul { count += 1 }

  length_m = run.length_m / F64(count)
  volume_ul = volume_of(length_m, run.width_m, run.l_per_ha)
  (from, to) = (grid.plane.point_of(run.from), grid.plane.point_of(run.to))
  cuts = List.filled_by(count + 1, i => grid.plane.place_of(from.mix(to, F64(i) / F64(count))))
  List.filled_by(count, i => PlannedRun {
    ..run,
    from: cuts[i],
    to: cuts[i + 1],
    length_m,
    volume_ul,
  })
}

// A run that isn't in a load yet.
data Waiting { run: PlannedRun, ends: [Point; 2] }

// Places are rounded to about a centimeter, so distances that are this close are a tie.
const tie_m = 0.02

// The nearest end of the runs that fit in what's left: its run's position, and which end it is.
fn nearest_end(waiting: [Waiting], at: Point, left_ul: Int) -> (Size, Size)? {
  claim if result is some((i, _)) { i < waiting.size and waiting[i].run.volume_ul <= left_ul }

  var nearest = F64.infinity(), ties = List<(Size, Size)>()
  for i, each in waiting {
    if each.run.volume_ul > left_ul { continue }
    for side, end in each.ends {
      if (end - at).length_squared() > (nearest + tie_m) * (nearest + tie_m) { continue }
      nearest = min(nearest, (end - at).length())
      ties.push((i, side))
    }
  }

  ties.retain(((i, side)) => (waiting[i].ends[side] - at).length() <= nearest + tie_m)
  south = try ties.map(((i, side)) => waiting[i].ends[side].y).min_by(y => y)
  ties.retain(((i, side)) => waiting[i].ends[side].y <= south + tie_m)
  ties.min_by(((i, side)) => waiting[i].ends[side].x)
}
