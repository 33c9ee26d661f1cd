// Suggests straight runs over the gaps, for pass reports and surveys. They show where all the gaps
// are, so each is as narrow and as short as its gap, whether or not it could be flown or would pay.
// touch_up.stet plans runs that a pilot can fly, and its answers differ from these on purpose.
//
// Each gap is divided into bands in a few likely directions, and the best set is kept. What that
// leaves is tried again, so a bent gap gets a run for each leg.

import ./boundary { Boundary, Edge, Place }
import ./clearance
import ./ground { Ground }
import ./plane { Point, distance_to_segment }
import ./regions
import ./settings { Settings }

// A straight line to fly, either way, with the pump on.
pub data Run {
  from: Place,
  to: Place,
  length_m: F64,
  // The width that needs spraying, which is at most `spray_width_m`. Any more will overlap.
  width_m: F64,
  // The rate that would bring its gap up to the target, on average.
  l_per_ha: F64,
  // The area of gap that it covers.
  gap_m2: F64,
  // The part of that which is unverified, and may have been sprayed already.
  unverified_m2: F64,
}

pub spec fn stay_within(runs: [Run], boundary: Boundary) -> Bool {
  every run in runs { boundary.holds(Edge { from: run.from, to: run.to }) }
}

// A run with the cells that it covers.
type Proposal { run: Run, cells: List<Size> }

type Suggester { ground: read Ground, settings: Settings, edges: List<(Point, Point)> }

// Suggests runs over those of the cells that aren't known to have enough. The cells are in
// ascending order, and `course` is the direction that the job is being flown in.
pub fn suggest(ground: Ground, cells: [Size], course: Point, settings: Settings) -> List<Run> {
  // **A run never leaves the field.**
  claim stay_within(result, ground.grid.boundary)

  suggester = Suggester { ground, settings, edges: clearance.edges_of(ground.grid) }

  var runs = List<Run>()
  var gaps = suggester.connected_gaps(cells.filter(cell => ground.is_short(cell)))
  while gaps.pop() is some(gap) {
    proposals = suggester.best_proposals(gap, course)
    for proposal in proposals { runs.push(proposal.run) }

    if not proposals.is_empty() {
      gaps.append(suggester.connected_gaps(left_over(gap, proposals)))
    } else if gap.size > 1 {
      // It bends so that every band's middle is outside the field.
      gaps.append(suggester.connected_gaps(gap[..gap.size / 2]))
      gaps.append(suggester.connected_gaps(gap[gap.size / 2..]))
    }
  }

  runs
}

spec fn Suggester.are_within_field(self, proposals: [Proposal]) -> Bool {
  every proposal in proposals {
    @ground.grid.boundary.holds(Edge { from: proposal.run.from, to: proposal.run.to })
  }
}

fn Suggester.connected_gaps(self, cells: [Size]) -> List<List<Size>> {
  regions.connected(@ground.grid, cells, @settings.min_patch_m2)
}

fn left_over(gap: [Size], proposals: [Proposal]) -> List<Size> {
  var covered = List<Size>(), rest = List<Size>(), next = 0
  for proposal in proposals { covered.extend(proposal.cells) }
  covered.sort_by_int(cell => cell)
  for cell in gap {
    if covered.get(next) == cell { next += 1 } else { rest.push(cell) }
  }

  rest
}

fn Suggester.best_proposals(self, gap: [Size], course: Point) -> List<Proposal> {
  claim @are_within_field(result)

  var best = List<Proposal>()
  for along in [course, regions.long_axis(@ground.grid, gap), @nearest_edge_direction(gap[0])] {
    var proposals = @proposals(gap, along)

    if not proposals.all(proposal => @settings.is_stub(proposal.run.length_m)) {
      proposals.retain(proposal => not @settings.is_stub(proposal.run.length_m))
    }

    if best.is_empty() or @yield(proposals) > @yield(best) { best = proposals }
  }

  best
}

fn Suggester.nearest_edge_direction(self, cell: Size) -> Point {
  at = @ground.grid.center(cell)
  (from, to) = @edges.min_by(((a, b)) => distance_to_segment(at, a, b)) else panic("it has edges")
  (to - from).normalize() else panic("an edge's ends differ")
}

// The area that's covered for each meter of flight. Lining up for a run counts as three widths.
fn Suggester.yield(self, proposals: [Proposal]) -> F64 {
  var area = 0.0, flight = 0.0
  for proposal in proposals {
    area += proposal.run.gap_m2
    flight += proposal.run.length_m + 3.0 * @settings.spray_width_m
  }

  if proposals.is_empty() { 0.0 } else { area / flight }
}

fn Suggester.proposals(self, gap: [Size], along: Point) -> List<Proposal> {
  claim @are_within_field(result)

  var found = List<Proposal>()
  for band in take @bands(gap, along.perpendicular()) {
    for cluster in @clusters(band, along) {
      for part in @clusters(@without_spurs(cluster, along.perpendicular()), along) {
        found.append(@within_field(part, along))
      }
    }
  }

  found
}

// Divides a gap into the fewest equal bands that the spray is wide enough for.
fn Suggester.bands(self, gap: [Size], across: Point) -> List<List<Size>> {
  grid = @ground.grid
  (low, high) = regions.extent(grid, gap, across)
  breadth = high - low + grid.cell_m

  // Without the millimeter, rounding could add a band to a gap that's an exact number of widths.
  count = ((breadth - 0.001) / @settings.spray_width_m).ceil().to_int_clamped(1)
  var bands = List.filled(count, List<Size>())
  for cell in gap {
    fraction = (grid.center(cell).dot(across) - low + grid.cell_m / 2.0) / breadth
    bands[(fraction * F64(count)).to_int_clamped(0, count - 1)].push(cell)
  }

  bands
}

// Puts a band's cells in order along it, and breaks them wherever a spray's width needs nothing.
fn Suggester.clusters(self, band: [Size], along: Point) -> List<List<Size>> {
  grid = @ground.grid
  var found = List<List<Size>>(), previous = -F64.infinity()
  for cell in band.sorted_by(cell => grid.center(cell).dot(along)) {
    distance = grid.center(cell).dot(along)
    if distance - previous > @settings.spray_width_m + grid.cell_m { found.push([]) }
    found[found.size - 1].push(cell)
    previous = distance
  }

  found
}

// Leaves out the sides of a cluster where they have under an eighth of the cells of its fullest
// line. Widening the whole run for such a spur would spray mostly ground that's covered.
fn Suggester.without_spurs(self, cluster: [Size], across: Point) -> List<Size> {
  grid = @ground.grid
  (low, _) = regions.extent(grid, cluster, across)
  spacing = grid.line_spacing(across)
  lines =
    cluster.map(cell => ((grid.center(cell).dot(across) - low) / spacing).round().to_int_clamped(0))
  var counts = List<Int>()
  for line in lines {
    counts.grow_to(line + 1, 0)
    counts[line] += 1
  }

  fullest = counts.max() else panic("a cluster has cells")
  first = counts.find_where(count => count * 8 >= fullest) else panic("the fullest is enough")
  last = counts.find_last_where(count => count * 8 >= fullest) else panic("the fullest is enough")
  var kept = List<Size>()
  for i, cell in cluster {
    if first <= lines[i] <= last { kept.push(cell) }
  }

  kept
}

// A run down the middle of a cluster, for each part of that line that's within the field.
fn Suggester.within_field(self, cluster: [Size], along: Point) -> List<Proposal> {
  claim @are_within_field(result)

  grid = @ground.grid
  across = along.perpendicular()
  (low, high) = regions.extent(grid, cluster, across)
  (first, last) = regions.extent(grid, cluster, along)
  origin = across.scale((low + high) / 2.0)

  var found = List<Proposal>()
  blocked = clearance.blocked_parts(@edges, origin, along)
  half_cell = grid.cell_m / 2.0
  for (start, end) in clearance.clear_parts(blocked, first - half_cell, last + half_cell) {
    cells = cluster.filter(cell => start <= grid.center(cell).dot(along) <= end)
    from = grid.plane.place_of(origin + along.scale(start))
    to = grid.plane.place_of(origin + along.scale(end))
    if cells.is_empty() or not grid.boundary.holds(Edge { from, to }) { continue }

    run = Run {
      from,
      to,
      length_m: end - start,
      width_m: min(high - low + grid.cell_m, @settings.spray_width_m),
      l_per_ha: @settings.target_l_per_ha - @ground.mean_rate(cells),
      gap_m2: grid.area(cells.size),
      unverified_m2: grid.area(cells.count(cell => @ground.coverage(cell) == :unverified)),
    }

    found.push(Proposal { run, cells })
  }

  found
}
