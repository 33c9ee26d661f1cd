// Finds the straight strips in a gap. They lie along its longest straight edge, and their sides are
// where the length of wanted ground drops away. Both are found to within a part of a cell, or a
// slanted strip would seem wider than it is.

import ./draft { Draft }
import ./plane { Point, point }
import ./regions { Axis }

// The part of a gap that's from `low` to `high` along the perpendicular to `along`.
pub data Strip {
  along: Point,
  low: F64,
  high: F64,
  // The most gap that's on any one line along it.
  length: F64,
  // The gap's cells in it, and those up to half a spray to the side.
  around: List<Size>,
}

// The gap's longest strip, and any beside it that are at least half as long.
pub fn find(draft: Draft, gap: [Size], spray_width: F64) -> List<Strip> {
  strips = strips_in(draft, gap, spray_width)
  if strips.size == 1 { return strips }

  // They may not be quite parallel, so each is measured again with only the ground around it.
  strips.map(
    rough => strips_in(draft, rough.around, spray_width).first() else panic("it has cells")
  )
}

const sides = [(1, 0), (0, 1), (-1, 0), (0, -1)]

// The next cell that way, if it's still wanted.
fn wanted_beside(draft: Draft, cell: Size, east: Int, north: Int) -> Size? {
  next = try draft.ground.grid.field_cell_beside(cell, east, north)
  if draft.is_still_wanted(next) { next } else { none }
}

// How much of a cell is gap, from 0 to 1. At the gap's edge, that's what it lacks of the target,
// over what the next cell inward does.
fn openness(draft: Draft, cell: Size) -> F64 {
  var least = 1.0
  for (east, north) in sides {
    if wanted_beside(draft, cell, east, north) is not none { continue }
    inner = wanted_beside(draft, cell, -east, -north) else continue
    least = min(least, draft.lack(cell) / draft.lack(inner))
  }

  least
}

// Where the gap ends, if it doesn't go on that way. That may be within the next cell, which can
// have enough though the spray missed a part of it.
fn edge_beside(draft: Draft, cell: Size, east: Int, north: Int) -> Point? {
  if wanted_beside(draft, cell, east, north) is not none { return none }
  grid = draft.ground.grid
  lack_beyond = grid.field_cell_beside(cell, east, north).map(next => max(draft.lack(next), 0.0))
  cells = openness(draft, cell) * (1.0 + (lack_beyond else 0.0) / draft.lack(cell))
  grid.center(cell) + point(F64(east), F64(north)).scale((cells - 0.5) * grid.cell_m)
}

// A straight line that fits some of a gap's edge.
data Fit { middle: Point, along: Point, count: Size }

// Edges are looked for from this many places on each side of a gap.
const seed_count = 6

fn direction(draft: Draft, gap: [Size]) -> Point {
  grid = draft.ground.grid
  var fits = List<Fit>()
  for (east, north) in sides {
    // Each side is taken alone, so that a thin strip's two edges aren't mixed up.
    edge = gap.filter_map(cell => edge_beside(draft, cell, east, north))
    count = min(seed_count, edge.size)
    for i in 0..count {
      fits.push(follow(edge, edge[(2 * i + 1) * edge.size / (2 * count)], grid.cell_m))
    }
  }

  // An edge has one point in each row or column that it crosses.
  longest = fits.max_by(fit => F64(fit.count) / fit.along.max_abs_component())
  longest?.along else regions.long_axis(grid, gap)
}

// Follows an edge outward from one of its points, twice as far each time, for as long as it's
// straight.
fn follow(edge: [Point], seed: Point, cell_m: F64) -> Fit {
  var radius = 3.5 * cell_m
  var fit = fit_to(edge.filter(at => (at - seed).length_squared() <= radius * radius))
  loop {
    radius *= 2.0
    near = edge.filter(at => {
      (at - seed).length_squared() <= radius * radius
        and fit.along.cross(at - fit.middle).abs() <= cell_m
    })

    has_grown = near.size > fit.count
    fit = fit_to(near)
    if has_grown { continue }

    // The points that are just around a corner would skew a short edge.
    close = near.filter(at => fit.along.cross(at - fit.middle).abs() <= cell_m / 3.0)
    return if close.size < 2 { fit } else { Fit { ..fit_to(close), count: fit.count } }
  }
}

fn fit_to(points: [Point]) -> Fit {
  var total = point(0.0, 0.0), axis = Axis.new()
  for at in points { total += at }
  middle = total.scale(1.0 / F64(points.size))
  for at in points { axis.add(at - middle) }
  Fit { middle, along: axis.direction(), count: points.size }
}

// The empty lines on each side of a profile, which let an edge be measured against what's beyond.
const border = 2

// The strips that lie along a gap's longest edge, longest first.
fn strips_in(draft: Draft, gap: [Size], spray_width: F64) -> List<Strip> {
  along = direction(draft, gap)
  strips = strips_along(draft, gap, along, spray_width)

  // A small or ragged gap's straightest edge may be at its end.
  is_sideways = strips[0].high - strips[0].low > strips[0].length
  if is_sideways { strips_along(draft, gap, along.perpendicular(), spray_width) } else { strips }
}

fn strips_along(draft: Draft, gap: [Size], along: Point, spray_width: F64) -> List<Strip> {
  grid = draft.ground.grid
  across = along.perpendicular()
  spacing = grid.line_spacing(across)
  origin = regions.extent(grid, gap, across).0 - F64(border) * spacing

  // The profile has the length of gap on each line, in cells.
  var lines = List<List<Size>>(), profile = List<F64>()
  for cell in gap {
    line = ((grid.center(cell).dot(across) - origin) / spacing).round().to_int_clamped(0)
    lines.grow_to(line + 1 + border, [])
    profile.grow_to(line + 1 + border, 0.0)
    lines[line].push(cell)
    profile[line] += openness(draft, cell)
  }

  spray_lines = (spray_width / spacing).ceil().to_int_clamped(1)
  peaks = profile.sorted_indexes((a, b) => a > b)
  var strips = List<Strip>(), is_taken = List.filled(profile.size, false)
  for peak in peaks {
    if profile[peak] < profile[peaks[0]] / 2.0 { break }
    if is_taken[peak] { continue }

    first = last_line(profile, is_taken, peak, -1, spray_lines)
    last = last_line(profile, is_taken, peak, 1, spray_lines)
    is_taken[first..last + 1].fill(true)
    strips.push(Strip {
      along,
      low: origin + side_at(profile, peak, first, -1) * spacing,
      high: origin + side_at(profile, peak, last, 1) * spacing,
      length: profile[peak] * grid.area(1) / spacing,
      around: lines[
        max(first - spray_lines / 2, 0)..min(last + 1 + spray_lines / 2, lines.size)
      ].flatten(),
    })
  }

  strips
}

// Steps out from a peak until the next line is under half as long as one of the last `memory`. So a
// gap that tapers slowly, as a field's corner does, is still one strip.
fn last_line(profile: [F64], is_taken: [Bool], peak: Size, step: Int, memory: Int) -> Size {
  var line = peak
  while not is_taken[line + step] {
    for back in 0..min(memory, (line - peak).abs() + 1) {
      if profile[line + step] < profile[line - back * step] / 2.0 { return line }
    }

    line += step
  }

  line
}

// Where a strip's side is, in lines. A side blurs over the last line and the one on either hand, so
// each of those counts by where it stands between the lines inside and the one beyond.
fn side_at(profile: [F64], peak: Size, last: Size, step: Int) -> F64 {
  blurred = min((last - peak).abs(), 2)
  inner = last - blurred * step
  (inside, beyond) = (profile[inner], profile[last + 2 * step])
  base = if beyond < inside / 2.0 { beyond } else { 0.0 }
  var lines = 0.5
  for i in 1..=blurred + 1 {
    lines += ((profile[inner + i * step] - base) / (inside - base)).clamp(0.0, 1.0)
  }

  F64(inner) + lines * F64(step)
}
