// Lays lanes side by side over a strip, and finds the stretches of each that are fit to spray.

import ./clearance { clearance_m }
import ./draft { Draft }
import ./plane { Point }
import ./regions
import ./strips { Strip }

// A line through `origin`, with the strip's cells that it's meant for.
pub data Lane { origin: Point, along: Point, height_m: F64, cells: List<Size> }

pub fn Lane.at(self, distance: F64) -> Point { @origin + @along.scale(distance) }

// Just the line, this many meters to the left.
pub fn Lane.moved_aside(self, meters: F64) -> Lane {
  Lane {
    origin: @origin + @along.perpendicular().scale(meters),
    along: @along,
    height_m: @height_m,
    cells: [],
  }
}

// The fewest lanes that cover a strip, each as near to an equal share of it as the heights allow.
pub fn over(draft: Draft, strip: Strip, lowest_m: F64) -> List<Lane> {
  (grid, settings) = (draft.ground.grid, draft.settings)
  breadth = strip.high - strip.low

  // A quarter of a cell on each side isn't worth another lane.
  var count = ((breadth - grid.cell_m / 2.0) / settings.spray_width_m).ceil().to_int_clamped(1)

  // If the spray can't be narrowed, the outer lanes could hang over the sides too far to pay.
  narrowest = settings.width_at(lowest_m)
  if count > 1 and breadth - F64(count - 1) * narrowest < 1.5 * grid.cell_m { count -= 1 }

  height_m = settings.height_for(breadth / F64(count), lowest_m)
  (width, across) = (settings.width_at(height_m), strip.along.perpendicular())
  low = (strip.low + strip.high - F64(count) * width) / 2.0
  var lanes = List.filled_by(count, i => Lane {
    origin: across.scale(low + (F64(i) + 0.5) * width),
    along: strip.along,
    height_m,
    cells: [],
  })

  // A cell that's only partly in the strip may have its center a little outside.
  for cell in strip.around {
    offset = grid.center(cell).dot(across)
    if strip.low - grid.cell_m / 4.0 < offset < strip.high + grid.cell_m / 4.0 {
      lanes[((offset - low) / width).floor().to_int_clamped(0, count - 1)].cells.push(cell)
    }
  }

  lanes.retain(lane => not lane.cells.is_empty())
  lanes
}

// The parts of the lane where a run looks like paying, as pairs of distances along it. Each is a
// spray width long at least, and keeps clear of the boundary and of ground that's to be left.
pub fn Lane.stretches(self, draft: Draft, edges: [(Point, Point)]) -> List<(F64, F64)> {
  grid = draft.ground.grid
  shortest = shortest_run(draft)
  (first, last) = regions.extent(grid, @cells, @along)
  dose = draft.amount_at(draft.settings.target_l_per_ha - draft.ground.mean_rate(@cells))

  // The lane is tried at each cell's length.
  count = ((last - first) / grid.cell_m).round().to_int_clamped(0) + 1
  steps = List.filled_by(count, i => first + F64(i) * grid.cell_m)

  var found = List<(F64, F64)>()
  for (low, high) in @clear_parts(draft, edges, first - shortest, last + shortest) {
    clear = steps[steps.partition_point(at => at < low)..steps.partition_point(at => at <= high)]
    gains = clear.map(distance => @gain_at(draft, distance, dose))
    for (i, j) in paying_parts(gains, shortest * shortest / 2.0) {
      // It goes right up to an obstacle that's too near for another step.
      start = if clear[i] - low < grid.cell_m { low } else { clear[i] - grid.cell_m / 2.0 }
      end = if high - clear[j] < grid.cell_m { high } else { clear[j] + grid.cell_m / 2.0 }
      length = max(end - start, shortest)
      moved = max(min((start + end - length) / 2.0, high - length), low)
      found.push((moved, moved + length))
    }
  }

  found
}

// Rounding its ends can't take this below a spray width.
fn shortest_run(draft: Draft) -> F64 { draft.settings.spray_width_m + clearance_m }

// The parts of the line, between two distances, that are clear for long enough to hold a run.
pub fn Lane.clear_parts(
  self,
  draft: Draft,
  edges: [(Point, Point)],
  from: F64,
  to: F64,
) -> List<(F64, F64)> {
  blocked = clearance.blocked_parts(edges, @origin, @along) + @parts_to_leave(draft, from, to)
  clearance.clear_parts(blocked, from, to)
    .filter(((low, high)) => low + shortest_run(draft) <= high)
}

// The parts of the line, between two distances, that are too near to ground that's to be left.
fn Lane.parts_to_leave(self, draft: Draft, from: F64, to: F64) -> List<(F64, F64)> {
  grid = draft.ground.grid
  radius = (@along.x.abs() + @along.y.abs()) * grid.cell_m / 2.0 + clearance_m

  // A search looks at the whole rectangle around its line, so it's done a little at a time.
  step = 8.0 * grid.cell_m
  var parts = List<(F64, F64)>(), distance = from
  while distance < to {
    for cell in grid.field_cells_near(@at(distance), @at(distance + step), clearance_m) {
      middle = grid.center(cell).dot(@along)
      if draft.needs[cell] == :left { parts.push((middle - radius, middle + radius)) }
    }

    distance += step
  }

  parts
}

// Roughly the square meters that one step would mend, less those that it would harm.
fn Lane.gain_at(self, draft: Draft, distance: F64, dose: F64) -> F64 {
  grid = draft.ground.grid
  width = draft.settings.width_at(@height_m)
  count = (width / grid.cell_m).ceil().to_int_clamped(1)
  var wanted = 0, harmed = 0
  for i in 0..count {
    offset = ((F64(i) + 0.5) / F64(count) - 0.5) * width
    match grid.field_cell_at(@at(distance) + @along.perpendicular().scale(offset)) {
      some(cell)
          if draft.needs[cell] != :left
            and F64(draft.amount(cell)) + dose <= F64(draft.ground.most) => {
        if draft.is_still_wanted(cell) { wanted += 1 }
      }
      else => harmed += 1
    }
  }

  // Where nothing is wanted, even a harmless spray is a waste. Elsewhere the count can be out by
  // one, and a strip that only just pays shouldn't be broken up for that.
  width * grid.cell_m * if wanted == 0 { -1.0 } else { F64(wanted - harmed + 1) / F64(count) }
}

// The first and last positions of each series of gains that adds up to something. One carries on
// through a loss that's made up later, unless that's more than `max_loss`.
fn paying_parts(gains: [F64], max_loss: F64) -> List<(Size, Size)> {
  var parts = List<(Size, Size)>(), total = 0.0, best = 0.0
  for i, gain in gains {
    if total <= 0.0 or total < best - max_loss {
      (total, best) = (0.0, 0.0)
      if gain > 0.0 { parts.push((i, i)) }
    }

    total += gain
    if total > best {
      best = total
      parts[parts.size - 1].1 = i
    }
  }

  parts
}
