// Finds the ground that a finished pass answers for. Most of the field may still have too little
// only because the drone hasn't got there, so such ground counts only once it has been passed by,
// which is when it has worked ground on both sides.

import ./ground { Ground }
import ./passes { Leg, Pass }
import ./plane { Point }
import ./regions

// `along` and `across` are steps of one cell, and `gap` and `seam` are the widths below in such
// steps.
type Wake { ground: read Ground, pass: read Pass, along: Point, across: Point, gap: Int, seam: Int }

// A gap of up to this many spray widths is a missed strip, which takes in one skipped lane. A wider
// one is taken to be a part of the field that's still to come.
const widest_gap = 1.5

// A gap of up to this many spray widths is too narrow to be a lane that was sprayed blind.
const widest_seam = 0.75

// The cells that the pass flew over and the gaps that it closed in, in ascending order.
pub fn cells(ground: Ground, pass: Pass, spray_width: F64) -> List<Size> {
  // **Doubt hides no flaw.** A doubled cell under the pass is its own, and no other is.
  claim every cell: Size {
    if ground.has_too_much(cell) { result.has(cell) == pass.cells.has(cell) }
  }

  grid = ground.grid
  along = pass.direction().scale(grid.cell_m)
  gap = (widest_gap * spray_width / grid.cell_m).ceil().to_int_clamped(1)
  seam = (widest_seam * spray_width / grid.cell_m).floor().to_int_clamped(1)
  wake = Wake { ground, pass, along, across: along.perpendicular(), gap, seam }
  legs = if pass.is_straight() { List<Leg>() } else { pass.legs() }
  reach = (widest_gap + 1.0) * spray_width

  var found = List<Size>(), seen = copy pass.cells, waiting = pass.cells.keys()
  while waiting.pop() is some(cell) {
    invariant every each: Size {
      if ground.has_too_much(each) {
        if pass.cells.has(each) {
          found.has(each) or waiting.has(each)
        } else {
          not found.has(each)
        }
      }
    }

    if wake.answers_for(cell, legs, reach) {
      found.push(cell)
    } else if not pass.cells.has(cell) {
      continue
    }

    for neighbor in grid.field_neighbors(cell) {
      if seen.add(neighbor) { waiting.push(neighbor) }
    }
  }

  found.sort_by_int(cell => cell)
  found
}

// Adds the ground that the pass's outages left unverified, which it reports but plans no runs for.
pub fn with_reach(ground: Ground, pass: Pass, cells: [Size]) -> List<Size> {
  claim every cell in cells { result.has(cell) }
  claim every cell in pass.in_reach { ground.coverage(cell) != :unverified or result.has(cell) }
  claim every cell in result { cells.has(cell) or ground.coverage(cell) == :unverified }

  var all = pass.in_reach.filter(cell => ground.coverage(cell) == :unverified)
  all.extend(cells)
  regions.put_in_order(edit all)
  all
}

// Where the pass bends, the ground beside it isn't straight across its course as a whole. And in a
// turn from one lane to the next, the strip between them isn't straight across the nearest part.
// That only matters to a cell that may have been missed.
fn Wake.answers_for(self, cell: Size, legs: [Leg], reach: F64) -> Bool {
  if not @ground.is_short(cell) { return @includes(cell) }

  at = @ground.grid.center(cell)
  var ways = legs.filter(leg => leg.is_beside(at, reach)).map(leg => leg.direction())
  if @pass.bend_near(at) is some(bend) { ways.push(bend) }
  if ways.is_empty() { ways.push(@pass.direction()) }
  if @pass.way_before_turn(at) is some(way) { ways.push(way) }
  ways.any(way => @turned(way).includes(cell))
}

fn Wake.turned(self, direction: Point) -> Wake {
  along = direction.scale(@ground.grid.cell_m)
  Wake { ..self, along, across: along.perpendicular() }
}

fn Wake.includes(self, cell: Size) -> Bool {
  match @ground.coverage(cell) {
    :too_little => @is_missed(cell)
    :too_much | :covered => @pass.cells.has(cell)
    :unverified => @has_own_outage(cell) or (@ground.is_short(cell) and @is_missed_in_doubt(cell))
  }
}

// A pass that only brushes an earlier outage doesn't report it again.
fn Wake.has_own_outage(self, cell: Size) -> Bool {
  @ground.crossings[cell] != :not_crossed and @pass.cells.has(cell) and @pass.volumes.unknown_ul > 0
}

fn Wake.is_missed_in_doubt(self, cell: Size) -> Bool {
  match @ground.crossings[cell] {
    :not_crossed => @is_missed(cell)
    :on_line => (@pass.cells.has(cell) and @is_missed(cell)) or @is_strip_under_line(cell)
    :on_path => false
  }
}

// Whether a cell on an earlier outage's line is in a strip that this pass missed. A gap that's as
// wide as a lane, and leads to no missed ground, is that outage's own, and was reported with it.
fn Wake.is_strip_under_line(self, cell: Size) -> Bool {
  at = @ground.grid.center(cell)
  if @sides(at, @seam, counts_lines: false) is some(sides) and @has_either(sides) { return true }

  is_beside_pass = [@across, -@across].any(step => {
    @nearest_worked(at, step, @gap, counts_lines: false) is some((_, side))
      and @pass.cells.has(side)
  })

  is_beside_pass and [@along, -@along].any(step => @leads_to_missed(at, step))
}

fn Wake.leads_to_missed(self, from: Point, step: Point) -> Bool {
  var at = from + step
  while @ground.grid.field_cell_at(at) is some(cell) and @ground.is_short(cell) {
    match @ground.crossings[cell] {
      :not_crossed => return @is_missed(cell)
      :on_line => at += step
      :on_path => break
    }
  }

  false
}

fn Wake.is_missed(self, cell: Size) -> Bool {
  at = @ground.grid.center(cell)
  if not @is_passed_by(at) { return false }
  if not @is_worked(cell) { return true }

  // The rim of an earlier pass that was too thin belongs with that pass's report.
  is_old_rim = [@across, -@across].any(step => @was_thin(at + step) and @was_thin(at + step + step))

  // The cells where a pass starts or stops are only partly sprayed, and may be finished later.
  not is_old_rim and @carries_on(at + @along) and @carries_on(at - @along)
}

fn Wake.was_thin(self, at: Point) -> Bool {
  cell = @ground.grid.field_cell_at(at) else return false
  @is_worked(cell) and @ground.is_short(cell) and not @pass.cells.has(cell)
}

fn Wake.carries_on(self, at: Point) -> Bool {
  cell = @ground.grid.field_cell_at(at) else return true
  @is_worked(cell) or @is_passed_by(@ground.grid.center(cell))
}

// Whether there's worked ground near enough on both sides, and this pass's on at least one. An
// earlier outage's line can close a gap in, but doesn't keep it from the pass that's beyond it.
fn Wake.is_passed_by(self, at: Point) -> Bool {
  for counts_lines in [true, false] {
    sides = @sides(at, @gap, counts_lines) else return false
    if @has_either(sides) { return true }
  }

  false
}

fn Wake.has_either(self, sides: (Size, Size)) -> Bool {
  @pass.takes_in(@ground.grid, sides.0) or @pass.takes_in(@ground.grid, sides.1)
}

// The nearest worked cell on each side, if the gap between them is at most `width` steps.
fn Wake.sides(self, at: Point, width: Int, counts_lines: Bool) -> (Size, Size)? {
  (left_steps, left) = try @nearest_worked(at, @across, width, counts_lines)
  (_, right) = try @nearest_worked(at, -@across, width + 1 - left_steps, counts_lines)
  (left, right)
}

// The number of steps to the first worked cell, and that cell. The search stops at the field's
// edge. It also stops at an end of the pass, since the ground beyond that hasn't been passed by.
fn Wake.nearest_worked(
  self,
  from: Point,
  step: Point,
  max_steps: Int,
  counts_lines: Bool,
) -> (Int, Size)? {
  for steps in 1..=max_steps {
    cell = try @ground.grid.field_cell_at(from + step.scale(F64(steps)))
    if not @is_worked(cell, counts_lines) { continue }
    return if @pass.faces_end(@ground.grid, from, cell) { none } else { (steps, cell) }
  }

  none
}

fn Wake.is_worked(self, cell: Size, counts_lines: Bool = true) -> Bool {
  @ground.ledger.cells[cell] > 0
    or @ground.crossings[cell] == :on_path
    or (counts_lines and @ground.crossings[cell] == :on_line)
    or @pass.cells.has(cell)
}
