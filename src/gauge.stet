// Measures across a gap in one direction, to tell whether a pass has missed a cell. It has if it
// has passed the cell by, which is when that has worked ground on both sides.

import ./ground { Ground }
import ./passes { Pass }
import ./plane { Point }

// A gap of up to this many spray widths is a missed strip, which takes in one skipped lane. A wider
// one is taken to be a part of the field that's still to come.
pub const widest_gap = 1.5

// A gap of up to this many spray widths is too narrow to be a lane that was sprayed blind.
const widest_seam = 0.75

// `along` and `across` are steps of one cell, and `gap` and `seam` are the widths above in such
// steps.
pub type Gauge {
  ground: read Ground,
  pass: read Pass,
  along: Point,
  across: Point,
  gap: Int,
  seam: Int,
}

// `way` is a unit vector along the gap.
pub fn Gauge.new(ground: Ground, pass: Pass, way: Point) -> Gauge {
  cell_m = ground.grid.cell_m
  along = way.scale(cell_m)
  gap = (widest_gap * pass.width / cell_m).ceil().to_int_clamped(1)
  seam = (widest_seam * pass.width / cell_m).floor().to_int_clamped(1)
  Gauge { ground, pass, along, across: along.perpendicular(), gap, seam }
}

pub fn Gauge.is_missed_in_doubt(self, cell: Size) -> Bool {
  match @ground.crossings[cell] {
    :not_crossed => @is_missed(cell)
    :on_line => (@pass.cells.has(cell) and @is_missed(cell)) or @is_strip_under_line(cell)
    :on_path => false
  }
}

// Whether a cell on an earlier outage's line is in a strip that this pass missed. A gap that's as
// wide as a lane, and leads to no missed ground, is that outage's own, and was reported with it.
fn Gauge.is_strip_under_line(self, cell: Size) -> Bool {
  at = @ground.grid.center(cell)
  if @sides(at, @seam, counts_lines: false) is some(sides) and @has_either(sides) { return true }

  is_beside_pass = [@across, -@across].any(step => {
    @nearest_worked(at, step, @gap, counts_lines: false) is some((_, side))
      and @pass.cells.has(side)
  })

  is_beside_pass and [@along, -@along].any(step => @leads_to_missed(at, step))
}

fn Gauge.leads_to_missed(self, from: Point, step: Point) -> Bool {
  var at = from + step
  while @ground.grid.field_cell_at(at) is some(cell) and @ground.is_short(cell) {
    match @ground.crossings[cell] {
      :not_crossed => return @is_missed(cell)
      :on_line => at += step
      :on_path => break
    }
  }

  false
}

pub fn Gauge.is_missed(self, cell: Size) -> Bool {
  at = @ground.grid.center(cell)
  if not @is_passed_by(at) { return false }
  if not @is_worked(cell) { return true }

  // The rim of an earlier pass that was too thin belongs with that pass's report.
  is_old_rim = [@across, -@across].any(step => @was_thin(at + step) and @was_thin(at + step + step))

  // The cells where a pass starts or stops are only partly sprayed, and may be finished later.
  not is_old_rim and @carries_on(at + @along) and @carries_on(at - @along)
}

fn Gauge.was_thin(self, at: Point) -> Bool {
  cell = @ground.grid.field_cell_at(at) else return false
  @is_worked(cell) and @ground.is_short(cell) and not @pass.cells.has(cell)
}

fn Gauge.carries_on(self, at: Point) -> Bool {
  cell = @ground.grid.field_cell_at(at) else return true
  @is_worked(cell) or @is_passed_by(@ground.grid.center(cell))
}

// Whether there's worked ground near enough on both sides, and this pass's on at least one. An
// earlier outage's line can close a gap in, but doesn't keep it from the pass that's beyond it.
fn Gauge.is_passed_by(self, at: Point) -> Bool {
  for counts_lines in [true, false] {
    sides = @sides(at, @gap, counts_lines) else return false
    if @has_either(sides) { return true }
  }

  false
}

fn Gauge.has_either(self, sides: (Size, Size)) -> Bool {
  @pass.takes_in(@ground.grid, sides.0) or @pass.takes_in(@ground.grid, sides.1)
}

// The nearest worked cell on each side, if the gap between them is at most `width` steps.
fn Gauge.sides(self, at: Point, width: Int, counts_lines: Bool) -> (Size, Size)? {
  (left_steps, left) = try @nearest_worked(at, @across, width, counts_lines)
  (_, right) = try @nearest_worked(at, -@across, width + 1 - left_steps, counts_lines)
  (left, right)
}

// The number of steps to the first worked cell, and that cell. The search stops at the field's
// edge. It also stops at an end of the pass, since the ground beyond that hasn't been passed by.
fn Gauge.nearest_worked(
  self,
  from: Point,
  step: Point,
  max_steps: Int,
  counts_lines: Bool,
) -> (Int, Size)? {
  for steps in 1..=max_steps {
    cell = try @ground.grid.field_cell_at(from + step.scale(F64(steps)))
    if not @is_worked(cell, counts_lines) { continue }
    return if @pass.faces_end(@ground.grid, from, cell) { none } else { (steps, cell) }
  }

  none
}

fn Gauge.is_worked(self, cell: Size, counts_lines: Bool = true) -> Bool {
  @ground.ledger.cells[cell] > 0
    or @ground.crossings[cell] == :on_path
    or (counts_lines and @ground.crossings[cell] == :on_line)
    or @pass.cells.has(cell)
}
