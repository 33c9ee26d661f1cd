// Finds the ground that a finished pass answers for. Most of the field may still have too little
// only because the drone hasn't got there, so such ground counts only once it has been passed by.
// ways.stet says which ways to look for that, and gauge.stet does the measuring.

import ./gauge { Gauge, widest_gap }
import ./ground { Ground }
import ./passes { Pass }
import ./regions
import ./ways { Ways }

type Wake { ground: read Ground, pass: read Pass, ways: Ways }

// The cells that the pass flew over and the gaps that it closed in, in ascending order.
pub fn cells(ground: Ground, pass: Pass) -> List<Size> {
  // **Doubt hides no flaw.** A doubled cell under the pass is its own, and no other is.
  claim every cell: Size {
    if ground.has_too_much(cell) { result.has(cell) == pass.cells.has(cell) }
  }

  // A gap beside the pass ends within this distance of its line, with half a spray to spare.
  beside_m = (widest_gap + 1.0) * pass.width
  wake = Wake { ground, pass, ways: Ways.new(pass, beside_m) }

  var found = List<Size>(), seen = copy pass.cells, waiting = pass.cells.keys()
  while waiting.pop() is some(cell) {
    invariant every each: Size {
      if ground.has_too_much(each) {
        if pass.cells.has(each) {
          found.has(each) or waiting.has(each)
        } else {
          not found.has(each)
        }
      }
    }

    if wake.answers_for(cell) { found.push(cell) } else if not pass.cells.has(cell) { continue }

    for neighbor in ground.grid.field_neighbors(cell) {
      if seen.add(neighbor) { waiting.push(neighbor) }
    }
  }

  found.sort_by_int(cell => cell)
  found
}

// Adds the ground that the pass's outages left unverified, which it reports but plans no runs for.
pub fn with_reach(ground: Ground, pass: Pass, cells: [Size]) -> List<Size> {
  claim every cell in cells { result.has(cell) }
  claim every cell in pass.in_reach { ground.coverage(cell) != :unverified or result.has(cell) }
  claim every cell in result { cells.has(cell) or ground.coverage(cell) == :unverified }

  var all = pass.in_reach.filter(cell => ground.coverage(cell) == :unverified)
  all.extend(cells)
  regions.put_in_order(edit all)
  all
}

fn Wake.answers_for(self, cell: Size) -> Bool {
  match @ground.coverage(cell) {
    :too_much | :covered => @pass.cells.has(cell)
    :too_little => @across_any_way(cell, gauge => gauge.is_missed(cell))
    :unverified => @has_own_outage(cell)
      or (@ground.is_short(cell) and @across_any_way(cell, gauge => gauge.is_missed_in_doubt(cell)))
  }
}

fn Wake.across_any_way(self, cell: Size, holds: fn(Gauge) -> Bool) -> Bool {
  @ways.at(@ground.grid.center(cell)).any(way => holds(Gauge.new(@ground, @pass, way)))
}

// A pass that only brushes an earlier outage doesn't report it again.
fn Wake.has_own_outage(self, cell: Size) -> Bool {
  @ground.crossings[cell] != :not_crossed and @pass.cells.has(cell) and @pass.volumes.unknown_ul > 0
}
