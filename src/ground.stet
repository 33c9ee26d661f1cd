// What's known about each cell of the field.

import ./grid { Grid }
import ./ledger { Ledger, Microliters, max_microliters }
import ./sweep
import ./timeline { Slice }

pub type Ground { pub readonly grid: Grid, pub readonly ledger: Ledger }

pub fn Ground.new(take grid: Grid) -> Ground {
  ledger = Ledger.new(grid.in_field.size)
  Ground { grid, ledger }
}

// A liter on each hectare is 100 microliters on each square meter.
const microliters_per_m2 = 100.0

// The liters per hectare that are known to have fallen on a cell.
pub fn Ground.rate(self, cell: Size) -> F64 {
  F64(@ledger.cells[cell]) / @grid.cell_area() / microliters_per_m2
}

pub fn Ground.receive(edit self, amount: Microliters) {
  require @ledger.metered + amount <= max_microliters

  @ledger.receive(amount)
}

// Puts a slice's liquid where it fell, if that's known.
pub fn Ground.apply(edit self, slice: Slice) {
  if slice.spray is some((from, to)) and slice.amount > 0 {
    @ledger.place(slice.amount, sweep.shares(@grid, from, to))
  }
}
