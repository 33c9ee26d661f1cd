// Accounts for the liquid. It arrives at an unknown location, and is moved from there to the
// field's cells, or outside the field, once it's known where it fell.
//
// Amounts are whole microliters, since a cell gets only a milliliter or so.

// A billion liters, which is far more than any job and keeps the sums from overflowing.
pub const max_microliters = 1_000_000_000_000_000

pub type Microliters = Int where 0 <= it <= max_microliters

// Where some liquid went, in microliters. The last three add up to the first.
pub data Volumes {
  metered_ul: Int = 0,
  field_ul: Int = 0,
  outside_ul: Int = 0,
  unknown_ul: Int = 0,
}

pub spec fn Volumes.add_up(self) -> Bool { @field_ul + @outside_ul + @unknown_ul == @metered_ul }

// A cell's part of a volume, relative to the other shares. `cell` is none outside the field.
pub data Share { cell: Size?, weight: Size }

pub type Ledger {
  pub readonly metered: Microliters = 0,
  pub readonly field: Microliters = 0,
  pub readonly outside: Microliters = 0,
  pub readonly unknown: Microliters = 0,
  pub readonly cells: List<Microliters>,
}
  // **No liquid is lost or invented.**
  claim @field + @outside + @unknown == @metered
  claim @cells.sum() == @field

pub fn Ledger.new(cell_count: Size) -> Ledger { Ledger { cells: List.filled(cell_count, 0) } }

pub fn Ledger.volumes(self) -> Volumes {
  Volumes { metered_ul: @metered, field_ul: @field, outside_ul: @outside, unknown_ul: @unknown }
}

pub fn Ledger.receive(edit self, amount: Microliters) {
  require @metered + amount <= max_microliters
  claim @metered == old @metered + amount and @unknown == old @unknown + amount
  claim @cells == old @cells

  @metered += amount
  @unknown += amount
}

// Takes back an amount that was received by mistake, and hasn't been placed.
pub fn Ledger.retract(edit self, amount: Microliters) {
  require amount <= @unknown
  claim @metered == old @metered - amount and @unknown == old @unknown - amount
  claim @cells == old @cells

  @metered -= amount
  @unknown -= amount
}

// Moves an amount from the unknown location to the shares' cells.
pub fn Ledger.place(edit self, amount: Microliters, shares: [Share]) {
  require amount <= @unknown
  claim @metered == old @metered and @unknown == old @unknown - amount
  claim @cells.size == old @cells.size
  claim every cell, before in old @cells {
    @cells[cell] == before or (@cells[cell] > before and any share in shares { share.cell == cell })
  }

  parts = split(amount, shares.map(share => share.weight))
  for i, part in parts { @move(part, shares[i].cell) }
}

fn Ledger.move(edit self, amount: Microliters, to: Size?) {
  require amount <= @unknown

  @unknown -= amount
  if to is some(cell) {
    @cells[cell] += amount
    @field += amount
  } else {
    @outside += amount
  }
}

// Divides an amount in proportion to the weights. What's rounded off one part is carried to the
// next, so each is within a microliter of its exact share.
pub fn split(amount: Microliters, weights: [Size]) -> List<Microliters> {
  require weights.sum() > 0
  claim result.size == weights.size and result.sum() == amount

  whole = i128(weights.sum())
  var parts = List<Microliters>(), carry = i128(0)
  for i, weight in weights {
    invariant parts.size == i and 0 <= carry < whole
    invariant parts.sum() * whole + carry == amount * weights[..i].sum()

    due = i128(amount) * weight + carry
    parts.push(Int(due / whole))
    carry = due % whole
  }

  parts
}
