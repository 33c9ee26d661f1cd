// What's known about each cell of the field.

import ./grid { Grid }
import ./ledger { Ledger, Microliters, max_microliters }
import ./reach { Fix, Reach }
import ./settings { Settings }
import ./sweep
import ./timeline { Slice }
import ./watch { Watch }

// How some ground has fared. It's `unverified` if liquid may have fallen on it during an outage,
// unless it's known to have too much.
pub type Coverage = too_little | covered | too_much | unverified

// Whether a spray that couldn't be placed went over some ground. The drone's path is known if only
// another sensor was out, and the straight line between two fixes is a guess at it.
pub type Crossing = not_crossed | on_line | on_path

pub type Ground {
  pub readonly grid: Grid,
  pub readonly ledger: Ledger,
  pub readonly is_unverified: List<Bool>,
  // An unverified cell that's not crossed was only in reach.
  pub readonly crossings: List<Crossing>,
  // The least and the most microliters that a covered cell has.
  pub readonly least: Int,
  pub readonly most: Int,
  pub readonly watch: Watch,
  // The reach of the outages in a part of the flight that can't be recorded yet.
  suspected: Reach? = none,
  // The reach of each outage that has been marked.
  pub readonly marked: ProofOnly<List<Reach>> = proof_only([]),
}
  claim every reach in @marked { @has_marked(reach) }
  claim every method {
    (old @marked).size <= @marked.size and identical(@marked[..old @marked.size], old @marked)
  }
  claim @least >= 1 and @most >= 0
  claim @is_unverified.size == @ledger.cells.size
  claim every method {
    identical(@grid, old @grid) and @least == old @least and @most == old @most
  }
  // **An outage is never shown as covered.** Nothing clears its mark.
  claim every method {
    @is_unverified.size == old @is_unverified.size
      and every cell, was_unverified in old @is_unverified {
        @is_unverified[cell] or not was_unverified
      }
  }
  // A guess at the drone's path never takes the place of a known one.
  claim every method {
    @crossings.size == old @crossings.size and every cell, crossing in old @crossings {
      crossing != :on_path or @crossings[cell] == :on_path
    }
  }

// Whether each cell still has its liquid and its mark.
pub spec fn Ground.keeps(self, earlier: Ground) -> Bool {
  @ledger.cells.size == earlier.ledger.cells.size and every cell, amount in earlier.ledger.cells {
    @ledger.cells[cell] >= amount and (@is_unverified[cell] or not earlier.is_unverified[cell])
  }
}

pub spec fn Ground.has_marked(self, reach: Reach) -> Bool {
  if reach.cells(@grid) returns cells {
    every cell in cells { cell < @is_unverified.size and @is_unverified[cell] }
  }
}

// Whether one of the reaches that have been marked, after the first `count`, allows for this time.
pub spec fn Ground.has_marked_for(self, time: Int, count: Int) -> Bool {
  any i in max(count, 0)..@marked.size { @marked[i].allows_for(time) }
}

// A liter on each hectare is 100 microliters on each square meter.
pub const microliters_per_m2 = 100.0

pub fn Ground.new(take grid: Grid, settings: Settings) -> Ground {
  cell_count = grid.in_field.size
  percent = settings.target_l_per_ha * microliters_per_m2 * grid.area(1) / 100.0
  Ground {
    grid,
    ledger: Ledger.new(cell_count),
    is_unverified: List.filled(cell_count, false),
    crossings: List.filled(cell_count, Crossing.not_crossed),
    least: (percent * F64(settings.low_percent)).ceil().to_int_clamped(1),
    most: (percent * F64(settings.high_percent)).floor().to_int_clamped(0),
    watch: Watch.new(settings),
  }
}

// The liters per hectare that are known to have fallen on some cells.
pub fn Ground.mean_rate(self, cells: [Size]) -> F64 {
  F64(cells.sum(cell => @ledger.cells[cell])) / @grid.area(cells.size) / microliters_per_m2
}

pub fn Ground.is_short(self, cell: Size) -> Bool { @ledger.cells[cell] < @least }

pub fn Ground.suspect(edit self, reach: Reach?) { @suspected = reach }

// The reach of an outage that isn't over or recorded counts too. It isn't marked yet, since the
// next fix or flow reading may narrow it.
fn Ground.is_in_doubt(self, cell: Size) -> Bool {
  @is_unverified[cell]
    or (@watch.reach_so_far() is some(current) and current.touches(@grid, cell))
    or (@suspected is some(waiting) and waiting.touches(@grid, cell))
}

pub spec fn Ground.is_in_reach_so_far(self, cell: Size) -> Bool {
  any each in [@watch.reach_so_far(), @suspected] {
    each is some(reach) and reach.touches(@grid, cell)
  }
}

pub fn Ground.coverage(self, cell: Size) -> Coverage {
  // **An outage is never shown as covered,** and no other ground is unverified.
  spec is_doubtful = @is_unverified[cell] or @is_in_reach_so_far(cell)
  claim if is_doubtful { result is :unverified | :too_much }
  claim if result == :unverified { is_doubtful }

  // Covered ground has enough, and ground with too little hasn't.
  claim (result == :covered) == (not is_doubtful and @least <= @ledger.cells[cell] <= @most)
  claim if result == :too_little { @ledger.cells[cell] < @least }
  claim if result is :covered | :too_much { @ledger.cells[cell] > 0 }

  // **Doubt hides no flaw.**
  claim (result == :too_much) == (@ledger.cells[cell] > @most)

  @coverage_with(cell, @ledger.cells[cell])
}

// A cell's coverage, once it's known to have had this much more.
pub fn Ground.coverage_after(self, cell: Size, added: Size) -> Coverage {
  // **A forecast never counts unverified ground as covered.**
  claim if @coverage(cell) == :unverified { result is :unverified | :too_much }
  claim if result == :covered { not @is_unverified[cell] and not @is_in_reach_so_far(cell) }
  claim if added == 0 { result == @coverage(cell) }

  @coverage_with(cell, @ledger.cells[cell] + added)
}

fn Ground.coverage_with(self, cell: Size, amount: Int) -> Coverage {
  if amount > @most {
    :too_much
  } else if @is_in_doubt(cell) {
    :unverified
  } else if amount < @least {
    :too_little
  } else {
    :covered
  }
}

pub spec fn Ground.has_cell_with(self, cell: Int, coverage: Coverage) -> Bool {
  0 <= cell < min(@grid.in_field.size, @ledger.cells.size)
    and @grid.in_field[cell]
    and @coverage(cell) == coverage
}

pub spec fn Ground.has_too_much(self, cell: Int) -> Bool {
  0 <= cell < @ledger.cells.size and @ledger.cells[cell] > @most
}

pub spec fn Ground.is_flawed(self, cell: Int) -> Bool {
  @has_cell_with(cell, :too_little)
    or @has_cell_with(cell, :too_much)
    or @has_cell_with(cell, :unverified)
}

pub spec fn Ground.flawed_cells(self) -> [Int] {
  range_list(0, @grid.in_field.size).filter(cell => @is_flawed(cell))
}

// How many of the field's cells have this coverage.
pub spec fn Ground.count_of(self, coverage: Coverage) -> Int {
  range_list(0, @grid.in_field.size).count(cell => @has_cell_with(cell, coverage))
}

pub fn Ground.receive(edit self, amount: Microliters) {
  require @ledger.metered + amount <= max_microliters

  @ledger.receive(amount)
}

pub fn Ground.retract(edit self, amount: Microliters) {
  require amount <= @ledger.unknown

  @ledger.retract(amount)
}

// Puts a slice's liquid where it fell. If only the drone's path is known, it marks the ground
// there. Returns the cells that it affected, some of them more than once.
pub fn Ground.apply(edit self, slice: Slice) -> List<Size> {
  proved require slice.amount <= @ledger.unknown
  proved require slice.from < slice.to and @watch.ends_by(slice.from)
  proved require slice.path is none or not @watch.is_blind()
  claim @ledger.metered == old @ledger.metered

  // **An outage is never shown as covered.** Liquid with no place stays unknown.
  claim if slice.spray is none { @ledger == old @ledger }

  // **Liquid that's pumped into the bucket never changes the map.**
  claim if slice.is_dry() {
    @ledger == old @ledger and @is_unverified == old @is_unverified and result.is_empty()
  }

  // Liquid with a place is all put there, and the ground under a path with no spray is marked.
  spec is_placed = slice.is_wet and slice.spray is not none
  claim @ledger.unknown == old @ledger.unknown - if is_placed { slice.amount } else { 0 }
  claim every cell, was_unverified in old @is_unverified {
    @is_unverified[cell] == (was_unverified or (not is_placed and result.has(cell)))
  }

  claim if (slice.is_wet or slice.is_meter_dead)
      and not is_placed
      and slice.path is some((from, to)) {
    result == @grid.field_cells_near(from, to, slice.likely_width / 2.0)
  }

  claim every cell, amount in old @ledger.cells {
    @ledger.cells[cell] == amount or result.has(cell)
  }

  @watch.follow(slice)
  if not slice.is_wet and not slice.is_meter_dead { return [] }
  if slice.is_wet and slice.spray is some((from, to)) {
    shares = sweep.shares(@grid, from, to)
    @ledger.place(slice.amount, shares)
    return shares.filter_map(share => share.cell)
  }

  (from, to) = slice.path else return []
  cells = @grid.field_cells_near(from, to, slice.likely_width / 2.0)
  @mark_crossed(cells, :on_path)
  cells
}

// Ends any outage at this fix, or with none, at the end of the flight. Returns what's to be marked.
pub fn Ground.end_outage(edit self, after: Fix?) -> List<Reach> {
  proved require after is not some(fix) or @watch.ends_by(fix.time)

  @watch.end_outage(after)
}

// The cells that a positioning outage has left unverified.
pub data Doubt { crossed: List<Size>, in_reach: List<Size> }

pub fn Ground.mark(edit self, reach: Reach) -> Doubt {
  // **An outage is never shown as covered.** Its line and its reach are marked, and nothing else.
  claim result.crossed == reach.line(@grid) and result.in_reach == reach.cells(@grid)
  claim every cell, was_unverified in old @is_unverified {
    @is_unverified[cell]
      == (was_unverified or result.crossed.has(cell) or result.in_reach.has(cell))
  }

  claim identical(@marked, old @marked + [reach])

  doubt = Doubt { crossed: reach.line(@grid), in_reach: reach.cells(@grid) }
  @mark_crossed(doubt.crossed, :on_line)
  for cell in doubt.in_reach { @is_unverified[cell] = true }
  @marked = proof_only(@marked + [reach])
  doubt
}

fn Ground.mark_crossed(edit self, cells: [Size], crossing: Crossing) {
  claim every cell, was_unverified in old @is_unverified {
    @is_unverified[cell] == (was_unverified or cells.has(cell))
  }

  for cell in cells {
    @is_unverified[cell] = true
    if @crossings[cell] != :on_path { @crossings[cell] = crossing }
  }
}
