// The map as it would be after a touch-up's runs so far. It decides which runs are worth flying.

import ./boundary { Place }
import ./ground { Coverage, Ground, microliters_per_m2 }
import ./loads { PlannedRun, volume_of }
import ./settings { Settings }
import ./sweep { Pose }

// What a touch-up makes of a cell. One that's `left` is unverified, and isn't to be sprayed.
pub type Need = wanted | left | nothing

// The survey's four areas, as they'd be after flying a touch-up.
pub data Forecast { covered_m2: F64, too_little_m2: F64, too_much_m2: F64, unverified_m2: F64 }

pub type Draft {
  pub readonly ground: read Ground,
  pub readonly settings: Settings,
  // These go by today's map.
  pub readonly needs: List<Need>,
  // The microliters that the runs would add to each cell.
  added: List<Size>,
  pub readonly runs: List<PlannedRun> = [],
}

pub fn Draft.new(ground: Ground, settings: Settings, sprays_unverified: Bool) -> Draft {
  var needs = List.filled(ground.grid.in_field.size, Need.nothing)
  for cell, is_in in ground.grid.in_field {
    if is_in and not sprays_unverified and ground.coverage(cell) == :unverified {
      needs[cell] = :left
    } else if is_in and ground.is_short(cell) {
      needs[cell] = :wanted
    }
  }

  Draft { ground, settings, needs, added: List.filled(needs.size, 0) }
}

// The microliters that a cell would have.
pub fn Draft.amount(self, cell: Size) -> Int { @ground.ledger.cells[cell] + @added[cell] }

// The microliters that a cell gets from a spray at this rate.
pub fn Draft.amount_at(self, l_per_ha: F64) -> F64 {
  l_per_ha * microliters_per_m2 * @ground.grid.area(1)
}

// The microliters that a cell would be short of the target.
pub fn Draft.lack(self, cell: Size) -> F64 {
  @amount_at(@settings.target_l_per_ha) - F64(@amount(cell))
}

pub fn Draft.is_still_wanted(self, cell: Size) -> Bool {
  @needs[cell] == :wanted and @amount(cell) < @ground.least
}

// A cell of the field, and how much of it is under a spray, from 0 to 1.
data Part { cell: Size, fraction: F64 }

// A run, with the ground that it would spray.
pub type Trial { pub readonly run: PlannedRun, parts: List<Part>, outside_m2: F64 }

// Returns none if no wanted ground is under the spray.
pub fn Draft.trial(self, from: Place, to: Place, height_m: F64) -> Trial? {
  grid = @ground.grid
  (start, end) = (grid.plane.point_of(from), grid.plane.point_of(to))
  (length_m, width_m) = ((end - start).length(), @settings.width_at(height_m))
  pose = Pose {
    at: start,
    heading: (end.x - start.x).atan2(end.y - start.y).to_degrees(),
    width: width_m,
  }

  // The liquid is shared out just as it will be when the run is recorded.
  var shares = sweep.shares(grid, pose, Pose { ..pose, at: end })
  shares.sort_by_int(share => share.cell else -1)
  m2_per_weight = length_m * width_m / F64(shares.sum(share => share.weight))
  var parts = List<Part>(), outside_m2 = 0.0
  for alike in shares.chunks_by(share => share.cell) {
    m2 = F64(alike.sum(share => share.weight)) * m2_per_weight
    if alike[0].cell is some(cell) {
      parts.push(Part { cell, fraction: m2 / grid.area(1) })
    } else {
      outside_m2 = m2
    }
  }

  l_per_ha = try @rate_over(parts)
  volume_ul = volume_of(length_m, width_m, l_per_ha)
  run = PlannedRun { from, to, length_m, height_m, width_m, l_per_ha, volume_ul }
  Trial { run, parts, outside_m2 }
}

pub fn Trial.at_rate(self, l_per_ha: F64) -> Trial {
  volume_ul = volume_of(@run.length_m, @run.width_m, l_per_ha)
  Trial { ..self, run: PlannedRun { ..@run, l_per_ha, volume_ul } }
}

fn Draft.rate_over(self, parts: [Part]) -> F64? {
  var wanted = 0.0, known = 0.0
  for part in parts {
    if @needs[part.cell] != :wanted { continue }
    wanted += part.fraction
    known += part.fraction * F64(@ground.ledger.cells[part.cell])
  }

  if wanted == 0.0 { return none }
  @settings.target_l_per_ha - known / wanted / @amount_at(1.0)
}

fn Draft.dose(self, trial: Trial, part: Part) -> Size {
  (@amount_at(trial.run.l_per_ha) * part.fraction).round().to_int(0, 1 << 56)
    else panic("wanted ground has less than the target")
}

// Places are rounded, both in a run and in the fixes that record it. So even a run that's flown as
// given may seem this far off, and between fixes half a meter apart, its rate may seem 3% off.
const drift_m = 0.015
const rate_error = 0.03

// The least and the most that a cell may turn out to have, after this much is added to it. At the
// spray's edge, the error doesn't shrink with the amount.
fn Draft.range_after(self, cell: Size, added: Int) -> (F64, F64) {
  amount = F64(@ground.ledger.cells[cell] + added)
  if added == 0 { return (amount, amount) }
  error = rate_error * max(F64(added), @amount_at(@settings.target_l_per_ha) / 2.0)
  (amount - error, amount + error)
}

fn Draft.may_have_too_much(self, cell: Size, added: Int) -> Bool {
  @range_after(cell, added).1 > F64(@ground.most)
}

// How much a cell counts as mended. If it may or may not have enough, that's only a little. But
// it's something, or a job whose lower limit is the target itself would never get a run.
fn Draft.mending(self, cell: Size, added: Int) -> F64 {
  (low, high) = @range_after(cell, added)
  if @needs[cell] != :wanted or high < F64(@ground.least) or high > F64(@ground.most) { return 0.0 }
  if low >= F64(@ground.least) { 1.0 } else { 0.1 }
}

// The share of a run's ground that it brings so near a limit that the forecast of it is a toss-up.
// A cell counts in full if it's just at the limit.
pub fn Draft.unsure_share(self, trial: Trial) -> F64 {
  var cells = 0.0
  for part in trial.parts {
    (low, high) = @range_after(part.cell, @added[part.cell] + @dose(trial, part))
    for limit in [F64(@ground.least), F64(@ground.most)] {
      if low < limit < high { cells += 2.0 * min(limit - low, high - limit) / (high - low) }
    }
  }

  cells * @ground.grid.area(1) / (trial.run.length_m * trial.run.width_m)
}

// The square meters that a run is sure to mend, and those that it may harm.
data Effect { mended_m2: F64, harmed_m2: F64 }

// **A touch-up mends more than it harms.** Runs that are each worth flying could spoil one another
// where they meet, so a run has to pay after the others too.
pub fn Draft.is_worth_flying(self, trial: Trial) -> Bool {
  [@effect(trial, _ => 0), @effect(trial, cell => @added[cell])].all(
    effect => effect.mended_m2 > effect.harmed_m2 and effect.mended_m2 >= @settings.min_patch_m2
  )
}

// How much more a run would mend than harm, after the others.
pub fn Draft.gain_m2(self, trial: Trial) -> F64 {
  effect = @effect(trial, cell => @added[cell])
  effect.mended_m2 - effect.harmed_m2
}

// `earlier` says what a cell is to have had from other runs.
fn Draft.effect(self, trial: Trial, earlier: fn(Size) -> Size) -> Effect {
  var mended = 0.0, harmed = 0.0
  for part in trial.parts {
    (cell, before) = (part.cell, earlier(part.cell))
    after = before + @dose(trial, part)
    mended += @mending(cell, after) - @mending(cell, before)

    if @may_have_too_much(cell, after) and not @may_have_too_much(cell, before) {
      harmed += 1.0
    } else if @may_have_too_much(cell, after) or @needs[cell] == :left {
      // The spray changes nothing on the map here, so a cell that it only grazes counts in part.
      harmed += if part.fraction < 0.5 { part.fraction } else { 1.0 }
    }
  }

  // Counted in whole cells as the rest is, the ground outside may be up to half a cell wider.
  (grid, length) = (@ground.grid, trial.run.length_m)
  rounding_m2 = min(trial.outside_m2, length * grid.cell_m / 2.0)
  stray_m2 = trial.outside_m2 + rounding_m2 + drift_m * length
  Effect { mended_m2: mended * grid.area(1), harmed_m2: harmed * grid.area(1) + stray_m2 }
}

pub fn Draft.add(edit self, trial: Trial) {
  for part in trial.parts { @added[part.cell] += @dose(trial, part) }
  @runs.push(trial.run)
}

spec fn Draft.count_of(self, coverage: Coverage, until: Int) -> Int {
  range_list(0, until).count(cell => @will_have(cell, coverage))
}

spec fn Draft.will_have(self, cell: Int, coverage: Coverage) -> Bool {
  0 <= cell < min(@ground.grid.in_field.size, @added.size)
    and @ground.grid.in_field[cell]
    and @ground.coverage_after(cell, @added[cell]) == coverage
}

pub fn Draft.forecast(self) -> Forecast {
  spec all = @ground.grid.in_field.size
  claim identical(result.covered_m2, @ground.grid.area(@count_of(:covered, all)))
  claim identical(result.too_little_m2, @ground.grid.area(@count_of(:too_little, all)))
  claim identical(result.too_much_m2, @ground.grid.area(@count_of(:too_much, all)))
  claim identical(result.unverified_m2, @ground.grid.area(@count_of(:unverified, all)))

  grid = @ground.grid
  var counts = [0; 4]
  for cell, is_in in grid.in_field {
    invariant every coverage: Coverage { counts[Int(coverage)] == @count_of(coverage, cell) }

    if is_in { counts[Int(@ground.coverage_after(cell, @added[cell]))] += 1 }
  }

  Forecast {
    covered_m2: grid.area(counts[Int(Coverage.covered)]),
    too_little_m2: grid.area(counts[Int(Coverage.too_little)]),
    too_much_m2: grid.area(counts[Int(Coverage.too_much)]),
    unverified_m2: grid.area(counts[Int(Coverage.unverified)]),
  }
}
