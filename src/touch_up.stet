// Plans a touch-up that a pilot can fly. Its runs have a real spray's width, and each has to mend
// more than it harms, so some gaps get none. runs.stet only shows where the gaps are, and its
// answers differ from these on purpose.
//
// Each gap gets runs along its longest strips, and what that leaves is planned again, so a bent or
// branching gap gets runs for each of its legs.

import ./boundary { Edge, Place }
import ./clearance
import ./draft { Draft, Forecast, Trial }
import ./ground { Ground }
import ./lanes { Lane }
import ./ledger { Microliters }
import ./loads { Load, volume_of }
import ./plane { Point }
import ./regions
import ./settings { Settings }
import ./strips

pub data TouchUpRequest {
  // Where each load starts and ends. It may be outside the field.
  refill: Place,
  // What the tank holds, in microliters.
  tank_ul: Microliters,
  // The lowest that it's safe to fly, from 0 to `spray_height_m`, and above any `parked_height_m`.
  lowest_height_m: F64,
  // Whether to spray unverified ground that isn't known to have enough. If not, no run's line
  // crosses unverified ground.
  sprays_unverified: Bool,
}

pub data TouchUp {
  // In the order that they're flown. There are none if no run is worth flying.
  loads: List<Load>,
  forecast: Forecast,
}

// Why a touch-up can't be planned. `tank_too_small` has the fewest microliters that would do.
pub type TouchUpRefusal =
  | height_out_of_range
  | tank_too_small(Int)
  | liquid_waiting
  | height_is_parked

TouchUpRefusal is Shown {
  fn text(self) -> Text {
    match self {
      :height_out_of_range => "the lowest height can't be negative, or above spray_height_m"
      :tank_too_small(needed) =>
        "the tank has to hold {needed} microliters, for a run that's two spray widths long"
      :liquid_waiting => "some liquid is still waiting to be placed: end the flight first"
      :height_is_parked =>
        "the lowest height has to be above parked_height_m, or a run might not be recorded"
    }
  }
}

pub spec fn TouchUpRequest.suits(self, settings: Settings) -> Bool {
  width = settings.spray_width_m
  0.0 <= @lowest_height_m <= settings.spray_height_m
    and (settings.parked_height_m is not some(parked) or parked < @lowest_height_m)
    and @tank_ul >= volume_of(2.0 * width, width, settings.target_l_per_ha)
}

pub fn plan(ground: Ground, settings: Settings, request: TouchUpRequest) -> TouchUp
    fails TouchUpRefusal {
  claim if succeeds {
    every load in result.loads {
      load.fits_in(request.tank_ul) and load.stays_within(ground.grid.boundary)
    }
  }

  claim if succeeds { Draft.forecast returned result.forecast }
  claim fails == not request.suits(settings)

  if not (0.0 <= request.lowest_height_m <= settings.spray_height_m) { fail :height_out_of_range }
  if settings.parked_height_m is some(parked) and request.lowest_height_m <= parked {
    fail :height_is_parked
  }

  // With this much, no piece of a run that's cut is shorter than a spray width.
  width = settings.spray_width_m
  needed = volume_of(2.0 * width, width, settings.target_l_per_ha)
  if request.tank_ul < needed { fail :tank_too_small(needed) }

  var planner = Planner {
    draft: Draft.new(ground, settings, request.sprays_unverified),
    edges: clearance.edges_of(ground.grid),
    lowest_m: request.lowest_height_m,
    is_done: List.filled(ground.grid.in_field.size, false),
  }

  planner.plan_gaps()
  TouchUp {
    loads: loads.fill(ground.grid, planner.draft.runs, request.refill, request.tank_ul),
    forecast: planner.draft.forecast(),
  }
}

type Planner {
  draft: Draft,
  edges: List<(Point, Point)>,
  lowest_m: F64,
  // The cells that have had their chance of a run. Each lane adds some, so the planning ends.
  is_done: List<Bool>,
}

fn Planner.plan_gaps(edit self) {
  var wanted = List<Size>()
  for cell, need in @draft.needs {
    if need == :wanted { wanted.push(cell) }
  }

  var gaps = @open_gaps_in(wanted)
  while gaps.pop() is some(gap) {
    // A run for another gap may have mended some of this one.
    if gap.all(cell => @draft.is_still_wanted(cell)) {
      for strip in strips.find(@draft, gap, @draft.settings.spray_width_m) {
        laid = lanes.over(@draft, strip, @lowest_m)
        for lane in laid { @plan_lane(lane, laid.size == 1) }
      }
    }

    gaps.append(@open_gaps_in(gap))
  }
}

fn Planner.open_gaps_in(self, cells: [Size]) -> List<List<Size>> {
  open = cells.filter(cell => @draft.is_still_wanted(cell) and not @is_done[cell])
  regions.connected(@draft.ground.grid, open, @draft.settings.min_patch_m2)
}

fn Planner.plan_lane(edit self, lane: Lane, is_alone: Bool) {
  var stretches = lane.stretches(@draft, @edges)

  // A lane that mostly can't pay was sized for a seam. Any wider ground that the seam runs through
  // is planned again without it.
  outside = lane.cells.filter(cell => not @is_in(cell, lane, stretches))
  if outside.size == lane.cells.size or (is_alone and 2 * outside.size > lane.cells.size) {
    for cell in outside { @is_done[cell] = true }
    return
  }

  long = stretches.filter(((start, end)) => not @draft.settings.is_stub(end - start))
  if lane.cells.any(cell => @is_in(cell, lane, long)) { stretches = long }

  for cell in lane.cells {
    if @is_in(cell, lane, stretches) { @is_done[cell] = true }
  }

  for (start, end) in stretches {
    trial = @steady_trial(lane, start, end) else continue
    if @draft.is_worth_flying(trial) { @draft.add(trial) }
  }
}

// Whether a cell is beside one of a lane's stretches, which are in order.
fn Planner.is_in(self, cell: Size, lane: Lane, stretches: [(F64, F64)]) -> Bool {
  distance = @draft.ground.grid.center(cell).dot(lane.along)
  next = stretches.get(stretches.partition_point(((_, end)) => end < distance))
  next is some((start, _)) and start <= distance
}

// The forecast is to be good to 2% of the area that's sprayed, so half of that may be a toss-up.
const most_unsure = 0.01

// A run that's in line with the cells can bring a whole row of them just to a limit. If so, it's
// moved aside by a tenth of a cell, and if that isn't enough, its rate is changed a little.
fn Planner.steady_trial(self, lane: Lane, start: F64, end: F64) -> Trial? {
  centered = try @trial(lane, start, end)
  unsure = @draft.unsure_share(centered)
  if unsure <= most_unsure { return centered }

  // A run that's far from paying isn't worth the trouble.
  sprayed_m2 = centered.run.length_m * centered.run.width_m
  if @draft.gain_m2(centered) < -2.0 * unsure * sprayed_m2 { return centered }

  moved = @steadiest(centered, [0.1, -0.1].filter_map(cells => {
    aside = lane.moved_aside(cells * @draft.ground.grid.cell_m)
    [(from, to)] = aside.clear_parts(@draft, @edges, start, end) else return none
    @trial(aside, from, to)
  }))

  if @draft.unsure_share(moved) <= most_unsure { return moved }

  // That leaves the wanted ground within 0.8% of the target. The least tank is sized for the target
  // rate, so no run goes over that.
  (rate, target) = (moved.run.l_per_ha, @draft.settings.target_l_per_ha)
  change = min(0.008 * target, 0.016 * rate)
  rates = [rate - change, rate + change].filter(other => other <= target)
  @steadiest(moved, rates.map(other => moved.at_rate(other)))
}

// Of those that are steady enough, it's the one that does the most good.
fn Planner.steadiest(self, first: Trial, others: [Trial]) -> Trial {
  ([first] + others).min_by(
    trial => (max(@draft.unsure_share(trial), most_unsure), -@draft.gain_m2(trial))
  ) else panic("there's the first")
}

fn Planner.trial(self, lane: Lane, start: F64, end: F64) -> Trial? {
  grid = @draft.ground.grid
  (from, to) = (grid.plane.place_of(lane.at(start)), grid.plane.place_of(lane.at(end)))
  if not grid.boundary.holds(Edge { from, to }) { return none }
  @draft.trial(from, to, lane.height_m)
}
