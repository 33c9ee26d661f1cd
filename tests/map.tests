// **The map shows where the liquid fell.** Whole flights are compared with a model that follows
// single drops along the true path. It never sees the readings, and uses none of the library's
// code.

import ../coverage { Recorder }
import ../src/ground { Coverage }
import ../src/samples { horseshoe, place }
import ../src/settings { Settings }
import ./draws { RadioDelay }

// The drone and its pump are steady within each leg. Every sensor's period divides this, so the
// readings leave no doubt about the path.
const leg_ms = 1200
const periods = [100, 150, 200, 400, 600]

type Stride = Int where -60 <= it <= 60
type Turn = Int where -170 <= it <= 170
type Decimeters = Int where 0 <= it <= 99
type FlowRate = Int where 0 <= it <= 300
type Period = Int where 0 <= it < 5
type MeterStart = Int where 0 <= it <= 1200
type SprayDelay = Int where 0 <= it <= 2400

// How far the drone moves in decimeters and turns in degrees, and the height that it ends at.
data Leg { east: Stride, north: Stride, turn: Turn, height: Decimeters }

data Flight {
  legs: [Leg; 8],
  // The microliters in each millisecond, for each leg's time from `meter_start` on.
  rates: [FlowRate; 5],
  meter_start: MeterStart,
  // Whether the meter stops with the last of those, or gives one more reading with no gain.
  does_meter_die: Bool,
  // Those of the positions, headings, heights and flow readings.
  periods: [Period; 4],
  radio_delays: List<RadioDelay>,
  is_clock_from_1970: Bool,
}

type Target = Int where 10 <= it <= 100
type Meters = Int where 0 <= it <= 4
type Percent = Int where 0 <= it <= 99

// The spray widens by `spread` meters in `height` + 2 meters of fall. The limits are `under` and
// `over` percent from the target.
data Sprayer {
  target: Target,
  boom: Meters,
  spread: Meters,
  height: Meters,
  under: Percent,
  over: Percent,
  delay: SprayDelay,
}

fn Sprayer.settings(self) -> Settings {
  Settings {
    target_l_per_ha: F64(@target),
    spray_width_m: F64(@boom + 1 + @spread),
    spray_height_m: F64(@height + 2),
    boom_width_m: F64(@boom + 1),
    low_percent: 100 - @under,
    high_percent: 100 + @over,
    cell_m: 2.0,
    spray_delay_ms: @delay,
  }
}

fn Sprayer.width_at(self, height: F64) -> F64 {
  F64(@boom + 1) + height * F64(@spread) / F64(@height + 2)
}

// A cell of 4 square meters gets 4 microliters for each percent of a liter per hectare.
fn Sprayer.coverage(self, microliters: F64) -> Coverage {
  if microliters < F64(4 * @target * (100 - @under)) {
    :too_little
  } else if microliters > F64(4 * @target * (100 + @over)) {
    :too_much
  } else {
    :covered
  }
}

data State { x: F64, y: F64, heading: F64, height: F64 }

// A flight starts beside the inner corner of the horseshoe, so some spray falls outside.
fn Flight.state_at(self, ms: F64) -> State {
  var state = State { x: 16.3, y: 17.1, heading: 0.0, height: 3.0 }
  for i, leg in @legs {
    done = (ms / F64(leg_ms) - F64(i)).clamp(0.0, 1.0)
    state.x += done * F64(leg.east) / 10.0
    state.y += done * F64(leg.north) / 10.0
    state.heading += done * F64(leg.turn)
    state.height += done * (F64(leg.height) / 10.0 - state.height)
  }

  state
}

fn Flight.metered_by(self, ms: Int) -> Int {
  var total = 0
  for i, rate in @rates {
    total += rate * (ms - @meter_start - i * leg_ms).clamp(0, leg_ms)
  }

  total
}

// Each reading's sensor and time, in the order that the radio delivers them.
fn Flight.arrivals(self) -> List<(Int, Int)> {
  var readings = List<(Int, Int, Int)>()
  for sensor, period in @periods {
    (first, legs) = if sensor == 3 { (Int(@meter_start), 5) } else { (0, 8) }
    extra = if sensor == 3 and not @does_meter_die { periods[period] } else { 0 }
    var previous = 0
    for ms in first..=first + legs * leg_ms + extra by periods[period] {
      delay = @radio_delays.get(readings.size % (@radio_delays.size + 1)) else 0

      // The meter's totals stay in order, since one that goes back is refused.
      arrives = if sensor == 3 { max(ms + delay, previous) } else { ms + delay }
      readings.push((arrives, sensor, ms))
      previous = arrives
    }
  }

  readings.sorted().map(((_, sensor, ms)) => (sensor, ms))
}

fn record(edit recorder: Recorder, flight: Flight) {
  recorder.restart_meter(0)
  for (sensor, ms) in flight.arrivals() {
    time = ms + if flight.is_clock_from_1970 { 1_800_000_000_000 } else { 0 }
    state = flight.state_at(F64(ms))
    match sensor {
      0 => recorder.push_position(time, place(state.x, state.y))
      1 => recorder.push_heading(time, state.heading.floor_mod(360.0))
      2 => recorder.push_height(time, state.height)
      else => recorder.push_flow(time, flight.metered_by(ms))
    }

    _ = recorder.poll()
  }

  _ = recorder.end_flight()
}

// The horseshoe has 30 by 30 cells of 2 m. One more stands for all the ground outside it.
const outside = 900

fn cell_at(x: F64, y: F64) -> Int {
  if not (0.0 <= x < 60.0 and 0.0 <= y < 60.0) or (20.0 <= x < 40.0 and y >= 20.0) {
    return outside
  }

  (y / 2.0).to_int_clamped() * 30 + (x / 2.0).to_int_clamped()
}

// The microliters that fell well within each cell, and those that fell within 2 cm of it. That
// allows for the centimeter steps of the coordinates.
data Model {
  least: List<F64>,
  most: List<F64>,
  // The cells whose centers were under the spray with the meter dead, and those that were near it.
  in_doubt: Set<Int> = Set(),
  near_doubt: Set<Int> = Set(),
}

const drops_per_ms = 12

fn Model.add(edit self, flight: Flight, sprayer: Sprayer) {
  for ms in flight.meter_start..flight.meter_start + 5 * leg_ms {
    amount = F64(flight.metered_by(ms + 1) - flight.metered_by(ms))
    if amount == 0.0 { continue }

    state = flight.state_at(F64(ms + sprayer.delay) + 0.5)
    (sin, cos) = (state.heading.to_radians().sin(), state.heading.to_radians().cos())
    for drop in 0..drops_per_ms {
      across = (F64(drop) + (F64(ms) * 0.618_033_988_75).floor_mod(1.0)) / F64(drops_per_ms) - 0.5
      offset = across * sprayer.width_at(state.height)
      @add_drop(state.x + offset * cos, state.y - offset * sin, amount / F64(drops_per_ms))
    }
  }
}

// Every flight goes on for over a second after its meter's last reading.
fn Model.add_doubt(edit self, flight: Flight, sprayer: Sprayer) {
  if not flight.does_meter_die or flight.rates[4] == 0 { return }
  for ms in flight.meter_start + 5 * leg_ms + sprayer.delay..8 * leg_ms by 20 {
    state = flight.state_at(F64(ms))
    heights = [0, 1].map(end => flight.state_at(F64((ms / leg_ms + end) * leg_ms)).height)
    widest = sprayer.width_at(max(heights[0], heights[1]))
    for x in 1..60 by 2 {
      for y in 1..60 by 2 {
        (cell, distance) = (cell_at(F64(x), F64(y)), (F64(x) - state.x).hypot(F64(y) - state.y))
        if distance <= sprayer.width_at(state.height) / 2.0 { _ = @in_doubt.add(cell) }

        // A cell's corner is 1.42 m from its center, and the drone flies under 0.15 m in a step.
        if distance <= widest / 2.0 + 1.6 { _ = @near_doubt.add(cell) }
      }
    }
  }
}

fn Model.add_drop(edit self, x: F64, y: F64, amount: F64) {
  var near = List<Int>()
  for (east, north) in [(-0.02, -0.02), (-0.02, 0.02), (0.02, -0.02), (0.02, 0.02)] {
    near.push_unique(cell_at(x + east, y + north))
  }

  if near.size == 1 { @least[near[0]] += amount }
  for cell in near { @most[cell] += amount }
}

// The model's drops are few enough that a cell may be off by a dozen of the largest. At 50 L/ha, a
// cell gets 20,000 microliters.
fn Model.allows(self, cell: Int, microliters: F64) -> Bool {
  @least[cell] - 300.0 <= microliters <= @most[cell] + 300.0
}

test "a job's map agrees with single drops, whatever its sprayer, flights and delays" (
  first: Flight,
  second: Flight?,
  sprayer: Sprayer,
) {
  var recorder = Recorder.new(horseshoe(), sprayer.settings()), metered = 0
  var model = Model { least: List.filled(901, 0.0), most: List.filled(901, 0.0) }
  for flight in [some(first), second].filter_map(flight => flight) {
    record(edit recorder, flight)
    model.add(flight, sprayer)
    model.add_doubt(flight, sprayer)
    metered += flight.rates.sum() * leg_ms
  }

  volumes = recorder.volumes()
  expect volumes.metered_ul == metered and volumes.unknown_ul == 0
  expect model.allows(outside, F64(volumes.outside_ul))
  for x in 1..60 by 2 {
    for y in 1..60 by 2 {
      (cell, found) = (cell_at(F64(x), F64(y)), recorder.spot(place(F64(x), F64(y))))
      expect (found is none) == (cell == outside)
      spot = found else continue
      expect model.allows(cell, spot.l_per_ha * 400.0)
      known = sprayer.coverage((spot.l_per_ha * 400.0).round())
      if spot.coverage == :unverified {
        expect known != :too_much and model.near_doubt.has(cell)
      } else {
        expect spot.coverage == known and (known == :too_much or not model.in_doubt.has(cell))
      }
    }
  }
}
