// Lines up the four sensors. The liquid between two flow readings is held until the other sensors
// have had time to arrive, and is then cut into slices at each of their readings.

import ./ledger { Microliters, split }
import ./plane { Point }
import ./settings { Settings }
import ./sweep { Pose, turn_between }
import ./track { Millis, Sample, Track }

part timeline/bounds, timeline/meter, timeline/parking

// A position is none when the receiver has no fix, and a flow is what the meter has gained.
pub type Reading = position(Point?) | heading(F64) | height(F64) | flow(Microliters)

// A short stretch of the flight, in which no sensor gave a reading.
pub data Slice {
  from: Int,
  to: Int,
  amount: Microliters,
  // Whether any liquid may have been sprayed. It can be true where `amount` is nothing. While the
  // drone is parked, this and the next two are false, whatever it pumps.
  is_wet: Bool,
  // Whether the pump may have been on, though the meter didn't say so.
  is_unmetered: Bool,
  // Whether the meter had died with the pump on, which casts doubt even on a known path.
  is_meter_dead: Bool = false,
  // Where the drone was at each end. It's none in a positioning outage.
  path: (Point, Point)?,
  // The fix that was read at each end, if any, whether or not it's on a path.
  fixes: (Point?, Point?),
  // Where the spray was at each end. It's none if any sensor leaves that in doubt.
  spray: (Pose, Pose)?,
  // The best guess at the spray's width, for when `spray` is none.
  likely_width: F64,
  // Its width at the heights on either side, however long ago they were read. A positioning outage
  // allows for that too.
  width_beside: F64 = 0.0,
  // Whether a fix at either end was out of the drone's reach.
  has_false_fix: Bool = false,
}

// Whether liquid may have landed in the millisecond from this time, with the drone's path unknown.
pub spec fn Slice.is_blind_at(self, time: Int) -> Bool {
  @from <= time < @to and @path is none and (@is_wet or @is_unmetered)
}

// Whether there's neither liquid to place nor any doubt about it, as when the pump is off.
pub spec fn Slice.is_dry(self) -> Bool { not (@is_wet or @is_unmetered or @is_meter_dead) }

pub type Timeline {
  settings: Settings,
  // A position is none when the receiver says that it has no fix.
  positions: Track<Point?> = Track.new(),
  headings: Track<F64> = Track.new(),
  heights: Track<F64> = Track.new(),
  doses: List<Dose> = [],
  flow_heard_at: Millis? = none,
  meter: MeterState = MeterState {},
  // Liquid from readings whose times were out of order, which joins the next dose.
  mistimed: Microliters = 0,
  // What it would take to drop the last flow reading.
  last_change: Change = :joined_mistimed,
  // The time of the flight's first reading, and once it has been ended, of its last.
  first_reading_at: Int? = none,
  ended_at: Int? = none,
  // The flight has been cut into slices up to here.
  pub readonly sliced_until: Int? = none,
}
  claim every j, later in @doses {
    every i in 0..j { @doses[i].until < later.until }
  }
  claim if @sliced_until is some(time) {
    every dose in @doses { time < dose.until }
  }

// Whether that's so, and the readings that have come leave the drone flying without a fix then.
pub spec fn Timeline.is_blind_at(self, time: Int) -> Bool {
  @is_wet_at(time)
    and not had_fix(@positions.samples, time, time + 1, @settings.max_gap_ms)
    and not @was_parked(time)
}

pub fn Timeline.new(settings: Settings) -> Timeline { Timeline { settings } }

// Whether a position, a heading or a height would come too late to be used.
pub fn Timeline.is_past(self, time: Int) -> Bool { @sliced_until is some(until) and time <= until }

pub fn Timeline.add(edit self, time: Millis, reading: Reading) {
  // A total whose liquid would land in what's already sliced has a bad time.
  is_mistimed = reading is :flow(_) and @is_past(time + @settings.spray_delay_ms)
  if not is_mistimed { @first_reading_at = min(@first_reading_at else time, time) }

  match reading {
    :position(at) => @positions.add(time, at)
    :heading(degrees) => @headings.add(time, degrees)
    :height(meters) => @heights.add(time, meters)
    :flow(amount) => @add_flow(time, amount)
  }
}

// The slices from a time to the end of its dose, or to `limit` if that's sooner, and where they
// end. They have no liquid. After the last dose, the pump may have been on.
pub fn Timeline.preview(self, from: Int, limit: Int) -> (List<Slice>, Int) {
  claim are_in_order(result.0)
  claim every slice in result.0 { from <= slice.from and slice.to <= result.1 }
  claim if from < limit { from < result.1 }
  claim every slice in result.0 { @is_dry_if_parked(slice) }

  next = @doses.get(@doses.partition_point(dose => dose.until <= from))
  until = min(next?.until else limit, limit)
  is_unmetered = next is not some(dose) or dose.is_wet() or dose.is_unmetered
  (@slices_of(Dose { until, amount: 0, is_well_timed: false, is_unmetered }, from), until)
}

// Whether the span lies between two positions in a row that both have a fix, and are close in time.
spec fn had_fix(positions: [Sample<Point?>], from: Int, to: Int, max_gap: Int) -> Bool {
  any i in 1..positions.size {
    positions[i - 1].value is not none
      and positions[i].value is not none
      and positions[i - 1].time <= from
      and to <= positions[i].time
      and positions[i].time - positions[i - 1].time <= max_gap
  }
}

pub spec fn Timeline.may_place(self, slice: Slice) -> Bool {
  slice.spray is none or had_fix(@positions.samples, slice.from, slice.to, @settings.max_gap_ms)
}

// Whether every dose that ends by this time has been sliced.
pub spec fn Timeline.has_sliced(self, time: Int) -> Bool {
  every dose in @doses { dose.until > time }
}

pub spec fn are_in_order(slices: [Slice]) -> Bool {
  every j, later in slices {
    later.from < later.to and every i in 0..j { slices[i].to <= later.from }
  }
}

// Removes the doses that end by `time`, and returns their slices in order.
pub fn Timeline.take_slices(edit self, time: Int) -> List<Slice> {
  // **An outage is never shown as covered.** No liquid is given a place during one.
  claim every slice in result { (old self).may_place(slice) }
  claim every slice in result { (old self).is_dry_if_parked(slice) }

  // Each blind moment is in a slice that says so, or is still to come.
  claim every moment: Int {
    if (old self).is_blind_at(moment) {
      (any slice in result { slice.is_blind_at(moment) }) or @is_blind_at(moment)
    }
  }

  claim @has_sliced(time)

  // The slices follow one another, and have no more liquid than was waiting.
  claim are_in_order(result)
  claim every slice in result {
    (old @sliced_until else slice.from) <= slice.from and @is_past(slice.to)
  }

  claim if old @sliced_until is some(from) { @is_past(from) }
  claim result.sum(slice => slice.amount) + @waiting() <= (old self).waiting()
  claim if old @sliced_until is not none {
    result.sum(slice => slice.amount) + @waiting() == (old self).waiting()
  }

  ready = @doses.partition_point(dose => dose.until <= time)
  var slices = List<Slice>(), sliced_until = @sliced_until
  for i in 0..ready {
    invariant sliced_until == if i == 0 { @sliced_until } else { @doses[i - 1].until }
    invariant every moment: Int {
      every j in 0..i {
        if @is_wet_in(j, moment)
            and not had_fix(@positions.samples, moment, moment + 1, @settings.max_gap_ms)
            and not @was_parked(moment) {
          any slice in slices { slice.is_blind_at(moment) }
        }
      }
    }

    invariant every slice in slices {
      (@sliced_until else slice.from) <= slice.from
        and sliced_until is some(until)
        and slice.to <= until
    }

    invariant slices.sum(slice => slice.amount) <= @doses[..i].sum(dose => dose.amount)
    invariant @sliced_until is none
      or slices.sum(slice => slice.amount) == @doses[..i].sum(dose => dose.amount)

    if sliced_until is some(from) {
      slices.append(@slices_of(@doses[i], from))
    } else if @lead_in(@doses[i]) is some((from, dose)) {
      slices.append(@slices_of(dose, from))
    }

    sliced_until = @doses[i].until
  }

  @doses.remove_range(0, ready)
  @sliced_until = sliced_until
  if @sliced_until is some(until) {
    @positions.forget_before(until)
    @headings.forget_before(until)

    // `dead_until` looks back at the last moment that was sliced.
    @heights.forget_before(until - 1)
  }

  slices
}

fn Timeline.slices_of(self, dose: Dose, from: Int) -> List<Slice> {
  claim result.sum(slice => slice.amount) == dose.amount
  claim every slice in result { @may_place(slice) }
  claim every slice in result { @is_dry_if_parked(slice) }

  claim are_in_order(result)
    and every slice in result { from <= slice.from and slice.to <= dose.until }

  claim if dose.is_wet() or dose.is_unmetered {
    every time in from..dose.until {
      had_fix(@positions.samples, time, time + 1, @settings.max_gap_ms)
        or @was_parked(time)
        or any slice in result { slice.is_blind_at(time) }
    }
  }

  var times: List<Int> = [from], durations = List<Size>(), now = from
  while now < dose.until {
    invariant times.size == durations.size + 1 and times[0] == from and times[durations.size] == now
    invariant every time in from..now {
      any i in 0..durations.size { times[i] <= time < times[i + 1] }
    }

    invariant every j, later in times {
      later <= max(from, dose.until) and every i in 0..j { times[i] < later }
    }

    invariant every i in 0..durations.size { @has_no_height_between(times[i], times[i + 1]) }

    next = @next_reading(now, dose.until)
    times.push(next)
    durations.push(next - now)
    now = next
  }

  // Over a longer time, the pump may have been on for any part of it.
  is_steady =
    dose.is_well_timed and not dose.is_disputed and dose.until - from <= @settings.max_gap_ms
  uncounted_from = @uncounted_from(dose, from) else dose.until
  dead_until = @dead_until(dose, from)
  amounts = split(dose.amount, durations)
  List.filled_by(amounts.size, i => {
    has_height = @heights.around(times[i], times[i + 1], @settings.max_gap_ms) is not none
    width_beside = @width_beside(times[i])
    is_flying = not @is_parked(times[i], times[i + 1])
    Slice {
      from: times[i],
      to: times[i + 1],
      amount: amounts[i],
      is_wet: is_flying and dose.is_wet(),
      is_unmetered: is_flying and (dose.is_unmetered or times[i] >= uncounted_from),
      is_meter_dead: is_flying and times[i] < dead_until,
      path: @path(times[i], times[i + 1]),
      fixes: (@fix_at(times[i]), @fix_at(times[i + 1])),
      spray: if is_steady { @spray(times[i], times[i + 1]) } else { none },
      likely_width: if has_height { width_beside } else { @settings.spray_width_m },
      width_beside,
    }
  })
}

spec fn Timeline.has_no_height_between(self, from: Int, to: Int) -> Bool {
  every sample in @heights.samples { sample.time <= from or to <= sample.time }
}

// The time of the first position, heading or height after `time`, or `limit` if that's sooner.
fn Timeline.next_reading(self, time: Int, limit: Int) -> Int {
  claim result <= limit and (time < result or limit <= time)
  claim @has_no_height_between(time, result)

  position = @positions.time_after(time) else limit
  heading = @headings.time_after(time) else limit
  height = @heights.time_after(time) else limit
  min(min(position, heading), min(height, limit))
}

fn Timeline.fix_at(self, time: Int) -> Point? { try @positions.value_at(time) }

fn Timeline.path(self, from: Int, to: Int) -> (Point, Point)? {
  claim result is none or had_fix(@positions.samples, from, to, @settings.max_gap_ms)

  fixes = try @positions.around(from, to, @settings.max_gap_ms)
  (first, second) = (try fixes.first.value, try fixes.second.value)
  seconds = F64(fixes.second.time - fixes.first.time) / 1000.0
  if (second - first).length() > @settings.max_speed_m_per_s * seconds { return none }
  (first.mix(second, fixes.fraction_at(from)), first.mix(second, fixes.fraction_at(to)))
}

fn Timeline.spray(self, from: Int, to: Int) -> (Pose, Pose)? {
  (start, end) = try @path(from, to)
  headings = try @headings.around(from, to, @settings.max_gap_ms)
  heights = try @heights.around(from, to, @settings.max_gap_ms)
  if max(heights.first.value, heights.second.value) > @settings.max_height_m { return none }

  turn = turn_between(headings.first.value, headings.second.value)
  climb = heights.second.value - heights.first.value
  poses = [(from, start), (to, end)].map(((time, at)) => Pose {
    at,
    heading: headings.first.value + turn * headings.fraction_at(time),
    width: @settings.width_at(heights.first.value + climb * heights.fraction_at(time)),
  })

  (poses[0], poses[1])
}

fn Timeline.width_beside(self, time: Int) -> F64 {
  var width = 0.0
  for height in @heights.values_beside(time) {
    width = max(width, @settings.width_at(min(height, @settings.max_height_m)))
  }

  width
}
