// Lines up the four sensors. The liquid between two flow readings is held until the other sensors
// have had time to arrive, and is then cut into slices at each of their readings.

import ./ledger { Microliters, split }
import ./plane { Point }
import ./settings { Settings }
import ./sweep { Pose, turn_between }
import ./track { Millis, Sample, Track, max_millis }

// A position is none when the receiver has no fix, and a flow is what the meter has gained.
pub type Reading = position(Point?) | heading(F64) | height(F64) | flow(Microliters)

// An accepted flow reading's time, and what the meter had gained by then.
pub data Gain { time: Millis, amount: Microliters }

// A short stretch of the flight, in which no sensor gave a reading.
pub data Slice {
  from: Int,
  to: Int,
  amount: Microliters,
  // Whether any liquid may have been sprayed. It can be true where `amount` is nothing. While the
  // drone is parked, this and the next two are false, whatever it pumps.
  is_wet: Bool,
  // Whether the pump may have been on, though the meter didn't say so.
  is_unmetered: Bool,
  // Whether the meter had died with the pump on, which casts doubt even on a known path.
  is_meter_dead: Bool = false,
  // Where the drone was at each end. It's none in a positioning outage.
  path: (Point, Point)?,
  // The fix that was read at each end, if any, whether or not it's on a path.
  fixes: (Point?, Point?),
  // Where the spray was at each end. It's none if any sensor leaves that in doubt.
  spray: (Pose, Pose)?,
  // The best guess at the spray's width, for when `spray` is none.
  likely_width: F64,
  // Its width at the heights on either side, however long ago they were read. A positioning outage
  // allows for that too.
  width_beside: F64 = 0.0,
  // Whether a fix at either end was out of the drone's reach.
  has_false_fix: Bool = false,
}

// Whether liquid may have landed in the millisecond from this time, with the drone's path unknown.
pub spec fn Slice.is_blind_at(self, time: Int) -> Bool {
  @from <= time < @to and @path is none and (@is_wet or @is_unmetered)
}

// Whether there's neither liquid to place nor any doubt about it, as when the pump is off.
pub spec fn Slice.is_dry(self) -> Bool { not (@is_wet or @is_unmetered or @is_meter_dead) }

// The liquid that flowed from the previous dose's time until this one's.
data Dose {
  until: Int,
  amount: Microliters,
  is_well_timed: Bool,
  is_unmetered: Bool = false,
  // Whether a later reading put liquid before its end. Either of their times may be the bad one.
  is_disputed: Bool = false,
  // If the meter was restarted, it may have missed liquid that passed it up to this time.
  uncounted_until: Int? = none,
  // If the pump was on at the reading before, when the meter was restarted or the flight ended.
  left_on_until: Int? = none,
}

fn Dose.is_wet(self) -> Bool { @amount > 0 or @is_disputed }

fn Dose.may_have_missed(self, time: Int) -> Bool { @uncounted_until is some(end) and time <= end }

// What a flow reading changed, apart from bringing its liquid.
type Change = joined_mistimed | disputed_dose | made_dose(PumpState)

// `was_pump_on` and `restarted_at`, as they were before a reading.
data PumpState { was_pump_on: Bool, restarted_at: Int? }

pub type Timeline {
  settings: Settings,
  // A position is none when the receiver says that it has no fix.
  positions: Track<Point?> = Track.new(),
  headings: Track<F64> = Track.new(),
  heights: Track<F64> = Track.new(),
  doses: List<Dose> = [],
  flow_heard_at: Millis = 0,
  was_pump_on: Bool = false,
  // If the meter has been restarted since the last dose, the other sensors' latest time then.
  restarted_at: Int? = none,
  // Liquid from readings whose times were out of order, which joins the next dose.
  mistimed: Microliters = 0,
  // What it would take to drop the last flow reading.
  last_change: Change = :joined_mistimed,
  // The time of the flight's first reading, and once it has been ended, of its last.
  began_at: Int = max_millis,
  ended_at: Int? = none,
  // The flight has been cut into slices up to here.
  pub readonly sliced_until: Int? = none,
}
  claim every j, later in @doses {
    every i in 0..j { @doses[i].until < later.until }
  }
  claim if @sliced_until is some(time) {
    every dose in @doses { time < dose.until }
  }

// The liquid that hasn't been put in a slice yet.
pub spec fn Timeline.waiting(self) -> Int { @mistimed + @doses.sum(dose => dose.amount) }

pub fn Timeline.holds_liquid(self) -> Bool { @mistimed > 0 or @doses.any(dose => dose.amount > 0) }

// Whether the flow readings say that liquid may have landed in the millisecond from this time, in
// the part of the flight that hasn't been sliced yet.
pub spec fn Timeline.is_wet_at(self, time: Int) -> Bool {
  any i in 0..@doses.size { @is_wet_in(i, time) }
}

spec fn Timeline.is_wet_in(self, i: Int, time: Int) -> Bool {
  if not (0 <= i < @doses.size) { return false }
  dose = @doses[i]
  from = (if i == 0 { @sliced_until } else { @doses[i - 1].until }) else return false
  from <= time < dose.until and (dose.amount > 0 or dose.is_disputed or dose.is_unmetered)
}

// Whether that's so, and the readings that have come leave the drone flying without a fix then.
pub spec fn Timeline.is_blind_at(self, time: Int) -> Bool {
  @is_wet_at(time)
    and not had_fix(@positions.samples, time, time + 1, @settings.max_gap_ms)
    and not @was_parked(time)
}

pub spec fn Timeline.has_doses_of(self, other: Timeline) -> Bool { identical(@doses, other.doses) }

pub fn Timeline.new(settings: Settings) -> Timeline { Timeline { settings } }

// Whether a position, a heading or a height would come too late to be used.
pub fn Timeline.is_past(self, time: Int) -> Bool { @sliced_until is some(until) and time <= until }

pub fn Timeline.add(edit self, time: Millis, reading: Reading) {
  match reading {
    :position(at) => @add_position(time, at)
    :heading(degrees) => @add_heading(time, degrees)
    :height(meters) => @add_height(time, meters)
    :flow(amount) => @add_flow(time, amount)
  }
}

pub fn Timeline.add_position(edit self, time: Millis, at: Point?) {
  @began_at = min(@began_at, time)
  @positions.add(time, at)
}

pub fn Timeline.add_heading(edit self, time: Millis, degrees: F64) {
  @began_at = min(@began_at, time)
  @headings.add(time, degrees)
}

pub fn Timeline.add_height(edit self, time: Millis, meters: F64) {
  @began_at = min(@began_at, time)
  @heights.add(time, meters)
}

// The time up to which the meter accounts for the liquid, after the first `count` of these.
spec fn Timeline.metered_after(self, gains: [Gain], count: Int) -> Int? {
  last = gains.get(count - 1) else return @metered_until()
  last.time + @settings.spray_delay_ms
}

// Whether it has taken in these flow readings. If they were in order, the liquid of each landed
// since the last one's did, and no wet moment is forgotten.
pub spec fn Timeline.follows_flows(self, earlier: Timeline, gains: [Gain]) -> Bool {
  delay = earlier.settings.spray_delay_ms
  are_in_order = every i, gain in gains {
    earlier.metered_after(gains, i) is not some(from) or from < gain.time + delay
  }

  not are_in_order
    or (@metered_until() == earlier.metered_after(gains, gains.size)
      and (every moment: Int {
        if earlier.is_wet_at(moment) { @is_wet_at(moment) }
      })
      and every i, gain in gains {
        if gain.amount > 0 and earlier.metered_after(gains, i) is some(from) {
          every moment in from..gain.time + delay { @is_wet_at(moment) }
        }
      })
}

// Adds the liquid that has passed the meter since its last reading.
pub fn Timeline.add_flow(edit self, time: Millis, amount: Microliters) {
  claim @waiting() == (old self).waiting() + amount
  claim @follows_flows(old self, [Gain { time, amount }])

  @flow_heard_at = time
  @last_change = :joined_mistimed
  until = time + @settings.spray_delay_ms
  if @is_past(until) {
    @mistimed += amount
    return
  }

  @began_at = min(@began_at, time)

  // A dose that's this far ahead had a bad time, and would hold up all that come after it. The
  // other sensors have a say, since it may be this reading whose time is bad.
  latest = max(time, @heard_until()) + @settings.spray_delay_ms + @patience()
  while @doses.last() is some(last) and last.until > latest {
    @mistimed += last.amount
    @restarted_at = @restarted_at else last.uncounted_until
    if last.left_on_until is not none { @was_pump_on = true }
    _ = @doses.pop()
  }

  if edit @doses.last() is some(last) and last.until >= until {
    @mistimed += amount
    if amount > 0 and last.until > until and not last.is_disputed {
      last.is_disputed = true
      @last_change = :disputed_dose
    }
  } else {
    @last_change = :made_dose(PumpState { was_pump_on: @was_pump_on, restarted_at: @restarted_at })
    @doses.push(Dose {
      until,
      amount: amount + @mistimed,
      is_well_timed: @mistimed == 0,
      is_unmetered: @restarted_at is not none and @was_pump_on,
      // If nothing has come since the restart, it was only just now, however late the others are.
      uncounted_until: if @restarted_at == @latest_motion() { time } else { @restarted_at },
      left_on_until: if @was_pump_on { @restart_time(time) } else { none },
    })

    @was_pump_on = amount + @mistimed > 0
    (@mistimed, @restarted_at) = (0, none)
  }
}

// Adds the liquid of a reading whose time is wild.
pub fn Timeline.add_untimed_flow(edit self, amount: Microliters) {
  @mistimed += amount
  @last_change = :joined_mistimed

  // If nothing has come since a restart, it was only just now, and there's no telling when that is.
  if @restarted_at == @latest_motion() { @restarted_at = max_millis }
}

// Whether the last flow reading's liquid hasn't been put in a slice yet.
pub fn Timeline.is_last_flow_waiting(self) -> Bool {
  @last_change is not :made_dose(_) or not @doses.is_empty()
}

// Takes back the last flow reading, which brought this much liquid.
pub fn Timeline.drop_last_flow(edit self, amount: Microliters) {
  require @is_last_flow_waiting()
  claim @waiting() == (old self).waiting() - amount

  // Only the last dose can turn out to have been dry.
  claim every time: Int {
    if (old self).is_wet_at(time) {
      @is_wet_at(time) or (old self).is_wet_in(old @doses.size - 1, time)
    }
  }

  match replace(edit @last_change, :joined_mistimed) {
    :joined_mistimed => {}
    :disputed_dose => if edit @doses.last() is some(last) { last.is_disputed = false }
    :made_dose(before) => {
      @mistimed += (@doses.pop() else panic("it's waiting")).amount
      (@was_pump_on, @restarted_at) = (before.was_pump_on, before.restarted_at)
    }
  }

  @mistimed -= amount
}

pub fn Timeline.restart_meter(edit self) { @restarted_at = @latest_motion() }

// When the meter was restarted, if this is its first reading since. That allows for the other
// sensors being as late then as they are now.
fn Timeline.restart_time(self, time: Millis) -> Int? {
  min(time, (try @restarted_at) + max(time - @latest_motion(), 0))
}

// The latest time of a position, a heading or a height. With none, it's before any time.
fn Timeline.latest_motion(self) -> Int {
  max(@positions.latest_time(), max(@headings.latest_time(), @heights.latest_time()))
}

// The time up to which the meter's readings account for the liquid that landed.
fn Timeline.metered_until(self) -> Int? { @doses.last()?.until else @sliced_until }

// The time from which a restarted meter may have missed a dose's liquid, because it was silent
// while another sensor carried on. In a change of battery, they all stop and start together.
fn Timeline.uncounted_from(self, dose: Dose, from: Int) -> Int? {
  max_gap = @settings.max_gap_ms
  if dose.uncounted_until is none or dose.until - from <= max_gap { return none }

  overdue = from + max(max_gap - @settings.spray_delay_ms, 0)
  starts = [
    @positions.steady_from(overdue, max_gap),
    @headings.steady_from(overdue, max_gap),
    @heights.steady_from(overdue, max_gap),
  ]

  heard = try starts.filter_map(start => start).min()
  if heard <= overdue { return from }
  if @is_overdue(dose, heard) and dose.may_have_missed(heard) { heard } else { none }
}

// The time until which a dose's liquid may have landed with its meter dead, or `from` if it wasn't.
fn Timeline.dead_until(self, dose: Dose, from: Int) -> Int {
  until = (dose.left_on_until else return from) + @settings.spray_delay_ms

  // The pump only ran into the bucket, unless there's also liquid whose time isn't known.
  if dose.is_well_timed and @is_parked(from - 1, from) { return from }
  if until - from > @settings.max_gap_ms { until } else { from }
}

// Whether a dose's reading came too long after this time.
fn Timeline.is_overdue(self, dose: Dose, since: Int) -> Bool {
  dose.until - @settings.spray_delay_ms - since > @settings.max_gap_ms
}

// How long a moment waits for the readings on both sides of it.
fn Timeline.patience(self) -> Int { @settings.max_gap_ms + @settings.max_delay_ms }

// How far the flight has been heard. It goes by the sensor that's second furthest ahead, so one
// wild time can't hurry it, and two silent sensors can't stall it.
fn Timeline.heard_until(self) -> Int {
  [@positions.heard_at, @headings.heard_at, @heights.heard_at, @flow_heard_at].sorted()[2]
}

// How far the flight is known to have gone on. Two positions, headings or heights are enough.
fn Timeline.flown_until(self) -> Int {
  (max_gap, max_delay) = (@settings.max_gap_ms, @settings.max_delay_ms)
  max(
    max(@heard_until(), @positions.steady_until(max_gap, max_delay)),
    max(@headings.steady_until(max_gap, max_delay), @heights.steady_until(max_gap, max_delay)),
  )
}

// The time up to which no more readings are expected.
pub fn Timeline.settled_until(self) -> Int { @heard_until() - @patience() }

// The time up to which the map is due, if any one sensor is right. That's too little to record by,
// since its clock may be wrong.
pub fn Timeline.due_until(self) -> Int {
  is_meter_steady =
    @doses.last_items(2) is [first, second] and second.until - first.until <= @settings.max_gap_ms
  max(@flown_until(), if is_meter_steady { @flow_heard_at } else { 0 }) - @patience()
}

// Where the slices have stopped, if they're further behind than one dose could keep them.
pub fn Timeline.held_up_from(self) -> Int? {
  claim result is none or @sliced_until is none or result == @sliced_until

  from = try (@sliced_until else @start()?.from)
  if @due_until() - from > @settings.max_gap_ms { from } else { none }
}

// The slices from a time to the end of its dose, or to `limit` if that's sooner, and where they
// end. They have no liquid. After the last dose, the pump may have been on.
pub fn Timeline.preview(self, from: Int, limit: Int) -> (List<Slice>, Int) {
  claim are_in_order(result.0)
  claim every slice in result.0 { from <= slice.from and slice.to <= result.1 }
  claim if from < limit { from < result.1 }
  claim every slice in result.0 { @is_dry_if_parked(slice) }

  next = @doses.get(@doses.partition_point(dose => dose.until <= from))
  until = min(next?.until else limit, limit)
  is_unmetered = next is not some(dose) or dose.is_wet() or dose.is_unmetered
  (@slices_of(Dose { until, amount: 0, is_well_timed: false, is_unmetered }, from), until)
}

// Whether the meter has fallen silent while the other sensors carry on.
pub fn Timeline.is_meter_silent(self) -> Bool {
  until = @sliced_until else return false
  @doses.is_empty() and @settled_until() > until + @settings.max_gap_ms
}

// The last position, unless its time is too far beyond all the other readings.
fn Timeline.last_position(self) -> Sample<Point?>? {
  latest = @flown_until() + @patience()
  @positions.samples.last_where(sample => sample.time <= latest)
}

// Where the flight would end if it were ended now.
fn Timeline.flight_end(self) -> Int {
  claim every dose in @doses { dose.until - @settings.spray_delay_ms <= result }

  last_flow = (@metered_until() else 0) - @settings.spray_delay_ms
  max(@flown_until(), max(@last_position()?.time else 0, last_flow))
}

// Lets the slices run on past the last flow reading to the end of the flight, since an outage may
// end or begin there. As ever, one reading with a wild time can't move that end.
pub fn Timeline.end_flight(edit self) {
  claim every time: Int {
    if (old self).is_blind_at(time) { @is_blind_at(time) or (old self).would_end_parked(time) }
  }

  (max_gap, heard) = (@settings.max_gap_ms, @flown_until())
  @ended_at = @ended_at else @flight_end()

  // Positions that stop only just before the other readings have had no outage.
  last = @last_position() else return
  until = if heard - last.time > max_gap { heard } else { last.time }
  flow_ended = @metered_until() else 0
  if until > flow_ended {
    // The meter fell silent when it was last read, which is before that liquid landed.
    silence = until - (flow_ended - @settings.spray_delay_ms)
    was_pump_on = @was_pump_on or @mistimed > 0
    @doses.push(Dose {
      until,
      amount: 0,
      is_well_timed: @mistimed == 0,
      is_unmetered: was_pump_on or silence > max_gap,
      left_on_until: if was_pump_on { max(until, heard) } else { none },
    })
  }
}

// When a flight was first heard, and where its slices begin. Positions that start only just after
// the other readings have had no outage.
data Start { heard: Int, from: Int }

// It's only the flight's start until some of the flight has been sliced.
fn Timeline.start(self) -> Start? {
  times = @positions.first_times() + @headings.first_times() + @heights.first_times()
  heard = try times.sorted().get(1)
  position = @positions.samples.first()?.time
  from = if position is some(time) and time - heard <= @settings.max_gap_ms { time } else { heard }
  Start { heard, from }
}

// The flight's first dose has no start, so there's no telling where it fell. This dry one stands in
// for it, from the start of the flight, since an outage may end or begin there.
fn Timeline.lead_in(self, first: Dose) -> (Int, Dose)? {
  Start { heard, from } = try @start()
  if from >= first.until { return none }

  may_be_wet = first.is_wet() or first.is_unmetered or first.may_have_missed(heard)
  is_unmetered = may_be_wet and @is_overdue(first, heard)
  (from, Dose { until: first.until, amount: 0, is_well_timed: false, is_unmetered })
}

// Whether the span lies between two positions in a row that both have a fix, and are close in time.
spec fn had_fix(positions: [Sample<Point?>], from: Int, to: Int, max_gap: Int) -> Bool {
  any i in 1..positions.size {
    positions[i - 1].value is not none
      and positions[i].value is not none
      and positions[i - 1].time <= from
      and to <= positions[i].time
      and positions[i].time - positions[i - 1].time <= max_gap
  }
}

pub spec fn Timeline.may_place(self, slice: Slice) -> Bool {
  slice.spray is none or had_fix(@positions.samples, slice.from, slice.to, @settings.max_gap_ms)
}

// Whether the drone was parked in the millisecond from this time.
spec fn Timeline.was_parked(self, time: Int) -> Bool {
  is_between_low_heights(@heights.samples, time, @settings)
    or is_before_low_start(@heights.samples, time, @began_at, @settings)
    or (@ended_at is some(end) and is_after_low_end(@heights.samples, time, end, @settings))
}

pub spec fn Timeline.would_end_parked(self, time: Int) -> Bool {
  is_after_low_end(@heights.samples, time, @ended_at else @flight_end(), @settings)
}

// Whether a time is before the first height, which is low and close to the flight's start.
spec fn is_before_low_start(
  heights: [Sample<F64>],
  time: Int,
  start: Int,
  settings: Settings,
) -> Bool {
  settings.parked_height_m is some(limit)
    and heights.size > 0
    and heights[0].value <= limit
    and time < heights[0].time
    and heights[0].time - start <= settings.max_gap_ms
}

// Whether a time is from the last height on, which is low and close to the flight's end. One that's
// far beyond the end had a bad time, and doesn't count.
spec fn is_after_low_end(heights: [Sample<F64>], time: Int, end: Int, settings: Settings) -> Bool {
  latest = end + settings.max_gap_ms + settings.max_delay_ms
  settings.parked_height_m is some(limit) and any i, height in heights {
    height.value <= limit
      and height.time <= time
      and end - settings.max_gap_ms <= height.time <= latest
      and (i + 1 == heights.size or heights[i + 1].time > latest)
  }
}

// Whether the millisecond from this time lies between two heights in a row that are both at or
// below the parked height, and are close in time.
spec fn is_between_low_heights(heights: [Sample<F64>], time: Int, settings: Settings) -> Bool {
  settings.parked_height_m is some(limit) and any i in 1..heights.size {
    heights[i - 1].value <= limit
      and heights[i].value <= limit
      and heights[i - 1].time <= time < heights[i].time
      and heights[i].time - heights[i - 1].time <= settings.max_gap_ms
  }
}

// **Liquid that's pumped into the bucket never changes the map.**
pub spec fn Timeline.is_dry_if_parked(self, slice: Slice) -> Bool {
  slice.is_dry() or every time in slice.from..slice.to { not @was_parked(time) }
}

// Whether every dose that ends by this time has been sliced.
pub spec fn Timeline.has_sliced(self, time: Int) -> Bool {
  every dose in @doses { dose.until > time }
}

pub spec fn are_in_order(slices: [Slice]) -> Bool {
  every j, later in slices {
    later.from < later.to and every i in 0..j { slices[i].to <= later.from }
  }
}

// Removes the doses that end by `time`, and returns their slices in order.
pub fn Timeline.take_slices(edit self, time: Int) -> List<Slice> {
  // **An outage is never shown as covered.** No liquid is given a place during one.
  claim every slice in result { (old self).may_place(slice) }
  claim every slice in result { (old self).is_dry_if_parked(slice) }

  // Each blind moment is in a slice that says so, or is still to come.
  claim every moment: Int {
    if (old self).is_blind_at(moment) {
      (any slice in result { slice.is_blind_at(moment) }) or @is_blind_at(moment)
    }
  }

  claim @has_sliced(time)

  // The slices follow one another, and have no more liquid than was waiting.
  claim are_in_order(result)
  claim every slice in result {
    (old @sliced_until else slice.from) <= slice.from and @is_past(slice.to)
  }

  claim if old @sliced_until is some(from) { @is_past(from) }
  claim result.sum(slice => slice.amount) + @waiting() <= (old self).waiting()
  claim if old @sliced_until is not none {
    result.sum(slice => slice.amount) + @waiting() == (old self).waiting()
  }

  ready = @doses.partition_point(dose => dose.until <= time)
  var slices = List<Slice>(), sliced_until = @sliced_until
  for i in 0..ready {
    invariant sliced_until == if i == 0 { @sliced_until } else { @doses[i - 1].until }
    invariant every moment: Int {
      every j in 0..i {
        if @is_wet_in(j, moment)
            and not had_fix(@positions.samples, moment, moment + 1, @settings.max_gap_ms)
            and not @was_parked(moment) {
          any slice in slices { slice.is_blind_at(moment) }
        }
      }
    }

    invariant every slice in slices {
      (@sliced_until else slice.from) <= slice.from
        and sliced_until is some(until)
        and slice.to <= until
    }

    invariant slices.sum(slice => slice.amount) <= @doses[..i].sum(dose => dose.amount)
    invariant @sliced_until is none
      or slices.sum(slice => slice.amount) == @doses[..i].sum(dose => dose.amount)

    if sliced_until is some(from) {
      slices.append(@slices_of(@doses[i], from))
    } else if @lead_in(@doses[i]) is some((from, dose)) {
      slices.append(@slices_of(dose, from))
    }

    sliced_until = @doses[i].until
  }

  @doses.remove_range(0, ready)
  @sliced_until = sliced_until
  if @sliced_until is some(until) {
    @positions.forget_before(until)
    @headings.forget_before(until)

    // `dead_until` looks back at the last moment that was sliced.
    @heights.forget_before(until - 1)
  }

  slices
}

fn Timeline.slices_of(self, dose: Dose, from: Int) -> List<Slice> {
  claim result.sum(slice => slice.amount) == dose.amount
  claim every slice in result { @may_place(slice) }
  claim every slice in result { @is_dry_if_parked(slice) }

  claim are_in_order(result)
    and every slice in result { from <= slice.from and slice.to <= dose.until }

  claim if dose.is_wet() or dose.is_unmetered {
    every time in from..dose.until {
      had_fix(@positions.samples, time, time + 1, @settings.max_gap_ms)
        or @was_parked(time)
        or any slice in result { slice.is_blind_at(time) }
    }
  }

  var times: List<Int> = [from], durations = List<Size>(), now = from
  while now < dose.until {
    invariant times.size == durations.size + 1 and times[0] == from and times[durations.size] == now
    invariant every time in from..now {
      any i in 0..durations.size { times[i] <= time < times[i + 1] }
    }

    invariant every j, later in times {
      later <= max(from, dose.until) and every i in 0..j { times[i] < later }
    }

    invariant every i in 0..durations.size { @has_no_height_between(times[i], times[i + 1]) }

    next = @next_reading(now, dose.until)
    times.push(next)
    durations.push(next - now)
    now = next
  }

  // Over a longer time, the pump may have been on for any part of it.
  is_steady =
    dose.is_well_timed and not dose.is_disputed and dose.until - from <= @settings.max_gap_ms
  uncounted_from = @uncounted_from(dose, from) else dose.until
  dead_until = @dead_until(dose, from)
  amounts = split(dose.amount, durations)
  List.filled_by(amounts.size, i => {
    has_height = @heights.around(times[i], times[i + 1], @settings.max_gap_ms) is not none
    width_beside = @width_beside(times[i])
    is_flying = not @is_parked(times[i], times[i + 1])
    Slice {
      from: times[i],
      to: times[i + 1],
      amount: amounts[i],
      is_wet: is_flying and dose.is_wet(),
      is_unmetered: is_flying and (dose.is_unmetered or times[i] >= uncounted_from),
      is_meter_dead: is_flying and times[i] < dead_until,
      path: @path(times[i], times[i + 1]),
      fixes: (@fix_at(times[i]), @fix_at(times[i + 1])),
      spray: if is_steady { @spray(times[i], times[i + 1]) } else { none },
      likely_width: if has_height { width_beside } else { @settings.spray_width_m },
      width_beside,
    }
  })
}

spec fn Timeline.has_no_height_between(self, from: Int, to: Int) -> Bool {
  every sample in @heights.samples { sample.time <= from or to <= sample.time }
}

// The time of the first position, heading or height after `time`, or `limit` if that's sooner.
fn Timeline.next_reading(self, time: Int, limit: Int) -> Int {
  claim result <= limit and (time < result or limit <= time)
  claim @has_no_height_between(time, result)

  position = @positions.time_after(time) else limit
  heading = @headings.time_after(time) else limit
  height = @heights.time_after(time) else limit
  min(min(position, heading), min(height, limit))
}

// Two low heights with an outage between them don't count, since it could hide a whole flight.
fn Timeline.is_parked(self, from: Int, to: Int) -> Bool {
  claim if @has_no_height_between(from, to) {
    every time in from..to { result == @was_parked(time) }
  }

  limit = @settings.parked_height_m else return false
  max_gap = @settings.max_gap_ms
  is_between = @heights.around(from, to, max_gap) is some(heights)
    and heights.first.value <= limit
    and heights.second.value <= limit

  // The sensors never start or stop together, so the first and last heights stand for a little
  // more.
  is_at_start = @heights.samples.first() is some(first)
    and first.value <= limit
    and to <= first.time
    and first.time - @began_at <= max_gap
  is_at_end = @ended_at is some(end)
    and @heights.samples.last_where(sample => sample.time <= end + @patience()) is some(last)
    and last.value <= limit
    and last.time <= from
    and end - last.time <= max_gap
  is_between or is_at_start or is_at_end
}

fn Timeline.fix_at(self, time: Int) -> Point? { try @positions.value_at(time) }

fn Timeline.path(self, from: Int, to: Int) -> (Point, Point)? {
  claim result is none or had_fix(@positions.samples, from, to, @settings.max_gap_ms)

  fixes = try @positions.around(from, to, @settings.max_gap_ms)
  (first, second) = (try fixes.first.value, try fixes.second.value)
  seconds = F64(fixes.second.time - fixes.first.time) / 1000.0
  if (second - first).length() > @settings.max_speed_m_per_s * seconds { return none }
  (first.mix(second, fixes.fraction_at(from)), first.mix(second, fixes.fraction_at(to)))
}

fn Timeline.spray(self, from: Int, to: Int) -> (Pose, Pose)? {
  (start, end) = try @path(from, to)
  headings = try @headings.around(from, to, @settings.max_gap_ms)
  heights = try @heights.around(from, to, @settings.max_gap_ms)
  if max(heights.first.value, heights.second.value) > @settings.max_height_m { return none }

  turn = turn_between(headings.first.value, headings.second.value)
  climb = heights.second.value - heights.first.value
  poses = [(from, start), (to, end)].map(((time, at)) => Pose {
    at,
    heading: headings.first.value + turn * headings.fraction_at(time),
    width: @settings.width_at(heights.first.value + climb * heights.fraction_at(time)),
  })

  (poses[0], poses[1])
}

fn Timeline.width_beside(self, time: Int) -> F64 {
  var width = 0.0
  for height in @heights.values_beside(time) {
    width = max(width, @settings.width_at(min(height, @settings.max_height_m)))
  }

  width
}
