// Turns the meter's readings into doses, and works out when it may have missed liquid, because it
// was silent or has been restarted.

part of timeline

// An accepted flow reading's time, and what the meter had gained by then.
pub data Gain { time: Millis, amount: Microliters }

// The liquid that flowed from the previous dose's time until this one's.
data Dose {
  until: Int,
  amount: Microliters,
  is_well_timed: Bool,
  is_unmetered: Bool = false,
  // Whether a later reading put liquid before its end. Either of their times may be the bad one.
  is_disputed: Bool = false,
  // If the meter was restarted, it may have missed liquid that passed it until then.
  restart: Restart? = none,
  // If the pump was on at the reading before, when the meter was restarted or the flight ended.
  left_on_until: Int? = none,
}

fn Dose.is_wet(self) -> Bool { @amount > 0 or @is_disputed }

fn Dose.may_have_missed(self, time: Int) -> Bool {
  match @restart {
    none | some(:before_motion) => false
    some(:at(restarted)) => time <= restarted
    some(:untimed) => true
  }
}

// When the meter was restarted. A restart has no time of its own, so it goes by the latest
// position, heading or height. It's untimed if it came just before a total whose time is wild.
type Restart = before_motion | at(Int) | untimed

// What a flow reading changed, apart from bringing its liquid. `made_dose` has the state before it.
type Change = joined_mistimed | disputed_dose | made_dose(MeterState)

// Whether the last dose had liquid, and any restart since then.
data MeterState { was_pump_on: Bool = false, restart: Restart? = none }

// The liquid that hasn't been put in a slice yet.
pub spec fn Timeline.waiting(self) -> Int { @mistimed + @doses.sum(dose => dose.amount) }

pub fn Timeline.holds_liquid(self) -> Bool { @mistimed > 0 or @doses.any(dose => dose.amount > 0) }

// Whether the flow readings say that liquid may have landed in the millisecond from this time, in
// the part of the flight that hasn't been sliced yet.
pub spec fn Timeline.is_wet_at(self, time: Int) -> Bool {
  any i in 0..@doses.size { @is_wet_in(i, time) }
}

spec fn Timeline.is_wet_in(self, i: Int, time: Int) -> Bool {
  if not (0 <= i < @doses.size) { return false }
  dose = @doses[i]
  from = (if i == 0 { @sliced_until } else { @doses[i - 1].until }) else return false
  from <= time < dose.until and (dose.amount > 0 or dose.is_disputed or dose.is_unmetered)
}

pub spec fn Timeline.has_doses_of(self, other: Timeline) -> Bool { identical(@doses, other.doses) }

// The time up to which the meter accounts for the liquid, after the first `count` of these.
spec fn Timeline.metered_after(self, gains: [Gain], count: Int) -> Int? {
  last = gains.get(count - 1) else return @metered_until()
  last.time + @settings.spray_delay_ms
}

// Whether it has taken in these flow readings. If they were in order, the liquid of each landed
// since the last one's did, and no wet moment is forgotten.
pub spec fn Timeline.follows_flows(self, earlier: Timeline, gains: [Gain]) -> Bool {
  delay = earlier.settings.spray_delay_ms
  are_in_order = every i, gain in gains {
    earlier.metered_after(gains, i) is not some(from) or from < gain.time + delay
  }

  not are_in_order
    or (@metered_until() == earlier.metered_after(gains, gains.size)
      and (every moment: Int {
        if earlier.is_wet_at(moment) { @is_wet_at(moment) }
      })
      and every i, gain in gains {
        if gain.amount > 0 and earlier.metered_after(gains, i) is some(from) {
          every moment in from..gain.time + delay { @is_wet_at(moment) }
        }
      })
}

// Adds the liquid that has passed the meter since its last reading.
fn Timeline.add_flow(edit self, time: Millis, amount: Microliters) {
  claim @waiting() == (old self).waiting() + amount
  claim @follows_flows(old self, [Gain { time, amount }])

  @flow_heard_at = time
  @last_change = :joined_mistimed
  until = time + @settings.spray_delay_ms
  if @is_past(until) {
    @mistimed += amount
    return
  }

  // A dose that's this far ahead had a bad time, and would hold up all that come after it. The
  // other sensors have a say, since it may be this reading whose time is bad.
  latest = max(time, @heard_until()) + @settings.spray_delay_ms + @patience()
  while @doses.last() is some(last) and last.until > latest {
    @mistimed += last.amount
    @meter.restart = @meter.restart else last.restart
    if last.left_on_until is not none { @meter.was_pump_on = true }
    _ = @doses.pop()
  }

  if edit @doses.last() is some(last) and last.until >= until {
    @mistimed += amount
    if amount > 0 and last.until > until and not last.is_disputed {
      last.is_disputed = true
      @last_change = :disputed_dose
    }
  } else {
    @last_change = :made_dose(@meter)
    @doses.push(Dose {
      until,
      amount: amount + @mistimed,
      is_well_timed: @mistimed == 0,
      is_unmetered: @meter.restart is not none and @meter.was_pump_on,
      restart: if @is_just_restarted() { :at(time) } else { @meter.restart },
      left_on_until: if @meter.was_pump_on { @restart_time(time) } else { none },
    })

    @meter = MeterState { was_pump_on: amount + @mistimed > 0 }
    @mistimed = 0
  }
}

// Adds the liquid of a reading whose time is wild.
pub fn Timeline.add_untimed_flow(edit self, amount: Microliters) {
  @mistimed += amount
  @last_change = :joined_mistimed
  if @is_just_restarted() { @meter.restart = :untimed }
}

// Whether the last flow reading's liquid hasn't been put in a slice yet.
pub fn Timeline.is_last_flow_waiting(self) -> Bool {
  @last_change is not :made_dose(_) or not @doses.is_empty()
}

// Takes back the last flow reading, which brought this much liquid.
pub fn Timeline.drop_last_flow(edit self, amount: Microliters) {
  require @is_last_flow_waiting()
  claim @waiting() == (old self).waiting() - amount

  // Only the last dose can turn out to have been dry.
  claim every time: Int {
    if (old self).is_wet_at(time) {
      @is_wet_at(time) or (old self).is_wet_in(old @doses.size - 1, time)
    }
  }

  match replace(edit @last_change, :joined_mistimed) {
    :joined_mistimed => {}
    :disputed_dose => if edit @doses.last() is some(last) { last.is_disputed = false }
    :made_dose(before) => {
      @mistimed += (@doses.pop() else panic("it's waiting")).amount
      @meter = before
    }
  }

  @mistimed -= amount
}

pub fn Timeline.restart_meter(edit self) { @meter.restart = @restart_now() }

fn Timeline.restart_now(self) -> Restart {
  if @latest_motion() is some(time) { :at(time) } else { :before_motion }
}

// If nothing has come since a restart, it was only just now, however late the other sensors are.
fn Timeline.is_just_restarted(self) -> Bool {
  @meter.restart is some(restart) and restart == @restart_now()
}

// When the meter was restarted, if this is its first reading since. That allows for the other
// sensors being as late then as they are now.
fn Timeline.restart_time(self, time: Millis) -> Int? {
  restarted = match try @meter.restart {
    // That's before any time that a reading can have.
    :before_motion => clock_start - 1
    :at(restarted) => restarted
    :untimed => return time
  }

  lag = max(time - (@latest_motion() else return time), 0)
  min(time, restarted + lag)
}

// The latest time of a position, a heading or a height.
fn Timeline.latest_motion(self) -> Int? {
  later(@positions.latest_time(), later(@headings.latest_time(), @heights.latest_time()))
}

// The time up to which the meter's readings account for the liquid that landed.
fn Timeline.metered_until(self) -> Int? { @doses.last()?.until else @sliced_until }

// Whether the meter has fallen silent while the other sensors carry on.
pub fn Timeline.is_meter_silent(self) -> Bool {
  until = @sliced_until else return false
  @doses.is_empty() and @settled_until() > until + @settings.max_gap_ms
}

// The time from which a restarted meter may have missed a dose's liquid, because it was silent
// while another sensor carried on. In a change of battery, they all stop and start together.
fn Timeline.uncounted_from(self, dose: Dose, from: Int) -> Int? {
  max_gap = @settings.max_gap_ms
  if dose.restart is none or dose.until - from <= max_gap { return none }

  overdue = from + max(max_gap - @settings.spray_delay_ms, 0)
  starts = [
    @positions.steady_from(overdue, max_gap),
    @headings.steady_from(overdue, max_gap),
    @heights.steady_from(overdue, max_gap),
  ]

  heard = try starts.filter_map(start => start).min()
  if heard <= overdue { return from }
  if @is_overdue(dose, heard) and dose.may_have_missed(heard) { heard } else { none }
}

// The time until which a dose's liquid may have landed with its meter dead, or `from` if it wasn't.
fn Timeline.dead_until(self, dose: Dose, from: Int) -> Int {
  until = (dose.left_on_until else return from) + @settings.spray_delay_ms

  // The pump only ran into the bucket, unless there's also liquid whose time isn't known.
  if dose.is_well_timed and @is_parked(from - 1, from) { return from }
  if until - from > @settings.max_gap_ms { until } else { from }
}

// Whether a dose's reading came too long after this time.
fn Timeline.is_overdue(self, dose: Dose, since: Int) -> Bool {
  dose.until - @settings.spray_delay_ms - since > @settings.max_gap_ms
}
