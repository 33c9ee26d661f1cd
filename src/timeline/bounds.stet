// Where a flight starts, how far it has got, and where it ends. The sensors never start or stop
// together, and any one reading's time may be wrong, so each question has several answers.
//
// Where it starts:
//   first_reading_at  Its earliest reading of any kind. A low first height stands back to here.
//   heard_from        Its second earliest position, heading or height, so a wrong time can't move
//                     it. A meter that starts late has been silent since then.
//   slices_from       The same, or its first position if that's close. The slices begin here.
//
// How far it has got:
//   heard_until       The time that two sensors have reached.
//   flown_until       The same, or that of any one sensor but the meter, if it's read steadily.
//   settled_until     `heard_until`, less the wait for late readings. The record goes up to here.
//   due_until         `flown_until` or a steady meter's time, less that wait. If the record is held
//                     up, outages are looked for up to here.
//
// Where it ends:
//   flight_end        The latest of `flown_until`, its last position and its last total. Ending it
//                     keeps that as `ended_at`, and a low last height stands on to there.

part of timeline

const clock_start = 0

fn later(a: Int?, b: Int?) -> Int? { max(a else return b, b else return a) }

// A time that isn't known is none. Until a reading says more, a flight has only got as far as the
// start of its clock.
fn reached(time: Int?) -> Int { time else clock_start }

// It's only the flight's start until some of the flight has been sliced.
fn Timeline.heard_from(self) -> Int? {
  (@positions.first_times() + @headings.first_times() + @heights.first_times()).sorted().get(1)
}

// Positions that start only just after the other readings have had no outage.
fn Timeline.slices_from(self) -> Int? {
  heard = try @heard_from()
  position = @positions.samples.first()?.time
  if position is some(time) and time - heard <= @settings.max_gap_ms { time } else { heard }
}

// The flight's first dose has no start, so there's no telling where it fell. This dry one stands in
// for it, from the start of the flight, since an outage may end or begin there.
fn Timeline.lead_in(self, first: Dose) -> (Int, Dose)? {
  (heard, from) = (try @heard_from(), try @slices_from())
  if from >= first.until { return none }

  may_be_wet = first.is_wet() or first.is_unmetered or first.may_have_missed(heard)
  is_unmetered = may_be_wet and @is_overdue(first, heard)
  (from, Dose { until: first.until, amount: 0, is_well_timed: false, is_unmetered })
}

// How long a moment waits for the readings on both sides of it.
fn Timeline.patience(self) -> Int { @settings.max_gap_ms + @settings.max_delay_ms }

// How far the flight has been heard. It goes by the sensor that's second furthest ahead, so one
// wild time can't hurry it, and two silent sensors can't stall it.
fn Timeline.heard_until(self) -> Int {
  var times = [
    reached(@positions.heard_at),
    reached(@headings.heard_at),
    reached(@heights.heard_at),
    reached(@flow_heard_at),
  ]

  // Each poll comes here several times, so it's sorted in place, without making a list.
  times.sort()
  times[2]
}

// How far the flight is known to have gone on. Two positions, headings or heights are enough.
fn Timeline.flown_until(self) -> Int {
  (max_gap, max_delay) = (@settings.max_gap_ms, @settings.max_delay_ms)
  steady = later(
    @positions.steady_until(max_gap, max_delay),
    later(@headings.steady_until(max_gap, max_delay), @heights.steady_until(max_gap, max_delay)),
  )

  max(@heard_until(), reached(steady))
}

// The time up to which no more readings are expected.
pub fn Timeline.settled_until(self) -> Int { @heard_until() - @patience() }

// The time up to which the map is due, if any one sensor is right. That's too little to record by,
// since its clock may be wrong.
pub fn Timeline.due_until(self) -> Int {
  is_meter_steady =
    @doses.last_items(2) is [first, second] and second.until - first.until <= @settings.max_gap_ms
  metered = if is_meter_steady { @flow_heard_at } else { none }
  max(@flown_until(), reached(metered)) - @patience()
}

// Where the slices have stopped, if they're further behind than one dose could keep them.
pub fn Timeline.held_up_from(self) -> Int? {
  claim result is none or @sliced_until is none or result == @sliced_until

  from = try (@sliced_until else @slices_from())
  if @due_until() - from > @settings.max_gap_ms { from } else { none }
}

// The last position, unless its time is too far beyond all the other readings.
fn Timeline.last_position(self) -> Sample<Point?>? {
  latest = @flown_until() + @patience()
  @positions.samples.last_where(sample => sample.time <= latest)
}

// Where the flight would end if it were ended now.
fn Timeline.flight_end(self) -> Int {
  claim every dose in @doses { dose.until - @settings.spray_delay_ms <= result }

  last_flow = reached(@metered_until()) - @settings.spray_delay_ms
  max(@flown_until(), max(reached(@last_position()?.time), last_flow))
}

// Lets the slices run on past the last flow reading to the end of the flight, since an outage may
// end or begin there. As ever, one reading with a wild time can't move that end.
pub fn Timeline.end_flight(edit self) {
  claim every time: Int {
    if (old self).is_blind_at(time) { @is_blind_at(time) or (old self).would_end_parked(time) }
  }

  (max_gap, heard) = (@settings.max_gap_ms, @flown_until())
  @ended_at = @ended_at else @flight_end()

  // Positions that stop only just before the other readings have had no outage.
  last = @last_position() else return
  until = if heard - last.time > max_gap { heard } else { last.time }
  flow_ended = reached(@metered_until())
  if until > flow_ended {
    // The meter fell silent when it was last read, which is before that liquid landed.
    silence = until - (flow_ended - @settings.spray_delay_ms)
    was_pump_on = @meter.was_pump_on or @mistimed > 0
    @doses.push(Dose {
      until,
      amount: 0,
      is_well_timed: @mistimed == 0,
      is_unmetered: was_pump_on or silence > max_gap,
      left_on_until: if was_pump_on { max(until, heard) } else { none },
    })
  }
}
