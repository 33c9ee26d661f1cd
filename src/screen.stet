// Keeps wild times out of a flight's timeline. A reading that's far in time from all the others is
// held until a later one shows whether the flight has moved there, or has carried on without it.

import ./ledger { Microliters }
import ./timeline { Gain, Reading, Timeline }
import ./track { Millis }

// A time that's further than this from all the others of its flight is wild.
const wild_ms = 30 * 60 * 1000

// A restart of the meter keeps its place among the readings, so it's held with them.
pub type Event = reading(Millis, Reading) | restart

fn Event.is_flow(self) -> Bool { self is :reading(_, :flow(_)) }

fn Event.amount(self) -> Microliters {
  if self is :reading(_, :flow(amount)) { amount } else { 0 }
}

spec fn Event.gain(self) -> Gain? {
  if self is :reading(time, :flow(amount)) { Gain { time, amount } } else { none }
}

spec fn gains_in(events: [Event]) -> [Gain] { events.filter_map(event => event.gain()) }

// A flight's first and last times, not counting any that has no other near it.
type Span = (Millis, Millis)?

fn is_near(span: Span, time: Millis) -> Bool {
  span is some((first, last)) and first - wild_ms <= time <= last + wild_ms
}

fn stretched(span: Span, time: Millis) -> Span {
  (first, last) = span else (time, time)
  (min(first, time), max(last, time))
}

pub type Screen {
  span: Span = none,
  lone_times: List<Millis> = [],
  held: List<Event> = [],
  // The times of all the flight's readings.
  heard: ProofOnly<List<Millis>> = proof_only([]),
}
  claim every time in @heard {
    @lone_times.has(time) or (@span is some((first, last)) and first <= time <= last)
  }
  // A reading is only held while its time is wild.
  claim every event in @held {
    if event is :reading(time, _) { @is_lone(time) and @lone_times.has(time) and @is_wild(time) }
  }

pub fn Screen.new() -> Screen { Screen {} }

// The liquid in the readings that are held.
pub spec fn Screen.waiting(self) -> Int { @held.sum(event => event.amount()) }

pub fn Screen.holds_liquid(self) -> Bool { @held.any(event => event.amount() > 0) }

pub fn Screen.holds_flow(self) -> Bool { @held.any(event => event.is_flow()) }

pub spec fn Screen.held_gains(self) -> [Gain] { gains_in(@held) }

spec fn Screen.is_wild(self, time: Millis) -> Bool {
  every other in @heard { other == time or (other - time).abs() > wild_ms }
}

// Whether a reading with this time has to be held.
fn Screen.is_lone(self, time: Millis) -> Bool {
  not is_near(@span, time) and not @lone_times.any(other => 0 < (other - time).abs() <= wild_ms)
}

// The flow readings that are held, and then a new reading's gain if it has one.
spec fn Screen.gains_with(self, gain: Gain?) -> [Gain] {
  if gain is some(last) { @held_gains() + [last] } else { @held_gains() }
}

// Those of them that go to the timeline with their times, when a reading comes with this time.
pub spec fn Screen.gains_due(self, time: Millis, gain: Gain?) -> [Gain] {
  if @is_lone(time) { return [] }
  @gains_with(gain).filter(each => is_near(stretched(@span, time), each.time))
}

// Whether each of those flow readings is due, unless its time is wild even after the new reading.
pub spec fn Screen.has_heard(self, earlier: Screen, time: Millis, gain: Gain?) -> Bool {
  @heard == earlier.heard + [time]
    and @held_gains() == (if earlier.is_lone(time) { earlier.gains_with(gain) } else { [] })
    and every each in earlier.gains_with(gain) {
      @is_wild(each.time) or earlier.gains_due(time, gain).has(each)
    }
}

pub fn Screen.push(edit self, edit timeline: Timeline, time: Millis, reading: Reading) {
  // **No liquid is lost or invented.**
  spec event = Event.reading(time, reading)
  claim @waiting() + timeline.waiting()
    == (old self).waiting() + (old timeline).waiting() + event.amount()
  claim timeline.sliced_until == (old timeline).sliced_until
  claim if reading is not :flow(_) and not (old self).holds_flow() {
    timeline.has_doses_of(old timeline)
  }

  claim @has_heard(old self, time, event.gain())
  claim timeline.follows_flows(old timeline, (old self).gains_due(time, event.gain()))

  is_lone = @is_lone(time)
  @held.push(:reading(time, reading))
  if is_lone {
    @lone_times.push_unique(time)
  } else {
    @span = release(edit timeline, @held, stretched(@span, time))
    @held.clear()
  }

  @heard = proof_only(@heard + [time])
}

pub fn Screen.restart_meter(edit self, edit timeline: Timeline) {
  if @held.is_empty() { timeline.restart_meter() } else { @held.push(:restart) }
}

// Takes back the last flow reading, which brought this much liquid.
pub fn Screen.drop_last_flow(edit self, edit timeline: Timeline, amount: Microliters) {
  claim @waiting() + timeline.waiting() == (old self).waiting() + (old timeline).waiting() - amount

  if @held.find_last_where(event => event.is_flow()) is some(at) {
    if @held[at].amount() != amount { panic("it's the reading that came last") }
    _ = @held.remove(at)
  } else {
    timeline.drop_last_flow(amount)
  }
}

// Starts afresh. What's still held has a wild time, so the timeline only gets its liquid.
pub fn Screen.end_flight(edit self, edit timeline: Timeline) {
  timeline.add_untimed_flow(@held.sum(event => event.amount()))
  self = Screen.new()
}

// Gives the timeline some events, and returns the span with their times. Of a reading whose time is
// still wild, it only gets the liquid.
fn release(edit timeline: Timeline, events: [Event], span: Span) -> Span {
  claim timeline.waiting() == (old timeline).waiting() + events.sum(event => event.amount())
  claim timeline.sliced_until == (old timeline).sliced_until
  claim if not events.any(event => event.is_flow()) { timeline.has_doses_of(old timeline) }
  claim timeline.follows_flows(
    old timeline,
    gains_in(events).filter(gain => is_near(span, gain.time)),
  )
  claim if span is some((first, last)) {
    result is some((from, to)) and from <= first and last <= to
  }

  var wider = span
  for i, event in events {
    invariant timeline.waiting()
      == (old timeline).waiting() + events[..i].sum(each => each.amount())
    invariant timeline.follows_flows(
      old timeline,
      gains_in(events[..i]).filter(gain => is_near(span, gain.time)),
    )

    match event {
      :restart => timeline.restart_meter()
      :reading(time, reading) if is_near(span, time) => {
        wider = stretched(wider, time)
        timeline.add(time, reading)
      }
      :reading(_, :flow(amount)) => timeline.add_untimed_flow(amount)
      :reading(_, _) => {}
    }
  }

  wider
}
