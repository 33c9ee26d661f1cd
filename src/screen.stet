// Keeps wild times out of a flight's timeline. A reading that's far in time from all the others is
// held until a later one shows whether the flight has moved there, or has carried on without it.

import ./ledger { Microliters }
import ./timeline { Reading, Timeline }
import ./track { Millis }

// A time that's further than this from all the others of its flight is wild.
const wild_ms = 30 * 60 * 1000

// A restart of the meter keeps its place among the readings, so it's held with them.
pub type Event = reading(Millis, Reading) | restart

fn Event.is_flow(self) -> Bool { self is :reading(_, :flow(_)) }

fn Event.amount(self) -> Microliters {
  if self is :reading(_, :flow(amount)) { amount } else { 0 }
}

pub type Screen {
  // The flight's first and last times, not counting any that has no other near it.
  span: (Millis, Millis)? = none,
  lone_times: List<Millis> = [],
  held: List<Event> = [],
}

pub fn Screen.new() -> Screen { Screen {} }

// The liquid in the readings that are held.
pub spec fn Screen.waiting(self) -> Int { @held.sum(event => event.amount()) }

pub fn Screen.holds_flow(self) -> Bool { @held.any(event => event.is_flow()) }

fn Screen.is_near_span(self, time: Millis) -> Bool {
  @span is some((first, last)) and first - wild_ms <= time <= last + wild_ms
}

// Whether a reading with this time would go straight to the timeline.
pub fn Screen.lets_through(self, time: Millis) -> Bool { @held.is_empty() and @is_near_span(time) }

pub fn Screen.push(edit self, edit timeline: Timeline, time: Millis, reading: Reading) {
  // **No liquid is lost or invented.**
  spec amount = if reading is :flow(gain) { gain } else { 0 }
  claim @waiting() + timeline.waiting() == (old self).waiting() + (old timeline).waiting() + amount
  claim timeline.sliced_until == (old timeline).sliced_until
  claim if reading is not :flow(_) and not (old self).holds_flow() {
    timeline.has_doses_of(old timeline)
  }

  claim if reading is :flow(_) and (old self).lets_through(time) {
    timeline.follows_flow(old timeline, time, amount)
  }

  if @lets_through(time) {
    @admit(edit timeline, time, reading)
    return
  }

  @held.push(:reading(time, reading))
  if @is_near_span(time) or @lone_times.any(other => 0 < (other - time).abs() <= wild_ms) {
    @stretch_to(time)
    @release(edit timeline)
  } else {
    @lone_times.push_unique(time)
  }
}

pub fn Screen.restart_meter(edit self, edit timeline: Timeline) {
  if @held.is_empty() { timeline.restart_meter() } else { @held.push(:restart) }
}

// Takes back the last flow reading, which brought this much liquid.
pub fn Screen.drop_last_flow(edit self, edit timeline: Timeline, amount: Microliters) {
  claim @waiting() + timeline.waiting() == (old self).waiting() + (old timeline).waiting() - amount

  if @held.find_last_where(event => event.is_flow()) is some(at) {
    if @held[at].amount() != amount { panic("it's the reading that came last") }
    _ = @held.remove(at)
  } else {
    timeline.drop_last_flow(amount)
  }
}

// Starts afresh. What's still held has a wild time, so the timeline only gets its liquid.
pub fn Screen.end_flight(edit self, edit timeline: Timeline) {
  timeline.add_untimed_flow(@held.sum(event => event.amount()))
  self = Screen.new()
}

// Gives the timeline what's held. Of a reading whose time is still wild, it only gets the liquid.
fn Screen.release(edit self, edit timeline: Timeline) {
  claim @held.is_empty() and timeline.waiting() == (old self).waiting() + (old timeline).waiting()
  claim timeline.sliced_until == (old timeline).sliced_until
  claim if not (old self).holds_flow() { timeline.has_doses_of(old timeline) }

  events = replace(edit @held, [])
  for i, event in events {
    invariant timeline.waiting()
      == (old timeline).waiting() + events[..i].sum(each => each.amount())

    match event {
      :restart => timeline.restart_meter()
      :reading(time, reading) if @is_near_span(time) => @admit(edit timeline, time, reading)
      :reading(_, :flow(amount)) => timeline.add_untimed_flow(amount)
      :reading(_, _) => {}
    }
  }
}

fn Screen.admit(edit self, edit timeline: Timeline, time: Millis, reading: Reading) {
  @stretch_to(time)
  timeline.add(time, reading)
}

fn Screen.stretch_to(edit self, time: Millis) {
  (first, last) = @span else (time, time)
  @span = (min(first, time), max(last, time))
}
