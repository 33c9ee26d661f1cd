// Keeps wild times out of a flight's timeline. A reading that's far in time from all the others is
// held until a later one shows whether the flight has moved there, or has carried on without it.

import ./ledger { Microliters }
import ./timeline { Reading, Timeline }
import ./track { Millis }

// A time that's further than this from all the others of its flight is wild.
const wild_ms = 30 * 60 * 1000

// A restart of the meter keeps its place among the readings, so it's held with them.
pub type Event = reading(Millis, Reading) | restart

fn Event.gain(self) -> Microliters? {
  if self is :reading(_, :flow(amount)) { amount } else { none }
}

pub type Screen {
  // The flight's first and last times, not counting any that has no other near it.
  span: (Int, Int)? = none,
  lone_times: List<Millis> = [],
  held: List<Event> = [],
}

pub fn Screen.new() -> Screen { Screen {} }

// The liquid in the readings that are held.
pub spec fn Screen.waiting(self) -> Int { @held.sum(event => event.gain() else 0) }

pub fn Screen.holds_flow(self) -> Bool { @held.any(event => event.gain() is not none) }

fn Screen.is_near_span(self, time: Millis) -> Bool {
  @span is some((first, last)) and first - wild_ms <= time <= last + wild_ms
}

// Whether a reading with this time would go straight to the timeline.
pub fn Screen.lets_through(self, time: Millis) -> Bool { @held.is_empty() and @is_near_span(time) }

pub fn Screen.push(edit self, edit timeline: Timeline, time: Millis, reading: Reading) {
  if @lets_through(time) {
    @admit(edit timeline, time, reading)
    return
  }

  @held.push(:reading(time, reading))
  if @is_near_span(time) or @lone_times.any(other => 0 < (other - time).abs() <= wild_ms) {
    @stretch_to(time)
    @release(edit timeline)
  } else {
    @lone_times.push_unique(time)
  }
}

pub fn Screen.restart_meter(edit self, edit timeline: Timeline) {
  if @held.is_empty() { timeline.restart_meter() } else { @held.push(:restart) }
}

// Takes back the last flow reading, which brought this much liquid.
pub fn Screen.drop_last_flow(edit self, edit timeline: Timeline, amount: Microliters) {
  if @held.find_last_where(event => event.gain() is not none) is some(at) {
    if @held[at].gain() != amount { panic("it's the reading that came last") }
    _ = @held.remove(at)
  } else {
    timeline.drop_last_flow(amount)
  }
}

// Gives the timeline what's held. Of a reading whose time is still wild, it only gets the liquid.
pub fn Screen.release(edit self, edit timeline: Timeline) {
  for event in replace(edit @held, []) {
    match event {
      :restart => timeline.restart_meter()
      :reading(time, reading) if @is_near_span(time) => @admit(edit timeline, time, reading)
      :reading(_, :flow(amount)) => timeline.add_untimed_flow(amount)
      :reading(_, _) => {}
    }
  }
}

fn Screen.admit(edit self, edit timeline: Timeline, time: Millis, reading: Reading) {
  @stretch_to(time)
  timeline.add(time, reading)
}

fn Screen.stretch_to(edit self, time: Millis) {
  (first, last) = @span else (time, time)
  @span = (min(first, time), max(last, time))
}
