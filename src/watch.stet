// Watches for positioning outages, and keeps what limits the ground in reach of the current one.

import ./reach { Fix, Flow, Reach }
import ./timeline { Slice }

pub type Watch {
  top_speed: F64,
  // The drone's latest known position in this flight.
  last_seen: Fix? = none,
  // The liquid that has flowed since then.
  flow: Flow? = none,
}

pub fn Watch.new(top_speed: F64) -> Watch { Watch { top_speed } }

// Whether liquid has flowed in a positioning outage that isn't over yet.
pub fn Watch.is_blind(self) -> Bool { @flow is not none }

pub fn Watch.follow(edit self, slice: Slice) {
  if slice.path is some((_, to)) {
    @last_seen = Fix { time: slice.to, at: to }
  } else if slice.is_wet {
    @flow = Flow {
      first: @flow?.first else slice.from,
      last: slice.to,
      width: max(slice.likely_width, @flow?.width else 0.0),
    }
  }
}

// What's in reach if the fix never comes back.
pub fn Watch.reach_so_far(self) -> Reach? {
  Reach { before: @last_seen, after: none, flow: try @flow, top_speed: @top_speed }
}

// Ends the outage at the start of a known path, or with none, at the end of the flight.
pub fn Watch.end_outage(edit self, after: Fix?) -> Reach? {
  before = @last_seen.take()
  Reach { before, after, flow: try @flow.take(), top_speed: @top_speed }
}
