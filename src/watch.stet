// Watches for positioning outages, and keeps what limits the ground in reach of the current one.

import ./reach { Fix, Flow, Reach }
import ./settings { Settings }
import ./timeline { Slice }

pub type Watch {
  settings: Settings,
  // The end of the drone's latest known path in this flight. The other fields are about the time
  // since then.
  last_seen: Fix? = none,
  // Fixes that no path joins to the next. Any of them may be a jump.
  lone_fixes: List<Fix> = [],
  // The start and end of each slice in which liquid may have flowed, and the spray's greatest
  // width.
  wet_spans: List<(Int, Int)> = [],
  width: F64 = 0.0,
}

pub fn Watch.new(settings: Settings) -> Watch { Watch { settings } }

// Whether liquid may have flowed in a positioning outage that isn't over yet.
pub fn Watch.is_blind(self) -> Bool { not @wet_spans.is_empty() }

pub fn Watch.follow(edit self, slice: Slice) {
  if slice.path is some((_, to)) {
    @last_seen = Fix { time: slice.to, at: to }
    return
  }

  for (time, fix) in [(slice.from, slice.fixes.0), (slice.to, slice.fixes.1)] {
    if fix is some(at) and (@lone_fixes.last() else @last_seen)?.time != time {
      @lone_fixes.push(Fix { time, at })
    }
  }

  if slice.is_wet or slice.is_unmetered {
    @wet_spans.push((slice.from, slice.to))
    @width = max(@width, slice.likely_width)
  }
}

// All that's in reach of the first fix, however the outage goes on to end.
pub fn Watch.reach_so_far(self) -> Reach? {
  @reach(@last_seen else @lone_fixes.first(), none, @wet_spans)
}

// Ends the outage at the start of a known path, or with none, at the end of the flight.
pub fn Watch.end_outage(edit self, after: Fix?) -> List<Reach> {
  reaches = if @is_blind() { @reaches(after) } else { [] }
  self = Watch.new(@settings)
  reaches
}

// Lone fixes divide an outage into shorter ones, unless one of them jumps. They only take the place
// of the whole if the drone could have flown through them all, since a false one would hide where
// it really went.
fn Watch.reaches(self, after: Fix?) -> List<Reach> {
  var fixes: List<Fix?> = [@last_seen]
  for fix in @lone_fixes {
    if fix.time != after?.time { fixes.push(fix) }
  }

  fixes.push(after)
  speed = speed_through(fixes.filter_map(fix => fix))
  is_flyable = speed <= @settings.top_speed_m_per_s

  var found = List<Reach?>()
  if is_flyable or speed <= @settings.max_speed_m_per_s {
    for i in 1..fixes.size { found.push(@reach_between(fixes[i - 1], fixes[i])) }
  }

  if not is_flyable and @last_seen is none and after is none {
    for fix in [@lone_fixes.first(), @lone_fixes.last()] {
      found.push(@reach(fix, none, @wet_spans))
    }
  } else if not is_flyable {
    found.push(@reach(@last_seen, after, @wet_spans))
  }

  found.filter_map(reach => reach)
}

// A fix may be off by this many meters without making the drone seem faster than it is.
const jitter_m = 0.1

// The least speed that would take the drone through all these fixes on time.
fn speed_through(fixes: [Fix]) -> F64 {
  var speed = 0.0
  for i in 1..fixes.size {
    meters = (fixes[i].at - fixes[i - 1].at).length() - jitter_m
    speed = max(speed, meters * 1000.0 / F64(fixes[i].time - fixes[i - 1].time))
  }

  speed
}

fn Watch.reach_between(self, before: Fix?, after: Fix?) -> Reach? {
  start = @wet_spans.partition_point(((from, _)) => before is some(fix) and from < fix.time)
  end = @wet_spans.partition_point(((from, _)) => after is not some(fix) or from < fix.time)
  @reach(before, after, @wet_spans[start..end])
}

fn Watch.reach(self, before: Fix?, after: Fix?, wet_spans: [(Int, Int)]) -> Reach? {
  ((first, _), (_, last)) = (try wet_spans.first(), try wet_spans.last())
  flow = Flow { first, last, width: @width }
  Reach { before, after, flow, top_speed: @settings.top_speed_m_per_s }
}
