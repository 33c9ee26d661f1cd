// Watches for positioning outages, and keeps what limits the ground in reach of the current one.

import ./reach { Fix, Flow, Reach, speed_through }
import ./settings { Settings }
import ./timeline { Slice }

pub type Watch {
  settings: Settings,
  // The end of the drone's latest known path in this flight. The other fields are about the time
  // since then.
  last_seen: Fix? = none,
  // Fixes that no path joins to the next. Any of them may be a jump.
  lone_fixes: List<Fix> = [],
  // Whether the receiver has given a place that was out of the drone's reach.
  has_false_fix: Bool = false,
  // The start and end of each slice in which liquid may have flowed, and the spray's greatest
  // width.
  wet_spans: List<(Int, Int)> = [],
  width: F64 = 0.0,
}
  claim every j, later in @wet_spans {
    later.0 < later.1 and every i in 0..j { @wet_spans[i].1 <= later.0 }
  }

  claim if @last_seen is some(fix) {
    every span in @wet_spans { fix.time <= span.0 }
  }

// Whether liquid may have landed in the millisecond from this time, in the current outage.
pub spec fn Watch.is_blind_at(self, time: Int) -> Bool {
  any span in @wet_spans { span.0 <= time < span.1 }
}

// Whether all that it has followed was over by this time. With none, it has followed nothing.
pub spec fn Watch.ends_by(self, time: Int?) -> Bool {
  if time is some(end) {
    (@last_seen?.time else end) <= end and every span in @wet_spans { span.1 <= end }
  } else {
    @last_seen is none and @wet_spans.is_empty()
  }
}

pub spec fn Watch.is_new(self) -> Bool { identical(self, Watch.new(@settings)) }

pub fn Watch.new(settings: Settings) -> Watch { Watch { settings } }

// Whether liquid may have flowed in a positioning outage that isn't over yet.
pub fn Watch.is_blind(self) -> Bool { not @wet_spans.is_empty() }

pub fn Watch.follow(edit self, slice: Slice) {
  proved require slice.from < slice.to and @ends_by(slice.from)
  proved require slice.path is none or not @is_blind()
  claim @ends_by(slice.to)
  claim every time: Int {
    @is_blind_at(time) == ((old self).is_blind_at(time) or slice.is_blind_at(time))
  }

  if slice.path is some((_, to)) {
    @last_seen = Fix { time: slice.to, at: to }
    return
  }

  if slice.has_false_fix { @has_false_fix = true }
  for (time, fix) in [(slice.from, slice.fixes.0), (slice.to, slice.fixes.1)] {
    if fix is some(at) and (@lone_fixes.last() else @last_seen)?.time != time {
      @lone_fixes.push(Fix { time, at })
    }
  }

  if slice.is_wet or slice.is_unmetered {
    @wet_spans.push((slice.from, slice.to))
    @width = max(@width, max(slice.likely_width, slice.width_beside))
  }
}

// Whether a reach has this outage's width and top speed, and is limited only by its fixes. It has
// one if the outage does, since a reach with none has no ground.
pub spec fn Watch.gives(self, reach: Reach, after: Fix?) -> Bool {
  identical(reach.flow.width, @width)
    and identical(reach.top_speed, @settings.top_speed_m_per_s)
    and @is_own(reach.before, after)
    and @is_own(reach.after, after)
    and (reach.before is not none
      or reach.after is not none
      or (@last_seen is none and @lone_fixes.is_empty() and after is none))
}

spec fn Watch.is_own(self, side: Fix?, after: Fix?) -> Bool {
  side is not some(fix)
    or identical(side, @last_seen)
    or identical(side, after)
    or any lone in @lone_fixes { identical(lone, fix) }
}

// **An outage is never shown as covered.** Each of its wet moments is in one of the reaches.
pub spec fn Watch.is_answered_by(self, reaches: [Reach], after: Fix?) -> Bool {
  (every reach in reaches { @gives(reach, after) }) and every time: Int {
    if @is_blind_at(time) {
      any reach in reaches { reach.allows_for(time) }
    }
  }
}

// All that's in reach of the first fix, however the outage goes on to end.
pub fn Watch.reach_so_far(self) -> Reach? {
  claim (result is not none) == @is_blind()
  claim if result is some(reach) {
    @gives(reach, none) and reach.after is none and every time: Int {
      if @is_blind_at(time) { reach.allows_for(time) }
    }
  }

  @reach(@last_seen else @lone_fixes.first(), none, @wet_spans)
}

// Ends the outage at the start of a known path, or with none, at the end of the flight.
pub fn Watch.end_outage(edit self, after: Fix?) -> List<Reach> {
  proved require after is not some(fix) or @ends_by(fix.time)
  claim (old self).is_answered_by(result, after) and @ends_by(none) and @is_new()
  claim (old self).is_blind() or result.is_empty()

  reaches = if @is_blind() { @reaches(after) } else { [] }
  self = Watch.new(@settings)
  reaches
}

// Lone fixes divide an outage into shorter ones, unless one of them jumps. They only take the place
// of the whole if the drone could have flown through them all, since a false one would hide where
// it really went.
fn Watch.reaches(self, after: Fix?) -> List<Reach> {
  proved require after is not some(fix) or @ends_by(fix.time)
  claim @is_answered_by(result, after)

  var fixes: List<Fix?> = [@last_seen]
  for at, fix in @lone_fixes {
    invariant after is not none or fixes.size == at + 1
    invariant every i in 1..fixes.size { fixes[i] is not none and @is_own(fixes[i], after) }

    if fix.time != after?.time { fixes.push(fix) }
  }

  fixes.push(after)
  speed = speed_through(fixes.filter_map(fix => fix))
  is_flyable = speed <= @settings.top_speed_m_per_s

  var found = List<Reach?>()
  if is_flyable or speed <= @settings.max_speed_m_per_s {
    for i in 1..fixes.size {
      invariant i == 1 or every span in @wet_spans {
        (fixes[i - 1] is some(fix) and fix.time <= span.0) or any each in found {
          each is some(reach) and reach.flow.first <= span.0 and span.1 <= reach.flow.last
        }
      }

      found.push(@reach_between(fixes[i - 1], fixes[i]))
    }
  }

  if not is_flyable and @last_seen is none and after is none {
    for fix in [@lone_fixes.first(), @lone_fixes.last()] {
      found.push(@reach(fix, none, @wet_spans))
    }
  } else if not is_flyable {
    found.push(@reach(@last_seen, after, @wet_spans))

    // There's no telling which side of a jump is false, so each has a reach of its own.
    if @last_seen is some(from) and after is some(to) and @is_jump(from, to) {
      found.push(@reach(from, none, @wet_spans))
      found.push(@reach(none, to, @wet_spans))
    }

    // The flight may have ended before its true fixes could be believed again.
    if after is none and @has_false_fix and @lone_fixes.last() is some(last) {
      if @last_seen is some(from) and speed_through([from, last]) > @settings.max_speed_m_per_s {
        found.push(@reach(last, none, @wet_spans))
      }
    }
  }

  prove every each in found { each is not some(reach) or @gives(reach, after) }
  prove every span in @wet_spans {
    any each in found {
      each is some(reach) and reach.flow.first <= span.0 and span.1 <= reach.flow.last
    }
  }

  found.filter_map(reach => reach)
}

// A false place is believed as soon as `max_speed_m_per_s` allows, so after one, that's no test.
fn Watch.is_jump(self, from: Fix, to: Fix) -> Bool {
  speed = speed_through([from, to])
  speed > @settings.max_speed_m_per_s or (@has_false_fix and speed > @settings.top_speed_m_per_s)
}

fn Watch.reach_between(self, before: Fix?, after: Fix?) -> Reach? {
  claim if result is some(reach) {
    identical(reach.before, before)
      and identical(reach.after, after)
      and identical(reach.flow.width, @width)
      and identical(reach.top_speed, @settings.top_speed_m_per_s)
  }

  claim every span in @wet_spans {
    if (before?.time else span.0) <= span.0 and (after is not some(fix) or span.0 < fix.time) {
      result is some(reach) and reach.flow.first <= span.0 and span.1 <= reach.flow.last
    }
  }

  start = @wet_spans.partition_point(((from, _)) => before is some(fix) and from < fix.time)
  end = @wet_spans.partition_point(((from, _)) => after is not some(fix) or from < fix.time)
  @reach(before, after, @wet_spans[start..end])
}

fn Watch.reach(self, before: Fix?, after: Fix?, wet_spans: [(Int, Int)]) -> Reach? {
  ((first, _), (_, last)) = (try wet_spans.first(), try wet_spans.last())
  flow = Flow { first, last, width: @width }
  Reach { before, after, flow, top_speed: @settings.top_speed_m_per_s }
}
