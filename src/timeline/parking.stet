// Tells when the drone was on the ground. The spec functions say so for each millisecond, apart
// from the code that they check.

part of timeline

// Two low heights with an outage between them don't count, since it could hide a whole flight.
fn Timeline.is_parked(self, from: Int, to: Int) -> Bool {
  claim if @has_no_height_between(from, to) {
    every time in from..to { result == @was_parked(time) }
  }

  limit = @settings.parked_height_m else return false
  max_gap = @settings.max_gap_ms
  is_between = @heights.around(from, to, max_gap) is some(heights)
    and heights.first.value <= limit
    and heights.second.value <= limit

  // The sensors never start or stop together, so the first and last heights stand for a little
  // more.
  is_at_start = @first_reading_at is some(start)
    and @heights.samples.first() is some(first)
    and first.value <= limit
    and to <= first.time
    and first.time - start <= max_gap
  is_at_end = @ended_at is some(end)
    and @heights.samples.last_where(sample => sample.time <= end + @patience()) is some(last)
    and last.value <= limit
    and last.time <= from
    and end - last.time <= max_gap
  is_between or is_at_start or is_at_end
}

// Whether the drone was parked in the millisecond from this time.
spec fn Timeline.was_parked(self, time: Int) -> Bool {
  is_between_low_heights(@heights.samples, time, @settings)
    or (@first_reading_at is some(start)
      and is_before_low_start(@heights.samples, time, start, @settings))
    or (@ended_at is some(end) and is_after_low_end(@heights.samples, time, end, @settings))
}

pub spec fn Timeline.would_end_parked(self, time: Int) -> Bool {
  is_after_low_end(@heights.samples, time, @ended_at else @flight_end(), @settings)
}

// Whether the millisecond from this time lies between two heights in a row that are both at or
// below the parked height, and are close in time.
spec fn is_between_low_heights(heights: [Sample<F64>], time: Int, settings: Settings) -> Bool {
  settings.parked_height_m is some(limit) and any i in 1..heights.size {
    heights[i - 1].value <= limit
      and heights[i].value <= limit
      and heights[i - 1].time <= time < heights[i].time
      and heights[i].time - heights[i - 1].time <= settings.max_gap_ms
  }
}

// Whether a time is before the first height, which is low and close to the flight's start.
spec fn is_before_low_start(
  heights: [Sample<F64>],
  time: Int,
  start: Int,
  settings: Settings,
) -> Bool {
  settings.parked_height_m is some(limit)
    and heights.size > 0
    and heights[0].value <= limit
    and time < heights[0].time
    and heights[0].time - start <= settings.max_gap_ms
}

// Whether a time is from the last height on, which is low and close to the flight's end. One that's
// far beyond the end had a bad time, and doesn't count.
spec fn is_after_low_end(heights: [Sample<F64>], time: Int, end: Int, settings: Settings) -> Bool {
  latest = end + settings.max_gap_ms + settings.max_delay_ms
  settings.parked_height_m is some(limit) and any i, height in heights {
    height.value <= limit
      and height.time <= time
      and end - settings.max_gap_ms <= height.time <= latest
      and (i + 1 == heights.size or heights[i + 1].time > latest)
  }
}

// **Liquid that's pumped into the bucket never changes the map.**
pub spec fn Timeline.is_dry_if_parked(self, slice: Slice) -> Bool {
  slice.is_dry() or every time in slice.from..slice.to { not @was_parked(time) }
}
