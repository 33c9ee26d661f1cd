// One sensor's recent readings, in order of time however they arrived.

const max_millis = 1_000_000_000_000_000

// Milliseconds on the clock that all the sensors share. It may count from boot or from 1970.
pub type Millis = Int where 0 <= it <= max_millis

pub data Sample<T: Plain> { time: Int, value: T }

// Two readings with none between them.
pub data Interval<T: Plain> { first: Sample<T>, second: Sample<T> }

pub fn Interval.fraction_at(self, time: Int) -> F64 {
  F64(time - @first.time) / F64(@second.time - @first.time)
}

pub type Track<T: Plain> {
  pub readonly samples: List<Sample<T>> = [],
  // The time of the reading that arrived last. Unlike the greatest time, it recovers from a bad
  // one.
  pub readonly heard_at: Millis? = none,
}
  claim every i in 1..@samples.size { @samples[i - 1].time < @samples[i].time }

pub fn Track.new() -> Track<T> { Track {} }

// A reading replaces one that has the same time.
pub fn Track.add(edit self, time: Millis, value: T) {
  at = @index_after(time)
  if at > 0 and @samples[at - 1].time == time {
    @samples[at - 1].value = value
  } else {
    @samples.insert(at, Sample { time, value })
  }

  @heard_at = time
}

fn Track.index_after(self, time: Int) -> Size {
  @samples.partition_point(sample => sample.time <= time)
}

pub fn Track.value_at(self, time: Int) -> T? {
  sample = try @samples.get(@index_after(time) - 1)
  if sample.time == time { sample.value } else { none }
}

pub fn Track.time_after(self, time: Int) -> Int? { @samples.get(@index_after(time))?.time }

// The two readings that a span of time lies between, unless they're more than `max_gap` apart.
pub fn Track.around(self, from: Int, to: Int, max_gap: Int) -> Interval<T>? {
  at = @index_after(from)
  (first, second) = (try @samples.get(at - 1), try @samples.get(at))
  if second.time < to or second.time - first.time > max_gap { return none }
  Interval { first, second }
}

// The values that were read last by this time and first after it, where there are any.
pub fn Track.values_beside(self, time: Int) -> List<T> {
  at = @index_after(time)
  [at - 1, at].filter_map(i => @samples.get(i)?.value)
}

// The times of the first two readings.
pub fn Track.first_times(self) -> List<Int> { @samples.first_items(2).map(sample => sample.time) }

pub fn Track.latest_time(self) -> Int? { @samples.last()?.time }

// The time of the first reading whose next is within `max_gap` of it, and is after `time`.
pub fn Track.steady_from(self, time: Int, max_gap: Int) -> Int? {
  for i in max(@index_after(time), 1)..@samples.size {
    if @samples[i].time - @samples[i - 1].time <= max_gap { return @samples[i - 1].time }
  }

  none
}

// The time of the latest reading that has another within `max_gap` before it. The one that arrived
// last may have been overtaken, but only by readings up to `max_delay` after it.
pub fn Track.steady_until(self, max_gap: Int, max_delay: Int) -> Int? {
  for i in reverse 1..@index_after((try @heard_at) + max_delay) {
    if @samples[i].time - @samples[i - 1].time <= max_gap { return @samples[i].time }
  }

  none
}

// Drops the readings that no span from `time` onward could lie between.
pub fn Track.forget_before(edit self, time: Int) {
  at = @index_after(time)
  if at > 1 { @samples.remove_range(0, at - 1) }
}
