// Turns a farm drone's positions and fertilizer flow into applied amounts on the ground.

import ./src/boundary { BadBoundary, Boundary, Place }
import ./src/grid { BadGrid, Grid }
import ./src/ground { Coverage, Ground }
import ./src/ledger { Microliters, Volumes, max_microliters }
import ./src/lookout { Lookout }
import ./src/passes { Pass, PassEnd }
import ./src/patches { Patch }
import ./src/reach { Fix }
import ./src/regions { Axis }
import ./src/runs { Run }
import ./src/screen { Screen }
import ./src/settings { Settings }
import ./src/timeline { Gain, Slice, Timeline }
import ./src/touch_up { TouchUp, TouchUpRefusal, TouchUpRequest }
import ./src/track { Millis }
import ./src/trail { Trail }
import ./src/wake

pub type Degrees = F64 where -360.0 <= it <= 360.0

// A sensor may read a little below zero on the ground. Some send -1 when they have no reading.
pub type Height = F64 where -0.5 <= it <= 100_000.0

// Why a reading was refused. The recorder is left as it was.
pub type Refusal = too_late | meter_went_back | meter_jumped | meter_overflow

Refusal is Shown {
  fn text(self) -> Text {
    match self {
      :too_late => "that time is already recorded: raise max_delay_ms, or end the flight if the clock restarted"
      :meter_went_back => "the meter's total is less than it was: if it was zeroed, restart it"
      :meter_jumped => "the meter's total has gained more than max_meter_step_ul"
      :meter_overflow => "the job would come to more than a billion liters"
    }
  }
}

// The record of one job on one field, which may take many flights. Push each reading as it arrives,
// call `poll` often, and call `end_flight` after each landing.
pub type Recorder {
  settings: Settings,
  ground: Ground,
  screen: Screen = Screen.new(),
  timeline: Timeline,
  trail: Trail,
  // The meter's latest total.
  meter: Microliters? = none,
  // What that total gained. It's none if the meter has been restarted or the flight ended since.
  last_gain: Gain? = none,
  lookout: Lookout? = none,
  pass: Pass? = none,
  pass_count: Size = 0,
  previous_end: PassEnd? = none,
  // The way that the finished passes mostly lie.
  course: Axis = Axis.new(),
  // The cells that had too much when a pass's patches were made from them.
  reported: ProofOnly<List<Size>> = proof_only([]),
}
  // **No liquid is lost or invented.** Only a flow reading changes the total.
  claim every method except [push_flow] { @ground.ledger.metered == old @ground.ledger.metered }
  claim every method { @ground.grid.boundary == old @ground.grid.boundary }
  // The liquid that's waiting is counted as unknown, so it's there to be placed.
  claim @screen.waiting() + @timeline.waiting() <= @ground.ledger.unknown
  // The watch is never ahead of the timeline, so each slice that it gets is later than the last.
  claim @ground.watch.ends_by(@timeline.sliced_until)
  // **A bad reading never costs me the job's record.** No call takes liquid or a mark off a cell.
  claim every method { @ground.keeps(old @ground) }
  // **I'm told of a doubled patch when the pass that made it ends,** whatever doubt it's in.
  claim every cell: Size {
    if @ground.has_too_much(cell) {
      @reported.has(cell) or (@pass is some(pass) and pass.cells.has(cell))
    }
  }

  // Only the calls that return reports place liquid or take it from a pass.
  claim every pub method except [poll, end_flight] { @unreported([]) == (old self).unreported([]) }
  // A reading only joins the timeline, and only the meter's can change when the pump was on. One of
  // those that was held back joins it with the next reading.
  claim every pub method except [push_flow, poll, end_flight] {
    identical(@ground, old @ground)
      and ((old @screen).holds_flow()
        or every time: Int { @timeline.is_wet_at(time) == (old @timeline).is_wet_at(time) })
  }

// Whether liquid may have landed with no fix in the millisecond from this time, in an outage that
// hasn't been marked yet.
spec fn Recorder.is_blind_at(self, time: Int) -> Bool {
  @timeline.is_blind_at(time) or @ground.watch.is_blind_at(time)
}

// **An outage is never shown as covered.** No blind moment is forgotten until it has been marked.
spec fn Recorder.keeps_outages_of(self, earlier: Recorder) -> Bool {
  every time: Int {
    if earlier.is_blind_at(time) {
      @is_blind_at(time) or @ground.has_marked_for(time, earlier.ground.marked.size)
    }
  }
}

// **An outage is never shown as covered.** The timeline gets each total as soon as a reading shows
// that its time isn't wild, even if it was held back until then.
spec fn Recorder.has_heard(self, earlier: Recorder, time: Millis, gain: Gain?) -> Bool {
  @screen.has_heard(earlier.screen, time, gain)
    and @timeline.follows_flows(earlier.timeline, earlier.screen.gains_due(time, gain))
}

// Starts a job on the field that has these corners, listed in order in either direction.
export fn Recorder.new(corners: [Place], settings: Settings) -> Recorder
    fails BadBoundary | BadGrid {
  claim if succeeds {
    boundary.joins(result.ground.grid.boundary.edges, corners, corners.size)
  }

  grid = Grid.new(Boundary.new(corners), settings.cell_m, settings.max_cells)
  Recorder {
    settings,
    ground: Ground.new(grid, settings),
    timeline: Timeline.new(settings),
    trail: Trail.new(settings),
  }
}

// Whether this part of the flight has been recorded, so that a position, a heading or a height with
// this time would be refused.
export fn Recorder.is_too_late(self, time_ms: Millis) -> Bool { @timeline.is_past(time_ms) }

// Records where the drone was. Pass no place if the receiver had no fix, or one that's too poor.
export fn Recorder.push_position(edit self, time_ms: Millis, place: Place?) fails Refusal {
  claim fails == (old @timeline).is_past(time_ms) and (succeeds or identical(self, old self))
  claim if succeeds { @has_heard(old self, time_ms, none) }

  if @timeline.is_past(time_ms) { fail :too_late }
  at = place.map(known => @ground.grid.plane.point_of(known))
  @screen.push(edit @timeline, time_ms, :position(at))
}

// Records where the drone's nose pointed, in degrees clockwise from true north.
export fn Recorder.push_heading(edit self, time_ms: Millis, degrees: Degrees) fails Refusal {
  claim fails == (old @timeline).is_past(time_ms) and (succeeds or identical(self, old self))
  claim if succeeds { @has_heard(old self, time_ms, none) }

  if @timeline.is_past(time_ms) { fail :too_late }
  @screen.push(edit @timeline, time_ms, :heading(degrees))
}

// Records the nozzles' height above the ground. One that's below zero counts as zero.
export fn Recorder.push_height(edit self, time_ms: Millis, meters: Height) fails Refusal {
  claim fails == (old @timeline).is_past(time_ms) and (succeeds or identical(self, old self))
  claim if succeeds { @has_heard(old self, time_ms, none) }

  if @timeline.is_past(time_ms) { fail :too_late }
  @screen.push(edit @timeline, time_ms, :height(max(meters, 0.0)))
}

// Records the flow meter's running total, in microliters. The job counts from the first one. Keep
// pushing these while the pump is off, since a silent meter counts as an outage.
//
// A total that's below the last one takes its place, if it has a later time and is no lower than
// the one before that, and the last one's liquid is still waiting to be placed.
export fn Recorder.push_flow(edit self, time_ms: Millis, total_ul: Microliters) fails Refusal {
  // **No liquid is lost or invented.** Whatever its time, all that the meter gained is counted.
  spec change = total_ul - (old @meter else total_ul)
  spec is_correction = old @last_gain is some(last)
    and -last.amount <= change < 0
    and last.time < time_ms
    and ((old @screen).holds_flow() or (old @timeline).is_last_flow_waiting())
  spec gain = change + if is_correction { old @last_gain?.amount else 0 } else { 0 }
  claim succeeds
    == (0 <= gain <= @settings.max_meter_step_ul
      and old @ground.ledger.metered + change <= max_microliters)
  claim if succeeds {
    @meter == total_ul and @ground.ledger.metered == old @ground.ledger.metered + change
  }

  claim if succeeds {
    @last_gain is some(last) and last.time == time_ms and last.amount == gain
  }

  claim if fails { identical(self, old self) }
  claim identical(@ground.watch, old @ground.watch)
  claim if succeeds and not is_correction {
    @has_heard(old self, time_ms, Gain { time: time_ms, amount: gain })
  }

  step = total_ul - (@meter else total_ul)
  dropped = if step < 0 { @droppable_gain(time_ms) } else { 0 }
  amount = step + dropped
  if amount < 0 { fail :meter_went_back }
  if amount > @settings.max_meter_step_ul { fail :meter_jumped }
  if step > max_microliters - @ground.ledger.metered { fail :meter_overflow }

  if dropped > 0 {
    @screen.drop_last_flow(edit @timeline, dropped)
    @ground.retract(dropped)
  }

  // The job's first total can't show that no liquid came before it, unless it's nothing.
  if @meter is none and total_ul > 0 { @screen.restart_meter(edit @timeline) }
  @meter = total_ul
  @last_gain = Gain { time: time_ms, amount }
  @ground.receive(amount)
  @screen.push(edit @timeline, time_ms, :flow(amount))
}

// The last total's gain, if a reading at this time may still show it to be garbled, or else
// nothing.
fn Recorder.droppable_gain(self, time: Millis) -> Microliters {
  last = @last_gain else return 0
  is_waiting = @screen.holds_flow() or @timeline.is_last_flow_waiting()
  if last.time < time and is_waiting { last.amount } else { 0 }
}

// Says that the meter now counts from this total, which is 0 if a change of battery has zeroed it.
// Call it before the drone is heard again if you can, or a meter that's slow to start is an outage.
export fn Recorder.restart_meter(edit self, total_ul: Microliters) {
  claim @screen.held_gains() == (old @screen).held_gains()

  @meter = total_ul
  @last_gain = none
  @screen.restart_meter(edit @timeline)
}

// A finished pass. It ends when the pump stops or the drone turns.
pub data PassReport {
  // The job's first pass is 1.
  number: Int,
  // When its liquid began and ceased to land.
  started_ms: Int,
  ended_ms: Int,
  // Its first and last known positions.
  from: Place?,
  to: Place?,
  volumes: Volumes,
  // The patches under the pass, in reach of its outages, and between it and earlier ones, largest
  // first. A gap at the field's edge is only in a survey, since a later pass may be meant for it.
  patches: List<Patch>,
  // Runs that would cover the gaps among those patches. Ground that was only in reach of an outage
  // gets none, since its lane may be still to come.
  runs: List<Run>,
}

// **A run never leaves the field.**
spec fn runs_stay_within(reports: [PassReport], boundary: Boundary) -> Bool {
  every report in reports { runs.stay_within(report.runs, boundary) }
}

// What's in the field and outside it, less the parts of these reports and of the current pass.
spec fn Recorder.unreported(self, reports: [PassReport]) -> (Int, Int) {
  current = @pass?.volumes else Volumes {}
  (
    @ground.ledger.field - current.field_ul - reports.sum(report => report.volumes.field_ul),
    @ground.ledger.outside - current.outside_ul - reports.sum(report => report.volumes.outside_ul),
  )
}

// **No liquid is lost or invented.** The reports have just the liquid that their passes placed.
spec fn Recorder.has_reported(self, earlier: Recorder, reports: [PassReport]) -> Bool {
  @unreported(reports) == earlier.unreported([])
    and every report in reports { report.volumes.add_up() }
}

// Places the liquid whose readings have all had time to arrive, and returns the passes that have
// ended. That trails the drone by `max_gap_ms` and `max_delay_ms` together.
export fn Recorder.poll(edit self) -> List<PassReport> {
  claim runs_stay_within(result, @ground.grid.boundary)
  claim @keeps_outages_of(old self) and @timeline.has_sliced((old @timeline).settled_until())
  claim before Ground.apply(_, slice) { (old @timeline).may_place(slice) }
  claim before Ground.apply(_, slice) { (old @timeline).is_dry_if_parked(slice) }
  claim @has_reported(old self, result)
  claim identical(@screen, old @screen)

  // A pass's report goes only by what has been recorded.
  @ground.suspect(none)
  var reports = @record_until(@timeline.settled_until())
  if @timeline.is_meter_silent() and not @ground.watch.is_blind() { @end_pass(edit reports) }
  @look_ahead()
  reports
}

// **An outage is never shown as covered,** even while the record is held up.
fn Recorder.look_ahead(edit self) {
  if @lookout is not some(current) or current.held_at != @timeline.sliced_until {
    @lookout = Lookout.start(@timeline, @trail, @ground.watch)
  }

  if edit @lookout is some(lookout) {
    lookout.catch_up(@ground.grid, @timeline)
    @ground.suspect(lookout.reach())
  }
}

// Places all the liquid that's still waiting, and returns the flight's remaining passes. The next
// flight's clock may start from any time. That flight begins with the very next reading, so if the
// drone is heard after its landing, call this again before its clock restarts.
export fn Recorder.end_flight(edit self) -> List<PassReport> {
  claim runs_stay_within(result, @ground.grid.boundary)
  claim @has_reported(old self, result) and @pass is none
  claim before Ground.apply(_, slice) { (old @timeline).may_place(slice) }
  claim before Ground.apply(_, slice) { (old @timeline).is_dry_if_parked(slice) }
  claim before Ground.apply(_, slice) {
    slice.is_dry()
      or every time in slice.from..slice.to { not (old @timeline).would_end_parked(time) }
  }

  // **An outage is never shown as covered.** They're all marked by the end of their flight.
  claim every time: Int {
    if (old self).is_blind_at(time) and not (old @timeline).would_end_parked(time) {
      @ground.has_marked_for(time, old @ground.marked.size)
    }
  }

  // Nothing of one flight can hide an outage in the next. All but the job's record starts afresh.
  claim @ground.watch.is_new() and identical(self, Recorder {
    settings: old @settings,
    ground: @ground,
    timeline: Timeline.new(@settings),
    trail: Trail.new(@settings),
    meter: old @meter,
    pass_count: @pass_count,
    previous_end: @previous_end,
    course: @course,
    reported: @reported,
  })

  @lookout = none
  @ground.suspect(none)
  @screen.end_flight(edit @timeline)
  @timeline.end_flight()
  var reports = @record_until(Int.max_value())
  @end_outage(none)
  @end_pass(edit reports)
  @timeline = Timeline.new(@settings)
  @trail = Trail.new(@settings)
  @last_gain = none
  reports
}

fn Recorder.record_until(edit self, time: Int) -> List<PassReport> {
  claim runs_stay_within(result, @ground.grid.boundary)
  claim @keeps_outages_of(old self)
  claim @has_reported(old self, result)
  claim @timeline.has_sliced(time)
  claim before Ground.apply(_, slice) { (old @timeline).may_place(slice) }
  claim before Ground.apply(_, slice) { (old @timeline).is_dry_if_parked(slice) }
  claim @ground.marked.size >= old @ground.marked.size

  var reports = List<PassReport>()
  slices = @timeline.take_slices(time)
  for i, unvetted in slices {
    invariant @screen.waiting() + @timeline.waiting() + slices[i..].sum(each => each.amount)
      <= @ground.ledger.unknown
    invariant i == slices.size or @ground.watch.ends_by(slices[i].from)
    invariant @ground.marked.size >= old @ground.marked.size
    invariant every moment: Int {
      if (old self).ground.watch.is_blind_at(moment)
          or any j in 0..i { slices[j].is_blind_at(moment) } {
        @ground.watch.is_blind_at(moment) or @ground.has_marked_for(moment, old @ground.marked.size)
      }
    }

    slice = @trail.vet(@ground.grid, unvetted)

    // This comes first, since the pass that had the outage ends here if the drone turned in it.
    if slice.path is some((from, _)) { @end_outage(Fix { time: slice.from, at: from }) }
    if slice.is_wet and @pass is some(pass) and pass.has_turned(slice) { @end_pass(edit reports) }
    @record(slice)

    // A pass outlasts an outage, so that its report has the ground that was crossed in it.
    has_paused = @pass is some(pass) and slice.to - pass.ended_ms >= @settings.pause_ms
    if has_paused and not @ground.watch.is_blind() { @end_pass(edit reports) }
  }

  reports
}

fn Recorder.record(edit self, slice: Slice) {
  proved require @screen.waiting() + @timeline.waiting() + slice.amount <= @ground.ledger.unknown
  proved require slice.from < slice.to and @timeline.is_past(slice.to)
  proved require @ground.watch.ends_by(slice.from)
  proved require slice.path is none or not @ground.watch.is_blind()
  claim @unreported([]) == (old self).unreported([])
  claim before Ground.apply(_, applied) { identical(applied, slice) }
  claim if slice.is_dry() { @pass?.volumes == old @pass?.volumes }
  claim identical(@timeline, old @timeline) and identical(@ground.marked, old @ground.marked)
  claim @ground.watch.ends_by(slice.to)
  claim every time: Int {
    @ground.watch.is_blind_at(time)
      == ((old @ground.watch).is_blind_at(time) or slice.is_blind_at(time))
  }

  field_before = copy @ground.ledger.field
  cells = @ground.apply(slice)
  if slice.is_wet and @pass is none {
    @pass = Pass.new(slice.from, @settings.spray_width_m, @previous_end)
  }

  if edit @pass is some(pass) {
    pass.add(@ground.grid, slice, @ground.ledger.field - field_before, cells)
  }
}

fn Recorder.end_outage(edit self, after: Fix?) {
  proved require after is not some(fix) or @ground.watch.ends_by(fix.time)
  claim @unreported([]) == (old self).unreported([])
  claim @ground.watch.ends_by(none) and identical(@timeline, old @timeline)
  claim @ground.watch.is_new()
  claim old @ground.marked.size <= @ground.marked.size
    and identical(@ground.marked[..old @ground.marked.size], old @ground.marked)
  claim (old @ground.watch).is_answered_by(@ground.marked[old @ground.marked.size..], after)

  reaches = @ground.end_outage(after)
  for i, reach in reaches {
    invariant identical(@ground.marked, old @ground.marked + reaches[..i])

    doubt = @ground.mark(reach)
    if edit @pass is some(pass) { pass.add_outage(@ground.grid, doubt) }
  }
}

fn Recorder.end_pass(edit self, edit reports: List<PassReport>) {
  claim if runs_stay_within(old reports, @ground.grid.boundary) {
    runs_stay_within(reports, @ground.grid.boundary)
  }

  claim @unreported(reports) == (old self).unreported(old reports)
  claim @pass is none and identical(@ground, old @ground) and identical(@timeline, old @timeline)
  claim if old @pass is some(pass) {
    cells = wake.with_reach(@ground, pass, wake.cells(@ground, pass))
    reports.size == old reports.size + 1
      and identical(reports[..old reports.size], old reports)
      and reports[old reports.size].volumes == pass.volumes
      and identical(
        reports[old reports.size].patches,
        patches.find(@ground, cells, @settings.min_patch_m2),
      )
      and @reported == old @reported + cells.filter(cell => @ground.has_too_much(cell))
  } else {
    identical(reports, old reports) and @reported == old @reported
  }

  pass = @pass.take() else return
  @pass_count += 1
  @previous_end = pass.end()
  @course.add_all(pass.course)
  cells = wake.cells(@ground, pass)
  with_reach = wake.with_reach(@ground, pass, cells)
  @reported = proof_only(@reported + with_reach.filter(cell => @ground.has_too_much(cell)))
  reports.push(PassReport {
    number: @pass_count,
    started_ms: pass.started_ms,
    ended_ms: pass.ended_ms,
    from: pass.ends.map(((from, _)) => @ground.grid.plane.place_of(from)),
    to: pass.ends.map(((_, to)) => @ground.grid.plane.place_of(to)),
    volumes: pass.volumes,
    patches: patches.find(@ground, with_reach, @settings.min_patch_m2),
    runs: runs.suggest(@ground, cells, pass.direction(), @settings),
  })
}

// Where the job's liquid has gone. What's waiting for other readings counts as unknown until then.
export fn Recorder.volumes(self) -> Volumes {
  // **No liquid is lost or invented.**
  claim result.field_ul + result.outside_ul + result.unknown_ul == result.metered_ul
  claim result.field_ul >= 0 and result.outside_ul >= 0 and result.unknown_ul >= 0
  claim result.metered_ul == @ground.ledger.metered
    and result.field_ul == @ground.ledger.cells.sum()

  @ground.ledger.volumes()
}

// What's known about one cell of the field.
pub data Spot {
  coverage: Coverage,
  // The rate that's known to have fallen there. Unverified ground may have had more.
  l_per_ha: F64,
}

// Returns nothing for a place that's outside the field.
export fn Recorder.spot(self, place: Place) -> Spot? {
  spec found = @ground.grid.field_cell_at(@ground.grid.plane.point_of(place))
  claim if found is some(cell) {
    result?.coverage == @ground.coverage(cell)
  } else {
    result is none
  }

  cell = try @ground.grid.field_cell_at(@ground.grid.plane.point_of(place))
  Spot { coverage: @ground.coverage(cell), l_per_ha: @ground.mean_rate([cell]) }
}

// The state of the whole field. The four areas add up to the field's, and include patches that are
// too small to list.
pub data Survey {
  volumes: Volumes,
  covered_m2: F64,
  too_little_m2: F64,
  too_much_m2: F64,
  unverified_m2: F64,
  // Largest first. Ground that hasn't been flown yet has too little.
  patches: List<Patch>,
  // Runs that would cover the field's gaps.
  runs: List<Run>,
}

// Looks over the whole field, as before packing up. Call `end_flight` first, so that no liquid is
// still waiting. Its time grows with the field, so it isn't for calling with each reading.
export fn Recorder.survey(self) -> Survey {
  claim result.volumes == @volumes()
  claim runs.stay_within(result.runs, @ground.grid.boundary)

  // It agrees with `spot` about every cell.
  claim identical(result.covered_m2, @ground.grid.area(@ground.count_of(:covered)))
  claim identical(result.too_little_m2, @ground.grid.area(@ground.count_of(:too_little)))
  claim identical(result.too_much_m2, @ground.grid.area(@ground.count_of(:too_much)))
  claim identical(result.unverified_m2, @ground.grid.area(@ground.count_of(:unverified)))
  claim identical(
    result.patches,
    patches.find(@ground, @ground.flawed_cells(), @settings.min_patch_m2),
  )
  claim identical(
    result.runs,
    runs.suggest(@ground, @ground.flawed_cells(), @course.direction(), @settings),
  )

  var counts = [0; 4], flawed = List<Size>()
  for cell, is_in in @ground.grid.in_field {
    invariant every coverage: Coverage {
      counts[Int(coverage)]
        == range_list(0, cell).count(each => @ground.has_cell_with(each, coverage))
    }

    invariant flawed == range_list(0, cell).filter(each => @ground.is_flawed(each))

    if not is_in { continue }
    coverage = @ground.coverage(cell)
    counts[Int(coverage)] += 1
    if coverage != :covered { flawed.push(cell) }
  }

  Survey {
    volumes: @volumes(),
    covered_m2: @ground.grid.area(counts[Int(Coverage.covered)]),
    too_little_m2: @ground.grid.area(counts[Int(Coverage.too_little)]),
    too_much_m2: @ground.grid.area(counts[Int(Coverage.too_much)]),
    unverified_m2: @ground.grid.area(counts[Int(Coverage.unverified)]),
    patches: patches.find(@ground, flawed, @settings.min_patch_m2),
    runs: runs.suggest(@ground, flawed, @course.direction(), @settings),
  }
}

// Plans runs that would mend the field's gaps, in tank loads, and forecasts the survey after
// they're flown. It changes nothing. Call `end_flight` first. Its time grows with the field.
export fn Recorder.plan_touch_up(self, request: TouchUpRequest) -> TouchUp fails TouchUpRefusal {
  claim succeeds == (@screen.waiting() + @timeline.waiting() == 0 and request.suits(@settings))
  claim if succeeds { touch_up.plan returned result }

  // **No load needs more than the tank holds, and no run leaves the field.**
  claim if succeeds {
    every load in result.loads {
      load.fits_in(request.tank_ul) and load.stays_within(@ground.grid.boundary)
    }
  }

  if @screen.holds_liquid() or @timeline.holds_liquid() { fail :liquid_waiting }
  touch_up.plan(@ground, @settings, request)
}
