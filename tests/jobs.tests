// Flies whole jobs and their touch-ups, through the library's own calls.

import ../coverage { Recorder }
import ../src/boundary { Place }
import ../src/draft { Forecast }
import ../src/loads { PlannedRun }
import ../src/plane { Point, point }
import ../src/samples { place, point_of, sprayer }
import ../src/settings { Settings }
import ../src/touch_up { TouchUp, TouchUpRequest }

pub data Job { recorder: Recorder, settings: Settings, time: Int = 0, meter: Int = 0 }

pub fn Job.new(corners: [Place], settings: Settings = sprayer()) -> Job {
  Job { recorder: Recorder.new(corners, settings), settings }
}

// Pushes the readings for a straight line at about 5 m/s, without ending the flight. There's no
// fix after the first distance in `blind`, up to and including the second.
pub fn Job.start_line(
  edit self,
  from: Point,
  to: Point,
  height_m: F64,
  volume_ul: Int,
  blind: (F64, F64) = (0.0, 0.0),
) {
  length = (to - from).length()
  ticks = (length / 0.5).round().to_int_clamped(1)
  start = copy @meter
  for tick in 0..=ticks {
    part = F64(tick) / F64(ticks)
    at = from.mix(to, part)
    (@time, @meter) = (@time + 100, start + volume_ul * tick / ticks)
    is_blind = blind.0 < length * part <= blind.1
    @recorder.push_position(@time, if is_blind { none } else { place(at.x, at.y) })
    @recorder.push_heading(@time, (to.x - from.x).atan2(to.y - from.y).to_degrees())
    @recorder.push_height(@time, height_m)
    @recorder.push_flow(@time, @meter)
    _ = @recorder.poll()
  }
}

// Sprays a line as a flight of its own.
pub fn Job.spray(
  edit self,
  from: Point,
  to: Point,
  l_per_ha: F64 = 50.0,
  height_m: F64 = 3.0,
  blind: (F64, F64) = (0.0, 0.0),
) {
  volume = (to - from).length() * @settings.width_at(height_m) * l_per_ha * 100.0
  @start_line(from, to, height_m, volume.round().to_int_clamped(0), blind)
  _ = @recorder.end_flight()
}

pub fn Job.fly(edit self, runs: [PlannedRun]) {
  for run in runs {
    @start_line(point_of(run.from), point_of(run.to), run.height_m, run.volume_ul)
    _ = @recorder.end_flight()
  }
}

pub fn request(
  tank_ul: Int = 40_000_000,
  lowest_height_m: F64 = 1.5,
  sprays_unverified: Bool = false,
) -> TouchUpRequest {
  TouchUpRequest { refill: place(0.0, -10.0), tank_ul, lowest_height_m, sprays_unverified }
}

pub fn runs_of(plan: TouchUp) -> List<PlannedRun> { plan.loads.flat_map(load => load.runs) }

// The areas that are covered, have too little, have too much and are unverified.
pub fn Job.areas(self) -> [F64; 4] {
  survey = @recorder.survey()
  [survey.covered_m2, survey.too_little_m2, survey.too_much_m2, survey.unverified_m2]
}

pub fn areas_of(forecast: Forecast) -> [F64; 4] {
  [forecast.covered_m2, forecast.too_little_m2, forecast.too_much_m2, forecast.unverified_m2]
}

// Flies a plan, and holds the survey to its forecast.
pub fn Job.expect_forecast(edit self, plan: TouchUp) {
  @fly(runs_of(plan))
  sprayed = runs_of(plan).sum(run => run.length_m * run.width_m)
  for i, area in @areas() {
    expect area.is_near(areas_of(plan.forecast)[i], 0.02 * sprayed)
  }
}
