// Asks for touch-ups and flies them, for the tests in touch_up.tests and flown.tests.

import ../src/draft { Forecast }
import ../src/loads { PlannedRun }
import ../src/samples { place, point_of }
import ../src/touch_up { TouchUp, TouchUpRequest }
import ./drone { Drone }

pub fn request(
  tank_ul: Int = 40_000_000,
  lowest_height_m: F64 = 1.5,
  sprays_unverified: Bool = false,
) -> TouchUpRequest {
  TouchUpRequest { refill: place(0.0, -10.0), tank_ul, lowest_height_m, sprays_unverified }
}

pub fn runs_of(plan: TouchUp) -> List<PlannedRun> { plan.loads.flat_map(load => load.runs) }

pub fn areas_of(forecast: Forecast) -> [F64; 4] {
  [forecast.covered_m2, forecast.too_little_m2, forecast.too_much_m2, forecast.unverified_m2]
}

pub fn fly_runs(edit drone: Drone, runs: [PlannedRun]) {
  for run in runs {
    drone.start_line(point_of(run.from), point_of(run.to), run.height_m, run.volume_ul)
    drone.end_flight()
  }
}

// Flies a plan, and holds the survey to its forecast.
pub fn expect_forecast(edit drone: Drone, plan: TouchUp) {
  fly_runs(edit drone, runs_of(plan))
  sprayed = runs_of(plan).sum(run => run.length_m * run.width_m)
  for i, area in drone.areas() {
    expect area.is_near(areas_of(plan.forecast)[i], 0.02 * sprayed)
  }
}
