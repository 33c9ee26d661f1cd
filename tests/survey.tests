// The survey's areas and patches, and the runs that are suggested for the gaps.

import ../coverage { Recorder, ground_of }
import ../src/runs { Run }
import ../src/samples { horseshoe, place, rectangle, sprayer }
import ./drone { Drone, drone_after_lanes, drone_over, full_flow, outlines }

// Flies a run as it's described, at the height that gives its width.
fn Drone.fly_run(edit self, run: Run) {
  plane = copy ground_of(@recorder).grid.plane
  (from, to) = (plane.point_of(run.from), plane.point_of(run.to))
  @heading = (to - from).x.atan2((to - from).y).to_degrees()
  @height = run.width_m - 3.0
  @fly_to(from.x, from.y, 0)
  @fly_to(to.x, to.y, (run.l_per_ha * 100.0 * run.width_m * 0.5).round().to_int_clamped(0, 99_999))
}

test "a well flown field is all covered" {
  survey = drone_after_lanes(18.0, [3.0, 9.0, 15.0]).recorder.survey()
  expect survey.covered_m2 == 720.0 and survey.patches.is_empty()
}

test "a survey finds a missed strip, a doubled patch and the ground that's left" {
  survey = drone_after_lanes(24.0, [3.0, 11.0, 16.0]).recorder.survey()
  expect outlines(survey.patches) == [
    (:too_little, 200.0, 40.0, 0.0),
    (:too_little, 80.0, 40.0, 0.0),
    (:too_much, 40.0, 40.0, 100.0),
  ]
  expect (survey.covered_m2, survey.too_little_m2, survey.too_much_m2) == (640.0, 280.0, 40.0)

  strip = survey.patches[1]
  expect strip.rows.size == 80
  expect strip.rows[0].south_west == place(6.0, 0.0) and strip.rows[0].north_east == place(8.0, 0.5)
}

test "a patch's middle is in the patch, whatever its shape" {
  recorder = Recorder.new(horseshoe(), sprayer())
  [patch] = recorder.survey().patches else panic("there's one patch")
  expect patch.area_m2 == 2800.0 and recorder.spot(patch.middle) is not none
}

test "flying the suggested runs finishes the job" {
  var drone = drone_after_lanes(32.0, [3.0, 13.0])
  drone.fly_to(19.0, 0.0, 0)
  drone.fly_to(19.0, 40.0, full_flow / 3)
  drone.fly_to(25.0, 40.0, 0)
  drone.fly_to(25.0, 0.0)
  drone.end_flight()
  expect drone.reports.map(report => report.runs.size) == [0, 1, 1, 0]

  for run in drone.recorder.survey().runs { drone.fly_run(run) }
  drone.end_flight()
  survey = drone.recorder.survey()
  expect survey.covered_m2 == 32.0 * 40.0 and survey.runs.is_empty()
}

test "a run over a thin pass asks for only the rest of the target" {
  var drone = drone_over(rectangle(6.0, 40.0), 3.0, 0.0)
  drone.fly_to(3.0, 40.0, full_flow * 2 / 5)
  drone.end_flight()
  [run] = drone.recorder.survey().runs else panic("there's one run")
  expect run.l_per_ha.is_near(30.0, 0.1)
}

test "a run over an outage says that it's unverified, and isn't suggested twice" {
  var drone = drone_over(rectangle(6.0, 60.0), 3.0, 0.0)
  drone.fly_to(3.0, 20.0)
  drone.fly_in(:no_fix, 3.0, 40.0)
  drone.fly_to(3.0, 60.0)
  drone.end_flight()
  [run] = copy drone.reports[0].runs else panic("there's one run")
  expect run.gap_m2 == 123.0 and run.unverified_m2 == 123.0

  drone.fly_run(run)
  drone.end_flight()
  expect drone.recorder.survey().runs.is_empty() and drone.spot(3.2, 30.2).coverage == :unverified
}
