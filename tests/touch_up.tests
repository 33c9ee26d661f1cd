// The touch-up's cases, as the owner gave them.

import ../src/loads { PlannedRun }
import ../src/plane { direction_of, point }
import ../src/samples { outline, place, point_of, rectangle, sprayer }
import ../src/settings { Settings }
import ../src/touch_up { TouchUp }
import ./drone { Drone }
import ./plans { areas_of, expect_forecast, fly_runs, request, runs_of }

// A field that's 100 m long, with these lanes sprayed.
fn drone_with(width: F64, lanes: [F64], settings: Settings = sprayer()) -> Drone {
  var drone = Drone.new(rectangle(width, 100.0), settings: settings)
  for x in lanes { drone.spray_line(point(x, 0.0), point(x, 100.0)) }
  drone
}

fn are_close(found: [F64], expected: [F64], share: F64 = 0.01) -> Bool {
  found.size == expected.size
    and List
      .filled_by(found.size, i => found[i].is_near(expected[i], expected[i] * share))
      .all(it => it)
}

// Each line is the x that it goes along, and the y that it starts and ends at.
fn expect_lines(runs: [PlannedRun], lines: [(F64, F64, F64)], tolerance: F64 = 0.3) {
  expect runs.size == lines.size
  for i, (x, start, end) in lines {
    expect (point_of(runs[i].from) - point(x, start)).length() <= tolerance
    expect (point_of(runs[i].to) - point(x, end)).length() <= tolerance
  }
}

fn liters(plan: TouchUp) -> List<F64> { plan.loads.map(load => F64(load.volume_ul) / 1e6) }

fn spray_of(run: PlannedRun) -> [F64; 3] { [run.height_m, run.width_m, run.l_per_ha] }

test "a skipped lane gets one run, and then needs no more" {
  var drone = drone_with(18.0, [3.0, 15.0])
  plan = drone.recorder.plan_touch_up(request())
  expect_lines(runs_of(plan), [(9.0, 0.0, 100.0)])
  expect are_close(liters(plan), [3.0]) and are_close([plan.loads[0].distance_m], [223.8])
  expect are_close(spray_of(runs_of(plan)[0]), [3.0, 6.0, 50.0])
  expect areas_of(plan.forecast) == [1800.0, 0.0, 0.0, 0.0]
  expect drone.areas() == [1200.0, 600.0, 0.0, 0.0]

  fly_runs(edit drone, runs_of(plan))
  expect drone.areas() == areas_of(plan.forecast)
  expect drone.recorder.plan_touch_up(request()).loads.is_empty()
}

test "a slanted skipped lane gets one run too" {
  bearing = each(8.0, 30.0, 45.0) * each(1.0, -1.0)
  (across, along) = (direction_of(bearing + 90.0), direction_of(bearing).scale(100.0))
  corners = [point(0.0, 0.0), across.scale(18.0), across.scale(18.0) + along, along]
  var drone = Drone.new(corners.map(at => place(at.x, at.y)))
  for x in [3.0, 15.0] { drone.spray_line(across.scale(x), across.scale(x) + along) }
  plan = drone.recorder.plan_touch_up(request())
  expect runs_of(plan).size == 1
  expect_forecast(edit drone, plan)
  expect drone.areas()[1] < 40.0 and drone.areas()[2] < 15.0
}

test "a seam that a run would harm more than mend gets none" {
  drone = drone_with(13.5, [3.0, 10.5])
  plan = drone.recorder.plan_touch_up(request())
  expect plan.loads.is_empty()
  expect areas_of(plan.forecast) == [1200.0, 150.0, 0.0, 0.0]
    and drone.areas() == [1200.0, 150.0, 0.0, 0.0]
}

test "a narrow strip is flown as low as it needs, or as is safe" {
  (height, width, volume, too_much) = each((1.5, 4.5, 2.25, 100.0), (0.5, 3.5, 1.75, 0.0))
  var drone = drone_with(15.5, [3.0, 12.5])
  plan = drone.recorder.plan_touch_up(request(lowest_height_m: height))
  expect_lines(runs_of(plan), [(7.75, 0.0, 100.0)])
  expect are_close(spray_of(runs_of(plan)[0]), [height, width, 50.0])
  expect are_close(liters(plan), [volume])
  expect areas_of(plan.forecast) == [1550.0 - too_much, 0.0, too_much, 0.0]
  expect_forecast(edit drone, plan)
}

test "a strip that has had some gets only the rest, which harms nothing beside it" {
  var drone = drone_with(15.0, [3.0, 12.0])
  drone.spray_line(point(7.5, 0.0), point(7.5, 100.0), 30.0, 0.0)
  plan = drone.recorder.plan_touch_up(request(lowest_height_m: 3.0))
  expect_lines(runs_of(plan), [(7.5, 0.0, 100.0)])
  expect are_close(spray_of(runs_of(plan)[0]), [3.0, 6.0, 20.0]) and are_close(liters(plan), [1.2])
  expect areas_of(plan.forecast) == [1500.0, 0.0, 0.0, 0.0]
  expect_forecast(edit drone, plan)
}

test "runs share a load if they fit, and are cut if they don't" {
  drone = drone_with(42.0, [3.0, 15.0, 27.0, 39.0])
  large = drone.recorder.plan_touch_up(request(7_000_000))
  expect are_close(liters(large), [6.0, 3.0])
  expect_lines(large.loads[0].runs, [(9.0, 0.0, 100.0), (21.0, 100.0, 0.0)])
  expect_lines(large.loads[1].runs, [(33.0, 0.0, 100.0)])

  small = drone.recorder.plan_touch_up(request(2_000_000))
  expect are_close(liters(small), [1.5; 6])
  expect_lines(
    runs_of(small),
    [0.0, 50.0].flat_map(y => [9.0, 21.0, 33.0].map(x => (x, y, y + 50.0))),
  )
  expect areas_of(each(large, small).forecast) == [4200.0, 0.0, 0.0, 0.0]
}

test "unverified ground is sprayed only if that's asked for, and stays unverified" {
  var drone = drone_with(18.0, [15.0])
  drone.spray_line(point(3.0, 0.0), point(3.0, 100.0), blind: (40.0, 60.0))
  sprays_unverified = each(false, true)
  plan = drone.recorder.plan_touch_up(request(sprays_unverified: sprays_unverified))
  if sprays_unverified {
    expect_lines(runs_of(plan), [(9.0, 0.0, 100.0), (3.0, 60.0, 40.0)], 1.5)
  } else {
    expect_lines(runs_of(plan), [(9.0, 0.0, 27.0), (9.0, 73.0, 100.0)], 1.5)
  }

  expect are_close(liters(plan), [if sprays_unverified { 3.6 } else { 1.6 }], 0.05)
  expect plan.forecast.unverified_m2.is_near(790.0, 7.9)
  expect_forecast(edit drone, plan)
  expect drone.recorder.spot(place(3.2, 50.0))?.coverage == :unverified
}

test "a run stops at a notch in the field, and the drone hops over it" {
  var drone = Drone.new(outline([
    (0.0, 0.0),
    (18.0, 0.0),
    (18.0, 40.0),
    (6.0, 40.0),
    (6.0, 60.0),
    (18.0, 60.0),
    (18.0, 100.0),
    (0.0, 100.0),
  ]))
  for (x, start, end) in [(3.0, 0.0, 100.0), (15.0, 0.0, 40.0), (15.0, 60.0, 100.0)] {
    drone.spray_line(point(x, start), point(x, end))
  }

  plan = drone.recorder.plan_touch_up(request())
  expect plan.loads.size == 1
  expect_lines(runs_of(plan), [(9.0, 0.0, 40.0), (9.0, 60.0, 100.0)])
  expect are_close(runs_of(plan).map(run => F64(run.volume_ul)), [1.2e6, 1.2e6])
  expect areas_of(plan.forecast) == [1560.0, 0.0, 0.0, 0.0]
}

test "a height that can't be flown is refused, and so is a tank that's too small" {
  recorder = drone_with(18.0, [3.0, 15.0]).recorder
  for height in [3.5, -1.0, F64.nan()] {
    expect recorder.plan_touch_up(request(lowest_height_m: height)) fails :height_out_of_range
  }

  for tank_ul in [0, 350_000, 359_999] {
    expect recorder.plan_touch_up(request(tank_ul)) fails :tank_too_small(360_000)
  }

  expect recorder.plan_touch_up(request(360_000)).loads.size == 9
  expect are_close(liters(recorder.plan_touch_up(request(400_000))), [0.375; 8])
}

test "the lowest height has to be above the parked height" {
  recorder = drone_with(18.0, [3.0, 15.0], Settings { ..sprayer(), parked_height_m: 0.3 }).recorder
  for height in [0.0, 0.3] {
    expect recorder.plan_touch_up(request(lowest_height_m: height)) fails :height_is_parked
  }

  plan = recorder.plan_touch_up(request(lowest_height_m: 0.5))
  expect_lines(runs_of(plan), [(9.0, 0.0, 100.0)])
  expect plan == drone_with(18.0, [3.0, 15.0]).recorder.plan_touch_up(request(lowest_height_m: 0.5))
}

test "a plan is refused in the middle of a lane, and the job carries on" {
  var drone = drone_with(18.0, [3.0])
  drone.start_line(point(15.0, 0.0), point(15.0, 50.0), 3.0, 1_500_000)
  var unasked = copy drone
  expect drone.recorder.plan_touch_up(request()) fails :liquid_waiting

  drone.spray_line(point(15.0, 50.0), point(15.0, 100.0))
  unasked.spray_line(point(15.0, 50.0), point(15.0, 100.0))
  expect drone.recorder.survey() == unasked.recorder.survey()
  expect_lines(runs_of(drone.recorder.plan_touch_up(request())), [(9.0, 0.0, 100.0)])
}

test "a total that's held back is waiting too, but liquid that will never be placed isn't" {
  var drone = drone_with(18.0, [3.0, 15.0])
  drone.recorder.push_flow(0, drone.meter)
  expect drone.recorder.plan_touch_up(request()) succeeds
  drone.recorder.push_flow(0, drone.meter + 1)
  expect drone.recorder.plan_touch_up(request()) fails :liquid_waiting
  _ = drone.recorder.end_flight()
  expect drone.recorder.plan_touch_up(request()) succeeds
}
