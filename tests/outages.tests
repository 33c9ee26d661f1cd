// The ground that an outage leaves unverified, and how far a blind drone's reach goes.

import ../coverage { ground_of }
import ../src/ground { Coverage }
import ../src/samples { place, rectangle }
import ./drone {
  Flicker, Outage, drone_after_blind_turn, drone_over, full_flow, positioning_outages,
  with_top_speed,
}

test "ground crossed in an outage is unverified, even if other passes cover it" {
  var drone = drone_over(rectangle(30.0, 60.0), 10.0, 0.0)
  outage = each(Outage.all)
  is_blind = positioning_outages.has(outage)
  drone.fly_to(10.0, 20.0)
  drone.fly_in(outage, 10.0, 40.0)
  drone.fly_to(10.0, 60.0)
  drone.end_flight()
  expect drone.recorder.volumes().unknown_ul == 41 * full_flow
  expect drone.spot(10.2, 30.2).l_per_ha == 0.0
  expect drone.spot(10.2, each(15.2, 45.2)).coverage
    == if is_blind { :unverified } else { :covered }
  expect drone.coverages(10.2, [6.2, 54.7]) == [:covered, :covered]

  drone.tick(0)
  drone.fly_to(10.0, 0.0)
  drone.end_flight()
  for x in 0..=12 {
    for y in 0..=40 {
      // The first row is on the edge of the ground that both flights sprayed with a fix.
      spot = drone.spot(7.0 + F64(x) / 2.0, 20.0 + F64(y) / 2.0)
      expect spot.coverage == if y == 0 and spot.l_per_ha > 75.0 { :too_much } else { :unverified }
    }
  }

  expect drone.spot(14.2, 30.2).coverage == if is_blind { :unverified } else { :too_little }
}

test "a curve that's flown blind is never shown as covered" {
  var drone = drone_over(rectangle(30.0, 60.0), 5.0, 0.0)
  drone.fly_to(5.0, 20.0)
  drone.fly_in(:no_fix, 25.0, 30.0)
  drone.fly_in(:no_fix, 5.0, 40.0)
  drone.fly_to(5.0, 60.0)
  drone.end_flight()
  for x in 0..30 {
    for y in 20..40 {
      spot = drone.spot(F64(x) + 0.2, F64(y) + 0.2)
      expect spot.l_per_ha < 1.0 and spot.coverage is :too_little | :unverified
    }
  }
}

test "the ends of two lanes are unverified if the fix is lost over the turn" {
  var drone = drone_after_blind_turn()
  survey = drone.recorder.survey()
  expect (survey.volumes.metered_ul, survey.volumes.unknown_ul) == (6_000_000, 1_215_000)
  expect drone.coverages(3.2, [92.0, 50.0, 20.0]) == [:unverified, :unverified, :covered]
  expect drone.spot(9.2, 92.0).coverage == :unverified
  expect survey.runs.size == 2 and survey.runs.all(run => run.unverified_m2 == run.gap_m2)

  drone.spray_again(3.0, 80.0, 100.0)
  drone.spray_again(9.0, 80.0, 100.0)
  for spot in [drone.spot(3.2, 92.0), drone.spot(9.2, 92.0)] {
    expect spot.coverage == :unverified and spot.l_per_ha.is_near(50.0, 1.0)
  }
}

test "ground that's sprayed blind is unverified, whether or not the fix comes back" {
  var drone = drone_over(rectangle(6.0, 200.0), 3.0, 0.0)
  drone.fly_to(3.0, 100.0)
  drone.fly_in(:no_fix, 3.0, 120.0)
  for _ in 0..600 { drone.fly_in(:no_fix, 3.0, 120.0, 0) }
  for _ in 0..each(0, 1, 10) { drone.tick(0) }
  drone.end_flight()
  expect drone.coverages(3.2, [50.0, 60.0, 115.0, 140.0, 150.0])
    == [:covered, :unverified, :unverified, :unverified, :too_little]

  drone.spray_again(3.0, 100.0, 200.0)
  expect drone.coverages(3.2, [115.0, 150.0]) == [:unverified, :covered]
}

test "a lane is unverified if the drone drifts over it blind" {
  var drone = drone_over(rectangle(12.0, 100.0), 3.0, 0.0)
  drone.fly_to(3.0, 100.0)
  drone.fly_to(9.0, 100.0, 0)
  drone.fly_to(9.0, 70.0)
  drone.fly_in(:no_fix, 3.0, 50.0)
  drone.fly_in(:no_fix, 9.0, 30.0)
  drone.fly_to(9.0, 0.0)
  drone.end_flight()
  expect drone.coverages(3.2, [50.0, 2.0]) == [:unverified, :covered]
}

test "an outage with the pump off casts no doubt" {
  var drone = drone_over(rectangle(30.0, 60.0), 10.0, 0.0)
  drone.fly_to(10.0, 60.0)
  drone.fly_in(each(Outage.all), 10.0, 10.0, 0)
  drone.fly_to(10.0, 0.0, 0)
  drone.end_flight()
  expect not ground_of(drone.recorder).is_unverified.has(true)
}

test "flying home blind with the pump off leaves the field covered" {
  var drone = drone_over(rectangle(6.0, 100.0), 3.0, 0.0)
  drone.fly_to(3.0, 100.0)
  drone.fly_in(:no_fix, 3.0, 0.0, 0)
  drone.end_flight()
  expect drone.recorder.survey().covered_m2 == 600.0
}

test "an outage that lasts until landing isn't joined to the next flight" {
  var drone = drone_over(rectangle(30.0, 60.0), 10.0, 0.0, with_top_speed(1.0))
  drone.fly_to(10.0, 20.0)
  drone.fly_in(:no_fix, 10.0, 55.0)
  drone.end_flight()
  drone.fly_to(10.0, 60.0, 0)
  drone.end_flight()
  expect drone.spot(10.2, 19.7).coverage == :unverified
  expect drone.spot(10.2, 40.2).coverage == :too_little
}

test "a close top speed keeps the doubt small" {
  drone = drone_after_blind_turn(with_top_speed(5.0))
  expect drone.coverages(3.2, [99.7, 92.0, 50.0]) == [:unverified, :unverified, :covered]
  expect drone.spot(9.2, 92.0).coverage == :unverified
}

test "the straight line is unverified even if it's too long for the top speed" {
  var drone = drone_over(rectangle(30.0, 100.0), 3.0, 0.0, with_top_speed(1.0))
  drone.spray_blind_lane(3.0)
  drone.end_flight()
  expect [3.2, 9.2].map(x => drone.spot(x, 50.0).coverage) == [:unverified, :too_little]
}

test "the reach goes by when the pump ran, and not by the whole outage" {
  var drone = drone_over(rectangle(6.0, 200.0), 3.0, 100.0)
  drone.tick(0)
  for _ in 0..600 { drone.fly_in(:no_fix, 3.0, 100.0, 0) }
  drone.fly_in(:no_fix, 3.0, 120.0)
  for _ in 0..2 { drone.tick(0) }
  drone.end_flight()

  // The pump started 4.1 s before the fix came back, so the reach is 44 m from there.
  expect drone.coverages(3.2, [75.2, 76.2, 163.7, 164.7])
    == [:too_little, :unverified, :unverified, :too_little]
}

test "the reach allows for the widest spray in the outage, and not just the last" {
  var drone = drone_over(rectangle(30.0, 60.0), 10.0, 20.0, with_top_speed(0.1))
  drone.tick(0)
  for height in [3.0, 9.0, 3.0, 3.0] {
    drone.height = height
    drone.fly_in(:no_fix, 10.0, 20.0)
  }

  drone.rest()
  expect [15.7, 16.7].map(x => drone.spot(x, 20.2).coverage) == [:unverified, :too_little]
}

test "the reach allows for a high drone's wide spray when the heights are lost too" {
  var drone = drone_over(rectangle(30.0, 60.0), 10.0, 0.0, with_top_speed(5.0))
  drone.height = 9.0
  drone.fly_to(10.0, 20.0)
  drone.fly_in(:no_radio, 10.0, 26.0)
  drone.fly_to(10.0, 60.0, 0)
  drone.end_flight()

  // The spray is 12 m wide, and the reach is an ellipse that's 17.4 m wide.
  expect [15.7, 18.2, 19.2].map(x => drone.spot(x, 23.2).coverage)
    == [:unverified, :unverified, :too_little]
}

test "a flight's only fix limits the reach" {
  var drone = drone_over(rectangle(6.0, 100.0), 3.0, 0.0)
  drone.fly_in(:no_fix, 3.0, 20.0)
  drone.end_flight()
  expect drone.coverages(3.2, [15.0, 42.0, 44.0]) == [:unverified, :unverified, :too_little]
}

test "a fix from before the meter's first reading limits the reach" {
  var drone = drone_over(rectangle(6.0, 100.0), 3.0, 0.0)
  drone.end_flight()
  for _ in 0..5 { drone.fly_in(:no_flow, 3.0, 0.0, 0) }
  drone.fly_in(:no_fix, 3.0, 0.0, 0)
  drone.fly_in(:no_fix, 3.0, 20.0)
  drone.end_flight()
  expect drone.coverages(3.2, [15.0, 43.0, 45.0]) == [:unverified, :unverified, :too_little]
}

test "lone fixes keep the doubt near the lane, unless one of them strays" {
  (middle, expected) = each((Flicker.true_fix, Coverage.too_little), (:stray_fix, :unverified))
  var drone = drone_over(rectangle(60.0, 100.0), 3.0, 0.0)
  drone.fly_to(3.0, 10.0)
  for y in 15..=90 by 5 {
    drone.fly_in(:no_fix, 3.0, F64(y))
    drone.flicker(if y == 50 { middle } else { :true_fix })
  }

  drone.fly_to(3.0, 100.0)
  drone.end_flight()
  expect [3.2, 12.2].map(x => drone.spot(x, 50.0).coverage) == [:unverified, expected]
  expect drone.reports.size == 1
}

test "the straight line runs to a lone fix too, even if it's too far for the top speed" {
  var drone = drone_over(rectangle(30.0, 100.0), 3.0, 0.0, with_top_speed(1.0))
  drone.fly_in(:no_fix, 3.0, 60.0)
  drone.tick(0)
  drone.end_flight()
  expect [3.2, 9.2].map(x => drone.spot(x, 30.0).coverage) == [:unverified, :too_little]
}

test "a lone fix that's a little too far for the top speed doesn't narrow the reach" {
  var drone = drone_over(rectangle(30.0, 100.0), 3.0, 0.0, with_top_speed(5.0))
  drone.fly_to(3.0, 40.0, 0)
  drone.fly_in(:no_fix, 3.0, 50.0)
  drone.recorder.push_position(drone.time, place(3.0, 29.0))
  drone.fly_in(:no_fix, 3.0, 40.0)
  drone.rest()
  expect drone.spot(3.2, 52.2).coverage == :unverified
}

test "ground is unverified while its outage is still going on" {
  var drone = drone_over(rectangle(6.0, 100.0), 3.0, 0.0)
  drone.fly_to(3.0, 100.0)
  drone.fly_in(:no_fix, 3.0, 80.0)
  drone.outage = :no_fix
  drone.rest()
  expect drone.coverages(3.2, [85.0, 58.0, 56.0]) == [:unverified, :unverified, :covered]
  expect drone.recorder.survey().unverified_m2.is_near(6.0 * 43.0, 3.0)
}

test "an outage is shown while only the meter is heard, if the pump is on" {
  (flow, expected) = each((full_flow, Coverage.unverified), (0, :covered))
  var drone = drone_over(rectangle(6.0, 100.0), 3.0, 0.0)
  drone.fly_to(3.0, 100.0)
  (drone.outage, drone.are_headings_and_heights_silent) = (:no_positions, true)
  drone.fly_to(3.0, 80.0, flow)
  _ = drone.hover(600)
  expect drone.coverages(3.2, [85.0, 55.0]) == [expected, :covered]
}

test "late readings that arrive last don't cut a blind flight short" {
  var drone = drone_over(rectangle(6.0, 100.0), 3.0, 0.0, with_top_speed(5.0))
  drone.fly_to(3.0, 40.0)
  drone.is_meter_silent = true
  drone.fly_in(:no_positions, 3.0, 50.0)
  drone.delays = [2000]
  drone.fly_in(:no_positions, 3.0, 50.5)
  drone.delays = [0]
  drone.fly_in(:no_positions, 3.0, 60.0)
  drone.end_flight()
  expect drone.coverages(3.2, [59.7, 64.2]) == [:unverified, :too_little]
}

test "any one sensor shows that the flight went on, and nothing is known once all have stopped" {
  sensor = each(0..5)
  var drone = drone_over(rectangle(6.0, 100.0), 3.0, 0.0)
  drone.fly_to(3.0, 20.0)
  for tick in 1..=40 {
    time = drone.time + 100 * tick
    match sensor {
      0 => drone.recorder.push_position(time, none)
      1 => drone.recorder.push_heading(time, 0.0)
      2 => drone.recorder.push_height(time, 3.0)
      3 => drone.recorder.push_flow(time, drone.meter + full_flow * tick)
      else => {}
    }
  }

  drone.end_flight()
  expect drone.recorder.survey().unverified_m2
    .is_near(if sensor < 4 { 6.0 * 63.0 } else { 0.0 }, 3.0)
}
