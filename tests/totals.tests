// The meter's totals: which are refused, and which are dropped for being too high.

import ../coverage { Recorder }
import ../src/ledger { Volumes, max_microliters }
import ../src/samples { rectangle, sprayer }
import ../src/settings { Settings }
import ./draws { DelayTicks, Leg, SilentTicks }
import ./drone { Drone, drone_over, full_flow }

// What comes just before a total that's too high.
type Upset = nothing | restart | new_flight | late_total | early_total | silence(SilentTicks)

// It's more than the meter gains in a tick, and no more than it may gain in one reading.
type Excess = Int where 15_001 <= it <= 400_000_000

// How long before the next true total a garbled one is stamped.
type Lead = Int where 1 <= it <= 5000

fn Drone.suffer(edit self, upset: Upset) {
  match upset {
    :nothing => {}
    :restart => {
      @recorder.restart_meter(0)
      @meter = 0
    }
    :new_flight => @end_flight()
    :late_total | :early_total => {
      @meter += full_flow
      @recorder.push_flow(@time + if upset == :late_total { 2000 } else { -2000 }, @meter)
    }
    :silence(ticks) => {
      @is_meter_silent = true
      _ = @hover(ticks)
      @is_meter_silent = false
    }
  }
}

test "the meter is followed across restarts and flights" {
  var recorder = Recorder.new(rectangle(10.0, 10.0), sprayer())
  recorder.push_flow(1000, 500)
  recorder.push_flow(1100, 600)
  expect recorder.push_flow(1200, 499) fails :meter_went_back
  _ = recorder.end_flight()
  recorder.push_flow(0, 620)
  recorder.restart_meter(0)
  recorder.push_flow(100, 3)
  recorder.restart_meter(9000)
  recorder.push_flow(200, 9004)
  _ = recorder.end_flight()
  expect recorder.volumes() == Volumes { metered_ul: 127, unknown_ul: 127 }
}

test "a garbled total is refused, and the true ones carry on" {
  var drone = drone_over(rectangle(30.0, 40.0), 10.0, 0.0)
  drone.fly_to(10.0, 20.0)
  expect drone.recorder.push_flow(drone.time + 50, 0xffff_ffff) fails :meter_jumped
  drone.fly_to(10.0, 40.0)
  drone.end_flight()
  expect drone.recorder.volumes().metered_ul == 80 * full_flow
}

test "a total that the ledger couldn't hold is refused" {
  settings = Settings { ..sprayer(), max_meter_step_ul: max_microliters }
  var recorder = Recorder.new(rectangle(10.0, 10.0), settings)
  recorder.restart_meter(0)
  recorder.push_flow(100, max_microliters)
  recorder.restart_meter(0)
  expect recorder.push_flow(200, 1) fails :meter_overflow
}

test "a meter that's zeroed and not restarted is refused" {
  var drone = drone_over(rectangle(6.0, 100.0), 3.0, 0.0)
  drone.fly_to(3.0, 50.0)
  expect drone.recorder.push_flow(drone.time + 100, 15_000) fails :meter_went_back
  expect drone.recorder.volumes().metered_ul == 1_500_000
}

test "one total that's too high is dropped when the next true one comes" {
  excess = each(16_777_216, 1_048_576, 268_435_456)
  var drone = drone_over(rectangle(6.0, 400.0), 3.0, 0.0)
  drone.fly_to(3.0, 50.0)
  drone.recorder.push_flow(drone.time + 50, drone.meter + excess)
  drone.reports.append(drone.recorder.poll())
  expect drone.fly_to(3.0, 400.0) succeeds
  drone.end_flight()
  survey = drone.recorder.survey()
  expect (drone.reports.size, survey.volumes.metered_ul, survey.covered_m2)
    == (1, 12_000_000, 2400.0)
}

test "a total may go back only as far as the one before the last, and only with a later time" {
  (delay, fall, is_accepted) =
    each((1, 1, true), (1, full_flow, true), (1, full_flow + 1, false), (0, 1, false))
  var drone = drone_over(rectangle(6.0, 100.0), 3.0, 0.0)
  drone.fly_to(3.0, 50.0)
  if is_accepted {
    drone.recorder.push_flow(drone.time + delay, drone.meter - fall)
  } else {
    expect drone.recorder.push_flow(drone.time + delay, drone.meter - fall) fails :meter_went_back
  }

  expect drone.recorder.volumes().metered_ul == 1_500_000 - if is_accepted { fall } else { 0 }
}

test "a total stands once it's placed, its flight is ended or the meter is restarted" {
  var drone = drone_over(rectangle(6.0, 100.0), 3.0, 0.0)
  drone.fly_to(3.0, 50.0)
  match each(0..3) {
    0 => drone.fly_in(:no_flow, 3.0, 65.0)
    1 => drone.end_flight()
    else => drone.recorder.restart_meter(drone.meter)
  }

  expect drone.recorder.push_flow(drone.time + 100, 1_499_999) fails :meter_went_back
  expect drone.recorder.volumes().metered_ul == 1_500_000
}

test "a job with totals that are too high comes out as if they had never come" (
  parts: [(Upset, Excess, Lead, Leg, Bool); 3],
  spray_delay: DelayTicks,
) {
  settings = Settings { ..sprayer(), cell_m: 2.0, spray_delay_ms: 100 * spray_delay }
  var drones = List.filled(2, drone_over(rectangle(60.0, 60.0), 30.0, 30.0, settings))
  for i, edit drone in drones {
    _ = drone.hover(50)
    for (upset, excess, lead, leg, has_fix) in parts {
      drone.outage = if has_fix { none } else { :no_fix }
      drone.suffer(upset)
      if i == 1 {
        drone.recorder.push_flow(drone.time + 100 - lead, drone.meter + excess)

        // A poll may place one that's stamped 3 s ago, and then it stands.
        if lead < 3100 { drone.reports.append(drone.recorder.poll()) }
      }

      _ = drone.fly_leg(leg)
    }

    drone.end_flight()
  }

  expect drones[0].agrees_with(drones[1])
}
