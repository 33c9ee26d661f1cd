//! Checks that the sample station keeps recording when the drone's clock restarts.

mod three_lanes;

use station::drone::{place, settings};
use station::{Packet, Reading};
use stet_coverage::Coverage;
use three_lanes::{Drone, Job, Outcome, FULL_FLOW};

/// Sprays the first of a field's two lanes, with the clock starting from this time.
fn after_first_lane(time_ms: i64) -> (Job, Drone) {
    let (mut job, mut drone) = (Job::with_width(12.0, &settings()), Drone::on_pad());
    (drone.time_ms, drone.at, drone.height) = (time_ms, (3.0, 0.0), 3.0);
    drone.fly_to((3.0, 100.0), FULL_FLOW);
    drone.wait(100);
    job.receive(&drone.sent());
    (job, drone)
}

#[test]
fn a_restarted_clock_does_not_cost_the_next_flight() {
    let (mut job, mut drone) = after_first_lane(600_000);
    drone.wait(4500);
    job.receive(&drone.sent());
    job.end_flight();
    drone.wait(5000);

    drone.time_ms = 0;
    drone.wait(4400);
    drone.fly_to((9.0, 100.0), 0);
    drone.fly_to((9.0, 0.0), FULL_FLOW);
    drone.wait(100);
    job.receive(&drone.sent());
    let Outcome { passes, survey } = job.finish();
    assert_eq!(passes.len(), 2);
    assert_eq!((survey.volumes.metered_ul, survey.volumes.unknown_ul), (6_000_000, 0));
    assert_eq!(survey.covered_m2, 1200.0);
}

#[test]
fn whenever_the_clock_restarts_each_pass_is_reported_and_its_liquid_is_counted_once() {
    for old_ms in [50_000, 600_000, 1_800_000_000_000] {
        for is_ended in [false, true] {
            for is_zeroed in [false, true] {
                for resting_ms in [0, 1400, 2800, 2900, 3000, 4400] {
                    check_restart(old_ms, is_ended, is_zeroed, resting_ms);
                }
            }
        }
    }
}

fn check_restart(old_ms: i64, is_ended: bool, is_zeroed: bool, resting_ms: i64) {
    let case = format!("{:?}", (old_ms, is_ended, is_zeroed, resting_ms));
    let (mut job, mut drone) = after_first_lane(old_ms);
    if is_ended {
        job.end_flight();
        drone.wait(5000);
    }

    (drone.time_ms, drone.at) = (0, (9.0, 100.0));
    if is_zeroed {
        drone.meter_ul = 0;
    }
    drone.wait(resting_ms);
    drone.fly_to((9.0, 0.0), FULL_FLOW);
    drone.wait(100);
    job.receive(&drone.sent());
    let outcome = job.finish();

    // A total that was accepted before the restart was noticed stays unknown.
    let early_ticks = if is_zeroed { 0 } else { (2900 - resting_ms).max(0) / 100 };
    assert_eq!(outcome.pass_volumes(), [3_000_000, 3_000_000 - early_ticks * FULL_FLOW], "{case}");
    let survey = outcome.survey;
    assert_eq!(survey.volumes.metered_ul, 6_000_000, "{case}");
    assert_eq!(survey.volumes.unknown_ul, early_ticks * FULL_FLOW, "{case}");
    assert_eq!(survey.covered_m2, 1200.0 - 3.0 * early_ticks as f64, "{case}");
}

#[test]
fn an_outage_before_the_restart_is_noticed_is_marked_just_if_the_pump_was_on() {
    for (flow_ul, expected) in [(FULL_FLOW, Coverage::Unverified), (0, Coverage::Covered)] {
        let (mut job, mut drone) = after_first_lane(600_000);
        drone.time_ms = 0;
        drone.wait(200);
        drone.has_fix = false;
        drone.fly_to((3.0, 90.0), flow_ul);
        drone.has_fix = true;
        drone.wait(4500);
        job.receive(&drone.sent());
        job.end_flight();
        let spot = job.station.recorder.spot(&place(3.2, 95.0)).unwrap().unwrap();
        assert_eq!(spot.coverage, expected);
    }
}

#[test]
fn a_flight_is_ended_only_for_three_seconds_of_positions_that_are_over_a_minute_behind() {
    let steady = |from: i64, to: i64| (from..=to).step_by(100).collect::<Vec<_>>();
    for (times, is_ended) in [
        (steady(0, 2900), false),
        (steady(0, 3000), true),
        (steady(556_900, 559_900), true),
        (steady(557_000, 570_000), false),
        (vec![5, 400_000, 9000], false),
        ([steady(0, 2000), vec![620_000], steady(2100, 4000)].concat(), false),
    ] {
        // The lane's last position is at 620,000, and its pass is waiting to be reported.
        let (mut job, _) = after_first_lane(600_000);
        for &time_ms in &times {
            let packet = Packet { time_ms, reading: Reading::Position(Some(place(3.0, 100.0))) };
            job.receive(&[packet]);
        }
        assert_eq!(job.passes.len(), usize::from(is_ended), "{times:?}");
    }
}

#[test]
fn a_total_with_a_garbled_time_just_before_the_restart_is_noticed_is_counted_once() {
    let (mut job, mut drone) = after_first_lane(600_000);
    (drone.time_ms, drone.meter_ul) = (0, drone.meter_ul + FULL_FLOW);
    drone.fly_to((3.0, 85.0), FULL_FLOW);
    drone.packets.push(Packet { time_ms: 610_000, reading: Reading::FlowTotal(drone.meter_ul) });
    drone.wait(4500);
    job.receive(&drone.sent());
    assert_eq!(job.finish().survey.volumes.metered_ul, drone.meter_ul);
}
