//! Checks that what real sensors read on the pad leaves a well sprayed field covered.

mod three_lanes;

use station::{Packet, Reading};
use three_lanes::{is_total, record, Drone, Outcome};

/// Primes with no fix, and then sprays the field.
fn job_with_pad_at(height: f64) -> Outcome {
    let mut drone = Drone::on_pad();
    (drone.has_fix, drone.height) = (false, height);
    drone.wait(3000);
    drone.pump(200_000, 5000);
    drone.wait(40_000);
    drone.spray_field();
    record(&drone.sent())
}

#[test]
fn a_height_just_below_zero_is_on_the_ground() {
    for height in [-0.02, -0.5] {
        job_with_pad_at(height).assert_perfect(200_000);
    }
}

#[test]
fn a_lower_height_is_no_reading() {
    for height in [-0.51, -1.0] {
        assert_eq!(job_with_pad_at(height).survey.unverified_m2, 1800.0);
    }
}

const LATE_HEIGHTS: [i64; 4] = [0, 0, 50, 0];
const LATE_POSITIONS: [i64; 4] = [50, 0, 0, 0];

fn is_height(packet: &Packet) -> bool {
    matches!(packet.reading, Reading::Height(_))
}

#[test]
fn priming_just_after_a_change_of_battery_casts_no_doubt() {
    for (lags_ms, keeps_fix) in [(LATE_HEIGHTS, true), (LATE_POSITIONS, false)] {
        let mut drone = Drone::on_pad();
        drone.lags_ms = lags_ms;
        drone.spray_field();
        drone.has_fix = keeps_fix;
        drone.wait(40_000);

        (drone.time_ms, drone.has_fix) = (0, false);
        drone.wait(2000);
        drone.pump(200_000, 5000);
        drone.wait(40_000);
        drone.has_fix = true;
        drone.wait(2000);
        record(&drone.sent()).assert_perfect(200_000);
    }
}

#[test]
fn a_meter_that_starts_late_on_the_pad_casts_no_doubt_unless_the_heights_do_too() {
    let [prompt, late] = [0, 1500].map(|first_height_ms| {
        let mut drone = Drone::on_pad();
        (drone.lags_ms, drone.has_fix, drone.meter_ul) = (LATE_HEIGHTS, false, 5_000_000);
        drone.wait(42_000);
        drone.packets.retain(|packet| !is_total(packet) || packet.time_ms >= 2000);
        drone.packets.retain(|packet| !is_height(packet) || packet.time_ms >= first_height_ms);
        drone.spray_field();
        record(&drone.sent())
    });
    prompt.assert_perfect(0);
    assert_eq!(late.survey.unverified_m2, 1800.0);
}

/// Sprays the field, and pumps with no fix for the flight's last 10 s. One sensor may stop early.
fn job_with_rinse(
    lags_ms: [i64; 4],
    volume_ul: i64,
    stops: fn(&Packet) -> bool,
    early_ms: i64,
) -> Outcome {
    let mut drone = Drone::on_pad();
    drone.lags_ms = lags_ms;
    drone.spray_field();
    drone.wait(3000);
    drone.has_fix = false;
    drone.pump(volume_ul, 10_000);
    drone.packets.retain(|packet| !stops(packet) || packet.time_ms < drone.time_ms - early_ms);
    record(&drone.sent())
}

#[test]
fn rinsing_until_the_flight_ends_casts_no_doubt_unless_the_heights_stop_early() {
    // The last total is read 50 ms before the pump stops.
    job_with_rinse([0, 0, 0, 50], 500_000, is_height, 0).assert_perfect(497_500);
    let unverified = job_with_rinse([0, 0, 0, 50], 500_000, is_height, 1500).survey.unverified_m2;
    assert!((1650.0..1700.0).contains(&unverified), "{unverified} m2");
}

#[test]
fn a_meter_that_stops_early_on_the_pad_casts_no_doubt() {
    job_with_rinse(LATE_POSITIONS, 0, is_total, 12_000).assert_perfect(0);
}
