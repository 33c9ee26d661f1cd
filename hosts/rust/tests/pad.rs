//! Checks that what real sensors read on the pad leaves a well sprayed field covered.

mod three_lanes;

use three_lanes::{record, Drone, Outcome};

/// Primes with no fix, and then sprays the field.
fn job_with_pad_at(height: f64) -> Outcome {
    let mut drone = Drone::on_pad();
    (drone.has_fix, drone.height) = (false, height);
    drone.wait(3000);
    drone.pump(200_000, 5000);
    drone.wait(40_000);
    drone.spray_field();
    record(&drone.sent())
}

#[test]
fn a_height_just_below_zero_is_on_the_ground() {
    for height in [-0.02, -0.5] {
        job_with_pad_at(height).assert_perfect(200_000);
    }
}

#[test]
fn a_lower_height_is_no_reading() {
    for height in [-0.51, -1.0] {
        assert_eq!(job_with_pad_at(height).survey.unverified_m2, 1800.0);
    }
}
