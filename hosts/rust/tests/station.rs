//! Checks that the sample station keeps recording when the meter's totals go wrong.

use station::drone::{place, settings, Drone};
use station::{Packet, Reading};
use stet_coverage::{Recorder, Survey};

/// Sprays a lane of 400 m in 80 s, which takes 12 L. `change` gives each total as it's received,
/// from its time and its true value.
fn survey_with(change: impl Fn(i64, i64) -> i64) -> Survey {
    let corners = [place(0.0, 0.0), place(6.0, 0.0), place(6.0, 400.0), place(0.0, 400.0)];
    let mut recorder = Recorder::new(&corners, &settings()).unwrap();
    let mut drone = Drone::new(0.0);
    drone.meter_ul = 40_000_000;
    drone.spray((3.0, 0.0), (3.0, 400.0));
    drone.fly_home();
    for Packet { time_ms, mut reading } in drone.packets() {
        if let Reading::FlowTotal(total_ul) = &mut reading {
            *total_ul = change(time_ms, *total_ul);
        }
        station::receive(&mut recorder, &Packet { time_ms, reading }).unwrap();
    }

    recorder.end_flight().unwrap();
    recorder.survey().unwrap()
}

#[test]
fn one_total_that_is_too_high_does_not_cost_the_rest_of_the_job() {
    let survey =
        survey_with(|time, total| if time == 10_000 { total + 30_000_000 } else { total });
    assert!(survey.covered_m2 >= 2385.0, "{} m2", survey.covered_m2);
}
