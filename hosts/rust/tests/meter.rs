//! Checks that the sample station keeps recording when the meter's totals go wrong.

mod three_lanes;

use station::drone::{place, settings, Drone};
use station::{Packet, Reading, Station};
use stet_coverage::{Recorder, Survey};

/// Sprays a lane of 400 m in 80 s, which takes 12 L. `change` gives each total as it's received,
/// from its time and its true value.
fn survey_with(change: impl Fn(i64, i64) -> i64) -> Survey {
    let corners = [place(0.0, 0.0), place(6.0, 0.0), place(6.0, 400.0), place(0.0, 400.0)];
    let mut station = Station::new(Recorder::new(&corners, &settings()).unwrap());
    let mut drone = Drone::new(0.0);
    drone.meter_ul = 40_000_000;
    drone.spray((3.0, 0.0), (3.0, 400.0));
    drone.fly_home();
    for Packet { time_ms, mut reading } in drone.packets() {
        if let Reading::FlowTotal(total_ul) = &mut reading {
            *total_ul = change(time_ms, *total_ul);
        }
        station.receive(&Packet { time_ms, reading }).unwrap();
    }

    station.recorder.end_flight().unwrap();
    station.recorder.survey().unwrap()
}

#[test]
fn one_total_that_is_too_high_does_not_cost_the_rest_of_the_job() {
    let survey = survey_with(|time, total| if time == 10_000 { total + 30_000_000 } else { total });
    assert_eq!((survey.volumes.metered_ul, survey.covered_m2), (12_000_000, 2400.0));
}

#[test]
fn two_in_a_row_that_are_too_high_do_not_cost_the_rest_of_the_job() {
    let is_garbled = |time| time == 10_000 || time == 10_100;
    let survey =
        survey_with(|time, total| if is_garbled(time) { total + 30_000_000 } else { total });
    assert!(survey.covered_m2 >= 2385.0, "{} m2", survey.covered_m2);
}

#[test]
fn any_flipped_bit_spoils_only_the_ground_where_it_came() {
    for bit in 0..40 {
        for at in [100, 10_000, 70_000] {
            let survey =
                survey_with(|time, total| if time == at { total ^ (1 << bit) } else { total });

            // A total that's a little too high is passed within 3 s, which is 15 m of the lane.
            assert!(survey.covered_m2 >= 2300.0, "bit {bit} at {at}: {} m2", survey.covered_m2);
        }
    }
}

#[test]
fn a_meter_that_counts_on_from_another_total_loses_only_one_reading() {
    // At 10 s, the true total is 41,350,000.
    for shift in [-41_350_000, -2_000_000, 600_000_000] {
        let survey = survey_with(|time, total| if time >= 10_000 { total + shift } else { total });
        assert_eq!(survey.volumes.metered_ul, 12_000_000 - 15_000, "{shift}");
        assert!(survey.covered_m2 >= 2394.0, "{shift}: {} m2", survey.covered_m2);
    }
}

#[test]
fn a_meter_that_reads_zero_for_four_seconds_is_taken_to_be_zeroed_and_counted_twice() {
    let mut drone = three_lanes::Drone::on_pad();
    drone.spray_field_on_schedule();
    for packet in &mut drone.packets {
        if three_lanes::is_total(packet) && (35_000..39_000).contains(&packet.time_ms) {
            packet.reading = Reading::FlowTotal(0);
        }
    }
    assert_eq!(three_lanes::record(&drone.packets).survey.volumes.metered_ul, 12_000_000);
}
