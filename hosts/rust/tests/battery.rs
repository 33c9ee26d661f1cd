//! Checks that the sample station follows a change of battery, however soon after a flight's end.

mod three_lanes;

use station::Reading;
use three_lanes::{is_total, record, Dice, Drone, Job};

#[test]
fn a_change_of_battery_just_after_the_flight_is_ended_is_followed() {
    for pad_ms in [1000, 3000, 10_000] {
        let (mut job, mut drone) = (Job::new(), Drone::on_pad());
        drone.time_ms = 500_000;
        drone.spray_lane(3.0);
        drone.land();
        drone.wait(552_500 - drone.time_ms);
        job.receive(&drone.sent());
        job.end_flight();
        drone.wait(pad_ms);

        drone.time_ms = 130;
        drone.wait(499_400);
        drone.spray_lane(9.0);
        drone.wait(3700);
        drone.spray_lane(15.0);
        drone.land();
        job.receive(&drone.sent());
        job.finish().assert_perfect(0);
    }
}

#[test]
fn a_clock_that_goes_back_by_over_a_minute_is_followed_as_if_the_flight_was_ended_just_then() {
    for seed in 0..60 {
        let mut dice = Dice(seed);
        let mut drone = Drone::on_pad();
        drone.time_ms = 100_000;
        drone.lags_ms = [dice.below(100), dice.below(100), dice.below(100), 0];
        drone.spray_lane(3.0);
        drone.land();
        let first = drone.sent();

        // After the flight's end, the radio may be lost for a while, and the meter may be silent.
        drone.time_ms += dice.one_of(&[0, 0, 20_000]);
        drone.wait(100 * dice.one_of(&[0, 1, 10, 30, 31, 100]));
        let has_meter = dice.below(4) > 0;
        drone.packets.retain(|packet| has_meter || !is_total(packet));
        let pad = drone.sent();

        // The last lane is sprayed as the new clock gets to where the old one stopped.
        let old_ms = pad.last().or(first.last()).unwrap().time_ms;
        drone.time_ms = old_ms - dice.one_of(&[60_200, 62_000, 90_000]) - dice.below(100);
        drone.meter_ul = dice.one_of(&[0, drone.meter_ul]);
        drone.wait(100 * ((old_ms - 55_000 - drone.time_ms) / 100));
        drone.spray_lane(9.0);
        drone.spray_lane(15.0);
        let second = drone.sent();

        let [noticed, told] = [false, true].map(|is_told| {
            let mut job = Job::new();
            job.receive(&first);
            job.end_flight();
            job.receive(&pad);
            if is_told {
                job.end_flight();
            }
            job.receive(&second);
            job.finish()
        });
        assert!(noticed == told, "seed {seed}");
        told.assert_perfect(0);
    }
}

#[test]
fn a_flight_that_the_caller_began_is_recorded_from_its_first_reading() {
    let (mut job, mut drone) = (Job::new(), Drone::on_pad());
    for east in [3.0, 9.0, 15.0] {
        drone.time_ms = 600_000;
        drone.line_up(east);
        job.receive(&drone.sent());
        job.end_flight();
        drone.time_ms = 0;
        drone.spray_lane(east);
        job.receive(&drone.sent());
        job.end_flight();
    }
    job.finish().assert_perfect(0);
}

#[test]
fn positions_whose_times_are_garbled_forward_do_not_make_the_clock_seem_to_go_back() {
    let mut drone = Drone::on_pad();
    drone.line_up(3.0);
    drone.sent();
    let [first_ms, second_ms, _] = drone.spray_field();
    for from_ms in [first_ms + 500, second_ms + 5000] {
        let mut packets = drone.packets.clone();
        for packet in &mut packets {
            let is_position = matches!(packet.reading, Reading::Position(_));
            if is_position && (from_ms..from_ms + 300).contains(&packet.time_ms) {
                packet.time_ms += 1 << 20;
            }
        }
        record(&packets).assert_perfect(0);
    }
}

#[test]
fn a_meter_whose_own_clock_is_far_behind_is_still_counted() {
    let mut drone = Drone::on_pad();
    drone.time_ms = 600_000;
    drone.spray_field();
    let mut packets = drone.sent();
    packets.iter_mut().filter(|packet| is_total(packet)).for_each(|p| p.time_ms -= 600_000);
    assert_eq!(record(&packets).survey.volumes.metered_ul, 9_000_000);
}
