//! Checks that no liquid is lost or invented when the radio repeats or delays packets.

mod three_lanes;

use station::{Packet, Reading};
use three_lanes::{record, Dice, Drone, Job};

/// The packets of a perfect job, and when its second lane begins.
fn perfect_job() -> (Vec<Packet>, i64) {
    let mut drone = Drone::on_pad();
    let [_, second_ms, _] = drone.spray_field();
    (drone.sent(), second_ms)
}

/// How many of the packets have been sent by this time.
fn count_by(packets: &[Packet], time_ms: i64) -> usize {
    packets.partition_point(|packet| packet.time_ms <= time_ms)
}

/// At a time, the radio sends the packets of this long before it again.
fn with_repeat(packets: &[Packet], at_ms: i64, for_ms: i64) -> Vec<Packet> {
    let (from, to) = (count_by(packets, at_ms - for_ms), count_by(packets, at_ms));
    [&packets[..to], &packets[from..]].concat()
}

/// The radio is lost between two times, and its backlog comes after this long of live packets.
fn with_backlog(packets: &[Packet], from_ms: i64, to_ms: i64, live_ms: i64) -> Vec<Packet> {
    let [from, to, live] = [from_ms, to_ms, to_ms + live_ms].map(|time| count_by(packets, time));
    [&packets[..from], &packets[to..live], &packets[from..to], &packets[live..]].concat()
}

/// The meter has `start_ul` at first, and is zeroed at a time.
fn with_zeroing(packets: &[Packet], start_ul: i64, at_ms: i64) -> Vec<Packet> {
    let (mut packets, mut zero_ul) = (packets.to_vec(), -start_ul);
    for packet in &mut packets {
        if let Reading::FlowTotal(total_ul) = &mut packet.reading {
            if packet.time_ms == at_ms {
                zero_ul = *total_ul;
            }
            *total_ul -= zero_ul;
        }
    }
    packets
}

#[test]
fn packets_that_are_sent_again_are_not_counted_again() {
    let (packets, second_ms) = perfect_job();
    for for_ms in [10_000, 3200, 55_000] {
        record(&with_repeat(&packets, second_ms + 15_000, for_ms)).assert_perfect(0);
    }
}

#[test]
fn a_repeat_of_over_a_minute_is_taken_for_a_restarted_clock() {
    let mut drone = Drone::on_pad();
    drone.spray_field_on_schedule();
    let packets = drone.sent();
    let survey = record(&[&packets[..count_by(&packets, 70_000)], &packets].concat()).survey;
    assert_eq!(survey.volumes.metered_ul, 14_250_000);
    assert_eq!((survey.too_much_m2, survey.covered_m2), (1050.0, 750.0));
}

#[test]
fn a_backlog_that_comes_after_the_first_live_packets_is_not_counted_again() {
    let (packets, second_ms) = perfect_job();
    let outcome = record(&with_backlog(&packets, second_ms + 5000, second_ms + 15_000, 100));
    assert_eq!(outcome.survey.volumes.metered_ul, 9_000_000);
    assert_eq!(outcome.pass_volumes().iter().sum::<i64>(), 9_000_000);
    assert_eq!((outcome.survey.too_little_m2, outcome.survey.too_much_m2), (0.0, 0.0));
}

#[test]
fn a_meter_that_is_zeroed_between_lanes_is_followed() {
    let mut drone = Drone::on_pad();
    let [first_ms, ..] = drone.spray_field();
    record(&with_zeroing(&drone.sent(), 0, first_ms + 25_000)).assert_perfect(0);
}

/// The packets of a job whose meter may be zeroed at any time, and whose fix is lost at the end.
fn drawn_job(dice: &mut Dice, start_ul: i64) -> Vec<Packet> {
    let mut drone = Drone::on_pad();
    drone.lags_ms = [dice.below(100), dice.below(100), dice.below(100), 0];
    drone.spray_field();
    (drone.has_fix, drone.height) = (false, 3.0);
    drone.wait(4000);
    with_zeroing(&drone.sent(), start_ul, 100 * dice.below(2000))
}

#[test]
fn a_repeat_of_any_packets_from_the_last_minute_changes_nothing() {
    for seed in 0..100 {
        let mut dice = Dice(seed);
        let start_ul = dice.one_of(&[0, 40_000_000]);
        let packets = drawn_job(&mut dice, start_ul);
        let mut job = Job::new();
        for (i, packet) in packets.iter().enumerate() {
            job.receive(&[*packet]);
            let is_last = i + 1 == packets.len();
            if is_last && dice.below(2) == 0 {
                job.end_flight();
            }

            if is_last || dice.below(1000) == 0 {
                let age_ms = dice.below(60_001);
                let from = count_by(&packets, packet.time_ms - dice.one_of(&[age_ms, 60_000]) - 1);
                let to = from + dice.below((i + 2 - from) as i64) as usize;
                job.receive(&packets[from..dice.one_of(&[to, i + 1])]);
            }
        }
        assert!(job.finish() == record(&packets), "seed {seed}");
    }
}

#[test]
fn a_repeat_from_before_a_change_of_battery_changes_nothing() {
    for seed in 0..30 {
        let mut dice = Dice(seed);
        let mut drone = Drone::on_pad();
        drone.time_ms = dice.one_of(&[30_000, 600_000]);
        drone.spray_lane(3.0);
        drone.land();
        let first = drone.sent();
        (drone.time_ms, drone.meter_ul) = (0, dice.one_of(&[0, drone.meter_ul]));
        drone.wait(4000);
        drone.spray_lane(9.0);
        drone.spray_lane(15.0);
        let second = drone.sent();

        // The last lane ended 25 s before the battery was changed.
        let (early, rest) = second.split_at(count_by(&second, dice.below(15_000)));
        let repeated = &first[first.len() - 4 * 400..];
        record(&[&first, early, repeated, early, rest].concat()).assert_perfect(0);
    }
}

#[test]
fn whatever_is_delayed_by_up_to_a_minute_the_same_volume_is_metered() {
    for seed in 0..200 {
        let mut dice = Dice(seed);
        let packets = drawn_job(&mut dice, 40_000_000);
        let (from_ms, for_ms) = (dice.below(150_000) - 10_000, dice.below(60_000));
        let (one_in, delay_ms) = (dice.one_of(&[1, 1, 2, 20]), dice.below(60_000));
        let live_ms = dice.one_of(&[100, 2000, 5000, 30_000]).min(60_000 - for_ms);

        // They come all at once, each as late as the others, or each at its own time.
        let kind = dice.below(3);
        let mut delayed = packets.clone();
        delayed.sort_by_cached_key(|packet| {
            if !(from_ms..from_ms + for_ms).contains(&packet.time_ms) || dice.below(one_in) > 0 {
                return packet.time_ms;
            }
            match kind {
                0 => from_ms + for_ms + live_ms,
                1 => packet.time_ms + delay_ms,
                _ => packet.time_ms + dice.below(delay_ms + 1),
            }
        });

        let [prompt, late] = [packets, delayed].map(|all| record(&all).survey.volumes.metered_ul);
        assert_eq!(late, prompt, "seed {seed}");
    }
}

#[test]
fn a_total_whose_time_is_garbled_does_not_make_the_true_ones_seem_late() {
    let (packets, second_ms) = perfect_job();
    for at_ms in [0, second_ms - 5000, second_ms + 5000] {
        for shift_ms in [5000, 32_768, 65_536] {
            let mut garbled = packets.clone();
            garbled[count_by(&packets, at_ms) - 1].time_ms += shift_ms;
            let survey = record(&garbled).survey;
            assert_eq!(survey.volumes.metered_ul, 9_000_000);
            assert!(survey.covered_m2 >= 1750.0, "{at_ms} {shift_ms}: {}", survey.covered_m2);
        }
    }
}

#[test]
fn flights_of_under_a_minute_are_not_taken_for_repeats_of_one_another() {
    for is_zeroed in [false, true] {
        for is_ended in [false, true] {
            let (mut job, mut meter_ul) = (Job::new(), 0);
            for east in [3.0, 15.0] {
                let mut drone = Drone::on_pad();
                drone.meter_ul = if is_zeroed { 0 } else { meter_ul };
                drone.wait(5000);
                drone.spray_lane(east);
                job.receive(&drone.sent());
                meter_ul = drone.meter_ul;
                if is_ended {
                    job.end_flight();
                }
            }

            let survey = job.finish().survey;
            assert_eq!(survey.volumes.metered_ul, 6_000_000, "{is_zeroed} {is_ended}");
            assert!(!is_ended || survey.covered_m2 == 1200.0, "{is_zeroed}: {}", survey.covered_m2);
        }
    }
}

#[test]
fn a_backlog_shows_that_the_meter_was_zeroed_even_if_it_has_passed_its_old_total_since() {
    let mut drone = Drone::on_pad();
    let [first_ms, second_ms, _] = drone.spray_field();
    let packets = with_zeroing(&drone.sent(), 0, first_ms + 25_000);
    for live_ms in [100, 2000, 6000] {
        let late = with_backlog(&packets, first_ms + 5000, second_ms + 10_000, live_ms);
        assert_eq!(record(&late).survey.volumes.metered_ul, 9_000_000, "{live_ms}");
    }
}

#[test]
fn one_total_in_a_backlog_that_is_too_low_is_not_taken_for_a_zeroed_meter() {
    let (mut packets, second_ms) = perfect_job();
    let at = count_by(&packets, second_ms + 10_000) - 1;
    packets[at].reading = Reading::FlowTotal(0);
    let late = with_backlog(&packets, second_ms + 5000, second_ms + 15_000, 100);
    assert_eq!(record(&late).survey.volumes.metered_ul, 9_000_000);
}
