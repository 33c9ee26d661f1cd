//! Checks that no liquid is lost or invented when the radio repeats or delays packets.

mod three_lanes;

use station::{Packet, Reading};
use three_lanes::{record, Drone};

/// The packets of a perfect job, and when its second lane begins.
fn perfect_job() -> (Vec<Packet>, i64) {
    let mut drone = Drone::on_pad();
    let [_, second_ms, _] = drone.spray_field();
    (drone.sent(), second_ms)
}

/// How many of the packets have been sent by this time.
fn count_by(packets: &[Packet], time_ms: i64) -> usize {
    packets.partition_point(|packet| packet.time_ms <= time_ms)
}

/// At a time, the radio sends the packets of this long before it again.
fn with_repeat(packets: &[Packet], at_ms: i64, for_ms: i64) -> Vec<Packet> {
    let (from, to) = (count_by(packets, at_ms - for_ms), count_by(packets, at_ms));
    [&packets[..to], &packets[from..]].concat()
}

/// The radio is lost between two times, and its backlog comes after this long of live packets.
fn with_backlog(packets: &[Packet], from_ms: i64, to_ms: i64, live_ms: i64) -> Vec<Packet> {
    let [from, to, live] = [from_ms, to_ms, to_ms + live_ms].map(|time| count_by(packets, time));
    [&packets[..from], &packets[to..live], &packets[from..to], &packets[live..]].concat()
}

/// The meter has `start_ul` at first, and is zeroed at a time.
fn with_zeroing(packets: &[Packet], start_ul: i64, at_ms: i64) -> Vec<Packet> {
    let (mut packets, mut zero_ul) = (packets.to_vec(), -start_ul);
    for packet in &mut packets {
        if let Reading::FlowTotal(total_ul) = &mut packet.reading {
            if packet.time_ms == at_ms {
                zero_ul = *total_ul;
            }
            *total_ul -= zero_ul;
        }
    }
    packets
}

#[test]
fn packets_that_are_sent_again_are_not_counted_again() {
    let (packets, second_ms) = perfect_job();
    for for_ms in [10_000, 3200, 55_000] {
        record(&with_repeat(&packets, second_ms + 15_000, for_ms)).assert_perfect(0);
    }
}

#[test]
fn a_backlog_that_comes_after_the_first_live_packets_is_not_counted_again() {
    let (packets, second_ms) = perfect_job();
    let outcome = record(&with_backlog(&packets, second_ms + 5000, second_ms + 15_000, 100));
    assert_eq!(outcome.survey.volumes.metered_ul, 9_000_000);
    assert_eq!(outcome.pass_volumes().iter().sum::<i64>(), 9_000_000);
    assert_eq!((outcome.survey.too_little_m2, outcome.survey.too_much_m2), (0.0, 0.0));
}

#[test]
fn a_meter_that_is_zeroed_between_lanes_is_followed() {
    let mut drone = Drone::on_pad();
    let [first_ms, ..] = drone.spray_field();
    record(&with_zeroing(&drone.sent(), 0, first_ms + 25_000)).assert_perfect(0);
}
