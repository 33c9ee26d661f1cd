//! Checks that the sample station keeps recording when the drone's clock restarts.

use station::drone::{place, settings};
use station::{Packet, Reading, Station};
use stet_coverage::{Coverage, PassReport, Recorder, Survey};

/// A drone on a field of 12 m by 100 m. It flies at 5 m/s, and reports ten times a second.
struct Job {
    station: Station,
    at: (f64, f64),
    has_fix: bool,
    time_ms: i64,
    meter_ul: i64,
    passes: Vec<PassReport>,
}

const FULL_FLOW: i64 = 15_000;

impl Job {
    /// Sprays the first lane, with the clock starting from this time.
    fn after_first_lane(time_ms: i64) -> Job {
        let corners = [place(0.0, 0.0), place(12.0, 0.0), place(12.0, 100.0), place(0.0, 100.0)];
        let station = Station::new(Recorder::new(&corners, &settings()).unwrap());
        let mut job = Job {
            station,
            at: (3.0, 0.0),
            has_fix: true,
            time_ms,
            meter_ul: 0,
            passes: Vec::new(),
        };
        job.rest(1);
        job.fly_to(3.0, 100.0, FULL_FLOW);
        job
    }

    fn tick(&mut self, flow_ul: i64) {
        self.meter_ul += flow_ul;
        for reading in [
            Reading::Position(self.has_fix.then_some(place(self.at.0, self.at.1))),
            Reading::Heading(0.0),
            Reading::Height(3.0),
            Reading::FlowTotal(self.meter_ul),
        ] {
            let packet = Packet { time_ms: self.time_ms, reading };
            self.passes.extend(self.station.receive(&packet).unwrap());
        }
        self.time_ms += 100;
    }

    fn rest(&mut self, ticks: i64) {
        (0..ticks).for_each(|_| self.tick(0));
    }

    fn fly_to(&mut self, east: f64, north: f64, flow_ul: i64) {
        let (start, way) = (self.at, (east - self.at.0, north - self.at.1));
        let ticks = (way.0.hypot(way.1) * 2.0).round() as i64;
        for tick in 1..=ticks {
            let part = tick as f64 / ticks as f64;
            self.at = (start.0 + way.0 * part, start.1 + way.1 * part);
            self.tick(flow_ul);
        }
    }

    fn end_flight(&mut self) -> Survey {
        self.passes.extend(self.station.recorder.end_flight().unwrap());
        self.station.recorder.survey().unwrap()
    }

    fn coverage(&self, east: f64, north: f64) -> Coverage {
        self.station.recorder.spot(&place(east, north)).unwrap().unwrap().coverage
    }
}

#[test]
fn a_restarted_clock_does_not_cost_the_next_flight() {
    let mut job = Job::after_first_lane(600_000);
    job.rest(45);
    job.end_flight();
    job.rest(50);

    job.time_ms = 0;
    job.rest(45);
    job.fly_to(9.0, 100.0, 0);
    job.fly_to(9.0, 0.0, FULL_FLOW);
    let survey = job.end_flight();
    assert_eq!(job.passes.len(), 2);
    assert_eq!((survey.volumes.metered_ul, survey.volumes.unknown_ul), (6_000_000, 0));
    assert_eq!(survey.covered_m2, 1200.0);
}

#[test]
fn whenever_the_clock_restarts_each_pass_is_reported_and_its_liquid_is_counted_once() {
    for old_ms in [50_000, 600_000, 1_800_000_000_000] {
        for is_ended in [false, true] {
            for is_zeroed in [false, true] {
                for resting_ticks in [1, 15, 29, 30, 31, 45] {
                    check_restart(old_ms, is_ended, is_zeroed, resting_ticks);
                }
            }
        }
    }
}

fn check_restart(old_ms: i64, is_ended: bool, is_zeroed: bool, resting_ticks: i64) {
    let case = format!("{:?}", (old_ms, is_ended, is_zeroed, resting_ticks));
    let mut job = Job::after_first_lane(old_ms);
    if is_ended {
        job.end_flight();
        job.rest(50);
    }

    (job.time_ms, job.at) = (0, (9.0, 100.0));
    if is_zeroed {
        job.meter_ul = 0;
    }
    job.rest(resting_ticks);
    job.fly_to(9.0, 0.0, FULL_FLOW);
    let survey = job.end_flight();

    // A total that was accepted before the restart was noticed stays unknown.
    let early_ticks = if is_zeroed { 0 } else { (30 - resting_ticks).max(0) };
    let passes: Vec<_> = job.passes.iter().map(|pass| pass.volumes.metered_ul).collect();
    assert_eq!(passes, [3_000_000, 3_000_000 - early_ticks * FULL_FLOW], "{case}");
    assert_eq!(survey.volumes.metered_ul, 6_000_000, "{case}");
    assert_eq!(survey.volumes.unknown_ul, early_ticks * FULL_FLOW, "{case}");
    assert_eq!(survey.covered_m2, 1200.0 - 3.0 * early_ticks as f64, "{case}");
}

#[test]
fn an_outage_before_the_restart_is_noticed_is_marked_just_if_the_pump_was_on() {
    for (flow_ul, expected) in [(FULL_FLOW, Coverage::Unverified), (0, Coverage::Covered)] {
        let mut job = Job::after_first_lane(600_000);
        job.time_ms = 0;
        job.rest(2);
        job.has_fix = false;
        job.fly_to(3.0, 90.0, flow_ul);
        job.has_fix = true;
        job.rest(45);
        job.end_flight();
        assert_eq!(job.coverage(3.2, 95.0), expected);
    }
}

#[test]
fn a_flight_is_ended_only_for_three_seconds_of_positions_that_are_over_a_minute_behind() {
    let steady = |from: i64, to: i64| (from..=to).step_by(100).collect::<Vec<_>>();
    for (times, is_ended) in [
        (steady(0, 2900), false),
        (steady(0, 3000), true),
        (steady(556_900, 559_900), true),
        (steady(557_000, 570_000), false),
        (vec![5, 400_000, 9000], false),
        ([steady(0, 2000), vec![620_000], steady(2100, 4000)].concat(), false),
    ] {
        // The lane's last position is at 620,000, and its pass is waiting to be reported.
        let mut job = Job::after_first_lane(600_000);
        for &time_ms in &times {
            let packet = Packet { time_ms, reading: Reading::Position(Some(place(3.0, 100.0))) };
            job.passes.extend(job.station.receive(&packet).unwrap());
        }
        assert_eq!(job.passes.len(), usize::from(is_ended), "{times:?}");
    }
}

#[test]
fn a_total_with_a_garbled_time_just_before_the_restart_is_noticed_is_counted_once() {
    let mut job = Job::after_first_lane(600_000);
    job.time_ms = 0;
    job.fly_to(3.0, 85.0, FULL_FLOW);
    job.meter_ul += FULL_FLOW;
    let garbled = Packet { time_ms: 610_000, reading: Reading::FlowTotal(job.meter_ul) };
    job.station.receive(&garbled).unwrap();
    job.rest(45);
    assert_eq!(job.end_flight().volumes.metered_ul, job.meter_ul);
}
