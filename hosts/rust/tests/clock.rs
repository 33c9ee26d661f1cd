//! Checks that the sample station keeps recording when the drone's clock restarts.

use station::drone::{place, settings};
use station::{Packet, Reading, Station};
use stet_coverage::{PassReport, Recorder, Survey};

/// A drone on a field of 12 m by 100 m. It flies at 5 m/s, and reports ten times a second.
struct Job {
    station: Station,
    at: (f64, f64),
    time_ms: i64,
    meter_ul: i64,
    passes: Vec<PassReport>,
}

const FULL_FLOW: i64 = 15_000;

impl Job {
    /// Sprays the first lane, with the clock starting from this time.
    fn after_first_lane(time_ms: i64) -> Job {
        let corners = [place(0.0, 0.0), place(12.0, 0.0), place(12.0, 100.0), place(0.0, 100.0)];
        let station = Station::new(Recorder::new(&corners, &settings()).unwrap());
        let mut job = Job { station, at: (3.0, 0.0), time_ms, meter_ul: 0, passes: Vec::new() };
        job.rest(1);
        job.fly_to(3.0, 100.0, FULL_FLOW);
        job
    }

    fn tick(&mut self, flow_ul: i64) {
        self.meter_ul += flow_ul;
        for reading in [
            Reading::Position(Some(place(self.at.0, self.at.1))),
            Reading::Heading(0.0),
            Reading::Height(3.0),
            Reading::FlowTotal(self.meter_ul),
        ] {
            let packet = Packet { time_ms: self.time_ms, reading };
            self.passes.extend(self.station.receive(&packet).unwrap());
        }
        self.time_ms += 100;
    }

    fn rest(&mut self, ticks: i64) {
        (0..ticks).for_each(|_| self.tick(0));
    }

    fn fly_to(&mut self, east: f64, north: f64, flow_ul: i64) {
        let (start, way) = (self.at, (east - self.at.0, north - self.at.1));
        let ticks = (way.0.hypot(way.1) * 2.0).round() as i64;
        for tick in 1..=ticks {
            let part = tick as f64 / ticks as f64;
            self.at = (start.0 + way.0 * part, start.1 + way.1 * part);
            self.tick(flow_ul);
        }
    }

    fn end_flight(&mut self) -> Survey {
        self.passes.extend(self.station.recorder.end_flight().unwrap());
        self.station.recorder.survey().unwrap()
    }
}

#[test]
fn a_restarted_clock_does_not_cost_the_next_flight() {
    let mut job = Job::after_first_lane(600_000);
    job.rest(45);
    job.end_flight();
    job.rest(50);

    job.time_ms = 0;
    job.rest(45);
    job.fly_to(9.0, 100.0, 0);
    job.fly_to(9.0, 0.0, FULL_FLOW);
    let survey = job.end_flight();
    assert_eq!(job.passes.len(), 2);
    assert_eq!((survey.volumes.metered_ul, survey.volumes.unknown_ul), (6_000_000, 0));
    assert_eq!(survey.covered_m2, 1200.0);
}
