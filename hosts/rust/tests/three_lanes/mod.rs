//! A job of three lanes on a field of 18 m by 100 m, as the packets that its drone sends.

// Each test file uses a part of this.
#![allow(dead_code)]

use station::drone::{place, settings};
use station::{Packet, Reading, Station};
use stet_coverage::{PassReport, Recorder, Settings, Survey};

const PAD: (f64, f64) = (9.0, -10.0);

/// The microliters in a tenth of a second that meet the target of 50 L/ha.
pub const FULL_FLOW: i64 = 15_000;

/// It flies at 5 m/s, and reads every sensor ten times a second.
pub struct Drone {
    pub time_ms: i64,
    pub meter_ul: i64,
    pub has_fix: bool,
    pub height: f64,
    /// How long after each tick its position, heading, height and total are stamped.
    pub lags_ms: [i64; 4],
    pub packets: Vec<Packet>,
    pub at: (f64, f64),
}

impl Drone {
    pub fn on_pad() -> Drone {
        Drone {
            time_ms: 0,
            meter_ul: 0,
            has_fix: true,
            height: 0.0,
            lags_ms: [0; 4],
            packets: Vec::new(),
            at: PAD,
        }
    }

    /// Flies for a tenth of a second. Each sensor is read as far into that as its lag.
    fn tick(&mut self, to: (f64, f64), flow_ul: i64) {
        let at = between(self.at, to, self.lags_ms[0] as f64 / 100.0);
        let readings = [
            Reading::Position(self.has_fix.then_some(place(at.0, at.1))),
            Reading::Heading(0.0),
            Reading::Height(self.height),
            Reading::FlowTotal(self.meter_ul + flow_ul * self.lags_ms[3] / 100),
        ];
        let mut packets = [0, 1, 2, 3]
            .map(|i| Packet { time_ms: self.time_ms + self.lags_ms[i], reading: readings[i] });
        packets.sort_by_key(|packet| packet.time_ms);
        self.packets.extend(packets);
        (self.time_ms, self.at, self.meter_ul) = (self.time_ms + 100, to, self.meter_ul + flow_ul);
    }

    pub fn pump(&mut self, volume_ul: i64, for_ms: i64) {
        (0..for_ms / 100).for_each(|_| self.tick(self.at, volume_ul * 100 / for_ms));
    }

    pub fn wait(&mut self, for_ms: i64) {
        self.pump(0, for_ms);
    }

    /// The readings that show it there only come with the next tick.
    pub fn fly_to(&mut self, to: (f64, f64), flow_ul: i64) {
        let start = self.at;
        let ticks = ((to.0 - start.0).hypot(to.1 - start.1) * 2.0).round() as i64;
        for tick in 1..=ticks {
            self.tick(between(start, to, tick as f64 / ticks as f64), flow_ul);
        }
    }

    /// Flies to the south end of a lane, and hovers there for a second.
    pub fn line_up(&mut self, east: f64) {
        (self.has_fix, self.height) = (true, 3.0);
        self.fly_to((east, 0.0), 0);
        self.wait(1000);
    }

    /// Sprays a lane with 3 L, and returns when it began.
    pub fn spray_lane(&mut self, east: f64) -> i64 {
        self.line_up(east);
        let start_ms = self.time_ms;
        self.fly_to((east, 100.0), FULL_FLOW);
        self.wait(200);
        start_ms
    }

    /// Sprays all three lanes and lands. Returns when each began.
    pub fn spray_field(&mut self) -> [i64; 3] {
        let starts_ms = [3.0, 9.0, 15.0].map(|east| self.spray_lane(east));
        self.land();
        starts_ms
    }

    /// Sprays the three lanes from 10 s, 55 s and 100 s, and lands.
    pub fn spray_field_on_schedule(&mut self) {
        for (east, start_ms) in [(3.0, 10_000), (9.0, 55_000), (15.0, 100_000)] {
            self.line_up(east);
            self.wait(start_ms - 1000 - self.time_ms);
            assert_eq!(self.spray_lane(east), start_ms);
        }
        self.land();
    }

    pub fn land(&mut self) {
        self.fly_to(PAD, 0);
        self.height = 0.0;
        self.wait(2000);
    }

    /// Removes the packets that have been sent.
    pub fn sent(&mut self) -> Vec<Packet> {
        std::mem::take(&mut self.packets)
    }
}

fn between(from: (f64, f64), to: (f64, f64), part: f64) -> (f64, f64) {
    (from.0 + (to.0 - from.0) * part, from.1 + (to.1 - from.1) * part)
}

pub struct Job {
    pub station: Station,
    pub passes: Vec<PassReport>,
}

#[derive(Debug, PartialEq)]
pub struct Outcome {
    pub passes: Vec<PassReport>,
    pub survey: Survey,
}

impl Job {
    pub fn new() -> Job {
        Job::with_width(18.0, &Settings { parked_height_m: Some(0.3), ..settings() })
    }

    pub fn with_width(width: f64, settings: &Settings) -> Job {
        let corners = [place(0.0, 0.0), place(width, 0.0), place(width, 100.0), place(0.0, 100.0)];
        let station = Station::new(Recorder::new(&corners, settings).unwrap());
        Job { station, passes: Vec::new() }
    }

    pub fn receive(&mut self, packets: &[Packet]) {
        for packet in packets {
            self.passes.extend(self.station.receive(packet).unwrap());
        }
    }

    pub fn end_flight(&mut self) {
        self.passes.extend(self.station.recorder.end_flight().unwrap());
    }

    pub fn finish(mut self) -> Outcome {
        self.end_flight();
        Outcome { survey: self.station.recorder.survey().unwrap(), passes: self.passes }
    }
}

pub fn record(packets: &[Packet]) -> Outcome {
    let mut job = Job::new();
    job.receive(packets);
    job.finish()
}

impl Outcome {
    pub fn pass_volumes(&self) -> Vec<i64> {
        self.passes.iter().map(|pass| pass.volumes.metered_ul).collect()
    }

    /// It has three passes of 3 L that cover the field, and this much liquid besides.
    #[track_caller]
    pub fn assert_perfect(&self, unknown_ul: i64) {
        let Survey { volumes, covered_m2, .. } = self.survey;
        assert_eq!(
            (volumes.metered_ul, volumes.unknown_ul, covered_m2),
            (9_000_000 + unknown_ul, unknown_ul, 1800.0)
        );
        assert_eq!(self.pass_volumes(), [3_000_000; 3]);
    }
}

pub fn is_total(packet: &Packet) -> bool {
    matches!(packet.reading, Reading::FlowTotal(_))
}

/// Draws numbers that are the same in every run.
pub struct Dice(pub u64);

impl Dice {
    pub fn below(&mut self, limit: i64) -> i64 {
        self.0 = self.0.wrapping_mul(6364136223846793005).wrapping_add(1442695040888963407);
        (self.0 >> 33) as i64 % limit
    }

    pub fn one_of<T: Copy>(&mut self, choices: &[T]) -> T {
        choices[self.below(choices.len() as i64) as usize]
    }
}
