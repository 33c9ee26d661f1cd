//! A simulated drone, with noisy sensors that each report at their own rate over a laggy radio.

use crate::{Packet, Reading};
use stet_coverage::{Place, Settings};

/// 50 L/ha, with a spray that's 6 m wide from a height of 3 m, and 3 m wide at the nozzles.
pub fn settings() -> Settings {
    Settings::with_defaults(50.0, 6.0, 3.0, 3.0)
}

/// The place that's this many meters from a field's corner near Rosario.
pub fn place(east: f64, north: f64) -> Place {
    Place {
        latitude_e7: -330_000_000 + (north * 90.168).round() as i64,
        longitude_e7: -610_000_000 + (east * 107.005).round() as i64,
    }
}

const TICK_MS: i64 = 50;
const METERS_PER_TICK: f64 = 0.25;
const MICROLITERS_PER_TICK: i64 = 7500;

#[derive(Default)]
pub struct Drone {
    pub heading: f64,
    pub is_pumping: bool,
    pub has_lost_fix: bool,
    /// How far a fix may be off, in meters.
    pub jitter: f64,
    pub meter_ul: i64,
    at: (f64, f64),
    time_ms: i64,
    seed: u64,
    sent: Vec<(i64, Packet)>,
}

impl Drone {
    pub fn new(jitter: f64) -> Drone {
        Drone { jitter, ..Drone::default() }
    }

    pub fn fly_to(&mut self, east: f64, north: f64) {
        let (start, way) = (self.at, (east - self.at.0, north - self.at.1));
        let ticks = (way.0.hypot(way.1) / METERS_PER_TICK).round() as i64;
        for tick in 1..=ticks {
            let part = tick as f64 / ticks as f64;
            self.at = (start.0 + way.0 * part, start.1 + way.1 * part);
            self.tick();
        }
    }

    /// Goes to the start of a line with the pump off, settles there, and sprays along the line.
    pub fn spray(&mut self, from: (f64, f64), to: (f64, f64)) {
        self.is_pumping = false;
        self.fly_to(from.0, from.1);
        self.heading = (to.0 - from.0).atan2(to.1 - from.1).to_degrees();
        while self.time_ms % 1000 != 0 {
            self.tick();
        }

        self.is_pumping = true;
        self.fly_to(to.0, to.1);
    }

    pub fn fly_home(&mut self) {
        self.is_pumping = false;
        self.fly_to(0.0, 0.0);
    }

    /// Removes the packets that have been sent, and returns them in the order that they arrive.
    pub fn packets(&mut self) -> Vec<Packet> {
        self.sent.sort_by_key(|(arrival, _)| *arrival);
        self.sent.drain(..).map(|(_, packet)| packet).collect()
    }

    fn tick(&mut self) {
        self.time_ms += TICK_MS;
        if self.is_pumping {
            self.meter_ul += MICROLITERS_PER_TICK;
        }

        if self.time_ms % 200 == 0 {
            let fix =
                place(self.at.0 + self.noise(self.jitter), self.at.1 + self.noise(self.jitter));
            self.send(400, Reading::Position((!self.has_lost_fix).then_some(fix)));
        }
        if self.time_ms % 100 == 0 {
            let heading = self.heading + self.noise(0.5);
            self.send(50, Reading::Heading(heading));
            self.send(150, Reading::FlowTotal(self.meter_ul));
        }
        if self.time_ms % 250 == 0 {
            let height = 3.0 + self.noise(0.05);
            self.send(900, Reading::Height(height));
        }
    }

    fn send(&mut self, lag_ms: i64, reading: Reading) {
        let time_ms = self.time_ms;
        self.sent.push((time_ms + lag_ms, Packet { time_ms, reading }));
    }

    fn noise(&mut self, most: f64) -> f64 {
        self.seed = self.seed.wrapping_mul(6364136223846793005).wrapping_add(1442695040888963407);
        ((self.seed >> 32) as f64 / f64::from(u32::MAX) * 2.0 - 1.0) * most
    }
}
