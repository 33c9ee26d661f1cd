//! Remembers the last minute's packets, so that none is counted twice if the radio repeats it.

use crate::{Packet, Reading, PATIENCE_MS};
use std::collections::BTreeMap;

#[derive(Default)]
pub struct Recent {
    readings: BTreeMap<(i64, Sensor), Reading>,
    /// The time of the last packet that differed from an earlier one with its time and sensor.
    differed_ms: Option<i64>,
}

type Sensor = u8;

fn key(packet: &Packet) -> (i64, Sensor) {
    let sensor = match packet.reading {
        Reading::Position(_) => 0,
        Reading::Heading(_) => 1,
        Reading::Height(_) => 2,
        Reading::FlowTotal(_) => 3,
    };
    (packet.time_ms, sensor)
}

impl Recent {
    pub fn has(&self, packet: &Packet) -> bool {
        self.readings.get(&key(packet)) == Some(&packet.reading)
    }

    /// Remembers a packet that isn't a repeat.
    ///
    /// If it differs from one with its time, the clock may have gone back by under a minute, and
    /// what follows would only look like repeats. It may be garbled too, so that's only believed if
    /// the recorder took it, or it's not the first.
    pub fn add(&mut self, packet: &Packet, was_accepted: bool) {
        if self.readings.contains_key(&key(packet)) {
            let since_ms = self.differed_ms.replace(packet.time_ms).map(|ms| packet.time_ms - ms);
            if was_accepted || since_ms.is_some_and(|ms| (1..=PATIENCE_MS).contains(&ms)) {
                self.split_off(packet.time_ms);
            }
        }
        self.readings.insert(key(packet), packet.reading);
    }

    /// Removes and returns what's from this time or later.
    pub fn split_off(&mut self, time_ms: i64) -> Recent {
        Recent { readings: self.readings.split_off(&(time_ms, 0)), differed_ms: None }
    }

    pub fn forget_before(&mut self, time_ms: i64) {
        while self.readings.first_key_value().is_some_and(|(key, _)| key.0 < time_ms) {
            self.readings.pop_first();
        }
    }
}
