//! Remembers the last minute's packets, so that none is counted twice if the radio repeats or
//! delays it.

use crate::packet::{Packet, Reading, Total, MAX_SKEW_MS, MAX_STEP_MS};
use crate::totals::Totals;
use std::collections::BTreeMap;

#[derive(Default)]
pub struct Recent {
    readings: BTreeMap<(i64, Sensor), Reading>,
    pub totals: Totals,
    /// The time of the last packet that differed from an earlier one with its time and sensor.
    differed_ms: Option<i64>,
}

type Sensor = u8;

const METER: Sensor = 3;

fn key(packet: &Packet) -> (i64, Sensor) {
    let sensor = match packet.reading {
        Reading::Position(_) => 0,
        Reading::Heading(_) => 1,
        Reading::Height(_) => 2,
        Reading::FlowTotal(_) => METER,
    };
    (packet.time_ms, sensor)
}

impl Recent {
    pub fn has(&self, packet: &Packet) -> bool {
        self.readings.get(&key(packet)) == Some(&packet.reading)
    }

    /// Remembers a packet that isn't a repeat.
    ///
    /// If it differs from one with its time, the clock may have gone back by under a minute, and
    /// what follows would only look like repeats. It may be garbled too, so that's only believed if
    /// the recorder took it, or it's not the first.
    pub fn add(&mut self, packet: &Packet, was_accepted: bool) {
        if self.readings.contains_key(&key(packet)) {
            let since_ms = self.differed_ms.replace(packet.time_ms).map(|ms| packet.time_ms - ms);
            if was_accepted || since_ms.is_some_and(|ms| (1..=MAX_STEP_MS).contains(&ms)) {
                self.split_off(packet.time_ms);
            }
        }
        self.readings.insert(key(packet), packet.reading);
    }

    /// If a total is late, returns the liquid that only it shows.
    pub fn add_if_late(&mut self, total: Total) -> Option<i64> {
        self.totals.add_if_late(total, |ms| {
            let near = (ms - MAX_SKEW_MS, 0)..(ms + MAX_SKEW_MS, 0);
            self.readings.range(near).any(|(&(_, sensor), _)| sensor != METER)
        })
    }

    /// Forgets all from this time on, and returns the packets.
    pub fn split_off(&mut self, time_ms: i64) -> Recent {
        self.totals.forget_after(time_ms);
        Recent { readings: self.readings.split_off(&(time_ms, 0)), ..Recent::default() }
    }

    pub fn forget_before(&mut self, time_ms: i64) {
        self.totals.forget_before(time_ms);
        while self.readings.first_key_value().is_some_and(|(key, _)| key.0 < time_ms) {
            self.readings.pop_first();
        }
    }
}
