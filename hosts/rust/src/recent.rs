//! Remembers the last minute's packets, so that none is counted twice if the radio repeats it.

use crate::packet::{Packet, Reading, MAX_AGE_MS, MAX_SKEW_MS, MAX_STEP_MS};
use std::collections::BTreeMap;

#[derive(Default)]
pub struct Recent {
    readings: Readings,
    /// The time of the last packet that differed from an earlier one with its time and sensor.
    differed_ms: Option<i64>,
    /// What was recent when the clock restarted, and the new clock's time then.
    before_restart: Option<(Readings, i64)>,
}

type Readings = BTreeMap<(i64, Sensor), Reading>;

type Sensor = u8;

const METER: Sensor = 3;

fn key(packet: &Packet) -> (i64, Sensor) {
    let sensor = match packet.reading {
        Reading::Position(_) => 0,
        Reading::Heading(_) => 1,
        Reading::Height(_) => 2,
        Reading::FlowTotal(_) => METER,
    };
    (packet.time_ms, sensor)
}

impl Recent {
    /// Whether a packet is a repeat. Only one that's ahead of the clock may be the old clock's.
    pub fn has(&self, packet: &Packet, is_ahead: bool) -> bool {
        let is_in = |readings: &Readings| readings.get(&key(packet)) == Some(&packet.reading);
        is_in(&self.readings)
            || (is_ahead && self.before_restart.as_ref().is_some_and(|(old, _)| is_in(old)))
    }

    /// Whether a position, a heading or a height has come with about this time.
    pub fn has_motion_near(&self, time_ms: i64) -> bool {
        let near = (time_ms - MAX_SKEW_MS, 0)..(time_ms + MAX_SKEW_MS, 0);
        self.readings.range(near).any(|(&(_, sensor), _)| sensor != METER)
    }

    /// Remembers a packet that isn't a repeat, and returns whether it shows that the clock has gone
    /// back by under a minute. If so, all that was later is forgotten, or new packets might look
    /// like repeats.
    ///
    /// The sign is that it differs from one with its time. It may be garbled too, so that's only
    /// believed if the recorder took it, or it's not the first.
    pub fn add(&mut self, packet: &Packet, was_accepted: bool) -> bool {
        let has_gone_back = self.readings.contains_key(&key(packet)) && {
            let since_ms = self.differed_ms.replace(packet.time_ms).map(|ms| packet.time_ms - ms);
            was_accepted || since_ms.is_some_and(|ms| (1..=MAX_STEP_MS).contains(&ms))
        };
        if has_gone_back {
            self.readings.split_off(&(packet.time_ms, 0));
        }
        self.readings.insert(key(packet), packet.reading);
        has_gone_back
    }

    /// Sets the old clock's packets aside, which are those from `old_from_ms` on.
    pub fn note_restart(&mut self, now_ms: i64, old_from_ms: i64) {
        self.before_restart = Some((self.readings.split_off(&(old_from_ms, 0)), now_ms));
    }

    /// Forgets what's too old to be repeated.
    pub fn advance_to(&mut self, now_ms: i64) {
        while self.readings.first_key_value().is_some_and(|(key, _)| key.0 < now_ms - MAX_AGE_MS) {
            self.readings.pop_first();
        }
        self.before_restart.take_if(|(_, since_ms)| now_ms - *since_ms > MAX_AGE_MS);
    }
}
