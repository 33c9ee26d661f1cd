//! A small ground station. `Station` is a start for a real one, and `drone` stands in for a radio.
//!
//! With a perfect radio and drone, a station would only push each packet and poll. This one also
//! deals with three things that the recorder leaves to its caller, and has a module for each:
//! - `recent` spots the packets that the radio repeats.
//! - `clock` notices when the drone's clock restarts.
//! - `meter` counts late totals once, and notices when the meter is stuck.

mod clock;
pub mod drone;
mod meter;
mod packet;
mod recent;
mod totals;

pub use packet::{Packet, Reading};

use clock::{Behind, Clock};
use meter::Meter;
use packet::{Total, MAX_AGE_MS, MAX_SKEW_MS};
use recent::Recent;
use stet_coverage::{stet, PassReport, Recorder, Refusal};

pub struct Station {
    pub recorder: Recorder,
    recent: Recent,
    clock: Clock,
    meter: Meter,
}

impl Station {
    pub fn new(recorder: Recorder) -> Station {
        let (recent, clock, meter) = Default::default();
        Station { recorder, recent, clock, meter }
    }

    /// Gives the recorder a packet, and returns the passes that have ended.
    pub fn receive(&mut self, packet: &Packet) -> Result<Vec<PassReport>, stet::CallError> {
        if self.recent.has(packet, self.clock.is_ahead(packet.time_ms)) {
            self.clock.note_repeat(packet);
            return Ok(Vec::new());
        }

        let is_accepted = self.admit(packet)?;
        let has_gone_back = self.recent.add(packet, is_accepted);
        if has_gone_back {
            self.meter.counted.forget_after(packet.time_ms);
        }

        let mut passes = self.follow_restarted_clock()?;
        self.restart_stuck_meter()?;
        passes.extend(self.recorder.poll()?);
        Ok(passes)
    }

    /// Records a new packet, unless the recorder would mistake it. Returns whether it was accepted.
    fn admit(&mut self, packet: &Packet) -> Result<bool, stet::CallError> {
        if self.clock.is_far_behind(packet.time_ms) {
            // A flight that has only just begun would take it, and mix two clocks' readings.
            if matches!(self.recorder.is_too_late(packet.time_ms), Ok(false)) {
                self.clock.hold(packet);
                return Ok(false);
            }
        } else if let Some(total) = packet.total() {
            let has_reached = |time_ms| self.recent.has_motion_near(time_ms);
            if self.meter.count_if_late(&mut self.recorder, total, has_reached)? {
                return Ok(false);
            }
        }

        match packet.total() {
            Some(total) => self.record_total(total),
            None => self.record_motion(packet),
        }
    }

    /// Pushes a total, tells the clock what became of it, and returns whether it was accepted.
    fn record_total(&mut self, total: Total) -> Result<bool, stet::CallError> {
        let is_accepted = self.count(total)?;
        if is_accepted {
            self.clock.note_counted(total);
        }
        Ok(is_accepted)
    }

    /// Does the same for a position, a heading or a height.
    fn record_motion(&mut self, packet: &Packet) -> Result<bool, stet::CallError> {
        let result = packet.push_to(&mut self.recorder);
        match result {
            Ok(()) if packet.is_position() => self.follow_position(packet.time_ms)?,
            Err(stet::Error::Failed(Refusal::TooLate)) => self.clock.note_too_late(packet),
            _ => {}
        }
        Ok(result.is_ok())
    }

    fn count(&mut self, total: Total) -> Result<bool, stet::CallError> {
        self.meter.count(&mut self.recorder, total, self.clock.is_far_behind(total.time_ms))
    }

    fn follow_position(&mut self, time_ms: i64) -> Result<(), stet::CallError> {
        // A total that was held back counts whatever its time. It has turned out to be no sign of
        // a restart, so the clock isn't told of it again.
        for total in self.clock.note_position(time_ms) {
            self.count(total)?;
        }

        if let Some(now_ms) = self.clock.advance() {
            self.recent.advance_to(now_ms);
            self.meter.counted.forget_before(now_ms - MAX_AGE_MS);
        }
        Ok(())
    }

    /// If the clock has restarted, that ends the flight, whose remaining passes are returned. The
    /// next begins with the readings that were far behind.
    fn follow_restarted_clock(&mut self) -> Result<Vec<PassReport>, stet::CallError> {
        let Some((now_ms, behind)) = self.clock.take_restart() else { return Ok(Vec::new()) };
        let passes = self.recorder.end_flight()?;
        let old_from_ms = now_ms + MAX_SKEW_MS;
        self.recent.note_restart(now_ms, old_from_ms);
        self.meter.counted.forget_after(old_from_ms);

        let Behind { motion, held_totals, counted_totals, .. } = behind;
        for packet in &motion {
            self.record_motion(packet)?;
        }

        // These are counted already, so only the last is repeated, for the flight to count from.
        // If they gained, a restart says that it can't vouch for the time before.
        if let Some(&last) = counted_totals.last() {
            if counted_totals[0].ul != last.ul {
                self.recorder.restart_meter(last.ul)?;
            }
            self.record_total(last)?;
        }
        for total in held_totals {
            self.record_total(total)?;
        }
        Ok(passes)
    }

    /// A meter stays refused if it was zeroed, or if garbled totals were believed. It's restarted
    /// from the first total that was refused, so that the liquid since then isn't lost.
    fn restart_stuck_meter(&mut self) -> Result<(), stet::CallError> {
        let Some(totals) = self.meter.take_stuck_totals() else { return Ok(()) };
        self.recorder.restart_meter(totals[0].ul)?;
        for total in totals {
            self.record_total(total)?;
        }
        Ok(())
    }
}
