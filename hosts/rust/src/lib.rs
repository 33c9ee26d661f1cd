//! A small ground station. `Station` is a start for a real one, and `drone` stands in for its radio.

mod clock;
pub mod drone;
mod packet;
mod recent;
mod totals;

use clock::{Behind, Clock};
pub use packet::{Packet, Reading};
use packet::{Total, MAX_AGE_MS, MAX_SKEW_MS};
use recent::Recent;
use stet_coverage::{stet, PassReport, Recorder, Refusal};

/// A meter that's refused for this long isn't just overtaken by its own readings.
const STUCK_MS: i64 = MAX_SKEW_MS;

pub struct Station {
    pub recorder: Recorder,
    /// The totals that have been refused since the last that was counted, and agree with one
    /// another. They're in order of time.
    refused: Vec<Total>,
    clock: Clock,
    recent: Recent,
    /// What was recent when the clock restarted, and the new clock's time then.
    before_restart: Option<(Recent, i64)>,
}

impl Station {
    pub fn new(recorder: Recorder) -> Station {
        Station {
            recorder,
            refused: Vec::new(),
            clock: Clock::default(),
            recent: Recent::default(),
            before_restart: None,
        }
    }

    /// Gives the recorder a packet, and returns the passes that have ended.
    pub fn receive(&mut self, packet: &Packet) -> Result<Vec<PassReport>, stet::CallError> {
        if self.is_repeat(packet) {
            self.clock.note_repeat(packet);
            return Ok(Vec::new());
        }

        let is_accepted = if !self.clock.is_far_behind(packet.time_ms) {
            !self.count_if_late(packet)? && self.record(packet)?
        } else if matches!(self.recorder.is_too_late(packet.time_ms), Ok(false)) {
            // A flight that has only just begun would take it, and mix two clocks' readings.
            self.clock.hold(packet);
            false
        } else {
            self.record(packet)?
        };
        self.recent.add(packet, is_accepted);

        let mut passes = self.follow_restarted_clock()?;
        self.restart_stuck_meter()?;
        passes.extend(self.recorder.poll()?);
        Ok(passes)
    }

    fn is_repeat(&self, packet: &Packet) -> bool {
        let is_ahead = self.clock.is_ahead(packet.time_ms);
        self.recent.has(packet)
            || (is_ahead && self.before_restart.as_ref().is_some_and(|(old, _)| old.has(packet)))
    }

    /// The recorder would take a late total for the meter's latest, so it only gets any liquid that
    /// the later ones missed. Returns whether the packet is such a total.
    fn count_if_late(&mut self, packet: &Packet) -> Result<bool, stet::CallError> {
        let Some(total) = packet.total() else { return Ok(false) };
        let Some(missed_ul) = self.recent.add_if_late(total) else { return Ok(false) };
        if let Some(meter_ul) = self.recent.totals.last_ul().filter(|_| missed_ul > 0) {
            // The recorder only takes totals. So its meter is set to 0 for it to gain just that
            // liquid, and is then set back for the next total to count from the latest.
            self.recorder.restart_meter(0)?;
            let _ = Total { ul: missed_ul, ..total }.push_to(&mut self.recorder);
            self.recorder.restart_meter(meter_ul)?;
        }
        Ok(true)
    }

    /// Pushes a packet, notes what became of it, and returns whether it was accepted.
    fn record(&mut self, packet: &Packet) -> Result<bool, stet::CallError> {
        if let Some(total) = packet.total() {
            return self.record_total(total);
        }

        let result = packet.push_to(&mut self.recorder);
        match result {
            Ok(()) if packet.is_position() => self.follow_position(packet.time_ms)?,
            Err(stet::Error::Failed(Refusal::TooLate)) => self.clock.note_too_late(packet),
            _ => {}
        }
        Ok(result.is_ok())
    }

    fn record_total(&mut self, total: Total) -> Result<bool, stet::CallError> {
        let is_accepted = self.count(total)?;
        if is_accepted {
            self.clock.note_counted(total);
        }
        Ok(is_accepted)
    }

    fn follow_position(&mut self, time_ms: i64) -> Result<(), stet::CallError> {
        // A total counts whatever its time. These are no sign of a restart, so the clock isn't told.
        for total in self.clock.note_position(time_ms) {
            self.count(total)?;
        }
        if let Some(now_ms) = self.clock.advance() {
            self.recent.forget_before(now_ms - MAX_AGE_MS);
            self.before_restart.take_if(|(_, since_ms)| now_ms - *since_ms > MAX_AGE_MS);
        }
        Ok(())
    }

    fn count(&mut self, total: Total) -> Result<bool, stet::CallError> {
        let metered_ul = self.recorder.volumes()?.metered_ul;
        let result = total.push_to(&mut self.recorder);
        match result {
            Ok(()) => {
                let gain_ul = self.recorder.volumes()?.metered_ul - metered_ul;
                if !self.clock.is_far_behind(total.time_ms) {
                    self.recent.totals.add(total, gain_ul);
                }

                // It may be from just before the meter was zeroed, and have come after later ones.
                self.refused
                    .retain(|each| (1..=MAX_AGE_MS).contains(&(each.time_ms - total.time_ms)));
            }
            Err(stet::Error::Failed(Refusal::MeterWentBack | Refusal::MeterJumped)) => {
                self.add_refused(total);
            }
            Err(_) => {}
        }
        Ok(result.is_ok())
    }

    fn add_refused(&mut self, total: Total) {
        let at = self.refused.partition_point(|each| each.time_ms <= total.time_ms);
        self.refused.insert(at, total);
        let agree = |a: &Total, b: &Total| b.time_ms - a.time_ms <= MAX_AGE_MS && a.ul <= b.ul;
        if !self.refused.is_sorted_by(agree) {
            self.refused = vec![total];
        }
    }

    /// Readings stay far behind if the clock has restarted, as at a change of battery. That ends
    /// the flight, whose remaining passes are returned, and the next begins with those readings.
    fn follow_restarted_clock(&mut self) -> Result<Vec<PassReport>, stet::CallError> {
        let Some((now_ms, behind)) = self.clock.take_restart() else { return Ok(Vec::new()) };
        let passes = self.recorder.end_flight()?;
        self.before_restart = Some((self.recent.split_off(now_ms + MAX_SKEW_MS), now_ms));
        let Behind { motion, held_totals, counted_totals, .. } = behind;
        for packet in &motion {
            self.record(packet)?;
        }

        // The totals are counted already, so only the last is repeated, for the flight to count
        // from. If they gained, a restart says that it can't vouch for the time before.
        if let Some(&last) = counted_totals.last() {
            if counted_totals[0].ul != last.ul {
                self.recorder.restart_meter(last.ul)?;
            }
            self.record_total(last)?;
        }
        for total in held_totals {
            self.record_total(total)?;
        }
        Ok(passes)
    }

    /// A meter stays refused if it was zeroed, or if garbled totals were believed. It's restarted
    /// from the first total that was refused, so that the liquid since then isn't lost.
    fn restart_stuck_meter(&mut self) -> Result<(), stet::CallError> {
        let [first, .., last] = self.refused[..] else { return Ok(()) };
        if last.time_ms - first.time_ms >= STUCK_MS {
            self.recorder.restart_meter(first.ul)?;
            for total in std::mem::take(&mut self.refused) {
                self.record_total(total)?;
            }
        }
        Ok(())
    }
}
