//! A small ground station. `Station` is a start for a real one, and `drone` stands in for its radio.

pub mod drone;
mod packet;
mod recent;
mod totals;

pub use packet::{Packet, Reading};
use packet::{Total, MAX_AGE_MS, MAX_SKEW_MS, MAX_STEP_MS};
use recent::Recent;
use stet_coverage::{stet, PassReport, Recorder, Refusal};

/// A streak that lasts this long isn't just readings that were overtaken, so its clock is believed.
const STEADY_MS: i64 = MAX_SKEW_MS;

/// A meter that's refused for this long isn't just overtaken by its own readings.
const STUCK_MS: i64 = MAX_SKEW_MS;

/// The first and last of some times in a row that agree with one another, as garbled ones don't.
#[derive(Clone, Copy)]
struct Streak {
    first_ms: i64,
    last_ms: i64,
}

impl Streak {
    /// Carries a streak on to this time, or begins another if it's too far off.
    fn extend(streak: Option<Streak>, time_ms: i64) -> Streak {
        let streak = streak.filter(|streak| streak.leads_to(time_ms));
        Streak {
            first_ms: streak.map_or(time_ms, |streak| streak.first_ms.min(time_ms)),
            last_ms: time_ms,
        }
    }

    fn leads_to(&self, time_ms: i64) -> bool {
        (time_ms - self.last_ms).abs() <= MAX_STEP_MS
    }

    fn is_steady(&self) -> bool {
        self.last_ms - self.first_ms >= STEADY_MS
    }
}

pub struct Station {
    pub recorder: Recorder,
    /// The totals that have been refused since the last that was counted, and agree with one
    /// another. They're in order of time.
    refused: Vec<Total>,
    /// The latest positions that were accepted.
    positions: Option<Streak>,
    /// The last of their times that's believed. After a jump, that takes a steady streak.
    clock_ms: Option<i64>,
    behind: Behind,
    recent: Recent,
    /// What was recent when the clock restarted, and the new clock's time then.
    before_restart: Option<(Recent, i64)>,
}

/// The readings since the last accepted position that are far behind it.
#[derive(Default)]
struct Behind {
    /// The positions, headings and heights that were refused or held back.
    packets: Vec<Packet>,
    /// The totals that were held back.
    held_totals: Vec<Total>,
    /// The latest of the positions that were refused, and of all that was held back.
    streak: Option<Streak>,
    /// The totals that were accepted, and all since. One is counted whatever its time.
    totals: Vec<Total>,
}

impl Behind {
    fn add_refused(&mut self, packet: &Packet) {
        self.packets.push(*packet);
        if packet.is_position() {
            self.streak = Some(Streak::extend(self.streak, packet.time_ms));
        }
    }

    fn hold(&mut self, packet: &Packet) {
        match packet.total() {
            Some(total) => self.held_totals.push(total),
            None => self.packets.push(*packet),
        }
        self.streak = Some(Streak::extend(self.streak, packet.time_ms));
    }

    /// Whether a time carries on from these, and it's not just the positions that have gone back.
    fn leads_to(&self, time_ms: i64) -> bool {
        self.streak.is_some_and(|streak| streak.leads_to(time_ms))
            && self.packets.iter().any(|packet| !packet.is_position())
    }
}

impl Station {
    pub fn new(recorder: Recorder) -> Station {
        Station {
            recorder,
            refused: Vec::new(),
            positions: None,
            clock_ms: None,
            behind: Behind::default(),
            recent: Recent::default(),
            before_restart: None,
        }
    }

    /// Gives the recorder a packet, and returns the passes that have ended.
    pub fn receive(&mut self, packet: &Packet) -> Result<Vec<PassReport>, stet::CallError> {
        if self.is_repeat(packet) {
            // While the last position is still being sent, its clock isn't taken to have restarted.
            if packet.is_position()
                && self.positions.is_some_and(|streak| streak.last_ms == packet.time_ms)
            {
                self.behind.streak = None;
            }
            return Ok(Vec::new());
        }

        let is_accepted = if !self.is_far_behind(packet.time_ms) {
            !self.count_if_late(packet)? && self.record(packet)?
        } else if matches!(self.recorder.is_too_late(packet.time_ms), Ok(false)) {
            // A flight that has only just begun would take it, and mix two clocks' readings.
            self.behind.hold(packet);
            false
        } else {
            self.record(packet)?
        };
        self.recent.add(packet, is_accepted);

        let mut passes = self.follow_restarted_clock()?;
        self.restart_stuck_meter()?;
        passes.extend(self.recorder.poll()?);
        Ok(passes)
    }

    fn is_repeat(&self, packet: &Packet) -> bool {
        let is_ahead = self.clock_ms.is_none_or(|now_ms| packet.time_ms > now_ms + MAX_SKEW_MS);
        self.recent.has(packet)
            || (is_ahead && self.before_restart.as_ref().is_some_and(|(old, _)| old.has(packet)))
    }

    /// The last positions may be the ones with wrong times, so it has to be behind the clock too.
    fn is_far_behind(&self, time_ms: i64) -> bool {
        self.behind.leads_to(time_ms)
            || (self.positions.is_some_and(|streak| time_ms < streak.last_ms - MAX_AGE_MS)
                && self.clock_ms.is_none_or(|now_ms| time_ms < now_ms - MAX_SKEW_MS))
    }

    /// The recorder would take a late total for the meter's latest, so it only gets any liquid that
    /// the later ones missed. Returns whether the packet is such a total.
    fn count_if_late(&mut self, packet: &Packet) -> Result<bool, stet::CallError> {
        let Some(total) = packet.total() else { return Ok(false) };
        let Some(missed_ul) = self.recent.add_if_late(total) else { return Ok(false) };
        if let Some(meter_ul) = self.recent.totals.last_ul().filter(|_| missed_ul > 0) {
            // The recorder only takes totals. So its meter is set to 0 for it to gain just that
            // liquid, and is then set back for the next total to count from the latest.
            self.recorder.restart_meter(0)?;
            let _ = Total { ul: missed_ul, ..total }.push_to(&mut self.recorder);
            self.recorder.restart_meter(meter_ul)?;
        }
        Ok(true)
    }

    /// Pushes a packet, notes what became of it, and returns whether it was accepted.
    fn record(&mut self, packet: &Packet) -> Result<bool, stet::CallError> {
        if let Some(total) = packet.total() {
            return self.record_total(total);
        }

        let result = packet.push_to(&mut self.recorder);
        match result {
            Ok(()) if packet.is_position() => self.follow_position(packet.time_ms)?,
            Err(stet::Error::Failed(Refusal::TooLate)) if self.is_far_behind(packet.time_ms) => {
                self.behind.add_refused(packet);
            }
            _ => {}
        }
        Ok(result.is_ok())
    }

    fn record_total(&mut self, total: Total) -> Result<bool, stet::CallError> {
        let is_accepted = self.count(total)?;
        if is_accepted {
            let is_far_behind = self.is_far_behind(total.time_ms);
            if !is_far_behind {
                self.behind.held_totals.clear();
            }
            if is_far_behind || !self.behind.totals.is_empty() {
                self.behind.totals.push(total);
            }
        }
        Ok(is_accepted)
    }

    fn follow_position(&mut self, time_ms: i64) -> Result<(), stet::CallError> {
        let streak = Streak::extend(self.positions, time_ms);
        self.positions = Some(streak);

        // The clock hasn't restarted, but a total counts whatever its time.
        for total in std::mem::take(&mut self.behind).held_totals {
            self.count(total)?;
        }
        if streak.is_steady() || self.clock_ms.is_none_or(|ms| (time_ms - ms).abs() <= MAX_SKEW_MS)
        {
            self.clock_ms = Some(time_ms);
            self.recent.forget_before(time_ms - MAX_AGE_MS);
            self.before_restart.take_if(|(_, since_ms)| time_ms - *since_ms > MAX_AGE_MS);
        }
        Ok(())
    }

    fn count(&mut self, total: Total) -> Result<bool, stet::CallError> {
        let metered_ul = self.recorder.volumes()?.metered_ul;
        let result = total.push_to(&mut self.recorder);
        match result {
            Ok(()) => {
                let gain_ul = self.recorder.volumes()?.metered_ul - metered_ul;
                if !self.is_far_behind(total.time_ms) {
                    self.recent.totals.add(total, gain_ul);
                }

                // It may be from just before the meter was zeroed, and have come after later ones.
                self.refused
                    .retain(|each| (1..=MAX_AGE_MS).contains(&(each.time_ms - total.time_ms)));
            }
            Err(stet::Error::Failed(Refusal::MeterWentBack | Refusal::MeterJumped)) => {
                self.add_refused(total);
            }
            Err(_) => {}
        }
        Ok(result.is_ok())
    }

    fn add_refused(&mut self, total: Total) {
        let at = self.refused.partition_point(|each| each.time_ms <= total.time_ms);
        self.refused.insert(at, total);
        let agree = |a: &Total, b: &Total| b.time_ms - a.time_ms <= MAX_AGE_MS && a.ul <= b.ul;
        if !self.refused.is_sorted_by(agree) {
            self.refused = vec![total];
        }
    }

    /// Readings stay far behind if the clock has restarted, as at a change of battery. That ends
    /// the flight, whose remaining passes are returned, and the next begins with those readings.
    fn follow_restarted_clock(&mut self) -> Result<Vec<PassReport>, stet::CallError> {
        let Some(streak) = self.behind.streak.filter(Streak::is_steady) else {
            return Ok(Vec::new());
        };
        let passes = self.recorder.end_flight()?;
        self.before_restart =
            Some((self.recent.split_off(streak.last_ms + MAX_SKEW_MS), streak.last_ms));
        (self.positions, self.clock_ms) = (None, None);
        let Behind { packets, held_totals, totals, .. } = std::mem::take(&mut self.behind);
        for packet in &packets {
            self.record(packet)?;
        }

        // The totals are counted already, so only the last is repeated, for the flight to count
        // from. If they gained, a restart says that it can't vouch for the time before.
        if let Some(&last) = totals.last() {
            if totals[0].ul != last.ul {
                self.recorder.restart_meter(last.ul)?;
            }
            self.record_total(last)?;
        }
        for total in held_totals {
            self.record_total(total)?;
        }
        Ok(passes)
    }

    /// A meter stays refused if it was zeroed, or if garbled totals were believed. It's restarted
    /// from the first total that was refused, so that the liquid since then isn't lost.
    fn restart_stuck_meter(&mut self) -> Result<(), stet::CallError> {
        let [first, .., last] = self.refused[..] else { return Ok(()) };
        if last.time_ms - first.time_ms >= STUCK_MS {
            self.recorder.restart_meter(first.ul)?;
            for total in std::mem::take(&mut self.refused) {
                self.record_total(total)?;
            }
        }
        Ok(())
    }
}
