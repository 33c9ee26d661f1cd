//! A small ground station. `Station` is a start for a real one, and `drone` stands in for its radio.

pub mod drone;
mod recent;
mod totals;

use recent::Recent;
use stet_coverage::{stet, PassReport, Place, Recorder, Refusal};

/// What a radio packet says.
#[derive(Clone, Copy, PartialEq)]
pub enum Reading {
    Position(Option<Place>),
    Heading(f64),
    Height(f64),
    FlowTotal(i64),
}

#[derive(Clone, Copy)]
pub struct Packet {
    pub time_ms: i64,
    pub reading: Reading,
}

/// A sensor that has been refused for this long isn't just overtaken by its own readings, since
/// it's more than `max_delay_ms`.
const PATIENCE_MS: i64 = 3000;

/// A packet may be repeated or delayed by this long. An older one may be from a restarted clock.
const FAR_BEHIND_MS: i64 = 60_000;

/// The first and last of some times in a row that agree with one another, as garbled ones don't.
#[derive(Clone, Copy)]
struct Run {
    first_ms: i64,
    last_ms: i64,
}

impl Run {
    /// Carries a run on to this time, or begins another if it's too far off.
    fn extend(run: Option<Run>, time_ms: i64) -> Run {
        let run = run.filter(|run| run.leads_to(time_ms));
        Run { first_ms: run.map_or(time_ms, |run| run.first_ms.min(time_ms)), last_ms: time_ms }
    }

    fn leads_to(&self, time_ms: i64) -> bool {
        (time_ms - self.last_ms).abs() <= PATIENCE_MS
    }

    fn is_steady(&self) -> bool {
        self.last_ms - self.first_ms >= PATIENCE_MS
    }
}

pub struct Station {
    pub recorder: Recorder,
    /// The times and totals that have been refused since the last that was counted, and agree with
    /// one another. They're in order of time.
    refused: Vec<(i64, i64)>,
    /// The latest positions that were accepted.
    positions: Option<Run>,
    /// The last of their times that's believed. After a jump, that takes a steady run.
    clock_ms: Option<i64>,
    behind: Behind,
    recent: Recent,
    /// What was recent when the clock restarted, and the new clock's time then.
    before_restart: Option<(Recent, i64)>,
}

/// The readings since the last accepted position that are far behind it.
#[derive(Default)]
struct Behind {
    /// The positions, headings and heights that were refused or held back.
    packets: Vec<Packet>,
    /// The totals that were held back.
    held_totals: Vec<Packet>,
    /// The latest of the positions that were refused, and of all that was held back.
    run: Option<Run>,
    /// The times and totals that were accepted, and all since. One is counted whatever its time.
    totals: Vec<(i64, i64)>,
}

impl Behind {
    fn add_refused(&mut self, packet: &Packet) {
        self.packets.push(*packet);
        if let Reading::Position(_) = packet.reading {
            self.run = Some(Run::extend(self.run, packet.time_ms));
        }
    }

    fn hold(&mut self, packet: &Packet) {
        match packet.reading {
            Reading::FlowTotal(_) => self.held_totals.push(*packet),
            _ => self.packets.push(*packet),
        }
        self.run = Some(Run::extend(self.run, packet.time_ms));
    }

    /// Whether a time carries on from these, and it's not just the positions that have gone back.
    fn leads_to(&self, time_ms: i64) -> bool {
        self.run.is_some_and(|run| run.leads_to(time_ms))
            && self.packets.iter().any(|packet| !matches!(packet.reading, Reading::Position(_)))
    }
}

impl Station {
    pub fn new(recorder: Recorder) -> Station {
        Station {
            recorder,
            refused: Vec::new(),
            positions: None,
            clock_ms: None,
            behind: Behind::default(),
            recent: Recent::default(),
            before_restart: None,
        }
    }

    /// Gives the recorder a packet, and returns the passes that have ended.
    pub fn receive(&mut self, packet: &Packet) -> Result<Vec<PassReport>, stet::CallError> {
        if self.is_repeat(packet) {
            // While the last position is still being sent, its clock isn't taken to have restarted.
            if matches!(packet.reading, Reading::Position(_))
                && self.positions.is_some_and(|run| run.last_ms == packet.time_ms)
            {
                self.behind.run = None;
            }
            return Ok(Vec::new());
        }

        let is_accepted = if !self.is_far_behind(packet.time_ms) {
            !self.count_if_late(packet)? && succeeded(self.push(packet), packet)
        } else if matches!(self.recorder.is_too_late(packet.time_ms), Ok(false)) {
            // A flight that has only just begun would take it, and mix two clocks' readings.
            self.behind.hold(packet);
            false
        } else {
            succeeded(self.push(packet), packet)
        };
        self.recent.add(packet, is_accepted);

        let mut passes = self.follow_restarted_clock()?;
        self.restart_stuck_meter()?;
        passes.extend(self.recorder.poll()?);
        Ok(passes)
    }

    fn is_repeat(&self, packet: &Packet) -> bool {
        let is_ahead = self.clock_ms.is_none_or(|now_ms| packet.time_ms > now_ms + PATIENCE_MS);
        self.recent.has(packet)
            || (is_ahead && self.before_restart.as_ref().is_some_and(|(old, _)| old.has(packet)))
    }

    /// The last positions may be the ones with wrong times, so it has to be behind the clock too.
    fn is_far_behind(&self, time_ms: i64) -> bool {
        self.behind.leads_to(time_ms)
            || (self.positions.is_some_and(|run| time_ms < run.last_ms - FAR_BEHIND_MS)
                && self.clock_ms.is_none_or(|now_ms| time_ms < now_ms - PATIENCE_MS))
    }

    /// The recorder would take a late total for the meter's latest, so it only gets any liquid that
    /// the later ones missed. Returns whether the packet is such a total.
    fn count_if_late(&mut self, packet: &Packet) -> Result<bool, stet::CallError> {
        let Packet { time_ms, reading: Reading::FlowTotal(total_ul) } = *packet else {
            return Ok(false);
        };
        let Some(missed_ul) = self.recent.add_if_late(time_ms, total_ul) else { return Ok(false) };
        if let Some(meter_ul) = self.recent.totals.last_ul().filter(|_| missed_ul > 0) {
            self.recorder.restart_meter(0)?;
            succeeded(self.recorder.push_flow(time_ms, missed_ul), packet);
            self.recorder.restart_meter(meter_ul)?;
        }
        Ok(true)
    }

    fn push(&mut self, packet: &Packet) -> Result<(), stet::Error<Refusal>> {
        let time_ms = packet.time_ms;
        let result = match &packet.reading {
            Reading::Position(place) => self.recorder.push_position(time_ms, place.as_ref()),
            Reading::Heading(degrees) => self.recorder.push_heading(time_ms, *degrees),
            Reading::Height(meters) => self.recorder.push_height(time_ms, *meters),
            Reading::FlowTotal(total_ul) => self.push_flow(time_ms, *total_ul),
        };

        let is_far_behind = self.is_far_behind(time_ms);
        match (&result, packet.reading) {
            (Ok(()), Reading::Position(_)) => self.follow_position(time_ms),
            (Ok(()), Reading::FlowTotal(total_ul))
                if is_far_behind || !self.behind.totals.is_empty() =>
            {
                self.behind.totals.push((time_ms, total_ul));
            }
            (Err(stet::Error::Failed(Refusal::TooLate)), _) if is_far_behind => {
                self.behind.add_refused(packet);
            }
            _ => {}
        }
        result
    }

    fn follow_position(&mut self, time_ms: i64) {
        let run = Run::extend(self.positions, time_ms);
        self.positions = Some(run);

        // The clock hasn't restarted, but a total counts whatever its time.
        let Behind { held_totals, .. } = std::mem::take(&mut self.behind);
        held_totals.iter().for_each(|packet| self.push_again(packet));
        self.behind = Behind::default();
        if run.is_steady() || self.clock_ms.is_none_or(|ms| (time_ms - ms).abs() <= PATIENCE_MS) {
            self.clock_ms = Some(time_ms);
            self.recent.forget_before(time_ms - FAR_BEHIND_MS);
            self.before_restart.take_if(|(_, since_ms)| time_ms - *since_ms > FAR_BEHIND_MS);
        }
    }

    fn push_again(&mut self, packet: &Packet) {
        succeeded(self.push(packet), packet);
    }

    fn push_flow(&mut self, time_ms: i64, total_ul: i64) -> Result<(), stet::Error<Refusal>> {
        let metered_ul = self.recorder.volumes()?.metered_ul;
        let result = self.recorder.push_flow(time_ms, total_ul);
        match result {
            Ok(()) => {
                let gain_ul = self.recorder.volumes()?.metered_ul - metered_ul;
                if !self.is_far_behind(time_ms) {
                    self.recent.totals.add(time_ms, total_ul, gain_ul);
                    self.behind.held_totals.clear();
                }

                // It may be from just before the meter was zeroed, and have come after later ones.
                self.refused.retain(|&(time, _)| (1..=FAR_BEHIND_MS).contains(&(time - time_ms)));
            }
            Err(stet::Error::Failed(Refusal::MeterWentBack | Refusal::MeterJumped)) => {
                self.add_refused(time_ms, total_ul);
            }
            Err(_) => {}
        }
        result
    }

    fn add_refused(&mut self, time_ms: i64, total_ul: i64) {
        let at = self.refused.partition_point(|&(time, _)| time <= time_ms);
        self.refused.insert(at, (time_ms, total_ul));
        let follows = |&(time, total): &(i64, i64), &(next_time, next_total): &(i64, i64)| {
            next_time - time <= FAR_BEHIND_MS && total <= next_total
        };
        if !self.refused.is_sorted_by(follows) {
            self.refused = vec![(time_ms, total_ul)];
        }
    }

    /// Readings stay far behind if the clock has restarted, as at a change of battery. That ends
    /// the flight, whose remaining passes are returned, and the next begins with those readings.
    fn follow_restarted_clock(&mut self) -> Result<Vec<PassReport>, stet::CallError> {
        let Some(run) = self.behind.run.filter(Run::is_steady) else { return Ok(Vec::new()) };
        let passes = self.recorder.end_flight()?;
        self.before_restart = Some((self.recent.split_off(run.last_ms + PATIENCE_MS), run.last_ms));
        (self.positions, self.clock_ms) = (None, None);
        let Behind { packets, held_totals, totals, .. } = std::mem::take(&mut self.behind);
        packets.iter().for_each(|packet| self.push_again(packet));

        // The totals are counted already, so only the last is repeated, for the flight to count
        // from. If they gained, a restart says that it can't vouch for the time before.
        if let Some(&(time_ms, total_ul)) = totals.last() {
            if totals[0].1 != total_ul {
                self.recorder.restart_meter(total_ul)?;
            }
            self.push_again(&Packet { time_ms, reading: Reading::FlowTotal(total_ul) });
        }
        held_totals.iter().for_each(|packet| self.push_again(packet));
        Ok(passes)
    }

    /// A meter stays refused if it was zeroed, or if garbled totals were believed. It's restarted
    /// from the first total that was refused, so that the liquid since then isn't lost.
    fn restart_stuck_meter(&mut self) -> Result<(), stet::CallError> {
        let [(first_ms, first_ul), .., (last_ms, _)] = self.refused[..] else { return Ok(()) };
        if last_ms - first_ms >= PATIENCE_MS {
            self.recorder.restart_meter(first_ul)?;
            for (time_ms, total_ul) in std::mem::take(&mut self.refused) {
                self.push_again(&Packet { time_ms, reading: Reading::FlowTotal(total_ul) });
            }
        }
        Ok(())
    }
}

/// One bad reading is no reason to stop recording the job, so it's only logged.
fn succeeded(result: Result<(), stet::Error<Refusal>>, packet: &Packet) -> bool {
    result
        .inspect_err(|error| eprintln!("skipped the reading at {} ms: {error}", packet.time_ms))
        .is_ok()
}
