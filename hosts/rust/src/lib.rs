//! A small ground station. `Station` is a start for a real one, and `drone` stands in for its radio.

pub mod drone;

use stet_coverage::{stet, PassReport, Place, Recorder, Refusal};

/// What a radio packet says.
#[derive(Clone, Copy)]
pub enum Reading {
    Position(Option<Place>),
    Heading(f64),
    Height(f64),
    FlowTotal(i64),
}

#[derive(Clone, Copy)]
pub struct Packet {
    pub time_ms: i64,
    pub reading: Reading,
}

/// A sensor that has been refused for this long isn't just overtaken by its own readings, since
/// it's more than `max_delay_ms`.
const PATIENCE_MS: i64 = 3000;

/// A reading that's over this far behind the last accepted position may be from a restarted clock.
const FAR_BEHIND_MS: i64 = 60_000;

pub struct Station {
    pub recorder: Recorder,
    /// The times and totals that have been refused in a row, and agree with one another.
    refused: Vec<(i64, i64)>,
    /// The time of the last position that was accepted.
    position_ms: i64,
    behind: Behind,
}

/// The readings since the last accepted position that are far behind it.
#[derive(Default)]
struct Behind {
    /// The positions, headings and heights that were refused.
    packets: Vec<Packet>,
    /// The first and last times of the latest positions among those that agree with one another.
    run_ms: Option<(i64, i64)>,
    /// The times and totals that were accepted, and all since. One is counted whatever its time.
    totals: Vec<(i64, i64)>,
}

impl Behind {
    fn add_refused(&mut self, packet: &Packet) {
        self.packets.push(*packet);
        if let Reading::Position(_) = packet.reading {
            let time_ms = packet.time_ms;
            let run = self.run_ms.filter(|(_, last_ms)| (time_ms - last_ms).abs() <= PATIENCE_MS);
            self.run_ms =
                Some((run.map_or(time_ms, |(first_ms, _)| first_ms.min(time_ms)), time_ms));
        }
    }
}

impl Station {
    pub fn new(recorder: Recorder) -> Station {
        Station { recorder, refused: Vec::new(), position_ms: 0, behind: Behind::default() }
    }

    /// Gives the recorder a packet, and returns the passes that have ended.
    pub fn receive(&mut self, packet: &Packet) -> Result<Vec<PassReport>, stet::CallError> {
        // One bad reading is no reason to stop recording the job.
        if let Err(error) = self.push(packet) {
            eprintln!("skipped the reading at {} ms: {error}", packet.time_ms);
        }

        let mut passes = self.follow_restarted_clock()?;
        self.restart_stuck_meter()?;
        passes.extend(self.recorder.poll()?);
        Ok(passes)
    }

    fn push(&mut self, packet: &Packet) -> Result<(), stet::Error<Refusal>> {
        let time_ms = packet.time_ms;
        let result = match &packet.reading {
            Reading::Position(place) => self.recorder.push_position(time_ms, place.as_ref()),
            Reading::Heading(degrees) => self.recorder.push_heading(time_ms, *degrees),
            Reading::Height(meters) => self.recorder.push_height(time_ms, *meters),
            Reading::FlowTotal(total_ul) => self.push_flow(time_ms, *total_ul),
        };

        let is_far_behind = time_ms < self.position_ms - FAR_BEHIND_MS;
        match (&result, packet.reading) {
            (Ok(()), Reading::Position(_)) => {
                (self.position_ms, self.behind) = (time_ms, Behind::default());
            }
            (Ok(()), Reading::FlowTotal(total_ul))
                if is_far_behind || !self.behind.totals.is_empty() =>
            {
                self.behind.totals.push((time_ms, total_ul));
            }
            (Err(stet::Error::Failed(Refusal::TooLate)), _) if is_far_behind => {
                self.behind.add_refused(packet);
            }
            _ => {}
        }
        result
    }

    fn push_again(&mut self, packet: &Packet) {
        if let Err(error) = self.push(packet) {
            eprintln!("skipped the reading at {} ms again: {error}", packet.time_ms);
        }
    }

    fn push_flow(&mut self, time_ms: i64, total_ul: i64) -> Result<(), stet::Error<Refusal>> {
        let result = self.recorder.push_flow(time_ms, total_ul);
        match result {
            Ok(()) => self.refused.clear(),
            Err(stet::Error::Failed(Refusal::MeterWentBack | Refusal::MeterJumped)) => {
                let follows = |&(time, total): &(i64, i64)| {
                    (0..PATIENCE_MS).contains(&(time_ms - time)) && total <= total_ul
                };
                if !self.refused.last().is_some_and(follows) {
                    self.refused.clear();
                }
                self.refused.push((time_ms, total_ul));
            }
            Err(_) => {}
        }
        result
    }

    /// Positions stay refused if the clock has restarted, as at a change of battery. That ends the
    /// flight, whose remaining passes are returned, and the next one begins with what was refused.
    fn follow_restarted_clock(&mut self) -> Result<Vec<PassReport>, stet::CallError> {
        if !self.behind.run_ms.is_some_and(|(first_ms, last_ms)| last_ms - first_ms >= PATIENCE_MS)
        {
            return Ok(Vec::new());
        }

        let passes = self.recorder.end_flight()?;
        let Behind { packets, totals, .. } = std::mem::take(&mut self.behind);
        packets.iter().for_each(|packet| self.push_again(packet));

        // The totals are counted already, so only the last is repeated, for the flight to count
        // from. If they gained, a restart says that it can't vouch for the time before.
        if let Some(&(time_ms, total_ul)) = totals.last() {
            if totals[0].1 != total_ul {
                self.recorder.restart_meter(total_ul)?;
            }
            self.push_again(&Packet { time_ms, reading: Reading::FlowTotal(total_ul) });
        }
        Ok(passes)
    }

    /// A meter stays refused if it was zeroed, or if garbled totals were believed. It's restarted
    /// from the first total that was refused, so that the liquid since then isn't lost.
    fn restart_stuck_meter(&mut self) -> Result<(), stet::CallError> {
        let [(first_ms, first_ul), .., (last_ms, _)] = self.refused[..] else { return Ok(()) };
        if last_ms - first_ms >= PATIENCE_MS {
            self.recorder.restart_meter(first_ul)?;
            for (time_ms, total_ul) in std::mem::take(&mut self.refused) {
                self.push_again(&Packet { time_ms, reading: Reading::FlowTotal(total_ul) });
            }
        }
        Ok(())
    }
}
