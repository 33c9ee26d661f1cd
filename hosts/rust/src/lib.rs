//! A small ground station. `Station` is a start for a real one, and `drone` stands in for its radio.

pub mod drone;

use stet_coverage::{stet, PassReport, Place, Recorder, Refusal};

/// What a radio packet says.
pub enum Reading {
    Position(Option<Place>),
    Heading(f64),
    Height(f64),
    FlowTotal(i64),
}

pub struct Packet {
    pub time_ms: i64,
    pub reading: Reading,
}

/// A meter that has been refused for this long isn't just overtaken by its own readings, since it's
/// more than `max_delay_ms`.
const PATIENCE_MS: i64 = 3000;

pub struct Station {
    pub recorder: Recorder,
    /// The times and totals that have been refused in a row, and agree with one another.
    refused: Vec<(i64, i64)>,
}

impl Station {
    pub fn new(recorder: Recorder) -> Station {
        Station { recorder, refused: Vec::new() }
    }

    /// Gives the recorder a packet, and returns the passes that have ended.
    pub fn receive(&mut self, packet: &Packet) -> Result<Vec<PassReport>, stet::CallError> {
        // One bad reading is no reason to stop recording the job.
        if let Err(error) = self.push(packet) {
            eprintln!("skipped the reading at {} ms: {error}", packet.time_ms);
        }

        self.restart_stuck_meter()?;
        self.recorder.poll()
    }

    fn push(&mut self, packet: &Packet) -> Result<(), stet::Error<Refusal>> {
        let time_ms = packet.time_ms;
        match &packet.reading {
            Reading::Position(place) => self.recorder.push_position(time_ms, place.as_ref()),
            Reading::Heading(degrees) => self.recorder.push_heading(time_ms, *degrees),
            Reading::Height(meters) => self.recorder.push_height(time_ms, *meters),
            Reading::FlowTotal(total_ul) => self.push_flow(time_ms, *total_ul),
        }
    }

    fn push_flow(&mut self, time_ms: i64, total_ul: i64) -> Result<(), stet::Error<Refusal>> {
        let result = self.recorder.push_flow(time_ms, total_ul);
        match result {
            Ok(()) => self.refused.clear(),
            Err(stet::Error::Failed(Refusal::MeterWentBack | Refusal::MeterJumped)) => {
                let follows = |&(time, total): &(i64, i64)| {
                    (0..PATIENCE_MS).contains(&(time_ms - time)) && total <= total_ul
                };
                if !self.refused.last().is_some_and(follows) {
                    self.refused.clear();
                }
                self.refused.push((time_ms, total_ul));
            }
            Err(_) => {}
        }
        result
    }

    /// A meter stays refused if it was zeroed, or if a garbled total was believed. It's restarted
    /// from the first total that was refused, so that the liquid since then isn't lost.
    fn restart_stuck_meter(&mut self) -> Result<(), stet::CallError> {
        let [(first_ms, first_ul), .., (last_ms, _)] = self.refused[..] else { return Ok(()) };
        if last_ms - first_ms >= PATIENCE_MS {
            self.recorder.restart_meter(first_ul)?;
            for (time_ms, total_ul) in std::mem::take(&mut self.refused) {
                if let Err(error) = self.recorder.push_flow(time_ms, total_ul) {
                    eprintln!("skipped the reading at {time_ms} ms again: {error}");
                }
            }
        }
        Ok(())
    }
}
