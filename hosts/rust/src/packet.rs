//! What the radio brings, and how far its times can be trusted.

use stet_coverage::{stet, Place, Recorder, Refusal};

/// Packets that arrive together are stamped at most this far apart. It has to be more than the
/// recorder's `max_delay_ms`.
pub(crate) const MAX_SKEW_MS: i64 = 3000;

/// Times that are further apart than this aren't those of readings in a row. Either one is garbled,
/// or the sensor wasn't heard between them.
pub(crate) const MAX_STEP_MS: i64 = 3000;

/// A packet may be repeated or delayed by this long. An older one may be from a restarted clock.
pub(crate) const MAX_AGE_MS: i64 = 60_000;

/// What a radio packet says.
#[derive(Clone, Copy, PartialEq)]
pub enum Reading {
    Position(Option<Place>),
    Heading(f64),
    Height(f64),
    FlowTotal(i64),
}

#[derive(Clone, Copy)]
pub struct Packet {
    pub time_ms: i64,
    pub reading: Reading,
}

/// The meter's running total at some time.
#[derive(Clone, Copy)]
pub(crate) struct Total {
    pub time_ms: i64,
    pub ul: i64,
}

impl Packet {
    pub(crate) fn is_position(&self) -> bool {
        matches!(self.reading, Reading::Position(_))
    }

    pub(crate) fn total(&self) -> Option<Total> {
        let Reading::FlowTotal(ul) = self.reading else { return None };
        Some(Total { time_ms: self.time_ms, ul })
    }

    /// Gives the recorder the reading. A bad one is no reason to stop the job, so it's only logged.
    pub(crate) fn push_to(&self, recorder: &mut Recorder) -> Result<(), stet::Error<Refusal>> {
        let time_ms = self.time_ms;
        let result = match self.reading {
            Reading::Position(place) => recorder.push_position(time_ms, place.as_ref()),
            Reading::Heading(degrees) => recorder.push_heading(time_ms, degrees),
            Reading::Height(meters) => recorder.push_height(time_ms, meters),
            Reading::FlowTotal(total_ul) => recorder.push_flow(time_ms, total_ul),
        };
        result.inspect_err(|error| eprintln!("skipped the reading at {time_ms} ms: {error}"))
    }
}

impl Total {
    pub fn push_to(self, recorder: &mut Recorder) -> Result<(), stet::Error<Refusal>> {
        Packet { time_ms: self.time_ms, reading: Reading::FlowTotal(self.ul) }.push_to(recorder)
    }
}
