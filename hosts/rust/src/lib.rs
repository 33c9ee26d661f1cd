//! A small ground station. `receive` is all that a real one needs, and `drone` stands in for its radio.

pub mod drone;

use stet_coverage::{stet, PassReport, Place, Recorder, Refusal};

/// What a radio packet says.
pub enum Reading {
    Position(Option<Place>),
    Heading(f64),
    Height(f64),
    FlowTotal(i64),
}

pub struct Packet {
    pub time_ms: i64,
    pub reading: Reading,
}

/// Gives the recorder a packet, and returns the passes that have ended.
pub fn receive(
    recorder: &mut Recorder,
    packet: &Packet,
) -> Result<Vec<PassReport>, stet::CallError> {
    // One bad reading is no reason to stop recording the job.
    if let Err(error) = push(recorder, packet) {
        eprintln!("skipped the reading at {} ms: {error}", packet.time_ms);
    }

    recorder.poll()
}

fn push(recorder: &mut Recorder, packet: &Packet) -> Result<(), stet::Error<Refusal>> {
    match &packet.reading {
        Reading::Position(place) => recorder.push_position(packet.time_ms, place.as_ref()),
        Reading::Heading(degrees) => recorder.push_heading(packet.time_ms, *degrees),
        Reading::Height(meters) => recorder.push_height(packet.time_ms, *meters),
        Reading::FlowTotal(total_ul) => recorder.push_flow(packet.time_ms, *total_ul),
    }
}
