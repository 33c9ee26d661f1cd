//! Follows the drone's clock by its positions, and notices when it has restarted, as it does at a
//! change of battery. The sign is that readings keep coming from far behind the last position.

use crate::packet::{Packet, Total, MAX_AGE_MS, MAX_SKEW_MS, MAX_STEP_MS};

/// A streak that lasts this long isn't just readings that were overtaken, so its clock is believed.
const STEADY_MS: i64 = MAX_SKEW_MS;

/// The first and last of some times in a row that agree with one another, as garbled ones don't.
#[derive(Clone, Copy)]
struct Streak {
    first_ms: i64,
    last_ms: i64,
}

impl Streak {
    /// Carries a streak on to this time, or begins another if it's too far off.
    fn extend(streak: Option<Streak>, time_ms: i64) -> Streak {
        let streak = streak.filter(|streak| streak.leads_to(time_ms));
        let first_ms = streak.map_or(time_ms, |streak| streak.first_ms.min(time_ms));
        Streak { first_ms, last_ms: time_ms }
    }

    fn leads_to(&self, time_ms: i64) -> bool {
        (time_ms - self.last_ms).abs() <= MAX_STEP_MS
    }

    fn is_steady(&self) -> bool {
        self.last_ms - self.first_ms >= STEADY_MS
    }
}

/// The readings since the last accepted position that are far behind it. If the clock has
/// restarted, the next flight begins with them.
#[derive(Default)]
pub struct Behind {
    /// The positions, headings and heights that were refused or held back.
    pub motion: Vec<Packet>,
    /// The totals that were held back.
    pub held_totals: Vec<Total>,
    /// The totals that were accepted, and all since. The recorder counts one whatever its time.
    pub counted_totals: Vec<Total>,
    /// The latest of the positions that were refused, and of all that was held back.
    streak: Option<Streak>,
}

impl Behind {
    /// Whether a time carries on from these, and it's not just the positions that have gone back.
    fn leads_to(&self, time_ms: i64) -> bool {
        self.streak.is_some_and(|streak| streak.leads_to(time_ms))
            && self.motion.iter().any(|packet| !packet.is_position())
    }
}

#[derive(Default)]
pub struct Clock {
    /// The latest positions that were accepted.
    positions: Option<Streak>,
    /// The last of their times that's believed. After a jump, that takes a steady streak.
    now_ms: Option<i64>,
    behind: Behind,
}

impl Clock {
    pub fn is_ahead(&self, time_ms: i64) -> bool {
        self.now_ms.is_none_or(|now_ms| time_ms > now_ms + MAX_SKEW_MS)
    }

    /// Whether a time may be from a restarted clock. The last positions may be the ones with wrong
    /// times, so it has to be behind the time that's believed too.
    pub fn is_far_behind(&self, time_ms: i64) -> bool {
        self.behind.leads_to(time_ms)
            || (self.positions.is_some_and(|streak| time_ms < streak.last_ms - MAX_AGE_MS)
                && self.now_ms.is_none_or(|now_ms| time_ms < now_ms - MAX_SKEW_MS))
    }

    /// Keeps a packet that's far behind until it's known whether the clock has restarted.
    pub fn hold(&mut self, packet: &Packet) {
        match packet.total() {
            Some(total) => self.behind.held_totals.push(total),
            None => self.behind.motion.push(*packet),
        }
        self.behind.streak = Some(Streak::extend(self.behind.streak, packet.time_ms));
    }

    /// Notes a position, a heading or a height that the recorder refused for being too late.
    pub fn note_too_late(&mut self, packet: &Packet) {
        if self.is_far_behind(packet.time_ms) {
            self.behind.motion.push(*packet);
            if packet.is_position() {
                self.behind.streak = Some(Streak::extend(self.behind.streak, packet.time_ms));
            }
        }
    }

    /// While the last position is still being sent, its clock isn't taken to have restarted.
    pub fn note_repeat(&mut self, packet: &Packet) {
        if packet.is_position() && self.positions.is_some_and(|all| all.last_ms == packet.time_ms) {
            self.behind.streak = None;
        }
    }

    /// Notes a total that the recorder accepted. If it's on time, it has the liquid of any that
    /// were held back.
    pub fn note_counted(&mut self, total: Total) {
        let is_far_behind = self.is_far_behind(total.time_ms);
        if !is_far_behind {
            self.behind.held_totals.clear();
        }
        if is_far_behind || !self.behind.counted_totals.is_empty() {
            self.behind.counted_totals.push(total);
        }
    }

    /// Notes a position that the recorder accepted. That shows that the clock hasn't restarted, so
    /// what was far behind is dropped, but for the totals that were held back, which are returned.
    pub fn note_position(&mut self, time_ms: i64) -> Vec<Total> {
        self.positions = Some(Streak::extend(self.positions, time_ms));
        std::mem::take(&mut self.behind).held_totals
    }

    /// Moves on to the last position's time and returns it, unless that may be garbled.
    pub fn advance(&mut self) -> Option<i64> {
        let streak = self.positions?;
        let is_near = self.now_ms.is_none_or(|ms| (streak.last_ms - ms).abs() <= MAX_SKEW_MS);
        if !is_near && !streak.is_steady() {
            return None;
        }
        self.now_ms = Some(streak.last_ms);
        self.now_ms
    }

    /// If the clock has restarted, starts afresh, and returns the new clock's time and readings.
    pub fn take_restart(&mut self) -> Option<(i64, Behind)> {
        let streak = self.behind.streak.filter(Streak::is_steady)?;
        Some((streak.last_ms, std::mem::take(self).behind))
    }
}
