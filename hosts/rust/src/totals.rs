//! Keeps the last minute's counted totals, to tell a late total from a meter that has gone back.

use crate::packet::{Total, MAX_AGE_MS, MAX_STEP_MS};

#[derive(Clone, Copy)]
struct Counted {
    total: Total,
    /// What has been counted for the time since the total before it.
    gain_ul: i64,
}

#[derive(Default)]
pub struct Totals {
    /// They're in order of time.
    counted: Vec<Counted>,
    /// A late total that says the meter was zeroed, if no other has.
    stray: Option<Total>,
}

impl Totals {
    pub fn last_ul(&self) -> Option<i64> {
        self.counted.last().map(|last| last.total.ul)
    }

    /// Adds a total that the recorder has accepted, in place of any with later times. If it has
    /// gained on those, either its time or theirs are wrong, so it isn't kept either.
    pub fn add(&mut self, total: Total, gain_ul: i64) {
        let is_in_order = self.count_by(total.time_ms) == self.counted.len();
        self.forget_after(total.time_ms);
        if is_in_order || gain_ul == 0 {
            self.counted.push(Counted { total, gain_ul });
        }
    }

    /// If a later total has overtaken this one, returns the liquid that only this one shows. That's
    /// nothing, unless the meter was zeroed or first heard between the totals on either side.
    /// `has_reached` says whether the other sensors have got to a time.
    pub fn add_if_late(&mut self, total: Total, has_reached: impl Fn(i64) -> bool) -> Option<i64> {
        let at = self.count_by(total.time_ms);
        let next = self.counted.get(at)?.total;
        let previous = self.counted[..at].last().map(|previous| previous.total);
        if next.time_ms - total.time_ms > MAX_AGE_MS {
            return None;
        }

        // If it carries on from them all, it may be their times that are wrong. But one from before
        // the job's first is only higher because the meter was zeroed since.
        let gain_ul = total.ul - self.last_ul()?;
        if gain_ul >= 0
            && self.counted[at.saturating_sub(1)..].is_sorted_by_key(|each| each.total.ul)
            && (gain_ul == 0 || previous.is_some() || !has_reached(next.time_ms))
        {
            return None;
        }

        let rise = previous.filter(|previous| previous.ul <= next.ul);
        let Some(previous) = rise.filter(|from| !(from.ul..=next.ul).contains(&total.ul)) else {
            return Some(self.insert(total));
        };

        // The meter was heard then, and said otherwise, so this one is from another clock.
        if next.time_ms - previous.time_ms <= MAX_STEP_MS {
            return None;
        }

        // It was zeroed while it wasn't heard, or else this one is garbled. Two have to say so.
        match self.stray.take().filter(|stray| self.count_by(stray.time_ms) == at) {
            Some(stray) => Some(self.insert(stray) + self.insert(total)),
            None => {
                self.stray = Some(total);
                Some(0)
            }
        }
    }

    /// Divides the time before a later total in two, and returns what that adds to its liquid.
    fn insert(&mut self, total: Total) -> i64 {
        let at = self.count_by(total.time_ms);
        let Counted { total: next, gain_ul: next_gain_ul } = self.counted[at];
        let previous = self.counted[..at].last().map(|previous| previous.total);
        let rise_to = |to: Total| previous.map_or(0, |from| (to.ul - from.ul).max(0));
        let (before_ul, after_ul) = (rise_to(total), (next.ul - total.ul).max(0));
        let counted_ul = next_gain_ul.max(rise_to(next));
        let all_ul = counted_ul.max(before_ul + after_ul);

        // Anything more that was counted is from the part in which the meter was zeroed.
        let gain_ul = if total.ul <= next.ul { all_ul - after_ul } else { before_ul };
        self.counted[at].gain_ul = all_ul - gain_ul;
        self.counted.insert(at, Counted { total, gain_ul });
        all_ul - counted_ul
    }

    fn count_by(&self, time_ms: i64) -> usize {
        self.counted.partition_point(|each| each.total.time_ms <= time_ms)
    }

    pub fn forget_after(&mut self, time_ms: i64) {
        self.counted.truncate(self.count_by(time_ms));
    }

    /// Keeps the last one from before this time, since a late total may follow it.
    pub fn forget_before(&mut self, time_ms: i64) {
        self.counted.drain(..self.count_by(time_ms - 1).saturating_sub(1));
    }
}
