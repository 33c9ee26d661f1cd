//! Has the recorder count each of the meter's totals once, though some come late, and notices when
//! the meter is stuck, which is when the recorder keeps refusing it.

use crate::packet::{Total, MAX_AGE_MS, MAX_SKEW_MS};
use crate::totals::Totals;
use stet_coverage::{stet, Recorder, Refusal};

/// A meter that's refused for this long isn't just overtaken by its own readings.
const STUCK_MS: i64 = MAX_SKEW_MS;

#[derive(Default)]
pub struct Meter {
    pub counted: Totals,
    /// The totals that have been refused since the last that was counted, and agree with one
    /// another. They're in order of time.
    refused: Vec<Total>,
}

impl Meter {
    /// Pushes a total, and returns whether it was accepted. One that's far behind may be from
    /// another clock, so it isn't kept to tell the late ones by.
    pub fn count(
        &mut self,
        recorder: &mut Recorder,
        total: Total,
        is_far_behind: bool,
    ) -> Result<bool, stet::CallError> {
        let metered_ul = recorder.volumes()?.metered_ul;
        let result = total.push_to(recorder);
        match result {
            Ok(()) => {
                if !is_far_behind {
                    self.counted.add(total, recorder.volumes()?.metered_ul - metered_ul);
                }

                // It may be from just before the meter was zeroed, and have come after later ones.
                self.refused
                    .retain(|each| (1..=MAX_AGE_MS).contains(&(each.time_ms - total.time_ms)));
            }
            Err(stet::Error::Failed(Refusal::MeterWentBack | Refusal::MeterJumped)) => {
                self.add_refused(total);
            }
            Err(_) => {}
        }
        Ok(result.is_ok())
    }

    fn add_refused(&mut self, total: Total) {
        let at = self.refused.partition_point(|each| each.time_ms <= total.time_ms);
        self.refused.insert(at, total);
        let agree = |a: &Total, b: &Total| b.time_ms - a.time_ms <= MAX_AGE_MS && a.ul <= b.ul;
        if !self.refused.is_sorted_by(agree) {
            self.refused = vec![total];
        }
    }

    /// The recorder would take a late total for the meter's latest, so it only gets any liquid that
    /// the later ones missed. Returns whether the total is late. `has_reached` says whether the
    /// other sensors have got to a time.
    pub fn count_if_late(
        &mut self,
        recorder: &mut Recorder,
        total: Total,
        has_reached: impl Fn(i64) -> bool,
    ) -> Result<bool, stet::CallError> {
        let Some(missed_ul) = self.counted.add_if_late(total, has_reached) else {
            return Ok(false);
        };
        if let Some(latest_ul) = self.counted.last_ul().filter(|_| missed_ul > 0) {
            // The recorder only takes totals. So its meter is set to 0 for it to gain just that
            // liquid, and is then set back for the next total to count from the latest.
            recorder.restart_meter(0)?;
            let _ = Total { ul: missed_ul, ..total }.push_to(recorder);
            recorder.restart_meter(latest_ul)?;
        }
        Ok(true)
    }

    /// If the meter is stuck, removes and returns the totals that were refused, in order of time.
    pub fn take_stuck_totals(&mut self) -> Option<Vec<Total>> {
        let [first, .., last] = self.refused[..] else { return None };
        (last.time_ms - first.time_ms >= STUCK_MS).then(|| std::mem::take(&mut self.refused))
    }
}
