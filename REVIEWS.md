# Reviews

## 2027-01-09, at fb50899

Tried from a Rust caller that isn't committed, directly and through the sample station:
- 2,500 drawn jobs with and without priming, with sensors at different rates, phases and delays.
  The passes and the surveys' areas were the same, in mid-flight too.
- 5,000 drawn flights with lost fixes and silent sensors. Nothing sprayed blind showed as covered.
- 1,400 drawn fields and sprayers, with their touch-ups flown. No run left the field, and no load
  was over its tank. 1,500 flights with flipped bits caused no panic, and their volumes added up.
- Repeated and shuffled packets, NaNs, resumed lanes, headlands and changes of battery.
- About 100 ha that was round, slanted, wavy, underdosed or had 5,000 corners: under 6 s for each of
  recording, surveying and planning. 500 ha at half the rate took 32 s, 6 s and 5 s.

Unless they say otherwise, the cases below use the job of "Let me prime the pump on the ground":
18 m by 100 m, a parked height of 0.3 m, a pad at (9, -10), three perfect lanes of 3 L, and every
sensor read ten times a second.

### Bug: priming just after a change of battery leaves the whole field unverified

**Input.** Give every packet to the sample station's `Station::receive`. Heights are stamped 50 ms
after the other readings.
1. Spray the three lanes, land on the pad, and stay there for 40 s with the pump off.
2. Restart the clock from 0, with the meter carrying on from 9 L. The height is 0, and there's no
   fix.
3. Keep the pump off for 2 s, then pump 0.2 L in 5 s. The fix comes 40 s later. End the flight.

**Right answer.** 1,800 m² is covered, and 0.2 L is unknown. All of that liquid landed between low
heights, with the 2 s on each side that README.md asks for. By rule 11 of NOTES.md, it never changes
the map.

**What it did.** Nothing is covered, and all 1,800 m² is unverified for good. The volumes are right.

It's the same if the priming starts at 2.5 s. It also happens with the positions 50 ms after the
other readings in place of the heights, if the fix is lost on the pad before the restart, and then
whether or not the meter is zeroed. All 1,800 m² is covered with no priming, with priming from
3.5 s, with all four sensors stamped alike, or if the caller itself ends the flight at the restart.

### For the owner to decide

These follow the rules as they're written, but could hurt a user.

**A perfect field ends unverified** (all 1,800 m², with no fix on the pad)

1. **The sensors start or stop a few ms apart.** Time before the first height or after the last is
   flying, and 50 ms of it is enough if the meter is silent then. It happened with a meter that
   starts 2 s late from a total that isn't 0, and with one that stops 12 s before the others after
   landing. The drone was on the pad with the pump off. Rinsing right up to the flight's end cost
   over 1,670 m² too. Should a low first or last height count for `max_gap_ms` beyond it?
2. **The height sensor reads -0.02 m on the ground.** Those heights are refused, so the drone isn't
   parked while it primes. Should a height that's a little below zero count as zero?
3. **The radio drops for 1.2 s in priming** (question 1 in NOTES.md), or one height reads 0.35 m.

**Spraying leaves no sign on the map**

4. **A lane that's sprayed a second time stays covered** if that flight has no fix at all, if the
   radio is lost in the lane and the flight is ended before it's back, or if the height sensor is
   stuck at 0. With the last, that includes 20 m with no fix. SPEC.md says that ground crossed in an
   outage is never shown as covered. Should the survey warn of liquid that left no mark?
5. **The meter dies in priming, and the lanes are then sprayed** (question 2 in NOTES.md). All
   1,800 m² has too little and none is unverified, so the touch-up sprays the whole 9 L again. The
   unknown volume doesn't show it either.

**Limits that README.md doesn't give**

6. **A meter that counts in coarse steps stripes the map.** With steps of 10 mL, half of the perfect
   field has too little, and the touch-up sprays 2.7 L more on it. With steps of 2.25 mL at 8 L/ha,
   120 m² has too much. Steps of 1 mL at 10 L/ha were fine. How fine is the real meter?
7. **At 2 L/ha, a forecast can be 8% out,** where NOTES.md allows 2%. That was in 26 of the drawn
   jobs, mostly with 0.25 m cells, which get only 12 µL each. None at 10 L/ha or more was out.
