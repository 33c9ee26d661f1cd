# Reviews

## 2027-01-09, at fb50899

Tried from a Rust caller that isn't committed, directly and through the sample station:
- 2,500 drawn jobs with and without priming, with sensors at different rates, phases and delays.
  The passes and the surveys' areas were the same, in mid-flight too.
- 5,000 drawn flights with lost fixes and silent sensors. Nothing sprayed blind showed as covered.
- 1,400 drawn fields and sprayers, with their touch-ups flown. No run left the field, and no load
  was over its tank. 1,500 flights with flipped bits caused no panic, and their volumes added up.
- Repeated and shuffled packets, NaNs, resumed lanes, headlands and changes of battery.
- About 100 ha that was round, slanted, wavy, underdosed or had 5,000 corners: under 6 s for each of
  recording, surveying and planning. 500 ha at half the rate took 32 s, 6 s and 5 s.

Unless they say otherwise, the cases below use the job of "Let me prime the pump on the ground":
18 m by 100 m, a parked height of 0.3 m, a pad at (9, -10), three perfect lanes of 3 L, and every
sensor read ten times a second.

### Bug: priming just after a change of battery leaves the whole field unverified

**Input.** Give every packet to the sample station's `Station::receive`. Heights are stamped 50 ms
after the other readings.
1. Spray the three lanes, land on the pad, and stay there for 40 s with the pump off.
2. Restart the clock from 0, with the meter carrying on from 9 L. The height is 0, and there's no
   fix.
3. Keep the pump off for 2 s, then pump 0.2 L in 5 s. The fix comes 40 s later. End the flight.

**Right answer.** 1,800 m² is covered, and 0.2 L is unknown. All of that liquid landed between low
heights, with the 2 s on each side that README.md asks for. By rule 11 of NOTES.md, it never changes
the map.

**What it did.** Nothing is covered, and all 1,800 m² is unverified for good. The volumes are right.

It's the same if the priming starts at 2.5 s. It also happens with the positions 50 ms after the
other readings in place of the heights, if the fix is lost on the pad before the restart, and then
whether or not the meter is zeroed. All 1,800 m² is covered with no priming, with priming from
3.5 s, with all four sensors stamped alike, or if the caller itself ends the flight at the restart.

### For the owner to decide

These follow the rules as they're written, but could hurt a user.

**A perfect field ends unverified** (all 1,800 m², with no fix on the pad)

1. **The sensors start or stop a few ms apart.** Time before the first height or after the last is
   flying, and 50 ms of it is enough if the meter is silent then. It happened with a meter that
   starts 2 s late from a total that isn't 0, and with one that stops 12 s before the others after
   landing. The drone was on the pad with the pump off. Rinsing right up to the flight's end cost
   over 1,670 m² too. Should a low first or last height count for `max_gap_ms` beyond it?
2. **The height sensor reads -0.02 m on the ground.** Those heights are refused, so the drone isn't
   parked while it primes. Should a height that's a little below zero count as zero?
3. **The radio drops for 1.2 s in priming** (question 1 in NOTES.md), or one height reads 0.35 m.

**Spraying leaves no sign on the map**

4. **A lane that's sprayed a second time stays covered** if that flight has no fix at all, if the
   radio is lost in the lane and the flight is ended before it's back, or if the height sensor is
   stuck at 0. With the last, that includes 20 m with no fix. SPEC.md says that ground crossed in an
   outage is never shown as covered. Should the survey warn of liquid that left no mark?
5. **The meter dies in priming, and the lanes are then sprayed** (question 2 in NOTES.md). All
   1,800 m² has too little and none is unverified, so the touch-up sprays the whole 9 L again. The
   unknown volume doesn't show it either.

**Limits that README.md doesn't give**

6. **A meter that counts in coarse steps stripes the map.** With steps of 10 mL, half of the perfect
   field has too little, and the touch-up sprays 2.7 L more on it. With steps of 2.25 mL at 8 L/ha,
   120 m² has too much. Steps of 1 mL at 10 L/ha were fine. How fine is the real meter?
7. **At 2 L/ha, a forecast can be 8% out,** where NOTES.md allows 2%. That was in 26 of the drawn
   jobs, mostly with 0.25 m cells, which get only 12 µL each. None at 10 L/ha or more was out.

## 2027-01-09, at 5af9cc6

This looked where the review above didn't. The code is the same, so that one's bug is still open.
Tried from a Rust caller that isn't committed:
- Through the sample station: long repeats, late backlogs, meters that misread for seconds, clocks
  that step or restart, and one wrong time from each sensor. One wrong time in mid-flight cost at
  most 108 m².
- 2,000 drawn jobs' pass reports against their last surveys, with slanted ends, refills in mid-lane,
  and the pump on or off in turns. Every doubled patch was told, to within 8 m² in a job. In 70
  jobs, more than that of the missed strips went untold. Of those, 62 had the pump on in turns (see
  bug 3), and the rest had 1 m cells.
- 3,000 drawn surveys and plans with odd settings, such as cells of 0.2 to 5 m and limits of 100%.
  None panicked or took over 2 s.
- 16 kinds of 100 ha job, with noisy flow, flickering fixes, a dead sensor or 20,000 corners. The
  slowest took 15 s to record, 10 s to survey and 5 s to plan.
- Four recorders on four threads agreed, and bad settings were refused with the reason.

Unless they say otherwise, the cases below use the same job as above, with a fix throughout, and
give every packet to the sample station's `Station::receive`.

### Bug 1: the station counts liquid twice if the radio sends a few seconds again

**Input.** The second lane is sprayed from 50.3 s to 70.3 s. Just after the packets for 65 s, send
the last 10 s of packets again, unchanged, and then carry on.

**Right answer.** 9 L is metered, and 1,800 m² is covered. The meter's total never passed 9 L, and
rule 1 of NOTES.md says that no liquid is invented. The recorder gives just that if the same packets
are pushed to it directly.

**What it did.** 10.485 L is metered, the passes' volumes add up to that too, and 44 m² is
unverified. A repeat of 3.2 s gives 9.465 L, and one of 3.1 s does no harm.

It needs no repeat. If the radio is lost from 55 s to 65 s, and its backlog comes just after the
first live packets, 10.5 L is metered.

### Bug 2: the station misses a change of battery that comes within 3 s of `end_flight`

**Input.**
1. Spray the first lane, land on the pad, and call `end_flight` at 568.3 s on the drone's clock.
2. The drone is heard on the pad for 3 s more, and is then switched off.
3. Its clock restarts, with readings at 130 ms, 230 ms and so on. It sprays the second lane from
   514 s and the third from 558 s, and lands. End the flight.

**Right answer.** 1,800 m² is covered, and nothing is unknown, since no reading was lost or false.
README.md asks for a second `end_flight` before the restart, but says that the sample station
notices a clock that has gone back by over a minute.

**What it did.** The third pass reports 570 m² as unverified, for good, and 0.45 L is unknown. That's
around where the drone was as its new clock passed 568.3 s.

With 1 s on the pad it's 72 m², and with 3.1 s all is covered. It's the same if the meter is zeroed.
It doesn't show if the two flights' stamps fall on just the same milliseconds, as they do in
hosts/rust/tests/clock.rs.

### Bug 3: the end of a skipped lane is in no pass's report, if the pump stays on in the turn

**Input.** Push directly to a recorder, with a spray 9 m wide and a field of 27 m by 100 m. With the
nose north and the pump on all the way, fly at 5 m/s from (4.5, 0) to (4.5, 100), (22.5, 100) and
(22.5, 0). End the flight.

**Right answer.** The passes report the 900 m² between the lanes, with runs for all 100 m of it, by
rule 5 of NOTES.md. They do if the pump is off for the step between the lanes.

**What it did.** They report 787.5 m², and the one run stops at y = 87.5. Only the survey has the
rest. With a spray 6 m wide, 30 m² of 600 is left out, and with 11 m, 165 m² of 1,100. A round turn
outside the field loses under 10 m².

### For the owner to decide

These follow the rules as they're written, but could hurt a user.

**Wrong volumes, with no ground unverified**

1. **The meter misreads for a few seconds, and then carries on.** If it reads 0 for 4 s between
   lanes, 15 L is metered, and all of it counts as in the field. If it reads 2³² − 1 for 4 s in a
   lane, 8.385 L is metered and 123 m² has too little. Two totals in a row with bit 28 flipped put
   277 L in the field. Should a gain that no pump could give in its time be refused, or be unknown?

**Sprayed ground that shows too little, so a touch-up would spray it again**

2. **The battery is changed within a minute of switching on.** With a restart at 55 s, the station
   doesn't notice. The first lane, sprayed before the new clock gets there, leaves 594 m² with too
   little, and its 3 L is unknown.
3. **The field's edge cuts a row of cells just beyond their centers.** A perfect job on a field
   18.3 m wide, with a spray of 6.1 m, shows a 50 m² strip with too little, and the survey has a run
   for it. At 18.26 m it has the strip and no run. At 18.24 m and 18.36 m all is covered.

**A perfect field ends unverified**

4. **One sensor is read once a second, with stamps that are 1 ms off either way.** That's just over
   the default `max_gap_ms`, and leaves 1,150 to 1,675 m² unverified, whichever sensor it is.
   README.md says only that the sensors may have different rates. Is any real one that slow?
5. **One flow packet overtakes 1.5 s of others.** They're refused though they're within
   `max_delay_ms`, and 93 m² is unverified. Shuffling the other three sensors does no harm.
6. **A last total is stamped 65 s late, and has gained 1 µL.** All 1,800 m² is unverified.

**A missed strip that no pass reports**

7. **The headlands are flown first, and the lanes stop 4 m short of them.** On a field 60 m wide,
   no pass reports either strip of 240 m², since they're beyond the lanes' ends. Both are reported
   if the headlands are flown last, and both are in the survey.
