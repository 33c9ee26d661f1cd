# Notes

## Open questions about the spec
There are none.

## Rules that must always hold
1. **No liquid is lost or invented.** Every milliliter that the meter counts is in the field,
   outside it or at an unknown location, and the three add up exactly. The sample station keeps that
   so when the radio repeats or delays packets by up to a minute.
2. **Ground that's sprayed in a positioning outage is never shown as covered,** whatever path the
   drone takes within the top speed, and whatever is flown before or after. Nor does a forecast ever
   count unverified ground as covered.
3. **A suggested or planned run never leaves the field.**
4. **The map shows where the liquid fell,** in turns too, and however the radio shuffles the
   sensors.
5. **I'm told of a doubled patch, or the whole of a strip missed between passes, by the time the
   pass that made it ends,** and ground that I haven't reached yet isn't called missed. In reports
   and surveys, an outage never hides a doubled patch that's known, or costs a missed strip its run.
6. **A bad reading never costs me the job's record.** No liquid or mark is ever taken off a cell.
7. **Flown as given, a touch-up with any runs mends more ground than it harms.** It keeps off
   unverified ground unless I say otherwise.
8. **No load needs more than the tank holds.**
9. **Liquid that's pumped into the bucket never changes the map,** if the readings show that it
   landed while the drone was parked.

## Other rules
These add to what SPEC.md and README.md say. The settings and their defaults are in
src/settings.stet.

**The field**
- It's one outline with no holes, which may be concave but may not touch itself.
- A cell is in the field if its center is, and all the liquid on it counts the same way.

**Readings**
- A position, heading or height replaces one with the same time, and is refused once that time has
  been recorded.
- Once a flight has had a known path in the field, a fix counts as no fix if it's too far from the
  end of the last known path for `max_speed_m_per_s`.
- A flow reading is the meter's running total, and the job counts from the first. A total that gains
  more than `max_meter_step_ul` is refused.
- A total that's below the last one, but has a later time and is no lower than the one before that,
  is accepted if the last one's liquid is still waiting to be placed. The last one is dropped with
  its gain, as if it had never come. A restart's total can be the one before, but is never dropped.
  Any other total that goes back is refused.
- Liquid has an unknown location if any sensor is silent for over `max_gap_ms`, the fix is lost or
  jumps, the drone is above `max_height_m`, or a flow reading's time is out of order. The ground
  along the drone's path is then `unverified`. With the pump off, an outage marks nothing.
- A meter has died with the pump on if its last reading had a gain, and it's then silent for over
  `max_gap_ms` until the flight ends or it's restarted. The ground that this leaves unverified is in
  the survey, and makes no pass.
- A restart has no time of its own, so it goes by the other sensors'. If they're held up just then,
  it may be taken for as late as the meter's next reading.
- If a flow reading has a gain and an earlier time than the one before it, either time may be the
  bad one. So the time up to each is treated as wet, even if the one before had no gain.
- Readings that share one time, over 30 minutes from all the others of their flight, don't make it
  longer and begin no outage, whichever sensors they're from. That goes for each such time, if there
  are several. Their gain is unknown, and is otherwise treated as one whose time is out of order. A
  shorter silence is a loss of the radio, and so is one with two times on either side.
- Liquid that's placed on unverified ground still counts, so runs stop being suggested for it once
  it has enough.
- Liquid that's still waiting for other readings counts as unknown. So does what the meter gains
  between flights, which belongs to no pass.

**Parking**
- What the other sections say of liquid and doubt is about the time when the drone isn't parked.
- A drone that's parked at a flight's end is parked for any liquid that the spray delay lands later.
- The drone may be moved while it's parked, so that time counts toward the reach of liquid that's
  sprayed blind before or after, like any time with the pump off.
- A gain whose time is partly parked is shared out by time.
- If the last of a meter's liquid landed while parked, the pump counts as left on for a positioning
  outage in the silence that follows. A known path is only marked if its next reading has a gain.

**Positioning outages**
- If a flow reading has liquid from after the last position, that's a positioning outage.
- To tell whether ground is in an outage's reach, take its distance from the fix before and from the
  fix after, each less half the spray's width. It's in reach if, at `top_speed_m_per_s`, the drone
  could fly the first by some moment between the outage's first flow and its last, and the second in
  the time left. A cell that's partly in reach counts.
- If the flight has no fix on one side, the other alone limits the reach. That goes for an outage
  that's still going on too, so its doubt can shrink when the fix comes back.
- The straight line between the fixes is marked along with the reach, whatever the top speed. If
  it's too long even for `max_speed_m_per_s`, either fix may be false, so all that's in reach of
  either one alone is unverified. If a fix in the outage was too far to count, that's so as soon as
  the line is too long for the top speed.
- Once a flight has had an outage whose line was too long for the top speed, its known path may be
  the false one. So fixes that are too far from that path are taken as lone fixes that jump, and if
  the flight ends with such fixes, the last of them has a reach of its own.
- The spray's width is the greatest that it had in the outage, up to that at `max_height_m`.
- Liquid may have flowed while the meter is silent, unless its next reading in that flight shows no
  gain. After the flight's last flow reading, that's so if the pump was on, or if the other readings
  go on for over `max_gap_ms`. It's only marked when the flight is ended. One position, heading or
  height that's far in time from all other readings doesn't make the flight any longer.
- While the meter is silent or only one sensor is heard, the outages since then are shown as one,
  from the fix before the first, until the record catches up and puts that right.
- A restarted meter can't show that there was no gain, and nor can the job's first total, unless
  it's nothing. Its silence until then counts if the pump was on, or if other readings go on for
  over `max_gap_ms` of it. If they had stopped too, it counts from when they start again, and not at
  all if the meter was restarted before that, as in a change of battery.
- A lone fix, with no path to the next, divides an outage into two. A false one would hide where the
  drone went, so if it couldn't have flown through all an outage's fixes at top speed, the outage
  also counts as a whole. If one of them is a jump, it only counts as a whole.

**Passes**
- A pass ends when the pump has been off for `pause_ms`, the meter falls silent, the course turns by
  over 45 degrees, or the flight ends. One that's in a positioning outage waits for the next fix.
- A pass reports ground with too little if it flew over it, skipped it with the pump off and then
  carried on in the same lane, or closed it in to a gap of at most 1.5 spray widths. Wider gaps, and
  those at the field's edge, are only in the survey.
- A gap is measured across the nearest part of the pass, and across any straight part that it's
  beside. Where a pass turns back from the one before, it's also measured across that one's lane. So
  a strip is reported to its end even if the pump stays on in the turn, though two passes may each
  have a part of it, and share a row of cells. Ground beyond the spray at either end isn't closed
  in.
- A pass that has bent by over 10 degrees has its last few meters for its lane, so spray that picks
  up straight ahead of those has skipped the ground between.
- If no more than a cell or two of an earlier pass's thin edge is left beside that ground, it's
  reported again with it.
- The pass that had an outage reports all that it left unverified, and has runs for the straight
  line. Being in reach doesn't by itself earn ground a run there.
- If a silent meter ends a pass before its outage is recorded, that ground is left to the pass in
  which the meter comes back, or else to the survey.
- A later pass reports the flaws that it makes on that ground. A missed strip is `unverified` where
  it's in doubt. The strip gets its run under the straight line too. But a gap that's all under the
  line, and over 3/4 of a spray wide, is taken for the lane that was sprayed blind, whose run came
  with the outage's report.

**Runs in reports and surveys**
- They cover ground that isn't known to have enough, including unverified ground, and say how much
  of that there is. Scraps under `min_patch_m2` get no run.
- Their line of flight keeps about 2 cm from the boundary.

**Touch-ups**
- Wanted ground isn't known to have enough, and includes unverified ground only if I say so.
  Otherwise no run's line crosses ground that's shown as unverified.
- A run is at least a full spray width long. Its height is from the lowest safe one to the job's,
  and makes the spray as near its gap's width as it can be. Its rate brings the wanted ground under
  it to the target on average, and its volume is length times width times rate, rounded up.
- A run mends the wanted ground that it brings to enough, but not too much. It harms the ground
  under its spray that ends with too much, is outside the field, or is unverified and was to be
  left. On today's map it has to mend more than it harms, and at least `min_patch_m2`. It has to do
  so again after the runs that were planned before it, so strips that cross aren't sprayed twice.
- Ground that would end within 3% of a run's dose from a limit counts against the run, so one that
  would only just pay may not be flown.
- A straight strip up to a spray wide gets one run down its middle, and a wider gap gets the fewest
  equal runs side by side, if they're worth flying. Half a cell of extra width earns no extra run,
  and nor does a cell and a half if the spray can't be narrowed. A gap that's only a little wider
  gets two if both are worth flying, even where one would harm far less.
- A run that would bring a row of cells just to a limit is moved aside by a tenth of a cell, and if
  need be, brings the wanted ground to within 0.8% of the target and not just to it.
- A run stops short of ground where it wouldn't pay, unless that's only a few meters and there's
  more to mend beyond. One for a shorter gap is lengthened to a spray width.
- A run that needs more than a tank is cut into the fewest equal pieces that fit. It's judged whole,
  and its pieces keep its height, width and rate, so the tank never changes what's sprayed.
- Each load starts full at the refill place, and takes the run with the nearest end of those that
  still fit, until none does. Ties, to within 2 cm, go to the end farther south, then west. Its
  distance includes the straight hops, and the way out and back.
- Within README.md's limits, the forecast has the survey's four areas after the plan is flown, each
  to within 2% of the area that's sprayed.

**The sample station**
- A repeat is a packet with the same time, sensor and reading as one in the last minute. It's
  dropped even after the flight is ended or the clock restarts.
- A total that a later one has overtaken isn't pushed. If it shows liquid that the others missed,
  since the meter was zeroed or first heard then, just that is counted, as out of order.
- A meter that's refused for 3 s is restarted from the first total that was refused, even if the
  radio is lost for up to a minute among them.
- When positions that are over a minute behind the last accepted one have been refused for 3 s of
  their own clock, it ends the flight, returns its passes and pushes the refused readings again.
  Each of those positions has to be within 3 s of the one before, so garbled times end no flight. If
  a heading or a height has gone back too, only the first have to be over a minute behind.
- Readings that are so far behind, but that the recorder wouldn't refuse, are held back for those
  3 s, and then any sensor's count toward them. If the old clock's positions carry on, the totals
  are pushed and the rest are dropped.
- Totals that were accepted in those 3 s aren't counted again. If they gained, a positioning outage
  in that time is marked.
