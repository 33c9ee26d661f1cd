# Notes

## Open questions about the spec
1. **Does flying over an outage again clear it?** The spec says that such ground is *never* shown
   as covered, so it stays `unverified` for the rest of the job. Liquid that's placed on it later
   still counts, and runs stop being suggested there once that's enough.
2. **Is a flow reading a rate or a total?** It's taken to be the meter's running total, so that a
   lost radio packet loses no liquid. A station that only has a rate has to add it up.
3. **Does a run's spray have to stay within the field too?** Only its line of flight does. Where a
   run meets the boundary at a slant, a corner of its spray can fall outside.

## Rules that must always hold
1. **No liquid is lost or invented.** Every milliliter that the meter counts is in the field,
   outside it or at an unknown location, and the three add up exactly.
2. **Ground crossed during a positioning outage is never shown as covered.**
3. **A suggested run never leaves the field.**
4. **The map shows where the liquid fell,** in turns too, and however the radio shuffles the sensors.
5. **I'm told of a missed strip or a doubled patch when the pass that made it ends,** and ground
   that I haven't reached yet isn't called missed.
6. **A bad reading never costs me the job's record.**
