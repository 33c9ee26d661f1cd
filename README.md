# Field Coverage Recorder

This library shows a farmer what a spraying drone has missed, before it's time to pack up. A ground
station written in Rust gives it the drone's positions, headings, heights and flow readings, and it
works out how much liquid fell on each cell of the field.

As each pass ends, it reports the missed strips and the doubled patches, with straight runs that
would cover the gaps. After the job, it surveys the whole field, and plans a touch-up that a pilot
can fly, in tank loads.

## Try it

Build the crate and run the demo from this folder:

    stet build --lib rust coverage.stet -o dist/rust
    cargo run --manifest-path hosts/rust/Cargo.toml

The demo records a simulated flight that has a lane out of place and loses its fix for a while. It
prints each pass, a map, the survey's runs and a touch-up. To ship the crate, build it with `stet
release` in place of `stet build`.

## Record a job and plan its touch-up

Add `stet_coverage = { path = "dist/rust" }` to your dependencies, with the path to the crate that
you built. This program sprays half of a field that's 12 m by 50 m, and then plans the other half.

```rust
use stet_coverage::{Place, Recorder, Settings, TouchUpRequest};

fn main() -> Result<(), Box<dyn std::error::Error>> {
    // Places are in ten-millionths of a degree, as in MAVLink.
    let at = |north: i64, east: i64| Place {
        latitude_e7: -330_000_000 + north,
        longitude_e7: -610_000_000 + east,
    };
    let corners = [at(0, 0), at(0, 1284), at(4500, 1284), at(4500, 0)];

    // The job is 50 L/ha, with a spray that's 6 m wide from a height of 3 m, and a 3 m boom.
    let mut recorder = Recorder::new(&corners, &Settings::with_defaults(50.0, 6.0, 3.0, 3.0))?;

    // Push each reading as it arrives, and poll for the passes that have ended.
    let mut passes = Vec::new();
    for tick in 0..=50 {
        let time_ms = tick * 200;
        let results = [
            recorder.push_position(time_ms, Some(&at(tick * 90, 321))), // None if there's no fix.
            recorder.push_heading(time_ms, 0.0),
            recorder.push_height(time_ms, 3.0),
            recorder.push_flow(time_ms, tick * 30_000), // The meter's total, in microliters.
        ];
        for error in results.into_iter().filter_map(Result::err) {
            eprintln!("skipped a reading: {error}"); // The job carries on.
        }
        passes.extend(recorder.poll()?);
    }

    // After the landing, end the flight and look over the field.
    passes.extend(recorder.end_flight()?);
    for pass in &passes {
        println!("Pass {} sprayed {:.1} L.", pass.number, liters(pass.volumes.metered_ul));
    }
    let survey = recorder.survey()?;
    let (covered, too_little) = (survey.covered_m2, survey.too_little_m2);
    println!("{covered} m2 is covered, and {too_little} m2 has too little.");

    let plan = recorder.plan_touch_up(&TouchUpRequest {
        refill: at(-900, 0), // It may be outside the field.
        tank_ul: 40_000_000,
        lowest_height_m: 1.5,
        sprays_unverified: false,
    })?;
    for load in &plan.loads {
        println!("Load {:.1} L, and fly {:.0} m:", liters(load.volume_ul), load.distance_m);
        for run in &load.runs {
            // The run goes from the place `run.from` to the place `run.to`.
            let (length, height, rate) = (run.length_m, run.height_m, run.l_per_ha);
            println!("  Spray {length:.0} m from a height of {height:.1} m, at {rate:.0} L/ha.");
        }
    }
    println!("Then {} m2 will be covered.", plan.forecast.covered_m2);
    Ok(())
}

fn liters(microliters: i64) -> f64 {
    microliters as f64 / 1e6
}
```

It prints this:

```text
Pass 1 sprayed 1.5 L.
300 m2 is covered, and 300 m2 has too little.
Load 1.5 L, and fly 124 m:
  Spray 50 m from a height of 3.0 m, at 50 L/ha.
Then 600 m2 will be covered.
```

A `Recorder` holds one job on one field, which may take many flights. Each cell is covered, has too
little, has too much or is *unverified*, which means that it may have been sprayed while the
readings couldn't show where. Volumes are whole microliters, since a cell gets only about a
milliliter. Each one is counted in the field, outside it or at an unknown location.

The runs in a report or a survey only show where the gaps are. The runs to fly are the plan's, and
each of those mends more ground than it harms. End the flight before you plan, since the map doesn't
show what a silent meter has missed until then. Planning changes nothing. It's refused, with the
reason, in these cases:

- The lowest height is negative, is above the job's, or isn't above the parked height.
- The tank is too small for a run two spray widths long, at full width and the target rate.
- Some liquid is still waiting to be placed.

`cargo doc` describes each call and setting, and NOTES.md has the finer rules.

## Connect a real drone

Start from the sample station in hosts/rust/src/lib.rs. Give each radio packet to its `receive`,
which pushes it and polls. It also drops repeated packets, counts late totals once, restarts a meter
that's stuck, and follows a clock that has restarted.

Whether or not you use it, do these things:

- **Stamp every reading with when it was measured, on one clock.** The sensors may have different
  rates, and may arrive up to `max_delay_ms` out of step.
- **Call `end_flight` after each landing.**
- **Keep pushing flow readings while the pump is off.** If the meter is zeroed or swapped, call
  `restart_meter`, before the drone is heard again if you can.
- **Set `top_speed_m_per_s` to the fastest that the drone flies.** It's 10 by default.

If you write your own station, it has three more jobs:

- **End the flight again before the clock restarts,** as one that counts from boot does at a change
  of battery. Readings from the ground begin the next flight, and everything that's earlier than
  those is refused, or mixed with them if they're only a few seconds' worth.
- **Push no total that's repeated or overtaken,** since it would look like a meter that has gone
  back.
- **Restart a meter that's still refused after a few seconds.** Restart it from the first total that
  was refused, and push them all again.

## Prime and rinse on the ground

Set a parked height, and what's pumped into a bucket stays off the map, with or without a fix:

```rust
let settings = Settings {
    parked_height_m: Some(0.3),
    ..Settings::with_defaults(50.0, 6.0, 3.0, 3.0)
};
```

The drone is parked between two height readings in a row that are both at or below it. Liquid that
lands then is metered and counts as unknown. It goes on no cell and belongs to no pass. Parked time
leaves no ground unverified, and clears no doubt. It's unset by default, so all pumping is spraying.

- **Choose a height just above the most that the sensor reads on the ground,** allowing for noise
  and uneven pads, and well below the least that it reads while spraying, over a tall crop too. One
  that's negative, or isn't below `spray_height_m`, is refused.
- **A reading from -0.5 m up to 0 counts as 0,** with or without a parked height. A lower one is
  refused, since some sensors send -1 for no reading.
- **Keep the heights coming while you pump.** If they're silent for over `max_gap_ms`, the drone may
  have flown, so it isn't taken to be parked.
- **The sensors needn't start or stop together.** If a flight's first height is at or below the
  parked height, and comes no more than `max_gap_ms` after its first reading, the drone is parked
  until then. The same goes from its last height to the flight's end. If the heights are missing for
  longer, it's flying for all of that time.
- **Let the station hear 2 s with the pump off after you land and before you take off,** or longer
  if the meter is slow or there's a long spray delay. If one gain spans both parked and flying time,
  there's no telling when it flowed, so the flying part counts as sprayed.

## Limits

### The map

- **The map is as good as the positions.** Half-meter cells need an RTK fix, and fixes that jitter
  by 30 cm give thousands of false patches in 100 ha.
- **The spray is taken to be even across its width,** with no wind.
- **The record is in memory only.**
- **The map trails the drone** by `max_delay_ms` and up to twice `max_gap_ms`, which is 3 to 4 s.
  Until it catches up or the flight is ended, it shows that ground as it was before. It gets no
  liquid while the meter is silent or only one sensor is heard, but it still shows outages.
- **A field's edge that cuts a row of cells can show a false strip** with too little.
- **No pass reports the strips beyond the lanes' ends if the headlands came first.** The survey
  still has them.
- **Spraying from the parked height or below isn't recorded.** Its liquid is unknown, and its ground
  is shown as if it had had none. The same goes for a flight whose height sensor is stuck that low.
- **Good ground can be left unverified** by a sensor that's read barely once in `max_gap_ms`, a
  total that overtakes others, a late last total, or one high height in priming with no fix.

### Touch-ups

- **A gap gets no run if that would harm as much as it mends,** so seams that are under half as wide
  as the lowest spray usually stay. A lower safe height mends more of them.
- **Gaps that curve or taper get straight runs that fit them only roughly.** The plan is a good one,
  and not the best there is.
- **The forecast is for a flight that's just as given.** It can still be over 2% out if much of the
  sprayed ground ends just at a limit, as it all does when `low_percent` is 100, or if the whole
  plan is so small that 2% is a cell or two. At 2 L/ha, it can be 8% out.

### When the fix is lost

If liquid may have flowed in a positioning outage, with the drone not parked, all the ground that it
could have sprayed at its top speed is unverified for the rest of the job. It's never shown as
covered, though it's shown as too much if that's known.

- **The promise holds for a drone that keeps to the top speed.** Of a faster one's path, only the
  straight line between the fixes is sure to be marked.
- **A false place is believed if the drone could have got there** at `max_speed_m_per_s`, which for
  one that's 150 m off is after 5 s. So is any before the flight's first path in the field. The
  liquid is then placed there, and the ground that really got it may not be marked. The true fixes
  count as no fix until they're in reach again, and their ground may only be marked then, or when
  the flight is ended. If you know that a fix is false, push no place.
- **A close top speed keeps the doubt small.** For 20 m that are sprayed blind at 5 m/s, the doubt
  is about 42 m wide at the default of 10 m/s, and 17 m wide at 5 m/s.
- **Nothing can be known of a flight with no fix at all, or after every reading has stopped for
  good.** No ground is marked for either, even if the pump was on.
- **A wrong time at a flight's start or end can look like a loss of the radio,** and leave the whole
  field unverified. That's so if it's within 30 minutes of another reading, even another wrong one.
  Readings that share one time further off than that mark nothing, even if their time was right.
- **If the heights are lost too,** the spray is taken to be no wider than usual, or than it was on
  either side of the gap.

### When the meter is wrong or lost

If the meter dies with the pump on, the drone's path from there is unverified. It's marked when the
flight is ended, or when the record gets to a restarted meter's next reading.

- **A known path isn't marked before a flight's first total,** or if the meter falls silent with the
  pump off and shows no gain afterward. A pump that was running while parked counts as off. Ground
  that was sprayed meanwhile shows too little.
- **A positioning outage counts as wet if the meter can't show that it was dry.** That includes the
  wait for a fix after switching on, if the meter starts late and is only then restarted.
- **If all the sensors stop with the pump off, and come back with the meter zeroed,** it's taken for
  a change of battery. Anything that was sprayed meanwhile isn't marked.
- **Restarting a meter that fell silent with the pump off delays the map.** An outage in the last
  3 s before the restart isn't shown until 3 s after it.
- **One total that's too high is dropped** when the next true one comes, so the metered volume can
  fall. But a garbled first total, several in a row, or one that's placed before the next comes is
  believed, and nothing more is recorded until a restart. The false gain stays counted.
- **A garbled total that's just the same as the one before the last** drops the last, and makes its
  time seem dry. An outage in just that time isn't marked.
- **A meter that misreads for seconds spoils the volume.** If it reads 0 for 4 s, the sample station
  takes it to be zeroed, and counts its whole total again.
- **A meter with coarse steps stripes the map.** With steps of 10 mL, half of a well sprayed field
  can show too little.

### The sample station

- **A repeat from the last minute changes nothing,** with one exception. A repeat of the last
  position prolongs the wait for a restarted clock.
- **A packet that's up to a minute late has its liquid counted once,** though its ground may be
  unverified. An older packet or repeat may be taken for a restarted clock, and be counted again.
- **It takes 3 s to notice a restarted clock,** and then begins a new flight with those readings. If
  they were refused, liquid that's sprayed in those 3 s stays unknown, and with a fix, its ground
  shows too little.
- **It only notices a clock that has gone back by over a minute,** so it can miss a change of
  battery within a minute of switching on. If the meter is zeroed then too, its totals are taken for
  late ones while they fit those that were heard, until a reading differs from one with the same
  time.
- **The radio mustn't deliver a new packet from before a change of battery once the new clock is
  heard.** Ours doesn't. Such a packet's liquid may be counted twice.
- **Too little may be metered** if a zeroed meter passes its old total while packets are held up.

### Time and memory

A field may be up to 500 ha by default. A job of 100 ha is nine hours of flight.

| Work | 100 ha | 500 ha |
|-|-|-|
| Recording the job | 5 s, with 20 ms at each pass's end | 24 s |
| Recording and surveying ten minutes with no fix | 2 s | 8 s |
| Surveying an unsprayed field | 2 s | 5 s and 900 MB |
| Planning an unsprayed field | 2 s | 10 s and 700 MB |

Planning 100 ha with thousands of patches also takes about 2 s, or 6 s if the fixes jitter by a
meter. Ordering the runs takes time by the square of their number, so an unsprayed 500 ha takes 28 s
with the smallest tank, which makes 69,000 loads.

## What's proved, and what's tested

The compiler proves the first list of rules for every input. The sample station is only tested.

The proofs are about calls that return. None is about geometry in floating point, such as which cell
a place is in. And the rules about fixes and parking go by the positions and heights that the
recorder holds. That those are just the ones that you pushed is only tested.

### Proved

- **The volumes add up.** The field, outside and unknown volumes are never negative, and add up
  exactly to the metered volume. The field's is the sum of its cells. Each pass's volumes add up
  too, and its field and outside volumes are what it placed.
- **The metered volume follows the meter.** Each accepted reading changes it by just as much as the
  meter's total changed. It falls only when a later total drops the last one, and by no more than
  that one gained. Two things are only tested: that a total is dropped only while its liquid is
  waiting, and that a restarted meter counts from the total that you gave.
- **The record is kept.** No call takes liquid or an unverified mark off a cell, and a refused
  reading changes nothing. An outage is only marked when it's over, so until then its doubt can
  shrink.
- **Liquid is placed only with a fix,** between two positions in a row that both have one and are at
  most `max_gap_ms` apart.
- **Blind spraying that the meter shows is marked by the end of its flight.** That's liquid that
  lands with no fix and the drone not parked, between two of that flight's totals that came in
  order. Its outage gets a reach, which is the ground that the drone could have sprayed, and every
  cell in the reach is marked. Once `poll` has got to that liquid, no cell in the reach so far is
  shown as covered. This holds for a flight's first totals too, and after a long silence, unless the
  flight carries on while a total's time is still over 30 minutes from all the others.
  - It isn't proved that the reach has the right ground. Its fixes, width and cells are only tested,
    and in a flight with no fix at all, it has none.
  - Noticing any other outage is only tested: when a fix jumps or is out of reach, or when the meter
    is restarted, gives a bad time or total, or is silent at a flight's start or end.
- **A parked moment is recorded as if the pump were off.** It puts no liquid on a cell or in a pass,
  marks no path, and doesn't count as spraying in an outage. That the whole map then comes out as it
  would with no priming is only tested. So are the times that are taken for a flight's start and
  end.
- **Each flight starts afresh.** `end_flight` leaves no reading, fix or search for outages behind to
  hide an outage in the next.
- **A cell's coverage is exact.** It has too much just when its known amount is over the job's
  limit, whatever doubt it's in. Otherwise it's unverified just when it's marked or in reach of an
  outage that has been noticed but not yet marked, and covered just when it's neither and has
  enough. Working out the two limits from the settings is only tested.
- **`spot`'s coverage and the survey's four areas agree with the cells.** The survey's patches and
  runs are made from all the cells that aren't covered, and a patch's cells all have its coverage. A
  cell with too much goes into the patches of the pass that gave it that. Grouping the cells into
  patches, which drops those under `min_patch_m2`, is only tested. So are the patches' shapes, and
  the liters per hectare in a spot or a patch.
- **No load needs more than the tank holds.** A load's volume is the sum of its runs', and is no
  more than the tank's. Working out a run's volume, and that every run gets into a load, are only
  tested.
- **A forecast never counts unverified ground as covered.** Its four areas count the field's cells
  by the survey's own rule, with the plan's liquid added, and a cell that's in doubt can only stay
  unverified or come to have too much. How much each cell gets is only tested.
- **A plan is refused just when** liquid is waiting, the lowest height is out of range or isn't
  above the parked height, or the tank is too small. Working out the smallest tank is only tested.

### Checked on every call

- **A suggested or planned run's line of flight stays in the field.** Its spray may cross the edge,
  and the hops between runs may leave the field. Each line is tested against the boundary in exact
  arithmetic, on the coordinates that you receive. It's proved that no run skips that test, and that
  a line which passes touches no edge and is inside. That an outline which meets itself is refused
  is only tested.

### Only tested

- The liquid falls where the map says. Whole jobs are compared with a model that follows single
  drops, with drawn paths, sprayers, sensor rates, radio delays and spray delays.
- Ground that's sprayed blind is never shown as covered, on drawn paths within the top speed, with
  radio and spray delays, a meter that loses count or false fixes on one side. The reach is the one
  in NOTES.md.
- A job with false places that are out of reach comes out as if they had been no fix. The ground
  that's sprayed before and after one is believed is never shown as covered.
- Drawn jobs have the same maps and passes with and without priming, whatever the fix and the meter
  do on the ground. Skimming the ground hides no blind spraying from higher up.
- Pumping on the pad casts no doubt when drawn sensors start and stop apart. It does if the heights
  are missing for over `max_gap_ms` of that.
- A dead meter's path is unverified just if the pump was on and the silence is long enough.
- An outage is shown in mid-flight while the meter is silent, or only one sensor is heard.
- Each pass reports the strips that it missed and no ground that's still to come. That's compared
  with a model of drawn lanes at any bearing, on curves and with the nose off course. A missed strip
  gets its runs after any outage. With the pump on in drawn turns, the whole strip is reported but
  for stray cells where two passes join, and all of it has runs.
- The sample station follows a restarted clock, with no pass lost and no liquid counted twice,
  however long the drone was heard after its flight was ended.
- Through the sample station, drawn repeats from the last minute change no pass and no survey, and
  drawn delays of up to a minute don't change the metered volume, even if the meter is zeroed.
- Passes end where NOTES.md says, and the suggested runs cover the gaps.
- A touch-up mends more than it harms, each of its runs does so alone, and the survey comes out as
  forecast. Plans for drawn jobs are flown, and the maps before and after are compared.
- A planned run has the right length, height, width and rate, and its line keeps off unverified
  ground. A straight gap at any bearing gets the fewest runs, which are cut and ordered by the
  rules.
- After one garbled reading, the rest of the flight comes out as it would have without it. A dropped
  total or a packet with a wild time leaves no trace but the latter's gain. A garbled first total,
  and a wrong time at a flight's start or end, have the limits that are given above.
- Garbled readings cause no panic. Indexes and sums are checked as the library runs, and a failed
  check would close the recorder.
