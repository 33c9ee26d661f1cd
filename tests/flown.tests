// Plans touch-ups for drawn jobs, and flies them. The rules are checked from outside, by looking at
// the map before and after.

import ../coverage { Spot }
import ../src/loads { PlannedRun }
import ../src/plane { Point, direction_of, distance_to_segment, point }
import ../src/samples { horseshoe, place, point_of, sprayer }
import ../src/settings { Settings }
import ./drone { Drone }
import ./plans { expect_forecast, fly_runs, request, runs_of }

type Bearing = Int where 0 <= it < 180
type GapCentimeters = Int where 275 <= it <= 1800
type Shift = Int where 0 <= it <= 50
type Decimeters = Int where 0 <= it <= 30
type LengthDecimeters = Int where 65 <= it <= 120
type WidthDecimeters = Int where 40 <= it <= 60
type Meters = Int where -5 <= it <= 65
type Rate = Int where 10 <= it <= 60
type Tank = Int where 360_000 <= it <= 4_000_000

// A line anywhere over the field, which may have no fix for a meter.
data Line { ends: [Meters; 4], rate: Rate, is_blind: Bool }

// The field's ten lanes may each be skipped, stop short or be off to the side at either end.
data Lane { is_skipped: Bool, south_dm: Decimeters, north_dm: Decimeters, end: Meters? }

// A field that's 40 m long, with a gap between two lanes. Returns the ends of the gap's middle too.
fn drone_with_gap(bearing: F64, shift: F64, gap: F64) -> (Drone, Point, Point) {
  (across, along) = (direction_of(bearing + 90.0), direction_of(bearing).scale(40.0))
  far = across.scale(12.0 + shift + gap)
  var drone = Drone.new([point(0.0, 0.0), far, far + along, along].map(at => place(at.x, at.y)))
  for x in [3.0 + shift, 9.0 + shift + gap] {
    drone.spray_line(across.scale(x), across.scale(x) + along)
  }

  middle = across.scale(6.0 + shift + gap / 2.0)
  (drone, middle, middle + along)
}

fn drone_after_messy_job(lanes: [Lane], lines: [Line], settings: Settings) -> Drone {
  var drone = Drone.new(horseshoe(), settings: settings)
  for i, lane in lanes {
    x = F64(i) * 6.0 + 3.0
    (from, to) = (
      point(x + F64(lane.south_dm) / 10.0, 0.0),
      point(x + F64(lane.north_dm) / 10.0, F64(lane.end else 60)),
    )
    if not lane.is_skipped { drone.spray_line(from, to) }
  }

  for line in lines {
    [a, b, c, d] = line.ends
    blind = if line.is_blind { (3.0, 4.0) } else { (0.0, 0.0) }
    drone.spray_line(point(F64(a), F64(b)), point(F64(c), F64(d)), F64(line.rate), blind: blind)
  }

  drone
}

fn Drone.spot_at(self, at: Point) -> Spot? { @recorder.spot(place(at.x, at.y)) }

fn is_under(run: PlannedRun, at: Point) -> Bool {
  (from, to) = (point_of(run.from), point_of(run.to))
  along = (to - from).normalize_or_zero()
  0.0 <= along.dot(at - from) <= run.length_m and along.cross(at - from).abs() <= run.width_m / 2.0
}

// How much of the cell with this center is under the spray. The points that are looked at are
// staggered, so that they don't line up with its edge.
fn share_under(run: PlannedRun, center: Point) -> F64 {
  corners = [point(-0.25, -0.25), point(-0.25, 0.25), point(0.25, -0.25), point(0.25, 0.25)]
  if corners.all(corner => is_under(run, center + corner)) { return 1.0 }
  var count = 0
  for i in 0..233 {
    offset = point(F64(i) + 0.5, F64(i * 144 % 233) + 0.5).scale(0.5 / 233.0)
    if is_under(run, center + corners[0] + offset) { count += 1 }
  }

  F64(count) / 233.0
}

fn is_wanted(spot: Spot, sprays_unverified: Bool) -> Bool {
  spot.l_per_ha < 35.0 and (sprays_unverified or spot.coverage != :unverified)
}

// The middle of each cell in the rectangle around some runs' spray, in the field or not.
fn centers_around(runs: [PlannedRun]) -> List<Point> {
  ends = runs.flat_map(run => [point_of(run.from), point_of(run.to)])
  columns = ends.map(end => (end.x * 2.0).to_int_clamped())
  rows = ends.map(end => (end.y * 2.0).to_int_clamped())
  var centers = List<Point>()
  for column in (columns.min() else return []) - 8..(columns.max() else return []) + 8 {
    for row in (rows.min() else return []) - 8..(rows.max() else return []) + 8 {
      centers.push(point(F64(column) + 0.5, F64(row) + 0.5).scale(0.5))
    }
  }

  centers
}

// The square meters that some runs have mended and harmed, between two maps.
fn outcome(before: Drone, after: Drone, runs: [PlannedRun], sprays_unverified: Bool) -> (F64, F64) {
  var mended = 0.0, harmed = 0.0
  for at in centers_around(runs) {
    is_sprayed = runs.any(run => is_under(run, at))
    was = before.spot_at(at) else {
      if is_sprayed { harmed += 0.25 }
      continue
    }

    now = after.spot_at(at) else panic("it's the same field")
    if now.coverage == :too_much {
      if is_sprayed or was.coverage != :too_much { harmed += 0.25 }
    } else if was.coverage == :unverified and not sprays_unverified {
      if is_sprayed { harmed += 0.25 }
    } else if is_wanted(was, sprays_unverified) and now.l_per_ha >= 35.0 {
      mended += 0.25
    }
  }

  (mended, harmed)
}

test "a straight gap gets the fewest runs that span it, down its middle" (
  bearing: Bearing,
  shift_cm: Shift,
  gap_cm: GapCentimeters,
  lowest_dm: Decimeters,
) {
  // The spray is never so wide that a run wouldn't pay.
  gap = F64(gap_cm) / 100.0
  lowest = F64(lowest_dm)
    / if gap < 3.75 or 6.0 < gap < 7.5 or 12.0 < gap < 13.5 { 20.0 } else { 10.0 }
  var (drone, from, to) = drone_with_gap(F64(bearing), F64(shift_cm) / 100.0, gap)
  plan = drone.recorder.plan_touch_up(request(lowest_height_m: lowest))
  runs = runs_of(plan)

  // A gap's edges can have enough, so one that's just over a number of widths may need no more.
  count = F64(runs.size)
  expect ((gap - 0.6) / 6.0).ceil() <= count <= (gap / 6.0).ceil()
  var ends = point(0.0, 0.0)
  for run in runs {
    expect run.width_m.is_near((gap / count).clamp(3.0 + lowest, 6.0), 0.35)
    expect run.length_m > 39.0
    ends += point_of(run.from) + point_of(run.to)
    if runs.size == 1 {
      expect [run.from, run.to].all(end => distance_to_segment(point_of(end), from, to) < 0.3)
    }
  }

  expect (ends.scale(0.5 / count) - from.mix(to, 0.5)).length() < 0.3
  expect_forecast(edit drone, plan)
}

test "the forecast holds where a centered run would bring a row of cells just to a limit" {
  (shift, gap, lowest) =
    each((0.3, 2.75, 0.35), (0.3, 2.75, 0.5), (0.0, 4.0, 1.5), (0.0, 3.0, 1.5), (0.0, 8.0, 1.5))
  var (drone, _, _) = drone_with_gap(each(0.0, 90.0), shift, gap)
  plan = drone.recorder.plan_touch_up(request(each(400_000, 40_000_000), lowest))
  expect not plan.loads.is_empty()
  expect_forecast(edit drone, plan)
}

test "a short hole in a lane gets one run along it, and not two across" (
  bearing: Bearing,
  shift_cm: Shift,
  width_dm: WidthDecimeters,
  length_dm: LengthDecimeters,
) {
  (width, length) = (F64(width_dm) / 10.0, F64(length_dm) / 10.0)
  var (drone, from, to) = drone_with_gap(F64(bearing), F64(shift_cm) / 100.0, width)
  drone.spray_line(from, from.mix(to, 0.4), height_m: width - 3.0)
  drone.spray_line(from.mix(to, 0.4 + length / 40.0), to, height_m: width - 3.0)
  plan = drone.recorder.plan_touch_up(request())
  [run] = runs_of(plan) else panic("there's one run")
  expect run.length_m.is_near(length, 0.8)
  expect [run.from, run.to].all(end => distance_to_segment(point_of(end), from, to) < 0.3)
  expect_forecast(edit drone, plan)
}

test "each run in a messy job keeps the rules, and is worth flying alone" (
  lanes: [Lane; 10],
  lines: [Line; 2],
  lowest_dm: Decimeters,
  sprays_unverified: Bool,
) {
  drone = drone_after_messy_job(lanes, lines, sprayer())
  lowest = F64(lowest_dm) / 10.0
  for run in runs_of(drone.recorder.plan_touch_up(request(40_000_000, lowest, sprays_unverified))) {
    (from, to) = (point_of(run.from), point_of(run.to))
    expect run.length_m >= 6.0 and run.length_m.is_near((to - from).length(), 0.01)
    expect lowest <= run.height_m <= 3.0 and run.width_m.is_near(3.0 + run.height_m, 1e-9)
    expect 0.0 <= F64(run.volume_ul) - run.length_m * run.width_m * run.l_per_ha * 100.0 < 1.0
    for step in 0..=600 {
      spot = drone.spot_at(from.mix(to, F64(step) / 600.0)) else panic("the line is in the field")
      expect sprays_unverified or spot.coverage != :unverified
    }

    var wanted = 0.0, known = 0.0
    for at in centers_around([run]) {
      if distance_to_segment(at, from, to) > run.width_m / 2.0 + 0.5 { continue }
      if drone.spot_at(at) is some(spot) and is_wanted(spot, sprays_unverified) {
        share = share_under(run, at)
        (wanted, known) = (wanted + share, known + share * spot.l_per_ha)
      }
    }

    expect (known / wanted + run.l_per_ha).is_near(50.0, 0.5)

    var flown = copy drone
    fly_runs(edit flown, [run])
    (mended, harmed) = outcome(drone, flown, [run], sprays_unverified)
    expect mended > harmed and mended >= 2.0
  }
}

test "a messy job's plan mends more than it harms, and comes out as forecast" (
  lanes: [Lane; 10],
  lines: [Line; 2],
  tank_ul: Tank,
  lowest_dm: Decimeters,
  sprays_unverified: Bool,
) {
  drone = drone_after_messy_job(lanes, lines, sprayer())
  plan = drone.recorder.plan_touch_up(request(tank_ul, F64(lowest_dm) / 10.0, sprays_unverified))
  expect plan.loads.all(load => load.volume_ul <= tank_ul)
  expect runs_of(plan).all(run => run.length_m >= 6.0)

  var flown = copy drone
  expect_forecast(edit flown, plan)
  (mended, harmed) = outcome(drone, flown, runs_of(plan), sprays_unverified)
  expect mended > harmed or plan.loads.is_empty()
}
