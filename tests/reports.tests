// **I'm told of a doubled patch, or a missed strip, when the pass that made it ends.** After some
// plain cases, drawn lanes are flown at any bearing, and each report is compared with what the
// lanes' places alone imply.

import ../coverage { PassReport }
import ../src/ground { Coverage }
import ../src/patches { Patch }
import ../src/plane { Point, direction_of, distance_to_segment, point }
import ../src/samples { place, point_of, rectangle, sprayer }
import ../src/settings { Settings }
import ./drone { Drone, drone_after_lanes, drone_over, full_flow }

type Decimeters = Int where -150 <= it <= 150

table Rate | of_target: F64 {
  full     | 1.0
  half     | 0.5
  double   | 2.0
}

// A lane is 16 m long and 6 m wide, and lies this far to the left of the field's middle.
data Lane { offset: Decimeters, rate: Rate, is_backward: Bool }

type Lanes = List<Lane> where it.size <= 5

fn Lane.edges(self) -> (F64, F64) { (F64(@offset) / 10.0 - 3.0, F64(@offset) / 10.0 + 3.0) }

// Sprays a lane at 5 m/s, and hovers for 4.4 s. Returns what was reported meanwhile.
fn Drone.fly_lane(edit self, lane: Lane, has_fix: Bool = true) -> List<PassReport> {
  ahead = direction_of(@heading)
  middle = point(25.0, 25.0) + ahead.perpendicular().scale(F64(lane.offset) / 10.0)
  for step in -1..=19 {
    along = F64(2 * step.clamp(0, 8) - 8) * if lane.is_backward { -1.0 } else { 1.0 }
    flow = if 1 <= step <= 8 { (60_000.0 * lane.rate.of_target).to_int_clamped() } else { 0 }
    @at = middle + ahead.scale(along)
    @outage = if has_fix or flow == 0 { none } else { :no_fix }
    @tick(flow)
  }

  replace(edit @reports, [])
}

// No part of a cell is this far from its center, even with the coordinates rounded.
const blur = 0.37

// The least and the most of the target that a cell can have, if its center is this far across.
fn rates_at(lanes: [Lane], across: F64) -> (F64, F64) {
  var least = 0.0, most = 0.0
  for lane in lanes {
    (low, high) = lane.edges()
    if low + blur <= across <= high - blur { least += lane.rate.of_target }
    if low - blur <= across <= high + blur { most += lane.rate.of_target }
  }

  (least * 0.98, most * 1.02)
}

// The edges of each unsprayed strip that has a lane on both sides.
fn gaps_between(lanes: [Lane]) -> List<(F64, F64)> {
  edges = lanes.map(lane => lane.edges()).sorted_by(((low, _)) => low)
  var gaps = List<(F64, F64)>()
  for i in 1..edges.size {
    if edges[i - 1].1 < edges[i].0 { gaps.push((edges[i - 1].1, edges[i].0)) }
  }

  gaps
}

// What the last of the lanes has to report of a cell.
fn required(lanes: [Lane], across: F64) -> Coverage? {
  (low, high) = lanes[lanes.size - 1].edges()
  (least, most) = rates_at(lanes, across)
  if low < across < high and least > 1.5 { return :too_much }

  is_thin = low + 3.0 * blur < across < high - 3.0 * blur and most < 0.7
  is_closed_in = gaps_between(lanes).any(((from, to)) => {
    from + blur < across < to - blur and to - from <= 9.0 and (from == high or to == low)
  })

  if is_thin or is_closed_in { :too_little } else { none }
}

// A gap is measured in whole cells, between the partly sprayed ones at its edges.
const widest_reported_gap = 9.0 + 0.5 + 4.0 * blur

// Whether the last of the lanes may report this of a cell.
fn is_allowed(lanes: [Lane], across: F64, coverage: Coverage) -> Bool {
  (low, high) = lanes[lanes.size - 1].edges()
  (least, most) = rates_at(lanes, across)

  // An earlier lane's edge that's in the same cell as this one's can't be told from it.
  closed_in = gaps_between(lanes).filter(((from, to)) => {
    from - high < 3.0 * blur and low - to < 3.0 * blur and to - from < widest_reported_gap
  })

  // The thin edge of an earlier lane is reported again if it's only a sliver beside that ground.
  margin = if most > 0.0 { 5.0 * blur } else { blur }
  is_passed_by =
    (closed_in + [(low, high)]).any(((from, to)) => from - margin < across < to + margin)

  match coverage {
    :too_much => low - blur < across < high + blur and most > 1.5
    :too_little => is_passed_by and least < 0.7
    :covered | :unverified => false
  }
}

// What some patches say of each of the field's 100 by 100 cells.
fn drawing(patches: [Patch]) -> List<Coverage?> {
  var cells = List<Coverage?>.filled(10_000, none)
  for patch in patches {
    var area = 0.0
    for row in patch.rows {
      for cell in cell_from(point_of(row.south_west))..cell_from(point_of(row.north_east)) - 100 {
        expect cells[cell] is none
        cells[cell] = patch.coverage
        area += 0.25
      }
    }

    expect patch.area_m2 == area
  }

  cells
}

fn cell_from(corner: Point) -> Int {
  (corner.y * 2.0).round().to_int_clamped() * 100 + (corner.x * 2.0).round().to_int_clamped()
}

fn center(cell: Int) -> Point {
  point(F64(cell % 100) + 0.5, F64(cell / 100) + 0.5).scale(0.5)
}

fn drone_facing(bearing: u8) -> Drone {
  settings = Settings { ..sprayer(), min_patch_m2: 0.0, max_speed_m_per_s: 100.0 }
  Drone {
    ..Drone.new(rectangle(50.0, 50.0), settings: settings),
    heading: F64(bearing),
    tick_ms: 400,
  }
}

fn has_run_over(report: PassReport, at: Point) -> Bool {
  report.runs.any(run => {
    distance_to_segment(at, point_of(run.from), point_of(run.to)) <= run.width_m / 2.0 + 0.01
  })
}

test "each pass reports the patches that it made, and not the ground that's still to come" {
  expect drone_after_lanes(60.0, [3.0, 11.0, 16.0, 22.0, 34.0, 56.0]).findings() == [
    [],
    [(:too_little, 80.0, 40.0, 0.0)],
    [(:too_much, 40.0, 40.0, 100.0)],
    [],
    [(:too_little, 240.0, 40.0, 0.0)],
    [],
  ]
}

test "lanes that meet exactly report nothing, and a gap between them is found, at any bearing" {
  ahead = direction_of(F64(each(0..12) * 15 + each(0, 7)))
  gap = each(0.0, 2.0)
  var drone = drone_over(rectangle(80.0, 80.0), 0.0, 0.0)
  for lane, offset in [-6.0, 0.0, 6.0 + gap] {
    middle = point(40.1, 40.2) + ahead.perpendicular().scale(offset)
    half = ahead.scale(if lane == 1 { -20.0 } else { 20.0 })
    drone.heading = ahead.x.atan2(ahead.y).to_degrees()
    drone.fly_to((middle - half).x, (middle - half).y, 0)
    drone.fly_to((middle + half).x, (middle + half).y)
  }

  drone.end_flight()
  expect drone.reports.map(report => report.patches.size) == [0, 0, if gap > 0.0 { 1 } else { 0 }]
  for patch in drone.reports[2].patches {
    // The gap is 2 m by 40 m, and the partly sprayed cells around it can add one cell each way.
    expect patch.coverage == :too_little and 70.0 <= patch.area_m2 <= 2.5 * 40.5
  }
}

test "a seam that's narrower than a cell is reported" {
  expect drone_after_lanes(30.0, [3.25, 9.55]).findings() == [[], [(:too_little, 20.0, 40.0, 25.0)]]
}

test "a pass at half the rate is reported as it ends" {
  var drone = drone_over(rectangle(30.0, 40.0), 10.0, 0.0)
  drone.fly_to(10.0, 40.0, full_flow / 2)
  drone.rest()
  [[(coverage, area, length, rate)]] = drone.findings() else panic("there's one patch")
  expect (coverage, length, rate) == (:too_little, 40.0, 25.0) and 200.0 <= area <= 240.0
}

test "a stretch where the pump cut out is reported with the spraying that follows it" {
  length = each(4.0, 20.0)
  var drone = drone_over(rectangle(30.0, 60.0), 10.0, 0.0)
  drone.fly_to(10.0, 20.0)
  drone.fly_to(10.0, 20.0 + length, 0)
  drone.fly_to(10.0, 60.0)
  drone.end_flight()
  [patch] = drone.reports.flat_map(report => report.patches) else panic("there's one patch")
  expect patch.coverage == :too_little and 5.0 * length <= patch.area_m2 <= 6.0 * length
}

test "the ground beyond a skipped stretch isn't called missed" {
  var drone = drone_over(rectangle(30.0, 60.0), 10.0, 0.0)
  drone.fly_to(10.0, 20.0, full_flow / 2)
  drone.fly_to(10.0, 20.5, 0)
  drone.rest()
  drone.fly_to(10.0, 0.0, full_flow / 2)
  drone.end_flight()
  [_, report] = drone.reports else panic("there are two passes")
  rows = report.patches.flat_map(patch => patch.rows)
  expect rows.all(row => row.north_east.latitude_e7 <= place(10.0, 20.5).latitude_e7)
}

test "a pass that's only a few meters long reports the strip beside it" {
  var drone = drone_over(rectangle(30.0, 60.0), 3.0, 0.0)
  drone.fly_to(3.0, 60.0)
  drone.end_flight()
  drone.spray_again(11.0, 30.0, 32.5)

  // It's 2 m by 2.5 m, less any partly sprayed cell at either end.
  [gap] = drone.last_gaps() else panic("there's one run")
  expect 4.5 <= gap <= 5.0
}

test "each pass reports the flaws that it made as it ends, and no others" (
  first: Lane,
  rest: Lanes,
  bearing: u8,
) {
  var drone = drone_facing(bearing), lanes = List<Lane>()
  ahead = direction_of(drone.heading)
  for lane in [first] + rest {
    lanes.push(lane)
    [report] = drone.fly_lane(lane) else panic("a lane is one pass")
    expect report.number == lanes.size and report.volumes.metered_ul == report.volumes.field_ul

    for cell, reported in drawing(report.patches) {
      offset = center(cell) - point(25.0, 25.0)
      (across, along) = (offset.dot(ahead.perpendicular()), offset.dot(ahead).abs())
      if reported is some(coverage) {
        // The cells at a lane's end are only partly sprayed, so they aren't judged. At a slant they
        // make steps, and a dry cell that's level with one counts as being between them.
        expect along < 8.0 + 2.0 * blur
        expect along > 8.0 - blur or is_allowed(lanes, across, coverage)
      }

      if along < 8.0 - 3.0 * blur and required(lanes, across) is some(coverage) {
        expect reported == coverage
        expect coverage == :too_much or has_run_over(report, center(cell))
      }
    }
  }
}

test "the survey draws just what the map shows, and no outage hides a doubled patch" (
  blind: Lane,
  lanes: Lanes,
  bearing: u8,
) {
  var drone = drone_facing(bearing), told = List.filled(10_000, false)
  for i, lane in [blind] + lanes {
    for report in drone.fly_lane(lane, has_fix: i > 0) {
      for cell, reported in drawing(report.patches) {
        told[cell] = told[cell] or reported == :too_much
      }
    }
  }

  survey = drone.recorder.survey()
  var areas = [0.0; 4]
  for cell, drawn in drawing(survey.patches) {
    spot =
      drone.recorder.spot(place(center(cell).x, center(cell).y)) else panic("it's in the field")
    expect spot.coverage == (drawn else :covered)
    expect told[cell] == (spot.l_per_ha > 75.0)
    areas[Int(spot.coverage)] += 0.25
  }

  expect areas
    == [survey.too_little_m2, survey.covered_m2, survey.too_much_m2, survey.unverified_m2]
}
