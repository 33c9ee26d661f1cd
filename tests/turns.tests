// **I'm told of the whole of a strip that's missed between passes, and ground that I haven't
// reached yet isn't called missed.** Here the pump stays on in the turns from lane to lane.

import ../coverage { PassReport, Recorder }
import ../src/plane { Point, direction_of, distance_to_segment, point }
import ../src/samples { place, point_of, rectangle, sprayer }
import ../src/settings { Settings }
import ./drone { drone_over }

type Width = Int where 4 <= it <= 11
type GapPercent = Int where 40 <= it <= 140
type Length = Int where 30 <= it <= 36
type Turn = square | round | pointed

// Two lanes with a strip between them, and a turn at their far ends. A square step then leads to a
// third lane, which is only begun.
data Lanes {
  width: Width,
  gap: GapPercent,
  length: Length,
  bearing: u8,
  turn: Turn,
  is_mirrored: Bool,
  does_nose_follow: Bool,
  // Whether the pump is off for the turn's first 1.2 s.
  has_pause: Bool,
}

fn Lanes.spacing(self) -> F64 { F64(@width) * (1.0 + F64(@gap) / 100.0) }

// Where a point is in the field, if x is from the first lane toward the second, and y is along it.
fn Lanes.in_field(self, at: Point) -> Point {
  ahead = direction_of(F64(@bearing))
  across = ahead.perpendicular().scale(if @is_mirrored { -1.0 } else { 1.0 })
  point(45.0, 45.0) + across.scale(at.x - 16.0) + ahead.scale(at.y - 22.0)
}

fn Lanes.from_field(self, at: Point) -> Point {
  origin = @in_field(point(0.0, 0.0))
  (across, ahead) = (@in_field(point(1.0, 0.0)) - origin, @in_field(point(0.0, 1.0)) - origin)
  point((at - origin).dot(across), (at - origin).dot(ahead))
}

fn Lanes.corners(self) -> List<Point> {
  (length, x, third) = (F64(@length), @spacing(), @spacing() + F64(@width))
  middle = point(x / 2.0, length)
  turn: List<Point> = match @turn {
    :square => []
    :round => List.filled_by(11, i => middle + direction_of(15.0 * F64(i) - 75.0).scale(x / 2.0))
    :pointed => [middle + point(0.0, x / 2.0)]
  }

  rest = [point(x, length), point(x, 0.0), point(third, 0.0), point(third, 10.0)]
  [point(0.0, 0.0), point(0.0, length)] + turn + rest
}

// Returns the reports of the passes that began before the second lane ended, and of them all.
fn Lanes.fly(self) -> (List<PassReport>, List<PassReport>) {
  settings = Settings { ..sprayer(), spray_width_m: F64(@width) }
  var recorder = Recorder.new(rectangle(90.0, 90.0), settings)
  var time = 0, meter = 0.0, dry_ticks = 0, closed_at = 0
  corners = @corners().map(corner => @in_field(corner))
  for i in 1..corners.size {
    way = corners[i] - corners[i - 1]
    heading = if @does_nose_follow { way.x.atan2(way.y).to_degrees() } else { F64(@bearing) }
    ticks = way.length().round().to_int_clamped(1)
    if i == 2 and @has_pause { dry_ticks = 2 }
    for tick in (if i == 1 { 0 } else { 1 })..=ticks {
      at = corners[i - 1].mix(corners[i], F64(tick) / F64(ticks))
      if dry_ticks == 0 { meter += way.length() / F64(ticks) * F64(@width) * 5000.0 }
      (time, dry_ticks) = (time + if dry_ticks > 0 { 600 } else { 200 }, max(dry_ticks - 1, 0))
      recorder.push_position(time, place(at.x, at.y))
      recorder.push_heading(time, heading)
      recorder.push_height(time, 3.0)
      recorder.push_flow(time, meter.to_int_clamped(0))
    }

    if i == corners.size - 3 { closed_at = time }
  }

  reports = recorder.end_flight()
  (reports.filter(report => report.started_ms < closed_at), reports)
}

fn cell_at(at: Point) -> (Int, Int) {
  ((at.x * 2.0).floor().to_int_clamped(), (at.y * 2.0).floor().to_int_clamped())
}

// The cells that are reported to have too little.
fn missed_cells(reports: [PassReport]) -> Set<(Int, Int)> {
  var cells = Set<(Int, Int)>()
  for patch in reports.flat_map(report => report.patches) {
    if patch.coverage != :too_little { continue }
    for row in patch.rows {
      (west, y) = cell_at(point_of(row.south_west) + point(0.25, 0.25))
      (east, _) = cell_at(point_of(row.north_east) + point(0.25, 0.25))
      for x in west..east { cells.add((x, y)) }
    }
  }

  cells
}

fn Lanes.expect_whole_strip(self, reports: [PassReport]) {
  (missed, runs) = (missed_cells(reports), reports.flat_map(report => report.runs))
  joins = reports.filter_map(report => report.to).map(end => @from_field(point_of(end)).y)

  // The cells at the strip's edges are partly sprayed, and so is its end if the nose turns.
  half = F64(@width) / 2.0
  last = F64(@length) - if @does_nose_follow { half + 0.75 } else { 0.75 }
  for j in 2..=(2.0 * last).to_int_clamped(0) {
    for i in 0..=(2.0 * (@spacing() - 2.0 * half - 1.5)).to_int_clamped(0) {
      spot = point(half + 0.75 + F64(i) / 2.0, F64(j) / 2.0)
      at = @in_field(spot)

      // Where two passes join, a stray cell may be in neither report.
      is_at_join = joins.any(y => (spot.y - y).abs() <= 1.0)
      expect is_at_join or missed.has(cell_at(at))
      expect runs.any(run => {
        distance_to_segment(at, point_of(run.from), point_of(run.to)) <= run.width_m / 2.0 + 0.5
      })
    }
  }
}

// All that's called missed is between the first two lanes, or is a thin edge of the spray. A nose
// that swings round in a corner may close in a scrap just beyond their ends.
fn Lanes.expect_nothing_else(self, reports: [PassReport]) {
  corners = @corners()
  far_end = corners.max_by(corner => corner.y)?.y else panic("it has corners")
  for (x, y) in missed_cells(reports) {
    at = @from_field(point(F64(x) + 0.5, F64(y) + 0.5).scale(0.5))
    var is_by_path = false
    for i in 1..corners.size {
      if distance_to_segment(at, corners[i - 1], corners[i]) <= F64(@width) / 2.0 + 1.0 {
        is_by_path = true
      }
    }

    expect is_by_path or (0.0 <= at.x <= @spacing() and -2.0 <= at.y <= far_end)
  }
}

test "a skipped lane is reported to its end, even if the pump stays on in the step across it" {
  width = each(9.0, 6.0)
  settings = Settings { ..sprayer(), spray_width_m: width }
  flow = (2500.0 * width).to_int_clamped(0, 99_999)
  var drone = drone_over(rectangle(3.0 * width, 100.0), 0.5 * width, 0.0, settings)
  for (x, y) in [(0.5, 100.0), (2.5, 100.0), (2.5, 0.0)] { drone.fly_to(x * width, y, flow) }
  drone.end_flight()

  missed =
    drone.reports.flat_map(report => report.patches).filter(patch => patch.coverage == :too_little)
  expect missed.sum(patch => patch.area_m2).is_near(100.0 * width, 10.0)
  runs = drone.reports.flat_map(report => report.runs)
  for y in 0..=100 {
    expect runs.any(run => {
      distance_to_segment(point(1.5 * width, F64(y)), point_of(run.from), point_of(run.to)) <= 0.55
    })
  }
}

test "a strip is reported whole, and no other ground is, however the drone turns across it" (
  lanes: Lanes,
) {
  (in_time, all) = lanes.fly()
  lanes.expect_whole_strip(in_time)
  lanes.expect_nothing_else(all)
}
