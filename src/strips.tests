import ./ground { Ground }
import ./plane { direction_of }
import ./samples { grid_of, rectangle, spray, sprayer }

const middle = point(30.0, 30.0)

// Sprays across the whole field at a bearing, from one distance right of its middle to another.
fn spray_band(edit ground: Ground, bearing: F64, left: F64, right: F64, rate: F64) {
  at = middle + direction_of(bearing + 90.0).scale((left + right) / 2.0)
  way = direction_of(bearing).scale(45.0)
  spray(edit ground, at - way, at + way, right - left, rate)
}

fn strips_of(ground: Ground) -> List<Strip> {
  draft = Draft.new(ground, sprayer(), false)
  gap = List.filled_by(draft.needs.size, cell => Size(cell))
  find(draft, gap.filter(cell => draft.is_still_wanted(cell)), 6.0)
}

// How far a point is from the strip's middle line.
fn Strip.offset_of(self, at: Point) -> F64 {
  (at.dot(@along.perpendicular()) - (@low + @high) / 2.0).abs()
}

type Tenths = Int where 0 <= it < 1800
type Centimeters = Int where 100 <= it <= 1500
type Shift = Int where 0 <= it <= 50

test "a strip's middle and width are found at any bearing" (
  tenths: Tenths,
  width_cm: Centimeters,
  shift_cm: Shift,
) {
  (bearing, width, left) = (F64(tenths) / 10.0, F64(width_cm) / 100.0, F64(shift_cm) / 100.0)
  var ground = Ground.new(grid_of(rectangle(60.0, 60.0), 0.5), sprayer())
  spray_band(edit ground, bearing, -45.0, left, 50.0)
  spray_band(edit ground, bearing, left + width, 45.0, 50.0)
  [strip] = strips_of(ground) else panic("there's one strip")

  // Up to 30% of a cell on each side is gap, but has enough.
  expect width - 0.31 <= strip.high - strip.low <= width + 0.1
  center = middle + direction_of(bearing + 90.0).scale(left + width / 2.0)
  expect strip.offset_of(center + direction_of(bearing).scale(each(-25.0, 25.0))) < 0.2
}

test "strips that are joined and not quite parallel each get their own bearing" {
  var ground = Ground.new(grid_of(rectangle(50.0, 60.0), 0.5), sprayer())

  // The blocks leave a headland at the south, and the last two lean to the east.
  spray(edit ground, point(3.0, 3.0), point(3.0, 61.0), 18.0, 50.0)
  spray(edit ground, point(22.0, 3.0), point(22.0, 61.0), 10.0, 50.0)
  spray(edit ground, point(31.0, 3.0), point(32.0, 61.0), 12.0, 50.0)
  spray(edit ground, point(52.0, 3.0), point(53.0, 61.0), 20.0, 50.0)
  strips = strips_of(ground).sorted_by(strip => strip.offset_of(point(0.0, 30.0)))
  expect strips.size == 2 and strips.all(strip => (strip.high - strip.low).is_near(5.0, 0.15))
  expect strips[0].offset_of(point(14.5, each(6.0, 60.0))) < 0.1
  expect strips[1].offset_of(each(point(39.5, 3.0), point(40.5, 61.0))) < 0.1
}

test "an unsprayed field is one strip, along its longest edge" {
  [strip] = strips_of(Ground.new(grid_of(rectangle(42.0, 60.0), 0.5), sprayer()))
    else panic("there's one strip")
  expect strip.along.x.abs() < 1e-9 and (strip.high - strip.low).is_near(42.0, 1e-6)
}
