// Fields for the tests, laid out in meters from a corner in the province of Santa Fe.

import ./boundary { Boundary, Place }
import ./grid { Grid }
import ./ground { Ground }
import ./plane { Plane, Point, point }
import ./settings { Settings }
import ./sweep { Pose }
import ./timeline { Slice }

const corner = Place { latitude_e7: -330_000_000, longitude_e7: -610_000_000 }

pub fn place(x: F64, y: F64) -> Place { Plane.new(corner, corner).place_of(point(x, y)) }

pub fn point_of(at: Place) -> Point { Plane.new(corner, corner).point_of(at) }

pub fn outline(corners: [(F64, F64)]) -> List<Place> { corners.map(((x, y)) => place(x, y)) }

pub fn rectangle(width: F64, height: F64) -> List<Place> {
  outline([(0.0, 0.0), (width, 0.0), (width, height), (0.0, height)])
}

// A square of side 60, with a notch from x = 20 to 40 that's cut down from the top to y = 20.
pub fn horseshoe() -> List<Place> {
  outline([
    (0.0, 0.0),
    (60.0, 0.0),
    (60.0, 60.0),
    (40.0, 60.0),
    (40.0, 20.0),
    (20.0, 20.0),
    (20.0, 60.0),
    (0.0, 60.0),
  ])
}

pub fn grid_of(corners: [Place], cell_m: F64) -> Grid {
  Grid.new(Boundary.new(corners), cell_m, 1_000_000)
}

// At 5 m/s, this sprayer meets its target with 150 microliters a millisecond.
pub fn sprayer() -> Settings {
  Settings { target_l_per_ha: 50.0, spray_width_m: 6.0, spray_height_m: 3.0, boom_width_m: 3.0 }
}

// Sprays along a line. If the liquid isn't placed, it leaves the ground there unverified.
pub fn spray(
  edit ground: Ground,
  from: Point,
  to: Point,
  width: F64,
  l_per_ha: F64,
  is_placed: Bool = true,
) {
  amount = ((to - from).length() * width * l_per_ha * 100.0).round().to_int_clamped(0)
  pose = Pose { at: from, heading: (to.x - from.x).atan2(to.y - from.y).to_degrees(), width }
  ground.receive(amount)
  _ = ground.apply(Slice {
    from: 0,
    to: 1,
    amount,
    is_wet: true,
    is_unmetered: false,
    path: (from, to),
    fixes: (from, to),
    spray: if is_placed { (pose, Pose { ..pose, at: to }) } else { none },
    likely_width: width,
  })
}
