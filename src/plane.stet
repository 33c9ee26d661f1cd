// A flat map of the ground around one field, measured in meters.

import vectors
import ./boundary { Place }

// Meters east (x) and north (y) of the map's origin, or a direction.
pub type Point = vectors.Vec2<F64>

pub fn point(x: F64, y: F64) -> Point { vectors.vec2(x, y) }

// The unit vector for a compass bearing, in degrees clockwise from north.
pub fn direction_of(bearing: F64) -> Point {
  point(bearing.to_radians().sin(), bearing.to_radians().cos())
}

// Latitude and longitude are only scaled, so a line that's straight here is straight in them too.
// The scale is true at the field's middle, and in Argentina is 0.01% off for each km from there.
pub type Plane { origin: Place, meters_per_e7: Point }

const equator_radius = 6_378_137.0
const eccentricity_squared = 0.006_694_379_990_14

// Makes the map for a field with these extremes. Its origin is the south-west corner.
pub fn Plane.new(south_west: Place, north_east: Place) -> Plane {
  latitude = (F64(south_west.latitude_e7 + north_east.latitude_e7) / 2e7).to_radians()
  flattening = 1.0 - eccentricity_squared * latitude.sin().powi(2)
  radius = equator_radius / flattening.sqrt()
  radii = point(radius * latitude.cos(), radius * (1.0 - eccentricity_squared) / flattening)
  Plane { origin: south_west, meters_per_e7: radii.scale((1e-7).to_radians()) }
}

pub fn Plane.point_of(self, place: Place) -> Point {
  east = F64(place.longitude_e7 - @origin.longitude_e7)
  north = F64(place.latitude_e7 - @origin.latitude_e7)
  point(east, north).times(@meters_per_e7)
}

// The nearest place, which is within about a centimeter unless the point is off the globe.
pub fn Plane.place_of(self, at: Point) -> Place {
  offset = at.over(@meters_per_e7)
  latitude = (F64(@origin.latitude_e7) + offset.y).round()
  longitude = (F64(@origin.longitude_e7) + offset.x).round()
  Place {
    latitude_e7: latitude.to_int_clamped(-900_000_000, 900_000_000),
    longitude_e7: longitude.to_int_clamped(-1_800_000_000, 1_800_000_000),
  }
}

pub fn distance_to_segment(at: Point, from: Point, to: Point) -> F64 {
  span = to - from
  if span.length_squared() == 0.0 { return (at - from).length() }
  (at - from.mix(to, ((at - from).dot(span) / span.length_squared()).clamp(0.0, 1.0))).length()
}
