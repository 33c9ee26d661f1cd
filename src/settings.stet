// Describes the sprayer and the job. The ranges are far wider than any farm drone needs. They catch
// a number in the wrong unit, and bound the work that one reading can cause.

import ./ledger { Microliters }

pub type Rate = F64 where 0.1 <= it <= 100_000.0
pub type Length = F64 where 0.1 <= it <= 100.0
pub type BoomWidth = F64 where 0.0 <= it <= 100.0
pub type Area = F64 where 0.0 <= it <= 10_000.0
pub type Speed = F64 where 0.1 <= it <= 100.0
pub type Delay = Int where 0 <= it <= 600_000
pub type LowPercent = Int where 1 <= it <= 100
pub type HighPercent = Int where 100 <= it <= 1000
pub type Gap = Int where 1 <= it <= 10_000

pub data Settings {
  // The rate that the field should get.
  target_l_per_ha: Rate,
  // The spray's width on the ground, when the drone is at `spray_height_m`.
  spray_width_m: Length,
  // The height that the job is meant to be flown at.
  spray_height_m: Length,
  // The spray's width at the nozzles. It widens steadily from there on its way down.
  boom_width_m: BoomWidth,
  // Ground with less than this percentage of the target has too little.
  low_percent: LowPercent = 70,
  // Ground with more than this percentage of the target has too much.
  high_percent: HighPercent = 150,
  // A smaller patch than this isn't listed.
  min_patch_m2: Area = 2.0,
  // Spray from higher than this drifts, so its location is unknown.
  max_height_m: Length = 10.0,
  // The side of a ground cell.
  cell_m: Length = 0.5,
  // The most cells that the rectangle around the field may take. The default is 500 ha at 0.5 m.
  max_cells: Size = 20_000_000,
  // How long liquid takes from the meter to the ground.
  spray_delay_ms: Delay = 0,
  // A pass ends when the pump has been off for this long.
  pause_ms: Gap = 1000,
  // A sensor that's silent for longer than this has had an outage.
  max_gap_ms: Gap = 1000,
  // How far the radio may let one sensor's readings fall behind the others'.
  max_delay_ms: Delay = 2000,
  // Two positions that are farther apart than this speed allows count as an outage. Once the flight
  // has had a path in the field, so does a fix that's too far from the last known path's end.
  max_speed_m_per_s: Speed = 30.0,
  // The fastest that the drone flies. All the ground that it could have sprayed at this speed in a
  // positioning outage is unverified, so a close setting keeps the doubt small.
  top_speed_m_per_s: Speed = 10.0,
  // The most that the meter's total may gain in one reading. The default is 500 L, which is more
  // than a tank. If a garbled total were accepted and placed, the true ones after it would all seem
  // to go back.
  max_meter_step_ul: Microliters = 500_000_000,
  // The drone is parked between two heights in a row that are both at or below this, and no more
  // than `max_gap_ms` apart. So it is between such a height and the flight's start or end, if it's
  // the first or the last and is that close. What it pumps then is unknown, and leaves the map and
  // the passes alone. With none, it's never parked.
  parked_height_m: F64? = none,
}
  where boom_width_m <= spray_width_m, "boom_width_m can't be more than spray_width_m",
    spray_height_m <= max_height_m, "spray_height_m can't be more than max_height_m",
    parked_height_m is not some(parked) or 0.0 <= parked < spray_height_m,
    "parked_height_m can't be negative, and has to be below spray_height_m"

pub fn Settings.width_at(self, height_m: F64) -> F64 {
  @boom_width_m + (@spray_width_m - @boom_width_m) * height_m / @spray_height_m
}

// Whether a run of this length is a stub. If its gap has longer runs too, a stub waits for the next
// round, where one run in another direction may do for several.
pub fn Settings.is_stub(self, length_m: F64) -> Bool { length_m < 2.0 * @spray_width_m }

// The height from `lowest_m` to the job's at which the spray is nearest to this width.
pub fn Settings.height_for(self, width_m: F64, lowest_m: F64) -> F64 {
  spread = @spray_width_m - @boom_width_m
  if spread == 0.0 { return @spray_height_m }
  ((width_m - @boom_width_m) / spread * @spray_height_m).clamp(lowest_m, @spray_height_m)
}
