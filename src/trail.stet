// Follows a flight's known path, and throws out the fixes that the drone couldn't have got to.

import ./grid { Grid }
import ./plane { Point }
import ./reach { Fix, speed_through }
import ./settings { Settings }
import ./timeline { Slice }

pub type Trail {
  settings: Settings,
  // The end of the latest known path. It's none until there has been one in the field, since a
  // receiver that has just been switched on may give any place.
  end: Fix? = none,
  // Whether the fix that was read last is false, and so the path from it is too.
  is_astray: Bool = false,
  // Whether a path has begun too far from the one before for the top speed. Either may be false.
  has_leapt: Bool = false,
}

pub fn Trail.new(settings: Settings) -> Trail { Trail { settings } }

// Returns the flight's next slice, as it would be if the receiver had had no fix for a false one.
pub fn Trail.vet(edit self, grid: Grid, slice: Slice) -> Slice {
  // It can only take a path away, and the spray with it.
  claim result.from == slice.from and result.to == slice.to and result.amount == slice.amount
  claim result.is_wet == slice.is_wet and result.is_unmetered == slice.is_unmetered
  claim result.is_meter_dead == slice.is_meter_dead
  claim (result.path is none and result.spray is none) or identical(result, slice)

  (first, last) = slice.fixes
  if first is not none { @is_astray = @is_false(slice.from, first) }
  if slice.path is some((from, to)) and not @is_astray {
    @extend(grid, Fix { time: slice.from, at: from }, Fix { time: slice.to, at: to })
    return slice
  }

  is_first_false = first is not none and @is_astray
  is_last_false = @is_false(slice.to, last)
  Slice {
    ..slice,
    path: none,
    spray: none,
    // After a leap, the fixes that seem false may be the true ones, so they're left as lone fixes.
    fixes: (
      if is_first_false and not @has_leapt { none } else { first },
      if is_last_false and not @has_leapt { none } else { last },
    ),
    has_false_fix: is_first_false or is_last_false,
  }
}

fn Trail.is_false(self, time: Int, fix: Point?) -> Bool {
  (end, at) = (@end else return false, fix else return false)
  seconds = F64(time - end.time) / 1000.0
  time > end.time and (at - end.at).length() > @settings.max_speed_m_per_s * seconds
}

fn Trail.extend(edit self, grid: Grid, from: Fix, to: Fix) {
  if @end is some(end) {
    if end.time < from.time and speed_through([end, from]) > @settings.top_speed_m_per_s {
      @has_leapt = true
    }
  } else if grid.field_cells_near(from.at, to.at, 0.0).is_empty() {
    return
  }

  @end = to
}
