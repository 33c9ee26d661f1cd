import ./plane { point }
import ./samples { grid_of, place, rectangle, spray, sprayer }

// A field of 30 m by 40 m, in which each band from one x to another has had a rate.
fn ground_with(bands: [(F64, F64, F64)]) -> Ground {
  var ground = Ground.new(grid_of(rectangle(30.0, 40.0), 0.5), sprayer())
  for (west, east, rate) in bands {
    x = (west + east) / 2.0
    spray(edit ground, point(x, 0.0), point(x, 40.0), east - west, rate)
  }

  ground
}

fn Draft.north_along(self, x: F64, height_m: F64) -> Trial {
  @trial(place(x, 0.0), place(x, 40.0), height_m) else panic("it's over wanted ground")
}

test "the rate goes by the wanted ground under the spray, and no other" {
  ground = ground_with([(0.0, 7.0, 50.0), (7.0, 8.0, 30.0), (8.0, 11.0, 10.0), (11.0, 30.0, 40.0)])
  draft = Draft.new(ground, sprayer(), false)
  run = draft.north_along(9.0, 3.0).run
  expect run.l_per_ha.is_near(35.0, 0.01) and run.width_m == 6.0
  expect (run.volume_ul - 840_000).abs() < 200
  expect draft.trial(place(20.0, 0.0), place(20.0, 40.0), 3.0) is none
}

test "a run has to mend more than it doubles or sprays outside, and a tie isn't enough" {
  (gap, is_worth) = each((2.0, false), (3.0, false), (4.0, true))
  west = each(0.0, 10.0)
  ground = ground_with([(-1.0, west, 50.0), (west + gap, 30.0, 50.0)])
  draft = Draft.new(ground, sprayer(), false)
  expect draft.is_worth_flying(draft.north_along(west + gap / 2.0, 3.0)) == is_worth
}

test "a run at the field's edge that would only just pay by area, and not by cells, isn't flown" {
  ground = ground_with([(2.9, 30.0, 50.0)])
  draft = Draft.new(ground, sprayer(), false)
  expect not draft.is_worth_flying(draft.north_along(1.45, 2.7))
}

test "ground that had too much already is harmed too" {
  (beside, is_worth) = each((50.0, true), (80.0, false))
  ground = ground_with([(0.0, 10.0, beside), (10.0, 12.0, 30.0), (12.0, 30.0, beside)])
  draft = Draft.new(ground, sprayer(), false)
  expect draft.is_worth_flying(draft.north_along(11.0, 3.0)) == is_worth
}

test "a run has to mend the area of the smallest patch that's listed" {
  (min_patch_m2, is_worth) = each((240.0, true), (240.1, false))
  ground = ground_with([])
  draft = Draft.new(ground, Settings { ..sprayer(), min_patch_m2 }, false)
  expect draft.is_worth_flying(draft.north_along(9.0, 3.0)) == is_worth
}

test "a job whose lower limit is the target itself still gets a run" {
  settings = Settings { ..sprayer(), low_percent: 100 }
  ground = Ground.new(grid_of(rectangle(30.0, 40.0), 0.5), settings)
  draft = Draft.new(ground, settings, false)
  expect draft.is_worth_flying(draft.north_along(9.0, 3.0))
}

test "unverified ground is harmed unless it's to be sprayed, and is never forecast as covered" {
  var ground = ground_with([])
  spray(edit ground, point(5.0, 0.0), point(5.0, 40.0), 9.4, 50.0, is_placed: false)
  sprays_unverified = each(false, true)
  var draft = Draft.new(ground, sprayer(), sprays_unverified)
  trial = draft.north_along(9.0, 3.0)
  expect draft.is_worth_flying(trial) == sprays_unverified
  draft.add(trial)
  expect draft.forecast()
    == Forecast { covered_m2: 80.0, too_little_m2: 720.0, too_much_m2: 0.0, unverified_m2: 400.0 }
}

test "a run isn't worth flying if it would undo the ones before" {
  ground = ground_with([])
  var draft = Draft.new(ground, sprayer(), false)
  draft.add(draft.north_along(9.0, 3.0))
  (x, is_worth) = each((9.0, false), (13.0, false), (14.0, true))
  expect draft.is_worth_flying(draft.north_along(x, 3.0)) == is_worth
}
