import ./samples { grid_of, rectangle, sprayer }
import ./sweep { Pose }

// A cell's coverage, after a drone has hovered over it and put this much there.
fn coverage_of(amount: Microliters, settings: Settings) -> Coverage {
  var ground = Ground.new(grid_of(rectangle(3.0, 3.0), settings.cell_m), settings)
  pose = Pose { at: ground.grid.center(0), heading: 0.0, width: 0.01 }
  ground.receive(amount)
  _ = ground.apply(Slice {
    from: 0,
    to: 100,
    amount,
    is_wet: true,
    is_unmetered: false,
    path: (pose.at, pose.at),
    fixes: (none, none),
    spray: (pose, pose),
    likely_width: 0.01,
  })

  ground.coverage(0)
}

test "a limit that falls between two microliters isn't rounded in favor of covered" {
  // 70% and 150% of 1,250 microliters are whole, and 71% and 151% are 887.5 and 1,887.5.
  (low_percent, high_percent, least, most) = each((70, 150, 875, 1875), (71, 151, 888, 1887))
  settings = Settings { ..sprayer(), low_percent, high_percent }
  expect [least - 1, least, most, most + 1].map(amount => coverage_of(amount, settings))
    == [:too_little, :covered, :covered, :too_much]
}

type Tenths = Int where 1 <= it <= 10
type WholeRate = Int where 1 <= it <= 500

test "the limits are right to a microliter, whatever the target and the cell's size" (
  side: Tenths,
  rate: WholeRate,
) {
  settings = Settings { ..sprayer(), cell_m: F64(side) / 10.0, target_l_per_ha: F64(rate * 10) }
  (least, most) = (7 * rate * side * side, 15 * rate * side * side)

  // A tenth of a meter has no exact float, so an amount that's just at a limit may go either way.
  expect [least - 1, least + 1, most - 1, most + 1].map(amount => coverage_of(amount, settings))
    == [:too_little, :covered, :covered, :too_much]
}
