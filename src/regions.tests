import ./samples { grid_of, rectangle }

fn five_by_five() -> Grid { grid_of(rectangle(4.9, 4.9), 1.0) }

// Grows a region one neighbor at a time.
fn region_of(seed: Size, cells: [Size]) -> List<Size> {
  var region: List<Size> = [seed]
  for _ in cells {
    region = cells.filter(cell => region.any(other => {
      (cell % 5 - other % 5).abs() <= 1 and (cell / 5 - other / 5).abs() <= 1
    }))
  }

  region
}

type Cell = Size where it < 25

test "regions agree with growing each from a seed" (chosen: List<Cell>) {
  cells: List<Size> = List.filled_by(25, i => Size(i)).filter(cell => chosen.has(cell))
  var expected = List<List<Size>>()
  for cell in cells { expected.push_unique(region_of(cell, cells)) }
  expect connected(five_by_five(), cells, 0.0) == expected
  expect connected(five_by_five(), cells, 3.0) == expected.filter(region => region.size >= 3)
}

test "the end of one row doesn't touch the start of the next" {
  expect connected(five_by_five(), [4, 5, 14, 15], 0.0) == [[4], [5], [14], [15]]
}

test "a diagonal is measured along its length" {
  diagonal: List<Size> = [0, 6, 12, 18]
  (low, high) = extent(five_by_five(), diagonal, long_axis(five_by_five(), diagonal))
  expect (high - low).is_near(4.243, 0.001)
}
