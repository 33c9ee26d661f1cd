// Describes the connected stretches of ground that aren't properly covered.

import ./boundary { Place }
import ./ground { Coverage, Ground }
import ./plane { point }
import ./regions

// A rectangle of ground, one cell high.
pub data PatchRow { south_west: Place, north_east: Place }

// A connected stretch of ground that has too little, has too much or is unverified.
pub data Patch {
  coverage: Coverage,
  area_m2: F64,
  // The mean rate that's known to have fallen on it.
  l_per_ha: F64,
  // A place in the patch, as near as can be to its middle.
  middle: Place,
  // How far it reaches in the direction that it's most drawn out.
  length_m: F64,
  // Its exact shape.
  rows: List<PatchRow>,
}

// The patches among these cells, which are in ascending order. They're listed largest first.
pub fn find(ground: Ground, cells: [Size], min_area: F64) -> List<Patch> {
  claim every patch in result { patch.coverage != :covered }
  claim is_permutation(
    result,
    find_with(ground, cells, :too_little, min_area)
      + find_with(ground, cells, :too_much, min_area)
      + find_with(ground, cells, :unverified, min_area),
  )

  var found = find_with(ground, cells, :too_little, min_area)
  found.append(find_with(ground, cells, :too_much, min_area))
  found.append(find_with(ground, cells, :unverified, min_area))
  found.sort_by(patch => -patch.area_m2)
  found
}

fn find_with(ground: Ground, cells: [Size], coverage: Coverage, min_area: F64) -> List<Patch> {
  // Each region that's large enough has a patch, and there are no others.
  claim every patch in result { patch.coverage == coverage }
  claim result.size
    == regions.connected(
      ground.grid,
      cells.filter(cell => ground.coverage(cell) == coverage),
      min_area,
    ).size

  alike = cells.filter(cell => ground.coverage(cell) == coverage)
  regions.connected(ground.grid, alike, min_area).map(region => describe(ground, region, coverage))
}

fn describe(ground: Ground, cells: [Size], coverage: Coverage) -> Patch {
  // A patch never has ground that the map shows as something else.
  proved require every cell in cells { ground.coverage(cell) == coverage }
  claim result.coverage == coverage and identical(result.area_m2, ground.grid.area(cells.size))

  grid = ground.grid
  centroid = regions.centroid(grid, cells)
  middle = cells.min_by(cell => (grid.center(cell) - centroid).length_squared())
    else panic("a region has cells")

  (low, high) = regions.extent(grid, cells, regions.long_axis(grid, cells))
  half_cell = point(grid.cell_m, grid.cell_m).scale(0.5)
  Patch {
    coverage,
    area_m2: grid.area(cells.size),
    l_per_ha: ground.mean_rate(cells),
    middle: grid.plane.place_of(grid.center(middle)),
    length_m: high - low + grid.cell_m,
    rows: regions.spans(grid, cells).map(span => PatchRow {
      south_west: grid.plane.place_of(grid.center(span.first) - half_cell),
      north_east: grid.plane.place_of(grid.center(span.last) + half_cell),
    }),
  }
}
