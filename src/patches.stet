// Describes the connected stretches of ground that aren't properly covered.

import ./boundary { Place }
import ./ground { Coverage, Ground }
import ./plane { point }
import ./regions

// A rectangle of ground, one cell high.
pub data PatchRow { south_west: Place, north_east: Place }

// A connected stretch of ground that has too little, has too much or is unverified.
pub data Patch {
  coverage: Coverage,
  area_m2: F64,
  // The mean rate that's known to have fallen on it.
  l_per_ha: F64,
  // A place in the patch, as near as can be to its middle.
  middle: Place,
  // How far it reaches in the direction that it's most drawn out.
  length_m: F64,
  // Its exact shape.
  rows: List<PatchRow>,
}

// The patches among these cells, which are in ascending order. They're listed largest first.
pub fn find(ground: Ground, cells: [Size], min_area: F64) -> List<Patch> {
  var found = List<Patch>()
  for coverage in [Coverage.too_little, :too_much, :unverified] {
    alike = cells.filter(cell => ground.coverage(cell) == coverage)
    for region in regions.connected(ground.grid, alike, min_area) {
      found.push(describe(ground, region, coverage))
    }
  }

  found.sort_by(patch => -patch.area_m2)
  found
}

fn describe(ground: Ground, cells: [Size], coverage: Coverage) -> Patch {
  grid = ground.grid
  centroid = regions.centroid(grid, cells)
  middle = cells.min_by(cell => (grid.center(cell) - centroid).length_squared())
    else panic("a region has cells")

  (low, high) = regions.extent(grid, cells, regions.long_axis(grid, cells))
  half_cell = point(grid.cell_m, grid.cell_m).scale(0.5)
  Patch {
    coverage,
    area_m2: grid.area(cells.size),
    l_per_ha: ground.mean_rate(cells),
    middle: grid.plane.place_of(grid.center(middle)),
    length_m: high - low + grid.cell_m,
    rows: regions.spans(grid, cells).map(span => PatchRow {
      south_west: grid.plane.place_of(grid.center(span.first) - half_cell),
      north_east: grid.plane.place_of(grid.center(span.last) + half_cell),
    }),
  }
}
