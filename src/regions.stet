// Groups cells into connected regions, and measures those. A list of cells is always in ascending
// order here.

import graph
import ./grid { Grid }
import ./plane { Point, point }

// Sorts the cells, and drops their repeats.
pub fn put_in_order(edit cells: List<Size>) {
  cells.sort_by_int(cell => cell)
  cells.dedup()
}

// Consecutive cells in one row.
pub data Span { first: Size, last: Size }

// Whether the spans have all of the cells, and no others.
pub spec fn are_spans_of(found: [Span], cells: [Size]) -> Bool {
  (every span in found {
    span.first <= span.last and every cell in span.first..=span.last { cells.has(cell) }
  })
    and every cell in cells {
      any span in found { span.first <= cell <= span.last }
    }
}

pub fn spans(grid: Grid, cells: [Size]) -> List<Span> {
  claim are_spans_of(result, cells)

  var found = List<Span>()
  for at, cell in cells {
    invariant are_spans_of(found, cells[..at])

    if edit found.last() is some(span) and span.last + 1 == cell and cell % grid.columns != 0 {
      span.last = cell
    } else {
      found.push(Span { first: cell, last: cell })
    }
  }

  found
}

// The connected regions that have at least this area. Cells that only share a corner are connected,
// or a thin diagonal strip would fall to pieces.
pub fn connected(grid: Grid, cells: [Size], min_area: F64) -> List<List<Size>> {
  claim every region in result {
    every cell in region { cells.has(cell) }
  }

  all = spans(grid, cells)
  var joined = graph.UnionFind.new()
  for i, span in all {
    row_above = (span.first / grid.columns + 1) * grid.columns
    first = max(span.first + grid.columns - 1, row_above)
    last = min(span.last + grid.columns + 1, row_above + grid.columns - 1)
    var j = all.partition_point(other => other.last < first)
    while j < all.size and all[j].first <= last {
      _ = joined.union(i, j)
      j += 1
    }
  }

  var by_root = Map<Size, List<Size>>()
  for i, span in all {
    invariant every _, region in by_root {
      every cell in region { cells.has(cell) }
    }

    edit region = by_root.get_or_insert(joined.find(i), [])
    for cell in span.first..=span.last { region.push(cell) }
  }

  var regions = List<List<Size>>()
  for _, region in take by_root {
    if grid.area(region.size) >= min_area { regions.push(region) }
  }

  regions
}

pub fn centroid(grid: Grid, cells: [Size]) -> Point {
  var total = point(0.0, 0.0)
  for cell in cells { total += grid.center(cell) }
  total.scale(1.0 / F64(cells.size))
}

// Adds up lines to find the way that they mostly lie, whichever way each of them points. It does
// that by doubling their angles, so that opposite directions agree.
pub type Axis { doubled: Point = point(0.0, 0.0) }

pub fn Axis.new() -> Axis { Axis {} }

pub fn Axis.add(edit self, line: Point) { @doubled += line.rotate(line) }

pub fn Axis.add_all(edit self, other: Axis) { @doubled += other.doubled }

// A unit vector, which is east if the lines have no main direction.
pub fn Axis.direction(self) -> Point {
  angle = @doubled.y.atan2(@doubled.x) / 2.0
  point(angle.cos(), angle.sin())
}

// The direction in which a region is most drawn out.
pub fn long_axis(grid: Grid, cells: [Size]) -> Point {
  middle = centroid(grid, cells)
  var axis = Axis.new()
  for cell in cells { axis.add(grid.center(cell) - middle) }
  axis.direction()
}

// The least and the greatest distance of the cells' centers along a direction.
pub fn extent(grid: Grid, cells: [Size], direction: Point) -> (F64, F64) {
  var low = F64.infinity(), high = -F64.infinity()
  for cell in cells {
    distance = grid.center(cell).dot(direction)
    (low, high) = (min(low, distance), max(high, distance))
  }

  (low, high)
}
