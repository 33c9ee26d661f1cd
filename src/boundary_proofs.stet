// Proves that `Boundary.holds` tells inside from outside. The `pub` claims are about the points
// that lines share. The code's ray to the east is only in the lemmas below them.

part of boundary

// Whether the point that's i/n of the way along `a` is also j/n of the way along `b`.
spec fn meet_at(a: Edge, b: Edge, i: Int, j: Int, n: Int) -> Bool {
  (n - i) * a.from.latitude_e7 + i * a.to.latitude_e7
      == (n - j) * b.from.latitude_e7 + j * b.to.latitude_e7
    and (n - i) * a.from.longitude_e7 + i * a.to.longitude_e7
      == (n - j) * b.from.longitude_e7 + j * b.to.longitude_e7
}

// **A run never leaves the field.** No point of a line that's held is on any edge of the field.
pub proof fn held_lines_touch_no_edge(
  field: Boundary,
  line: Edge,
  edge: Edge,
  i: Int,
  j: Int,
  n: Int,
) {
  require field.edges.has(edge), n > 0, 0 <= i <= n, 0 <= j <= n
  claim if field.holds(line) { not meet_at(line, edge, i, j, n) }

  cannot_meet(line, edge, i, j, n)
  cannot_meet(edge, line, j, i, n)
}

proof fn cannot_meet(a: Edge, b: Edge, i: Int, j: Int, n: Int) {
  require n > 0, 0 <= i <= n, 0 <= j <= n
  claim if is_south_or_west_of(a, b) or is_beside(a, b) { not meet_at(a, b, i, j, n) }

  stays_between(a.from.latitude_e7, a.to.latitude_e7, i, n)
  stays_between(b.from.latitude_e7, b.to.latitude_e7, j, n)
  stays_between(a.from.longitude_e7, a.to.longitude_e7, i, n)
  stays_between(b.from.longitude_e7, b.to.longitude_e7, j, n)

  // A point's side changes steadily along `a`, and is zero on `b`.
  stays_between(side(b, a.from), side(b, a.to), i, n)
  prove if meet_at(a, b, i, j, n) { (n - i) * side(b, a.from) + i * side(b, a.to) == 0 }
}

proof fn stays_between(from: Int, to: Int, i: Int, n: Int) {
  require 0 <= i <= n
  claim n * min(from, to) <= (n - i) * from + i * to <= n * max(from, to)
}

// Whether a place is further north, south, east or west than all of the field's corners.
spec fn is_beyond(field: Boundary, place: Place) -> Bool {
  (every edge in field.edges { edge.from.latitude_e7 < place.latitude_e7 })
    or (every edge in field.edges { edge.from.latitude_e7 > place.latitude_e7 })
    or (every edge in field.edges { edge.from.longitude_e7 < place.longitude_e7 })
    or (every edge in field.edges { edge.from.longitude_e7 > place.longitude_e7 })
}

// Parts of the way along two lines, in `n`ths.
spec data Fractions { i: Int, j: Int, n: Int }

spec fn touch(a: Edge, b: Edge) -> Bool {
  any at: Fractions {
    at.n > 0 and 0 <= at.i <= at.n and 0 <= at.j <= at.n and meet_at(a, b, at.i, at.j, at.n)
  }
}

spec fn is_clear(field: Boundary, line: Edge) -> Bool {
  every edge in field.edges { not touch(line, edge) }
}

// **A run never leaves the field.** A line that's held is fenced in: there's no way from it to the
// land beyond the field, however winding, that doesn't touch an edge.
pub proof fn held_lines_are_fenced_in(field: Boundary, line: Edge, way: [Place]) {
  require way.size > 0,
    way[0] == line.from or way[0] == line.to,
    is_beyond(field, way[way.size - 1])
  claim if field.holds(line) {
    any i in 1..way.size { not is_clear(field, Edge { from: way[i - 1], to: way[i] }) }
  }

  beyond_is_even(field, way[way.size - 1])
  if field.holds(line) { parity_changes(field, line) }
  if every i in 1..way.size { is_clear(field, Edge { from: way[i - 1], to: way[i] }) } {
    way_keeps_parity(field, way, way.size - 1)
  }
}

// A line that touches no edge is held all along or not at all, so whatever can be reached from a
// held place is held too.
pub proof fn clear_lines_keep_to_one_side(field: Boundary, line: Edge) {
  require is_clear(field, line)
  claim field.holds(line) == field.holds(Edge { from: line.from, to: line.from })
  claim field.holds(line) == field.holds(Edge { from: line.to, to: line.to })

  clear_is_apart(field, line)
  parity_changes(field, line)
  ends_are_clear(field, line)
}

// A step over one edge goes into the field or out of it, so the test doesn't just refuse
// everything.
pub proof fn crossing_an_edge_changes_sides(field: Boundary, step: Edge, crossed: Size) {
  require crossed < field.edges.size, cross(step, field.edges[crossed])
  require every i, edge in field.edges { i == crossed or not touch(step, edge) }
  claim field.holds(Edge { from: step.from, to: step.from })
    != field.holds(Edge { from: step.to, to: step.to })

  prove every i, edge in field.edges {
    i == crossed or (are_apart(step, edge) and not cross(step, edge))
  } by {
    must_meet(step, edge)
  }

  prove field.edges.count(edge => cross(step, edge)) == 1 by {
    count_differs_at(field.edges, crossed, edge => cross(step, edge), edge => false)
  }

  parity_changes(field, step)
  prove every edge in field.edges {
    are_apart(Edge { from: step.from, to: step.from }, edge)
      and are_apart(Edge { from: step.to, to: step.to }, edge)
  } by {
    ends_are_apart(step, edge)
  }
}

proof fn edge_is_not_crossed(a: Edge, b: Edge) {
  claim if are_apart(a, b) { not cross(a, b) }

  if cross(a, b) { slanted_lines_meet(a, b) }
  apart_lines_never_touch(a, b)
}

proof fn apart_lines_never_touch(a: Edge, b: Edge) {
  claim if are_apart(a, b) { not touch(a, b) }

  prove every at: Fractions {
    if are_apart(a, b) and at.n > 0 and 0 <= at.i <= at.n and 0 <= at.j <= at.n {
      not meet_at(a, b, at.i, at.j, at.n)
    }
  } by {
    cannot_meet(a, b, at.i, at.j, at.n)
    cannot_meet(b, a, at.j, at.i, at.n)
  }
}

proof fn ends_are_apart(line: Edge, edge: Edge) {
  require not touch(line, edge) or cross(line, edge)
  claim are_apart(Edge { from: line.from, to: line.from }, edge)
  claim are_apart(Edge { from: line.to, to: line.to }, edge)

  ends_touch_nothing(line, edge)
  must_meet(Edge { from: line.from, to: line.from }, edge)

  // The other end is just the same.
  must_meet(Edge { from: line.to, to: line.to }, edge)
}

proof fn ends_touch_nothing(line: Edge, edge: Edge) {
  claim touch(line, edge) or not touch(Edge { from: line.from, to: line.from }, edge)
  claim touch(line, edge) or not touch(Edge { from: line.to, to: line.to }, edge)

  prove every at: Fractions {
    if at.n > 0
        and 0 <= at.j <= at.n
        and meet_at(Edge { from: line.from, to: line.from }, edge, at.i, at.j, at.n) {
      touch(line, edge)
    }
  } by {
    touch_at(line, edge, 0, at.j, at.n)
  }

  prove every at: Fractions {
    if at.n > 0
        and 0 <= at.j <= at.n
        and meet_at(Edge { from: line.to, to: line.to }, edge, at.i, at.j, at.n) {
      touch(line, edge)
    }
  } by {
    touch_at(line, edge, at.n, at.j, at.n)
  }
}

proof fn ends_are_clear(field: Boundary, line: Edge) {
  require is_clear(field, line)
  claim is_clear(field, Edge { from: line.from, to: line.from })
  claim is_clear(field, Edge { from: line.to, to: line.to })

  prove every edge in field.edges {
    not touch(Edge { from: line.from, to: line.from }, edge)
      and not touch(Edge { from: line.to, to: line.to }, edge)
  } by {
    ends_touch_nothing(line, edge)
  }
}

spec fn is_odd(field: Boundary, place: Place) -> Bool {
  field.edges.count(edge => passes_east_of(edge, place)) % 2 == 1
}

proof fn way_keeps_parity(field: Boundary, way: [Place], at: Int) {
  require 0 <= at < way.size
  require every i in 1..way.size { is_clear(field, Edge { from: way[i - 1], to: way[i] }) }
  claim is_odd(field, way[at]) == is_odd(field, way[0])
  decreases at

  if at > 0 {
    way_keeps_parity(field, way, at - 1)
    clear_is_apart(field, Edge { from: way[at - 1], to: way[at] })
    parity_changes(field, Edge { from: way[at - 1], to: way[at] })
  }
}

proof fn clear_is_apart(field: Boundary, line: Edge) {
  require is_clear(field, line)
  claim every edge in field.edges { are_apart(line, edge) }

  prove every edge in field.edges { are_apart(line, edge) } by { must_meet(line, edge) }
}

// Each corner ends one edge and starts the next, so the corners that the ray sweeps over cancel
// out.
proof fn parity_changes(field: Boundary, line: Edge) {
  require every edge in field.edges { are_apart(line, edge) or cross(line, edge) }
  claim (is_odd(field, line.from) != is_odd(field, line.to))
    == (field.edges.count(edge => cross(line, edge)) % 2 == 1)
  claim if every edge in field.edges { are_apart(line, edge) } {
    is_odd(field, line.from) == is_odd(field, line.to)
  }

  chain_changes(field, line, field.edges.size)
  prove every edge in field.edges { not are_apart(line, edge) or not cross(line, edge) } by {
    edge_is_not_crossed(line, edge)
  }
}

proof fn chain_changes(field: Boundary, line: Edge, size: Int) {
  require 1 <= size <= field.edges.size
  require every edge in field.edges { are_apart(line, edge) or cross(line, edge) }
  claim (
    field.edges[..size].count(edge => passes_east_of(edge, line.from))
      + field.edges[..size].count(edge => passes_east_of(edge, line.to))
      + field.edges[..size].count(edge => cross(line, edge))
  ) % 2 == Int(is_swept(line, field.edges[0].from) != is_swept(line, field.edges[size - 1].to))
  decreases size

  edge_changes(line, field.edges[size - 1])
  if size > 1 { chain_changes(field, line, size - 1) }
}

// From the west, the ray crosses the boundary as often northward as southward. From anywhere else
// beyond the field, it meets nothing.
proof fn beyond_is_even(field: Boundary, place: Place) {
  require is_beyond(field, place)
  claim not is_odd(field, place)

  if every edge in field.edges { edge.from.longitude_e7 > place.longitude_e7 } {
    chain_from_the_west(field, place, field.edges.size)
  } else {
    prove every edge in field.edges { not passes_east_of(edge, place) }
  }
}

proof fn chain_from_the_west(field: Boundary, place: Place, size: Int) {
  require 1 <= size <= field.edges.size
  require every edge in field.edges {
    min(edge.from.longitude_e7, edge.to.longitude_e7) > place.longitude_e7
  }

  claim field.edges[..size].count(edge => passes_east_of(edge, place)) % 2 == Int(
    (field.edges[0].from.latitude_e7 <= place.latitude_e7)
      != (field.edges[size - 1].to.latitude_e7 <= place.latitude_e7)
  )
  decreases size

  side_by_longitude(field.edges[size - 1], place)
  if size > 1 { chain_from_the_west(field, place, size - 1) }
}

// The code misses no pair of lines that are apart.
proof fn must_meet(a: Edge, b: Edge) {
  claim are_apart(a, b) or touch(a, b)

  if not are_apart(a, b) {
    if side(b, a.from) != side(b, a.to) {
      slanted_lines_meet(a, b)
    } else {
      lines_in_line_meet(a, b)
    }
  }
}

proof fn touch_at(a: Edge, b: Edge, i: Int, j: Int, n: Int) {
  require n > 0, 0 <= i <= n, 0 <= j <= n, meet_at(a, b, i, j, n)
  claim touch(a, b)
}

proof fn slanted_lines_meet(a: Edge, b: Edge) {
  require not is_beside(a, b), not is_beside(b, a), side(b, a.from) != side(b, a.to)
  claim touch(a, b)

  spec n = side(b, a.from) - side(b, a.to)

  // Each line's ends divide the other in the ratio of their distances from it.
  if n > 0 {
    touch_at(a, b, side(b, a.from), -side(a, b.from), n)
  } else {
    touch_at(a, b, -side(b, a.from), side(a, b.from), -n)
  }
}

proof fn lines_in_line_meet(a: Edge, b: Edge) {
  require not are_apart(a, b), side(b, a.from) == side(b, a.to)
  claim touch(a, b)

  // They're parallel and not beside each other, so they're on one line.
  prove side(a, b.to) == 0 and side(b, a.to) == 0

  side_by_longitude(a, b.from)
  side_by_longitude(a, b.to)
  if is_within(a, b.from) {
    // `b` starts on `a`.
    end_meets(a, b, b.from)
  } else if is_within(a, b.to) {
    // `b` ends on `a`.
    end_meets(a, b, b.to)
  } else {
    // `a` is all within `b`.
    end_meets(b, a, a.from)
  }
}

spec fn is_within(edge: Edge, place: Place) -> Bool {
  min(edge.from.latitude_e7, edge.to.latitude_e7)
      <= place.latitude_e7
      <= max(edge.from.latitude_e7, edge.to.latitude_e7)
    and min(edge.from.longitude_e7, edge.to.longitude_e7)
      <= place.longitude_e7
      <= max(edge.from.longitude_e7, edge.to.longitude_e7)
}

proof fn end_meets(a: Edge, b: Edge, end: Place) {
  require end == b.from or end == b.to, side(a, end) == 0, is_within(a, end)
  claim touch(a, b) and touch(b, a)

  spec north = (end.latitude_e7 - a.from.latitude_e7).abs()
  spec east = (end.longitude_e7 - a.from.longitude_e7).abs()
  spec height = (a.to.latitude_e7 - a.from.latitude_e7).abs()
  spec width = (a.to.longitude_e7 - a.from.longitude_e7).abs()
  if height > 0 {
    end_meets_at(a, b, end, north, height)
  } else if width > 0 {
    end_meets_at(a, b, end, east, width)
  } else {
    end_meets_at(a, b, end, 0, 1)
  }
}

proof fn end_meets_at(a: Edge, b: Edge, end: Place, i: Int, n: Int) {
  require end == b.from or end == b.to, n > 0, 0 <= i <= n
  require (n - i) * a.from.latitude_e7 + i * a.to.latitude_e7 == n * end.latitude_e7
  require (n - i) * a.from.longitude_e7 + i * a.to.longitude_e7 == n * end.longitude_e7
  claim touch(a, b) and touch(b, a)

  if end == b.from {
    touch_at(a, b, i, 0, n)
    touch_at(b, a, 0, i, n)
  } else {
    touch_at(a, b, i, n, n)
    touch_at(b, a, n, i, n)
  }
}

// Whether a corner is in the band that's swept by the ray east, as its start moves along the line.
spec fn is_swept(line: Edge, corner: Place) -> Bool {
  (line.from.latitude_e7 < corner.latitude_e7 <= line.to.latitude_e7 and side(line, corner) < 0)
    or (line.to.latitude_e7 < corner.latitude_e7 <= line.from.latitude_e7
      and side(line, corner) > 0)
}

spec fn straddles(a: Edge, b: Edge) -> Bool {
  (side(b, a.from) < 0 < side(b, a.to)) or (side(b, a.to) < 0 < side(b, a.from))
}

// Whether each line has its ends on either side of the other.
spec fn cross(a: Edge, b: Edge) -> Bool { straddles(a, b) and straddles(b, a) }

// The ray gains or loses an edge only by sweeping over one of its ends, or by crossing it.
proof fn edge_changes(line: Edge, edge: Edge) {
  require are_apart(line, edge) or cross(line, edge)
  claim (passes_east_of(edge, line.from) != passes_east_of(edge, line.to))
    == ((is_swept(line, edge.from) != is_swept(line, edge.to)) != cross(line, edge))

  sides_agree(line, edge, edge.from)
  sides_agree(line, edge, edge.to)
  side_by_longitude(line, edge.from)
  side_by_longitude(line, edge.to)
  side_by_longitude(edge, line.from)
  side_by_longitude(edge, line.to)
}

// At the latitude of an end of `b`, that end is east of `a` just when `a` is west of `b`.
proof fn sides_agree(a: Edge, b: Edge, end: Place) {
  require end == b.from or end == b.to
  claim signs_allow(
    a.to.latitude_e7 - end.latitude_e7,
    side(b, a.from),
    end.latitude_e7 - a.from.latitude_e7,
    side(b, a.to),
    b.from.latitude_e7 - b.to.latitude_e7,
    side(a, end),
  )

  signs_of_sum(
    a.to.latitude_e7 - end.latitude_e7,
    side(b, a.from),
    end.latitude_e7 - a.from.latitude_e7,
    side(b, a.to),
    b.from.latitude_e7 - b.to.latitude_e7,
    side(a, end),
  )
}

proof fn side_by_longitude(edge: Edge, place: Place) {
  claim signs_allow(
    edge.to.latitude_e7 - place.latitude_e7,
    edge.from.longitude_e7 - place.longitude_e7,
    place.latitude_e7 - edge.from.latitude_e7,
    edge.to.longitude_e7 - place.longitude_e7,
    1,
    side(edge, place),
  )
}

spec fn product_sign(a: Int, b: Int) -> Int {
  if a == 0 or b == 0 { 0 } else if (a > 0) == (b > 0) { 1 } else { -1 }
}

// Whether the signs alone would allow that a * b + c * d == e * f.
spec fn signs_allow(a: Int, b: Int, c: Int, d: Int, e: Int, f: Int) -> Bool {
  (first, second, sum) = (product_sign(a, b), product_sign(c, d), product_sign(e, f))
  if first == 0 { sum == second } else { second == -first or sum == first }
}

proof fn signs_of_sum(a: Int, b: Int, c: Int, d: Int, e: Int, f: Int) {
  require a * b + c * d == e * f
  claim signs_allow(a, b, c, d, e, f)
}
