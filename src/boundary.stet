// The field's outline, and exact tests of what lies within it. They work on the whole-number
// coordinates that the caller sees, so no rounding comes between a test and what's handed out.

part boundary_proofs

pub type LatitudeE7 = Int where -900_000_000 <= it <= 900_000_000
pub type LongitudeE7 = Int where -1_800_000_000 <= it <= 1_800_000_000

// A place on the ground, in ten-millionths of a WGS 84 degree, as MAVLink and most receivers give
// it. South and west are negative.
pub data Place { latitude_e7: LatitudeE7, longitude_e7: LongitudeE7 }

pub data Edge { from: Place, to: Place }

// Why a list of corners doesn't outline a field.
pub type BadBoundary = too_few_corners | crosses_itself(Place)

BadBoundary is Shown {
  fn text(self) -> Text {
    match self {
      :too_few_corners => "the boundary needs at least three different corners"
      :crosses_itself(corner) =>
        "the boundary meets itself on the edge from {corner.latitude_e7}, {corner.longitude_e7}"
    }
  }
}

pub type Boundary { pub readonly edges: List<Edge> } where edges.size >= 3
  // The edges close up.
  claim every i in 1..@edges.size { @edges[i - 1].to == @edges[i].from }
  claim @edges[@edges.size - 1].to == @edges[0].from

// Whether these are the edges that start at the first `count` corners.
pub spec fn joins(edges: [Edge], corners: [Place], count: Int) -> Bool {
  edges
    == range_list(0, min(count, corners.size))
      .map(i => Edge { from: corners[i], to: corners[(i + 1) % corners.size] })
      .filter(edge => edge.from != edge.to)
}

// The corners may go either way around. One that's repeated straight away counts once, as does a
// last corner that repeats the first.
pub fn Boundary.new(corners: [Place]) -> Boundary fails BadBoundary {
  // The edges join each corner to the next, and nothing else.
  claim if succeeds { joins(result.edges, corners, corners.size) }

  var edges = List<Edge>()
  for i, from in corners {
    invariant corners.is_empty()
      or (edges.last()?.to else corners[0]) == corners[if i == corners.size { 0 } else { i }]
    invariant joins(edges, corners, i)
    invariant edges.is_empty() or edges[0].from == corners[0]

    to = corners[(i + 1) % corners.size]
    if from != to { edges.push(Edge { from, to }) }
  }

  if edges.size < 3 { fail :too_few_corners }

  for i, edge in edges {
    if doubles_back(edge, edges[(i + 1) % edges.size]) { fail :crosses_itself(edge.from) }

    // An edge shares a corner with each of its neighbors, and the first's is the last.
    for j in i + 2..if i == 0 { edges.size - 1 } else { edges.size } {
      if not are_apart(edge, edges[j]) { fail :crosses_itself(edge.from) }
    }
  }

  Boundary { edges }
}

// Whether the whole straight line is in the field, without touching its edge.
pub fn Boundary.holds(self, line: Edge) -> Bool {
  // It starts inside, since a ray from there crosses the boundary an odd number of times, and it
  // never meets the boundary.
  claim if result {
    @edges.count(edge => passes_east_of(edge, line.from)) % 2 == 1
  }

  claim if result {
    every edge in @edges { are_apart(line, edge) }
  }

  @edges.all(edge => are_apart(line, edge))
    and @edges.count(edge => passes_east_of(edge, line.from)) % 2 == 1
}

// Positive if the place is to the left of the edge's line, and negative if it's to the right.
fn side(edge: Edge, place: Place) -> i128 {
  east = i128(edge.to.longitude_e7 - edge.from.longitude_e7)
  north = i128(edge.to.latitude_e7 - edge.from.latitude_e7)
  east * (place.latitude_e7 - edge.from.latitude_e7)
    - north * (place.longitude_e7 - edge.from.longitude_e7)
}

// Whether the edge crosses the ray that goes due east from the place.
fn passes_east_of(edge: Edge, place: Place) -> Bool {
  if edge.from.latitude_e7 <= place.latitude_e7 < edge.to.latitude_e7 {
    side(edge, place) > 0
  } else {
    edge.to.latitude_e7 <= place.latitude_e7 < edge.from.latitude_e7 and side(edge, place) < 0
  }
}

// Whether two edges have no point in common.
fn are_apart(a: Edge, b: Edge) -> Bool {
  is_south_or_west_of(a, b) or is_south_or_west_of(b, a) or is_beside(a, b) or is_beside(b, a)
}

fn is_south_or_west_of(a: Edge, b: Edge) -> Bool {
  max(a.from.latitude_e7, a.to.latitude_e7) < min(b.from.latitude_e7, b.to.latitude_e7)
    or max(a.from.longitude_e7, a.to.longitude_e7) < min(b.from.longitude_e7, b.to.longitude_e7)
}

// Whether all of `a` is on one side of the line through `b`.
fn is_beside(a: Edge, b: Edge) -> Bool {
  (from, to) = (side(b, a.from), side(b, a.to))
  (from > 0 and to > 0) or (from < 0 and to < 0)
}

// Whether `next`, which starts where `edge` ends, goes straight back along it.
fn doubles_back(edge: Edge, next: Edge) -> Bool {
  side(edge, next.to) == 0 and compass(edge) != compass(next)
}

fn compass(edge: Edge) -> (Int, Int) {
  north = edge.to.latitude_e7 - edge.from.latitude_e7
  east = edge.to.longitude_e7 - edge.from.longitude_e7
  (north.sign(), east.sign())
}
