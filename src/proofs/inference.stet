// Why filling gaps breadth first gives each one the nearest terrain.
part of inference

// For each gap that has been filled, the corner that its terrain came from.
type Sources = SpecMap<Point, Point>

spec fn source_of(sources: Sources, corner: Point) -> Point { sources.get(corner) else corner }

// How far a corner's terrain has spread to reach it.
spec fn depth(sources: Sources, corner: Point) -> Int {
  claim result >= 0

  corner.steps_to(source_of(sources, corner))
}

spec fn is_gap(corners: Grid<Terrain?>, corner: Point) -> Bool {
  corners.has(corner) and corners.at(corner) is none
}

spec fn is_known(corners: Grid<Terrain?>, corner: Point) -> Bool {
  corners.has(corner) and corners.at(corner) is not none
}

spec fn is_nearest_known(corners: Grid<Terrain?>, corner: Point, source: Point) -> Bool {
  is_known(corners, source) and every other: Point {
    if is_known(corners, other) { corner.steps_to(source) <= corner.steps_to(other) }
  }
}

spec fn is_filled_from_nearest(
  before: Grid<Terrain?>,
  after: Grid<Terrain?>,
  sources: Sources,
) -> Bool {
  every corner: Point {
    if is_known(after, corner) {
      source = source_of(sources, corner)
      is_nearest_known(before, corner, source) and after.at(corner) == before.at(source)
    }
  }
}

// Whether every known corner that's beside a gap is still to be spread from.
spec fn surrounds_gaps(corners: Grid<Terrain?>, waiting: [Point], current: Point?) -> Bool {
  every corner: Point, gap: Point {
    if is_known(corners, corner) and is_gap(corners, gap) and corner.steps_to(gap) == 1 {
      current == corner or waiting.has(corner)
    }
  }
}

spec fn is_shallowest_first(sources: Sources, waiting: [Point]) -> Bool {
  every j in 0..waiting.size {
    every i in 0..j {
      depth(sources, waiting[i]) <= depth(sources, waiting[j]) <= depth(sources, waiting[i]) + 1
    }
  }
}

// A walk from a gap to a known corner passes one that's waiting.
proof fn gap_is_beyond_frontier(
  corners: Grid<Terrain?>,
  waiting: [Point],
  gap: Point,
  known: Point,
) {
  require surrounds_gaps(corners, waiting, none), is_gap(corners, gap), is_known(corners, known)
  claim any corner in waiting { corner.steps_to(known) < gap.steps_to(known) }
  decreases gap.steps_to(known)

  closer = if gap.x != known.x {
    Point { x: if gap.x < known.x { gap.x + 1 } else { gap.x - 1 }, y: gap.y }
  } else {
    Point { x: gap.x, y: if gap.y < known.y { gap.y + 1 } else { gap.y - 1 } }
  }

  if is_gap(corners, closer) { gap_is_beyond_frontier(corners, waiting, closer, known) }
}

proof fn gaps_are_beyond_frontier(corners: Grid<Terrain?>, waiting: [Point]) {
  require surrounds_gaps(corners, waiting, none)
  claim every gap: Point, known: Point {
    if is_gap(corners, gap) and is_known(corners, known) {
      any corner in waiting { corner.steps_to(known) < gap.steps_to(known) }
    }
  } by {
    gap_is_beyond_frontier(corners, waiting, gap, known)
  }
}
