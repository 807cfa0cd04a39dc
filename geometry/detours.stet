// Keeps an edge that's being bent from running into another loop of its own region.
import ./direction { Direction, nearest_to }
import ./edge { Edge, side }
import ./tolerances { tolerance }

// No leg is farther than this from its edge, unless the other border runs along it.
const widest_bend = 2.0 * tolerance

// This is more than a point moves when it's rounded.
const berth = 1e-12

// Whether bending the edge could take it past the point.
internal fn is_in_way(point: Direction, edge: Edge) -> Bool {
  edge.distance_to(point) <= widest_bend
}

// Returns more stops for the edge, if its path would reach or pass the start of any of the others.
// It may touch a corner, but has to stay clear of a side, which would cancel that stretch of it.
internal fn detours(edge: Edge, path: [Direction], others: [Edge]) -> List<Direction> {
  if not others.any(other => is_passed(other.start, edge, path)) { return [] }

  (starts, ends) =
    (Set.of(others.map(other => other.start)), Set.of(others.map(other => other.end)))
  others.filter(other => is_alongside(other.start, edge)).map(other => {
    is_corner = not ends.has(other.start) and not starts.has(other.end)
    if is_corner { other.start } else { across_from(other.start, edge) }
  })
}

fn is_alongside(point: Direction, edge: Edge) -> Bool {
  0.0 < edge.progress_to(point) < edge.length()
}

fn is_passed(point: Direction, edge: Edge, path: [Direction]) -> Bool {
  for i in 1..path.size {
    leg = Edge { start: path[i - 1], end: path[i] }
    if is_alongside(point, leg)
        and side(leg.start, leg.end, point) != side(edge.start, edge.end, point) {
      return true
    }
  }

  false
}

// A point that's just on the other side of the edge, unless it's exactly on it.
fn across_from(point: Direction, edge: Edge) -> Direction {
  (vector, left) = (point.unit_vector(), edge.unit_normal())
  offset = vector.dot(left) + berth * F64(side(edge.start, edge.end, point))
  nearest_to(vector - left * offset) else panic("it's all but a unit vector")
}
