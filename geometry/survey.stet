// Walks along one border, and notes what's on each side of it, other than hairlines.
//
// Each edge is cut into legs at the other border's vertices that are near it. A leg is a shared
// border if one of the other's edges is near both of its ends. Nothing is moved, so any other leg
// is found to be inside or outside by counting exact crossings.
import ./boundary { Boundary }
import ./direction { Direction }
import ./edge { Edge, Route, fine_detail }

// Edges that are close at both ends are farther apart in the middle. Up to this many degrees, all
// that's between them is still within 1e-10 radians of one or the other.
const longest_hairline = 172.0

// Whether an area is inside the boundary that's walked along, and inside the other.
internal type Sides = (Bool, Bool)

// The end of a leg, with the edges of each boundary that pass near it.
data Stop { point: Direction, own_edges: Set<Edge>, other_edges: Set<Edge> }

// The borders may only cross where a vertex is near both edges. Returns none if a hairline can't be
// told from an area, which is so at fine detail, and between very long edges.
internal fn sides_along(own: Boundary, other: Boundary) -> Set<Sides>? {
  claim never panics
  claim terminates

  var found = Set<Sides>()
  for span in own.outline.loops {
    for i, edge in own.outline.edges_of(span) {
      nearby = edges_around(other, edge.start, edge.end)

      // Away from the other border, an edge has the same sides as the one before it.
      if i > 0 and nearby.is_empty() { continue }
      if may_leave_wide_gap(edge, nearby) { return none }
      found.extend(try sides_of_edge(edge, nearby, own, other))
    }
  }

  found
}

internal fn edges_around(boundary: Boundary, from: Direction, to: Direction) -> List<Edge> {
  boundary.tree.edges_near(from, to).map(position => boundary.outline.edges[position])
}

fn may_leave_wide_gap(edge: Edge, nearby: [Edge]) -> Bool {
  is_very_long(edge) and nearby.any(other => is_very_long(other) and edge.nearly_touches(other))
}

internal fn is_very_long(edge: Edge) -> Bool { edge.length().to_degrees() > longest_hairline }

// `nearby` has all of the other's edges that meet this one.
fn sides_of_edge(edge: Edge, nearby: [Edge], own: Boundary, other: Boundary) -> List<Sides>? {
  route = Route { from: edge.start, to: edge.end }
  var to_cross = Set.of(nearby.filter(other_edge => route.crossing(other_edge) != 0))
  var is_in_other = other.encloses(edge.start)
  var from = try stop_at(edge.start, own, other)
  var found = List<Sides>()
  for point in leg_ends(edge, nearby) {
    // An edge that's near a stop counts as crossed there, wherever the crossing really is.
    for other_edge in from.other_edges {
      if to_cross.swap_remove(other_edge) { is_in_other = not is_in_other }
    }

    to = try stop_at(point, own, other)
    found.extend(sides_of_leg(from, to, is_in_other))
    from = to
  }

  found
}

// The other's vertices that are near the edge, in order along it, and then its own end.
fn leg_ends(edge: Edge, nearby: [Edge]) -> List<Direction> {
  var vertices = Set<Direction>()
  for Edge { start, .. } in nearby {
    if start != edge.start and start != edge.end and edge.passes_near(start) { vertices.add(start) }
  }

  vertices.keys().sorted_by(point => edge.progress_to(point)) + [edge.end]
}

fn sides_of_leg(from: Stop, to: Stop, is_in_other: Bool) -> List<Sides> {
  alongside = from.other_edges.intersection(to.other_edges).keys()
  if alongside.is_empty() { return [(true, is_in_other), (false, is_in_other)] }

  // Two edges of one border can both be near a leg that's close to their corner. They part farther
  // on, and the legs there show what's beside them.
  [shared] = alongside else return []
  if from.own_edges.intersection(to.own_edges).size > 1 { return [] }

  is_same_way = shared.progress_to(from.point) < shared.progress_to(to.point)
  [(true, is_same_way), (false, not is_same_way)]
}

// Returns none if the borders meet here, and either has fine detail.
fn stop_at(point: Direction, own: Boundary, other: Boundary) -> Stop? {
  (own_nearby, other_nearby) = (edges_around(own, point, point), edges_around(other, point, point))
  own_edges = Set.of(own_nearby.filter(edge => edge.passes_near(point)))
  other_edges = Set.of(other_nearby.filter(edge => edge.passes_near(point)))
  if not other_edges.is_empty()
      and (is_fine_detail(point, own_nearby) or is_fine_detail(point, other_nearby)) {
    return none
  }

  Stop { point, own_edges, other_edges }
}

// Whether the point is a vertex of these edges, and one of them only just misses it.
fn is_fine_detail(point: Direction, edges: [Edge]) -> Bool {
  edges.any(edge => edge.start == point)
    and edges.any(edge => not edge.passes_through(point) and edge.distance_to(point) <= fine_detail)
}
