// Cuts an edge of one border into legs, and says how each of them lies against the other border.
//
// A leg runs from one station to the next. The stations are the edge's ends, and the other border's
// vertices that are near it. An edge that's near two stations runs alongside each leg between them.
// Nothing is moved, so a leg with nothing alongside is found to be inside or outside by counting
// exact crossings.
import math { pi }
import ./boundary { Boundary }
import ./direction { Direction }
import ./edge { Edge, Route }
import ./tolerances { crowd_radius, tolerance, widest_hairline }

// How many of a border's edges may just miss one of its own vertices. The time to walk through such
// a crowd grows with the cube of its size.
const largest_crowd = 16

internal type Leg =
  | alone(is_in_other: Bool)   // Nothing runs alongside it.
  | shared(is_same_way: Bool)  // The other border runs along it.
  | tangled(Tangle)            // The tolerance can't tell which of the edges there is outermost.

internal data Tangle {
  walked: Edge,
  part: Edge,               // The part of the walked edge that's tangled.
  other_edges: List<Edge>,  // Those of the other border that run alongside that part.
  is_crowded: Bool,         // Whether either of its ends is a crowded vertex.
}

// The end of a leg, with the edges of each boundary that pass near it.
data Station { point: Direction, own_edges: Set<Edge>, other_edges: Set<Edge>, is_crowded: Bool }

// An edge that runs alongside the one that's walked, from one station to a later one.
data Stretch { edge: Edge, is_own: Bool, from: Direction, to: Direction }

// `nearby` has all of the other's edges that meet this one. Returns none if a hairline can't be
// told from an area, which is so between very long edges, and in too large a crowd.
internal fn legs_of(edge: Edge, nearby: [Edge], own: Boundary, other: Boundary) -> List<Leg>? {
  var stations = List<Station>()
  for point in station_points(edge, nearby) { stations.push(try station_at(point, own, other)) }

  stretches = stretches_along(edge, stations)
  if stretches.any(stretch => stretch.is_wide_of(edge)) { return none }
  starting_at = stretches.group_by(stretch => stretch.from)

  route = Route { from: edge.start, to: edge.end }
  var to_cross = Set.of(nearby.filter(other_edge => route.crossing(other_edge) != 0))
  var has_crossed = false, alongside = List<Stretch>(), legs = List<Leg>()
  for i in 1..stations.size {
    (from, to) = (stations[i - 1], stations[i])

    // An edge that's near a station counts as crossed there, wherever the crossing really is.
    for other_edge in from.other_edges {
      if to_cross.swap_remove(other_edge) { has_crossed = not has_crossed }
    }

    alongside.retain(stretch => stretch.to != from.point)
    if starting_at.get(from.point) is some(starting) { alongside.extend(starting) }
    if alongside.is_empty() {
      legs.push(:alone(is_in_other: other.encloses(edge.start) != has_crossed))
    } else {
      legs.push(shared_or_tangled(edge, from, to, alongside))
    }
  }

  legs
}

fn shared_or_tangled(walked: Edge, from: Station, to: Station, alongside: [Stretch]) -> Leg {
  // However many edges there are, the borders are the same here.
  if from.is_shared_exactly() and to.is_shared_exactly() {
    return :shared(is_same_way: from.other_edges.has(walked))
  }

  part = Edge { start: from.point, end: to.point }
  is_crowded = from.is_crowded or to.is_crowded
  if not is_crowded and alongside is [only] and not only.is_own {
    return :shared(is_same_way: part.runs_with(only.edge))
  }

  other_edges = alongside.filter_map(stretch => if stretch.is_own { none } else { stretch.edge })
  :tangled(Tangle { walked, part, other_edges, is_crowded })
}

// The edge's start, the other's vertices that are near it, in order along it, and its end.
fn station_points(edge: Edge, nearby: [Edge]) -> List<Direction> {
  var vertices = Set<Direction>()
  for Edge { start, .. } in nearby {
    if start != edge.start and start != edge.end and edge.passes_near(start) { vertices.add(start) }
  }

  [edge.start][..] + vertices.keys().sorted_by(point => edge.progress_to(point)) + [edge.end]
}

// Returns none if the borders meet here, and either has too large a crowd.
fn station_at(point: Direction, own: Boundary, other: Boundary) -> Station? {
  (own_nearby, other_nearby) = (own.edges_around(point, point), other.edges_around(point, point))
  own_edges = Set.of(own_nearby.filter(edge => edge.passes_near(point)))
  other_edges = Set.of(other_nearby.filter(edge => edge.passes_near(point)))
  crowd = max(crowd_at(point, own_nearby), crowd_at(point, other_nearby))
  if crowd > largest_crowd and not other_edges.is_empty() { return none }
  Station { point, own_edges, other_edges, is_crowded: crowd > 0 }
}

// If the point is a vertex of these edges, returns how many of them only just miss it.
fn crowd_at(point: Direction, edges: [Edge]) -> Int {
  if not edges.any(edge => edge.start == point) { return 0 }
  edges.count(edge => not edge.passes_through(point) and edge.distance_to(point) <= crowd_radius)
}

// Whether both borders have the same edges here, whichever way they run.
fn Station.is_shared_exactly(self) -> Bool {
  @own_edges.size == @other_edges.size
    and @own_edges.all(edge => @other_edges.has(edge) or @other_edges.has(edge.reversed()))
}

// Two edges of one border only run together from a vertex of the other that's near them both. That
// makes a hairline of a corner's tip, and leaves a region's own thin parts alone.
fn stretches_along(walked: Edge, stations: [Station]) -> List<Stretch> {
  others = Set.of(stations.flat_map(station => station.other_edges.map(edge => edge.start)))
  own = stretches_of(stations, is_own: true).filter(stretch => {
    stretch.edge != walked and (others.has(stretch.from) or others.has(stretch.to))
  })

  stretches_of(stations, is_own: false) + own
}

// Each edge runs from the first station that it's near to the last, even if it just misses some
// others.
fn stretches_of(stations: [Station], is_own: Bool) -> List<Stretch> {
  var found = Map<Edge, Stretch>()
  for station in stations {
    for edge in if is_own { station.own_edges } else { station.other_edges } {
      from = found.get(edge)?.from else station.point
      found[edge] = Stretch { edge, is_own, from, to: station.point }
    }
  }

  found.values().filter(stretch => stretch.from != stretch.to)
}

// Only a stretch of over 90 degrees is much wider in its middle than at its ends.
fn Stretch.is_wide_of(self, walked: Edge) -> Bool {
  if @from.angle_to(@to) <= 0.5 * pi { return false }
  poles = [walked, @edge].map(edge => edge.unit_normal())
  poles[0].cross(poles[1]).length() > widest_hairline
}
