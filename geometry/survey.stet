// Walks along one border, and notes what's on each side of it, other than hairlines.
//
// Each edge is cut into legs at the other border's vertices that are near it. An edge that's near
// two of those stops runs alongside each leg between them. Nothing is moved, so a leg with nothing
// alongside is found to be inside or outside by counting exact crossings. One that has just an edge
// of the other border alongside is a shared border.
//
// Any other leg is in a tangle, where the tolerance can't tell which edge is outermost. What's
// around a tangle is found by trying points that are clear of both borders.
import math { pi }
import ./boundary { Boundary }
import ./direction { Direction, nearest_to }
import ./edge { Edge, Route }
import ./tolerances { crowd_radius, tolerance, widest_hairline }

// In radians. On such a grid, any circle of radius 1e-10 has a point that's clear of its rim.
const probe_spacing = 1e-10

// How many of a border's edges may just miss one of its own vertices. The time to walk through such
// a crowd grows with the cube of its size.
const largest_crowd = 16

// Whether an area is inside the boundary that's walked along, and inside the other.
internal type Sides = (Bool, Bool)

// The end of a leg, with the edges of each boundary that pass near it.
data Stop { point: Direction, own_edges: Set<Edge>, other_edges: Set<Edge>, is_crowded: Bool }

// An edge that runs alongside the one that's walked, from one stop to a later one.
data Stretch { edge: Edge, is_own: Bool, from: Direction, to: Direction }

type Survey {
  found: Set<Sides> = Set(),
  tangled_stops: Set<Direction> = Set(),

  // The sides of the tangled leg that's most like a shared border, and how fast it parts from that.
  best_guess: List<Sides> = [],
  least_slope: F64 = F64.infinity(),
}

// The borders may only cross where a vertex is near both edges. Returns none if a hairline can't be
// told from an area, which is so between very long edges, and in a crowd.
internal fn sides_along(own: Boundary, other: Boundary) -> Set<Sides>? {
  claim never panics
  claim terminates

  var survey = Survey {}
  for span in own.outline.loops {
    var was_away = false
    for edge in own.outline.edges_of(span) {
      nearby = other.edges_around(edge.start, edge.end)

      // Away from the other border, an edge has the same sides as the one before it.
      if was_away and nearby.is_empty() { continue }
      was_away = nearby.is_empty()
      if not survey.walk(edge, nearby, own, other) { return none }
    }
  }

  var found = survey.found, last_probed: Direction? = none
  for point in survey.tangled_stops {
    // The probes reach far enough to serve a stop that's this close too.
    if last_probed is some(last) and last.angle_to(point) <= 2.0 * tolerance { continue }
    found.extend(sides_around(point, own, other))
    last_probed = point
  }

  // A region that's too thin to hold a clear point is still somewhere.
  if not found.any(sides => sides.0) or found.all(sides => sides.0) {
    found.extend(survey.best_guess)
  }

  found
}

// `nearby` has all of the other's edges that meet this one. Returns false where it has to give up.
fn Survey.walk(edit self, edge: Edge, nearby: [Edge], own: Boundary, other: Boundary) -> Bool {
  var stops = List<Stop>()
  for point in stop_points(edge, nearby) {
    stops.push(stop_at(point, own, other) else return false)
  }

  stretches = stretches_along(edge, stops)
  if stretches.any(stretch => stretch.is_wide_of(edge)) { return false }
  starting_at = stretches.group_by(stretch => stretch.from)

  route = Route { from: edge.start, to: edge.end }
  var to_cross = Set.of(nearby.filter(other_edge => route.crossing(other_edge) != 0))
  var has_crossed = false, alongside = List<Stretch>()
  for i in 1..stops.size {
    (from, to) = (stops[i - 1], stops[i])

    // An edge that's near a stop counts as crossed there, wherever the crossing really is.
    for other_edge in from.other_edges {
      if to_cross.swap_remove(other_edge) { has_crossed = not has_crossed }
    }

    alongside.retain(stretch => stretch.to != from.point)
    if starting_at.get(from.point) is some(starting) { alongside.extend(starting) }
    if alongside.is_empty() {
      is_in_other = other.encloses(edge.start) != has_crossed
      @found.extend([(true, is_in_other), (false, is_in_other)])
    } else {
      @note_leg(edge, from, to, alongside)
    }
  }

  true
}

fn Survey.note_leg(edit self, edge: Edge, from: Stop, to: Stop, alongside: [Stretch]) {
  // However many edges there are, the borders are the same here.
  if from.is_shared_exactly() and to.is_shared_exactly() {
    return @found.extend(sides_of_shared(from.other_edges.has(edge)))
  }

  leg = Edge { start: from.point, end: to.point }
  is_plain = not from.is_crowded and not to.is_crowded
  if is_plain and alongside is [only] and not only.is_own {
    return @found.extend(sides_of_shared(runs_with(leg, only.edge)))
  }

  // A step between matching vertices is too short to be all that's beside any area.
  if not is_plain or leg.length() > 2.0 * tolerance {
    @tangled_stops.extend([from.point, to.point])
  }

  for stretch in alongside {
    if stretch.is_own { continue }
    gaps = [from.point, to.point].map(end => edge.distance_to(end) + stretch.edge.distance_to(end))
    slope = max(gaps[0], gaps[1]) / leg.length()
    if slope < @least_slope {
      (@best_guess, @least_slope) = (sides_of_shared(runs_with(leg, stretch.edge)), slope)
    }
  }
}

fn runs_with(leg: Edge, edge: Edge) -> Bool {
  edge.progress_to(leg.start) < edge.progress_to(leg.end)
}

fn sides_of_shared(is_same_way: Bool) -> List<Sides> {
  [(true, is_same_way), (false, not is_same_way)]
}

// The edge's start, the other's vertices that are near it, in order along it, and its end.
fn stop_points(edge: Edge, nearby: [Edge]) -> List<Direction> {
  var vertices = Set<Direction>()
  for Edge { start, .. } in nearby {
    if start != edge.start and start != edge.end and edge.passes_near(start) { vertices.add(start) }
  }

  [edge.start][..] + vertices.keys().sorted_by(point => edge.progress_to(point)) + [edge.end]
}

// Returns none if the borders meet here, and either has too large a crowd.
fn stop_at(point: Direction, own: Boundary, other: Boundary) -> Stop? {
  (own_nearby, other_nearby) = (own.edges_around(point, point), other.edges_around(point, point))
  own_edges = Set.of(own_nearby.filter(edge => edge.passes_near(point)))
  other_edges = Set.of(other_nearby.filter(edge => edge.passes_near(point)))
  crowd = max(crowd_at(point, own_nearby), crowd_at(point, other_nearby))
  if crowd > largest_crowd and not other_edges.is_empty() { return none }
  Stop { point, own_edges, other_edges, is_crowded: crowd > 0 }
}

// If the point is a vertex of these edges, returns how many of them only just miss it.
fn crowd_at(point: Direction, edges: [Edge]) -> Int {
  if not edges.any(edge => edge.start == point) { return 0 }
  edges.count(edge => not edge.passes_through(point) and edge.distance_to(point) <= crowd_radius)
}

// Whether both borders have the same edges here, whichever way they run.
fn Stop.is_shared_exactly(self) -> Bool {
  @own_edges.size == @other_edges.size
    and @own_edges.all(edge => @other_edges.has(edge) or @other_edges.has(edge.reversed()))
}

// Two edges of one border only run together from a vertex of the other that's near them both. That
// makes a hairline of a corner's tip, and leaves a region's own thin parts alone.
fn stretches_along(walked: Edge, stops: [Stop]) -> List<Stretch> {
  others = Set.of(stops.flat_map(stop => stop.other_edges.map(edge => edge.start)))
  own = stretches_of(stops, is_own: true).filter(stretch => {
    stretch.edge != walked and (others.has(stretch.from) or others.has(stretch.to))
  })

  stretches_of(stops, is_own: false) + own
}

// Each edge runs from the first stop that it's near to the last, even if it just misses some
// others.
fn stretches_of(stops: [Stop], is_own: Bool) -> List<Stretch> {
  var found = Map<Edge, Stretch>()
  for stop in stops {
    for edge in if is_own { stop.own_edges } else { stop.other_edges } {
      from = found.get(edge)?.from else stop.point
      found[edge] = Stretch { edge, is_own, from, to: stop.point }
    }
  }

  found.values().filter(stretch => stretch.from != stretch.to)
}

// Only a stretch of over 90 degrees is much wider in its middle than at its ends.
fn Stretch.is_wide_of(self, walked: Edge) -> Bool {
  if @from.angle_to(@to) <= 0.5 * pi { return false }
  poles = [walked, @edge].map(edge => edge.unit_normal())
  poles[0].cross(poles[1]).length() > widest_hairline
}

// An area that can hold a circle of radius 1e-10 can hold one whose center is within 2e-10 of one
// of its corners. So if all its legs are tangled, it's found around one of their stops.
fn sides_around(center: Direction, own: Boundary, other: Boundary) -> List<Sides> {
  up = center.unit_vector()
  east = up.unit_perpendicular() else return []
  var found = List<Sides>()
  for row in -2..=2 {
    for column in -2..=2 {
      offset = (east * F64(column) + up.cross(east) * F64(row)) * probe_spacing
      if nearest_to(up + offset) is some(point)
          and is_clear(point, own)
          and is_clear(point, other) {
        found.push((own.encloses(point), other.encloses(point)))
      }
    }
  }

  found
}

// No hairline between short edges reaches such a point.
fn is_clear(point: Direction, boundary: Boundary) -> Bool {
  boundary.edges_around(point, point).all(edge => edge.distance_to(point) > 2.0 * tolerance)
}
