// Makes two borders meet exactly wherever they meet within the tolerance.
//
// Vertices that are near each other become one, and an edge is bent through each vertex that's near
// it. So borders that run together end up with the same edges. All of that is decided on the edges
// as they were given, just as a relation is, and so are the points where they cross.
import ./boundary { Boundary }
import ./detours { detours, is_in_way }
import ./direction { Direction, unit_normal }
import ./edge { Edge }
import ./shape { Shape }
import ./stops { Stops, held_close }
import ./tolerances { crowd_radius, longest_hairline_degrees, tolerance }

// An edge can cut off the very tip of a thin corner, at two points that only rounding sets apart.
// To drop that speck, each edge that's within `width` radians of a crossing goes through it.
// NOTES.md gives this number to callers.
pub table Specks | width: F64 {
  dropped        | 2e-12
  kept           | 0.0
}

// The loops of two shapes, each with its shape on the left.
internal data Snapped {
  met: List<List<Direction>>,   // Those that meet the other border, once they're bent.
  lone: List<List<Direction>>,  // The rest, as they were.
}

// The parts of one border that cross the other, or come within the tolerance of it.
data NearParts {
  edges: Set<Edge>,                     // Its edges that do.
  vertices: Map<Direction, Set<Edge>>,  // Its vertices that do, with the other's edges there.
}

data Meeting { first: NearParts, second: NearParts, crossings: List<(Edge, Edge)> }

// What's to be done to the edges of both borders.
type Changes {
  welds: Map<Direction, Direction>,  // Where each vertex goes, if it's near one of the other's.
  stops: Stops,
}

// It's quicker if the first shape has fewer edges. The loops may still cross where they've been
// bent past fine detail.
internal fn Snapped.of(first: Shape, second: Shape, specks: Specks) -> Snapped {
  meeting = find_meeting(first.boundary.value, second.boundary.value)
  welds = find_welds(meeting, first.boundary.value, second.boundary.value)
  var changes = Changes { welds, stops: Stops.new() }
  changes.add_vertices(meeting.first, first.boundary.value)
  changes.add_vertices(meeting.second, second.boundary.value)

  for (a, b) in meeting.crossings {
    // Edges that both go through some vertex cross there, if at all.
    if changes.bring_together(a, b) { continue }

    crossing = a.crossing_point(b)
    changes.stops.add(a, crossing)
    changes.stops.add(b, crossing)
    for border in [first.boundary, second.boundary] {
      for edge in border.edges_around(crossing, crossing) {
        if edge.distance_to(crossing) <= specks.width { changes.stops.add(edge, crossing) }
      }
    }
  }

  changes.spare_lone_loops(meeting.first, first.boundary.value, second.boundary.value)
  changes.spare_lone_loops(meeting.second, second.boundary.value, first.boundary.value)

  var snapped = Snapped { met: [], lone: [] }
  snapped.add(first, meeting.first, changes, second.boundary.value)
  snapped.add(second, meeting.second, changes, first.boundary.value)
  snapped
}

fn find_meeting(first: Boundary, second: Boundary) -> Meeting {
  nothing = NearParts { edges: Set(), vertices: Map() }
  var meeting = Meeting { first: nothing, second: nothing, crossings: [] }
  for a in first.outline.edges {
    for b in second.edges_around(a.start, a.end) {
      (a_starts_on_b, b_starts_on_a) = (b.passes_near(a.start), a.passes_near(b.start))
      if a_starts_on_b { meeting.first.vertices.get_or_insert(a.start, Set()).add(b) }
      if b_starts_on_a { meeting.second.vertices.get_or_insert(b.start, Set()).add(a) }

      do_cross = a.crosses(b)
      if do_cross { meeting.crossings.push((a, b)) }
      if do_cross
          or a_starts_on_b
          or b_starts_on_a
          or a.passes_near(b.end)
          or b.passes_near(a.end) {
        meeting.first.edges.add(a)
        meeting.second.edges.add(b)
      }
    }
  }

  meeting
}

// Only the second border's vertices move, so a row of close ones can't pull each other along.
fn find_welds(meeting: Meeting, first: Boundary, second: Boundary) -> Map<Direction, Direction> {
  var welds = Map<Direction, Direction>()
  for vertex, edges in meeting.second.vertices {
    ends = edges.keys().flat_map(edge => [edge.start, edge.end])
    nearest = ends.min_by(end => end.angle_to(vertex)) else continue
    distance = nearest.angle_to(vertex)

    // Corners can each be on the other's border, though they're a little too far apart to be near.
    // An edge between them would leave the result with crowded vertices.
    if distance <= tolerance
        or (distance <= crowd_radius
          and meeting.first.vertices.has(nearest)
          and could_move(vertex, nearest, second)
          and could_move(nearest, vertex, first)) {
      welds[vertex] = nearest
      welds[nearest] = nearest
    }
  }

  welds
}

// Whether each edge at the vertex would stay within the tolerance of its great circle.
fn could_move(vertex: Direction, place: Direction, boundary: Boundary) -> Bool {
  boundary.spokes_at(vertex).all(spoke => {
    left = unit_normal(vertex, spoke.toward)
    left.dot(place.unit_vector()).abs() <= tolerance
  })
}

fn Changes.place_of(self, vertex: Direction) -> Direction { @welds.get(vertex) else vertex }

// Adds one border's vertices as stops, on the other's edges and on its own. Bending all that's near
// such a vertex closes each hairline there, even the tip of a corner.
fn Changes.add_vertices(edit self, near: NearParts, own: Boundary) {
  for vertex, edges in near.vertices {
    for edge in edges { @bend_through(edge, vertex) }
  }

  var passing = Map<Direction, Set<Edge>>()
  for edge in near.edges {
    for Edge { start, .. } in own.edges_around(edge.start, edge.end) {
      if start == edge.start or start == edge.end or not edge.passes_near(start) { continue }
      if near.vertices.has(start) { passing.get_or_insert(start, Set()).add(edge) }

      // A vertex that touches its own border has to stay on it when that's bent.
      if edge.passes_through(start) { @stops.add(edge, @place_of(start)) }
    }
  }

  // Two edges are a wall or a tip. Bending a thicker bundle would only make it cross itself.
  for vertex, edges in passing {
    if edges.size > 2 { continue }
    for edge in edges { @bend_through(edge, vertex) }
  }
}

// There's no need if the vertex is to move, or if an end of the edge is to move onto it.
fn Changes.bend_through(edit self, edge: Edge, vertex: Direction) {
  if @place_of(vertex) == vertex
      and @place_of(edge.start) != vertex
      and @place_of(edge.end) != vertex {
    @stops.add(edge, vertex)
  }
}

// Whether two edges will have a vertex in common.
fn Changes.bring_together(self, a: Edge, b: Edge) -> Bool {
  ends = [a.start, a.end, b.start, b.end].map(end => @place_of(end))
  ends[..2].any(end => ends[2..].has(end) or @stops.has(b, end))
    or ends[2..].any(end => @stops.has(a, end))
    or @stops.have_one_in_common(a, b)
}

// A loop that's nowhere near the other border has to come through whole.
fn Changes.spare_lone_loops(edit self, near: NearParts, own: Boundary, other: Boundary) {
  outline = own.outline
  is_lone = outline.loops.map(span => not outline.edges_of(span).any(edge => near.edges.has(edge)))
  if not is_lone.has(true) { return }

  for edge in near.edges {
    in_way = own.tree.edges_near(edge.start, edge.end)
      .filter(position => is_lone[outline.ids[position].loop_index])
      .map(position => outline.edges[position])
      .filter(lone_edge => is_in_way(lone_edge.start, edge))
    if in_way.is_empty() { continue }
    for stop in detours(edge, @path_of(edge, other), in_way) { @stops.add(edge, stop) }
  }
}

fn Snapped.add(edit self, shape: Shape, near: NearParts, changes: Changes, other: Boundary) {
  outline = shape.boundary.outline
  for span in outline.loops {
    var points = List<Direction>(), is_lone = true
    for edge in outline.edges_of(span) {
      if near.edges.has(edge) {
        points.append(changes.path_of(edge, other))
        is_lone = false
      } else {
        points.push(edge.start)
      }
    }

    edit loops = if is_lone { @lone } else { @met }
    loops.push(shape.oriented(points))
  }
}

fn Changes.path_of(self, edge: Edge, other: Boundary) -> List<Direction> {
  @stops.path_of(edge, (whole, path) => {
    held_close(whole, path.map(point => @place_of(point)), leg => is_shared(leg, other))
  })
}

// Holding such a leg in place would open the hairline that it closes.
fn is_shared(leg: Edge, other: Boundary) -> Bool {
  leg.length().to_degrees() <= longest_hairline_degrees
    and other.edges_around(leg.start, leg.start)
      .any(edge => edge.passes_near(leg.start) and edge.passes_near(leg.end))
}
