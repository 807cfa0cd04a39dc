// Loops whose edges only meet at their ends, or else coincide.
//
// Rounding a crossing to the grid bends both edges, and they may then cross others. So edges are
// bent again until exact tests find nothing more. Each bend replaces an edge with shorter ones, and
// the grid only has so many lengths, so that comes to an end.
import ./direction { Direction }
import ./edge { Edge }
import ./edge_tree { EdgeTree }
import ./outline { Outline, has_three_points }
import ./stops { Stops, held_close }

// An edge is bent by up to this many radians to reach a vertex, which is a few steps of the grid.
// Otherwise edges that run close together would keep making new crossings.
const reach = 2e-12

// Unlike a region's loops, these may pass through each other at vertices, and share edges.
internal type Drawing { internal readonly outline: Outline, internal readonly tree: EdgeTree }
  claim @tree.edges == @outline.edges

// The loops may cross and overlap in any way, but no edge may have opposite ends.
internal fn Drawing.of(take loops: List<List<Direction>>) -> Drawing {
  var current = loops
  loop {
    // A loop with fewer points goes around nothing.
    current.retain(points => has_three_points(points))
    outline = Outline.of(current) catch _ { panic("a leg with opposite ends is given a middle") }
    tree = EdgeTree.of(outline)
    stops = find_stops(outline, tree)
    if stops.is_empty() { return Drawing { outline, tree } }

    // Each path repeats the end of the one before it, which an outline skips.
    current = outline.loops.map(span => outline.edges_of(span).flat_map(edge => {
      stops.path_of(edge, (whole, path) => held_close(whole, shortening(whole, path), _ => false))
    }))
  }
}

fn find_stops(outline: Outline, tree: EdgeTree) -> Stops {
  proved require tree.edges == outline.edges

  var stops = Stops.new()
  for position, edge in outline.edges {
    for other_position in tree.edges_near(edge.start, edge.end) {
      other = outline.edges[other_position]
      if edge.passes_through(other.start) { stops.add(edge, other.start) }
      if position < other_position and edge.crosses(other) { uncross(edge, other, edit stops) }
    }
  }

  stops
}

// If no end is within reach of the other edge, the crossing is far enough from all four to shorten
// both edges.
fn uncross(a: Edge, b: Edge, edit stops: Stops) {
  nearest = [(a, b.start), (a, b.end), (b, a.start), (b, a.end)]
    .filter(((edge, end)) => edge.distance_to(end) <= reach and shortens(edge, end))
    .min_by(((edge, end)) => edge.distance_to(end))
  if nearest is some((edge, end)) { return stops.add(edge, end) }

  crossing = a.crossing_point(b)
  stops.add(a, crossing)
  stops.add(b, crossing)
}

// Whether a stop would cut the edge into two legs that are each shorter than it.
fn shortens(edge: Edge, stop: Direction) -> Bool {
  max(edge.start.angle_to(stop), stop.angle_to(edge.end)) < edge.length()
}

// Keeps each stop that shortens what's left of the edge. The others wait for another round.
fn shortening(edge: Edge, path: [Direction]) -> List<Direction> {
  var kept: List<Direction> = [edge.start], rest = edge
  for stop in path {
    if stop != rest.start and stop != rest.end and shortens(rest, stop) {
      kept.push(stop)
      rest.start = stop
    }
  }

  kept.push(edge.end)
  kept
}
