// Loops whose edges only meet at their ends, or else coincide.
//
// Rounding a crossing to the grid bends both edges, and they may then cross others. So edges are
// bent again until exact tests find nothing more. Each bend replaces an edge with shorter ones, and
// the grid only has so many lengths, so that comes to an end.
import math { pi }
import ./depth { Sounding }
import ./direction { Direction, cross }
import ./edge { Edge }
import ./edge_tree { EdgeTree }
import ./outline { Outline, has_three_points }
import ./retracing { without_retracing }
import ./stops { Stops, held_close }

// To uncross two edges, one is bent by up to this many radians through an end of the other.
// Otherwise edges that run close together would keep making new crossings. It only has to be a few
// steps of the grid, and needn't match the width in snapping.stet's `Specks`, which may even be 0.
const widest_uncrossing = 2e-12

// In radians. No edge that's up to this long has opposite ends, wherever it is on the grid.
internal const longest_edge = pi - 1e-9

// Unlike a region's loops, these may pass through each other at vertices, and share edges.
internal type Drawing { internal readonly outline: Outline, internal readonly tree: EdgeTree }
  claim @tree.edges == @outline.edges

// The loops may cross and overlap in any way, but no edge may have opposite ends.
internal fn Drawing.of(take loops: List<List<Direction>>) -> Drawing {
  var current = loops
  loop {
    // A loop with fewer points goes around nothing.
    current.retain(points => has_three_points(points))
    outline = Outline.of(current) catch _ { panic("a leg with opposite ends is given a middle") }
    tree = EdgeTree.of(outline)
    stops = find_stops(outline, tree, Set(), uncross)
    if stops.is_empty() { return Drawing { outline, tree } }

    // Each path repeats the end of the one before it, which an outline skips.
    current = outline.loops.map(span => outline.edges_of(span).flat_map(edge => {
      stops.path_of(
        edge,
        (whole, path) => held_close(whole, shortening(whole, path, shortens), _ => false),
      )
    }))
  }
}

// Only bends edges through the vertices that the loops have, however far that is, and leaves out
// stretches that are traveled both ways. No edge may be longer than `longest_edge`. Neither the
// order of the edges nor their direction decides how they're bent. A bend may pass over the known
// point, which changes its depth.
internal fn Drawing.on_own_vertices(
  take loops: List<List<Direction>>,
  edit known: Sounding,
) -> Drawing {
  var current = loops, settled = Set<Edge>()
  loop {
    outline = Outline.of(without_retracing(current)) catch _ { panic("legs only get shorter") }
    tree = EdgeTree.of(outline)
    stops = find_stops(outline, tree, settled, uncross_at_end)
    if stops.is_empty() { return Drawing { outline, tree } }

    settled.clear()
    current = outline.loops.map(span => outline.edges_of(span).flat_map(edge => {
      bent = stops.path_of(edge, (whole, path) => {
        in_order = path.sorted_by(stop => (whole.progress_to(stop), stop.sort_key()))
        shortening(whole, in_order, surely_shortens)
      })

      if bent.size == 2 { settled.add(edge) } else { known = known.after_bending(edge, bent) }
      bent
    }))
  }
}

// The `settled` edges came through the last round unbent, so they can only cross the others.
fn find_stops(
  outline: Outline,
  tree: EdgeTree,
  settled: Set<Edge>,
  separate: fn(Edge, Edge, edit Stops),
) -> Stops {
  proved require tree.edges == outline.edges

  var stops = Stops.new()
  for position, edge in outline.edges {
    if settled.has(edge) { continue }
    for other_position in tree.edges_near(edge.start, edge.end) {
      other = outline.edges[other_position]
      if edge.passes_through(other.start) { stops.add(edge, other.start) }
      if (position < other_position or not settled.is_empty()) and edge.crosses(other) {
        separate(edge, other, edit stops)
      }
    }
  }

  stops
}

// If no end is close enough to the other edge, the crossing is far enough from all four to shorten
// both edges.
fn uncross(a: Edge, b: Edge, edit stops: Stops) {
  nearest = [(a, b.start), (a, b.end), (b, a.start), (b, a.end)]
    .filter(((edge, end)) => edge.distance_to(end) <= widest_uncrossing and shortens(edge, end))
    .min_by(((edge, end)) => edge.distance_to(end))
  if nearest is some((edge, end)) { return stops.add(edge, end) }

  crossing = a.crossing_point(b)
  stops.add(a, crossing)
  stops.add(b, crossing)
}

// By the triangle inequality, one of two crossing edges always has an end that shortens the other.
fn uncross_at_end(a: Edge, b: Edge, edit stops: Stops) {
  (first, second) = (a.undirected(), b.undirected())
  (bent, stop) = [(first, b.start), (first, b.end), (second, a.start), (second, a.end)]
      .filter(((edge, end)) => surely_shortens(edge, end))
      .min_by(((edge, end)) => (edge.distance_to(end), end.sort_key()))
    else panic("some end shortens the other edge")
  stops.add(bent, stop)
}

// Whether a stop would cut the edge into two legs that are each shorter than it.
//
// This compares the lengths, so it sees any gain that isn't a tiny share of the edge. That suits
// `Drawing.of`, whose crossings leave edges that are a few steps of the grid long. On those, the
// fixed margin in `surely_shortens` refuses some stops that do shorten, and so gives other results.
fn shortens(edge: Edge, stop: Direction) -> Bool {
  max(edge.start.angle_to(stop), stop.angle_to(edge.end)) < edge.length()
}

// Asks the same by which way the stop lies from each end, so it sees a gain that's lost in a long
// edge's length. `Drawing.on_own_vertices` needs that, since it can't add a crossing if no end will
// do.
fn surely_shortens(edge: Edge, stop: Direction) -> Bool {
  is_step_toward(edge.end, edge.start, stop) and is_step_toward(edge.start, edge.end, stop)
}

// Whether the goal is nearer to `to` than to `from`. The margin keeps a tie from counting.
fn is_step_toward(goal: Direction, from: Direction, to: Direction) -> Bool {
  step = cross(from, to).to_vector().cross(from.unit_vector() + to.unit_vector())
  step.normalize_or_zero().dot(goal.unit_vector()) > 1e-15
}

// Keeps each stop that shortens what's left of the edge. The others wait for another round.
fn shortening(
  edge: Edge,
  path: [Direction],
  does_shorten: fn(Edge, Direction) -> Bool,
) -> List<Direction> {
  var kept: List<Direction> = [edge.start], rest = edge
  for stop in path {
    if stop != rest.start and stop != rest.end and does_shorten(rest, stop) {
      kept.push(stop)
      rest.start = stop
    }
  }

  kept.push(edge.end)
  kept
}
