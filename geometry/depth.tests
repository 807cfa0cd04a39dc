import random
import ./outline { Outline }
import ./samples { along, anywhere, at, beside, box, lattice, random_loops }

const outside = Sounding { point: at(-80.0, 0.0), depth: 0 }

fn edges_of(points: List<Direction>) -> Set<Edge> { Set.of(Outline.of([points]).edges) }

test "a nested loop is one deeper" {
  (outer, inner) = (box(0.0, 0.0, 30.0, 30.0), box(10.0, 10.0, 20.0, 20.0))
  drawing = Drawing.of([inner, outer])
  expect contour(drawing, outside, 1) == edges_of(outer)
  expect contour(drawing, outside, 2) == edges_of(inner)
  expect contour(drawing, outside, each(0, 3)).is_empty()
}

test "an edge that's traveled both ways is no contour, and one that's traveled twice is two" {
  (west, east) = (box(0.0, 0.0, 10.0, 10.0), box(0.0, 10.0, 10.0, 20.0))
  expect contour(Drawing.of([west, east]), outside, 1).size == 6
  expect contour(Drawing.of([west, west]), outside, each(1, 2)) == edges_of(west)
}

// The plain version, which counts every edge on the way to a point beside this one.
fn depth_beside(edge: Edge, offset: F64, known: Sounding, edges: [Edge]) -> Int {
  route = Route { from: known.point, to: beside(edge.start, edge.end, 0.5 * edge.length(), offset) }
  known.depth + edges.sum(other => route.crossing(other))
}

test "a contour has the depth on its left, and not on its right" (seed: Int) {
  var rng = random.new(seed)
  loops = random_loops(edit rng, lattice(1)) + random_loops(edit rng, lattice(2))
  _ = Outline.of(loops) catch _ { return }
  (drawing, known) = (Drawing.of(loops), Sounding { point: anywhere(edit rng), depth: 0 })
  edges = drawing.outline.edges

  // Rounding can leave slivers, so the test is only of edges that have room beside them.
  roomy = edges.filter(edge => edges.all(other => {
    other == edge or other == edge.reversed() or other.distance_to(edge.middle()) > 1e-9
  }))

  for depth in -1..=2 {
    found = contour(drawing, known, depth)
    for edge in roomy {
      right = depth_beside(edge, -1e-10, known, edges)
      expect found.has(edge) == (right < depth <= depth_beside(edge, 1e-10, known, edges))
    }
  }
}

fn after_moving_loop(known: Sounding, before: [Direction], after: [Direction]) -> Int {
  var sounding = known
  moved = edges_of_loop(after)
  for i, edge in edges_of_loop(before) {
    sounding = sounding.after_bending(edge, [edge.start, moved[i].start, moved[i].end, edge.end])
  }

  sounding.depth
}

test "a loop that's turned inside out is one less deep, and changes nothing far away" {
  before = [at(0.0, 0.0), at(0.0, 10.0), at(1.0, 5.0)]
  after = [at(0.0, 0.0), at(0.0, 10.0), at(-1.0, 5.0)]
  expect after_moving_loop(outside, before, after) == 0
  expect after_moving_loop(Sounding { point: at(0.5, 5.0), depth: 1 }, before, after) == 0
  expect after_moving_loop(Sounding { point: at(-0.5, 5.0), depth: 0 }, before, after) == -1
}

test "a moved loop's depths are those counted from far away, even at its vertices" (seed: Int) {
  var rng = random.new(seed)
  center = anywhere(edit rng)
  points =
    List.filled_by(6, _ => along(center.unit_vector() + anywhere(edit rng).unit_vector() * 0.02))
  before = List.filled_by(5, _ => points[rng.below(6)])
  after = List.filled_by(5, _ => points[rng.below(6)])
  for point in points + [center, center.opposite()] {
    route = Route { from: center.opposite(), to: point }
    known = Sounding { point, depth: edges_of_loop(before).sum(edge => route.crossing(edge)) }
    expect after_moving_loop(known, before, after)
      == edges_of_loop(after).sum(edge => route.crossing(edge))
  }
}
