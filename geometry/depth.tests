import random
import ./outline { Outline }
import ./samples { anywhere, at, beside, box, lattice, random_loops }

const outside = Sounding { point: at(-80.0, 0.0), depth: 0 }

fn edges_of(points: List<Direction>) -> Set<Edge> { Set.of(Outline.of([points]).edges) }

test "a nested loop is one deeper" {
  (outer, inner) = (box(0.0, 0.0, 30.0, 30.0), box(10.0, 10.0, 20.0, 20.0))
  drawing = Drawing.of([inner, outer])
  expect contour(drawing, outside, 1) == edges_of(outer)
  expect contour(drawing, outside, 2) == edges_of(inner)
  expect contour(drawing, outside, each(0, 3)).is_empty()
}

test "an edge that's traveled both ways is no contour, and one that's traveled twice is two" {
  (west, east) = (box(0.0, 0.0, 10.0, 10.0), box(0.0, 10.0, 10.0, 20.0))
  expect contour(Drawing.of([west, east]), outside, 1).size == 6
  expect contour(Drawing.of([west, west]), outside, each(1, 2)) == edges_of(west)
}

// The plain version, which counts every edge on the way to a point beside this one.
fn depth_beside(edge: Edge, offset: F64, known: Sounding, edges: [Edge]) -> Int {
  route = Route { from: known.point, to: beside(edge.start, edge.end, 0.5 * edge.length(), offset) }
  known.depth + edges.sum(other => route.crossing(other))
}

test "a contour has the depth on its left, and not on its right" (seed: Int) {
  var rng = random.new(seed)
  loops = random_loops(edit rng, lattice(1)) + random_loops(edit rng, lattice(2))
  _ = Outline.of(loops) catch _ { return }
  (drawing, known) = (Drawing.of(loops), Sounding { point: anywhere(edit rng), depth: 0 })
  edges = drawing.outline.edges

  // Rounding can leave slivers, so the test is only of edges that have room beside them.
  roomy = edges.filter(edge => edges.all(other => {
    other == edge or other == edge.reversed() or other.distance_to(edge.middle()) > 1e-9
  }))

  for depth in -1..=2 {
    found = contour(drawing, known, depth)
    for edge in roomy {
      right = depth_beside(edge, -1e-10, known, edges)
      expect found.has(edge) == (right < depth <= depth_beside(edge, 1e-10, known, edges))
    }
  }
}
