import math { pi }
import random { Rng }
import ./outline { are_opposite }
import ./samples { anywhere, at, beside, box, lattice, random_loops, toward }

fn vertices_of(drawing: Drawing) -> Set<Direction> {
  Set.of(drawing.outline.edges.map(edge => edge.start))
}

test "crossing loops both gain a vertex at each crossing" {
  flat = [toward(4, -2, -1), toward(4, 2, -1), toward(4, 2, 1), toward(4, -2, 1)]
  tall = [toward(4, -1, 0), toward(4, 1, 0), toward(4, 1, 2), toward(4, -1, 2)]
  drawing = Drawing.of([flat, tall])
  expect drawing.outline.edges.size == 12
  expect vertices_of(drawing) == Set.of(flat[..] + tall[..] + [toward(4, 1, 1), toward(4, -1, 1)])
}

test "edges that overlap are cut at each other's ends" {
  drawing = Drawing.of([box(0.0, 0.0, 10.0, 20.0), box(-10.0, 10.0, 0.0, 30.0)])
  shared = Edge { start: at(0.0, 10.0), end: at(0.0, 20.0) }
  expect drawing.outline.edges.has(shared) and drawing.outline.edges.has(shared.reversed())
}

// Tries every pair of edges, and returns how far any edge has moved.
fn drift_of(loops: List<List<Direction>>) -> F64 {
  before = Outline.of(loops) catch _ { return 0.0 }
  edges = Drawing.of(loops).outline.edges
  for a in edges {
    for b in edges {
      expect not a.crosses(b)
      expect b.start == a.start or b.start == a.end or not a.passes_through(b.start)
    }
  }

  points = edges.flat_map(edge => [edge.start, edge.middle()])
  points.map(point => before.edges.map(edge => edge.distance_to(point)).min() else 0.0).max()
    else 0.0
}

test "any loops on the lattice are untangled where they are" (seed: Int) {
  var rng = random.new(seed)
  expect drift_of(random_loops(edit rng, lattice(2))) <= 1e-11
}

test "so are tangles that are only a few steps of the grid wide, at any length" (seed: Int) {
  var rng = random.new(seed)
  (start, end) = (anywhere(edit rng), anywhere(edit rng))
  sizes = [1e-12, 3e-12, 1e-11, 1e-10, 1e-6, 1.0, pi - 1e-3, pi - 2e-9]
  (length, width) = (sizes[rng.below(8)], sizes[rng.below(4)])
  points = List.filled_by(4 + rng.below(10), _ => {
    share = if rng.chance(0.5) { rng.float() } else { F64(rng.below(2)) }
    beside(start, end, length * share, width * rng.float())
  })

  expect drift_of([points]) <= 3e-11
}
