import math { pi }
import random { Rng }
import ./direction { cube_radius }
import ./edge { edges_of_loop }
import ./outline { are_opposite }
import ./samples { anywhere, at, beside, box, lattice, random_loops, toward }

fn vertices_of(drawing: Drawing) -> Set<Direction> {
  Set.of(drawing.outline.edges.map(edge => edge.start))
}

test "crossing loops both gain a vertex at each crossing" {
  flat = [toward(4, -2, -1), toward(4, 2, -1), toward(4, 2, 1), toward(4, -2, 1)]
  tall = [toward(4, -1, 0), toward(4, 1, 0), toward(4, 1, 2), toward(4, -1, 2)]
  drawing = Drawing.of([flat, tall])
  expect drawing.outline.edges.size == 12
  expect vertices_of(drawing) == Set.of(flat[..] + tall[..] + [toward(4, 1, 1), toward(4, -1, 1)])
}

test "edges that overlap are cut at each other's ends" {
  drawing = Drawing.of([box(0.0, 0.0, 10.0, 20.0), box(-10.0, 10.0, 0.0, 30.0)])
  shared = Edge { start: at(0.0, 10.0), end: at(0.0, 20.0) }
  expect drawing.outline.edges.has(shared) and drawing.outline.edges.has(shared.reversed())
}

fn expect_untangled(edges: [Edge]) {
  for a in edges {
    for b in edges {
      expect not a.crosses(b)
      expect b.start == a.start or b.start == a.end or not a.passes_through(b.start)
    }
  }
}

// Tries every pair of edges, and returns how far any edge has moved.
fn drift_of(loops: List<List<Direction>>) -> F64 {
  before = Outline.of(loops) catch _ { return 0.0 }
  edges = Drawing.of(loops).outline.edges
  expect_untangled(edges)

  points = edges.flat_map(edge => [edge.start, edge.middle()])
  points.map(point => before.edges.map(edge => edge.distance_to(point)).min() else 0.0).max()
    else 0.0
}

test "any loops on the lattice are untangled where they are" (seed: Int) {
  var rng = random.new(seed)
  expect drift_of(random_loops(edit rng, lattice(2))) <= 1e-11
}

test "tangles a few steps of the grid wide are untangled where they are, at any length" (
  seed: Int,
) {
  var rng = random.new(seed)
  (start, end) = (anywhere(edit rng), anywhere(edit rng))
  sizes = [1e-12, 3e-12, 1e-11, 1e-10, 1e-6, 1.0, pi - 1e-3, pi - 2e-9]
  (length, width) = (sizes[rng.below(8)], sizes[rng.below(4)])
  points = List.filled_by(4 + rng.below(10), _ => {
    share = if rng.chance(0.5) { rng.float() } else { F64(rng.below(2)) }
    beside(start, end, length * share, width * rng.float())
  })

  expect drift_of([points]) <= 3e-11
}

test "only `shortens` sees a small gain on an edge that's a few steps of the grid long" {
  x = 10_000_000_000
  edge = Edge { start: toward(x, 0, cube_radius), end: toward(x + 1, 2, cube_radius) }
  stop = toward(x + 2, 1, cube_radius)
  expect shortens(edge, stop) and not surely_shortens(edge, stop)
}

// The stop is 1e-8 radians to the side of the start, and the edge is just over a quarter turn.
test "only `surely_shortens` sees a gain that's lost in a long edge's length" {
  edge = Edge { start: toward(0, 0, 1), end: toward(1000, 0, -1) }
  stop = toward(0, 1, 100_000_000)
  expect surely_shortens(edge, stop) and not shortens(edge, stop)
}

fn on_own_vertices(loops: List<List<Direction>>) -> Drawing {
  var known = Sounding { point: Direction.north_pole(), depth: 0 }
  Drawing.on_own_vertices(loops, edit known)
}

test "with no new vertices, an edge is bent through the corner that pokes across it" {
  (square, tip) = (box(0.0, 0.0, 10.0, 10.0), at(1.0, 5.0))
  var passed = Sounding { point: at(0.1, 3.0), depth: 1 }
  edges = Drawing.on_own_vertices(
    [square, [tip, at(-5.0, 4.0), at(-5.0, 6.0)]],
    edit passed,
  ).outline.edges
  expect edges.size == 8 and passed.depth == 0
  expect edges.has(Edge { start: square[0], end: tip })
    and edges.has(Edge { start: tip, end: square[1] })
}

test "a spike is left out, even if it comes back by other vertices" {
  spiked = [at(0.0, 0.0), at(0.0, 30.0), at(0.0, 20.0), at(0.0, 10.0), at(10.0, 5.0)]
  expect vertices_of(on_own_vertices([spiked])) == Set.of([spiked[0], spiked[3], spiked[4]])
}

fn expect_untangled_in_place(points: List<Direction>) {
  if edges_of_loop(points).any(edge => edge.length() > longest_edge) { return }
  drawing = on_own_vertices([points])
  edges = drawing.outline.edges
  expect_untangled(edges)
  expect Set.of(points).has_all(vertices_of(drawing))

  backward = on_own_vertices([points.reversed()]).outline.edges
  expect Set.of(backward) == Set.of(edges.map(edge => edge.reversed()))
}

test "any loop on the lattice is untangled with no new vertices, alike both ways" (seed: Int) {
  var rng = random.new(seed)
  points = lattice(2)
  expect_untangled_in_place(List.filled_by(rng.between(0, 12), _ => points[rng.below(points.size)]))
}

test "edges of all but the same length are untangled with no new vertices" (seed: Int) {
  var rng = random.new(seed)
  (start, end) = if rng.chance(0.5) {
    (anywhere(edit rng), anywhere(edit rng))
  } else {
    (at(90.0, 0.0), at(0.0, 0.0))
  }

  sizes = [1e-12, 3e-12, 1e-10, 1e-8, 1e-6, 1.0, pi - 1e-3, pi - 2e-9]
  (length, width) = (sizes[rng.below(8)], sizes[rng.below(5)])
  expect_untangled_in_place(List.filled_by(4 + rng.below(10), _ => {
    share = if rng.chance(0.2) { rng.float() } else { F64(rng.below(2)) }
    beside(start, end, length * share, width * rng.float())
  }))
}
