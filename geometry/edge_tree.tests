import random { Rng }
import ./samples { anywhere, lattice, ring, star }

// The plain version: tries every edge, and expects the tree to have found those that matter.
fn finds_all(tree: EdgeTree, outline: Outline, from: Direction, to: Direction) -> Bool {
  found = tree.edges_near(from, to)
  for position, edge in outline.edges {
    if edge.meets(from, to) and not found.has(position) { return false }
  }

  Set.of(found).size == found.size
}

fn check_arcs(loops: [List<Direction>], ends: [Direction], edit rng: Rng) {
  outline = Outline.of(loops) catch _ { return }
  tree = EdgeTree.of(outline)
  for _ in 0..20 {
    (from, to) = (ends[rng.below(ends.size)], ends[rng.below(ends.size)])
    for end in [to, from, from.opposite(), to.opposite()] {
      expect finds_all(tree, outline, from, end)
    }
  }
}

test "no edge of a star of any size is missed" (seed: Int) {
  var rng = random.new(seed)
  (center, size) = (anywhere(edit rng), 10.0.powi(rng.between(-11, 2)))
  corners = star(center, size, rng.between(4, 100), edit rng)
  check_arcs([corners], corners + star(center, 2.0 * size, 30, edit rng), edit rng)
}

test "no edge is missed when many points share great circles" (seed: Int) {
  var rng = random.new(seed)
  points = lattice(2)
  loops = List.filled_by(6, _ => rng.sample(points, 3))
  check_arcs(loops, points, edit rng)
}

test "no edge is missed when its ends are nearly opposite" (seed: Int) {
  var rng = random.new(seed)
  (pole, size) = (anywhere(edit rng), 10.0.powi(rng.between(-8, -1)))
  (near, far) = (star(pole, size, 12, edit rng), star(pole.opposite(), size, 12, edit rng))
  zigzag = List.filled_by(24, i => if i % 2 == 0 { near[i / 2] } else { far[i / 2] })
  check_arcs([zigzag], zigzag + List.filled_by(24, _ => anywhere(edit rng)), edit rng)
}

test "a search looks at few of a long loop's edges" {
  corners = ring(45.0, 4000)
  tree = EdgeTree.of(Outline.of([corners]))
  expect tree.edges_near(corners[2000], corners[2001]).size <= 3 * edges_per_run

  run = tree.runs[tree.run_near(corners[2004]) else panic("there are runs")]
  expect (run.start - 2004).abs() <= 2 * edges_per_run
}
