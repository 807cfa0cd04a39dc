import math { pi }
import random { Rng }
import ./direction { cube_radius }
import ./samples { along, anywhere, beside, heading, lattice, ring, star, toward }
import ./tolerances { search_radius }

// The plain version: tries every edge, and expects the tree to have found those that matter.
fn finds_all(tree: EdgeTree, outline: Outline, from: Direction, to: Direction) -> Bool {
  found = tree.edges_near(from, to)
  for position, edge in outline.edges {
    if edge.meets(from, to) and not found.has(position) { return false }
  }

  Set.of(found).size == found.size
}

fn check_arcs(loops: [List<Direction>], ends: [Direction], edit rng: Rng) {
  outline = Outline.of(loops) catch _ { return }
  tree = EdgeTree.of(outline)
  for _ in 0..20 {
    (from, to) = (ends[rng.below(ends.size)], ends[rng.below(ends.size)])
    for end in [to, from, from.opposite(), to.opposite()] {
      expect finds_all(tree, outline, from, end)
    }
  }
}

test "no edge of a star of any size is missed" (seed: Int) {
  var rng = random.new(seed)
  (center, size) = (anywhere(edit rng), 10.0.powi(rng.between(-11, 2)))
  corners = star(center, size, rng.between(4, 100), edit rng)
  check_arcs([corners], corners + star(center, 2.0 * size, 30, edit rng), edit rng)
}

test "no edge is missed when many points share great circles" (seed: Int) {
  var rng = random.new(seed)
  points = lattice(2)
  loops = List.filled_by(6, _ => rng.sample(points, 3))
  check_arcs(loops, points, edit rng)
}

test "no edge is missed when its ends are nearly opposite" (seed: Int) {
  var rng = random.new(seed)
  (pole, size) = (anywhere(edit rng), 10.0.powi(rng.between(-8, -1)))
  (near, far) = (star(pole, size, 12, edit rng), star(pole.opposite(), size, 12, edit rng))
  zigzag = List.filled_by(24, i => if i % 2 == 0 { near[i / 2] } else { far[i / 2] })
  check_arcs([zigzag], zigzag + List.filled_by(24, _ => anywhere(edit rng)), edit rng)
}

test "a search looks at few of a long loop's edges" {
  corners = ring(45.0, 4000)
  tree = EdgeTree.of(Outline.of([corners]))
  expect tree.edges_near(corners[2000], corners[2001]).size <= 3 * edges_per_run

  run = tree.runs[tree.run_near(corners[2004]) else panic("there are runs")]
  expect (run.start - 2004).abs() <= 2 * edges_per_run
}

// That's what `contains` costs, and a relation asks it at each shared vertex.
test "the way to a point from the run that's near it passes few edges" (seed: Int) {
  var rng = random.new(seed)
  (start, end) = (anywhere(edit rng), anywhere(edit rng))
  (step, height) = (10.0.powi(rng.between(-8, -4)), [0.0, 1e-3, 1.0][rng.below(3)])
  pace = [0.01, 2.0][rng.below(2)]
  places = List.filled_by(2000, i => (step * F64(i), step * height * (pace * F64(i)).sin()))

  // A few long edges close the loop. They make a box, a thin strip or a whole hemisphere.
  (length, width) = (2000.0 * step, [1000.0, 3.0][rng.below(2)] * step)
  far = if rng.chance(0.3) { [(2.2, 0.0), (4.3, 0.0)] } else { [(length, width), (0.0, width)] }
  outline = Outline.of([(places + far).map(((on, over)) => beside(start, end, on, over))])
  tree = EdgeTree.of(outline)
  for (on, over) in rng.sample(places, 30) {
    point = beside(start, end, on, over + [0.0, 1e-10, -1e-10, step][rng.below(4)])
    run = tree.runs[tree.run_near(point) else panic("there are runs")]
    expect tree.edges_near(outline.edges[run.start].start, point).size <= 10 * edges_per_run
  }
}

test "islands that are given in any order are grouped by where they are" {
  var rng = random.new(1)
  tree =
    EdgeTree.of(Outline.of(List.filled_by(512, _ => star(anywhere(edit rng), 0.01, 4, edit rng))))
  var boxes_touched = 0
  for _ in 0..20 {
    point = anywhere(edit rng)
    boxes_touched += tree.nodes.count(node => node.bounds.may_touch(Arc.between(point, point)))
  }

  // That's about one box at each level of the tree.
  expect boxes_touched < 20 * 12
}

// The rest of these test `boxes_hold`, which the proofs take on trust. They aim arcs at chosen
// edges, so they can afford long loops.

// Arcs that end at a vertex, or that cross the edge at any angle. They have any length, from a step
// of the grid to half a turn.
fn arcs_at(edge: Edge, edit rng: Rng) -> List<(Direction, Direction)> {
  var arcs: List<(Direction, Direction)> = [(edge.start, edge.end)]
  for vertex in [edge.start, edge.end] {
    offset = anywhere(edit rng).unit_vector() * 10.0.powi(rng.between(-12, 0))
    (near, far) = (along(vertex.unit_vector() + offset), along(offset - vertex.unit_vector()))
    arcs.extend([(vertex, vertex), (vertex, vertex.opposite()), (near, vertex), (vertex, far)])
  }

  (start, ahead) = (edge.start.unit_vector(), heading(edge.start, edge.end))
  for fraction in [0.5, rng.float()] {
    angle = edge.start.angle_to(edge.end) * fraction
    (middle, tangent) =
      (start * angle.cos() + ahead * angle.sin(), ahead * angle.cos() - start * angle.sin())
    course = tangent * rng.float() + start.cross(ahead) * 10.0.powi(rng.between(-6, 0))
    for length in [10.0.powi(rng.between(-12, 0)), 10.0.powi(rng.between(0, 12))] {
      arcs.push((along(middle - course * length), along(middle + course * length)))
    }
  }

  arcs
}

fn check_edges(loops: [List<Direction>], edit rng: Rng) {
  outline = Outline.of(loops) catch _ { return }
  tree = EdgeTree.of(outline)
  for _ in 0..20 {
    position = rng.below(outline.edges.size)
    edge = outline.edges[position]
    for (from, to) in arcs_at(edge, edit rng) {
      if edge.meets(from, to) { expect is_let_through(tree, position, from, to) }
      if edge.distance_to(from) <= search_radius {
        expect is_let_through(tree, position, from, from)
      }
    }
  }
}

// Asks just the boxes that are above an edge, from the root down.
fn is_let_through(tree: EdgeTree, edge: Size, from: Direction, to: Direction) -> Bool {
  run = tree.runs.find_where(span => span.start <= edge < span.end) else return false
  var position = 0
  while tree.nodes[position].bounds.may_touch(Arc.between(from, to)) {
    if tree.nodes[position].descendants == 0 { return tree.nodes[position].first_run == run }
    second = position + 2 + tree.nodes[position + 1].descendants
    position = if run < tree.nodes[second].first_run { position + 1 } else { second }
  }

  false
}

test "the boxes hold for a long jagged loop of any size" (seed: Int) {
  var rng = random.new(seed)
  size = 10.0.powi(rng.between(-10, 3))
  check_edges([star(anywhere(edit rng), size, rng.between(100, 1500), edit rng)], edit rng)
}

// Its boxes have almost no thickness, so only the margin lets an arc in.
test "the boxes hold for a loop along a great circle" (seed: Int) {
  var rng = random.new(seed)
  (start, count) = (anywhere(edit rng), [3, 4, 9, 17, 600][rng.below(5)])
  ahead = heading(start, anywhere(edit rng))
  circle = List.filled_by(count, i => {
    angle = 2.0 * pi * F64(i) / F64(count)
    along(start.unit_vector() * angle.cos() + ahead * angle.sin())
  })

  check_edges([circle], edit rng)
}

test "the boxes hold for edges of very different lengths" (seed: Int) {
  var rng = random.new(seed)
  var points: List<Direction> = [anywhere(edit rng)]
  for _ in 0..rng.between(2, 200) {
    last = points[points.size - 1].unit_vector()
    step = anywhere(edit rng).unit_vector()
    is_long = rng.chance(0.1)
    scale = 10.0.powi(rng.between(if is_long { -7 } else { -12 }, 0))
    points.push(along(step * scale + if is_long { -last } else { last }))
  }

  check_edges([points], edit rng)
}

// On a face of the cube, the midpoint of two points of the grid can be exactly on their edge.
test "the boxes hold where a point is exactly in the middle of an edge" (seed: Int) {
  var rng = random.new(seed)
  (x, y) = (rng.between(0, cube_radius / 2), rng.between(-cube_radius / 2, 0))
  reach = 1 << rng.between(1, 38)
  steps = List.filled_by(40, _ => (rng.between(-reach, reach), rng.between(-reach, reach)))
  outline = Outline.of([steps.map(((u, v)) => toward(x + 2 * u, y + 2 * v, cube_radius))])
  tree = EdgeTree.of(outline)
  for position, Edge { start, end } in outline.edges {
    middle = toward((start.x + end.x) / 2, (start.y + end.y) / 2, cube_radius)
    expect outline.edges[position].passes_through(middle)
    expect is_let_through(tree, position, middle, middle)
    expect is_let_through(tree, position, anywhere(edit rng), middle)
  }
}
