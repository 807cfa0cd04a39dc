// Relations where borders miss each other by about the tolerance, at fine detail and beside very
// long edges. More than one relation may then be right, but none that a point contradicts, if that
// point is clear of both borders by 1e-10 radians.
import math { tau }
import random
import ../geometry/samples { along, anywhere, at, beside, star }
import ../globe { Direction, Region, Relation }
import ./helpers/rough_borders { divided, edges_of, edges_within, shaken }

type Loops = List<List<Direction>>

// The relation of two regions that aren't empty, given what's inside one or both of them.
table relation_of(has_shared: Bool, has_own: Bool, other_has_own: Bool) -> Relation? {
  true  | true  | true  => :overlapping
  true  | true  | false => :contains
  true  | false | true  => :within
  true  | false | false => :equal
  false | true  | true  => :apart
  _     | _     | _     => none
}

fn expect_consistent(first: Loops, second: Loops) {
  a = Region.from_loops(first) catch _ { return }
  b = Region.from_loops(second) catch _ { return }
  for own in [a, a.complement()] {
    for other in [b, b.complement()] {
      has_shared = own.relation_to(other) != :apart
      has_own = own.relation_to(other.complement()) != :apart
      other_has_own = own.complement().relation_to(other) != :apart
      expect relation_of(has_shared, has_own, other_has_own) == own.relation_to(other)
      expect relation_of(has_shared, other_has_own, has_own) == other.relation_to(own)
      if not has_shared { expect_no_shared_point(own, other, edges_of(first + second)) }
    }
  }
}

fn expect_no_shared_point(a: Region, b: Region, edges: [(Direction, Direction)]) {
  for (start, end) in edges {
    for fraction in [0.0, 0.1, 0.5, 0.9, 1.0] {
      for offset in [-1.1e-10, 1.1e-10] {
        point = beside(start, end, fraction * start.angle_to(end), offset)
        if a.contains(point) and b.contains(point) { expect edges_within(1e-10, point, edges) > 0 }
      }
    }
  }
}

test "no clear point contradicts a relation between tangled near misses" (seed: Int) {
  var rng = random.new(seed)
  for _ in 0..100 {
    (start, end) = (anywhere(edit rng), anywhere(edit rng))
    sizes = [4e-12, 1e-11, 3e-11, 1e-10, 4e-10, 1e-8, 0.5]
    (length, width) = (sizes[rng.below(7)], sizes[rng.below(7)])
    grid = List.filled_by(9, i => beside(start, end, length * F64(i / 3), width * F64(i % 3)))
    first = shaken(rng.sample(grid, rng.between(3, 5)), edit rng)
    second = shaken(rng.sample(grid, rng.between(3, 5)), edit rng)
    expect_consistent([first], [second])
  }
}

// The island gives both regions some area, so that losing the rest would change their relation.
test "no clear point contradicts a relation between rough copies or thin rings" (seed: Int) {
  var rng = random.new(seed)
  for _ in 0..20 {
    (center, size) = (anywhere(edit rng), [1e-11, 1e-10, 5e-10, 1e-6, 1.0][rng.below(5)])
    corners = star(center, size, rng.between(4, 7), edit rng)
    island = star(center.opposite(), 0.1, 4, edit rng)
    regions = List.filled_by(2, _ => {
      shore = shaken(divided(corners, edit rng), edit rng)
      inset = [3e-12, 1e-11, 3e-11, 2e-10][rng.below(4)] / size
      lake = shore.map(point => along(point.unit_vector() + center.unit_vector() * inset))
      var loops: Loops = [shore]
      if rng.chance(0.4) { loops.push(lake.reversed()) }
      if rng.chance(0.7) { loops.push(island) }
      loops
    })

    expect_consistent(regions[0], regions[1])
  }
}

test "no clear point contradicts a relation where edges are shorter than the tolerance" (
  seed: Int,
) {
  var rng = random.new(seed)
  (start, end) = (anywhere(edit rng), anywhere(edit rng))
  circles = [0.0, rng.float()].map(phase => List.filled_by(100, i => {
    turn = tau * (F64(i) + phase) / 100.0
    beside(start, end, 1.3e-10 * turn.cos(), 1.3e-10 * turn.sin())
  }))

  expect_consistent([circles[0]], [circles[1]])
}

// Such edges can be far apart in the middle, though their ends are together.
test "no clear point contradicts a relation where an edge's ends are nearly opposite" (seed: Int) {
  var rng = random.new(seed)
  for _ in 0..20 {
    (start, end) = (anywhere(edit rng), anywhere(edit rng))
    length = tau / 2.0 - 0.15 * 10.0.powi(rng.between(-8, 0))
    corners = [start, beside(start, end, length, 0.0), beside(start, end, 1.5, 0.5)]
    expect_consistent([shaken(corners, edit rng)], [shaken(divided(corners, edit rng), edit rng)])
  }
}

// This would take minutes if each vertex were set beside each pair of edges.
test "specks with hundreds of vertices in a crowd are still compared" {
  (start, end) = (at(50.0, -47.0), Direction.north_pole())
  combs = [0.0, 1e-12].map(
    shift => Region.from_loop(
      List.filled_by(400, i => {
        (row, column) = (i / 20, if i / 20 % 2 == 0 { i % 20 } else { 19 - i % 20 })
        beside(start, end, shift + 1.5e-12 * F64(row), 1.5e-12 * F64(column))
      }) + [beside(start, end, 4e-11, -1e-11), beside(start, end, -1e-11, -1e-11)]
    )
  )

  expect combs[0].relation_to(combs[0]) == :equal
  expect combs[0].relation_to(combs[1]) == :overlapping
}

// Whether each vertex of one loop is near the other loop, and clear of its own other edges.
fn follows(own: List<Direction>, other: List<Direction>) -> Bool {
  (own_edges, other_edges) = (edges_of([own]), edges_of([other]))
  own.all(
    point => edges_within(0.95e-11, point, other_edges) > 0
      and edges_within(1e-10, point, own_edges) == 2
  )
}

// Matching corners may be too far apart to be near each other, and only be near each other's edges.
test "copies of a loop are equal if each one's vertices are all near the other" (seed: Int) {
  var rng = random.new(seed)
  for _ in 0..50 {
    corners = star(anywhere(edit rng), 10.0.powi(rng.between(-9, 0)), rng.between(3, 9), edit rng)
    var moved = copy corners
    moved[0] =
      along(corners[0].unit_vector() + anywhere(edit rng).unit_vector() * (2e-11 * rng.float()))
    (first, second) = (divided(corners, edit rng), divided(moved, edit rng))
    if follows(first, second) and follows(second, first) {
      (a, b) = (Region.from_loop(first), Region.from_loop(second))
      expect a.relation_to(b) == :equal

      // So one leaves no gap beside the other's complement.
      expect a.union(b.complement()).loops() is none
    }
  }
}
