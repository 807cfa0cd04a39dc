import random
import ../geometry/samples { box, ring }
import ../globe { Direction, Region, Relation }
import ./tiles { Tile, all_tiles, region_of, some_of }

fn relation(first: [Direction], second: [Direction]) -> Relation {
  Region.from_loop(first).relation_to(Region.from_loop(second))
}

test "regions are apart, overlapping, nested or equal" {
  square = box(0.0, 0.0, 10.0, 10.0)
  expect relation(square, box(20.0, 20.0, 30.0, 30.0)) == :apart
  expect relation(square, box(5.0, 5.0, 15.0, 15.0)) == :overlapping
  expect relation(square, box(2.0, 2.0, 8.0, 8.0)) == :contains
  expect relation(square, ring(-1.0, 9)) == :within
  expect relation(ring(0.0, 3), ring(0.0, 7)) == :equal
}

test "a shared border or corner isn't an overlap" {
  square = box(0.0, 20.0, 10.0, 30.0)
  expect relation(square, box(0.0, 30.0, 10.0, 40.0)) == :apart
  expect relation(square, box(10.0, 30.0, 20.0, 40.0)) == :apart
  expect relation(square, box(-10.0, 22.0, 0.0, 28.0)) == :apart
  expect relation(square, box(0.0, 22.0, 5.0, 28.0)) == :contains
  expect relation(square, square.reversed()) == :apart
}

test "regions can overlap though their borders never meet" {
  expect relation(ring(-10.0, 8), ring(10.0, 8).reversed()) == :overlapping
}

test "a region in another's hole is apart from it" {
  moat = Region.from_loops([ring(60.0, 8), ring(70.0, 8).reversed()])
  expect moat.relation_to(Region.from_loop(ring(each(70.0, 80.0), 8))) == :apart
  expect moat.relation_to(Region.from_loop(ring(65.0, 8))) == :overlapping
  expect moat.relation_to(Region.from_loop(ring(60.0, 8))) == :within
}

test "the empty region and the whole sphere" {
  (nothing, everything) = (Region.empty(), Region.whole_sphere())
  north = Region.from_loop(ring(0.0, 4))
  expect nothing.relation_to(nothing) == :equal and everything.relation_to(everything) == :equal
  expect nothing.relation_to(north) == :apart and everything.relation_to(nothing) == :apart
  expect everything.relation_to(north) == :contains and north.relation_to(everything) == :within
}

fn relation_of_sets(first: [Tile], second: [Tile]) -> Relation {
  in_both = first.count(tile => second.has(tile))
  if in_both == first.size and in_both == second.size { return :equal }
  if in_both == 0 { return :apart }
  if in_both == second.size { return :contains }
  if in_both == first.size { :within } else { :overlapping }
}

test "regions made of tiles relate as their sets of tiles do" (seed: Int) {
  var rng = random.new(seed)
  every_tile = all_tiles(edit rng)
  first = some_of(every_tile, edit rng)
  rest = every_tile.filter(tile => not first.has(tile))

  // Unrelated sets nearly always overlap, so these start from the first set or from the rest. A
  // stray tile is then the least that changes the answer.
  var second = some_of([every_tile, first, rest][rng.below(3)], edit rng)
  if rng.chance(0.3) { second.push_unique(every_tile[rng.below(every_tile.size)]) }

  (a, b) = (region_of(first, edit rng), region_of(second, edit rng))
  expect a.relation_to(b) == relation_of_sets(first, second)
  expect b.relation_to(a) == relation_of_sets(second, first)
  expect a.complement().relation_to(b) == relation_of_sets(rest, second)
  expect b.relation_to(a.complement()) == relation_of_sets(second, rest)
}
