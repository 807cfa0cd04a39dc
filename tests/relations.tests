import random { Rng }
import ../geometry/samples { at, box, lattice, random_loops, ring, toward }
import ../globe { Direction, Region, Relation }
import ./helpers/tiles { all_tiles, region_of, relation_of_sets, some_of }

fn relation(first: [Direction], second: [Direction]) -> Relation {
  Region.from_loop(first).relation_to(Region.from_loop(second))
}

test "regions are apart, overlapping, nested or equal" {
  square = box(0.0, 0.0, 10.0, 10.0)
  expect relation(square, box(20.0, 20.0, 30.0, 30.0)) == :apart
  expect relation(square, box(5.0, 5.0, 15.0, 15.0)) == :overlapping
  expect relation(square, box(2.0, 2.0, 8.0, 8.0)) == :contains
  expect relation(square, ring(-1.0, 9)) == :within
  expect relation(ring(0.0, 3), ring(0.0, 7)) == :equal
}

test "a shared border or corner isn't an overlap" {
  square = box(0.0, 20.0, 10.0, 30.0)
  expect relation(square, box(0.0, 30.0, 10.0, 40.0)) == :apart
  expect relation(square, box(10.0, 30.0, 20.0, 40.0)) == :apart
  expect relation(square, box(-10.0, 22.0, 0.0, 28.0)) == :apart
  expect relation(square, box(0.0, 22.0, 5.0, 28.0)) == :contains
  expect relation(square, square.reversed()) == :apart
}

test "neighbors share a border though one counts longitude from -180 and the other from 0" {
  meridian = 360.0 * F64(each(20_001..20_017)) / 32_768.0
  west = box(10.0, meridian - 1.0, 20.0, meridian)
  east = box(10.0, meridian - 360.0, 20.0, meridian - 359.0)
  expect relation(west, east) == :apart
  expect (west[1], west[2]) == (east[0], east[3])
}

// Only the diamond's east and west corners are on the other border, and it starts at neither.
test "borders can cross where a vertex of either is in the middle of the other's edge" {
  diamond = [at(-5.0, 30.0), at(0.0, 35.0), at(5.0, 30.0), at(0.0, 25.0)]
  north = ring(0.0, each(3, 5))
  expect relation(diamond, north) == :overlapping and relation(north, diamond) == :overlapping
}

// `shift` is in steps of the grid, which are about 5e-13 radians.
fn region_on_plane(loops: [List<(Int, Int)>], shift: Int = 0) -> Region {
  unit = 720_720 * 3_000_000 / 8
  Region.from_loops(loops.map(corners => {
    corners.map(((x, y)) => toward(x * unit + shift, y * unit + 2 * shift, 8 * unit))
  }))
}

// Both trace the same border, which has six edges at (0, 0). One goes straight through that point
// along the x axis, and the other along the y axis.
test "edges can cross at a junction without the regions overlapping" {
  (shore, lake) = ([(-2, 0), (2, 0), (3, 3), (-2, 3)], [(0, 0), (0, 2), (2, 2)])
  along_x = region_on_plane([shore, lake, [(0, 0), (-2, -2), (0, -2)]], shift: each(0, 5, -5))
  along_y = region_on_plane([
    [(0, -2), (0, 2), (2, 2), (0, 0), (2, 0), (3, 3), (-2, 3), (-2, 0), (0, 0), (-2, -2)],
  ])

  expect along_x.relation_to(along_y) == :equal and along_y.relation_to(along_x) == :equal
  expect along_x.relation_to(along_y.complement()) == :apart
}

test "regions can overlap though their borders never meet" {
  expect relation(ring(-10.0, 8), ring(10.0, 8).reversed()) == :overlapping
}

test "a region in another's hole is apart from it" {
  moat = Region.from_loops([ring(60.0, 8), ring(70.0, 8).reversed()])
  expect moat.relation_to(Region.from_loop(ring(each(70.0, 80.0), 8))) == :apart
  expect moat.relation_to(Region.from_loop(ring(65.0, 8))) == :overlapping
  expect moat.relation_to(Region.from_loop(ring(60.0, 8))) == :within
}

test "the empty region is apart from other regions, and the whole sphere contains them" {
  (nothing, everything) = (Region.empty(), Region.whole_sphere())
  north = Region.from_loop(ring(0.0, 4))
  expect nothing.relation_to(nothing) == :equal and everything.relation_to(everything) == :equal
  expect nothing.relation_to(north) == :apart and everything.relation_to(nothing) == :apart
  expect everything.relation_to(north) == :contains and north.relation_to(everything) == :within
}

test "regions made of tiles relate as their sets of tiles do" (seed: Int) {
  var rng = random.new(seed)
  every_tile = all_tiles(edit rng)
  first = some_of(every_tile, edit rng)
  rest = every_tile.filter(tile => not first.has(tile))

  // Unrelated sets nearly always overlap, so these start from the first set or from the rest. A
  // stray tile is then the least that changes the answer.
  var second = some_of([every_tile, first, rest][rng.below(3)], edit rng)
  if rng.chance(0.3) { second.push_unique(every_tile[rng.below(every_tile.size)]) }

  (a, b) = (region_of(first, edit rng), region_of(second, edit rng))
  expect a.relation_to(b) == relation_of_sets(first, second)
  expect b.relation_to(a) == relation_of_sets(second, first)
  expect a.complement().relation_to(b) == relation_of_sets(rest, second)
  expect b.relation_to(a.complement()) == relation_of_sets(second, rest)

  // Shared borders run through these points, at vertices and in the middle of edges.
  on_borders = Set.of(first.flat_map(tile => tile.corners() + tile.midpoints())).keys()
  expect_points_fit(a, b, on_borders)
}

// Eight tiles meet at the hub, so these borders pass through it up to four times, often straight.
test "a relation doesn't depend on how the borders are traced through a junction" (seed: Int) {
  var rng = random.new(seed)
  every_tile = all_tiles(edit rng)
  around = every_tile.flat_map(tile => [(tile.b, tile), (tile.c, tile)]).group_by(((hub, _)) => hub)
  fans = around.values().filter(fan => fan.size == 8)
  fan = fans[rng.below(fans.size)].map(((_, tile)) => tile)

  for _ in 0..20 {
    first = fan.filter(_ => rng.chance(0.5))
    second = fan.filter(tile => first.has(tile) != rng.chance(0.15))
    rest = every_tile.filter(tile => not second.has(tile))

    (a, b) = (region_of(first, edit rng), region_of(second, edit rng))
    expect a.relation_to(b) == relation_of_sets(first, second)
    expect a.relation_to(b.complement()) == relation_of_sets(first, rest)
  }
}

// Whether a point's membership of two regions is possible, given their relation.
table allows(relation: Relation, in_first: Bool, in_second: Bool) -> Bool {
  :apart              | true  | true  => false
  :within or :equal   | true  | false => false
  :contains or :equal | false | true  => false
  _                   | _     | _     => true
}

fn expect_points_fit(a: Region, b: Region, points: [Direction]) {
  found = Set.of(points.map(point => (a.contains(point), b.contains(point))))
  for (in_a, in_b) in found {
    expect allows(a.relation_to(b), in_a, in_b)
    expect allows(b.relation_to(a), in_b, in_a)
    expect allows(a.relation_to(b.complement()), in_a, not in_b)
    expect allows(a.complement().relation_to(b), not in_a, in_b)
    expect allows(a.complement().relation_to(b.complement()), not in_a, not in_b)
  }
}

test "a point on a shared border is in just one neighbor, and in whatever holds that one" {
  (west, east) = (box(0.0, 0.0, 45.0, 45.0), box(0.0, 45.0, 45.0, 90.0))
  both = Region.from_loop([west[0], east[1], east[2], east[3], west[3]])
  (a, b) = (Region.from_loop(west), Region.from_loop(east))
  expect a.relation_to(b) == :apart and a.relation_to(both) == :within
  expect both.relation_to(b) == :contains

  for point in lattice(3) {
    expect Int(a.contains(point)) + Int(b.contains(point)) == Int(both.contains(point))
  }
}

fn random_region(corners: [Direction], edit rng: Rng) -> Region {
  loop {
    region = Region.from_loops(random_loops(edit rng, corners)) catch _ { continue }
    return region
  }
}

// With so few corners to choose from, the borders often touch and share stretches.
test "no point contradicts a relation, even if it's exactly on both borders" (seed: Int) {
  var rng = random.new(seed)
  corners = rng.sample(lattice(1), 8)
  expect_points_fit(random_region(corners, edit rng), random_region(corners, edit rng), lattice(2))
}

// The proof of this needs there to be no near miss anywhere.
test "a near miss in one place lets no point contradict a relation in another" (seed: Int) {
  var rng = random.new(seed)
  northern = lattice(2).filter(point => point.latitude() > 0.0)
  corners = rng.sample(northern, 6)
  islands = [box(-60.0, -52.0, -40.0, -42.0), box(-55.0, -42.0, -45.0, -32.0)]
  var regions = List<Region>()
  while regions.size < 2 {
    loops = random_loops(edit rng, corners) + [islands[regions.size]]
    regions.push(Region.from_loops(loops) catch _ { continue })
  }

  expect_points_fit(regions[0], regions[1], northern)
}
