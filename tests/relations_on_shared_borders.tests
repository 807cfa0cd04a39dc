// Relations between regions whose borders are shared only to within the tolerance. Each pair has
// one right relation, unlike most of those in relations_at_limits.tests.
import random { Rng }
import ../geometry/samples { anywhere, at, box, toward }
import ../globe { Direction, Region }
import ./helpers/regions { region, zone, zone_a }
import ./helpers/tiles { Tile, all_tiles, relation_of_sets, some_of, top_face }
import ./helpers/warps { Warp, warped_region }

test "zones that meet along part of any meridian are apart" {
  meridian = F64(each(-42..318))
  a = zone(40.0, meridian - 10.0, 60.0, meridian)
  neighbor = zone(45.0, meridian, each(55.0, 70.0), meridian + 10.0)
  expect a.relation_to(neighbor) == :apart and neighbor.relation_to(a) == :apart
  expect a.complement().relation_to(neighbor) == :contains
}

test "a subzone can lie against its zone's meridian" {
  (a, subzone) = (zone_a(), zone(45.0, -47.0, 55.0, -42.0))
  expect a.relation_to(subzone) == :contains and subzone.relation_to(a) == :within
  expect subzone.relation_to(a.complement()) == :apart
}

test "more vertices along an edge leave a zone equal, and are kept" {
  corners = box(40.0, -52.0, 60.0, -42.0)
  points = corners[..2] + [at(45.0, -42.0), at(55.0, -42.0)] + corners[2..]
  detailed = Region.from_loop(points)
  expect Region.from_loop(corners).relation_to(detailed) == :equal
  expect detailed.loops() is some([saved]) and saved == points
}

test "a triangle can be split partway along a slanted edge" {
  (a, b, c, middle) = (toward(11, 1, 2), toward(1, 13, 3), toward(2, 3, 17), toward(3, 16, 20))
  (first, second) = (Region.from_loop([a, b, middle]), Region.from_loop([a, middle, c]))
  whole = Region.from_loop([a, b, c])
  expect whole.relation_to(first) == :contains and whole.relation_to(second) == :contains
  expect first.relation_to(second) == :apart
}

test "a neighbor that reaches a millimeter into a zone overlaps it" {
  neighbor = zone(45.0, -42.00000002, 55.0, -32.0)
  expect zone_a().relation_to(neighbor) == :overlapping
}

test "a speck that's smaller than the tolerance still has area" {
  speck = Region.from_loop([at(50.0, -47.0), at(50.0, -46.9999999998), at(50.0000000001, -47.0)])
  expect speck.relation_to(zone_a()) == :within
  expect speck.relation_to(speck) == :equal and speck.relation_to(speck.complement()) == :apart
}

test "zones overlap if they share a speck that's smaller than the tolerance" {
  speck: List<Direction> = [at(50.0, -47.0), at(50.0, -46.9999999998), at(50.0000000001, -47.0)]
  zones = [0.0, 20.0].map(west => Region.from_loops([box(0.0, west, 10.0, west + 10.0), speck]))
  expect zones[0].relation_to(zones[1]) == :overlapping
}

test "an island that fills part of a lake is apart from the shore" {
  moat =
    Region.from_loops([box(30.0, -60.0, 70.0, -30.0), box(40.0, -52.0, 60.0, -42.0).reversed()])
  island = zone(45.0, -52.0, 55.0, -42.0)
  expect moat.relation_to(island) == :apart and moat.complement().relation_to(island) == :contains
}

// The corner is 8.7e-12 radians from each of two edges, and so it's 1.2e-11 from their vertex.
test "zones are apart though their corners are each near two of the other's edges" {
  shift = each(5e-10, -5e-10)
  square = zone(-10.0, 10.0, 0.0, 20.0)
  expect square.relation_to(zone(shift, 20.0 + each(shift, -shift), 10.0, 30.0)) == :apart
}

test "a neighbor is apart though its vertex is near both sides of a sharp corner" {
  meridian = F64(each(-45..-40))
  needle = Region.from_loop([at(40.0, meridian), at(60.0, meridian), at(60.0, meridian - 1e-6)])
  near_tip = at(40.0 + 10.0.powi(each(-8..0)), meridian)
  var corners: List<Direction> = [at(50.0, -30.0), at(55.0, meridian), near_tip]
  if each(true, false) { corners.push(at(each(30.0, 40.0), meridian)) }
  expect needle.relation_to(Region.from_loop(corners)) == :apart
}

test "zones can meet along an edge of 170 degrees" {
  (meridian, reach) = (F64(each(0..30)), each(85.0, 84.0, 1.0))
  neighbor = zone(-reach, meridian, reach, meridian + 10.0)
  expect zone(-85.0, meridian - 10.0, 85.0, meridian + 1e-10).relation_to(neighbor) == :apart
}

test "a longer edge or fine detail elsewhere doesn't spoil a shared border" {
  long_side = [at(89.0, -60.0), at(-89.0, -60.0)]
  east = [at(40.0, -42.0), at(45.0, -42.0), at(55.0, -42.0), at(60.0, -42.0)]
  plain = Region.from_loop(long_side[..] + [east[0], east[3]])
  expect plain.relation_to(Region.from_loop(long_side[..] + east[..])) == :equal

  neighbor = Region.from_loop([east[2], east[1], at(50.0, -32.0), at(50.0000000001, -32.0)])
  expect plain.relation_to(neighbor) == :apart
}

test "a speck that's beside a border keeps its exact relation" {
  a = zone_a()
  speck = zone(50.0, -42.0000000004, 50.0000000002, -42.0000000002)
  expect speck.relation_to(a) == :within and speck.relation_to(a.complement()) == :apart
}

// The walk's guess decides this, where the exact relation is `:overlapping`.
test "a sliver that's all hairline doesn't overlap a zone whose border it straddles" {
  sliver = region([(50.0, -42.0000000005), (53.0, -41.9999999998), (50.0, -42.0000000006)])
  expect sliver.relation_to(zone_a()) == :within
  expect sliver.relation_to(zone_a().complement()) == :apart
}

// The walk guesses that this one is inside the zone, where it has no area.
test "a sliver that's all hairline doesn't vanish beside a zone" {
  sliver = region([(51.0, -41.9999999999), (49.0, -41.9999999995), (51.0, -41.9999999996)])
  expect sliver.relation_to(zone_a()) == :apart
  expect sliver.relation_to(zone_a().complement()) == :within
}

test "a shared border doesn't hide an overlap or a gap that's just over the tolerance" {
  a = zone_a()
  dent = [at(45.0, -42.0), at(50.0, -42.0000000012), at(55.0, -42.0)]
  expect a.relation_to(Region.from_loop(dent.reversed() + [at(50.0, -32.0)])) == :overlapping

  corners = box(40.0, -52.0, 60.0, -42.0)
  expect a.relation_to(Region.from_loop(corners[..2] + dent[..] + corners[2..])) == :contains
}

fn expect_relate_as_sets(every_tile: [Tile], tiles: [Tile], warp: Warp, error: F64, edit rng: Rng) {
  first = some_of(tiles, edit rng)
  others = tiles.filter(tile => not first.has(tile))
  var second = some_of(if rng.chance(0.5) { first } else { others }, edit rng)
  if rng.chance(0.3) { second.push_unique(tiles[rng.below(tiles.size)]) }

  rest = every_tile.filter(tile => not first.has(tile))
  a = warped_region(first, warp, error, edit rng)
  b = warped_region(second, warp, error, edit rng)
  expect a.relation_to(b) == relation_of_sets(first, second)
  expect b.relation_to(a) == relation_of_sets(second, first)
  expect a.complement().relation_to(b) == relation_of_sets(rest, second)
  expect b.relation_to(a.complement()) == relation_of_sets(second, rest)
}

// The middle of a long edge moves several times as far as its ends, so they can't move much.
test "tiles relate as their sets do, however they're turned and rounded" (seed: Int) {
  var rng = random.new(seed)
  tiles = all_tiles(edit rng)
  warp = Warp { center: anywhere(edit rng), width: 1.0, height: 1.0 }
  expect_relate_as_sets(tiles, tiles, warp, [0.0, 1e-12][rng.below(2)], edit rng)
}

test "small or needle-thin tiles relate as their sets do, with errors near the tolerance" (
  seed: Int,
) {
  var rng = random.new(seed)
  tiles = all_tiles(edit rng)
  on_top = top_face(tiles)
  for _ in 0..5 {
    (width, height) = (10.0.powi(rng.between(-8, -1)), 10.0.powi(rng.between(-8, -1)))
    warp = Warp { center: anywhere(edit rng), width, height }
    expect_relate_as_sets(tiles, on_top, warp, [0.0, 4.4e-12][rng.below(2)], edit rng)
  }
}

test "a corner is on a border just when it's within 1e-11 radians of it" (seed: Int) {
  var rng = random.new(seed)
  warp = Warp { center: anywhere(edit rng), width: 1.0, height: 1.0 }

  // The triangle's top edge is up to 90 degrees long, and may have a vertex in its middle.
  size = 10.0.powi(rng.between(-9, 0))
  below = [warp.apply(-size, 0.0, 1.0), warp.apply(0.0, -size, 1.0), warp.apply(size, 0.0, 1.0)]
  above = [warp.apply(size * rng.float(), size, 1.0), warp.apply(-size, size, 1.0)]
  for depth in [0.9e-11, 1.1e-11, 1.3e-11, 1.55e-11] {
    wedge = Region.from_loop([warp.apply(0.0, -depth, 1.0), above[0], above[1]])
    found = wedge.relation_to(Region.from_loop(below))
    expect found == if depth < 1e-11 { :apart } else { :overlapping }

    // The wedge's farther side is at 45 degrees. Its tip is a hairline while that vertex is near
    // it.
    with_middle = wedge.relation_to(Region.from_loop(below[..] + [warp.center]))
    expect with_middle == if depth < 1e-11 * 2.0.sqrt() { :apart } else { :overlapping }
  }
}
