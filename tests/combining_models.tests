// Intersections, unions and differences of generated regions, with no detail that's too fine.
import random { Rng }
import ../geometry/samples { along, anywhere, beside, star }
import ../globe { Direction, Region }
import ./helpers/promises {
  expect_results_relate_and_merge_back, expect_rebuilds, expect_results_relate, expect_sound,
  probes_around,
}
import ./helpers/tiles { Tile, all_tiles, perimeter_of, region_of, some_of, top_face }
import ./helpers/warps { Warp, warped_region }

fn expect_tiles(found: Region, tiles: [Tile], every_tile: [Tile]) {
  expect every_tile.all(tile => found.contains(tile.center()) == tiles.has(tile))
  expect (found.area() - tiles.sum(tile => tile.area())).abs() < 1e-10
  expect (found.perimeter() - perimeter_of(tiles)).abs() < 1e-10
  expect (found.loops() is none) == (tiles.size == every_tile.size)
  expect_rebuilds(found)
}

test "tiles combine as their sets do" (seed: Int) {
  var rng = random.new(seed)
  tiles = all_tiles(edit rng)
  (first, second) = (some_of(tiles, edit rng), some_of(tiles, edit rng))
  (a, b) = (region_of(first, edit rng), region_of(second, edit rng))
  expect_tiles(a.intersection(b), first.filter(tile => second.has(tile)), tiles)
  expect_tiles(a.difference(b), first.filter(tile => not second.has(tile)), tiles)
  expect_tiles(a.union(b), tiles.filter(tile => first.has(tile) or second.has(tile)), tiles)
  expect_results_relate_and_merge_back(a, b)
}

// A seam or a sliver would show in the perimeter, and a speck in the relation.
fn expect_warped_tiles(found: Region, tiles: [Tile], warp: Warp, edit rng: Rng) {
  expected = warped_region(tiles, warp, 0.0, edit rng)
  expect found.relation_to(expected) == :equal
  expect (found.perimeter() - expected.perimeter()).abs() < 2e-9
}

fn expect_combine_as_sets(tiles: [Tile], warp: Warp, error: F64, edit rng: Rng) {
  sets = List.filled_by(4, _ => some_of(tiles, edit rng))
  regions = sets.map(set => warped_region(set, warp, error, edit rng))
  expect_results_relate_and_merge_back(regions[0], regions[1])

  in_any = tiles.filter(tile => sets.any(set => set.has(tile)))
  expect_warped_tiles(Region.union_of(regions), in_any, warp, edit rng)

  chained = regions[0].union(regions[1]).difference(regions[2]).intersection(regions[3])
  left = sets[3].filter(tile => (sets[0].has(tile) or sets[1].has(tile)) and not sets[2].has(tile))
  expect_warped_tiles(chained, left, warp, edit rng)
}

test "turned and rounded tiles, and their results, combine as their sets do" (seed: Int) {
  var rng = random.new(seed)
  warp = Warp { center: anywhere(edit rng), width: 1.0, height: 1.0 }
  expect_combine_as_sets(all_tiles(edit rng), warp, [0.0, 5e-13][rng.below(2)], edit rng)
}

test "small tiles combine as their sets do, with errors of much of the tolerance" (seed: Int) {
  var rng = random.new(seed)
  size = 10.0.powi(rng.between(-8, -1))
  warp = Warp { center: anywhere(edit rng), width: size, height: size }
  on_top = top_face(all_tiles(edit rng))
  expect_combine_as_sets(on_top, warp, [0.0, 1e-12][rng.below(2)], edit rng)
}

fn stars(count: Size, edit rng: Rng) -> List<Region> {
  (center, size) = (anywhere(edit rng), 10.0.powi(rng.between(-4, 1)))
  List.filled_by(count, _ => {
    own_center = along(center.unit_vector() + anywhere(edit rng).unit_vector() * size)
    drawn = Region.from_loop(star(own_center, size, rng.between(4, 12), edit rng))
    if rng.chance(0.2) { drawn.complement() } else { drawn }
  })
}

test "stars and their complements combine soundly, and agree with their relations" (seed: Int) {
  var rng = random.new(seed)
  regions = stars(2, edit rng)
  expect_sound(regions[0], regions[1])
  expect_results_relate_and_merge_back(regions[0], regions[1])
}

test "a list's union has what any of its regions has, in whatever order they come" (seed: Int) {
  var rng = random.new(seed)
  var regions = stars(rng.between(0, 7), edit rng)
  found = Region.union_of(regions)
  for point in probes_around(regions) {
    expect found.contains(point) == regions.any(region => region.contains(point))
  }

  rng.shuffle(edit regions)
  expect Region.union_of(regions).loops() == found.loops()
}

// One area, as petals around a hub. They may be joined there in any way, start at any petal, and be
// given as the complement of what's around them.
fn flower(petals: [List<Direction>], edit rng: Rng) -> Region {
  var loops = List<List<Direction>>()
  first = if rng.chance(0.7) { 0 } else { rng.below(petals.size) }
  for petal in petals[first..] + petals[..first] {
    if rng.chance(0.5) and edit loops.last() is some(last) {
      last.extend(petal)
    } else {
      loops.push(petal)
    }
  }

  is_turned = rng.chance(0.3)
  drawn = Region.from_loops(
    if is_turned { loops.map(points => points.reversed()) } else { loops }
  ) catch e {
    panic("{e}")
  }

  if is_turned { drawn.complement() } else { drawn }
}

test "a list that has one area in several forms has the same union in any order" (seed: Int) {
  var rng = random.new(seed)
  hub = anywhere(edit rng)
  rim = star(hub, 0.3, 2 * rng.between(2, 5), edit rng)
  petals = rim.chunks(2).map(ends => [hub][..] + ends)
  var regions = List.filled_by(rng.between(2, 4), _ => flower(petals, edit rng))
  regions.append(stars(rng.below(3), edit rng))

  found = Region.union_of(regions)
  for _ in 0..3 {
    rng.shuffle(edit regions)
    expect Region.union_of(regions).loops() == found.loops()
  }
}

test "needle-thin tiles agree with their relations, with errors near the tolerance" (seed: Int) {
  var rng = random.new(seed)
  (width, height) = (10.0.powi(rng.between(-8, -1)), 10.0.powi(rng.between(-8, -1)))
  warp = Warp { center: anywhere(edit rng), width, height }
  on_top = top_face(all_tiles(edit rng))
  regions =
    List.filled_by(2, _ => warped_region(some_of(on_top, edit rng), warp, 4.4e-12, edit rng))
  expect_results_relate_and_merge_back(regions[0], regions[1])
}

// Their edges cross at all angles, and often at a vertex or where others cross.
test "tiles from different tilings, and their results, agree with their relations" (seed: Int) {
  var rng = random.new(seed)
  regions = List.filled_by(3, _ => region_of(some_of(all_tiles(edit rng), edit rng), edit rng))
  (a, b, c) = (regions[0], regions[1], regions[2])
  expect_results_relate_and_merge_back(a, b)
  expect_results_relate_and_merge_back(a.difference(b), c)
  expect a.union(b).intersection(c).relation_to(a.intersection(c).union(b.intersection(c)))
    == :equal
  expect Region.union_of(regions).relation_to(c.union(b).union(a)) == :equal
}

test "results agree with relations where edges of up to 170 degrees all but coincide" (seed: Int) {
  var rng = random.new(seed)
  (start, end) = (anywhere(edit rng), anywhere(edit rng))

  // A long edge bulges. With these errors, a vertex may then miss it by just over the tolerance.
  missing = [4e-12, 1e-8]
  error = ([0.0, 2.5e-12, 1e-6][..] + missing[..])[rng.below(5)]
  regions = List.filled_by(2, _ => {
    stops = [0.05 * F64(rng.below(3)), 2.96 - 0.05 * F64(rng.below(3))]
    sign = if rng.chance(0.5) { 1.0 } else { -1.0 }
    side = stops.map(angle => beside(start, end, angle, error * F64(rng.between(-1, 1))))
    corners = side[..] + [beside(start, end, 1.0 + rng.float(), sign * (0.1 + rng.float()))]
    Region.from_loop(if sign > 0.0 { corners } else { corners.reversed() })
  })

  expect_sound(regions[0], regions[1])
  if missing.has(error) {
    expect_results_relate(regions[0], regions[1])
  } else {
    expect_results_relate_and_merge_back(regions[0], regions[1])
  }
}

// Neither has fine detail of its own. One is sometimes two triangles that touch at a corner.
test "results agree with relations where borders miss or cross by any amount" (seed: Int) {
  var rng = random.new(seed)
  (start, end, size) = (anywhere(edit rng), anywhere(edit rng), 10.0.powi(rng.between(-7, -4)))
  error = [5e-12, 1e-11, 2e-11, 5e-11, 1e-10, 1e-9][rng.below(6)]
  for _ in 0..10 {
    regions = List.filled_by(2, _ => {
      grid = List.filled_by(9, i => {
        beside(
          start,
          end,
          size * F64(i / 3) + error * rng.float(),
          size * F64(i % 3) + error * rng.float(),
        )
      })

      shapes: List<List<List<Size>>> = [
        [[0, 6, 2]],
        [[0, 8, 1]],
        [[3, 7, 5]],
        [[1, 6, 7]],
        [[4, 0, 3], [4, 8, 5]],
        [[4, 6, 7], [4, 2, 0]],
      ]
      loops = shapes[rng.below(6)].map(corners => corners.map(i => grid[i]))
      Region.from_loops(loops) catch e { panic("{e}") }
    })

    expect_results_relate(regions[0], regions[1])
  }
}
