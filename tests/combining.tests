// Examples of intersections, unions and differences.
import math { pi }
import random
import ../geometry/samples { at, beside, box }
import ../globe { Direction, Region, Relation }
import ./helpers/promises { expect_results_relate_and_merge_back }
import ./helpers/regions {
  has_area, has_perimeter, is_empty, is_whole, loops_of, region, zone, zone_a,
}

test "overlapping zones are cut and merged where their borders cross" {
  (a, b) = (zone_a(), zone(50.0, -47.0, 65.0, -30.0))
  both = a.intersection(b)
  expect has_area(both, 0.0086288100)

  [corners] = loops_of(both) else panic("it's one loop")
  expect corners.size == 4 and corners.has(at(50.0, -47.0)) and corners.has(at(60.0, -42.0))
  for crossing in [at(50.2587251, -42.0), at(60.0944986, -47.0)] {
    expect corners.any(corner => corner.angle_to(crossing) < 1e-9)
  }

  expect has_area(a.union(b), 0.0715410379)
  expect has_perimeter(a.union(b), 1.3119608181)

  rest = a.difference(b)
  expect has_area(rest, 0.0302621085)
  expect rest.contains(at(45.0, -45.0)) and not rest.contains(at(55.0, -45.0))
  expect loops_of(rest.union(both)).size == 1 and rest.union(both).relation_to(a) == :equal
}

test "a strip that's taken from across a zone leaves two pieces" {
  strip = zone(48.0, -55.0, 52.0, -39.0)
  rest = zone_a().difference(strip)
  expect loops_of(rest).map(corners => corners.size) == [4, 4]
  expect has_area(rest, 0.0311111497) and has_perimeter(rest, 1.0027533608)
  expect rest.relation_to(zone_a()) == :within and rest.relation_to(strip) == :apart
}

test "regions that overlap all around the globe share a band, and cover the sphere" {
  north = region([(-10.0, 0.0), (-10.0, 120.0), (-10.0, -120.0)])
  south = region([(10.0, 0.0), (10.0, -120.0), (10.0, 120.0)])
  band = north.intersection(south)
  expect loops_of(band).size == 2
  expect Set.of(loops_of(band)) == Set.of(loops_of(north) + loops_of(south))
  expect has_area(band, 3.5059289189) and band.contains(at(0.0, 60.0))
  expect not band.contains(at(90.0, 0.0)) and not band.contains(at(-90.0, 0.0))

  expect is_whole(north.union(south))
  expect north.difference(south).relation_to(south.complement()) == :equal
}

test "two hemispheres combine into a quarter or three quarters of the sphere" {
  north = region([(0.0, 10.0), (0.0, 130.0), (0.0, -110.0)])
  east = region([(30.0, 0.0), (-90.0, 0.0), (30.0, 180.0)])
  either = north.union(east)
  for (found, area) in [
    (north.intersection(east), pi),
    (either, 3.0 * pi),
    (north.difference(east), pi),
  ] {
    expect has_area(found, area) and has_perimeter(found, 2.0 * pi)
  }

  expect either.contains(at(45.0, -90.0)) and either.contains(at(-45.0, 90.0))
  expect not either.contains(at(-45.0, -90.0))
}

test "regions combine around a pole and across the date line" {
  arctic = region([(70.0, 0.0), (70.0, 120.0), (70.0, -120.0)])
  strip = zone(60.0, 170.0, 85.0, -170.0)
  both = arctic.intersection(strip)
  expect has_area(both, 0.0043954763) and both.contains(at(82.0, 180.0))
  expect not both.contains(at(70.0, 180.0)) and not both.contains(Direction.north_pole())

  rest = arctic.difference(strip)
  expect has_area(rest, 0.1596693794) and rest.contains(Direction.north_pole())

  neither = arctic.complement().intersection(strip.complement())
  expect has_area(neither, 4.0 * pi - 0.2043675019)
}

test "a zone combines with itself, its complement, nothing and everything as a set does" {
  a = zone_a()
  expect is_whole(a.union(a.complement())) and is_empty(a.intersection(a.complement()))
  expect is_empty(a.difference(a))
  expect Region.whole_sphere().difference(a).relation_to(a.complement()) == :equal
  expect a.union(Region.empty()).relation_to(a) == :equal
}

test "a speck that's smaller than the tolerance is kept, or cut out" {
  corners = [at(50.0, -47.0), at(50.0, -46.9999999998), at(50.0000000001, -47.0)]
  (a, speck) = (zone_a(), Region.from_loop(corners))
  [kept] = loops_of(a.intersection(speck)) else panic("it's one loop")
  expect kept.size == 3 and Set.of(kept) == Set.of(corners)
  expect a.intersection(speck).area() < 1e-20
  expect loops_of(a.difference(speck)).size == 2 and a.difference(speck).relation_to(a) == :within
}

test "zones that touch at a corner stay a loop each" {
  either = zone(0.0, 0.0, 10.0, 10.0).union(zone(10.0, 10.0, 20.0, 20.0))
  expect loops_of(either).map(points => points.size) == [4, 4]
}

test "neighbors merge with no seam, along any meridian" {
  east = F64(each(0..360))
  a = zone(40.0, east - 52.0, 60.0, east - 42.0)
  neighbor = zone(45.0, east - 42.0, 55.0, east - 32.0)
  either = a.union(neighbor)
  expect is_empty(a.intersection(neighbor)) and a.difference(neighbor).relation_to(a) == :equal
  expect loops_of(either).size == 1
  expect has_area(either, 0.0584091415) and has_perimeter(either, 1.1423024410)
}

test "a neighbor that reaches in by a few centimeters shares a sliver" {
  expect 1.95e-9 <= zone_a().intersection(zone(45.0, -42.000001, 55.0, -32.0)).area() <= 1.96e-9
}

test "a cut along any meridian leaves no sliver" {
  east = F64(each(0..360))
  a = zone(40.0, east - 52.0, 60.0, east - 42.0)
  notched = a.difference(zone(45.0, east - 47.0, 55.0, east - 42.0))
  expect loops_of(notched).size == 1
  expect has_area(notched, 0.0291177839) and has_perimeter(notched, 1.0306850420)

  holed = a.difference(zone(45.0, east - 49.0, 55.0, east - 45.0))
  expect loops_of(holed).size == 2 and has_area(holed, 0.0310710683)

  touched = a.difference(region([(50.0, east - 42.0), (52.0, east - 47.0), (48.0, east - 47.0)]))
  expect loops_of(touched).size == 1
  expect has_area(touched, 0.0369336227) and has_perimeter(touched, 1.1208420937)
}

// A degree of longitude is 0.01745 radians on the equator, so these are 0.9e-11 and 1.1e-11.
test "a gap is closed just when it's within the tolerance" {
  west = zone(-1.0, 10.0, 1.0, 20.0)
  for (gap, loop_count) in [(5.2e-10, 1), (6.3e-10, 2)] {
    reach = each(0.5, 1.0, 2.0)
    expect loops_of(west.union(zone(-reach, 20.0 + gap, reach, 30.0))).size == loop_count
  }
}

test "neighbors merge along an edge of 170 degrees" {
  (meridian, reach) = (F64(each(0..30)), each(85.0, 84.0, 1.0))
  a = zone(-85.0, meridian - 10.0, 85.0, meridian + each(0.0, 4e-10, -4e-10))
  either = a.union(zone(-reach, meridian, reach, meridian + 10.0))
  expect loops_of(either).size == 1
    and not loops_of(either)[0].any(point => { point.latitude().abs() < reach - 1e-6 })
}

test "a needle loses its tip when a neighbor's vertex is near both of its sides" {
  meridian = F64(each(-45..-40))
  needle = region([(40.0, meridian), (60.0, meridian), (60.0, meridian - 1e-6)])
  either = needle.union(region([(50.0, -30.0), (55.0, meridian), (40.01, meridian)]))
  [corners] = loops_of(either) else panic("it's one loop")
  expect corners.has(at(40.01, meridian)) and not corners.has(at(40.0, meridian))
  expect needle.relation_to(either) == :within
}

// The first is 0.9e-11 radians from each side of the original's corner.
test "a corner that's pulled in by less than the tolerance on both axes only loses a hairline" {
  (north, east, relation) =
    each((-0.00000000052, 19.99999999948, Relation.equal), (-0.0000001, 19.9999999, :within))
  corners = box(-10.0, 10.0, 0.0, 20.0)
  square = Region.from_loop(corners)
  pulled = Region.from_loop([corners[0], corners[1], at(north, east), corners[3]])
  expect pulled.relation_to(square) == relation
  expect pulled.union(square).relation_to(square) == :equal
  expect square.intersection(pulled).relation_to(pulled) == :equal
  expect is_empty(square.difference(pulled)) == (relation == :equal)
}

// The hole touches its shore at a corner, or in the middle of an edge.
test "a loop that's far from the other border stays as it is, even where it touches another" {
  hole = [at(0.0, each(0.0, 5.0)), at(5.0, 3.0), at(3.0, 7.0)]
  shore = box(0.0, 0.0, 20.0, 20.0)
  holed = Region.from_loops([shore, hole])

  cut = loops_of(holed.difference(zone(-5.0, 15.0, 5.0, 25.0)))
  expect cut.size == 2 and cut.has(hole)

  joined = loops_of(holed.union(zone(30.0, 30.0, 40.0, 40.0)))
  expect joined.size == 3 and joined.has(hole) and joined.has(shore)
}

test "the union of no regions is empty, and of one is that region" {
  expect is_empty(Region.union_of([]))
  expect loops_of(Region.union_of([zone_a()])) == loops_of(zone_a())
}

test "four boxes merge into a frame, which a repeat or the empty region doesn't change" {
  sides: List<Region> = [
    zone(0.0, 0.0, 2.0, 10.0),
    zone(8.0, 0.0, 10.0, 10.0),
    zone(0.0, 0.0, 10.0, 2.0),
    zone(0.0, 8.0, 10.0, 10.0),
  ]
  frame = Region.union_of(sides)
  expect loops_of(frame).size == 2
  expect has_area(frame, 0.0194268860) and has_perimeter(frame, 1.1137666195)
  expect frame.contains(at(1.0, 5.0)) and not frame.contains(at(5.0, 5.0))

  expect Region.union_of(sides + [Region.empty(), sides[0]]).relation_to(frame) == :equal
  expect is_whole(Region.union_of(sides + [Region.whole_sphere()]))
}

test "one area that's joined in two ways gives the same union in either order" {
  first: List<Direction> = [at(0.0, 0.0), at(0.0, 10.0), at(10.0, 10.0)]
  second: List<Direction> = [at(0.0, 0.0), at(0.0, -10.0), at(-10.0, -10.0)]
  (split, joined) = (Region.from_loops([first, second]), Region.from_loop(first + second))
  either = Region.union_of([split, joined])
  expect either.relation_to(split) == :equal and either.relation_to(joined) == :equal
  expect loops_of(either) == loops_of(Region.union_of([joined, split]))
}

test "cells of ten degrees cover the sphere, in any order" {
  var cells = List<Region>()
  for south in -90..=80 by 10 {
    for west in -180..=170 by 10 {
      if (south, west) == (40, -50) { continue }
      cells.push(zone(F64(south), F64(west), F64(south + 10), F64(west + 10)))
    }
  }

  (seed, last) = (each(0..3), zone(40.0, -50.0, 50.0, -40.0))
  var all = cells + [last], rng = random.new(seed)
  if seed > 0 {
    rng.shuffle(edit cells)
    rng.shuffle(edit all)
  }

  expect all.size == 648 and is_whole(Region.union_of(all))
  expect loops_of(Region.union_of(cells)).size == 1
  expect Region.union_of(cells).relation_to(last.complement()) == :equal
}

// Each pair of the borders crosses at a slightly different point.
test "three borders that cross at one point leave no speck uncovered" {
  (north, east) = (F64(each(-8..8)) * 10.0 + 1.0, F64(each(0..8)) * 41.0)
  center = at(north, east)
  halves = [at(0.0, east + 100.0), at(20.0, east - 100.0), at(-80.0, east)].map(far => {
    ends = [0.1, -0.1].map(angle => beside(center, far, angle, 0.0))
    [
      Region.from_loop(ends[..] + [beside(center, far, 0.0, -0.1)]),
      Region.from_loop(ends.reversed() + [beside(center, far, 0.0, 0.1)]),
    ]
  })

  for choice in 0..8 {
    picked = [0, 1, 2].map(i => halves[i][(choice >> i) & 1])
    expect loops_of(Region.union_of(picked)).size == 1
  }
}

// The corners are 1.2e-11 radians apart, but each is 0.9e-11 from one of the other's edges.
test "corners that are each on the other's border are one corner" {
  (west, sign) = (F64(each(0..30)), each(1.0, -1.0))
  a = zone(0.0, west, 10.0, west + 5.0)
  b = zone(sign * 5e-10, west - sign * 5e-10, 5.0, west + 10.0)
  expect_results_relate_and_merge_back(a, b)
  expect loops_of(a.intersection(b))[0].size == 4
}
