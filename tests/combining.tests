// Examples of intersections, unions and differences.
import math { pi }
import ../geometry/samples { at, box }
import ../globe { Direction, Region, sphere_area }

fn zone(south: F64, west: F64, north: F64, east: F64) -> Region {
  Region.from_loop(box(south, west, north, east))
}

fn zone_a() -> Region { zone(40.0, -52.0, 60.0, -42.0) }

fn region(corners: [(F64, F64)]) -> Region {
  Region.from_loop(corners.map(((north, east)) => at(north, east)))
}

fn is_close(found: F64, expected: F64) -> Bool { (found - expected).abs() <= 1e-10 }

fn loops_of(bounded: Region) -> List<List<Direction>> {
  bounded.loops() else panic("it isn't the whole sphere")
}

fn is_empty(found: Region) -> Bool {
  found.loops() is some([]) and found.bounding_cap() is none and found.area() == 0.0
}

fn is_whole(found: Region) -> Bool { found.loops() is none and found.area() == sphere_area }

test "two zones that overlap" {
  (a, b) = (zone_a(), zone(50.0, -47.0, 65.0, -30.0))
  both = a.intersection(b)
  expect is_close(both.area(), 0.0086288100)

  [corners] = loops_of(both) else panic("it's one loop")
  expect corners.size == 4 and corners.has(at(50.0, -47.0)) and corners.has(at(60.0, -42.0))
  for crossing in [at(50.2587251, -42.0), at(60.0944986, -47.0)] {
    expect corners.any(corner => corner.angle_to(crossing) < 1e-9)
  }

  expect is_close(a.union(b).area(), 0.0715410379)
  expect is_close(a.union(b).perimeter(), 1.3119608181)

  rest = a.difference(b)
  expect is_close(rest.area(), 0.0302621085)
  expect rest.contains(at(45.0, -45.0)) and not rest.contains(at(55.0, -45.0))
  expect loops_of(rest.union(both)).size == 1 and rest.union(both).relation_to(a) == :equal
}

test "two hemispheres" {
  north = region([(0.0, 10.0), (0.0, 130.0), (0.0, -110.0)])
  east = region([(30.0, 0.0), (-90.0, 0.0), (30.0, 180.0)])
  either = north.union(east)
  for (found, area) in [
    (north.intersection(east), pi),
    (either, 3.0 * pi),
    (north.difference(east), pi),
  ] {
    expect is_close(found.area(), area) and is_close(found.perimeter(), 2.0 * pi)
  }

  expect either.contains(at(45.0, -90.0)) and either.contains(at(-45.0, 90.0))
  expect not either.contains(at(-45.0, -90.0))
}

test "the arctic, and a strip across the date line" {
  arctic = region([(70.0, 0.0), (70.0, 120.0), (70.0, -120.0)])
  strip = zone(60.0, 170.0, 85.0, -170.0)
  both = arctic.intersection(strip)
  expect is_close(both.area(), 0.0043954763) and both.contains(at(82.0, 180.0))
  expect not both.contains(at(70.0, 180.0)) and not both.contains(Direction.north_pole())

  rest = arctic.difference(strip)
  expect is_close(rest.area(), 0.1596693794) and rest.contains(Direction.north_pole())

  neither = arctic.complement().intersection(strip.complement())
  expect is_close(neither.area(), 4.0 * pi - 0.2043675019)
}

test "a zone with itself, its complement, nothing and everything" {
  a = zone_a()
  expect is_whole(a.union(a.complement())) and is_empty(a.intersection(a.complement()))
  expect is_empty(a.difference(a))
  expect Region.whole_sphere().difference(a).relation_to(a.complement()) == :equal
  expect a.union(Region.empty()).relation_to(a) == :equal
}

test "a speck that's smaller than the tolerance is kept, or cut out" {
  corners = [at(50.0, -47.0), at(50.0, -46.9999999998), at(50.0000000001, -47.0)]
  (a, speck) = (zone_a(), Region.from_loop(corners))
  [kept] = loops_of(a.intersection(speck)) else panic("it's one loop")
  expect kept.size == 3 and Set.of(kept) == Set.of(corners)
  expect a.intersection(speck).area() < 1e-20
  expect loops_of(a.difference(speck)).size == 2 and a.difference(speck).relation_to(a) == :within
}

test "zones that touch at a corner stay a loop each" {
  either = zone(0.0, 0.0, 10.0, 10.0).union(zone(10.0, 10.0, 20.0, 20.0))
  expect loops_of(either).map(points => points.size) == [4, 4]
}
