// Relations between regions whose borders meet only to within a tolerance.
import ../geometry/samples { at, box, toward }
import ../globe { Region }

fn zone(south: F64, west: F64, north: F64, east: F64) -> Region {
  Region.from_loop(box(south, west, north, east))
}

test "zones that meet along part of any meridian are apart" {
  meridian = F64(each(-42..318))
  a = zone(40.0, meridian - 10.0, 60.0, meridian)
  neighbor = zone(45.0, meridian, each(55.0, 70.0), meridian + 10.0)
  expect a.relation_to(neighbor) == :apart and neighbor.relation_to(a) == :apart
  expect a.complement().relation_to(neighbor) == :contains
}

test "a subzone can lie against its zone's meridian" {
  (a, subzone) = (zone(40.0, -52.0, 60.0, -42.0), zone(45.0, -47.0, 55.0, -42.0))
  expect a.relation_to(subzone) == :contains and subzone.relation_to(a) == :within
  expect subzone.relation_to(a.complement()) == :apart
}

test "more vertices along an edge leave a zone equal, and are kept" {
  corners = box(40.0, -52.0, 60.0, -42.0)
  points = corners[..2] + [at(45.0, -42.0), at(55.0, -42.0)] + corners[2..]
  detailed = Region.from_loop(points)
  expect Region.from_loop(corners).relation_to(detailed) == :equal
  expect detailed.loops() is some([saved]) and saved == points
}

test "a triangle can be split partway along a slanted edge" {
  (a, b, c, middle) = (toward(11, 1, 2), toward(1, 13, 3), toward(2, 3, 17), toward(3, 16, 20))
  (first, second) = (Region.from_loop([a, b, middle]), Region.from_loop([a, middle, c]))
  whole = Region.from_loop([a, b, c])
  expect whole.relation_to(first) == :contains and whole.relation_to(second) == :contains
  expect first.relation_to(second) == :apart
}

test "a neighbor that reaches a millimeter into a zone overlaps it" {
  neighbor = zone(45.0, -42.00000002, 55.0, -32.0)
  expect zone(40.0, -52.0, 60.0, -42.0).relation_to(neighbor) == :overlapping
}

test "a speck that's smaller than the tolerance still has area" {
  speck = Region.from_loop([at(50.0, -47.0), at(50.0, -46.9999999998), at(50.0000000001, -47.0)])
  expect speck.relation_to(zone(40.0, -52.0, 60.0, -42.0)) == :within
  expect speck.relation_to(speck) == :equal and speck.relation_to(speck.complement()) == :apart
}
