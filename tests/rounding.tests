// Examples of rounding a region's vertices.
import ../geometry/samples { at, box }
import ../globe { Direction, EdgeId, Region }
import ./helpers/promises { border_of }
import ./helpers/regions { has_area, is_empty, is_whole, loops_of, points, region, zone, zone_a }
import ./helpers/rough_borders { edges_of }

// They may start anywhere, and come in any order.
fn has_loops(found: Region, loops: [List<Direction>]) -> Bool {
  loops_of(found).size == loops.size and Set.of(border_of([found])) == Set.of(edges_of(loops))
}

fn has_corners(found: Region, corners: [(F64, F64)]) -> Bool { has_loops(found, [points(corners)]) }

test "an overlap is rounded as it will be published" {
  overlap = zone_a().intersection(zone(50.0, -47.0, 65.0, -30.0))
  for (places, low, high, area) in [
    (2, 50.26, 60.09, 0.0086264746),
    (4, 50.2587, 60.0945, 0.0086288228),
    (0, 50.0, 60.0, 0.0087194437),
  ] {
    found = overlap.rounded(places)
    expect has_corners(found, [(50.0, -47.0), (low, -42.0), (60.0, -42.0), (high, -47.0)])
    expect has_area(found, area)
  }
}

test "a rounded piece can stick out of the zone that it was cut from" {
  piece = zone_a().intersection(zone(50.0, -47.0, 65.0, -30.0)).rounded(1)
  expect has_corners(piece, [(50.0, -47.0), (50.3, -42.0), (60.0, -42.0), (60.1, -47.0)])
  expect piece.relation_to(zone_a()) == :overlapping
  expect has_area(piece.difference(zone_a()), 0.0000020931)
}

test "whole degrees stay at 0 to 6 places, and other numbers of places are refused" {
  expect has_loops(zone_a().rounded(each(0..=6)), loops_of(zone_a()))
  for places in [-1, 7, Int.min_value(), Int.max_value()] {
    for given in [zone_a(), Region.empty(), Region.whole_sphere()] {
      expect given.rounded(places) fails :places_out_of_range
    }
  }
}

test "halfway rounds away from zero" {
  found =
    region([(-10.125, -20.375), (-10.125, 5.005), (7.345, 5.005), (7.3449, -20.3749)]).rounded(2)
  expect has_corners(found, [(-10.13, -20.38), (-10.13, 5.01), (7.35, 5.01), (7.34, -20.37)])
  expect has_area(found, 0.1367543588)
}

test "vertices round to the date line and to the pole" {
  arctic = region([(70.04, 179.97), (70.02, -60.04), (69.96, 59.98)]).rounded(1)
  expect has_corners(arctic, [(70.0, 180.0), (70.0, -60.0), (70.0, 60.0)])
  expect has_area(arctic, 0.1640648557) and arctic.contains(Direction.north_pole())

  sector = region([(80.0, 0.0), (80.0, 90.0), (89.97, 45.0)]).rounded(1)
  expect has_corners(sector, [(80.0, 0.0), (80.0, 90.0), (90.0, 0.0)])
  expect has_area(sector, 0.0153082335)
}

test "a vertex that rounds to the one before it is skipped" {
  corners = [(40.0, -52.0), (40.0, -42.0), (40.001, -41.999), (60.0, -42.0), (60.0, -52.0)]
  found = region(corners).rounded(2)
  expect border_of([found]).size == 4 and found.relation_to(zone_a()) == :equal
}

test "a rock or a pond that's too small to print disappears" {
  rock = region([(50.0, -47.0), (50.0, -46.998), (50.001, -47.0)])
  sea = zone_a().difference(rock)
  expect is_empty(rock.rounded(2)) and is_whole(rock.complement().rounded(2))
  expect is_whole(Region.from_loops(loops_of(rock.complement())).rounded(2))
  expect loops_of(sea.rounded(2)).size == 1 and sea.rounded(2).relation_to(zone_a()) == :equal
  expect has_loops(rock.rounded(3), loops_of(rock)) and loops_of(sea.rounded(3)).size == 2
}

test "a rock or a pond around a pole disappears if it's too small to print" {
  rock = region([(89.9, 0.0), (89.9, 120.0), (89.9, -120.0)])
  expect is_empty(rock.rounded(0)) and is_whole(rock.complement().rounded(0))
}

test "rounded neighbors still share their border" {
  west = region([(40.0, -52.0), (40.004, -42.126), (59.996, -41.874), (60.0, -52.0)]).rounded(2)
  east = region([(40.004, -42.126), (40.0, -32.0), (60.0, -32.0), (59.996, -41.874)]).rounded(2)
  for shared in points([(40.0, -42.13), (60.0, -41.87)]) {
    expect loops_of(west)[0].has(shared) and loops_of(east)[0].has(shared)
  }

  expect west.relation_to(east) == :apart
  expect loops_of(west.union(east)).size == 1 and has_area(west.union(east), 0.0777817641)
}

test "rounding leaves nothing and everything as they are" {
  places = each(0..=6)
  expect is_empty(Region.empty().rounded(places))
    and is_whole(Region.whole_sphere().rounded(places))
}

test "a sliver that rounding turns inside out disappears, and isn't most of the sphere" {
  sliver = points([(0.4, 0.0), (0.6, 2.0), (1.49, 10.0)])
  expect Region.from_loop(sliver).area() < 1e-3
  expect region([(0.0, 0.0), (1.0, 2.0), (1.0, 10.0)]).area() > 12.0

  expect is_empty(Region.from_loop(sliver).rounded(0))
  expect is_whole(Region.from_loop(sliver.reversed()).rounded(0))
  expect has_loops(zone_a().union(Region.from_loop(sliver)).rounded(0), loops_of(zone_a()))
}

test "a sliver or a thin ring that's rounded flat disappears" {
  ring = [box(9.9, 9.9, 20.1, 20.1), box(10.1, 10.1, 19.9, 19.9).reversed()]
  for thin in [region([(0.1, 0.0), (0.1, 10.0), (0.3, 5.0)]), Region.from_loops(ring)] {
    expect is_empty(thin.rounded(0)) and is_whole(thin.complement().rounded(0))
  }
}

test "a spit that's rounded flat is cut off, and a channel is closed" {
  spit = region([(0.0, 0.0), (0.0, 10.0), (4.9, 10.0), (5.0, 15.0), (5.1, 10.0), (10.0, 0.0)])
  expect has_corners(spit.rounded(0), [(0.0, 0.0), (0.0, 10.0), (5.0, 10.0), (10.0, 0.0)])

  banks = Region.from_loops([box(0.0, 0.0, 9.0, 4.9), box(0.0, 5.1, 9.0, 8.0)])
  expect has_corners(banks.rounded(0), [
    (0.0, 0.0),
    (0.0, 5.0),
    (0.0, 8.0),
    (9.0, 8.0),
    (9.0, 5.0),
    (9.0, 0.0),
  ])
}

test "a corner that's rounded across an edge pinches the region in two" {
  notched = region([(0.0, 0.0), (0.6, 10.0), (8.0, 10.0), (0.45, 5.0), (8.0, 0.0)])
  west = points([(0.0, 0.0), (0.0, 5.0), (8.0, 0.0)])
  east = points([(0.0, 5.0), (1.0, 10.0), (8.0, 10.0)])
  expect has_loops(notched.rounded(0), [west, east])
}

test "rounded loops that only touch are kept as they are" {
  loops = [box(0.0, 0.0, 10.0, 10.0), points([(0.2, 5.0), (5.0, 4.0), (5.0, 6.0)])]
  hole = points([(0.0, 5.0), (5.0, 4.0), (5.0, 6.0)])
  expect has_loops(Region.from_loops(loops).rounded(0), [loops[0], hole])
}

test "an edge whose ends round to opposite points is refused by its index" {
  long = points([(-40.0, 90.0), (0.0, 179.9), (0.0, 0.1)])
  both = Region.from_loops([box(50.0, 50.0, 50.1, 50.1), long])
  expect both.rounded(0) fails :opposite_ends(EdgeId { loop_index: 1, index: 1 })
  expect both.complement().rounded(0) fails :opposite_ends(EdgeId { loop_index: 1, index: 0 })
  expect has_loops(both.rounded(1), loops_of(both))

  // It's left with two points, but dropping it would lose a quarter of the sphere.
  quarter = region([(89.7, 0.0), (-90.0, 0.0), (89.7, 90.0)])
  expect quarter.rounded(0) fails :opposite_ends(EdgeId { loop_index: 0, index: 0 })
}

fn refusal_text(given: Region, places: Int) -> Text {
  _ = given.rounded(places) catch e { return "{e}" }
  panic("it's refused")
}

test "a refusal to round says what's wrong" {
  expect refusal_text(zone_a(), 7) == "the number of decimal places has to be from 0 to 6"
  expect refusal_text(region([(89.7, 0.0), (-90.0, 0.0), (89.7, 90.0)]), 0)
    == "edge 0 of loop 0 would join opposite points, so it needs a point in between"
}
