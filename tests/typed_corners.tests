// Regions whose corners are typed in degrees, with few places. Their borders often meet by design,
// and then miss by rounding or by the curve of an edge, which no caller can see.
import ../geometry/samples { at, box }
import ../globe { Region }
import ./helpers/regions { has_area, is_empty, points, region, zone }

// The zone's east shore is on longitude -42.
fn zone_with_pond(reach: F64) -> Region {
  pond = [at(51.0, reach), at(50.0, -45.0), at(52.0, -45.0)]
  Region.from_loops([box(40.0, -52.0, 60.0, -42.0), pond])
}

test "a pond that touches a shared shore leaves neighbors apart" {
  (north, area) = each((53.0, 0.0654773507), (65.0, 0.0842132058))
  (a, neighbor) = (zone_with_pond(-42.0), zone(40.0, -42.0, north, -32.0))
  expect a.relation_to(neighbor) == :apart and is_empty(a.intersection(neighbor))
  expect a.difference(neighbor).relation_to(a) == :equal
  expect has_area(a.union(neighbor), area)
}

test "a pond that's rounded onto a shared shore leaves neighbors apart" {
  expect zone_with_pond(-42.004).rounded(2).relation_to(zone(40.0, -42.0, 53.0, -32.0)) == :apart
}

test "a pond that's refused on a meridian shore can share a corner with it, or be cut out" {
  shore = box(40.0, -52.0, 60.0, -42.0)
  pond = points([(50.0, -42.0), (49.0, -45.0), (51.0, -45.0)])
  expect Region.from_loops([shore, pond]) fails :edges_cross(_, _)

  cornered = Region.from_loops([shore[..2] + [pond[0]] + shore[2..], pond])
  cut_out = Region.from_loop(shore).difference(Region.from_loop(pond.reversed()))
  expect has_area(cornered, 0.0383035928) and cornered.relation_to(cut_out) == :equal
}

test "a pond doesn't hide a real overlap" {
  expect zone_with_pond(-42.0).relation_to(zone(40.0, -42.0000001, 53.0, -32.0)) == :overlapping
}

fn expect_cut_cleanly(a: Region, b: Region, shared_area: F64) {
  (both, rest) = (a.intersection(b), a.difference(b))
  expect both.relation_to(a) == :within and both.relation_to(b) == :within
  expect (both.area() - shared_area).abs() <= 1e-15
  expect rest.relation_to(a) == :within and rest.relation_to(b) == :apart
}

test "what two parcels share is within each, and the rest of one is apart from the other" {
  expect_cut_cleanly(
    region([(50.001, -46.9995), (50.0004, -46.9998), (50.0007, -46.999)]),
    region([(50.0005, -47.0), (50.0, -46.999), (50.0006, -46.9993)]),
    6.0405e-12,
  )
  expect_cut_cleanly(
    region([(50.0001, -46.9995), (50.0003, -46.9993), (50.001, -46.9994)]),
    region([(50.0003, -46.9991), (50.0007, -46.9999), (50.0, -46.9997)]),
    7.9907e-12,
  )
}

fn expect_same_cut(z: Region, p: Region, q: Region, area: F64) {
  reserves = p.union(q)
  (in_turn, together) = (z.difference(p).difference(q), z.difference(reserves))
  expect in_turn.relation_to(together) == :equal
  for rest in [in_turn, together] {
    expect rest.relation_to(reserves) == :apart and has_area(rest, area)
  }
}

test "two reserves can be cut out in turn or together" {
  expect_same_cut(
    zone(4.0, -149.0, 24.0, -129.0),
    zone(6.0, -134.0, 8.0, -125.0),
    zone(8.0, -136.0, 12.0, -127.0),
    0.1071498746,
  )
  expect_same_cut(
    zone(-10.0, -13.0, 10.0, 7.0),
    zone(0.0, 1.0, 2.0, 9.0),
    zone(2.0, 2.0, 6.0, 10.0),
    0.1126900482,
  )
  expect_same_cut(
    zone(-8.0, -126.0, 12.0, -106.0),
    zone(-3.0, -108.0, -1.0, -103.0),
    zone(-1.0, -109.0, 3.0, -104.0),
    0.1174833882,
  )
}

// The reserves' sides cross on the zone's west side, where they leave a gap of a few micrometers.
test "two reserves that cover a zone leave nothing of it" {
  z = zone(17.0, -122.0, 18.0, -121.0)
  (p, q) = (zone(14.0, -125.0, 17.0, -118.0), zone(17.0, -126.0, 21.0, -119.0))
  expect is_empty(z.difference(p).difference(q)) and is_empty(z.difference(p.union(q)))
}

test "parcels that only overlap in the very tip of a thin corner still share it" {
  a = region([(50.0007, -46.9991), (50.0007, -46.9993), (50.0001, -46.9997)])
  b = region([(50.0004, -46.9995), (50.0003, -46.9999), (50.0003, -47.0)].reversed())
  both = a.intersection(b)
  expect a.area() < 1.0 and b.area() < 1.0 and a.relation_to(b) == :overlapping
  expect both.relation_to(a) == :within and both.relation_to(b) == :within
}
