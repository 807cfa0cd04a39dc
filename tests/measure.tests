import math { pi }
import random { Rng }
import ../geometry/samples { along, anywhere, at, box, heading, lattice, ring }
import ../globe { Direction, Region, sphere_area }
import ./helpers/tiles { all_tiles, perimeter_of, region_of, some_of }

fn is_close(actual: F64, wanted: F64, tolerance: F64) -> Bool {
  (actual - wanted).abs() <= tolerance
}

test "the empty region, an octant, a hemisphere and the sphere have their known measures" {
  expect Region.empty().area() == 0.0 and Region.empty().perimeter() == 0.0
  expect Region.whole_sphere().area() == 4.0 * pi and Region.whole_sphere().perimeter() == 0.0

  octant = Region.from_loop(box(0.0, 0.0, 90.0, 90.0))
  expect is_close(octant.area(), pi / 2.0, 1e-15) and is_close(octant.perimeter(), 1.5 * pi, 1e-15)

  north = Region.from_loop(ring(0.0, each(3, 4, 5, 360)))
  expect is_close(north.area(), 2.0 * pi, 1e-14) and is_close(north.perimeter(), 2.0 * pi, 1e-14)
}

// These were worked out to 50 digits, from the angles that each loop turns through.
test "areas and perimeters match a reference" {
  bermuda = Region.from_loop([at(25.76, -80.19), at(18.47, -66.11), at(32.29, -64.78)])
  expect is_close(bermuda.area(), 0.02818545568770784, 1e-12)
  expect is_close(bermuda.perimeter(), 0.7636051053382777, 1e-11)

  most = Region.from_loop([
    at(-60.0, 0.0),
    at(-40.0, 100.0),
    at(-70.0, 170.0),
    at(10.0, -120.0),
    at(-50.0, -60.0),
  ])
  expect is_close(most.area(), 11.04219174716819, 1e-11)
  expect is_close(most.perimeter(), 5.470017417824735, 1e-11)
}

test "a square meter is measured accurately, whichever way its loop runs" {
  square = box(40.0, 30.0, 40.00001, 30.00001)
  expect is_close(Region.from_loop(square).area(), 2.3335046e-14, 1e-18)
  expect is_close(Region.from_loop(square.reversed()).complement().area(), 2.3335046e-14, 1e-18)
}

test "a lune's area is twice its angle, from whichever vertex its loop starts" {
  tip = each(at(90.0, 0.0), at(0.0, 0.0), at(0.0, 180.0), at(0.0, 90.0), at(33.0, 44.0))
  (a, b) = each((at(10.0, 20.0), at(-30.0, 100.0)), (at(-5.0, -60.0), at(70.0, -61.0)))
  axis = tip.unit_vector()
  (first, second) = (axis.cross(a.unit_vector()), axis.cross(b.unit_vector()))
  angle = first.cross(second).dot(axis).atan2(first.dot(second)).floor_mod(2.0 * pi)

  corners = [tip, a, tip.opposite(), b]
  for start in 0..4 {
    lune = Region.from_loop(List.filled_by(4, i => corners[(start + i) % 4]))
    expect is_close(lune.area(), 2.0 * angle, 1e-13)
  }
}

test "a lune's long edge may start or end opposite the loop's first vertex" {
  (tip, width) = (at(90.0, 0.0), each(30.0, 90.0, 200.0))
  (first, second) = (each(40.0, -40.0), each(40.0, -40.0))
  west = each(0.0, 70.0, 180.0)
  lune = Region.from_loop([tip, at(first, west), tip.opposite(), at(second, west + width)])
  expect is_close(lune.area(), 2.0 * width.to_radians(), 1e-11)
}

test "a vertex may be very close to the point opposite another" {
  south = at(-90.0 + each(1e-10, 1e-8, 1e-6), each(0.0, 45.0, 180.0, 200.0))
  lune = Region.from_loop([at(90.0, 0.0), at(0.0, 0.0), south, at(0.0, 90.0)])
  expect is_close(lune.area(), pi, 4.0 * south.angle_to(at(-90.0, 0.0)))
}

test "an edge's ends may be nearly opposite" {
  gap = each(1e-7, 1e-4, 0.1)
  corners = [at(90.0, 0.0), at(gap - 90.0, 0.0), at(0.0, 90.0)]
  for start in 0..3 {
    triangle = Region.from_loop(List.filled_by(3, i => corners[(start + i) % 3]))
    expect is_close(triangle.area(), pi - gap.to_radians(), 1e-12)
  }
}

test "the two sides of a loop with a very long edge add up to the sphere" (seed: Int) {
  var rng = random.new(seed)
  start = anywhere(edit rng)
  gap = anywhere(edit rng).unit_vector() * 10.0.powi(rng.between(-8, -1))
  corners = [start, along(gap - start.unit_vector()), anywhere(edit rng)]
  region = Region.from_loop(corners) catch :opposite_ends(_) { return }
  expect is_close(region.area() + Region.from_loop(corners.reversed()).area(), 4.0 * pi, 1e-13)
}

// By the Gauss-Bonnet theorem, a loop's area is a whole turn less the angles that it turns through.
fn area_by_turning(corners: [Direction]) -> F64 {
  var area = 2.0 * pi
  for i, start in corners {
    (corner, end) = (corners[(i + 1) % corners.size], corners[(i + 2) % corners.size])
    (arriving, leaving) = (-heading(corner, start), heading(corner, end))
    area -= arriving.cross(leaving).dot(corner.unit_vector()).atan2(arriving.dot(leaving))
  }

  area
}

// A point that's at the pole, opposite it, or any distance from one of those.
fn by_axis(pole: Direction, edit rng: Rng) -> Direction {
  end = if rng.chance(0.5) { pole } else { pole.opposite() }
  if rng.chance(0.3) { return end }
  along(end.unit_vector() + anywhere(edit rng).unit_vector() * 10.0.powi(rng.between(-9, 1)))
}

test "an area matches its loop's turning, however nearly opposite the vertices are" (seed: Int) {
  var rng = random.new(seed), accepted = 0
  pole = if rng.chance(0.5) { anywhere(edit rng) } else { rng.sample(lattice(1), 1)[0] }
  while accepted < 10 {
    corners = List.filled_by(rng.between(3, 6), _ => by_axis(pole, edit rng))
    if Set.of(corners).size < corners.size { continue }
    region = Region.from_loop(corners) catch _ { continue }
    accepted += 1
    expect is_close(region.area(), area_by_turning(corners), 1e-13)
  }
}

// The middle point is only off the line by rounding, so the inside could be on either side.
test "a sliver is never confused with the whole sphere" (seed: Int) {
  var rng = random.new(seed)
  (a, b) = (anywhere(edit rng), anywhere(edit rng))
  middle = a.unit_vector() + b.unit_vector()
  region = Region.from_loop([a, Direction.from_vector(middle.x, middle.y, middle.z), b])

  expect is_close(
    region.area(),
    if region.contains(anywhere(edit rng)) { sphere_area } else { 0.0 },
    1e-9,
  )
  expect region.area() >= 0.0 and region.complement().area() >= 0.0
}

test "a set of tiles contains its own tiles, and has their area and perimeter" (seed: Int) {
  var rng = random.new(seed)
  every_tile = all_tiles(edit rng)
  chosen = some_of(every_tile, edit rng)
  region = region_of(chosen, edit rng)

  for tile in every_tile { expect region.contains(tile.center()) == chosen.has(tile) }
  expect is_close(region.area(), chosen.sum(tile => tile.area()), 1e-11)
  expect is_close(region.perimeter(), perimeter_of(chosen), 1e-11)
}

test "the tiles that a set leaves out make its complement, even on the border" (seed: Int) {
  var rng = random.new(seed)
  every_tile = all_tiles(edit rng)
  chosen = some_of(every_tile, edit rng)
  region = region_of(chosen, edit rng)
  rest = region_of(every_tile.filter(tile => not chosen.has(tile)), edit rng)

  expect is_close(region.area() + rest.area(), 4.0 * pi, 1e-13)
  expect is_close(region.complement().area(), rest.area(), 1e-13)
  for point in Set.of(every_tile.flat_map(tile => tile.corners())) {
    expect region.contains(point) != rest.contains(point)
  }
}
