import math { pi }
import random
import ../geometry/samples { at, box, lattice, random_loops, ring, toward }
import ../globe { Direction, Region }

test "the inside is on the left of travel" {
  island = Region.from_loop(box(10.0, 10.0, 20.0, 20.0))
  expect island.contains(at(15.0, 15.0))
  expect not island.contains(each(at(25.0, 15.0), at(-15.0, -165.0), at(90.0, 0.0)))

  sea = Region.from_loop(box(10.0, 10.0, 20.0, 20.0).reversed())
  expect not sea.contains(at(15.0, 15.0))
  expect sea.contains(at(-15.0, -165.0))
}

test "a region can cross the date line" {
  zone = Region.from_loop(box(-10.0, 170.0, 10.0, -170.0))
  expect zone.contains(at(0.0, each(175.0, 180.0, -180.0, -175.0)))
  expect not zone.contains(at(0.0, 0.0))
}

test "a region can cover a pole, and more than a hemisphere" {
  latitude = each(80.0, 0.0, -80.0)
  north = Region.from_loop(ring(latitude, 12))
  expect north.contains(at(90.0, 0.0)) and north.contains(at(latitude + 1.0, 15.0))
  expect not north.contains(at(-90.0, 0.0)) and not north.contains(at(latitude - 1.0, 15.0))
}

test "an edge follows the great circle, and not the parallel" {
  zone = Region.from_loop(box(0.0, -45.0, 45.0, 45.0))
  expect zone.contains(at(54.7, 0.0)) and not zone.contains(at(54.8, 0.0))
}

test "an edge can pass over a pole, or end at one" {
  half = Region.from_loop([at(80.0, 0.0), at(80.0, 90.0), at(80.0, 180.0)])
  expect half.contains(at(89.9, 90.0)) and not half.contains(at(89.9, -90.0))

  sector = Region.from_loop(box(60.0, 10.0, 90.0, 40.0))
  expect sector.contains(at(89.9, 25.0)) and not sector.contains(at(89.9, 45.0))
}

test "loops make holes and islands" {
  atoll = Region.from_loops([ring(60.0, 8), ring(70.0, 8).reversed(), ring(80.0, 8)])
  expect atoll.contains(at(65.0, 0.0)) and atoll.contains(at(85.0, 0.0))
  expect not atoll.contains(at(55.0, 0.0)) and not atoll.contains(at(75.0, 0.0))
}

test "no loops make the empty region" {
  expect not Region.from_loops([]).contains(at(0.0, 0.0))
  expect not Region.empty().contains(at(0.0, 0.0))
  expect Region.whole_sphere().contains(at(0.0, 0.0))
}

test "reversed loops give the complement, even on the border" {
  points = each(ring(0.0, 4), ring(45.0, 4), box(0.0, 0.0, 90.0, 90.0))
  region = Region.from_loop(points)
  reversed = Region.from_loop(points.reversed())
  expect region.complement().loops() == reversed.loops()
  for point in lattice(2) {
    expect reversed.contains(point) != region.contains(point)
    expect reversed.contains(point) == region.complement().contains(point)
  }
}

// The proof needs both regions to start at the same corner. These start anywhere, and at junctions.
test "any loops give the complement when they're reversed and reordered" (seed: Int) {
  var rng = random.new(seed), accepted = 0
  (corners, points) = (lattice(1), lattice(2))
  while accepted < 3 {
    loops = random_loops(edit rng, corners)
    region = Region.from_loops(loops) catch _ { continue }
    accepted += 1

    rest = Region.from_loops(loops.reversed().map(forward => {
      cut = rng.below(forward.size)
      forward[..cut].reversed() + forward[cut..].reversed()
    }))

    expect points.all(point => rest.contains(point) != region.contains(point))
    expect (rest.area() + region.area() - 4.0 * pi).abs() < 1e-13
    expect (rest.area() - region.complement().area()).abs() < 1e-13
    expect (rest.perimeter() - region.complement().perimeter()).abs() < 1e-13
    expect rest.relation_to(region.complement()) == :equal
    saved = rest.complement().loops() else panic("it has a border")
    expect Region.from_loops(saved).relation_to(region) == :equal
  }
}

test "each point is in exactly one of the eight octants" {
  var octants = List<Region>()
  for pole in [90.0, -90.0] {
    for west in [0.0, 90.0, 180.0, 270.0] {
      octants.push(Region.from_loop(box(min(pole, 0.0), west, max(pole, 0.0), west + 90.0)))
    }
  }

  for point in lattice(2) { expect octants.count(octant => octant.contains(point)) == 1 }
}

test "repeated points are skipped" {
  (a, b, c) = (toward(1, 0, 0), toward(0, 1, 0), toward(0, 0, 1))
  expect Region.from_loop([a, b, b, c, a]).loops() == [[a, b, c]]
}
