import math { pi, tau }
import random { Rng }
import ../geometry/samples { along, anywhere, at, heading, lattice, random_loops, ring, star }
import ../globe { Cap, Direction, Region }
import ./helpers/tiles { all_tiles, region_of, some_of }

fn cap_of(region: Region) -> Cap { region.bounding_cap() else panic("the region is empty") }

fn is_about(cap: Cap, center: Direction, degrees: F64) -> Bool {
  cap.center.angle_to(center) < 1e-9 and (cap.radius - degrees.to_radians()).abs() < 1e-9
}

test "the empty region has no cap, and the whole sphere's holds everything" {
  expect Region.empty().bounding_cap() is none
  cap = cap_of(Region.whole_sphere())
  expect cap.radius == pi and cap.contains(cap.center.opposite())
}

test "a ring's cap is centered on its pole" {
  latitude = each(89.0, 60.0, 0.0)
  cap = cap_of(Region.from_loop(ring(latitude, 7)))
  expect is_about(cap, at(90.0, 0.0), 90.0 - latitude)
  expect not cap.contains(at(latitude - 1e-6, 0.0))
}

test "a long triangle's cap is centered on its longest edge" {
  triangle = Region.from_loop([at(0.0, 170.0), at(0.0, -150.0), at(3.0, 175.0)])
  expect is_about(cap_of(triangle), at(0.0, -170.0), 20.0)
}

test "a zone that runs from pole to pole fits in a hemisphere" {
  south = at(each(-90.0, -89.9999999), 0.0)
  zone = Region.from_loop([at(90.0, 0.0), at(60.0, -40.0), at(50.0, 0.0), south, at(0.0, 10.0)])
  expect cap_of(zone).radius < pi / 2.0 + 1e-12
}

test "a cap takes in a corner that's barely outside the circle on the longest edge" {
  (west, east, north) = (at(0.0, -20.0), at(0.0, 20.0), at(20.0 + 1e-7, 0.0))
  expect cap_of(Region.from_loop([west, east, north])).radius < (20.0).to_radians() + 1e-12
}

test "a cap beyond a hemisphere reaches the middle of an edge" {
  // These edges come within atan(cos(45)) of the south pole.
  most = Region.from_loop(ring(-45.0, 4))
  expect is_about(cap_of(most), at(90.0, 0.0), 180.0 - 0.5.sqrt().atan().to_degrees())
  expect is_about(cap_of(most.complement()), at(-90.0, 0.0), 45.0)
}

test "a cap is as tight for a complement as for the same region built directly" {
  most = Region.from_loop(ring(-45.0, 4).reversed()).complement()
  expect is_about(cap_of(most), at(90.0, 0.0), 180.0 - 0.5.sqrt().atan().to_degrees())
}

test "a cap includes its rim" {
  (center, rim) = (at(10.0, 20.0), at(30.0, 40.0))
  expect Cap { center, radius: center.angle_to(rim) }.contains(rim)
  expect not Cap { center, radius: center.angle_to(rim) - 1e-15 }.contains(rim)
}

test "a band around the globe gets a cap that leaves out a pole" {
  band = Region.from_loops([ring(-10.0, 360), ring(10.0, 360).reversed()])
  expect cap_of(band).radius.to_degrees() < 100.01
}

// The vertices aren't in one hemisphere, and the longest loop is a lake far from the axis. So the
// centroid is the only good center.
test "a large region with a lake gets a cap around its centroid" {
  var rng = random.new(1)
  lake = star(at(20.0, each(0.0, 45.0, 200.0)), 0.01, 50, edit rng).reversed()
  cap = cap_of(Region.from_loops([ring(-30.0, 24), lake]))
  expect cap.center.latitude() > 89.9 and cap.radius.to_degrees() < 120.4
}

test "a band's cap follows its longest loop, and not a lake in it" {
  var rng = random.new(1)
  lake = star(at(0.0, 40.0), 0.01, 5, edit rng).reversed()
  shores = [ring(-10.0, 360), ring(10.0, 360).reversed()]
  band = Region.from_loops(each([lake, shores[0], shores[1]], [shores[0], shores[1], lake]))
  expect cap_of(band).radius.to_degrees() < 100.01
}

fn holds_border(cap: Cap, region: Region) -> Bool {
  loops = region.loops() else return cap.radius == pi
  for corners in loops {
    for i, start in corners {
      end = corners[(i + 1) % corners.size]
      if not cap.contains(start) { return false }

      // These points are rounded to the grid, which can take them just outside the region.
      for step in 1..8 {
        point = along(start.unit_vector().mix(end.unit_vector(), F64(step) / 8.0))
        if cap.center.angle_to(point) > cap.radius + 1e-12 { return false }
      }
    }
  }

  true
}

test "a set of tiles is inside its cap" (seed: Int) {
  var rng = random.new(seed)
  chosen = some_of(all_tiles(edit rng), edit rng)
  region = region_of(chosen, edit rng)
  expect (region.bounding_cap() is none) == chosen.is_empty()

  cap = region.bounding_cap() else return
  expect holds_border(cap, region)
  expect chosen.all(
    tile => cap.contains(tile.center()) and tile.corners().all(p => cap.contains(p))
  )
}

test "a star of any size has a cap that no nearby center improves on" (seed: Int) {
  var rng = random.new(seed)
  (center, size) = (anywhere(edit rng), 10.0.powi(rng.between(-9, 2)))
  corners = star(center, size, rng.between(4, 30), edit rng)
  region = Region.from_loop(corners)
  cap = cap_of(region)
  expect holds_border(cap, region) and cap.contains(center)
  expect holds_border(cap_of(region.complement()), region)
  expect cap_of(region.complement()).contains(center.opposite())

  for _ in 0..20 {
    rival =
      along(cap.center.unit_vector() + anywhere(edit rng).unit_vector() * (cap.radius / 1000.0))
    expect corners.any(corner => rival.angle_to(corner) > cap.radius - 1e-12)
  }
}

// Zero, or a fraction of any size.
fn slack(edit rng: Rng) -> F64 {
  if rng.chance(0.4) { 0.0 } else { 0.9 * rng.float() * 10.0.powi(rng.between(-12, 0)) }
}

// The corners are on or near the rim, and often opposite each other, so many circles nearly tie.
test "a cap is no larger than a circle that its region was drawn in" (seed: Int) {
  var rng = random.new(seed)
  for _ in 0..10 {
    (center, size) = (anywhere(edit rng), 10.0.powi(rng.between(-9, 0)))
    radius = if rng.chance(0.5) { size } else { pi / 2.0 - size / 100.0 }
    (up, east) = (center.unit_vector(), heading(center, anywhere(edit rng)))
    count = rng.between(4, 12)
    corners = List.filled_by(count, i => {
      (turn, reach) =
        (tau * (F64(i) + slack(edit rng)) / F64(count), radius * (1.0 - slack(edit rng)))
      along(up * reach.cos() + (east * turn.cos() + up.cross(east) * turn.sin()) * reach.sin())
    })

    cap = cap_of(Region.from_loop(corners))
    expect corners.any(corner => cap.radius < center.angle_to(corner) + 1e-12)
  }
}

test "a region that's within a hemisphere gets no larger a cap, even if it's on the rim" (
  seed: Int,
) {
  var rng = random.new(seed), accepted = 0
  points = lattice(1)
  pole = points[rng.below(points.size)]
  corners = points.filter(point => pole.angle_to(point) <= pi / 2.0)
  while accepted < 10 {
    region = Region.from_loops(random_loops(edit rng, corners)) catch _ { continue }
    accepted += 1
    inner = if region.contains(pole.opposite()) { region.complement() } else { region }
    expect cap_of(inner).radius < pi / 2.0 + 1e-12
  }
}

// Many of these points are exactly on an edge, and some are where the cap's rim touches it.
test "a cap holds every point that its region contains" (seed: Int) {
  var rng = random.new(seed), accepted = 0
  (corners, points) = (lattice(1), lattice(2))
  while accepted < 3 {
    region = Region.from_loops(random_loops(edit rng, corners)) catch _ { continue }
    accepted += 1
    for side in [region, region.complement()] {
      cap = cap_of(side)
      expect points.all(point => cap.contains(point) or not side.contains(point))
      expect holds_border(cap, side)
    }
  }
}

test "a cap holds a lune whose edges are nearly half a turn long" (seed: Int) {
  var rng = random.new(seed)
  (start, aside) = (anywhere(edit rng), anywhere(edit rng))
  gap = anywhere(edit rng).unit_vector() * 10.0.powi(rng.between(-8, -1))
  end = along(gap - start.unit_vector())
  region = Region.from_loop([start, end, aside]) catch :opposite_ends(_) { return }

  // The ends' unit vectors nearly cancel, so the long edge is followed by its heading.
  ahead = heading(start, end)
  for side in [region, region.complement()] {
    cap = cap_of(side)
    for step in 0..=32 {
      angle = start.angle_to(end) * F64(step) / 32.0
      point = along(start.unit_vector() * angle.cos() + ahead * angle.sin())
      expect cap.center.angle_to(point) <= cap.radius + 1e-12
    }
  }
}
