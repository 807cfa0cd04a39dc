// Jagged loops, from a few centimeters across on Earth to nearly a hemisphere, against flat
// geometry. Projecting from the sphere's center onto a plane turns great circles into lines.
import math { pi }
import random { Rng }
import ../geometry/samples { along, anywhere, star }
import ../globe { Direction, Region }

type FlatPoint = (F64, F64)

fn flatten(center: Direction, point: Direction) -> FlatPoint {
  (up, vector) = (center.unit_vector(), point.unit_vector())
  east = up.unit_perpendicular() else panic("it's a unit vector")
  (vector.dot(east) / vector.dot(up), vector.dot(up.cross(east)) / vector.dot(up))
}

fn sides(corners: [FlatPoint]) -> List<(FlatPoint, FlatPoint)> {
  List.filled_by(corners.size, i => (corners[i], corners[(i + 1) % corners.size]))
}

fn is_left(a: FlatPoint, b: FlatPoint, c: FlatPoint) -> Bool {
  (b.0 - a.0) * (c.1 - a.1) > (b.1 - a.1) * (c.0 - a.0)
}

fn flat_contains(corners: [FlatPoint], point: FlatPoint) -> Bool {
  sides(corners).count(
    ((a, b)) => (a.1 > point.1) != (b.1 > point.1) and is_left(a, b, point) == (b.1 > a.1)
  ) % 2 == 1
}

// Sides that share a corner don't count.
fn flat_cross(first: [FlatPoint], second: [FlatPoint]) -> Bool {
  others = sides(second)
  sides(first).any(((a, b)) => others.any(((c, d)) => {
    a != c
      and a != d
      and b != c
      and is_left(a, b, c) != is_left(a, b, d)
      and is_left(c, d, a) != is_left(c, d, b)
  }))
}

fn near(center: Direction, size: F64, edit rng: Rng) -> Direction {
  along(center.unit_vector() + anywhere(edit rng).unit_vector().cross(center.unit_vector()) * size)
}

test "a star contains what its flat picture does" (seed: Int) {
  var rng = random.new(seed)
  (center, size) = (anywhere(edit rng), 10.0.powi(rng.between(-8, 2)))
  corners = star(center, size, rng.between(4, 100), edit rng)
  (region, rest) = (Region.from_loop(corners), Region.from_loop(corners.reversed()))
  flat = corners.map(corner => flatten(center, corner))
  for _ in 0..20 {
    point = near(center, size, edit rng)
    expect region.contains(point) == flat_contains(flat, flatten(center, point))
    expect not region.contains(point.opposite())
  }

  expect corners.all(corner => region.contains(corner) != rest.contains(corner))
  expect (region.area() + rest.area() - 4.0 * pi).abs() < 1e-13
  if size < 1e-3 {
    flat_area = sides(flat).sum(((a, b)) => a.0 * b.1 - a.1 * b.0) / 2.0
    expect (region.area() / flat_area - 1.0).abs() < 1e-6
  }
}

test "moving a corner is refused just when the flat picture then crosses itself" (seed: Int) {
  var rng = random.new(seed)
  (center, size) = (anywhere(edit rng), 10.0.powi(rng.between(-6, 2)))
  var corners = star(center, size, rng.between(4, 30), edit rng)
  corners[rng.below(corners.size)] = near(center, size, edit rng)

  flat = corners.map(corner => flatten(center, corner))
  if flat_cross(flat, flat) {
    expect Region.from_loop(corners) fails :edges_cross(_, _)
  } else {
    expect Region.from_loop(corners) succeeds
  }
}

test "two stars relate as their flat pictures do" (seed: Int) {
  var rng = random.new(seed)
  (center, size) = (anywhere(edit rng), 0.3 * 10.0.powi(rng.between(-6, 0)))
  first = star(center, size, rng.between(4, 60), edit rng)
  second = star(
    near(center, size, edit rng),
    size * (0.01 + 0.5 * rng.float()),
    rng.between(4, 60),
    edit rng,
  )

  (a, b) = (first.map(point => flatten(center, point)), second.map(point => flatten(center, point)))
  relation = Region.from_loop(first).relation_to(Region.from_loop(second))
  if flat_cross(a, b) {
    expect relation == :overlapping
  } else if flat_contains(a, b[0]) {
    expect relation == :contains
  } else {
    expect relation == if flat_contains(b, a[0]) { :within } else { :apart }
  }
}
