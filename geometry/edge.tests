import math { pi }
import random { Rng }
import ./samples { along, anywhere, at, heading, lattice, toward }

const equator = Edge { start: at(0.0, 0.0), end: at(0.0, 90.0) }

test "north is on the left of an edge that runs east" {
  expect equator.has_on_left(at(1e-10, 45.0))
  expect not equator.has_on_left(at(-1e-10, 45.0))
}

test "a point on an edge is on the left in just one direction of travel" {
  point = at(0.0, each(0.0, 45.0, 90.0, 180.0))
  expect equator.has_on_left(point) != equator.reversed().has_on_left(point)
}

test "an edge passes through the points between its ends" {
  expect equator.passes_through(at(0.0, each(0.0, 1e-10, 45.0, 90.0)))
  expect not equator.passes_through(at(0.0, each(-1e-10, 91.0, 180.0, 225.0, 270.0)))
  expect not equator.passes_through(at(1e-10, 45.0))
}

test "edges that touch, or that straddle each other from opposite sides, don't cross" {
  expect equator.crosses(Edge { start: at(-1.0, 45.0), end: at(1.0, 45.0) })
  expect not equator.crosses(Edge { start: at(0.0, 45.0), end: at(1.0, 45.0) })
  expect not equator.crosses(Edge { start: at(-1.0, 225.0), end: at(1.0, 225.0) })
  expect not equator.crosses(Edge { start: at(0.0, 45.0), end: at(0.0, 135.0) })
}

// Finds where the two great circles meet, and checks that it's no detour for either edge.
fn crosses_by_distance(a: Edge, b: Edge) -> Bool {
  line = a.normal().to_vector().cross(b.normal().to_vector())
  meeting = Direction.from_vector(line.x, line.y, line.z) catch _ { return false }
  [meeting, meeting.opposite()].any(point => [a, b].all(edge => {
    edge.start.angle_to(point) + point.angle_to(edge.end) < edge.start.angle_to(edge.end) + 1e-12
  }))
}

test "edges cross when their great circles meet on both of them" (seed: Int) {
  var rng = random.new(seed)
  for _ in 0..20 {
    a = Edge { start: anywhere(edit rng), end: anywhere(edit rng) }
    b = Edge { start: anywhere(edit rng), end: anywhere(edit rng) }
    expect a.crosses(b) == crosses_by_distance(a, b)
    expect (Route { from: a.start, to: a.end }.crossing(b) != 0) == a.crosses(b)
  }
}

// These routes run through vertices, along edges and between opposite points.
test "the crossings on a route say whether it entered or left a triangle" {
  (a, b, c) = each(
    (toward(1, 0, 0), toward(0, 1, 0), toward(0, 0, 1)),
    (toward(-1, 0, 0), toward(1, -1, 1), toward(0, 1, 1)),
    (toward(1, 1, -1), toward(1, -1, -1), toward(-1, 0, -1)),
  )

  edges = [Edge { start: a, end: b }, Edge { start: b, end: c }, Edge { start: c, end: a }]
  expect side(a, b, c) == 1

  points = lattice(2)
  for from in points {
    was_inside = edges.all(edge => edge.has_on_left(from))
    for to in points {
      is_inside = edges.all(edge => edge.has_on_left(to))
      route = Route { from, to }
      expect edges.sum(edge => route.crossing(edge)) == Int(is_inside) - Int(was_inside)
    }
  }
}

test "an edge passes near the points that are within 1e-11 radians of it" (seed: Int) {
  var rng = random.new(seed)
  start = anywhere(edit rng)
  (up, ahead) = (start.unit_vector(), heading(start, anywhere(edit rng)))
  length = 10.0.powi(rng.between(-11, 0))
  edge = Edge { start, end: along(up + ahead * length) }
  middle = (up + ahead * (length * rng.float())).normalize_or_zero()
  for distance in [0.0, 0.9e-11, 1.1e-11, 1e-6] {
    for point in [along(middle + up.cross(ahead) * distance), along(up - ahead * distance)] {
      expect (edge.distance_to(point) - distance).abs() < 1e-12
      expect edge.passes_near(point) == (distance < 1e-11)
      expect edge.reversed().passes_near(point) == (distance < 1e-11)
      expect not edge.passes_near(point.opposite())
    }
  }
}

test "edges that cross at a point of the grid give that point" {
  slanted = Edge { start: toward(2, 1, -1), end: toward(1, 2, 1) }
  expect equator.crossing_point(slanted) == toward(1, 1, 0)
  expect slanted.reversed().crossing_point(equator) == toward(1, 1, 0)
  expect equator.middle() == toward(1, 1, 0)
}

// Rounding moves a point by at most half the diagonal of the grid.
const rounding = 3.3e-13

// An edge through a point, which may be tiny, or have ends that are all but opposite.
fn edge_through(center: Direction, turn: F64, edit rng: Rng) -> Edge {
  up = center.unit_vector()
  east = up.unit_perpendicular() else panic("it's a unit vector")
  ahead = east * turn.cos() + up.cross(east) * turn.sin()
  small = 10.0.powi(rng.between(-9, 0))
  (length, share) = (if rng.chance(0.5) { small } else { pi - small }, 0.1 + 0.8 * rng.float())
  (behind, beyond) = (length * share, length * (1.0 - share))
  Edge {
    start: along(up * behind.cos() - ahead * behind.sin()),
    end: along(up * beyond.cos() + ahead * beyond.sin()),
  }
}

test "a crossing point is on both edges, however long or nearly parallel they are" (seed: Int) {
  var rng = random.new(seed)
  for _ in 0..100 {
    (center, turn) = (anywhere(edit rng), pi * rng.float())
    a = edge_through(center, turn, edit rng)
    b = edge_through(center, turn + 10.0.powi(rng.between(-13, 0)), edit rng)
    if not a.crosses(b) { continue }

    point = a.crossing_point(b)
    expect a.distance_to(point) <= rounding and b.distance_to(point) <= rounding
  }
}

test "an edge's middle is on it, and as far from one end as from the other" (seed: Int) {
  var rng = random.new(seed)
  edge = edge_through(anywhere(edit rng), pi * rng.float(), edit rng)
  middle = edge.middle()
  expect edge.distance_to(middle) <= rounding
  expect (middle.angle_to(edge.start) - middle.angle_to(edge.end)).abs() <= 2.0 * rounding
}
