// Points and loops that the tests share.
import math { tau }
import random { Rng }
import vectors { Vec3 }
import ./direction { Direction, cross }

pub fn at(latitude: F64, longitude: F64) -> Direction {
  Direction.from_degrees(latitude, longitude) catch e { panic("{e}") }
}

pub fn toward(x: Int, y: Int, z: Int) -> Direction {
  Direction.from_vector(F64(x), F64(y), F64(z)) catch e { panic("{e}") }
}

// Every direction whose coordinates are at most `limit`. Many of them share a great circle.
pub fn lattice(limit: Int) -> List<Direction> {
  var points = Set<Direction>()
  for x in -limit..=limit {
    for y in -limit..=limit {
      for z in -limit..=limit {
        if (x, y, z) != (0, 0, 0) { points.add(toward(x, y, z)) }
      }
    }
  }

  points.keys()
}

pub fn anywhere(edit rng: Rng) -> Direction {
  Direction.from_vector(rng.normal(), rng.normal(), rng.normal()) catch e { panic("{e}") }
}

// Runs counterclockwise around the corners of a box of latitudes and longitudes.
pub fn box(south: F64, west: F64, north: F64, east: F64) -> List<Direction> {
  [at(south, west), at(south, east), at(north, east), at(north, west)]
}

// Runs east through evenly spaced points at one latitude, so the north pole is on its left.
pub fn ring(latitude: F64, count: Size) -> List<Direction> {
  List.filled_by(count, i => at(latitude, 360.0 * F64(i) / F64(count)))
}

// A jagged loop that runs counterclockwise around a center. `size` is the tangent of the largest
// angle between them.
pub fn star(center: Direction, size: F64, count: Size, edit rng: Rng) -> List<Direction> {
  up = center.unit_vector()
  east = up.unit_perpendicular() else panic("it's a unit vector")
  List.filled_by(count, i => {
    turn = tau * (F64(i) + 0.4 * rng.float()) / F64(count)
    offset = (east * turn.cos() + up.cross(east) * turn.sin()) * (size * (0.3 + 0.7 * rng.float()))
    along(up + offset)
  })
}

pub fn along(vector: Vec3<F64>) -> Direction {
  Direction.from_vector(vector.x, vector.y, vector.z) catch e { panic("{e}") }
}

// One or two short loops through some of the points. Most of them have a fault.
pub fn random_loops(edit rng: Rng, points: [Direction]) -> List<List<Direction>> {
  var loops = List<List<Direction>>()
  for _ in 0..=rng.below(2) {
    loops.push(List.filled_by(3 + rng.below(4), _ => points[rng.below(points.size)]))
  }

  loops
}

// The unit vector along which an edge leaves its start.
pub fn heading(start: Direction, end: Direction) -> Vec3<F64> {
  cross(start, end).to_vector().normalize_or_zero().cross(start.unit_vector())
}

// The point at an angle along an edge, moved to its left by `offset`.
pub fn beside(start: Direction, end: Direction, angle: F64, offset: F64) -> Direction {
  (up, ahead) = (start.unit_vector(), heading(start, end))
  along(up * angle.cos() + ahead * angle.sin() + up.cross(ahead) * offset)
}
