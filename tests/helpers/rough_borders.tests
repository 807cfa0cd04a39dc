// Makes borders that just miss each other, and measures how close a point is to one.
import random { Rng }
import ../../geometry/samples { along, anywhere, beside, heading }
import ../../globe { Direction }

pub fn edges_of(loops: [List<Direction>]) -> List<(Direction, Direction)> {
  loops.flat_map(
    points => List.filled_by(points.size, i => (points[i], points[(i + 1) % points.size]))
  )
}

// This is right to within a step of the grid.
pub fn distance(point: Direction, start: Direction, end: Direction) -> F64 {
  vector = point.unit_vector()
  angle = vector.dot(heading(start, end)).atan2(vector.dot(start.unit_vector()))
  nearest = beside(start, end, angle.clamp(0.0, start.angle_to(end)), 0.0)
  min(point.angle_to(nearest), point.angle_to(end))
}

pub fn edges_within(limit: F64, point: Direction, edges: [(Direction, Direction)]) -> Int {
  edges.count(((start, end)) => distance(point, start, end) <= limit)
}

pub fn shaken(points: [Direction], edit rng: Rng) -> List<Direction> {
  error = [0.0, 4e-12, 1e-11, 2e-11, 6e-11, 4e-10][rng.below(6)]
  points.map(
    point => along(point.unit_vector() + anywhere(edit rng).unit_vector() * (error * rng.float()))
  )
}

// Adds a vertex to some of the edges, often close to an end.
pub fn divided(points: List<Direction>, edit rng: Rng) -> List<Direction> {
  var more = List<Direction>()
  for (start, end) in edges_of([points]) {
    more.push(start)
    length = start.angle_to(end)
    angles = [length * rng.float(), 2e-10 * rng.float(), length - 2e-10 * rng.float()]
    if rng.chance(0.3) { more.push(beside(start, end, angles[rng.below(3)], 0.0)) }
  }

  more
}
