// How a cloud of points is spread out.
import ./direction { Vector }

// Returns two of the points that are about as far apart as any.
internal fn far_pair(points: [Vector]) -> (Vector, Vector) {
  require not points.is_empty()

  a = farthest_from(points[0], points)
  (a, farthest_from(a, points))
}

internal fn farthest_from(origin: Vector, points: [Vector]) -> Vector {
  require not points.is_empty()

  points.max_by(point => (point - origin).length_squared()) else never
}
