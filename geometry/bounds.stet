// Boxes around edges, for ruling out the ones that an arc can't touch.
//
// The tests here use floats, so they lean toward "may touch", and exact tests have the last word.
import ./direction { Direction, Vector, unit_normal }
import ./spread { far_pair }
import ./tolerances { search_radius }

// This is well above the rounding error in a dot product of unit vectors.
const margin = 1e-14

// An arc, prepared for testing against many boxes. Its normal is zero if it has no one great
// circle.
internal data Arc { start: Vector, end: Vector, normal: Vector, stretch: F64 }

internal fn Arc.between(from: Direction, to: Direction) -> Arc {
  (start, end) = (from.unit_vector(), to.unit_vector())
  Arc { start, end, normal: unit_normal(from, to), stretch: stretch_between(start, end) }
}

// Each point of an arc is a point of its chord, scaled up by at most this much. It's infinite if
// the ends are opposite.
internal fn stretch_between(start: Vector, end: Vector) -> F64 {
  2.0 / max((start + end).length() - margin, 0.0)
}

// The range of the dot products of some points on the sphere with an axis.
internal data Interval { low: F64, high: F64 }

// Widens a range that holds the ends of some arcs, so that it holds the arcs.
fn Interval.bulged(self, stretch: F64) -> Interval {
  (low, high) = (@low - margin, @high + margin)
  Interval {
    low: if low < 0.0 { max(low * stretch, -1.0 - margin) } else { low },
    high: if high > 0.0 { min(high * stretch, 1.0 + margin) } else { high },
  }
}

// A box that's turned to fit what it holds, so that long slanted edges still get a thin one.
internal type Bounds { axes: [Vector; 3], intervals: [Interval; 3] }

// Holds every arc that joins two of the points, if it stretches no more than the given amount, and
// whatever is within `search_radius` of it.
internal fn Bounds.around(points: [Vector], stretch: F64) -> Bounds {
  require not points.is_empty()

  axes = fitted_axes(points)
  var intervals = [Interval { low: 0.0, high: 0.0 }; 3]
  for i, axis in axes {
    Interval { low, high } = extent_along(axis, points).bulged(stretch)
    intervals[i] = Interval { low: low - search_radius, high: high + search_radius }
  }

  Bounds { axes, intervals }
}

fn extent_along(axis: Vector, points: [Vector]) -> Interval {
  var low = F64.infinity(), high = -F64.infinity()
  for point in points {
    (low, high) = (min(low, point.dot(axis)), max(high, point.dot(axis)))
  }

  Interval { low, high }
}

// Returns unit vectors at right angles, which run across the points, along them and up from them.
fn fitted_axes(points: [Vector]) -> [Vector; 3] {
  require not points.is_empty()

  (a, b) = far_pair(points)
  along = (b - a).normalize() else panic("an edge's ends are different")

  // If a and b are about opposite, `across` is mostly rounding, and wouldn't give a right angle.
  across = a.cross(along)
  fitted = if across.length() > 1e-9 {
    across.cross(along).normalize()
  } else {
    along.unit_perpendicular()
  }

  up = fitted else panic("neither vector is zero")
  [along.cross(up), along, up]
}

internal fn Bounds.may_touch(self, arc: Arc) -> Bool {
  var center_height = 0.0, reach = margin
  for i, axis in @axes {
    Interval { low, high } = @intervals[i]
    (start, end) = (arc.start.dot(axis), arc.end.dot(axis))
    covered = Interval { low: min(start, end), high: max(start, end) }.bulged(arc.stretch)
    if covered.high < low or covered.low > high { return false }

    slope = arc.normal.dot(axis)
    center_height += slope * 0.5 * (low + high)
    reach += slope.abs() * 0.5 * (high - low)
  }

  // The box also has to reach the plane of the arc's great circle.
  center_height.abs() <= reach
}

// How wide the box is, across the line between its two farthest points.
internal fn Bounds.width(self) -> F64 { @intervals[0].high - @intervals[0].low }

// The square of the distance to the nearest point of the box, and then to its farthest.
internal fn Bounds.distances_to(self, point: Vector) -> (F64, F64) {
  var nearest = 0.0, farthest = 0.0
  for i, axis in @axes {
    Interval { low, high } = @intervals[i]
    (offset, half) = ((point.dot(axis) - 0.5 * (low + high)).abs(), 0.5 * (high - low))
    gap = max(offset - half, 0.0)
    nearest += gap * gap
    farthest += (offset + half) * (offset + half)
  }

  (nearest, farthest)
}
