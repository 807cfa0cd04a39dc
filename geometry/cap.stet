// Circles that hold a region.
//
// The search for a center only proposes. The radius is then measured from that center, so a poor
// one can make a cap loose, but never wrong.
import math { pi }
import ./boundary { Boundary }
import ./bounds { farthest_from }
import ./direction { Direction, Vector, nearest_to }
import ./edge { Edge }

// Covers the rounding in an angle, both when the radius is measured and when a point is tested.
const rounding_margin = 1e-14

// The points within `radius` radians of the center. A radius of pi covers the whole sphere.
pub data Cap { center: Direction, radius: F64 }

pub fn Cap.contains(self, point: Direction) -> Bool {
  @radius >= pi or @center.angle_to(point) <= @radius
}

// Bounds what's on the left of the loops, or on their right if they're reversed. Returns none if
// that's empty.
pub fn around(boundary: Boundary, is_reversed: Bool) -> Cap? {
  claim (result is none) == (boundary.outline.edges.is_empty() and not is_reversed)
  claim if result is some(cap) { is_bound(cap, boundary, is_reversed) }

  edges = boundary.outline.edges
  whole_sphere = Cap { center: Direction.north_pole(), radius: pi }
  if edges.is_empty() {
    return if is_reversed { whole_sphere } else { none }
  }

  // The first of these is the best center for a region that fits in a hemisphere. For others, the
  // centroid suits most, and the axis of a loop suits a band around the globe, which has no
  // centroid.
  largest = boundary.outline.loops.max_by(span => span.end - span.start) else never
  axes = [middle_of_vertices(edges), moment(edges), moment(boundary.outline.edges_of(largest))]
  centers = axes.filter_map(nearest_to).flat_map(center => [center, center.opposite()])

  caps = centers.map(center => centered_at(center, boundary, is_reversed))
  caps.min_by(cap => cap.radius) else whole_sphere
}

// Whether a cap holds the region's vertices, and is the whole sphere if the region has the point
// that's farthest from its center.
spec fn is_bound(cap: Cap, boundary: Boundary, is_reversed: Bool) -> Bool {
  (every edge in boundary.outline.edges { cap.contains(edge.start) })
    and (cap.radius == pi or boundary.encloses(cap.center.opposite()) == is_reversed)
}

fn centered_at(center: Direction, boundary: Boundary, is_reversed: Bool) -> Cap {
  claim is_bound(result, boundary, is_reversed)

  covers_far_point = boundary.encloses(center.opposite()) != is_reversed
  radius = if covers_far_point { pi } else { radius_from(center, boundary.outline.edges) }
  Cap { center, radius }
}

// If a region leaves out the point opposite the center, then its farthest point is on its border.
fn radius_from(center: Direction, edges: [Edge]) -> F64 {
  claim result == pi or every edge in edges { center.angle_to(edge.start) <= result }

  var radius = 0.0
  for done, edge in edges {
    invariant radius.is_nan() or every i in 0..done { center.angle_to(edges[i].start) <= radius }

    radius = max(radius, farthest_angle(center, edge))
  }

  if radius + rounding_margin < pi { radius + rounding_margin } else { pi }
}

// Leaves out the edge's end, which is the start of the next edge.
fn farthest_angle(center: Direction, edge: Edge) -> F64 {
  claim result.is_nan() or center.angle_to(edge.start) <= result

  normal = edge.normal().to_vector()
  target = center.unit_vector()

  // An edge that sets out away from the center, and arrives heading toward it, peaks in between.
  has_peak = normal.cross(edge.start.on_cube()).dot(target) < 0.0
    and normal.cross(edge.end.on_cube()).dot(target) > 0.0

  to_start = center.angle_to(edge.start)
  if not has_peak { return to_start }
  max(to_start, pi - normal.dot(target).abs().atan2(normal.cross(target).length()))
}

// Points at the centroid of what's on the left of some whole loops.
fn moment(edges: [Edge]) -> Vector {
  var total = Vector.zero()
  for edge in edges {
    total += edge.normal().to_vector().normalize_or_zero() * edge.start.angle_to(edge.end)
  }

  total
}

type Support = List<Vector> where 2 <= it.size <= 3

// A circle through two or three points. `reach` is its radius as a straight line, squared.
data Circle { center: Vector, reach: F64, support: List<Vector> }

// Finds the center of the smallest circle around the vertices, if they fit in a hemisphere. The
// circle takes in the farthest vertex until that no longer makes it grow (Elzinga and Hearn).
fn middle_of_vertices(edges: [Edge]) -> Vector {
  require not edges.is_empty()

  vertices = edges.map(edge => edge.start.unit_vector())
  var circle = Circle { center: vertices[0], reach: 0.0, support: [vertices[0]] }

  // A reach is never negative, so its bits grow when it does, and they can't do that forever.
  var reach_bits: u64 = 0
  loop {
    decreases u64.max_value() - reach_bits

    grown = grow(circle, farthest_from(circle.center, vertices)) else return circle.center
    grown_bits = grown.reach.bits()
    if grown_bits <= reach_bits { return circle.center }
    (circle, reach_bits) = (grown, grown_bits)
  }
}

// The smallest circle that passes through a new point and holds those that supported the old one.
fn grow(circle: Circle, point: Vector) -> Circle? {
  var supports = List<Support>()
  for i, first in circle.support {
    supports.push([point, first])
    for second in circle.support[..i] { supports.push([point, first, second]) }
  }

  circles = supports.filter_map(support => {
    center = try equidistant_point(support).normalize()
    var reach = (point - center).length_squared()
    for held in circle.support { reach = max(reach, (held - center).length_squared()) }
    Circle { center, reach, support }
  })

  circles.min_by(each_circle => each_circle.reach)
}

// The midpoint of two points, or the circumcenter of three. It's zero if they're on a line.
fn equidistant_point(points: [Vector]) -> Vector {
  require points.size >= 2

  if points.size == 2 { return points[0].mix(points[1], 0.5) }

  (u, v) = (points[1] - points[0], points[2] - points[0])
  normal = u.cross(v)
  if normal.length_squared() == 0.0 { return Vector.zero() }

  offset = (v * u.length_squared() - u * v.length_squared()).cross(normal)
  points[0] + offset * (0.5 / normal.length_squared())
}
