// Circles that hold a region.
//
// The search for a center only proposes. The radius is then measured from that center, so a poor
// one can make a cap loose, but never wrong.
import math { pi }
import ./direction { Direction, Vector, cross, nearest_to }
import ./edge { Edge }
import ./shape { Shape }
import ./spread { farthest_from }

// Covers the rounding in an angle, both when the radius is measured and when a point is tested.
const rounding_margin = 1e-14

// A circle whose `reach` is more than this is larger than a hemisphere.
const hemisphere_reach = 2.0 + rounding_margin

// The points within `radius` radians of the center. A radius of pi covers the whole sphere.
pub data Cap { center: Direction, radius: F64 }

pub fn Cap.contains(self, point: Direction) -> Bool {
  @radius >= pi or @center.angle_to(point) <= @radius
}

pub fn around(shape: Shape) -> Cap? {
  claim (result is none) == shape.is_empty()
  claim if result is some(cap) { is_bound(cap, shape) }

  whole_sphere = Cap { center: Direction.north_pole(), radius: pi }
  if shape.is_empty() { return none }
  if shape.is_whole_sphere() { return whole_sphere }

  // The first of these is the best center for a region that fits in a hemisphere. For others, the
  // centroid suits most, and the axis of a loop suits a band around the globe, which has no
  // centroid.
  outline = shape.boundary.outline
  edges = outline.edges
  largest = outline.loops.max_by(span => span.end - span.start) else never
  axes = [middle_of_vertices(edges), moment(edges), moment(outline.edges_of(largest))]
  centers = axes.filter_map(nearest_to).flat_map(center => [center, center.opposite()])

  caps = centers.map(center => centered_at(center, shape))
  caps.min_by(cap => cap.radius) else whole_sphere
}

// Whether a cap holds the region's vertices, and is the whole sphere if the region has the point
// that's farthest from its center.
spec fn is_bound(cap: Cap, shape: Shape) -> Bool {
  (every edge in shape.edges() { cap.contains(edge.start) })
    and (cap.radius == pi or not shape.contains(cap.center.opposite()))
}

fn centered_at(center: Direction, shape: Shape) -> Cap {
  claim is_bound(result, shape)

  radius = if shape.contains(center.opposite()) { pi } else { radius_from(center, shape.edges()) }
  Cap { center, radius }
}

// If a region leaves out the point opposite the center, then its farthest point is on its border.
fn radius_from(center: Direction, edges: [Edge]) -> F64 {
  claim result == pi or every edge in edges { center.angle_to(edge.start) <= result }

  var radius = 0.0
  for done, edge in edges {
    invariant radius.is_nan() or every i in 0..done { center.angle_to(edges[i].start) <= radius }

    radius = max(radius, farthest_angle(center, edge))
  }

  if radius + rounding_margin < pi { radius + rounding_margin } else { pi }
}

// Leaves out the edge's end, which is the start of the next edge.
fn farthest_angle(center: Direction, edge: Edge) -> F64 {
  claim result.is_nan() or center.angle_to(edge.start) <= result

  normal = edge.normal().to_vector()
  target = center.unit_vector()

  // An edge that sets out away from the center, and arrives heading toward it, peaks in between.
  has_peak = normal.cross(edge.start.on_cube()).dot(target) < 0.0
    and normal.cross(edge.end.on_cube()).dot(target) > 0.0

  to_start = center.angle_to(edge.start)
  if not has_peak { return to_start }
  max(to_start, pi - normal.dot(target).abs().atan2(normal.cross(target).length()))
}

// Points at the centroid of what's on the left of some whole loops.
fn moment(edges: [Edge]) -> Vector {
  var total = Vector.zero()
  for edge in edges { total += edge.unit_normal() * edge.length() }
  total
}

// Finds the center of the smallest circle around the vertices, if they fit in a hemisphere. It fits
// a circle to a few of them, and adds the farthest one until that's already among the few.
//
// A circle can be far from the best and yet grow by less than rounding when a vertex is added. So
// growth can't say when to stop, or which of the few are no longer needed.
fn middle_of_vertices(edges: [Edge]) -> Vector {
  require not edges.is_empty()

  vertices = edges.map(edge => edge.start.unit_vector())
  var held: List<Direction> = [edges[0].start, edges[0].end]
  var center = midpoint(edges[0].start, edges[0].end)
  for _ in 0..edges.size {
    position = vertices.find_max_by(vertex => (vertex - center).length_squared()) else never
    farthest = edges[position].start
    if held.has(farthest) { break }

    // The new vertex is on the next circle's rim, unless this circle holds it, or this is a great
    // circle whose other side does.
    centers = centers_through(farthest, held) + [center, -center]
    held.push(farthest)
    points = held.map(point => point.unit_vector())
    center = centers.min_by(each_center => reach(each_center, points)) else never
    if reach(center, points) > hemisphere_reach { break }
  }

  center
}

// The radius of a circle that holds the points, as a straight line, squared.
fn reach(center: Vector, points: [Vector]) -> F64 {
  require not points.is_empty()

  (farthest_from(center, points) - center).length_squared()
}

// The centers of the circles whose rims pass through a point and one or two of the others. Each
// pair is taken in both orders, since chords from a thin triangle's sharp corner are nearly
// parallel, and give a poor center.
fn centers_through(point: Direction, others: [Direction]) -> List<Vector> {
  var axes = List<Vector>()
  for first in others {
    axes.push(midpoint(point, first))
    for second in others {
      axis = along_chord(first, point).cross(along_chord(first, second))
      axes.extend([axis, -axis])
    }
  }

  axes.filter_map(axis => axis.normalize())
}

// It's zero if the two are opposite.
fn midpoint(a: Direction, b: Direction) -> Vector {
  along_chord(a, b).cross(cross(a, b).to_vector()).normalize_or_zero()
}

// The unit vector from one point straight toward another, or zero if they're equal. Subtracting
// close points would lose digits, so for those it's found from their exact cross product.
fn along_chord(from: Direction, to: Direction) -> Vector {
  (a, b) = (from.unit_vector(), to.unit_vector())
  chord = if a.dot(b) < 0.0 { b - a } else { cross(from, to).to_vector().cross(a + b) }
  chord.normalize_or_zero()
}
