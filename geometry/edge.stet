// Tests on great-circle edges, which are exact unless they measure a distance.
//
// A point that's exactly on an edge has to count as being on one side of it. So a point that's
// being classified is nudged by (e, e^2, e^3), for an e too small to matter in any other case. The
// nudged point is a real place that no edge passes through, so all edges agree about where it is.
part proofs/edge, proofs/route

import vectors { vec3 }
import ./direction { Direction, Normal, Vector, cross, cube_radius, nearest_to, unit_normal }
import ./tolerances { tolerance }

// The shorter arc between two points, which are neither equal nor opposite.
pub data Edge { start: Direction, end: Direction }

pub fn Edge.reversed(self) -> Edge { Edge { start: @end, end: @start } }

// This is the same for an edge and its reverse.
internal fn Edge.undirected(self) -> Edge {
  if @start.sort_key() < @end.sort_key() { self } else { @reversed() }
}

// A loop's edges, including any that have no length.
internal fn edges_of_loop(points: [Direction]) -> List<Edge> {
  List.filled_by(points.size, i => Edge { start: points[i], end: points[(i + 1) % points.size] })
}

internal fn Edge.normal(self) -> Normal { cross(@start, @end) }
internal inline fn Edge.unit_normal(self) -> Vector { unit_normal(@start, @end) }

// Returns 1 if c is on the left of travel from a to b, -1 if it's on the right, and 0 if the three
// are on one great circle.
internal fn side(a: Direction, b: Direction, c: Direction) -> Int {
  claim never panics

  normal = cross(a, b)
  Int((normal.x * c.x + normal.y * c.y + normal.z * c.z).sign())
}

// Whether the nudged point is on the left of the edge's great circle.
internal fn Edge.has_on_left(self, point: Direction) -> Bool {
  unnudged = side(@start, @end, point)
  if unnudged != 0 { return unnudged > 0 }

  normal = @normal()
  is_toward_nudge(normal.x, normal.y, normal.z)
}

// Whether a vector's dot product with the nudge is at least zero.
fn is_toward_nudge(x: i128, y: i128, z: i128) -> Bool {
  if x != 0 { x > 0 } else if y != 0 { y > 0 } else { z >= 0 }
}

// Returns a vector along the cross product of a point and the nudge.
internal fn nudge_normal(point: Direction) -> Vector {
  is_on_x_axis = point.y == 0 and point.z == 0
  point.unit_vector().cross(if is_on_x_axis { vec3(0.0, 1.0, 0.0) } else { vec3(1.0, 0.0, 0.0) })
}

// Whether the point is exactly on the edge, which includes its ends.
internal fn Edge.passes_through(self, point: Direction) -> Bool {
  claim never panics

  if point == @start or point == @end { return true }
  if side(@start, @end, point) != 0 { return false }

  normal = @normal()
  have_same_signs(cross(@start, point), normal) and have_same_signs(cross(point, @end), normal)
}

// For parallel vectors, this says whether they point the same way.
fn have_same_signs(a: Normal, b: Normal) -> Bool {
  a.x.sign() == b.x.sign() and a.y.sign() == b.y.sign() and a.z.sign() == b.z.sign()
}

// Whether the point is on the edge, give or take the tolerance.
internal inline fn Edge.passes_near(self, point: Direction) -> Bool {
  claim if @passes_through(point) { result }
  claim never panics

  not @is_far_from_circle(point) and (@passes_through(point) or @distance_to(point) <= tolerance)
}

// Whether an end of either edge is near the other edge, without being exactly on it.
pub fn Edge.nearly_touches(self, other: Edge) -> Bool {
  @just_misses(other.start)
    or @just_misses(other.end)
    or other.just_misses(@start)
    or other.just_misses(@end)
}

internal fn Edge.just_misses(self, point: Direction) -> Bool {
  @passes_near(point) and not @passes_through(point)
}

// Rules out most points without a float. The tolerance is at most 38 steps of the grid, and the
// normal's length is under `2 * cube_radius * span`.
inline fn Edge.is_far_from_circle(self, point: Direction) -> Bool {
  Normal { x, y, z } = @normal()
  span = (@end.x - @start.x).abs() + (@end.y - @start.y).abs() + (@end.z - @start.z).abs()
  (x * point.x + y * point.y + z * point.z).abs() > i128(40 * 2 * cube_radius) * span
}

// The straight distance to the edge's nearest point, which for a close one is the angle.
internal fn Edge.distance_to(self, point: Direction) -> F64 {
  (start, end, target) = (@start.unit_vector(), @end.unit_vector(), point.unit_vector())
  normal = @unit_normal()
  is_alongside = normal.cross(start).dot(target) > 0.0 and end.cross(normal).dot(target) > 0.0
  if is_alongside { return normal.dot(target).abs() }
  min((target - start).length(), (target - end).length())
}

// How far along the edge a point beside it is, in radians. It's negative before the start.
internal fn Edge.progress_to(self, point: Direction) -> F64 {
  (start, target) = (@start.unit_vector(), point.unit_vector())
  ahead = @unit_normal().cross(start)
  target.dot(ahead).atan2(target.dot(start))
}

// Whether the edge runs the same way as another that it's alongside.
internal fn Edge.runs_with(self, other: Edge) -> Bool {
  other.progress_to(@start) < other.progress_to(@end)
}

// Whether two edges cross at a point that isn't an end of either.
internal fn Edge.crosses(self, other: Edge) -> Bool {
  claim never panics

  // Each edge has to straddle the other's great circle. Those circles meet twice, and the signs
  // match only if both edges pass through the same one of those points.
  first = side(@start, @end, other.start)
  first != 0
    and side(@start, @end, other.end) == -first
    and side(other.start, other.end, @start) == -first
    and side(other.start, other.end, @end) == first
}

// Where two edges cross, rounded to the grid. It's as accurate for edges that are almost parallel,
// or whose ends are almost opposite, as for any others.
internal fn Edge.crossing_point(self, other: Edge) -> Direction {
  // The point is a sum of the two ends, each weighted by the other's height over the great circle.
  // The weight that they share goes on their exact sum, since their floats could cancel.
  (start_height, end_height) = (other.height_of(@start).abs(), other.height_of(@end).abs())
  closer = if start_height < end_height { @start } else { @end }
  shared = (@start.on_cube() + @end.on_cube()) * F64(min(start_height, end_height))
  extra = closer.on_cube() * F64((start_height - end_height).abs())
  nearest_to(shared + extra) else panic("edges that cross aren't on one great circle")
}

// The distance from the plane of the edge's great circle, times a factor that the edge decides.
fn Edge.height_of(self, point: Direction) -> i128 {
  Normal { x, y, z } = @normal()
  x * point.x + y * point.y + z * point.z
}

// In radians.
internal fn Edge.length(self) -> F64 { @start.angle_to(@end) }

// Halfway along the edge, rounded to the grid.
internal fn Edge.middle(self) -> Direction {
  (start, angle) = (@start.unit_vector(), 0.5 * @length())
  ahead = @unit_normal().cross(start)
  nearest_to(start * angle.cos() + ahead * angle.sin()) else panic("it's a unit vector")
}

// The shorter arc between two nudged points. They may be any points, even equal or opposite ones,
// since opposite points are no longer opposite once both are nudged the same way.
pub data Route { from: Direction, to: Direction }

// Returns 1 if the route crosses onto the edge's left, -1 if onto its right, and otherwise 0.
internal fn Route.crossing(self, edge: Edge) -> Int {
  claim never panics
  claim -1 <= result <= 1

  starts_on_left = edge.has_on_left(@from)
  is_crossed = edge.has_on_left(@to) != starts_on_left
    and @has_on_left(edge.start) != starts_on_left
    and @has_on_left(edge.end) == starts_on_left

  if not is_crossed { 0 } else if starts_on_left { -1 } else { 1 }
}

// A vertex that's exactly on the route counts as on its left, for every edge that ends there.
fn Route.has_on_left(self, vertex: Direction) -> Bool {
  unnudged = side(@from, @to, vertex)
  if unnudged != 0 { return unnudged > 0 }

  (to, from) = (cross(@to, vertex), cross(@from, vertex))
  is_toward_nudge(to.x - from.x, to.y - from.y, to.z - from.z)
}

// Whether the edge crosses, touches or nearly touches the arc between two points, which may be
// equal or opposite. This is what a search for edges mustn't miss.
internal fn Edge.meets(self, from: Direction, to: Direction) -> Bool {
  arc = Edge { start: from, end: to }
  Route { from, to }.crossing(self) != 0
    or @crosses(arc)
    or @passes_near(from)
    or @passes_near(to)
    or (from != to and from != to.opposite() and arc.passes_near(@start))
}

// No point is on both sides of an edge, or on neither, even if it's exactly on the edge.
pub proof fn reversing_swaps_sides(edge: Edge, point: Direction) {
  require edge.start != edge.end, edge.start != edge.end.opposite()

  claim edge.reversed().has_on_left(point) != edge.has_on_left(point)
}

// So two regions that share an edge count the same crossings of it.
pub proof fn reversing_negates_crossings(edge: Edge, route: Route) {
  require edge.start != edge.end, edge.start != edge.end.opposite()

  claim route.crossing(edge.reversed()) == -route.crossing(edge)
}
