// Area and perimeter on a sphere of radius 1.
import math { ExactSum, pi }
import ./boundary { Boundary }
import ./direction { Direction, Vector, cross }
import ./edge { Edge, Route, nudge_normal }
import ./outline { edges_before }

pub const sphere_area = 4.0 * pi

type Area = F64 where 0.0 <= it <= sphere_area

// The areas on the two sides of a boundary.
pub type Areas { pub readonly left: F64, pub readonly right: F64 }
  claim 0.0 <= @left <= sphere_area and 0.0 <= @right <= sphere_area
  claim (@left + @right - sphere_area).abs() <= 1e-14

pub fn perimeter(boundary: Boundary) -> F64 {
  var total = ExactSum.new()
  for edge in boundary.outline.edges { total.add(edge.length()) }
  total.value()
}

// Each loop is cut into a fan of signed triangles around its first vertex, which keeps a small
// loop's area accurate. A fan never covers the point opposite that vertex, so the fans' total is
// off by some number of whole spheres. That number is found exactly, by counting crossings, since
// rounding can't tell a sliver from the whole sphere less a sliver.
pub fn areas(boundary: Boundary) -> Areas {
  outline = boundary.outline
  probe = outline.edges.first()?.start else return with_left(0.0)

  var fans = ExactSum.new(), missing_spheres = Int(boundary.encloses(probe))
  for done, span in outline.loops {
    spec edges_done = edges_before(outline.loops, done)

    invariant -edges_done <= missing_spheres <= edges_done + 1

    edges = outline.edges_of(span)
    apex = edges[0].start
    for edge in edges { fans.add(signed_triangle_area(apex, edge)) }

    // This is how many times the fan covers the probe.
    route = Route { from: apex.opposite(), to: probe }
    missing_spheres -= edges.sum(edge => route.crossing(edge))
  }

  left = F64(missing_spheres) * sphere_area + fans.value()
  right = F64(1 - missing_spheres) * sphere_area - fans.value()

  // The smaller side is kept, since it has more accurate digits. Rounding can take a sliver's area
  // just below zero.
  smaller = Area.of(max(min(left, right), 0.0)) else panic("the two sides add up to the sphere")
  if left <= right { with_left(smaller) } else { with_left(smaller).swapped() }
}

fn with_left(area: Area) -> Areas { Areas { left: area, right: sphere_area - area } }

pub fn Areas.swapped(self) -> Areas { Areas { left: @right, right: @left } }

fn signed_triangle_area(apex: Direction, edge: Edge) -> F64 {
  // The formula loses digits if its last two corners are nearly opposite. So a long edge's farther
  // end goes first.
  Edge { start, end } = edge
  is_long = start.on_cube().dot(end.on_cube()) < 0.0
  area = if not is_long {
    triangle_area(apex, start, end)
  } else if apex.angle_to(start) > apex.angle_to(end) {
    triangle_area(start, end, apex)
  } else {
    triangle_area(end, apex, start)
  }

  // The sign jumps where an edge passes the far point, so it has to match the count of crossings.
  if edge.has_on_left(apex.opposite()) { -area } else { area }
}

// Uses tan(area / 2) = det(apex, a, b) / ((apex + a) . (apex + b)), which holds for unit vectors.
fn triangle_area(apex: Direction, first: Direction, second: Direction) -> F64 {
  (a, b) = (offset_from(apex, first), offset_from(apex, second))
  2.0 * a.across.cross(b.across).length().atan2(a.across.dot(b.across) + a.along * b.along)
}

// The sum of a vertex and the apex as unit vectors, in two parts that are each accurate however
// small they are. `across` is turned a right angle about the apex. Only their ratio matters.
data Offset { across: Vector, along: F64 }

fn offset_from(apex: Direction, vertex: Direction) -> Offset {
  if vertex == apex.opposite() { return Offset { across: nudge_normal(vertex), along: 0.0 } }

  scale = 1.0 / (apex.on_cube().length() * vertex.on_cube().length())
  across = cross(apex, vertex).to_vector() * scale
  cosine = apex.on_cube().dot(vertex.on_cube()) * scale
  along = if cosine >= 0.0 { 1.0 + cosine } else { across.length_squared() / (1.0 - cosine) }
  Offset { across, along }
}
