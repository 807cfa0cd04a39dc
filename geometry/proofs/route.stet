// Why counting crossings works: a round trip crosses closed loops an even number of times.
part of edge

pub spec fn count_crossings(edges: [Edge], from: Direction, to: Direction) -> Int {
  edges.count(edge => Route { from, to }.crossing(edge) != 0)
}

pub spec fn Edge.is_proper(self) -> Bool { @start != @end and @start != @end.opposite() }

// Whether the edges make loops, so that each point is left as often as it's reached.
pub spec fn are_closed(edges: [Edge]) -> Bool {
  is_permutation(edges.map(edge => edge.start), edges.map(edge => edge.end))
}

// This holds for any three points, even if they're equal, opposite or exactly on the loops.
pub proof fn round_trips_are_even(edges: [Edge], a: Direction, b: Direction, c: Direction) {
  require are_closed(edges), every edge in edges { edge.is_proper() }
  claim (count_crossings(edges, a, b) + count_crossings(edges, b, c) + count_crossings(edges, c, a))
      % 2
    == 0

  crossings_match_ends(edges, a, b, c)

  // Each vertex is both a start and an end, so the two cancel.
  (starts, ends) = (edges.map(edge => edge.start), edges.map(edge => edge.end))
  permutation_sum(starts, ends, point => in_triangle(a, b, c, point))
}

pub proof fn reversing_keeps_count(
  forward: [Edge],
  backward: [Edge],
  from: Direction,
  to: Direction,
) {
  require is_permutation(backward, forward.map(edge => edge.reversed()))
  require every edge in forward { edge.is_proper() }
  claim count_crossings(backward, from, to) == count_crossings(forward, from, to)

  route = Route { from, to }
  prove every edge in forward { route.crossing(edge.reversed()) == -route.crossing(edge) } by {
    // Each edge is crossed the other way, or still not at all.
    reversing_negates_crossings(edge, route)
  }
}

proof fn crossings_match_ends(edges: [Edge], a: Direction, b: Direction, c: Direction) {
  require every edge in edges { edge.is_proper() }
  claim (
    count_crossings(edges, a, b) + count_crossings(edges, b, c) + count_crossings(edges, c, a)
      + edges.map(edge => edge.start).sum(point => in_triangle(a, b, c, point))
      + edges.map(edge => edge.end).sum(point => in_triangle(a, b, c, point))
  ) % 2 == 0

  if edges.last() is some(last) {
    crossings_match_ends(edges[..edges.size - 1], a, b, c)
    crossings_enter_or_leave(last, a, b, c)
  }
}

// An edge's crossings of a triangle's sides say whether it enters or leaves the triangle.
proof fn crossings_enter_or_leave(edge: Edge, a: Direction, b: Direction, c: Direction) {
  require edge.is_proper()
  claim Route { from: a, to: b }.crossing(edge)
      + Route { from: b, to: c }.crossing(edge)
      + Route { from: c, to: a }.crossing(edge)
    == in_triangle(a, b, c, edge.start) - in_triangle(a, b, c, edge.end)

  crossing_by_volumes(edge, a, b)
  crossing_by_volumes(edge, b, c)
  crossing_by_volumes(edge, c, a)
  volumes_enter_or_leave(ray(edge.start), ray(edge.end), nudged(a), nudged(b), nudged(c))
}

// This is 1 inside a triangle that runs counterclockwise, -1 inside one that doesn't, and 0
// outside.
spec fn in_triangle(a: Direction, b: Direction, c: Direction, point: Direction) -> Int {
  opaque

  winding_of(nudged(a), nudged(b), nudged(c), ray(point))
}

spec fn winding_of(a: Ray, b: Ray, c: Ray, point: Ray) -> Int {
  winding(volume(a, b, c), volume(a, b, point), volume(b, c, point), volume(c, a, point))
}

spec fn winding(whole: Int, ab: Int, bc: Int, ca: Int) -> Int {
  if whole >= 0 { Int(ab > 0 and bc > 0 and ca > 0) } else { -Int(ab < 0 and bc < 0 and ca < 0) }
}

// Coordinates are bounded, so 2^-86 is a small enough e for the nudge. These are scaled by e^-3.
spec fn nudge() -> Ray { Ray { x: 1 << 172, y: 1 << 86, z: 1 } }
spec fn nudged(point: Direction) -> Ray { moved(ray(point), 1 << 258, nudge()) }

spec fn moved(point: Ray, scale: Int, offset: Ray) -> Ray {
  Ray {
    x: scale * point.x + offset.x,
    y: scale * point.y + offset.y,
    z: scale * point.z + offset.z,
  }
}

proof fn volume_of_moved(a: Ray, b: Ray, c: Ray, scale: Int, offset: Ray) {
  claim volume(a, b, moved(c, scale, offset)) == scale * volume(a, b, c) + volume(a, b, offset)
  claim volume(moved(a, scale, offset), moved(b, scale, offset), c)
    == scale * (scale * volume(a, b, c) + volume(b, c, offset) - volume(a, c, offset))
}

proof fn volume_by_normal(a: Direction, b: Direction, c: Ray) {
  claim volume(ray(a), ray(b), c) == cross(a, b).x * c.x + cross(a, b).y * c.y + cross(a, b).z * c.z
}

// A crossing, from the heights of the route's ends above the edge, and the edge's above the route.
spec fn crossing_from(from: Int, to: Int, start: Int, end: Int) -> Int {
  Int(from < 0 < to and end < 0 <= start) - Int(to < 0 < from and start < 0 <= end)
}

spec fn crossing_of(start: Ray, end: Ray, from: Ray, to: Ray) -> Int {
  crossing_from(
    volume(start, end, from),
    volume(start, end, to),
    volume(from, to, start),
    volume(from, to, end),
  )
}

// What the nudge is for. The route starts off the edge's great circle, and if a vertex is on the
// route's great circle, then the route runs level with the edge and so can't cross it.
spec fn is_clear(start: Ray, end: Ray, from: Ray, to: Ray) -> Bool {
  volume(start, end, from) != 0
    and (volume(from, to, start) != 0 and volume(from, to, end) != 0
      or volume(start, end, from) == volume(start, end, to))
}

proof fn crossing_by_volumes(edge: Edge, from: Direction, to: Direction) {
  require edge.is_proper()
  claim Route { from, to }.crossing(edge)
    == crossing_of(ray(edge.start), ray(edge.end), nudged(from), nudged(to))
  claim is_clear(ray(edge.start), ray(edge.end), nudged(from), nudged(to))

  side_of_edge(edge, from)
  side_of_edge(edge, to)
  side_of_route(Route { from, to }, edge.start)
  side_of_route(Route { from, to }, edge.end)
  ties_are_level(edge, from, to)
}

proof fn nudge_only_breaks_ties(total: Int, unnudged: Int, slope: Ray) {
  require total == (1 << 258) * unnudged + slope.x * nudge().x + slope.y * nudge().y + slope.z
  require every part in [slope.x, slope.y, slope.z] { -(1 << 84) < part < 1 << 84 }

  spec first = if unnudged != 0 {
    unnudged
  } else if slope.x != 0 {
    slope.x
  } else if slope.y != 0 {
    slope.y
  } else {
    slope.z
  }

  claim (total > 0) == (first > 0), (total < 0) == (first < 0)
}

proof fn side_of_edge(edge: Edge, point: Direction) {
  require edge.is_proper()
  claim edge.has_on_left(point) == (volume(ray(edge.start), ray(edge.end), nudged(point)) > 0)
  claim volume(ray(edge.start), ray(edge.end), nudged(point)) != 0

  side_is_sign(edge.start, edge.end, point)
  reversing_swaps_sides(edge, point)
  normal = edge.normal()
  volume_of_moved(ray(edge.start), ray(edge.end), ray(point), 1 << 258, nudge())
  volume_by_normal(edge.start, edge.end, nudge())
  nudge_only_breaks_ties(
    volume(ray(edge.start), ray(edge.end), nudged(point)),
    volume(ray(edge.start), ray(edge.end), ray(point)),
    Ray { x: normal.x, y: normal.y, z: normal.z },
  )
}

proof fn side_of_route(route: Route, vertex: Direction) {
  spec height = volume(nudged(route.from), nudged(route.to), ray(vertex))
  claim route.has_on_left(vertex) == (height >= 0)
  claim if height == 0 { cross(route.to, vertex) == cross(route.from, vertex) }

  volume_of_moved(ray(route.from), ray(route.to), ray(vertex), 1 << 258, nudge())
  volume_by_normal(route.from, vertex, nudge())
  volume_by_normal(route.to, vertex, nudge())
  side_is_sign(route.from, route.to, vertex)
  (to, from) = (cross(route.to, vertex), cross(route.from, vertex))
  unnudged = volume(ray(route.from), ray(route.to), ray(vertex))
  total = (1 << 258) * unnudged
    + volume(ray(route.to), ray(vertex), nudge())
    - volume(ray(route.from), ray(vertex), nudge())
  nudge_only_breaks_ties(total, unnudged, Ray {
    x: to.x - from.x,
    y: to.y - from.y,
    z: to.z - from.z,
  })
}

proof fn ties_are_level(edge: Edge, from: Direction, to: Direction) {
  claim if cross(to, edge.start) == cross(from, edge.start)
      or cross(to, edge.end) == cross(from, edge.end) {
    volume(ray(edge.start), ray(edge.end), nudged(from))
      == volume(ray(edge.start), ray(edge.end), nudged(to))
  }

  (s, t) = (ray(edge.start), ray(edge.end))
  volume_by_normal(from, edge.start, t)
  volume_by_normal(to, edge.start, t)
  volume_by_normal(from, edge.end, s)
  volume_by_normal(to, edge.end, s)
  prove if cross(to, edge.start) == cross(from, edge.start) {
    volume(ray(from), s, t) == volume(ray(to), s, t)
  }

  prove if cross(to, edge.end) == cross(from, edge.end) {
    volume(ray(from), t, s) == volume(ray(to), t, s)
  }

  volume_of_moved(s, t, ray(from), 1 << 258, nudge())
  volume_of_moved(s, t, ray(to), 1 << 258, nudge())
}

proof fn volumes_enter_or_leave(s: Ray, t: Ray, a: Ray, b: Ray, c: Ray) {
  require is_clear(s, t, a, b), is_clear(s, t, b, c), is_clear(s, t, c, a)
  claim crossing_of(s, t, a, b) + crossing_of(s, t, b, c) + crossing_of(s, t, c, a)
    == winding_of(a, b, c, s) - winding_of(a, b, c, t)

  signs_enter_or_leave(
    volume(a, b, c),
    Ray { x: volume(s, t, a), y: volume(s, t, b), z: volume(s, t, c) },
    Ray { x: volume(b, c, s), y: volume(c, a, s), z: volume(a, b, s) },
    Ray { x: volume(b, c, t), y: volume(c, a, t), z: volume(a, b, t) },
  )
}

// The same, with the triangle's corners as the axes. There the edge runs from s to t, and n is its
// normal. The rest is a matter of signs.
proof fn signs_enter_or_leave(whole: Int, n: Ray, s: Ray, t: Ray) {
  require n.x * s.x + n.y * s.y + n.z * s.z == 0, n.x * t.x + n.y * t.y + n.z * t.z == 0
  require whole * n.x == s.y * t.z - s.z * t.y
  require whole * n.y == s.z * t.x - s.x * t.z
  require whole * n.z == s.x * t.y - s.y * t.x
  require n.x != 0, n.y != 0, n.z != 0
  require n.y == n.z or s.x != 0 and t.x != 0
  require n.z == n.x or s.y != 0 and t.y != 0
  require n.x == n.y or s.z != 0 and t.z != 0
  claim crossing_from(n.x, n.y, s.z, t.z)
      + crossing_from(n.y, n.z, s.x, t.x)
      + crossing_from(n.z, n.x, s.y, t.y)
    == winding(whole, s.z, s.x, s.y) - winding(whole, t.z, t.x, t.y)
}

// Among points on one side of the nudged hub, turning counterclockwise twice is still doing so.
pub proof fn turns_add_up(hub: Direction, a: Direction, b: Direction, c: Direction) {
  spec (to_a, to_b, to_c) =
    (Edge { start: hub, end: a }, Edge { start: hub, end: b }, Edge { start: hub, end: c })

  require to_a.is_proper(), to_b.is_proper(), to_c.is_proper()
  require to_a.has_on_left(hub) == to_b.has_on_left(hub),
    to_b.has_on_left(hub) == to_c.has_on_left(hub)
  require side(hub, a, b) >= 0, side(hub, b, c) >= 0

  claim side(hub, a, c) >= 0

  side_of_edge(to_a, hub)
  side_of_edge(to_b, hub)
  side_of_edge(to_c, hub)
  side_is_sign(hub, a, b)
  side_is_sign(hub, b, c)
  volumes_add_up(ray(hub), ray(a), ray(b), ray(c), nudged(hub))
}

proof fn volumes_add_up(hub: Ray, a: Ray, b: Ray, c: Ray, mark: Ray) {
  spec (at_a, at_b, at_c) = (volume(hub, a, mark), volume(hub, b, mark), volume(hub, c, mark))

  require at_a > 0 and at_b > 0 and at_c > 0 or at_a < 0 and at_b < 0 and at_c < 0
  require volume(hub, a, b) >= 0, volume(hub, b, c) >= 0

  claim volume(hub, a, c) >= 0

  prove volume(hub, a, c) * at_b == volume(hub, a, b) * at_c + volume(hub, b, c) * at_a
}

// An edge is less than half a turn long.
pub proof fn misses_opposite_of_ends(edge: Edge) {
  require edge.is_proper()
  claim not edge.passes_through(edge.start.opposite()), not edge.passes_through(edge.end.opposite())

  reversing_swaps_sides(edge, edge.start)
}
