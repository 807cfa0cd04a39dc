// Why it doesn't matter which edges a search adds, or which reference a count starts from.
part of boundary

proof fn counts_agree(edges: [Edge], nearby: [Size], route: Route) {
  require every position in nearby { position < edges.size }
  require every position, edge in edges {
    if route.crossing(edge) != 0 { nearby.count_of(position) == 1 }
  }

  claim nearby.count(position => route.crossing(edges[position]) != 0)
    == count_crossings(edges, route.from, route.to)

  counts_agree_below(edges, nearby, route, edges.size)
}

proof fn counts_agree_below(edges: [Edge], nearby: [Size], route: Route, limit: Int) {
  require 0 <= limit <= edges.size
  require every position, edge in edges {
    if route.crossing(edge) != 0 { nearby.count_of(position) == 1 }
  }

  claim crossed_below(edges, nearby, route, limit)
    == count_crossings(edges[..limit], route.from, route.to)

  if limit > 0 {
    counts_agree_below(edges, nearby, route, limit - 1)
    one_more_edge(edges, nearby, route, limit - 1)
  }
}

spec fn crossed_below(edges: [Edge], nearby: [Size], route: Route, limit: Int) -> Int {
  nearby.count(
    position => position < min(limit, edges.size) and route.crossing(edges[position]) != 0
  )
}

proof fn one_more_edge(edges: [Edge], nearby: [Size], route: Route, position: Size) {
  require position < edges.size
  claim crossed_below(edges, nearby, route, position + 1)
      - crossed_below(edges, nearby, route, position)
    == if route.crossing(edges[position]) != 0 { nearby.count_of(position) } else { 0 }

  if nearby.size > 0 {
    one_more_edge(edges, nearby[..nearby.size - 1], route, position)
  }
}

pub proof fn changes_at_each_edge(boundary: Boundary, a: Direction, b: Direction) {
  require boundary.tree.boxes_hold(), boundary.references_agree(boundary.references.size)
  claim if boundary.encloses(a) returns has_a and boundary.encloses(b) returns has_b {
    (has_a == has_b) == (count_crossings(boundary.outline.edges, a, b) % 2 == 0)
  }

  if boundary.references.first() is some(first) {
    if boundary.tree.run_near(a) is some(run) { any_reference_will_do(boundary, run, a) }
    if boundary.tree.run_near(b) is some(run) { any_reference_will_do(boundary, run, b) }
    detours_keep_parity(boundary.outline, first.point, a, b)
  }
}

proof fn any_reference_will_do(boundary: Boundary, index: Int, point: Direction) {
  spec references = boundary.references

  require 0 <= index < references.size, boundary.references_agree(references.size)

  claim boundary.status_from(references[index], point) == boundary.status_from(references[0], point)

  if index > 0 {
    any_reference_will_do(boundary, index - 1, point)
    detours_keep_parity(
      boundary.outline,
      references[index - 1].point,
      references[index].point,
      point,
    )
  }
}

proof fn detours_keep_parity(outline: Outline, from: Direction, via: Direction, to: Direction) {
  spec edges = outline.edges
  claim (count_crossings(edges, from, via) + count_crossings(edges, via, to)) % 2
    == count_crossings(edges, from, to) % 2

  round_trips_are_even(edges, from, via, to)
  round_trips_are_even(edges, from, to, to)
  round_trips_are_even(edges, to, to, to)
}
