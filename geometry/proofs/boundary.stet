// Why it doesn't matter which edges a search adds, or which reference a count starts from.
part of boundary

proof fn counts_agree(edges: [Edge], nearby: [Size], route: Route) {
  require edges.size <= 1 << 48
  require every position in nearby { position < edges.size }
  require every position, edge in edges {
    if route.crossing(edge) != 0 { nearby.count_of(position) == 1 }
  }

  claim nearby.count(position => route.crossing(edges[position]) != 0)
    == count_crossings(edges, route.from, route.to)

  counts_agree_below(edges, nearby, route, edges.size)
}

proof fn counts_agree_below(edges: [Edge], nearby: [Size], route: Route, limit: Size) {
  require limit <= edges.size
  require every position, edge in edges {
    if route.crossing(edge) != 0 { nearby.count_of(position) == 1 }
  }

  claim crossed_below(edges, nearby, route, limit)
    == count_crossings(edges[..limit], route.from, route.to)

  if limit > 0 {
    counts_agree_below(edges, nearby, route, limit - 1)
    one_more_edge(edges, nearby, route, limit - 1)
  }
}

spec fn crossed_below(edges: [Edge], nearby: [Size], route: Route, limit: Int) -> Int {
  nearby.count(
    position => position < min(limit, edges.size) and route.crossing(edges[position]) != 0
  )
}

proof fn one_more_edge(edges: [Edge], nearby: [Size], route: Route, position: Size) {
  require position < edges.size
  claim crossed_below(edges, nearby, route, position + 1)
      - crossed_below(edges, nearby, route, position)
    == if route.crossing(edges[position]) != 0 { nearby.count_of(position) } else { 0 }

  if nearby.size > 0 {
    one_more_edge(edges, nearby[..nearby.size - 1], route, position)
  }
}

// Whether a reference is an edge's start, with the right status if that's a plain corner.
spec fn is_reference(reference: Reference, tree: EdgeTree, leaving: Int) -> Bool {
  0 <= leaving < tree.edges.size
    and reference.point == tree.edges[leaving].start
    and every arriving in 0..tree.edges.size {
      if tree.boxes_hold() and is_plain_corner(tree.edges, arriving, leaving) {
        reference.is_inside == is_left_of_corner(tree.edges[arriving], tree.edges[leaving])
      }
    }
}

proof fn corner_by_spokes(outline: Outline, spokes: [Spoke], arriving: Size, leaving: Size) {
  spec edges = outline.edges

  require is_plain_corner(edges, arriving, leaving)

  spec corner = edges[leaving].start
  spec ahead = Spoke { toward: edges[leaving].end, edge: leaving }

  require has_each_spoke(spokes, corner, edges),
    every spoke in spokes { spoke.is_at(corner, edges) }

  claim spokes.count(spoke => comes_before(corner, spoke, ahead))
    == Int(is_left_of_corner(edges[arriving], edges[leaving]))

  back = Spoke { toward: edges[arriving].start, edge: arriving }
  prove back.is_at(corner, edges) and ahead.is_at(corner, edges)
  order_at_corner(edges[arriving], edges[leaving], back, ahead)
  count_same(
    spokes,
    spoke => comes_before(corner, spoke, ahead),
    spoke => spoke == back and comes_before(corner, back, ahead),
  )
}

proof fn order_at_corner(arriving: Edge, leaving: Edge, back: Spoke, ahead: Spoke) {
  require arriving.is_proper(), arriving.end == leaving.start
  require side(arriving.start, leaving.start, leaving.end) != 0
  require back.toward == arriving.start, ahead.toward == leaving.end
  claim not comes_before(leaving.start, ahead, ahead)
  claim comes_before(leaving.start, back, ahead) == is_left_of_corner(arriving, leaving)

  reversing_swaps_sides(arriving, leaving.start)
}

pub proof fn first_corner_is_right(boundary: Boundary, arriving: Int) {
  spec edges = boundary.outline.edges

  require boundary.tree.boxes_hold(), boundary.references_agree(boundary.references.size)
  require is_plain_corner(edges, arriving, 0)

  claim if boundary.encloses(edges[0].start) returns is_inside {
    is_inside == is_left_of_corner(edges[arriving], edges[0])
  }

  corner = edges[0].start
  prove boundary.tree.runs.count(run => run.has(0)) == 1
  if boundary.tree.runs.find_where(run => run.has(0)) is some(first) {
    any_reference_will_do(boundary, first, corner)
    if boundary.tree.run_near(corner) is some(run) { any_reference_will_do(boundary, run, corner) }
    detours_keep_parity(boundary.outline, corner, corner, corner)
  }
}

pub proof fn changes_at_each_edge(boundary: Boundary, a: Direction, b: Direction) {
  require boundary.tree.boxes_hold(), boundary.references_agree(boundary.references.size)
  claim if boundary.encloses(a) returns has_a and boundary.encloses(b) returns has_b {
    (has_a == has_b) == (count_crossings(boundary.outline.edges, a, b) % 2 == 0)
  }

  if boundary.references.first() is some(first) {
    if boundary.tree.run_near(a) is some(run) { any_reference_will_do(boundary, run, a) }
    if boundary.tree.run_near(b) is some(run) { any_reference_will_do(boundary, run, b) }
    detours_keep_parity(boundary.outline, first.point, a, b)
  }
}

proof fn any_reference_will_do(boundary: Boundary, index: Int, point: Direction) {
  spec references = boundary.references

  require 0 <= index < references.size, boundary.references_agree(references.size)

  claim boundary.status_from(references[index], point) == boundary.status_from(references[0], point)

  if index > 0 {
    any_reference_will_do(boundary, index - 1, point)
    detours_keep_parity(
      boundary.outline,
      references[index - 1].point,
      references[index].point,
      point,
    )
  }
}

proof fn detours_keep_parity(outline: Outline, from: Direction, via: Direction, to: Direction) {
  spec edges = outline.edges
  claim (count_crossings(edges, from, via) + count_crossings(edges, via, to)) % 2
    == count_crossings(edges, from, to) % 2

  round_trips_are_even(edges, from, via, to)
  round_trips_are_even(edges, from, to, to)
  round_trips_are_even(edges, to, to, to)
}

pub proof fn reversing_swaps_corner(arriving: Edge, leaving: Edge) {
  require arriving.is_proper(), leaving.is_proper(), arriving.end == leaving.start
  require side(arriving.start, leaving.start, leaving.end) != 0
  claim is_left_of_corner(leaving.reversed(), arriving.reversed())
    != is_left_of_corner(arriving, leaving)

  reversing_swaps_sides(arriving, leaving.start)
  reversing_swaps_sides(leaving, leaving.start)
}
