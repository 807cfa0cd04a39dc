// What's true of the edges of any loops.
part of outline

proof fn border_is_closed(loops: [List<Direction>]) {
  require every points in loops {
    every index in 0..points.size { not joins_opposites(points, index) }
  }

  claim are_closed(border_of(loops)), every edge in border_of(loops) { edge.is_proper() }

  if loops.last() is some(last) {
    border_is_closed(loops[..loops.size - 1])
    if last.size > 0 { path_is_joined(last, last.size) }
  }
}

proof fn path_is_joined(points: [Direction], count: Int) {
  require 0 < count <= points.size
  require every index in 0..points.size { not joins_opposites(points, index) }

  spec edges = first_edges(points, count)
  claim every edge in edges { edge.is_proper() }
  claim is_permutation(
    edges.map(edge => edge.start) + [edge_at(points, count - 1).end],
    edges.map(edge => edge.end) + [points[0]],
  )

  if count > 1 { path_is_joined(points, count - 1) }
}
