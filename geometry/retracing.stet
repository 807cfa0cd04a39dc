// An edge that's traveled both ways goes around nothing, so it changes no depth.
import ./direction { Direction }
import ./edge { Edge, edges_of_loop }

// Cancels edges against their reverses, and joins the rest into loops, which may cross.
internal fn without_retracing(loops: [List<Direction>]) -> List<List<Direction>> {
  var trips = Map<Edge, Int>()
  for points in loops {
    for edge in edges_of_loop(points) { trips.increment(edge) }
  }

  var exits = Map<Direction, List<Direction>>()
  for edge, count in trips {
    for _ in (trips.get(edge.reversed()) else 0)..count {
      exits.get_or_insert(edge.start, []).push(edge.end)
    }
  }

  exits.keys().map(start => walk_from(start, edit exits)).filter(points => not points.is_empty())
}

// As many edges leave each vertex as arrive there, so a walk only runs out where it started.
fn walk_from(start: Direction, edit exits: Map<Direction, List<Direction>>) -> List<Direction> {
  var points = List<Direction>(), point = start
  while exits.get_or_insert(point, []).pop() is some(next) {
    points.push(point)
    point = next
  }

  points
}
