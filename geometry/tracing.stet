// Joins a border's edges into loops that don't cross.
import ./direction { Direction }
import ./edge { Edge }
import ./rays { Ray, Rays }

// The edges may only meet at their ends, and have to agree about which side is inside.
internal fn loops_of(border: Set<Edge>) -> List<List<Direction>> {
  rays = Rays.of(border.keys())
  var unused = Map<Edge, Edge>()
  for hub in Set.of(border.map(edge => edge.start)) { join_at(hub, rays.at(hub), edit unused) }

  var loops = List<List<Direction>>()
  for first in border {
    var points = List<Direction>(), edge = first
    while unused.swap_remove(edge) is some(next) {
      decreases unused.size

      points.push(edge.start)
      edge = next
    }

    if not points.is_empty() { loops.push(points) }
  }

  loops
}

// Maps each edge that arrives at the hub to one that leaves it. Going counterclockwise, the inside
// runs from each edge that leaves to the next that arrives. Joining those two gives pieces that
// only touch a loop each.
fn join_at(hub: Direction, rays: [Ray], edit next: Map<Edge, Edge>) {
  var around = copy rays
  around.sort_with((a, b) => a.comes_before(b, hub))
  start = around.find_where(ray => ray.is_leaving) else panic("a border is closed")
  for pair in (around[start..] + around[..start]).chunks(2) {
    [leaving, arriving] = pair else panic("a border is closed")
    next[arriving.edge_at(hub)] = leaving.edge_at(hub)
  }
}
