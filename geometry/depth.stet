// How many regions cover each part of a drawing of their loops.
//
// The depth goes up by one wherever an edge is crossed onto its left. That's all that it rests on,
// so it's well defined even where bending has turned a sliver inside out.
import ./direction { Direction }
import ./drawing { Drawing }
import ./edge { Edge, Route, edges_of_loop }
import ./half_edges { HalfEdge, HalfEdges }
import ./spoke { Spoke, comes_before }

// The depth at a point, once it's nudged.
internal data Sounding { point: Direction, depth: Int }

// Returns the edges that have at least the given depth on their left, and less on their right.
internal fn contour(drawing: Drawing, known: Sounding, depth: Int) -> Set<Edge> {
  outline = drawing.outline
  halves = HalfEdges.of(outline.edges)
  var found = Set<Edge>(), sounding = known

  // In this order, the way from one loop to the next is usually short.
  for loop_index in Set.of(drawing.tree.runs.map(run => outline.ids[run.start].loop_index)) {
    span = outline.loops.get(loop_index) else panic("each edge is in a loop")
    sounding = sounding.moved_to(outline.edges[span.start].start, drawing)

    var at_vertex = sounding.depth
    for edge in outline.edges_of(span) {
      (right, left) = rises_around(edge.start, edge.end, halves)
      if plus(at_vertex, right) < depth <= plus(at_vertex, left) { found.add(edge) }

      // Seen from its other end, the edge's left is on the right.
      (back_right, _) = rises_around(edge.end, edge.start, halves)
      at_vertex = plus(at_vertex, left - back_right)
    }
  }

  found
}

fn Sounding.moved_to(self, point: Direction, drawing: Drawing) -> Sounding {
  route = Route { from: @point, to: point }
  nearby = drawing.tree.edges_near(route.from, route.to)
  rise = nearby.sum(position => route.crossing(drawing.outline.edges[position]))
  Sounding { point, depth: plus(@depth, rise) }
}

// The depth once an edge is replaced by a path near it, which has the same two ends.
internal fn Sounding.after_bending(self, edge: Edge, path: [Direction]) -> Sounding {
  // The depth only changes between the two, and that's far from this route's start.
  route = Route { from: edge.middle().opposite(), to: @point }
  rise = edges_of_loop(path).sum(side => route.crossing(side))
  Sounding { point: @point, depth: plus(@depth, rise) }
}

// How much deeper than the nudged hub it is, on the right and on the left of the way to a neighbor.
fn rises_around(hub: Direction, neighbor: Direction, halves: HalfEdges) -> (Int, Int) {
  way = Spoke { toward: neighbor, edge: 0 }
  right =
    halves.at(hub).sum(half => if comes_before(hub, half.spoke, way) { rise_over(half) } else { 0 })
  across =
    halves.at(hub).sum(half => if half.spoke.toward == neighbor { rise_over(half) } else { 0 })
  (right, right + across)
}

// Going counterclockwise, we cross onto the left of an edge that leaves.
fn rise_over(half: HalfEdge) -> Int {
  if half.is_leaving { 1 } else { -1 }
}

fn plus(depth: Int, rise: Int) -> Int {
  depth.checked_add(rise) else panic("no depth is more than the number of edges")
}
