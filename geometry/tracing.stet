// Traces a new shape from a drawing, which is the last step in both combining and mending regions.
import ./depth { Sounding, contour }
import ./direction { Direction }
import ./drawing { Drawing }
import ./edge { Edge }
import ./half_edges { HalfEdge, HalfEdges }
import ./shape { Shape }

// Returns all of the drawing that's at least the given depth. No `lone` loop is joined to another.
internal fn shape_at_depth(
  take drawing: Drawing,
  known: Sounding,
  depth: Int,
  lone: [List<Direction>],
) -> Shape {
  border = contour(drawing, known, depth)
  drop(drawing)  // Its memory is needed for the result.

  // With no border, the whole sphere is on the same side as the known point.
  is_whole_sphere = border.is_empty() and known.depth >= depth
  loops = loops_of(border, lone)

  // The loops get the same checks as a caller's, so a result is an ordinary region.
  shape = Shape.from_loops(loops) catch e { panic("a contour's loops are valid, but {e}") }
  if is_whole_sphere { shape.complement() } else { shape }
}

// Joins a border's edges into loops that don't cross.
//
// The edges may only meet at their ends, and have to agree about which side is inside. Each of the
// `lone` loops that's all on the border comes out just as it is, so those mustn't cross each other.
fn loops_of(take border: Set<Edge>, lone: [List<Direction>]) -> List<List<Direction>> {
  halves = HalfEdges.of(border.keys())
  var loops = List<List<Direction>>(), fixed = Map<Edge, Edge>()
  for points in lone {
    edges = edges_along(points, halves) else continue
    for i, edge in edges { fixed[edge] = edges[(i + 1) % edges.size] }
    loops.push(copy points)
  }

  free = border.keys().filter(edge => not fixed.has(edge))
  var unused = Map<Edge, Edge>()
  for hub in Set.of(free.map(edge => edge.start)) {
    join_at(hub, halves.at(hub), fixed, edit unused)
  }

  for first in free {
    var points = List<Direction>(), edge = first
    while unused.swap_remove(edge) is some(next) {
      decreases unused.size

      points.push(edge.start)
      edge = next
    }

    if not points.is_empty() { loops.push(points) }
  }

  loops
}

// Returns none if any of the loop isn't on the border. Its edges are cut where others touch them.
fn edges_along(points: [Direction], halves: HalfEdges) -> List<Edge>? {
  var edges = List<Edge>()
  for i, start in points {
    var rest = Edge { start, end: points[(i + 1) % points.size] }
    while rest.start != rest.end {
      half = try halves.at(rest.start)
        .first_where(half => { half.is_leaving and rest.passes_through(half.spoke.toward) })

      edges.push(half.edge_at(rest.start))
      rest.start = half.spoke.toward
    }
  }

  edges
}

// Maps each free edge that arrives at the hub to one that leaves it. The pairs nest like brackets,
// among themselves and with the fixed ones, so no two visits cross.
fn join_at(hub: Direction, halves: [HalfEdge], fixed: Map<Edge, Edge>, edit next: Map<Edge, Edge>) {
  var around = copy halves
  around.sort_with((a, b) => a.comes_before(b, hub))

  // Going counterclockwise, the inside starts at an edge that leaves. Starting there gives a loop
  // each to pieces that only touch.
  start = around.find_where(half => half.is_leaving) else panic("a border is closed")
  var open = List<HalfEdge>()
  for half in around[start..] + around[..start] {
    if open.last() is some(last) and last.is_leaving != half.is_leaving {
      (arriving, leaving) = if half.is_leaving {
        (last.edge_at(hub), half.edge_at(hub))
      } else {
        (half.edge_at(hub), last.edge_at(hub))
      }

      is_free = not fixed.has(arriving) and not fixed.has(leaving)
      if is_free { next[arriving] = leaving }
      if is_free or fixed.get(arriving) == leaving {
        _ = open.pop()
        continue
      }
    }

    open.push(half)
  }

  if not open.is_empty() { panic("a border is closed, and its lone loops don't cross") }
}
