// Points that edges are to be bent through. They cut an edge into legs.
import math { pi }
import ./direction { Direction }
import ./edge { Edge }
import ./outline { are_opposite }
import ./tolerances { tolerance }

// Edges that have the same ends share their stops, so a shared border stays shared.
internal type Stops { by_edge: Map<Edge, Set<Direction>> }

internal fn Stops.new() -> Stops { Stops { by_edge: Map() } }

internal fn Stops.is_empty(self) -> Bool { @by_edge.is_empty() }

// An edge's own ends aren't stops.
internal fn Stops.add(edit self, edge: Edge, point: Direction) {
  if point == edge.start or point == edge.end { return }
  @by_edge.get_or_insert(edge.undirected(), Set()).add(point)
}

internal fn Stops.has(self, edge: Edge, point: Direction) -> Bool {
  @by_edge.get(edge.undirected()) is some(points) and points.has(point)
}

internal fn Stops.have_one_in_common(self, a: Edge, b: Edge) -> Bool {
  first = @by_edge.get(a.undirected()) else return false
  second = @by_edge.get(b.undirected()) else return false

  // One long edge can have a stop for each of thousands of others.
  if first.size < second.size {
    first.any(point => second.has(point))
  } else {
    second.any(point => first.has(point))
  }
}

// Returns the edge's start, its stops in order, and its end. `adjust` may change that path, and is
// given each edge in just one of its two directions.
internal fn Stops.path_of(
  self,
  edge: Edge,
  adjust: fn(Edge, [Direction]) -> List<Direction>,
) -> List<Direction> {
  forward = edge.undirected()
  var path: List<Direction> = [forward.start]
  if @by_edge.get(forward) is some(points) {
    path.append(points.keys().sorted_by(point => forward.progress_to(point)))
  }

  path.push(forward.end)
  var adjusted = adjust(forward, path)
  if forward != edge { adjusted.reverse() }
  adjusted
}

// The middle of a long leg moves farther than its ends do, and without limit as they near opposite
// points. So such a leg is held in place by the middle of its edge, unless it `may_stray`.
internal fn held_close(
  edge: Edge,
  path: [Direction],
  may_stray: fn(Edge) -> Bool,
) -> List<Direction> {
  var held = copy path
  if held == [edge.start, edge.end] { return held }

  // There's room for only one long leg.
  for i in 1..path.size {
    leg = Edge { start: path[i - 1], end: path[i] }
    if leg.length() <= 0.5 * pi { continue }

    middle = edge.middle()
    if are_opposite(leg.start, leg.end)
        or (leg.distance_to(middle) > tolerance and not may_stray(leg)) {
      held.insert(i, middle)
      break
    }
  }

  held
}
