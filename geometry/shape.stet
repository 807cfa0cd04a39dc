// A region, as the code that combines regions sees it.
import ./boundary { Boundary }
import ./direction { Direction }
import ./edge { Edge }

// What's on the left of a boundary, or on its right if it's reversed.
pub data Shape { boundary: Frozen<Boundary>, is_reversed: Bool }

internal fn Shape.edges(self) -> [Edge] { @boundary.outline.edges }

internal fn Shape.contains(self, point: Direction) -> Bool {
  @boundary.encloses(point) != @is_reversed
}

// Takes a loop that runs the same way as the boundary, and puts the shape on its left.
internal fn Shape.oriented(self, take points: List<Direction>) -> List<Direction> {
  if @is_reversed { points.reversed() } else { points }
}

// An arbitrary order, which only ties shapes that have the same loops.
pub fn Shape.comes_before(self, other: Shape) -> Bool {
  (own, others) = (@edges(), other.edges())
  if own.size != others.size { return own.size < others.size }
  for i, edge in own {
    if edge != others[i] { return sort_key(edge) < sort_key(others[i]) }
  }

  @is_reversed < other.is_reversed
}

fn sort_key(edge: Edge) -> ((Int, Int, Int), (Int, Int, Int)) {
  (edge.start.sort_key(), edge.end.sort_key())
}
