// One side of a boundary, which is all that the other modules need to know about a region.
import ./boundary { Boundary }
import ./direction { Direction, Vector }
import ./edge { Edge }
import ./outline { LoopError, Outline }
import ./spread { far_pair }
import ./validation { checked_boundary }

// What's on the left of a boundary, or on its right if it's reversed. The boundary is always valid.
pub type Shape { pub readonly boundary: Frozen<Boundary>, pub readonly is_reversed: Bool }
  claim if @boundary.tree.boxes_hold() { @boundary.references_agree(@boundary.references.size) }

pub fn Shape.from_loops(loops: [List<Direction>]) -> Shape fails LoopError {
  Shape { boundary: Frozen.of(checked_boundary(Outline.of(loops))), is_reversed: false }
}

pub fn Shape.complement(self) -> Shape {
  Shape { boundary: @boundary, is_reversed: not @is_reversed }
}

pub fn Shape.edges(self) -> [Edge] { @boundary.outline.edges }

pub fn Shape.is_empty(self) -> Bool { @edges().is_empty() and not @is_reversed }
pub fn Shape.is_whole_sphere(self) -> Bool { @edges().is_empty() and @is_reversed }

pub fn Shape.contains(self, point: Direction) -> Bool { @boundary.encloses(point) != @is_reversed }

// Returns loops that have the shape on their left, or none for the whole sphere.
pub fn Shape.loops(self) -> List<List<Direction>>? {
  claim if result is some(loops) {
    every points in loops {
      every point in points {
        any edge in @edges() { edge.start == point }
      }
    }
  }

  if @is_whole_sphere() { return none }
  outline = @boundary.outline
  outline.loops.map(span => @oriented(outline.edges_of(span).map(edge => edge.start)))
}

// Takes a loop that runs the same way as the boundary, and puts the shape on its left.
internal fn Shape.oriented(self, take points: List<Direction>) -> List<Direction> {
  if @is_reversed { points.reversed() } else { points }
}

// An arbitrary order, which only ties shapes that have the same loops.
pub fn Shape.comes_before(self, other: Shape) -> Bool {
  (own, others) = (@edges(), other.edges())
  if own.size != others.size { return own.size < others.size }
  for i, edge in own {
    if edge != others[i] { return sort_key(edge) < sort_key(others[i]) }
  }

  if @is_reversed != other.is_reversed { return other.is_reversed }

  // The same edges can be joined differently where they touch.
  @loop_ends() < other.loop_ends()
}

fn Shape.loop_ends(self) -> List<Size> { @boundary.outline.loops.map(span => span.end) }

// So sorting shapes leaves no trace of the order that they came in.
pub proof fn ties_have_same_loops(a: Shape, b: Shape) {
  require not a.comes_before(b), not b.comes_before(a)
  claim a.edges() == b.edges() and a.is_reversed == b.is_reversed
  claim a.boundary.outline.loops == b.boundary.outline.loops
}

fn sort_key(edge: Edge) -> ((Int, Int, Int), (Int, Int, Int)) {
  (edge.start.sort_key(), edge.end.sort_key())
}

// Orders items so that those in each half of the list lie together, and likewise within each half.
// The order that they came in makes no difference.
pub fn arrange<T: Copy + Owned>(items: [T], shape_of: fn(T) -> Shape) -> List<T> {
  var placed = items.map(item => (item, shape_of(item).center()))
  placed.sort_with((a, b) => shape_of(a.0).comes_before(shape_of(b.0)))
  halve(edit placed)
  placed.map(((item, _)) => item)
}

fn halve<T: Owned>(edit placed: [(T, Vector)]) {
  decreases placed.size

  if placed.size <= 2 { return }
  (a, b) = far_pair(placed.map(pair => pair.1))
  placed.sort_by(pair => pair.1.dot(b - a))
  half = placed.size / 2
  halve(edit placed[..half])
  halve(edit placed[half..])
}

// The mean of the vertices, or zero if there are none.
fn Shape.center(self) -> Vector {
  var center = Vector.zero()
  for edge in @edges() {
    center += edge.start.unit_vector() * (1.0 / F64(@edges().size))
  }

  center
}
