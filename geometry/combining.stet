// Finds the loops around what's in either of two regions, or in both.
//
// The borders are drawn together, and the result is where the regions lie one or two deep. Drawing
// moves edges by much less than `clearance`, so only points that are that close can change sides.
import vectors { vec3 }
import ./boundary { Boundary }
import ./depth { Sounding, contour }
import ./direction { Direction, nearest_to }
import ./drawing { Drawing }
import ./edge { Edge }
import ./snapping { Loops, snapped }
import ./tracing { loops_of }

// In radians.
const clearance = 1e-9

// What's on the left of a boundary, or on its right if it's reversed.
pub data Shape { boundary: Frozen<Boundary>, is_reversed: Bool }

fn Shape.edges(self) -> [Edge] { @boundary.outline.edges }

fn Shape.contains(self, point: Direction) -> Bool { @boundary.encloses(point) != @is_reversed }

// Takes loops that run the same way as the boundary, and puts the shape on their left.
fn Shape.oriented(self, take loops: Loops) -> Loops {
  if @is_reversed { loops.map(points => points.reversed()) } else { loops }
}

// An arbitrary order, which only ties shapes that have the same loops.
pub fn Shape.comes_before(self, other: Shape) -> Bool {
  (own, others) = (@edges(), other.edges())
  if own.size != others.size { return own.size < others.size }
  for i, edge in own {
    if edge != others[i] { return sort_key(edge) < sort_key(others[i]) }
  }

  @is_reversed < other.is_reversed
}

fn sort_key(edge: Edge) -> ((Int, Int, Int), (Int, Int, Int)) {
  (edge.start.sort_key(), edge.end.sort_key())
}

// How many of the two shapes a point of the result has to be in.
pub table Cover | depth: Int {
  either        | 1
  both          | 2
}

// Returns none if that's the whole sphere. Swapping the shapes changes nothing.
pub fn loops_around(cover: Cover, a: Shape, b: Shape) -> List<List<Direction>>? {
  (first, second) = if b.comes_before(a) { (b, a) } else { (a, b) }
  point = clear_point(first, second)
  known = Sounding { point, depth: Int(first.contains(point)) + Int(second.contains(point)) }

  (first_loops, second_loops) = snapped(first.boundary.value, second.boundary.value)
  drawing = Drawing.of(first.oriented(first_loops) + second.oriented(second_loops))
  border = contour(drawing, known, cover.depth)
  if border.is_empty() and known.depth >= cover.depth { return none }
  loops_of(border)
}

// Tries points that are scattered all over the sphere, and nearly always takes the first.
fn clear_point(first: Shape, second: Shape) -> Direction {
  for attempt in 1..Int.max_value() {
    turn = F64(attempt)
    point = nearest_to(vec3(turn.sin(), (turn * 2.0.sqrt()).sin(), (turn * 3.0.sqrt()).sin()))
      else continue
    if first.is_clear_of(point) and second.is_clear_of(point) { return point }
  }

  panic("it would take a billion edges to come near every point")
}

fn Shape.is_clear_of(self, point: Direction) -> Bool {
  @edges().all(edge => edge.distance_to(point) > clearance)
}
