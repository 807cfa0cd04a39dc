// Finds what's in either of two regions, or in both.
//
// The borders are drawn together, and the result is where the regions lie one or two deep. Drawing
// moves edges by much less than `clearance`, so only points that are that close can change sides.
import vectors { vec3 }
import ./depth { Sounding }
import ./direction { Direction, nearest_to }
import ./drawing { Drawing }
import ./shape { Shape }
import ./snapping { Snapped, Specks }
import ./tracing { shape_at_depth }

// README.md promises the right answer for a point that's this many radians from both borders.
const clearance = 1e-9

// How many of the two shapes a point of the result has to be in.
pub table Cover | depth: Int {
  either        | 1
  both          | 2
}

// Swapping the shapes changes nothing.
pub fn combined(cover: Cover, a: Shape, b: Shape, specks: Specks = :dropped) -> Shape {
  (first, second) = if b.comes_before(a) { (b, a) } else { (a, b) }
  point = clear_point(first, second)
  known = Sounding { point, depth: Int(first.contains(point)) + Int(second.contains(point)) }

  Snapped { met, lone } = Snapped.of(first, second, specks)
  shape_at_depth(Drawing.of(met + lone), known, cover.depth, lone)
}

// Tries points that are scattered all over the sphere, and nearly always takes the first.
fn clear_point(first: Shape, second: Shape) -> Direction {
  for attempt in 1..Int.max_value() {
    turn = F64(attempt)
    point = nearest_to(vec3(turn.sin(), (turn * 2.0.sqrt()).sin(), (turn * 3.0.sqrt()).sin()))
      else continue
    if is_clear_of(first, point) and is_clear_of(second, point) { return point }
  }

  panic("it would take a billion edges to come near every point")
}

fn is_clear_of(shape: Shape, point: Direction) -> Bool {
  shape.edges().all(edge => edge.distance_to(point) > clearance)
}
