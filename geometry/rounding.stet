// Rounds a region's loops to a number of decimal places, and mends them if that tangles them.
import ./depth { Sounding }
import ./direction { Direction, Places }
import ./drawing { Drawing, longest_edge }
import ./edge { Edge, edges_of_loop }
import ./outline { EdgeId, has_three_points }
import ./shape { Shape }
import ./tracing { shape_at_depth }

pub type RoundingError = places_out_of_range | opposite_ends(EdgeId)

RoundingError is Shown {
  fn text(self) -> Text {
    match self {
      :places_out_of_range => "the number of decimal places has to be from 0 to 6"
      :opposite_ends(edge) => "{edge} would join opposite points, so it needs a point in between"
    }
  }
}

// The loops may cross, overlap or be inside out. They can't say whether a sliver has turned over or
// is most of the sphere, so the depth at one point is carried over from the shape.
type Rounded { loops: List<List<Direction>>, known: Sounding }

pub fn rounded_shape(shape: Shape, places: Places) -> Shape fails RoundingError {
  claim never fails :places_out_of_range

  rounded = Rounded.of(shape, places)
  rounded.unmended() else rounded.mended()
}

fn Rounded.of(shape: Shape, places: Places) -> Rounded fails RoundingError {
  claim never fails :places_out_of_range

  // Any point would do, even one on the border.
  point = Direction.north_pole()
  var known = Sounding { point, depth: Int(shape.contains(point)) }
  var kept = List<List<Direction>>()
  for loop_index, points in shape.loops() else [] {
    var rounded = List<Direction>()
    for index, edge in edges_of_loop(points) {
      moved = Edge { start: edge.start.rounded(places), end: edge.end.rounded(places) }
      if moved.length() > longest_edge { fail :opposite_ends(EdgeId { loop_index, index }) }

      // The way back from each rounded vertex cancels the next edge's way out to it.
      known = known.after_bending(edge, [edge.start, moved.start, moved.end, edge.end])
      rounded.push(moved.start)
    }

    if has_three_points(rounded) { kept.push(rounded) }
  }

  Rounded { loops: kept, known }
}

// Returns the shape that the loops make as they stand, or none if they need mending. That's quicker
// than mending them anyway, and keeps their order and how they're joined.
fn Rounded.unmended(self) -> Shape? {
  if @repeats_an_edge() { return none }
  shape = Shape.from_loops(@loops) catch _ { return none }

  // Valid loops may still have turned inside out. The depth and the shape both change by one at
  // each edge, so if they agree at the known point, they agree everywhere.
  if Int(shape.contains(@known.point)) == @known.depth { shape } else { none }
}

// Such loops are never valid, and finding that out in the usual way can take quadratic time.
fn Rounded.repeats_an_edge(self) -> Bool {
  edges = @loops.flat_map(edges_of_loop).filter(edge => edge.start != edge.end)
  Set.of(edges.map(edge => edge.undirected())).size < edges.size
}

// Returns all that's at least one deep, once the loops are untangled.
fn Rounded.mended(self) -> Shape {
  var known = @known
  drawing = Drawing.on_own_vertices(@loops, edit known)
  shape_at_depth(drawing, known, depth: 1, lone: [])
}
