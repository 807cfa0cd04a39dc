// Rounds a region's loops to a number of decimal places, and mends them if that tangles them.
import ./depth { Sounding, contour }
import ./direction { Direction, Places }
import ./drawing { Drawing, longest_edge }
import ./edge { Edge, edges_of_loop }
import ./outline { EdgeId, has_three_points }
import ./tracing { loops_of }

pub type RoundingError = places_out_of_range | opposite_ends(EdgeId)

RoundingError is Shown {
  fn text(self) -> Text {
    match self {
      :places_out_of_range => "the number of decimal places has to be from 0 to 6"
      :opposite_ends(edge) => "{edge} would join opposite points, so it needs a point in between"
    }
  }
}

// The loops may cross, overlap or be inside out. They can't say whether a sliver has turned over or
// is most of the sphere, so the depth at one point is carried over from the region.
pub type Rounded { pub readonly loops: List<List<Direction>>, known: Sounding }

// Takes a region's loops, and whether it contains the north pole.
pub fn Rounded.of(loops: [List<Direction>], has_pole: Bool, places: Places) -> Rounded
    fails RoundingError {
  claim never fails :places_out_of_range

  var kept = List<List<Direction>>()
  var known = Sounding { point: Direction.north_pole(), depth: Int(has_pole) }
  for loop_index, points in loops {
    var rounded = List<Direction>()
    for index, edge in edges_of_loop(points) {
      moved = Edge { start: edge.start.rounded(places), end: edge.end.rounded(places) }
      if moved.length() > longest_edge { fail :opposite_ends(EdgeId { loop_index, index }) }

      // The way back from each rounded vertex cancels the next edge's way out to it.
      known = known.after_bending(edge, [edge.start, moved.start, moved.end, edge.end])
      rounded.push(moved.start)
    }

    if has_three_points(rounded) { kept.push(rounded) }
  }

  Rounded { loops: kept, known }
}

// A region that's built from the loops is right everywhere if it's right at the north pole.
pub fn Rounded.depth_at_pole(self) -> Int { @known.depth }

// Such loops are never valid, and finding that out in the usual way can take quadratic time.
pub fn Rounded.repeats_an_edge(self) -> Bool {
  edges = @loops.flat_map(edges_of_loop).filter(edge => edge.start != edge.end)
  Set.of(edges.map(edge => edge.undirected())).size < edges.size
}

// Returns valid loops around all that's at least one deep, or none if that's the whole sphere.
pub fn Rounded.mended(self) -> List<List<Direction>>? {
  var known = @known
  drawing = Drawing.on_own_vertices(@loops, edit known)
  border = contour(drawing, known, 1)
  if border.is_empty() and known.depth >= 1 { return none }
  loops_of(border, lone: [])
}
