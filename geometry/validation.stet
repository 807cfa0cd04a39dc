// Checks that loops divide the sphere into an inside and an outside.
import ./boundary { Boundary }
import ./direction { Direction }
import ./outline { EdgeId, LoopError, Outline }
import ./spoke { Spoke, coincide }

// Each check relies on the ones before it.
pub fn validate(boundary: Boundary) fails LoopError {
  for junction in check_edges(boundary) {
    spokes = boundary.spokes_at(junction)
    check_no_overlap(boundary.outline, junction, spokes)
    check_no_interleaving(boundary.outline, junction, spokes)
  }

  check_orientation(boundary)
}

// Refuses edges that cross away from their ends. Returns the junctions, which are the vertices that
// the loops visit more than once. Any other crossing or overlap shows at one of those.
fn check_edges(boundary: Boundary) -> Set<Direction> fails LoopError {
  outline = boundary.outline
  var junctions = Set<Direction>()
  for position, edge in outline.edges {
    var edges_at_start = 0
    for other_position, other in outline.edges {
      if other_position > position and edge.crosses(other) {
        fail :edges_cross(outline.ids[position], outline.ids[other_position])
      }

      if other.passes_through(edge.start) { edges_at_start += 1 }
    }

    if edges_at_start > 2 { junctions.add(edge.start) }
  }

  junctions
}

// A stretch that's traveled twice would have the same status on both of its sides.
fn check_no_overlap(outline: Outline, hub: Direction, spokes: [Spoke]) fails LoopError {
  for i in 1..spokes.size {
    if coincide(hub, spokes[i - 1], spokes[i]) {
      (first, second) = ids_in_order(outline, spokes[i - 1].edge, spokes[i].edge)
      fail :edges_overlap(first, second)
    }
  }
}

// Each visit to a junction has two spokes. Visits only touch if those pairs nest like brackets.
fn check_no_interleaving(outline: Outline, hub: Direction, spokes: [Spoke]) fails LoopError {
  var open_visits = List<Size>(), seen = Set<Size>()
  for spoke in spokes {
    visit = leaving_edge(outline, hub, spoke)
    if not seen.has(visit) {
      seen.add(visit)
      open_visits.push(visit)
      continue
    }

    innermost = open_visits.pop() else panic("a visit stays open until its second spoke")
    if innermost != visit {
      (first, second) = ids_in_order(outline, innermost, visit)
      fail :edges_cross(first, second)
    }
  }
}

// The edge by which a spoke's visit leaves the hub.
fn leaving_edge(outline: Outline, hub: Direction, spoke: Spoke) -> Size {
  if outline.edges[spoke.edge].end == hub { outline.edge_after(spoke.edge) } else { spoke.edge }
}

fn ids_in_order(outline: Outline, a: Size, b: Size) -> (EdgeId, EdgeId) {
  (outline.ids[min(a, b)], outline.ids[max(a, b)])
}

// Counting crossings from the first loop has to put the inside on the left of every other loop.
fn check_orientation(boundary: Boundary) fails LoopError {
  for loop_index, span in boundary.outline.loops {
    reference = boundary.reference_at(span.start)
    if boundary.encloses(reference.point) != reference.is_inside { fail :wrong_way(loop_index) }
  }
}
