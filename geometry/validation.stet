// Checks that loops divide the sphere into an inside and an outside.
import ./boundary { Boundary }
import ./direction { Direction }
import ./edge { Edge, cross_midway }
import ./edge_tree { EdgeTree }
import ./outline { EdgeId, LoopError, Outline }
import ./spoke { Spoke, coincide, comes_before }

// Each check relies on the ones before it.
pub fn checked_boundary(take outline: Outline) -> Boundary fails LoopError {
  claim never fails :opposite_ends(_)
  claim never fails :too_few_points(_)
  claim if outline.edges.is_empty() { succeeds }
  claim if succeeds { result.outline == outline }
  claim if succeeds and result.tree.boxes_hold() { result.references_agree(result.references.size) }
  claim if succeeds and result.tree.boxes_hold() {
    every a in outline.edges {
      every b in outline.edges { not cross_midway(a, b) }
    }
  }

  // Crossings come first, since on a tangle of edges every later search would visit most of them.
  tree = EdgeTree.of(outline)
  junctions = check_edges(outline, tree)

  boundary = Boundary.of(outline, tree)
  for junction in junctions {
    var spokes = boundary.spokes_at(junction)
    spokes.sort_with((a, b) => comes_before(junction, a, b))
    check_no_overlap(boundary.outline, junction, spokes)
    check_no_interleaving(boundary.outline, junction, spokes)
  }

  check_orientation(boundary)
  boundary
}

// Refuses edges that cross away from their ends. Returns the junctions, which are the vertices that
// the loops visit more than once. Any other crossing or overlap shows at one of those.
fn check_edges(outline: Outline, tree: EdgeTree) -> Set<Direction> fails LoopError {
  proved require tree.edges == outline.edges
  claim if outline.edges.is_empty() { succeeds and result.is_empty() }
  claim if succeeds and tree.boxes_hold() { are_uncrossed(outline.edges, outline.edges.size) }

  var junctions = Set<Direction>()
  for position, edge in outline.edges {
    invariant if tree.boxes_hold() { are_uncrossed(outline.edges, position) }

    nearby = tree.edges_near(edge.start, edge.end)
    crossed = nearby.filter(other => other > position and edge.crosses(outline.edges[other]))
    if crossed.min() is some(other) { fail :edges_cross(outline.ids[position], outline.ids[other]) }

    edges_at_start = nearby.count(other => outline.edges[other].passes_through(edge.start))
    if edges_at_start > 2 { junctions.add(edge.start) }
  }

  junctions
}

// Whether none of the first `count` edges crosses a later one.
spec fn are_uncrossed(edges: [Edge], count: Int) -> Bool {
  every i in 0..min(count, edges.size) {
    every j in i + 1..edges.size {
      not cross_midway(edges[i], edges[j]) and not cross_midway(edges[j], edges[i])
    }
  }
}

// A stretch that's traveled twice would have the same status on both of its sides.
fn check_no_overlap(outline: Outline, hub: Direction, spokes: [Spoke]) fails LoopError {
  proved require every spoke in spokes { spoke.edge < outline.edges.size }

  for i in 1..spokes.size {
    if coincide(hub, spokes[i - 1], spokes[i]) {
      (first, second) = ids_in_order(outline, spokes[i - 1].edge, spokes[i].edge)
      fail :edges_overlap(first, second)
    }
  }
}

// Each visit to a junction has two spokes. Visits only touch if those pairs nest like brackets.
fn check_no_interleaving(outline: Outline, hub: Direction, spokes: [Spoke]) fails LoopError {
  proved require every spoke in spokes { spoke.edge < outline.edges.size }

  var open_visits = List<Size>(), seen = Set<Size>()
  for spoke in spokes {
    visit = leaving_edge(outline, hub, spoke)
    if not seen.has(visit) {
      seen.add(visit)
      open_visits.push(visit)
      continue
    }

    innermost = open_visits.pop() else panic("a visit stays open until its second spoke")
    if innermost != visit {
      (first, second) = ids_in_order(outline, innermost, visit)
      fail :edges_cross(first, second)
    }
  }
}

// The edge by which a spoke's visit leaves the hub.
fn leaving_edge(outline: Outline, hub: Direction, spoke: Spoke) -> Size {
  require spoke.edge < outline.edges.size
  claim result < outline.edges.size

  if outline.edges[spoke.edge].end == hub { outline.edge_after(spoke.edge) } else { spoke.edge }
}

fn ids_in_order(outline: Outline, a: Size, b: Size) -> (EdgeId, EdgeId) {
  require a < outline.edges.size, b < outline.edges.size

  (outline.ids[min(a, b)], outline.ids[max(a, b)])
}

// Counting crossings from one reference point to the next has to give the status that the next one
// got from its own loop. Wherever it doesn't, the two loops run opposite ways.
fn check_orientation(boundary: Boundary) fails LoopError {
  claim if boundary.outline.edges.is_empty() { succeeds }
  claim if succeeds and boundary.tree.boxes_hold() {
    boundary.references_agree(boundary.references.size)
  }

  // Holds the first loop that runs the same way as the first run does, and the first that doesn't.
  (references, loop_count) = (boundary.references, boundary.outline.loops.size)
  var is_flipped = false, first_loops = [loop_count; 2]
  for i, run in boundary.tree.runs {
    invariant i == 0 or first_loops[0] < loop_count
    invariant first_loops[1] < loop_count or not is_flipped
    invariant if first_loops[1] >= loop_count and boundary.tree.boxes_hold() {
      boundary.references_agree(i)
    }

    invariant i > 0 or not is_flipped

    if i > 0
        and boundary.is_inside_from(references[i - 1], references[i].point)
          != references[i].is_inside {
      is_flipped = not is_flipped
    }

    edit first = first_loops[Int(is_flipped)]
    first = min(first, boundary.outline.ids[run.start].loop_index)
  }

  // One of the two is loop 0.
  loop_index = max(first_loops[0], first_loops[1])
  if loop_index < loop_count { fail :wrong_way(loop_index) }
}
