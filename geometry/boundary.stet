// A region's loops, and which points are on their left.
part proofs/boundary

import ./direction { Direction }
import ./edge { Edge, Route, count_crossings, round_trips_are_even, reversing_swaps_sides, side }
import ./edge_tree { EdgeTree }
import ./outline { Outline }
import ./spoke { Spoke, comes_before }

// A point that's known to be inside or outside, once it's nudged.
pub data Reference { point: Direction, is_inside: Bool }

pub type Boundary {
  pub readonly outline: Outline,
  pub readonly tree: EdgeTree,

  // The start of each of the tree's runs, so that there's a reference point near any border.
  pub readonly references: List<Reference>,
}
  claim @tree.edges == @outline.edges and @references.size == @tree.runs.size
  claim every i, run in @tree.runs { is_reference(@references[i], @tree, run.start) }

pub fn Boundary.of(take outline: Outline, take tree: EdgeTree) -> Boundary {
  proved require tree.edges == outline.edges
  claim result.outline == outline and identical(result.tree, tree)

  references = tree.runs.map(run => reference_at(outline, tree, run.start))
  Boundary { outline, tree, references }
}

// The edges that `EdgeTree.edges_near` finds for an arc.
internal fn Boundary.edges_around(self, from: Direction, to: Direction) -> List<Edge> {
  @tree.edges_near(from, to).map(position => @outline.edges[position])
}

// With no loops, nothing is inside.
pub fn Boundary.encloses(self, point: Direction) -> Bool {
  @tree.run_near(point) is some(run) and @is_inside_from(@references[run], point)
}

// Each edge on the way from the reference to the point swaps inside and outside.
pub fn Boundary.is_inside_from(self, reference: Reference, point: Direction) -> Bool {
  claim if @tree.boxes_hold() { result == @status_from(reference, point) }

  route = Route { from: reference.point, to: point }
  nearby = @tree.edges_near(route.from, route.to)
  proof if @tree.boxes_hold() { counts_agree(@outline.edges, nearby, route) }
  crossings = nearby.count(position => route.crossing(@outline.edges[position]) != 0)
  reference.is_inside == (crossings % 2 == 0)
}

// The same, by trying every edge.
pub spec fn Boundary.status_from(self, reference: Reference, point: Direction) -> Bool {
  reference.is_inside == (count_crossings(@outline.edges, reference.point, point) % 2 == 0)
}

// Whether each of the first `count` references follows from the one before it.
pub spec fn Boundary.references_agree(self, count: Int) -> Bool {
  every i in 1..min(count, @references.size) {
    @status_from(@references[i - 1], @references[i].point) == @references[i].is_inside
  }
}

// Classifies an edge's start, given only that the edge has the inside on its left.
fn reference_at(outline: Outline, tree: EdgeTree, position: Size) -> Reference {
  proved require tree.edges == outline.edges
  require position < outline.edges.size
  claim is_reference(result, tree, position)

  Edge { start, end } = outline.edges[position]
  own = Spoke { toward: end, edge: position }
  spokes = find_spokes(outline, tree, start)
  spokes_before = spokes.count(spoke => comes_before(start, spoke, own))
  prove every arriving in 0..outline.edges.size {
    if tree.boxes_hold() and is_plain_corner(outline.edges, arriving, position) {
      (spokes_before % 2 == 1)
        == is_left_of_corner(outline.edges[arriving], outline.edges[position])
    }
  } by {
    if tree.boxes_hold() and is_plain_corner(outline.edges, arriving, position) {
      corner_by_spokes(outline, spokes, arriving, position)
    }
  }

  // Going counterclockwise from the nudged point, we cross those spokes and then the edge itself,
  // and end up inside.
  Reference { point: start, is_inside: spokes_before % 2 == 1 }
}

// Returns the spokes in no set order. There are none unless the point is exactly on the boundary.
pub fn Boundary.spokes_at(self, hub: Direction) -> List<Spoke> {
  claim every spoke in result { spoke.is_at(hub, @outline.edges) }
  claim if @tree.boxes_hold() { has_each_spoke(result, hub, @outline.edges) }

  find_spokes(@outline, @tree, hub)
}

fn find_spokes(outline: Outline, tree: EdgeTree, hub: Direction) -> List<Spoke> {
  proved require tree.edges == outline.edges
  claim every spoke in result { spoke.is_at(hub, outline.edges) }
  claim if tree.boxes_hold() { has_each_spoke(result, hub, outline.edges) }

  var spokes = List<Spoke>()
  nearby = tree.edges_near(hub, hub)
  for done, position in nearby {
    invariant every spoke: Spoke {
      if spoke.is_at(hub, outline.edges) {
        spokes.count_of(spoke) == nearby[..done].count_of(spoke.edge)
      }
    }

    edge = outline.edges[position]
    if not edge.passes_through(hub) { continue }
    if edge.start != hub { spokes.push(Spoke { toward: edge.start, edge: position }) }
    if edge.end != hub { spokes.push(Spoke { toward: edge.end, edge: position }) }
  }

  spokes
}

pub spec fn has_each_spoke(spokes: [Spoke], hub: Direction, edges: [Edge]) -> Bool {
  every spoke: Spoke {
    if spoke.is_at(hub, edges) { spokes.count_of(spoke) == 1 }
  }
}

// Whether the border turns where one edge leads into another, and nothing else touches it there.
pub spec fn is_plain_corner(edges: [Edge], arriving: Int, leaving: Int) -> Bool {
  if not (0 <= arriving < edges.size and 0 <= leaving < edges.size) { return false }
  corner = edges[leaving].start
  edges[arriving].end == corner
    and side(edges[arriving].start, corner, edges[leaving].end) != 0
    and every i, edge in edges {
      i == arriving or i == leaving or not edge.passes_through(corner)
    }
}

// Whether a corner, once it's nudged, is on the left of the path through it. That takes both edges
// at a left turn, and either one at a right turn.
pub spec fn is_left_of_corner(arriving: Edge, leaving: Edge) -> Bool {
  corner = leaving.start
  if side(arriving.start, corner, leaving.end) > 0 {
    arriving.has_on_left(corner) and leaving.has_on_left(corner)
  } else {
    arriving.has_on_left(corner) or leaving.has_on_left(corner)
  }
}
