// A tree of boxes over short runs of edges, for finding the edges near an arc or a point.
part proofs/edge_tree

import ./bounds { Arc, Bounds, stretch_between }
import ./direction { Direction, Vector }
import ./edge { Edge }
import ./outline { Outline, Span, edges_before }
import ./spread { far_pair }

const edges_per_run = 8

// The nodes are in preorder, so a node's first child is the next one, and its descendants all come
// straight after it. `first_run` is the first run in its subtree.
data Node { bounds: Bounds, descendants: Size, first_run: Size }

pub type EdgeTree {
  nodes: List<Node>,

  // One for each leaf. A run stays within a loop, and is usually close to the run before it.
  pub readonly runs: List<Span>,

  // The edges that the runs refer to.
  pub readonly edges: ProofOnly<List<Edge>>,
}
  claim every position in 0..@nodes.size { is_linked(@nodes, position, @runs.size) }
  claim runs_before(@nodes, 0, @runs.size) == 0
  claim every run in @runs { run.end <= @edges.size }
  claim every edge in 0..@edges.size { @runs.count(run => run.has(edge)) == 1 }

// Whether no box rules out an arc that meets an edge beneath it. That rests on rounding errors that
// the prover can't follow, so it's only tested, and each claim that needs it has it as a condition.
pub spec fn EdgeTree.boxes_hold(self) -> Bool {
  opaque

  every position in 0..@nodes.size {
    every edge in 0..@edges.size {
      every from: Direction {
        every to: Direction {
          if @is_beneath(position, edge) and @edges[edge].meets(from, to) {
            @nodes[position].bounds.may_touch(Arc.between(from, to))
          }
        }
      }
    }
  }
}

spec fn EdgeTree.is_beneath(self, position: Int, edge: Int) -> Bool {
  require 0 <= position < @nodes.size

  node = @nodes[position]
  end = runs_before(@nodes, position + 1 + node.descendants, @runs.size)
  any run in node.first_run..min(end, @runs.size) { @runs[run].has(edge) }
}

// A run that's waiting to be placed in the tree.
data Piece { run: Span, points: List<Vector>, center: Vector, stretch: F64 }
  where not points.is_empty()

pub fn EdgeTree.of(outline: Outline) -> EdgeTree {
  claim result.edges == outline.edges

  var pieces = List<Piece>()
  for done, span in outline.loops {
    invariant covers_once(pieces, edges_before(outline.loops, done))

    for start in span.start..span.end by edges_per_run {
      invariant covers_once(pieces, start)

      pieces.push(piece_of(outline, Span { start, end: min(start + edges_per_run, span.end) }))
    }
  }

  var nodes = List<Node>(), runs = List<Span>()
  if not pieces.is_empty() { add_subtree(edit nodes, edit runs, edit pieces) }
  EdgeTree { nodes, runs, edges: proof_only(outline.edges) }
}

fn piece_of(outline: Outline, run: Span) -> Piece {
  require run.end <= outline.edges.size
  claim result.run == run

  var points: List<Vector> = [outline.edges[run.start].start.unit_vector()]
  var total = Vector.zero(), stretch = 1.0
  for edge in outline.edges_of(run) {
    end = edge.end.unit_vector()
    stretch = max(stretch, stretch_between(points[points.size - 1], end))
    points.push(end)
    total += end
  }

  Piece { run, points, center: total * (1.0 / F64(run.end - run.start)), stretch }
}

// Halves the pieces at each level, so the depth is logarithmic.
fn add_subtree(edit nodes: List<Node>, edit runs: List<Span>, edit pieces: [Piece]) {
  require not pieces.is_empty()
  claim (old nodes).size < nodes.size
  claim nodes[(old nodes).size].descendants == nodes.size - (old nodes).size - 1
  claim every position, node in old nodes { identical(nodes[position], node) }
  claim every position in (old nodes).size..nodes.size { is_linked(nodes, position, runs.size) }
  claim nodes[(old nodes).size].first_run == (old runs).size < runs.size
  claim every edge: Size {
    runs.count(run => run.has(edge))
      == (old runs).count(run => run.has(edge)) + times_in(old pieces, edge)
  }

  claim every limit: Int {
    if (old runs).all(run => run.end <= limit)
        and (old pieces).all(piece => piece.run.end <= limit) {
      runs.all(run => run.end <= limit)
    }
  }

  decreases pieces.size

  position = nodes.size
  nodes.push(Node { bounds: bounds_of(pieces), descendants: 0, first_run: runs.size })
  if pieces.size == 1 { return runs.push(pieces[0].run) }

  (a, b) = far_pair(pieces.map(piece => piece.center))
  pieces.sort_by(piece => piece.center.dot(b - a))
  half = pieces.size / 2
  spec sorted = pieces
  prove every edge: Size {
    times_in(sorted, edge) == times_in(sorted[..half], edge) + times_in(sorted[half..], edge)
  }

  add_subtree(edit nodes, edit runs, edit pieces[..half])
  add_subtree(edit nodes, edit runs, edit pieces[half..])
  nodes[position].descendants = nodes.size - position - 1
}

fn bounds_of(pieces: [Piece]) -> Bounds {
  require not pieces.is_empty()

  var points = List<Vector>(), stretch = 1.0
  for piece in pieces {
    points.extend(piece.points)
    stretch = max(stretch, piece.stretch)
  }

  Bounds.around(points, stretch)
}

// Returns the positions of all the edges that come within `search_radius` of the arc, and of some
// others, in no set order. The arc's ends may be equal or opposite.
pub fn EdgeTree.edges_near(self, from: Direction, to: Direction) -> List<Size> {
  claim every position in result { position < @edges.size }
  claim if @boxes_hold() {
    every position, edge in @edges {
      if edge.meets(from, to) { result.count_of(position) == 1 }
    }
  }

  arc = Arc.between(from, to)
  var found = List<Size>(), position = 0
  while position < @nodes.size {
    invariant if @boxes_hold() {
      every i, edge in @edges {
        if edge.meets(from, to) { found.count_of(i) == @times_before(position, i) }
      }
    }

    decreases @nodes.size - position

    node = @nodes[position]
    if not node.bounds.may_touch(arc) {
      proof if @boxes_hold() { skips_nothing(self, position, from, to) }
      position += 1 + node.descendants
      continue
    }

    if node.descendants == 0 {
      run = @runs[node.first_run]
      spec before = found
      for edge in run.start..run.end {
        invariant every i in 0..@edges.size {
          found.count_of(i) == before.count_of(i) + Int(run.start <= i < edge)
        }

        found.push(edge)
      }
    }

    position += 1
  }

  found
}

// Returns the index of a run whose start is a short way from the point, past few other edges.
//
// A few long edges can make a box that holds the point, though they're nowhere near it, and their
// run starts far away. So the search goes on to each box that could have the nearest edge, unless
// it can't be four times as close as the best run's far corner.
pub fn EdgeTree.run_near(self, point: Direction) -> Size? {
  claim if result is some(run) { run < @runs.size } else { @runs.is_empty() }

  if @nodes.is_empty() { return none }

  // Each distance is squared. Some edge is about as close as `to_border`, or closer.
  target = point.unit_vector()
  var best: Size = 0, to_best = F64.infinity(), to_border = F64.infinity()
  var waiting: List<((F64, F64), Size)> = [(@nodes[0].bounds.distances_to(target), 0)]
  for _ in 0..@nodes.size {
    invariant best < @runs.size, every (_, position) in waiting { position < @nodes.size }

    ((to_box, to_far_corner), position) = waiting.pop() else break
    if to_box > to_border or 16.0 * to_box > to_best { continue }

    node = @nodes[position]
    if node.descendants == 0 {
      to_border = min(to_border, to_box + node.bounds.width() * node.bounds.width())
      if to_far_corner < to_best { (best, to_best) = (node.first_run, to_far_corner) }
      continue
    }

    (first, second) = (position + 1, position + 2 + @nodes[position + 1].descendants)
    a = (@nodes[first].bounds.distances_to(target), first)
    b = (@nodes[second].bounds.distances_to(target), second)
    waiting.extend(if a < b { [b, a] } else { [a, b] })
  }

  best
}
