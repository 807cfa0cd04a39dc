// Turns the caller's loops into edges, and says why loops can be refused.
part proofs/outline

import ./direction { Direction }
import ./edge { Edge, are_closed }

// Points that were meant to be opposite can miss by some rounding, which would then decide the
// edge's whole route. This many steps of the grid is about 5e-10 radians.
const opposite_tolerance = 1024

// The edge from `loops[loop_index][index]` to the point after it in that loop.
pub data EdgeId { loop_index: Size, index: Size }

EdgeId is Shown {
  fn text(self) -> Text { "edge {@index} of loop {@loop_index}" }
}

pub type LoopError =
  | opposite_ends(EdgeId)
  | too_few_points(loop_index: Size)
  | edges_cross(EdgeId, EdgeId)
  | edges_overlap(EdgeId, EdgeId)
  | wrong_way(loop_index: Size)

LoopError is Shown {
  fn text(self) -> Text {
    match self {
      :opposite_ends(edge) => "{edge} joins opposite points, so it needs a point in between"
      :too_few_points(index) => "loop {index} has fewer than three different points"
      :edges_cross(first, second) => "{first} crosses {second}"
      :edges_overlap(first, second) => "{first} runs along {second}"
      :wrong_way(index) => "loop {index} and loop 0 disagree about which side is inside"
    }
  }
}

// The positions from `start` up to `end`, in a list of edges.
pub data Span { start: Size, end: Size } where start < end

pub spec fn Span.has(self, position: Int) -> Bool { @start <= position < @end }

// The edges of every loop in one list, with what the caller knows each one as.
pub type Outline {
  pub readonly edges: List<Edge>,
  pub readonly ids: List<EdgeId>,
  pub readonly loops: List<Span>,
}
  claim are_closed(@edges), every edge in @edges { edge.is_proper() }
  claim @ids.size == @edges.size
  claim every span in @loops { span.end <= @edges.size }
  claim every i, span in @loops { span.start == edges_before(@loops, i) }
  claim @edges.size == edges_before(@loops, @loops.size)
  claim every position, id in @ids {
    id.loop_index < @loops.size and @loops[id.loop_index].has(position)
  }

// Where a loop starts, if each follows straight after the one before it.
pub spec fn edges_before(loops: [Span], loop_index: Int) -> Int {
  if 0 < loop_index <= loops.size { loops[loop_index - 1].end } else { 0 }
}

// A point that repeats the one before it is skipped. That covers a loop that ends with its first
// point, and a pole that's given once for each of two meridians.
pub fn Outline.of(loops: [List<Direction>]) -> Outline fails LoopError {
  claim if has_opposite_edge(loops) { fails :opposite_ends(_) }
  claim if fails :opposite_ends(edge) { is_first_opposite_edge(loops, edge) }
  claim if has_short_loop(loops) and not has_opposite_edge(loops) { fails :too_few_points(_) }
  claim if fails :too_few_points(loop_index) { is_first_short_loop(loops, loop_index) }
  claim if succeeds { result.edges == border_of(loops) }

  if find_opposite_ends(loops) is some(edge) { fail :opposite_ends(edge) }
  if loops.find_where(points => not has_three_points(points)) is some(loop_index) {
    fail :too_few_points(loop_index)
  }

  var edges = List<Edge>(), ids = List<EdgeId>(), spans = List<Span>()
  for loop_index, points in loops {
    invariant edges == border_of(loops[..loop_index])
    invariant spans.size == loop_index and ids.size == edges.size
    invariant every span in spans { span.end <= edges.size }
    invariant every i, span in spans { span.start == edges_before(spans, i) }
    invariant edges.size == edges_before(spans, spans.size)
    invariant every position, id in ids {
      id.loop_index < spans.size and spans[id.loop_index].has(position)
    }

    first = edges.size
    for index, start in points {
      invariant edges == border_of(loops[..loop_index]) + first_edges(points, index)
      invariant ids.size == edges.size and first <= edges.size
      invariant every position, id in ids {
        if position < first {
          id.loop_index < spans.size and spans[id.loop_index].has(position)
        } else {
          id.loop_index == loop_index
        }
      }

      invariant edges.size > first
        or every i in 0..min(index + 1, points.size) { points[i] == points[0] }

      end = point_after(points, index)
      if start == end { continue }
      edges.push(Edge { start, end })
      ids.push(EdgeId { loop_index, index })
    }

    spans.push(Span { start: first, end: edges.size })
  }

  proof border_is_closed(loops)
  Outline { edges, ids, loops: spans }
}

fn find_opposite_ends(loops: [List<Direction>]) -> EdgeId? {
  claim if result is some(edge) {
    is_first_opposite_edge(loops, edge)
  } else {
    not has_opposite_edge(loops)
  }

  for loop_index, points in loops {
    for index, start in points {
      if are_opposite(start, point_after(points, index)) { return EdgeId { loop_index, index } }
    }
  }

  none
}

internal fn has_three_points(points: [Direction]) -> Bool {
  claim result == not is_short(points)

  first = points.first() else return false
  second = points.first_where(point => point != first) else return false
  points.any(point => point != first and point != second)
}

fn point_after(points: [Direction], index: Size) -> Direction {
  require index < points.size

  points[if index + 1 == points.size { 0 } else { index + 1 }]
}

internal fn are_opposite(a: Direction, b: Direction) -> Bool {
  max((a.x + b.x).abs(), max((a.y + b.y).abs(), (a.z + b.z).abs())) <= opposite_tolerance
}

pub fn Outline.edges_of(self, span: Span) -> [Edge] {
  require span.end <= @edges.size

  @edges[span.start..span.end]
}

// The position of the edge that follows this one in its loop.
pub fn Outline.edge_after(self, position: Size) -> Size {
  require position < @edges.size
  claim result < @edges.size

  span = @loops[@ids[position].loop_index]
  if position + 1 == span.end { span.start } else { position + 1 }
}

pub fn Outline.loop_starts(self) -> List<Direction> { @loops.map(span => @edges[span.start].start) }

// The claims are written in terms of these definitions, which share nothing with the code.

// Whether an edge's ends add up to zero, give or take 1024 steps of the grid.
pub spec fn joins_opposites(points: [Direction], index: Int) -> Bool {
  if not (0 <= index < points.size) { return false }
  a = points[index]
  b = if index < points.size - 1 { points[index + 1] } else { points[0] }
  -1024 <= a.x + b.x <= 1024 and -1024 <= a.y + b.y <= 1024 and -1024 <= a.z + b.z <= 1024
}

pub spec fn has_opposite_edge(loops: [List<Direction>]) -> Bool {
  any points in loops {
    any index in 0..points.size { joins_opposites(points, index) }
  }
}

pub spec fn is_first_opposite_edge(loops: [List<Direction>], edge: EdgeId) -> Bool {
  edge.loop_index < loops.size
    and joins_opposites(loops[edge.loop_index], edge.index)
    and (every index in 0..edge.index { not joins_opposites(loops[edge.loop_index], index) })
    and not has_opposite_edge(loops[..edge.loop_index])
}

// Whether a loop has fewer than three different points.
pub spec fn is_short(points: [Direction]) -> Bool {
  every a in points {
    every b in points {
      every c in points { a == b or b == c or c == a }
    }
  }
}

pub spec fn has_short_loop(loops: [List<Direction>]) -> Bool {
  any points in loops { is_short(points) }
}

pub spec fn is_first_short_loop(loops: [List<Direction>], loop_index: Int) -> Bool {
  0 <= loop_index < loops.size
    and is_short(loops[loop_index])
    and every earlier in 0..loop_index { not is_short(loops[earlier]) }
}

spec fn edge_at(points: [Direction], index: Int) -> Edge {
  require 0 <= index < points.size

  Edge {
    start: points[index],
    end: if index < points.size - 1 { points[index + 1] } else { points[0] },
  }
}

// The first `count` edges of a loop, apart from those with no length.
spec fn first_edges(points: [Direction], count: Int) -> [Edge] {
  if not (0 < count <= points.size) { return [] }
  last = edge_at(points, count - 1)
  first_edges(points, count - 1) + if last.start == last.end { [] } else { [last] }
}

// The edges of all the loops, in order.
pub spec fn border_of(loops: [List<Direction>]) -> [Edge] {
  last = loops.last() else return []
  border_of(loops[..loops.size - 1]) + first_edges(last, last.size)
}
