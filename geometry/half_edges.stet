// The edges at each vertex, where edges only meet at their ends.
import ./direction { Direction }
import ./edge { Edge }
import ./spoke { Spoke, comes_before }

// The half of an edge that leaves a vertex, or that arrives there.
internal data HalfEdge { spoke: Spoke, is_leaving: Bool }

internal fn HalfEdge.comes_before(self, other: HalfEdge, hub: Direction) -> Bool {
  comes_before(hub, @spoke, other.spoke)
}

internal fn HalfEdge.edge_at(self, hub: Direction) -> Edge {
  outward = Edge { start: hub, end: @spoke.toward }
  if @is_leaving { outward } else { outward.reversed() }
}

internal type HalfEdges { by_hub: Map<Direction, List<HalfEdge>> }

internal fn HalfEdges.of(edges: [Edge]) -> HalfEdges {
  var by_hub = Map<Direction, List<HalfEdge>>()
  by_hub.reserve(edges.size)
  for edge, Edge { start, end } in edges {
    by_hub.get_or_insert(start, [])
      .push(HalfEdge { spoke: Spoke { toward: end, edge }, is_leaving: true })
    by_hub.get_or_insert(end, [])
      .push(HalfEdge { spoke: Spoke { toward: start, edge }, is_leaving: false })
  }

  HalfEdges { by_hub }
}

// They're in no set order.
internal fn HalfEdges.at(self, hub: Direction) -> [HalfEdge] {
  if @by_hub.get(hub) is some(halves) { halves } else { [] }
}
