// The edges at each vertex, where edges only meet at their ends.
import ./direction { Direction }
import ./edge { Edge }
import ./spoke { Spoke, comes_before }

// One end of an edge, as seen from the vertex there.
internal data Ray { spoke: Spoke, is_leaving: Bool }

internal fn Ray.comes_before(self, other: Ray, hub: Direction) -> Bool {
  comes_before(hub, @spoke, other.spoke)
}

internal fn Ray.edge_at(self, hub: Direction) -> Edge {
  outward = Edge { start: hub, end: @spoke.toward }
  if @is_leaving { outward } else { outward.reversed() }
}

internal type Rays { by_hub: Map<Direction, List<Ray>> }

internal fn Rays.of(edges: [Edge]) -> Rays {
  var by_hub = Map<Direction, List<Ray>>()
  by_hub.reserve(edges.size)
  for edge, Edge { start, end } in edges {
    by_hub.get_or_insert(start, [])
      .push(Ray { spoke: Spoke { toward: end, edge }, is_leaving: true })
    by_hub.get_or_insert(end, [])
      .push(Ray { spoke: Spoke { toward: start, edge }, is_leaving: false })
  }

  Rays { by_hub }
}

// They're in no set order.
internal fn Rays.at(self, hub: Direction) -> [Ray] {
  if @by_hub.get(hub) is some(rays) { rays } else { [] }
}
