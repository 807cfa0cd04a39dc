// The edges that meet at a point, seen as the spokes of a wheel around it.
part proofs/spoke

import ./direction { Direction }
import ./edge { Edge, misses_opposite_of_ends, side, turns_add_up }

// The part of an edge that arrives at the hub, or that leaves it. `edge` is the edge's position.
internal data Spoke { toward: Direction, edge: Size }

// Whether the spoke is part of an edge that passes through the hub.
internal spec fn Spoke.is_at(self, hub: Direction, edges: [Edge]) -> Bool {
  edges.get(@edge) is some(whole)
    and whole.passes_through(hub)
    and @toward != hub
    and (@toward == whole.start or @toward == whole.end)
}

// Orders spokes counterclockwise, starting from the direction in which the hub is nudged.
internal fn comes_before(hub: Direction, a: Spoke, b: Spoke) -> Bool {
  (half, other_half) = (half_turn_of(a, hub), half_turn_of(b, hub))
  if half != other_half { half < other_half } else { side(hub, a.toward, b.toward) > 0 }
}

// The nudged hub is on the right of each spoke in the first half turn, and on the left of the rest.
fn half_turn_of(spoke: Spoke, hub: Direction) -> Int {
  Int(Edge { start: hub, end: spoke.toward }.has_on_left(hub))
}

// Whether two spokes leave the hub in exactly the same direction.
internal fn coincide(hub: Direction, a: Spoke, b: Spoke) -> Bool {
  side(hub, a.toward, b.toward) == 0 and half_turn_of(a, hub) == half_turn_of(b, hub)
}
