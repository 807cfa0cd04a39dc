// `comes_before` is a valid order for sorting, and its ties are the spokes that coincide.
part of spoke

// Whether the spoke has a direction, which it wouldn't toward the hub or its opposite.
internal spec fn Spoke.leaves(self, hub: Direction) -> Bool {
  Edge { start: hub, end: @toward }.is_proper()
}

internal proof fn spoke_leaves(spoke: Spoke, hub: Direction, edges: [Edge]) {
  require spoke.is_at(hub, edges), every edge in edges { edge.is_proper() }
  claim spoke.leaves(hub)

  misses_opposite_of_ends(edges[spoke.edge])
}

internal proof fn ties_coincide(hub: Direction, a: Spoke, b: Spoke) {
  claim not (comes_before(hub, a, b) and comes_before(hub, b, a))
  claim coincide(hub, a, b) == (not comes_before(hub, a, b) and not comes_before(hub, b, a))
}

internal proof fn order_is_transitive(hub: Direction, a: Spoke, b: Spoke, c: Spoke) {
  require a.leaves(hub), b.leaves(hub), c.leaves(hub)
  claim if comes_before(hub, c, a) { comes_before(hub, b, a) or comes_before(hub, c, b) }

  if half_turn_of(a, hub) == half_turn_of(b, hub)
      and half_turn_of(b, hub) == half_turn_of(c, hub)
      and side(hub, a.toward, b.toward) >= 0
      and side(hub, b.toward, c.toward) >= 0 {
    turns_add_up(hub, a.toward, b.toward, c.toward)
  }
}
