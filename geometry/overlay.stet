// Lays one boundary over another, to find which combinations of their sides have any area.
part proofs/overlay

import ./boundary { Boundary }
import ./direction { Direction }
import ./edge { Edge }
import ./spoke { Spoke, coincide, comes_before, order_is_transitive, spoke_leaves, ties_coincide }

pub type Overlay { found: [Bool; 4] }

// Whether some area is inside or outside each of the boundaries, as given.
pub fn Overlay.has(self, in_first: Bool, in_second: Bool) -> Bool {
  @found[slot(in_first, in_second)]
}

fn Overlay.add(edit self, in_first: Bool, in_second: Bool) {
  claim every a: Bool {
    every b: Bool {
      @has(a, b) == ((old self).has(a, b) or a == in_first and b == in_second)
    }
  }

  @found[slot(in_first, in_second)] = true
}

fn slot(in_first: Bool, in_second: Bool) -> Size { 2 * Int(in_first) + Int(in_second) }

// Along a loop, the combinations on its two sides can only change where it meets the other
// boundary. So it's enough to look around those points, and around one point of each loop.
pub fn Overlay.of(first: Boundary, second: Boundary) -> Overlay {
  claim if first.tree.boxes_hold() and second.tree.boxes_hold() {
    every a: Bool {
      every b: Bool { result.has(a, b) == is_found(first, second, a, b) }
    }
  }

  claim if first.tree.boxes_hold() and second.tree.boxes_hold() {
    every point: Direction {
      if do_touch_at(first, second, point) { result.has_place_for(point, first, second) }
    }
  }

  // All four combinations meet at a plain crossing.
  touching = touching_points(first, second) else return Overlay { found: [true; 4] }
  hubs = add_loop_starts(touching, first, second)

  proof if first.tree.boxes_hold() and second.tree.boxes_hold() {
    prove every a: Bool {
      every b: Bool {
        is_found(first, second, a, b)
          == (hubs.is_empty() and not a and not b
            or any hub in hubs { has_sector(first, second, hub, a, b) })
      }
    } by {
      hubs_are_enough(first, second, hubs, a, b)
    }
  }

  var overlay = Overlay { found: [false; 4] }
  if hubs.is_empty() { overlay.add(false, false) }
  overlay.look_around_each(hubs, first, second)
  overlay
}

fn add_loop_starts(
  take points: Set<Direction>,
  first: Boundary,
  second: Boundary,
) -> List<Direction> {
  claim every point: Direction {
    result.has(point)
      == (points.has(point) or starts_loop(first, point) or starts_loop(second, point))
  }

  var hubs = points
  hubs.extend(first.outline.loop_starts())
  hubs.extend(second.outline.loop_starts())
  hubs.keys()
}

fn Overlay.look_around_each(edit self, hubs: [Direction], first: Boundary, second: Boundary) {
  claim every a: Bool {
    every b: Bool {
      @has(a, b)
        == ((old self).has(a, b) or any hub in hubs { has_sector(first, second, hub, a, b) })
    }
  }

  claim every hub in hubs {
    if is_on_border(first, hub) { @has_place_for(hub, first, second) }
  }

  for done, hub in hubs {
    invariant every i in 0..done {
      if is_on_border(first, hubs[i]) { @has_place_for(hubs[i], first, second) }
    }

    invariant every a: Bool {
      every b: Bool {
        @has(a, b)
          == ((old self).has(a, b) or any i in 0..done { has_sector(first, second, hubs[i], a, b) })
      }
    }

    @look_around(hub, first, second)
  }
}

// Returns the vertices of either boundary that are on the other, or none at a plain crossing.
fn touching_points(first: Boundary, second: Boundary) -> Set<Direction>? {
  claim if first.tree.boxes_hold() and second.tree.boxes_hold() {
    if result is some(points) {
      not do_cross(first, second)
        and every point: Direction { points.has(point) == do_touch_at(first, second, point) }
    } else {
      do_cross(first, second)
    }
  }

  is_first_shorter = first.outline.edges.size <= second.outline.edges.size
  shorter = if is_first_shorter { first } else { second }
  longer = if is_first_shorter { second } else { first }

  var points = Set<Direction>()
  for done, edge in shorter.outline.edges {
    invariant every point in points { do_touch_at(first, second, point) }
    invariant if first.tree.boxes_hold() and second.tree.boxes_hold() {
      every i in 0..done {
        every other in longer.outline.edges {
          is_settled(shorter.outline.edges[i], other, points, first, second)
        }
      }
    }

    spec before = points
    nearby = longer.tree.edges_near(edge.start, edge.end)
    for seen, position in nearby {
      invariant every point in points { do_touch_at(first, second, point) }
      invariant every point in before { points.has(point) }
      invariant if first.tree.boxes_hold() and second.tree.boxes_hold() {
        every i in 0..seen {
          is_settled(edge, longer.outline.edges[nearby[i]], points, first, second)
        }
      }

      other = longer.outline.edges[position]
      if is_plain_crossing(edge, other, first, second) { return none }
      if other.passes_through(edge.start) { points.add(edge.start) }
      if edge.passes_through(other.start) { points.add(other.start) }
    }
  }

  points
}

// Where both boundaries have a vertex at a crossing, each one's other edges can run along the edge
// that crosses it, so the regions may even be equal. Such a point is a hub like any other.
fn is_plain_crossing(a: Edge, b: Edge, first: Boundary, second: Boundary) -> Bool {
  proved require a.is_proper()
  claim if first.tree.boxes_hold() and second.tree.boxes_hold() {
    result == cross_plainly(a, b, first.outline.edges, second.outline.edges)
  }

  a.crosses(b) and not (has_vertex_at(a, b, first) and has_vertex_at(a, b, second))
}

fn has_vertex_at(a: Edge, b: Edge, boundary: Boundary) -> Bool {
  proved require a.is_proper()
  claim if boundary.tree.boxes_hold() { result == has_start_on(a, b, boundary.outline.edges) }

  boundary.tree.edges_near(a.start, a.end).any(position => {
    vertex = boundary.outline.edges[position].start
    a.passes_through(vertex) and b.passes_through(vertex)
  })
}

// Walks once around the hub, starting from where it's nudged to, and adds each sector on the way.
fn Overlay.look_around(edit self, hub: Direction, first: Boundary, second: Boundary) {
  claim every a: Bool {
    every b: Bool {
      @has(a, b) == ((old self).has(a, b) or has_sector(first, second, hub, a, b))
    }
  }

  claim if is_on_border(first, hub) { @has_place_for(hub, first, second) }

  proof if is_on_border(first, hub) { border_has_spokes(first, hub) }
  var spokes = first.spokes_at(hub).map(spoke => (spoke, true))
  spokes.append(second.spokes_at(hub).map(spoke => (spoke, false)))
  prove every (spoke, is_of_first) in spokes { spoke.leaves(hub) } by {
    spoke_leaves(spoke, hub, if is_of_first { first.outline.edges } else { second.outline.edges })
  }

  proof order_is_valid(hub, spokes)
  spokes.sort_with(((a, _), (b, _)) => comes_before(hub, a, b))

  var in_first = first.encloses(hub), in_second = second.encloses(hub)
  spec (start_first, start_second) = (in_first, in_second)
  for i, (spoke, is_of_first) in spokes {
    invariant i == 0 or @has(start_first, start_second)
    invariant in_first == (start_first != is_odd(spokes[..i].count(marked => marked.1)))
    invariant in_second == (start_second != is_odd(spokes[..i].count(marked => not marked.1)))
    invariant every a: Bool {
      every b: Bool {
        @has(a, b)
          == ((old self).has(a, b)
            or any j in 0..i { is_sector(first, second, hub, spokes[j].0, a, b) })
      }
    }

    proof count_before(hub, spokes, i)
    proof count_by_mark(hub, spokes, first.spokes_at(hub), second.spokes_at(hub), spoke)
    proof if i > 0 {
      count_by_mark(hub, spokes, first.spokes_at(hub), second.spokes_at(hub), spokes[i - 1].0)
    }

    // There's no sector between the spokes of a shared border.
    if i == 0 or not coincide(hub, spokes[i - 1].0, spoke) { @add(in_first, in_second) }
    if is_of_first { in_first = not in_first } else { in_second = not in_second }
  }

  prove every a: Bool {
    every b: Bool {
      has_sector(first, second, hub, a, b)
        == any j in 0..spokes.size { is_sector(first, second, hub, spokes[j].0, a, b) }
    }
  } by {
    sectors_by_mark(first, second, hub, spokes, a, b)
  }
}
