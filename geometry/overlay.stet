// Lays one boundary over another, to find which combinations of their sides have any area.
part proofs/overlay

import ./boundary { Boundary }
import ./direction { Direction }
import ./edge { Edge }
import ./spoke { Spoke, coincide, comes_before, order_is_transitive, spoke_leaves, ties_coincide }
import ./survey { sides_along }

pub type Overlay { found: [Bool; 4] }

// Whether some area is inside or outside each of the boundaries, as given.
pub fn Overlay.has(self, in_first: Bool, in_second: Bool) -> Bool {
  @found[slot(in_first, in_second)]
}

fn Overlay.add(edit self, in_first: Bool, in_second: Bool) {
  claim every a: Bool {
    every b: Bool {
      @has(a, b) == ((old self).has(a, b) or a == in_first and b == in_second)
    }
  }

  @found[slot(in_first, in_second)] = true
}

fn slot(in_first: Bool, in_second: Bool) -> Size { 2 * Int(in_first) + Int(in_second) }

// Hairlines, which lie between borders that run together within the tolerance, aren't area.
pub fn Overlay.of(first: Boundary, second: Boundary) -> Overlay {
  claim every a: Bool {
    every b: Bool {
      if first.tree.boxes_hold() and second.tree.boxes_hold() {
        result.has(a, b) == (is_found(first, second, a, b) and not is_hairline(first, second, a, b))
      }
    }
  }

  claim if first.tree.boxes_hold()
      and second.tree.boxes_hold()
      and not do_nearly_touch(first, second) {
    every point: Direction {
      if do_touch_at(first, second, point) { result.has_place_for(point, first, second) }
    }
  }

  // All four combinations meet at a plain crossing.
  everything = Overlay { found: [true; 4] }
  contacts = find_contacts(first, second) else return everything
  exact = if contacts.has_crossing {
    everything
  } else {
    Overlay.around(contacts.points, first, second)
  }

  if contacts.has_near_miss { exact.without_hairlines(first, second) } else { exact }
}

// Keeps the combinations that a walk along either border finds beside it.
//
// A region that's nothing but hairline mustn't vanish. The walk guesses which side of the other
// border it's on, but can only keep what the exact overlay has. If the region is wholly on the
// opposite side, that leaves it nowhere, so the exact overlay stands. This alone wouldn't do, since
// a sliver that straddles the other border would always overlap.
fn Overlay.without_hairlines(self, first: Boundary, second: Boundary) -> Overlay {
  proved require if first.tree.boxes_hold() and second.tree.boxes_hold() {
    every a: Bool {
      every b: Bool { @has(a, b) == is_found(first, second, a, b) }
    }
  }

  claim if first.tree.boxes_hold() and second.tree.boxes_hold() {
    every a: Bool {
      every b: Bool {
        result.has(a, b)
          == (@has(a, b) and not (is_ruled_out(first, second, a, b) and spares_both(first, second)))
      }
    }
  }

  along_first = sides_along(first, second) else return self
  along_second = sides_along(second, first) else return self
  var kept = Overlay { found: [false; 4] }
  for (a, b) in [(false, false), (false, true), (true, false), (true, true)] {
    if @has(a, b) and (along_first.has((a, b)) or along_second.has((b, a))) { kept.add(a, b) }
  }

  // Without these steps, the search is too long for `stet add`, which has no saved proofs.
  proof if first.tree.boxes_hold() and second.tree.boxes_hold() {
    prove every a: Bool {
      every b: Bool { kept.has(a, b) == is_spared(first, second, a, b) }
    }

    prove kept.has_side(true) == spares_side(first, second, true)
    prove kept.has_side(false) == spares_side(first, second, false)
  }

  proof unfold spares_both(first, second)
  if kept.has_side(true) and kept.has_side(false) { kept } else { self }
}

// Whether each boundary has some area inside it, or each has some outside it.
fn Overlay.has_side(self, is_inside: Bool) -> Bool {
  (@has(is_inside, true) or @has(is_inside, false))
    and (@has(true, is_inside) or @has(false, is_inside))
}

// Along a loop, the combinations on its two sides can only change where it meets the other
// boundary. So it's enough to look around those points, and around one point of each loop.
fn Overlay.around(take touching: Set<Direction>, first: Boundary, second: Boundary) -> Overlay {
  proved require if first.tree.boxes_hold() and second.tree.boxes_hold() {
    not do_cross(first, second)
      and every point: Direction { touching.has(point) == do_touch_at(first, second, point) }
  }

  claim if first.tree.boxes_hold() and second.tree.boxes_hold() {
    every a: Bool {
      every b: Bool { result.has(a, b) == is_found(first, second, a, b) }
    }
  }

  claim if first.tree.boxes_hold() and second.tree.boxes_hold() {
    every point: Direction {
      if do_touch_at(first, second, point) { result.has_place_for(point, first, second) }
    }
  }

  hubs = add_loop_starts(touching, first, second)

  proof if first.tree.boxes_hold() and second.tree.boxes_hold() {
    prove every a: Bool {
      every b: Bool {
        is_found(first, second, a, b)
          == (hubs.is_empty() and not a and not b
            or any hub in hubs { has_sector(first, second, hub, a, b) })
      }
    } by {
      hubs_are_enough(first, second, hubs, a, b)
    }
  }

  var overlay = Overlay { found: [false; 4] }
  if hubs.is_empty() { overlay.add(false, false) }
  overlay.look_around_each(hubs, first, second)
  overlay
}

fn add_loop_starts(
  take points: Set<Direction>,
  first: Boundary,
  second: Boundary,
) -> List<Direction> {
  claim every point: Direction {
    result.has(point)
      == (points.has(point) or starts_loop(first, point) or starts_loop(second, point))
  }

  var hubs = points
  hubs.extend(first.outline.loop_starts())
  hubs.extend(second.outline.loop_starts())
  hubs.keys()
}

fn Overlay.look_around_each(edit self, hubs: [Direction], first: Boundary, second: Boundary) {
  claim every a: Bool {
    every b: Bool {
      @has(a, b)
        == ((old self).has(a, b) or any hub in hubs { has_sector(first, second, hub, a, b) })
    }
  }

  claim every hub in hubs {
    if is_on_border(first, hub) { @has_place_for(hub, first, second) }
  }

  for done, hub in hubs {
    invariant every i in 0..done {
      if is_on_border(first, hubs[i]) { @has_place_for(hubs[i], first, second) }
    }

    invariant every a: Bool {
      every b: Bool {
        @has(a, b)
          == ((old self).has(a, b) or any i in 0..done { has_sector(first, second, hubs[i], a, b) })
      }
    }

    @look_around(hub, first, second)
  }
}

// How two boundaries meet.
data Contacts {
  points: Set<Direction>,  // The vertices of either that are exactly on the other.
  has_near_miss: Bool,     // Whether an edge of either just misses a vertex of the other.
  has_crossing: Bool,      // Whether two edges cross plainly.
}

// Returns none at a clear crossing, since nothing else matters then.
fn find_contacts(first: Boundary, second: Boundary) -> Contacts? {
  claim if first.tree.boxes_hold() and second.tree.boxes_hold() {
    (result is none) == do_cross_clearly(first, second)
  }

  claim if first.tree.boxes_hold() and second.tree.boxes_hold() and result is some(contacts) {
    contacts.has_crossing == do_cross(first, second)
      and contacts.has_near_miss == do_nearly_touch(first, second)
      and every point: Direction {
        contacts.points.has(point) == do_touch_at(first, second, point)
      }
  }

  is_first_shorter = first.outline.edges.size <= second.outline.edges.size
  shorter = if is_first_shorter { first } else { second }
  longer = if is_first_shorter { second } else { first }

  var contacts = Contacts { points: Set(), has_near_miss: false, has_crossing: false }
  for done, edge in shorter.outline.edges {
    invariant if first.tree.boxes_hold() and second.tree.boxes_hold() {
      contacts.are_real(first, second)
    }

    invariant if first.tree.boxes_hold() and second.tree.boxes_hold() {
      every i in 0..done {
        every other in longer.outline.edges {
          is_settled(shorter.outline.edges[i], other, contacts, first, second)
        }
      }
    }

    spec before = contacts
    nearby = longer.tree.edges_near(edge.start, edge.end)
    for seen, position in nearby {
      invariant if first.tree.boxes_hold() and second.tree.boxes_hold() {
        contacts.are_real(first, second)
      }

      invariant contacts.include(before)
      invariant if first.tree.boxes_hold() and second.tree.boxes_hold() {
        every i in 0..seen {
          is_settled(edge, longer.outline.edges[nearby[i]], contacts, first, second)
        }
      }

      other = longer.outline.edges[position]
      proof crossings_are_mutual(edge, other, first.outline.edges, second.outline.edges)
      if edge.crosses(other) {
        if is_clear_crossing(edge, other, first, second) { return none }
        contacts.has_crossing =
          contacts.has_crossing or is_plain_crossing(edge, other, first, second)
      }

      contacts.note(edge.start, other)
      contacts.note(other.start, edge)
    }

    prove every other in longer.outline.edges {
      other.meets(edge.start, edge.end) or is_settled(edge, other, contacts, first, second)
    } by {
      far_edges_are_settled(edge, other, contacts, first, second)
    }
  }

  contacts
}

fn Contacts.note(edit self, vertex: Direction, edge: Edge) {
  claim every point: Direction {
    @points.has(point)
      == ((old @points).has(point) or point == vertex and edge.passes_through(vertex))
  }

  claim @has_near_miss == (old @has_near_miss or edge.just_misses(vertex))

  if not edge.passes_near(vertex) { return }
  if edge.passes_through(vertex) { @points.add(vertex) } else { @has_near_miss = true }
}

// Whether two edges still cross plainly when the vertices that are near them count as on them.
fn is_clear_crossing(a: Edge, b: Edge, first: Boundary, second: Boundary) -> Bool {
  proved require a.is_proper()
  claim if first.tree.boxes_hold() and second.tree.boxes_hold() {
    result == cross_clearly(a, b, first.outline.edges, second.outline.edges)
  }

  a.crosses(b)
    and not a.nearly_touches(b)
    and not (has_vertex_on(a, b, first, :near) and has_vertex_on(a, b, second, :near))
}

// Where both boundaries have a vertex at a crossing, each one's other edges can run along the edge
// that crosses it, so the regions may even be equal. Such a point is a hub like any other.
fn is_plain_crossing(a: Edge, b: Edge, first: Boundary, second: Boundary) -> Bool {
  proved require a.is_proper()
  claim if first.tree.boxes_hold() and second.tree.boxes_hold() {
    result == cross_plainly(a, b, first.outline.edges, second.outline.edges)
  }

  a.crosses(b) and not (has_vertex_on(a, b, first, :exact) and has_vertex_on(a, b, second, :exact))
}

// Whether a vertex has to be exactly on an edge, or only within the tolerance of it.
type Fit = exact | near

// Whether one of the boundary's vertices is on both edges.
fn has_vertex_on(a: Edge, b: Edge, boundary: Boundary, fit: Fit) -> Bool {
  proved require a.is_proper()
  claim if boundary.tree.boxes_hold() {
    result == match fit {
      :exact => has_start_on(a, b, boundary.outline.edges)
      :near => has_start_near(a, b, boundary.outline.edges)
    }
  }

  boundary.tree.edges_near(a.start, a.end).any(position => {
    vertex = boundary.outline.edges[position].start
    match fit {
      :exact => a.passes_through(vertex) and b.passes_through(vertex)
      :near => a.passes_near(vertex) and b.passes_near(vertex)
    }
  })
}

// Walks once around the hub, starting from where it's nudged to, and adds each sector on the way.
fn Overlay.look_around(edit self, hub: Direction, first: Boundary, second: Boundary) {
  claim every a: Bool {
    every b: Bool {
      @has(a, b) == ((old self).has(a, b) or has_sector(first, second, hub, a, b))
    }
  }

  claim if is_on_border(first, hub) { @has_place_for(hub, first, second) }

  proof if is_on_border(first, hub) { border_has_spokes(first, hub) }
  var spokes = first.spokes_at(hub).map(spoke => (spoke, true))
  spokes.append(second.spokes_at(hub).map(spoke => (spoke, false)))
  prove every (spoke, is_of_first) in spokes { spoke.leaves(hub) } by {
    spoke_leaves(spoke, hub, if is_of_first { first.outline.edges } else { second.outline.edges })
  }

  proof order_is_valid(hub, spokes)
  spokes.sort_with(((a, _), (b, _)) => comes_before(hub, a, b))

  var in_first = first.encloses(hub), in_second = second.encloses(hub)
  spec (start_first, start_second) = (in_first, in_second)
  for i, (spoke, is_of_first) in spokes {
    invariant i == 0 or @has(start_first, start_second)
    invariant in_first == (start_first != is_odd(spokes[..i].count(marked => marked.1)))
    invariant in_second == (start_second != is_odd(spokes[..i].count(marked => not marked.1)))
    invariant every a: Bool {
      every b: Bool {
        @has(a, b)
          == ((old self).has(a, b)
            or any j in 0..i { is_sector(first, second, hub, spokes[j].0, a, b) })
      }
    }

    proof count_before(hub, spokes, i)
    proof count_by_mark(hub, spokes, first.spokes_at(hub), second.spokes_at(hub), spoke)
    proof if i > 0 {
      count_by_mark(hub, spokes, first.spokes_at(hub), second.spokes_at(hub), spokes[i - 1].0)
    }

    // There's no sector between the spokes of a shared border.
    if i == 0 or not coincide(hub, spokes[i - 1].0, spoke) { @add(in_first, in_second) }
    if is_of_first { in_first = not in_first } else { in_second = not in_second }
  }

  prove every a: Bool {
    every b: Bool {
      has_sector(first, second, hub, a, b)
        == any j in 0..spokes.size { is_sector(first, second, hub, spokes[j].0, a, b) }
    }
  } by {
    sectors_by_mark(first, second, hub, spokes, a, b)
  }
}
