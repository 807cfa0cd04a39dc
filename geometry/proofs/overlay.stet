// What an overlay finds, said in a way that treats the two boundaries alike.
part of overlay

// Whether an exact overlay has a combination, if only in a hairline.
pub spec fn is_found(first: Boundary, second: Boundary, in_first: Bool, in_second: Bool) -> Bool {
  opaque

  has_no_loops = first.outline.loops.is_empty() and second.outline.loops.is_empty()
  do_cross(first, second)
    or (has_no_loops and not in_first and not in_second)
    or any hub: Direction {
      is_hub(first, second, hub) and has_sector(first, second, hub, in_first, in_second)
    }
}

pub spec fn do_cross(first: Boundary, second: Boundary) -> Bool {
  any a in first.outline.edges {
    any b in second.outline.edges {
      cross_plainly(a, b, first.outline.edges, second.outline.edges)
    }
  }
}

// Whether two edges cross, at a point that isn't a vertex of both borders.
pub spec fn cross_plainly(a: Edge, b: Edge, first: [Edge], second: [Edge]) -> Bool {
  a.crosses(b) and not (has_start_on(a, b, first) and has_start_on(a, b, second))
}

// Whether one of the edges starts at a point that's on both a and b.
spec fn has_start_on(a: Edge, b: Edge, edges: [Edge]) -> Bool {
  any edge in edges {
    a.passes_through(edge.start) and b.passes_through(edge.start)
  }
}

// Whether the point is a vertex of one boundary, and exactly on the other.
pub spec fn do_touch_at(first: Boundary, second: Boundary, point: Direction) -> Bool {
  any a in first.outline.edges {
    any b in second.outline.edges {
      (point == a.start and b.passes_through(point))
        or (point == b.start and a.passes_through(point))
    }
  }
}

// Whether a vertex of one boundary is near an edge of the other, without being exactly on it.
pub spec fn do_nearly_touch(first: Boundary, second: Boundary) -> Bool {
  opaque

  any a in first.outline.edges {
    any b in second.outline.edges { a.just_misses(b.start) or b.just_misses(a.start) }
  }
}

spec fn do_cross_clearly(first: Boundary, second: Boundary) -> Bool {
  any a in first.outline.edges {
    any b in second.outline.edges {
      cross_clearly(a, b, first.outline.edges, second.outline.edges)
    }
  }
}

spec fn cross_clearly(a: Edge, b: Edge, first: [Edge], second: [Edge]) -> Bool {
  a.crosses(b)
    and not a.nearly_touches(b)
    and not (has_start_near(a, b, first) and has_start_near(a, b, second))
}

// Whether one of the edges starts at a point that's near both a and b.
pub spec fn has_start_near(a: Edge, b: Edge, edges: [Edge]) -> Bool {
  any edge in edges { a.passes_near(edge.start) and b.passes_near(edge.start) }
}

// Whether a combination is left out, even if an exact overlay has it.
spec fn is_hairline(first: Boundary, second: Boundary, in_first: Bool, in_second: Bool) -> Bool {
  opaque

  claim if result { do_nearly_touch(first, second) }

  do_nearly_touch(first, second)
    and not do_cross_clearly(first, second)
    and is_ruled_out(first, second, in_first, in_second)
    and spares_both(first, second)
}

// Whether each boundary still has an inside and an outside, without what's ruled out.
spec fn spares_both(first: Boundary, second: Boundary) -> Bool {
  opaque

  spares_side(first, second, true) and spares_side(first, second, false)
}

spec fn spares_side(first: Boundary, second: Boundary, side: Bool) -> Bool {
  (is_spared(first, second, side, true) or is_spared(first, second, side, false))
    and (is_spared(first, second, true, side) or is_spared(first, second, false, side))
}

spec fn is_spared(first: Boundary, second: Boundary, in_first: Bool, in_second: Bool) -> Bool {
  is_found(first, second, in_first, in_second)
    and not is_ruled_out(first, second, in_first, in_second)
}

spec fn is_ruled_out(first: Boundary, second: Boundary, in_first: Bool, in_second: Bool) -> Bool {
  is_never_beside(first, second, in_first, in_second)
    and is_never_beside(second, first, in_second, in_first)
}

spec fn is_never_beside(own: Boundary, other: Boundary, in_own: Bool, in_other: Bool) -> Bool {
  sides_along(own, other) is some(found) and not found.has((in_own, in_other))
}

spec fn Contacts.are_real(self, first: Boundary, second: Boundary) -> Bool {
  (every point in @points { do_touch_at(first, second, point) })
    and (do_nearly_touch(first, second) or not @has_near_miss)
    and (do_cross(first, second) or not @has_crossing)
}

spec fn Contacts.include(self, earlier: Contacts) -> Bool {
  (every point in earlier.points { @points.has(point) })
    and (@has_near_miss or not earlier.has_near_miss)
    and (@has_crossing or not earlier.has_crossing)
}

// Whether two edges don't cross clearly, and the contacts have every other way in which they meet.
spec fn is_settled(
  a: Edge,
  b: Edge,
  contacts: Contacts,
  first: Boundary,
  second: Boundary,
) -> Bool {
  contacts.account_for(a, b, first.outline.edges, second.outline.edges)
    and contacts.account_for(b, a, first.outline.edges, second.outline.edges)
}

spec fn Contacts.account_for(self, a: Edge, b: Edge, first: [Edge], second: [Edge]) -> Bool {
  not cross_clearly(a, b, first, second)
    and (@has_crossing or not cross_plainly(a, b, first, second))
    and (@has_near_miss or not b.just_misses(a.start))
    and (@points.has(a.start) or not b.passes_through(a.start))
}

proof fn crossings_are_mutual(a: Edge, b: Edge, first: [Edge], second: [Edge]) {
  claim cross_clearly(a, b, first, second) == cross_clearly(b, a, first, second)
  claim cross_plainly(a, b, first, second) == cross_plainly(b, a, first, second)
}

proof fn far_edges_are_settled(
  a: Edge,
  b: Edge,
  contacts: Contacts,
  first: Boundary,
  second: Boundary,
) {
  require a.is_proper()
  claim b.meets(a.start, a.end) or is_settled(a, b, contacts, first, second)
}

// Whether the overlay has the combination that the two boundaries give for a point.
pub spec fn Overlay.has_place_for(
  self,
  point: Direction,
  first: Boundary,
  second: Boundary,
) -> Bool {
  @has(first.encloses(point), second.encloses(point))
}

// Whether a search will find an edge through the point.
spec fn is_on_border(boundary: Boundary, point: Direction) -> Bool {
  boundary.tree.boxes_hold() and any edge in boundary.outline.edges { edge.passes_through(point) }
}

proof fn border_has_spokes(boundary: Boundary, hub: Direction) {
  require is_on_border(boundary, hub)
  claim if boundary.spokes_at(hub) returns spokes { not spokes.is_empty() }

  edges = boundary.outline.edges
  if edges.find_where(edge => edge.passes_through(hub)) is some(edge) {
    toward = if edges[edge].start == hub { edges[edge].end } else { edges[edge].start }
    prove Spoke { toward, edge }.is_at(hub, edges)
  }
}

spec fn is_hub(first: Boundary, second: Boundary, point: Direction) -> Bool {
  do_touch_at(first, second, point) or starts_loop(first, point) or starts_loop(second, point)
}

spec fn starts_loop(boundary: Boundary, point: Direction) -> Bool {
  any span in boundary.outline.loops { boundary.outline.edges[span.start].start == point }
}

spec fn has_sector(
  first: Boundary,
  second: Boundary,
  hub: Direction,
  in_first: Bool,
  in_second: Bool,
) -> Bool {
  opaque

  (any spoke in first.spokes_at(hub) { is_sector(first, second, hub, spoke, in_first, in_second) })
    or any spoke in second.spokes_at(hub) {
      is_sector(first, second, hub, spoke, in_first, in_second)
    }
}

// Whether the sector that ends at a spoke is inside or outside each boundary, as given.
spec fn is_sector(
  first: Boundary,
  second: Boundary,
  hub: Direction,
  end: Spoke,
  in_first: Bool,
  in_second: Bool,
) -> Bool {
  is_inside_before(first, hub, end) == in_first and is_inside_before(second, hub, end) == in_second
}

spec fn is_inside_before(boundary: Boundary, hub: Direction, end: Spoke) -> Bool {
  boundary.encloses(hub)
    != is_odd(boundary.spokes_at(hub).count(spoke => comes_before(hub, spoke, end)))
}

spec fn is_odd(count: Int) -> Bool { count % 2 == 1 }

// A spoke, and whether it's of the first boundary.
type Marked = (Spoke, Bool)

spec fn marked_before(hub: Direction, spokes: [Marked], mark: Bool, end: Spoke) -> Int {
  spokes.count(marked => marked.1 == mark and comes_before(hub, marked.0, end))
}

proof fn order_is_valid(hub: Direction, spokes: [Marked]) {
  require every marked in spokes { marked.0.leaves(hub) }
  claim is_strict_weak_order(spokes, (a, b) => comes_before(hub, a.0, b.0))

  prove every a in spokes {
    every b in spokes {
      every c in spokes {
        if comes_before(hub, a.0, c.0) {
          comes_before(hub, a.0, b.0) or comes_before(hub, b.0, c.0)
        }
      }
    }
  } by {
    order_is_transitive(hub, c.0, b.0, a.0)
  }
}

// Once they're sorted, the spokes that come before one are the earlier ones, apart from its ties.
proof fn count_before(hub: Direction, spokes: [Marked], i: Int) {
  require 0 <= i < spokes.size, every marked in spokes { marked.0.leaves(hub) }
  require spokes.sorted((a, b) => comes_before(hub, a.0, b.0))

  spec end = spokes[i].0
  claim if i > 0 and coincide(hub, spokes[i - 1].0, end) {
    marked_before(hub, spokes, true, end) == marked_before(hub, spokes, true, spokes[i - 1].0)
      and marked_before(hub, spokes, false, end)
        == marked_before(hub, spokes, false, spokes[i - 1].0)
  } else {
    marked_before(hub, spokes, true, end) == spokes[..i].count(marked => marked.1)
      and marked_before(hub, spokes, false, end) == spokes[..i].count(marked => not marked.1)
  }

  ties_coincide(hub, end, end)
  if i > 0 { ties_coincide(hub, spokes[i - 1].0, end) }
  if i > 0 and coincide(hub, spokes[i - 1].0, end) {
    prove every marked in spokes {
      comes_before(hub, marked.0, end) == comes_before(hub, marked.0, spokes[i - 1].0)
    } by {
      order_is_transitive(hub, end, spokes[i - 1].0, marked.0)
      order_is_transitive(hub, spokes[i - 1].0, end, marked.0)
    }
  } else {
    prove every j in 0..i { comes_before(hub, spokes[j].0, end) } by {
      order_is_transitive(hub, end, spokes[j].0, spokes[i - 1].0)
    }

    prove spokes == spokes[..i] + spokes[i..]
    prove every mark: Bool { marked_before(hub, spokes[i..], mark, end) == 0 }
  }
}

proof fn count_by_mark(
  hub: Direction,
  spokes: [Marked],
  first: [Spoke],
  second: [Spoke],
  end: Spoke,
) {
  require is_permutation(
    spokes,
    first.map(spoke => (spoke, true)) + second.map(spoke => (spoke, false)),
  )
  claim marked_before(hub, spokes, true, end) == first.count(spoke => comes_before(hub, spoke, end))
  claim marked_before(hub, spokes, false, end)
    == second.count(spoke => comes_before(hub, spoke, end))
}

proof fn sectors_by_mark(
  first: Boundary,
  second: Boundary,
  hub: Direction,
  spokes: [Marked],
  a: Bool,
  b: Bool,
) {
  require first.encloses(hub) returns _, second.encloses(hub) returns _

  spec (own, other) = (first.spokes_at(hub), second.spokes_at(hub))

  require is_permutation(
    spokes,
    own.map(spoke => (spoke, true)) + other.map(spoke => (spoke, false)),
  )

  claim has_sector(first, second, hub, a, b)
    == any j in 0..spokes.size { is_sector(first, second, hub, spokes[j].0, a, b) }

  unfold has_sector(first, second, hub, a, b)
  prove spokes.count(marked => is_sector(first, second, hub, marked.0, a, b))
    == own.count(spoke => is_sector(first, second, hub, spoke, a, b))
      + other.count(spoke => is_sector(first, second, hub, spoke, a, b))
  count_range(spokes, marked => is_sector(first, second, hub, marked.0, a, b))
  count_range(own, spoke => is_sector(first, second, hub, spoke, a, b))
  count_range(other, spoke => is_sector(first, second, hub, spoke, a, b))
}

proof fn hubs_are_enough(first: Boundary, second: Boundary, hubs: [Direction], a: Bool, b: Bool) {
  require not do_cross(first, second)
  require every point: Direction { hubs.has(point) == is_hub(first, second, point) }
  claim is_found(first, second, a, b)
    == (hubs.is_empty() and not a and not b
      or any hub in hubs { has_sector(first, second, hub, a, b) })

  if first.outline.loops.first() is some(span) {
    prove is_hub(first, second, first.outline.edges[span.start].start)
  }

  if second.outline.loops.first() is some(span) {
    prove is_hub(first, second, second.outline.edges[span.start].start)
  }

  prove every hub in hubs { is_hub(first, second, hub) }
}

pub proof fn swapping_mirrors(first: Boundary, second: Boundary, a: Bool, b: Bool) {
  claim is_found(first, second, a, b) == is_found(second, first, b, a)
  claim is_hairline(first, second, a, b) == is_hairline(second, first, b, a)

  finding_mirrors(first, second, a, b)
  sparing_mirrors(first, second)
}

proof fn finding_mirrors(first: Boundary, second: Boundary, a: Bool, b: Bool) {
  claim is_found(first, second, a, b) == is_found(second, first, b, a)
}

proof fn sparing_mirrors(first: Boundary, second: Boundary) {
  claim spares_both(first, second) == spares_both(second, first)

  // What's spared depends on all four combinations.
  finding_mirrors(first, second, false, false)
  finding_mirrors(first, second, false, true)
  finding_mirrors(first, second, true, false)
  finding_mirrors(first, second, true, true)
}
