// Rules that compare several calls.
part of globe

// Two points get different answers exactly when the arc between them crosses the border an odd
// number of times.
pub proof fn answer_changes_at_each_edge(region: Region, a: Direction, b: Direction) {
  require region.boxes_hold()
  claim if region.contains(a) returns has_a and region.contains(b) returns has_b {
    (has_a == has_b) == (count_crossings(region.edges(), a, b) % 2 == 0)
  }

  changes_at_each_edge(region.boundary(), a, b)
}

// The inside is on the left at the first vertex, if that's a plain corner. With the rule above,
// that fixes the answer everywhere.
pub proof fn inside_is_on_the_left(region: Region, arriving: Int) {
  spec edges = region.edges()

  require region.boxes_hold(), not region.shape.is_reversed, is_plain_corner(edges, arriving, 0)

  claim if region.contains(edges[0].start) returns is_inside {
    is_inside == is_left_of_corner(edges[arriving], edges[0])
  }

  first_corner_is_right(region.boundary(), arriving)
}

// Regions that were built from the same edges, each traveled the other way, are complements. They
// have to start at the same corner, since that's where the inside is known to be on the left.
pub proof fn reversed_loops_give_complement(
  first: Region,
  second: Region,
  arriving: Int,
  returning: Int,
  point: Direction,
) {
  spec forward = first.edges()
  spec backward = second.edges()

  require first.boxes_hold(),
    second.boxes_hold(),
    not first.shape.is_reversed,
    not second.shape.is_reversed
  require is_permutation(backward, forward.map(edge => edge.reversed()))
  require is_plain_corner(forward, arriving, 0), is_plain_corner(backward, returning, 0)
  require backward[0] == forward[arriving].reversed(), backward[returning] == forward[0].reversed()

  spec corner = forward[0].start

  require first.contains(corner) returns _, second.contains(corner) returns _

  claim if first.contains(point) returns in_first and second.contains(point) returns in_second {
    in_first != in_second
  }

  inside_is_on_the_left(first, arriving)
  inside_is_on_the_left(second, returning)
  reversing_swaps_corner(forward[arriving], forward[0])

  // They disagree at the corner, and both change at the same edges on the way from there.
  answer_changes_at_each_edge(first, corner, point)
  answer_changes_at_each_edge(second, corner, point)
  reversing_keeps_count(forward, backward, corner, point)
}

// How a relation changes when a region is swapped for its complement. Some cases allow :apart as
// well, since the empty region is apart from a region and never within it.
pub proof fn complements_change_relations(a: Region, b: Region) {
  claim if a.relation_to(b) returns plain
      and a.relation_to(b.complement()) returns to_rest
      and a.complement().relation_to(b) returns from_rest
      and a.complement().relation_to(b.complement()) returns between_rests {
    match plain {
      :equal => between_rests == :equal
      :within => to_rest == :apart and between_rests is :contains | :apart
      :contains => from_rest == :apart and between_rests is :within | :apart
      :overlapping =>
        (to_rest is :overlapping | :contains) and (from_rest is :overlapping | :within)
      :apart =>
        (to_rest is :within | :equal | :apart) and (from_rest is :contains | :equal | :apart)
    }
  }
}

pub proof fn swapping_mirrors_relations(a: Region, b: Region) {
  require a.boxes_hold(), b.boxes_hold()
  claim if a.relation_to(b) returns there and b.relation_to(a) returns back {
    match there {
      :contains => back == :within
      :within => back == :contains
      :apart | :overlapping | :equal => back == there
    }
  }

  swapping_mirrors(a.boundary(), b.boundary(), true, true)
  swapping_mirrors(a.boundary(), b.boundary(), true, false)
  swapping_mirrors(a.boundary(), b.boundary(), false, true)
  swapping_mirrors(a.boundary(), b.boundary(), false, false)
}

// The relation with no tolerance, in which even a hairline is area.
spec fn exact_relation(a: Region, b: Region) -> Relation {
  (first, second) = (a.boundary(), b.boundary())
  relation(
    has_shared: is_found(first, second, not a.shape.is_reversed, not b.shape.is_reversed),
    has_own: is_found(first, second, not a.shape.is_reversed, b.shape.is_reversed),
    other_has_own: is_found(first, second, a.shape.is_reversed, not b.shape.is_reversed),
  )
}

// The tolerance changes nothing unless a vertex just misses the other border, and it never makes
// regions overlap.
pub proof fn tolerance_only_forgives(a: Region, b: Region) {
  require a.boxes_hold(), b.boxes_hold()
  claim if a.relation_to(b) returns found and found != exact_relation(a, b) {
    do_nearly_touch(a.boundary(), b.boundary()) and found != :overlapping
  }
}

// Where a vertex of one region is exactly on the other's border, `contains` agrees with the
// relation. A vertex that just misses could leave that point in a hairline.
pub proof fn relations_hold_on_shared_borders(a: Region, b: Region, point: Direction) {
  require a.boxes_hold(), b.boxes_hold(), do_touch_at(a.boundary(), b.boundary(), point)
  require not do_nearly_touch(a.boundary(), b.boundary())
  claim if a.relation_to(b) returns found
      and a.contains(point) returns in_a
      and b.contains(point) returns in_b {
    match found {
      :apart => not (in_a and in_b)
      :within => in_b or not in_a
      :contains => in_a or not in_b
      :equal => in_a == in_b
      :overlapping => true
    }
  }
}

// Borders that cross overlap. They may only touch if an end of one edge just misses the other edge,
// or if both borders have a vertex that's near both edges.
pub proof fn crossed_borders_overlap(a: Region, b: Region) {
  require a.boxes_hold(), b.boxes_hold()
  require any edge in a.edges() {
    any other in b.edges() {
      cross_midway(edge, other)
        and not edge.nearly_touches(other)
        and not (has_start_near(edge, other, a.edges()) and has_start_near(edge, other, b.edges()))
    }
  }

  claim if a.relation_to(b) returns found { found == :overlapping }
}

// The empty region, as a caller would know it.
spec fn is_nothing(region: Region) -> Bool {
  region.edges().is_empty() and every point: Direction { not region.contains(point) }
}

// Regions that are apart share nothing, and taking one away leaves the other just as it was.
pub proof fn apart_regions_combine(a: Region, b: Region) {
  require a.relation_to(b) == :apart
  claim if a.intersection(b) returns both { is_nothing(both) }
  claim if a.difference(b) returns rest { identical(rest, a) }
}

// A nested region is all that's shared, adds nothing, and is all taken away.
pub proof fn nested_regions_combine(inner: Region, outer: Region) {
  require inner.relation_to(outer) == :within
  claim if inner.intersection(outer) returns both { identical(both, inner) }
  claim if inner.union(outer) returns either { identical(either, outer) }
  claim if inner.difference(outer) returns rest { is_nothing(rest) }
}

pub proof fn equal_regions_combine(a: Region, b: Region) {
  require a.relation_to(b) == :equal
  claim if a.intersection(b) returns both { identical(both, a) }
  claim if a.union(b) returns either { identical(either, b) }
  claim if a.difference(b) returns rest { is_nothing(rest) }
}

// Regions that aren't equal give the very same result either way around.
pub proof fn swapping_changes_no_result(a: Region, b: Region) {
  require a.boxes_hold(), b.boxes_hold()
  require a.edges() != b.edges() or a.shape.is_reversed != b.shape.is_reversed
  require a.relation_to(b) != :equal
  claim if a.intersection(b) returns there and b.intersection(a) returns back {
    identical(there, back)
  }

  claim if a.union(b) returns there and b.union(a) returns back { identical(there, back) }

  swapping_mirrors_relations(a, b)
}
