// Rules that compare several calls.
part of globe

// Two points get different answers exactly when the arc between them crosses the border an odd
// number of times.
pub proof fn answer_changes_at_each_edge(region: Region, a: Direction, b: Direction) {
  require region.boxes_hold()
  claim if region.contains(a) returns has_a and region.contains(b) returns has_b {
    (has_a == has_b) == (count_crossings(region.edges(), a, b) % 2 == 0)
  }

  changes_at_each_edge(region.boundary.value, a, b)
}

// And the inside is on the left at the first corner, so together these fix the answer everywhere.
pub proof fn inside_is_on_the_left(region: Region, arriving: Int) {
  spec edges = region.edges()

  require region.boxes_hold(), not region.is_reversed, is_plain_corner(edges, arriving, 0)

  claim if region.contains(edges[0].start) returns is_inside {
    is_inside == is_left_of_corner(edges[arriving], edges[0])
  }

  first_corner_is_right(region.boundary.value, arriving)
}
