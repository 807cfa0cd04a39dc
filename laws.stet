// Rules that compare several calls.
part of globe

// Two points get different answers exactly when the arc between them crosses the border an odd
// number of times. That doesn't say which side is the inside.
pub proof fn answer_changes_at_each_edge(region: Region, a: Direction, b: Direction) {
  require region.boxes_hold()
  claim if region.contains(a) returns has_a and region.contains(b) returns has_b {
    (has_a == has_b) == (count_crossings(region.edges(), a, b) % 2 == 0)
  }

  changes_at_each_edge(region.boundary.value, a, b)
}
