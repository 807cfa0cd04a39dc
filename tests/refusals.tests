import ../geometry/samples { at, box, ring }
import ../globe { Direction, EdgeId, LoopError, Region }

fn edge(loop_index: Size, index: Size) -> EdgeId { EdgeId { loop_index, index } }

fn refusal(loops: [List<Direction>]) -> LoopError? {
  _ = Region.from_loops(loops) catch e { return e }
  none
}

test "an edge between opposite points is refused by its index" {
  (here, there, aside) = (at(10.1, 20.1), at(-10.1, -159.9), at(50.0, 100.0))
  expect refusal([[here, there, aside]]) == :opposite_ends(edge(0, 0))
  expect refusal([[here, aside, there]]) == :opposite_ends(edge(0, 2))
  expect refusal([ring(89.0, 3), [aside, aside, here, there]]) == :opposite_ends(edge(1, 2))
  expect refusal([[at(90.0, 0.0), at(-90.0, 30.0)]]) == :opposite_ends(edge(0, 0))
}

test "ends that are opposite but for rounding are refused, and a long edge isn't" {
  expect refusal([[at(0.0, 0.0), at(0.0, 179.99999999), at(45.0, 90.0)]])
    == :opposite_ends(edge(0, 0))
  expect refusal([[at(0.0, 0.0), at(0.0, 179.9999999), at(45.0, 90.0)]]) is none
}

test "a loop may have opposite points that no edge joins" {
  expect refusal([[at(90.0, 0.0), at(0.0, 0.0), at(-90.0, 0.0), at(0.0, 30.0)]]) is none
}

test "a loop needs three different points" {
  (a, b) = (at(0.0, 0.0), at(1.0, 1.0))
  points: List<Direction> = each([], [a], [a, a, a], [a, b], [a, b, b, a])
  expect refusal([ring(80.0, 3), points]) == :too_few_points(1)
}

test "a refusal says where the trouble is" {
  expect "{LoopError.opposite_ends(edge(1, 2))}"
    == "edge 2 of loop 1 joins opposite points, so it needs a point in between"
  expect "{LoopError.too_few_points(3)}" == "loop 3 has fewer than three different points"
}
