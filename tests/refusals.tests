import random
import ../geometry/samples { along, at, box, lattice, random_loops, ring }
import ../globe { Direction, EdgeId, LoopError, Region }
import ./helpers/regions { has_area }

fn edge(loop_index: Size, index: Size) -> EdgeId { EdgeId { loop_index, index } }

fn refusal(loops: [List<Direction>]) -> LoopError? {
  _ = Region.from_loops(loops) catch e { return e }
  none
}

test "an edge between opposite points is refused by its index" {
  (here, there, aside) = (at(10.1, 20.1), at(-10.1, -159.9), at(50.0, 100.0))
  expect refusal([[here, there, aside]]) == :opposite_ends(edge(0, 0))
  expect refusal([[here, aside, there]]) == :opposite_ends(edge(0, 2))
  expect refusal([ring(89.0, 3), [aside, aside, here, there]]) == :opposite_ends(edge(1, 2))
  expect refusal([[at(90.0, 0.0), at(-90.0, 30.0)]]) == :opposite_ends(edge(0, 0))
}

test "ends that are opposite but for rounding are refused, and a long edge isn't" {
  expect refusal([[at(0.0, 0.0), at(0.0, 179.99999999), at(45.0, 90.0)]])
    == :opposite_ends(edge(0, 0))
  expect refusal([[at(0.0, 0.0), at(0.0, 179.9999999), at(45.0, 90.0)]]) is none
}

test "opposite vectors are refused whatever their lengths" (seed: Int) {
  var rng = random.new(seed)
  (x, y, z, scale) = (rng.normal(), rng.normal(), rng.normal(), -(20.0 * rng.normal()).exp())
  ends = [Direction.from_vector(x, y, z), Direction.from_vector(x * scale, y * scale, z * scale)]
  expect refusal([[ends[0], ends[1], at(1.0, 2.0)]]) == :opposite_ends(edge(0, 0))
}

test "a loop may have opposite points that no edge joins" {
  expect refusal([[at(90.0, 0.0), at(0.0, 0.0), at(-90.0, 0.0), at(0.0, 30.0)]]) is none
}

test "a loop needs three different points" {
  (a, b) = (at(0.0, 0.0), at(1.0, 1.0))
  points: List<Direction> = each([], [a], [a, a, a], [a, b], [a, b, b, a], [a, b, a, b])
  expect refusal([ring(80.0, 3), points]) == :too_few_points(1)
}

test "a loop that crosses itself or another is refused" {
  bow_tie = [at(0.0, 0.0), at(0.0, 0.0), at(10.0, 10.0), at(0.0, 10.0), at(10.0, 0.0)]
  expect refusal([bow_tie]) == :edges_cross(edge(0, 1), edge(0, 3))
  expect refusal([box(0.0, 0.0, 10.0, 10.0), box(5.0, 5.0, 15.0, 15.0)])
    == :edges_cross(edge(0, 1), edge(1, 0))
}

test "a crossing is refused when it's exactly at a vertex" {
  (hub, south, north) = (at(0.0, 0.0), at(-5.0, 0.0), at(5.0, 0.0))
  (west, east) = (at(0.0, -5.0), at(0.0, 5.0))
  expect refusal([[west, hub, east, north, hub, south]]) == :edges_cross(edge(0, 1), edge(0, 4))
  expect refusal([[west, east, north, hub, south]]) == :edges_cross(edge(0, 0), edge(0, 3))
}

// Arrivals and departures alternate around the hub, so every side has the right status.
test "three passes that cross at one vertex are refused" {
  (hub, rim) = (at(90.0, 0.0), ring(80.0, 6))
  expect refusal([[hub, rim[0], rim[1], hub, rim[4], rim[5], hub, rim[2], rim[3]]])
    is some(:edges_cross(_, _))
  expect refusal([[hub, rim[0], rim[1], hub, rim[2], rim[3], hub, rim[4], rim[5]]]) is none
}

test "a stretch that's traveled twice is refused" {
  spike = [at(0.0, 0.0), at(0.0, 20.0), at(0.0, 10.0), at(10.0, 5.0)]
  expect refusal([spike]) == :edges_overlap(edge(0, 0), edge(0, 1))
  expect refusal([[at(0.0, 0.0), at(0.0, 10.0), at(0.0, 20.0)]]) is some(:edges_overlap(_, _))
  expect refusal([ring(0.0, 3), ring(0.0, 3)]) is some(:edges_overlap(_, _))
  expect refusal([box(0.0, 0.0, 10.0, 10.0), box(-10.0, 2.0, 0.0, 8.0)])
    == :edges_overlap(edge(0, 0), edge(1, 2))
}

test "a polar zone is refused with the seam that a flat map gives it, and accepted without" {
  rim = [at(-70.0, 180.0), at(-70.0, 60.0), at(-70.0, -60.0)]
  seam = [at(-70.0, -180.0), at(-90.0, -180.0), at(-90.0, 180.0)]
  reason = refusal([rim[..] + seam[..]]) else panic("it's refused")
  expect "{reason}" == "edge 3 of loop 0 runs along edge 5 of loop 0"

  antarctic = Region.from_loop(rim)
  expect has_area(antarctic, 0.1640648557) and antarctic.contains(at(-90.0, 0.0))
}

test "loops may touch at a point" {
  square = box(0.0, 0.0, 10.0, 10.0)
  expect refusal([square, box(-10.0, -10.0, 0.0, 0.0)]) is none
  expect refusal([square, [at(0.0, 5.0), at(5.0, 3.0), at(5.0, 7.0)]]) is none
  expect refusal([square + [at(0.0, 0.0), at(0.0, -10.0), at(-10.0, 0.0)]]) is none
}

test "a loop that runs the wrong way is refused" {
  square = box(0.0, 0.0, 10.0, 10.0)
  expect refusal([square, box(2.0, 2.0, 8.0, 8.0)]) == :wrong_way(1)
  expect refusal([square, ring(80.0, 3), box(20.0, 20.0, 30.0, 30.0).reversed()]) == :wrong_way(2)
  expect refusal([square, [at(0.0, 5.0), at(5.0, 7.0), at(5.0, 3.0)]]) == :wrong_way(1)
}

// In the order that they're reported, except that crossings and overlaps tie.
type Fault = opposite | short | crossing | crossing_at_vertex | overlap | backward

// Each of these is far from the others, and has just the one fault.
table loop_with(fault: Fault) -> List<Direction> {
  :opposite           => [at(0.0, 100.0), at(0.0, -80.0), at(-60.0, -170.0)]
  :short              => [at(20.0, 0.0), at(21.0, 0.0), at(20.0, 0.0), at(21.0, 0.0)]
  :crossing           => [at(0.0, 20.0), at(5.0, 25.0), at(0.0, 25.0), at(5.0, 20.0)]
  :crossing_at_vertex => [at(0.0, 30.0), at(0.0, 34.0), at(2.0, 32.0), at(0.0, 32.0), at(-2.0, 32.0)]
  :overlap            => [at(0.0, 40.0), at(0.0, 44.0), at(0.0, 42.0), at(5.0, 42.0)]
  :backward           => box(0.0, 50.0, 5.0, 55.0).reversed()
}

fn reports(error: LoopError?, fault: Fault, loop_index: Size) -> Bool {
  reason = error else return false
  match reason {
    :opposite_ends(first) => fault == :opposite and first.loop_index == loop_index
    :too_few_points(index) => fault == :short and index == loop_index
    :edges_cross(first, _) =>
      (fault is :crossing | :crossing_at_vertex) and first.loop_index == loop_index
    :edges_overlap(first, _) => fault == :overlap and first.loop_index == loop_index
    :wrong_way(index) => fault == :backward and index == loop_index
  }
}

test "of two faults, the same one is reported whichever loop comes first" {
  (first, second) = (each(Fault.all), each(Fault.all))
  sound = ring(80.0, 3)
  expect reports(refusal([sound, loop_with(first)]), first, 1)

  do_tie = [first, second].all(fault => fault is :crossing | :crossing_at_vertex | :overlap)
  if Int(first) >= Int(second) or do_tie { return }
  expect reports(refusal([sound, loop_with(first), loop_with(second)]), first, 1)
  expect reports(refusal([sound, loop_with(second), loop_with(first)]), first, 2)
}

test "of several loops with the same fault, the first is reported" {
  (sound, a, b) = (ring(80.0, 3), at(0.0, 0.0), at(1.0, 1.0))
  expect refusal([sound, [a, b], [a]]) == :too_few_points(1)

  backward = List.filled_by(6, i => box(0.0, 10.0 * F64(i), 5.0, 10.0 * F64(i) + 5.0).reversed())
  expect refusal([sound] + each(backward, backward.reversed())) == :wrong_way(1)
}

// The point that's a fraction of the way along an edge's chord, moved to its left if the offset is
// positive.
fn off_chord(start: Direction, end: Direction, fraction: F64, offset: F64) -> Direction {
  (a, b) = (start.unit_vector(), end.unit_vector())
  along(a.mix(b, fraction) + a.cross(b) * offset)
}

// With so few points to choose from, the loops often touch, overlap and cross at vertices.
test "any loops that are accepted have the inside on their left all the way" (seed: Int) {
  var rng = random.new(seed), accepted = 0
  points = lattice(1)
  while accepted < 10 {
    loops = random_loops(edit rng, points)
    region = Region.from_loops(loops) catch _ { continue }
    accepted += 1
    for corners in loops {
      for i, start in corners {
        end = corners[(i + 1) % corners.size]
        if start == end { continue }
        for fraction in [0.001, 0.31, 0.57, 0.999] {
          expect region.contains(off_chord(start, end, fraction, 1e-7))
          expect not region.contains(off_chord(start, end, fraction, -1e-7))
        }
      }
    }
  }
}

test "a refusal says where the trouble is" {
  expect "{LoopError.opposite_ends(edge(1, 2))}"
    == "edge 2 of loop 1 joins opposite points, so it needs a point in between"
  expect "{LoopError.too_few_points(3)}" == "loop 3 has fewer than three different points"
  expect "{LoopError.edges_cross(edge(0, 1), edge(2, 3))}"
    == "edge 1 of loop 0 crosses edge 3 of loop 2"
  expect "{LoopError.edges_overlap(edge(0, 1), edge(2, 3))}"
    == "edge 1 of loop 0 runs along edge 3 of loop 2"
  expect "{LoopError.wrong_way(2)}" == "loop 2 and loop 0 disagree about which side is inside"
}
