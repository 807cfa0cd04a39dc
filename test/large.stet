// Runs every call on large regions of several shapes, checks the answers, and prints the times.
// An argument sets the number of vertices.
import globe { Direction, Region }
import math { pi, tau }
import random { Rng }
import ./helpers/script { WrongAnswer, check, requested_count }
import ./helpers/zones { neighbors_along_one_edge }

// A shore around the north pole, with bays inside bays.
fn coast(count: Size) -> List<Direction> {
  List.filled_by(count, i => {
    turn = F64(i) / F64(count)
    var latitude = 20.0
    for octave in 1..16 {
      latitude += 8.0 * 0.55.powi(octave) * (tau * turn * 2.0.powi(octave)).sin()
    }

    Direction.from_degrees(latitude, 360.0 * turn)
  })
}

// Long spikes of random lengths, which are very close together.
fn urchin(count: Size, edit rng: Rng) -> List<Direction> {
  List.filled_by(
    count,
    i => Direction.from_degrees(40.0 * rng.float(), 360.0 * F64(i) / F64(count)),
  )
}

// A ring around the north pole, and a grid of small islands to the south of it.
fn archipelago(count: Size) -> List<List<Direction>> {
  side = (count / 4).isqrt()
  step = 60.0 / F64(side)
  var loops: List<List<Direction>> = [coast(4)]
  for row in 0..side {
    for column in 0..side {
      (south, west) = (step * F64(row) - 61.0, step * F64(column))
      corners = [(0.0, 0.0), (0.0, 0.5), (0.5, 0.5), (0.5, 0.0)]
      loops.push(
        corners.map(((up, over)) => Direction.from_degrees(south + up * step, west + over * step))
      )
    }
  }

  loops
}

// A point just beside the middle of an edge, on its left if the offset is positive.
fn beside_middle(start: Direction, end: Direction, offset: F64) -> Direction {
  (a, b) = (start.unit_vector(), end.unit_vector())
  point = a.mix(b, 0.5) + a.cross(b).normalize_or_zero() * offset
  Direction.from_vector(point.x, point.y, point.z)
}

// An edge that a search missed would have the same answer on both of its sides.
fn check_sides(name: Str, region: Region, edit rng: Rng) {
  loops = region.loops() else fail WrongAnswer { question: "{name}: no loops" }
  for points in loops {
    for i, start in points {
      if not rng.chance(0.1) { continue }
      end = points[(i + 1) % points.size]
      check(region.contains(beside_middle(start, end, 1e-11)), "{name}: left of edge {i}")
      check(not region.contains(beside_middle(start, end, -1e-11)), "{name}: right of edge {i}")
    }
  }
}

// Each of these shapes holds the Arctic, and is north of 70 degrees south.
fn exercise(name: Str, loops: [List<Direction>], edit rng: Rng) {
  started = Clock.monotonic()
  region = Region.from_loops(loops)
  built = Clock.monotonic()

  samples = 20_000
  var hits = 0
  for _ in 0..samples {
    if region.contains(Direction.from_vector(rng.normal(), rng.normal(), rng.normal())) {
      hits += 1
    }
  }

  sampled = Clock.monotonic()
  check((F64(hits) / F64(samples) - region.area() / (4.0 * pi)).abs() < 0.02, "{name}: area")
  check(region.perimeter() > pi, "{name}: perimeter")

  cap = region.bounding_cap() else fail WrongAnswer { question: "{name}: no cap" }
  check(loops.all(points => points.all(point => cap.contains(point))), "{name}: cap")
  bounded = Clock.monotonic()

  check(region.relation_to(region.complement()) == :apart, "{name}: complement")
  related = Clock.monotonic()

  arctic = Region.from_loop([0.0, 120.0, 240.0].map(east => Direction.from_degrees(70.0, east)))
  check(region.relation_to(arctic) == :contains, "{name}: Arctic")

  check_sides(name, region, edit rng)
  Console.print(
    "{name}: built in {built - started}, contains {(sampled - built) / samples}, "
      + "cap {bounded - sampled}, against its complement {related - bounded}"
  )
}

// Every vertex of one coast just misses a vertex of the other.
fn compare_rough_copy(count: Size) {
  points = coast(count)
  rough = points.map(point => Direction.from_degrees(point.latitude(), point.longitude() + 2e-10))
  (original, copied) = (Region.from_loop(points), Region.from_loop(rough))

  started = Clock.monotonic()
  check(original.relation_to(copied) == :equal, "rough copy")
  Console.print("rough copy: compared in {Clock.monotonic() - started}")
}

fn compare_along_one_edge(count: Size) {
  (zone, neighbor) = neighbors_along_one_edge(count)
  started = Clock.monotonic()
  check(zone.relation_to(neighbor) == :apart, "along one edge")
  Console.print("along one edge: compared in {Clock.monotonic() - started}")
}

// Points that were given in the wrong order have billions of crossings.
fn refuse_tangle(count: Size, edit rng: Rng) {
  var points = coast(count)
  rng.shuffle(edit points)

  started = Clock.monotonic()
  _ = Region.from_loop(points) catch e {
    check(e is :edges_cross(_, _), "tangle: reason")
    return Console.print("tangle: refused in {Clock.monotonic() - started}")
  }

  fail WrongAnswer { question: "tangle: accepted" }
}

// Lays a tiny triangle across one edge, which is then the only fault.
fn refuse_one_crossing(count: Size, edit rng: Rng) {
  points = coast(count)
  index = rng.below(count - 1)
  (start, end) = (points[index], points[index + 1])
  left = beside_middle(start, end, 1e-9)
  triangle = [
    left,
    beside_middle(start, end, -1e-9),
    beside_middle(start, beside_middle(start, end, 0.0), -1e-9),
  ]
  _ = Region.from_loops([points, triangle]) catch e {
    return check(e is :edges_cross(first, _) and first.index == index, "one crossing: reason")
  }

  fail WrongAnswer { question: "one crossing: accepted" }
}

fn main() {
  count = requested_count()
  var rng = random.new(1)
  exercise("coast", [coast(count)], edit rng)
  exercise("archipelago", archipelago(count), edit rng)
  exercise("urchin", [urchin(count, edit rng)], edit rng)
  compare_rough_copy(count)
  compare_along_one_edge(count)
  refuse_tangle(count, edit rng)
  refuse_one_crossing(count, edit rng)
}
