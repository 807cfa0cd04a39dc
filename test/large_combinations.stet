// Combines large regions and long lists, checks the answers, and prints the times. An argument sets
// the number of vertices, and most lists have a tenth as many regions.
import globe { Direction, Region }
import math { tau }
import random { Rng }
import ./helpers/script { check, requested_count }
import ./helpers/zones { neighbors_along_one_edge }

fn vertex_count(region: Region) -> Int { (region.loops() else []).sum(points => points.size) }

// A shore around the north pole, which ripples about 20 degrees north.
fn coast(count: Size, ripples: F64, east: F64) -> Region {
  Region.from_loop(List.filled_by(count, i => {
    turn = F64(i) / F64(count)
    latitude = 20.0 + 2.0 * (tau * turn * 3.0).sin() + 0.3 * (tau * turn * ripples).sin()
    Direction.from_degrees(latitude, 360.0 * turn + east)
  }))
}

// Returns the intersection, the union and the difference.
fn combine(name: Str, a: Region, b: Region, edit rng: Rng) -> (Region, Region, Region) {
  started = Clock.monotonic()
  (both, either, rest) = (a.intersection(b), a.union(b), a.difference(b))
  Console.print("{name}: {(Clock.monotonic() - started) / 3} for each call")

  check((both.area() + rest.area() - a.area()).abs() < 1e-10, "{name}: parts")
  check((both.area() + either.area() - a.area() - b.area()).abs() < 1e-10, "{name}: total")
  for _ in 0..20_000 {
    point = Direction.from_degrees(17.0 + 6.0 * rng.float(), 360.0 * rng.float())
    (in_a, in_b) = (a.contains(point), b.contains(point))
    check(both.contains(point) == (in_a and in_b), "{name}: intersection at {point}")
    check(either.contains(point) == (in_a or in_b), "{name}: union at {point}")
    check(rest.contains(point) == (in_a and not in_b), "{name}: difference at {point}")
  }

  (both, either, rest)
}

fn cross_coasts(count: Size, edit rng: Rng) {
  ripples = F64(count / 40)
  (a, b) = (coast(count, ripples, 0.0), coast(count, ripples + 7.0, 0.001))
  (both, _, rest) = combine("crossing coasts", a, b, edit rng)
  check((rest.loops() else []).size >= count / 50, "crossing coasts: pieces")
  check(
    both.relation_to(a) == :within and rest.relation_to(b) == :apart,
    "crossing coasts: relations",
  )
}

// Every vertex of one coast just misses a vertex of the other.
fn merge_rough_neighbors(count: Size, edit rng: Rng) {
  (land, sea) = (coast(count, 100.0, 0.0), coast(count, 100.0, 2e-10).complement())
  (_, either, _) = combine("rough neighbors", land, sea, edit rng)
  check(either.loops() is none, "rough neighbors: seam")
}

// One edge has a stop for each of the other's vertices.
fn merge_along_one_edge(count: Size) {
  (zone, neighbor) = neighbors_along_one_edge(count)
  started = Clock.monotonic()
  check(vertex_count(zone.union(neighbor)) == 6, "along one edge")
  Console.print("along one edge: merged in {Clock.monotonic() - started}")
}

// Fields of the given number of sides, scattered so that they cover a patch `depth` times over.
fn merge_fields(count: Size, sides: Size, depth: F64, edit rng: Rng) {
  width = 0.1 * (3.0 * F64(count) / depth).sqrt()
  centers = List.filled_by(count, _ => (width * (rng.float() - 0.5), width * rng.float()))
  fields = centers.map(((north, east)) => Region.from_loop(List.filled_by(sides, i => {
    turn = tau * F64(i) / F64(sides) + east
    Direction.from_degrees(north + 0.1 * turn.sin(), east + 0.1 * turn.cos())
  })))

  started = Clock.monotonic()
  sky = Region.union_of(fields)
  name = "{count} fields of {sides} sides, {depth} deep"
  Console.print("{name}: merged in {Clock.monotonic() - started}")

  for _ in 0..100 {
    point = Direction.from_degrees(width * (rng.float() - 0.5), width * rng.float())
    check(sky.contains(point) == fields.any(field => field.contains(point)), "{name}: {point}")
  }
}

// Each field overlaps the next by half, so their sides run together along meridians, and their tops
// cross at fine angles.
fn merge_mosaic(count: Size, step: F64, edit rng: Rng) {
  side = count.isqrt()
  var fields = List.filled_by(side * side, i => {
    (south, west) = (step * F64(i / side - 10), step * F64(i % side) + 33.0)
    corners = [(0.0, 0.0), (0.0, 2.0), (2.0, 2.0), (2.0, 0.0)]
    Region.from_loop(
      corners.map(((up, over)) => Direction.from_degrees(south + up * step, west + over * step))
    )
  })

  rng.shuffle(edit fields)
  started = Clock.monotonic()
  sky = Region.union_of(fields)
  Console.print("mosaic with a step of {step} degrees: merged in {Clock.monotonic() - started}")

  (south, north) = ((-10.0 * step).to_radians(), (F64(side - 9) * step).to_radians())
  area = (F64(side + 1) * step).to_radians() * (north.sin() - south.sin())
  check((sky.loops() else []).size == 1 and (sky.area() / area - 1.0).abs() < 1e-4, "mosaic")
}

fn main() {
  count = requested_count()
  var rng = random.new(1)
  cross_coasts(count, edit rng)
  merge_rough_neighbors(count / 2, edit rng)
  merge_along_one_edge(count)
  for step in [0.1, 0.001] { merge_mosaic(count / 10, step, edit rng) }
  for depth in [0.3, 2.0, 1000.0] { merge_fields(count / 10, 4, depth, edit rng) }
  merge_fields(count / 100, 32, 2.0, edit rng)
}
