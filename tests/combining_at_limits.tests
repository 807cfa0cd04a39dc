// Borders that meet at detail that's finer than 1e-9 radians, or beside very long edges. The detail
// may be lost, but a result is still a valid region, with the right area and the right points.
import math { pi, tau }
import random { Rng }
import ../geometry/samples { along, anywhere, at, beside, star }
import ../globe { Direction, Region }
import ./helpers/promises { border_of, expect_rebuilds, expect_sound, probes_around }
import ./helpers/regions { loops_of }
import ./helpers/rough_borders { divided, edges_within, shaken }

// Draws loops until they make a region, and takes either side of them.
fn first_valid(edit rng: Rng, draw: fn(edit Rng) -> List<List<Direction>>) -> Region {
  for _ in 0..100 {
    drawn = Region.from_loops(draw(edit rng)) catch _ { continue }
    return if rng.chance(0.3) { drawn.complement() } else { drawn }
  }

  Region.empty()
}

// Results have the finest detail of all, so they're combined again.
fn expect_all_sound(edit rng: Rng, draw: fn(edit Rng) -> List<List<Direction>>) {
  regions = List.filled_by(4, _ => first_valid(edit rng, draw))
  expect_sound(regions[0], regions[1])
  expect_sound(regions[0].difference(regions[1]), regions[2].intersection(regions[3]))

  (found, edges) = (Region.union_of(regions), border_of(regions))
  expect_rebuilds(found)
  for point in probes_around(regions + [found]) {
    expect found.contains(point) == regions.any(region => region.contains(point))
      or edges_within(1e-9, point, edges) > 0
  }
}

test "tangled near misses combine soundly" (seed: Int) {
  var rng = random.new(seed)
  (start, end) = (anywhere(edit rng), anywhere(edit rng))
  sizes = [1e-12, 4e-12, 1e-11, 3e-11, 1e-10, 1e-9, 1e-8, 0.5]
  (length, width) = (sizes[rng.below(8)], sizes[rng.below(8)])
  grid = List.filled_by(16, i => beside(start, end, length * F64(i / 4), width * F64(i % 4)))
  expect_all_sound(edit rng, (edit own) => [shaken(own.sample(grid, own.between(3, 6)), edit own)])
}

test "rough copies of a loop, and thin rings along it, combine soundly" (seed: Int) {
  var rng = random.new(seed)
  (center, size) = (anywhere(edit rng), [1e-11, 1e-10, 5e-9, 1e-6, 1.0][rng.below(5)])
  corners = star(center, size, rng.between(4, 6), edit rng)
  expect_all_sound(edit rng, (edit own) => {
    shore = shaken(divided(corners, edit own), edit own)
    inset = [1e-12, 3e-12, 1e-11, 3e-11, 2e-10][own.below(5)] / size
    lake = shore.map(point => along(point.unit_vector() + center.unit_vector() * inset))
    if own.chance(0.4) { [shore, lake.reversed()] } else { [shore] }
  })
}

test "triangles with an edge whose ends are nearly opposite combine soundly" (seed: Int) {
  var rng = random.new(seed)
  (start, end) = (anywhere(edit rng), anywhere(edit rng))
  length = pi - 0.6 * rng.float() * 10.0.powi(rng.between(-9, 0))
  expect_all_sound(edit rng, (edit own) => {
    // Some share the long edge, and some only come near one end of it.
    tip = 10.0.powi(own.between(-11, -1))
    far_end = if own.chance(0.7) { length } else { tip }
    third = beside(start, end, min(1.5, far_end), [0.5, -0.5, 1e-9][own.below(3)])
    corners = [start, beside(start, end, far_end, 0.0), third]
    [shaken(divided(corners, edit own), edit own)]
  })
}

test "combs whose teeth are a few steps of the grid apart combine soundly" (seed: Int) {
  set_time_limit(120s)
  var rng = random.new(seed)
  (center, length) = (anywhere(edit rng), 10.0.powi(rng.between(-10, 0)))
  ahead = anywhere(edit rng)
  expect_all_sound(edit rng, (edit own) => {
    way = beside(center, ahead, 1.0, 10.0.powi(own.between(-12, 1)) * own.normal())
    pitch = [1e-12, 3e-12, 1e-11][own.below(3)]
    teeth = List.filled_by(7, i => {
      angle = length * (0.5 + 0.5 * own.float())
      beside(center, way, if i % 2 == 0 { -angle } else { angle }, pitch * F64(i))
    })

    [teeth + [beside(center, way, -2.0 * length, 3.0 * pitch)]]
  })
}

test "a row of vertices that are each within the tolerance of the next doesn't collapse" {
  (start, end) = (at(50.0, -47.0), Direction.north_pole())
  circles = [0.0, 0.5].map(phase => Region.from_loop(List.filled_by(1500, i => {
    turn = tau * (F64(i) + phase) / 1500.0
    beside(start, end, 2e-9 * turn.cos() + 1e-9 * phase, 2e-9 * turn.sin())
  })))

  expect circles[0].intersection(circles[1]).contains(start)
  expect_rebuilds(circles[0].difference(circles[1]))
}

// The other region bends the shore a long way from the hole, by rounding or by the tolerance.
test "a hole is kept whole, however close it is to a shore that's bent elsewhere" (seed: Int) {
  var rng = random.new(seed)

  // On the equator, a hole can touch the shore exactly.
  (start, end) = if rng.chance(0.3) {
    (at(0.0, 0.0), at(0.0, 90.0))
  } else {
    (anywhere(edit rng), anywhere(edit rng))
  }

  shore = [(0.0, 0.0), (1.0, 0.0), (0.5, 0.5)].map(((on, over)) => beside(start, end, on, over))
  for _ in 0..20 {
    (length, width) = (10.0.powi(rng.between(-12, -1)), 10.0.powi(rng.between(-12, -1)))
    gaps = List.filled_by(2, _ => [0.0, 3e-13, 3e-12, 1e-11, 0.01][rng.below(5)] * rng.float())
    from = [0.0, 1e-11, 0.4][rng.below(3)]
    hole = [(0.0, gaps[0]), (0.5 * length, gaps[0] + gaps[1] + width), (length, gaps[1])].map(
      ((on, over)) => beside(start, end, from + on, over)
    )
    holed = Region.from_loops([shore, hole]) catch _ { continue }

    depth = [0.9e-11, -0.9e-11, 0.01][rng.below(3)]
    other = Region.from_loop([(0.6, depth), (0.6, -0.1), (0.7, -0.1)].map(((on, over)) => {
      beside(start, end, on, over)
    }))

    expect loops_of(holed.union(other)).has(hole) and loops_of(holed.difference(other)).has(hole)
  }
}
