import random
import vectors { vec3 }
import ./edge { Edge }
import ./samples { along, anywhere, at, toward }

fn box_around(path: [Direction]) -> Bounds {
  points = path.map(point => point.unit_vector())
  var stretch = 1.0
  for i in 1..points.size {
    stretch = max(stretch, stretch_between(points[i - 1], points[i]))
  }

  Bounds.around(points, stretch)
}

// The test against an arc's plane is only right for such axes. The worst case is the square of the
// first, a product of two normalized vectors, which takes in about 20 roundings of half an epsilon.
test "a box's axes are unit vectors at right angles, even between opposite points" (seed: Int) {
  var rng = random.new(seed)
  start = anywhere(edit rng)
  offset = anywhere(edit rng).unit_vector() * 10.0.powi(rng.between(-11, 0))
  ends = [
    along(offset + start.unit_vector()),
    along(offset - start.unit_vector()),
    start.opposite(),
  ]
  for end in ends {
    if end == start { continue }
    axes = fitted_axes([start.unit_vector(), end.unit_vector()])
    for i, a in axes {
      for j, b in axes {
        expect (a.dot(b) - F64(Int(i == j))).abs() < 10.0 * F64.epsilon()
      }
    }
  }
}

// With so few points, a box is lopsided, and some of them are at its corners.
test "a box lets in an arc that grazes one of its points" (seed: Int) {
  var rng = random.new(seed)
  (center, size) = (anywhere(edit rng).unit_vector(), 10.0.powi(rng.between(-9, 1)))
  path =
    List.filled_by(rng.between(2, 4), _ => along(center + anywhere(edit rng).unit_vector() * size))
  bounds = box_around(path)
  for _ in 0..200 {
    expect bounds.may_touch(Arc.between(anywhere(edit rng), path[rng.below(path.size)]))
  }
}

test "a box rules out arcs that stop short of it, or pass it by" {
  bounds = box_around([at(0.0, -10.0), at(10.0, 0.0), at(0.0, 10.0)])
  expect bounds.may_touch(Arc.between(at(5.0, -40.0), at(5.0, 40.0)))

  side = each(1.0, -1.0)
  expect not bounds.may_touch(Arc.between(at(5.0, 20.0 * side), at(5.0, 40.0 * side)))
  expect not bounds.may_touch(Arc.between(at(5.0 + 20.0 * side, 0.0), at(5.0 + 40.0 * side, 0.0)))
  expect not bounds.may_touch(Arc.between(at(5.0, 30.0 * side), at(30.0, 0.0)))
}

// Fitted axes put the points near the middle of a box, which would hide a wrong center.
test "a box that's off to one side of its axes lets in just the arcs that reach it" {
  (south, point, north) = (toward(1, 2, 1), toward(1, 2, 3), toward(1, 2, 5))
  expect Edge { start: south, end: north }.passes_through(point)

  axes = [vec3(1.0, 0.0, 0.0), vec3(0.0, 1.0, 0.0), vec3(0.0, 0.0, 1.0)]
  extents = axes.map(axis => extent_along(axis, [point.unit_vector()]).bulged(1.0))
  bounds = Bounds { axes, intervals: [extents[0], extents[1], extents[2]] }
  expect bounds.may_touch(Arc.between(south, north))
  expect not bounds.may_touch(Arc.between(south, toward(4, 9, 20)))
}
