// What the exact tests on edges mean, in terms of plain vectors.
part of edge

// A vector of whole numbers of any size.
pub spec data Ray { x: Int, y: Int, z: Int }

pub spec fn ray(point: Direction) -> Ray { Ray { x: point.x, y: point.y, z: point.z } }

// The determinant, which is positive if the three run counterclockwise.
pub spec fn volume(a: Ray, b: Ray, c: Ray) -> Int {
  (a.y * b.z - a.z * b.y) * c.x + (a.z * b.x - a.x * b.z) * c.y + (a.x * b.y - a.y * b.x) * c.z
}

proof fn side_is_sign(a: Direction, b: Direction, c: Direction) {
  spec height = volume(ray(a), ray(b), ray(c))
  claim side(a, b, c) == Int(height > 0) - Int(height < 0)
}

// The directions between an edge's ends are the sums of positive multiples of those ends.
pub spec data Weights { start: Int, end: Int } where start > 0 and end > 0

pub spec fn blend(edge: Edge, weights: Weights) -> Ray {
  Ray {
    x: weights.start * edge.start.x + weights.end * edge.end.x,
    y: weights.start * edge.start.y + weights.end * edge.end.y,
    z: weights.start * edge.start.z + weights.end * edge.end.z,
  }
}

// Whether two edges on different great circles share a point that's between the ends of both.
pub spec fn cross_midway(first: Edge, second: Edge) -> Bool {
  opaque

  volume(ray(first.start), ray(first.end), ray(second.start)) != 0 and any own: Weights {
    any other: Weights { blend(first, own) == blend(second, other) }
  }
}

pub proof fn crossings_are_seen(first: Edge, second: Edge) {
  about cross_midway
  claim if cross_midway(first, second) { first.crosses(second) and second.crosses(first) }
  claim if cross_midway(first, second) {
    first != second and first.start != first.end and second.start != second.end
  }

  if cross_midway(first, second) {
    prove every own: Weights {
      every other: Weights {
        if blend(first, own) == blend(second, other) { first.crosses(second) }
      }
    } by {
      if blend(first, own) == blend(second, other) {
        shared_point_is_seen(first, own, second, other)
      }
    }
  }
}

// So edges that only touch aren't taken to cross.
pub proof fn seen_crossings_are_real(first: Edge, second: Edge) {
  require first.crosses(second)
  claim cross_midway(first, second)

  (a, b, c, d) = (ray(first.start), ray(first.end), ray(second.start), ray(second.end))
  (abc, abd, cda, cdb) = (volume(a, b, c), volume(a, b, d), volume(c, d, a), volume(c, d, b))
  if abc > 0 {
    prove blend(first, Weights { start: cdb, end: -cda })
      == blend(second, Weights { start: -abd, end: abc })
  } else {
    prove blend(first, Weights { start: -cdb, end: cda })
      == blend(second, Weights { start: abd, end: -abc })
  }
}

proof fn shared_point_is_seen(first: Edge, own: Weights, second: Edge, other: Weights) {
  require blend(first, own) == blend(second, other)
  require volume(ray(first.start), ray(first.end), ray(second.start)) != 0
  claim first.crosses(second)

  (a, b, c, d) = (ray(first.start), ray(first.end), ray(second.start), ray(second.end))

  // The shared point has the same height above any great circle, whichever edge it's blended from.
  volume_of_blend(a, b, first, own)
  volume_of_blend(a, b, second, other)
  volume_of_blend(c, d, first, own)
  volume_of_blend(c, d, second, other)
  volume_of_blend(a, c, first, own)
  volume_of_blend(a, c, second, other)
  signs_are_opposite(other.start, volume(a, b, c), other.end, volume(a, b, d))
  signs_are_opposite(own.start, volume(c, d, a), own.end, volume(c, d, b))
  signs_are_opposite(own.end, volume(a, b, c), other.end, volume(c, d, a))
}

proof fn volume_of_blend(a: Ray, b: Ray, edge: Edge, weights: Weights) {
  claim volume(a, b, blend(edge, weights))
    == weights.start * volume(a, b, ray(edge.start)) + weights.end * volume(a, b, ray(edge.end))
}

proof fn signs_are_opposite(weight: Int, a: Int, other_weight: Int, b: Int) {
  require weight > 0, other_weight > 0, weight * a + other_weight * b == 0
  claim (a > 0) == (b < 0), (a < 0) == (b > 0)
}
