// A model that needs no geometry. The sphere is cut into 96 triangular tiles, and a region is a set
// of them. The loops around such a set are full of hard cases: they touch at vertices and in the
// middle of edges, pass through the poles, and share stretches with the loops of other sets.
import math { pi }
import random { Rng }
import ../../geometry/samples { toward }
import ../../globe { Direction, Region, Relation }

pub type Corner = [Int; 3]
pub type Side = (Corner, Corner)

fn direction_of(p: Corner) -> Direction { toward(p[0], p[1], p[2]) }

// Its corners are in counterclockwise order.
pub data Tile { a: Corner, b: Corner, c: Corner }

// Cuts each face of a cube into four squares, and each square into four triangles. A random shear
// then tilts the edges, and keeps every coordinate a small whole number.
pub fn all_tiles(edit rng: Rng) -> List<Tile> {
  shear = [rng.between(-1, 1), rng.between(-1, 1), rng.between(-1, 1)]
  around = [(-1, -1), (1, -1), (1, 1), (-1, 1), (-1, -1)]
  var tiles = List<Tile>()
  for face in 0..6 {
    for (u, v) in around[..4] {
      for i in 0..4 {
        tiles.push(Tile {
          a: corner(face, u, v, shear),
          b: corner(face, u + around[i].0, v + around[i].1, shear),
          c: corner(face, u + around[i + 1].0, v + around[i + 1].1, shear),
        })
      }
    }
  }

  tiles
}

fn corner(face: Int, u: Int, v: Int, shear: [Int; 3]) -> Corner {
  p = if face < 3 { [2, u, v] } else { [-2, v, u] }
  (x, y, z) = (p[face % 3], p[(face + 1) % 3], p[(face + 2) % 3])
  [x + shear[0] * y + shear[1] * z, y + shear[2] * z, z]
}

// The tiles around the north pole, which a warp can squeeze to any size.
pub fn top_face(tiles: [Tile]) -> List<Tile> { tiles.filter(tile => tile.a[2] == 2) }

// Picks none, all, a scattering, or those on one side of a plane.
pub fn some_of(tiles: [Tile], edit rng: Rng) -> List<Tile> {
  if rng.chance(0.6) {
    density = [0.0, 0.02, 0.1, 0.5, 0.9, 0.98, 1.0][rng.below(7)]
    return tiles.filter(_ => rng.chance(density))
  }

  (axis, level) = (rng.below(3), rng.between(-2, 2))
  tiles.filter(tile => tile.a[axis] > level)
}

pub fn relation_of_sets(first: [Tile], second: [Tile]) -> Relation {
  in_both = first.count(tile => second.has(tile))
  if in_both == first.size and in_both == second.size { return :equal }
  if in_both == 0 { return :apart }
  if in_both == second.size { return :contains }
  if in_both == first.size { :within } else { :overlapping }
}

pub fn Tile.center(self) -> Direction {
  toward(@a[0] + @b[0] + @c[0], @a[1] + @b[1] + @c[1], @a[2] + @b[2] + @c[2])
}

pub fn Tile.corners(self) -> List<Direction> { [@a, @b, @c].map(direction_of) }

pub fn Tile.midpoints(self) -> List<Direction> {
  [(@a, @b), (@b, @c), (@c, @a)].map(((p, q)) => toward(p[0] + q[0], p[1] + q[1], p[2] + q[2]))
}

// By Girard's theorem, with the angles from the law of cosines.
pub fn Tile.area(self) -> F64 {
  corner_angle(@a, @b, @c) + corner_angle(@b, @c, @a) + corner_angle(@c, @a, @b) - pi
}

fn corner_angle(at: Corner, p: Corner, q: Corner) -> F64 {
  (first, second) = (distance(at, p), distance(at, q))
  ((distance(p, q).cos() - first.cos() * second.cos()) / (first.sin() * second.sin())).acos()
}

fn distance(p: Corner, q: Corner) -> F64 { (dot(p, q) / (dot(p, p) * dot(q, q)).sqrt()).acos() }
fn dot(p: Corner, q: Corner) -> F64 { F64(p[0] * q[0] + p[1] * q[1] + p[2] * q[2]) }

// Maps each side of a tile, in its direction of travel, to the tile's third corner.
pub fn sides_of(tiles: [Tile]) -> Map<Side, Corner> {
  var sides = Map<Side, Corner>()
  for tile in tiles {
    sides[(tile.a, tile.b)] = tile.c
    sides[(tile.b, tile.c)] = tile.a
    sides[(tile.c, tile.a)] = tile.b
  }

  sides
}

pub fn perimeter_of(tiles: [Tile]) -> F64 {
  sides = sides_of(tiles)
  var total = 0.0
  for (p, q), _ in sides {
    if not sides.has((q, p)) { total += distance(p, q) }
  }

  total
}

// Maps each side of the border to the corner that comes after it. Where the border meets itself,
// the sides may be joined in any way that doesn't cross.
fn next_corners(border: Set<Side>, edit rng: Rng) -> Map<Side, Corner> {
  var next = Map<Side, Corner>()
  for hub, arrivals in border.keys().group_by(((_, to)) => to) {
    var ends = arrivals.map(((from, _)) => from)
    for (from, to) in border {
      if from == hub { ends.push(to) }
    }

    // Around a corner, arrivals and departures alternate, so any two neighbors can be joined.
    ends.sort_by(end => bearing(hub, end))
    while not ends.is_empty() {
      i = rng.below(ends.size - 1)
      (a, b) = (ends.remove(i), ends.remove(i))
      if border.has((a, hub)) { next[(a, hub)] = b } else { next[(b, hub)] = a }
    }
  }

  next
}

// The angle at which a side leaves a corner, from an arbitrary zero.
fn bearing(hub: Corner, end: Corner) -> F64 {
  (up, ahead) = (direction_of(hub).unit_vector(), direction_of(end).unit_vector())
  east = up.unit_perpendicular() else panic("it's a unit vector")
  ahead.dot(up.cross(east)).atan2(ahead.dot(east))
}

// Follows the sides that only one tile has. Most corners in a straight line are left out,
// even where the border meets itself, unless those are to be kept.
pub fn loops_around(
  tiles: [Tile],
  edit rng: Rng,
  keeps_junctions: Bool = false,
) -> List<List<Direction>> {
  sides = sides_of(tiles)
  var border = sides.keys().filter(((p, q)) => not sides.has((q, p)))
  rng.shuffle(edit border)
  after = next_corners(Set.of(border), edit rng)

  var loops = List<List<Direction>>(), done = Set<Side>()
  for first in border {
    var points = List<Direction>(), from = first.0, to = first.1
    while not done.has((from, to)) {
      done.add((from, to))
      next = after.get((from, to)) else panic("a border is closed")
      is_straight = [0, 1, 2].all(axis => from[axis] + next[axis] == 2 * to[axis])
      is_kept = keeps_junctions and border.count(((start, _)) => start == to) > 1
      if not is_straight or is_kept or rng.chance(0.3) { points.push(direction_of(to)) }
      (from, to) = (to, next)
    }

    if not points.is_empty() { loops.push(points) }
  }

  loops
}

pub fn region_of(tiles: [Tile], edit rng: Rng) -> Region {
  if tiles.size == 96 { return Region.whole_sphere() }
  Region.from_loops(loops_around(tiles, edit rng)) catch e { panic("refused: {e}") }
}
