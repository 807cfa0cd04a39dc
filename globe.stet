// Regions on a sphere, bounded by great-circle edges.

pub module

part laws

must only panic explicitly

import math { pi }
import ./geometry/boundary {
  Boundary, changes_at_each_edge, first_corner_is_right, is_left_of_corner, is_plain_corner,
  reversing_swaps_corner,
}
import ./geometry/cap
import ./geometry/combining { combined }
import ./geometry/direction { Places }
import ./geometry/edge { Edge, count_crossings, cross_midway, reversing_keeps_count }
import ./geometry/measure { Areas }
import ./geometry/outline {
  Outline, border_of, has_opposite_edge, has_short_loop, is_first_opposite_edge,
  is_first_short_loop,
}
import ./geometry/overlay {
  Overlay, do_nearly_touch, do_touch_at, has_start_near, is_found, swapping_mirrors,
}
import ./geometry/rounding { rounded_shape }
import ./geometry/shape { Shape, arrange }

pub type Cap = cap.Cap
pub type Direction = direction.Direction
pub type DirectionError = direction.DirectionError
pub type EdgeId = outline.EdgeId
pub type LoopError = outline.LoopError
pub type RoundingError = rounding.RoundingError

// The area of the whole sphere, which is 4 pi steradians.
pub const sphere_area = measure.sphere_area

// How one region lies against another. Only area counts, so a shared border isn't an overlap.
pub type Relation =
  | apart        // They share no area.
  | overlapping  // They share some, and each has some of its own.
  | contains     // The other region is nested in this one.
  | within       // This region is nested in the other.
  | equal

// A part of the sphere. It never changes, and its copies and its complement share its memory.
pub type Region {
  shape: Shape,
  areas: Areas,  // The left one is the region's own.
}

fn Region.of(take shape: Shape) -> Region {
  areas = measure.areas(shape.boundary.value)
  Region { areas: if shape.is_reversed { areas.swapped() } else { areas }, shape }
}

// The boundary that the region was built from, which its complement shares.
spec fn Region.boundary(self) -> Boundary { @shape.boundary.value }
spec fn Region.edges(self) -> [Edge] { @shape.boundary.outline.edges }

// Whether the boxes in the region's search tree never rule out an arc that meets an edge. They're
// built so that it's always true, but that's only tested, so it's a condition of some claims.
pub spec fn Region.boxes_hold(self) -> Bool { @shape.boundary.tree.boxes_hold() }

// The region on the left of every loop, as seen from outside the sphere. So a small island runs
// counterclockwise, and a lake in it runs clockwise. Each point is joined to the next by the
// shorter arc, and the last to the first. With no loops, the region is empty.
//
// Loops may touch themselves and each other at points, but may not cross or share a stretch.
pub fn Region.from_loops(loops: [List<Direction>]) -> Region fails LoopError {
  claim if has_opposite_edge(loops) { fails :opposite_ends(_) }
  claim if fails :opposite_ends(edge) { is_first_opposite_edge(loops, edge) }
  claim if has_short_loop(loops) and not has_opposite_edge(loops) { fails :too_few_points(_) }
  claim if fails :too_few_points(loop_index) { is_first_short_loop(loops, loop_index) }

  // Edges that cross midway never become a region.
  claim if succeeds and result.boxes_hold() {
    every a in border_of(loops) {
      every b in border_of(loops) { not cross_midway(a, b) }
    }
  }

  claim if succeeds {
    result.edges() == border_of(loops) and not result.shape.is_reversed
  }

  claim if loops.is_empty() { succeeds }
  claim terminates

  Region.of(Shape.from_loops(loops))
}

// The region on the left of one loop.
pub fn Region.from_loop(points: [Direction]) -> Region fails LoopError {
  Region.from_loops([copy points])
}

pub fn Region.empty() -> Region {
  Region.from_loops([]) catch _ { never }
}

pub fn Region.whole_sphere() -> Region { Region.empty().complement() }

// The rest of the sphere. This takes constant time.
pub fn Region.complement(self) -> Region {
  claim every point: Direction { result.contains(point) != @contains(point) }
  claim (result.area() + @area() - 4.0 * pi).abs() <= 1e-14
  claim result.edges() == @edges() and result.boxes_hold() == @boxes_hold()

  Region { shape: @shape.complement(), areas: @areas.swapped() }
}

// A point that's exactly on the border belongs to just one of the regions that meet there.
pub fn Region.contains(self, point: Direction) -> Bool {
  claim never panics
  claim terminates

  @shape.contains(point)
}

// In steradians. Multiply it by the square of your sphere's radius.
pub fn Region.area(self) -> F64 {
  claim 0.0 <= result <= 4.0 * pi

  @areas.left
}

// The length of all the loops, in radians. Multiply it by your sphere's radius.
pub fn Region.perimeter(self) -> F64 {
  claim never panics
  claim terminates

  measure.perimeter(@shape.boundary.value)
}

// Returns a cap that holds the region and its border, or none if the region is empty. It's the
// smallest one if the region is inside a hemisphere, and may be larger than it has to be otherwise.
pub fn Region.bounding_cap(self) -> Cap? {
  claim if result is none {
    every point: Direction { not @contains(point) }
  }

  claim if result is some(bound) and @loops() is some(loops) {
    every points in loops {
      every point in points { bound.contains(point) }
    }
  }

  // So a cap is never drawn around the wrong side of the border.
  claim if result is some(bound) and @contains(bound.center.opposite()) {
    every point: Direction { bound.contains(point) }
  }

  claim never panics
  claim terminates

  cap.around(@shape)
}

// A vertex that's within 1e-11 radians of the other's border counts as on it, and the hairline
// between borders that run together from one such point to another is no area. The empty region is
// apart from every region but itself.
pub fn Region.relation_to(self, other: Region) -> Relation {
  claim never panics
  claim terminates

  both = Overlay.of(@shape.boundary.value, other.shape.boundary.value)
  (inside, inside_other) = (not @shape.is_reversed, not other.shape.is_reversed)
  relation(
    has_shared: both.has(inside, inside_other),
    has_own: both.has(inside, not inside_other),
    other_has_own: both.has(not inside, inside_other),
  )
}

table relation(has_shared: Bool, has_own: Bool, other_has_own: Bool) -> Relation {
  _     | false | false => :equal
  false | _     | _     => :apart
  true  | true  | true  => :overlapping
  true  | true  | false => :contains
  true  | false | true  => :within
}

// What's in both regions. Borders are shared just as in `relation_to`, so a hairline is no area. A
// point that's more than 1e-9 radians from both borders is never on the wrong side of the result.
pub fn Region.intersection(self, other: Region) -> Region {
  match @relation_to(other) {
    :apart => Region.empty()
    :within | :equal => self
    :contains => other
    :overlapping => {
      both = combined(:both, @shape, other.shape)

      // A speck may be all that they share.
      Region.of(if both.is_empty() { combined(:both, @shape, other.shape, :kept) } else { both })
    }
  }
}

// What's in either region. Neighbors are merged, with no seam.
pub fn Region.union(self, other: Region) -> Region {
  match @relation_to(other) {
    :within | :equal => other
    :contains => self
    :apart | :overlapping => Region.of(combined(:either, @shape, other.shape))
  }
}

// What's in this region and not in the other.
pub fn Region.difference(self, other: Region) -> Region {
  match @relation_to(other) {
    :apart => self
    :within | :equal => Region.empty()
    :contains | :overlapping => Region.of(combined(:both, @shape, other.shape.complement()))
  }
}

// What's in any of the regions, which may be in any order. For no regions, it's the empty region.
pub fn Region.union_of(regions: [Region]) -> Region {
  // Merging neighbors first soon gets rid of the borders that end up inside.
  union_by_halves(arrange(regions, region => region.shape))
}

fn union_by_halves(regions: [Region]) -> Region {
  decreases regions.size

  if regions.size <= 1 { return regions.first() else Region.empty() }
  half = regions.size / 2
  union_by_halves(regions[..half]).union(union_by_halves(regions[half..]))
}

// The region with each vertex's latitude and longitude rounded to between 0 and 6 decimal places.
// A loop that's left with fewer than three different points is dropped. Loops that then cross,
// overlap or are inside out are mended, with no new vertex. A refusal names an edge of `loops()`.
pub fn Region.rounded(self, places: Int) -> Region fails RoundingError {
  claim (fails :places_out_of_range) == (places < 0 or places > 6)

  // The empty region stays empty, and the whole sphere stays whole.
  claim if 0 <= places <= 6 and @edges().is_empty() { succeeds and identical(result, self) }

  valid_places = Places.of(places) else fail :places_out_of_range
  if @shape.edges().is_empty() { return self }
  Region.of(rounded_shape(@shape, valid_places))
}

// Returns loops that have the region on their left, without repeated points. The empty region gives
// a list of no loops. The whole sphere gives none, since no list of loops would build it again.
pub fn Region.loops(self) -> List<List<Direction>>? {
  claim if result is none {
    every point: Direction { @contains(point) }
  }

  // No loops build the empty region, so no other region may give that list.
  claim if result is some(loops) and loops.is_empty() {
    every point: Direction { not @contains(point) }
  }

  claim never panics
  claim terminates

  @shape.loops()
}
