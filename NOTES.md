# Notes

## Open questions
- **Should a vertex that's a rounding error from an edge count as on it?** Here it doesn't. So a zone
  whose corners are partway along a neighbor's edge is often called overlapping, by a strip
  micrometers wide. That happened on 260 of 360 meridians, for zones between 50 and 60 degrees
  north. Snapping within a tolerance would call them apart, but would move borders.

## Rules that must always hold
1. A point is in a region when it's on the left of the loops, wherever they are: around a pole,
   across the date line or around most of the globe.
2. Every point, even one on the border, is in exactly one of a region and its complement.
3. A region's area and its complement's add up to the whole sphere, and a tiny region is never
   taken for a huge one.
4. An edge whose ends are opposite, or within about 5e-10 radians of that, is refused, and the
   refusal gives its index.
5. Loops that cross, or that disagree about which side is inside, never become a region.
6. No point of a region is outside its bounding cap.
7. Regions that are called apart share no point, and a region that's called nested has no point
   outside the other.
8. A relation depends only on the two areas, and not on how their loops are joined where they touch.
9. Any loops that a region gives rebuild that same region.

## Other rules
- Regions that share only a border are apart.
- A touch isn't a crossing, so a hole may touch its shore at a point. A stretch that's traveled twice
  is refused.
- The cap of a region that doesn't fit in a hemisphere may be loose.
- Thousands of loops that nest, meet or spiral may take quadratic time.
- The empty region is apart from every other region, and equal to itself.
- Which side owns a point on a border depends only on the border's course at that point.
- If loops have several faults, opposite ends are reported first, then too few points, then
  crossings and overlaps, and last a loop that runs the wrong way.
- Of several edges with opposite ends, loops with too few points or loops that run the wrong way,
  the first is reported.
- A crossing at a vertex is reported by the two edges that leave that vertex or pass through it.
- A direction is refused if a number isn't finite, the vector is zero, or the latitude is beyond 90
  degrees.
- Degrees are rounded to 11 decimal places, so longitudes that differ by whole turns are the same.
