# Notes

## Open questions
- **Does a corner's tip count, when the other border cuts it off?** A vertex can be within 1e-11
  radians of both sides of a corner, while the tip is farther than that from the vertex's border.
  Here the tip is still area, since a sharp one can be long. So a square with one corner pulled in
  by 0.9e-11 on both axes is within the original, and not equal to it.

## Rules that must always hold
1. A point is in a region when it's on the left of the loops, wherever they are: around a pole,
   across the date line or around most of the globe.
2. Every point, even one on the border, is in exactly one of a region and its complement.
3. A region's area and its complement's add up to the whole sphere, and a tiny region is never
   taken for a huge one.
4. An edge whose ends are opposite, or within about 5e-10 radians of that, is refused, and the
   refusal gives its index.
5. Loops that cross, or that disagree about which side is inside, never become a region.
6. No point of a region is outside its bounding cap.
7. A point that's more than 1e-10 radians from both borders never contradicts a relation: it isn't
   in both of two regions that are apart, nor in a nested region without being in the outer one, nor
   in just one of two equal regions. No point at all does, unless a vertex is within 1e-11 radians
   of the other border without being exactly on it.
8. A relation depends only on the two areas, and not on how their loops are joined where they touch.
9. Any loops that a region gives rebuild that same region.
10. In a relation, a vertex that's within 1e-11 radians of the other border counts as on it, and the
    hairline between borders that run together from one such point to another is no area. README.md
    gives the two limits to that. It never makes regions overlap, and every other call is exact.
11. Swapping two regions mirrors their relation, and their complements' relations agree with it.

## Other rules
- Regions that share only a border are apart.
- A touch isn't a crossing, so a hole may touch its shore at a point. A stretch that's traveled
  twice is refused.
- The cap of a region that doesn't fit in a hemisphere may be loose.
- Thousands of loops that nest, meet or spiral may take quadratic time.
- The empty region is apart from every other region, and equal to itself.
- Which side owns a point on a border depends only on the border's course at that point.
- If loops have several faults, opposite ends are reported first, then too few points, then
  crossings and overlaps, and last a loop that runs the wrong way.
- Of several edges with opposite ends, loops with too few points or loops that run the wrong way,
  the first is reported.
- A crossing at a vertex is reported by the two edges that leave that vertex or pass through it.
- A direction is refused if a number isn't finite, the vector is zero, or the latitude is beyond 90
  degrees.
- Degrees are rounded to 11 decimal places, so longitudes that differ by whole turns are the same.
