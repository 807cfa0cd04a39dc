# Notes

## Open questions
- **Do two regions that share only a border overlap?** The spec doesn't say. Here they're apart, so
  that neighboring zones aren't reported as a conflict.
- **How close to opposite is "opposite"?** Points that were meant to be opposite seldom are after
  rounding, and rounding would then choose the edge's route. So an edge is also refused if its ends
  are within about 5e-10 radians (3 mm on Earth) of opposite.
- **Is a touch a crossing?** Here it isn't, so a hole may touch its shore at a point. A stretch
  that's traveled twice is refused, even a seam that flat map data cuts to a pole.

## Rules that must always hold
1. A point is in a region when it's on the left of the loops, wherever they are: around a pole,
   across the date line or around most of the globe.
2. Every point, even one on the border, is in exactly one of a region and its complement.
3. A region's area and its complement's add up to the whole sphere, and a tiny region is never
   taken for a huge one.
4. An edge between opposite points is refused, and the refusal gives its index.
5. Loops that cross, or that disagree about which side is inside, never become a region.
6. No point of a region is outside its bounding cap.
7. Regions that are called apart share no point, and a region that's called nested has no point
   outside the other.

## Other rules
- The empty region is apart from every other region, and equal to itself.
- No loops make the empty region. So `loops()` can't tell it from the whole sphere.
- Which side owns a point on a border depends only on the border's course at that point.
- If loops have several faults, opposite ends are reported first, then too few points, then
  crossings and overlaps, and last a loop that runs the wrong way.
- Of several edges with opposite ends, loops with too few points or loops that run the wrong way,
  the first is reported.
- A crossing at a vertex is reported by the two edges that leave that vertex or pass through it.
- A direction is refused if a number isn't finite, the vector is zero, or the latitude is beyond 90
  degrees.
- Degrees are rounded to 11 decimal places, so longitudes that differ by whole turns are the same.
