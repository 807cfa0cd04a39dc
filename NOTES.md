# Notes

## Open questions
- **Do two regions that share only a border overlap?** The spec doesn't say. Here they're apart, so
  that neighboring zones aren't reported as a conflict.
- **How close to opposite is "opposite"?** Points that were meant to be opposite seldom are after
  rounding, and rounding would then choose the edge's route. So an edge is also refused if its ends
  are within about 5e-10 radians (3 mm on Earth) of opposite.

## Rules that must always hold
1. A point is in a region when it's on the left of the loops, wherever they are: around a pole,
   across the date line or around most of the globe.
2. Every point, even one on the border, is in exactly one of a region and its complement.
3. A region's area and its complement's add up to the whole sphere, and a tiny region is never
   taken for a huge one.
4. An edge between opposite points is refused, and the refusal gives its index.
5. Loops that cross, or that disagree about which side is inside, never become a region.
6. No point of a region is outside its bounding cap.
7. Regions that are called apart share no point, and a region that's called nested has no point
   outside the other.
