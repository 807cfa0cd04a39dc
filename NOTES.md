# Notes

## Rules that must always hold
1. A point is in a region when it's on the left of the loops, wherever they are: around a pole,
   across the date line or around most of the globe.
2. Every point, even one on the border, is in exactly one of a region and its complement. Their
   areas add up to the whole sphere, and a tiny region is never taken for a huge one.
3. An edge whose ends are opposite, or within about 5e-10 radians of that, is refused, and the
   refusal gives its index.
4. Loops that cross, or that disagree about which side is inside, never become a region.
5. No point of a region is outside its bounding cap.
6. `from_loops` accepts any loops that a region gives, and rebuilds that same region from them. That
   includes a region that was made by combining or rounding others.
7. In a relation, a vertex that's within 1e-11 radians of the other border counts as on it, and the
   hairline between borders that run together from one such point to another is no area. Nor is a
   corner's tip, beyond a vertex of the other border that's that close to both its sides. README.md
   gives the limits to this tolerance. It never makes regions overlap. The calls that combine
   regions share borders in the same way, and every other call is exact.
8. A point that's more than 1e-10 radians from both borders never contradicts a relation: it isn't
   in both of two regions that are apart, nor in a nested region without being in the outer one, nor
   in just one of two equal regions. No point at all does, unless a vertex is within the tolerance
   of the other border without being exactly on it.
9. A relation depends only on the two areas, and not on how their loops are joined where they touch.
   Swapping two regions mirrors it, and their complements' relations agree with it.
10. `intersection`, `union`, `difference` and `union_of` take any regions, and never fail or refuse.
    The same inputs always give the same loops, and `union_of` gives them in any order of its list.
11. A point that's more than 1e-9 radians from every input's border is in their result exactly when
    the call's meaning says so.
12. They make and lose no area. The intersection and the difference add up to the first input, and
    the intersection and the union to both, within rounding and 1e-9 times the inputs' perimeters.
13. A loop that stays more than 1e-9 radians from the other inputs' borders is kept with all its
    vertices, or dropped whole, however tiny it is. But it may be reshaped if it's wedged in its own
    region's fine detail: beside an edge that has to bend, with more of that region's border within
    about 1e-12 radians on the edge's other side.
14. Results agree with `relation_to`, outside the limits that README.md gives. Regions that are
    apart have an empty intersection, and their difference is equal to the first. If one is within or
    equal to another, their difference is empty, their intersection is equal to it, and their union
    to the other. An intersection is within or equal to each input, and a difference is apart from
    what was taken away, unless they're empty. Swapping the inputs of an intersection or a union
    gives an equal result.
15. Every vertex of a rounded region is a point that `from_degrees` gives for two numbers of at most
    `places` decimal places. A vertex that two regions share is rounded to the same point in both.

## Other rules
- A direction is refused if a number isn't finite, the vector is zero, or the latitude is beyond 90
  degrees.
- Degrees are rounded to 11 decimal places, so longitudes that differ by whole turns are the same.
- If loops have several faults, opposite ends are reported first, then too few points, then
  crossings and overlaps, and last a loop that runs the wrong way. Of several of one kind, other
  than crossings and overlaps, the first is reported.
- A crossing at a vertex is reported by the two edges that leave that vertex or pass through it.
- Which side owns a point on a border depends only on the border's course at that point.
- The empty region is apart from every other region, and equal to itself.
- A result leaves out the tip of a corner that's cut off where it's under 2e-12 radians wide, unless
  it's an intersection, and that tip is all that the regions share.
- Where the inputs' vertices are within the tolerance of each other, a result has just one of them.
- Pieces of a result that only touch are a loop each. A hole that's cut to touch its shore is part
  of the shore's loop.
- If `rounded` drops every loop, a tiny region is empty, and its complement is the whole sphere.
- `rounded` refuses opposite ends before it drops a loop, since a loop that rounds to two opposite
  points needn't be small.
