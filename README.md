# globe
Regions on a sphere, bounded by great-circle edges: ocean zones, patches of sky and the like. A region can cover a pole, cross the date line, have holes and islands, or take up most of the globe. The package tells you what a region contains, its area and perimeter, a cap that bounds it, and how it lies against another. It also makes new regions from old ones.

Add it to a project with `stet add PATH_TO_THIS_FOLDER local/globe`, and then:

```stet
import local/globe { Direction, Region }

fn main() {
  // Each pair is a latitude and a longitude. The inside is on the left of travel.
  corners = [(70.0, 0.0), (70.0, 120.0), (70.0, -120.0)]
  arctic = Region.from_loop(corners.map(((north, east)) => Direction.from_degrees(north, east)))
  rest = arctic.complement()

  Console.print("{arctic.contains(Direction.from_degrees(90.0, 0.0))}")  // true
  Console.print("{rest.contains(Direction.from_degrees(51.5, -0.1))}")  // true
  Console.print("{(arctic.area() * 6371.0 * 6371.0).to_fixed(0)} km2")  // 6659334 km2
  Console.print("{arctic.relation_to(rest)}")  // apart
}
```

demo/main.stet is a longer program, which draws some zones on a map.

## Calls
| Call | What it gives |
|-|-|
| `Direction.from_degrees(latitude, longitude)` | A point. Any longitude will do. For the sky, pass declination and right ascension. |
| `Direction.from_vector(x, y, z)` | A point, from a vector of any length. The north pole is +z. |
| `Direction.north_pole()` | The point at latitude 90. |
| `latitude()`, `longitude()`, `unit_vector()`, `opposite()`, `angle_to(other)` | A point's degrees, its vector, its antipode, and a distance in radians. |
| `Region.from_loop(points)`, `Region.from_loops(loops)` | The region on the left of every loop. |
| `Region.empty()`, `Region.whole_sphere()` | The two regions that have no border. |
| `contains(point)` | Whether the point is inside. |
| `complement()` | The rest of the sphere, in constant time. |
| `area()`, `perimeter()` | Steradians and radians. Multiply by your radius squared, and by your radius. |
| `bounding_cap()` | A `Cap` with a `center`, a `radius` in radians and `contains(point)`, or none for the empty region. |
| `relation_to(other)` | `:apart`, `:overlapping`, `:contains`, `:within` or `:equal`. |
| `intersection(other)`, `union(other)`, `difference(other)` | The region that's in both, in either, or in this one and not the other. |
| `Region.union_of(regions)` | The region that's in any of a list, in any order. For no regions, it's empty. |
| `rounded(places)` | The region with each vertex's latitude and longitude rounded to between 0 and 6 decimal places. |
| `loops()` | Loops that `from_loops` builds the same region from, or none for the whole sphere, which no loops build. The empty region gives a list of no loops. |

## Loops
**The direction of travel matters.** Seen from outside the sphere, an island runs counterclockwise and a lake runs clockwise. A star chart is seen from inside, so there it's the other way around. If an area is nearly `sphere_area` and you meant a small one, the loop is backward.

Each point is joined to the next by the shorter great-circle arc, and the last to the first. A parallel isn't a great circle, so use many points to follow one. A point that repeats the one before it is skipped. Loops may touch themselves and each other at points.

A `LoopError` names an edge by an `EdgeId`, whose `loop_index` and `index` give the position of the edge's first point in your lists.

| Refusal | Why |
|-|-|
| `:opposite_ends(edge)` | Its ends are opposite, or within about 5e-10 radians of that, so it has no one route. |
| `:too_few_points(loop_index)` | The loop has fewer than three different points. |
| `:edges_cross(edge, edge)` | They cross, in their middles or at a vertex. |
| `:edges_overlap(edge, edge)` | They share a stretch, as in a spike or a seam that's cut to a pole. |
| `:wrong_way(loop_index)` | That loop and loop 0 disagree about which side is inside. |

## Combining regions
This finds how much of a fishing zone is in a reserve:

```stet
import local/globe { Direction, Region }

fn zone(corners: [(F64, F64)]) -> Region {
  Region.from_loop(corners.map(((north, east)) => Direction.from_degrees(north, east)))
}

fn main() {
  fishing = zone([(40.0, -52.0), (40.0, -42.0), (60.0, -42.0), (60.0, -52.0)])
  reserve = zone([(50.0, -47.0), (50.0, -30.0), (65.0, -30.0), (65.0, -47.0)])
  overlap = fishing.intersection(reserve)
  Console.print("{(overlap.area() * 6371.0 * 6371.0).to_fixed(0)} km2")  // 350240 km2
}
```

The four calls take any regions, and never refuse. A result is an ordinary region. It may be empty, or the whole sphere, or have several pieces, holes and loops that touch. The same inputs always give the same loops.

- **Borders are shared just as in `relation_to`,** which is described below. So merged neighbors have no seam, and a cut along a shared border leaves no sliver.
- **Results agree with `relation_to`.** Regions that are apart have an empty intersection, and nothing is left of a nested region when the outer one is taken away. An intersection is within or equal to each input, and a difference is apart from what was taken away, unless they're empty. Either may be empty, whatever the relation, if all that it would hold is a speck that's thinner than the tolerance.
- **A result's vertices** are its inputs' vertices, unmoved, and the rounded points where their borders cross. An edge that's longer than 90 degrees may gain one in its middle.

**There are two limits.** The first two rules may give way beside an edge that's longer than 170 degrees. All three may where the borders meet at one input's own fine detail, which may be lost or reshaped. Fine detail is an edge that's shorter than 1e-9 radians (6 millimeters on Earth), a point that more than four of one input's edges come that close to, or a sliver that's thinner than that from end to end, such as a triangle whose corners are in line. A sharp corner isn't fine detail, and nor is a pond that touches its shore at a point, or two inputs' borders that just miss or barely cross. Even at those limits:

- A point that's more than 1e-9 radians from every input's border is in the result exactly when it should be.
- No area is made or lost, beyond rounding and 1e-9 times the inputs' perimeters.
- `from_loops` accepts the result's loops, and rebuilds it.

A loop that stays more than 1e-9 radians from the other inputs' borders is kept as it is, or dropped whole, however tiny it is. That only gives way if it's wedged in its own region's fine detail: a loop that's beside an edge that has to bend may be reshaped, if more of that region's border is within about 1e-12 radians on the edge's other side.

| On one core | Time for a call |
|-|-|
| Two coasts of 100,000 vertices that cross 5,000 times | 0.5 s |
| Two coasts of a million vertices that cross 50,000 times | 8 s |
| Two neighbors whose 100,000 vertices each just miss the other's | 1.3 s |
| Two neighbors that share 100,000 vertices, or a million | 1.7 s or 21 s |
| `union_of` 10,000 small square fields, from sparse to heavily overlapping | 1.1 s to 0.3 s |
| `union_of` 10,000 fields of 32 sides, if few overlap or if most do | 6.5 s or 2.5 s |
| `union_of` 100,000 square fields, from sparse to heavily overlapping | 17 s to 4 s |

Each call builds its whole result, so `union_of` a list is much quicker than adding its regions one at a time. Like `from_loops`, it's quadratic where thousands of loops meet at one point: 4,000 triangles that only touch there take 19 s.

## Rounding for publishing
`rounded(places)` gives a region as it will be published, so that the area you quote matches the corners you print:

```stet
import local/globe { Direction, Region }

fn main() {
  corners = [(50.0, -47.0), (50.2587251, -42.0), (60.0, -42.0), (60.0944986, -47.0)]
  overlap = Region.from_loop(corners.map(((north, east)) => Direction.from_degrees(north, east)))
  published = overlap.rounded(2)
  for points in published.loops() else [] {
    for point in points {
      Console.print("{point.latitude().to_fixed(2)}, {point.longitude().to_fixed(2)}")
    }
  }

  Console.print("{(published.area() * 6371.0 * 6371.0).to_fixed(0)} km2")  // 350146 km2
}
```

Each vertex's `latitude()` and `longitude()` go to the nearest number with that many places. One that's within 1e-9 degrees of halfway goes away from zero. Longitudes 180 and -180 are the same, and a latitude that rounds to 90 or -90 is the pole. A point that repeats the one before it is skipped. A loop that's left with fewer than three different points is dropped, so a rock or a pond that's too small to print disappears.

**Loops that rounding tangles are mended,** so print the corners from the result's `loops()`. Mending adds no new point: every vertex of the result is one of the region's own, rounded.

- A spit that folds exactly onto itself is cut off, and such a channel is closed. One that's left a hairline wide, as it can be along a meridian, may stay.
- Where edges cross, one is bent through an end of the other. That can pinch a region in two, or join two pieces.
- A sliver of land or water that's turned inside out disappears.

A vertex that two regions share is rounded to the same point in both. So neighbors still share an edge if both have its two ends, unless mending changes it in one of them. A vertex in the middle of a neighbor's edge usually leaves that edge. The middle of a very long edge can move much farther than its ends do.

| `RoundingError` | Why |
|-|-|
| `:places_out_of_range` | `places` isn't from 0 to 6. |
| `:opposite_ends(edge)` | The ends of that edge of `loops()` round to opposite points, or within 1e-9 radians of that. Give it a point in between. |

Within 0.003 degrees of a pole, `longitude()` may not give back the last place that a vertex was rounded to. The point that it names is then less than 1e-12 radians away.

A coast of 100,000 vertices takes 0.1 to 0.8 s, and one of a million 0.6 to 13 s. Thin spikes that are rounded across each other are slower: 100,000 take up to 1.4 s if they're a degree long, and 4 s if they're 7 degrees long.

## Precision and speed
A direction is rounded once, by less than 1e-12 radians (6 micrometers on Earth). After that, sides and crossings are decided in exact integer arithmetic. A point that's exactly on a border belongs to just one of the regions that meet there.

A vertex in the middle of a neighbor's edge is usually off it by rounding, which leaves a hairline gap or overlap. So **in `relation_to`, a vertex that's within 1e-11 radians of the other region's border counts as on it** (64 micrometers on Earth). Borders that run together between such points are one shared border, and the hairline between them is no area. Nor is the tip of a corner, beyond a vertex of the other border that's within 1e-11 radians of both its sides. The regions themselves don't change, and every other call is exact, apart from those that combine or round regions. So a point in a hairline may be in both neighbors, or in neither. A point that's more than 1e-10 radians from both borders never contradicts a relation.

There are three limits:

- Where borders meet beside an edge that's longer than 170 degrees, you may get the exact relation, in which every hairline is area.
- So you may where they meet at a vertex that more than 16 of its own region's edges miss by less than 1e-10 radians.
- A sliver or a speck of one region, or of its outside, that's thinner than 1e-10 radians from end to end may count as a hairline where the other border runs along it. If a region or its outside is nothing more than that, you may get the exact relation.

A bounding cap is the smallest one, within rounding, if the region fits in a hemisphere, rim included. That rounding is under 1e-12 radians, unless the cap is all but a hemisphere and an edge's ends are all but opposite. Any other region's cap may be loose, and even the whole sphere.

On one core, a coastline of a million vertices takes about 1.3 s to build, and `contains` takes a microsecond or two. Many long edges that lie close together are slower: a million needle-thin spikes take 15 s. The time is quadratic where thousands of loops meet at one point or nest inside each other, or where one loop spirals. So 4,000 triangles that meet take 4 s, 4,000 nested rings of 64 vertices take 6 s, and a square spiral of 32,000 vertices takes 5 s. `relation_to` takes under 10 microseconds for each vertex that two regions share, whichever way their border runs. If a vertex just misses the other border, it takes about 10 microseconds for each edge that's close to the other border, and about ten times that where a vertex just misses its own border too.

## What's proved
These are about points as they're stored, which is within 1e-12 radians of what you gave. None covers how long a call takes, or running out of memory.

**That `relation_to` gives the true relation is only tested.** The rules below prove that its answers agree with each other and with the calls that combine regions, and settle a few cases. It's also only tested that the tolerance in them is 1e-11 radians, and that hairlines, and only hairlines, are ignored.

- **Queries return.** `contains`, `relation_to`, `bounding_cap`, `perimeter` and `loops` always end, and never panic. `from_loops` always ends. No index, sum or conversion in the package can go out of range, apart from a few that are checked at run time, and are listed below.
- **Refusals.** `from_loops` refuses loops as `:opposite_ends` exactly when an edge's ends are opposite, or within about 5e-10 radians of that, and names the first such edge. Otherwise it refuses them as `:too_few_points` exactly when a loop has fewer than three different points, and names the first such loop.
- **Complements.** `contains` gives opposite answers for a region and its `complement()`, at every point. Their areas add up to 4 pi within 1e-14, and each is from 0 to 4 pi. That an area is the true one is only tested.
- **Caps.** A cap contains every vertex in `loops()`. If the region contains the point opposite the cap's center, the cap is the whole sphere. A region with no cap contains no point. That a cap holds the rest of the edges and the inside is only tested, and so is how small it is.
- **Saving.** `loops()` is none only for a region that contains every point, and a list of no loops only for one that contains no point. That other loops rebuild their region is only tested.
- **Relations and complements.** A nested region is apart from the other's complement, and equal regions have equal complements. A region that's apart from another neither overlaps nor contains the other's complement, and one that overlaps another does one of those.
- **Combining regions that are apart, nested or equal.** If `a.relation_to(b)` is `:apart`, their intersection is empty, and their difference is `a` itself. If it's `:within` or `:equal`, their intersection is `a` itself, their union is `b` itself, and their difference is empty. So those results are right if the relation is. Every other result is only tested, including the union of regions that are apart.
- **The order of a list.** `union_of` first sorts its regions, and two only tie if they have the same loops. That it then gives the same loops in any order is only tested, and so is what it holds.
- **Rounding.** `rounded` refuses as `:places_out_of_range` exactly when `places` isn't from 0 to 6. With 0 to 6 places, the empty region stays empty, and the whole sphere stays whole. The rounding itself, the mending and the refusal of opposite ends are only tested.
- **Edges.** The test for crossing edges is true exactly when two edges on different great circles share a point that's between the ends of both. Reversing an edge moves every point to its other side, even a point that's on it.

### Proved if the boxes hold
Edges are found through a tree of boxes, and the test of an arc against a box uses floats. **That a box never rules out an arc that meets or just misses an edge beneath it is only tested.** The claims call that condition `boxes_hold`, and each of these depends on it.

- **Searches.** A search finds each edge that crosses its arc, starts on it or passes through one of its ends, once, however many edges there are.
- **Crossings.** Loops never become a region if two of their edges cross between their ends. Refusing a crossing at a vertex, or an overlap, is only tested.
- **Containment.** Two points get different answers from `contains` exactly when the arc between them crosses the loops an odd number of times. That includes points on the border, which count as nudged off it by a fixed, tiny amount.
- **Which side is inside.** The inside is on the left at the first loop's first point, if the border turns there and nothing else touches that point. With the rule above, that fixes every answer. Other first points are only tested, and so is the inside being on the left of every other edge.
- **Reversed loops.** A region that's built from another's edges, each reversed, contains exactly the points that the other doesn't, if both start at the same such corner. Starting elsewhere, and the two areas adding up, are only tested.
- **Relations.** Swapping two regions swaps `:contains` with `:within`, and changes no other relation. Regions whose edges cross between their ends are `:overlapping`, unless an end of one edge is within the tolerance of the other, or both regions have a vertex that's within it of both edges.
- **Swapping the inputs** of an intersection or a union gives the very same result, unless they're `:equal` or have the same list of edges.
- **The tolerance** changes a relation only if a vertex just misses the other border, and never changes it to `:overlapping`.
- **Vertices on the other border.** If no vertex just misses the other border, `contains` agrees with the relation at each vertex that's exactly on it. Regions that are apart don't both contain that vertex, a nested one doesn't contain it unless the other does, and equal ones agree. That other points agree is only tested.

The rules that compare several calls are in laws.stet, and their lemmas are in geometry/proofs/.

## What's checked at run time
Nineteen calls of `panic` remain, for facts that aren't proved. No input is known to reach one.

- `Direction.from_degrees` has two: its angles fit in a turn, and its vector isn't zero.
- `from_loops` has four: two that a box has axes, one that an area is in range, and one that each pass through a junction has two ends.
- The calls that combine regions have ten. One is that `from_loops` accepts a new result's loops, so that rule is checked on every call. The others are that three computed points aren't zero, that some point is clear of both borders, that no bent edge has opposite ends, two that a count or a loop's number is in range, and two that the result's border is closed.
- `rounded` shares some of those, including the check that `from_loops` accepts its loops. It has three of its own: that no latitude rounds past a pole, that one of two crossing edges can be bent through an end of the other, and that no bent edge has opposite ends.

The calls that combine or round regions aren't proved to end either. geometry/drawing.stet says why its loops do.

`stet add` also counts one unproved guard, without naming it. `stet review --guards` lists none that the proofs leave. To rule the guards out, `stet prove` in your own project proves a few of this package's claims again, which takes about half a minute the first time.

## What's only tested
Everything else, including that valid loops are accepted, that the test for a point being exactly on an edge is right, that crossings and overlaps are reported before a loop that runs the wrong way, and that opposite inputs stay opposite when they're rounded.

- Containment, area, perimeter and relations are compared with a model in which a region is a set of tiles, whose border is traced through its junctions in any valid way. Containment, crossings, small areas and relations are also compared with flat geometry.
- Relations are compared with the same tiles when they're turned, shrunk, squeezed to needles and shaken by less than the tolerance. Borders that miss by about the tolerance, with specks, thin rings and very long edges, are set beside `contains` at points that are 1e-10 radians clear of them.
- Intersections, unions and differences are compared with the same sets of tiles, exact or turned and shaken, and are set beside `relation_to`. Their areas are added up, their loops are rebuilt, and they're set beside `contains` at points that are just over 1e-9 radians from each edge. That includes specks, thin rings, fine combs, edges whose ends are all but opposite, and earlier results.
- Regions with typed corners are set beside the relations of their results: zones with a pond on a shared meridian, triangles on grids from a degree to 0.00001 degrees, and reserves that are cut out in turn or together. So are triangles whose borders miss or cross by anything up to 1e-9 radians.
- `union_of` is given shuffled lists, including those that have one area in several forms.
- Rounded regions are compared with a plain version that rounds through text, for jagged loops, slivers and tiles whose detail is about as fine as the last place. Each vertex has to be a rounded one, loops that need no mending get none, a region and its complement keep one border, and points that are two units of the last place from the border don't change sides.
- Areas are compared with the angles that loops turn through, with vertices that are opposite or nearly so.
- Refusals are compared with walks along the tiles, whose faults can be told without geometry, and each pair of faults that has an order is tried both ways around.
- Relations and caps are set beside `contains` at points that are exactly on borders.
- Caps are compared with circles of every size that their regions were drawn in.
- The boxes are tried with arcs aimed at the edges of loops of up to 1,500 vertices, at every scale. The edges that `contains` has to try are counted along straight, waving and jagged borders.
- test/large.stet runs regions of 100,000 vertices. It tries both sides of a tenth of their edges, plants one crossing, and compares borders that just miss at every vertex.
- test/large_borders.stet compares and merges neighbors that share 100,000 vertices, in four directions, and checks the times.
- test/large_combinations.stet combines coasts of 100,000 vertices and lists of 10,000 fields, and prints the times.
- test/large_rounding.stet rounds coasts and islands of 100,000 vertices to each number of places, and prints the times.
