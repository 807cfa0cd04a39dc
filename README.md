# globe
This Stet package works with regions on a sphere, such as ocean zones and patches of sky. You give it a region's corners, and it tells you which points are inside, how large the region is and whether it overlaps another. It can also cut and merge regions, and round their corners for publishing. A region may cover a pole, cross the date line, have holes and islands, or take up most of the globe.

## Getting started
Add the package to your project with `stet add PATH_TO_THIS_FOLDER local/globe`. This program finds how much of a fishing zone is in a reserve:

```stet
import local/globe { Direction, Region }

const earth_radius_km = 6371.0

// Each pair is a latitude and a longitude. The corners go counterclockwise.
fn zone(corners: [(F64, F64)]) -> Region {
  Region.from_loop(corners.map(((north, east)) => Direction.from_degrees(north, east)))
}

fn print_area(region: Region) {
  Console.print("{(region.area() * earth_radius_km * earth_radius_km).to_fixed(0)} km2")
}

fn main() {
  fishing = zone([(40.0, -52.0), (40.0, -42.0), (60.0, -42.0), (60.0, -52.0)])
  reserve = zone([(50.0, -47.0), (50.0, -30.0), (65.0, -30.0), (65.0, -47.0)])

  boat = Direction.from_degrees(45.0, -45.0)
  Console.print("{fishing.contains(boat)}")  // true
  Console.print("{fishing.relation_to(reserve)}")  // overlapping

  overlap = fishing.intersection(reserve)
  print_area(overlap)  // 350240 km2

  // Round first, so that the area you quote matches the corners you print.
  published = overlap.rounded(2)
  print_area(published)  // 350146 km2
  for corners in published.loops() else [] {
    for corner in corners {
      Console.print("{corner.latitude().to_fixed(2)}, {corner.longitude().to_fixed(2)}")
    }
  }
}
```

demo/main.stet is a longer program, which draws some zones on a map.

### Building a region
A region's border is one or more loops of points. Each point is joined to the next by the shorter great-circle arc, which is called an edge, and the last is joined to the first. A parallel isn't a great circle, so use many points to follow one. A point that repeats the one before it is skipped. Loops may touch themselves and each other at points.

**The inside is on the left of travel.** Seen from outside the sphere, an island runs counterclockwise and a lake runs clockwise. A star chart is seen from inside, so there it's the other way around. If an area is nearly `sphere_area` and you meant a small one, the loop is backward.

Loops that don't make a region are refused with a `LoopError`. It names an edge by an `EdgeId`, whose `loop_index` and `index` say where the edge's first point is in your lists.

| Refusal | Why |
|-|-|
| `:opposite_ends(edge)` | Its ends are opposite, or within about 5e-10 radians of that, so it has no one route. |
| `:too_few_points(loop_index)` | The loop has fewer than three different points. |
| `:edges_cross(edge, edge)` | They cross, in their middles or at a vertex. |
| `:edges_overlap(edge, edge)` | They share a stretch, as in a spike or a seam that's cut to a pole. |
| `:wrong_way(loop_index)` | That loop and loop 0 disagree about which side is inside. |

### Comparing and combining regions
A point is stored to within 1e-12 radians, which is 6 micrometers on Earth. After that, sides and crossings are decided exactly. So a corner that's meant to lie on a neighbor's edge usually misses it a little, and leaves a very thin gap or overlap, which is called a hairline.

To make up for that, **a vertex that's within 1e-11 radians of the other region's border counts as on it** when regions are compared or combined. That distance is called the tolerance, and is 64 micrometers on Earth. Borders that run together between such points are one shared border, and the hairline between them is no area. So neighbors that share only a border are apart, they merge with no seam, and a cut along a shared border leaves no sliver.

Any regions can be combined. The result is an ordinary region, which may be empty, be the whole sphere or have several pieces. It agrees with `relation_to`: an intersection is within or equal to each input, and a difference is apart from what was taken away, unless they're empty. Its vertices are the inputs' vertices, unmoved, and the points where their borders cross. An edge that's longer than 90 degrees may gain others along it.

### Rounding for publishing
`rounded(places)` takes each vertex's `latitude()` and `longitude()` to the nearest number with that many places. One that's within 1e-9 degrees of halfway goes away from zero. Longitudes 180 and -180 are the same, and a latitude that rounds to 90 or -90 is the pole. A loop that's left with fewer than three different points is dropped, so a rock or a pond that's too small to print disappears.

**Loops that rounding tangles are mended,** so print the corners from the result's `loops()`. Mending adds no new point. It cuts off a spit that's folded exactly onto itself, and closes such a channel. Where edges cross, it bends one through an end of the other, which can pinch a region in two or join two pieces.

| `RoundingError` | Why |
|-|-|
| `:places_out_of_range` | `places` isn't from 0 to 6. |
| `:opposite_ends(edge)` | The ends of that edge of `loops()` round to opposite points, or within 1e-9 radians of that. Give it a point in between. |

## Calls
| Call | What it gives |
|-|-|
| `Direction.from_degrees(latitude, longitude)` | A point. Any longitude will do. For the sky, pass declination and right ascension. |
| `Direction.from_vector(x, y, z)` | A point, from a vector of any length. The north pole is +z. |
| `Direction.north_pole()` | The point at latitude 90. |
| `latitude()`, `longitude()`, `unit_vector()`, `opposite()`, `angle_to(other)` | A point's degrees, its vector, its antipode, and a distance in radians. |
| `Region.from_loop(points)`, `Region.from_loops(loops)` | The region on the left of every loop. |
| `Region.empty()`, `Region.whole_sphere()` | The two regions that have no border. |
| `contains(point)` | Whether the point is inside. A point on a border is in just one of the regions that meet there. |
| `complement()` | The rest of the sphere, in constant time. |
| `area()`, `perimeter()` | Steradians and radians. Multiply by your radius squared, and by your radius. |
| `bounding_cap()` | A `Cap` with a `center`, a `radius` in radians and `contains(point)`, or none for the empty region. |
| `relation_to(other)` | `:apart`, `:overlapping`, `:contains`, `:within` or `:equal`. |
| `intersection(other)`, `union(other)`, `difference(other)` | The region that's in both, in either, or in this one and not the other. |
| `Region.union_of(regions)` | The region that's in any of a list, in any order. For no regions, it's empty. |
| `rounded(places)` | The region with each vertex's latitude and longitude rounded to between 0 and 6 decimal places. |
| `loops()` | Loops that `from_loops` builds the same region from, or none for the whole sphere, which no loops build. The empty region gives a list of no loops. |

## Limits
The pairs here are latitudes and longitudes.

### When you build and measure
- **A pond whose corner is typed on its shore's meridian may be refused** as `:edges_cross`, since `from_loops` has no tolerance. Give the shore that corner too, or cut the pond out with `difference`.
- **A triangle whose corners are in line is no parcel.** It's fine detail, as described below, and may even be taken for the other side: (50, -47), (52, -47), (53, -47) has the whole sphere's area.
- `contains` has no tolerance, so a point in a hairline may be in both neighbors, or in neither.
- A bounding cap is the smallest one if the region fits in a hemisphere, rim included. That's true to 1e-12 radians, unless the cap is all but a hemisphere and an edge's ends are all but opposite. Any other region's cap may be loose, and even the whole sphere.

### When you compare
- Every hairline may count as area where borders meet beside an edge that's longer than 170 degrees, or at a vertex that more than 16 of its own region's edges miss by less than 1e-10 radians.
- A sliver or a speck of a region, or of its outside, that's thinner than 1e-10 radians from end to end may count as a hairline where the other border runs along it. If a region or its outside is nothing more than that, every hairline may count as area.

Even then, a point that's more than 1e-10 radians from both borders never contradicts a relation.

### When you combine
- **A result may have a seam or a sliver, or disagree with `relation_to`,** beside an edge that's longer than 170 degrees, or where the borders meet at an input's own fine detail. Such detail may also be lost or reshaped.
- Fine detail is an edge that's shorter than 1e-9 radians (6 millimeters on Earth), a point that more than four of one input's edges come that close to, or a sliver that's thinner than that from end to end. Sharp corners, ponds that touch their shores, parcels with four decimal places and boxes in whole degrees aren't fine detail. Nor are two inputs' borders that just miss or barely cross.
- An intersection or a difference may be empty, whatever the relation, if all that it would hold is a speck that's thinner than the tolerance.
- **Many cuts in a row can drift,** since a result only agrees with its own two inputs. After hundreds of cuts, what's left of a zone may be `:overlapping` the original, and not `:within` it.

Even then, a point that's more than 1e-9 radians from every input's border is in the result exactly when it should be. No area is made or lost, beyond rounding and 1e-9 times the inputs' perimeters. NOTES.md gives these rules in full.

### When you round
- **A rounded piece can stick out of its zone.** To 1 place, the overlap in the program above has 85 km2 outside the fishing zone. A vertex in the middle of a neighbor's edge usually leaves that edge, and the middle of a very long edge can move much farther than its ends do.
- **Mending can move a border into a neighbor, and you aren't told.** Neighbors that both have an edge's two ends still share it, unless it's bent in one of them, as it is when a pond is rounded across it. That can happen to an edge that needed no rounding.
- **A sliver that's turned inside out disappears, however large it is.** (0.4, 0), (0.6, 5), (1.4, 10) covers 18,772 km2, and is empty to 0 places.
- A rock or a spit that's rounded flat along a meridian may stay as a hairline, and so be published.
- From about latitude 89, north or south, a longitude that you typed as halfway may round toward zero, since the stored point's longitude is a little different.
- Within 0.003 degrees of a pole, `longitude()` may not give back the last place that a vertex was rounded to. The point that it names is less than 1e-12 radians away. But if the detail there is finer than a millimeter, the printed corners may be refused, or build the other side.

### Speed
These times are for one core.

| Job | Time |
|-|-|
| Building a coast of a million vertices, or a million needle-thin spikes | 1.3 s or 15 s |
| `contains`, on that coast | 1 or 2 microseconds |
| `relation_to`, for each vertex that's on or near the other border | 10 microseconds, or 100 if it also just misses its own |
| Combining coasts of 100,000 vertices, or a million, that cross at every twentieth | 0.5 s or 8 s |
| Merging neighbors that share 100,000 vertices, or a million | 1.7 s or 21 s |
| `union_of` 10,000 small squares, or 100,000 | Up to 1.1 s or 17 s |
| `union_of` 10,000 fields of 32 sides | Up to 6.5 s |
| Rounding a coast of 100,000 vertices, or a million | Up to 0.8 s or 13 s |

- Each call that combines regions works through both of them. So `union_of` a list is much quicker than adding its regions one at a time, and **clipping a small field costs as much as the whole coast:** 0.2 s for a coast of 100,000 vertices, and 2.7 s for a million.
- Thin spikes are slow to round. Around a wide island, 100,000 take 1.4 s if they're a degree long, and 4 s if they're 7 degrees long. If they fan out from near one point, those of a degree take 9 s or more.
- The time is quadratic where thousands of loops meet at one point or nest, or where one loop spirals. So 4,000 triangles that meet take 4 s to build, or 19 s to merge.
- Refusing a loop that keeps retracing itself, as a moored boat's log might, is quadratic too. It takes 1.8 s for 10,000 points, and 21 s for 40,000.

## What's proved
The compiler proves these rules for every input. They're about points as they're stored, and none covers time or memory. Most are stated in globe.stet and laws.stet.

- `contains`, `relation_to`, `bounding_cap`, `perimeter` and `loops` always end, and never panic. `from_loops` always ends. No index, sum or conversion can go out of range, apart from a few that are checked at run time.
- `from_loops` refuses loops as `:opposite_ends`, or else as `:too_few_points`, exactly when they have that fault, and names the first one.
- Two edges on different great circles are taken to cross exactly when they share a point that's between the ends of both.
- Every point is in exactly one of a region and its complement. Their areas are each from 0 to 4 pi, and add up to 4 pi within 1e-14. That an area is the true one is only tested.
- A cap holds every vertex, and is the whole sphere if the region contains the point opposite its center. A region with no cap contains no point. That a cap holds the rest of the region is only tested, and so is how small it is.
- `loops()` is none only for a region that contains every point, and an empty list only for one that contains none. That other loops rebuild their region is only tested.
- Relations agree with those of complements. For example, a nested region is apart from the other's complement, and equal regions have equal complements. **That `relation_to` gives the true relation is only tested,** and so is which hairlines it ignores.
- If `a` is `:apart` from `b`, their intersection is empty, and their difference is `a`. If it's `:within` or `:equal`, their intersection is `a`, their union is `b`, and their difference is empty. Every other result is only tested.
- `union_of` sorts its regions, and two only tie if they have the same loops. That it then gives the same loops in any order is only tested.
- `rounded` refuses `places` exactly when it isn't from 0 to 6, and otherwise leaves the empty region and the whole sphere as they are. The rest of rounding is only tested.

### Proved if the search misses nothing
Edges are found through a tree of boxes, which uses floats. **That a box never hides an edge that matters is only tested.** The claims call that condition `boxes_hold`, and each of these depends on it.

- Loops never become a region if two of their edges cross between their ends. Refusing a crossing at a vertex, or an overlap, is only tested.
- Two points get different answers from `contains` exactly when the arc between them crosses the loops an odd number of times. A point on the border counts as nudged off it by a fixed, tiny amount.
- The inside is on the left at the first loop's first point, if the border turns there and nothing else touches that point. With the rule above, that fixes every answer. The same edges, reversed from that corner, enclose exactly the other points. Loops that start elsewhere are only tested, and so is the inside being on the left of every other edge.
- Swapping two regions swaps `:contains` with `:within`, and changes no other relation. It gives the very same intersection and union, unless they're `:equal` or have the same list of edges.
- Regions whose edges cross between their ends are `:overlapping`, unless an end of one edge is within the tolerance of the other, or both regions have a vertex that's within it of both edges.
- The tolerance changes a relation only if a vertex just misses the other border, and never to `:overlapping`. Its size is only tested.
- If no vertex just misses the other border, `contains` agrees with the relation at each vertex that's exactly on it. That other points agree is only tested.

## What's checked at run time
Nineteen calls of `panic` remain, for facts that aren't proved, such as that a computed point isn't the zero vector. No input is known to reach one. Two are in `Direction.from_degrees`, four are in `from_loops`, and the rest are in the calls that combine or round regions. One of those is that `from_loops` accepts a new region's loops, so that rule is checked on every call.

The calls that combine or round regions aren't proved to end either. geometry/drawing.stet says why its loops do.

`stet add` also counts one unproved guard, without naming it. To rule that out, `stet prove` in your own project proves a few of this package's claims again.

## What's only tested
Everything else is only tested. That includes that valid loops are accepted, that the test for a point being exactly on an edge is right, that crossings and overlaps are reported before a loop that runs the wrong way, and that opposite points stay opposite when they're stored.

- Containment, areas, perimeters, relations, refusals and combined regions are compared with a model in which a region is a set of tiles. For relations and combined regions, the tiles are also turned, squeezed and shaken by less than the tolerance.
- Containment, crossings, small areas and relations are also compared with flat geometry, and areas with the angles that loops turn through.
- Relations, caps and combined regions are checked against `contains`, at points that are on their borders or just clear of them. That includes regions at the limits above.
- Combined regions are checked against `relation_to`, including those whose corners are typed in degrees, and `union_of` is given shuffled lists.
- Rounded regions are compared with a plain version that rounds through text.
- Caps are compared with the circles that their regions were drawn in, and the boxes are tried with arcs that are aimed at edges of every size.
- The scripts in test/ build, compare, combine and round regions of 100,000 vertices. They check the answers, and print the times.
