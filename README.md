# globe
Regions on a sphere, bounded by great-circle edges: ocean zones, patches of sky and the like. A region can cover a pole, cross the date line, have holes and islands, or take up most of the globe. The package tells you what a region contains, its area and perimeter, a cap that bounds it, and how it lies against another.

Add it to a project with `stet add PATH_TO_THIS_FOLDER local/globe`, and then:

```stet
import local/globe { Direction, Region }

fn main() {
  // Each pair is a latitude and a longitude. The inside is on the left of travel.
  corners = [(70.0, 0.0), (70.0, 120.0), (70.0, -120.0)]
  arctic = Region.from_loop(corners.map(((north, east)) => Direction.from_degrees(north, east)))
  rest = arctic.complement()

  Console.print("{arctic.contains(Direction.from_degrees(90.0, 0.0))}")  // true
  Console.print("{rest.contains(Direction.from_degrees(51.5, -0.1))}")  // true
  Console.print("{(arctic.area() * 6371.0 * 6371.0).to_fixed(0)} km2")  // 6659334 km2
  Console.print("{arctic.relation_to(rest)}")  // apart
}
```

demo/main.stet is a longer program, which draws some zones on a map.

## Calls
| Call | What it gives |
|-|-|
| `Direction.from_degrees(latitude, longitude)` | A point. Any longitude will do. For the sky, pass declination and right ascension. |
| `Direction.from_vector(x, y, z)` | A point, from a vector of any length. The north pole is +z. |
| `latitude()`, `longitude()`, `unit_vector()`, `opposite()`, `angle_to(other)` | A point's degrees, its vector, its antipode, and a distance in radians. |
| `Region.from_loop(points)`, `Region.from_loops(loops)` | The region on the left of every loop. |
| `Region.empty()`, `Region.whole_sphere()` | The two regions that have no border. |
| `contains(point)` | Whether the point is inside. |
| `complement()` | The rest of the sphere, in constant time. |
| `area()`, `perimeter()` | Steradians and radians. Multiply by your radius squared, and by your radius. |
| `bounding_cap()` | A `Cap` with a `center`, a `radius` in radians and `contains(point)`, or none for the empty region. |
| `relation_to(other)` | `:apart`, `:overlapping`, `:contains`, `:within` or `:equal`. |
| `loops()` | The border, with the region on its left. |

## Loops
**The direction of travel matters.** Seen from outside the sphere, an island runs counterclockwise and a lake runs clockwise. A star chart is seen from inside, so there it's the other way around. If an area is nearly `sphere_area` and you meant a small one, the loop is backward.

Each point is joined to the next by the shorter great-circle arc, and the last to the first. A parallel isn't a great circle, so use many points to follow one. A point that repeats the one before it is skipped. Loops may touch themselves and each other at points.

A `LoopError` names an edge by an `EdgeId`, whose `loop_index` and `index` give the position of the edge's first point in your lists.

| Refusal | Why |
|-|-|
| `:opposite_ends(edge)` | Its ends are opposite, or within about 5e-10 radians of that, so it has no one route. |
| `:too_few_points(loop_index)` | The loop has fewer than three different points. |
| `:edges_cross(edge, edge)` | They cross, in their middles or at a vertex. |
| `:edges_overlap(edge, edge)` | They share a stretch, as in a spike or a seam that's cut to a pole. |
| `:wrong_way(loop_index)` | That loop and loop 0 disagree about which side is inside. |

## Precision and speed
A direction is rounded once, by less than 1e-12 radians (6 micrometers on Earth). After that, sides and crossings are decided in exact integer arithmetic. A point that's exactly on a border belongs to just one of the regions that meet there.

Neighbors should use the same vertices along a shared border. A vertex in the middle of a neighbor's edge is usually off it by rounding, which leaves a hairline gap or overlap.

A bounding cap is the smallest one, within rounding, if the region is inside a hemisphere. Otherwise it may be loose, and even the whole sphere.

On one core, a coastline of a million vertices takes about 1.3 s to build, and `contains` takes a microsecond or two. Many long edges that lie close together are slower: a million needle-thin spikes take 15 s. The time is quadratic where thousands of loops meet at one point or nest inside each other, so 3,600 that meet take 3 s.

## What's proved
- `contains` gives opposite answers for a region and its `complement()`, at every point. That it returns at all, and that its answer is the right one, are only tested.
- The areas of a region and its `complement()` add up to 4 pi within 1e-14, and each is from 0 to 4 pi. That each is the true area is only tested.
- `from_loops` refuses loops as `:opposite_ends` exactly when one of their edges has opposite ends, within the tolerance above, and it names the first such edge. That's about the rounded points. That opposite inputs stay opposite is only tested.
- Reversing an edge moves every point to its other side, even a point that's on it, and changes only the sign of a crossing.
- The integer tests for sides, touches and crossings never overflow.

## What's only tested
Everything else. Containment, area, perimeter and relations are compared with a model in which a region is a set of tiles, and containment, crossings, small areas and relations with flat geometry. Caps are checked against the regions' borders and tiles. The search tree is compared with trying every edge, and test/large.stet runs regions of 100,000 vertices.
