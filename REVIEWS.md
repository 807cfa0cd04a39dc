# Reviews

## 2027-01-07, at af5259b
Pairs are latitude and longitude. Times are from `stet build`, each on one core.

**What I tried.** I called the package from a program of my own, and checked it against separate
geometry in Python.
- Chains of intersections, unions and differences, about 60,000 of them on grids of degrees from
  1e-5 to 90 wide, at the poles and across the date line, and 30,000 on vectors of small integers,
  exact or shaken. I checked points, relations and sums of areas, and caps on the grids.
- Rounding of 70,000 more chains, a million small loops, 900 dense stars and 170,000 pairs of
  neighbors with a jagged border. I checked how far the border moved, that neighbors stayed apart and
  merged, and that the printed corners rebuilt the region.
- Times for rivers, spirals, strips, stars, circles and long shared borders, at several sizes.

Nothing panicked, and the only wrong answers were in the gaps that are listed last. Both bugs are
about time.

### Bugs
**1. Neighbors that share a long, nearly straight border take minutes to compare or merge.**

```stet
// at(north, east) is Direction.from_degrees(north, east).
border = List.filled_by(n + 1, i => at(40.0 + 20.0 * F64(i) / F64(n), -42.0))
west = Region.from_loop(border + [at(60.0, -52.0), at(40.0, -52.0)])
east = Region.from_loop(border.reversed() + [at(40.0, -32.0), at(60.0, -32.0)])
west.relation_to(east)
```

This should take a second or two for n = 100,000. It's two plain loops, and none of the cases that
README.md calls quadratic. README.md gives 1.3 s to combine neighbors of that size, and "a
microsecond or two" for `contains` on a million vertices. The answer, `:apart`, is right, but:

| n | Building both | `relation_to` | `west.contains`, at a point of `border` |
|-|-|-|-|
| 25,000 | 0.1 s | 2.5 s | 53 microseconds |
| 50,000 | 0.4 s | 14 s | 136 microseconds |
| 100,000 | 0.9 s | 58 s | 270 microseconds |
| 200,000 | 1.8 s | 240 s | 585 microseconds |

At 100,000, `west.union(east)` takes 52 s, and `east.relation_to(east)` 62 s. A like border on the
equator takes 19 s. If `west` has only its four corners, `relation_to` takes 1.3 s.

The border needn't be straight. With `0.01 * (F64(i) / 100.0).sin()` added to each longitude,
`relation_to` takes 3.5 s for 100,000 and **312 s** for a million. There `west.contains` takes 170
microseconds for points along longitude -42.005, which aren't on the border.

**2. Rounding 100,000 spikes of up to a degree takes 14 s, if they fan out from near one point,** as
in a map of what a mast can see.

```stet
star = Region.from_loop(List.filled_by(100_000, i => {
  turn = tau * F64(i) / 100_000.0
  radius = (0.003 + (F64(i * i) * 0.6180339887).floor_mod(1.0)).to_radians()
  Direction.from_vector(1.0, radius * turn.cos(), radius * turn.sin())
}))
star.rounded(2)
```

The ticket asks for "a second or two at most", and README.md says that 100,000 spikes "take up to
1.4 s if they're a degree long". It takes 14 to 17 s to 2 places, and 11 to 13 s to 3. Building it
takes 3 s. To 2 places, 25,000 vertices take 1.6 s, and 50,000 take 3.8 s. With 0.5 in place of
0.003, it builds in 1.1 s and rounds in 8 s. This is the smaller bug, since few coasts look like it.

### Known gaps, for the owner to decide
README.md or NOTES.md allows each of these, but they could hurt a user. Zone A is (40, -52),
(40, -42), (60, -42), (60, -52).

1. **Mending can move an exact border into a neighbor.** Give A the pond (40.12, -47), (40.3, -47.1),
   (40.3, -46.9). It's `:apart` from (30, -52), (30, -42), (40, -42), (40, -52), and the edge that
   they share needs no rounding. To 1 place, that edge is bent through the pond's corner in A alone.
   The two are then `:overlapping`, by 359 km2, and the caller isn't told.
2. **A sliver that turns inside out vanishes, however large it is.** (0.4, 0), (0.6, 5), (1.4, 10)
   covers 18,772 km2. To 0 places it's the empty region, though it has three different points left.
   The ticket only drops a loop that has fewer. This is the first open question in NOTES.md.
3. **A rounded piece can stick out of its zone.** To 1 place, the intersection in the ticket's first
   case is `:overlapping` A, with 85 km2 outside it. The ticket's own rule leads to this.
4. **A rock that rounds flat along a meridian may be published.** To 2 places, (50, -47),
   (50.02, -47), (50.01, -47.002) becomes three corners on longitude -47, with area 7e-18. Its mirror
   image, (50, -47), (50.01, -46.998), (50.02, -47), disappears.
5. **Ordinary parcels reach the limit on fine detail.** Take the intersection of (50.001, -46.9995),
   (50.0004, -46.9998), (50.0007, -46.999) and (50.0005, -47), (50, -46.999), (50.0006, -46.9993).
   It covers 245 m2, and is `:overlapping` each of them, not `:within`. A corner that's on the other's
   edge on a flat map misses it by 2e-11 radians on the sphere.
6. **Beside a pole, the printed corners can name the other side.** Round (89.99900500259,
   -82.374011282), (89.99900243581, -82.3740094666), (89.99899899488, -82.3740071116) to 6 places.
   Its area is 2e-21, but its corners, printed to 6 places, build a region of area 4 pi. Others like
   it are refused. I only saw this to 6 places, near a pole, in detail far finer than a millimeter.
7. **Clipping a small field costs as much as the whole coast.** The intersection of a square that's
   0.02 degrees wide with the winding coast of test/large_rounding.stet takes 0.2 s for 100,000
   vertices, and 2.7 s for a million, though it has under 300. A thousand fields would take minutes.

## 2027-01-08, at b78f962
This looks where the review above didn't. The code is the same, so its bugs and gaps still stand.

**What I tried,** through a caller of my own:
- 380,000 sets of up to three loops on vectors of small integers, against separate geometry in
  Python. I checked each refusal's kind and the edges that it names. For the 97,000 that were valid,
  I checked points, areas and caps. I also compared 1,770 caps with the smallest by brute force.
- 400,000 combinations of regions with each other and with their own copies, which were resampled,
  printed to 7 to 11 places, turned by about the tolerance or rounded. They ran from 1e-10 radians
  to a hemisphere, with some edges of nearly 180 degrees. Another 25,000 had many loops that touch.
  I checked points against the inputs' `contains`, and for the first set, sums of areas.
- Rounding of 260,000 regions that span the globe, with corners at and beside both poles. I rounded
  each twice, as a complement and from another start.
- `union_of` on grids of the whole globe, checkerboards, wedges at a pole, orbit swaths, hemispheres
  and 10,000 copies of one zone. Also up to 100,000 cuts in a row from one zone.
- Extreme floats as directions, and saving points as degrees or as vectors.
- Times for caps whose 360,000 vertices all tie, for refusing large tangles, and for rounding thin
  strips, rings and polar coasts of 100,000 vertices. No such rounding took over 1.4 s.

Nothing panicked, and no point, area, cap or refusal was wrong. I found one small bug.

### Bug
**`union_of` gives different loops in different orders, if two inputs are one area that's joined
differently where it touches itself.**

```stet
first: List<Direction> = [at(0.0, 0.0), at(0.0, 10.0), at(10.0, 10.0)]
second: List<Direction> = [at(0.0, 0.0), at(0.0, -10.0), at(-10.0, -10.0)]
split = Region.from_loops([first, second])
joined = Region.from_loop(first + second)
```

NOTES.md says that "`union_of` gives the same loops in any order". But `union_of([split, joined])`
has one loop of six points, and `union_of([joined, split])` has two loops of three. The area is the
same, so this only matters to a caller who prints, counts or compares the loops.

### More gaps, for the owner to decide
The ticket, README.md or NOTES.md allows each of these, or nearly so. Zone A is as above.

8. **A pond that touches a shared meridian makes neighbors overlap, and rounding can cause that.**
   Give A the pond (51, -42.004), (50, -45), (52, -45). It's `:apart` from (40, -42), (40, -32),
   (53, -32), (53, -42). To 2 places, the pond's corner is (51, -42), and the two are `:overlapping`,
   though every corner is in whole degrees and none is past longitude -42. Their intersection is a
   triangle of area 4e-15, where it should be empty. README.md allows this for "detail that's finer
   than 1e-10 radians", but a reader wouldn't know that whole degrees can be such detail.
9. **Whether a pond may touch a meridian shore depends on its latitude.** A with the pond (k, -42),
   (k - 1, -45), (k + 1, -45) is refused as `:edges_cross` for k = 43, 44, 46, 50, 54 and 55, and
   accepted for the other 11 whole numbers from 42 to 58. NOTES.md says that a hole may touch its
   shore, but also that `from_loops` is exact. Cutting the pond out with `difference` worked for
   k = 50, and left A `:apart` from the neighbor above.
10. **From about latitude 89, a halfway longitude can round toward zero.** To 1 place, (89, 53.35),
    (70, 48), (70, 58) has the corner (89, 53.3), while at latitude 88 it's 53.4. Of 1,700 halfway
    longitudes, 2 go toward zero at latitude 89, 259 at 89.5 and 729 at 89.9. The ticket's rule is
    kept, since `longitude()` gives 53.349999998984, but the caller typed a half. README.md only
    warns about longitudes within 0.003 degrees of a pole.
11. **Many cuts in a row move what's left out of its zone.** Start with (40, -52), (40, -42),
    (40.1, -42), (40.1, -52). For i = 1, 2 and so on, with y = 40 + 0.1 * i / 2000, take away
    (30, -53), (30, -41), (y, -41), (y, -42.001), (y, -51.999), (y, -53). After 664 cuts, the rest is
    `:overlapping` the original, and not `:within` it, with 0.24 m2 outside. The rules only relate a
    result to its own two inputs.
12. **Refusing one loop that keeps retracing itself is quadratic.** Replace A's second corner with
    n points that alternate between (40, -42) and (40.00001, -42), as a moored boat's log might. It's
    rightly refused as `:edges_overlap`, but that takes 1.8 s for n = 10,000 and 21 s for 40,000.
    README.md's nearest warning is about thousands of loops that meet at one point.
