# Reviews

## 2027-01-07, at af5259b
Pairs are latitude and longitude. Times are from `stet build`, each on one core.

**What I tried.** I called the package from a program of my own, and checked it against separate
geometry in Python.
- Chains of intersections, unions and differences, about 60,000 of them on grids of degrees from
  1e-5 to 90 wide, at the poles and across the date line, and 30,000 on vectors of small integers,
  exact or shaken. I checked points, relations and sums of areas, and caps on the grids.
- Rounding of 70,000 more chains, a million small loops, 900 dense stars and 170,000 pairs of
  neighbors with a jagged border. I checked how far the border moved, that neighbors stayed apart and
  merged, and that the printed corners rebuilt the region.
- Times for rivers, spirals, strips, stars, circles and long shared borders, at several sizes.

Nothing panicked, and the only wrong answers were in the gaps that are listed last. Both bugs are
about time.

### Bugs
**1. Neighbors that share a long, nearly straight border take minutes to compare or merge.**

```stet
// at(north, east) is Direction.from_degrees(north, east).
border = List.filled_by(n + 1, i => at(40.0 + 20.0 * F64(i) / F64(n), -42.0))
west = Region.from_loop(border + [at(60.0, -52.0), at(40.0, -52.0)])
east = Region.from_loop(border.reversed() + [at(40.0, -32.0), at(60.0, -32.0)])
west.relation_to(east)
```

This should take a second or two for n = 100,000. It's two plain loops, and none of the cases that
README.md calls quadratic. README.md gives 1.3 s to combine neighbors of that size, and "a
microsecond or two" for `contains` on a million vertices. The answer, `:apart`, is right, but:

| n | Building both | `relation_to` | `west.contains`, at a point of `border` |
|-|-|-|-|
| 25,000 | 0.1 s | 2.5 s | 53 microseconds |
| 50,000 | 0.4 s | 14 s | 136 microseconds |
| 100,000 | 0.9 s | 58 s | 270 microseconds |
| 200,000 | 1.8 s | 240 s | 585 microseconds |

At 100,000, `west.union(east)` takes 52 s, and `east.relation_to(east)` 62 s. A like border on the
equator takes 19 s. If `west` has only its four corners, `relation_to` takes 1.3 s.

The border needn't be straight. With `0.01 * (F64(i) / 100.0).sin()` added to each longitude,
`relation_to` takes 3.5 s for 100,000 and **312 s** for a million. There `west.contains` takes 170
microseconds for points along longitude -42.005, which aren't on the border.

**2. Rounding 100,000 spikes of up to a degree takes 14 s, if they fan out from near one point,** as
in a map of what a mast can see.

```stet
star = Region.from_loop(List.filled_by(100_000, i => {
  turn = tau * F64(i) / 100_000.0
  radius = (0.003 + (F64(i * i) * 0.6180339887).floor_mod(1.0)).to_radians()
  Direction.from_vector(1.0, radius * turn.cos(), radius * turn.sin())
}))
star.rounded(2)
```

The ticket asks for "a second or two at most", and README.md says that 100,000 spikes "take up to
1.4 s if they're a degree long". It takes 14 to 17 s to 2 places, and 11 to 13 s to 3. Building it
takes 3 s. To 2 places, 25,000 vertices take 1.6 s, and 50,000 take 3.8 s. With 0.5 in place of
0.003, it builds in 1.1 s and rounds in 8 s. This is the smaller bug, since few coasts look like it.

### Known gaps, for the owner to decide
README.md or NOTES.md allows each of these, but they could hurt a user. Zone A is (40, -52),
(40, -42), (60, -42), (60, -52).

1. **Mending can move an exact border into a neighbor.** Give A the pond (40.12, -47), (40.3, -47.1),
   (40.3, -46.9). It's `:apart` from (30, -52), (30, -42), (40, -42), (40, -52), and the edge that
   they share needs no rounding. To 1 place, that edge is bent through the pond's corner in A alone.
   The two are then `:overlapping`, by 359 km2, and the caller isn't told.
2. **A sliver that turns inside out vanishes, however large it is.** (0.4, 0), (0.6, 5), (1.4, 10)
   covers 18,772 km2. To 0 places it's the empty region, though it has three different points left.
   The ticket only drops a loop that has fewer. This is the first open question in NOTES.md.
3. **A rounded piece can stick out of its zone.** To 1 place, the intersection in the ticket's first
   case is `:overlapping` A, with 85 km2 outside it. The ticket's own rule leads to this.
4. **A rock that rounds flat along a meridian may be published.** To 2 places, (50, -47),
   (50.02, -47), (50.01, -47.002) becomes three corners on longitude -47, with area 7e-18. Its mirror
   image, (50, -47), (50.01, -46.998), (50.02, -47), disappears.
5. **Ordinary parcels reach the limit on fine detail.** Take the intersection of (50.001, -46.9995),
   (50.0004, -46.9998), (50.0007, -46.999) and (50.0005, -47), (50, -46.999), (50.0006, -46.9993).
   It covers 245 m2, and is `:overlapping` each of them, not `:within`. A corner that's on the other's
   edge on a flat map misses it by 2e-11 radians on the sphere.
6. **Beside a pole, the printed corners can name the other side.** Round (89.99900500259,
   -82.374011282), (89.99900243581, -82.3740094666), (89.99899899488, -82.3740071116) to 6 places.
   Its area is 2e-21, but its corners, printed to 6 places, build a region of area 4 pi. Others like
   it are refused. I only saw this to 6 places, near a pole, in detail far finer than a millimeter.
7. **Clipping a small field costs as much as the whole coast.** The intersection of a square that's
   0.02 degrees wide with the winding coast of test/large_rounding.stet takes 0.2 s for 100,000
   vertices, and 2.7 s for a million, though it has under 300. A thousand fields would take minutes.
