// Generated regions whose corners are on a grid of degrees. Their corners often lie on each other's
// edges, or just miss them, and README.md's limits excuse none of it.
import random { Rng }
import ../geometry/samples { at, box }
import ../globe { Direction, Region }
import ./helpers/promises {
  expect_results_relate_and_merge_back, expect_results_relate, expect_sound,
}
import ./helpers/regions { is_empty }

// The point that's some steps north and east of a corner in whole degrees.
data Grid { south: Int, west: Int, steps_per_degree: Int }

fn Grid.anywhere(steps_per_degree: Int, edit rng: Rng) -> Grid {
  Grid { south: rng.between(-70, 50), west: rng.between(-180, 179), steps_per_degree }
}

fn Grid.at(self, north: Int, east: Int) -> Direction {
  scale = @steps_per_degree
  at(F64(@south * scale + north) / F64(scale), F64(@west * scale + east) / F64(scale))
}

fn Grid.box(self, south: Int, west: Int, north: Int, east: Int) -> List<Direction> {
  [@at(south, west), @at(south, east), @at(north, east), @at(north, west)]
}

fn Grid.zone(self, south: Int, west: Int, north: Int, east: Int) -> Region {
  Region.from_loop(@box(south, west, north, east))
}

// Its corners aren't in line, and are up to ten steps from the grid's own.
fn Grid.triangle(self, edit rng: Rng) -> Region {
  loop {
    corners = List.filled_by(3, _ => (rng.between(0, 10), rng.between(0, 10)))
    (a, b, c) = (corners[0], corners[1], corners[2])
    turn = (b.1 - a.1) * (c.0 - a.0) - (b.0 - a.0) * (c.1 - a.1)
    if turn == 0 { continue }

    points = corners.map(((north, east)) => @at(north, east))
    drawn = Region.from_loop(points) catch _ { continue }
    return if drawn.area() < 1.0 { drawn } else { drawn.complement() }
  }
}

test "a pond on a shared meridian changes no relation" (seed: Int) {
  var rng = random.new(seed)
  for _ in 0..10 {
    grid = Grid.anywhere([1, 100, 10_000][rng.below(3)], edit rng)
    (shore, tip, middle) = (grid.box(0, -10, 20, 0), rng.between(1, 19), rng.between(3, 17))
    pond = [grid.at(tip, 0), grid.at(middle - 1, -3), grid.at(middle + 1, -3)]
    (south, north) = (rng.between(-2, 10), rng.between(11, 22))
    neighbor = grid.zone(south, 0, north, 10)

    // Rounding may put the pond's corner beyond the shore, and then it has to be cut out.
    plain = Region.from_loop(shore)
    zone = Region.from_loops([shore, pond]) catch _ {
      plain.difference(Region.from_loop(pond.reversed()))
    }

    expect zone.relation_to(neighbor) == :apart and zone.relation_to(plain) == :within
    expect zone.complement().relation_to(neighbor) == :contains
    expect_results_relate_and_merge_back(zone, neighbor)
    expect_results_relate_and_merge_back(zone, grid.zone(south, -2, north, 0))
  }
}

test "parcels agree with the relations of what's made from them" (seed: Int) {
  var rng = random.new(seed)
  grid = Grid.anywhere([1, 100, 10_000, 10_000, 100_000][rng.below(5)], edit rng)
  for _ in 0..20 {
    (a, b) = (grid.triangle(edit rng), grid.triangle(edit rng))
    expect_results_relate(a, b)
    rest = a.difference(b)
    expect is_empty(rest) or rest.relation_to(a) is :within | :equal
  }

  expect_sound(grid.triangle(edit rng), grid.triangle(edit rng))
}

// Sides that have their ends on one parallel run close together, and often cross on a meridian.
test "reserves that meet on a parallel can be cut out in turn or together" (seed: Int) {
  var rng = random.new(seed)
  for _ in 0..20 {
    grid = Grid.anywhere(1, edit rng)
    (z, parallel) = (grid.zone(0, 0, 20, 20), rng.between(4, 14))
    p = grid.zone(parallel - 2, rng.between(13, 19), parallel, rng.between(21, 27))
    q = grid.zone(parallel, rng.between(13, 19), parallel + 4, rng.between(21, 27))

    reserves = p.union(q)
    (in_turn, together) = (z.difference(p).difference(q), z.difference(reserves))
    expect in_turn.relation_to(together) == :equal
    for rest in [in_turn, together] {
      expect rest.relation_to(reserves) == :apart and rest.relation_to(z) == :within
    }
  }
}
