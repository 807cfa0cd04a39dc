// Closed walks along the sides of tiles. They may cross at corners, repeat a side or run the wrong
// way, and which they do can be told from how the tiles join, with no geometry.
import random { Rng }
import ../geometry/samples { toward }
import ../globe { Direction, Region }
import ./helpers/tiles { Corner, Side, Tile, all_tiles, sides_of, some_of }

// A walk's pass through a corner.
data Visit { from: Corner, hub: Corner, to: Corner }

// Follows the border of some tiles, and takes any way out of a corner where there's a choice.
fn walks_around(tiles: [Tile], edit rng: Rng) -> List<List<Corner>> {
  sides = sides_of(tiles)
  var unused = sides.keys().filter(((p, q)) => not sides.has((q, p)))
  rng.shuffle(edit unused)

  var walks = List<List<Corner>>()
  while unused.pop() is some((start, second)) {
    var walk: List<Corner> = [start], here = second
    while here != start {
      walk.push(here)
      way_out = unused.find_where(((p, _)) => p == here) else panic("a border is closed")
      here = unused.swap_remove(way_out).1
    }

    walks.push(walk)
  }

  walks
}

// Picks some of the tiles around one corner, so that walks often meet there.
fn fan(tiles: [Tile], hub: Corner, edit rng: Rng) -> List<Tile> {
  tiles.filter(tile => [tile.a, tile.b, tile.c].has(hub) and rng.chance(0.5))
}

fn random_walks(tiles: [Tile], edit rng: Rng) -> List<List<Corner>> {
  hub = tiles[rng.below(tiles.size)].b
  var walks = List<List<Corner>>()
  for _ in 0..=Int(rng.chance(0.3)) {
    chosen = if rng.chance(0.5) { some_of(tiles, edit rng) } else { fan(tiles, hub, edit rng) }
    walks.append(walks_around(chosen, edit rng))
  }

  if not walks.is_empty() and rng.chance(0.3) { walks[rng.below(walks.size)].reverse() }
  rng.shuffle(edit walks)
  walks
}

fn visits_of(walk: [Corner]) -> List<Visit> {
  List.filled_by(walk.size, i => Visit {
    from: walk[(i + walk.size - 1) % walk.size],
    hub: walk[i],
    to: walk[(i + 1) % walk.size],
  })
}

// Leaves out most corners in a straight line, so that walks also meet in the middle of edges.
fn loop_of(walk: [Corner], edit rng: Rng) -> List<Direction> {
  turns = visits_of(walk).filter(visit => {
    is_straight = [0, 1, 2].all(axis => visit.from[axis] + visit.to[axis] == 2 * visit.hub[axis])
    not is_straight or rng.chance(0.3)
  })

  turns.map(visit => toward(visit.hub[0], visit.hub[1], visit.hub[2]))
}

fn repeats_a_side(visits: [Visit]) -> Bool {
  sides = Set.of(visits.flat_map(visit => [(visit.hub, visit.to), (visit.to, visit.hub)]))
  sides.size < 2 * visits.size
}

// Whether one visit arrives on the other's left and leaves on its right, or the other way around.
fn do_cross(first: Visit, second: Visit, third_corners: Map<Side, Corner>) -> Bool {
  if first.hub != second.hub { return false }
  if [second.from, second.to].any(end => end == first.from or end == first.to) { return false }

  var ends_on_left = 0, neighbor = first.to
  while neighbor != first.from {
    if neighbor == second.from or neighbor == second.to { ends_on_left += 1 }
    neighbor = third_corners.get((first.hub, neighbor)) else panic("it's a tile's side")
  }

  ends_on_left == 1
}

// Floods out from the left of each step, without crossing a walk. A tile is known by its sides.
fn sides_on_left(steps: Set<Side>, third_corners: Map<Side, Corner>) -> Set<Side> {
  var flooded = Set<Side>(), waiting = steps.keys()
  while waiting.pop() is some((p, q)) {
    if not flooded.add((p, q)) { continue }
    waiting.push((q, third_corners.get((p, q)) else panic("it's a tile's side")))
    if not steps.has((p, q)) and not steps.has((q, p)) { waiting.push((q, p)) }
  }

  flooded
}

type Verdict = sound | crossing | overlap | crossing_and_overlap | wrong_way

fn check_walks(edit rng: Rng) -> Verdict {
  tiles = all_tiles(edit rng)
  (walks, third_corners) = (random_walks(tiles, edit rng), sides_of(tiles))
  (visits, loops) = (walks.flat_map(visits_of), walks.map(walk => loop_of(walk, edit rng)))

  has_crossing = visits.any(a => visits.any(b => do_cross(a, b, third_corners)))
  if repeats_a_side(visits) {
    if has_crossing {
      expect Region.from_loops(loops) fails :edges_cross(_, _) | :edges_overlap(_, _)
      return :crossing_and_overlap
    }

    expect Region.from_loops(loops) fails :edges_overlap(_, _)
    return :overlap
  }

  if has_crossing {
    expect Region.from_loops(loops) fails :edges_cross(_, _)
    return :crossing
  }

  steps = Set.of(visits.map(visit => (visit.hub, visit.to)))
  inside = sides_on_left(steps, third_corners)
  if steps.any(((p, q)) => inside.has((q, p))) {
    expect Region.from_loops(loops) fails :wrong_way(_)
    return :wrong_way
  }

  region = Region.from_loops(loops) catch e { panic("refused: {e}") }
  for tile in tiles {
    expect region.contains(tile.center()) == inside.has((tile.a, tile.b))
  }

  :sound
}

test "walks are refused just when they cross, repeat a side or run the wrong way" (seed: Int) {
  var rng = random.new(seed)
  for _ in 0..3 { _ = check_walks(edit rng) }
}

test "generated walks have every kind of fault, and often none" {
  var rng = random.new(1)
  verdicts = List.filled_by(200, _ => check_walks(edit rng))
  for verdict in Verdict.all { expect verdicts.count(found => found == verdict) >= 5 }
}
