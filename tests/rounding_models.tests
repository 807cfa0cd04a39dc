// Rounding generated regions, most of which have detail that's about as fine as the last place.
import random { Rng }
import ../geometry/direction { Places }
import ../geometry/samples { along, anywhere, at, star }
import ../globe { Direction, Region }
import ./helpers/promises { border_of, expect_rebuilds }
import ./helpers/rough_borders { edges_within }
import ./helpers/tiles { all_tiles, region_of, some_of, top_face }
import ./helpers/warps { Warp, warped_region }

// The plain version, which goes through text. The stretch takes a tie away from zero.
fn published(point: Direction, places: Places) -> Direction {
  numbers = [point.latitude(), point.longitude()].map(degrees => {
    (degrees + 1e-9.copysign(degrees)).to_fixed(places).to_float() else panic("it's a number")
  })

  at(numbers[0], numbers[1])
}

// One unit of the last place, in radians.
fn unit_of(places: Places) -> F64 { 0.1.powi(places).to_radians() }

// Returns the rounded region.
fn expect_publishable(given: Region, places: Places) -> Region {
  found = given.rounded(places)
  expect_rebuilds(found)

  // Right beside a pole, a point is too coarse to give back its longitude's last place.
  expect found.rounded(places).loops() == found.loops()
    or border_of([found]).any(((start, _)) => 89.997 < start.latitude().abs() < 90.0)

  plain = (given.loops() else [])
    .map(points => points.map(point => published(point, places)))
    .filter(points => Set.of(points).size >= 3)
  vertices = Set.of(plain.join([]))
  expect border_of([found]).all(((start, _)) => vertices.has(start))

  // Loops that need no mending get none. If they're inside out, the area is off by a sphere.
  built: Region? = Region.from_loops(plain) catch _ { none }
  if built is some(region) and (region.area() - given.area()).abs() < 6.0 {
    expect found.loops() == region.loops()
  }

  // The land and the sea still share all of their border.
  rest = given.complement().rounded(places)
  expect Set.of(border_of([rest])) == Set.of(border_of([found.complement()]))
  expect (rest.area() - found.complement().area()).abs() < 1e-12
  found
}

// Only points that are close to the border may change sides.
fn expect_in_place(given: Region, center: Direction, size: F64, places: Places, edit rng: Rng) {
  (found, edges) = (expect_publishable(given, places), border_of([given]))
  nearby = List.filled_by(
    100,
    _ => along(center.unit_vector() + anywhere(edit rng).unit_vector() * (1.5 * size)),
  )
  for point in nearby + [center, center.opposite()] {
    expect found.contains(point) == given.contains(point)
      or edges_within(2.0 * unit_of(places), point, edges) > 0
  }

  expect (found.area() - given.area()).abs() <= unit_of(places) * given.perimeter()
}

fn some_center(edit rng: Rng) -> Direction {
  [anywhere(edit rng), anywhere(edit rng), at(90.0, 0.0), at(-90.0, 0.0), at(0.0, 180.0)][rng.below(
    5
  )]
}

test "a jagged loop is rounded where it is" (seed: Int, places: Places) {
  var rng = random.new(seed)
  (center, size) = (some_center(edit rng), unit_of(places) * 2.0.powi(rng.between(-1, 5)))
  given = Region.from_loop(star(center, size, rng.between(4, 80), edit rng))
  expect_in_place(given, center, size, places, edit rng)
}

test "slivers between two jagged loops are rounded where they are" (seed: Int, places: Places) {
  var rng = random.new(seed)
  (center, size) = (some_center(edit rng), unit_of(places) * 2.0.powi(rng.between(0, 5)))
  stars = List.filled_by(2, _ => Region.from_loop(star(center, size, rng.between(4, 20), edit rng)))
  expect_in_place(stars[0].difference(stars[1]), center, size, places, edit rng)
}

test "small or needle-thin tiles are rounded where they are" (seed: Int, places: Places) {
  var rng = random.new(seed)
  sizes = List.filled_by(2, _ => unit_of(places) * 2.0.powi(rng.between(-2, 5)))
  warp = Warp { center: some_center(edit rng), width: sizes[0], height: sizes[1] }
  on_top = top_face(all_tiles(edit rng))
  given = warped_region(some_of(on_top, edit rng), warp, 0.0, edit rng)
  expect_in_place(given, warp.center, max(sizes[0], sizes[1]), places, edit rng)
}

test "large tiles stay, though their corners no longer touch mid-edge" (seed: Int, places: Places) {
  var rng = random.new(seed)
  tiles = all_tiles(edit rng)
  chosen = some_of(tiles, edit rng)
  found = expect_publishable(region_of(chosen, edit rng), places)
  expect tiles.all(tile => found.contains(tile.center()) == chosen.has(tile))
}

test "edges with all but opposite ends are refused just if they round to that" (
  seed: Int,
  places: Places,
) {
  var rng = random.new(seed)
  center = some_center(edit rng)
  for _ in 0..10 {
    points = List.filled_by(rng.between(3, 6), _ => {
      end = if rng.chance(0.5) { center } else { center.opposite() }
      along(end.unit_vector() + anywhere(edit rng).unit_vector() * (2.0 * unit_of(places)))
    })

    given = Region.from_loop(points) catch _ { continue }
    has_opposite_ends = border_of([given]).any(((start, end)) => {
      published(start, places).angle_to(published(end, places).opposite()) < 1e-9
    })

    if has_opposite_ends {
      expect given.rounded(places) fails :opposite_ends(_)
    } else {
      _ = expect_publishable(given, places)
    }
  }
}
