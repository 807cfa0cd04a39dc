// Regions of tiles, whose corners don't fit the grid.
import random { Rng }
import ../../geometry/samples { along, anywhere }
import ../../globe { Direction, Region }
import ./tiles { Tile, loops_around }

// Turns the sphere so that the north pole is at `center`, and squeezes it toward that point by two
// amounts. Great circles stay great circles, but their points no longer fit the grid.
pub data Warp { center: Direction, width: F64, height: F64 }

pub fn Warp.apply(self, x: F64, y: F64, z: F64) -> Direction {
  up = @center.unit_vector()
  east = up.unit_perpendicular() else panic("it's a unit vector")
  along(east * (x * @width) + up.cross(east) * (y * @height) + up * z)
}

pub fn Warp.of(self, point: Direction) -> Direction {
  vector = point.unit_vector()
  @apply(vector.x, vector.y, vector.z)
}

fn moved(point: Direction, distance: F64, edit rng: Rng) -> Direction {
  along(point.unit_vector() + anywhere(edit rng).unit_vector() * distance)
}

// Each vertex is also moved by up to `error`, the same way each time that the border visits it.
pub fn warped_region(tiles: [Tile], warp: Warp, error: F64, edit rng: Rng) -> Region {
  if tiles.size == 96 { return Region.whole_sphere() }
  loops = loops_around(tiles, edit rng, keeps_junctions: true)
  var places = Map<Direction, Direction>()
  warped = loops.map(points => {
    points.map(point => places.get_or_insert(point, moved(warp.of(point), error, edit rng)))
  })

  Region.from_loops(warped) catch e { panic("refused: {e}") }
}
