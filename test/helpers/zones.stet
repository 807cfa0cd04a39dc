// Zones that several scripts build. A script can't import the helpers in tests/.
import globe { Direction, Region }

// Each pair is a latitude and a longitude.
pub fn points(corners: [(F64, F64)]) -> List<Direction> {
  corners.map(((north, east)) => Direction.from_degrees(north, east))
}

// A triangle, and a neighbor that has `count` of its vertices along one of the triangle's edges.
pub fn neighbors_along_one_edge(count: Size) -> (Region, Region) {
  triangle = points([(40.0, -42.0), (60.0, -42.0), (50.0, -52.0)])
  side = List.filled_by(count, i => (55.0 - 10.0 * F64(i) / F64(count), -42.0))
  (Region.from_loop(triangle), Region.from_loop(points(side + [(50.0, -32.0)])))
}
