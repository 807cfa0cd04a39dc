// A point on the sphere, as a direction from its center.
//
// A direction is stored as the point where it leaves a large cube, rounded to whole numbers. So
// each direction has one spelling, and questions about sides can be answered exactly.
import vectors { Vec3, vec3 }

// Half the width of the cube. It's under 2^41, so that a product of three coordinates fits in an
// i128, and every number up to 16 divides it, so that vectors of small integers aren't rounded.
internal const cube_radius = 720_720 * 3_000_000

// Angles are rounded to this many steps in a degree, which is finer than the cube's grid. Whole
// turns can then be removed exactly, so 339.9 and -20.1 are the same longitude.
const steps_per_degree = 100_000_000_000
const quarter_turn = 90 * steps_per_degree

// The grid moves a point a little, so degrees that are this close to halfway count as halfway.
const halfway_tolerance = 1e-9

// How many decimal places a latitude and a longitude can be rounded to.
pub type Places = Int where 0 <= it <= 6

internal type Coordinate = Int where -cube_radius <= it <= cube_radius
internal type Vector = Vec3<F64>

// An angle of up to a turn in either direction.
type Steps = Int where -4 * quarter_turn <= it <= 4 * quarter_turn

pub type Direction {
  internal readonly x: Coordinate,
  internal readonly y: Coordinate,
  internal readonly z: Coordinate,
} where x.abs() == cube_radius or y.abs() == cube_radius or z.abs() == cube_radius

pub Direction is Equal

pub type DirectionError = not_finite | zero_vector | latitude_out_of_range

DirectionError is Shown {
  fn text(self) -> Text {
    match self {
      :not_finite => "a coordinate isn't a finite number"
      :zero_vector => "the zero vector has no direction"
      :latitude_out_of_range => "a latitude has to be from -90 to 90 degrees"
    }
  }
}

// Takes a vector of any length. The north pole is (0, 0, 1), and (1, 0, 0) is at longitude 0.
pub fn Direction.from_vector(x: F64, y: F64, z: F64) -> Direction fails DirectionError {
  if not (x.is_finite() and y.is_finite() and z.is_finite()) { fail :not_finite }
  nearest_to(vec3(x, y, z)) else fail :zero_vector
}

// Takes a latitude from -90 to 90, and any longitude, which grows to the east.
pub fn Direction.from_degrees(latitude: F64, longitude: F64) -> Direction fails DirectionError {
  if not (latitude.is_finite() and longitude.is_finite()) { fail :not_finite }
  if latitude.abs() > 90.0 { fail :latitude_out_of_range }

  north = to_steps(latitude)
  east = to_steps(longitude)
  vector = vec3(cosine(north) * cosine(east), cosine(north) * sine(east), sine(north))
  nearest_to(vector) else panic("a sine and a cosine can't both be zero")
}

pub fn Direction.north_pole() -> Direction { Direction { x: 0, y: 0, z: cube_radius } }

// Rounds a vector to the grid. Returns none if it's zero, or isn't finite.
internal fn nearest_to(vector: Vector) -> Direction? {
  largest = vector.max_abs_component()
  if largest == 0.0 or not vector.is_finite() { return none }

  proof {
    divides_to_fraction(vector.x, largest)
    divides_to_fraction(vector.y, largest)
    divides_to_fraction(vector.z, largest)
  }

  Direction {
    x: to_coordinate(vector.x / largest),
    y: to_coordinate(vector.y / largest),
    z: to_coordinate(vector.z / largest),
  }
}

// So the largest component lands exactly on the cube, and no other is beyond it.
proof fn divides_to_fraction(component: F64, largest: F64) {
  require largest.is_finite(), largest > 0.0, component.abs() <= largest
  claim -1.0 <= component / largest <= 1.0
  claim if component.abs() == largest { (component / largest).abs() == 1.0 }

  if component != 0.0 { divides_to_one(component) }
  prove if component.abs() == largest { identical(component.abs(), largest) }
}

proof fn divides_to_one(number: F64) {
  require number.is_finite(), number != 0.0
  claim (number / number.abs()).abs() == 1.0
}

fn to_coordinate(fraction: F64) -> Coordinate {
  require -1.0 <= fraction <= 1.0
  claim if fraction.abs() == 1.0 { result.abs() == cube_radius }

  (fraction * F64(cube_radius)).round().to_int(-cube_radius, cube_radius) else never
}

fn to_steps(degrees: F64) -> Steps {
  within_turn = degrees.abs().floor_mod(360.0).copysign(degrees)

  // Only the part past the nearest whole degree is rounded. It's found exactly, so two angles that
  // are whole degrees apart round the same way, even at a tie.
  whole = within_turn.round()
  steps = whole * F64(steps_per_degree) + ((within_turn - whole) * F64(steps_per_degree)).round()
  steps.to_int(-4 * quarter_turn, 4 * quarter_turn) else panic("the angle is finite")
}

// Folds the angle into the first quadrant, so that the sphere's symmetries hold exactly.
fn sine(steps: Int) -> F64 {
  within_half_turn = steps.floor_mod(2 * quarter_turn)
  folded = min(within_half_turn, 2 * quarter_turn - within_half_turn)
  size = (F64(folded) / F64(steps_per_degree)).to_radians().sin()
  if steps.floor_mod(4 * quarter_turn) < 2 * quarter_turn { size } else { -size }
}

fn cosine(steps: Steps) -> F64 { sine(quarter_turn - steps) }

// In degrees, from -90 to 90.
pub fn Direction.latitude(self) -> F64 { F64(@z).atan2(F64(@x).hypot(F64(@y))).to_degrees() }

// In degrees, from -180 to 180. It's 0 at the poles.
pub fn Direction.longitude(self) -> F64 { F64(@y).atan2(F64(@x)).to_degrees() }

internal fn Direction.rounded(self, places: Places) -> Direction {
  (north, east) = (round_degrees(@latitude(), places), round_degrees(@longitude(), places))
  Direction.from_degrees(north, east) catch _ { panic("no latitude rounds past a pole") }
}

// Halfway goes away from zero.
fn round_degrees(degrees: F64, places: Places) -> F64 {
  scale = 10.0.powi(places)
  (((degrees.abs() + halfway_tolerance) * scale).round() / scale).copysign(degrees)
}

pub fn Direction.unit_vector(self) -> Vec3<F64> { @on_cube() * (1.0 / @on_cube().length()) }

internal fn Direction.on_cube(self) -> Vector { vec3(F64(@x), F64(@y), F64(@z)) }

// Puts directions in an arbitrary order, for choices that mustn't depend on which came first.
internal fn Direction.sort_key(self) -> (Int, Int, Int) { (@x, @y, @z) }

pub fn Direction.opposite(self) -> Direction { Direction { x: -@x, y: -@y, z: -@z } }

// The distance along a great circle, in radians. The products are exact, so it's as accurate for
// close or nearly opposite points as for any others.
pub fn Direction.angle_to(self, other: Direction) -> F64 {
  dot = i128(@x) * other.x + i128(@y) * other.y + i128(@z) * other.z
  cross(self, other).to_vector().length().atan2(F64(dot))
}

Direction is Shown {
  fn text(self) -> Text { "({@latitude().round_to(9)}, {@longitude().round_to(9)})" }
}

internal type NormalCoordinate = i128 where -2 * radius_squared <= it <= 2 * radius_squared

const radius_squared: i128 = i128(cube_radius) * cube_radius

// The exact cross product of two directions. It points to the left of travel from the first to the
// second, and is zero if they're equal or opposite.
internal data Normal { x: NormalCoordinate, y: NormalCoordinate, z: NormalCoordinate }

internal fn cross(a: Direction, b: Direction) -> Normal {
  Normal {
    x: i128(a.y) * b.z - i128(a.z) * b.y,
    y: i128(a.z) * b.x - i128(a.x) * b.z,
    z: i128(a.x) * b.y - i128(a.y) * b.x,
  }
}

internal fn Normal.to_vector(self) -> Vector { vec3(F64(@x), F64(@y), F64(@z)) }

// The same as `cross`, scaled to a length of 1 unless it's zero. Its dot product with a unit vector
// is that point's distance to the left of the great circle's plane. It's `inline` for speed.
internal inline fn unit_normal(a: Direction, b: Direction) -> Vector {
  cross(a, b).to_vector().normalize_or_zero()
}
