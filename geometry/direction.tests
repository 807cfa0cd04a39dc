import math { pi }
import random { Rng }
import ./samples { at }

type Hundredths = Int where -9000 <= it <= 9000

test "the axes are where a map puts them" {
  expect Direction.from_degrees(0.0, 0.0) == Direction.from_vector(1.0, 0.0, 0.0)
  expect Direction.from_degrees(0.0, 90.0) == Direction.from_vector(0.0, 7.0, 0.0)
  expect Direction.from_degrees(-90.0, 0.0) == Direction.from_vector(0.0, 0.0, -1e-320)
  expect Direction.from_degrees(0.0, -135.0) == Direction.from_vector(-1e308, -1e308, 0.0)
}

test "a pole is the same point at every longitude" (longitude: F64) {
  if not longitude.is_finite() { return }
  expect Direction.from_degrees(90.0, longitude) == Direction.from_vector(0.0, 0.0, 1.0)
  expect Direction.from_degrees(-90.0, longitude) == Direction.from_vector(0.0, 0.0, -1.0)
}

test "whole turns change nothing, and antipodes are exact" (north: Hundredths, east: i16) {
  latitude = F64(north) / 100.0
  point = Direction.from_degrees(latitude, F64(east) / 100.0)
  expect point == Direction.from_degrees(latitude, F64(Int(east) + 36_000) / 100.0)
  expect point.opposite() == Direction.from_degrees(-latitude, F64(Int(east) - 18_000) / 100.0)
}

// An angle with up to 40 binary places, so that adding a few turns to it is exact.
fn binary_degrees(limit: Int, edit rng: Rng) -> F64 {
  scale = 1 << rng.between(0, 40)
  F64(rng.between(-limit * scale, limit * scale)) / F64(scale)
}

test "rounding keeps the sphere's symmetries, however many digits an angle has" (seed: Int) {
  var rng = random.new(seed)
  for _ in 0..100 {
    (north, east) = (binary_degrees(90, edit rng), binary_degrees(360, edit rng))
    point = Direction.from_degrees(north, east)
    (x, y, z) = (point.x, point.y, point.z)

    expect Direction.from_degrees(north, east + 360.0 * F64(rng.between(-5, 5))) == point
    expect Direction.from_degrees(-north, east - 180.0) == point.opposite()
    expect Direction.from_degrees(north, east + 90.0) == Direction { x: -y, y: x, z }
    expect Direction.from_degrees(north, -east) == Direction { x, y: -y, z }
  }
}

test "rounding moves a point by less than 1e-12 radians" (north: i32, east: i32) {
  latitude = F64(north) / 2147483648.0 * 90.0
  longitude = F64(east) / 7000.0
  (phi, lambda) = (latitude.to_radians(), longitude.floor_mod(360.0).to_radians())
  wanted = vec3(phi.cos() * lambda.cos(), phi.cos() * lambda.sin(), phi.sin())

  point = Direction.from_degrees(latitude, longitude)
  expect (point.unit_vector() - wanted).length() < 1e-12
  expect Direction.from_degrees(point.latitude(), point.longitude()).angle_to(point) < 1e-12
}

test "numbers that name no direction are refused" {
  bad = each(F64.nan(), F64.infinity(), -F64.infinity())
  expect Direction.from_vector(bad, 1.0, 1.0) fails :not_finite
  expect Direction.from_vector(1.0, bad, 1.0) fails :not_finite
  expect Direction.from_vector(1.0, 1.0, bad) fails :not_finite
  expect Direction.from_degrees(bad, 0.0) fails :not_finite
  expect Direction.from_degrees(0.0, bad) fails :not_finite
  expect Direction.from_vector(0.0, -0.0, 0.0) fails :zero_vector
  expect Direction.from_degrees(each(90.001, -90.001), 0.0) fails :latitude_out_of_range
}

test "angles are accurate from the smallest to the largest" {
  degrees = each(0.0, 1e-8, 1.0, 90.0, 179.99999999, 180.0)
  angle = Direction.from_degrees(0.0, 0.0).angle_to(Direction.from_degrees(0.0, degrees))
  expect (angle - degrees / 180.0 * pi).abs() < 1e-12
}

test "a refusal says what's wrong" {
  expect "{DirectionError.not_finite}" == "a coordinate isn't a finite number"
  expect "{DirectionError.zero_vector}" == "the zero vector has no direction"
  expect "{DirectionError.latitude_out_of_range}" == "a latitude has to be from -90 to 90 degrees"
}

test "a direction prints as its latitude and longitude" {
  expect "{Direction.from_degrees(51.5, 359.875)}" == "(51.5, -0.125)"
}

// Reads a number as it would be printed, given how many units of its last place it has.
fn printed(units: Int, places: Places) -> F64 {
  "{units}e-{places}".to_float() else panic("it's a number")
}

test "degrees round to the nearest, and away from zero if they're about halfway" (
  seed: Int,
  places: Places,
) {
  var rng = random.new(seed)
  scale = 10.pow(places)
  (north, east) = (rng.below(80 * scale), rng.below(180 * scale))
  unit = printed(1, places)
  for (offset, carry) in [
    (-0.49 * unit, 0),
    (-1.2e-9, 0),
    (-0.8e-9, 1),
    (0.0, 1),
    (0.49 * unit, 1),
  ] {
    past = 0.5 * unit + offset
    for (up, over) in [(1, 1), (1, -1), (-1, 1), (-1, -1)] {
      point =
        at(F64(up) * (printed(north, places) + past), F64(over) * (printed(east, places) + past))
      expect point.rounded(places)
        == at(printed(up * (north + carry), places), printed(over * (east + carry), places))
    }
  }
}

test "rounding gives the date line and each pole one spelling" {
  expect at(70.04, 179.97).rounded(1) == at(69.96, -179.97).rounded(1)
  expect at(89.97, each(45.0, -170.0)).rounded(1) == Direction.north_pole()
  expect at(-89.5, 12.0).rounded(0) == Direction.north_pole().opposite()
  expect Direction.north_pole().rounded(each(0..=6)) == Direction.north_pole()
}

test "a rounded point stays, or all but stays if it's beside a pole" (seed: Int, places: Places) {
  var rng = random.new(seed)
  north = 90.0 - 180.0 * rng.float() * 10.0.powi(rng.between(-8, 0))
  point = at(north, 360.0 * rng.float()).rounded(places)
  expect point.rounded(places) == point
    or (point.latitude().abs() > 89.997 and point.rounded(places).angle_to(point) < 1e-12)
}
