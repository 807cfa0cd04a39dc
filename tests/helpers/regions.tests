// Builds regions from degrees, and reads back what they are.
import ../../geometry/samples { at, box }
import ../../globe { Direction, Region, sphere_area }

// Each pair is a latitude and a longitude.
pub fn points(corners: [(F64, F64)]) -> List<Direction> {
  corners.map(((north, east)) => at(north, east))
}

pub fn region(corners: [(F64, F64)]) -> Region { Region.from_loop(points(corners)) }

pub fn zone(south: F64, west: F64, north: F64, east: F64) -> Region {
  Region.from_loop(box(south, west, north, east))
}

// The zone that most examples start from.
pub fn zone_a() -> Region { zone(40.0, -52.0, 60.0, -42.0) }

// This fails the test if it's given the whole sphere, so that can't pass for the empty region.
pub fn loops_of(bounded: Region) -> List<List<Direction>> {
  bounded.loops() else panic("it isn't the whole sphere")
}

pub fn is_empty(found: Region) -> Bool {
  found.loops() is some([]) and found.bounding_cap() is none and found.area() == 0.0
}

pub fn is_whole(found: Region) -> Bool { found.loops() is none and found.area() == sphere_area }

// The examples give areas and perimeters to ten places.
pub fn has_area(found: Region, area: F64) -> Bool { (found.area() - area).abs() <= 1e-10 }

pub fn has_perimeter(found: Region, perimeter: F64) -> Bool {
  (found.perimeter() - perimeter).abs() <= 1e-10
}
