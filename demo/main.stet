// A program that uses the package. It draws some ocean zones on a map, and then describes them.
import globe { Direction, Region }

const earth_radius_km = 6371.0

data Zone { name: Text, region: Region }

// Takes pairs of a latitude and a longitude, with the inside on the left of travel.
fn zone(name: Str, corners: [(F64, F64)]) -> Zone {
  points = corners.map(((latitude, longitude)) => Direction.from_degrees(latitude, longitude))
  Zone { name, region: Region.from_loop(points) }
}

// Marks each place with the initial of the first zone that contains it.
fn print_map(zones: [Zone]) {
  for row in 0..18 {
    var line = ""
    for column in 0..72 {
      place = Direction.from_degrees(85.0 - 10.0 * F64(row), 5.0 * F64(column) - 177.5)
      found = zones.first_where(each_zone => each_zone.region.contains(place))
      line.add(if found is some(owner) { owner.name.first_bytes(1) } else { "." })
    }

    Console.print(line)
  }
}

fn describe(zone: Zone) {
  area = zone.region.area() * earth_radius_km * earth_radius_km / 1e6
  border = zone.region.perimeter() * earth_radius_km
  Console.print(
    "{zone.name}: {area.to_fixed(1)} million km2, with {border.to_fixed(0)} km of border"
  )
  if zone.region.bounding_cap() is some(cap) {
    center = "{cap.center.latitude().to_fixed(1)}, {cap.center.longitude().to_fixed(1)}"
    Console.print("  all within {cap.radius.to_degrees().to_fixed(1)} degrees of {center}")
  }
}

fn main() {
  hawaii = zone("Hawaii", [(12.0, -170.0), (12.0, -148.0), (30.0, -148.0), (30.0, -170.0)])
  arctic = zone("Arctic", [(62.0, 0.0), (62.0, 72.0), (62.0, 144.0), (62.0, -144.0), (62.0, -72.0)])
  pacific = zone("Pacific", [(-45.0, 165.0), (-45.0, -85.0), (35.0, -125.0), (35.0, 145.0)])
  bering = zone("Bering", [(48.0, 165.0), (48.0, -155.0), (75.0, -170.0)])
  elsewhere = Zone { name: "Not the Pacific", region: pacific.region.complement() }

  print_map([hawaii, bering, arctic, pacific])
  for each_zone in [arctic, pacific, elsewhere] { describe(each_zone) }
  for (a, b) in [(pacific, hawaii), (bering, arctic), (arctic, pacific), (arctic, elsewhere)] {
    Console.print("{a.name} to {b.name}: {a.region.relation_to(b.region)}")
  }

  _ = zone("Half", [(0.0, 0.0), (90.0, 0.0), (-90.0, 0.0)]) catch e {
    return Console.print("Refused: {e}")
  }
}
