// Finds what's around tangles, by trying points that are clear of both borders.
import ./boundary { Boundary }
import ./direction { Direction, nearest_to }
import ./legs { Tangle }
import ./tolerances { tolerance }

// In radians. On such a grid, any circle of radius 1e-10 has a point that's clear of its rim.
const probe_spacing = 1e-10

// No hairline between short edges reaches a point that's farther than this from both borders.
const probe_clearance = 2.0 * tolerance

// A grid reaches far enough to serve another center that's this close to its own.
const grid_slack = 2.0 * tolerance

// A leg that's no longer than this is just the step between two matching vertices.
const longest_step = 2.0 * tolerance

// Whether an area is inside the boundary that's walked along, and inside the other.
internal type Sides = (Bool, Bool)

// The points to probe around, in the order that they were walked past.
internal type Probes { centers: Set<Direction> }

internal fn Probes.new() -> Probes { Probes { centers: Set() } }

// A step is too short to be all that's beside any area, unless its border is crowded there.
internal fn Probes.add(edit self, tangle: Tangle) {
  if tangle.is_crowded or tangle.part.length() > longest_step {
    @centers.extend([tangle.part.start, tangle.part.end])
  }
}

internal fn Probes.sides_found(self, own: Boundary, other: Boundary) -> Set<Sides> {
  var found = Set<Sides>(), last_probed: Direction? = none
  for center in @centers {
    if last_probed is some(last) and last.angle_to(center) <= grid_slack { continue }
    found.extend(sides_around(center, own, other))
    last_probed = center
  }

  found
}

// An area that can hold a circle of radius 1e-10 can hold one whose center is within 2e-10 of one
// of its corners. So if all its legs are tangled, it's found around one of their ends.
fn sides_around(center: Direction, own: Boundary, other: Boundary) -> List<Sides> {
  up = center.unit_vector()
  east = up.unit_perpendicular() else return []
  var found = List<Sides>()
  for row in -2..=2 {
    for column in -2..=2 {
      offset = (east * F64(column) + up.cross(east) * F64(row)) * probe_spacing
      if nearest_to(up + offset) is some(point)
          and is_clear(point, own)
          and is_clear(point, other) {
        found.push((own.encloses(point), other.encloses(point)))
      }
    }
  }

  found
}

fn is_clear(point: Direction, boundary: Boundary) -> Bool {
  boundary.edges_around(point, point).all(edge => edge.distance_to(point) > probe_clearance)
}
