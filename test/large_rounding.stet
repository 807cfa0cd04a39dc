// Rounds large regions, checks the answers, and prints the times. An argument sets the number of
// vertices.
import globe { Direction, Region }
import math { tau }
import random { Rng }
import ./helpers/script { check, requested_count }

// An island with winding inlets at every scale. Each shear slides rows of the map past each other,
// so the shore never crosses itself.
fn winding_coast(count: Size) -> Region {
  Region.from_loop(List.filled_by(count, i => {
    turn = tau * F64(i) / F64(count)
    var north = 10.0 * turn.sin(), east = 10.0 * turn.cos()
    for octave in reverse 0..8 {
      size = 0.5.powi(octave)
      north += 0.9 * size * (east / size).sin()
      east += 0.9 * size * (north / size).sin()
    }

    Direction.from_degrees(north + 50.0, east - 47.0)
  }))
}

// An island that's about 20 degrees across, with spikes of up to about `height` degrees.
fn spiky_coast(count: Size, height: F64, edit rng: Rng) -> Region {
  Region.from_loop(List.filled_by(count, i => {
    (turn, radius) = (tau * F64(i) / F64(count), (10.0 + height * rng.float()).to_radians())
    Direction.from_vector(1.0, radius * turn.cos(), 0.3 + radius * turn.sin())
  }))
}

// Triangles that each have a tenth of a degree to themselves.
fn skerries(count: Size, edit rng: Rng) -> Region {
  side = (count / 3).isqrt()
  Region.from_loops(List.filled_by(side * side, i => List.filled_by(3, corner => {
    turn = tau * (F64(corner) + 0.4 * rng.float()) / 3.0
    Direction.from_degrees(
      0.1 * F64(i / side) + 0.04 * turn.sin() + 0.03,
      0.1 * F64(i % side) + 0.04 * turn.cos() + 0.04,
    )
  })))
}

fn round_to_each_place(name: Str, region: Region) {
  for places in 0..=6 {
    started = Clock.monotonic()
    rounded = region.rounded(places)
    time = Clock.monotonic() - started
    vertices = (rounded.loops() else []).join([])
    Console.print("{name}, to {places} places: {vertices.size} vertices in {time}")

    for vertex in vertices {
      (north, east) = (vertex.latitude().round_to(places), vertex.longitude().round_to(places))
      check(vertex == Direction.from_degrees(north, east), "{name}: vertices")
    }

    slack = 0.1.powi(places).to_radians() * region.perimeter()
    check((rounded.area() - region.area()).abs() <= min(slack, region.area()), "{name}: area")
  }
}

fn main() {
  count = requested_count()
  var rng = random.new(1)
  round_to_each_place("winding coast", winding_coast(count))
  round_to_each_place("rough coast", spiky_coast(count, 0.05, edit rng))
  round_to_each_place("spiky coast", spiky_coast(count, 1.0, edit rng))
  round_to_each_place("skerries", skerries(count, edit rng))
}
