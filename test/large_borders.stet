// Compares and merges neighbors that share a long, nearly straight border. It checks the answers
// and the times. An argument sets the number of vertices.
import globe { Direction, Region }
import ./helpers/script { check, requested_count }
import ./helpers/zones { points }

fn timed(name: Str, limit: Duration, is_right: fn() -> Bool) {
  started = Clock.monotonic()
  check(is_right(), name)
  taken = Clock.monotonic() - started
  Console.print("{name}: {taken}")
  check(taken < limit, "{name}: too slow")
}

// The left neighbor is on the left of the border, and each is closed by two more corners.
fn compare(name: Str, border: [(F64, F64)], left: [(F64, F64)], right: [(F64, F64)]) -> Region {
  started = Clock.monotonic()
  a = Region.from_loop(points(border + left))
  b = Region.from_loop(points(border.reversed() + right))

  // A call takes 2 to 7 times as long as building the two, and over 60 times if it's quadratic.
  limit = (Clock.monotonic() - started) * 40
  timed("{name}, apart", limit, () => a.relation_to(b) == :apart)
  timed("{name}, equal", limit, () => b.relation_to(b) == :equal)

  var both = Region.empty()
  timed("{name}, merged", limit, () => {
    both = a.union(b)
    both.loops() is some([_]) and (both.area() - a.area() - b.area()).abs() <= 1e-10
  })

  both
}

fn main() {
  count = requested_count()

  // How many degrees along the border each vertex is, and how far a waving border is off course.
  steps =
    List.filled_by(count + 1, i => (20.0 * F64(i) / F64(count), 0.01 * (F64(i) / 100.0).sin()))

  (west, east) = ([(60.0, -52.0), (40.0, -52.0)], [(40.0, -32.0), (60.0, -32.0)])
  meridian = steps.map(((on, _)) => (40.0 + on, -42.0))
  check((compare("meridian", meridian, west, east).area() - 0.0777818371).abs() <= 1e-10, "area")
  _ = compare("waving", steps.map(((on, off)) => (40.0 + on, -42.0 + off)), west, east)

  (north, south) = ([(30.0, 20.0), (30.0, 0.0)], [(-10.0, 0.0), (-10.0, 20.0)])
  _ = compare("equator", steps.map(((on, _)) => (0.0, on)), north, south)
  _ = compare("slanted", steps.map(((on, _)) => (0.5 * on, on)), north, south)
}
