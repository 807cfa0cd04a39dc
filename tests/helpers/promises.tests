// What's promised of any intersection, union or difference, told from the public calls alone.
import ../../geometry/samples { beside }
import ../../globe { Direction, Region, sphere_area }
import ./regions { is_empty }
import ./rough_borders { edges_of, edges_within }

pub fn border_of(regions: [Region]) -> List<(Direction, Direction)> {
  regions.flat_map(region => edges_of(region.loops() else []))
}

// Points that are just clear of each edge, which is where a result would first go wrong.
pub fn probes_around(regions: [Region]) -> List<Direction> {
  var points = List<Direction>()
  for (start, end) in Set.of(border_of(regions)) {
    for fraction in [0.0, 0.3, 0.5, 0.9] {
      for offset in [-1.01e-9, 1.01e-9] {
        points.push(beside(start, end, fraction * start.angle_to(end), offset))
      }
    }
  }

  points
}

pub fn expect_rebuilds(region: Region) {
  loops = region.loops() else {
    expect region.area() == sphere_area
    return
  }

  rebuilt = Region.from_loops(loops)
  expect rebuilt.relation_to(region) == :equal and rebuilt.loops() == loops
}

// These hold however fine the detail is, and however long the edges are.
pub fn expect_sound(a: Region, b: Region) {
  (both, either, rest) = (a.intersection(b), a.union(b), a.difference(b))
  edges = border_of([a, b])
  for point in probes_around([a, b, both, either, rest]) {
    (in_a, in_b) = (a.contains(point), b.contains(point))
    is_right = both.contains(point) == (in_a and in_b)
      and either.contains(point) == (in_a or in_b)
      and rest.contains(point) == (in_a and not in_b)
    expect is_right or edges_within(1e-9, point, edges) > 0
  }

  slack = 1e-14 + 1e-9 * (a.perimeter() + b.perimeter())
  expect (both.area() + rest.area() - a.area()).abs() <= slack
  expect (both.area() + either.area() - a.area() - b.area()).abs() <= slack
  for found in [both, either, rest] { expect_rebuilds(found) }
}

// The results agree with `relation_to`. That may give way at fine detail, and beside very long
// edges.
pub fn expect_results_relate(a: Region, b: Region) {
  (both, either, rest) = (a.intersection(b), a.union(b), a.difference(b))
  relation = a.relation_to(b)
  if relation == :apart { expect is_empty(both) and rest.relation_to(a) == :equal }
  if relation is :within | :equal {
    expect is_empty(rest) and both.relation_to(a) == :equal and either.relation_to(b) == :equal
  }

  for input in [a, b] {
    expect is_empty(both) or both.relation_to(input) is :within | :equal
    expect is_empty(input) or input.relation_to(either) is :within | :equal
  }

  expect rest.relation_to(b) == :apart or (is_empty(rest) and is_empty(b))
  expect b.intersection(a).relation_to(both) == :equal and b.union(a).relation_to(either) == :equal
  for found in [both, either, rest] { expect_no_stray_vertex(found, a, b) }
}

// Also asks that the two parts of `a` merge back into it. Nothing promises that where a vertex
// misses the other border by just over the tolerance, since it may be on that border once it's
// bent.
pub fn expect_results_relate_and_merge_back(a: Region, b: Region) {
  expect_results_relate(a, b)
  expect a.difference(b).union(a.intersection(b)).relation_to(a) == :equal
}

// Each vertex is an input's, or is on both borders, or else is on an edge of over 90 degrees.
fn expect_no_stray_vertex(found: Region, a: Region, b: Region) {
  (first, second) = (border_of([a]), border_of([b]))
  vertices = Set.of((first + second).map(((start, _)) => start))
  long_edges = (first + second).filter(((start, end)) => start.angle_to(end).to_degrees() > 90.0)
  for (vertex, _) in border_of([found]) {
    expect vertices.has(vertex)
      or (edges_within(1e-12, vertex, first) > 0 and edges_within(1e-12, vertex, second) > 0)
      or edges_within(1e-12, vertex, long_edges) > 0
  }
}
