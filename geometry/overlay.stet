// Lays one boundary over another, to find which combinations of their sides have any area.
import ./boundary { Boundary }
import ./direction { Direction }
import ./spoke { coincide, comes_before }

pub type Overlay { found: [Bool; 4] }

// Whether some area is inside or outside each of the boundaries, as given.
pub fn Overlay.has(self, in_first: Bool, in_second: Bool) -> Bool {
  @found[slot(in_first, in_second)]
}

fn Overlay.add(edit self, in_first: Bool, in_second: Bool) {
  @found[slot(in_first, in_second)] = true
}

fn slot(in_first: Bool, in_second: Bool) -> Size { 2 * Int(in_first) + Int(in_second) }

// Along a loop, the combinations on its two sides can only change where it meets the other
// boundary. So it's enough to look around those points, and around one point of each loop.
pub fn Overlay.of(first: Boundary, second: Boundary) -> Overlay {
  // All four combinations meet at a crossing.
  var hubs = touching_points(first, second) else return Overlay { found: [true; 4] }
  hubs.extend(first.outline.loop_starts())
  hubs.extend(second.outline.loop_starts())

  var overlay = Overlay { found: [false; 4] }
  if hubs.is_empty() { overlay.add(false, false) }
  for hub in hubs { overlay.look_around(hub, first, second) }
  overlay
}

// Returns the vertices of either boundary that are on the other, or none if two edges cross.
fn touching_points(first: Boundary, second: Boundary) -> Set<Direction>? {
  is_first_shorter = first.outline.edges.size <= second.outline.edges.size
  shorter = if is_first_shorter { first } else { second }
  longer = if is_first_shorter { second } else { first }

  var points = Set<Direction>()
  for edge in shorter.outline.edges {
    for position in longer.tree.edges_near(edge.start, edge.end) {
      other = longer.outline.edges[position]
      if edge.crosses(other) { return none }
      if other.passes_through(edge.start) { points.add(edge.start) }
      if edge.passes_through(other.start) { points.add(other.start) }
    }
  }

  points
}

// Walks once around the hub, starting from where it's nudged to, and adds each sector on the way.
fn Overlay.look_around(edit self, hub: Direction, first: Boundary, second: Boundary) {
  var spokes = first.spokes_at(hub).map(spoke => (spoke, true))
  spokes.append(second.spokes_at(hub).map(spoke => (spoke, false)))
  spokes.sort_with(((a, _), (b, _)) => comes_before(hub, a, b))

  var in_first = first.encloses(hub), in_second = second.encloses(hub)
  for i, (spoke, is_of_first) in spokes {
    // There's no sector between the spokes of a shared border.
    if i == 0 or not coincide(hub, spokes[i - 1].0, spoke) { @add(in_first, in_second) }
    if is_of_first { in_first = not in_first } else { in_second = not in_second }
  }
}
