// A region's loops, and which points are on their left.
import ./direction { Direction }
import ./edge { Route }
import ./outline { Outline }
import ./spoke { Spoke, comes_before }

// A point that's known to be inside or outside, once it's nudged.
pub data Reference { point: Direction, is_inside: Bool }

pub type Boundary { pub readonly outline: Outline }

pub fn Boundary.of(take outline: Outline) -> Boundary { Boundary { outline } }

// With no loops, nothing is inside.
pub fn Boundary.encloses(self, point: Direction) -> Bool {
  not @outline.edges.is_empty() and @is_inside_from(@reference_at(0), point)
}

// Each edge on the way from the reference to the point swaps inside and outside.
pub fn Boundary.is_inside_from(self, reference: Reference, point: Direction) -> Bool {
  route = Route { from: reference.point, to: point }
  crossings = @outline.edges.count(edge => route.crossing(edge) != 0)
  reference.is_inside == (crossings % 2 == 0)
}

// Classifies an edge's start, given only that the edge has the inside on its left.
pub fn Boundary.reference_at(self, edge: Size) -> Reference {
  point = @outline.edges[edge].start
  spokes_before = @spokes_at(point).find_where(spoke => spoke.edge == edge)
    else panic("an edge passes through its own start")

  // Going counterclockwise from the nudged point, we cross those spokes and then the edge itself,
  // and end up inside.
  Reference { point, is_inside: spokes_before % 2 == 1 }
}

// Returns the spokes in order. There are none unless the point is exactly on the boundary.
pub fn Boundary.spokes_at(self, hub: Direction) -> List<Spoke> {
  var spokes = List<Spoke>()
  for position, edge in @outline.edges {
    if not edge.passes_through(hub) { continue }
    if edge.start != hub {
      spokes.push(Spoke { toward: edge.start, edge: position, is_leaving: false })
    }

    if edge.end != hub {
      spokes.push(Spoke { toward: edge.end, edge: position, is_leaving: true })
    }
  }

  spokes.sort_with((a, b) => comes_before(hub, a, b))
  spokes
}
