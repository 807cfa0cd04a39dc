// Saving a region by its loops, and building it again.
import random
import ../geometry/samples { box, lattice }
import ../globe { Region, sphere_area }
import ./helpers/tiles { all_tiles, region_of, some_of }

test "the whole sphere isn't saved as the empty region" {
  expect Region.whole_sphere().loops() is none
  expect Region.empty().complement().loops() is none
  expect Region.empty().loops() is some([])
  expect Region.whole_sphere().complement().loops() is some([])
}

test "a zone's complement is saved as one loop" {
  rest = Region.from_loop(box(40.0, -52.0, 60.0, -42.0)).complement()
  loops = rest.loops() else panic("it has a border")
  expect loops.size == 1 and Region.from_loops(loops).relation_to(rest) == :equal
}

test "any loops that a region gives rebuild that region" (seed: Int) {
  var rng = random.new(seed)
  drawn = region_of(some_of(all_tiles(edit rng), edit rng), edit rng)
  for region in [drawn, drawn.complement()] {
    loops = region.loops() else {
      expect region.area() == sphere_area
      continue
    }

    rebuilt = Region.from_loops(loops)
    expect rebuilt.relation_to(region) == :equal
    expect lattice(2).all(point => rebuilt.contains(point) == region.contains(point))
    expect rebuilt.loops() == loops
  }
}
