// Saving a region by its loops, and building it again.
import random
import ../geometry/samples { lattice }
import ../globe { Direction, Region }
import ./tiles { all_tiles, region_of, some_of }

test "the whole sphere isn't saved as the empty region" {
  saved: List<List<Direction>>? = Region.whole_sphere().loops()
  expect saved is none
}

test "any loops that a region gives rebuild that region" (seed: Int) {
  var rng = random.new(seed)
  drawn = region_of(some_of(all_tiles(edit rng), edit rng), edit rng)
  for region in [drawn, drawn.complement()] {
    loops = region.loops()
    rebuilt = Region.from_loops(loops)
    expect rebuilt.relation_to(region) == :equal
    expect lattice(2).all(point => rebuilt.contains(point) == region.contains(point))
    expect rebuilt.loops() == loops
  }
}
