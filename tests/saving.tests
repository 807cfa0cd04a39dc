// Saving a region by its loops, and building it again.
import ../globe { Direction, Region }

test "the whole sphere isn't saved as the empty region" {
  saved: List<List<Direction>>? = Region.whole_sphere().loops()
  expect saved is none
}
