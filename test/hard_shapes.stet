// Matches ten million sherds whose joins are laid out to make the matcher slow.
import ../bench/shapes { Shape }
import ../reference/compare

const sherd_count = 10_000_000

fn main() {
  for shape in Shape.all {
    compare.Expected.new(sherd_count, shape.joins(sherd_count)).check(shape.name)
  }
}
