// Matches ten million sherds whose joins are laid out to make the matcher slow.
import ../bench/shapes { Shape }
import ../reference/compare_pairing
import ./common/digs { full_size }

fn main() {
  for shape in Shape.all {
    // The shuffled band takes twice as long as any other.
    time_limit = compare_pairing.usual_time_limit * if shape is :shuffled_band { 2 } else { 1 }
    compare_pairing.Expected.new(full_size, shape.joins(full_size)).check(shape.name, time_limit)
  }
}
