// The vessels, numbered in order of their lowest sherds, and end to end in one flat array.

must only panic explicitly

import ./ranking { Sherd }

// `numbers` has each sherd's vessel. `bounds` has where each vessel starts in `sherds`, and then
// where the last one ends.
pub type Vessels { pub readonly numbers: List<u32>, sherds: List<Sherd>, bounds: List<u32> }

Vessels is Equal

// `lowest` has, for each sherd, the lowest one in its vessel.
pub fn Vessels.new(lowest: [Sherd]) -> Vessels {
  (numbers, count) = number_in_order(lowest)
  bounds = find_bounds(numbers, count)
  sherds = lay_out(numbers, bounds)
  Vessels { numbers, sherds, bounds }
}

pub fn Vessels.count(self) -> Size { @bounds.size - 1 }

// Returns a vessel's sherds in rising order.
pub fn Vessels.sherds_of(self, vessel: Int) -> [Sherd] {
  require 0 <= vessel < @count()

  @sherds[@bounds[vessel]..@bounds[vessel + 1]]
}

// Returns each sherd's vessel, and how many vessels there are.
fn number_in_order(lowest: [Sherd]) -> (List<u32>, Size) {
  var numbers = List<u32>(), count: Size = 0
  numbers.reserve_exact(lowest.size)
  for sherd, first in lowest {
    if first == sherd {
      numbers.push(u32(count))
      count += 1
    } else {
      numbers.push(numbers[first])
    }
  }

  (numbers, count)
}

fn find_bounds(numbers: [u32], count: Size) -> List<u32> {
  var bounds = List<u32>.filled(count + 1, 0)
  for number in numbers { bounds[Int(number) + 1] += 1 }
  for vessel in 0..count { bounds[vessel + 1] += bounds[vessel] }
  bounds
}

fn lay_out(numbers: [u32], bounds: [u32]) -> List<Sherd> {
  var sherds = List<Sherd>.filled(numbers.size, 0), fronts = bounds.list()
  for sherd, number in numbers {
    sherds[fronts[number]] = u32(sherd)
    fronts[number] += 1
  }

  sherds
}
