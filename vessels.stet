// The vessels, numbered in order of their lowest sherds, and end to end in one flat array.

must only panic explicitly

import ./ranking { Sherd, nobody }

// `numbers` has each sherd's vessel. `bounds` has where each vessel starts in `sherds`, and then
// where the last one ends. The `where` repeats part of a claim, for a caller's guards: see "What a
// caller's proofs need" in README.md.
pub type Vessels { pub readonly numbers: List<u32>, sherds: List<Sherd>, bounds: List<u32> }
  where numbers.all(number => number < bounds.size - 1)
  claim are_numbers(@numbers, @bounds.size - 1) and are_bounds(@bounds, @numbers)
  claim are_laid_out(@sherds, @bounds, @numbers)

Vessels is Equal

// Whether these use all the numbers below `count`, and no others.
spec fn are_numbers(numbers: [u32], count: Int) -> Bool {
  0 <= count <= numbers.size <= nobody
    and (every number in numbers { number < count })
    and every vessel in 0..count {
      any number in numbers { number == vessel }
    }
}

spec fn are_bounds(bounds: [u32], numbers: [u32]) -> Bool {
  every vessel, bound in bounds { bound == numbers.count(number => number < vessel) }
}

spec fn are_laid_out(sherds: [Sherd], bounds: [u32], numbers: [u32]) -> Bool {
  numbers.size <= nobody and every vessel in 0..bounds.size - 1 {
    bounds[vessel] <= bounds[vessel + 1] <= sherds.size
      and sherds[bounds[vessel]..bounds[vessel + 1]] == members(numbers, vessel, numbers.size)
  }
}

// A vessel's sherds, among those below `done`.
spec fn members(numbers: [u32], vessel: Int, done: Int) -> [Sherd] {
  require 0 <= done <= numbers.size <= nobody
  claim result.size == numbers[..done].count(number => number == vessel)
  claim every sherd: Sherd {
    result.has(sherd) == (sherd < done and numbers[sherd] == vessel)
  }

  claim are_rising(result)

  if done == 0 { return [] }
  earlier = members(numbers, vessel, done - 1)
  if numbers[done - 1] == vessel { earlier + [u32(done - 1)] } else { earlier }
}

pub spec fn are_rising(sherds: [Sherd]) -> Bool {
  every j in 0..sherds.size {
    every i in 0..j { sherds[i] < sherds[j] }
  }
}

spec fn are_lowest(lowest: [Sherd]) -> Bool {
  lowest.size <= nobody
    and every sherd, first in lowest { first <= sherd and lowest[first] == first }
}

// Whether the sherds' numbers compare just as the lowest sherds of their vessels do.
spec fn follow(numbers: [u32], lowest: [Sherd]) -> Bool {
  numbers.size <= lowest.size and every x in 0..numbers.size {
    every y in 0..numbers.size { (numbers[x] < numbers[y]) == (lowest[x] < lowest[y]) }
  }
}

// `lowest` has, for each sherd, the lowest one in its vessel.
pub fn Vessels.new(lowest: [Sherd]) -> Vessels {
  proved require are_lowest(lowest)
  claim result.numbers.size == lowest.size
  claim follow(result.numbers, lowest)

  (numbers, count) = number_in_order(lowest)
  bounds = find_bounds(numbers, count)
  sherds = lay_out(numbers, bounds)
  Vessels { numbers, sherds, bounds }
}

pub fn Vessels.count(self) -> Size { @bounds.size - 1 }

// Returns a vessel's sherds in rising order.
pub fn Vessels.sherds_of(self, vessel: Int) -> [Sherd] {
  require 0 <= vessel < @count()
  claim result.size == @numbers.count(number => number == vessel) and result.size > 0
  claim every sherd: Sherd {
    result.has(sherd) == (sherd < @numbers.size and @numbers[sherd] == vessel)
  }

  claim are_rising(result)

  @sherds[@bounds[vessel]..@bounds[vessel + 1]]
}

// Returns each sherd's vessel, and how many vessels there are.
fn number_in_order(lowest: [Sherd]) -> (List<u32>, Size) {
  proved require are_lowest(lowest)
  claim result.0.size == lowest.size
  claim are_numbers(result.0, result.1) and follow(result.0, lowest)

  var numbers = List<u32>(), count: Size = 0
  numbers.reserve_exact(lowest.size)
  for sherd, first in lowest {
    if first == sherd {
      numbers.push(u32(count))
      count += 1
    } else {
      numbers.push(numbers[first])
    }
  }

  (numbers, count)
}

fn find_bounds(numbers: [u32], count: Size) -> List<u32> {
  proved require are_numbers(numbers, count)
  claim result.size == count + 1
  claim are_bounds(result, numbers)

  var bounds = List<u32>.filled(count + 1, 0)
  for number in numbers { bounds[Int(number) + 1] += 1 }

  for vessel in 0..count {
    invariant every k in 0..=vessel { bounds[k] == numbers.count(number => number < k) }
    invariant every k in vessel + 1..=count {
      bounds[k] == numbers.count(number => number == k - 1)
    }

    bounds[vessel + 1] += bounds[vessel]
  }

  bounds
}

fn lay_out(numbers: [u32], bounds: [u32]) -> List<Sherd> {
  proved require are_numbers(numbers, bounds.size - 1), are_bounds(bounds, numbers)
  claim are_laid_out(result, bounds, numbers)

  proof each_vessel_has_room(numbers, bounds)
  var sherds = List<Sherd>.filled(numbers.size, 0), fronts = bounds.list()
  for sherd, number in numbers {
    invariant every vessel in 0..bounds.size - 1 {
      bounds[vessel] <= fronts[vessel] <= bounds[vessel + 1]
        and sherds[bounds[vessel]..fronts[vessel]] == members(numbers, vessel, sherd)
    }

    prove fronts[number] < bounds[number + 1]
    sherds[fronts[number]] = u32(sherd)
    fronts[number] += 1
  }

  sherds
}

proof fn each_vessel_has_room(numbers: [u32], bounds: [u32]) {
  require are_bounds(bounds, numbers)

  claim every vessel in 0..bounds.size - 1 {
    bounds[vessel + 1] == bounds[vessel] + numbers.count(number => number == vessel)
  }

  claim every j in 0..bounds.size {
    bounds[j] <= numbers.size and every i in 0..j { bounds[i] <= bounds[j] }
  }
}
