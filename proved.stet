// Laws about draws. A claim on a draw can't say what its `random` returned, so each of these makes
// a real draw from a list of numbers, and returns how many of them it used.
//
// `uses nothing` says that a draw can't read a clock or any randomness but those numbers.

import ./rankings { Mallows, PlackettLuce, Problem }

spec fn are_valid(numbers: [F64]) -> Bool {
  every number in numbers { 0.0 <= number < 1.0 }
}

fn next(numbers: [F64], edit used: Size) -> F64 {
  used += 1
  numbers[used - 1]
}

// A Mallows draw takes one number for each place, and only fails if one is out of range. It's a
// full draw if there's no count.
pub fn draw_near_reference(model: Mallows<Int>, count: Size?, numbers: [F64]) -> Size fails Problem
    uses nothing {
  require numbers.size == min(count else model.reference().size, model.reference().size)
  claim succeeds == are_valid(numbers)
  claim if succeeds { result == numbers.size }
  claim never panics except ["deep recursion"]
  claim terminates

  var used = Size(0)
  _ = if count is some(places) {
    model.draw_top(places, () => next(numbers, edit used))
  } else {
    model.draw(() => next(numbers, edit used))
  }

  used
}

// A draw from strengths takes one number for each item, and only fails if one is out of range.
pub fn draw_by_strength(model: PlackettLuce<Int>, count: Size?, numbers: [F64]) -> Size
    fails Problem uses nothing {
  require numbers.size == model.items().size
  claim succeeds == are_valid(numbers)
  claim if succeeds { result == numbers.size }
  claim never panics
  claim terminates

  var used = Size(0)
  _ = if count is some(places) {
    model.draw_top(places, () => next(numbers, edit used))
  } else {
    model.draw(() => next(numbers, edit used))
  }

  used
}
