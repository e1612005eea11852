// Laws about draws and fits. A claim on a draw can't say what its `random` returned, so the first
// two make a real draw from a list of numbers, and return how many of them they used.
//
// `uses nothing` says that a draw can't read a clock or any randomness but those numbers.

import ./rankings { BadContest, Contest, Mallows, PlackettLuce, Problem }

spec fn are_valid(numbers: [F64]) -> Bool {
  every number in numbers { 0.0 <= number < 1.0 }
}

fn next(numbers: [F64], edit used: Size) -> F64 {
  used += 1
  numbers[used - 1]
}

// A Mallows draw takes one number for each place, and only fails if one is out of range. It's a
// full draw if there's no count.
pub fn draw_near_reference(model: Mallows<Int>, count: Size?, numbers: [F64]) -> Size fails Problem
    uses nothing {
  require numbers.size == min(count else model.reference().size, model.reference().size)
  claim succeeds == are_valid(numbers)
  claim if succeeds { result == numbers.size }
  claim never panics except ["deep recursion"]
  claim terminates

  var used = Size(0)
  _ = if count is some(places) {
    model.draw_top(places, () => next(numbers, edit used))
  } else {
    model.draw(() => next(numbers, edit used))
  }

  used
}

// A draw from strengths takes one number for each item, and only fails if one is out of range.
pub fn draw_by_strength(model: PlackettLuce<Int>, count: Size?, numbers: [F64]) -> Size
    fails Problem uses nothing {
  require numbers.size == model.items().size
  claim succeeds == are_valid(numbers)
  claim if succeeds { result == numbers.size }
  claim never panics
  claim terminates

  var used = Size(0)
  _ = if count is some(places) {
    model.draw_top(places, () => next(numbers, edit used))
  } else {
    model.draw(() => next(numbers, edit used))
  }

  used
}

// Replaying a contest under the noise that was fitted to it ranks its whole field, and nobody else.
pub fn replay_near_reference(reference: [Int], contest: Contest<Int>, number: F64) -> List<Int>
    fails Problem | BadContest {
  claim if succeeds {
    every item: Int { result.has(item) == contest.field.has(item) }
  }

  model = Mallows.fit_noise_to_contests(reference, [contest]).narrowed(contest.field)
  ranking = model.draw(() => number)
  proof pigeonhole(ranking, item => item, model.reference())
  ranking
}
