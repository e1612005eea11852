// Draws a ranking by running a race. Each item finishes after an exponentially distributed time,
// whose rate is its strength. The order of finishing is then just as if each place went to one of
// the remaining items, with a chance in proportion to its strength.
//
// Items with a strength of 0 would never finish, so they race as equals for the places that are
// left.

import ../uniform { Uniform }

pub const log_of_zero = -F64.infinity()

// The logarithm of the time is `rounded + remainder`. Without the remainder, items with the same
// huge log strength would all tie.
data Finish { rounded: F64, remainder: F64, position: Size }

// Returns the positions of the first `count` items to finish. There's a number for each item.
pub fn first_to_finish(log_strengths: [F64], numbers: [Uniform], count: Size) -> List<Size> {
  proved require numbers.size == log_strengths.size
  claim result.size == min(count, numbers.size) and result.all_distinct(position => position)
  claim every position in result { position < numbers.size }
  claim has_zeros_last(log_strengths, result)

  var positives = List<Finish>(), zeros = List<Finish>()
  positives.reserve(numbers.size)
  for at, log in log_strengths {
    invariant positives.size + zeros.size == at
    invariant every each in positives {
      each.position < at and log_strengths[each.position] != log_of_zero
    }

    invariant every each in zeros {
      each.position < at and log_strengths[each.position] == log_of_zero
    }

    invariant every position in 0..at {
      log_strengths[position] == log_of_zero or has_item(positives, position)
    }

    if log == log_of_zero {
      zeros.push(finish(at, 0.0, numbers[at]))
    } else {
      positives.push(finish(at, log, numbers[at]))
    }
  }

  leaders = earliest(positives, count)
  stragglers = earliest(zeros, count - leaders.size)
  leaders + stragglers
}

// Returns the positions of the first `count` of these.
fn earliest(take finishes: List<Finish>, count: Size) -> List<Size> {
  proved require are_different_items(finishes)
  claim result.size == min(count, old finishes.size) and result.all_distinct(position => position)
  claim every position in result { has_item(old finishes, position) }
  claim if count >= old finishes.size {
    every each in old finishes { result.has(each.position) }
  }

  spec everyone = finishes

  var waiting = Heap.of(finishes, is_earlier), leaders = List<Finish>()
  while leaders.size < count and waiting.pop(is_earlier) is some(next) {
    invariant leaders.size <= count and is_permutation(leaders + waiting.items(), everyone)

    leaders.push(next)
  }

  leaders.map(each => each.position)
}

fn finish(position: Size, log_strength: F64, number: Uniform) -> Finish {
  claim result.position == position

  // A time of exactly 0 would win however weak the item is.
  log_time = max(-(-number).log1p(), F64.smallest_normal()).ln()
  rounded = log_time - log_strength
  Finish { rounded, remainder: log_time - (rounded + log_strength), position }
}

// Ties go by position, so that a top-only draw agrees with a full one.
fn is_earlier(a: Finish, b: Finish) -> Bool {
  (a.rounded, a.remainder, a.position) < (b.rounded, b.remainder, b.position)
}

// Whether each listed item with a strength of 0 comes after all of those that have more.
pub spec fn has_zeros_last(log_strengths: [F64], ranking: [Size]) -> Bool {
  every place, position in ranking {
    if log_strengths.get(position) == -F64.infinity() {
      leaves_only_zeros(log_strengths, ranking[..place])
    }
  }
}

pub spec fn leaves_only_zeros(log_strengths: [F64], ranking: [Size]) -> Bool {
  every position, log in log_strengths { log == -F64.infinity() or ranking.has(position) }
}

spec fn has_item(finishes: [Finish], position: Int) -> Bool {
  any each in finishes { each.position == position }
}

spec fn are_different_items(finishes: [Finish]) -> Bool {
  finishes.all_distinct(each => each.position)
}
