// Draws a ranking by running a race. Each item finishes after an exponentially distributed time,
// whose rate is its strength. The order of finishing is then just as if each place went to one of
// the remaining items, with a chance in proportion to its strength.

import ../uniform { Uniform }

// The logarithm of the time is `rounded + remainder`. Without the remainder, items with the same
// huge log strength would all tie.
data Finish { rounded: F64, remainder: F64, position: Size }

// Returns the positions of the first `count` items to finish. There's a number for each item.
pub fn first_to_finish(log_strengths: [F64], numbers: [Uniform], count: Size) -> List<Size> {
  proved require numbers.size == log_strengths.size
  claim result.size == min(count, numbers.size) and result.all_distinct(position => position)
  claim every position in result { position < numbers.size }

  finishes = List.filled_by(numbers.size, at => finish(at, log_strengths[at], numbers[at]))
  spec everyone = finishes

  var waiting = Heap.of(finishes, is_earlier), leaders = List<Finish>()
  while leaders.size < count and waiting.pop(is_earlier) is some(next) {
    invariant leaders.size <= count and is_permutation(leaders + waiting.items(), everyone)

    leaders.push(next)
  }

  proof reordering_keeps_items(leaders + waiting.items(), everyone, numbers.size)
  leaders.map(each => each.position)
}

fn finish(position: Size, log_strength: F64, number: Uniform) -> Finish {
  claim result.position == position

  // A time of exactly 0 would win however weak the item is.
  log_time = max(-(-number).log1p(), F64.smallest_normal()).ln()
  rounded = log_time - log_strength
  Finish { rounded, remainder: log_time - (rounded + log_strength), position }
}

// Ties go by position, so that a top-only draw agrees with a full one.
fn is_earlier(a: Finish, b: Finish) -> Bool {
  (a.rounded, a.remainder, a.position) < (b.rounded, b.remainder, b.position)
}

spec fn are_different_items(finishes: [Finish], size: Int) -> Bool {
  finishes.all_distinct(each => each.position) and every each in finishes { each.position < size }
}

proof fn reordering_keeps_items(after: [Finish], before: [Finish], size: Int) {
  require is_permutation(after, before), are_different_items(before, size)
  claim after.size == before.size and are_different_items(after, size)
}
