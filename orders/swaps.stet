// Converts between rankings and their swapped pairs. Here an item is its position in the reference
// order, and a ranking may stop early, which puts the rest of the items below it.
//
// Each place of a ranking *skips* the items that the reference prefers and that haven't been placed
// yet. Each of those makes one swapped pair. The list of skips is known as a Lehmer code.

import cost
import ./pool

// Returns the ranking that skips this many items at each place.
pub fn ranking_of(skips: [Size]) -> List<Size> {
  claim result.size == skips.size and result.all_distinct(item => item)
  claim every place, item in result { skipped(result[..place], item) == skips[place] }
  claim every item in result {
    any place, skip in skips { item <= place + skip }
  }

  // A short list near the top of a long order only needs a small pool.
  var reach = 0
  for place, skip in skips {
    invariant every at in 0..place { at + skips[at] < reach }
    invariant reach == 0 or any at in 0..place { reach == at + skips[at] + 1 }

    reach = max(reach, place + skip + 1)
  }

  var slots = pool.new(reach), ranking = List<Size>()
  for place, skip in skips {
    invariant slots.size == reach and ranking.size == place and holds(slots, ranking)
    invariant every at, item in ranking { skipped(ranking[..at], item) == skips[at] }

    item = pool.nth_free(slots, skip)
    pool.mark_taken(edit slots, item)
    ranking.push(item)
  }

  ranking
}

// Returns the number of pairs that the ranking and the reference put in opposite orders.
pub fn count(ranking: [Size]) -> Int {
  proved require ranking.all_distinct(item => item)
  claim result == swapped_pairs(ranking) and result >= 0

  // A short list is cheap, however far down the reference its items are.
  claim cost.steps() <= 2000 * (1 + ranking.size)

  last = ranking.max() else return 0
  var slots = pool.new(last + 1), swaps = 0
  for place, item in ranking {
    invariant slots.size == last + 1 and holds(slots, ranking[..place])
    invariant swaps == swapped_pairs(ranking[..place])

    swaps += item - pool.taken_before(slots, item)
    pool.mark_taken(edit slots, item)
  }

  swaps
}

// The number of items that the reference prefers to this one, and that aren't ranked above it.
pub spec fn skipped(above: [Size], item: Int) -> Int {
  range_list(0, item).count(better => not above.has(better))
}

pub spec fn swapped_pairs(ranking: [Size]) -> Int {
  last = ranking.last() else return 0
  above = ranking[..ranking.size - 1]
  swapped_pairs(above) + skipped(above, last)
}

// Whether the pool has given out just the items of this ranking.
spec fn holds(slots: [pool.Slot], ranking: [Size]) -> Bool {
  pool.is_valid(slots)
    and pool.taken(slots) == ranking.size
    and ranking.all_distinct(item => item)
    and (every item in ranking { item < slots.size })
    and every item, slot in slots { slot.is_taken == ranking.has(item) }
}
