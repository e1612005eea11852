// Converts between rankings and their swapped pairs. Here an item is its position in the reference
// order, and a ranking may stop early, which puts the rest of the items below it.
//
// Each place of a ranking *skips* the items that the reference prefers and that haven't been placed
// yet. Each of those makes one swapped pair. The list of skips is known as a Lehmer code.

import cost
import ./pool

// Returns the ranking that skips this many items at each place.
pub fn ranking_of(skips: [Size]) -> List<Size> {
  claim result.size == skips.size and result.all_distinct(item => item)
  claim every place, item in result { skipped(result[..place], item) == skips[place] }
  claim every item in result {
    any place, skip in skips { item <= place + skip }
  }

  // A short list near the top of a long order only needs a small pool.
  var reach = 0
  for place, skip in skips {
    invariant every at in 0..place { at + skips[at] < reach }
    invariant reach == 0 or any at in 0..place { reach == at + skips[at] + 1 }

    reach = max(reach, place + skip + 1)
  }

  var slots = pool.new(reach), ranking = List<Size>()
  for place, skip in skips {
    invariant slots.size == reach and ranking.size == place and holds(slots, ranking)
    invariant every at, item in ranking { skipped(ranking[..at], item) == skips[at] }

    item = pool.nth_free(slots, skip)
    pool.mark_taken(edit slots, item)
    ranking.push(item)
  }

  ranking
}

// Returns the number of pairs that the ranking and the reference put in opposite orders.
pub fn count(ranking: [Size]) -> Int {
  proved require ranking.all_distinct(item => item)
  claim result == swapped_pairs(ranking) and result >= 0

  // A short list is cheap, however far down the reference its items are.
  claim cost.steps() <= 2000 * (1 + ranking.size)

  // The pool only has slots for the items that are listed.
  listed = ranking.sorted()
  var slots = pool.new(listed.size), swaps = 0
  for place, item in ranking {
    invariant every at, slot in slots { slot.is_taken == ranking[..place].has(listed[at]) }
    invariant swaps == swapped_pairs(ranking[..place])  // Each place adds the items that it skips.

    position = listed.partition_point(other => other < item)
    proof skipped_by_slots(ranking[..place], listed, slots, position)
    swaps += item - pool.taken_before(slots, position)
    pool.mark_taken(edit slots, position)
  }

  swaps
}

// Like `count`, but only for the pairs within a sorted field, which has all of the ranking's items.
pub fn count_among(ranking: [Size], field: [Size]) -> Int {
  proved require ranking.all_distinct(item => item), field.is_sorted()
  proved require every item in ranking { field.has(item) }

  count(ranking.map(item => field.partition_point(other => other < item)))
}

// The number of items that the reference prefers to this one, and that aren't ranked above it.
pub spec fn skipped(above: [Size], item: Int) -> Int {
  range_list(0, item).count(better => not above.has(better))
}

pub spec fn swapped_pairs(ranking: [Size]) -> Int {
  last = ranking.last() else return 0
  above = ranking[..ranking.size - 1]
  swapped_pairs(above) + skipped(above, last)
}

// Whether the pool has given out just the items of this ranking.
spec fn holds(slots: [pool.Slot], ranking: [Size]) -> Bool {
  pool.is_valid(slots)
    and pool.taken(slots) == ranking.size
    and ranking.all_distinct(item => item)
    and (every item in ranking { item < slots.size })
    and every item, slot in slots { slot.is_taken == ranking.has(item) }
}

spec fn is_increasing(items: [Size]) -> Bool {
  every at, item in items {
    every earlier in items[..at] { earlier < item }
  }
}

// An item skips all the better ones, but for those whose slots are taken.
proof fn skipped_by_slots(above: [Size], listed: [Size], slots: [pool.Slot], position: Int) {
  require is_increasing(listed), 0 <= position < listed.size == slots.size
  require every item in above { listed.has(item) }
  require every at, slot in slots { slot.is_taken == above.has(listed[at]) }
  claim skipped(above, listed[position]) == listed[position] - pool.taken(slots[..position])
  decreases position

  from = if position == 0 { 0 } else { listed[position - 1] + 1 }
  prove every better in from..listed[position] { not above.has(better) }
  if position > 0 { skipped_by_slots(above, listed, slots, position - 1) }
  prove range_list(from, listed[position]).count(better => not above.has(better))
    == listed[position] - from
}
