// The positions that a ranking hasn't used yet. Each operation takes logarithmic time.
//
// A pool is a slice with a slot for each position. It's laid out as a search tree, whose root is
// the middle slot and whose subtrees are the slices on either side.

import cost

pub data Slot {
  is_taken: Bool = false,
  // How many slots of this one's left subtree are taken.
  taken_on_left: Size = 0,
}

pub fn new(size: Size) -> List<Slot> {
  claim result.size == size and is_valid(result)
  claim every slot in result { not slot.is_taken }

  slots = List.filled(size, Slot {})
  proof untouched_is_valid(slots)
  slots
}

// Returns the free position that has `skip` free ones before it.
pub fn nth_free(slots: [Slot], skip: Size) -> Size {
  proved require is_valid(slots), skip < slots.size - taken(slots)
  claim result < slots.size and not slots[result].is_taken
  claim result - taken(slots[..result]) == skip
  decreases slots.size

  middle = slots.size / 2
  free_on_left = middle - slots[middle].taken_on_left
  if skip < free_on_left { return nth_free(slots[..middle], skip) }
  free_so_far = free_on_left + Int(not slots[middle].is_taken)
  if skip < free_so_far { return middle }
  middle + 1 + nth_free(slots[middle + 1..], skip - free_so_far)
}

// Returns how many positions before this one are taken.
pub fn taken_before(slots: [Slot], position: Size) -> Size {
  proved require is_valid(slots), position < slots.size
  claim result == taken(slots[..position])
  claim cost.steps() <= levels(slots.size)
  decreases slots.size

  middle = slots.size / 2
  if position < middle { return taken_before(slots[..middle], position) }
  root = slots[middle]
  if position == middle { return root.taken_on_left }
  root.taken_on_left + Int(root.is_taken) + taken_before(slots[middle + 1..], position - middle - 1)
}

pub fn mark_taken(edit slots: [Slot], position: Size) {
  proved require is_valid(slots), position < slots.size, not slots[position].is_taken
  claim is_valid(slots)
  claim every at, slot in slots {
    slot.is_taken == (at == position or (old slots)[at].is_taken)
  }

  claim taken(slots) == taken(old slots) + 1
  claim cost.steps() <= levels(slots.size)
  decreases slots.size

  middle = slots.size / 2
  if position < middle {
    slots[middle].taken_on_left += 1
    mark_taken(edit slots[..middle], position)
  } else if position == middle {
    slots[middle].is_taken = true
  } else {
    mark_taken(edit slots[middle + 1..], position - middle - 1)
  }
}

pub spec fn taken(slots: [Slot]) -> Int { slots.count(slot => slot.is_taken) }

// The height of a pool's tree.
pub spec fn levels(size: Size) -> Int { 64 - u64(size).leading_zeros() }

pub spec fn is_valid(slots: [Slot]) -> Bool {
  if slots.size == 0 { return true }
  middle = slots.size / 2
  slots[middle].taken_on_left == taken(slots[..middle])
    and is_valid(slots[..middle])
    and is_valid(slots[middle + 1..])
}

proof fn untouched_is_valid(slots: [Slot]) {
  require every slot in slots { not slot.is_taken and slot.taken_on_left == 0 }
  claim is_valid(slots)
  decreases slots.size

  if slots.size > 0 {
    untouched_is_valid(slots[..slots.size / 2])
    untouched_is_valid(slots[slots.size / 2 + 1..])
  }
}
