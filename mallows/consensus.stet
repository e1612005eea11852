// Looks for the order that has the fewest swapped pairs against some votes, which is known as
// their Kemeny consensus. Whatever the noise, that's the likeliest reference.
//
// The problem is NP-hard. So this improves a good guess one move at a time, and then splits it into
// groups that no majority wants to mix. If every group is small enough to solve exactly, the whole
// order is the best.

import ../contest { Outcome }
import ./agreement
import ./lineup { is_order }
import ./votes { Votes }

// Solving a group takes about 20 ms at this size, and twice as long for each extra item.
const largest_exact_group = 16

pub data Consensus { order: List<Size>, is_best: Bool }

pub fn find(votes: Votes) -> Consensus {
  claim is_order(result.order, votes.guess.order.size)
  claim if votes.guess.listed <= largest_exact_group { result.is_best }

  guess = votes.guess.order
  listed = votes.guess.listed
  var order = List.filled_by(listed, item => Size(item)), is_best = true
  while move_each_item(votes, edit order) {}
  for (start, end) in groups(votes, order) {
    invariant is_order(order, listed) and (is_best or listed > largest_exact_group)

    if end - start > largest_exact_group {
      is_best = false
    } else if end - start > 1 {
      solve_exactly(votes, edit order[start..end])
    }
  }

  Consensus { order: order.map(place => guess[place]) + guess[listed..], is_best }
}

// When each item has met only a few others, moving one at a time can miss even an order that agrees
// with every contest. But where the search does find a best order, its choice among equals stands.
pub fn find_for_contests(size: Size, outcomes: [Outcome]) -> Consensus {
  claim is_order(result.order, size)
  claim if size <= largest_exact_group { result.is_best }

  agreed = agreement.find(size, outcomes) else return find(Votes.of_contests(size, outcomes))
  if not agreed.is_only {
    found = find(Votes.of_contests(size, outcomes))
    if found.is_best { return found }
  }

  Consensus { order: agreed.order, is_best: true }
}

// Moves each item in turn to the place where it agrees most with the votes, and returns whether any
// moved. Every move removes a swapped pair, so repeating this comes to an end.
fn move_each_item(votes: Votes, edit order: List<Size>) -> Bool {
  claim if is_order(old order, (old order).size) { is_order(order, (old order).size) }

  var has_moved = false
  for item in 0..order.size {
    margins = votes.margins(item)
    from = order.find(item) else panic("the order has every item")
    _ = order.remove(from)

    // The costs are relative to putting the item first.
    var cost = 0, current_cost = 0, best_cost = 0, best_place = 0
    for at, rival in order {
      cost += margins[rival]
      if at + 1 == from { current_cost = cost }
      if cost < best_cost { (best_cost, best_place) = (cost, at + 1) }
    }

    is_better = best_cost < current_cost
    order.insert(if is_better { best_place } else { from }, item)
    has_moved = has_moved or is_better
  }

  has_moved
}

// Cuts the order wherever no item below the cut has a majority over one above it, and returns the
// ranges between the cuts. Some best order keeps these groups apart.
fn groups(votes: Votes, order: [Size]) -> List<(Int, Int)> {
  claim every range in result { 0 <= range.0 < range.1 <= order.size }

  var ranges = List<(Int, Int)>(), start = 0, last = 0
  for place, item in order {
    margins = votes.margins(item)
    last_winner = order.find_last_where(rival => margins[rival] < 0) else place
    last = max(last, max(place, last_winner))
    if last == place {
      ranges.push((start, place + 1))
      start = place + 1
    }
  }

  ranges
}

// The best way to order some of a group's members: who leads, and the sum of the margins.
data Plan { leader: Size, agreement: Int }

// Puts a small group in its best order.
fn solve_exactly(votes: Votes, edit group: [Size]) {
  require group.size <= largest_exact_group
  claim if (old group).all_distinct(item => item) { group.all_distinct(item => item) }
  claim every item in group { (old group).has(item) }

  members = copy group
  margins = members.map(member => {
    row = votes.margins(member)
    members.map(rival => row[rival])
  })

  for place, leader in best_order(margins) { group[place] = members[leader] }
}

// Returns the best order of a group's members, by finding that of each subset from the smaller
// ones.
fn best_order(margins: [List<Int>]) -> List<Size> {
  require margins.size <= largest_exact_group
  claim is_order(result, margins.size)

  // A subset has a bit for each member.
  var plans = List.filled(1 << margins.size, Plan { leader: 0, agreement: 0 })
  for subset in 1..plans.size {
    invariant every done in 1..subset {
      plans[done].leader < margins.size and is_in(done, plans[done].leader)
    }

    var best = Plan { leader: first_member(subset, margins.size), agreement: Int.min_value() }
    for leader, row in margins {
      invariant best.leader < margins.size and is_in(subset, best.leader)

      if ((subset >> leader) & 1) == 0 { continue }
      var agreement = plans[subset - (1 << leader)].agreement
      for rival, margin in row { agreement += margin * ((subset >> rival) & 1) }
      if agreement > best.agreement { best = Plan { leader, agreement } }
    }

    plans[subset] = best
  }

  var order = List<Size>(), left = plans.size - 1
  while left > 0 {
    invariant every member in 0..margins.size { order.has(member) != is_in(left, member) }

    leader = plans[left].leader
    proof removing_keeps_others(left, leader)
    order.push(leader)
    left -= 1 << leader
  }

  // It has every member and no repeats, so it's the right size.
  proof pigeonhole_in_range(order, member => member, 0, margins.size)
  proof pigeonhole(range_list(0, margins.size), member => member, order)
  order
}

fn first_member(subset: Int, size: Size) -> Size {
  require size <= largest_exact_group, 0 < subset < 1 << size
  claim result < size and is_in(subset, result)

  u64(subset).trailing_zeros()
}

spec fn is_in(subset: Int, member: Int) -> Bool {
  0 <= member < largest_exact_group and ((subset >> member) & 1) == 1
}

proof fn removing_keeps_others(subset: Int, member: Int) {
  require 0 <= subset < 1 << largest_exact_group, is_in(subset, member)
  claim subset >= 1 << member
  claim every other in 0..largest_exact_group {
    is_in(subset - (1 << member), other) == (other != member and is_in(subset, other))
  }
}
