// Finds groups that no outsider beat in some contests. Strengths have a single finite estimate of
// their ratios exactly when the only such group is everyone (Ford's condition).

import ../../contest { Contest, Outcome, is_valid, stands_for }
import ../../defeats { graph_of, is_link, losses }

// Flags the members of some unbeaten group short of everyone, if there is one. The outcomes are of
// the numbers below `size`.
pub fn any_unbeaten(size: Size, outcomes: [Outcome]) -> List<Bool>? {
  proved require size > 0, every outcome in outcomes { is_below(outcome, size) }
  claim if result is some(group) { splits(group, size) and is_unbeaten(group, outcomes) }
  claim if result is none {
    every group: Flags {
      not (splits(group.flags, size) and is_unbeaten(group.flags, outcomes))
    }
  }

  pairs = losses(outcomes)
  prove every group: Flags {
    if group.flags.size == size {
      is_unbeaten(group.flags, outcomes) == is_closed(group.flags, pairs)
    }
  } by {
    links_are_enough(group.flags, outcomes, pairs)
  }

  // Such a group either has item 0 and all who are above it by a chain of defeats, or else it lacks
  // item 0 and all who are below it.
  above = reached_from_first(size, pairs)
  if above.has(false) { return above }

  wins = pairs.map(((loser, winner)) => (winner, loser))
  not_below = reached_from_first(size, wins).map(is_reached => not is_reached)
  if not_below.has(true) { return not_below }

  prove every group: Flags {
    if group.flags.size == size and is_closed(group.flags, pairs) and not group.flags[0] {
      not group.flags.has(true)
    }
  } by {
    outsiders = Flags { flags: group.flags.map(flag => not flag) }
    prove is_closed(outsiders.flags, wins)
  }

  none
}

// Flags the items that the edges lead to from item 0.
fn reached_from_first(size: Size, edges: [(Int, Int)]) -> List<Bool> {
  proved require size > 0, every edge in edges { 0 <= edge.0 < size and 0 <= edge.1 < size }
  claim result.size == size and result[0] and is_closed(result, edges)
  claim every group: Flags {
    if group.flags.size == size and group.flags[0] and is_closed(group.flags, edges) {
      every item, is_reached in result { group.flags[item] or not is_reached }
    }
  }

  var targets = List.filled(size, List<Int>())
  for at, edge in edges {
    invariant every from, list in targets {
      every to: Int { list.has(to) == edges[..at].has((from, to)) }
    }

    targets[edge.0].push(edge.1)
  }

  var reached = List.filled(size, false), waiting: List<Int> = [0]
  while waiting.pop() is some(item) {
    invariant every next in waiting { 0 <= next < size }
    invariant every edge in edges {
      if reached[edge.0] { reached[edge.1] or waiting.has(edge.1) }
    }

    invariant every group: Flags {
      if group.flags.size == size and group.flags[0] and is_closed(group.flags, edges) {
        (every next in waiting { group.flags[next] })
          and every done, is_reached in reached { group.flags[done] or not is_reached }
      }
    }

    prove every edge in edges { edge.0 != item or targets[item].has(edge.1) }
    if not reached[item] { waiting.extend(targets[item]) }
    reached[item] = true
  }

  reached
}

// Splits the items as finely as possible, so that nobody beat anybody in another part. Each part is
// in order, and so are their first items.
pub fn parts(size: Size, outcomes: [Outcome]) -> List<List<Int>> {
  graph_of(size, losses(outcomes)).connected_components().to_lists()
}

// Flags the members of the smallest unbeaten group. Of equal ones, it has the lowest number.
pub fn smallest_unbeaten(size: Size, outcomes: [Outcome]) -> List<Bool> {
  // A group with no smaller one inside it has a chain of defeats from each member to each other.
  pairs = losses(outcomes)
  groups = graph_of(size, pairs).strongly_connected_components()
  var is_beaten = List.filled(groups.count, false)
  for (loser, winner) in pairs {
    if groups.labels[loser] != groups.labels[winner] { is_beaten[groups.labels[loser]] = true }
  }

  unbeaten = groups.labels.filter(group => not is_beaten[group])
  smallest = unbeaten.min_by(group => groups.members(group).size)
    else panic("defeats between the groups can't form a cycle")
  groups.labels.map(group => group == smallest)
}

// A proof's lists have no limit on their size, unlike a List in code.
pub spec data Flags { flags: List<Bool> }

pub spec fn is_in(group: [Bool], item: Int) -> Bool { 0 <= item < group.size and group[item] }

pub spec fn splits(group: [Bool], size: Int) -> Bool {
  group.size == size and group.has(true) and group.has(false)
}

pub spec fn is_below(outcome: Outcome, size: Int) -> Bool {
  (every item in outcome.ranking { item < size }) and every item in outcome.unlisted { item < size }
}

pub spec fn is_unbeaten(group: [Bool], outcomes: [Outcome]) -> Bool {
  every outcome in outcomes {
    every place, item in outcome.ranking {
      is_in(group, item) or has_none_after(group, outcome, place)
    }
  }
}

pub spec fn has_none_after(group: [Bool], outcome: Outcome, place: Int) -> Bool {
  (every later, item in outcome.ranking { later <= place or not is_in(group, item) })
    and every item in outcome.unlisted { not is_in(group, item) }
}

// Whether no edge leads out of the group.
spec fn is_closed(group: [Bool], edges: [(Int, Int)]) -> Bool {
  every edge in edges { is_in(group, edge.1) or not is_in(group, edge.0) }
}

proof fn links_are_enough(group: [Bool], outcomes: [Outcome], pairs: [(Int, Int)]) {
  require every pair: (Int, Int) {
    pairs.has(pair) == any outcome in outcomes { is_link(outcome, pair.0, pair.1) }
  }

  claim is_unbeaten(group, outcomes) == is_closed(group, pairs)

  if is_closed(group, pairs) {
    prove every outcome in outcomes {
      every place, item in outcome.ranking {
        if not is_in(group, item) { has_none_after(group, outcome, place) }
      }
    } by {
      outsider_only_beat_outsiders(group, outcome, place)
    }
  }
}

proof fn outsider_only_beat_outsiders(group: [Bool], outcome: Outcome, place: Int) {
  require 0 <= place < outcome.ranking.size, not is_in(group, outcome.ranking[place])
  require every loser: Int, winner: Int {
    if is_link(outcome, loser, winner) and is_in(group, loser) { is_in(group, winner) }
  }

  claim has_none_after(group, outcome, place)
  decreases outcome.ranking.size - place

  if place + 1 < outcome.ranking.size { outsider_only_beat_outsiders(group, outcome, place + 1) }
}

// Whether an outsider is only ever listed once all of the group's members in the field have been.
pub spec fn never_lost<Item: Key + Copy + Owned>(group: [Item], contests: [Contest<Item>]) -> Bool {
  every contest in contests {
    every place, item in contest.ranking {
      group.has(item) or every member in contest.field {
        not group.has(member) or contest.ranking[..place].has(member)
      }
    }
  }
}

// A group is unbeaten by number exactly if it is by name.
pub proof fn naming_keeps_unbeaten<Item: Key + Copy + Owned>(
  items: [Item],
  outcomes: [Outcome],
  flags: [Bool],
  contests: [Contest<Item>],
  group: [Item],
) {
  require flags.size == items.size, every at, item in items { flags[at] == group.has(item) }
  require outcomes.size == contests.size, every contest in contests { is_valid(contest, items) }
  require every index, outcome in outcomes { stands_for(outcome, contests[index], items) }
  claim is_unbeaten(flags, outcomes) == never_lost(group, contests)
}
