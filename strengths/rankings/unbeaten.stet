// Finds items that never lost to any item outside their group. Making all of them stronger always
// makes the rankings likelier, so strengths have a finite estimate only if the smallest such group
// is everyone (Ford's condition).

import cost

// Returns the smallest unbeaten group. The rankings are of the numbers below `size`.
pub fn smallest_group(size: Size, rankings: [List<Size>]) -> List<Size> {
  proved require are_rankings(size, rankings)
  claim result.all_distinct(item => item) and every item in result { item < size }
  claim every ranking in rankings { is_unbeaten_in(ranking, result) }
  claim every ranking in rankings { ranking.size == 0 or result.has(ranking[0]) }
  claim is_within_every_unbeaten(result, rankings)

  // The work is in proportion to the input, however slowly the group grows.
  claim cost.steps() <= 20 * (1 + size + rankings.sum(ranking => 1 + ranking.size))

  // An unbeaten group of n items fills the first n places of every ranking, so it has any item that
  // ever came that high. Adding those items makes it larger, which may call for more.
  best = best_places(size, rankings)
  counts = counts_above(best)
  var depth = 1
  loop {
    invariant every other: Group {
      if is_unbeaten(other.members, rankings) {
        every ranking in rankings { fills(other.members, ranking, depth) }
      }
    }

    decreases size + 1 - depth

    spec group = items_above(best, depth)

    // Every unbeaten group fills the first `depth` places, so it has all of these items.
    prove is_within_every_unbeaten(group, rankings) by {
      prove every item in group { item < size and is_above(best[item], depth) }
    }

    if counts[depth] <= depth {
      prove every ranking in rankings { is_unbeaten_in(ranking, group) } by {
        leaders_are_unbeaten(ranking, group, depth)
      }

      return items_above(best, depth)
    }

    prove every other: Group {
      if is_unbeaten(other.members, rankings) {
        every ranking in rankings { fills(other.members, ranking, group.size) }
      }
    } by {
      prove every ranking in rankings { fills(other.members, ranking, group.size) } by {
        members_come_first(ranking, other.members, group)
      }
    }

    depth = counts[depth]
  }
}

// Returns the size of each unbeaten group of listed items, smallest first. Each group has the ones
// before it, and fills that many places of every ranking.
pub fn group_sizes(size: Size, rankings: [List<Size>]) -> List<Size> {
  proved require are_rankings(size, rankings)

  counts = counts_above(best_places(size, rankings))
  List.filled_by(size, at => Size(at + 1)).filter(depth => counts[depth] == depth)
}

// Returns each item's best place, or none if it's never listed.
fn best_places(size: Size, rankings: [List<Size>]) -> List<Size?> {
  proved require are_rankings(size, rankings)
  claim result.size == size and is_real(result, rankings)
  claim every ranking in rankings { covers(result, ranking) }
  claim cost.steps() <= 4 * (1 + size + rankings.sum(ranking => 1 + ranking.size))

  var best = List<Size?>.filled(size, none)
  for ranking in rankings {
    for place, item in ranking { best[item] = min(place, best[item] else place) }
  }

  best
}

// For each depth up to one past the last place, returns how many items ever came above it.
fn counts_above(best: [Size?]) -> List<Size> {
  claim result.size == best.size + 2
  claim every depth, count in result { count == best.count(place => is_above(place, depth)) }
  claim cost.steps() <= 4 * (2 + best.size)

  var counts = List.filled(best.size + 2, Size(0))
  for item, best_place in best {
    invariant every depth, count in counts {
      count == best[..item].count(place => place == depth - 1)
    }

    if best_place is some(place) { counts[place + 1] += 1 }
  }

  for depth in 1..counts.size { counts[depth] += counts[depth - 1] }
  counts
}

spec fn is_above(best_place: Size?, depth: Int) -> Bool {
  best_place is some(place) and place < depth
}

fn items_above(best: [Size?], depth: Size) -> List<Size> {
  claim result.all_distinct(item => item) and result.size <= best.size
  claim result.size == best.count(place => is_above(place, depth))
  claim every item in result { item < best.size }
  claim every item, best_place in best {
    result.has(item) == (best_place is some(place) and place < depth)
  }

  claim cost.steps() <= 4 * (1 + best.size)

  var items = List<Size>()
  for item, best_place in best {
    if best_place is some(place) and place < depth { items.push(item) }
  }

  items
}

pub spec fn are_rankings(size: Int, rankings: [List<Size>]) -> Bool {
  every ranking in rankings {
    ranking.all_distinct(item => item) and every item in ranking { item < size }
  }
}

// Whether an outsider is only ever listed once the whole group has been.
pub spec fn is_unbeaten_in<Item: Exact>(ranking: [Item], group: [Item]) -> Bool {
  every place, item in ranking {
    group.has(item) or every member in group { ranking[..place].has(member) }
  }
}

// Whether the group has someone in it, and never lost to an outsider.
pub spec fn is_unbeaten<Item: Exact>(group: [Item], rankings: [List<Item>]) -> Bool {
  group.size > 0 and every ranking in rankings { is_unbeaten_in(ranking, group) }
}

// A proof's lists have no limit on their size, unlike a List in code.
spec data Group { members: List<Size> }

pub spec fn is_within_every_unbeaten(group: [Size], rankings: [List<Size>]) -> Bool {
  every other: Group {
    if is_unbeaten(other.members, rankings) {
      every item in group { other.members.has(item) }
    }
  }
}

// Whether the group's members have the ranking's first `depth` places.
spec fn fills(group: [Size], ranking: [Size], depth: Int) -> Bool {
  every place, item in ranking { place >= depth or group.has(item) }
}

// Whether each item really came in its best place.
spec fn is_real(best: [Size?], rankings: [List<Size>]) -> Bool {
  every item, best_place in best {
    if best_place is some(place) {
      any ranking in rankings { place < ranking.size and ranking[place] == item }
    }
  }
}

// Whether no item of the ranking is above its best place.
spec fn covers(best: [Size?], ranking: [Size]) -> Bool {
  every place, item in ranking {
    item < best.size and best[item] is some(top) and top <= place
  }
}

proof fn leaders_are_unbeaten(ranking: [Size], group: [Size], depth: Int) {
  require ranking.all_distinct(item => item), group.size <= depth
  require fills(group, ranking, depth)
  claim is_unbeaten_in(ranking, group)

  if ranking.size > depth { pigeonhole(ranking[..depth], item => item, group) }
}

// An unbeaten group fills at least as many places as it has known members.
proof fn members_come_first(ranking: [Size], group: [Size], known: [Size]) {
  require is_unbeaten_in(ranking, group)
  require known.all_distinct(item => item), every item in known { group.has(item) }
  claim fills(group, ranking, known.size)

  prove every place, item in ranking {
    if not group.has(item) { place >= known.size }
  } by {
    pigeonhole(known, member => member, ranking[..place])
  }
}

// A group that's unbeaten by number is unbeaten by name.
pub proof fn naming_keeps_unbeaten<Item: Exact>(
  names: [Item],
  ranking: [Size],
  group: [Size],
  named_ranking: [Item],
  named_group: [Item],
) {
  require is_unbeaten_in(ranking, group)
  require named_ranking.size == ranking.size, named_group.size == group.size
  require every at, item in ranking { item < names.size and named_ranking[at] == names[item] }
  require every at, item in group { item < names.size and named_group[at] == names[item] }
  claim is_unbeaten_in(named_ranking, named_group)
}

// The numbers of a group's members.
spec fn numbers_of<Item: Exact>(group: [Item], names: [Item]) -> [Int] {
  claim result.size <= names.size
  claim every at in result { 0 <= at < names.size }
  claim every at, name in names { result.has(at) == group.has(name) }

  range_list(0, names.size).filter(at => group.has(names[at]))
}

// A group that's within every unbeaten one by number is within any that's unbeaten by name.
pub proof fn naming_keeps_smallest<Item: Exact>(
  names: [Item],
  rankings: [List<Size>],
  group: [Size],
  named_rankings: [List<Item>],
  named_other: [Item],
) {
  require is_within_every_unbeaten(group, rankings), every item in group { item < names.size }
  require is_unbeaten(named_other, named_rankings), every name in named_other { names.has(name) }
  require names.size <= 1 << 48,
    names.all_distinct(name => name),
    rankings.size == named_rankings.size
  require every index, ranking in rankings {
    ranking.size == named_rankings[index].size
      and every at, item in ranking { names.get(item) == named_rankings[index][at] }
  }

  claim every item in group { named_other.has(names[item]) }

  other = Group { members: numbers_of(named_other, names) }
  prove is_unbeaten(other.members, rankings)
}
