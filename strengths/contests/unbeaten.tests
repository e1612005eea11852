import random
import ../../catalog { Catalog }
import ../../contest { Contest, outcomes_of }
import ../../tests/helpers { numbers_below, random_contests }

fn beat(contests: [Contest<Int>], winners: [Int], losers: [Int]) -> Bool {
  contests.any(contest => winners.any(winner => losers.any(loser => {
    contest.ranking.find(winner) is some(place)
      and contest.field.has(loser)
      and not contest.ranking[..place].has(loser)
  })))
}

test "it finds what trying every group finds" (seed: Int) {
  var rng = random.new(seed)
  for size in 1..7 {
    items = numbers_below(size)
    count = rng.between(1, 4 * size)
    contests = random_contests(edit rng, size, count, 4)
    outcomes = outcomes_of(Catalog.new(items), contests)
    groups = List.filled_by((1 << size) - 1, index => {
      items.filter(item => (((index + 1) >> item) & 1) == 1)
    })

    unbeaten = groups.filter(group => not beat(contests, without(items, group), group))
    flags = smallest_unbeaten(size, outcomes)
    expect items.filter(item => flags[item]) == unbeaten.min_by(group => (group.size, group[0]))
    expect (any_unbeaten(size, outcomes) is none) == (unbeaten == [items])

    apart = unbeaten.filter(group => not beat(contests, group, without(items, group)))
    finest = apart.filter(group => apart.count(other => without(other, group).is_empty()) == 1)
    expect parts(size, outcomes) == finest.sorted()
  }
}

fn without(items: [Int], group: [Int]) -> List<Int> { items.filter(item => not group.has(item)) }
