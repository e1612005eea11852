// Compares the reference that `Mallows.fit` calls likeliest with the best of all orders.

import random
import rankings { Mallows }
import ./helpers {
  Sketch, all_rankings, numbers_below, plain_swapped_pairs, rankings_from, rotations, total_swaps,
}

// The fewest swapped pairs that any order of the numbers below `size` has against the rankings.
// Trying every order would take too long, so this finds the fewest within each subset, by trying
// each of its members in last place.
fn fewest_swaps(size: Size, rankings: [List<Int>]) -> Int {
  objections = numbers_below(size).map(last => numbers_below(size).map(other => {
    rankings.sum(ranking => plain_swapped_pairs([other, last], ranking))
  }))

  var fewest = List.filled(1 << size, 0)
  for subset in 1..fewest.size {
    fewest[subset] = Int.max_value()
    for last, row in objections {
      if ((subset >> last) & 1) == 0 { continue }
      var swaps = fewest[subset - (1 << last)]
      for other, count in row {
        if ((subset >> other) & 1) == 1 { swaps += count }
      }

      fewest[subset] = min(fewest[subset], swaps)
    }
  }

  fewest[fewest.size - 1]
}

test "going by subsets agrees with trying every order" (first: Sketch, rest: [Sketch; 4]) {
  rankings = rankings_from(5, first, rest)
  expect fewest_swaps(5, rankings)
    == all_rankings(5, 5).map(order => total_swaps(order, rankings)).min()
}

fn expect_best_order(items: [Int], rankings: [List<Int>], fewest: Int) {
  :likeliest(model) = Mallows.fit(items, rankings) else panic("no tangle has more than 16 items")
  expect model.reference().sorted() == items.sorted()
  expect total_swaps(model.reference(), rankings) == fewest
}

test "full and top-only rankings that partly agree get the best order" (seed: Int, voters: u8) {
  var rng = random.new(seed)
  truth = Mallows.new(rng.sample(numbers_below(9), 9), 0.7)
  rankings =
    List.filled_by(1 + Int(voters) % 7, _ => truth.draw_top(rng.between(1, 12), () => rng.float()))
  expect_best_order(numbers_below(9), rankings, fewest_swaps(9, rankings))
}

// For each size, a seed whose rankings can't be split into groups, and where moving one item at a
// time stops short of the best order. Most seeds don't need the exact search.
const hard_seeds: List<(Size, Int)> = [
  (5, 473),
  (6, 479),
  (7, 202),
  (8, 104),
  (9, 39),
  (10, 3),
  (11, 12),
  (12, 0),
  (13, 11),
  (14, 16),
  (15, 20),
  (16, 13),
]

fn tangle(size: Size, seed: Int) -> List<List<Int>> {
  var rng = random.new(seed)
  List.filled_by(5, _ => rng.sample(numbers_below(size), size))
}

test "a tangle of each size up to 16 gets the best order" {
  (size, seed) = each(hard_seeds)
  rankings = tangle(size, seed)
  fewest = fewest_swaps(size, rankings)
  expect_best_order(numbers_below(size), rankings, fewest)

  // Items that are never listed don't count toward the 16.
  expect_best_order(numbers_below(40).reversed(), rankings, fewest)
}

test "a long order that splits into small tangles gets the best order of each" {
  var rankings = List.filled(5, List<Int>()), fewest = 0
  for (size, seed) in hard_seeds[..7] {
    part = tangle(size, seed)
    fewest += fewest_swaps(size, part)
    for voter, ranking in part {
      start = rankings[voter].size
      rankings[voter] += ranking.map(item => start + item)
    }
  }

  expect_best_order(numbers_below(rankings[0].size), rankings, fewest)
}

test "one large tangle makes the fit approximate, wherever it comes" {
  (before, after) = each((0, 3), (3, 0), (3, 3))
  rankings = rotations(17).map(ranking => {
    List.filled_by(before, at => 17 + at) + ranking + List.filled_by(after, at => 17 + before + at)
  })

  expect Mallows.fit(numbers_below(17 + before + after), rankings) is :approximate(_)
}

test "ties don't make a tangle" {
  rankings = [numbers_below(30), numbers_below(30).reversed()]
  expect_best_order(numbers_below(30), rankings, 30 * 29 / 2)
}
