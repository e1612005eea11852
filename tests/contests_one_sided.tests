// Strengths from results so one-sided that some players are only held in place at huge odds.

import random
import rankings { Contest, PlackettLuce, Problem }
import ./games { game, games, ladder }
import ./helpers { fitted_to_contests, numbers_below }
import ./likeliest { groups_are_balanced }

fn rising_or_falling(size: Size) -> List<Int> {
  each(numbers_below(size), numbers_below(size).reversed())
}

fn expect_chance(model: PlackettLuce<Int>, winner: Int, loser: Int, expected: F64) {
  chance = model.narrowed([winner, loser]).probability([winner])
  expect chance.is_near(expected, 1e-5 * expected)
}

// The last of a ladder with no upsets beats a newcomer, who beats another.
fn two_below_a_ladder(size: Size, wins: Size) -> List<Contest<Int>> {
  ladder(size, wins, 0, :winner_only) + games([(size - 1, size), (size, size + 1)], :winner_only)
}

test "two newcomers below a ladder with no upsets are smoothed" {
  (size, wins, rival, expected) = each((20, 100, 11, 0.150496), (30, 50, 20, 0.538514))
  contests = two_below_a_ladder(size, wins)
  model = PlackettLuce.fit_smoothed_to_contests(rising_or_falling(size + 2), contests, 0.5)
  expect_chance(model, size, rival, expected)
}

test "one newcomer below a ladder with no upsets is smoothed" {
  contests = ladder(15, 200, 0, :winner_only) + [game(14, 15, :winner_only)]
  model = PlackettLuce.fit_smoothed_to_contests(rising_or_falling(16), contests, 1.0)
  expect_chance(model, 15, 8, 0.168738)
}

test "two newcomers below a steeper ladder are smoothed to their likeliest level" {
  (size, expected) = each((20, 0.699182), (30, 1.05239e-10))
  contests = two_below_a_ladder(size, 500)
  model = PlackettLuce.fit_smoothed_to_contests(rising_or_falling(size + 2), contests, 0.5)
  expect_chance(model, size, 11, expected)
}

test "two newcomers who lost to the top and beat the bottom are level with the middle" {
  size = each(61, 201)
  contests = ladder(size, 9, 1, :winner_only)
    + games([(size, size + 1), (size + 1, size), (0, size), (size + 1, size - 1)], :winner_only)
  model = fitted_to_contests(rising_or_falling(size + 2), contests)
  for newcomer in [size, size + 1] { expect_chance(model, newcomer, size / 2, 0.5) }
}

test "a newcomer who beat the top and lost to the bottom is level with the middle" {
  size = each(61, 201)
  contests = ladder(size, 9, 1, :winner_only) + games([(size, 0), (size - 1, size)], :winner_only)
  expect_chance(fitted_to_contests(rising_or_falling(size + 1), contests), size, size / 2, 0.5)
}

// The newcomers' games with the ladder are at odds of about 9^(size / 2) to 1, or 1e100 at a size
// of 210.
test "past odds of 1e100 to 1, a group is either placed or refused" {
  size = each(209, 241, 271, 1001)
  contests = ladder(size, 9, 1, :winner_only)
    + games([(size, size + 1), (size + 1, size), (0, size), (size + 1, size - 1)], :winner_only)
  items = rising_or_falling(size + 2)
  if size < 250 {
    expect_chance(fitted_to_contests(items, contests), size, size / 2, 0.5)
  } else {
    expect PlackettLuce.fit_to_contests(items, contests) fails Problem(problem)
      and "{problem}".starts_with("a group couldn't be placed")
  }
}

// The extra wins of the 64 newcomers just cancel their one loss to the ladder.
test "past those odds, smoothing leaves a group where they're that long, and the rest is right" {
  newcomers = numbers_below(64).map(at => 200 + at)
  contests = ladder(200, 100, 0, :winner_only)
    + [game(199, 200, :winner_only)]
    + List.filled(2, Contest { field: newcomers, ranking: [200] })
  model = PlackettLuce.fit_smoothed_to_contests(rising_or_falling(264), contests, 1.0 / 64.0)
  expect model.narrowed([199, 200]).probability([199]) < 1e-100
  expect newcomers.all(newcomer => model.probability([newcomer]) < 1e-100)

  expect_chance(model, 199, 198, (1.0 + 1.0 / 64.0) / 100.0)
  expect_chance(model, 201, 200, 1.0 / 66.0)
}

data League { size: Size, group_size: Size, contests: List<Contest<Int>> }

// Draws a steep ladder, and groups of newcomers who each have a result or two against those before
// them.
fn random_league(edit rng: random.Rng, can_be_unbeaten: Bool) -> League {
  rungs = rng.between(2, 60)
  group_size = rng.between(1, 4)
  losses = if can_be_unbeaten { rng.below(2) } else { 1 }
  var size = rungs, contests = ladder(rungs, [3, 9, 200][rng.below(3)], losses, :winner_only)
  for _ in 0..rng.between(1, 6) {
    first = size
    size += group_size
    for member in first + 1..size {
      contests += List.filled(rng.between(1, 9), game(member - 1, member, :winner_only))
      if not can_be_unbeaten or rng.below(2) == 0 {
        contests.push(game(member, member - 1, :winner_only))
      }
    }

    // The ends of the ladder and the latest newcomer give the longest odds.
    rivals = List.filled_by(3, _ => [0, rungs - 1, first - 1, rng.below(first)][rng.below(4)])
    var results = games([(rivals[0], first), (size - 1, rivals[1])], :winner_only)
    if can_be_unbeaten { results = rng.sample(results, rng.between(1, 2)) }
    for edit result in results {
      if rng.below(3) == 0 { _ = result.field.push_unique(rivals[2]) }
      if rng.below(3) == 0 { result.ranking.push_unique(result.field[1]) }
    }

    contests += results
  }

  League { size, group_size, contests }
}

test "every group is at its likeliest level, however long the odds that hold it" (seed: Int) {
  var rng = random.new(seed)
  League { size, contests, .. } = random_league(edit rng, can_be_unbeaten: false)
  model = fitted_to_contests(rng.sample(numbers_below(size), size), contests)
  expect groups_are_balanced(model, contests)
}

// The hardest case is extra wins that just cancel a group's loss, so that nothing else pulls on it.
test "smoothing puts every group at its likeliest level too" (seed: Int) {
  var rng = random.new(seed)
  League { size, group_size, contests } = random_league(edit rng, can_be_unbeaten: true)
  items = rng.sample(numbers_below(size), size)
  for extra_wins in [1.0 / F64(group_size), [1e-9, 0.1, 0.5, 3.0][rng.below(4)]] {
    model = PlackettLuce.fit_smoothed_to_contests(items, contests, extra_wins)
    expect groups_are_balanced(model, contests, extra_wins)
  }
}
