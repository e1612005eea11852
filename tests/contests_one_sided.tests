// Strengths from results so one-sided that some players are only held in place at huge odds.

import rankings { Contest, PlackettLuce }
import ./helpers { game, numbers_below, steep_ladder }

fn rising_or_falling(size: Size) -> List<Int> {
  each(numbers_below(size), numbers_below(size).reversed())
}

fn expect_chance(model: PlackettLuce<Int>, winner: Int, loser: Int, expected: F64) {
  chance = model.narrowed([winner, loser]).probability([winner])
  expect chance.is_near(expected, 1e-5 * expected)
}

// The last of a ladder with no upsets beats a newcomer, who beats another.
fn two_below_a_ladder(size: Size, wins: Size) -> List<Contest<Int>> {
  steep_ladder(size, wins, 0) + [game(size - 1, size), game(size, size + 1)]
}

test "two newcomers below a ladder with no upsets are smoothed" {
  (size, wins, rival, expected) = each((20, 100, 11, 0.150496), (30, 50, 20, 0.538514))
  games = two_below_a_ladder(size, wins)
  model = PlackettLuce.fit_smoothed_to_contests(rising_or_falling(size + 2), games, 0.5)
  expect_chance(model, size, rival, expected)
}

test "one newcomer below a ladder with no upsets is smoothed" {
  games = steep_ladder(15, 200, 0) + [game(14, 15)]
  model = PlackettLuce.fit_smoothed_to_contests(rising_or_falling(16), games, 1.0)
  expect_chance(model, 15, 8, 0.168738)
}

test "two newcomers below a steeper ladder are smoothed to their likeliest level" {
  (size, expected) = each((20, 0.699182), (30, 1.05239e-10))
  games = two_below_a_ladder(size, 500)
  model = PlackettLuce.fit_smoothed_to_contests(rising_or_falling(size + 2), games, 0.5)
  expect_chance(model, size, 11, expected)
}

fn fitted(items: [Int], contests: [Contest<Int>]) -> PlackettLuce<Int> {
  :finite(model) = PlackettLuce.fit_to_contests(items, contests) else panic("nobody is unbeaten")
  model
}

test "two newcomers who lost to the top and beat the bottom are level with the middle" {
  size = each(61, 201)
  games = steep_ladder(size, 9, 1)
    + [game(size, size + 1), game(size + 1, size), game(0, size), game(size + 1, size - 1)]
  model = fitted(rising_or_falling(size + 2), games)
  for newcomer in [size, size + 1] { expect_chance(model, newcomer, size / 2, 0.5) }
}

test "a newcomer who beat the top and lost to the bottom is level with the middle" {
  size = each(61, 201)
  games = steep_ladder(size, 9, 1) + [game(size, 0), game(size - 1, size)]
  expect_chance(fitted(rising_or_falling(size + 1), games), size, size / 2, 0.5)
}
