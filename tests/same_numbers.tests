// Fixes which ranking each list of numbers gives. Other ways to draw would have the same
// probabilities, but switching to one would change every user's seeded results.

import math
import random
import rankings { Mallows, PlackettLuce }
import ./helpers { draw_from, numbers_below }

test "with equal strengths, the item with the smaller number is ranked higher" {
  model = PlackettLuce.new([(0, 3.0), (1, 3.0), (2, 3.0), (3, 3.0)])
  count = each(0..6)
  expect draw_from(model, count, [0.7, 0.0, 0.9, 0.2]) == [1, 3, 0, 2].first_items(count)
}

test "twice the strength makes up for a number of 3/4 against 1/2" {
  // The times are -ln(1 - number) / strength, and -ln(1/4) / 2 is -ln(1/2).
  model = PlackettLuce.new([(0, 1.0), (1, 2.0)])
  expect draw_from(model, 2, [0.5, 0.749999]) == [1, 0]
  expect draw_from(model, 2, [0.5, 0.750001]) == [0, 1]
}

test "a draw from strengths is the order of the plain times" (size: u8, count: u8, seed: Int) {
  var rng = random.new(seed)
  items = rng.sample(numbers_below(size), size)
  strengths = List.filled_by(size, _ => 0.01 + 10.0 * rng.float())
  numbers = List.filled_by(size, _ => rng.float())
  order = numbers_below(size).sorted_by(at => -(1.0 - numbers[at]).ln() / strengths[at])

  model = PlackettLuce.new(List.filled_by(size, at => (items[at], strengths[at])))
  expect draw_from(model, count, numbers) == order.first_items(count).map(at => items[at])
}

// Lays out the weights of the items that are left, and takes the one that the number lands on.
fn plain_mallows_draw(reference: [Int], noise: F64, random: fn() -> F64) -> List<Int> {
  var left = copy reference, ranking = List<Int>()
  while not left.is_empty() {
    weights = List.filled_by(left.size, skip => noise.powi(skip))
    var point = random() * math.sum(weights), skip = 0
    while point >= weights[skip] {
      point -= weights[skip]
      skip += 1
    }

    ranking.push(left.remove(skip))
  }

  ranking
}

test "a Mallows draw fills each place by the plain weights" (size: u8, seed: Int) {
  reference = random.new(seed).sample(numbers_below(size), Int(size) % 40)
  noise = each(0.0, 0.01, 0.5, 0.95, 1.0 - 1e-12, 1.0)
  var rng = random.new(seed), same_rng = random.new(seed)
  expect Mallows.new(reference, noise).draw(() => rng.float())
    == plain_mallows_draw(reference, noise, () => same_rng.float())
}

test "a seed gives the rankings that it always has" {
  var rng = random.new(7)
  near = Mallows.new(numbers_below(8), 0.7)
  strong = PlackettLuce.new(numbers_below(8).map(item => (item, F64(8 - item))))
  expect near.draw(() => rng.float()) == [3, 0, 5, 7, 6, 4, 1, 2]
  expect near.draw_top(3, () => rng.float()) == [1, 0, 3]
  expect strong.draw_top(3, () => rng.float()) == [5, 3, 0]
  expect strong.draw(() => rng.float()) == [0, 1, 7, 6, 4, 2, 3, 5]
}

// These were recorded before a strength could be 0. Most have a strength that rounds to 0.
test "tiny strengths give the draws and probabilities that they always have" {
  most = F64.max_value()
  (logs, drawn, log_of_drawn, log_of_upset) = each(
    ([1.0, -0.5, 0.0, 0.3], [1, 2, 3, 0], -4.962172701004732, -3.7781714894344978),
    ([-1e30, 700.0, -1e30, 701.0], [1, 3, 2, 0], -2.006408868078168, -1e30),
    ([-745.0, -800.0, 0.0, -744.0], [2, 1, 3, 0], -56.62652337503644, -56.31326168751822),
    ([-most, -1e308, -most, most], [3, 1, 2, 0], -0.6931471805599453, -F64.infinity()),
  )

  model = PlackettLuce.from_log_strengths(numbers_below(4).map(item => (item, logs[item])))
  expect draw_from(model, 4, [0.9, 0.0, 0.1, 0.5]) == drawn
  expect model.log_probability(drawn) == log_of_drawn
  expect model.log_probability([2, 1]) == log_of_upset
}
