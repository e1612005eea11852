import math
import random
import rankings { PlackettLuce }
import ./helpers { all_rankings, almost_one, expect_frequencies, numbered, numbers_below }

test "each place goes to an item by its share of the strength that's left" {
  strengths = [5.0, 0.25, 1e-30, 2.0, 1e20]
  model = PlackettLuce.new(numbered(strengths))
  rankings = all_rankings(5, each(0..6))
  for ranking in rankings {
    var chance = 1.0
    for place, item in ranking {
      left = numbers_below(5).filter(other => not ranking[..place].has(other))
      chance *= strengths[item] / math.sum_of(left, other => strengths[other])
    }

    expect model.probability(ranking).is_near(chance, chance * 1e-12)
  }

  expect math.sum_of(rankings, ranking => model.probability(ranking)).is_near(1.0, 1e-12)
}

test "rankings are drawn as often as their probabilities say" {
  logs = each([1.0, -0.5, 0.0, 0.3], [0.0, 0.0, 0.0, 0.0], [-1e30, 700.0, -1e30, 701.0])
  model = PlackettLuce.from_log_strengths(numbered(logs))
  count = each(2, 4)
  var rng = random.new(2)
  expect_frequencies(
    all_rankings(4, count),
    ranking => model.probability(ranking),
    () => model.draw_top(count, () => rng.float()),
  )
}

test "a draw has each item once, and a top-only draw begins it" (
  logs: List<F64>,
  count: u8,
  seed: Int,
) {
  finite = logs.filter(log => log.is_finite())
  model = PlackettLuce.from_log_strengths(numbered(finite))
  var rng = random.new(seed), same_rng = random.new(seed)
  full = model.draw(() => rng.float())
  expect full.sorted() == numbers_below(finite.size)
  expect model.draw_top(count, () => same_rng.float()) == full.first_items(count)
  expect model.log_probability(full) <= 0.0
}

test "the same number for every item gives the order of strength, with ties as given" {
  model = PlackettLuce.new(numbered([5e-324, 2.0, 1e308, 2.0, 1e308]))
  number = each(0.0, 0.5, almost_one)
  expect model.draw(() => number) == [2, 4, 1, 3, 0]
  expect model.draw_top(3, () => number) == [2, 4, 1]
}

test "strengths are reported as shares, even if their sum would overflow" {
  model = PlackettLuce<Text>.new([("a", 0.5e308), ("b", 1.5e308)])
  [(first, small), (_, large)] = model.strengths() else panic("there are two")
  expect first == "a" and small.is_near(0.25, 1e-12) and large.is_near(0.75, 1e-12)
}

test "bad input is refused" {
  bad = each(-5e-324, -1.0, -F64.infinity(), F64.infinity(), F64.nan())
  expect PlackettLuce.new([(1, 1.0), (2, bad)]) fails :bad_strength(1)
  expect PlackettLuce.new([(1, 1.0), (1, 2.0)]) fails :repeated_item(1)

  model = PlackettLuce.new([(1, 1.0), (2, 2.0)])
  expect model.draw(() => 1.0) fails :bad_random_number(_)
  expect model.probability([3]) fails :unknown_item(0)
  expect model.probability([2, 2]) fails :repeated_item(1)
}
