import math
import random
import rankings { PlackettLuce }
import ./helpers {
  all_rankings, almost_one, draw_from, expect_frequencies, numbered, numbers_below,
}

const oak = 10
const ash = 20
const birch = 30
const minus_infinity = -F64.infinity()

fn trees() -> PlackettLuce<Int> { PlackettLuce.new([(oak, 3.0), (ash, 0.0), (birch, 1.0)]) }

test "a strength of 0 takes its number, and is drawn last" {
  count = each(0..5)
  expect draw_from(trees(), count, [0.9, 0.0, 0.1]) == [birch, oak, ash].first_items(count)
  expect draw_from(trees(), count, [0.9, 1.0, 0.1]) fails :bad_random_number(_)
}

test "a strength of 0 leaves the others' chances alone" {
  expect trees().probability([oak, birch, ash]).is_near(0.75, 1e-15)
  expect trees().probability([birch, oak, ash]).is_near(0.25, 1e-15)
  expect trees().probability([oak]).is_near(0.75, 1e-15)
}

test "a ranking with a strength of 0 above another is impossible, but is still checked" {
  ranking = each([oak, ash, birch].list(), [oak, ash].list(), [ash].list())
  expect trees().probability(ranking) == 0.0
  expect trees().log_probability(ranking) == minus_infinity
  expect trees().probability(ranking + [ash]) fails :repeated_item(_)
  expect trees().probability(ranking + [99]) fails :unknown_item(_)
}

test "a strength of 0 reads back in its position" {
  model = PlackettLuce.new([(oak, 3.0), (ash, each(0.0, -0.0)), (birch, 1.0)])
  expect model.items() == [oak, ash, birch]
  expect model.log_strengths() == [(oak, F64(3).ln()), (ash, minus_infinity), (birch, 0.0)]

  shares = model.strengths()
  expect shares[0].1.is_near(0.75, 1e-15) and shares[2].1.is_near(0.25, 1e-15)
  expect shares[1] == (ash, 0.0)
}

test "a field may have a strength of 0" {
  model = trees().narrowed([birch, ash])
  expect model.items() == [ash, birch]
  expect draw_from(model, 2, [0.0, 0.999999]) == [birch, ash]
  expect model.probability([birch, ash]) == 1.0
}

test "a field may have nothing but a strength of 0" {
  model = trees().narrowed([ash])
  expect draw_from(model, 1, [0.5]) == [ash]
  expect model.probability([ash]) == 1.0 and model.probability([]) == 1.0
  expect model.strengths() == [(ash, 0.0)]
}

test "a strength of 0 is below even the smallest other" {
  least = each(-1e308, -F64.max_value())
  model = PlackettLuce.from_log_strengths([(ash, minus_infinity), (oak, 0.0), (birch, least)])
  expect draw_from(model, 3, [0.0, 0.5, each(0.5, almost_one)]) == [oak, birch, ash]
  expect model.probability([oak, birch, ash]) == 1.0
  expect model.log_probability([oak, ash]) == minus_infinity
}

test "a bad strength after a 0 is refused with its own index" {
  bad = each(-1.0, F64.infinity(), F64.nan())
  expect PlackettLuce.new([(oak, 1.0), (ash, 0.0), (birch, bad)]) fails :bad_strength(2)

  logs = [(oak, 0.0), (ash, minus_infinity), (birch, each(F64.infinity(), F64.nan()))]
  expect PlackettLuce.from_log_strengths(logs) fails :bad_strength(2)
}

test "an item that always loses gets a warning, and not a strength of 0" {
  fit = PlackettLuce.fit([oak, ash, birch], [[oak, birch, ash], [birch, oak, ash]])
  expect fit is :no_finite_estimate(warning)
    and warning.winners == [oak, birch]
    and warning.others == [ash]
}

test "of several strengths of 0, the smaller number is ranked higher, with ties as given" {
  model = PlackettLuce.new(numbered([0.0, 0.0, 5e-324, 0.0, 0.0]))
  count = each(0..7)
  expect draw_from(model, count, [0.7, 0.2, 0.9, 0.0, 0.2]) == [2, 3, 1, 4, 0].first_items(count)
}

test "each place goes by strength, or evenly once only strengths of 0 are left" {
  strengths = [each(0.0, 5.0), each(0.0, 1e-30), each(0.0, 2.0), each(0.0, 1e20)]
  model = PlackettLuce.new(numbered(strengths))
  rankings = all_rankings(4, each(0..5))
  for ranking in rankings {
    var chance = 1.0
    for place, item in ranking {
      left = numbers_below(4).filter(other => not ranking[..place].has(other))
      total = math.sum_of(left, other => strengths[other])
      chance *= if total == 0.0 { 1.0 / F64(left.size) } else { strengths[item] / total }
    }

    expect model.probability(ranking).is_near(chance, chance * 1e-12)
  }

  expect math.sum_of(rankings, ranking => model.probability(ranking)).is_near(1.0, 1e-12)
}

test "with strengths of 0, rankings are drawn as often as their probabilities say" {
  strengths = each([0.0, 3.0, 0.0, 1.0], [0.0, 0.0, 2.0, 0.0], [0.0, 0.0, 0.0, 0.0])
  model = PlackettLuce.new(numbered(strengths))
  count = each(2, 4)
  var rng = random.new(2)
  expect_frequencies(
    all_rankings(4, count),
    ranking => model.probability(ranking),
    () => model.draw_top(count, () => rng.float()),
  )
}

// A log that isn't finite stands for a strength of 0.
test "a draw is the draw without the strengths of 0, and then those" (
  given: List<F64?>,
  seed: Int,
) {
  logs =
    given.map(maybe => if maybe is some(log) and log.is_finite() { log } else { minus_infinity })
  positives = numbers_below(logs.size).filter(item => logs[item] > minus_infinity)
  zeros = numbers_below(logs.size).filter(item => logs[item] == minus_infinity)
  var rng = random.new(seed)
  numbers = logs.map(_ => rng.float())

  without = PlackettLuce.from_log_strengths(positives.map(item => (item, logs[item])))
  top = draw_from(without, positives.size, positives.map(item => numbers[item]))
  expected = top + zeros.sorted_by(item => numbers[item])

  model = PlackettLuce.from_log_strengths(numbered(logs))
  count = each(logs.size, rng.below(logs.size + 1))
  expect draw_from(model, count, numbers) == expected.first_items(count)
  expect model.log_probability(top) == without.log_probability(top)
}
