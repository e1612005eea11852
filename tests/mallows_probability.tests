import math
import random
import rankings { Mallows }
import ./helpers {
  all_rankings, almost_one, expect_frequencies, numbers_below, plain_swapped_pairs,
}

test "the probabilities of three items" {
  // The weights of the six orders add up to 1 + 2/2 + 2/4 + 1/8, which is 21/8.
  model = Mallows<Text>.new(["a", "b", "c"], 0.5)
  expect model.probability(["a", "b", "c"]).is_near(8.0 / 21.0, 1e-15)
  expect model.probability(["c", "b", "a"]).is_near(1.0 / 21.0, 1e-15)
  expect model.probability(["b"]).is_near(2.0 / 7.0, 1e-15)
  expect model.probability([]) == 1.0
}

test "with zero noise, only the reference is possible" {
  model = Mallows.new([2, 0, 1], each(0.0, -0.0))
  expect model.probability([2, 0, 1]) == 1.0 and model.probability([2]) == 1.0
  expect model.probability([2, 1, 0]) == 0.0 and model.log_probability([0]) == -F64.infinity()
}

test "a probability is the share of the full orders that begin that way" {
  reference = [3, 0, 4, 1, 2]
  noise = each(0.0, 1e-9, 0.3, 0.999999999, almost_one, 1.0)
  model = Mallows.new(reference, noise)
  weights =
    all_rankings(5, 5).map(order => (order, noise.powi(plain_swapped_pairs(reference, order))))
  total = math.sum_of(weights, ((_, weight)) => weight)
  for ranking in all_rankings(5, each(0..6)) {
    matching = weights.filter(((order, _)) => order[..ranking.size] == ranking)
    share = math.sum_of(matching, ((_, weight)) => weight) / total
    expect model.swapped_pairs(ranking) == plain_swapped_pairs(reference, ranking)
    expect model.probability(ranking).is_near(share, share * 1e-12)
  }
}

fn expect_more_swaps_are_no_likelier(size: Size, count: Size, noise: F64) {
  reference = numbers_below(size)
  model = Mallows.new(reference, noise)
  ordered = all_rankings(size, count).sorted_by(ranking => plain_swapped_pairs(reference, ranking))
  expect ordered.map(ranking => -model.probability(ranking)).is_sorted()
}

test "more swapped pairs are never likelier" (fraction: u32, count: u8) {
  noise = F64(fraction) / F64(u32.max_value())
  expect_more_swaps_are_no_likelier(4, Int(count) % 5, noise)
  expect_more_swaps_are_no_likelier(4, Int(count) % 5, 1.0 - noise)
}

// Just below 1, a swap changes a probability by less than its rounding does.
test "rounding doesn't make more swapped pairs likelier" {
  (size, count) = each((2, 2), (3, 3), (4, 4), (4, 2), (9, 1), (40, 1))
  var noise = 1.0
  for _ in 0..50 {
    expect_more_swaps_are_no_likelier(size, count, noise)
    noise = noise.nextafter(0.0)
  }
}

test "rankings are drawn as often as their probabilities say" {
  model = Mallows.new([2, 0, 3, 1], each(0.5, 0.9, 1.0))
  count = each(2, 4)
  var rng = random.new(1)
  expect_frequencies(
    all_rankings(4, count),
    ranking => model.probability(ranking),
    () => model.draw_top(count, () => rng.float()),
  )
}

test "a long ranking still has a log probability" {
  model = Mallows.new(numbers_below(1000), 1.0)
  expect model.log_probability(numbers_below(1000)).is_near(-F64(1001).ln_gamma(), 1e-9)
}

test "a long ranking's probability is the product of its places' shares" (seed: Int, count: u8) {
  var rng = random.new(seed)
  noise = 0.5 + rng.float() / 2.0
  ranking = rng.sample(numbers_below(255), count)
  var left = numbers_below(255), log = 0.0
  for item in ranking {
    skip = left.find(item) else panic("it isn't placed yet")
    log += (noise.powi(skip) / math.sum_of(numbers_below(left.size), at => noise.powi(at))).ln()
    _ = left.remove(skip)
  }

  expect Mallows.new(numbers_below(255), noise).log_probability(ranking).is_near(log, 1e-9)
}

// A model checks the range of its totals as it's built, and would panic if rounding left it.
test "any noise gives probabilities from 0 to 1" (bits: u64, size: u8) {
  drawn = F64.from_bits(bits % F64(1).bits())
  reference = numbers_below(size)
  for noise in [drawn, 1.0 - drawn, -0.0, 5e-324, F64.smallest_normal(), almost_one, 1.0] {
    model = Mallows.new(reference, noise)
    expect 0.0 <= model.probability(reference.reversed()) <= model.probability(reference) <= 1.0
  }
}

test "a list that isn't a ranking is refused" {
  model = Mallows.new([1, 2, 3], 0.5)
  expect model.probability([1, 4]) fails :unknown_item(1)
  expect model.probability([1, 2, 3, 1]) fails :repeated_item(3)
}
