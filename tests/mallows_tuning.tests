import math
import random
import rankings { Mallows }
import ./helpers { all_rankings, almost_one, numbers_below, plain_swapped_pairs }

test "the expected swaps are the mean over every order" {
  reference = numbers_below(each(0..6))
  model = Mallows.new(reference, each(0.0, 1e-12, 0.3, 0.999999999, almost_one, 1.0))
  mean = math.sum_of(all_rankings(reference.size, reference.size), order => {
    model.probability(order) * F64(plain_swapped_pairs(reference, order))
  })

  expect model.expected_swaps().is_near(mean, mean * 1e-12)
}

test "tuning gives the swaps that were asked for" {
  size = each(2, 3, 10, 500)
  share = each(1e-200, 1e-9, 0.01, 0.5, 0.999999, almost_one)
  wanted = share * F64(size * (size - 1)) / 4.0
  model = Mallows.with_expected_swaps(numbers_below(size), wanted)
  expect model.expected_swaps().is_near(wanted, wanted * 1e-12)
}

test "the ends of the range give a noise of exactly 0 and 1" {
  expect Mallows.with_expected_swaps(numbers_below(each(0, 1, 10)), 0.0).noise == 0.0
  expect Mallows.with_expected_swaps(numbers_below(10), 22.5).noise == 1.0
}

test "a tuned model's draws have those swaps on average" {
  model = Mallows.with_expected_swaps(numbers_below(20), 12.0)
  var rng = random.new(3), swaps = 0
  for _ in 0..5000 { swaps += model.swapped_pairs(model.draw(() => rng.float())) }
  expect (F64(swaps) / 5000.0).is_near(12.0, 0.3)
}

test "swaps that no noise gives are refused" {
  wanted = each(-1.0, 22.6, F64.infinity(), F64.nan())
  expect Mallows.with_expected_swaps(numbers_below(10), wanted) fails :unreachable_swaps(_, _)
}

test "half of all the pairs is accepted, and the next float isn't" {
  size = each(0, 1, 2, 3, 10, 1001)
  most = F64(size * (size - 1)) / 4.0
  expect Mallows.with_expected_swaps(numbers_below(size), most).expected_swaps() == most
  expect Mallows.with_expected_swaps(
    numbers_below(size),
    most.nextafter(F64.infinity()),
  ) fails :unreachable_swaps(_, _)
}
