import math
import random
import rankings { Mallows }
import ./helpers {
  Sketch, all_rankings, expect_no_move_improves, numbers_below, rankings_from, rotations,
  total_swaps,
}

fn log_likelihood(model: Mallows<Int>, rankings: [List<Int>]) -> F64 {
  math.sum_of(rankings, ranking => model.log_probability(ranking))
}

test "with two items, the noise is the odds of a swap" {
  model = Mallows.fit_noise([1, 2], [[1, 2], [2, 1], [1], [1, 2], [], [1, 2]])
  expect model.noise.is_near(0.25, 1e-15)
}

test "perfect rankings fit zero noise, and reversed ones fit the most" {
  expect Mallows.fit_noise([1, 2, 3], [[1, 2, 3], [1]]).noise == 0.0
  expect Mallows.fit_noise([1, 2, 3], [[3, 2, 1]]).noise == 1.0
}

test "no other noise is likelier than the fitted one" (first: Sketch, rest: List<Sketch>) {
  reference = [3, 0, 4, 1, 2]
  rankings = rankings_from(5, first, rest)
  model = Mallows.fit_noise(reference, rankings)
  for noise in [0.0, 0.5, 1.0, model.noise * 0.999, min(model.noise * 1.001, 1.0)] {
    rival = Mallows.new(reference, noise)
    expect log_likelihood(rival, rankings) <= log_likelihood(model, rankings) + 1e-9
  }
}

test "fitting recovers the noise of drawn rankings" {
  truth = Mallows.new(numbers_below(12), 0.6)
  count = each(3, 12)
  var rng = random.new(5)
  rankings = List.filled_by(2000, _ => truth.draw_top(count, () => rng.float()))
  expect Mallows.fit_noise(numbers_below(12), rankings).noise.is_near(0.6, 0.015)
}

test "fitting says which ranking is bad" {
  expect Mallows.fit_noise([1, 2], [[1, 2], [2, 7]]) fails :bad_ranking(1, :unknown_item(1))
  expect Mallows.fit_noise([1, 2], [[2, 2]]) fails :bad_ranking(0, :repeated_item(1))
  expect Mallows.fit_noise([1, 2], []) fails :no_rankings
  expect Mallows.fit_noise([1, 2], [[], []]) fails :no_rankings
}

test "the fitted reference follows the majority, and not the mean place" {
  // b has the best mean place, but most voters prefer a.
  rankings =
    List<List<Text>>.filled(3, ["a", "b", "c"]) + List<List<Text>>.filled(2, ["b", "c", "a"])
  :likeliest(model) = Mallows<Text>.fit(["c", "b", "a"], rankings) else panic("it's exact")
  expect model.reference() == ["a", "b", "c"]
}

test "items that are never listed go last, in the order given" {
  expect Mallows.fit([5, 4, 3, 2], [[2, 4], [2]]).model().reference() == [2, 4, 5, 3]
}

test "no order has fewer swaps than the fitted reference" (first: Sketch, rest: [Sketch; 4]) {
  rankings = rankings_from(5, first, rest)
  :likeliest(model) = Mallows.fit(numbers_below(5), rankings) else panic("it's exact")
  fewest = all_rankings(5, 5).map(order => total_swaps(order, rankings)).min()
  expect total_swaps(model.reference(), rankings) == fewest
  expect model.noise == Mallows.fit_noise(model.reference(), rankings).noise
}

test "a long order is recovered, and known to be the best, when the votes are clear" {
  var rng = random.new(8)
  truth = Mallows.new(rng.sample(numbers_below(60), 60), 0.5)
  rankings = List.filled_by(200, _ => truth.draw(() => rng.float()))
  :likeliest(model) = Mallows.fit(numbers_below(60), rankings) else panic("it's exact")
  expect model.reference() == truth.reference() and model.noise.is_near(0.5, 0.02)
}

test "a tangle of more than 16 items is reported as approximate" {
  expect Mallows.fit(numbers_below(16), rotations(16)) is :likeliest(_)
  expect Mallows.fit(numbers_below(17), rotations(17)) is :approximate(_)
}

test "moving one item doesn't improve an approximate fit" {
  var rng = random.new(each(0..3))
  rankings = List.filled_by(5, _ => rng.sample(numbers_below(24), rng.between(15, 24)))
  :approximate(model) = Mallows.fit(numbers_below(24), rankings) else panic("it's a tangle")
  expect_no_move_improves(model.reference(), order => total_swaps(order, rankings))
}
