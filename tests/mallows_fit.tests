import math
import random
import rankings { Mallows }
import ./helpers { Sketch, numbers_below, rankings_from }

fn log_likelihood(model: Mallows<Int>, rankings: [List<Int>]) -> F64 {
  math.sum_of(rankings, ranking => model.log_probability(ranking))
}

test "with two items, the noise is the odds of a swap" {
  model = Mallows.fit_noise([1, 2], [[1, 2], [2, 1], [1], [1, 2], [], [1, 2]])
  expect model.noise.is_near(0.25, 1e-15)
}

test "perfect rankings fit zero noise, and reversed ones fit the most" {
  expect Mallows.fit_noise([1, 2, 3], [[1, 2, 3], [1]]).noise == 0.0
  expect Mallows.fit_noise([1, 2, 3], [[3, 2, 1]]).noise == 1.0
}

test "no other noise is likelier than the fitted one" (first: Sketch, rest: List<Sketch>) {
  reference = [3, 0, 4, 1, 2]
  rankings = rankings_from(5, first, rest)
  model = Mallows.fit_noise(reference, rankings)
  for noise in [0.0, 0.5, 1.0, model.noise * 0.999, min(model.noise * 1.001, 1.0)] {
    rival = Mallows.new(reference, noise)
    expect log_likelihood(rival, rankings) <= log_likelihood(model, rankings) + 1e-9
  }
}

test "fitting recovers the noise of drawn rankings" {
  truth = Mallows.new(numbers_below(12), 0.6)
  count = each(3, 12)
  var rng = random.new(5)
  rankings = List.filled_by(2000, _ => truth.draw_top(count, () => rng.float()))
  expect Mallows.fit_noise(numbers_below(12), rankings).noise.is_near(0.6, 0.015)
}

test "fitting says which ranking is bad" {
  expect Mallows.fit_noise([1, 2], [[1, 2], [2, 7]]) fails :bad_ranking(1, :unknown_item(1))
  expect Mallows.fit_noise([1, 2], [[2, 2]]) fails :bad_ranking(0, :repeated_item(1))
  expect Mallows.fit_noise([1, 2], []) fails :no_rankings
  expect Mallows.fit_noise([1, 2], [[], []]) fails :no_rankings
}
