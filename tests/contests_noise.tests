import math
import random
import rankings { Contest, Mallows }
import ./games { ladder }
import ./helpers {
  Sketch, letters, matches, numbers_below, random_contests, rankings_from, with_full_fields,
}

test "with only matches, the noise is the odds of an upset" {
  contests = matches("ab ab ba bc bc bc cb")
  expect Mallows.fit_noise_to_contests(letters("abc"), contests).noise.is_near(0.4, 1e-12)
  expect Mallows.fit_noise_to_contests(letters("cba"), contests).noise == 1.0
  expect Mallows.fit_noise_to_contests(numbers_below(1000), ladder(1000, 2, 1, :both_listed)).noise
    .is_near(0.5, 1e-12)
}

test "a favorite who stays home isn't swapped" {
  expect Mallows.fit_noise_to_contests(letters("abcd"), matches("bd cd")).noise == 0.0
}

fn log_likelihood(model: Mallows<Int>, contests: [Contest<Int>]) -> F64 {
  math.sum_of(contests, contest => model.narrowed(contest.field).log_probability(contest.ranking))
}

test "no other noise makes the contests likelier" (seed: Int) {
  var rng = random.new(seed)
  reference = rng.sample(numbers_below(9), 9)
  truth = Mallows.new(reference, rng.float())
  count = rng.between(1, 12)
  contests = random_contests(edit rng, 9, count, 9).map(contest => {
    ranking = truth.narrowed(contest.field).draw_top(contest.ranking.size, () => rng.float())
    Contest { ..contest, ranking }
  })

  model = Mallows.fit_noise_to_contests(reference, contests)
  for noise in [0.0, 0.5, 1.0, model.noise * 0.999, min(model.noise * 1.001, 1.0)] {
    rival = Mallows.new(reference, noise)
    expect log_likelihood(rival, contests) <= log_likelihood(model, contests) + 1e-9
  }
}

test "full fields give the noise that their rankings do" (first: Sketch, rest: List<Sketch>) {
  reference = [3, 0, 4, 1, 2]
  rankings = rankings_from(5, first, rest)
  expect Mallows.fit_noise_to_contests(reference, with_full_fields(5, rankings)).noise
    == Mallows.fit_noise(reference, rankings).noise
}
