// Runs each call on a large input, where a quadratic step or an underflow would show.

import random
import rankings { Mallows, PlackettLuce }
import ../tests/likeliest { logs_of }
import ./support { numbers_below }

fn check(holds: Bool, what: Str) {
  if not holds { panic("expected that {what}") }
}

fn draw_long_rankings(edit rng: random.Rng) {
  items = numbers_below(1_000_000)
  near = Mallows.with_expected_swaps(items, 1e10)
  ranking = near.draw(() => rng.float())
  check(ranking.sorted() == items, "a draw has each item once")
  check(F64(near.swapped_pairs(ranking)).is_near(1e10, 1e8), "a draw has the tuned swaps")
  check(near.log_probability(ranking).is_finite(), "a draw has a log probability")

  strong = PlackettLuce.new(items.map(item => (item, 1.0 / F64(item + 1))))
  drawn = strong.draw(() => rng.float())
  check(drawn.sorted() == items, "a draw from strengths has each item once")
  check(strong.log_probability(drawn).is_finite(), "a draw from strengths has a log probability")
}

fn draw_with_strengths_of_zero(edit rng: random.Rng) {
  items = numbers_below(1_000_000)
  model = PlackettLuce.new(items.map(item => (item, F64(item % 2))))
  drawn = model.draw(() => rng.float())
  check(drawn.sorted() == items, "a draw with strengths of 0 has each item once")
  check(drawn[500_000..].all(item => item % 2 == 0), "the strengths of 0 come last")
  check(model.log_probability(drawn).is_finite(), "that draw has a log probability")
  check(model.log_probability(drawn[1..]) == -F64.infinity(), "a 0 can't beat an unlisted item")

  zeros = model.narrowed(drawn[500_000..])
  check(zeros.strengths().all(((_, strength)) => strength == 0.0), "each 0 reads back")
  check(zeros.probability([0]).is_near(2e-6, 1e-15), "the strengths of 0 have equal chances")
}

fn fit_rankings_that_agree(edit rng: random.Rng) {
  items = numbers_below(500)
  truth = Mallows.new(items, 0.05)
  ballots = List.filled_by(500, _ => truth.draw(() => rng.float()))
  check(Mallows.fit(items.reversed(), ballots).model().reference() == items, "the order is found")

  :finite(model) = PlackettLuce.fit(items, ballots) else panic("every item lost at some point")
  logs = logs_of(model)
  check(logs.reversed().is_sorted(), "the strengths follow the order")
  check((logs[0] - logs[499]).exp() == F64.infinity(), "the strengths outrun a float's range")
}

fn fit_short_lists_from_a_large_catalog(edit rng: random.Rng) {
  items = numbers_below(100_000)
  truth = Mallows.new(items, 0.99)
  lists = List.filled_by(20_000, _ => truth.draw_top(10, () => rng.float()))
  check(Mallows.fit(items, lists).model().noise.is_near(0.99, 0.001), "the noise is found")
  check(PlackettLuce.fit(items, lists) is :no_finite_estimate(_), "unlisted items get a warning")

  smoothed = PlackettLuce.fit_smoothed(items, lists, 0.001)
  check(smoothed.probability([0]).is_near(0.01, 0.001), "the favorite's chance is found")
}

fn main() {
  var rng = random.new(1)
  draw_long_rankings(edit rng)
  draw_with_strengths_of_zero(edit rng)
  fit_rankings_that_agree(edit rng)
  fit_short_lists_from_a_large_catalog(edit rng)
}
