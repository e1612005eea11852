// Fits 100,000 contests among 10,000 items, for several shapes of who meets whom.

import random
import rankings { BadContest, Contest, Mallows, PlackettLuce, Problem }
import ../tests/games { game, ladder }
import ../tests/likeliest { items_are_balanced, logs_of }
import ./support { check_within, numbers_below }

const size = 10_000
const time_limit = 40s

// Log strengths in the thousands are rounded more coarsely than those in the small tests.
const wins_tolerance = 1e-8

// Makes ten fields of 2 to 10 for each item, each from a stretch of `width` items.
fn fields(items: [Int], width: Size, edit rng: random.Rng) -> List<List<Int>> {
  List.filled_by(10 * items.size, _ => {
    start = rng.between(0, items.size - width)
    rng.sample(items[start..start + width], rng.between(2, 10))
  })
}

fn fit_races(width: Size) {
  var rng = random.new(1)
  items = numbers_below(size)
  truth = Mallows.new(items, 0.8)
  contests = fields(items, width, edit rng).map(field => {
    Contest { field, ranking: truth.narrowed(field).draw_top(7, () => rng.float()) }
  })

  check_within(time_limit, "the noise of races within {width}", () => {
    Mallows.fit_noise_to_contests(items, contests).noise.is_near(0.8, 0.01)
  })

  check_within(time_limit, "the strengths of races within {width}", () => {
    PlackettLuce.fit_to_contests(items, contests) is :finite(model)
      and items_are_balanced(model, contests, tolerance: wins_tolerance)
  })

  check_within(time_limit, "the smoothed strengths of races within {width}", () => {
    model = PlackettLuce.fit_smoothed_to_contests(items, contests, 0.5)
    items_are_balanced(model, contests, 0.5, wins_tolerance)
  })
}

fn fit_a_ladder() {
  contests = ladder(size, 9, 1, :winner_only)
  check_within(time_limit, "a ladder", () => {
    items = random.new(2).sample(numbers_below(size), size)
    :finite(model) = PlackettLuce.fit_to_contests(items, contests) else return false
    logs = logs_of(model)
    numbers_below(size - 1).all(at => (logs[at] - logs[at + 1]).is_near(F64(9).ln(), 1e-7))
  })

  check_within(time_limit, "a smoothed ladder whose items are in order", () => {
    model = PlackettLuce.fit_smoothed_to_contests(numbers_below(size), contests, 0.5)
    items_are_balanced(model, contests, 0.5, wins_tolerance)
  })
}

// Each newcomer loses twice to one item of a ladder, and beats one that's 30 to 200 rungs lower.
fn place_many_newcomers() {
  rungs = size / 2
  var contests = ladder(rungs, 9, 1, :winner_only), rng = random.new(5)
  rivals = List.filled_by(size - rungs, _ => {
    upper = rng.below(rungs - 200)
    (upper, upper + rng.between(30, 200))
  })

  for at, (upper, lower) in rivals {
    contests += List.filled(2, game(upper, rungs + at, :winner_only))
    contests.push(game(rungs + at, lower, :winner_only))
  }

  check_within(time_limit, "many newcomers", () => {
    :finite(model) = PlackettLuce.fit_to_contests(numbers_below(size), contests) else return false
    logs = logs_of(model)
    numbers_below(rivals.size).all(at => {
      (upper, lower) = rivals[at]
      logs[rungs + at].is_near((logs[upper] + logs[lower] - F64(2).ln()) / 2.0, 1e-6)
    })
  })
}

// The lower number always wins, so the log strengths spread over tens of thousands.
fn smooth_one_sided_races(count: Size) {
  var rng = random.new(3)
  items = numbers_below(size)
  contests = fields(items, 12, edit rng)[..count].map(field => {
    Contest { field, ranking: field.sorted().first_items(rng.between(1, 10)) }
  })

  check_within(time_limit, "{count} one-sided races", () => {
    model = PlackettLuce.fit_smoothed_to_contests(items, contests, 1e-6)
    items_are_balanced(model, contests, 1e-6, wins_tolerance)
  })
}

fn fit_a_reference() {
  var rng = random.new(4)
  items = numbers_below(1000)
  truth = Mallows.new(rng.sample(items, 1000), 0.5)
  contests = fields(items, 1000, edit rng).map(field => {
    Contest { field, ranking: truth.narrowed(field).draw(() => rng.float()) }
  })

  check_within(
    time_limit,
    "a reference",
    () => Mallows.fit_to_contests(items, contests).model().noise < 0.5,
  )
}

fn main() {
  fit_races(size)
  fit_races(12)
  fit_a_ladder()
  place_many_newcomers()
  smooth_one_sided_races(10_000)
  smooth_one_sided_races(100_000)
  fit_a_reference()
}
