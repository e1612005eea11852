// Gives the fits large inputs of awkward shapes. Each takes a second or so if its work is in
// proportion to its input, and minutes if it's quadratic.

import random
import rankings { BadContest, Contest, Mallows, PlackettLuce, Problem }
import ../tests/likeliest { logs_of }
import ./support { check_within, numbers_below }

const time_limit = 20s

// Two rankings, in one of which each item loses to the next.
fn chain(size: Size) -> List<List<Int>> {
  List.filled_by(2, first => {
    var ranking = numbers_below(size)
    for at in first..size - 1 by 2 { ranking.swap(at, at + 1) }
    ranking
  })
}

fn warn_about_a_long_chain() {
  size = 1_000_000
  items = numbers_below(size)
  check_within(time_limit, "a warning about a long chain of near ties", () => {
    PlackettLuce.fit(items, chain(size - 1)) is :no_finite_estimate(warning)
      and warning.others == [size - 1]
  })
}

// Each shape leaves the last item to lose every time, so only its extra wins hold it up.
fn smooth_rankings_that_agree() {
  size = 20_000
  items = numbers_below(size)
  shapes: List<(Text, List<List<Int>>)> = [
    ("one ranking", [items]),
    ("tied pairs", [items[..size - 2].map(item => item ^ 1) + [size - 2], items]),
    ("a chain", chain(size - 1)),
    ("a chain that's mostly in order", chain(size - 1) + List.filled(5, items)),
    ("a cycle", [copy items[..size - 1], items[1..size - 1] + [0]]),
  ]

  for (shape, rankings) in shapes {
    for extra_wins in [1e-9, 1e-15, 1e-300] {
      check_within(time_limit, "{shape} with {extra_wins} extra wins", () => {
        logs = logs_of(PlackettLuce.fit_smoothed(items, rankings, extra_wins))

        // The last item's share of the real places makes up for its extra wins.
        var expected_wins = 0.0
        for ranking in rankings {
          var rivals = 0.0
          for item in reverse ranking.filter(item => item != size - 1) {
            rivals += (logs[item] - logs[size - 1] + extra_wins.ln()).exp()
            expected_wins += 1.0 / rivals
          }
        }

        expected_wins.is_near(1.0, 1e-6)
      })
    }
  }
}

fn fit_short_lists_from_the_end_of_a_large_catalog() {
  size = 1_000_000
  items = numbers_below(size)
  lists = List.filled_by(500_000, at => [size - 1 - at % 3, at % 5].list())
  check_within(
    time_limit,
    "the noise of short lists",
    () => Mallows.fit_noise(items, lists).noise > 0.9999,
  )
  check_within(time_limit, "the reference of short lists", () => {
    Mallows.fit(items, lists).model().reference()[..3].sorted() == items[size - 3..]
  })

  check_within(time_limit, "a warning about short lists", () => {
    PlackettLuce.fit(items, lists) is :no_finite_estimate(warning) and warning.winners.size == 8
  })

  check_within(time_limit, "the strengths of short lists", () => {
    model = PlackettLuce.fit_smoothed(items, lists, 0.5)
    model.probability([size - 1]) > model.probability([0]) > model.probability([5])
  })
}

fn narrow_a_large_catalog() {
  size = 1_000_000
  near = Mallows.new(numbers_below(size), 0.5)
  strong = PlackettLuce.new(numbers_below(size).map(item => (item, 1.0)))
  check_within(time_limit, "narrowing a large catalog", () => numbers_below(100_000).all(item => {
    field = [size - 1 - item, item]
    near.narrowed(field).probability(field).is_near(1.0 / 3.0, 1e-12)
      and strong.narrowed(field).draw(() => 0.5) == field.reversed()
  }))
}

// The extra wins keep these strengths close, so each item is a rival of thousands of others.
fn smooth_one_long_contest() {
  field = numbers_below(100_000)
  check_within(time_limit, "one long contest", () => {
    model =
      PlackettLuce.fit_smoothed_to_contests(field + [-1], [Contest { field, ranking: field }], 0.5)
    model.probability([-1]).is_near(1.0 / 100_001.0, 1e-12)
  })
}

// If rounding builds up along these fields, the search can't tell that it has reached the top.
fn smooth_long_contests_of_near_ties() {
  var rng = random.new(1)
  field = numbers_below(100_000)
  shapes: List<(Text, F64, List<List<Int>>)> = [
    ("the top of a long contest", 0.001, [numbers_below(100)]),
    ("three long shuffles", 0.5, List.filled_by(3, _ => rng.sample(field, field.size))),
  ]

  for (shape, extra_wins, rankings) in shapes {
    contests = rankings.map(ranking => Contest { field: copy field, ranking: copy ranking })
    check_within(time_limit, shape, () => {
      model = PlackettLuce.fit_smoothed_to_contests(field + [-1], contests, extra_wins)
      model.probability([-1]).is_near(1.0 / 100_001.0, 1e-12)
    })
  }
}

fn order_a_long_ladder() {
  items = numbers_below(1_000_000)
  games = items[1..].map(item => Contest<Int> { field: [item, item - 1], ranking: [item - 1] })
  check_within(time_limit, "the reference of a long ladder", () => {
    Mallows.fit_to_contests(items.reversed(), games) is :likeliest(model)
      and model.reference() == items
      and model.noise == 0.0
  })
}

fn main() {
  order_a_long_ladder()
  smooth_one_long_contest()
  smooth_long_contests_of_near_ties()
  narrow_a_large_catalog()
  warn_about_a_long_chain()
  smooth_rankings_that_agree()
  fit_short_lists_from_the_end_of_a_large_catalog()
}
