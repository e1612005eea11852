import random
import rankings { PlackettLuce }
import ./helpers {
  Sketch, expect_strengths, fitted_to_rankings, numbered, numbers_below, rankings_from,
  with_full_fields,
}
import ./likeliest { items_are_balanced }

// The search among rankings stops a little sooner than the one among contests.
const wins_tolerance = 1e-7

test "with only first places, the strengths are the shares of the wins" {
  model = fitted_to_rankings(numbers_below(3), [[0], [1], [1], [2], [1], []])
  expect_strengths(model, numbered([0.2, 0.6, 0.2]), 1e-9)
  expect_strengths(fitted_to_rankings([0], [[0]]), numbered([1.0]), 0.0)
}

test "a single loss is enough for a finite estimate" {
  rankings = List<List<Int>>.filled(9999, [0, 1]) + [[1, 0]]
  model = fitted_to_rankings(numbers_below(2), rankings)
  expect_strengths(model, numbered([0.9999, 0.0001]), 1e-9)
}

test "an unbeaten item gets a warning" {
  fit = PlackettLuce<Text>.fit(["a", "b", "c"], [["b", "a", "c"], ["b", "c"]])
  :no_finite_estimate(warning) = fit else panic("b never lost")
  expect warning.winners == ["b"] and warning.others == ["a", "c"]
  expect "{warning}".ends_with(
    `no finite estimate, since no other item was ever ranked above ["b"]`
  )
}

test "a group that only loses to its own members gets a warning" {
  fit = PlackettLuce.fit([1, 2, 3, 4], [[1, 2, 3, 4], [2, 1, 4, 3]])
  expect fit is :no_finite_estimate(warning) and warning.winners == [1, 2]
}

test "of several unbeaten groups, the warning names the smallest" {
  // Both 1 to 3 and 1 to 5 are unbeaten.
  fit = PlackettLuce.fit([6, 5, 4, 3, 2, 1], [[1, 2, 3, 4, 5], [3, 1, 2, 5, 4, 6]])
  :no_finite_estimate(warning) = fit else panic("1, 2 and 3 only lost to each other")
  expect warning.winners == [3, 2, 1] and warning.others == [6, 5, 4]
}

test "an item that never wins gets a warning" {
  :no_finite_estimate(warning) =
    PlackettLuce.fit([1, 2, 3], [[1], [3, 1]]) else panic("2 never won")
  expect "{warning}".ends_with("no other item was ever ranked below [2]")
}

test "a finite fit is the likeliest" (first: Sketch, rest: List<Sketch>) {
  for size in [2, 3, 6] {
    rankings = rankings_from(size, first, rest)
    if PlackettLuce.fit(numbers_below(size), rankings) is :finite(model) {
      expect items_are_balanced(model, with_full_fields(size, rankings), tolerance: wins_tolerance)
    }
  }
}

// Each item loses to the next just once, so each is far stronger than the next.
test "rankings that almost always agree are fitted" {
  rankings = List.filled_by(39, at => {
    var order = numbers_below(40)
    order.swap(at, at + 1)
    order
  })

  model = fitted_to_rankings(numbers_below(40), rankings)
  expect items_are_balanced(model, with_full_fields(40, rankings), tolerance: wins_tolerance)
}

test "a mix of long and short rankings is fitted" {
  var rng = random.new(each(0..3))
  rankings = [100, 100, 99, 70, 30, 5, 1, 0].map(count => rng.sample(numbers_below(100), count))
  model = fitted_to_rankings(numbers_below(100), rankings)
  expect items_are_balanced(model, with_full_fields(100, rankings), tolerance: wins_tolerance)
}

test "fitting recovers the strengths of drawn rankings" {
  truth = PlackettLuce.new([(0, 0.1), (1, 0.4), (2, 0.05), (3, 0.25), (4, 0.2)])
  count = each(2, 5)
  var rng = random.new(4)
  rankings = List.filled_by(4000, _ => truth.draw_top(count, () => rng.float()))
  model = fitted_to_rankings(numbers_below(5), rankings)
  expect_strengths(model, numbered([0.1, 0.4, 0.05, 0.25, 0.2]), 0.015)
}

test "smoothing gives unbeaten and unlisted items finite strengths" {
  model = PlackettLuce.fit_smoothed([0, 1, 2], [[0], [0]], 0.5)
  expect_strengths(model, numbered([2.5 / 3.5, 0.5 / 3.5, 0.5 / 3.5]), 1e-9)
}

test "with only first places, the extra wins are added to each item's own" {
  extra = each(1e-3, 0.999, 1.0, 1.001, 2.0, 7.5, 1e3, 1e6)
  model = PlackettLuce.fit_smoothed([0, 1, 2], [[0], [1], [0], [0]], extra)
  shares = [3.0, 1.0, 0.0].map(wins => (wins + extra) / (4.0 + 3.0 * extra))
  expect_strengths(model, numbered(shares), 1e-9)
}

test "an extra win counts as one more ranking of each item alone" (
  first: Sketch,
  rest: List<Sketch>,
) {
  rankings = rankings_from(6, first, rest)
  alone = numbers_below(6).map(item => [item].list())

  // Repeating the real rankings makes a fraction of a win a whole number.
  for (wins, repeats) in [(1, 1), (2, 1), (10, 1), (5, 2), (1, 3)] {
    model = PlackettLuce.fit_smoothed(numbers_below(6), rankings, F64(wins) / F64(repeats))
    contests = with_full_fields(6, repeated(rankings, repeats) + repeated(alone, wins))
    expect items_are_balanced(model, contests, tolerance: wins_tolerance)
  }
}

fn repeated(rankings: [List<Int>], times: Size) -> List<List<Int>> {
  numbers_below(times).flat_map(_ => copy rankings)
}

fn expect_slight_smoothing_is_likeliest(first: Sketch, rest: [Sketch]) {
  for size in [2, 6, 20] {
    rankings = rankings_from(size, first, rest)
    for extra_wins in [1e-10, 1e-20, 1e-300, 5e-324] {
      model = PlackettLuce.fit_smoothed(numbers_below(size), rankings, extra_wins)
      expect items_are_balanced(model, with_full_fields(size, rankings), tolerance: wins_tolerance)
    }
  }
}

test "the slightest smoothing still gives the likeliest strengths" (
  first: Sketch,
  rest: [Sketch; 2],
) {
  expect_slight_smoothing_is_likeliest(first, rest)
}

// A generated test found that these once stopped a step short.
test "slight smoothing of three short rankings" {
  rest = [Sketch { seed: 113, length: 98 }, Sketch { seed: 14, length: 81 }]
  expect_slight_smoothing_is_likeliest(Sketch { seed: 226, length: 6 }, rest)
}

test "overwhelming smoothing gives equal strengths" {
  model = PlackettLuce.fit_smoothed([0, 1], [[0, 1]], F64.max_value())
  expect_strengths(model, numbered([0.5, 0.5]), 1e-9)
}

test "bad input is refused" {
  extra_wins = each(0.0, -1.0, F64.infinity(), F64.nan())
  expect PlackettLuce.fit_smoothed([1, 2], [[1]], extra_wins) fails :bad_extra_wins(_)
  expect PlackettLuce.fit([1, 1], [[1]]) fails :repeated_item(1)
  expect PlackettLuce.fit([1, 2], [[1], [3]]) fails :bad_ranking(1, :unknown_item(0))
  expect PlackettLuce.fit([1, 2], [[]]) fails :no_rankings
}
