import random
import rankings { Contest, PlackettLuce }
import ./games { game, games, ladder }
import ./helpers {
  Sketch, among, expect_strengths, fitted_to_contests, letters, matches, numbered, numbers_below,
  races_that_the_strong_avoid, random_contests, rankings_from, with_full_fields,
}
import ./likeliest { groups_are_balanced, items_are_balanced, logs_of }

test "strengths are fitted to matches" {
  model = fitted_to_contests(letters("cba"), matches("ab ab ba bc bc bc cb"))
  expect_strengths(model, [("c", 0.1), ("b", 0.3), ("a", 0.6)], 1e-7)
}

test "a cycle of three games gives equal strengths" {
  model = fitted_to_contests([0, 1, 2], games([(0, 1), (1, 2), (2, 0)], :winner_only))
  expect_strengths(model, numbered([1.0 / 3.0; 3]), 1e-7)
}

test "strong runners who seldom enter are still the strongest" {
  races = races_that_the_strong_avoid()
  model = fitted_to_contests(numbers_below(12), races)
  expect logs_of(model).reversed().is_sorted()
  expect items_are_balanced(model, races) and groups_are_balanced(model, races)
}

test "a player who never won is named in the warning's words" {
  fit = PlackettLuce.fit_to_contests([0, 1, 2], games([(0, 1), (1, 0), (1, 2)], :winner_only))
  :no_finite_estimate(warning) = fit else panic("2 never won")
  expect warning.winners == [0, 1] and warning.others == [2]
  expect "{warning}"
    == "the strengths have no finite estimate, since no other item was ever ranked below [2]"
}

test "of equally small unbeaten groups, the winners have the earliest item" {
  items = letters(each("abc", "bac"))
  fit = PlackettLuce.fit_to_contests(items, matches("bc ac"))
  :no_finite_estimate(warning) = fit else panic("a and b never lost")
  expect warning.winners == items[..1] and warning.others == items[1..]
}

test "a smaller unbeaten group is named before an earlier one" {
  fit = PlackettLuce.fit_to_contests(letters("abcdef"), matches("ab bc ca ae fd df fe"))
  :no_finite_estimate(warning) = fit else panic("only e lost to an outsider")
  expect warning.winners == letters("df") and warning.others == letters("abce")
}

test "a listed item beats its field's unlisted ones" {
  model = fitted_to_contests(letters("abc"), matches("bc ac") + [among("abc", "c")])
  expect_strengths(model, [("a", 0.381966), ("b", 0.381966), ("c", 0.236068)], 1e-7)
}

test "parts that were never compared get their own warning" {
  fit = PlackettLuce.fit_to_contests(letters("abcde"), matches("ad da cb") + [among("ace", "")])
  :never_compared(warning) = fit else panic("an empty ranking compares nobody")
  expect warning.parts == [letters("ad"), letters("bc"), letters("e")]
  expect "{warning}".ends_with(`these parts were never compared: [["a", "d"], ["b", "c"], ["e"]]`)
}

test "winning alone only gives strengths if there's nobody else" {
  expect PlackettLuce.fit_to_contests(letters("a"), [among("a", "a")]) is :finite(_)
  expect PlackettLuce.fit_to_contests(letters("ab"), [among("a", "a")]) is :never_compared(_)
}

test "each rung of a long ladder is twice as strong as the next" {
  logs = logs_of(fitted_to_contests(numbers_below(1000), ladder(1000, 2, 1, :both_listed)))
  for at in 0..999 { expect (logs[at] - logs[at + 1]).is_near(F64(2).ln(), 1e-9) }
}

test "an item that beats the top of a ladder and loses to the bottom is fitted" {
  size = each(10, 100, 2000)
  round = ladder(size, 2, 1, :both_listed)
  contests = round + round + round + games([(size, 0), (size - 1, size)], :both_listed)
  model = fitted_to_contests(numbers_below(size + 1), contests)
  expect items_are_balanced(model, contests) and groups_are_balanced(model, contests)

  logs = logs_of(model)
  expect logs[0] > logs[size] > logs[size - 1]
}

// Only the two upsets join the ladders. As those grow, the likelihood goes from curved to flat.
test "two ladders whose last items beat each other's first are fitted" {
  rungs = each(2..25)
  var contests = games([(rungs, rungs + 1), (2 * rungs + 1, 0)], :both_listed)
  for at in 0..2 * rungs + 1 {
    if at != rungs {
      contests += List.filled(if at < rungs { 5 } else { 30 }, game(at, at + 1, :both_listed))
    }
  }

  model = fitted_to_contests(numbers_below(2 * rungs + 2), contests)
  expect items_are_balanced(model, contests) and groups_are_balanced(model, contests)

  // The two upsets are equally unlikely.
  logs = logs_of(model)
  expect (logs[rungs + 1] - logs[rungs]).is_near(logs[0] - logs[2 * rungs + 1], 1e-6)
}

test "a finite fit to contests is the likeliest, however the fields are listed" (seed: Int) {
  var rng = random.new(seed)
  for size in [2, 3, 6, 15] {
    count = rng.between(1, 8 * size)
    contests = random_contests(edit rng, size, count, 5)
    if PlackettLuce.fit_to_contests(numbers_below(size), contests) is :finite(model) {
      expect items_are_balanced(model, contests) and groups_are_balanced(model, contests)
      reordered = contests.map(contest => Contest { ..contest, field: contest.field.reversed() })
      expect logs_of(fitted_to_contests(numbers_below(size), reordered)) == logs_of(model)
    }
  }
}

test "full fields give the strengths or the warning that their rankings do" (
  first: Sketch,
  rest: List<Sketch>,
) {
  items = [3, 0, 4, 1, 2]
  rankings = rankings_from(5, first, rest)
  fit = PlackettLuce.fit_to_contests(items, with_full_fields(5, rankings))
  match PlackettLuce.fit(items, rankings) {
    :finite(expected) =>
      expect fit is :finite(model) and model.log_strengths() == expected.log_strengths()
    :no_finite_estimate(expected) =>
      expect fit is :no_finite_estimate(warning) and warning == expected
  }
}
