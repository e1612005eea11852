// What the fits refuse, and what they say about it.

import rankings { BadContest, Contest, Mallows, PlackettLuce, Problem }
import ./helpers { among, letters }

type Fit = noise | reference | strengths | smoothed

fn Fit.run(self, items: Str, contests: [Contest<Text>]) fails Problem | BadContest {
  match self {
    :noise => _ = Mallows.fit_noise_to_contests(letters(items), contests)
    :reference => _ = Mallows.fit_to_contests(letters(items), contests)
    :strengths => _ = PlackettLuce.fit_to_contests(letters(items), contests)
    :smoothed => _ = PlackettLuce.fit_smoothed_to_contests(letters(items), contests, 0.5)
  }
}

test "each fit says which contest is bad, and where" {
  fit = each(Fit.all)
  (bad, expected) = each<(Contest<Text>, BadContest)>(
    (among("ab", "ac"), :outsider_in_ranking(1, 1)),
    (among("aba", "b"), :repeated_in_field(1, 2)),
    (among("za", ""), :unknown_in_field(1, 0)),
    (among("ab", "bab"), :repeated_in_ranking(1, 2)),
    (among("ab", "z"), :outsider_in_ranking(1, 0)),
    (among("", "a"), :outsider_in_ranking(1, 0)),
    (among("abz", "c"), :unknown_in_field(1, 2)),
  )

  expect fit.run("abc", [among("ab", "ab"), bad]) fails BadContest(found) and found == expected

  // An empty ranking still has an index, and only the first bad contest is named.
  expect fit.run("abc", [among("c", ""), bad, among("cc", "")]) fails BadContest(first)
    and first == expected
}

test "each fit needs a ranking that isn't empty, and items that aren't repeated" {
  fit = each(Fit.all)
  expect fit.run("ab", []) fails Problem.no_rankings
  expect fit.run("ab", [among("ab", ""), among("", "")]) fails Problem.no_rankings
  expect fit.run("aba", [among("ab", "a")]) fails Problem.repeated_item(2)
}

test "smoothing contests refuses bad extra wins" {
  extra_wins = each(0.0, -1.0, F64.infinity(), F64.nan())
  expect PlackettLuce.fit_smoothed_to_contests(
    letters("abc"),
    [among("ab", "a")],
    extra_wins,
  ) fails Problem.bad_extra_wins(_)
}

test "a bad contest is described in words" {
  expect "{BadContest.repeated_in_field(1, 2)}"
    == "in the field of the contest at index 1, the item at index 2 is a repeat"
  expect "{BadContest.unknown_in_field(1, 2)}"
    == "in the field of the contest at index 1, the item at index 2 isn't one of the model's"
  expect "{BadContest.repeated_in_ranking(1, 2)}"
    == "in the ranking of the contest at index 1, the item at index 2 is a repeat"
  expect "{BadContest.outsider_in_ranking(1, 2)}"
    == "in the ranking of the contest at index 1, the item at index 2 isn't in the field"
}
