// Shows what each check can see, by giving it strengths that are wrong.

import ./games { games, ladder }
import ./helpers { fitted_to_contests, numbered, numbers_below, with_full_fields }

fn raised(model: PlackettLuce<Int>, group: [Int], rise: F64) -> PlackettLuce<Int> {
  var logs = logs_of(model)
  for item in group { logs[item] += rise }
  PlackettLuce.from_log_strengths(numbered(logs))
}

test "only the check of groups sees newcomers who are misplaced beside a steep ladder" {
  contests =
    ladder(61, 9, 1, :winner_only) + games([(61, 62), (62, 61), (0, 61), (62, 60)], :winner_only)
  right = fitted_to_contests(numbers_below(63), contests)
  wrong = raised(right, [61, 62], 10.0)
  expect groups_are_balanced(right, contests) and not groups_are_balanced(wrong, contests)
  expect items_are_balanced(wrong, contests) and leads_are_balanced(wrong, contests)
}

test "only the check of items sees a tiny error at short odds" {
  contests = games([(0, 1), (1, 0)], :winner_only)
  right = PlackettLuce.new(numbered([1.0, 1.0]))
  wrong = raised(right, [0], 1e-8)
  expect items_are_balanced(right, contests) and not items_are_balanced(wrong, contests)
  expect groups_are_balanced(wrong, contests) and leads_are_balanced(wrong, contests)
}

test "only the check of leads sees a wrong lead under the slightest smoothing" {
  extra = 5e-324
  contests = with_full_fields(2, [[0]])
  right = PlackettLuce.fit_smoothed([0, 1], [[0]], extra)
  wrong = raised(right, [0], 0.1)
  expect leads_are_balanced(right, contests, extra)
  expect not leads_are_balanced(wrong, contests, extra)
  expect items_are_balanced(wrong, contests, extra) and groups_are_balanced(wrong, contests, extra)
}
