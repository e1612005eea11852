// Smoothing so slight that the likelihood hardly shows whether an unbeaten item's lead is right.

import random
import rankings { Mallows, PlackettLuce }
import ./helpers { numbers_below, with_full_fields }
import ./likeliest { leads_are_balanced, logs_of }

test "one long ranking is fitted, however slight the smoothing" {
  extra = each(1e-13, 1e-30, 1e-300)
  items = numbers_below(1000)
  logs = logs_of(PlackettLuce.fit_smoothed(items, [items], extra))

  // Each item has one real win, against the extra wins of all the items below it.
  for item in 0..999 {
    expect (logs[item] - logs[item + 1]).is_near(-(extra * F64(999 - item)).ln(), 1e-7)
  }
}

test "items that are never listed get the same strength" {
  extra = each(1e-13, 1e-300, 5e-324)
  rankings = List.filled_by(5, start => numbers_below(200).map(at => at ^ start))
  logs = logs_of(PlackettLuce.fit_smoothed(numbers_below(205), rankings, extra))
  for log in logs[200..] { expect log.is_near(logs[200], 1e-7) }
}

test "every lead is the likeliest, however slight the smoothing" (seed: Int, exponent: u8) {
  var rng = random.new(seed)
  size = rng.between(2, 12)
  voters = Mallows.new(rng.sample(numbers_below(size), size), rng.float().powi(2))
  rankings = List.filled_by(rng.between(1, 5), _ => {
    voters.draw_top(rng.between(1, 2 * size), () => rng.float())
  })

  for extra in [F64(10).powi(3 - Int(exponent) % 50), 1e-300, 5e-324] {
    model = PlackettLuce.fit_smoothed(numbers_below(size), rankings, extra)
    expect leads_are_balanced(model, with_full_fields(size, rankings), extra)
  }
}

// Here the gradient is all rounding, which mustn't send the log strengths so high that few digits
// are left for their differences.
test "leads that are near the rounding of a real win" {
  extra = each(1e-15, 1e-16, 1e-17)
  rankings = [numbers_below(9), numbers_below(6)]
  model = PlackettLuce.fit_smoothed(numbers_below(9), rankings, extra)
  expect leads_are_balanced(model, with_full_fields(9, rankings), extra)
}

test "a model is rebuilt exactly from its log strengths, but not from strengths that round to 0" {
  model = PlackettLuce.fit_smoothed([0, 1, 2, 3], [[0, 1, 2, 3]], 1e-200)
  upset = [0, 1, 3, 2]
  chance = model.probability(upset)
  expect chance.is_near(1e-200, 1e-207)
  expect PlackettLuce.from_log_strengths(model.log_strengths()).probability(upset) == chance
  expect PlackettLuce.new(model.strengths()).probability(upset).is_near(0.5, 1e-7)
}
