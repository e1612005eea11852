// Smoothing so slight that the likelihood hardly shows whether an unbeaten item's lead is right.

import rankings { PlackettLuce }
import ./helpers { numbers_below }

test "one long ranking is fitted, however slight the smoothing" {
  extra = each(1e-13, 1e-30, 1e-300)
  items = numbers_below(1000)
  logs = PlackettLuce.fit_smoothed(items, [items], extra).log_strengths().map(((_, log)) => log)

  // Each item has one real win, against the extra wins of all the items below it.
  for item in 0..999 {
    expect (logs[item] - logs[item + 1]).is_near(-(extra * F64(999 - item)).ln(), 1e-7)
  }
}

test "items that are never listed get the same strength" {
  extra = each(1e-13, 1e-300, 5e-324)
  rankings = List.filled_by(5, start => numbers_below(200).map(at => at ^ start))
  logs = PlackettLuce.fit_smoothed(numbers_below(205), rankings, extra).log_strengths()
  for (_, log) in logs[200..] { expect log.is_near(logs[200].1, 1e-7) }
}
