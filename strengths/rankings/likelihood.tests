import math
import ../../tests/helpers { Sketch, numbers_below, rankings_from }

// Strengths that are close, and some so far apart that a sum would swallow the weaker.
table Level  | log: F64 {
  negligible | -60.0
  weak       | -1.5
  middling   | 0.0
  strong     | 0.7
  dominant   | 50.0
}

test "it agrees with filling each place in turn" (
  levels: [Level; 5],
  first: Sketch,
  rest: [Sketch; 3],
) {
  logs = levels.map(level => level.log)
  values = [0.5, -2.0, 1.0, 3.0, 0.0]
  rankings = rankings_from(5, first, rest)

  var log = 0.0, payouts = [0.0; 5]
  for ranking in rankings {
    for place, winner in ranking {
      entrants = numbers_below(5).filter(item => not ranking[..place].has(item))
      total = math.sum_of(entrants, item => logs[item].exp())
      mean = math.sum_of(entrants, item => logs[item].exp() / total * values[item])
      log += 2.0 * (logs[winner].exp() / total).ln()
      for item in entrants { payouts[item] += 2.0 * logs[item].exp() / total * mean }
    }
  }

  likelihood = Likelihood.new(logs, rankings.map(ranking => {
    Observation { ranking: ranking.map(item => Size(item)), weight: 2.0 }
  }))

  expect likelihood.log.is_near(log, 1e-10)
  for item, payout in likelihood.expected_payouts(values) {
    expect payout.is_near(payouts[item], 1e-12)
  }
}
