// Smoothing so slight that the likelihood hardly shows whether an unbeaten item's lead is right.

import math
import random
import rankings { Mallows, PlackettLuce }
import ./helpers { numbers_below }

test "one long ranking is fitted, however slight the smoothing" {
  extra = each(1e-13, 1e-30, 1e-300)
  items = numbers_below(1000)
  logs = PlackettLuce.fit_smoothed(items, [items], extra).log_strengths().map(((_, log)) => log)

  // Each item has one real win, against the extra wins of all the items below it.
  for item in 0..999 {
    expect (logs[item] - logs[item + 1]).is_near(-(extra * F64(999 - item)).ln(), 1e-7)
  }
}

test "items that are never listed get the same strength" {
  extra = each(1e-13, 1e-300, 5e-324)
  rankings = List.filled_by(5, start => numbers_below(200).map(at => at ^ start))
  logs = PlackettLuce.fit_smoothed(numbers_below(205), rankings, extra).log_strengths()
  for (_, log) in logs[200..] { expect log.is_near(logs[200].1, 1e-7) }
}

// One place of a ranking, or an item's extra wins.
data Place { winner: Int, entrants: List<Int>, log_weight: F64 }

fn places_of(size: Size, rankings: [List<Int>], extra_wins: F64) -> List<Place> {
  items = numbers_below(size)
  var places = items.map(winner => Place { winner, entrants: items, log_weight: extra_wins.ln() })
  for ranking in rankings {
    for at, winner in ranking {
      entrants = items.filter(item => not ranking[..at].has(item))
      places.push(Place { winner, entrants, log_weight: 0.0 })
    }
  }

  places
}

// The logarithm of the sum of the numbers that have these logarithms.
fn log_sum(logs: [F64]) -> F64 {
  top = logs.max() else -F64.infinity()
  if top.is_finite() { top + math.sum_of(logs, log => (log - top).exp()).ln() } else { top }
}

// The logarithm of how many of one side's wins the other side was expected to take.
fn log_upsets(logs: [F64], places: [Place], is_on_side: fn(Int) -> Bool) -> F64 {
  log_sum(places.filter(place => is_on_side(place.winner)).map(place => {
    rivals = place.entrants.filter(item => not is_on_side(item))
    place.log_weight
      + log_sum(rivals.map(item => logs[item]))
      - log_sum(place.entrants.map(item => logs[item]))
  }))
}

// At the maximum, and only there, the two sides of every cut expect as many upsets as each other.
// Comparing their logarithms is just as strict when both are tiny.
fn expect_likeliest_leads(size: Size, rankings: [List<Int>], extra: F64) {
  model = PlackettLuce.fit_smoothed(numbers_below(size), rankings, extra)
  logs = model.log_strengths().map(((_, log)) => log)
  order = numbers_below(size).sorted_by(item => -logs[item])
  places = places_of(size, rankings, extra)
  for cut in 1..size {
    expect log_upsets(logs, places, item => order[..cut].has(item))
      .is_near(log_upsets(logs, places, item => order[cut..].has(item)), 1e-7)
  }
}

test "every lead is the likeliest, however slight the smoothing" (seed: Int, exponent: u8) {
  var rng = random.new(seed)
  size = rng.between(2, 12)
  voters = Mallows.new(rng.sample(numbers_below(size), size), rng.float().powi(2))
  rankings = List.filled_by(rng.between(1, 5), _ => {
    voters.draw_top(rng.between(1, 2 * size), () => rng.float())
  })

  for extra in [F64(10).powi(3 - Int(exponent) % 50), 1e-300, 5e-324] {
    expect_likeliest_leads(size, rankings, extra)
  }
}

// Here the gradient is all rounding, which mustn't send the log strengths so high that few digits
// are left for their differences.
test "leads that are near the rounding of a real win" {
  expect_likeliest_leads(9, [numbers_below(9), numbers_below(6)], each(1e-15, 1e-16, 1e-17))
}

test "a model is rebuilt exactly from its log strengths, but not from strengths that round to 0" {
  model = PlackettLuce.fit_smoothed([0, 1, 2, 3], [[0, 1, 2, 3]], 1e-200)
  upset = [0, 1, 3, 2]
  chance = model.probability(upset)
  expect chance.is_near(1e-200, 1e-207)
  expect PlackettLuce.from_log_strengths(model.log_strengths()).probability(upset) == chance
  expect PlackettLuce.new(model.strengths()).probability(upset).is_near(0.5, 1e-7)
}
