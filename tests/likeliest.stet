// Plain checks that fitted strengths are the likeliest. At the maximum, and only there, every group
// of items is *balanced*, or expected to win as many places as it did. Floats can't show all of
// that at once, so there are three checks:
//
// - `groups_are_balanced` is the one to start with, since it sees a misplaced group at long odds.
// - `items_are_balanced` is the finest where the odds are short, and the only one for large inputs.
// - `leads_are_balanced` is for slight smoothing, even where the chances underflow.
//
// The items are the numbers from 0. To check rankings, give them full fields. This isn't a .tests
// file, so that the scripts in test/ can import it.

import graph { UnionFind }
import math
import rankings { Contest, PlackettLuce }

// Returns the log strengths, indexed by item.
pub fn logs_of(model: PlackettLuce<Int>) -> List<F64> {
  model.log_strengths().sorted_by(((item, _)) => item).map(((_, log)) => log)
}

// Whether each item's expected wins are within the tolerance of its wins. This takes time in
// proportion to the items. It passes a misplaced group that's only held at long odds, since moving
// that group hardly changes anyone's expected wins.
pub fn items_are_balanced(
  model: PlackettLuce<Int>,
  contests: [Contest<Int>],
  extra_wins: F64 = 0.0,
  tolerance: F64 = 1e-9,
) -> Bool {
  var surpluses = List.filled(model.items().size, 0.0)
  for place in places_of(logs_of(model), contests, extra_wins) {
    for winner in place.winners { surpluses[winner] += place.times }
    for entrant in place.entrants { surpluses[entrant.item] -= place.wins() * entrant.chance }
  }

  surpluses.all(surplus => surplus.abs() < tolerance)
}

// Cuts the order of strength at each point, and returns whether the two sides expect as many upsets
// as each other, to 1 part in 1e7. Working in logarithms keeps that as strict when both are tiny.
// It passes a misplaced group that's level with other items, whose close results swamp its own.
pub fn leads_are_balanced(
  model: PlackettLuce<Int>,
  contests: [Contest<Int>],
  extra_wins: F64 = 0.0,
) -> Bool {
  logs = logs_of(model)
  places = places_of(logs, contests, extra_wins)
  order = model.items().sorted_by(item => -logs[item])
  for cut in 1..order.size {
    log_ratio = log_upsets(places, order[..cut]) - log_upsets(places, order[cut..])
    if not log_ratio.abs().exp().is_near(1.0, 1e-7) { return false }
  }

  true
}

// Joins the items, firmest pairs first, and returns whether each group that forms has log strengths
// within 1e-6 of where they belong. That's just as strict at any odds whose chances don't
// underflow. It takes time in proportion to the square of the items.
pub fn groups_are_balanced(
  model: PlackettLuce<Int>,
  contests: [Contest<Int>],
  extra_wins: F64 = 0.0,
) -> Bool {
  places = places_of(logs_of(model), contests, extra_wins)
  var pairs = List<(F64, Int, Int)>()
  for place in places {
    for at, entrant in place.entrants {
      for rival in place.entrants[..at] {
        pairs.push((place.wins() * entrant.chance * rival.chance, entrant.item, rival.item))
      }
    }
  }

  var groups = UnionFind.new()
  for (_, item, rival) in pairs.sorted_by(pair => -pair.0) {
    if groups.find(item) == groups.find(rival) { continue }
    labels = groups.labels(model.items().size)
    for member in [item, rival] {
      is_member = labels.map(label => label == labels[member])
      if not (misplacement(places, is_member) < 1e-6) { return false }
    }

    _ = groups.union(item, rival)
  }

  true
}

data Entrant { item: Int, chance: F64, log_chance: F64 }

// A place that each of the winners won `times` times, among the same entrants.
data Place { winners: List<Int>, times: F64, entrants: List<Entrant> }

fn Place.wins(self) -> F64 { @times * F64(@winners.size) }

fn places_of(logs: [F64], contests: [Contest<Int>], extra_wins: F64) -> List<Place> {
  var counts = Map<(Int, List<Int>), Int>()
  for contest in contests {
    for place, winner in contest.ranking {
      left = contest.field.filter(item => not contest.ranking[..place].has(item))
      counts.increment((winner, left))
    }
  }

  everyone = List.filled_by(logs.size, item => Int(item))
  counts.map(((winner, left), count) => {
    Place { winners: [winner], times: F64(count), entrants: entrants_of(left, logs) }
  }) + [Place { entrants: entrants_of(everyone, logs), winners: everyone, times: extra_wins }]
}

fn entrants_of(items: [Int], logs: [F64]) -> List<Entrant> {
  // Measuring from the strongest keeps the digits that a huge log strength would round away.
  top = items.map(item => logs[item]).max() else panic("someone won the place")
  log_total = log_sum(items.map(item => logs[item] - top))
  items.map(item => {
    log_chance = (logs[item] - top) - log_total
    Entrant { item, chance: log_chance.exp(), log_chance }
  })
}

// The logarithm of the sum of the numbers that have these logarithms.
fn log_sum(logs: [F64]) -> F64 {
  top = logs.max() else -F64.infinity()
  if top.is_finite() { top + math.sum_of(logs, log => (log - top).exp()).ln() } else { top }
}

// The logarithm of how many of this side's wins the other side was expected to take.
fn log_upsets(places: [Place], side: [Int]) -> F64 {
  log_sum(places.map(place => {
    winners = place.winners.count(winner => side.has(winner))
    rivals = place.entrants.filter(entrant => not side.has(entrant.item))
    place.times.ln() + F64(winners).ln() + log_sum(rivals.map(rival => rival.log_chance))
  }))
}

// A group's surplus over the variance of its wins says how far its log strengths have to move.
fn misplacement(places: [Place], is_member: [Bool]) -> F64 {
  var surplus = math.ExactSum.new(), variance = 0.0
  for place in places {
    var inside = 0.0, outside = 0.0
    for entrant in place.entrants {
      if is_member[entrant.item] { inside += entrant.chance } else { outside += entrant.chance }
    }

    // A chance near 1 is split in two, so that what it lacks isn't rounded away.
    is_favorite = inside > outside
    for winner in place.winners {
      surplus.add(place.times * F64(Int(is_member[winner]) - Int(is_favorite)))
      surplus.add(place.times * if is_favorite { outside } else { -inside })
      variance += place.times * inside * outside
    }
  }

  (surplus.value() / variance).abs()
}
