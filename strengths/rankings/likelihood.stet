// The likelihood of some rankings at one guess of the strengths, and what Newton's method needs of
// its derivatives. Each place of a ranking goes to one of the items that aren't above it.
//
// The work is in proportion to the items that the rankings list, however many they leave out. To
// manage that, the items are sorted by strength, and the ones that a ranking leaves out are taken
// as a *tail* of that order, less the few in it that are listed. The tail starts at the strongest
// item that's left out, so that the subtraction can't cancel most of the digits.

import ../total { Total }

// A ranking that counts `weight` times.
pub data Observation { ranking: List<Size>, weight: F64 }

// An item at the head of a pool, and how the pool's strength divides between it and the rest.
data Split { item: Size, share: F64, rest: F64 }

data Place {
  split: Split,
  share_of_tail: F64,  // This is 0 unless the item is in its ranking's tail.
}

// An observation, with how the strength divides at each of its places.
data WeighedRanking {
  places: List<Place>,
  weight: F64,
  tail: Size,     // Where the tail starts among the sorted items.
  left_out: F64,  // The share of the tail's strength that isn't listed.
}

pub type Likelihood { pub readonly log: F64, tails: List<Split>, rankings: List<WeighedRanking> }

pub fn Likelihood.new(logs: [F64], observations: [Observation]) -> Likelihood {
  order = List.filled_by(logs.size, item => Size(item)).sorted_by(item => -logs[item])
  var ranks = List.filled(logs.size, 0), totals = List.filled(logs.size + 1, Total {})
  var tails = List<Split>(), running = Total {}
  for rank, item in reverse order {
    ranks[item] = rank
    tails.push(join_pool(edit running, item, logs[item]))
    totals[rank] = running
  }

  tails.reverse()

  var log = 0.0, rankings = List<WeighedRanking>(), is_listed = List.filled(logs.size, false)
  for observation in observations {
    for item in observation.ranking { is_listed[item] = true }
    tail = order.find_where(item => not is_listed[item]) else order.size
    for item in observation.ranking { is_listed[item] = false }

    shares_of_tail = observation.ranking.map(item => {
      if ranks[item] > tail { totals[tail].log_share(logs[item]).exp() } else { 0.0 }
    })

    var left_out = 1.0
    for share in shares_of_tail { left_out -= share }
    var pool = Total { ..totals[tail], multiple: totals[tail].multiple * left_out }
    var places = List<Place>()
    for at, item in reverse observation.ranking {
      split = join_pool(edit pool, item, logs[item])
      places.push(Place { split, share_of_tail: shares_of_tail[at] })
      log += observation.weight * pool.log_share(logs[item])
    }

    places.reverse()
    rankings.push(WeighedRanking { places, weight: observation.weight, tail, left_out })
  }

  Likelihood { log, tails, rankings }
}

// Adds an item to a pool, and returns how the pool's strength then divides.
fn join_pool(edit pool: Total, item: Size, log_strength: F64) -> Split {
  before = pool
  pool.add(log_strength)
  share = (log_strength - pool.log_largest).exp() / pool.multiple
  rest = before.multiple * (before.log_largest - pool.log_largest).exp() / pool.multiple
  Split { item, share, rest }
}

pub fn Likelihood.strongest_first(self) -> List<Size> { @tails.map(split => split.item) }

// Returns how many places each item is expected to win.
pub fn Likelihood.expected_wins(self) -> List<F64> {
  @expected_payouts(List.filled(@tails.size, 1.0))
}

// Returns each item's expected winnings, if each place pays the mean of its candidates' `values`,
// weighted by their chances. That's the sum of p pᵀ values, where p is a place's chances.
pub fn Likelihood.expected_payouts(self, values: [F64]) -> List<F64> {
  var tail_means = List.filled(@tails.size + 1, 0.0)
  for rank, split in reverse @tails {
    tail_means[rank] = split.share * values[split.item] + split.rest * tail_means[rank + 1]
  }

  var payouts = List.filled(@tails.size, 0.0), owed_to_tails = List.filled(@tails.size + 1, 0.0)
  var means = List.filled(@tails.size, 0.0)
  for ranking in @rankings {
    // The means are built up from the items that are left out.
    var mean = tail_means[ranking.tail]
    for place in ranking.places { mean -= place.share_of_tail * values[place.split.item] }
    mean /= ranking.left_out
    for at, place in reverse ranking.places {
      mean = place.split.share * values[place.split.item] + place.split.rest * mean
      means[at] = mean
    }

    // The payments are passed down from the top, and each item keeps its share.
    var owed = 0.0
    for at, place in ranking.places {
      owed += ranking.weight * means[at]
      payouts[place.split.item] += owed * place.split.share
      owed *= place.split.rest
    }

    // The whole tail is paid at the same rate, so its listed items hand theirs back.
    owed /= ranking.left_out
    owed_to_tails[ranking.tail] += owed
    for place in ranking.places { payouts[place.split.item] -= owed * place.share_of_tail }
  }

  var owed = 0.0
  for rank, split in @tails {
    owed += owed_to_tails[rank]
    payouts[split.item] += owed * split.share
    owed *= split.rest
  }

  payouts
}
