// A plain check that log strengths are the likeliest, which is just as strict at any odds.
//
// At the maximum, and only there, every group is expected to win as many places as it did. Its
// surplus over the variance of its wins says how far its log strengths would have to move. That's
// tried for each group that forms as the items are joined, firmest pairs first.

import graph { UnionFind }
import math
import rankings { Contest }
import ./helpers { numbers_below }

// A place that each of the winners won `times` times, against the same pool.
data Place { winners: List<Int>, times: F64, chances: List<(Int, F64)> }

fn chances_in(pool: [Int], logs: [F64]) -> List<(Int, F64)> {
  pool.map(item => (item, 1.0 / math.sum_of(pool, rival => (logs[rival] - logs[item]).exp())))
}

fn places_of(logs: [F64], contests: [Contest<Int>], extra_wins: F64) -> List<Place> {
  var counts = Map<(Int, List<Int>), Int>()
  for contest in contests {
    for place, winner in contest.ranking {
      pool = contest.field.filter(item => not contest.ranking[..place].has(item))
      counts.increment((winner, pool))
    }
  }

  everyone = numbers_below(logs.size)
  counts.map(((winner, pool), count) => {
    Place { winners: [winner], times: F64(count), chances: chances_in(pool, logs) }
  }) + [Place { chances: chances_in(everyone, logs), winners: everyone, times: extra_wins }]
}

fn misplacement(places: [Place], is_member: [Bool]) -> F64 {
  var surplus = math.ExactSum.new(), variance = 0.0
  for place in places {
    var inside = 0.0, outside = 0.0
    for (item, chance) in place.chances {
      if is_member[item] { inside += chance } else { outside += chance }
    }

    // A chance near 1 is split in two, so that what it lacks isn't rounded away.
    is_favorite = inside > outside
    for winner in place.winners {
      surplus.add(place.times * F64(Int(is_member[winner]) - Int(is_favorite)))
      surplus.add(place.times * if is_favorite { outside } else { -inside })
      variance += place.times * inside * outside
    }
  }

  (surplus.value() / variance).abs()
}

pub fn expect_balanced(logs: [F64], contests: [Contest<Int>], extra_wins: F64) {
  places = places_of(logs, contests, extra_wins)
  var pairs = List<(F64, Int, Int)>()
  for place in places {
    for at, (item, chance) in place.chances {
      for (rival, rival_chance) in place.chances[..at] {
        pairs.push((place.times * F64(place.winners.size) * chance * rival_chance, item, rival))
      }
    }
  }

  var groups = UnionFind.new()
  for (_, item, rival) in pairs.sorted_by(pair => -pair.0) {
    if groups.find(item) == groups.find(rival) { continue }
    labels = groups.labels(logs.size)
    for member in [item, rival] {
      expect misplacement(places, labels.map(label => label == labels[member])) < 1e-6
    }

    _ = groups.union(item, rival)
  }
}
