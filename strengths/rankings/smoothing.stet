// Finds the likeliest log strengths when each item is credited with some extra wins.
//
// Only those wins hold an unbeaten group to the items below it, and they may be too slight for
// Newton's method to see. So the items are cut into *tiers* below each unbeaten group, and each
// tier is fitted alone, with one stand-in for all the items below it. That loses nothing, because
// the likelihood is the product of the tiers' own.

import ../../problem { Problem }
import ./likelihood { Observation }
import ./maximize
import ../total { Total }
import ./unbeaten

// Fewer extra wins than this change nothing within a tier, and only widen its lead in proportion.
// That's worked out directly, since the stand-in's chances could underflow.
const slightest_wins = 1e-40

// The rankings are of the numbers below `size`.
pub fn likeliest_logs(size: Size, take rankings: List<List<Size>>, extra_wins: F64) -> List<F64>
    fails Problem {
  proved require unbeaten.are_rankings(size, rankings)

  fitted_wins = max(extra_wins, slightest_wins)
  further_lead = (fitted_wins / extra_wins).ln()

  // `log_left` is the logarithm of the share of the strength that's left for the lower tiers.
  var logs = List<F64?>.filled(size, none), log_left = 0.0, start = Size(0)
  for end in unbeaten.group_sizes(size, rankings) {
    rankings.retain(ranking => ranking.size > start)

    // The tier's members are numbered from 0 as they appear.
    var members = Map<Size, Size>()
    parts = rankings.map(ranking => {
      part = ranking[start..min(end, ranking.size)]
      part.map(item => Size(members.get_or_insert(item, members.size)))
    })

    shares = log_shares(members.size, size - end, parts, fitted_wins)
    for item, number in members { logs[item] = log_left + shares[number] }
    if end < size { log_left += shares[members.size] - further_lead }
    start = end
  }

  // The items that are never listed divide what's left equally.
  logs.map(log => log else (log_left - F64(size - start).ln()))
}

// Fits a tier of `size` items, and returns the logarithm of each one's share of the strength. If
// there are any items `below` it, their stand-in comes last.
fn log_shares(size: Size, below: Size, rankings: [List<Size>], extra_wins: F64) -> List<F64>
    fails Problem {
  // Only the ratio of the weights matters, and keeping them small stops their sums overflowing.
  unit = max(extra_wins, 1.0)
  var observations = rankings.map(ranking => Observation { ranking, weight: 1.0 / unit })
  for item in 0..size {
    observations.push(Observation { ranking: [item], weight: extra_wins / unit })
  }

  if below > 0 {
    observations.push(Observation { ranking: [size], weight: extra_wins / unit * F64(below) })
  }

  logs = maximize.likeliest_logs(size + Int(below > 0), observations)
  var total = Total {}
  for log in logs { total.add(log) }
  logs.map(log => total.log_share(log))
}
