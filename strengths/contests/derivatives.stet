// The gradient of some contests' log likelihood at one guess of the log strengths, and the
// stiffnesses that its curvature is made from.

import math
import ./evidence { Evidence }
import ./hub { Hub }
import ./pools { Pool, pools_of }
import ./sum { Sum }

pub type Derivatives {
  pub readonly logs: List<F64>,
  pub readonly gradient: List<F64>,
  pub readonly tension: F64,           // About the total size of the pulls between items.
  pub readonly negligible_slope: F64,  // Rounding alone could give a Newton step this much.
  pub readonly pools: List<Pool>,
  pub readonly stiffnesses: List<F64>,  // One for each pool's spring.
  pub readonly hub: Hub?,
}

// What an item won from its rivals less what they won from it, and the same for expected wins. The
// wins are counted apart, so that where they cancel, the slightest chance still shows.
data Account {
  wins: F64 = 0.0,
  credits: Int = 0,  // How many members' extra wins it has.
  expected: Sum = Sum(),
}

fn Account.surplus(self, extra_wins: F64) -> F64 {
  extra = F64(@credits) * extra_wins
  extra_error = F64(@credits).mul_add(extra_wins, -extra)
  var surplus = Sum(@wins)
  for term in [extra, extra_error, -@expected.rounded, -@expected.error] { surplus.add(term) }
  surplus.value()
}

// A group may have a million results among its members, and be held in place by a millionth of a
// win. So each pull is added to one item and taken from its rival, in sums that keep their rounding
// errors. The results within a group then cancel out.
pub fn Derivatives.new(take logs: List<F64>, evidence: Evidence) -> Derivatives {
  pools = pools_of(logs, evidence.entrants)
  var accounts = List.filled(logs.size, Account {}), stiffnesses = List.filled(pools.size, 0.0)

  // `owed` is how many of the places so far were expected to go to the entrants that are left.
  var owed = Sum(), tension = 0.0
  for at, pool in pools {
    Pool { item, rival, share, rest, lead, .. } = pool
    wins = if pool.is_listed { evidence.weight } else { 0.0 }
    owed.add(wins)
    places = owed.value()

    // Small shares are subtracted exactly, or the rounding of a whole long field would fall on its
    // strongest item. Subtracting a large one would lose what's left.
    if share < 0.5 { owed.add(-places * share) } else { owed = Sum(places * rest) }
    owed.settle()
    stiffnesses[at] = owed.rounded * share
    if item == rival { continue }

    // The strongest of a pool has been handed the pulls of everyone above, and hands those on too.
    // Their rounding error goes with them, or it would be left behind as a false pull.
    is_strongest = lead > 0.0
    expected = if is_strongest { -owed.rounded } else { places * share }
    for (side, sign) in [(item, 1.0), (rival, -1.0)] {
      edit account = accounts[side]
      if is_strongest {
        account.expected.add_sum(owed, -sign)
      } else {
        account.expected.add(sign * expected)
        account.wins += sign * wins
      }
    }

    tension += expected.abs()
  }

  hub = Hub.of(logs, evidence)
  if hub is some(found) {
    for item, expected in found.stiffnesses {
      if item == found.strongest { continue }
      for (side, sign) in [(item, 1), (found.strongest, -1)] {
        accounts[side].credits += sign * evidence.members[item].count
        accounts[side].expected.add(F64(sign) * expected)
      }

      tension += expected
    }
  }

  gradient = accounts.map(account => account.surplus(evidence.extra_wins))

  // Wins that nothing balances yet are pulls too.
  tension = max(tension, math.sum_of(gradient, slope => slope.abs()))

  // The larger the logs are, the more coarsely they're rounded.
  coarseness = 1e-12 + 1e-15 * (logs.map(log => log.abs()).max() else 0.0)
  Derivatives {
    gradient,
    logs,
    tension,
    negligible_slope: tension * coarseness.powi(2),
    pools,
    stiffnesses,
    hub,
  }
}

// Returns roughly the total stiffness of each item's springs.
pub fn Derivatives.stiffness_of_items(self) -> List<F64> {
  var totals = List.filled(@logs.size, 0.0)
  for at, pool in @pools {
    totals[pool.item] += @stiffnesses[at]
    totals[pool.rival] += @stiffnesses[at]
  }

  totals
}
