// The gradient of some contests' log likelihood at one guess of the log strengths, and the
// stiffnesses that its curvature is made from.

import math
import ./evidence { Evidence }
import ./hub { Hub }
import ./ledger { Ledger }
import ./pools { Pool, pools_of }

pub type Derivatives {
  pub readonly logs: List<F64>,
  pub readonly gradient: List<F64>,
  pub readonly tension: F64,           // About the total size of the pulls between items.
  pub readonly negligible_slope: F64,  // Rounding alone could give a Newton step this much.
  pub readonly pools: List<Pool>,
  pub readonly stiffnesses: List<F64>,  // One for each pool's spring.
  pub readonly hub: Hub?,
}

pub fn Derivatives.new(take logs: List<F64>, evidence: Evidence) -> Derivatives {
  pools = pools_of(logs, evidence.entrants)
  hub = Hub.of(logs, evidence)

  var ledger = Ledger.new(logs.size)
  stiffnesses = ledger.add_real_wins(pools, evidence.weight)
  if hub is some(found) { ledger.add_extra_wins(found, evidence.members) }
  gradient = ledger.surpluses(evidence.extra_wins)

  // Wins that nothing balances yet are pulls too.
  tension = max(ledger.tension, math.sum_of(gradient, slope => slope.abs()))
  negligible_slope = tension * coarseness(logs).powi(2)
  Derivatives { logs, gradient, tension, negligible_slope, pools, stiffnesses, hub }
}

// Returns how far rounding could move a log strength. The larger they are, the further that is.
fn coarseness(logs: [F64]) -> F64 { 1e-12 + 1e-15 * (logs.map(log => log.abs()).max() else 0.0) }

// Returns roughly the total stiffness of each item's springs.
pub fn Derivatives.stiffness_of_items(self) -> List<F64> {
  var totals = List.filled(@logs.size, 0.0)
  for at, pool in @pools {
    totals[pool.item] += @stiffnesses[at]
    totals[pool.rival] += @stiffnesses[at]
  }

  totals
}
