// Keeps a step from carrying an item far past one that beat it.
//
// Newton's method can't feel a defeat across a wide gap until the gap has almost closed. When the
// results are one-sided, nearly every step would overrun some such gap, and shortening the whole
// step for each in turn would take hundreds of steps. So only the items that would overrun are held
// back.

import math
import ../../contest { Outcome }
import ../../defeats
import ../total { Total }
import ./derivatives { Derivatives }

// Any gap may close by this much, so a short enough step is never changed.
const least_room = 0.5

pub type Headroom { losers_to: List<List<Size>>, extra_wins: F64 }

pub fn Headroom.new(size: Size, outcomes: [Outcome], extra_wins: F64) -> Headroom {
  var losers_to = List.filled(size, List<Size>())
  for (loser, winner) in defeats.losses(outcomes) { losers_to[winner].push(loser) }
  Headroom { losers_to, extra_wins }
}

// Returns how much of its planned rise each log strength has room for.
pub fn Headroom.limit(self, here: Derivatives, planned: [F64]) -> List<F64> {
  // A gap's *slack* is how far it can close before its spring is as stiff as all the loser's
  // others. The extra wins count too, or an item with nothing near it would have no room to rise.
  log_stiffnesses = here.stiffness_of_items().map(stiffness => (stiffness + @extra_wins).ln())
  var rises = copy planned

  // Every item loses the others' extra wins, so it has a gap to the total strength too.
  if @extra_wins > 0.0 {
    var total = Total {}
    for log in here.logs { total.add(log) }
    log_shares = here.logs.map(log => total.log_share(log))
    rise_of_total = math.dot(log_shares.map(log_share => log_share.exp()), planned)
    log_weight = (@extra_wins * F64(rises.size)).ln()
    for item, log_share in log_shares {
      slack = log_stiffnesses[item] - log_share - log_weight
      rises[item] = min(rises[item], rise_of_total + least_room + max(slack, 0.0))
    }
  }

  // Holding an item back may hold back those that it beat. This is Dijkstra's algorithm.
  var waiting = Heap.of(List.filled_by(rises.size, item => (rises[item], item)), is_lower)
  while waiting.pop(is_lower) is some((rise, winner)) {
    if rise > rises[winner] { continue }
    for loser in @losers_to[winner] {
      // The plan has already allowed for a gap with no slack.
      slack = log_stiffnesses[loser] + here.logs[winner] - here.logs[loser]
      room = if slack > 1.0 {
        least_room + slack
      } else {
        max(least_room, planned[loser] - planned[winner])
      }

      if rise + room < rises[loser] {
        rises[loser] = rise + room
        waiting.push((rises[loser], loser), is_lower)
      }
    }
  }

  rises
}

fn is_lower(a: (F64, Int), b: (F64, Int)) -> Bool { a.0 < b.0 }
