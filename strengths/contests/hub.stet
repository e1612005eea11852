// Extra wins act as a spring from each item to a *hub*, which stands for the total strength.

import math
import ../newton { moved }
import ./evidence { Evidence }
import ./springs { Spring }

pub data Hub {
  strongest: Size,  // This item is everyone's rival for the extra wins.
  gaps: List<F64>,  // How far each item's log strength is below the strongest's.
  stiffnesses: List<F64>,
}

// Returns none if there are no extra wins.
pub fn Hub.of(logs: [F64], evidence: Evidence) -> Hub? {
  if evidence.extra_wins == 0.0 { return none }
  starts = evidence.members.map(members => members.head_start)
  strongest = moved(logs, starts, 1.0).find_max_by(log => log) else panic("there's an item")
  gaps = List.filled_by(logs.size, item => {
    (logs[strongest] - logs[item]) + (starts[strongest] - starts[item])
  })

  // The shares have to add up to 1 very closely, since the strongest item is left with any error.
  strengths = gaps.map(gap => (-gap).exp())
  all_wins = evidence.extra_wins * F64(evidence.members.sum(members => members.count))
  total = math.exact_sum(strengths)
  Hub { strongest, gaps, stiffnesses: strengths.map(strength => all_wins * (strength / total)) }
}

// Returns the hub's springs, with this item or joint standing in for it.
pub fn Hub.springs_to(self, stand_in: Size) -> List<Spring> {
  List.filled_by(@stiffnesses.size, item => {
    Spring { from: item, to: stand_in, stiffness: @stiffnesses[item] }
  })
}

// Adds the pulls that it takes to move the items this far against the hub's springs.
pub fn Hub.add_pulls(self, moves: [F64], edit pulls: [F64]) {
  offset = @offset(moves)
  for item, stiffness in @stiffnesses {
    if item == @strongest { continue }
    pull = stiffness * ((moves[item] - moves[@strongest]) - offset)
    pulls[item] += pull
    pulls[@strongest] -= pull
  }
}

// Returns how far the hub moves when the items move this far.
pub fn Hub.drift(self, moves: [F64]) -> F64 { moves[@strongest] + @offset(moves) }

// Returns how much further the hub moves than the strongest item, when its springs balance.
fn Hub.offset(self, moves: [F64]) -> F64 {
  pull = math.sum_of_pairs(@stiffnesses, moves, (stiffness, move) => {
    stiffness * (move - moves[@strongest])
  })

  pull / math.sum(@stiffnesses)
}
