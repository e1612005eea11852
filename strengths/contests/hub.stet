// Extra wins act as a spring from each item to a *hub*, which stands for the total strength.

import math
import ../curvature { moved }
import ./evidence { Evidence }

// The strongest item is everyone's rival for the extra wins. Without any, there are no springs.
pub data Hub { strongest: Size = 0, gaps: List<F64> = [], stiffnesses: List<F64> = [] }

pub fn Hub.new(logs: [F64], evidence: Evidence) -> Hub {
  if evidence.extra_wins == 0.0 { return Hub {} }
  starts = evidence.members.map(members => members.head_start)
  strongest = moved(logs, starts, 1.0).find_max_by(log => log) else panic("there's an item")
  gaps = List.filled_by(logs.size, item => {
    (logs[strongest] - logs[item]) + (starts[strongest] - starts[item])
  })

  // The shares have to add up to 1 very closely, since the strongest item is left with any error.
  strengths = gaps.map(gap => (-gap).exp())
  all_wins = evidence.extra_wins * F64(evidence.members.sum(members => members.count))
  total = math.exact_sum(strengths)
  Hub { strongest, gaps, stiffnesses: strengths.map(strength => all_wins * (strength / total)) }
}

// Returns how much further the hub moves than the strongest item, when its springs balance.
pub fn Hub.offset(self, moves: [F64]) -> F64 {
  if @stiffnesses.is_empty() { return 0.0 }
  pull = math.sum_of_pairs(
    @stiffnesses,
    moves,
    (stiffness, move) => stiffness * (move - moves[@strongest]),
  )
  pull / math.sum(@stiffnesses)
}
