// Each entrant heads a *pool* of itself and the entrants after it in its contest. Working with
// these takes time in proportion to the fields' sizes, and not to the number of pairs in them.

import ./evidence { Entrant }
import ./sum { Sum }

// A pool's strength divides into its item's `share` and the `rest`, whose strongest is the `rival`.
// A last entrant is its own rival and has no rest, so nothing that's passed from pool to pool
// reaches another contest.
pub data Pool {
  item: u32,
  rival: u32,
  share: F64,
  rest: F64,
  lead: F64,  // The item's log strength less the rival's.
  is_listed: Bool,
  is_last: Bool,
}

// How far a pool's mean moves from its strongest item, when its own item moves by 1.
pub fn Pool.sway(self) -> F64 {
  if @lead > 0.0 { -@rest } else { @share }
}

pub fn pools_of(logs: [F64], entrants: [Entrant]) -> List<Pool> {
  // The strength so far is kept as a multiple of the rival's, so it can't overflow or vanish.
  var pools = List<Pool>(), rival = u32(0), rival_start = 0.0, multiple = Sum()
  pools.reserve(entrants.size)
  for entrant in reverse entrants {
    Entrant { item, head_start, is_listed, is_last } = entrant
    if is_last { (rival, rival_start, multiple) = (item, head_start, Sum()) }
    lead = (logs[item] - logs[rival]) + (head_start - rival_start)
    if lead > 0.0 { multiple = Sum(multiple.value() * (-lead).exp()) }
    own = if lead > 0.0 { 1.0 } else { lead.exp() }
    others = multiple.value()
    multiple.add(own)

    total = multiple.value()
    pools.push(Pool {
      item,
      rival,
      share: own / total,
      rest: others / total,
      lead,
      is_listed,
      is_last,
    })

    if lead > 0.0 { (rival, rival_start) = (item, head_start) }
  }

  pools.reverse()
  pools
}
