// What Newton's method needs to know about the log likelihood of some contests, at one guess of the
// log strengths.
//
// Each entrant heads a *pool* of itself and the entrants after it in its contest. The curvature is
// that of a spring from each entrant to the mean of the rest of its pool, weighted by strength. So
// the work is in proportion to the fields' sizes, and not to the number of pairs in them. Extra
// wins add a spring from each item to a *hub*, which stands for the total strength.

import math
import ../curvature { conjugate_gradients, moved }
import ./defeats
import ./evidence { Entrant, Evidence }
import ./springs { Network, Spring }
import ./sum { Sum }

// A pool's strength divides into its item's `share` and the `rest`, whose strongest is the `rival`.
// A last entrant is its own rival and has no rest, so nothing that's passed from pool to pool
// reaches another contest.
data Pool {
  item: u32,
  rival: u32,
  share: F64,
  rest: F64,
  lead: F64,  // The item's log strength less the rival's.
  is_listed: Bool,
  is_last: Bool,
}

// How far a pool's mean moves from its strongest item, when its own item moves by 1.
fn Pool.sway(self) -> F64 {
  if @lead > 0.0 { -@rest } else { @share }
}

fn pools_of(logs: [F64], entrants: [Entrant]) -> List<Pool> {
  // The strength so far is kept as a multiple of the rival's, so it can't overflow or vanish.
  var pools = List<Pool>(), rival = u32(0), rival_start = 0.0, multiple = Sum()
  pools.reserve(entrants.size)
  for entrant in reverse entrants {
    Entrant { item, head_start, is_listed, is_last } = entrant
    if is_last { (rival, rival_start, multiple) = (item, head_start, Sum()) }
    lead = (logs[item] - logs[rival]) + (head_start - rival_start)
    if lead > 0.0 { multiple = Sum(multiple.value() * (-lead).exp()) }
    own = if lead > 0.0 { 1.0 } else { lead.exp() }
    others = multiple.value()
    multiple.add(own)

    total = multiple.value()
    pools.push(Pool {
      item,
      rival,
      share: own / total,
      rest: others / total,
      lead,
      is_listed,
      is_last,
    })

    if lead > 0.0 { (rival, rival_start) = (item, head_start) }
  }

  pools.reverse()
  pools
}

// The strongest item is everyone's rival for the extra wins. Without any, there are no springs.
data Hub { strongest: Size = 0, gaps: List<F64> = [], stiffnesses: List<F64> = [] }

fn Hub.new(logs: [F64], evidence: Evidence) -> Hub {
  if evidence.extra_wins == 0.0 { return Hub {} }
  starts = evidence.members.map(members => members.head_start)
  strongest = moved(logs, starts, 1.0).find_max_by(log => log) else panic("there's an item")
  gaps = List.filled_by(logs.size, item => {
    (logs[strongest] - logs[item]) + (starts[strongest] - starts[item])
  })

  // The shares have to add up to 1 very closely, since the strongest item is left with any error.
  strengths = gaps.map(gap => (-gap).exp())
  all_wins = evidence.extra_wins * F64(evidence.members.sum(members => members.count))
  total = math.exact_sum(strengths)
  Hub { strongest, gaps, stiffnesses: strengths.map(strength => all_wins * (strength / total)) }
}

pub type Derivatives {
  pub readonly logs: List<F64>,
  pub readonly gradient: List<F64>,
  pub readonly tension: F64,           // About the total size of the pulls between items.
  pub readonly negligible_slope: F64,  // Rounding alone could give a Newton step this much.
  pools: List<Pool>,
  stiffnesses: List<F64>,
  hub: Hub,
}

// What an item won from its rivals less what they won from it, and the same for expected wins. The
// wins are counted apart, so that where they cancel, the slightest chance still shows.
data Account {
  wins: F64 = 0.0,
  credits: Int = 0,  // How many members' extra wins it has.
  expected: Sum = Sum(),
}

fn Account.surplus(self, extra_wins: F64) -> F64 {
  extra = F64(@credits) * extra_wins
  extra_error = F64(@credits).mul_add(extra_wins, -extra)
  var surplus = Sum(@wins)
  for term in [extra, extra_error, -@expected.rounded, -@expected.error] { surplus.add(term) }
  surplus.value()
}

// A group may have a million results among its members, and be held in place by a millionth of a
// win. So each pull is added to one item and taken from its rival, in sums that keep their rounding
// errors. The results within a group then cancel out.
pub fn Derivatives.new(take logs: List<F64>, evidence: Evidence) -> Derivatives {
  pools = pools_of(logs, evidence.entrants)
  var accounts = List.filled(logs.size, Account {}), stiffnesses = List.filled(pools.size, 0.0)

  // `owed` is how many of the places so far were expected to go to the entrants that are left.
  var owed = Sum(), tension = 0.0
  for at, pool in pools {
    Pool { item, rival, share, rest, lead, .. } = pool
    wins = if pool.is_listed { evidence.weight } else { 0.0 }
    owed.add(wins)
    places = owed.value()

    // Small shares are subtracted exactly, or the rounding of a whole long field would fall on its
    // strongest item. Subtracting a large one would lose what's left.
    if share < 0.5 { owed.add(-places * share) } else { owed = Sum(places * rest) }
    owed.settle()
    stiffnesses[at] = owed.rounded * share
    if item == rival { continue }

    // The strongest of a pool has been handed the pulls of everyone above, and hands those on too.
    // Their rounding error goes with them, or it would be left behind as a false pull.
    is_strongest = lead > 0.0
    expected = if is_strongest { -owed.rounded } else { places * share }
    for (side, sign) in [(item, 1.0), (rival, -1.0)] {
      edit account = accounts[side]
      if is_strongest {
        account.expected.add_sum(owed, -sign)
      } else {
        account.expected.add(sign * expected)
        account.wins += sign * wins
      }
    }

    tension += expected.abs()
  }

  hub = Hub.new(logs, evidence)
  for item, expected in hub.stiffnesses {
    if item == hub.strongest { continue }
    for (side, sign) in [(item, 1), (hub.strongest, -1)] {
      accounts[side].credits += sign * evidence.members[item].count
      accounts[side].expected.add(F64(sign) * expected)
    }

    tension += expected
  }

  gradient = accounts.map(account => account.surplus(evidence.extra_wins))

  // Wins that nothing balances yet are pulls too.
  tension = max(tension, math.sum_of(gradient, slope => slope.abs()))

  // The larger the logs are, the more coarsely they're rounded.
  coarseness = 1e-12 + 1e-15 * (logs.map(log => log.abs()).max() else 0.0)
  Derivatives {
    gradient,
    logs,
    tension,
    negligible_slope: tension * coarseness.powi(2),
    pools,
    stiffnesses,
    hub,
  }
}

// Returns roughly the total stiffness of each item's springs.
pub fn Derivatives.stiffness_of_items(self) -> List<F64> {
  var totals = List.filled(@logs.size, 0.0)
  for at, pool in @pools {
    totals[pool.item] += @stiffnesses[at]
    totals[pool.rival] += @stiffnesses[at]
  }

  totals
}

// Numbers the groups that are held together by springs this stiff, and returns each item's group.
// The stiffest spring always counts, so there are fewer groups than items.
pub fn Derivatives.groups(self, stiffness: F64) -> List<Size> {
  var springs = List.filled_by(@hub.stiffnesses.size, item => {
    Spring { from: item, to: @hub.strongest, stiffness: @hub.stiffnesses[item] }
  })

  for at, pool in @pools {
    springs.push(Spring { from: pool.item, to: pool.rival, stiffness: @stiffnesses[at] })
  }

  springs.retain(spring => spring.from != spring.to)
  least = min(stiffness, springs.map(spring => spring.stiffness).max() else stiffness)
  links = springs
    .filter(spring => spring.stiffness >= least)
    .map(spring => (Int(spring.from), Int(spring.to)))
  defeats.graph_of(@logs.size, links).connected_components().labels.map(group => Size(group))
}

// The second derivatives, negated. There's a stiffness for each pool's spring.
pub type Curvature { pools: [Pool], stiffnesses: List<F64>, hub: Hub }

// A spring across a wide gap is so slack that Newton's method would leap far past where it
// tightens. So each one is stiffened, by enough that closing its gap would cost about `damping`.
pub fn Derivatives.curvature(self, damping: F64) -> Curvature {
  // An unlisted item's gap is from the favorite for the last listed place.
  var stiffnesses = copy @stiffnesses, below_favorite = 0.0
  for at, pool in @pools {
    if pool.is_last { continue }
    if pool.is_listed { below_favorite = 0.0 }
    stiffnesses[at] += stiffening(damping, below_favorite + pool.lead.abs())
    below_favorite += max(pool.lead, 0.0)
  }

  var hub = copy @hub
  for item, edit stiffness in hub.stiffnesses { stiffness += stiffening(damping, @hub.gaps[item]) }
  Curvature { pools: @pools, stiffnesses, hub }
}

fn stiffening(damping: F64, gap: F64) -> F64 { damping / (1.0 + gap * gap) }

// Returns the direction whose product with the curvature is the gradient, to about three digits.
pub fn Curvature.solve(self, gradient: [F64]) -> List<F64> {
  network = @rough_network(gradient.size)
  moves = conjugate_gradients(gradient, direction => @times(direction), left => network.moves(left))

  // Moving everyone changes nothing, so the hub stays still, or else the last item.
  drift = if @hub.stiffnesses.is_empty() {
    moves[moves.size - 1]
  } else {
    moves[@hub.strongest] + @hub.offset(moves)
  }

  moves.map(move => move - drift)
}

// As in the gradient, each move is measured from the rival's, and each pull is taken from the
// rival. So items that move together leave no rounding, however stiff the springs between them.
fn Curvature.times(self, direction: [F64]) -> List<F64> {
  // `offset` is how much further the mean of the rest of a pool moves than its rival.
  var stretches = List.filled(@pools.size, 0.0), offset = 0.0
  for at, pool in reverse @pools {
    apart = direction[pool.item] - direction[pool.rival]
    stretches[at] = apart - offset
    offset = offset * pool.rest + apart * pool.sway()
  }

  // The pull on the rest of a pool is divided among its items by their shares.
  var pulls = List.filled(direction.size, 0.0), passed_on = 0.0
  for at, pool in @pools {
    pull = @stiffnesses[at] * stretches[at]
    force = pull - passed_on * pool.sway()
    passed_on = passed_on * pool.rest + pull
    if pool.item == pool.rival { continue }
    pulls[pool.item] += force
    pulls[pool.rival] -= force
  }

  hub_offset = @hub.offset(direction)
  for item, stiffness in @hub.stiffnesses {
    if item == @hub.strongest { continue }
    pull = stiffness * ((direction[item] - direction[@hub.strongest]) - hub_offset)
    pulls[item] += pull
    pulls[@hub.strongest] -= pull
  }

  pulls
}

// Returns how much further the hub moves than the strongest item, when its springs balance.
fn Hub.offset(self, moves: [F64]) -> F64 {
  if @stiffnesses.is_empty() { return 0.0 }
  pull = math.sum_of_pairs(
    @stiffnesses,
    moves,
    (stiffness, move) => stiffness * (move - moves[@strongest]),
  )
  pull / math.sum(@stiffnesses)
}

// Returns springs that are roughly the same, with a strong item standing in for each pool's mean.
// It's kept until the pool's strength has doubled. Always taking the strongest would make a mere
// chain of a large field whose strengths fall slowly.
//
// An item with under a tenth of the strength hardly moves the mean, and standing in for it would
// pin that item down. So there a joint stands in, tied as firmly as the springs that it takes over
// from.
fn Curvature.rough_network(self, size: Size) -> Network {
  // The hub is the first joint.
  var springs = List.filled_by(@hub.stiffnesses.size, item => {
    Spring { from: item, to: size, stiffness: @hub.stiffnesses[item] }
  })

  var joints = Size(Int(not springs.is_empty())), rival_share = 0.0
  var stand_in = Size(0), share_stood_for = 0.0, stiffness_held = 0.0
  for at, pool in reverse @pools {
    if pool.is_last {
      (share_stood_for, rival_share) = (0.0, 1.0)
      continue
    }

    if share_stood_for < 0.5 {
      if rival_share < 0.1 {
        springs.push(Spring { from: size + joints, to: stand_in, stiffness: stiffness_held })
        stand_in = size + joints
        joints += 1
      } else {
        stand_in = pool.rival
      }

      (share_stood_for, stiffness_held) = (1.0, 0.0)
    }

    springs.push(Spring { from: pool.item, to: stand_in, stiffness: @stiffnesses[at] })
    stiffness_held += @stiffnesses[at]
    share_stood_for *= pool.rest
    rival_share = max(pool.share, rival_share * pool.rest)
  }

  Network.new(size, joints, springs)
}
