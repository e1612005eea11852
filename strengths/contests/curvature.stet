// The second derivatives of some contests' log likelihood, negated. They're those of a spring from
// each entrant to the mean of the rest of its pool, weighted by strength, and of the hub's springs.

import ../newton { conjugate_gradients }
import ./derivatives { Derivatives }
import ./hub { Hub }
import ./pools { Pool }
import ./rough_network { rough_network }

// There's a stiffness for each pool's spring.
pub type Curvature { pools: [Pool], stiffnesses: List<F64>, hub: Hub? }

// A spring across a wide gap is so slack that Newton's method would leap far past where it
// tightens. So each one is stiffened, by enough that closing its gap would cost about `damping`.
pub fn Curvature.new(here: Derivatives, damping: F64) -> Curvature {
  // An unlisted item's gap is from the favorite for the last listed place.
  var stiffnesses = copy here.stiffnesses, below_favorite = 0.0
  for at, pool in here.pools {
    if pool.is_last { continue }
    if pool.is_listed { below_favorite = 0.0 }
    stiffnesses[at] += stiffening(damping, below_favorite + pool.lead.abs())
    below_favorite += max(pool.lead, 0.0)
  }

  var hub = copy here.hub
  if edit hub is some(damped) {
    for item, gap in damped.gaps { damped.stiffnesses[item] += stiffening(damping, gap) }
  }

  Curvature { pools: here.pools, stiffnesses, hub }
}

fn stiffening(damping: F64, gap: F64) -> F64 { damping / (1.0 + gap * gap) }

// Returns the direction whose product with the curvature is the gradient, to about three digits.
pub fn Curvature.solve(self, gradient: [F64]) -> List<F64> {
  network = rough_network(gradient.size, @pools, @stiffnesses, @hub)
  moves = conjugate_gradients(gradient, direction => @times(direction), left => network.moves(left))

  // Moving everyone changes nothing, so the hub stays still, or else the last item.
  drift = @hub?.drift(moves) else moves[moves.size - 1]
  moves.map(move => move - drift)
}

// As in the gradient, each move is measured from the rival's, and each pull is taken from the
// rival. So items that move together leave no rounding, however stiff the springs between them.
fn Curvature.times(self, direction: [F64]) -> List<F64> {
  // `offset` is how much further the mean of the rest of a pool moves than its rival.
  var stretches = List.filled(@pools.size, 0.0), offset = 0.0
  for at, pool in reverse @pools {
    apart = direction[pool.item] - direction[pool.rival]
    stretches[at] = apart - offset
    offset = offset * pool.rest + apart * pool.sway()
  }

  // The pull on the rest of a pool is divided among its items by their shares.
  var pulls = List.filled(direction.size, 0.0), passed_on = 0.0
  for at, pool in @pools {
    pull = @stiffnesses[at] * stretches[at]
    force = pull - passed_on * pool.sway()
    passed_on = passed_on * pool.rest + pull
    if pool.item == pool.rival { continue }
    pulls[pool.item] += force
    pulls[pool.rival] -= force
  }

  if @hub is some(hub) { hub.add_pulls(direction, edit pulls) }
  pulls
}
