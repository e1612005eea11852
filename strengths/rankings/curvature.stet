// The second derivatives of the log likelihood, negated. The matrix wouldn't fit in memory for a
// long list, so this only multiplies by it, and solves with it by conjugate gradients.

import math
import ./likelihood { Likelihood }
import ../newton { conjugate_gradients, moved }

// For each win, this much curvature is added to every gap between neighbors in strength. Without
// it, a gap that's almost flat would turn the rounding in the gradient into a huge step. Adding it
// to items instead would hold a very weak one still while its neighbors moved past it.
const least_curvature = 1e-13

pub type Curvature {
  likelihood: read Likelihood,
  // These bound the curvature from moving one item, and from widening each gap in `order`.
  of_items: List<F64>,
  of_gaps: List<F64>,
  // The matrix is this diagonal less the likelihood's `expected_payouts`, plus each gap's damping.
  diagonal: List<F64>,
  damping: F64,
  order: List<Size>,
}

pub fn Curvature.new(likelihood: Likelihood, wins: [F64], expected_wins: [F64]) -> Curvature {
  damping = least_curvature * math.sum(wins)
  order = likelihood.strongest_first()
  var curvature = Curvature {
    likelihood,
    of_items: moved(expected_wins, wins, 1.0).map(bound => bound + 4.0 * damping),
    of_gaps: [],
    diagonal: copy expected_wins,
    damping,
    order,
  }

  // Widen every gap by 1. What pulls a gap shut is then the pull on all the items above it.
  var heights = List.filled(wins.size, 0.0), pull = 0.0
  for rank, item in order { heights[item] = F64(wins.size - 1) / 2.0 - F64(rank) }
  pulls = curvature.times(heights)
  for item in order {
    pull += pulls[item]
    curvature.of_gaps.push(max(pull, damping))
  }

  curvature
}

fn Curvature.times(self, direction: [F64]) -> List<F64> {
  payouts = @likelihood.expected_payouts(direction)
  var pulls =
    List.filled_by(direction.size, item => @diagonal[item] * direction[item] - payouts[item])
  for rank in 1..@order.size {
    (upper, lower) = (@order[rank - 1], @order[rank])
    pull = @damping * (direction[upper] - direction[lower])
    pulls[upper] += pull
    pulls[lower] -= pull
  }

  pulls
}

// Returns the direction whose product with the curvature is the gradient, to about three digits.
pub fn Curvature.solve(self, gradient: [F64]) -> List<F64> {
  conjugate_gradients(gradient, direction => @times(direction), residual => @guess(residual))
}

// Guesses the solution, by moving each item and widening each gap as if that were the only change.
// When rankings only swap neighbors, leaving out the gaps would take a pass for every item.
// The weakest item stays still, or rounding could send the search along the flat direction in which
// all of them move together.
fn Curvature.guess(self, gradient: [F64]) -> List<F64> {
  var direction = List.filled(gradient.size, 0.0), pull = 0.0, height = 0.0
  movers = @order[..@order.size - 1]
  for rank, item in movers {
    pull += gradient[item]
    direction[item] = pull / @of_gaps[rank]
  }

  for item in reverse movers {
    height += direction[item]
    direction[item] = height + gradient[item] / @of_items[item]
  }

  direction
}
