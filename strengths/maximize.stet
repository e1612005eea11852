// Finds the likeliest log strengths by Newton's method. The usual fixed-point iteration (Hunter's
// MM) is shorter, but it crawls when the rankings mostly agree, which is the common case here.

import math
import ../problem { Problem }
import ./likelihood { Likelihood, Observation }

// The search ends once a step gains less log likelihood than this, for each place that's observed.
// That's about a hundred times what rounding loses.
const negligible_gain = 1e-14

// Hard inputs take a few dozen steps, so reaching this would mean that rounding has stalled it.
const max_steps = 1000

// The maximum has to be finite, so no group but the whole may be unbeaten.
pub fn likeliest_logs(size: Size, observations: [Observation]) -> List<F64> fails Problem {
  claim if succeeds { result.size == size }

  var wins = List.filled(size, 0.0)
  for observation in observations {
    for item in observation.ranking { wins[item] += observation.weight }
  }

  // One fixed-point step from equal strengths is a good start.
  even_wins = Likelihood.new(List.filled(size, 0.0), observations).expected_wins()
  var logs = List.filled_by(size, item => wins[item].ln() - even_wins[item].ln())
  var likelihood = Likelihood.new(logs, observations)
  for _ in 0..max_steps {
    step = newton_step(likelihood, wins)
    if not step.spread.is_finite() { break }
    if step.slope <= negligible_gain * math.sum(wins) {
      return if step.is_safe(1.0) { moved(logs, step.direction, 1.0) } else { logs }
    }

    var scale = 1.0, next = Likelihood.new(moved(logs, step.direction, scale), observations)
    while not (step.is_safe(scale) or next.log >= likelihood.log + 0.25 * scale * step.slope) {
      scale /= 2.0
      next = Likelihood.new(moved(logs, step.direction, scale), observations)
    }

    logs = moved(logs, step.direction, scale)
    likelihood = next
  }

  fail :not_converged
}

data Step {
  direction: List<F64>,
  slope: F64,   // How fast the log likelihood rises in that direction.
  spread: F64,  // The most that it changes the difference between two log strengths.
}

// The curvature changes by at most a factor of e^spread, so a step this short always gains. That
// matters near the top, where rounding hides the gain.
fn Step.is_safe(self, scale: F64) -> Bool { scale * @spread <= 1.0 }

// Solves curvature × direction = gradient roughly, by conjugate gradients. That only multiplies by
// the curvature, whose whole matrix wouldn't fit in memory for a long list.
fn newton_step(likelihood: Likelihood, wins: [F64]) -> Step {
  expected = likelihood.expected_wins()

  // The gradient adds up to 0, but for rounding. No direction could account for that part, since
  // scaling all the strengths changes nothing, so it's removed.
  surplus = moved(wins, expected, -1.0)
  gradient = moved(surplus, wins, -math.sum(surplus) / math.sum(wins))

  scales = moved(wins, expected, 1.0)
  var direction = List.filled(wins.size, 0.0), residual = copy gradient
  var search = divided(residual, scales), error = math.dot(residual, search)
  small_error = error * 1e-6
  for _ in 0..2 * wins.size {
    if error <= small_error { break }
    payouts = likelihood.expected_payouts(search)
    curved = List.filled_by(wins.size, item => expected[item] * search[item] - payouts[item])
    curvature = math.dot(search, curved)
    if curvature <= 0.0 {
      // It's too flat to measure. The scales bound the curvature, so one whole step is safe.
      direction = moved(direction, search, 1.0)
      break
    }

    direction = moved(direction, search, error / curvature)
    residual = moved(residual, curved, -error / curvature)
    scaled = divided(residual, scales)
    next_error = math.dot(residual, scaled)
    search = moved(scaled, search, next_error / error)
    error = next_error
  }

  spread = (direction.max() else 0.0) - (direction.min() else 0.0)
  Step { slope: math.dot(gradient, direction), spread, direction }
}

fn moved(start: [F64], direction: [F64], scale: F64) -> List<F64> {
  List.filled_by(start.size, at => start[at] + scale * direction[at])
}

fn divided(values: [F64], divisors: [F64]) -> List<F64> {
  List.filled_by(values.size, at => values[at] / divisors[at])
}
