// Finds the likeliest log strengths by Newton's method. The usual fixed-point iteration (Hunter's
// MM) isn't enough alone, since it crawls when the rankings mostly agree, which is the common case
// here.

import math
import ../../problem { Problem }
import ./curvature { Curvature }
import ./likelihood { Likelihood, Observation }
import ../newton { Step, moved }

// The search ends once a step gains less log likelihood than this, for each place that's observed.
// That's about a hundred times what rounding loses.
const negligible_gain = 1e-14

// Hard inputs take a few dozen steps, so reaching this would mean that rounding has stalled it.
const max_steps = 1000

// The maximum has to be finite, so no group but the whole may be unbeaten. One item may have wins
// that are tiny beside the others', but a group that's held up by so little wouldn't settle.
pub fn likeliest_logs(size: Size, observations: [Observation]) -> List<F64> fails Problem {
  claim if succeeds { result.size == size }

  var wins = List.filled(size, 0.0)
  for observation in observations {
    for item in observation.ranking { wins[item] += observation.weight }
  }

  least_gain = negligible_gain * math.sum(wins)
  var logs = fixed_point_step(List.filled(size, 0.0), observations, wins)
  for _ in 0..max_steps {
    likelihood = Likelihood.new(logs, observations)
    step = newton_step(likelihood, wins)
    if not step.spread.is_finite() { break }

    // Halve the step until it gains a fair part of what its slope promises.
    var scale = 1.0
    while not step.is_safe(scale) {
      gain = Likelihood.new(moved(logs, step.direction, scale), observations).log - likelihood.log
      if gain >= 0.25 * scale * step.slope - least_gain { break }
      scale /= 2.0
    }

    logs = fixed_point_step(moved(logs, step.direction, scale), observations, wins)
    if step.slope <= least_gain { return logs }
  }

  fail :not_converged
}

// Scales each strength by its wins over its expected wins, which never lowers the likelihood. This
// settles the items whose wins are too slight for a Newton step to notice.
fn fixed_point_step(logs: [F64], observations: [Observation], wins: [F64]) -> List<F64> {
  expected = Likelihood.new(logs, observations).expected_wins()
  List.filled_by(logs.size, item => {
    // If an item's expected wins have underflowed, this moves it part of the way.
    logs[item] + (wins[item].ln() - max(expected[item], F64.smallest_normal()).ln())
  })
}

fn newton_step(likelihood: Likelihood, wins: [F64]) -> Step {
  expected = likelihood.expected_wins()

  // The gradient adds up to 0, but for rounding. No direction could account for that part, since
  // scaling all the strengths changes nothing, so it's removed.
  surplus = moved(wins, expected, -1.0)
  gradient = moved(surplus, wins, -math.sum(surplus) / math.sum(wins))

  Step.new(gradient, Curvature.new(likelihood, wins, expected).solve(gradient))
}
