// Finds the log strengths that make some contests likeliest, by Newton's method with damping.
//
// ../maximize.stet relies on neighbors in strength having met. Here they may be far apart in the
// graph of who met whom, so this follows that graph instead.

import math
import ../../contest { Outcome }
import ../../problem { Problem }
import ../curvature { moved }
import ../maximize { Step }
import ./derivatives { Derivatives }
import ./evidence { Evidence }
import ./headroom { Headroom }

// Hard inputs take about a hundred steps, so reaching this would mean that rounding has stalled it.
const max_steps = 1000

// Fewer extra wins would be lost in the rounding of the real ones, so they count as this many.
const slightest_wins = 1e-9

// The maximum has to be finite, so no group but the whole may be unbeaten.
pub fn likeliest_logs(size: Size, outcomes: [Outcome]) -> List<F64> fails Problem {
  summit = climb(size, outcomes, 0.0)
  if not summit.is_reached { fail :not_converged }
  summit.logs
}

// Credits each item with some wins over everyone, which makes the maximum finite.
pub fn smoothed_logs(size: Size, outcomes: [Outcome], extra_wins: F64) -> List<F64> {
  climb(size, outcomes, max(extra_wins, slightest_wins)).logs
}

// If the top wasn't reached, these are the likeliest log strengths that were found.
data Summit { logs: List<F64>, is_reached: Bool }

fn climb(size: Size, outcomes: [Outcome], extra_wins: F64) -> Summit {
  evidence = Evidence.new(size, outcomes, extra_wins)
  headroom = Headroom.new(size, outcomes, evidence.extra_wins)
  var here = Derivatives.new(List.filled(size, 0.0), evidence), damping = 0.01
  for _ in 0..max_steps {
    damping = max(damping, here.negligible_slope)
    step = Step.new(here.gradient, here.curvature(damping).solve(here.gradient))
    if not step.spread.is_finite() { break }
    (next, scale) = advance(here, step, evidence, headroom)

    // A step that gains nothing only marks the top if it wasn't the damping that kept it short.
    if max(step.slope, damping) <= here.negligible_slope {
      return Summit { logs: next.logs, is_reached: true }
    }

    damping = if scale == 1.0 { min(damping / 10.0, step.slope) } else { damping / scale }
    here = next
  }

  Summit { logs: here.logs, is_reached: false }
}

// Halves the step until it's sure to gain, and returns where it ends and how much of it was taken.
// Rounding would hide a small gain in the likelihood itself. But the slope only falls along a step,
// so the step gains if the slopes at its middle and its end add up to more than 0.
fn advance(
  here: Derivatives,
  step: Step,
  evidence: Evidence,
  headroom: Headroom,
) -> (Derivatives, F64) {
  var scale = 1.0
  while not step.is_safe(scale) {
    rises = headroom.limit(here, step.direction.map(rise => scale * rise))
    end = Derivatives.new(moved(here.logs, rises, 1.0), evidence)
    end_slope = math.dot(end.gradient, rises)
    if end_slope >= 0.0 { return (end, scale) }
    middle = Derivatives.new(moved(here.logs, rises, 0.5), evidence)
    if math.dot(middle.gradient, rises) + end_slope > 0.0 { return (end, scale) }
    scale /= 2.0
  }

  (Derivatives.new(moved(here.logs, step.direction, scale), evidence), scale)
}
