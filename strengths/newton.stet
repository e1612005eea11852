// The parts of Newton's method that the searches in rankings/ and contests/ share.

import math

pub data Step {
  direction: List<F64>,
  slope: F64,   // How fast the log likelihood rises in that direction.
  spread: F64,  // The most that it changes the difference between two log strengths.
}

pub fn Step.new(gradient: [F64], take direction: List<F64>) -> Step {
  spread = (direction.max() else 0.0) - (direction.min() else 0.0)
  Step { slope: math.dot(gradient, direction), spread, direction }
}

// The curvature changes by at most a factor of e^spread, so a step this short always gains. That
// matters near the top, where rounding hides the gain.
pub fn Step.is_safe(self, scale: F64) -> Bool { scale * @spread <= 1.0 }

// Returns the direction whose product with a curvature is the gradient, to about three digits. It's
// given a way to multiply by that curvature, and a way to guess a solution.
pub fn conjugate_gradients(
  gradient: [F64],
  times: fn([F64]) -> List<F64>,
  guess_for: fn([F64]) -> List<F64>,
) -> List<F64> {
  var direction = List.filled(gradient.size, 0.0), residual = copy gradient
  var search = guess_for(residual), error = math.dot(residual, search)
  small_error = error * 1e-6
  for _ in 0..2 * gradient.size {
    if error <= small_error { break }
    curved = times(search)
    along_search = math.dot(search, curved)

    // If it's too flat to measure, the bounds behind the guess still make half of that safe.
    if along_search <= 0.0 { return moved(direction, search, 0.5) }

    direction = moved(direction, search, error / along_search)
    residual = moved(residual, curved, -error / along_search)
    guess = guess_for(residual)
    next_error = math.dot(residual, guess)
    search = moved(guess, search, next_error / error)
    error = next_error
  }

  direction
}

// Returns start + scale × direction.
pub fn moved(start: [F64], direction: [F64], scale: F64) -> List<F64> {
  List.filled_by(start.size, at => start[at] + scale * direction[at])
}
