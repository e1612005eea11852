// The arithmetic of the Mallows model. Each place of a ranking is filled independently: among the
// items that are left, skipping the best s has a weight of noise^s.

import ../uniform { Uniform }

pub type Noise = F64 where 0.0 <= it <= 1.0

// The prover can't follow a logarithm, so these ranges are checked as a model is built. They're
// what rules out a NaN as a log probability.
pub type LogNoise = F64 where it <= 0.0
pub type LogTotal = F64 where 0.0 <= it <= F64.max_value()

// Turns a random number into how many of the `left` items to skip.
pub fn pick_skip(noise: Noise, left: Size, number: Uniform) -> Size {
  require left > 0
  claim result < left
  claim if noise == 0.0 { result == 0 }

  if noise == 0.0 { return 0 }
  skip = if noise == 1.0 {
    number * F64(left)
  } else {
    // This inverts P(fewer than s) = (1 - noise^s) / (1 - noise^left).
    rate = noise.ln()
    (number * (F64(left) * rate).expm1()).log1p() / rate
  }

  // A number just below 1 can round up to `left` itself.
  skip.to_int_clamped(0, left - 1)
}

// Returns the logarithm of the total weight of all rankings with 0 places, with 1, and so on up to
// `size`. A weight divided by its total is a probability.
pub fn log_totals(noise: Noise, size: Size) -> List<LogTotal> {
  claim result.size == size + 1

  var totals: List<LogTotal> = [0.0]
  for place in 0..size {
    // The place's weights add up to 1 + noise + … + noise^(size - place - 1).
    totals.push(totals[place] + (noise * geometric_sum(noise, size - place - 1)).log1p())
  }

  totals
}

// Returns 1 + noise + noise^2 + …, to this many terms.
fn geometric_sum(noise: Noise, terms: Size) -> F64 {
  if noise == 1.0 or terms == 0 { return F64(terms) }
  -(F64(terms) * noise.ln()).expm1() / (1.0 - noise)
}

// Returns the logarithm of noise^swaps.
pub fn log_weight(log_noise: LogNoise, swaps: Int) -> F64 {
  // At zero noise the product would be 0 times infinity.
  if swaps == 0 { 0.0 } else { F64(swaps) * log_noise }
}

// Returns the mean number of swapped pairs in a batch of rankings of `size` items, where
// `filled[place]` of the rankings are long enough to have that place.
pub fn mean_swaps(noise: Noise, size: Size, filled: [Size]) -> F64 {
  require filled.size <= size

  // These are the sums of noise^s and of s * noise^s, over the skips s that a place allows. The
  // closed formula for their ratio loses all of its digits as the noise nears 1.
  var weight = 0.0, weighted_skips = 0.0, swaps = 0.0
  for place in reverse 0..size {
    weighted_skips = noise * (weighted_skips + weight)
    weight = 1.0 + noise * weight
    if place < filled.size { swaps += F64(filled[place]) * (weighted_skips / weight) }
  }

  swaps
}

// Returns the noise whose `mean_swaps` is closest to the target.
pub fn noise_for_swaps(target: F64, size: Size, filled: [Size]) -> Noise {
  claim if target == 0.0 { result == 0.0 }

  if target <= 0.0 { return 0.0 }
  if target >= mean_swaps(1.0, size, filled) { return 1.0 }

  // Positive floats are in the same order as their bits. Halving the range of the bits finds a tiny
  // noise as precisely as a large one.
  var low = F64(0).bits(), high = F64(1).bits()
  while high - low > 1 {
    middle = low + (high - low) / 2
    if mean_swaps(F64.from_bits(middle), size, filled) < target {
      low = middle
    } else {
      high = middle
    }
  }

  F64.from_bits(high)
}

// Rounding can make the two equal, but it can't reverse them.
pub proof fn more_swaps_weigh_no_more(
  log_noise: LogNoise,
  few: Int,
  many: Int,
  log_total: LogTotal,
) {
  require 0 <= few < many <= Int.max_value()
  claim log_weight(log_noise, many) - log_total <= log_weight(log_noise, few) - log_total

  prove F64(few) <= F64(many) and 1.0 <= F64(many) <= 1e19
  prove if few > 0 { 1.0 <= F64(few) }
  prove log_weight(log_noise, many) <= log_weight(log_noise, few)
}
