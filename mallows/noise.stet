// The arithmetic of the Mallows model. Each place of a ranking is filled independently: among the
// items that are left, skipping the best s has a weight of noise^s.

import ../uniform { Uniform }

pub type Noise = F64 where 0.0 <= it <= 1.0

// Turns a random number into how many of the `left` items to skip.
pub fn pick_skip(noise: Noise, left: Size, number: Uniform) -> Size {
  require left > 0
  claim result < left
  claim if noise == 0.0 { result == 0 }

  if noise == 0.0 { return 0 }
  skip = if noise == 1.0 {
    number * F64(left)
  } else {
    // This inverts P(fewer than s) = (1 - noise^s) / (1 - noise^left).
    rate = noise.ln()
    (number * (F64(left) * rate).expm1()).log1p() / rate
  }

  // A number just below 1 can round up to `left` itself.
  skip.to_int_clamped(0, left - 1)
}
