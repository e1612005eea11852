// A sum of strengths that are given by their logarithms. It's kept as a multiple of the largest, so
// that it can't overflow or vanish. Each strength has to be more than 0.
pub data Total { log_largest: F64 = -F64.infinity(), multiple: F64 = 0.0 }

pub fn Total.is_empty(self) -> Bool { @log_largest == -F64.infinity() }

pub fn Total.add(edit self, log_strength: F64) {
  if log_strength <= @log_largest {
    @multiple += (log_strength - @log_largest).exp()
  } else {
    @multiple = @multiple * (@log_largest - log_strength).exp() + 1.0
    @log_largest = log_strength
  }
}

// Returns the logarithm of a strength divided by the total.
pub fn Total.log_share(self, log_strength: F64) -> F64 {
  (log_strength - @log_largest) - @multiple.ln()
}
