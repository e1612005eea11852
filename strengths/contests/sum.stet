// A sum that keeps its rounding error, by Knuth's two-sum. A math.ExactSum for each item would take
// 35 times the memory.
pub type Sum { pub readonly rounded: F64, pub readonly error: F64 }

pub fn Sum.new(start: F64 = 0.0) -> Sum { Sum { rounded: start, error: 0.0 } }

pub fn Sum.value(self) -> F64 { @rounded + @error }

pub fn Sum.add(edit self, term: F64) {
  rounded = @rounded + term
  added = rounded - @rounded
  @error += (@rounded - (rounded - added)) + (term - added)
  @rounded = rounded
}

// Adds all of another sum if the sign is 1, or subtracts it if the sign is -1. Its error is too
// small for the rounded part to hold, so it goes straight to this one's.
pub fn Sum.add_sum(edit self, other: Sum, sign: F64) {
  @add(sign * other.rounded)
  @error += sign * other.error
}

// Leaves only what a float can't hold in the error, so that a dwindling sum stays accurate.
pub fn Sum.settle(edit self) { @add(replace(edit @error, 0.0)) }
