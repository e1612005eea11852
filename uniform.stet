// The random numbers that a caller supplies.

import ./problem { Problem }

pub type Uniform = F64 where 0.0 <= it < 1.0

// Calls `random` this many times.
pub fn collect(count: Size, random: fn() -> F64) -> List<Uniform> fails Problem {
  claim if succeeds { result.size == count }

  List.filled_by(count, _ => {
    number = random()
    Uniform.of(number) else fail Problem.bad_random_number(number)
  })
}
