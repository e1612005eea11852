// Gives the fits large inputs of awkward shapes. Each takes a second or so if its work is in
// proportion to its input, and minutes if it's quadratic.

import rankings { PlackettLuce, Problem }
import tasks

fn check_quickly(what: Str, holds: fn() -> Bool fails Problem) {
  limits = tasks.Limits { cpu: :total(20s) }
  has_held = tasks.isolated(limits: limits, () => holds()) catch e { panic("{what}: {e}") }
  if not has_held { panic("{what}: the answer is wrong") }
}

fn numbers_below(size: Size) -> List<Int> { List.filled_by(size, number => number) }

// Two rankings, in one of which each item loses to the next.
fn chain(size: Size) -> List<List<Int>> {
  List.filled_by(2, first => {
    var ranking = numbers_below(size)
    for at in first..size - 1 by 2 { ranking.swap(at, at + 1) }
    ranking
  })
}

fn main() {
  size = 1_000_000
  items = numbers_below(size)
  check_quickly("a warning about a long chain of near ties", () => {
    PlackettLuce.fit(items, chain(size - 1)) is :no_finite_estimate(warning)
      and warning.others == [size - 1]
  })
}
