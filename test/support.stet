// What the scripts in this folder share. They can't import a .tests file.

import rankings { BadContest, Problem }
import tasks

pub fn numbers_below(size: Size) -> List<Int> { List.filled_by(size, number => number) }

// Panics unless `holds` returns true within this much processor time.
pub fn check_within(limit: Duration, what: Str, holds: fn() -> Bool fails Problem | BadContest) {
  limits = tasks.Limits { cpu: :total(limit) }
  has_held = tasks.isolated(limits: limits, () => holds()) catch e { panic("{what}: {e}") }
  if not has_held { panic("{what}: the answer is wrong") }
}
