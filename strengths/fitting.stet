// What all four fits share.

part of model

fn check_extra_wins(extra_wins: F64) fails Problem {
  if not (extra_wins.is_finite() and extra_wins > 0.0) { fail :bad_extra_wins(extra_wins) }
}

fn from_fitted<Item: Key + Copy + Owned>(items: [Item], logs: [F64]) -> PlackettLuce<Item> {
  claim result.items() == items and result.has_finite_logs()

  if not logs.all(log => log.is_finite()) { panic("fitted log strengths are finite") }
  pairs = List.filled_by(items.size, at => (items[at], logs[at]))
  PlackettLuce<Item>.from_log_strengths(pairs) catch _ {
    panic("the items and their log strengths were checked")
  }
}

spec fn PlackettLuce.has_finite_logs(self) -> Bool {
  every log in @logs { log.is_finite() }
}

// Whether the group has only these items, and not all of them.
spec fn splits<Item: Exact>(group: [Item], items: [Item]) -> Bool {
  (every item in group { items.has(item) }) and any item in items { not group.has(item) }
}
