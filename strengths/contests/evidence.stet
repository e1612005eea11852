// What the search is told about some contests. To place whole groups, it's given the same contests
// with each group as one item, whose members keep fixed *head starts* on its log strength.

import ../../contest { Outcome }
import ../total { Total }

// The entrants of all the contests are kept in one list, with each contest's listed ones first.
pub data Entrant { head_start: F64, item: u32, is_listed: Bool, is_last: Bool }

// The members that an item stands for, and the head start of their total strength.
pub data Members { count: Size, head_start: F64 }

pub type Evidence {
  pub readonly entrants: List<Entrant>,
  pub readonly members: List<Members>,
  pub readonly weight: F64,      // How much a real win counts.
  pub readonly extra_wins: F64,  // For each member.
}

// The outcomes are of the numbers below `size`. The extra wins may be 0.
pub fn Evidence.new(size: Size, outcomes: [Outcome], extra_wins: F64) -> Evidence {
  // Only the ratio of the weights matters, and keeping them small stops their sums overflowing.
  // The unit is a power of two, so that real and extra wins still cancel exactly.
  unit = F64(1).ldexp(max(extra_wins.frexp().1 - 1, 0))
  Evidence {
    entrants: outcomes.flat_map(entrants_of),
    members: List.filled(size, Members { count: 1, head_start: 0.0 }),
    weight: 1.0 / unit,
    extra_wins: extra_wins / unit,
  }
}

fn entrants_of(outcome: Outcome) -> List<Entrant> {
  if outcome.ranking.is_empty() { return [] }
  field = outcome.field()
  List.filled_by(field.size, place => Entrant {
    item: u32(field[place]),
    head_start: 0.0,
    is_listed: place < outcome.ranking.size,
    is_last: place == field.size - 1,
  })
}

pub fn Evidence.size(self) -> Size { @members.size }

// Makes each group one item, with its members as far apart as these log strengths put them.
// `groups` has each item's group, and they're numbered from 0.
pub fn Evidence.merged(self, logs: [F64], groups: [Size]) -> Evidence {
  size = 1 + (groups.max() else panic("there's an item"))
  var counts = List.filled(size, Size(0)), totals = List.filled(size, Total {})
  for item, group in groups {
    counts[group] += @members[item].count
    totals[group].add(@members[item].head_start + logs[item])
  }

  // A contest within a group says nothing about where the group belongs.
  var entrants = List<Entrant>(), start = 0
  for entrant in @entrants {
    head_start = entrant.head_start + logs[entrant.item]
    group = groups[entrant.item]
    entrants.push(Entrant { ..entrant, item: u32(group), head_start })
    if not entrant.is_last { continue }
    if entrants[start..].all(other => other.item == group) { entrants.truncate(start) }
    start = entrants.size
  }

  members = List.filled_by(size, group => {
    Members { count: counts[group], head_start: -totals[group].log_share(0.0) }
  })

  Evidence { entrants, members, weight: @weight, extra_wins: @extra_wins }
}
