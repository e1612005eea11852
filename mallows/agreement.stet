// Finds an order that agrees with every contest. Unlike the best order in general, that's quick for
// any number of items.

import ../contest { Outcome }
import ../defeats
import ./lineup { Lineup, is_order, places_in }

pub data Agreement {
  order: List<Size>,
  is_only: Bool,  // No other order of the listed items agrees.
}

// Returns none if the defeats form a cycle. The items that are never listed come last, by number.
pub fn find(size: Size, outcomes: [Outcome]) -> Agreement? {
  claim if result is some(agreement) { is_order(agreement.order, size) }

  lost_to = defeats.graph_of(size, defeats.losses(outcomes))
  winners_first = lost_to.reverse_toposort() catch _ { return none }
  turns = places_in(winners_first.map(item => Size(item)))
  lineup = Lineup.new(size, outcomes.flat_map(outcome => outcome.ranking), item => turns[item])

  // Two neighbors could swap, unless the lower one lost to the other.
  is_only = lineup.order[..lineup.listed].all(item => {
    place = lineup.places[item]
    place == 0 or lost_to.successors(item).has(u32(lineup.order[place - 1]))
  })

  Agreement { order: lineup.order, is_only }
}
