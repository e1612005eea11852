// Finds an order that agrees with every contest. Unlike the best order in general, that's quick for
// any number of items.

import ../contest { Outcome }
import ../defeats
import ./consensus { is_order }

pub data Agreement {
  order: List<Size>,
  is_only: Bool,  // No other order of the listed items agrees.
}

// Returns none if the defeats form a cycle. The items that are never listed come last, by number.
pub fn find(size: Size, outcomes: [Outcome]) -> Agreement? {
  claim if result is some(agreement) { is_order(agreement.order, size) }

  lost_to = defeats.graph_of(size, defeats.losses(outcomes))
  winners_first = lost_to.reverse_toposort() catch _ { return none }
  is_listed = Set.of(outcomes.flat_map(outcome => outcome.ranking))
  listed = winners_first.filter(item => is_listed.has(item))

  var places = List.filled(size, listed.size)
  for place, item in listed { places[item] = place }
  Agreement {
    order: List.filled_by(size, item => Size(item)).sorted_by(item => places[item]),
    is_only: listed.all(item => {
      places[item] == 0 or lost_to.successors(item).has(listed[places[item] - 1])
    }),
  }
}
