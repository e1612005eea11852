// Roughly works out how far some forces would move items that are joined by springs. That's a
// linear system whose matrix is a graph's Laplacian.
//
// The items are removed one at a time, as in Gaussian elimination. To be exact, that would join all
// of an item's neighbors to each other, and fill the graph with springs. So it joins them by a
// random tree that's as stiff on average (Kyng and Sachdeva's approximate Cholesky factorization).
// The answer is close whatever the graph's shape, and however much the springs differ.

import math
import random

pub data Spring { from: Size, to: Size, stiffness: F64 }

// A spring, as seen from the end that's removed first.
data Neighbor { item: Size, stiffness: F64 }

// An item with the neighbors that it had when it was removed, and their total stiffness.
data Removal { item: Size, neighbors: List<Neighbor>, stiffness: F64 }

// The last item is never removed, and stays still.
pub type Network { removals: List<Removal>, joints: Size }

// A *joint* is a point where springs meet and no force acts. The joints are numbered after the
// items, and the springs have to connect them all.
pub fn Network.new(items: Size, joints: Size, springs: [Spring]) -> Network {
  size = items + joints
  var rng = random.new(0)  // A fixed seed gives the same input the same fit.
  var order = fewest_springs_first(size, springs, edit rng)

  // If only a joint stayed still, rounding could make all the items drift together.
  var last_item = size - 1
  while order[last_item] >= items { last_item -= 1 }
  still = order.remove(last_item)
  order.push(still)

  var waiting = Waiting {
    turns: List.filled(size, Size(0)),
    slots: List.filled(size, Size(0)),
    neighbors: List.filled(size, List<Neighbor>()),
  }

  for turn, item in order { waiting.turns[item] = turn }
  for spring in springs { waiting.add(spring) }

  removals = order[..size - 1].map(item => waiting.remove(item, edit rng))
  Network { removals, joints }
}

// Returns how far each item moves under these forces, which add up to 0.
pub fn Network.moves(self, forces: [F64]) -> List<F64> {
  var loads = forces + List.filled(@joints, 0.0)
  for removal in @removals {
    stretch = loads[removal.item] / removal.stiffness
    for neighbor in removal.neighbors { loads[neighbor.item] += neighbor.stiffness * stretch }
  }

  var moves = List.filled(loads.size, 0.0)
  for removal in reverse @removals {
    pull = math.sum_of(removal.neighbors, neighbor => neighbor.stiffness * moves[neighbor.item])
    moves[removal.item] = (loads[removal.item] + pull) / removal.stiffness
  }

  moves.truncate(forces.size)
  moves
}

fn fewest_springs_first(size: Size, springs: [Spring], edit rng: random.Rng) -> List<Size> {
  var counts = List.filled(size, 0), order = List.filled_by(size, item => Size(item))
  for spring in springs {
    counts[spring.from] += 1
    counts[spring.to] += 1
  }

  rng.shuffle(edit order)
  order.sorted_by(item => counts[item])
}

// The springs between the items that haven't had their turn to be removed.
type Waiting {
  turns: List<Size>,
  neighbors: List<List<Neighbor>>,
  slots: List<Size>,  // Where each item last came in a list that was being merged.
}

fn Waiting.add(edit self, spring: Spring) {
  Spring { from, to, stiffness } = spring
  if from == to { return }  // It can't be stretched.
  (first, second) = if @turns[from] < @turns[to] { (from, to) } else { (to, from) }
  @neighbors[first].push(Neighbor { item: second, stiffness })
}

fn Waiting.remove(edit self, item: Size, edit rng: random.Rng) -> Removal {
  neighbors = @take_neighbors(item)

  // Each neighbor is joined to a stiffer one, which is picked in proportion to its stiffness.
  var totals = List<F64>(), total = 0.0
  stiffness = math.sum_of(neighbors, neighbor => neighbor.stiffness)
  for at, neighbor in neighbors {
    if at > 0 {
      point = rng.float() * total
      partner = neighbors[totals.partition_point(so_far => so_far < point)]
      @add(Spring {
        from: neighbor.item,
        to: partner.item,
        stiffness: neighbor.stiffness * (total / stiffness),
      })
    }

    total += neighbor.stiffness
    totals.push(total)
  }

  Removal { item, neighbors, stiffness }
}

// Takes away an item's springs, and returns them roughly stiffest first. Those to the same item
// become one.
fn Waiting.take_neighbors(edit self, item: Size) -> List<Neighbor> {
  var merged = List<Neighbor>()
  for neighbor in replace(edit @neighbors[item], []) {
    slot = @slots[neighbor.item]
    if slot < merged.size and merged[slot].item == neighbor.item {
      merged[slot].stiffness += neighbor.stiffness
    } else {
      @slots[neighbor.item] = merged.size
      merged.push(neighbor)
    }
  }

  // Positive floats are in the same order as their bits, and the first few are quick to sort by.
  merged.sort_by_int(neighbor => -Int(neighbor.stiffness.bits() >> 50))
  merged
}
