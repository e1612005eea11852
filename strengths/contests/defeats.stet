// Who beat whom. Strengths have a single finite estimate of their ratios exactly when every group
// short of everyone was beaten by an outsider (Ford's condition).

import graph { Graph }
import /contest { Outcome }

// Whether every such group was. The outcomes are of the numbers below `size`.
pub fn is_every_group_beaten(size: Size, outcomes: [Outcome]) -> Bool {
  pairs = losses(outcomes)
  graph_of(size, pairs).reachable([0]).size == size
    and graph_of(size, pairs.map(((loser, winner)) => (winner, loser))).reachable([0]).size == size
}

// Splits the items as finely as possible, so that nobody beat anybody in another part. Each part is
// in order, and so are their first items.
pub fn parts(size: Size, outcomes: [Outcome]) -> List<List<Int>> {
  graph_of(size, losses(outcomes)).connected_components().to_lists()
}

// Flags the members of the smallest unbeaten group. Of equal ones, it has the lowest number.
pub fn smallest_unbeaten(size: Size, outcomes: [Outcome]) -> List<Bool> {
  // A group with no smaller one inside it has a chain of defeats from each member to each other.
  pairs = losses(outcomes)
  groups = graph_of(size, pairs).strongly_connected_components()
  var is_beaten = List.filled(groups.count, false)
  for (loser, winner) in pairs {
    if groups.labels[loser] != groups.labels[winner] { is_beaten[groups.labels[loser]] = true }
  }

  unbeaten = groups.labels.filter(group => not is_beaten[group])
  smallest = unbeaten.min_by(group => groups.members(group).size)
    else panic("defeats between the groups can't form a cycle")
  groups.labels.map(group => group == smallest)
}

// Returns (loser, winner) for each item and the listed one just above it. Chains of these give all
// the other defeats, which would be too many to list for a large field.
pub fn losses(outcomes: [Outcome]) -> List<(Int, Int)> {
  var pairs = List<(Int, Int)>()
  for outcome in outcomes {
    ranking = outcome.ranking
    last = ranking.last() else continue
    for place in 1..ranking.size { pairs.push((ranking[place], ranking[place - 1])) }
    for item in outcome.unlisted { pairs.push((item, last)) }
  }

  pairs
}

fn graph_of(size: Size, edges: [(Int, Int)]) -> Graph {
  Graph.from_edges(size, edges) else panic("a graph can't hold more than 2^30 items or defeats")
}
