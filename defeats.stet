// Who beat whom in some contests. Both models' fits use this.

import graph { Graph }
import ./contest { Outcome }

// Returns (loser, winner) for each item and the listed one just above it. Chains of these give all
// the other defeats, which would be too many to list for a large field.
pub fn losses(outcomes: [Outcome]) -> List<(Int, Int)> {
  claim every pair: (Int, Int) {
    result.has(pair) == any outcome in outcomes { is_link(outcome, pair.0, pair.1) }
  }

  outcomes.flat_map(losses_in)
}

fn losses_in(outcome: Outcome) -> List<(Int, Int)> {
  claim every pair: (Int, Int) { result.has(pair) == is_link(outcome, pair.0, pair.1) }

  ranking = outcome.ranking
  last = ranking.last() else return []
  List.filled_by(ranking.size - 1, place => (Int(ranking[place + 1]), Int(ranking[place])))
    + outcome.unlisted.map(item => (Int(item), Int(last)))
}

pub fn graph_of(size: Size, edges: [(Int, Int)]) -> Graph {
  Graph.from_edges(size, edges) else panic("a graph can't hold more than 2^30 items or defeats")
}

pub spec fn is_link(outcome: Outcome, loser: Int, winner: Int) -> Bool {
  any place, item in outcome.ranking {
    item == winner
      and if place + 1 < outcome.ranking.size {
        outcome.ranking[place + 1] == loser
      } else {
        any other in outcome.unlisted { other == loser }
      }
  }
}
