// Builds games, which are contests of two. This isn't a .tests file, so that the scripts in test/
// can import it.

import rankings { Contest }

// Whom a game's ranking lists. The two mean the same, but the package keeps listed and unlisted
// items apart, so both need testing.
pub type Listing = winner_only | both_listed

pub fn game(winner: Int, loser: Int, listing: Listing) -> Contest<Int> {
  match listing {
    :winner_only => Contest { field: [winner, loser], ranking: [winner] }
    :both_listed => Contest { field: [winner, loser], ranking: [winner, loser] }
  }
}

// Each result is a winner and a loser.
pub fn games(results: [(Int, Int)], listing: Listing) -> List<Contest<Int>> {
  results.map(((winner, loser)) => game(winner, loser, listing))
}

// Each of the numbers below `size` wins this many games against the next, and loses this many.
pub fn ladder(size: Size, wins: Size, losses: Size, listing: Listing) -> List<Contest<Int>> {
  var contests = List<Contest<Int>>()
  for at in 0..size - 1 {
    contests += List.filled(wins, game(at, at + 1, listing))
    contests += List.filled(losses, game(at + 1, at, listing))
  }

  contests
}
