// Adds up how much more each item won than it was expected to, which is the gradient.
//
// A group may have a million results among its members, and be held in place by a millionth of a
// win. So each pull is added to one item and taken from its rival, in sums that keep their rounding
// errors. The results within a group then cancel out.

import ./evidence { Members }
import ./hub { Hub }
import ./pools { Pool }
import ./sum { Sum }

pub type Ledger {
  accounts: List<Account>,
  pub readonly tension: F64,  // The total size of the expected wins that were entered.
}

pub fn Ledger.new(size: Size) -> Ledger {
  Ledger { accounts: List.filled(size, Account {}), tension: 0.0 }
}

// Enters the contests, in which a win counts `weight` times. Returns the stiffness of each pool's
// spring, since that comes from the same running sum.
pub fn Ledger.add_real_wins(edit self, pools: [Pool], weight: F64) -> List<F64> {
  // `owed` is how many of the places so far were expected to go to the entrants that are left.
  var owed = Sum(), stiffnesses = List.filled(pools.size, 0.0)
  for at, pool in pools {
    Pool { item, rival, share, rest, lead, .. } = pool
    wins = if pool.is_listed { weight } else { 0.0 }
    owed.add(wins)
    places = owed.value()

    // Small shares are subtracted exactly, or the rounding of a whole long field would fall on its
    // strongest item. Subtracting a large one would lose what's left.
    if share < 0.5 { owed.add(-places * share) } else { owed = Sum(places * rest) }
    owed.settle()
    stiffnesses[at] = owed.rounded * share
    if item == rival { continue }

    sides = [(item, 1.0), (rival, -1.0)]
    if lead > 0.0 {
      // The strongest of a pool has been handed the pulls of everyone above, and hands those on
      // too. Their rounding error goes with them, or it would be left behind as a false pull.
      for (side, sign) in sides { @accounts[side].expected.add_sum(owed, -sign) }
      @tension += owed.rounded.abs()
    } else {
      expected = places * share
      for (side, sign) in sides {
        @accounts[side].wins += sign * wins
        @accounts[side].expected.add(sign * expected)
      }

      @tension += expected.abs()
    }
  }

  stiffnesses
}

// Enters the extra wins. An item is expected to take as many as its spring to the hub is stiff.
pub fn Ledger.add_extra_wins(edit self, hub: Hub, members: [Members]) {
  for item, expected in hub.stiffnesses {
    if item == hub.strongest { continue }
    for (side, sign) in [(item, 1), (hub.strongest, -1)] {
      @accounts[side].credits += sign * members[item].count
      @accounts[side].expected.add(F64(sign) * expected)
    }

    @tension += expected
  }
}

// Returns each item's wins less its expected wins, if each member has this many extra ones.
pub fn Ledger.surpluses(self, extra_wins: F64) -> List<F64> {
  @accounts.map(account => account.surplus(extra_wins))
}

// What an item won from its rivals less what they won from it, and the same for expected wins. The
// wins are counted apart, so that where they cancel, the slightest chance still shows.
data Account {
  wins: F64 = 0.0,
  credits: Int = 0,  // How many members' extra wins it has.
  expected: Sum = Sum(),
}

fn Account.surplus(self, extra_wins: F64) -> F64 {
  extra = F64(@credits) * extra_wins
  extra_error = F64(@credits).mul_add(extra_wins, -extra)
  var surplus = Sum(@wins)
  for term in [extra, extra_error, -@expected.rounded, -@expected.error] { surplus.add(term) }
  surplus.value()
}
