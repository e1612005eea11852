// What the search for a reference needs to know about some rankings or contests.

import ../contest { Outcome }
import ./lineup { Lineup }

// The first `listed` of the items are a ranking, and the rest are below all of those.
data Vote { items: List<Size>, listed: Size }

fn Vote.ranking(self) -> [Size] { @items[..@listed] }

fn Vote.unlisted(self) -> [Size] { @items[@listed..] }

// What a vote says of the items that it doesn't hold. A plain ranking beats them all, but holding
// them would take too long in a large catalog.
type Others = beaten | absent

// Where a vote lists an item.
data Mention { vote: Size, place: Size }

// Only the items that some vote lists are kept, and they're numbered by their places in the guess.
// So the search takes no longer in a large catalog.
pub type Votes {
  pub readonly guess: Lineup,
  votes: List<Vote>,
  others: Others,
  mentions: List<List<Mention>>,  // For each item, the places that it's listed in.
  omissions: List<List<Size>>,    // For each item, the votes that hold it as unlisted.
}

// The rankings are of the numbers below `size`.
pub fn Votes.of_rankings(size: Size, take rankings: List<List<Size>>) -> Votes {
  var votes = List<Vote>()
  votes.reserve(rankings.size)
  for ranking in take rankings { votes.push(Vote { listed: ranking.size, items: ranking }) }
  Votes.new(size, votes, :beaten)
}

pub fn Votes.of_contests(size: Size, outcomes: [Outcome]) -> Votes {
  votes = outcomes.map(outcome => Vote { items: outcome.field(), listed: outcome.ranking.size })
  Votes.new(size, votes, :absent)
}

fn Votes.new(size: Size, take votes: List<Vote>, others: Others) -> Votes {
  var listed_items = List<Size>()
  for vote in votes { listed_items.extend(vote.ranking()) }
  scores = net_wins(size, votes, others)
  guess = Lineup.new(size, listed_items, item => -scores[item])

  var mentions = List.filled(guess.listed, List<Mention>())
  var omissions = List.filled(guess.listed, List<Size>())
  for index, edit vote in votes {
    for edit item in vote.items { item = guess.places[item] }
    vote.items.retain(item => item < guess.listed)
    for place, item in vote.ranking() { mentions[item].push(Mention { vote: index, place }) }
    for item in vote.unlisted() { omissions[item].push(index) }
  }

  Votes { guess, votes, others, mentions, omissions }
}

// Returns each item's wins less its losses over all pairs, plus an amount that's the same for all.
fn net_wins(size: Size, votes: [Vote], others: Others) -> List<Int> {
  // A listed item beats each of the others, and is spared their loss to each listed one.
  lead_on_others = if others is :beaten { size } else { 0 }
  var scores = List.filled(size, 0)
  for vote in votes {
    for item in vote.unlisted() { scores[item] -= vote.listed }
    for place, item in vote.ranking() {
      scores[item] += (vote.items.size - 1 - place) - place + lead_on_others
    }
  }

  scores
}

// For each rival, returns how many more votes put this item above it than below it. This is worked
// out each time, since a table of all the pairs wouldn't fit in memory for a long list.
pub fn Votes.margins(self, item: Size) -> List<Int> {
  mentions = @mentions[item]
  var margins = match @others {
    // A vote that lists just one of the two prefers that one, and one that lists both cancels out.
    :beaten => @mentions.map(rival_mentions => mentions.size - rival_mentions.size)
    :absent => List.filled(@guess.listed, 0)
  }

  for mention in mentions {
    items = @votes[mention.vote].items
    for rival in items[..mention.place] { margins[rival] -= 1 }
    for rival in items[mention.place + 1..] { margins[rival] += 1 }
  }

  for index in @omissions[item] {
    for rival in @votes[index].ranking() { margins[rival] -= 1 }
  }

  margins
}
