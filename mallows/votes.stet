// What the search for a reference needs to know about some rankings or contests.

import ../contest { Outcome }

// Where an item comes in a ranking. If it's in the field but isn't listed, that's just past the
// end.
data Mention { ranking: Size, place: Size }

// The items that are below all of a ranking's own.
type Unlisted = everyone_else | by_ranking(List<List<Size>>)

// An item that's never listed belongs at the end. The rest are numbered by their places in the
// guess, so that the search takes no longer in a large catalog.
pub type Votes {
  pub readonly guess: List<Size>,
  pub readonly listed: Size,
  rankings: List<List<Size>>,
  unlisted: Unlisted,
  mentions: List<List<Mention>>,
}

// The rankings are of the numbers below `size`.
pub fn Votes.of_rankings(size: Size, rankings: [List<Size>]) -> Votes {
  scores = borda_scores(size, rankings)
  guess = List.filled_by(size, item => Size(item)).sorted_by(item => -scores[item])
  listed = scores.count(score => score > 0)
  places = places_in(guess)
  numbered = rankings.map(ranking => ranking.map(item => places[item]))
  mentions = mentions_in(listed, numbered)
  Votes { guess, listed, rankings: numbered, unlisted: :everyone_else, mentions }
}

// If every field has all the items, this makes the same guess as `of_rankings`, so that equally
// good references are chosen between in the same way.
pub fn Votes.of_contests(size: Size, outcomes: [Outcome]) -> Votes {
  var net_wins = List.filled(size, 0), is_listed = List.filled(size, false)
  for outcome in outcomes {
    for item in outcome.unlisted { net_wins[item] -= outcome.ranking.size }
    for place, item in outcome.ranking {
      net_wins[item] += (outcome.field_size() - 1 - place) - place
      is_listed[item] = true
    }
  }

  guess = List
    .filled_by(size, item => Size(item))
    .sorted_by(item => if is_listed[item] { -net_wins[item] } else { Int.max_value() })
  listed = is_listed.count(flag => flag)
  places = places_in(guess)
  rankings = outcomes.map(outcome => outcome.ranking.map(item => places[item]))
  unlisted = outcomes.map(outcome => {
    outcome.unlisted.filter(item => is_listed[item]).map(item => places[item])
  })

  var mentions = mentions_in(listed, rankings)
  for index, items in unlisted {
    for item in items {
      mentions[item].push(Mention { ranking: index, place: rankings[index].size })
    }
  }

  Votes { guess, listed, rankings, unlisted: :by_ranking(unlisted), mentions }
}

// For each rival, returns how many more rankings put this item above it than below it. This is
// worked out each time, since a table of all the pairs wouldn't fit in memory for a long list.
pub fn Votes.margins(self, item: Size) -> List<Int> {
  mentions = @mentions[item]
  var margins = match @unlisted {
    // A ranking that lists just one of the two prefers that one, and one that lists both cancels
    // out.
    :everyone_else => @mentions.map(rival_mentions => mentions.size - rival_mentions.size)
    :by_ranking(_) => List.filled(@listed, 0)
  }

  for mention in mentions {
    ranking = @rankings[mention.ranking]
    for rival in ranking[..mention.place] { margins[rival] -= 1 }
    if mention.place == ranking.size { continue }
    for rival in ranking[mention.place + 1..] { margins[rival] += 1 }
    if @unlisted is :by_ranking(unlisted) {
      for rival in unlisted[mention.ranking] { margins[rival] += 1 }
    }
  }

  margins
}

// An item's score is its wins less its losses over all pairs, counted up from an item that's never
// listed. So it's positive for all the others.
fn borda_scores(size: Size, rankings: [List<Size>]) -> List<Int> {
  claim result.size == size

  var scores = List.filled(size, 0)
  for ranking in rankings {
    for place, item in ranking { scores[item] += (size - 1 - place) - place + ranking.size }
  }

  scores
}

fn places_in(order: [Size]) -> List<Size> {
  var places = List.filled(order.size, Size(0))
  for place, item in order { places[item] = place }
  places
}

fn mentions_in(size: Size, rankings: [List<Size>]) -> List<List<Mention>> {
  var mentions = List.filled(size, List<Mention>())
  for index, ranking in rankings {
    for place, item in ranking { mentions[item].push(Mention { ranking: index, place }) }
  }

  mentions
}
