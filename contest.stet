// Rankings among just the items that took part.

import ./catalog { Catalog }
import ./problem { Problem }

// The field is the items that took part, in any order, and the ranking is a full or top-only one of
// them. Each listed item *beats* those listed after it, and the field's unlisted items.
pub data Contest<Item: Key + Copy + Owned> { field: List<Item>, ranking: List<Item> }

// Why a contest was refused. Each case holds the contest's index, and then the item's index in the
// field or the ranking. They aren't cases of Problem, since callers match on all of those.
pub type BadContest =
  | repeated_in_field(Size, Size)
  | unknown_in_field(Size, Size)
  | repeated_in_ranking(Size, Size)
  | outsider_in_ranking(Size, Size)

BadContest is Shown {
  fn text(self) -> Text {
    match self {
      :repeated_in_field(contest, index) => "{item_of("field", contest, index)} is a repeat"
      :unknown_in_field(contest, index) =>
        "{item_of("field", contest, index)} isn't one of the model's"
      :repeated_in_ranking(contest, index) => "{item_of("ranking", contest, index)} is a repeat"
      :outsider_in_ranking(contest, index) =>
        "{item_of("ranking", contest, index)} isn't in the field"
    }
  }
}

fn item_of(list: Str, contest: Size, index: Size) -> Text {
  "in the {list} of the contest at index {contest}, the item at index {index}"
}

// A contest that's been checked, with positions for its items. Its field is its ranking and the
// `unlisted` items, which are sorted so that the caller's order can't even affect rounding.
pub data Outcome { ranking: List<Size>, unlisted: List<Size> }

pub fn Outcome.field(self) -> List<Size> { @ranking + @unlisted }

pub fn Outcome.field_size(self) -> Size { @ranking.size + @unlisted.size }

// Checks the contests that a model is to be fitted to.
pub fn outcomes_of<Item: Key + Copy + Owned>(
  catalog: Catalog<Item>,
  contests: [Contest<Item>],
) -> List<Outcome> fails Problem | BadContest {
  claim succeeds == can_fit_contests(catalog.items, contests)
  claim if succeeds {
    result.size == contests.size
      and every index, outcome in result { stands_for(outcome, contests[index], catalog.items) }
  }

  outcomes = List.filled_by(contests.size, index => outcome_of(catalog, contests[index], index))
  if contests.all(contest => contest.ranking.is_empty()) { fail Problem.no_rankings }
  outcomes
}

fn outcome_of<Item: Key + Copy + Owned>(
  catalog: Catalog<Item>,
  contest: Contest<Item>,
  index: Size,
) -> Outcome fails BadContest {
  claim succeeds == is_valid(contest, catalog.items)
  claim if succeeds { stands_for(result, contest, catalog.items) }

  var entrants = Map<Item, Size>()
  for at, item in contest.field {
    invariant contest.field[..at].all_distinct(other => other)
    invariant every other: Item { entrants.has(other) == contest.field[..at].has(other) }
    invariant every other, position in entrants { catalog.items.get(position) == other }

    position = catalog.position_of(item) else fail :unknown_in_field(index, at)
    if entrants.put(item, position) is not none { fail :repeated_in_field(index, at) }
  }

  // Each listed item is crossed off, which leaves the unlisted ones.
  var ranking = List<Size>()
  for place, item in contest.ranking {
    invariant ranking.size == place and ranking.all_distinct(position => position)
    invariant every at, position in ranking {
      catalog.items.get(position) == contest.ranking[at] and contest.field.has(contest.ranking[at])
    }

    invariant every other, position in entrants { catalog.items.get(position) == other }
    invariant every other: Item {
      entrants.has(other) == (contest.field.has(other) and not contest.ranking[..place].has(other))
    }

    position = entrants.swap_remove(item) else {
      if contest.field.has(item) { fail :repeated_in_ranking(index, place) }
      fail :outsider_in_ranking(index, place)
    }

    ranking.push(position)
  }

  Outcome { ranking, unlisted: entrants.values().sorted() }
}

// Whether a model of these items can be fitted to these contests.
pub spec fn can_fit_contests<Item: Key + Copy + Owned>(
  items: [Item],
  contests: [Contest<Item>],
) -> Bool {
  items.all_distinct(item => item)
    and (any contest in contests { contest.ranking.size > 0 })
    and every contest in contests { is_valid(contest, items) }
}

pub spec fn is_valid<Item: Key + Copy + Owned>(contest: Contest<Item>, items: [Item]) -> Bool {
  contest.field.all_distinct(item => item)
    and contest.ranking.all_distinct(item => item)
    and (every item in contest.field { items.has(item) })
    and every item in contest.ranking { contest.field.has(item) }
}

// The outcome has the contest's ranking and the rest of its field, and nobody who missed it.
pub spec fn stands_for<Item: Key + Copy + Owned>(
  outcome: Outcome,
  contest: Contest<Item>,
  items: [Item],
) -> Bool {
  outcome.ranking.size == contest.ranking.size
    and outcome.ranking.all_distinct(position => position)
    and (every place, position in outcome.ranking { items.get(position) == contest.ranking[place] })
    and (every position in outcome.unlisted { position < items.size })
    and every position, item in items {
      outcome.unlisted.has(position) == (contest.field.has(item) and not contest.ranking.has(item))
    }
}
