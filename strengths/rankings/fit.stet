// Fits strengths to rankings, in which every item took part.

part of model

import ./likelihood { Observation }
import ./maximize
import ./smoothing
import ./unbeaten

// What `PlackettLuce.fit` found.
pub type StrengthFit<Item: Key + Copy + Owned> =
  | finite(PlackettLuce<Item>)
  | no_finite_estimate(Unbeaten<Item>)

// Finds the strengths that make the observed rankings likeliest, or warns that no finite ones do.
// The rankings may be full or top-only. After a warning, `fit_smoothed` can still give a model.
pub fn PlackettLuce.fit(items: [Item], rankings: [List<Item>]) -> StrengthFit<Item> fails Problem {
  claim if succeeds { can_fit(items, rankings) }
  claim if succeeds and result is :finite(model) {
    model.items() == items and model.has_finite_logs()
  }

  // A warning is never a false alarm.
  claim if succeeds and result is :no_finite_estimate(warning) {
    0 < warning.winners.size < items.size
      and every ranking in rankings { unbeaten.is_unbeaten_in(ranking, warning.winners) }
  }

  // The winners and the others divide the items between them.
  claim if succeeds and result is :no_finite_estimate(warning) {
    warning.winners.all_distinct(item => item)
      and (every item in warning.winners { items.has(item) })
      and warning.others == items.filter(item => not warning.winners.has(item))
  }

  // Any unbeaten group that leaves someone out gets a warning, whose winners are all in that group.
  claim if can_fit(items, rankings) {
    every group: List<Item> {
      if unbeaten.is_unbeaten(group, rankings) and splits(group, items) {
        succeeds
          and result is :no_finite_estimate(warning)
          and every item in warning.winners { group.has(item) }
      }
    }
  }

  catalog = Catalog.new(items)
  observed = catalog.observations(rankings)
  group = unbeaten.smallest_group(items.size, observed)
  prove every other: List<Item> {
    if unbeaten.is_unbeaten(other, rankings) and splits(other, items) {
      every position in group { other.has(items[position]) }
    }
  } by {
    unbeaten.naming_keeps_smallest(items, observed, group, rankings, other)
  }

  proof pigeonhole_in_range(group, position => position, 0, items.size)
  if group.size < items.size {
    winners = catalog.items_at(group)
    prove every index, ranking in rankings { unbeaten.is_unbeaten_in(ranking, winners) } by {
      unbeaten.naming_keeps_unbeaten(items, observed[index], group, ranking, winners)
    }

    is_winner = Set.of(winners)
    return :no_finite_estimate(Unbeaten {
      winners,
      others: items.filter(item => not is_winner.has(item)),
    })
  }

  :finite(from_fitted(items, logs_for_rankings(items.size, observed, none)))
}

// Fits strengths that are always finite, by crediting every item with some `extra_wins`, as if that
// many more top-only rankings listed it alone. It may be a fraction. More pulls the strengths
// closer together, and the size of an unbeaten item's lead depends on it.
pub fn PlackettLuce.fit_smoothed(
  items: [Item],
  rankings: [List<Item>],
  extra_wins: F64,
) -> PlackettLuce<Item> fails Problem {
  claim if succeeds { can_fit(items, rankings) and result.items() == items }
  claim if succeeds { result.has_finite_logs() }

  check_extra_wins(extra_wins)
  observed = Catalog.new(items).observations(rankings)
  from_fitted(items, logs_for_rankings(items.size, observed, extra_wins))
}

// Without extra wins, no group but the whole may be unbeaten.
fn logs_for_rankings(size: Size, take rankings: List<List<Size>>, extra_wins: F64?) -> List<F64>
    fails Problem {
  proved require unbeaten.are_rankings(size, rankings)

  if extra_wins is some(wins) { return smoothing.likeliest_logs(size, rankings, wins) }
  var observations = List<Observation>()
  for ranking in take rankings { observations.push(Observation { ranking, weight: 1.0 }) }
  maximize.likeliest_logs(size, observations)
}
