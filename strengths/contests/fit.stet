// Fits strengths to contests, each of which has its own field.

part of model

import ../../contest { BadContest, Contest, Outcome, can_fit_contests, outcomes_of }
import ./search
import ./unbeaten as unbeaten_in_contests

// What `PlackettLuce.fit_to_contests` found.
pub type ContestFit<Item: Key + Copy + Owned> =
  | finite(PlackettLuce<Item>)
  | no_finite_estimate(Unbeaten<Item>)
  | never_compared(NeverCompared<Item>)

// Like `fit`, but each contest is judged by the model narrowed to its field. If a group is only
// held in place by results at odds beyond 1e100 to 1, this may fail with `:not_converged`. After
// that or either warning, `fit_smoothed_to_contests` can still give a model.
pub fn PlackettLuce.fit_to_contests(items: [Item], contests: [Contest<Item>]) -> ContestFit<Item>
    fails Problem | BadContest {
  claim if succeeds { can_fit_contests(items, contests) }
  claim if succeeds and result is :finite(model) {
    model.items() == items and model.has_finite_logs()
  }

  // It warns exactly if some group short of everyone never lost to an outsider.
  claim if can_fit_contests(items, contests) {
    every group: List<Item> {
      if group.size > 0
          and splits(group, items)
          and unbeaten_in_contests.never_lost(group, contests) {
        succeeds and result is not :finite(_)
      }
    }
  }

  claim if succeeds and result is not :finite(_) {
    any group: List<Item> {
      group.size > 0 and splits(group, items) and unbeaten_in_contests.never_lost(group, contests)
    }
  }

  outcomes = outcomes_of(Catalog.new(items), contests)
  if unbeaten_in_contests.any_unbeaten(items.size, outcomes) is some(flags) {
    spec group = range_list(0, items.size).filter(at => flags[at]).map(at => items[at])
    proof unbeaten_in_contests.naming_keeps_unbeaten(items, outcomes, flags, contests, group)

    // This is the group that a warning is claimed to have.
    prove 0 < group.size <= items.size and splits(group, items)
    return warning_for(items, outcomes)
  }

  prove every group: List<Item> {
    if group.size > 0 and splits(group, items) {
      not unbeaten_in_contests.never_lost(group, contests)
    }
  } by {
    numbered = unbeaten_in_contests.Flags { flags: items.map(item => group.has(item)) }
    unbeaten_in_contests.naming_keeps_unbeaten(items, outcomes, numbered.flags, contests, group)
    prove unbeaten_in_contests.splits(numbered.flags, items.size)
  }

  :finite(from_fitted(items, logs_for_contests(items.size, outcomes, none)))
}

fn warning_for<Item: Key + Copy + Owned>(items: [Item], outcomes: [Outcome]) -> ContestFit<Item> {
  parts = unbeaten_in_contests.parts(items.size, outcomes)
  if parts.size > 1 {
    return :never_compared(NeverCompared { parts: parts.map(part => part.map(at => items[at])) })
  }

  var winners = List<Item>(), others = List<Item>()
  for at, is_winner in unbeaten_in_contests.smallest_unbeaten(items.size, outcomes) {
    if is_winner { winners.push(items[at]) } else { others.push(items[at]) }
  }

  :no_finite_estimate(Unbeaten { winners, others })
}

// Like `fit_smoothed`, but each contest is judged by the model narrowed to its field. An extra win
// is still a win over all the items. Unless every field has them all, fewer than 1e-9 count as
// 1e-9. A group that's only held at odds beyond 1e100 to 1 may be left at any such level.
pub fn PlackettLuce.fit_smoothed_to_contests(
  items: [Item],
  contests: [Contest<Item>],
  extra_wins: F64,
) -> PlackettLuce<Item> fails Problem | BadContest {
  claim succeeds
    == (can_fit_contests(items, contests) and extra_wins.is_finite() and extra_wins > 0.0)
  claim if succeeds { result.items() == items and result.has_finite_logs() }

  check_extra_wins(extra_wins)
  outcomes = outcomes_of(Catalog.new(items), contests)
  from_fitted(items, logs_for_contests(items.size, outcomes, extra_wins))
}

// Contests with full fields are fitted as plain rankings, to get the very same log strengths.
fn logs_for_contests(size: Size, outcomes: [Outcome], extra_wins: F64?) -> List<F64> fails Problem {
  proved require unbeaten.are_rankings(size, outcomes.map(outcome => outcome.ranking))

  if outcomes.any(outcome => not outcome.ranking.is_empty() and outcome.field_size() < size) {
    return search.likeliest_logs(size, outcomes, extra_wins)
  }

  logs_for_rankings(size, outcomes.map(outcome => outcome.ranking), extra_wins) catch problem {
    // No input is known to stall that search. But smoothing contests mustn't fail, and with extra
    // wins the other search can't.
    if extra_wins is none { fail problem }
    search.likeliest_logs(size, outcomes, extra_wins)
  }
}
