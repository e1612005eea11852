import ../catalog { Catalog, can_fit }
import ../contest { BadContest, Contest, Outcome, can_fit_contests, outcomes_of }
import ../problem { Problem }
import ../uniform
import ./contests/search
import ./contests/unbeaten as unbeaten_in_contests
import ./rankings/likelihood { Observation }
import ./rankings/maximize
import ./race { log_of_zero }
import ./rankings/smoothing
import ./total { Total }
import ./rankings/unbeaten

// Rankings from a strength for each item. Each place goes to one of the items that are left, with a
// chance in proportion to its strength. Only the ratios of the strengths matter. Items with a
// strength of 0 come below all the others, and every order of them is equally likely.
pub type PlackettLuce<Item: Key + Copy + Owned> { catalog: Catalog<Item>, logs: List<F64> }
  where logs.size == catalog.items.size
  claim every log in @logs { log.is_finite() or log == -F64.infinity() }

// Each strength is finite and at least 0.
pub fn PlackettLuce.new(strengths: [(Item, F64)]) -> PlackettLuce<Item> fails Problem {
  claim if succeeds { result.items() == strengths.map(((item, _)) => item) }

  PlackettLuce<Item>.from_log_strengths(strengths.map(((item, strength)) => (item, strength.ln())))
}

// Takes the natural logarithms of the strengths, which may be any finite numbers, or minus infinity
// for a strength of 0. This suits the scores from a classifier, and strengths that are too far
// apart for floats.
pub fn PlackettLuce.from_log_strengths(logs: [(Item, F64)]) -> PlackettLuce<Item> fails Problem {
  spec are_in_range = logs.all(((_, log)) => log.is_finite() or log == -F64.infinity())

  claim succeeds == (are_in_range and logs.all_distinct(((item, _)) => item))
  claim if succeeds { result.items() == logs.map(((item, _)) => item) }
  claim if succeeds { identical(result.logs, logs.map(((_, log)) => log)) }

  if logs.find_where(((_, log)) => not (log.is_finite() or log == log_of_zero)) is some(index) {
    fail :bad_strength(index)
  }

  PlackettLuce {
    catalog: Catalog.new(logs.map(((item, _)) => item)),
    logs: logs.map(((_, log)) => log),
  }
}

// Returns the items in the order that they were given.
pub fn PlackettLuce.items(self) -> [Item] { @catalog.items }

// Returns each item with its log strength, as `from_log_strengths` takes them.
pub fn PlackettLuce.log_strengths(self) -> List<(Item, F64)> {
  claim result.map(((item, _)) => item) == @items()
  claim result.all(((_, log)) => log.is_finite() or log == -F64.infinity())

  List.filled_by(@logs.size, position => (@items()[position], @logs[position]))
}

// Returns the model of just the field's items, in this one's order and with the same strengths.
pub fn PlackettLuce.narrowed(self, field: [Item]) -> PlackettLuce<Item> fails Problem {
  claim succeeds == (field.all_distinct(item => item) and field.all(item => @items().has(item)))
  claim if succeeds { result.items() == @items().filter(item => field.has(item)) }
  claim if succeeds {
    every at, item in result.items() {
      every position, same in @items() { item != same or result.logs[at] == @logs[position] }
    }
  }

  catalog = @catalog.narrowed(field)
  logs = @catalog.positions_of(catalog.items).map(position => @logs[position])
  PlackettLuce { catalog, logs }
}

// Draws a ranking of all the items, best first. It calls `random` once for each item, for a number
// that's at least 0 and less than 1.
pub fn PlackettLuce.draw(self, random: fn() -> F64) -> List<Item> fails Problem {
  claim if succeeds {
    result.size == @items().size and result.all_distinct(item => item)
  }

  claim if succeeds {
    every item in result { @items().has(item) }
  }

  claim if succeeds { @has_zeros_last(result) }

  @draw_top(@items().size, random)
}

// Draws just the first `count` places, or all of them if there are fewer. It takes as many numbers
// as `draw`, and returns the places that `draw` would begin with.
pub fn PlackettLuce.draw_top(self, count: Size, random: fn() -> F64) -> List<Item> fails Problem {
  claim if succeeds { result.size == min(count, @items().size) }
  claim if succeeds { result.all_distinct(item => item) }
  claim if succeeds {
    every item in result { @items().has(item) }
  }

  claim if succeeds { @has_zeros_last(result) }

  @catalog.items_at(race.first_to_finish(@logs, uniform.collect(@logs.size, random), count))
}

// Whether each listed item with a strength of 0 comes after all of those that have more.
spec fn PlackettLuce.has_zeros_last(self, ranking: [Item]) -> Bool {
  every place, item in ranking {
    if @is_zero(item) {
      every other in @items() { @is_zero(other) or ranking[..place].has(other) }
    }
  }
}

spec fn PlackettLuce.is_zero(self, item: Item) -> Bool {
  any position, log in @logs { @items()[position] == item and log == -F64.infinity() }
}

// Returns the probability that a draw begins with this ranking. For a long one that's often too
// small for a float and rounds to 0, so use `log_probability`.
pub fn PlackettLuce.probability(self, ranking: [Item]) -> F64 fails Problem {
  @log_probability(ranking).exp()
}

// Returns the probability's natural logarithm.
pub fn PlackettLuce.log_probability(self, ranking: [Item]) -> F64 fails Problem {
  claim succeeds == (ranking.all_distinct(item => item) and ranking.all(item => @items().has(item)))
  claim if succeeds and not @has_zeros_last(ranking) { result == -F64.infinity() }

  positions = @catalog.positions_of(ranking)
  var is_listed = List.filled(@logs.size, false)
  for place, position in positions {
    invariant every at, flag in is_listed { not flag or positions[..place].has(at) }

    is_listed[position] = true
  }

  // Working up from the bottom only adds strengths. Taking each winner's off the total would lose
  // the weak items to rounding.
  var rivals = Total {}, zeros = 0, log_probability = 0.0
  for position, log in @logs {
    invariant if rivals.is_empty() {
      every at in 0..position { is_listed[at] or @logs[at] == log_of_zero }
    }

    if is_listed[position] { continue }
    if log == log_of_zero { zeros += 1 } else { rivals.add(log) }
  }

  for place, position in reverse positions {
    invariant if rivals.is_empty() { race.leaves_only_zeros(@logs, positions[..place]) }

    log = @logs[position]
    if log == log_of_zero {
      // It can only win a place from others whose strength is 0, and they have equal chances.
      if not rivals.is_empty() { return log_of_zero }
      zeros += 1
      log_probability -= F64(zeros).ln()
    } else {
      rivals.add(log)
      log_probability += rivals.log_share(log)
    }
  }

  log_probability
}

// Returns each item with its strength, scaled so that they add up to 1. That's its chance of coming
// first, which rounds to 0 if it's too small for a float. But if every strength is 0, they stay 0.
pub fn PlackettLuce.strengths(self) -> List<(Item, F64)> {
  var total = Total {}
  for log in @logs {
    if log != log_of_zero { total.add(log) }
  }

  @log_strengths().map(((item, log)) => {
    (item, if log == log_of_zero { 0.0 } else { total.log_share(log).exp() })
  })
}

spec fn PlackettLuce.has_finite_logs(self) -> Bool {
  every log in @logs { log.is_finite() }
}

// What `PlackettLuce.fit` found.
pub type StrengthFit<Item: Key + Copy + Owned> =
  | finite(PlackettLuce<Item>)
  | no_finite_estimate(Unbeaten<Item>)

// A warning that no ranking put any of the `others` above any of the `winners`. The stronger the
// winners are made, the better they fit, without end.
pub data Unbeaten<Item: Key + Copy + Owned> { winners: List<Item>, others: List<Item> }

Unbeaten<Item: Key + Copy + Owned + Shown> is Shown {
  fn text(self) -> Text {
    // The smaller side is the one that a reader will want to look into.
    finding = if @winners.size <= @others.size {
      "no other item was ever ranked above {@winners}"
    } else {
      "no other item was ever ranked below {@others}"
    }

    "the strengths have no finite estimate, since {finding}"
  }
}

// Finds the strengths that make the observed rankings likeliest, or warns that no finite ones do.
// The rankings may be full or top-only. After a warning, `fit_smoothed` can still give a model.
pub fn PlackettLuce.fit(items: [Item], rankings: [List<Item>]) -> StrengthFit<Item> fails Problem {
  claim if succeeds { can_fit(items, rankings) }
  claim if succeeds and result is :finite(model) {
    model.items() == items and model.has_finite_logs()
  }

  // An item that leads every ranking is always named.
  claim if succeeds and items.size > 1 {
    every item in items {
      if rankings.all(ranking => ranking.size == 0 or ranking[0] == item) {
        result is :no_finite_estimate(warning) and warning.winners == [item]
      }
    }
  }

  // A warning is never a false alarm.
  claim if succeeds and result is :no_finite_estimate(warning) {
    0 < warning.winners.size < items.size
      and every ranking in rankings { unbeaten.is_unbeaten_in(ranking, warning.winners) }
  }

  // The winners and the others divide the items between them.
  claim if succeeds and result is :no_finite_estimate(warning) {
    warning.winners.all_distinct(item => item)
      and (every item in warning.winners { items.has(item) })
      and warning.others == items.filter(item => not warning.winners.has(item))
  }

  // Any unbeaten group that leaves someone out gets a warning, whose winners are all in that group.
  claim if can_fit(items, rankings) {
    every group: List<Item> {
      if unbeaten.is_unbeaten(group, rankings) and splits(group, items) {
        succeeds
          and result is :no_finite_estimate(warning)
          and every item in warning.winners { group.has(item) }
      }
    }
  }

  catalog = Catalog.new(items)
  observed = catalog.observations(rankings)
  group = unbeaten.smallest_group(items.size, observed)
  prove every other: List<Item> {
    if unbeaten.is_unbeaten(other, rankings) and splits(other, items) {
      every position in group { other.has(items[position]) }
    }
  } by {
    unbeaten.naming_keeps_smallest(items, observed, group, rankings, other)
  }

  proof pigeonhole_in_range(group, position => position, 0, items.size)
  if group.size < items.size {
    winners = catalog.items_at(group)
    prove every index, ranking in rankings { unbeaten.is_unbeaten_in(ranking, winners) } by {
      unbeaten.naming_keeps_unbeaten(items, observed[index], group, ranking, winners)
    }

    is_winner = Set.of(winners)
    return :no_finite_estimate(Unbeaten {
      winners,
      others: items.filter(item => not is_winner.has(item)),
    })
  }

  observations = observed.map(ranking => Observation { ranking, weight: 1.0 })
  :finite(from_fitted(items, maximize.likeliest_logs(items.size, observations)))
}

// Whether the group has only these items, and not all of them.
spec fn splits<Item: Exact>(group: [Item], items: [Item]) -> Bool {
  (every item in group { items.has(item) }) and any item in items { not group.has(item) }
}

// What `PlackettLuce.fit_to_contests` found.
pub type ContestFit<Item: Key + Copy + Owned> =
  | finite(PlackettLuce<Item>)
  | no_finite_estimate(Unbeaten<Item>)
  | never_compared(NeverCompared<Item>)

// A warning that nobody beat anybody in another of these parts. Making a whole part stronger fits
// just as well, so there's no single estimate.
pub data NeverCompared<Item: Key + Copy + Owned> { parts: List<List<Item>> }

NeverCompared<Item: Key + Copy + Owned + Shown> is Shown {
  fn text(self) -> Text {
    "the strengths have no single estimate, since these parts were never compared: {@parts}"
  }
}

// Like `fit`, but each contest is judged by the model narrowed to its field. If a group is only
// held in place by results at odds beyond 1e100 to 1, this may fail with `:not_converged`. After
// that or either warning, `fit_smoothed_to_contests` can still give a model.
pub fn PlackettLuce.fit_to_contests(items: [Item], contests: [Contest<Item>]) -> ContestFit<Item>
    fails Problem | BadContest {
  claim if succeeds { can_fit_contests(items, contests) }
  claim if succeeds and result is :finite(model) {
    model.items() == items and model.has_finite_logs()
  }

  // It warns exactly if some group short of everyone never lost to an outsider.
  claim if can_fit_contests(items, contests) {
    every group: List<Item> {
      if group.size > 0
          and splits(group, items)
          and unbeaten_in_contests.never_lost(group, contests) {
        succeeds and result is not :finite(_)
      }
    }
  }

  claim if succeeds and result is not :finite(_) {
    any group: List<Item> {
      group.size > 0 and splits(group, items) and unbeaten_in_contests.never_lost(group, contests)
    }
  }

  outcomes = outcomes_of(Catalog.new(items), contests)
  if unbeaten_in_contests.any_unbeaten(items.size, outcomes) is some(flags) {
    spec group = range_list(0, items.size).filter(at => flags[at]).map(at => items[at])
    proof unbeaten_in_contests.naming_keeps_unbeaten(items, outcomes, flags, contests, group)

    // This is the group that a warning is claimed to have.
    prove 0 < group.size <= items.size and splits(group, items)
    return warning_for(items, outcomes)
  }

  prove every group: List<Item> {
    if group.size > 0 and splits(group, items) {
      not unbeaten_in_contests.never_lost(group, contests)
    }
  } by {
    numbered = unbeaten_in_contests.Flags { flags: items.map(item => group.has(item)) }
    unbeaten_in_contests.naming_keeps_unbeaten(items, outcomes, numbered.flags, contests, group)
    prove unbeaten_in_contests.splits(numbered.flags, items.size)
  }

  logs = if has_only_full_fields(items.size, outcomes) {
    observations = outcomes.map(outcome => Observation { ranking: outcome.ranking, weight: 1.0 })
    maximize.likeliest_logs(items.size, observations)
  } else {
    search.likeliest_logs(items.size, outcomes)
  }

  :finite(from_fitted(items, logs))
}

fn warning_for<Item: Key + Copy + Owned>(items: [Item], outcomes: [Outcome]) -> ContestFit<Item> {
  parts = unbeaten_in_contests.parts(items.size, outcomes)
  if parts.size > 1 {
    return :never_compared(NeverCompared { parts: parts.map(part => part.map(at => items[at])) })
  }

  var winners = List<Item>(), others = List<Item>()
  for at, is_winner in unbeaten_in_contests.smallest_unbeaten(items.size, outcomes) {
    if is_winner { winners.push(items[at]) } else { others.push(items[at]) }
  }

  :no_finite_estimate(Unbeaten { winners, others })
}

// Such contests are fitted as plain rankings, so that they get the very same log strengths.
fn has_only_full_fields(size: Size, outcomes: [Outcome]) -> Bool {
  outcomes.all(outcome => outcome.ranking.is_empty() or outcome.field_size() == size)
}

// Fits strengths that are always finite, by crediting every item with some `extra_wins`, as if that
// many more top-only rankings listed it alone. It may be a fraction. More pulls the strengths
// closer together, and the size of an unbeaten item's lead depends on it.
pub fn PlackettLuce.fit_smoothed(
  items: [Item],
  rankings: [List<Item>],
  extra_wins: F64,
) -> PlackettLuce<Item> fails Problem {
  claim if succeeds { can_fit(items, rankings) and result.items() == items }
  claim if succeeds { result.has_finite_logs() }

  check_extra_wins(extra_wins)
  observed = Catalog.new(items).observations(rankings)
  from_fitted(items, smoothing.likeliest_logs(items.size, observed, extra_wins))
}

// Like `fit_smoothed`, but each contest is judged by the model narrowed to its field. An extra win
// is still a win over all the items. Unless every field has them all, fewer than 1e-9 count as
// 1e-9. A group that's only held at odds beyond 1e100 to 1 may be left at any such level.
pub fn PlackettLuce.fit_smoothed_to_contests(
  items: [Item],
  contests: [Contest<Item>],
  extra_wins: F64,
) -> PlackettLuce<Item> fails Problem | BadContest {
  claim succeeds
    == (can_fit_contests(items, contests) and extra_wins.is_finite() and extra_wins > 0.0)
  claim if succeeds { result.items() == items and result.has_finite_logs() }

  check_extra_wins(extra_wins)
  outcomes = outcomes_of(Catalog.new(items), contests)
  logs = if has_only_full_fields(items.size, outcomes) {
    rankings = outcomes.map(outcome => outcome.ranking)

    // No input is known to stall this search, but the other one can't fail.
    smoothing.likeliest_logs(items.size, rankings, extra_wins) catch _ {
      search.smoothed_logs(items.size, outcomes, extra_wins)
    }
  } else {
    search.smoothed_logs(items.size, outcomes, extra_wins)
  }

  from_fitted(items, logs)
}

fn check_extra_wins(extra_wins: F64) fails Problem {
  if not (extra_wins.is_finite() and extra_wins > 0.0) { fail :bad_extra_wins(extra_wins) }
}

fn from_fitted<Item: Key + Copy + Owned>(items: [Item], logs: [F64]) -> PlackettLuce<Item> {
  claim result.items() == items and result.has_finite_logs()

  if not logs.all(log => log.is_finite()) { panic("fitted log strengths are finite") }
  pairs = List.filled_by(items.size, at => (items[at], logs[at]))
  PlackettLuce<Item>.from_log_strengths(pairs) catch _ {
    panic("the items and their log strengths were checked")
  }
}
