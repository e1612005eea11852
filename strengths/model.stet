// The model of strengths, with its draws and probabilities. Its fits are in these parts.

part fitting, rankings/fit, contests/fit

import ../catalog { Catalog, can_fit }
import ../problem { Problem }
import ../uniform
import ./race { log_of_zero }
import ./total { Total }
import ./warnings { NeverCompared, Unbeaten }

// Rankings from a strength for each item. Each place goes to one of the items that are left, with a
// chance in proportion to its strength. Only the ratios of the strengths matter. Items with a
// strength of 0 come below all the others, and every order of them is equally likely.
pub type PlackettLuce<Item: Key + Copy + Owned> { catalog: Catalog<Item>, logs: List<F64> }
  where logs.size == catalog.items.size
  claim every log in @logs { log.is_finite() or log == -F64.infinity() }

// Each strength is finite and at least 0.
pub fn PlackettLuce.new(strengths: [(Item, F64)]) -> PlackettLuce<Item> fails Problem {
  claim if succeeds { result.items() == strengths.map(((item, _)) => item) }

  PlackettLuce<Item>.from_log_strengths(strengths.map(((item, strength)) => (item, strength.ln())))
}

// Takes the natural logarithms of the strengths, which may be any finite numbers, or minus infinity
// for a strength of 0. This suits the scores from a classifier, and strengths that are too far
// apart for floats.
pub fn PlackettLuce.from_log_strengths(logs: [(Item, F64)]) -> PlackettLuce<Item> fails Problem {
  spec are_in_range = logs.all(((_, log)) => log.is_finite() or log == -F64.infinity())

  claim succeeds == (are_in_range and logs.all_distinct(((item, _)) => item))
  claim if succeeds { result.items() == logs.map(((item, _)) => item) }
  claim if succeeds { identical(result.logs, logs.map(((_, log)) => log)) }

  if logs.find_where(((_, log)) => not (log.is_finite() or log == log_of_zero)) is some(index) {
    fail :bad_strength(index)
  }

  PlackettLuce {
    catalog: Catalog.new(logs.map(((item, _)) => item)),
    logs: logs.map(((_, log)) => log),
  }
}

// Returns the items in the order that they were given.
pub fn PlackettLuce.items(self) -> [Item] { @catalog.items }

// Returns each item with its log strength, as `from_log_strengths` takes them.
pub fn PlackettLuce.log_strengths(self) -> List<(Item, F64)> {
  claim result.map(((item, _)) => item) == @items()
  claim result.all(((_, log)) => log.is_finite() or log == -F64.infinity())

  List.filled_by(@logs.size, position => (@items()[position], @logs[position]))
}

// Returns the model of just the field's items, in this one's order and with the same strengths.
pub fn PlackettLuce.narrowed(self, field: [Item]) -> PlackettLuce<Item> fails Problem {
  claim succeeds == (field.all_distinct(item => item) and field.all(item => @items().has(item)))
  claim if succeeds { result.items() == @items().filter(item => field.has(item)) }
  claim if succeeds {
    every at, item in result.items() {
      every position, same in @items() { item != same or result.logs[at] == @logs[position] }
    }
  }

  catalog = @catalog.narrowed(field)
  logs = @catalog.positions_of(catalog.items).map(position => @logs[position])
  PlackettLuce { catalog, logs }
}

// Draws a ranking of all the items, best first. It calls `random` once for each item, for a number
// that's at least 0 and less than 1.
pub fn PlackettLuce.draw(self, random: fn() -> F64) -> List<Item> fails Problem {
  claim if succeeds {
    result.size == @items().size and result.all_distinct(item => item)
  }

  claim if succeeds {
    every item in result { @items().has(item) }
  }

  claim if succeeds { @has_zeros_last(result) }

  @draw_top(@items().size, random)
}

// Draws just the first `count` places, or all of them if there are fewer. It takes as many numbers
// as `draw`, and returns the places that `draw` would begin with.
pub fn PlackettLuce.draw_top(self, count: Size, random: fn() -> F64) -> List<Item> fails Problem {
  claim if succeeds { result.size == min(count, @items().size) }
  claim if succeeds { result.all_distinct(item => item) }
  claim if succeeds {
    every item in result { @items().has(item) }
  }

  claim if succeeds { @has_zeros_last(result) }

  @catalog.items_at(race.first_to_finish(@logs, uniform.collect(@logs.size, random), count))
}

// Whether each listed item with a strength of 0 comes after all of those that have more.
spec fn PlackettLuce.has_zeros_last(self, ranking: [Item]) -> Bool {
  every place, item in ranking {
    if @is_zero(item) {
      every other in @items() { @is_zero(other) or ranking[..place].has(other) }
    }
  }
}

spec fn PlackettLuce.is_zero(self, item: Item) -> Bool {
  any position, log in @logs { @items()[position] == item and log == -F64.infinity() }
}

// Returns the probability that a draw begins with this ranking. For a long one that's often too
// small for a float and rounds to 0, so use `log_probability`.
pub fn PlackettLuce.probability(self, ranking: [Item]) -> F64 fails Problem {
  @log_probability(ranking).exp()
}

// Returns the probability's natural logarithm.
pub fn PlackettLuce.log_probability(self, ranking: [Item]) -> F64 fails Problem {
  claim succeeds == (ranking.all_distinct(item => item) and ranking.all(item => @items().has(item)))
  claim if succeeds and not @has_zeros_last(ranking) { result == -F64.infinity() }

  positions = @catalog.positions_of(ranking)
  var is_listed = List.filled(@logs.size, false)
  for place, position in positions {
    invariant every at, flag in is_listed { not flag or positions[..place].has(at) }

    is_listed[position] = true
  }

  // Working up from the bottom only adds strengths. Taking each winner's off the total would lose
  // the weak items to rounding.
  var rivals = Total {}, zeros = 0, log_probability = 0.0
  for position, log in @logs {
    invariant if rivals.is_empty() {
      every at in 0..position { is_listed[at] or @logs[at] == log_of_zero }
    }

    if is_listed[position] { continue }
    if log == log_of_zero { zeros += 1 } else { rivals.add(log) }
  }

  for place, position in reverse positions {
    invariant if rivals.is_empty() { race.leaves_only_zeros(@logs, positions[..place]) }

    log = @logs[position]
    if log == log_of_zero {
      // It can only win a place from others whose strength is 0, and they have equal chances.
      if not rivals.is_empty() { return log_of_zero }
      zeros += 1
      log_probability -= F64(zeros).ln()
    } else {
      rivals.add(log)
      log_probability += rivals.log_share(log)
    }
  }

  log_probability
}

// Returns each item with its strength, scaled so that they add up to 1. That's its chance of coming
// first, which rounds to 0 if it's too small for a float. But if every strength is 0, they stay 0.
pub fn PlackettLuce.strengths(self) -> List<(Item, F64)> {
  var total = Total {}
  for log in @logs {
    if log != log_of_zero { total.add(log) }
  }

  @log_strengths().map(((item, log)) => {
    (item, if log == log_of_zero { 0.0 } else { total.log_share(log).exp() })
  })
}
