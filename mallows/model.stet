import ../catalog { Catalog, can_fit }
import ../contest { BadContest, Contest, can_fit_contests, outcomes_of }
import ../orders/swaps
import ../problem { Problem }
import ../uniform { Uniform }
import ./consensus
import ./noise {
  LogNoise, LogTotal, Noise, log_totals, log_weight, mean_swaps, more_swaps_weigh_no_more,
  noise_for_swaps, pick_skip,
}
import ./votes { Votes }

// Rankings near a reference order. Each pair that's swapped multiplies a ranking's probability by
// the noise, so 0 always gives the reference, and 1 makes every order equally likely.
pub type Mallows<Item: Key + Copy + Owned> {
  catalog: Catalog<Item>,
  pub readonly noise: Noise,
  log_noise: LogNoise,
  log_totals: List<LogTotal>,  // This is indexed by a ranking's size.
} where log_totals.size == catalog.items.size + 1

// The reference lists each item once, best first. The noise is from 0 to 1.
pub fn Mallows.new(reference: [Item], noise: F64) -> Mallows<Item> fails Problem {
  claim succeeds == (0.0 <= noise <= 1.0 and reference.all_distinct(item => item))
  claim if succeeds { result.reference() == reference and result.noise == noise }

  from_catalog(Catalog.new(reference), Noise.of(noise) else fail :bad_noise(noise))
}

// Tunes the noise so that a full ranking has this many swapped pairs on average. The most that
// noise can give is half of all the pairs, or n(n - 1)/4 for n items.
pub fn Mallows.with_expected_swaps(reference: [Item], wanted: F64) -> Mallows<Item> fails Problem {
  claim if succeeds { result.reference() == reference }
  claim if succeeds and wanted == 0.0 { result.noise == 0.0 }

  catalog = Catalog.new(reference)
  filled = one_full_ranking(reference.size)
  most = mean_swaps(1.0, reference.size, filled)
  if not (0.0 <= wanted <= most) { fail :unreachable_swaps(wanted, most) }
  from_catalog(catalog, noise_for_swaps(wanted, reference.size, filled))
}

// Finds the noise that makes the observed rankings likeliest, for a reference that you know. They
// may be full or top-only. If they stray further than chance would, the noise is 1.
pub fn Mallows.fit_noise(reference: [Item], rankings: [List<Item>]) -> Mallows<Item> fails Problem {
  claim succeeds == can_fit(reference, rankings)
  claim if succeeds { result.reference() == reference }

  catalog = Catalog.new(reference)

  // The likelihood peaks where the model expects as many swapped pairs as were observed.
  var observed_swaps = 0, filled = List.filled(reference.size, Size(0))
  for ranking in catalog.observations(rankings) {
    observed_swaps += swaps.count(ranking)
    for place in 0..ranking.size { filled[place] += 1 }
  }

  from_catalog(catalog, noise_for_swaps(F64(observed_swaps), reference.size, filled))
}

// Like `fit_noise`, but each contest is judged by the model narrowed to its field.
pub fn Mallows.fit_noise_to_contests(reference: [Item], contests: [Contest<Item>]) -> Mallows<Item>
    fails Problem | BadContest {
  claim succeeds == can_fit_contests(reference, contests)
  claim if succeeds { result.reference() == reference }

  catalog = Catalog.new(reference)
  outcomes = outcomes_of(catalog, contests)

  // A place's swaps depend only on how many items are left. So a small field's places count as the
  // last ones of the largest field.
  largest = outcomes.map(outcome => outcome.field_size()).max() else panic("there's a contest")
  var observed_swaps = 0, filled = List.filled(largest, Size(0))
  for outcome in outcomes {
    observed_swaps += swaps.count_among(outcome.ranking, outcome.field().sorted())
    for place in 0..outcome.ranking.size { filled[largest - outcome.field_size() + place] += 1 }
  }

  from_catalog(catalog, noise_for_swaps(F64(observed_swaps), largest, filled))
}

// The model that `Mallows.fit` or `fit_to_contests` found.
pub type MallowsFit<Item: Key + Copy + Owned> =
  | likeliest(Mallows<Item>)    // No reference and noise make the rankings likelier.
  | approximate(Mallows<Item>)  // Moving one item wouldn't help, but moving several might.

pub fn MallowsFit.model(self) -> read Mallows<Item> {
  match self {
    :likeliest(model) | :approximate(model) => model
  }
}

// Estimates both the reference order and the noise from full or top-only rankings of these items.
// The result is always the likeliest if the rankings mention no more than 16 items.
pub fn Mallows.fit(items: [Item], rankings: [List<Item>]) -> MallowsFit<Item> fails Problem {
  claim succeeds == can_fit(items, rankings)

  // The reference has each of the items once.
  claim if succeeds {
    result.model().reference().size == items.size
      and result.model().reference().all_distinct(item => item)
      and every item in items { result.model().reference().has(item) }
  }

  claim if succeeds {
    result.model().noise == Mallows<Item>.fit_noise(result.model().reference(), rankings).noise
  }

  claim if succeeds and items.size <= 16 { result is :likeliest(_) }

  catalog = Catalog.new(items)
  found = consensus.find(Votes.of_rankings(items.size, catalog.observations(rankings)))
  proof pigeonhole_in_range(found.order, position => position, 0, items.size)
  model = Mallows<Item>.fit_noise(catalog.items_at(found.order), rankings)
  if found.is_best { :likeliest(model) } else { :approximate(model) }
}

// Like `fit`, but each contest is judged by the model narrowed to its field. If some order agrees
// with every contest, the result is such an order with a noise of 0, however many items there are.
pub fn Mallows.fit_to_contests(items: [Item], contests: [Contest<Item>]) -> MallowsFit<Item>
    fails Problem | BadContest {
  claim succeeds == can_fit_contests(items, contests)

  // The reference has each of the items once.
  claim if succeeds {
    result.model().reference().size == items.size
      and result.model().reference().all_distinct(item => item)
      and every item in items { result.model().reference().has(item) }
  }

  claim if succeeds and items.size <= 16 { result is :likeliest(_) }

  catalog = Catalog.new(items)
  found = consensus.find_for_contests(items.size, outcomes_of(catalog, contests))
  proof pigeonhole_in_range(found.order, position => position, 0, items.size)
  model = Mallows<Item>.fit_noise_to_contests(catalog.items_at(found.order), contests)
  if found.is_best { :likeliest(model) } else { :approximate(model) }
}

fn one_full_ranking(size: Size) -> List<Size> { List.filled(size, Size(1)) }

fn from_catalog<Item: Key + Copy + Owned>(
  take catalog: Catalog<Item>,
  noise: Noise,
) -> Mallows<Item> {
  Mallows {
    log_totals: log_totals(noise, catalog.items.size),
    log_noise: noise.ln(),
    catalog,
    noise,
  }
}

pub fn Mallows.reference(self) -> [Item] { @catalog.items }

// Returns the model of just the field's items, in the reference's order and with the same noise.
pub fn Mallows.narrowed(self, field: [Item]) -> Mallows<Item> fails Problem {
  claim succeeds == (field.all_distinct(item => item) and field.all(item => @reference().has(item)))
  claim if succeeds {
    result.reference() == @reference().filter(item => field.has(item)) and result.noise == @noise
  }

  from_catalog(@catalog.narrowed(field), @noise)
}

// Returns the mean number of swapped pairs in a full ranking.
pub fn Mallows.expected_swaps(self) -> F64 {
  mean_swaps(@noise, @reference().size, one_full_ranking(@reference().size))
}

// Draws a ranking of all the items, best first. It calls `random` once for each place, for a number
// that's at least 0 and less than 1.
pub fn Mallows.draw(self, random: fn() -> F64) -> List<Item> fails Problem {
  claim if succeeds {
    result.size == @reference().size and result.all_distinct(item => item)
  }

  claim if succeeds {
    every item in result { @reference().has(item) }
  }

  claim if succeeds and @noise == 0.0 { result == @reference() }

  @draw_top(@reference().size, random)
}

// Draws just the first `count` places, or all of them if there are fewer. They're the ones that
// `draw` would begin with, given the same numbers.
pub fn Mallows.draw_top(self, count: Size, random: fn() -> F64) -> List<Item> fails Problem {
  claim if succeeds { result.size == min(count, @reference().size) }
  claim if succeeds { result.all_distinct(item => item) }
  claim if succeeds {
    every item in result { @reference().has(item) }
  }

  claim if succeeds and @noise == 0.0 { result == @reference()[..result.size] }

  size = @reference().size
  @catalog.items_at(draw_positions(@noise, size, uniform.collect(min(count, size), random)))
}

// Counts the pairs that the ranking and the reference put in opposite orders, which is known as
// the Kendall tau distance. A top-only ranking has no say about two items that it leaves out.
pub fn Mallows.swapped_pairs(self, ranking: [Item]) -> Int fails Problem {
  claim succeeds
    == (ranking.all_distinct(item => item) and ranking.all(item => @reference().has(item)))
  claim if succeeds {
    0 <= result == swaps.swapped_pairs(@catalog.positions_of(ranking))
  }

  swaps.count(@catalog.positions_of(ranking))
}

// Returns the probability that a draw begins with this ranking. For a long one that's often too
// small for a float and rounds to 0, so use `log_probability`.
pub fn Mallows.probability(self, ranking: [Item]) -> F64 fails Problem {
  @log_probability(ranking).exp()
}

// Returns the probability's natural logarithm, which is minus infinity if it can't be drawn.
pub fn Mallows.log_probability(self, ranking: [Item]) -> F64 fails Problem {
  claim succeeds == (@swapped_pairs(ranking) returns _)
  claim if succeeds { result <= 0.0 }  // So it's never NaN.
  claim if succeeds {
    identical(result, log_weight(@log_noise, @swapped_pairs(ranking)) - @log_totals[ranking.size])
  }

  log_weight(@log_noise, @swapped_pairs(ranking)) - @log_totals[ranking.size]
}

pub proof fn more_swaps_are_never_likelier(model: Mallows<Int>, near: [Int], far: [Int]) {
  require near.size == far.size <= model.reference().size
  claim if model.swapped_pairs(near) returns few
      and model.swapped_pairs(far) returns many
      and few < many {
    model.log_probability(far) <= model.log_probability(near)
  }

  if model.swapped_pairs(near) returns few
      and model.swapped_pairs(far) returns many
      and few < many {
    more_swaps_weigh_no_more(model.log_noise, few, many, model.log_totals[near.size])
  }
}

fn draw_positions(noise: Noise, size: Size, numbers: [Uniform]) -> List<Size> {
  proved require numbers.size <= size
  claim result.size == numbers.size and result.all_distinct(position => position)
  claim every position in result { position < size }
  claim if noise == 0.0 {
    every place, position in result { position == place }
  }

  skips = List.filled_by(numbers.size, place => pick_skip(noise, size - place, numbers[place]))
  swaps.ranking_of(skips)
}
