import random
import rankings { Contest, PlackettLuce, Problem }

// The largest float that's less than 1.
pub const almost_one = 0.9999999999999999

pub fn numbers_below(size: Size) -> List<Int> { List.filled_by(size, number => number) }

pub fn numbered(values: [F64]) -> List<(Int, F64)> {
  List.filled_by(values.size, at => (at, values[at]))
}

// Gives a draw these numbers in turn, and expects it to use them all.
pub fn with_numbers<Item: Owned>(
  numbers: [F64],
  draw: fn(fn() -> F64) -> List<Item> fails Problem,
) -> List<Item> {
  var used = 0
  ranking = draw(() => {
    used += 1
    numbers[used - 1]
  })

  expect used == numbers.size
  ranking
}

pub fn draw_from(model: PlackettLuce<Int>, count: Size, numbers: [F64]) -> List<Int> {
  with_numbers(numbers, next => model.draw_top(count, next))
}

// Every ranking of `count` of the numbers below `size`.
pub fn all_rankings(size: Size, count: Size) -> List<List<Int>> {
  if count == 0 { return [[]] }
  all_rankings(size, count - 1).flat_map(start => {
    numbers_below(size).filter(item => not start.has(item)).map(item => start + [item])
  })
}

// Each item leads in one of these, so the majorities form a cycle through all of them.
pub fn rotations(size: Size) -> List<List<Int>> {
  List.filled_by(size, start => numbers_below(size).map(item => (start + item) % size))
}

// Looks at each pair in turn. An item that's left out is below all that are listed.
pub fn plain_swapped_pairs(reference: [Int], ranking: [Int]) -> Int {
  var swaps = 0
  for at, worse in reference {
    for better in reference[..at] {
      if (ranking.find(worse) else ranking.size) < (ranking.find(better) else ranking.size) {
        swaps += 1
      }
    }
  }

  swaps
}

pub fn total_swaps(reference: [Int], rankings: [List<Int>]) -> Int {
  rankings.sum(ranking => plain_swapped_pairs(reference, ranking))
}

// Expects that moving any one item of the reference gives at least as many swapped pairs.
pub fn expect_no_move_improves(reference: [Int], swaps_against: fn([Int]) -> Int) {
  swaps = swaps_against(reference)
  for from in 0..reference.size {
    for to in 0..reference.size {
      var order = copy reference
      item = order.remove(from)
      order.insert(to, item)
      expect swaps_against(order) >= swaps
    }
  }
}

pub fn fitted_to_rankings(items: [Int], rankings: [List<Int>]) -> PlackettLuce<Int> {
  :finite(model) = PlackettLuce.fit(items, rankings) else panic("nobody is unbeaten")
  model
}

pub fn fitted_to_contests<Item: Key + Copy + Owned>(
  items: [Item],
  contests: [Contest<Item>],
) -> PlackettLuce<Item> {
  :finite(model) = PlackettLuce.fit_to_contests(items, contests) else panic("nobody is unbeaten")
  model
}

// Expects just these items, in this order, with about these strengths.
pub fn expect_strengths<Item: Key + Copy + Owned>(
  model: PlackettLuce<Item>,
  expected: [(Item, F64)],
  tolerance: F64,
) {
  expect model.items() == expected.map(((item, _)) => item)
  for at, (_, strength) in model.strengths() { expect strength.is_near(expected[at].1, tolerance) }
}

// Expects each ranking to be drawn as often as its probability says, to five standard deviations.
pub fn expect_frequencies(
  rankings: [List<Int>],
  probability: fn([Int]) -> F64,
  draw: fn() -> List<Int>,
) {
  draws = 20_000
  var counts = Map<List<Int>, Int>()
  for _ in 0..draws { counts.increment(draw()) }
  for ranking in rankings {
    chance = probability(ranking)
    mean = F64(draws) * chance
    expect F64(counts.get(ranking) else 0).is_near(mean, 5.0 * (mean * (1.0 - chance)).sqrt())
  }
}

// What a generated test makes a ranking from.
pub data Sketch { seed: u8, length: u8 }

// Makes rankings of the numbers below `size`. The first has at least one item.
pub fn rankings_from(size: Size, first: Sketch, rest: [Sketch]) -> List<List<Int>> {
  var rankings =
    [random.new(first.seed).sample(numbers_below(size), 1 + Int(first.length) % size)].list()
  for sketch in rest {
    rankings.push(
      random.new(sketch.seed).sample(numbers_below(size), Int(sketch.length) % (size + 1))
    )
  }

  rankings
}

// Each letter is an item.
pub fn letters(text: Str) -> List<Text> { text.char_list().map(letter => "{letter}") }

pub fn among(field: Str, ranking: Str) -> Contest<Text> {
  Contest { field: letters(field), ranking: letters(ranking) }
}

// In "ab ca", a beats b, and then c beats a. Each ranking lists both.
pub fn matches(results: Str) -> List<Contest<Text>> {
  results.words().map(pair => among(pair, pair))
}

// Makes contests among the numbers below `size`, with fields of up to `largest`. The first lists an
// item, but the others' rankings and fields may be empty.
pub fn random_contests(
  edit rng: random.Rng,
  size: Size,
  count: Size,
  largest: Size,
) -> List<Contest<Int>> {
  List.filled_by(count, index => {
    least = Int(index == 0)
    field = rng.sample(numbers_below(size), rng.between(least, min(size, largest)))
    Contest { ranking: rng.sample(field, rng.between(least, field.size)), field }
  })
}

pub fn with_full_fields(size: Size, rankings: [List<Int>]) -> List<Contest<Int>> {
  var rng = random.new(1)
  rankings.map(ranking => Contest { field: rng.sample(numbers_below(size), size), ranking })
}

// 3,000 races of 4 among 12 runners. The lower its number, the stronger a runner is, and the less
// often it enters.
pub fn races_that_the_strong_avoid() -> List<Contest<Int>> {
  var rng = random.new(3)
  speed = PlackettLuce.from_log_strengths(numbers_below(12).map(at => (at, -F64(at))))
  keenness = PlackettLuce.from_log_strengths(numbers_below(12).map(at => (at, 0.2 * F64(at))))
  List.filled_by(3000, _ => {
    field = keenness.draw_top(4, () => rng.float())
    Contest { ranking: speed.narrowed(field).draw(() => rng.float()), field }
  })
}
