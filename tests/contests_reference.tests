import random
import rankings { Contest, Mallows }
import ./games { game, games, ladder }
import ./helpers {
  all_rankings, among, expect_no_move_improves, letters, matches, numbers_below,
  plain_swapped_pairs, races_that_the_strong_avoid, random_contests, rotations, with_full_fields,
}

fn swaps_in_contests(reference: [Int], contests: [Contest<Int>]) -> Int {
  contests.sum(contest => {
    plain_swapped_pairs(reference.filter(item => contest.field.has(item)), contest.ranking)
  })
}

test "a reference is fitted to matches" {
  fit = Mallows.fit_to_contests(letters("cba"), matches("ab ab ba bc bc bc cb"))
  expect fit is :likeliest(model) and model.reference() == ["a", "b", "c"]
  expect fit.model().noise.is_near(0.4, 1e-12)
}

test "a cycle of three games is fitted with the order given" {
  fit = Mallows.fit_to_contests([0, 1, 2], games([(0, 1), (1, 2), (2, 0)], :winner_only))
  expect fit is :likeliest(model) and model.reference() == [0, 1, 2]
  expect fit.model().noise.is_near(0.5, 1e-12)
}

test "strong runners who seldom enter still lead the reference" {
  fit = Mallows.fit_to_contests(numbers_below(12).reversed(), races_that_the_strong_avoid())
  expect fit.model().reference() == numbers_below(12)
}

test "items that no contest lists go last in the order given, whether or not they took part" {
  contests = [among("abce", "ca"), among("ab", "a"), among("cd", "cd"), among("cd", "cd")]
  expect Mallows.fit_to_contests(letters("bfeadc"), contests).model().reference()
    == letters("cadbfe")
}

test "no order has fewer swaps in the contests than the fitted reference" (seed: Int, count: u8) {
  var rng = random.new(seed)
  contests = random_contests(edit rng, 5, 1 + Int(count) % 12, 4)
  :likeliest(model) = Mallows.fit_to_contests(numbers_below(5), contests) else panic("it's exact")
  fewest = all_rankings(5, 5).map(order => swaps_in_contests(order, contests)).min()
  expect swaps_in_contests(model.reference(), contests) == fewest
  expect model.noise == Mallows.fit_noise_to_contests(model.reference(), contests).noise
}

test "only the listed items count toward the 16" {
  listed = each(16, 17)
  contests = rotations(listed).map(ranking => Contest { field: numbers_below(25), ranking })
  expect (Mallows.fit_to_contests(numbers_below(30), contests) is :likeliest(_)) == (listed == 16)
}

test "moving one item doesn't improve an approximate fit to contests" {
  var rng = random.new(each(0..3))
  contests = random_contests(edit rng, 24, 80, 6)
  :approximate(model) =
    Mallows.fit_to_contests(numbers_below(24), contests) else panic("it's a tangle")
  expect_no_move_improves(model.reference(), order => swaps_in_contests(order, contests))
}

test "full fields give the reference that their rankings do, even among ties" (seed: Int) {
  var rng = random.new(seed)
  for size in [3, 8, 40] {
    items = rng.sample(numbers_below(size), size)
    rankings = List.filled_by(rng.between(1, 6), _ => rng.sample(items, rng.between(1, size)))
    expected = Mallows.fit(items, rankings)
    fit = Mallows.fit_to_contests(items, with_full_fields(size, rankings))
    expect fit.model().reference() == expected.model().reference()
    expect fit.model().noise == expected.model().noise
    expect (fit is :likeliest(_)) == (expected is :likeliest(_))
  }
}

fn expect_exact_reference(items: [Int], contests: [Contest<Int>], expected: [Int]) {
  fit = Mallows.fit_to_contests(items, contests)
  expect fit.model().reference() == expected
  expect fit is :likeliest(model) and model.noise == 0.0
}

test "a ladder with no upsets gives its own order" {
  items = numbers_below(each(18, 1000))
  expect_exact_reference(items.reversed(), ladder(items.size, 1, 0, :winner_only), items)
}

test "contests with no upsets leave the items that they don't list last, in the order given" {
  contests = List.filled_by(38, at => Contest<Int> { field: [at, at + 1, at + 2], ranking: [at] })
  expected = numbers_below(39) + [41, 40, 39]
  expect_exact_reference(
    numbers_below(42).reversed(),
    contests + [game(38, 39, :winner_only)],
    expected,
  )
}

test "if some order agrees with every contest, so does the fitted reference" (seed: Int) {
  var rng = random.new(seed)
  size = rng.between(17, 80)
  truth = rng.sample(numbers_below(size), size)

  // Each field is from a stretch of that order, so near neighbors may be all that ever meet.
  width = [2, 3, 6, size][rng.below(4)]
  contests = List.filled_by(rng.between(1, 6 * size), index => {
    start = rng.between(0, size - width)
    field = rng.sample(truth[start..start + width], rng.between(2, min(width, 4)))
    ranking = truth.filter(item => field.has(item))
    Contest { field, ranking: ranking.first_items(rng.between(Int(index == 0), field.size)) }
  })

  fit = Mallows.fit_to_contests(numbers_below(size), contests)
  expect swaps_in_contests(fit.model().reference(), contests) == 0
  expect fit is :likeliest(model) and model.noise == 0.0
  unlisted = numbers_below(size).filter(item => contests.all(other => not other.ranking.has(item)))
  expect fit.model().reference().last_items(unlisted.size) == unlisted
}

test "of several orders that agree with every contest, the one with more net wins first is kept" {
  fit = Mallows.fit_to_contests(letters("abcde"), matches("ab cd cd de"))
  expect fit is :likeliest(model) and model.reference() == letters("cabde")
}
