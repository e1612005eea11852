import random
import rankings { Contest, Mallows, PlackettLuce }
import ./games { game, games, ladder }
import ./helpers {
  Sketch, among, letters, matches, numbers_below, random_contests, rankings_from, with_full_fields,
}
import ./likeliest { leads_are_balanced, logs_of }

fn smoothed(size: Size, contests: [Contest<Int>], extra_wins: F64) -> PlackettLuce<Int> {
  PlackettLuce.fit_smoothed_to_contests(numbers_below(size), contests, extra_wins)
}

test "smoothing joins parts that were never compared" {
  contests = matches("ad da cb") + [among("ace", "")]
  model = PlackettLuce.fit_smoothed_to_contests(letters("abcde"), contests, 1.0)
  fifteenths = [3.0, 2.0, 4.0, 3.0, 3.0]
  for at, (_, strength) in model.strengths() {
    expect strength.is_near(fifteenths[at] / 15.0, 1e-9)
  }
}

test "an item that missed every contest keeps an even share" (seed: Int) {
  var rng = random.new(seed)
  contests = random_contests(edit rng, 7, 10, 4)
  for extra in [1e-6, 0.5, 100.0] {
    model = smoothed(8, contests, extra)
    expect model.probability([7]).is_near(1.0 / 8.0, 1e-9)
  }
}

test "smoothing can lift a player with few games above the only one who beat them" {
  contests = ladder(5, 10, 0, :winner_only) + games([(4, 5), (5, 6)], :winner_only)
  model = smoothed(7, contests, 0.5)
  expect model.narrowed([4, 5]).probability([5]).is_near(0.896509, 5e-7)
}

test "every lead is the likeliest for smoothed contests" (seed: Int) {
  var rng = random.new(seed)
  size = rng.between(2, 12)
  count = rng.between(1, 30)
  truth = Mallows.new(rng.sample(numbers_below(size), size), rng.float().powi(2))
  contests = random_contests(edit rng, size, count, 5).map(contest => {
    ranking = truth.narrowed(contest.field).draw_top(contest.ranking.size, () => rng.float())
    Contest { ..contest, ranking }
  })

  for extra in [1e-9, 1e-6, 1e-3, 0.5, 7.0, 1e6] {
    expect leads_are_balanced(smoothed(size, contests, extra), contests, extra)
  }
}

test "slight smoothing sets the gap between two groups that have many results" {
  rivalries = games([(0, 1), (0, 1), (1, 0), (2, 3), (3, 2)], :both_listed)
  contests = List.filled_by(20_000, at => rivalries[at / 4000]) + [game(1, 2, :both_listed)]
  expect leads_are_balanced(smoothed(5, contests, 1e-6), contests, 1e-6)
}

test "fewer than 1e-9 extra wins count as that many" {
  contests = games([(0, 1), (1, 2)], :both_listed)
  expect logs_of(smoothed(4, contests, each(9e-10, 5e-324))) == logs_of(smoothed(4, contests, 1e-9))
}

test "overwhelming smoothing of contests gives equal strengths" {
  logs = logs_of(smoothed(3, [game(0, 1, :both_listed)], each(1e20, F64.max_value())))
  expect logs.all(log => log.is_near(logs[0], 1e-12))
}

test "full fields are smoothed as their rankings are" (first: Sketch, rest: [Sketch; 3]) {
  rankings = rankings_from(5, first, rest)
  contests = with_full_fields(5, rankings) + [Contest { field: [1], ranking: [] }]
  for extra in [1e-300, 0.5] {
    expect smoothed(5, contests, extra).log_strengths()
      == PlackettLuce.fit_smoothed(numbers_below(5), rankings, extra).log_strengths()
  }
}
