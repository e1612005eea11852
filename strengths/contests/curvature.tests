import math
import random
import ../../catalog { Catalog }
import ../../contest { Contest, Outcome, outcomes_of }
import ../../tests/helpers { numbers_below, random_contests }
import ../newton { moved }
import ./evidence { Evidence }

test "the gradient and the curvature agree with filling each place in turn" (seed: Int) {
  var rng = random.new(seed)

  // Some strengths are close, and some so far apart that a sum would swallow the weaker.
  logs = List.filled_by(5, _ => [-60.0, -1.5, 0.0, 0.7, 50.0][rng.below(5)])
  direction = [0.5, -2.0, 1.0, 3.0, 0.0]
  contests = random_contests(edit rng, 5, 4, 5)

  // Each contest counts twice, and so does each item's extra win.
  extra_wins = each(0.0, 2.0)
  alone = numbers_below(5).map(item => Contest { field: numbers_below(5), ranking: [item] })
  var gradient = [0.0; 5], pulls = [0.0; 5]
  for contest in if extra_wins > 0.0 { contests + alone } else { copy contests } {
    for place, winner in contest.ranking {
      left = contest.field.filter(item => not contest.ranking[..place].has(item))
      total = math.sum_of(left, item => logs[item].exp())
      mean = math.sum_of(left, item => logs[item].exp() / total * direction[item])
      gradient[winner] += 2.0
      for item in left {
        gradient[item] -= 2.0 * logs[item].exp() / total
        pulls[item] += 2.0 * logs[item].exp() / total * (direction[item] - mean)
      }
    }
  }

  outcomes = outcomes_of(Catalog.new(numbers_below(5)), contests)
  found = Derivatives.new(logs, Evidence.new(5, outcomes + outcomes, extra_wins))
  unit = max(extra_wins, 1.0)
  for item, slope in found.gradient { expect (unit * slope).is_near(gradient[item], 1e-12) }
  for item, pull in Curvature.new(found, 0.0).times(direction) {
    expect (unit * pull).is_near(pulls[item], 1e-7)
  }
}

test "a long field of close strengths is solved in a few passes" {
  size = 20_000
  spread = each(1.0, 10.0, 100.0)
  outcome = Outcome { ranking: List.filled_by(size, item => Size(item)), unlisted: [] }
  logs = List.filled_by(size, item => -spread * F64(item) / F64(size))
  here = Derivatives.new(logs, Evidence.new(size, [outcome], 0.0))
  curvature = Curvature.new(here, 0.0)
  network = rough_network(size, curvature.pools, curvature.stiffnesses, curvature.hub)

  var passes = 0
  _ = conjugate_gradients(
    here.gradient,
    direction => curvature.times(direction),
    left => {
      passes += 1
      network.moves(left)
    },
  )

  expect passes <= 20
}

test "a group that's merged is pulled as its members were" (seed: Int) {
  var rng = random.new(seed)
  logs = List.filled_by(6, _ => [-60.0, -1.5, 0.0, 0.7, 50.0][rng.below(5)])
  outcomes = outcomes_of(Catalog.new(numbers_below(6)), random_contests(edit rng, 6, 8, 5))
  evidence = Evidence.new(6, outcomes, each(0.0, 0.3))
  groups: List<Size> = rng.sample([0, 0, 0, 1, 1, 2], 6).map(group => Size(group))
  shifts = [0.4, -1.0, 2.0]
  direction = [0.5, -2.0, 1.0]

  apart = Derivatives.new(moved(logs, groups.map(group => shifts[group]), 1.0), evidence)
  var gradient = [0.0; 3], pulls = [0.0; 3]
  for item, pull in Curvature.new(apart, 0.0).times(groups.map(group => direction[group])) {
    gradient[groups[item]] += apart.gradient[item]
    pulls[groups[item]] += pull
  }

  merged = Derivatives.new(shifts.list(), evidence.merged(logs, groups))
  for group, pull in Curvature.new(merged, 0.0).times(direction) {
    expect merged.gradient[group].is_near(gradient[group], 1e-12)
    expect pull.is_near(pulls[group], 1e-12)
  }
}

test "wins that cancel don't hide the slightest pull on a merged group" {
  // Items 1 and 2 are far above item 3, and their two extra wins make up for losing to it.
  outcomes = [Outcome { ranking: [1, 2], unlisted: [] }, Outcome { ranking: [3], unlisted: [2] }]
  evidence = Evidence.new(4, outcomes, 0.5).merged([0.0, -200.0, -200.0, -390.0], [0, 1, 1, 2])
  here = Derivatives.new([0.0, 0.0, 0.0], evidence)
  expected = F64(-190).exp() - 4.0 * F64(-200).exp()
  expect here.gradient[1].is_near(expected, 1e-12 * expected)
  expect Curvature.new(here, 0.0).times([1.0, 0.0, 0.0])[0].is_near(4.0 * F64(-200).exp(), 1e-98)
}
