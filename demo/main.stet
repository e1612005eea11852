// Simulates a poll about trees, and then works back from the ballots to what the voters like.

import random
import rankings { Contest, Mallows, PlackettLuce }

fn main() {
  trees: List<Text> = ["oak", "ash", "birch", "cedar", "elm"]
  var rng = random.new(7)

  voters = Mallows.with_expected_swaps(trees, 2.0)
  Console.print("Two swapped pairs a ballot takes a noise of {voters.noise.to_fixed(3)}.")
  for _ in 0..3 {
    ballot = voters.draw(() => rng.float())
    chance = voters.probability(ballot).to_fixed(4)
    Console.print("  {ballot.join(" > ")}  swaps: {voters.swapped_pairs(ballot)}  chance: {chance}")
  }

  ballots = List.filled_by(500, _ => voters.draw_top(3, () => rng.float()))
  found = Mallows.fit(trees.sorted(), ballots).model()
  order = found.reference().join(" > ")
  Console.print("500 top-three ballots suggest {order}, with a noise of {found.noise.to_fixed(3)}.")
  print_strengths(trees, ballots)

  Console.print("Keeping only the ballots that put oak first:")
  print_strengths(trees, ballots.filter(ballot => ballot[0] == "oak"))

  Console.print("Showing each voter just three of the trees:")
  contests = List.filled_by(500, _ => {
    field = rng.sample(trees, 3)
    Contest { ranking: voters.narrowed(field).draw(() => rng.float()), field }
  })

  match PlackettLuce.fit_to_contests(trees, contests) {
    :finite(model) => print_shares(model)
    :no_finite_estimate(warning) => Console.print("  warning: {warning}")
    :never_compared(warning) => Console.print("  warning: {warning}")
  }
}

fn print_strengths(trees: [Text], ballots: [List<Text>]) {
  model = match PlackettLuce.fit(trees, ballots) {
    :finite(found) => found
    :no_finite_estimate(warning) => {
      Console.print("  warning: {warning}")
      PlackettLuce.fit_smoothed(trees, ballots, 0.5)
    }
  }

  print_shares(model)
}

fn print_shares(model: PlackettLuce<Text>) {
  shares = model.strengths().map(((tree, strength)) => "{tree} {strength.to_fixed(4)}")
  Console.print("  strengths: {shares.join(", ")}")
}
