// Makes every call that doesn't take contests, on items of the program's own type.

import rankings { Mallows, PlackettLuce, Problem }

type Tree = oak | ash | elm

const ballots: List<List<Tree>> = [[:oak, :ash], [:oak], [:oak], [:ash, :oak]]

fn use_reference() {
  model = Mallows<Tree>.new([:oak, :ash, :elm], 0.5)
  Console.print("reference: {model.reference()}, noise: {model.noise}")
  Console.print("draws: {model.draw(() => 0.99)}, {model.draw_top(2, () => 0.0)}")
  Console.print("swaps: {model.swapped_pairs([:elm])}, expected: {model.expected_swaps()}")
  Console.print("elm first: {model.probability([:elm])}, log: {model.log_probability([:elm])}")
  Console.print("narrowed: {model.narrowed([:elm, :oak]).reference()}")
  Console.print("tuned noise: {Mallows<Tree>.with_expected_swaps([:oak, :ash], 0.2).noise}")
  Console.print("fitted noise: {Mallows<Tree>.fit_noise([:oak, :ash], ballots).noise}")
  Console.print("fitted reference: {Mallows<Tree>.fit([:ash, :oak], ballots).model().reference()}")
}

fn use_strengths() {
  model = PlackettLuce<Tree>.new([(:elm, 1.0), (:oak, 6.0), (:ash, 3.0)])
  Console.print("items: {model.items()}, strengths: {model.strengths()}")
  Console.print("draws: {model.draw(() => 0.5)}, {model.draw_top(2, () => 0.5)}")
  Console.print("elm first: {model.probability([:elm])}, log: {model.log_probability([:elm])}")
  Console.print("narrowed: {model.narrowed([:ash, :elm]).strengths()}")

  from_logs = PlackettLuce<Tree>.from_log_strengths([(:oak, 1.5), (:ash, -0.5)])
  Console.print("logs: {from_logs.log_strengths()}")

  print_strength_fit(ballots)
  print_strength_fit([[:oak]])
  print_strength_fit([[:elm]])
  smoothed = PlackettLuce<Tree>.fit_smoothed([:oak, :ash], [[:oak]], 1.0)
  Console.print("smoothed: {smoothed.strengths()}")
}

fn print_strength_fit(rankings: [List<Tree>]) {
  fit = PlackettLuce<Tree>.fit([:oak, :ash], rankings) catch Problem(problem) {
    Console.print("refused: {problem}")
    return
  }

  match fit {
    :finite(model) => Console.print("fitted strengths: {model.strengths()}")
    :no_finite_estimate(warning) => Console.print("{warning.winners} unbeaten by {warning.others}")
  }
}

fn main() {
  use_reference()
  use_strengths()
}
