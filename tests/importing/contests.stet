// Makes every fit to contests, and looks inside its warnings and a refusal.

import rankings { BadContest, Contest, Mallows, PlackettLuce }

const items: List<Text> = ["x", "y", "z"]

fn defeats(winner: Str, loser: Str) -> Contest<Text> {
  Contest { field: [winner, loser], ranking: [winner, loser] }
}

fn print_strength_fit(contests: [Contest<Text>]) {
  fit = PlackettLuce.fit_to_contests(items, contests) catch BadContest(bad) {
    :outsider_in_ranking(contest, place) = bad else fail bad
    Console.print("refused at {contest}, {place}: {bad}")
    return
  }

  match fit {
    :finite(model) => {
      Console.print("strengths: {model.strengths()}")
      Console.print("x beats z: {model.narrowed(["z", "x"]).probability(["x"])}")
    }
    :never_compared(warning) => Console.print("never compared: {warning.parts}")
    :no_finite_estimate(warning) => Console.print("{warning.winners} unbeaten by {warning.others}")
  }
}

fn main() {
  contests =
    List.filled(3, defeats("x", "y")) + [defeats("y", "x"), defeats("y", "z"), defeats("z", "y")]
  print_strength_fit(contests)
  Console.print("noise: {Mallows.fit_noise_to_contests(items, contests).noise}")

  print_strength_fit([defeats("x", "y")])
  print_strength_fit([defeats("x", "y"), defeats("y", "z")])
  print_strength_fit([defeats("x", "y"), Contest { field: ["x", "y"], ranking: ["z"] }])

  order = Mallows.fit_to_contests(items, [defeats("z", "x"), defeats("x", "y")])
  Console.print("reference: {order.model().reference()}, likeliest: {order is :likeliest(_)}")

  smoothed = PlackettLuce<Text>.fit_smoothed_to_contests(["x", "y"], [defeats("x", "y")], 0.5)
  Console.print("smoothed: {smoothed.strengths()}")
}
