// A program that only draws near a reference, and knows nothing of contests.

import rankings { Mallows }

fn main() {
  model = Mallows<Text>.new(["x", "y", "z"], 0.5)
  var numbers: List<F64> = [0.6, 0.7, 0.0]
  ranking = model.draw(() => numbers.remove(0))
  Console.print("{ranking} has {model.swapped_pairs(ranking)} swapped pairs")
  Console.print("probability: {model.probability(ranking)}")
}
