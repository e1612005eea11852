# rankings
A Stet package that draws rankings which are mostly right and sometimes surprising, for testing a
voting rule or varying a results page. It gives each ranking's probability, and fits its models to
rankings that you've observed.

- **`Mallows`** takes a reference order and a noise from 0 to 1. Each swapped pair multiplies a
  ranking's probability by the noise, so 0 gives the reference and 1 gives a fair shuffle.
- **`PlackettLuce`** takes a strength for each item. Each place goes to one of the items that are
  left, with a chance in proportion to its strength.

Add it to your project with `stet add PATH_TO_THIS_FOLDER local/rankings`, and then:

```stet
import random
import local/rankings { Mallows, PlackettLuce }

fn main() {
  trees: List<Text> = ["oak", "ash", "birch", "cedar"]
  var rng = random.new(7)

  voters = Mallows.with_expected_swaps(trees, 1.5)
  ballot = voters.draw(() => rng.float())
  Console.print("{ballot} has a probability of {voters.probability(ballot)}")

  ballots = List.filled_by(100, _ => voters.draw_top(2, () => rng.float()))
  match PlackettLuce.fit(trees, ballots) {
    :finite(model) => Console.print("{model.strengths()}")
    :no_finite_estimate(warning) => Console.print("{warning}")
  }
}
```

demo/main.stet is a longer example.

## Calls
A ranking is a list of items, best first. Items can be texts, integers or any other type that can be
a Map's key. A shorter list is **top-only**: the items that it leaves out came below all that it
lists. Every call that takes rankings accepts both kinds.

The package has no randomness of its own. `random` is your function, which returns a number that's
at least 0 and less than 1. Bad input fails with a `Problem` that says what was wrong.

| On both models | |
|-|-|
| `draw(random)` | A ranking of all the items. |
| `draw_top(count, random)` | Just the first places of that ranking. |
| `probability(ranking)` | The chance that a draw begins that way, by the model's formula. |
| `log_probability(ranking)` | Its logarithm, for long rankings whose chance would round to 0. |

| `Mallows` | |
|-|-|
| `new(reference, noise)` | A model, which has `reference()` and `noise`. |
| `with_expected_swaps(reference, wanted)` | Tunes the noise to a mean number of swapped pairs, up to half of all pairs. |
| `expected_swaps()`, `swapped_pairs(ranking)` | That mean, and the count for one ranking. |
| `fit_noise(reference, rankings)` | The likeliest noise. |
| `fit(items, rankings)` | The reference too, as `:likeliest(model)` or `:approximate(model)`. `.model()` gets either. Finding the best order is NP-hard, so it may be approximate if more than 16 items are listed. |

| `PlackettLuce` | |
|-|-|
| `new(pairs)`, `from_log_strengths(pairs)` | A model from `(item, strength)` pairs, or their logarithms. |
| `items()`, `strengths()`, `log_strengths()` | What it holds. `strengths()` are scaled to add up to 1. |
| `fit(items, rankings)` | `:finite(model)`, or `:no_finite_estimate(warning)` if some item or group never lost to the rest. An item that's never listed causes that too. |
| `fit_smoothed(items, rankings, extra_wins)` | Always gives finite strengths, by crediting each item with some extra wins, such as 0.5. |

Drawing a million items takes about a second. Fitting a thousand rankings of a thousand items takes
a few seconds with either model. `Mallows.fit` compares every pair of listed items, so 50,000 of
them take about 40 seconds.

## What's proved
These are proved for calls that return a result, and checked for items that are Ints.
- A draw from either model has the right length, never repeats an item, and has only the model's items.
- With zero noise, a draw is the reference order, and a top-only draw is the start of it.
- `swapped_pairs` counts exactly the pairs that a ranking and the reference disagree on.
- Of two rankings of the same length, the one with more swapped pairs never has the higher
  `log_probability` under a Mallows model, even after rounding.
- If one of several items leads every ranking that isn't empty, `PlackettLuce.fit` warns and names
  it. The items that a warning names as winners never lost to any other.

## What's only tested
- The values of the probabilities, against sums over every order of a few items. So is that
  `probability` keeps the order of `log_probability`.
- That draws come as often as their probabilities say, accept all valid numbers, and repeat for the
  same numbers.
- That tuning reaches its target, and that fits are the likeliest, against plain versions.
- That a warning is given for every unbeaten *group*, against trying every subset.

That each random number is in range is checked on every draw. Most indexes and sums in the fitting
code are checked at run time.
