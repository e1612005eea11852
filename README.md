# rankings
This Stet package draws rankings that are mostly right and sometimes surprising, for testing a voting
rule or varying a results page. It gives each ranking's probability, and fits its models to rankings
that you've observed, even if only some of the items took part in each. It has two models.

- **`Mallows`** takes a reference order and a noise from 0 to 1. Each swapped pair multiplies a
  ranking's probability by the noise, so 0 gives the reference and 1 gives a fair shuffle.
- **`PlackettLuce`** takes a strength for each item. Each place goes to one of the items that are
  left, with a chance in proportion to its strength. Items with [a strength of 0](#a-strength-of-0)
  come last.

## Getting started
Add the package to your project with `stet add PATH_TO_THIS_FOLDER local/rankings`. If you don't have
a project yet, `stet new DIR tool empty` makes one. Then save this program as src/main.stet. It draws
some ballots near a reference order, and works back from them to each item's strength.

```stet
import random
import local/rankings { Mallows, PlackettLuce }

fn main() {
  trees: List<Text> = ["oak", "ash", "birch", "cedar"]
  var rng = random.new(7)

  voters = Mallows.with_expected_swaps(trees, 1.5)
  ballot = voters.draw(() => rng.float())
  Console.print("{ballot} has a probability of {voters.probability(ballot).to_fixed(6)}")

  ballots = List.filled_by(100, _ => voters.draw_top(2, () => rng.float()))
  match PlackettLuce.fit(trees, ballots) {
    :finite(model) => for (tree, strength) in model.strengths() {
      Console.print("{tree} has a strength of {strength.to_fixed(6)}")
    }
    :no_finite_estimate(warning) => Console.print("{warning}")
  }
}
```

Run it with `stet run src/main.stet`, and it prints:

```text
["ash", "oak", "cedar", "birch"] has a probability of 0.048888
oak has a strength of 0.515773
ash has a strength of 0.281416
birch has a strength of 0.125809
cedar has a strength of 0.077002
```

For a longer example, run `stet run demo/main.stet` in this folder.

## Calls
A ranking is a list of items, best first. Items can be texts, integers or any other type that can be
a Map's key. A shorter list is **top-only**: the items that it leaves out came below all that it
lists. Every call that takes rankings accepts both kinds. If those items didn't take part, see
[Contests](#contests).

The package has no randomness of its own. `random` is your function, which returns a number that's
at least 0 and less than 1. Bad input fails with a `Problem` that says what was wrong, except
that `count` is a `Size`, so passing a negative one panics.

| On both models | What it does |
|-|-|
| `draw(random)` | It draws a ranking of all the items. |
| `draw_top(count, random)` | It draws just the first places of that ranking. |
| `probability(ranking)` | It gives the chance that a draw begins that way, as a float from the model's formula. |
| `log_probability(ranking)` | It gives the logarithm of that, for long rankings whose chance would round to 0. |
| `narrowed(field)` | It gives the model of just those items, in this one's order, with the same noise or strengths. Its cost depends only on the field's size. |

| On `Mallows` | What it does |
|-|-|
| `new(reference, noise)` | It builds a model, which has `reference()` and `noise`. |
| `with_expected_swaps(reference, wanted)` | It tunes the noise to a mean number of swapped pairs in a full ranking, up to half of all pairs. |
| `expected_swaps()`, `swapped_pairs(ranking)` | They give that mean, and the count for one ranking. |
| `fit_noise(reference, rankings)` | It gives the model with the likeliest noise. |
| `fit(items, rankings)` | It fits the reference too, and gives `:likeliest(model)` or `:approximate(model)`. `.model()` gets either. |

| On `PlackettLuce` | What it does |
|-|-|
| `new(pairs)`, `from_log_strengths(pairs)` | They build a model from `(item, strength)` pairs, or from their logarithms. A strength is finite and at least 0, and a logarithm is finite or minus infinity. |
| `items()`, `strengths()`, `log_strengths()` | They give what the model holds. `strengths()` are scaled to add up to 1, unless they're all 0. |
| `fit(items, rankings)` | It gives `:finite(model)`, or `:no_finite_estimate(warning)` if some item or group never lost to the rest. An item that's never listed causes that too. |
| `fit_smoothed(items, rankings, extra_wins)` | It always gives finite strengths, by crediting each item with some extra wins, such as 0.5. |

### Saving strengths
Save a model by its `log_strengths()`, and rebuild it with `from_log_strengths`. Plain `strengths()`
can round to 0, and a model that's rebuilt from them takes those as really 0. For example, smooth the
one ranking 0, 1, 2, 3 by 1e-200 extra wins. The ranking 0, 1, 3, 2 then has a probability of 1e-200.
It has just the same in a model that's rebuilt from the log strengths, but 0.5 in one that's rebuilt
from the plain strengths.

### A strength of 0
An item may have a strength of 0, as a result with no clicks does. A log strength of minus infinity
means the same. The item keeps its position in `items()`, may be in a field, and takes its random
number like any other.

- It's drawn below every item whose strength is more than 0, however small. A full or top-only
  ranking that puts it above one has a probability of 0, and a log probability of minus infinity.
- Several such items are shuffled fairly, with the smaller random number first. So with the strengths
  oak 3, ash 0, birch 1 and elm 0, the ranking oak, birch, ash, elm has a probability of 0.75 × 1/2.
- If every strength is 0, a draw is a fair shuffle, and `strengths()` gives 0 for each.
- A fit never gives a log strength of minus infinity. If an item always loses, `fit` warns, and
  `fit_smoothed` gives it a finite one.

## Contests
A **field** is the items that took part, in any order. A `Contest` is a field with a full or top-only
ranking of it. Each listed item beats those listed after it and the field's unlisted items. A contest
says nothing about the items outside its field.

```stet
import local/rankings { Contest, PlackettLuce }

fn main() {
  races: List<Contest<Text>> = [
    Contest { field: ["ann", "bo", "cy"], ranking: ["bo"] },
    Contest { field: ["bo", "di"], ranking: ["di", "bo"] },
  ]

  model = PlackettLuce<Text>.fit_smoothed_to_contests(["ann", "bo", "cy", "di"], races, 0.5)
  chance = model.narrowed(["ann", "di"]).probability(["di"])
  Console.print("Di beats Ann with a chance of {chance.to_fixed(6)}")
}
```

This program prints:

```text
Di beats Ann with a chance of 0.772937
```

Each fit has a twin, which judges each contest by the model narrowed to its field.

| Fit to contests | What it does |
|-|-|
| `Mallows.fit_noise_to_contests(reference, contests)` | It gives the model with the likeliest noise. |
| `Mallows.fit_to_contests(items, contests)` | It gives `:likeliest(model)` or `:approximate(model)`. If some order agrees with every contest, you always get such an order, as `:likeliest` with a noise of 0. |
| `PlackettLuce.fit_to_contests(items, contests)` | It gives `:never_compared(warning)` if the items fall into `parts` where nobody beat anybody in another part. Otherwise it gives `:no_finite_estimate(warning)`, whose `winners` are the smallest group that no outsider beat, or `:finite(model)` if there's none. It fails if [a group couldn't be placed](#limits). |
| `PlackettLuce.fit_smoothed_to_contests(items, contests, extra_wins)` | It always gives finite strengths. An extra win is a win over all the items. |

These can fail with a `BadContest` as well as a `Problem`. It's `:repeated_in_field`,
`:unknown_in_field`, `:repeated_in_ranking` or `:outsider_in_ranking`, with the contest's index and
then the item's.

Smoothing pulls an item with few contests toward the whole field of items, and can lift it even above
the only one who beat it. Say that each of players 0 to 3 beats the next in 10 games, and then 4 beats
5 once and 5 beats 6 once. Smoothed by 0.5 extra wins, 5 beats 4 with a chance of 0.896509, although
4 won their only game.

## Limits
Finding the best reference is NP-hard, so either fit of one may be `:approximate` if more than 16
items are listed.

The odds between any two items under fitted strengths are within 0.1% of the likeliest, in whatever
order you give the items. When some field lacks an item, there are three more limits:
- A group may be held in place only by results at odds beyond 1e100 to 1, whichever side won them.
  Extra wins count as results here. Then `fit_to_contests` either places it correctly, or fails with
  the Problem `:not_converged`, which says that a group couldn't be placed. Smoothing still gives
  finite strengths, but may leave the group at any level where those results' odds are all that
  long. So its odds against the other items can be off by any factor, even as to who's the favorite.
  The odds among the other items are still right, and so are those within the group.
- Fewer than 1e-9 extra wins count as 1e-9.
- If no order agrees with every contest, an `:approximate` reference can be far from the best when
  each item met only a few others, as on a ladder. Strengths suit such results better.

## Timings
| Job | Rough time |
|-|-|
| Draw a ranking of a million items. | It takes about a second. |
| Fit either model to 1,000 rankings of 1,000 items. | It takes a few seconds, or up to about 15 for a reference if they're close to random. |
| Fit a reference to a handful of rankings of 10,000 items. | It takes about 3 seconds if they mostly agree, and up to a minute if they're random. |
| Fit a reference to a handful of rankings of 50,000 items. | It takes a minute or two, even if they mostly agree. |
| Fit strengths to 100,000 contests of 2 to 10 among 10,000 items. | It takes 1 to 5 seconds, or up to about 40 if upsets are rare and there's little or no smoothing. |
| Fit the noise to those contests. | It takes under a second. |
| Fit a reference to 10,000 such contests among 1,000 items. | It takes under a second. |
| Fit a reference to contests among a million items, when just one order agrees with them all. | It takes about a second. |

Except in that last case, fitting a reference compares every pair of listed items, and does so more
often the more the rankings or contests disagree.

## What's proved
`stet prove` checks the proofs. Each is for items that are Ints or for Texts, and not for every type.
Except where it says so, the proofs don't rule out a panic or a call that never ends.

**Draws**
- A draw from either model succeeds exactly when its random numbers are all in range. It takes one
  for each place (`Mallows`) or each item (`PlackettLuce`), reads no other randomness, and ends. It
  can't panic, unless a Mallows draw's shallow recursion runs out of stack.
- It has the right length, never repeats an item, and has only the model's items.
- With zero noise, a draw is the reference order, and a top-only draw is the start of it.
- In a full or top-only draw, an item with a log strength of minus infinity comes after every item
  with a finite one. That `new` gives minus infinity to a strength of 0, and to no other, is only
  tested.

**Narrowing**
- `narrowed` accepts every field of distinct, known items, and nothing else. Its model has just the
  field's items, in the original order, with the same noise or log strengths. So a draw from it has
  no other item.

**Probabilities**
- `swapped_pairs` counts exactly the pairs that a ranking and the reference disagree on.
- Under a Mallows model, `log_probability` is at most 0 and never NaN. Of two rankings of the same
  length, the one with more swapped pairs has a lower or equal one, even after rounding. Both rest
  on ranges of logarithms, which are checked at run time as the model is built.
- A ranking that lists an item with a log strength of minus infinity before it has listed all those
  with a finite one has a `log_probability` of minus infinity.
- `Mallows.new`, `from_log_strengths`, `swapped_pairs` and both `log_probability` calls accept all
  valid input, and nothing else.

**Fits**

No fit, to rankings or to contests, is proved to be the likeliest, even one that's marked `:likeliest`.
Nor is it proved that valid input gets fitted strengths and not a failure, except when smoothing
contests. Both are only tested.

- `Mallows.fit` and `fit_noise` accept all valid input, and nothing else. `fit`'s reference has each
  of the given items once, and its noise is the one that `fit_noise` gives for that reference.
- Given at most 16 items, `Mallows.fit` says `:likeliest`.
- If any item or group never lost to the rest, `PlackettLuce.fit` warns. So `:finite` means that
  there's no such group.
- A warning's `winners` never lost to any other item, and are the smallest such group. Its `others`
  are the rest of the items, in the order given, and neither list is empty.
- A model from `PlackettLuce.fit` or `fit_smoothed` has the given items, in that order.

**Fits to contests**
- Both Mallows fits accept all valid input, and nothing else. A fitted reference has each of the given
  items once, and is marked `:likeliest` if there are at most 16.
- Both strength fits refuse bad items or contests, and their models have the given items, in order.
- `fit_smoothed_to_contests` accepts all valid input, and nothing else. That its log strengths are
  finite is checked on every call.
- `PlackettLuce.fit_to_contests` warns exactly if some group short of everyone never lost to an
  outsider, where missing a contest is neither a loss nor a win. Which warning it gives, and whom that
  names, is only tested.

**Speed**
- Once the items have been looked up, the work of counting a ranking's swapped pairs is limited by
  its own length, however long the reference is.
- `PlackettLuce.fit` looks for an unbeaten group with work in proportion to its input.

The speed of the same search among contests is only tested, and so is that of any whole call.

## What's only tested
The rest is tested on examples and generated inputs, and isn't proved. `stet test --scripts` runs all
of the tests. A plain `stet test` leaves out those of speed and of importing the package.

**Draws.** Rankings come as often as their probabilities say, and a top-only draw begins the full
one. The ranking that a list of numbers gives is compared with plain versions and recorded results.
Strengths of 0 are shuffled fairly, read back as 0, and don't change the other items' order or chances.

**Probabilities.** Their values are compared with sums over every order of a few items, and for
Mallows with a plain product for up to 255. The tests also check that `probability` keeps the order of
`log_probability`, and that tuning reaches its target.

**Fitted references.** A fitted noise is the likeliest. A `:likeliest` reference is compared with a
plain exact search, on a hard case of each size from 5 to 16, on generated ones of 5 and 9 items, and
on a long order made of small tangles. If some order agrees with every contest, so does the fitted
one. That's tried on generated contests among up to 80 items, and on a ladder of a million.

**Fitted strengths.** They're the likeliest, and `extra_wins` counts as that many more rankings, for
whole numbers and fractions, down to the smallest float. Groups that are held at huge odds are placed
correctly, with or without smoothing. That's tried on generated ladders with newcomers, and on either
side of the limit of 1e100 to 1.

**Contests.** The fits to contests are the likeliest too, so missing a contest doesn't count in the
fitted numbers. Full fields give the answers of their rankings alone. A warning's parts and winners
are compared with trying every group of up to 6 items.

**Refusals.** The tests check which `Problem` or `BadContest` a refusal gives, its words, and which
input `with_expected_swaps` and `PlackettLuce.new` accept. We know of no input that causes
`:not_converged`, except contests that are past the limit.

**Speed.** The fits finish promptly on short lists from a million items, and on 100,000 contests.
Fitting strengths also does on long rankings that almost agree, and smoothing does on a few contests
of 100,000 items. Narrowing a million items is cheap.

**Importing.** A new project can add the package as shown above, grant it nothing, and make every call
in this page's tables. There, this page's examples print just what it shows.

## What's checked at run time
- Every draw checks that each random number is in range.
- Building a `PlackettLuce` checks that each log strength is finite or minus infinity, and fitting one
  checks that each is finite. It's proved that no model gets around those checks.
- Building a `Mallows` checks that its noise has a logarithm of at most 0, and that its totals have
  finite ones of at least 0. The prover can't follow `ln` or `exp`.
- Most indexes and sums in the fitting code are checked as it runs.
