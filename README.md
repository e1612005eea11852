# rankings
A Stet package that draws rankings which are mostly right and sometimes surprising, for testing a
voting rule or varying a results page. It gives each ranking's probability, and fits its models to
rankings that you've observed, even if only some of the items took part in each.

- **`Mallows`** takes a reference order and a noise from 0 to 1. Each swapped pair multiplies a
  ranking's probability by the noise, so 0 gives the reference and 1 gives a fair shuffle.
- **`PlackettLuce`** takes a strength for each item. Each place goes to one of the items that are
  left, with a chance in proportion to its strength. Items with [a strength of 0](#a-strength-of-0)
  come last.

Add it to your project with `stet add PATH_TO_THIS_FOLDER local/rankings`, and then:

```stet
import random
import local/rankings { Mallows, PlackettLuce }

fn main() {
  trees: List<Text> = ["oak", "ash", "birch", "cedar"]
  var rng = random.new(7)

  voters = Mallows.with_expected_swaps(trees, 1.5)
  ballot = voters.draw(() => rng.float())
  Console.print("{ballot} has a probability of {voters.probability(ballot)}")

  ballots = List.filled_by(100, _ => voters.draw_top(2, () => rng.float()))
  match PlackettLuce.fit(trees, ballots) {
    :finite(model) => Console.print("{model.strengths()}")
    :no_finite_estimate(warning) => Console.print("{warning}")
  }
}
```

demo/main.stet is a longer example.

## Calls
A ranking is a list of items, best first. Items can be texts, integers or any other type that can be
a Map's key. A shorter list is **top-only**: the items that it leaves out came below all that it
lists. Every call that takes rankings accepts both kinds. If those items didn't take part, see
[Contests](#contests).

The package has no randomness of its own. `random` is your function, which returns a number that's
at least 0 and less than 1. Bad input fails with a `Problem` that says what was wrong, except
that `count` is a `Size`, so passing a negative one panics.

| On both models | |
|-|-|
| `draw(random)` | A ranking of all the items. |
| `draw_top(count, random)` | Just the first places of that ranking. |
| `probability(ranking)` | The chance that a draw begins that way, by the model's formula. |
| `log_probability(ranking)` | Its logarithm, for long rankings whose chance would round to 0. |
| `narrowed(field)` | The model of just those items, in this one's order, with the same noise or strengths. Its cost depends only on the field's size. |

| `Mallows` | |
|-|-|
| `new(reference, noise)` | A model, which has `reference()` and `noise`. |
| `with_expected_swaps(reference, wanted)` | Tunes the noise to a mean number of swapped pairs, up to half of all pairs. |
| `expected_swaps()`, `swapped_pairs(ranking)` | That mean, and the count for one ranking. |
| `fit_noise(reference, rankings)` | The likeliest noise. |
| `fit(items, rankings)` | The reference too, as `:likeliest(model)` or `:approximate(model)`. `.model()` gets either. Finding the best order is NP-hard, so it may be approximate if more than 16 items are listed. |

| `PlackettLuce` | |
|-|-|
| `new(pairs)`, `from_log_strengths(pairs)` | A model from `(item, strength)` pairs, or their logarithms. A strength is finite and at least 0, and a logarithm is finite or minus infinity. |
| `items()`, `strengths()`, `log_strengths()` | What it holds. `strengths()` are scaled to add up to 1, unless they're all 0. |
| `fit(items, rankings)` | `:finite(model)`, or `:no_finite_estimate(warning)` if some item or group never lost to the rest. An item that's never listed causes that too. |
| `fit_smoothed(items, rankings, extra_wins)` | Always gives finite strengths, by crediting each item with some extra wins, such as 0.5. |

Drawing a million items takes about a second. Fitting a thousand rankings of a thousand items takes
a few seconds with either model, or up to about 15 with `Mallows.fit` if they're close to random.
`Mallows.fit` compares every pair of listed items, and does so more often the more the rankings
disagree. With a handful of rankings of 10,000 items, it takes about 3 seconds if they mostly agree,
and up to a minute if they're random. 50,000 items take a minute or two even if they mostly agree.

## A strength of 0
An item may have a strength of 0, as a result with no clicks does. A log strength of minus infinity
means the same. The item keeps its position in `items()`, may be in a field, and takes its random
number like any other.

- It's drawn below every item whose strength is more than 0, however small. A full or top-only
  ranking that puts it above one has a probability of 0, and a log probability of minus infinity.
- Several such items are shuffled fairly, with the smaller random number first. So with the strengths
  oak 3, ash 0, birch 1 and elm 0, the ranking oak, birch, ash, elm has a probability of 0.75 × 1/2.
- If every strength is 0, a draw is a fair shuffle, and `strengths()` gives 0 for each.
- A fit never gives a log strength of minus infinity. If an item always loses, `fit` warns, and
  `fit_smoothed` gives it a finite one.

## Contests
A **field** is the items that took part, in any order. A `Contest` is a field with a full or top-only
ranking of it. Each listed item beats those listed after it and the field's unlisted items. A contest
says nothing about the items outside its field.

```stet
races: List<Contest<Text>> = [
  Contest { field: ["ann", "bo", "cy"], ranking: ["bo"] },
  Contest { field: ["bo", "di"], ranking: ["di", "bo"] },
]
model = PlackettLuce<Text>.fit_smoothed_to_contests(["ann", "bo", "cy", "di"], races, 0.5)
Console.print("Di beats Ann with a chance of {model.narrowed(["ann", "di"]).probability(["di"])}")
```

Each fit has a twin, which judges each contest by the model narrowed to its field.

| | |
|-|-|
| `Mallows.fit_noise_to_contests(reference, contests)` | The likeliest noise. |
| `Mallows.fit_to_contests(items, contests)` | `:likeliest(model)`, or perhaps `:approximate(model)` if more than 16 items are listed. But if some order agrees with every contest, you always get such an order, as `:likeliest` with a noise of 0. |
| `PlackettLuce.fit_to_contests(items, contests)` | `:never_compared(warning)` if the items fall into `parts` where nobody beat anybody in another part. Otherwise `:no_finite_estimate(warning)`, whose `winners` are the smallest group that no outsider beat, or `:finite(model)` if there's none. It fails if a group couldn't be placed, as below. |
| `PlackettLuce.fit_smoothed_to_contests(items, contests, extra_wins)` | Always finite strengths. An extra win is a win over all the items. |

These can fail with a `BadContest` as well as a `Problem`. It's `:repeated_in_field`,
`:unknown_in_field`, `:repeated_in_ranking` or `:outsider_in_ranking`, with the contest's index and
then the item's.

Fitting strengths to 100,000 contests of 2 to 10 among 10,000 items takes 1 to 5 seconds, or up to
about 40 if upsets are rare and there's little or no smoothing. Fitting the noise takes
under a second, and so does fitting a reference to 10,000 such contests among 1,000 items. If just
one order agrees with every contest, a million items take about a second. Otherwise the reference's
time grows as `Mallows.fit`'s does.

The odds between any two items under fitted strengths are within 0.1% of the likeliest, in whatever
order you give the items. When some field lacks an item, there are three limits:
- A group may be held in place only by results at odds beyond 1e100 to 1, whichever side won them.
  Extra wins count as results here. Then `fit_to_contests` either places it correctly, or fails with
  the Problem `:not_converged`, which says that a group couldn't be placed. Smoothing still gives
  finite strengths, but may leave the group at any level where those results' odds are all that
  long. So its odds against the other items can be off by any factor, even as to who's the favorite.
  The odds among the other items are still right, and so are those within the group.
- Fewer than 1e-9 extra wins count as 1e-9.
- If no order agrees with every contest, an `:approximate` reference can be far from the best when
  each item met only a few others, as on a ladder. Strengths suit such results better.

## What's proved
Each proof is checked for items that are Ints or for Texts, and not for every type. Except where it
says so, the proofs don't rule out a panic or a call that never ends.

**Draws**
- A draw from either model succeeds exactly when its random numbers are all in range. It takes one
  for each place (`Mallows`) or each item (`PlackettLuce`), reads no other randomness, and ends. It
  can't panic, unless a Mallows draw's shallow recursion runs out of stack.
- It has the right length, never repeats an item, and has only the model's items.
- With zero noise, a draw is the reference order, and a top-only draw is the start of it.
- In a full or top-only draw, an item with a log strength of minus infinity comes after every item
  with a finite one. That `new` gives minus infinity to a strength of 0, and to no other, is only
  tested.

**Narrowing**
- `narrowed` accepts every field of distinct, known items, and nothing else. Its model has just the
  field's items, in the original order, with the same noise or log strengths. So a draw from it has
  no other item.

**Probabilities**
- `swapped_pairs` counts exactly the pairs that a ranking and the reference disagree on.
- Under a Mallows model, `log_probability` is at most 0 and never NaN. Of two rankings of the same
  length, the one with more swapped pairs has a lower or equal one, even after rounding. Both rest
  on ranges of logarithms, which are checked at run time as the model is built.
- A ranking that lists an item with a log strength of minus infinity before it has listed all those
  with a finite one has a `log_probability` of minus infinity.
- `Mallows.new`, `from_log_strengths`, `swapped_pairs` and both `log_probability` calls accept all
  valid input, and nothing else.

**Fits**

No fit, to rankings or to contests, is proved to be the likeliest, even one that's marked `:likeliest`.
Nor is it proved that valid input gets fitted strengths and not a failure, except when smoothing
contests. Both are only tested.

- `Mallows.fit` and `fit_noise` accept all valid input, and nothing else. `fit`'s reference has each
  of the given items once, and its noise is the one that `fit_noise` gives for that reference.
- Given at most 16 items, `Mallows.fit` says `:likeliest`.
- If any item or group never lost to the rest, `PlackettLuce.fit` warns. So `:finite` means that
  there's no such group.
- A warning's `winners` never lost to any other item, and are the smallest such group. Its `others`
  are the rest of the items, in the order given, and neither list is empty.
- A model from `PlackettLuce.fit` or `fit_smoothed` has the given items, in that order.

**Fits to contests**
- Both Mallows fits accept all valid input, and nothing else. A fitted reference has each of the given
  items once, and is marked `:likeliest` if there are at most 16.
- Both strength fits refuse bad items or contests, and their models have the given items, in order.
- `fit_smoothed_to_contests` accepts all valid input, and nothing else. That its log strengths are
  finite is checked on every call.
- `PlackettLuce.fit_to_contests` warns exactly if some group short of everyone never lost to an
  outsider, where missing a contest is neither a loss nor a win. Which warning it gives, and whom that
  names, is only tested.

**Speed**
- Once the items have been looked up, the work of counting a ranking's swapped pairs is limited by
  its own length, however long the reference is.
- `PlackettLuce.fit` looks for an unbeaten group with work in proportion to its input.

The speed of the same search among contests is only tested, and so is that of any whole call.

## What's only tested
- That a new project can add the package as shown above, grant it nothing, and build and run this
  page's examples and every call in its tables. `stet test --scripts` tries that, but a plain
  `stet test` doesn't.
- The values of the probabilities, against sums over every order of a few items, and for Mallows
  against a plain product for up to 255. So is that `probability` keeps the order of
  `log_probability`.
- That draws come as often as their probabilities say, and that a top-only draw begins the full one.
- Which ranking a list of numbers gives, against plain versions and one seed's recorded results.
- That strengths of 0 are shuffled fairly, read back as 0, and don't change the other items' order or
  chances, and that a few models without one give their recorded draws and probabilities.
- That tuning reaches its target, and which input `with_expected_swaps` and `PlackettLuce.new` accept.
- That a `:likeliest` reference is the best, against a plain exact search, on a hard case of each
  size from 5 to 16, on generated ones of 5 and 9 items, and on a long order made of small tangles.
- That a fitted noise and fitted strengths are the likeliest, and that `extra_wins` counts as that
  many more rankings, for whole numbers and fractions, down to the smallest float.
- That the fits finish promptly on long rankings that almost agree (strengths only), and on short
  lists from a million items.
- That the fits to contests are the likeliest, which includes that missing a contest doesn't count in
  the fitted numbers, and that full fields give the answers of their rankings alone.
- That groups which are held at huge odds are placed correctly, with or without smoothing, on
  generated ladders with newcomers, and what happens on either side of the limit.
- That a fitted reference agrees with every contest whenever some order does, with a noise of 0, on
  generated contests among up to 80 items and on a ladder of a million.
- A contest warning's parts and winners, against trying every group of up to 6 items.
- That narrowing a million items is cheap, that 100,000 contests are fitted promptly, and that a few
  contests of 100,000 items are smoothed promptly.
- Which `Problem` or `BadContest` a refusal gives, and its words. We know of no input that causes
  `:not_converged`, except contests that are past the limit.

## What's checked at run time
- That each random number is in range, on every draw.
- That each log strength is finite or minus infinity whenever a `PlackettLuce` is built, and finite
  whenever one is fitted. It's proved that no model gets around those checks.
- That a Mallows model's noise has a logarithm of at most 0, and its totals have finite ones of at
  least 0, as it's built. The prover can't follow `ln` or `exp`.
- Most indexes and sums in the fitting code.
