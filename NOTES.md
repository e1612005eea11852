# Notes

## Open questions about the spec
- **What is a partial list?** We take it to be a top-only ranking: the items that it leaves out came
  below all that it lists. It isn't the result of a match that the others didn't take part in.
- **How exact is an exact probability?** It comes from the model's formula, and not from sampling,
  but it's a float and not a fraction.
- **Is the desired number of swapped pairs for each draw?** We take it to be the mean over full
  rankings, since no noise level gives the same number each time.
- **May fitting a reference take minutes?** `Mallows.fit` searches until no single move helps, which
  is slow for many thousands of listed items. It could instead stop early with a rougher order.

## Rules that must always hold
1. No ranking repeats an item, or has one that I didn't supply.
2. With zero noise, I get my reference order exactly.
3. An order with more swapped pairs is never likelier than one with fewer.
4. Rankings are drawn as often as their probabilities say, and those add up to 1.
5. If an unbeaten item's strength has no finite estimate, I get a warning and not a made-up number.
6. The same random numbers give me the same ranking, in later versions too.

## Other rules that a user would notice
- Rule 3 compares rankings of the same length. A top-only ranking's swapped pairs include those
  between a listed item and one that's left out, but not those between two that are left out.
- A Mallows draw takes one random number for each place, even with zero noise. A draw from strengths
  takes one for each item, even if it's top-only.
- In a Mallows draw, a smaller number picks an item that the reference prefers. In a draw from
  strengths, items get their numbers in the order given, and the lowest `-ln(1 - number) / strength`
  comes first, with ties in that order. A number of 0 counts as about 2e-308, so of two items that
  both get 0, the stronger comes first.
- Asking for more places than there are items gives all of them.
- A strength of 0 is refused. Leave the item out instead.
- Fitting ignores empty rankings, and fails if there are no others.
- Rankings that stray further from the reference than chance would are fitted with a noise of 1.
- A fitted reference ends with the items that no ranking lists, in the order that they were given.
  If several references fit equally well, the same input always gives the same one.
- If several groups are unbeaten, the warning's winners are the smallest.
- The fewer the `extra_wins`, the longer an unbeaten item's lead, without limit. If `strengths()` then
  rounds the weakest to 0, `log_strengths()` still has them.
