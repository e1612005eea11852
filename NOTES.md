# Notes

## Rules that must always hold
1. No ranking repeats an item, or has one that I didn't supply.
2. With zero noise, I get my reference order exactly.
3. Of two rankings of the same length, the one with more swapped pairs is never likelier.
4. Rankings are drawn as often as their probabilities say, and those add up to 1.
5. The same random numbers give me the same ranking, in later versions too.
6. An item with a strength of 0 is never drawn above one whose strength is more than 0, however small.
   A full or top-only ranking that puts it there has a probability of 0.
7. Unsmoothed strengths are the likeliest ones, or I'm told that there are none to give, so I never get
   a made-up number. I get a warning exactly when there's no single finite estimate of their ratios.
8. A fitted log strength is always finite, and smoothing valid contests always gives me a model.
9. If some order agrees with all my contests, my fitted reference does too, with a noise of 0.
10. Missing a contest never counts as a loss or a win, and a draw among a field has only that field's
    items.
11. When every field has all the items, I get the answers that the rankings alone give, up to rounding
    in fitted numbers.
12. The order in which I list a field never matters.
13. A separate project can add the package as README.md says, and run its examples and every call that
    it lists, without granting the package any permission or editing it.

## Other rules that a user would notice
- Fitting a reference never stops early, even if many thousands of items take minutes.
- A top-only ranking's swapped pairs include those between a listed item and one that's left out, but
  not those between two that are left out.
- In a Mallows draw, a smaller number picks an item that the reference prefers. In a draw from
  strengths, items get their numbers in the order given, and the lowest `-ln(1 - number) / strength`
  comes first, with ties in that order. A number of 0 counts as about 2e-308, so of two items that
  both get 0, the stronger comes first.
- Asking for more places than there are items gives all of them.
- A strength of -0 counts as 0. Among themselves, items with a strength of 0 are drawn as if each had
  a strength of 1.
- Fitting ignores empty rankings, and fails if there are no others.
- Rankings that stray further from the reference than chance would are fitted with a noise of 1.
- A fitted reference ends with the items that no ranking lists, in the order that they were given.
  If several references fit equally well, the same input always gives the same one.
- If several groups are unbeaten, the warning's winners are the smallest, and of equally small ones,
  the one with the earliest item. Both warnings list items in the order given.
- Parts that were never compared are as fine as possible, in order of their first items. An item that
  never took part is a part alone.
- The fewer the `extra_wins`, the longer an unbeaten item's lead. With plain rankings or full fields,
  it grows without limit.
- Extra wins count as exactly the float that's given. So ten items' 0.1 are a little more than one
  win, which can matter to a group that's held at huge odds.
- Contests are checked in order, each one's field before its ranking, even if the ranking is empty.
