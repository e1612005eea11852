# Notes

## Open questions about the spec
None.

## Rules that must always hold
1. No ranking repeats an item, or has one that I didn't supply.
2. With zero noise, I get my reference order exactly.
3. An order with more swapped pairs is never likelier than one with fewer.
4. Rankings are drawn as often as their probabilities say, and those add up to 1.
5. If an unbeaten item's strength has no finite estimate, I get a warning and not a made-up number.
6. The same random numbers give me the same ranking, in later versions too.
7. Missing a contest never counts as a loss or a win, and a draw among a field has only that field's
   items.
8. Fitting strengths to contests warns exactly when there's no single finite estimate of their ratios.
9. When every field has all the items, I get the answers that the rankings alone give, up to rounding
   in fitted numbers.
10. The order in which I list a field never matters.
11. A separate project can add the package as README.md says, and use every call that it lists,
    without granting it any permission or editing it.
12. README.md's examples work in such a project.
13. An item with a strength of 0 is never drawn above one whose strength is more than 0, however small.
    A full or top-only ranking that puts it there has a probability of 0.
14. A model with no strength of 0 gives the draws and probabilities that it did before 0 was allowed.
15. A fitted log strength is always finite.
16. Smoothing valid contests always gives me finite strengths.
17. If some order agrees with all my contests, my fitted reference does too, with a noise of 0.
18. Unsmoothed strengths from contests are the likeliest ones, or I'm told that there are none to give.

## Other rules that a user would notice
- A short list without a field is top-only. Probabilities are floats from the model's formula, and
  the desired number of swapped pairs is a mean over full rankings.
- Fitting a reference never stops early, even if many thousands of items take minutes.
- Rule 3 compares rankings of the same length. A top-only ranking's swapped pairs include those
  between a listed item and one that's left out, but not those between two that are left out.
- A Mallows draw takes one random number for each place, even with zero noise. A draw from strengths
  takes one for each item, even if it's top-only.
- In a Mallows draw, a smaller number picks an item that the reference prefers. In a draw from
  strengths, items get their numbers in the order given, and the lowest `-ln(1 - number) / strength`
  comes first, with ties in that order. A number of 0 counts as about 2e-308, so of two items that
  both get 0, the stronger comes first.
- Asking for more places than there are items gives all of them.
- A strength of 0 or -0, or a log strength of minus infinity, is accepted. Its item takes a random
  number in its turn. Among themselves, such items are drawn as if each had a strength of 1.
- A field whose strengths are all 0 is accepted, is a fair shuffle, and reads back as all 0.
- Fitting ignores empty rankings, and fails if there are no others.
- Rankings that stray further from the reference than chance would are fitted with a noise of 1.
- A fitted reference ends with the items that no ranking lists, in the order that they were given.
  If several references fit equally well, the same input always gives the same one.
- If several groups are unbeaten, the warning's winners are the smallest.
- The fewer the `extra_wins`, the longer an unbeaten item's lead, without limit. If `strengths()` then
  rounds the weakest to 0, `log_strengths()` still has them. A model that's rebuilt from the rounded
  strengths takes them as really 0.
- A narrowed model is one built from just the field's items, in the original model's order, with the
  same noise or strengths. Its cost depends only on the field's size.
- If the items fall into parts where nobody beat anybody in another part, fitting strengths to
  contests warns that they were never compared, even if a group is unbeaten too. The parts are as
  fine as possible, in order of their first items. An item that never took part is a part alone.
- Of equally small unbeaten groups, the winners are the one with the earliest item. Both warnings
  list items in the order given.
- With contests too, an extra win is a win over all the items. But unless every field has them all,
  fewer than 1e-9 count as 1e-9, so leads stop growing there.
- Extra wins count as exactly the float that's given. So ten items' 0.1 are a little more than one
  win, which can matter to a group that's held at huge odds.
- A group that couldn't be placed is a failure, `:not_converged`, and not a third warning or a new
  Problem, so programs that match on every case still compile.
- Contests are checked in order, each one's field before its ranking, even if the ranking is empty.
