# Notes

## Open questions about the spec
- **What is a partial list?** We take it to be a top-only ranking: the items that it leaves out came
  below all that it lists. It isn't the result of a match that the others didn't take part in.
- **How exact is an exact probability?** It comes from the model's formula, and not from sampling,
  but it's a float and not a fraction.
- **Is the desired number of swapped pairs for each draw?** We take it to be the mean over full
  rankings, since no noise level gives the same number each time.

## Rules that must always hold
1. No ranking repeats an item, or has one that I didn't supply.
2. With zero noise, I get my reference order exactly.
3. An order with more swapped pairs is never likelier than one with fewer.
4. Rankings are drawn as often as their probabilities say, and those add up to 1.
5. If an unbeaten item's strength has no finite estimate, I get a warning and not a made-up number.
6. The same random numbers give me the same ranking.
