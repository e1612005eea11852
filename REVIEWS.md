# Reviews

## 2027-01-08, at 66fc964
One bug was found, in `PlackettLuce.fit_to_contests`. None was found in the handling of a strength of 0.

### What I tried
All of it went through a separate project that added the package.
- 20,000 strength models, narrowed, drawn from and asked for probabilities, against high-precision
  arithmetic. They had strengths of 0, -0 and 5e-324, logs of ±1e308, ties, and random numbers of 0 and
  just below 1. Likewise 3,000 Mallows models, and tuning at both ends for up to 300,000 items.
- 4,649 sets of contests among up to 9 items, against an exact search for the reference and a trial of
  every group for the warnings. Reordered fields and full fields gave the answers that they should.
- About 124,000 strength fits of 1 to 3,000 items in many shapes. None failed, and in each fitted model
  every item's expected wins matched its real ones. Another 11,300 agreed with a 120-digit solver.
- Ladders whose right answer is known by symmetry, which showed the bug.
- Awkward shapes at README.md's sizes. The times were about what it says, or less.
- Texts, Bools, variants, records, tuples and lists as items, and models of no items or one.

### Bug: a group that no upset holds in place gets wrong strengths, with no warning
**Input.** Players 0 to `n - 1` are a ladder, where each beats the next 9 times and loses to them once.
Two newcomers, `n` and `n + 1`, beat each other once each. The first loses to the top player, and the
second beats the bottom one.

```stet
import local/rankings { Contest, PlackettLuce }

fn beats(a: Int, b: Int) -> Contest<Int> { Contest { field: [a, b], ranking: [a] } }

fn main() {
  n = 61
  var games = List<Contest<Int>>()
  for i in 0..n - 1 { games += List.filled(9, beats(i, i + 1)) + [beats(i + 1, i)] }
  games += [beats(0, n), beats(n + 1, n - 1), beats(n, n + 1), beats(n + 1, n)]
  players = List.filled_by(n + 2, i => Int(i))
  :finite(model) = PlackettLuce.fit_to_contests(players, games) else return
  Console.print("{model.narrowed([n, n / 2]).probability([n])}")
}
```

**The right answer** is 0.5. Turning the ladder upside down, swapping the newcomers and reversing every
result gives the same games. There's a single likeliest estimate, so it has the newcomers level with
the middle player. A 120-digit solver agrees for `n` = 61.

**What it did.** It returned `:finite`, with the newcomers too low:

| `n` | Chance of beating the middle player | Placed level with player | Should be |
|-|-|-|-|
| 45 | 0.5 | 22 | 22 |
| 51 | 0.49954 | 25 | 25 |
| 61 | 0.000048 | 35 | 30 |
| 101 | 9.2e-31 | 81 | 50 |
| 201 | 4.7e-73 | 176 | 100 |

The order of `players` changes the answer too: reversing it moves the newcomers' log strengths by about
1 for `n` = 61, and by 18 for 201. A group of 5 or 10 goes wrong in the same way, but a single newcomer
with the same loss and win is placed correctly, even for `n` = 1,001.

README.md's nearest limit is for a group "held in place only by upsets at odds beyond about 1e20 to 1".
The odds here are that long, but both results went to the favorite. And that limit promises a level
near the likeliest, which these aren't. It takes a ladder this steep and long, so few users will meet it.

### Known gaps, for the owner to decide
1. **Should a fit warn when it can't place a group?** On the same ladder, let one newcomer beat the top
   player and lose to the bottom one. This is the limit that README.md names, but the answer isn't
   "nearby". The newcomer belongs level with the middle player. For `n` = 101 it's given a chance of
   0.9999994 of beating them, and for 201 it's placed level with player 39 in place of 100. The result
   is a plain `:finite`.
2. **Should results with no upset at all give back their order?** Let each of players 0 to 16 beat the
   next once, and give the 18 items in reverse order. The order 0 to 17 fits perfectly, with a noise of
   0. `Mallows.fit_to_contests` gives a noise of 0.0625, and puts the unbeaten player 14th. With 3,000
   such contests among near neighbors in 300 items, it gives a noise of about 0.3. It does say
   `:approximate`, and README.md warns of ladders, but the noise suggests upsets that never happened.
3. **Should `strengths()` be safe to save and load?** Smooth the one ranking 0, 1, 2, 3 with 1e-200
   extra wins. The ranking 0, 1, 3, 2 then has a probability of 1e-200. In a model that's rebuilt from
   `strengths()` it has 0.5, since the last two were rounded to 0. NOTES.md mentions the rounding, but
   README.md doesn't tell users to save `log_strengths()`.
