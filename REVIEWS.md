# Reviews

## 2027-01-08, at 66fc964
One bug was found, in `PlackettLuce.fit_to_contests`. None was found in the handling of a strength of 0.

### What I tried
All of it went through a separate project that added the package.
- 20,000 strength models, narrowed, drawn from and asked for probabilities, against high-precision
  arithmetic. They had strengths of 0, -0 and 5e-324, logs of ±1e308, ties, and random numbers of 0 and
  just below 1. Likewise 3,000 Mallows models, and tuning at both ends for up to 300,000 items.
- 4,649 sets of contests among up to 9 items, against an exact search for the reference and a trial of
  every group for the warnings. Reordered fields and full fields gave the answers that they should.
- About 124,000 strength fits of 1 to 3,000 items in many shapes. None failed, and in each fitted model
  every item's expected wins matched its real ones. Another 11,300 agreed with a 120-digit solver.
- Ladders whose right answer is known by symmetry, which showed the bug.
- Awkward shapes at README.md's sizes. The times were about what it says, or less.
- Texts, Bools, variants, records, tuples and lists as items, and models of no items or one.

### Bug: a group that no upset holds in place gets wrong strengths, with no warning
**Input.** Players 0 to `n - 1` are a ladder, where each beats the next 9 times and loses to them once.
Two newcomers, `n` and `n + 1`, beat each other once each. The first loses to the top player, and the
second beats the bottom one.

```stet
import local/rankings { Contest, PlackettLuce }

fn beats(a: Int, b: Int) -> Contest<Int> { Contest { field: [a, b], ranking: [a] } }

fn main() {
  n = 61
  var games = List<Contest<Int>>()
  for i in 0..n - 1 { games += List.filled(9, beats(i, i + 1)) + [beats(i + 1, i)] }
  games += [beats(0, n), beats(n + 1, n - 1), beats(n, n + 1), beats(n + 1, n)]
  players = List.filled_by(n + 2, i => Int(i))
  :finite(model) = PlackettLuce.fit_to_contests(players, games) else return
  Console.print("{model.narrowed([n, n / 2]).probability([n])}")
}
```

**The right answer** is 0.5. Turning the ladder upside down, swapping the newcomers and reversing every
result gives the same games. There's a single likeliest estimate, so it has the newcomers level with
the middle player. A 120-digit solver agrees for `n` = 61.

**What it did.** It returned `:finite`, with the newcomers too low:

| `n` | Chance of beating the middle player | Placed level with player | Should be |
|-|-|-|-|
| 45 | 0.5 | 22 | 22 |
| 51 | 0.49954 | 25 | 25 |
| 61 | 0.000048 | 35 | 30 |
| 101 | 9.2e-31 | 81 | 50 |
| 201 | 4.7e-73 | 176 | 100 |

The order of `players` changes the answer too: reversing it moves the newcomers' log strengths by about
1 for `n` = 61, and by 18 for 201. A group of 5 or 10 goes wrong in the same way, but a single newcomer
with the same loss and win is placed correctly, even for `n` = 1,001.

README.md's nearest limit is for a group "held in place only by upsets at odds beyond about 1e20 to 1".
The odds here are that long, but both results went to the favorite. And that limit promises a level
near the likeliest, which these aren't. It takes a ladder this steep and long, so few users will meet it.

### Known gaps, for the owner to decide
1. **Should a fit warn when it can't place a group?** On the same ladder, let one newcomer beat the top
   player and lose to the bottom one. This is the limit that README.md names, but the answer isn't
   "nearby". The newcomer belongs level with the middle player. For `n` = 101 it's given a chance of
   0.9999994 of beating them, and for 201 it's placed level with player 39 in place of 100. The result
   is a plain `:finite`.
2. **Should results with no upset at all give back their order?** Let each of players 0 to 16 beat the
   next once, and give the 18 items in reverse order. The order 0 to 17 fits perfectly, with a noise of
   0. `Mallows.fit_to_contests` gives a noise of 0.0625, and puts the unbeaten player 14th. With 3,000
   such contests among near neighbors in 300 items, it gives a noise of about 0.3. It does say
   `:approximate`, and README.md warns of ladders, but the noise suggests upsets that never happened.
3. **Should `strengths()` be safe to save and load?** Smooth the one ranking 0, 1, 2, 3 with 1e-200
   extra wins. The ranking 0, 1, 3, 2 then has a probability of 1e-200. In a model that's rebuilt from
   `strengths()` it has 0.5, since the last two were rounded to 0. NOTES.md mentions the rounding, but
   README.md doesn't tell users to save `log_strengths()`.

## 2027-01-08, at 476a053
A second review, of what the first didn't try. Two bugs were found, both in
`PlackettLuce.fit_smoothed_to_contests`, and one program shows both.

### What I tried
All of it went through separate projects that added the package.
- Smoothing very one-sided results with round numbers of extra wins, which showed the bugs. About
  7,800 finite fits of such contests without smoothing had no failure, and nor did 13,700 fits of
  such plain rankings.
- `stet release` in the importing project, with 15 types of item, including optionals, ranged
  integers, arrays and Decimals. Each one passed.
- A JavaScript build. 2,400 fits and 400 draws gave just what the native build did.
- 200 tasks drawing from the same two models, and a model as a `const`.
- 600 Mallows fits of 17 to 40 items. No single move improved a reference, and each noise was the
  likeliest for its reference. 10,000 items in tangles of 16 took 13 seconds.

### Bug 1: smoothing fails on valid contests
**Input.** Players 0 to 19 are a ladder, where each beats the next 100 times. Player 19 beats a
newcomer once, and that one beats a second newcomer once. There are no upsets, and the extra wins are
the 0.5 that README.md suggests.

```stet
import local/rankings { Contest, PlackettLuce }

fn beats(a: Int, b: Int) -> Contest<Int> { Contest { field: [a, b], ranking: [a] } }

fn main() {
  (n, wins) = (20, 100)
  var games = List<Contest<Int>>()
  for i in 0..n - 1 { games += List.filled(wins, beats(i, i + 1)) }
  games += [beats(n - 1, n), beats(n, n + 1)]
  model = PlackettLuce.fit_smoothed_to_contests(List.filled_by(n + 2, i => Int(i)), games, 0.5)
  Console.print("{model.narrowed([n, 11]).probability([n])}")
}
```

**The right answer** is a model, since README.md says "Always finite strengths". The program should
print 0.150496. That's from solving the ladder link by link to 150 digits, and checking that each
player's expected wins match their real and extra ones.

**What it did.** It failed with `:not_converged`, "the search for the likeliest strengths didn't
settle", in a release build too. README.md says that no input is known to cause that. Smoothing is
what a user turns to after a warning, so no other call gives strengths for these games.

- It also fails for `(n, wins)` = `(30, 50)`. With 1 extra win, it fails for `(15, 200)` without the
  second newcomer.
- With 0.4999 or 0.5001 extra wins, the program above gets the right answer.
- It isn't only built ladders. I generated races among near neighbors, with rare or no upsets, and
  smoothed them by 0.1, 0.5 and 1. Of about 19,000 fits, 4 failed, and the smallest was 500 races of 5
  among 50 runners, with 0.1.

### Bug 2: on similar contests, smoothing misplaces the newcomers with no warning
**Input.** The same program, with other sizes. **The right answers** come from the same solver.

| `(n, wins)` | It printed | Should be | Placed level with player | Should be |
|-|-|-|-|-|
| `(20, 500)` | 0.992880 | 0.699182 | 10 | 11 |
| `(40, 100)` | 3.9e-11 | 2.1e-13 | 23 | 25 |
| `(30, 500)` | 0.162624 | 1.1e-10 | 11 | 17 |

This is like the first review's bug, but in the smoothed fit, and with as few as 22 players. README.md's
limits don't cover the first two rows. The extra wins are far above 0.000001, and the longest odds in
any game under the right strengths are about 1e18 and 4e18 to 1, which is short of its 1e20.

### For the owner to decide
4. **Should smoothing put a player far above the only one who beat them?** In bug 1's right answer,
   both newcomers are level with player 12, and the first is favored by 2e11 to 1 over player 19, who
   won their only game. That follows from "an extra win is a win over all the items", so it isn't a
   bug. But with 0.4999 extra wins they're level with player 17, and with 0.5001 with player 5.
   README.md recommends strengths for ladders, and doesn't warn of this.
