// Draws rankings that stray from a reference order by a controlled amount.
//
//     var rng = random.new(7)
//     model = Mallows<Text>.new(["ash", "birch", "cedar"], 0.3)
//     ranking = model.draw(() => rng.float())
//
// A ranking is a list of items, best first. One that's shorter than the model's list is top-only,
// and says that the items it leaves out came below all the others. If they didn't take part, narrow
// the model to the field that did, or fit it to contests.

pub module

import ./contest
import ./mallows/model as mallows
import ./mallows/noise
import ./problem
import ./strengths/model as strengths
import ./strengths/warnings

pub type Mallows<Item: Key + Copy + Owned> = mallows.Mallows<Item>
pub type MallowsFit<Item: Key + Copy + Owned> = mallows.MallowsFit<Item>
pub type Noise = noise.Noise
pub type PlackettLuce<Item: Key + Copy + Owned> = strengths.PlackettLuce<Item>
pub type StrengthFit<Item: Key + Copy + Owned> = strengths.StrengthFit<Item>
pub type Unbeaten<Item: Key + Copy + Owned> = warnings.Unbeaten<Item>
pub type Problem = problem.Problem
pub type Contest<Item: Key + Copy + Owned> = contest.Contest<Item>
pub type BadContest = contest.BadContest
pub type ContestFit<Item: Key + Copy + Owned> = strengths.ContestFit<Item>
pub type NeverCompared<Item: Key + Copy + Owned> = warnings.NeverCompared<Item>
