// Finds the log strengths that make some contests likeliest, by Newton's method with damping.
//
// ../rankings/maximize.stet relies on neighbors in strength having met. Here they may be far apart
// in the graph of who met whom, so this follows that graph instead.
//
// One climb can't place a group that's only held by results at huge odds, since the rounding of the
// closer results hides them. So after each climb, the items that are firmly held to each other
// become one, and the next climb places those groups by just the results between them.

import math
import ../../contest { Outcome }
import ../../problem { Problem }
import ../newton { Step, moved }
import ./curvature { Curvature }
import ./derivatives { Derivatives }
import ./evidence { Evidence }
import ./grouping { firm_groups }
import ./headroom { Headroom }

// Hard climbs take about a hundred steps, so one that reaches this has been stalled by rounding.
const max_steps = 1000

// Fewer extra wins would be lost in the rounding of the real ones, so they count as this many.
const slightest_wins = 1e-9

// Groups with less pull than this between them aren't placed. That's well past README.md's limit of
// odds of 1e100 to 1, even for the slightest extra wins. Some limit is needed, since chances
// underflow, and each factor of 10 takes a few more steps.
const least_tension = 1e-120

// Extra wins are each item's wins over everyone, and make the maximum finite. Without them, no
// group but the whole may be unbeaten, and this fails if a group couldn't be placed.
pub fn likeliest_logs(size: Size, outcomes: [Outcome], extra_wins: F64?) -> List<F64>
    fails Problem {
  if extra_wins is some(wins) { return place(size, outcomes, max(wins, slightest_wins)).logs }
  placing = place(size, outcomes, 0.0)
  if not placing.is_complete { fail :not_converged }
  placing.logs
}

// If some group couldn't be placed, these are the likeliest log strengths that were found.
data Placing { logs: List<F64>, is_complete: Bool }

fn place(size: Size, outcomes: [Outcome], extra_wins: F64) -> Placing {
  var evidence = Evidence.new(size, outcomes, extra_wins)
  var headroom: Headroom? = Headroom.new(size, outcomes, evidence.extra_wins)
  var logs = List.filled(size, 0.0), is_complete = true
  var group_of = List.filled_by(size, item => Size(item))
  while evidence.size() > 1 {
    (top, has_settled) = climb(evidence, headroom)
    for item, group in group_of { logs[item] += top.logs[group] }
    if top.tension < least_tension { return Placing { logs, is_complete: false } }
    is_complete = is_complete and has_settled

    groups = firm_groups(top)
    evidence = evidence.merged(top.logs, groups)
    group_of = group_of.map(group => groups[group])
    headroom = none
  }

  Placing { logs, is_complete }
}

// Returns where the search ended, and whether that's because no step could gain more. Only the
// first climb has a headroom. The later ones start with wide gaps, and mostly widen them.
fn climb(evidence: Evidence, headroom: Headroom?) -> (Derivatives, Bool) {
  var here = Derivatives.new(List.filled(evidence.size(), 0.0), evidence)
  var damping = 0.01 * min(here.tension, 1.0)
  for _ in 0..max_steps {
    if here.tension < least_tension { break }
    damping = max(damping, here.negligible_slope)
    step = Step.new(here.gradient, Curvature.new(here, damping).solve(here.gradient))
    if not step.spread.is_finite() { break }
    (next, scale) = advance(here, step, evidence, headroom)

    // A step that gains nothing only marks the top if it wasn't the damping that kept it short.
    if max(step.slope, damping) <= here.negligible_slope { return (next, true) }
    damping = if scale == 1.0 { min(damping / 10.0, step.slope) } else { damping / scale }
    here = if headroom is none and scale == 1.0 { extend(next, step, evidence) } else { next }
  }

  (here, false)
}

// Halves the step until it's sure to gain, and returns where it ends and how much of it was taken.
// Rounding would hide a small gain in the likelihood itself. But the slope only falls along a step,
// so the step gains if the slopes at its middle and its end add up to more than 0.
fn advance(
  here: Derivatives,
  step: Step,
  evidence: Evidence,
  headroom: Headroom?,
) -> (Derivatives, F64) {
  var scale = 1.0
  while not step.is_safe(scale) {
    planned = step.direction.map(rise => scale * rise)
    rises = if headroom is some(room) { room.limit(here, planned) } else { planned }
    end = Derivatives.new(moved(here.logs, rises, 1.0), evidence)
    end_slope = math.dot(end.gradient, rises)
    if end_slope >= 0.0 { return (end, scale) }
    middle = Derivatives.new(moved(here.logs, rises, 0.5), evidence)
    if math.dot(middle.gradient, rises) + end_slope > 0.0 { return (end, scale) }
    scale /= 2.0
  }

  (Derivatives.new(moved(here.logs, step.direction, scale), evidence), scale)
}

// Where a pull dies away exponentially, each Newton step only widens its gap by 1. So if much of
// the slope is left after a step, this carries on uphill in longer and longer strides.
fn extend(take end: Derivatives, step: Step, evidence: Evidence) -> Derivatives {
  if step.spread < 0.5 or math.dot(end.gradient, step.direction) < step.slope / 4.0 { return end }
  var here = end, stride = 1.0
  loop {
    next = Derivatives.new(moved(here.logs, step.direction, stride), evidence)
    if not (math.dot(next.gradient, step.direction) > 0.0) { return here }
    here = next
    stride *= 2.0
  }
}
