// What a refusal tells the caller.

import rankings { Mallows, PlackettLuce, Problem, StrengthFit }
import ./helpers { numbers_below, with_numbers }

fn refusal(call: fn() fails Problem) -> Text {
  call() catch problem { return "{problem}" }
  panic("the call should have failed")
}

test "a bad model is refused with what was wrong" {
  expect refusal(() => { _ = Mallows.new([4, 5, 4], 0.5) }) == "the item at index 2 is a repeat"
  expect refusal(() => { _ = Mallows.new([4, 5], 1.5) })
    == "the noise must be from 0 to 1, but it's 1.5"
  expect refusal(() => { _ = PlackettLuce.new([(4, 1.0), (5, -1.0)]) })
    == "the strength at index 1 must be finite and at least 0"
      + " (a log strength must be finite or minus infinity)"
}

test "a bad random number is named, even after good ones" {
  model = Mallows.new([4, 5, 6], 0.0)
  expect refusal(() => { _ = with_numbers([0.5, 0.0, 1.25], next => model.draw(next)) })
    == "a random number must be at least 0 and less than 1, but one was 1.25"
}

test "bad input to a fit is refused with what was wrong" {
  expect refusal(() => { _ = Mallows.fit([4, 5], [[4], [5], [5, 6]]) })
    == "in the ranking at index 2, the item at index 1 isn't one of the model's"
  expect refusal(() => { _ = Mallows.fit([4, 5], [[]]) })
    == "fitting needs at least one ranking that isn't empty"
  expect refusal(() => { _ = PlackettLuce.fit_smoothed([4, 5], [[4]], -2.0) })
    == "the extra wins must be finite and more than 0, but they're -2"
}

test "too many swaps are refused with the most that noise can give" {
  expect refusal(() => { _ = Mallows.with_expected_swaps(numbers_below(10), 30.0) })
    == "the mean number of swapped pairs must be from 0 to 22.5, but it's 30"
}

// Callers match on every case of these, so a new case would stop their programs compiling.
fn is_callers_fault(problem: Problem) -> Bool {
  match problem {
    :repeated_item(_) | :unknown_item(_) | :bad_noise(_) | :bad_strength(_) => true
    :bad_random_number(_) | :unreachable_swaps(_, _) | :bad_ranking(_, _) => true
    :no_rankings | :bad_extra_wins(_) => true
    :not_converged => false
  }
}

fn is_finite(fit: StrengthFit<Int>) -> Bool {
  match fit {
    :finite(_) => true
    :no_finite_estimate(_) => false
  }
}

test "a program that matches on every case still compiles" {
  expect is_finite(PlackettLuce.fit([1], [[1]]))
  expect PlackettLuce.fit([1], []) fails problem and is_callers_fault(problem)
}
