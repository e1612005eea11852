// Why a call failed.
pub type Problem =
  | repeated_item(Size)  // The item at this index is also earlier in its list.
  | unknown_item(Size)   // The item at this index of a ranking or a field isn't one of the model's.
  | bad_noise(F64)
  | bad_strength(Size)  // The index of the strength.
  | bad_random_number(F64)
  | unreachable_swaps(F64, F64)  // The number that was asked for, and the most that noise can give.
  | bad_ranking(Size, Problem)   // What's wrong with the observed ranking at this index.
  | no_rankings
  | bad_extra_wins(F64)
  | not_converged  // A group couldn't be placed, as when only results at vast odds hold it.

Problem is Shown {
  fn text(self) -> Text {
    match self {
      :repeated_item(index) => "the item at index {index} is a repeat"
      :unknown_item(index) => "the item at index {index} isn't one of the model's"
      :bad_noise(noise) => "the noise must be from 0 to 1, but it's {noise}"
      :bad_strength(index) => "the strength at index {index} must be finite and at least 0"
        + " (a log strength must be finite or minus infinity)"
      :bad_random_number(number) =>
        "a random number must be at least 0 and less than 1, but one was {number}"
      :unreachable_swaps(wanted, most) =>
        "the mean number of swapped pairs must be from 0 to {most}, but it's {wanted}"
      :bad_ranking(index, problem) => "in the ranking at index {index}, {problem}"
      :no_rankings => "fitting needs at least one ranking that isn't empty"
      :bad_extra_wins(wins) => "the extra wins must be finite and more than 0, but they're {wins}"
      :not_converged =>
        "a group couldn't be placed, so the search for the likeliest strengths didn't settle"
    }
  }
}
