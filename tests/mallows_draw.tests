import random
import rankings { Mallows }
import ./helpers { almost_one, numbers_below, with_numbers }

test "zero noise gives the reference, whatever the numbers" {
  model = Mallows<Text>.new(["cedar", "ash", "birch"], each(0.0, -0.0))
  number = each(0.0, 0.5, almost_one)
  expect model.draw(() => number) == ["cedar", "ash", "birch"]
  expect model.draw_top(2, () => number) == ["cedar", "ash"]
}

test "a number picks an item by its share of the weights" {
  // The weights for first place are 4/7, 2/7 and 1/7.
  model = Mallows<Text>.new(["a", "b", "c"], 0.5)
  (number, first) = each((0.571, "a"), (0.572, "b"), (0.857, "b"), (0.858, "c"))
  expect model.draw_top(1, () => number) == [first]
}

test "the smallest and largest numbers give the reference and its reverse" {
  model = Mallows.new(numbers_below(9), each(0.1, 0.5, almost_one, 1.0))
  expect model.draw(() => 0.0) == numbers_below(9)
  expect model.draw(() => almost_one) == numbers_below(9).reversed()
}

test "a draw has each item once, and a top-only draw begins it" (size: u8, count: u8, seed: Int) {
  model = Mallows.new(numbers_below(size), each(5e-324, 0.4, 0.99, 1.0))
  var rng = random.new(seed), same_rng = random.new(seed)
  full = model.draw(() => rng.float())
  expect full.sorted() == numbers_below(size)
  expect model.draw_top(count, () => same_rng.float()) == full.first_items(count)
}

test "a draw uses one number for each place" {
  model = Mallows.new(numbers_below(9), each(0.0, 0.5))
  expect with_numbers([0.5; 4], next => model.draw_top(4, next)).size == 4
}

test "bad input is refused" {
  expect Mallows<Text>.new(["a", "b", "a"], 0.5) fails :repeated_item(2)
  expect Mallows.new([1, 2], each(-0.1, 1.1, F64.nan())) fails :bad_noise(_)

  number = each(-0.1, 1.0, F64.nan())
  expect Mallows.new([1, 2], 0.5).draw(() => number) fails :bad_random_number(_)
}
