import random
import rankings { Mallows, PlackettLuce, Problem }
import ./helpers { numbers_below, with_numbers }

test "a narrowed reference counts swaps only within the field" {
  model = Mallows<Text>.new(["a", "b", "c", "d", "e"], 0.5).narrowed(["e", "a", "c"])
  expect model.swapped_pairs(["c", "a", "e"]) == 1
  expect model.probability(["c", "a", "e"]).is_near(4.0 / 21.0, 1e-15)
  expect model.swapped_pairs(["e"]) == 2
  expect model.probability(["e"]).is_near(1.0 / 7.0, 1e-15)
  expect model.probability(["b"]) fails :unknown_item(0)
}

test "a narrowed reference takes a number for each of the field's places" {
  (noise, expected) = each((0.5, "cea"), (0.0, "ace"))
  model = Mallows<Text>.new(["a", "b", "c", "d", "e"], noise).narrowed(["e", "a", "c"])
  expect with_numbers([0.6, 0.7, 0.0], next => model.draw(next)).join("") == expected
}

test "narrowed strengths compete only within the field" {
  everyone = PlackettLuce<Text>.new([("a", 1.0), ("b", 2.0), ("c", 3.0), ("d", 4.0)])
  model = everyone.narrowed(["d", "b", "a"])
  expect model.probability(["b", "d", "a"]).is_near(8.0 / 35.0, 1e-15)
  expect model.probability(["b"]).is_near(2.0 / 7.0, 1e-15)
  expect model.probability(["c"]) fails :unknown_item(0)
  expect with_numbers([0.1, 0.5, 0.5], next => model.draw(next)) == ["a", "d", "b"]
}

test "a narrowed model is the one built from the field's items" (seed: Int, size: u8) {
  var rng = random.new(seed)
  items = rng.sample(numbers_below(12), 12)
  field = rng.sample(items, Int(size) % 13)

  noise = rng.float()
  near = Mallows.new(items, noise).narrowed(field)
  built = Mallows.new(items.filter(item => field.has(item)), noise)
  ranking = near.draw(() => rng.float())
  expect near.reference() == built.reference() and near.noise == noise
  expect ranking.sorted() == field.sorted()
  expect near.log_probability(ranking) == built.log_probability(ranking)

  logs = items.map(item => (item, 2000.0 * rng.float()))
  expect PlackettLuce.from_log_strengths(logs).narrowed(field).log_strengths()
    == logs.filter(((item, _)) => field.has(item))
}

test "a narrowed model can be narrowed again, but only within its own field" {
  model = Mallows.new(numbers_below(5), 0.5).narrowed([4, 0, 2, 3])
  pair = model.narrowed([4, 0])
  expect pair.reference() == [0, 4]
  expect pair.probability([4, 0]).is_near(1.0 / 3.0, 1e-15)
  expect model.narrowed([0, 1]) fails problem
    and "{problem}" == "the item at index 1 isn't one of the model's"
}

test "narrowing a tuned model keeps its noise, and not its mean number of swaps" {
  model = Mallows.with_expected_swaps([0, 1, 2], 19.0 / 21.0).narrowed([2, 0])
  expect model.noise.is_near(0.5, 1e-12)
  expect model.expected_swaps().is_near(1.0 / 3.0, 1e-12)
}

test "an empty field always gives the empty ranking" {
  near = Mallows.new([1, 2], 0.5).narrowed([])
  expect near.draw(() => panic("no number is needed")) == [] and near.probability([]) == 1.0
  expect near.expected_swaps() == 0.0

  strong = PlackettLuce.new([(1, 1.0)]).narrowed([])
  expect strong.draw(() => panic("no number is needed")) == [] and strong.probability([]) == 1.0
  expect strong.strengths() == []
}

test "a field with a repeated or unknown item is refused" {
  (field, problem) = each(([3, 1, 3], Problem.repeated_item(2)), ([3, 7, 1], :unknown_item(1)))
  expect Mallows.new([1, 2, 3], 0.5).narrowed(field) fails found and found == problem
  expect PlackettLuce.new([(1, 1.0), (3, 1.0)]).narrowed(field) fails other and other == problem
}
